// An exam's key once it's been released, when only a correction can change it.
import fields
import extra/data_table
import ../../share/answer_key { KeyLine }
import ../../src/exams { Setup }
import ./marks { KeyBubbles, QuestionName }

pub data KeyRow { number: Int, topic: Text, line: KeyLine }

pub KeyRow is fields.Fields

pub view ReleasedKey(exam_id: Text, setup: Setup) {
  live rows = List.filled_by(setup.current_key.size, i => KeyRow {
    number: i + 1,
    topic: setup.paper.questions[i].topic,
    line: setup.current_key[i],
  })

  live columns = [
    data_table.column("topic", "Question", sortable: false, cell_class: "wrap"),
    data_table.column("accepted", "Key", has_data: false),
    data_table.column("worth", "Marks", numeric: true, has_data: false),
  ]
  live table = data_table.table(@rows, row => "{row.number}", @columns)

  <section class="card stack">
    <hgroup>
      <h2>"Answer key"</h2>
      <p>
        "Candidates have this key. To change it, "
        <a href="/exams/{exam_id}/questions">"draft a correction"</a> "."
      </p>
    </hgroup>
    <data_table.Table table={@table} label="Answer key">
      view cell(row, field) {
        match field {
          "topic" => <QuestionName number={row.number} topic={row.topic}/>
          "accepted" => <KeyBubbles line={row.line} choice_count={setup.paper.choice_count}/>
          else => if row.line.is_dropped { "Dropped" } else { "{row.line.marks}" }
        }
      }
    </data_table.Table>
    <data_table.Footer table={@table}/>
  </section>
}
