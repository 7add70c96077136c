// A candidate's answers beside the key, with the marks for each and how they changed.
import extra/data_table
import ../../share/answer_key { KeyLine }
import ../../share/breakdown { Line }
import ../../share/paper { Answer }
import ./marks { AnswerChange, KeyBubbles, QuestionName }

pub view LineTable(label: Str, lines: List<Line>, choice_count: Int) {
  live columns = [
    data_table.column("number", "Question", cell_class: "wrap", has_data: false),
    data_table.column("accepted", "Key", has_data: false),
    data_table.column("given", "Your answer", has_data: false),
    data_table.column("verdict", "Result", cell_class: "wrap", has_data: false),
    data_table.column("marks", "Marks", numeric: true, has_data: false),
  ]

  // They're all on one page, so that the whole account can be read or printed.
  live table = data_table.table(lines, line => "{line.number}", @columns, data_table.Query {
    page_size: max(1, lines.size),
  })

  <data_table.Table table={@table} label={label}>
    view cell(line, field) {
      match field {
        "number" => <QuestionName number={line.number} topic={line.topic}/>
        "accepted" => <KeyBubbles line={line.after} choice_count={choice_count}/>
        "given" => if line.answer == line.answer_before {
          <strong>{line.answer?.letter() else "–"}</strong>
        } else {
          <AnswerChange was={line.answer_before} now={line.answer}/>
        }
        "verdict" => <LineVerdict line={line}/>
        else => <LineMarks line={line}/>
      }
    }
  </data_table.Table>
}

view LineVerdict(line: Line) {
  if line.after.is_dropped {
    <span class="status warning">"Dropped for everyone"</span>
  } else if line.answer is none {
    <span class="status">"Not answered"</span>
  } else if line.after.earned_by(line.answer) == 0 {
    <span class="status danger">"Wrong"</span>
  } else if line.before.earned_by(line.answer) == 0 {
    <span class="status success">"Now accepted"</span>
  } else {
    <span class="status success">"Right"</span>
  }
}

view LineMarks(line: Line) {
  (before, after) =
    (marks_under(line.before, line.answer_before), marks_under(line.after, line.answer))

  if before == after {
    {after}
  } else {
    <span><del>{before}</del>" → "<strong>{after}</strong></span>
  }
}

fn marks_under(line: KeyLine, answer: Answer) -> Text {
  "{line.earned_by(answer)} / {line.worth()}"
}
