// How each question was answered, with a button to correct it.
import icons { Icon }
import extra/data_table
import ../../share/answer_key { KeyLine }
import ../../src/questions { QuestionReport, Share }
import ./correction_dialog { CorrectionDialog }
import ./exam_frame { ExamFrame }
import ./marks { Bubble, QuestionName }

view QuestionsScreen(
  exam_id: Text,
  edit only_flagged: Bool = false,
) at "/exams/{exam_id}/questions" in ExamFrame {
  live reports = await Server.questions.list(exam_id)
  live flagged = @reports.filter(report => report.doubt is not none)
  var correcting: Int? = none

  <div class="row">
    <hgroup>
      <h2>"How each question was answered"</h2>
      <p>"A filled bubble is a choice that the key accepts."</p>
    </hgroup>
    <label class="end">
      <input type="checkbox" role="switch" checked={edit @only_flagged}/>
      "Only flagged questions ({@flagged.size})"
    </label>
  </div>
  <QuestionTable
    reports={if @only_flagged { @flagged } else { @reports }}
    on.correct={@correcting = value}
  />
  if @reports.first_where(report => report.number == @correcting) is some(report) {
    <CorrectionDialog exam_id={exam_id} report={report} on.close={@correcting = none}/>
  }
}

view QuestionTable(reports: List<QuestionReport>, on.correct: Int) {
  live columns = [
    data_table.column("topic", "Question", sortable: false, cell_class: "wrap"),
    data_table.column("choices", "Choices", has_data: false),
    data_table.column("blank", "Blank"),
    data_table.column("right", "Right"),
    data_table.actions_column("Actions", width: 96),
  ]
  live table = data_table.table(reports, report => "{report.number}", @columns)

  <data_table.Table table={@table} label="Questions" empty="No question is flagged.">
    view cell(report, field) {
      match field {
        "topic" => <Subject report={report}/>
        "blank" => "{report.blank}%"
        "right" => "{report.right}%"
        "actions" => if not report.line.is_dropped {
          <button
            class="small"
            aria-label="Correct question {report.number}"
            on.click={on.correct(report.number)}
          >
            "Correct"
          </button>
        }
        else => {
          <div class="shares">
            for share in report.shares key share.choice {
              <ShareBar share={share} line={report.line}/>
            }
          </div>
        }
      }
    }
  </data_table.Table>
  <data_table.Footer table={@table}/>
}

view Subject(report: QuestionReport) {
  <div class="row subject">
    <QuestionName number={report.number} topic={report.topic}/>
    if report.line.is_dropped { <span class="badge">"Dropped"</span> }
    for i, change in report.drafted key i {
      <span class="badge primary">"Draft: {change.describe()}"</span>
    }
  </div>
  if report.doubt is some(doubt) {
    <small class="doubt warning"><Icon name={icons.flag}/>{doubt}</small>
  }
}

view ShareBar(share: Share, line: KeyLine) {
  <div class="share">
    <Bubble choice={share.choice} is_accepted={line.earned_by(share.choice) > 0}/>
    <span class="number">"{share.percent}%"</span>
    <span class="bar"><span style.width="{F64(share.percent.units) / 10.0}%"></span></span>
  </div>
}
