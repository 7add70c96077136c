// An exam's candidates, with their answers and how they stand.
import calls { Seen }
import icons { Icon }
import extra/data_table { DataTable }
import widgets/dialog
import ../../src/account
import ../../src/candidates { Listed }
import ./amendment_dialog { AmendmentDialog }
import ./candidate_dialogs { AddCandidate, EditCandidate, ImportCandidates }
import ./exam_frame { ExamFrame }
import ./marks { GradeBadge, marks_text }

type OpenDialog = adding | importing | editing(id: Text) | amending(Listed)

view CandidatesScreen(exam_id: Text) at "/exams/{exam_id}/candidates" in ExamFrame {
  live listed = await Server.candidates.list(exam_id)
  live me = await Server.account.me()
  var opened: OpenDialog? = none

  <div class="row">
    <h2>"Candidates"</h2>
    <div class="row end">
      <button on.click={@opened = :importing}>
        <Icon name={icons.sheet}/>"Import a spreadsheet"
      </button>
      <button class="primary" on.click={@opened = :adding}>
        <Icon name={icons.plus}/>"Add a candidate"
      </button>
    </div>
  </div>
  <CandidateTable
    exam_id={exam_id}
    listed={@listed}
    is_chief={@me.role is :chief}
    on.edit={@opened = :editing(value)}
    on.amend={@opened = :amending(value)}
  />

  match @opened {
    none => {}
    some(:adding) => <AddCandidate exam_id={exam_id} on.close={@opened = none}/>
    some(:importing) => <ImportCandidates exam_id={exam_id} on.close={@opened = none}/>
    some(:amending(candidate)) => <AmendmentDialog
      exam_id={exam_id}
      sheet_id={candidate.id}
      name={candidate.entry.name}
      on.close={@opened = none}
    />
    some(:editing(id)) => if @listed.first_where(it => it.id == id) is some(candidate) {
      <EditCandidate exam_id={exam_id} candidate={candidate} on.close={@opened = none}/>
    }
  }
}

view CandidateTable(
  exam_id: Text,
  listed: List<Listed>,
  is_chief: Bool,
  on.edit: Text,
  on.amend: Listed,
) {
  live released_count = listed.count(it => it.is_released)
  live columns = [
    data_table.column("entry.name", "Name"),
    data_table.column("entry.email", "Email"),
    data_table.column(
      "entry.answers",
      "Answers",
      sortable: false,
      width: 250,
      cell_class: "letters",
      searchable: false,
    ),
    data_table.column("outcome.score.marks", "Marks"),
    data_table.column("percent", "Percent"),
    data_table.column("outcome.grade.name", "Grade", sortable: false, filter: true),
    data_table.actions_column("Actions", width: 128),
  ]
  live table = data_table.table(
    listed,
    it => it.id,
    @columns,
    default_sort: "entry.name",
    selectable: @released_count < listed.size,
  )

  fn remove_selected() {
    chosen = @table.rows_when_selected().map(it => (it.id, it.entry))
    question = "Remove {chosen.size.with_noun("candidate", "candidates")} and their answers?"
    if await dialog.confirm(question, accept: "Remove", is_destructive: true) {
      @table.clear_selection()

      // allow(unchecked-edit): These are the rows as they were when they were ticked.
      await Server.candidates.remove(exam_id, Seen.of(chosen))
    }
  }

  <DataTable table={@table} label="Candidates" empty="No answers have been entered yet.">
    view cell(candidate, field) {
      match field {
        "entry.name" => if candidate.is_released {
          <a href="/exams/{exam_id}/candidates/{candidate.id}">{candidate.entry.name}</a>
        } else {
          "{candidate.entry.name} "
          if @released_count > 0 { <span class="badge warning">"Not released"</span> }
        }
        "outcome.score.marks" => "{marks_text(candidate.outcome.score)}"
        "percent" => "{candidate.percent}%"
        "outcome.grade.name" => <GradeBadge outcome={candidate.outcome}/>
        "actions" => <div class="row-buttons">
          if candidate.is_released {
            <button
              class="small"
              aria-label="Amend {candidate.entry.name}'s sheet"
              on.click={on.amend(candidate)}
            >
              "Amend"
            </button>
          }
          if is_chief or not candidate.is_released {
            <button
              class="ghost icon small"
              aria-label="Edit {candidate.entry.name}"
              on.click={on.edit(candidate.id)}
            >
              <Icon name={icons.pencil}/>
            </button>
          }
        </div>
        else => "{@table.cell_text(candidate, field)}"
      }
    }
    view buttons() {
      if @table.selected.size > 0 {
        <button class="danger" on.click={await remove_selected()}>"Remove selected"</button>
      }
    }
  </DataTable>
}
