// What has been published about an exam, and what each candidate sees of it.
import browser
import icons { Icon }
import locale
import extra/data_table
import ../../src/access { PastMove }
import ../../src/history { PastRelease }
import ./exam_frame { ExamFrame }
import ./layout { Empty }
import ./marks { AnswerChange, Errata }
import ./result_screen { StatementView }

view ReleasesScreen(exam_id: Text) at "/exams/{exam_id}/releases" in ExamFrame {
  live past = await Server.history.releases(exam_id)
  live moves = await Server.history.moves(exam_id)

  fn download() {
    rows = await Server.history.spreadsheet(exam_id)

    // The mark tells Excel that it's UTF-8.
    Files.download(File(["\u{feff}{rows}"], "results.csv"))
  }

  if @past.is_empty() {
    <Empty title="Nothing has been released">
      "Candidates can't see this exam until a chief examiner publishes it."
    </Empty>
  } else {
    <div class="row">
      <h2>"What candidates have been given"</h2>
      <button class="end" on.click={await download()}>
        <Icon name={icons.download}/>"Download the results"
      </button>
    </div>
  }
  for release in @past { <ReleaseCard release={release}/> }
  if not @moves.is_empty() { <MovedResults moves={@moves}/> }
}

view ReleaseCard(release: PastRelease) {
  <article class="card stack">
    <hgroup>
      <h2>"Release {release.number}"</h2>
      <p>"Published by {release.chief} on {locale.date_time(release.published_at)}"</p>
    </hgroup>
    <Errata corrections={release.corrections}/>
    if not release.amendments.is_empty() { <AmendedAnswers release={release}/> }
    <dl class="stats">
      <div><dt>"Results"</dt><dd>"{release.result_count}"</dd></div>
      <div><dt>"Mean"</dt><dd>"{release.mean}%"</dd></div>
      if release.number > 1 {
        <div><dt>"Went up"</dt><dd>"{release.went_up}"</dd></div>
        <div><dt>"Newly held"</dt><dd>"{release.newly_held}"</dd></div>
      }
    </dl>
  </article>
}

view AmendedAnswers(release: PastRelease) {
  live columns = [
    data_table.column("name", "Candidate"),
    data_table.column("amendment.question", "Question"),
    data_table.column("change", "Amended answer", has_data: false),
    data_table.column("amendment.reason", "Reason", sortable: false, cell_class: "reason"),
  ]
  live table = data_table.table(release.amendments, it => it.code(), @columns)

  <data_table.Table table={@table} label="Amendments in release {release.number}">
    view cell(change, field) {
      match field {
        "name" => <div class="person">
          "{change.name} "<small class="muted">{change.email}</small>
        </div>
        "change" => <AnswerChange was={change.was} now={change.amendment.answer}/>
        else => "{@table.cell_text(change, field)}"
      }
    }
  </data_table.Table>
  <data_table.Footer table={@table}/>
}

view MovedResults(moves: List<PastMove>) {
  live columns = [
    data_table.column("moved_at", "Moved", sortable: false),
    data_table.column("old_address", "From", sortable: false),
    data_table.column("details.new_address", "To", sortable: false),
    data_table.column("details.grade.name", "Grade then", sortable: false),
    data_table.column("details.reason", "Reason", sortable: false, cell_class: "reason"),
  ]
  live table = data_table.table(moves, move => move.id, @columns)

  <section class="stack">
    <h2>"Results moved to another address"</h2>
    <data_table.Table table={@table} label="Moves">
      view cell(move, field) {
        match field {
          "moved_at" => <div class="person">
            {locale.date_time(move.moved_at)}<small class="muted">" by {move.details.chief}"</small>
          </div>
          "old_address" => <div class="person">
            "{move.details.old_name} "<small class="muted">{move.old_address}</small>
          </div>
          "details.new_address" => <div class="person">
            "{move.details.new_name} "<small class="muted">{move.details.new_address}</small>
          </div>
          else => "{@table.cell_text(move, field)}"
        }
      }
    </data_table.Table>
    <data_table.Footer table={@table}/>
  </section>
}

view CandidateScreen(exam_id: Text, id: Text) at "/exams/{exam_id}/candidates/{id}" in ExamFrame {
  live found = await Server.history.statement_of(exam_id, id)

  if @found is some(shown) {
    <div class="row">
      <h2>"What {shown.name} sees"</h2>
      <a class="button ghost end" href="/exams/{exam_id}/candidates">
        <Icon name={icons.arrow_left}/>"All candidates"
      </a>
    </div>
    <StatementView shown={shown}/>
  } else {
    <Empty title="No result yet">"This candidate sees nothing until the next release."</Empty>
  }
}
