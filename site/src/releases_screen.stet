// What has been published about an exam, and what each candidate sees of it.
import browser
import icons { Icon }
import locale
import ../../src/history { PastRelease }
import ./exam_frame { ExamFrame }
import ./layout { Empty }
import ./marks { Errata }
import ./result_screen { StatementView }

view ReleasesScreen(exam_id: Text) at "/exams/{exam_id}/releases" in ExamFrame {
  live past = await Server.history.releases(exam_id)

  fn download() {
    rows = await Server.history.spreadsheet(exam_id)

    // The mark tells Excel that it's UTF-8.
    Files.download(File(["\u{feff}{rows}"], "results.csv"))
  }

  if @past.is_empty() {
    <Empty title="Nothing has been released">
      "Candidates can't see this exam until a chief examiner publishes it."
    </Empty>
  } else {
    <div class="row">
      <h2>"What candidates have been given"</h2>
      <button class="end" on.click={await download()}>
        <Icon name={icons.download}/>"Download the results"
      </button>
    </div>
  }
  for release in @past { <ReleaseCard release={release}/> }
}

view ReleaseCard(release: PastRelease) {
  <article class="card stack">
    <hgroup>
      <h2>"Release {release.number}"</h2>
      <p>"Published by {release.chief} on {locale.date_time(release.published_at)}"</p>
    </hgroup>
    <Errata corrections={release.corrections}/>
    <dl class="stats">
      <div><dt>"Results"</dt><dd>"{release.result_count}"</dd></div>
      <div><dt>"Mean"</dt><dd>"{release.mean}%"</dd></div>
      if release.number > 1 {
        <div><dt>"Went up"</dt><dd>"{release.went_up}"</dd></div>
        <div><dt>"Newly held"</dt><dd>"{release.newly_held}"</dd></div>
      }
    </dl>
  </article>
}

view CandidateScreen(exam_id: Text, id: Text) at "/exams/{exam_id}/candidates/{id}" in ExamFrame {
  live found = await Server.history.statement_of(exam_id, id)

  if @found is some(shown) {
    <div class="row">
      <h2>"What {shown.name} sees"</h2>
      <a class="button ghost end" href="/exams/{exam_id}/candidates">
        <Icon name={icons.arrow_left}/>"All candidates"
      </a>
    </div>
    <StatementView shown={shown}/>
  } else {
    <Empty title="No result yet">"This candidate sees nothing until the next release."</Empty>
  }
}
