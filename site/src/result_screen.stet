// A candidate's result for one exam, and how each release changed it.
import icons { Icon }
import locale
import widgets/tabs
import ../../share/breakdown { Breakdown }
import ../../share/grading { Outcome, Scale }
import ../../share/paper { answer_text }
import ../../src/requests
import ../../src/results
import ../../src/statement { Statement }
import ./layout { Shell }
import ./line_table { LineTable }
import ./marks { Boundaries, Errata }
import ./own_requests { OwnRequests }

view ResultScreen(exam_id: Text) at "/results/{exam_id}" in Shell {
  live own = await Server.results.one(exam_id)
  live made = await Server.requests.mine(exam_id)

  <title>{@own.details.title}</title>
  <header>
    <hgroup>
      <h1>{@own.details.title}</h1>
      <p>"{@own.name} · Sat on {locale.date(@own.details.sat_on)}"</p>
    </hgroup>
    <a class="button ghost" href="/"><Icon name={icons.arrow_left}/>"All your results"</a>
  </header>
  <StatementView shown={@own}>
    <OwnRequests exam_id={exam_id} own={@own} made={@made}/>
  </StatementView>
}

// `children` are shown with the current release.
pub view StatementView(shown: Statement, children: view() = view() {}) {
  // With none chosen, the screen follows each new release.
  var chosen: Int? = none
  live latest = shown.breakdowns[0]
  live current = shown.breakdowns.first_where(it => it.release == @chosen) else @latest

  <tabs.Tabs
    id="releases"
    aria-label="Releases"
    items={shown.breakdowns.map(it => it.release)}
    selected={@current.release}
    on.select={@chosen = if value == @latest.release { none } else { some(value) }}
  >
    view label(release) {
      "Release {release}"
      if release == @latest.release { " (current)" }
    }
  </tabs.Tabs>
  <tabs.Panel id="releases" class="stack roomy">
    if @current.release != @latest.release {
      <p class="alert warning">"This result has been replaced by release {@latest.release}."</p>
    }
    <Verdict breakdown={@current} scale={shown.scale}/>
    if @current.has_changes() {
      <section class="stack changed">
        <h2>"What changed"</h2>
        <Errata corrections={@current.corrections}/>
        <OwnAmendments breakdown={@current}/>
        <LineTable
          label="Corrected questions"
          lines={@current.lines.filter(
            line => line.before != line.after or line.answer_before != line.answer
          )}
          choice_count={shown.choice_count}
        />
      </section>
    }
    if @current.release == @latest.release { children() }
    <section class="stack whole-key">
      <h2>"The key, question by question"</h2>
      <LineTable label="Every question" lines={@current.lines} choice_count={shown.choice_count}/>
    </section>
  </tabs.Panel>
}

view OwnAmendments(breakdown: Breakdown) {
  if breakdown.amendments.is_empty() { return }
  <ul class="errata">
    for made in breakdown.amendments key made.question {
      was = answer_text(breakdown.lines[made.question - 1].answer_before)
      <li>
        <strong>
          "Question {made.question}: your answer was amended from {was} to {answer_text(made.answer)}"
        </strong>
        <p>{made.reason}</p>
      </li>
    }
  </ul>
}

view Verdict(breakdown: Breakdown, scale: Scale) {
  live outcome = breakdown.outcome

  <div class="card verdict">
    <p class="grade-stamp"><span class="sr-only">"Grade "</span>{@outcome.grade.name}</p>
    <div class="stack tight">
      <h2>
        "{@outcome.score.percent()}% "
        <small class="muted">
          "{@outcome.score.marks} of {@outcome.score.out_of.with_noun("mark", "marks")}"
        </small>
      </h2>
      if breakdown.has_changes() { <p class="story">{story(breakdown)}</p> }
      <small class="muted">"Published {locale.date_time(breakdown.published_at)}"</small>
    </div>
    <Boundaries scale={scale} reached={@outcome.grade}/>
  </div>
}

fn story(breakdown: Breakdown) -> Text {
  before = breakdown.score_before
  earlier_score = "{before.marks} of {before.out_of} ({before.percent()}%)"
  earlier_grade =
    breakdown.grade_before else return "The original key would have given you {earlier_score}."

  Outcome { grade, is_held, .. } = breakdown.outcome
  news = if is_held {
    "Your score is now below that grade's boundary, but a released grade is never lowered, so you keep it."
  } else if grade == earlier_grade {
    "Your grade stays the same."
  } else {
    "Your grade has gone up to {grade.name}."
  }

  "You had {earlier_score}, and the grade {earlier_grade.name}. {news}"
}
