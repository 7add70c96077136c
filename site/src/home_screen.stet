// The first screen, which lists an examiner's exams, or a candidate's results.
import icons { Icon }
import locale
import ../../src/access { Withdrawal }
import ../../src/account
import ../../src/exams { Overview }
import ../../src/results { OwnResult }
import ./exam_frame { ExamFacts, ExamStatus }
import ./layout { Empty, Shell }

view Home() at "/" in Shell {
  live me = await Server.account.me()
  live own_results = await Server.results.mine()
  live withdrawn = await Server.results.withdrawn()
  live has_none = @own_results.is_empty() and @withdrawn.is_empty()

  if @me.role is not :candidate { <Exams/> }
  if @me.role is :candidate or not @has_none {
    <h1>"Your results"</h1>
    if not @withdrawn.is_empty() { <Withdrawals notices={@withdrawn}/> }
    if @has_none {
      <Empty title="No results yet">
        "Results that are released to {@me.email} will appear here."
      </Empty>
    }
    <ul class="cards">
      for own in @own_results { <ResultCard own={own}/> }
    </ul>
  }
}

view Withdrawals(notices: List<Withdrawal>) {
  <div id="withdrawn" class="stack tight">
    for i, notice in notices key i {
      <p class="alert warning">
        <span>
          <strong>"{notice.title}: "</strong>
          "A result released to this address was withdrawn on {locale.date(notice.withdrawn_on)} (UTC)."
        </span>
      </p>
    }
  </div>
}

view ResultCard(own: OwnResult) {
  <li class="card result-card">
    <p class="grade-stamp"><span class="sr-only">"Grade "</span>{own.outcome.grade.name}</p>
    <div class="stack tight">
      <h2><a href="/results/{own.exam_id}">{own.details.title}</a></h2>
      <p class="muted">"Sat on {locale.date(own.details.sat_on)}"</p>
      <p class="row">
        <strong>"{own.outcome.score.percent()}%"</strong>
        if own.is_corrected { <span class="badge primary">"Key corrected"</span> }
        if own.outcome.is_held { <span class="badge warning">"Grade held"</span> }
      </p>
    </div>
  </li>
}

view Exams() {
  live found = Server.exams.list()

  <header>
    <h1>"Exams"</h1>
    <a class="button primary" href="/new-exam"><Icon name={icons.plus}/>"Add an exam"</a>
  </header>

  overviews = @found else return

  if overviews.is_empty() {
    <Empty title="No exams yet">
      "Add one with its answer key, and then enter the candidates' answers."
    </Empty>
  }
  <ul class="cards">
    for exam in overviews { <ExamCard exam={exam}/> }
  </ul>
}

// The link opens the tab that's likeliest to be wanted next.
view ExamCard(exam: Overview) {
  section = if exam.candidate_count == 0 {
    "key"
  } else if exam.draft_count == 0 {
    "questions"
  } else {
    "regrade"
  }

  <li class="card stack tight">
    <h2><a href="/exams/{exam.id}/{section}">{exam.details.title}</a></h2>
    <ExamFacts exam={exam}/>
    <ExamStatus exam={exam}/>
  </li>
}
