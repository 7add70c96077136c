// The first screen, which lists an examiner's exams.
import icons { Icon }
import locale
import ../../src/account
import ../../src/exams { Overview }
import ./layout { Empty, Shell }

view Home() at "/" in Shell {
  live me = await Server.account.me()

  if @me.role is not :candidate { <Exams/> }
}

view Exams() {
  live found = Server.exams.list()

  <header>
    <h1>"Exams"</h1>
    <a class="button primary" href="/new-exam"><Icon name={icons.plus}/>"Add an exam"</a>
  </header>

  overviews = @found else return

  if overviews.is_empty() {
    <Empty title="No exams yet">
      "Add one with its answer key, and then enter the candidates' answers."
    </Empty>
  }
  <ul class="cards">
    for exam in overviews { <ExamCard exam={exam}/> }
  </ul>
}

view ExamCard(exam: Overview) {
  <li class="card">
    <h2><a href="/exams/{exam.id}/key">{exam.details.title}</a></h2>
    <p class="muted">"Sat on {locale.date(exam.details.sat_on)}"</p>
  </li>
}
