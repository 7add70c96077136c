// The heading and the tabs that go around an exam's screens.
import locale
import router
import widgets/tabs
import ../../src/exams { Overview }
import ./layout { Shell }

table Section | label: Str {
  key         | "Setup"
  candidates  | "Candidates"
  questions   | "Questions"
  rechecks    | "Rechecks"
  regrade     | "Regrade"
  releases    | "Releases"
}

pub view ExamFrame(exam_id: Text, children: view()) at "/exams/{exam_id}" in Shell {
  live exam = await Server.exams.overview(exam_id)
  live current = Section.from_name(router.segments().get(2) else "") else :key

  <title>{@exam.details.title}</title>
  <header>
    <hgroup>
      <h1>{@exam.details.title}</h1>
      <ExamFacts exam={@exam}/>
    </hgroup>
    <ExamStatus exam={@exam}/>
  </header>
  <tabs.Tabs
    id="sections"
    class="sections"
    aria-label="Sections"
    items={Section.all}
    selected={@current}
    on.select={router.push("/exams/{exam_id}/{value.name}")}
  >
    view label(section) {
      {section.label}
      if section is :rechecks { " ({@exam.open_request_count})" }
    }
  </tabs.Tabs>
  <tabs.Panel id="sections" class="stack roomy">children()</tabs.Panel>
}

pub view ExamFacts(exam: Overview) {
  <p class="muted">
    "Sat on {locale.date(exam.details.sat_on)} · {exam.question_count.with_noun("question", "questions")}"
    " · {exam.candidate_count.with_noun("candidate", "candidates")}"
  </p>
}

pub view ExamStatus(exam: Overview) {
  <div class="row">
    if exam.release_count == 0 {
      <span class="badge">"Not released"</span>
    } else {
      <span class="badge success">"Release {exam.release_count} is out"</span>
    }
    if exam.draft_count > 0 {
      <span class="badge primary">{exam.draft_count.with_noun("draft", "drafts")}</span>
    }
  </div>
}
