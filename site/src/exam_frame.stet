// The heading and the tabs that go around an exam's screens.
import locale
import router
import widgets/tabs
import ../../src/exams
import ./layout { Shell }

table Section | label: Str {
  key         | "Key and grades"
  candidates  | "Candidates"
  questions   | "Questions"
  regrade     | "Preview and publish"
}

pub view ExamFrame(exam_id: Text, children: view()) at "/exams/{exam_id}" in Shell {
  live exam = await Server.exams.overview(exam_id)
  live current = Section.from_name(router.segments().get(2) else "") else :key

  <title>{@exam.details.title}</title>
  <header>
    <hgroup>
      <h1>{@exam.details.title}</h1>
      <p>
        "Sat on {locale.date(@exam.details.sat_on)} · {@exam.question_count.with_noun("question", "questions")}"
        " · {@exam.candidate_count.with_noun("candidate", "candidates")}"
      </p>
    </hgroup>
  </header>
  <tabs.Tabs
    id="sections"
    aria-label="Sections"
    items={Section.all}
    selected={@current}
    on.select={router.push("/exams/{exam_id}/{value.name}")}
  >
    view label(section) { {section.label} }
  </tabs.Tabs>
  <tabs.Panel id="sections" class="stack roomy">children()</tabs.Panel>
}
