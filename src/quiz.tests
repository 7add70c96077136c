// The exam that most scenes use. It's small enough to mark by hand.
import calls { Edit, ExportCall, Seen }
import test_tabs { BrowserTab, css }
import time
import server/scenarios { TestClient }
import ../share/amendment { codes_of }
import ../share/grading { Grade, Scale }
import ./account { signed_in }
import ./candidates { Entry }
import ./drafts
import ./exams
import ./publishing
import ./records { Details }

pub data Quiz { id: Text, chief: TestClient }

pub const merit = Grade { name: "Merit", from: 70 }
pub const pass = Grade { name: "Pass", from: 50 }
pub const three_grades: Scale = [merit, pass, Grade { name: "Fail", from: 0 }]

pub fn quiz_details() -> Details {
  Details { title: "Quiz", sat_on: time.Date.of(2027, 2, 10) else panic("that's a date") }
}

// The key is ABCDA. The questions are worth 1, 1, 2, 3 and 3 marks, which makes 10.
pub fn empty_quiz() -> Quiz {
  chief = signed_in("admin")
  id = chief.send(Server.exams.add(quiz_details(), 4, "ABCDA"))
  setup = chief.send(Server.exams.setup(id))
  var weighted = copy setup.paper
  for i, marks in [1, 1, 2, 3, 3] { weighted.questions[i].marks = marks }
  _ = chief.send(Server.exams.set_paper(id, Edit.of(setup.paper, weighted)))
  _ = chief.send(Server.exams.set_scale(id, Edit.of(setup.scale, three_grades)))
  Quiz { id, chief }
}

pub fn entry_for(name: Str, answers: Str) -> Entry {
  Entry { name, email: "{name}@example.com", answers }
}

// Ann has 10 marks and Bo has 7, which are Merits. Cy passes with 6, and Di fails with 3.
pub fn sat_quiz() -> Quiz {
  made = empty_quiz()
  for (name, answers) in [("Ann", "ABCDA"), ("Bo", "ABCCA"), ("Cy", "ACCDB"), ("Di", "-CADB")] {
    made.chief.send(Server.candidates.add(made.id, entry_for(name, answers)))
  }

  made
}

// Each row of the screen's table, with bars between the cells that have text.
pub fn table_rows(tab: BrowserTab, within: Str = "body") -> List<Text> {
  cells = tab.texts(css("{within} tbody tr > *"))
  cells.chunks(tab.count(css("{within} thead tr > *")))
    .map(row => row.filter(it => not it.is_blank()).join(" | "))
}

// This gives a mark to Cy and to Di.
pub fn accept_2c(exam_id: Str) -> ExportCall<()> {
  Server.drafts.add(exam_id, 2, :accept(:c), "B and C are both right.")
}

// This takes three marks from everyone but Bo, and leaves a total of 7.
pub fn drop_4(exam_id: Str) -> ExportCall<()> {
  Server.drafts.add(exam_id, 4, :drop, "None of the choices is right.")
}

// The call that publishes what the preview shows now.
pub fn Quiz.publishing(self, left_out: List<Text> = []) -> ExportCall<()> {
  preview = @chief.send(Server.publishing.preview(@id, left_out))
  codes = codes_of(preview.regrade.corrections, preview.regrade.amendments)
  Server.publishing.publish(@id, codes, Seen.of(preview.fingerprint))
}

pub fn Quiz.publish(self) { @chief.send(@publishing()) }

pub fn released_quiz() -> Quiz {
  made = sat_quiz()
  made.publish()
  made
}
