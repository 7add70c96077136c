// The exam that most scenes use. It's small enough to mark by hand.
import calls { Edit, ExportCall }
import time
import ../share/grading { Grade, Scale }
import ./account { signed_in }
import ./candidates
import ./drafts
import ./exams
import ./records { Details }
import ./scenes { TestExam, entry_for }

pub const merit = Grade { name: "Merit", from: 70 }
pub const pass = Grade { name: "Pass", from: 50 }
pub const three_grades: Scale = [merit, pass, Grade { name: "Fail", from: 0 }]

pub fn quiz_details() -> Details {
  Details { title: "Quiz", sat_on: time.Date.of(2027, 2, 10) else panic("that's a date") }
}

// The key is ABCDA. The questions are worth 1, 1, 2, 3 and 3 marks, which makes 10.
pub fn empty_quiz() -> TestExam {
  chief = signed_in("admin")
  id = chief.send(Server.exams.add(quiz_details(), 4, "ABCDA"))
  setup = chief.send(Server.exams.setup(id))
  var weighted = copy setup.paper
  for i, marks in [1, 1, 2, 3, 3] { weighted.questions[i].marks = marks }
  _ = chief.send(Server.exams.set_paper(id, Edit.of(setup.paper, weighted)))
  _ = chief.send(Server.exams.set_scale(id, Edit.of(setup.scale, three_grades)))
  TestExam { id, chief }
}

// Ann has 10 marks and Bo has 7, which are Merits. Cy passes with 6, and Di fails with 3.
pub fn sat_quiz() -> TestExam {
  made = empty_quiz()
  for (name, answers) in [("Ann", "ABCDA"), ("Bo", "ABCCA"), ("Cy", "ACCDB"), ("Di", "-CADB")] {
    made.chief.send(Server.candidates.add(made.id, entry_for(name, answers)))
  }

  made
}

// This gives a mark to Cy and to Di.
pub fn accept_2c(exam_id: Str) -> ExportCall<()> {
  Server.drafts.add(exam_id, 2, :accept(:c), "B and C are both right.")
}

// This takes three marks from everyone but Bo, and leaves a total of 7.
pub fn drop_4(exam_id: Str) -> ExportCall<()> {
  Server.drafts.add(exam_id, 4, :drop, "None of the choices is right.")
}

pub fn released_quiz() -> TestExam {
  made = sat_quiz()
  made.publish()
  made
}
