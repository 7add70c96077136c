// The exam that the scenes about its setup, moves, amendments and rechecks start from.
import server/scenarios { Checkpoint, TestClient, wait }
import ./account { joined, signed_in }
import ./candidates
import ./exams
import ./people { invited }
import ./quiz { quiz_details }
import ./records { Details }
import ./scenes { TestExam, entry_for }

pub data Biology { exam: TestExam, ann: TestClient, bo: TestClient, eve: TestClient }

// The key is ABCDABCDAB. Ann has 7 of 10 and a B, and Bo has 8 and an A.
pub fn sat_biology() -> TestExam {
  chief = signed_in("admin")
  details = Details { ..quiz_details(), title: "Biology" }
  id = chief.send(Server.exams.add(details, 4, "ABCDABCDAB"))
  chief.send(Server.candidates.add(id, entry_for("Ann", "ABCDABC-CC")))
  chief.send(Server.candidates.add(id, entry_for("Bo", "ABCDABCDCC")))
  TestExam { id, chief }
}

// Their mail has gone. Eve is an examiner.
pub fn released_biology() -> Biology {
  exam = sat_biology()
  exam.publish()
  wait(1m)
  Biology { exam, ann: joined("ann"), bo: joined("bo"), eve: invited("eve", :examiner).0 }
}

// How many mails Ann and Bo have had, once all that's waiting has gone.
pub fn mail_counts(since: Checkpoint) -> List<Int> {
  wait(1m)
  ["ann", "bo"].map(name => since.outgoing_calls("MAIL {name}@example.com").size)
}
