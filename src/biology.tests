// The exam that the scenes about its setup, amendments and rechecks start from.
import calls { ExportCall }
import server/scenarios { Checkpoint, TestClient, wait }
import ../share/answer_key { Reason }
import ../share/breakdown { Breakdown }
import ../share/grading { Outcome }
import ../share/paper { Answer }
import ./account { joined, signed_in }
import ./amendments
import ./candidates
import ./exams
import ./people { invited }
import ./quiz { Quiz, entry_for, quiz_details }
import ./rechecks
import ./records { Details, RequestState }
import ./requests { OwnRequest }
import ./results { OwnResult }
import ./statement { Statement }

pub data Biology { exam: Quiz, ann: TestClient, bo: TestClient, eve: TestClient }

// Ann has 7 of 10 and a B, and Bo has 8 and an A.
pub fn sat_biology() -> Quiz {
  chief = signed_in("admin")
  details = Details { ..quiz_details(), title: "Biology" }
  id = chief.send(Server.exams.add(details, 4, "ABCDABCDAB"))
  chief.send(Server.candidates.add(id, entry_for("Ann", "ABCDABC-CC")))
  chief.send(Server.candidates.add(id, entry_for("Bo", "ABCDABCDCC")))
  Quiz { id, chief }
}

// Their mail has gone. Eve is an examiner.
pub fn released_biology() -> Biology {
  exam = sat_biology()
  exam.publish()
  wait(1m)
  Biology { exam, ann: joined("ann"), bo: joined("bo"), eve: invited("eve", :examiner).0 }
}

pub fn sheet_of(exam: Quiz, name: Str) -> Text {
  everyone = exam.chief.send(Server.candidates.list(exam.id))
  everyone.first_where(it => it.entry.name == name)?.id else panic("nobody has that name")
}

// The call that drafts an amendment.
pub fn amending(
  exam: Quiz,
  name: Str,
  question: Int,
  answer: Answer,
  reason: Reason = "A faint mark.",
) -> ExportCall<()> {
  Server.amendments.add(exam.id, sheet_of(exam, name), question, answer, reason)
}

pub fn drafted(exam: Quiz) -> List<Text> {
  exam.chief.send(Server.amendments.list(exam.id)).map(it => it.draft.change.title())
}

// The newest comes first.
pub fn accounts(exam: Quiz, candidate: TestClient) -> List<Breakdown> {
  candidate.send(Server.results.one(exam.id)).breakdowns
}

pub fn all_sent_to(
  candidate: TestClient,
  exam: Quiz,
) -> (List<OwnResult>, Statement, List<OwnRequest>) {
  (
    candidate.send(Server.results.mine()),
    candidate.send(Server.results.one(exam.id)),
    candidate.send(Server.requests.mine(exam.id)),
  )
}

pub fn standing(outcome: Outcome) -> Text {
  Outcome { score, grade, is_held } = outcome
  "{score.marks} of {score.out_of} {score.percent()}% {grade.name}{if is_held { " held" } else { "" }}"
}

// The result that each of these candidates sees.
pub fn standings(candidates: [TestClient]) -> List<Text> {
  candidates.flat_map(it => it.send(Server.results.mine())).map(it => standing(it.outcome))
}

// How many mails Ann and Bo have had, once all that's waiting has gone.
pub fn mail_counts(since: Checkpoint) -> List<Int> {
  wait(1m)
  ["ann", "bo"].map(name => since.outgoing_calls("MAIL {name}@example.com").size)
}

// The states of a candidate's requests, as they see them.
pub fn states(exam: Quiz, candidate: TestClient) -> List<RequestState> {
  candidate.send(Server.requests.mine(exam.id)).map(it => it.request.state)
}

// The call that declines the request at the top of the examiners' list.
pub fn declining(exam: Quiz) -> ExportCall<()> {
  first = exam.chief.send(Server.rechecks.list(exam.id))[0].recheck
  Server.rechecks.decline(exam.id, first.sheet_id, first.id, "The sheet clearly shows C.")
}

// The call that cancels one of a candidate's requests, by its place in their list.
pub fn cancelling(exam: Quiz, candidate: TestClient, place: Int) -> ExportCall<()> {
  request = candidate.send(Server.requests.mine(exam.id))[place].request
  Server.requests.cancel(exam.id, request.question, request.asked_at)
}
