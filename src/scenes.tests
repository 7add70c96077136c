// What scenes share, whichever exam they use. The exams are in quiz.tests and biology.tests, and
// the people come from account.tests and people.tests.
import calls { Edit, ExportCall, Seen }
import test_tabs { BrowserTab, css }
import server/scenarios { TestClient }
import ../share/amendment { codes_of }
import ../share/answer_key { Reason }
import ../share/breakdown { Breakdown }
import ../share/grading { Outcome }
import ../share/paper { Answer }
import ./amendments
import ./candidates { Entry }
import ./publishing
import ./rechecks
import ./records { RequestState }
import ./requests { OwnRequest }
import ./results { OwnResult }
import ./statement { Statement }

// An exam on the scene's server, and a chief who works on it.
pub data TestExam { id: Text, chief: TestClient }

pub fn entry_for(name: Str, answers: Str) -> Entry {
  Entry { name, email: "{name}@example.com", answers }
}

pub fn sheet_of(exam: TestExam, name: Str) -> Text {
  everyone = exam.chief.send(Server.candidates.list(exam.id))
  everyone.first_where(it => it.entry.name == name)?.id else panic("nobody has that name")
}

// ## Calls

// The call that publishes what the preview shows now.
pub fn TestExam.publishing(self, left_out: List<Text> = []) -> ExportCall<()> {
  preview = @chief.send(Server.publishing.preview(@id, left_out))
  codes = codes_of(preview.regrade.corrections, preview.regrade.amendments)
  Server.publishing.publish(@id, codes, Seen.of(preview.fingerprint))
}

pub fn TestExam.publish(self) { @chief.send(@publishing()) }

// The call that drafts an amendment.
pub fn amending(
  exam: TestExam,
  name: Str,
  question: Int,
  answer: Answer,
  reason: Reason = "A faint mark.",
) -> ExportCall<()> {
  Server.amendments.add(exam.id, sheet_of(exam, name), question, answer, reason)
}

// The call that moves the sheet at one address to another, and may rename it. Both addresses are at
// example.com.
pub fn moving(
  exam: TestExam,
  from: Str,
  to: Str,
  reason: Str = "It was mistyped.",
  new_name: Str? = none,
) -> ExportCall<Entry> {
  everyone = exam.chief.send(Server.candidates.list(exam.id))
  listed = everyone.first_where(it => it.entry.email == "{from}@example.com")
    else panic("that address has no sheet")
  moved = Entry { ..listed.entry, name: new_name else listed.entry.name, email: "{to}@example.com" }
  Server.candidates.update(exam.id, listed.id, Edit.of(listed.entry, moved), reason: reason)
}

// The call that declines the request at the top of the examiners' list.
pub fn declining(exam: TestExam) -> ExportCall<()> {
  first = exam.chief.send(Server.rechecks.list(exam.id))[0].recheck
  Server.rechecks.decline(exam.id, first.sheet_id, first.id, "The sheet clearly shows C.")
}

// The call that cancels one of a candidate's requests, by its place in their list.
pub fn cancelling(exam: TestExam, candidate: TestClient, place: Int) -> ExportCall<()> {
  request = candidate.send(Server.requests.mine(exam.id))[place].request
  Server.requests.cancel(exam.id, request.question, request.asked_at)
}

// ## What people are sent

pub fn drafted(exam: TestExam) -> List<Text> {
  exam.chief.send(Server.amendments.list(exam.id)).map(it => it.draft.change.title())
}

// The newest comes first.
pub fn accounts(exam: TestExam, candidate: TestClient) -> List<Breakdown> {
  candidate.send(Server.results.one(exam.id)).breakdowns
}

pub fn all_sent_to(
  candidate: TestClient,
  exam: TestExam,
) -> (List<OwnResult>, Statement, List<OwnRequest>) {
  (
    candidate.send(Server.results.mine()),
    candidate.send(Server.results.one(exam.id)),
    candidate.send(Server.requests.mine(exam.id)),
  )
}

pub fn standing(outcome: Outcome) -> Text {
  Outcome { score, grade, is_held } = outcome
  "{score.marks} of {score.out_of} {score.percent()}% {grade.name}{if is_held { " held" } else { "" }}"
}

// The result that each of these candidates sees.
pub fn standings(candidates: [TestClient]) -> List<Text> {
  candidates.flat_map(it => it.send(Server.results.mine())).map(it => standing(it.outcome))
}

// The states of a candidate's requests, as they see them.
pub fn states(exam: TestExam, candidate: TestClient) -> List<RequestState> {
  candidate.send(Server.requests.mine(exam.id)).map(it => it.request.state)
}

// ## What a page shows

// Each row of the screen's table, with bars between the cells that have text.
pub fn table_rows(tab: BrowserTab, within: Str = "body") -> List<Text> {
  cells = tab.texts(css("{within} tbody tr > *"))
  cells.chunks(tab.count(css("{within} thead tr > *")))
    .map(row => row.filter(it => not it.is_blank()).join(" | "))
}

// The answer, the verdict and the marks for each question of a candidate's account.
pub fn account_rows(tab: BrowserTab) -> List<Text> {
  tab.texts(css(".whole-key tbody tr > *")).chunks(5).map(cells => cells[2..].join(" | "))
}
