// This plays generated requests, cancellations, amendments, drops and moves through the server, and
// compares what each address sees with a plain model that's written from the rules in NOTES.md.
import server/scenarios { TestClient }
import ../share/paper { Answer }
import ./account { joined }
import ./amendments
import ./biology { Biology, released_biology }
import ./drafts
import ./main { play }
import ./records { RequestState }
import ./requests
import ./scenes { TestExam, accounts, amending, cancelling, declining, drafted, moving }

type Person = ann | bo | wu
type SheetNumber = Int where 0 <= it <= 1

// The steps keep to Biology's last three questions, so that they often meet. Both candidates have
// the first seven right.
table Question | number: Int | right: Answer {
  eighth       | 8           | some(:d)
  ninth        | 9           | some(:a)
  tenth        | 10          | some(:b)
}

table Pick | answer: Answer {
  a        | some(:a)
  b        | some(:b)
  c        | some(:c)
  d        | some(:d)
  blank    | none
}

type Decision = publish | drop(Question) | decline | move(SheetNumber, Person)

data Round {
  asked: (Person, Question, Pick),
  drafted: (SheetNumber, Question, Pick),
  regrets: Bool,  // The asker then tries to cancel their newest request for that question.
  decision: Decision,
}

// `ranks` has the grade of each account, oldest first, as the tens of its boundary.
data PlainSheet { name: Text, at: Person, picks: List<Pick>, ranks: List<Int> }
data PlainDraft { sheet: Int, question: Question, pick: Pick }
data PlainRequest { sheet: Int, asker: Person, question: Question, state: RequestState }

data Model {
  sheets: List<PlainSheet> = [
    PlainSheet { name: "Ann", at: :ann, picks: [:blank, :c, :c], ranks: [7] },
    PlainSheet { name: "Bo", at: :bo, picks: [:d, :c, :c], ranks: [8] },
  ],
  dropped: List<Question> = [],
  drafted: List<PlainDraft> = [],
  asked: List<PlainRequest> = [],
}

fn Model.score(self, sheet: Int) -> (Int, Int) {
  picks = @sheets[sheet].picks
  right = Question.all.count(it => not @dropped.has(it) and picks[Int(it)].answer == it.right)
  (7 + right, 10 - @dropped.size)
}

fn Model.is_change(self, sheet: Int, question: Question, pick: Pick) -> Bool {
  not @dropped.has(question) and @sheets[sheet].picks[Int(question)] != pick
}

// This and `draft` return false if the server should refuse.
fn Model.ask(edit self, asker: Person, question: Question, pick: Pick) -> Bool {
  sheet = @sheets.find_where(it => it.at == asker) else return false
  has_asked = @asked.any(
    it => (it.sheet, it.asker, it.question) == (sheet, asker, question)
      and it.state is not :lapsed | :cancelled
  )
  if has_asked or not @is_change(sheet, question, pick) { return false }
  @asked.push(PlainRequest { sheet, asker, question, state: :open })
  true
}

fn Model.may_cancel(self, request: PlainRequest) -> Bool {
  request.state is :open and not @asked.has(PlainRequest { ..request, state: :cancelled })
}

// The places in `asked` of the requests that this person sees.
fn Model.seen_by(self, person: Person) -> List<Int> {
  var places = List<Int>()
  for i, it in @asked {
    if it.asker == person and @sheets[it.sheet].at == person { places.push(i) }
  }

  places
}

// Tries this both on the server and in the model.
fn Model.cancel(edit self, exam: TestExam, asker: Person, client: TestClient, question: Question) {
  seen = @seen_by(asker)
  place = seen.find_last_where(i => @asked[i].question == question) else return
  is_allowed = @may_cancel(@asked[seen[place]])
  expect client.post_call(cancelling(exam, client, place)).status()
    == if is_allowed { 200 } else { 400 }
  if is_allowed { @asked[seen[place]].state = :cancelled }
}

fn Model.has_draft_amendment(self, sheet: Int, question: Question) -> Bool {
  @drafted.any(it => it.sheet == sheet and it.question == question)
}

fn Model.draft(edit self, sheet: Int, question: Question, pick: Pick) -> Bool {
  if @has_draft_amendment(sheet, question) or not @is_change(sheet, question, pick) { return false }
  @drafted.push(PlainDraft { sheet, question, pick })
  true
}

fn Model.close(edit self, state: RequestState, applies: fn(PlainRequest) -> Bool) {
  for edit it in @asked {
    if it.state is :open and applies(it) { it.state = state }
  }
}

fn Model.release(edit self, corrects_key: Bool) {
  published = replace(edit @drafted, [])
  for made in published {
    @sheets[made.sheet].picks[Int(made.question)] = made.pick
    @close(:amended, it => it.sheet == made.sheet and it.question == made.question)
  }

  for sheet in 0..2 {
    if not corrects_key and published.all(it => it.sheet != sheet) { continue }
    (marks, out_of) = @score(sheet)
    rank = if @sheets[sheet].ranks.has(8) or 10 * marks >= 8 * out_of { 8 } else { 7 }
    @sheets[sheet].ranks.push(rank)
  }
}

// Takes this decision both on the server and in the model.
fn Model.decide(edit self, exam: TestExam, decision: Decision) {
  TestExam { id, chief } = exam
  match decision {
    :publish => {
      expect (chief.post_call(exam.publishing()).status() == 400) == @drafted.is_empty()
      @release(false)
    }
    :drop(question) => {
      if @dropped.has(question) { return }
      chief.send(Server.drafts.add(id, question.number, :drop, "It was misprinted."))
      changes = chief.send(Server.amendments.list(id)).map(it => it.draft.change)
      clashes = changes.filter(it => it.amendment.question == question.number)
      chief.send(exam.publishing(left_out: clashes.map(it => it.code())))
      @dropped.push(question)
      @drafted.retain(it => it.question != question)
      @close(:question_dropped, it => it.question == question)
      @release(true)
    }
    :decline => {
      i = @asked.find_where(it => it.state is :open) else return
      is_allowed = not @has_draft_amendment(@asked[i].sheet, @asked[i].question)
      expect chief.post_call(declining(exam)).status() == if is_allowed { 200 } else { 400 }
      if is_allowed { @asked[i].state = :declined("The sheet clearly shows C.") }
    }
    :move(sheet, to) => {
      if @sheets.any(it => it.at == to) { return }
      _ = chief.send(moving(exam, @sheets[sheet].at.name, to.name))
      @sheets[sheet].at = to
      @close(:lapsed, it => it.sheet == sheet)
    }
  }
}

fn Model.expect_shown(self, exam: TestExam, person: Person, client: TestClient) {
  shown = client.send(Server.requests.mine(exam.id))
  expect shown.map(it => (it.request.question, it.request.state, it.may_cancel))
    == @seen_by(person)
      .map(i => (@asked[i].question.number, @asked[i].state, @may_cancel(@asked[i])))

  sheet = @sheets.find_where(it => it.at == person) else return
  given = accounts(exam, client)
  expect given.reversed().map(it => it.outcome.grade.from.units / 100) == @sheets[sheet].ranks
  expect given[0].lines[7..].map(it => it.answer) == @sheets[sheet].picks.map(it => it.answer)
  (marks, out_of) = @score(sheet)
  expect given[0].outcome.score.marks == marks and given[0].outcome.score.out_of == out_of
  for i in 1..given.size {
    expect given[i].lines.map(it => it.answer) == given[i - 1].lines.map(it => it.answer_before)
  }
}

test "each address has the requests, the answers and the grades that it should" (
  rounds: [Round; 12],
) with scenarios {
  set_time_limit(5m)
  play(() => {
    Biology { exam, ann, bo, eve } = released_biology()
    clients = [ann, bo, joined("wu")]
    var model = Model {}
    for round in rounds {
      (asker, asked, claimed) = round.asked
      reply =
        clients[Int(asker)].post_call(Server.requests.add(exam.id, asked.number, claimed.answer))
      refusal = if model.sheets.any(it => it.at == asker) { 400 } else { 404 }
      is_asked = model.ask(asker, asked, claimed)
      expect reply.status() == if is_asked { 200 } else { refusal }

      (sheet, question, pick) = round.drafted
      drafting = amending(exam, model.sheets[sheet].name, question.number, pick.answer)
      is_accepted = model.draft(sheet, question, pick)
      expect eve.post_call(drafting).status() == if is_accepted { 200 } else { 400 }

      if round.regrets { model.cancel(exam, asker, clients[Int(asker)], asked) }
      model.decide(exam, round.decision)
      for i, person in Person.all { model.expect_shown(exam, person, clients[i]) }
    }
  })
}
