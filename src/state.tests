// These tests break each rule on purpose. The mutations never do, so nothing else would notice if a
// rule were weakened or removed.
import ../share/amendment { Amendment }
import ../share/grading { Grade, Outcome, Score }
import ../share/paper { Paper, Question }
import ./quiz { merit, pass, quiz_details, three_grades }
import ./records { Release, Result }
import ./statement

fn new_exam() -> Exam {
  questions: List<Question> = [Question { answer: :a }, Question { answer: :b }]
  Exam { details: quiz_details(), paper: Paper { choice_count: 3, questions }, scale: three_grades }
}

// Returns the name of the first rule that Bo breaks by making this edit in this role.
fn broken_rule(before: State, role: Role, make_edit: fn(edit State)) -> Text? {
  var after = copy before, tx = saved_state.fake_tx("bo", Moment.epoch(), role.rank)
  make_edit(edit after)
  saved_state.run_rules(before, after, edit tx)
  tx.broken_rule.map(rule => "{rule.text()}")
}

test "only an examiner sets up someone else's account" {
  profile = Profile("Someone", "someone@example.com")
  expect broken_rule(State {}, :candidate, db => db.profiles.put("bo", profile)) is none
  expect broken_rule(State {}, :examiner, db => db.profiles.put("ann", profile)) is none
  expect broken_rule(State {}, :candidate, db => db.profiles.put("ann", profile))
    == "only an examiner sets up someone else's account"
}

test "an account keeps its address" {
  var joined = State {}
  joined.profiles.put("bo", Profile("Bo", "bo@example.com"))
  expect broken_rule(joined, :chief, db => db.profiles.put("bo", Profile("Bo", "ann@example.com")))
    == "an account keeps its address"
}

test "only an examiner works on an exam" {
  expect broken_rule(State {}, :examiner, db => db.exams.put("quiz", new_exam())) is none
  expect broken_rule(State {}, :candidate, db => db.exams.put("quiz", new_exam()))
    == "only an examiner works on an exam"
}

const anns_key: SheetKey = ("quiz", "1")

fn anns_sheet() -> Sheet {
  Sheet { name: "Ann", original_answers: [some(:a), some(:c)] }
}

fn put_sheet(edit db: State, sheet: Sheet) {
  db.sheets.put(anns_key, Private("ann@example.com", sheet))
}

// Ann has one of the two questions right.
fn unreleased() -> State {
  var db = State {}
  db.exams.put("quiz", new_exam())
  put_sheet(edit db, anns_sheet())
  db
}

test "a candidate can't change their own answers" {
  better = Sheet { ..anns_sheet(), original_answers: [some(:a), some(:b)] }
  expect broken_rule(unreleased(), :examiner, db => put_sheet(edit db, better)) is none
  expect broken_rule(unreleased(), :candidate, db => put_sheet(edit db, better))
    == "only an examiner works on an exam"
}

test "sheets and drafts belong to an exam" {
  rule = "sheets and drafts belong to an exam"
  expect broken_rule(State {}, :chief, db => put_sheet(edit db, anns_sheet())) == rule
  expect broken_rule(unreleased(), :chief, db => db.exams.remove("quiz")) == rule
}

test "every sheet fits its paper" {
  rule = "every sheet fits its paper"
  expect broken_rule(
    unreleased(),
    :chief,
    db => edit_sheet(edit db, it => it.original_answers.push(none)),
  ) == rule
  expect broken_rule(unreleased(), :chief, db => edit_exam(edit db, it => {
    it.paper.choice_count = 2
  })) == rule
}

const drop_first = Correction { question: 1, change: :drop, reason: "None is right." }

test "only its author or a chief changes a draft" {
  (author, role) = (each("bo", "eve"), each(Role.examiner, Role.chief))
  var drafted = unreleased()
  drafted.drafts.put(("quiz", "1drop"), Private(author, drop_first))
  broken = broken_rule(drafted, role, db => db.drafts.remove(("quiz", "1drop")))
  expect (broken is none) == (author == "bo" or role is :chief)
}

test "nobody examines an exam that they sat" {
  (email, role) = (each("ann@example.com", "bo@example.com"), each(Role.examiner, Role.chief))
  var promoted = unreleased()
  promoted.profiles.put("bo", Profile("Bo", email))
  promoted.drafts.put(("quiz", "2drop"), Private("bo", Correction { ..drop_first, question: 2 }))
  attempt = each(0..6)
  broken = broken_rule(promoted, role, db => match attempt {
    0 => edit_exam(edit db, exam => { exam.paper.questions[1].answer = :c })
    1 => edit_sheet(edit db, sheet => { sheet.original_answers[1] = :b })
    2 => db.sheets.remove(anns_key)
    3 => db.sheets.put(("quiz", "2"), Private("cy@example.com", anns_sheet()))
    4 => db.drafts.put(("quiz", "1drop"), Private("bo", drop_first))
    else => db.drafts.remove(("quiz", "2drop"))
  })

  sat_it = email == "ann@example.com"
  expect broken == if sat_it { some("nobody examines an exam that they sat") } else { none }
}

// ## Releases

fn edit_exam(edit db: State, make_edit: fn(edit Exam)) { _ = db.exams.update("quiz", make_edit) }

fn edit_sheet(edit db: State, make_edit: fn(edit Sheet)) {
  var sheet = look_inside(db.sheets.get(anns_key)) else panic("Ann has a sheet")
  make_edit(edit sheet)
  put_sheet(edit db, sheet)
}

fn add_release(edit db: State, corrections: List<Correction>) {
  release = Release { corrections, published_at: Moment.epoch(), chief_id: "bo" }
  edit_exam(edit db, exam => exam.releases.push(release))
}

fn add_result(edit db: State, score: Score, grade: Grade, is_held: Bool = false) {
  outcome = Outcome { score, grade, is_held }
  release = max(1, release_count(db.exams.get("quiz")))
  edit_sheet(edit db, sheet => sheet.results.push(Result { release, outcome }))
}

const accept_1b = Correction { question: 1, change: :accept(:b), reason: "B is right too." }
const half = Score { marks: 1, out_of: 2 }

fn release_first(edit db: State, grade: Grade) {
  add_release(edit db, [])
  add_result(edit db, half, grade)
}

fn released() -> State {
  var db = unreleased()
  db.profiles.put("bo", Profile("Bo", "bo@example.com"))
  release_first(edit db, pass)
  db
}

test "only a chief publishes" {
  expect broken_rule(unreleased(), :chief, db => release_first(edit db, pass)) is none
  expect broken_rule(unreleased(), :examiner, db => release_first(edit db, pass))
    == "only a chief publishes"
}

test "only a chief changes what candidates can read" {
  (is_released, role, attempt) = (each(false, true), each(Role.examiner, Role.chief), each(0..3))
  before = if is_released { released() } else { unreleased() }
  next_day = quiz_details().sat_on.plus_days(1) else panic("that's a date")
  broken = broken_rule(before, role, db => match attempt {
    0 => edit_exam(edit db, exam => { exam.details.title = "Resit" })
    1 => edit_exam(edit db, exam => { exam.details.sat_on = next_day })
    else => edit_sheet(edit db, sheet => { sheet.name = "Anne" })
  })

  is_refused = is_released and role is :examiner
  expect broken
    == if is_refused { some("only a chief changes what candidates can read") } else { none }
}

test "a released grade is never lowered" {
  is_held = each(true, false)
  broken = broken_rule(released(), :chief, db => {
    add_release(edit db, [drop_first])
    grade = if is_held { pass } else { three_grades[2] }
    add_result(edit db, Score { marks: 0, out_of: 1 }, grade, is_held)
  })

  expect broken == if is_held { none } else { some("a released grade is never lowered") }
}

test "what's released is never rewritten" {
  attempt = each(0..5)
  broken = broken_rule(released(), :chief, db => match attempt {
    0 => edit_exam(edit db, exam => { exam.paper.questions[0].answer = :c })
    1 => edit_exam(edit db, exam => { exam.scale = three_grades[1..] })
    2 => edit_exam(edit db, exam => exam.releases[0].corrections.push(drop_first))
    3 => edit_sheet(edit db, sheet => { sheet.original_answers[0] = none })
    else => edit_sheet(edit db, sheet => { sheet.results[0].outcome.grade = merit })
  })

  expect broken == "what's released is never rewritten"
}

test "the key and the results are released together" {
  rule = "the key and the results are released together"
  expect broken_rule(unreleased(), :chief, db => add_release(edit db, [])) == rule
  expect broken_rule(unreleased(), :chief, db => add_result(edit db, half, pass)) == rule
  expect broken_rule(unreleased(), :chief, db => release_first(edit db, merit)) == rule

  // This marks her by the old key.
  expect broken_rule(released(), :chief, db => {
    add_release(edit db, [drop_first])
    add_result(edit db, half, pass)
  }) == rule

  // A correction needs a result of its own, even if that's the same as her last.
  expect broken_rule(released(), :chief, db => add_release(edit db, [accept_1b])) == rule

  // A result can't be added to an earlier release.
  expect broken_rule(released(), :chief, db => {
    add_result(edit db, half, pass)
    add_release(edit db, [])
  }) == rule

  // This leaves Cy out.
  var two_sheets = unreleased()
  two_sheets.sheets.put(("quiz", "2"), Private("cy@example.com", anns_sheet()))
  expect broken_rule(two_sheets, :chief, db => release_first(edit db, pass)) == rule
}

test "a start finds a saved result that its release didn't earn" {
  var db = released()
  add_release(edit db, [drop_first])
  add_result(edit db, Score { marks: 0, out_of: 1 }, pass, is_held: true)
  expect has_right_results(db)

  match each(0..8) {
    0 => edit_sheet(edit db, sheet => { sheet.results[0].outcome.score.marks = 0 })
    1 => edit_sheet(edit db, sheet => { sheet.results[1].outcome.grade = three_grades[2] })
    2 => edit_sheet(edit db, sheet => { sheet.results[0].release = 0 })
    3 => edit_sheet(edit db, sheet => { sheet.original_answers[1] = :h })
    4 => edit_exam(edit db, exam => exam.releases.clear())
    5 => db.exams.remove("quiz")
    6 => add_result(edit db, Score { marks: 0, out_of: 1 }, pass, is_held: true)
    else => add_release(edit db, [Correction { ..accept_1b, question: 2, change: :accept(:a) }])
  }

  expect not has_right_results(db)
}

// Earlier versions saved a result for every release, and their data has to open.
test "a result stands until the key is corrected, whether or not it's saved again" {
  var db = released()
  (is_corrected, is_saved) = (each(false, true), each(false, true))
  add_release(edit db, if is_corrected { [accept_1b] } else { [] })
  if is_saved { add_result(edit db, half, pass) }
  add_release(edit db, [])
  if each(false, true) { add_result(edit db, half, pass) }
  expect has_right_results(db) == (is_saved or not is_corrected)

  if is_corrected { return }
  expect broken_rule(db, :chief, it => add_release(edit it, [])) is none
  expect anns_statement(db) == anns_statement(released())
}

fn anns_statement(db: State) -> statement.Statement? {
  statement.statement_for(try db.exams.get("quiz"), try look_inside(db.sheets.get(anns_key)))
}

test "the results are checked when there were no exams before, as at a start" {
  var no_exams = released()
  no_exams.exams.remove("quiz")
  expect broken_rule(no_exams, :chief, db => db.exams.put("quiz", new_exam()))
    == "every result is the one that its release earned"
}

test "at least one question counts" {
  broken = broken_rule(released(), :chief, db => {
    add_release(edit db, [drop_first, Correction { ..drop_first, question: 2 }])
    add_result(edit db, Score { marks: 0, out_of: 0 }, pass, is_held: true)
  })

  expect broken == "at least one question counts"
}

// ## Moves

const from_ann: MoveKey = ("ann@example.com", "quiz", "1")

const to_eve = MoveDetails {
  chief: "Bo",
  old_name: "Ann",
  new_name: "Ann",
  new_address: "eve@example.com",
  grade: pass,
  reason: "It was mistyped.",
}

fn record_of(details: MoveDetails) -> SheetMove {
  SheetMove { id: "1", moved_at: Moment.epoch(), details: Private("bo", details) }
}

fn readdress(edit db: State, address: Str) {
  sheet = look_inside(db.sheets.get(anns_key)) else panic("Ann has a sheet")
  db.sheets.put(anns_key, Private(address, sheet))
}

fn move_to_eve(edit db: State, record: SheetMove) {
  readdress(edit db, "eve@example.com")
  db.moves.put(from_ann, (db.moves.get(from_ann) else []) + [record])
}

fn moved() -> State {
  var db = released()
  move_to_eve(edit db, record_of(to_eve))
  db
}

test "only a chief moves a result to another address" {
  expect broken_rule(released(), :chief, db => move_to_eve(edit db, record_of(to_eve))) is none
  expect broken_rule(released(), :examiner, db => move_to_eve(edit db, record_of(to_eve)))
    == "only a chief changes what candidates can read"
}

test "every move of a result is recorded" {
  rule = "every move of a result is recorded"
  expect broken_rule(unreleased(), :chief, db => readdress(edit db, "eve@example.com")) is none
  expect broken_rule(released(), :chief, db => readdress(edit db, "eve@example.com")) == rule

  // The record of the first time that it left won't do for the second.
  var back = moved()
  readdress(edit back, "ann@example.com")
  expect broken_rule(back, :chief, db => readdress(edit db, "eve@example.com")) == rule
  expect broken_rule(back, :chief, db => move_to_eve(edit db, record_of(to_eve))) is none
}

const only_gains = "the record of moves only gains the ones that are made"

test "a move's record says what happened" {
  var record = record_of(to_eve)
  match each(0..7) {
    0 => record.moved_at += 1s
    1 => record.details = Private("cy", to_eve)
    2 => record = record_of(MoveDetails { ..to_eve, chief: "Cy" })
    3 => record = record_of(MoveDetails { ..to_eve, old_name: "Cy" })
    4 => record = record_of(MoveDetails { ..to_eve, new_name: "Cy" })
    5 => record = record_of(MoveDetails { ..to_eve, new_address: "cy@example.com" })
    else => record = record_of(MoveDetails { ..to_eve, grade: merit })
  }

  expect broken_rule(released(), :chief, db => move_to_eve(edit db, record)) == only_gains
}

test "a move's record is never changed, removed or made up" {
  (record, reworded) = (record_of(to_eve), record_of(MoveDetails { ..to_eve, reason: "Oops." }))
  attempt = each(0..4)
  broken = broken_rule(moved(), :chief, db => match attempt {
    0 => db.moves.remove(from_ann)
    1 => db.moves.put(from_ann, [])
    2 => db.moves.put(from_ann, [reworded])
    else => db.moves.put(from_ann, [record, record])
  })

  expect broken == only_gains

  // Nor can it be changed while a second move is added.
  var back = moved()
  readdress(edit back, "ann@example.com")
  expect broken_rule(back, :chief, db => {
    db.moves.put(from_ann, [reworded])
    move_to_eve(edit db, record)
  }) == only_gains
}

test "nobody examines an exam whose result was moved from their address" {
  var promoted = moved()
  email = each("ann@example.com", "bo@example.com")
  promoted.profiles.put("bo", Profile("Bo", email))
  broken =
    broken_rule(promoted, :chief, db => db.drafts.put(("quiz", "1drop"), Private("bo", drop_first)))
  sat_it = email == "ann@example.com"
  expect broken == if sat_it { some("nobody examines an exam that they sat") } else { none }
}

// ## Amendments

const faint_b = Amendment { question: 2, answer: :b, reason: "A faint mark." }
const full = Score { marks: 2, out_of: 2 }

fn release_amended(
  edit db: State,
  made: Amendment,
  score: Score,
  grade: Grade,
  is_held: Bool = false,
) {
  add_release(edit db, [])
  add_result(edit db, score, grade, is_held)
  edit_sheet(edit db, sheet => sheet.results[1].amendments.push(made))
}

fn with_amendment() -> State {
  var db = released()
  release_amended(edit db, faint_b, full, merit)
  db
}

test "a published amendment is never changed, removed or backdated" {
  attempt = each(0..4)
  broken = broken_rule(with_amendment(), :chief, db => edit_sheet(edit db, sheet => match attempt {
    0 => sheet.results[1].amendments[0].answer = :a
    1 => sheet.results[1].amendments[0].reason = "Oops."
    2 => sheet.results[1].amendments.clear()
    else => sheet.results[0].amendments.push(faint_b)
  }))

  expect broken == "what's released is never rewritten"
}

test "a start marks each result by the answers as they stood then" {
  var db = with_amendment()
  expect has_right_results(db)

  match each(0..4) {
    0 => edit_sheet(edit db, sheet => sheet.results[1].amendments.clear())
    1 => edit_sheet(edit db, sheet => sheet.results[0].amendments.push(faint_b))
    2 => edit_sheet(edit db, sheet => { sheet.results[1].amendments[0].question = 3 })
    else => edit_sheet(edit db, sheet => sheet.results[0].amendments.push(Amendment {
      ..faint_b,
      answer: :h,
    }))
  }

  expect not has_right_results(db)
}

const anns_second: AmendmentKey = ("quiz", "1", 2)

fn with_draft(draft: Amendment, author: Str = "bo") -> State {
  var db = released()
  db.amendments.put(("quiz", "1", draft.question), Private(author, draft))
  db
}

test "a draft amendment is guarded like any other draft" {
  var db = with_draft(faint_b, author: "eve")
  expect Role.all.map(role => broken_rule(db, role, it => it.amendments.remove(anns_second))) == [
    some("only an examiner works on an exam"),
    some("only its author or a chief changes a draft"),
    none,
  ]

  db.profiles.put("bo", Profile("Bo", "ann@example.com"))
  expect broken_rule(db, :chief, it => it.amendments.remove(anns_second))
    == "nobody examines an exam that they sat"
}

test "a draft amendment fits a released sheet" {
  (before, draft) = match each(0..3) {
    0 => (unreleased(), faint_b)
    1 => (released(), Amendment { ..faint_b, answer: :d })
    else => (released(), Amendment { ..faint_b, question: 1 })
  }

  expect broken_rule(before, :chief, db => db.amendments.put(anns_second, Private("bo", draft)))
    == "a draft amendment fits a released sheet"
}

test "an answer is only amended by publishing its draft" {
  rule = "an answer is only amended by publishing its draft"
  starts = [with_draft(faint_b), released(), with_draft(Amendment { ..faint_b, answer: :a })]
  expect starts.map(
    it => broken_rule(it, :chief, db => release_amended(edit db, faint_b, full, merit))
  ) == [none, some(rule), some(rule)]
}

test "an amended sheet is marked by its new answers, and keeps its grade" {
  expect broken_rule(
    with_draft(faint_b),
    :chief,
    db => release_amended(edit db, faint_b, half, pass),
  ) == "the key and the results are released together"

  (erased, nothing) =
    (Amendment { ..faint_b, question: 1, answer: none }, Score { marks: 0, out_of: 2 })
  expect broken_rule(
    with_draft(erased),
    :chief,
    db => release_amended(edit db, erased, nothing, three_grades[2]),
  ) == "a released grade is never lowered"
}

// ## Requests

const anns_request: RequestKey = ("quiz", "1", "1")

fn open_request() -> Request {
  Request { question: 2, claimed: :b, asked_at: Moment.epoch(), state: :open }
}

fn put_request(edit db: State, request: Request, address: Str = "ann@example.com") {
  db.requests.put(anns_request, Private(address, request))
}

fn with_request(take db: State, request: Request) -> State {
  put_request(edit db, request)
  db
}

// The caller's account is given Ann's address.
fn as_ann(take db: State) -> State {
  db.profiles.put("bo", Profile("Bo", "ann@example.com"))
  db
}

test "only the address that has a result requests a recheck of it" {
  var before = as_ann(released()), request = open_request(), address = "ann@example.com"
  role = each(Role.candidate, Role.chief)
  expect broken_rule(before, role, db => put_request(edit db, request)) is none

  match each(0..6) {
    0 => before = released()
    1 => before = as_ann(unreleased())
    2 => address = "bo@example.com"
    3 => (before, address) = (released(), "bo@example.com")
    4 => request.asked_at += 1s
    else => request.state = :amended
  }

  expect broken_rule(before, role, db => put_request(edit db, request, address))
    == "only the address that has a result requests a recheck of it"
}

const only_closed = "a request only changes when a chief closes it or it's cancelled"

test "a request only changes when a chief closes it or it's cancelled" {
  rule = only_closed
  (asked, declined) = (
    with_request(released(), open_request()),
    Request { ..open_request(), state: :declined("No.") },
  )
  expect broken_rule(asked, :chief, db => put_request(edit db, declined)) is none
  expect broken_rule(asked, :examiner, db => put_request(edit db, declined)) == rule
  expect broken_rule(asked, :chief, db => put_request(edit db, Request { ..declined, claimed: :a }))
    == rule
  expect broken_rule(asked, :chief, db => put_request(edit db, declined, "cy@example.com")) == rule
  expect broken_rule(asked, :chief, db => db.requests.remove(anns_request)) == rule
  expect broken_rule(
    with_request(released(), declined),
    :chief,
    db => put_request(edit db, open_request()),
  ) == rule
  expect broken_rule(as_ann(asked), :chief, db => put_request(edit db, declined))
    == "nobody examines an exam that they sat"
}

test "a request's state says what became of it" {
  every_state: List<RequestState> = [:lapsed, :amended, :question_dropped, :open, :declined("No.")]
  event = each(0..4)
  for given in every_state {
    broken = broken_rule(with_request(with_draft(faint_b), open_request()), :chief, db => {
      put_request(edit db, Request { ..open_request(), state: given })
      match event {
        0 => move_to_eve(edit db, record_of(to_eve))
        1 => release_amended(edit db, faint_b, full, merit)
        2 => {
          add_release(edit db, [Correction { ..drop_first, question: 2 }])
          add_result(edit db, Score { marks: 1, out_of: 1 }, merit)
        }
        else => {}
      }
    })

    expect broken
      == if given == every_state[event] {
        none
      } else {
        some("a request's state says what became of it")
      }
  }
}

fn cancelled_request() -> Request { Request { ..open_request(), state: :cancelled } }

test "only the address that made a request, and has its sheet, cancels it" {
  role = each(Role.candidate, Role.examiner, Role.chief)
  var before = as_ann(with_request(released(), open_request()))
  expect broken_rule(before, role, db => put_request(edit db, cancelled_request())) is none

  (caller, sheet_at) = each(("bo", "ann"), ("ann", "bo"), ("bo", "bo"))
  before.profiles.put("bo", Profile("Bo", "{caller}@example.com"))
  readdress(edit before, "{sheet_at}@example.com")
  expect broken_rule(before, role, db => put_request(edit db, cancelled_request()))
    == "only the address that made a request, and has its sheet, cancels it"
}

test "only an open request is cancelled, and it then stays as it is" {
  lapsed = as_ann(with_request(released(), Request { ..open_request(), state: :lapsed }))
  expect broken_rule(lapsed, :candidate, db => put_request(edit db, cancelled_request()))
    == only_closed

  attempt = each(0..4)
  broken = broken_rule(with_request(released(), cancelled_request()), :chief, db => match attempt {
    0 => db.requests.remove(anns_request)
    1 => put_request(edit db, open_request())
    2 => put_request(edit db, Request { ..open_request(), state: :declined("No.") })
    else => put_request(edit db, Request { ..cancelled_request(), claimed: :a })
  })

  expect broken == only_closed
}

// The other rules already keep a caller's hands off the exam that they sat, so this edits another.
test "cancelling changes no answer, result or draft" {
  var before = as_ann(with_request(released(), open_request()))
  before.exams.put("resit", new_exam())
  alters_sheet = each(false, true)
  broken = broken_rule(before, :chief, db => {
    put_request(edit db, cancelled_request())
    if alters_sheet {
      db.sheets.put(("resit", "1"), Private("cy@example.com", anns_sheet()))
    } else {
      db.drafts.put(("resit", "1drop"), Private("bo", drop_first))
    }
  })

  expect broken == "cancelling changes no answer, result or draft"
}
