// These tests break each rule on purpose. The mutations never do, so nothing else would notice if a
// rule were weakened or removed.
import ../share/paper { Paper, Question }
import ./quiz { quiz_details, three_grades }

fn new_exam() -> Exam {
  questions: List<Question> = [Question { answer: :a }, Question { answer: :b }]
  Exam { details: quiz_details(), paper: Paper { choice_count: 3, questions }, scale: three_grades }
}

// Returns the name of the first rule that Bo breaks by making this edit in this role.
fn broken_rule(before: State, role: Role, make_edit: fn(edit State)) -> Text? {
  var after = copy before, tx = saved_state.fake_tx("bo", Moment.epoch(), role.rank)
  make_edit(edit after)
  saved_state.run_rules(before, after, edit tx)
  tx.broken_rule.map(rule => "{rule.text()}")
}

test "only an examiner sets up someone else's account" {
  profile = Profile("Someone", "someone@example.com")
  expect broken_rule(State {}, :candidate, db => db.profiles.put("bo", profile)) is none
  expect broken_rule(State {}, :examiner, db => db.profiles.put("ann", profile)) is none
  expect broken_rule(State {}, :candidate, db => db.profiles.put("ann", profile))
    == "only an examiner sets up someone else's account"
}

test "only an examiner works on an exam" {
  expect broken_rule(State {}, :examiner, db => db.exams.put("quiz", new_exam())) is none
  expect broken_rule(State {}, :candidate, db => db.exams.put("quiz", new_exam()))
    == "only an examiner works on an exam"
}

const anns_key: (Text, Text) = ("quiz", "1")

fn anns_sheet() -> Sheet { Sheet { name: "Ann", answers: [some(:a), some(:c)] } }

fn put_sheet(edit db: State, sheet: Sheet) {
  db.sheets.put(anns_key, Private("ann@example.com", sheet))
}

// Ann has one of the two questions right.
fn unreleased() -> State {
  var db = State {}
  db.exams.put("quiz", new_exam())
  put_sheet(edit db, anns_sheet())
  db
}

test "a candidate can't change their own answers" {
  better = Sheet { ..anns_sheet(), answers: [some(:a), some(:b)] }
  expect broken_rule(unreleased(), :examiner, db => put_sheet(edit db, better)) is none
  expect broken_rule(unreleased(), :candidate, db => put_sheet(edit db, better))
    == "only an examiner works on an exam"
}

test "sheets and drafts belong to an exam" {
  rule = "sheets and drafts belong to an exam"
  expect broken_rule(State {}, :chief, db => put_sheet(edit db, anns_sheet())) == rule
  expect broken_rule(unreleased(), :chief, db => db.exams.remove("quiz")) == rule
}

const drop_first = Correction { question: 1, change: :drop, reason: "None is right." }

test "only its author or a chief changes a draft" {
  (author, role) = (each("bo", "eve"), each(Role.examiner, Role.chief))
  var drafted = unreleased()
  drafted.drafts.put(("quiz", "1drop"), Private(author, drop_first))
  broken = broken_rule(drafted, role, db => db.drafts.remove(("quiz", "1drop")))
  expect (broken is none) == (author == "bo" or role is :chief)
}
