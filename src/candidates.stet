// Entering the candidates' answers.
import calls { Edit, Seen }
import email { Email }
import fields
import server/backend { Staff, Tx }
import server/private_rows { Private }
import ../share/grading { Outcome, Percent }
import ../share/letters
import ../share/paper { Answer }
import ./access { Candidate, Desk }
import ./candidate_mail
import ./plain_marking
import ./rechecks
import ./records { MoveDetails, MoveReason, PersonName, Sheet, SheetMove }
import ./state { MoveKey, State }

// An answer sheet as an examiner types it.
pub data Entry { name: PersonName, email: Text, answers: Text }

fn Entry.new(candidate: Candidate) -> Entry {
  answers = letters.write_answers(candidate.sheet.answers())
  Entry { name: candidate.sheet.name, email: candidate.email, answers }
}

pub data Listed {
  key id: Text,
  entry: Entry,
  percent: Percent,
  outcome: Outcome,
  is_released: Bool,
}

pub Listed is fields.Fields

export query list(staff: Staff, db: State, exam_id: Text) -> List<Listed> {
  desk = access.desk(db, staff, exam_id)
  key = desk.exam.key()
  desk.candidates(db).map(candidate => {
    outcome = candidate.sheet.outcome_under(key, desk.exam.scale)
    Listed {
      id: candidate.id,
      entry: Entry(candidate),
      percent: outcome.score.percent(),
      outcome,
      is_released: candidate.sheet.is_released(),
    }
  })
}

export mutation add(staff: Staff, edit db: State, edit tx: Tx, exam_id: Text, entry: Entry) {
  desk = access.desk_to_edit(db, staff, tx, exam_id)
  enter(edit db, edit tx, desk, entry)
}

// `reason` is only for moving a released sheet to another address.
export mutation update(
  staff: Staff,
  edit db: State,
  edit tx: Tx,
  exam_id: Text,
  id: Text,
  change: Edit<Entry>,
  reason: Text = "",
) -> Entry {
  claim if succeeds and (old db).is_rightly_marked() { db.is_rightly_marked() }

  desk = access.desk_to_edit(db, staff, tx, exam_id)
  saved = desk.candidate(db, id)
  entry = change.over(Entry(saved))
  (address, answers) = (read_address(entry), read_answers(desk, entry))
  if address != saved.email {
    check_can_be_entered(db, tx, desk, address, is_going_back: db.moves.has((address, exam_id, id)))
  }

  spec earlier = saved.sheet
  var sheet = Sheet { ..saved.sheet, name: entry.name }
  if saved.sheet.is_released() {
    access.check_is_chief(tx, "edit a candidate whose result has been released")
    if answers != saved.sheet.answers() {
      fail calls.invalid(
        "Their result has been released, so only an amendment can change their answers."
      )
    }

    if address != saved.email {
      record_move(edit db, edit tx, desk, saved, entry.name, address, read_reason(reason))
      rechecks.close_open(edit db.requests, desk, id, _ => :lapsed)
      candidate_mail.tell_of_move(edit tx, desk, id, saved.email, address)
    }
  } else {
    sheet.original_answers = answers
  }

  proof plain_marking.edit_stays_in_step(earlier, sheet, desk.exam)
  db.sheets.put((exam_id, id), Private(address, sheet))
  Entry(Candidate { id, email: address, sheet })
}

fn record_move(
  edit db: State,
  edit tx: Tx,
  desk: Desk,
  saved: Candidate,
  new_name: PersonName,
  new_address: Text,
  reason: MoveReason,
) {
  chief = db.profiles.get(tx.user_id)?.name else panic("an account is made with its profile")
  grade = saved.sheet.released_grade() else panic("only a released sheet's move is recorded")
  details = MoveDetails { chief, old_name: saved.sheet.name, new_name, new_address, grade, reason }
  move = SheetMove { id: tx.new_id(), moved_at: tx.now, details: Private(tx.user_id, details) }
  key: MoveKey = (saved.email, desk.exam_id, saved.id)
  db.moves.put(key, (db.moves.get(key) else []) + [move])
}

export mutation remove(
  staff: Staff,
  edit db: State,
  edit tx: Tx,
  exam_id: Text,
  seen: Seen<List<(Text, Entry)>>,
) {
  desk = access.desk_to_edit(db, staff, tx, exam_id)
  saved = seen.value.map(((id, _)) => desk.candidate(db, id))
  seen.check_unchanged(saved.map(candidate => (candidate.id, Entry(candidate))))
  for candidate in saved {
    invariant state.edits_only_unreleased(old db.sheets, db.sheets, desk.exam_id)

    remove_sheet(edit db, desk, candidate.id)
  }
}

pub fn remove_sheet(edit db: State, desk: Desk, id: Str) {
  sheet = desk.candidate(db, id).sheet
  if sheet.is_released() {
    fail calls.invalid("{sheet.name}'s result has been released, so they can't be removed.")
  }

  db.sheets.remove((desk.exam_id, id))
}

pub fn enter(edit db: State, edit tx: Tx, desk: Desk, entry: Entry) {
  claim state.edits_only_unreleased(old db.sheets, db.sheets, desk.exam_id)
  claim if (old db).is_rightly_marked() and identical(db.exams.row(desk.exam_id), some(desk.exam)) {
    db.is_rightly_marked()
  }

  address = read_address(entry)
  check_can_be_entered(db, tx, desk, address)
  sheet = Sheet { name: entry.name, original_answers: read_answers(desk, entry) }
  db.sheets.insert((desk.exam_id, tx.new_id()), Private(address, sheet))
}

fn check_can_be_entered(db: State, tx: Tx, desk: Desk, address: Str, is_going_back: Bool = false) {
  if db.has_sheet(address, desk.exam_id) {
    fail calls.invalid("{address} has already been entered.", field: "email")
  }

  // Being entered would shut them out of this exam's desk. If the sheet was theirs, they already
  // are.
  if access.is_examiners_address(tx, address) and not is_going_back {
    fail calls.invalid("{address} is an examiner, and can't be a candidate.", field: "email")
  }
}

fn read_address(entry: Entry) -> Text {
  address = Email.read(entry.email.trim())
    else fail calls.invalid("Enter an email address, such as ann@example.com.", field: "email")
  "{address}"
}

fn read_reason(typed: Str) -> MoveReason {
  MoveReason.of(typed) else fail calls.invalid(
    "Say why the result is moving, in up to 500 characters.",
    field: "reason",
  )
}

fn read_answers(desk: Desk, entry: Entry) -> List<Answer> {
  answers = letters.read_answers(entry.answers, desk.exam.paper.choice_count) catch e {
    fail calls.invalid(e.message, field: "answers")
  }

  if not desk.exam.paper.fits(answers) {
    expected = desk.exam.paper.questions.size.with_noun("answer", "answers")
    fail calls.invalid(
      "The paper needs {expected}, and this has {answers.size}. Type a hyphen for a blank.",
      field: "answers",
    )
  }

  answers
}
