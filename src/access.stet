// Who may see and do what. Queries and mutations get their rows from these functions, and don't
// test the caller themselves.
import calls
import fields
import time
import server/backend { Staff, Tx, User }
import server/private_rows { Private }
import ../share/amendment { Amendment, SheetAmendment }
import ../share/answer_key { Correction }
import ../share/paper { Answer }
import ../share/roles { Role }
import ./records { Exam, MoveDetails, Request, Sheet }
import ./state { MoveKey, RequestKey, SheetKey, State, sheet_in }

pub fn check_is_chief(tx: Tx, deed: Str) {
  if tx.role < Role.chief.rank { fail calls.forbidden("Only a chief examiner can {deed}.") }
}

pub fn is_examiners_address(tx: Tx, email: Str) -> Bool {
  tx.members.by_name(email) is some(member) and member.role >= Role.examiner.rank
}

fn email_of(db: State, user_id: Str) -> Text {
  db.profiles.get(user_id)?.email else panic("an account is made with its profile")
}

// ## Candidates

// An exam and a candidate's sheet for it.
pub data Sitting { exam_id: Text, exam: Exam, sheet: Sheet }

// Whether this is saved, was entered under the user's address, and has a result.
pub spec fn may_see(db: State, user: User, sitting: Sitting) -> Bool {
  sitting.sheet.results.size > 0
    and identical(db.exams.row(sitting.exam_id), some(sitting.exam))
    and any id: Text {
      owns(db, user, (sitting.exam_id, id))
        and identical(sheet_in(db.sheets.row((sitting.exam_id, id))), some(sitting.sheet))
    }
}

spec fn owns(db: State, user: User, key: SheetKey) -> Bool {
  db.sheets.row(key) is some(stored) and db.profiles.row(user.id)?.email == stored.owner
}

pub fn own_sittings(db: State, user: User) -> List<Sitting> {
  claim every sitting in result { may_see(db, user, sitting) }
  claim every sitting: Sitting {
    if may_see(db, user, sitting) {
      any it in result { identical(it, sitting) }
    }
  }

  claim result.strictly_sorted((a, b) => a.exam_id < b.exam_id)

  exams_sat(db, user).filter_map(exam_id => own_sitting(db, user, exam_id))
}

fn exams_sat(db: State, user: User) -> List<Text> {
  claim every key: SheetKey {
    if owns(db, user, key) { result.has(exam_of(key)) }
  }

  claim result.strictly_sorted((a, b) => a < b)

  var ids = own_keys(db, user).map(exam_of)
  ids.dedup()  // The index is unique, but a proof doesn't know that.
  ids
}

fn exam_of(key: SheetKey) -> Text {
  (exam_id, _) = key
  exam_id
}

fn own_keys(db: State, user: User) -> List<SheetKey> {
  claim every key: SheetKey { result.has(key) == owns(db, user, key) }
  claim every i in 1..result.size { exam_of(result[i - 1]) <= exam_of(result[i]) }

  db.sheets.all_by(it => it.email_and_exam).under(email_of(db, user.id)).keys()
}

pub fn own_sitting(db: State, user: User, exam_id: Str) -> Sitting? {
  claim if result is some(sitting) { sitting.exam_id == exam_id and may_see(db, user, sitting) }
  claim every sitting: Sitting {
    if sitting.exam_id == exam_id and may_see(db, user, sitting) {
      identical(result, some(sitting))
    }
  }

  (_, stored) = try db.sheets.find(it => it.email_and_exam, (email_of(db, user.id), exam_id))
  sheet = try open_own(db, user, stored)
  if not sheet.is_released() { return none }
  Sitting { exam_id, exam: try db.exams.get(exam_id), sheet }
}

pub fn open_own<T: Copy + Owned>(db: State, user: User, stored: Private<T>) -> T? {
  claim (result is not none) == (db.profiles.row(user.id)?.email == stored.owner)

  stored.read(private_rows.read_as(email_of(db, user.id)))
}

// A request with its key, which a candidate is never sent.
pub data FiledRequest { key: RequestKey, request: Request }

pub spec fn FiledRequest.is_about(self, exam_id: Text) -> Bool {
  (filed_under, _, _) = @key
  filed_under == exam_id
}

// Whether the user's address made this request, and has its sheet now.
pub spec fn may_follow(db: State, user: User, filed: FiledRequest) -> Bool {
  (exam_id, sheet_id, _) = filed.key
  owns(db, user, (exam_id, sheet_id))
    and db.requests.row(filed.key)?.owner == db.profiles.row(user.id)?.email
    and state.request_in(db.requests.row(filed.key)) == filed.request
}

// The oldest comes first.
pub fn own_requests(db: State, user: User, exam_id: Str) -> List<FiledRequest> {
  claim every it: FiledRequest {
    result.has(it) == (it.is_about(exam_id) and may_follow(db, user, it))
  }

  claim result.strictly_sorted((a, b) => a.key < b.key)

  about_own_sheet(db, user, exam_id).filter_map(key => FiledRequest {
    key,
    request: try open_own(db, user, try db.requests.get(key)),
  })
}

fn about_own_sheet(db: State, user: User, exam_id: Str) -> List<RequestKey> {
  claim every key: RequestKey {
    (filed_under, sheet_id, _) = key
    result.has(key)
      == (filed_under == exam_id
        and owns(db, user, (filed_under, sheet_id))
        and db.requests.row(key) is not none)
  }

  claim result.strictly_sorted((a, b) => a < b)

  ((_, sheet_id), _) =
    db.sheets.find(it => it.email_and_exam, (email_of(db, user.id), exam_id)) else return []
  db.requests.all().under((exam_id, sheet_id)).keys()
}

pub data OwnSheet { id: Text, address: Text }

// This is for a caller who is known to have a sheet.
pub fn sheet_to_ask_about(db: State, user: User, tx: Tx, exam_id: Str) -> OwnSheet {
  require user.id == tx.user_id  // The store's rules know who is calling from `tx`.
  claim db.profiles.row(tx.user_id)?.email == result.address
  claim every id: Text { owns(db, user, (exam_id, id)) == (id == result.id) }

  ((_, id), stored) = db.sheets.find(it => it.email_and_exam, (email_of(db, user.id), exam_id))
    else panic("they have a sheet")
  OwnSheet { id, address: stored.owner }
}

// All that someone is told of a result that was moved from their address. It may not be theirs.
pub data Withdrawal { exam_id: Text, title: Text, withdrawn_on: time.Date }

// Whether this key's sheet last left the user's address on that date, and hasn't come back.
pub spec fn may_know(db: State, user: User, key: MoveKey, notice: Withdrawal) -> Bool {
  (address, exam_id, id) = key
  db.profiles.row(user.id)?.email == address
    and db.sheets.row((exam_id, id))?.owner != address
    and notice.exam_id == exam_id
    and db.exams.row(exam_id)?.details.title == notice.title
    and db.moves.row(key)?.last() is some(latest)
    and notice.withdrawn_on == time.date(latest.moved_at)
}

// The key tells apart two sheets whose notices read the same. A candidate is never sent it.
pub data FiledWithdrawal { key: MoveKey, notice: Withdrawal }

pub fn own_withdrawals(db: State, user: User) -> List<FiledWithdrawal> {
  claim every it: FiledWithdrawal { result.has(it) == may_know(db, user, it.key, it.notice) }
  claim result.strictly_sorted((a, b) => a.key < b.key)

  moved_from(db, email_of(db, user.id))
    .filter_map(key => FiledWithdrawal { key, notice: try withdrawal(db, key) })
}

fn moved_from(db: State, address: Str) -> List<MoveKey> {
  claim every key: MoveKey {
    (old_address, _, _) = key
    result.has(key) == (old_address == address and db.moves.row(key) is not none)
  }

  claim result.strictly_sorted((a, b) => a < b)

  db.moves.all().under(address).keys()
}

fn withdrawal(db: State, key: MoveKey) -> Withdrawal? {
  (address, exam_id, id) = key
  if db.sheets.get((exam_id, id))?.owner == address { return none }
  title = try db.exams.get(exam_id)?.details.title
  moved_at = try db.moves.get(key)?.last()?.moved_at
  Withdrawal { exam_id, title, withdrawn_on: time.date(moved_at) }
}

// ## Examiners

// An examiner at work on one exam. Only this module can make one.
pub check Desk { pub readonly exam_id: Text, pub readonly exam: Exam }

// Whether the exam has no sheet that's at this examiner's address, or is on record as having been.
spec fn may_examine(db: State, user_id: Text, exam_id: Text) -> Bool {
  email = db.profiles.row(user_id)?.email else return false
  db.exams.row(exam_id) is not none and every id: Text {
    db.sheets.row((exam_id, id))?.owner != email and db.moves.row((email, exam_id, id)) is none
  }
}

pub fn exam_ids(db: State, staff: Staff) -> List<Text> {
  claim every exam_id: Text { result.has(exam_id) == may_examine(db, staff.id, exam_id) }

  email = email_of(db, staff.id)
  db.exams.all().keys().filter(exam_id => not db.has_sat(email, exam_id))
}

pub fn desk(db: State, staff: Staff, exam_id: Str) -> Desk { desk_for(db, staff.id, exam_id) }

// A mutation's desk goes by `tx`, which is how the store's rules know who is calling.
pub fn desk_to_edit(db: State, _: Staff, tx: Tx, exam_id: Str) -> Desk {
  desk_for(db, tx.user_id, exam_id)
}

fn desk_for(db: State, user_id: Str, exam_id: Str) -> Desk {
  claim succeeds == may_examine(db, user_id, exam_id)
  claim if succeeds {
    result.exam_id == exam_id and identical(db.exams.row(exam_id), some(result.exam))
  }

  exam =
    db.exams.get(exam_id) else fail calls.not_found("That exam has been deleted, or never existed.")
  if db.has_sat(email_of(db, user_id), exam_id) {
    fail calls.forbidden("You sat this exam, so you can't examine it.")
  }

  Desk { exam_id, exam }
}

// A desk opens only the rows that are filed under its own exam.
pub fn Desk.open<T: Copy + Owned>(self, filed_under: Str, stored: Private<T>) -> T {
  require filed_under == @exam_id

  stored.read(private_rows.read_as(stored.owner)) else panic("that's its owner")
}

pub data Candidate { id: Text, email: Text, sheet: Sheet }

pub fn Desk.candidate(self, db: State, id: Str) -> Candidate {
  stored =
    db.sheets.get((@exam_id, id)) else fail calls.not_found("That candidate has been removed.")
  Candidate { id, email: stored.owner, sheet: @open(@exam_id, stored) }
}

// `answers` are those that the amendment is made to.
pub fn Candidate.describe(self, answers: [Answer], made: Amendment) -> SheetAmendment {
  was = answers[made.question - 1]
  SheetAmendment { sheet_id: @id, name: @sheet.name, email: @email, was, amendment: made }
}

// They're in the order that they were entered.
pub fn Desk.candidates(self, db: State) -> List<Candidate> {
  claim every it in result { sheet_in(db.sheets.row((@exam_id, it.id))) == it.sheet }
  claim every id: Text {
    db.sheets.row((@exam_id, id)) is none or any it in result { it.id == id }
  }

  // Going by their keys, only one copy of the sheets is ever held.
  db.sheets.all().under(@exam_id).keys().map(key => {
    (exam_id, id) = key
    stored = db.sheets.get(key) else panic("its key has just been listed")
    Candidate { id, email: stored.owner, sheet: @open(exam_id, stored) }
  })
}

pub data PastMove { key id: Text, moved_at: Moment, old_address: Text, details: MoveDetails }

pub PastMove is fields.Fields

// They're in the order that they were made.
pub fn Desk.moves(self, db: State) -> List<PastMove> {
  var past = List<PastMove>()
  for row in db.moves.all_with_key(it => it.exam, @exam_id) {
    (old_address, exam_id, _) = row.key()
    for move in row.value() {
      details = @open(exam_id, move.details)
      past.push(PastMove { id: move.id, moved_at: move.moved_at, old_address, details })
    }
  }

  past.sorted_by(move => move.id)
}

// The name that a sheet has at this address, or had when it last left.
pub fn Desk.name_at(self, db: State, candidate: Candidate, address: Str) -> Text {
  if address == candidate.email { return candidate.sheet.name }
  moves = db.moves.get((address, @exam_id, candidate.id)) else panic("every move is recorded")
  @open(@exam_id, moves[moves.size - 1].details).old_name
}

pub data Recheck { id: Text, sheet_id: Text, address: Text, request: Request }

pub fn Desk.recheck(self, db: State, sheet_id: Str, id: Str) -> Recheck {
  stored =
    db.requests.get((@exam_id, sheet_id, id)) else fail calls.not_found("There's no such request.")
  Recheck { id, sheet_id, address: stored.owner, request: @open(@exam_id, stored) }
}

// Every request about one sheet, from any address that it has had.
pub fn Desk.rechecks(self, db: State, sheet_id: Str) -> List<Recheck> {
  rows = db.requests.all().under((@exam_id, sheet_id)).to_list()
  rows.map((((exam_id, _, id), stored)) => Recheck {
    id,
    sheet_id,
    address: stored.owner,
    request: @open(exam_id, stored),
  })
}

pub data DraftedCorrection { correction: Correction, author_id: Text }

// They're in the order of their questions.
pub fn Desk.draft_corrections(self, db: State) -> List<DraftedCorrection> {
  claim every it in result {
    state.has_draft_correction(db.drafts, @exam_id, it.correction)
  }

  claim every correction: Correction {
    if state.has_draft_correction(db.drafts, @exam_id, correction) {
      any it in result { it.correction == correction }
    }
  }

  rows = db.drafts.all().under(@exam_id).to_list()
  drafts = rows.map((((exam_id, _), stored)) => DraftedCorrection {
    correction: @open(exam_id, stored),
    author_id: stored.owner,
  })

  prove every i, it in drafts {
    ((_, code), _) = rows[i]
    db.drafts.row((@exam_id, code)) is some(draft) and @open(@exam_id, draft) == it.correction
  }

  drafts.sorted_by(draft => draft.correction.question)
}

pub data DraftedAmendment { change: SheetAmendment, author_id: Text }

// They're in the order that their sheets were entered, and then of their questions.
pub fn Desk.draft_amendments(self, db: State) -> List<DraftedAmendment> {
  claim every it in result {
    state.has_draft_amendment(db.amendments, @exam_id, it.change.sheet_id, it.change.amendment)
  }

  claim every id: Text {
    every made: Amendment {
      if state.has_draft_amendment(db.amendments, @exam_id, id, made) {
        any it in result { it.change.sheet_id == id and it.change.amendment == made }
      }
    }
  }

  rows = db.amendments.all().under(@exam_id).to_list()
  drafts = rows.map((((_, sheet_id, _), stored)) => @open_amendment(db, sheet_id, stored))
  prove every i, it in drafts {
    ((_, _, question), _) = rows[i]
    db.amendments.row((@exam_id, it.change.sheet_id, question)) is some(draft)
      and @open(@exam_id, draft) == it.change.amendment
  }

  drafts
}

fn Desk.open_amendment(
  self,
  db: State,
  sheet_id: Str,
  stored: Private<Amendment>,
) -> DraftedAmendment {
  claim result.change.sheet_id == sheet_id
  claim result.change.amendment == @open(@exam_id, stored)

  candidate = @candidate(db, sheet_id) catch _ { panic("a released sheet is never removed") }
  change = candidate.describe(candidate.sheet.answers(), @open(@exam_id, stored))
  DraftedAmendment { change, author_id: stored.owner }
}

pub fn may_change_draft(user_id: Str, rank: Int, author_id: Str) -> Bool {
  user_id == author_id or rank >= Role.chief.rank
}

pub fn Desk.correction_to_change(self, db: State, tx: Tx, code: Str) -> DraftedCorrection {
  stored = changeable(tx, db.drafts.get((@exam_id, code)))
  DraftedCorrection { correction: @open(@exam_id, stored), author_id: stored.owner }
}

pub fn Desk.amendment_to_change(
  self,
  db: State,
  tx: Tx,
  sheet_id: Str,
  question: Int,
) -> DraftedAmendment {
  @open_amendment(db, sheet_id, changeable(tx, db.amendments.get((@exam_id, sheet_id, question))))
}

fn changeable<T: Copy + Owned>(tx: Tx, take draft: Private<T>?) -> Private<T> {
  stored = draft else fail calls.not_found("That draft has already been published or withdrawn.")
  if not may_change_draft(tx.user_id, tx.role, stored.owner) {
    fail calls.forbidden("Only its author or a chief examiner can change a draft.")
  }

  stored
}
