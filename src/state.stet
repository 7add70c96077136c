// What the server saves, and the rules that every change has to follow.
part rules/people, rules/moves, rules/requests, rules/releases, rules/saved_rows, proofs/state

import server/members
import server/private_rows { Private }
import server/saved_state
import server/store
import ../share/amendment { Amendment }
import ../share/answer_key { Correction }
import ../share/roles { Role }
import ./plain_marking { has_question_left, is_in_step }
import ./records { Exam, MoveDetails, PersonName, Request, RequestState, Sheet, SheetMove }
import ./release_rules { release_count, result_count }

// `email` is the confirmed address that they sign in with, in lower case.
pub data Profile { name: PersonName, email: Text }

pub fn Profile.new(name: PersonName, email: Str) -> Profile {
  Profile { name, email: email.lower_ascii() }
}

// An exam and a sheet's id.
pub type SheetKey = (Text, Text)

pub data SheetIndexes { email_and_exam: store.Index<(Text, Text)> }

pub SheetIndexes is store.Indexes<SheetKey, Private<Sheet>> {
  fn add_keys(edit self, key: SheetKey, sheet: Private<Sheet>) {
    (exam_id, _) = key
    @email_and_exam.add_unique((sheet.owner, exam_id))
  }
}

pub type Sheets = store.Table<SheetKey, Private<Sheet>, store.InMemory, SheetIndexes>

// The address that a sheet left, its exam and its id.
pub type MoveKey = (Text, Text, Text)

pub data MoveIndexes { exam: store.Index<Text> }

pub MoveIndexes is store.Indexes<MoveKey, List<SheetMove>> {
  fn add_keys(edit self, key: MoveKey, _: List<SheetMove>) {
    (_, exam_id, _) = key
    @exam.add(exam_id)
  }
}

// An exam and a correction's code.
pub type CorrectionKey = (Text, Text)

pub type Corrections = store.Table<CorrectionKey, Private<Correction>>

// An exam, a sheet's id and a question's number.
pub type AmendmentKey = (Text, Text, Int)

pub type Amendments = store.Table<AmendmentKey, Private<Amendment>>

// An exam, a sheet's id and the request's own, which sorts after those of earlier requests.
pub type RequestKey = (Text, Text, Text)

pub data RequestIndexes { open_in_exam: store.Index<Text> }

pub RequestIndexes is store.Indexes<RequestKey, Private<Request>> {
  fn add_keys(edit self, key: RequestKey, request: Private<Request>) {
    (exam_id, _, _) = key
    if request.read_for_index(@open_in_exam).state is :open { @open_in_exam.add(exam_id) }
  }
}

pub type Requests = store.Table<RequestKey, Private<Request>, store.InMemory, RequestIndexes>

pub type State {
  pub profiles: store.Table<Text, Profile> = store.Table(),  // by account id
  pub exams: store.Table<Text, Exam> = store.Table(),

  // A sheet's owner is an email address, since its candidate may not have joined.
  pub sheets: Sheets = store.Table(),

  // The draft corrections. A draft's owner is the examiner who wrote it.
  pub drafts: Corrections = store.Table(),

  // The draft amendments, with the same owners. Once it's published, an amendment is on its sheet.
  pub amendments: Amendments = store.Table(),

  // A row has each time that its sheet left its address, with the oldest first.
  pub moves: store.Table<MoveKey, List<SheetMove>, store.InMemory, MoveIndexes> = store.Table(),

  // A request's owner is the address that made it, wherever its sheet goes.
  pub requests: Requests = store.Table(),
}

pub State is store.Tables

pub fn State.has_sat(self, email: Str, exam_id: Str) -> Bool {
  // The rules and the desk both call this, so its claim goes by the rows themselves.
  claim result == any id: Text {
    @sheets.row((exam_id, id))?.owner == email or @moves.row((email, exam_id, id)) is not none
  }

  @has_sheet(email, exam_id) or @moves.count_under((email, exam_id)) > 0
}

pub fn State.has_sheet(self, email: Str, exam_id: Str) -> Bool {
  @sheets.count_by(it => it.email_and_exam, (email, exam_id)) > 0
}

pub const database = saved_state.Database<State>.new()

// Users sign in with an email address that they've shown is theirs. Their session is in a cookie.
pub const store_options: saved_state.Options = saved_state.Options {
  members: members.Options {
    token_transport: :cookie,
    names: :confirmed_emails,
    top_role: Role.chief.rank,  // This lets one chief remove another who has left.
  },
  max_change_bytes: 256 << 20,  // A correction saves every sheet of its exam, with all its results.
}

pub State is saved_state.Stored {
  keeps_members = true
  keeps_jobs = true
  staff_role = Role.examiner.rank  // The lowest rank for an export that takes `Staff`.

  // This runs after every change, and compares the State before it with the one after. If a rule is
  // broken, nothing is saved. Each rule is stated in one of two ways:
  // - `guard_rule` checks it then.
  // - `keeps_rule` does too, and the `proved require` below it proves that no mutation breaks it.
  fn rules(before: State, after: State, edit tx: saved_state.Tx) {
    check_people(before, after, edit tx)
    check_moves(before, after, edit tx)
    check_requests(before, after, edit tx)
    check_releases(before, after, edit tx)

    // These restate some of `check_releases` in words that suit the prover. The `if` lets off the
    // tests that break a rule on purpose, as `keeps_rule` does. It lets off no mutation, since
    // package.stet forbids them to skip their proofs.
    if not tx.skips_proof {
      proved require gains_only_drafted(before, after)
      proved require leaves_nobody_out(before, after)
      proved require if before.has_questions_left() { after.has_questions_left() }
    }
  }

  // These are also tested on the rows that a new version of the server starts with.
  fn invariants(before: State, after: State, edit checks: saved_state.Checks) {
    checks.guard_rule("sheets and drafts belong to an exam", belong_to_exams(before, after))

    // The proof of a start, when `before` is empty, needs a walk of the whole table.
    are_fitting = if before.exams.size() == 0 {
      all_amendments_fit(after)
    } else {
      after.amendments.all_changes(before.amendments, (key, _, _) => amendment_fits(after, key))
    }

    checks.guard_rule("a draft amendment fits a released sheet", are_fitting)

    // This marks every sheet again, so it's only for a start, when `before` is empty.
    are_right = before.exams.size() > 0 or has_right_results(after)
    checks.guard_rule("every result is the one that its release earned", are_right)
    proved require if before.is_rightly_marked()
        and before.has_fitting_amendments()
        and are_fitting
        and are_right
        and checks.have_passed() {
      after.is_rightly_marked() and after.has_fitting_amendments()
    }
  }
}

// Only the rules may call this, as the claim in main.stet ensures.
fn look_inside<T: Copy + Owned>(stored: Private<T>?) -> T? {
  row = try stored
  row.read(private_rows.read_as(row.owner))
}
