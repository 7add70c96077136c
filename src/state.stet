// What the server saves, and the rules that every change has to follow.
import server/members
import server/private_rows { Private }
import server/saved_state
import server/store
import ../share/answer_key { Correction }
import ../share/roles { Role }
import ./records { Exam, PersonName, Sheet }

// `email` is the confirmed address that they sign in with, in lower case.
pub data Profile { name: PersonName, email: Text }

pub fn Profile.new(name: PersonName, email: Str) -> Profile {
  Profile { name, email: email.lower_ascii() }
}

pub data SheetIndexes { email_and_exam: store.Index<(Text, Text)> }

pub SheetIndexes is store.Indexes<(Text, Text), Private<Sheet>> {
  fn add_keys(edit self, key: (Text, Text), sheet: Private<Sheet>) {
    @email_and_exam.add_unique((sheet.owner, key.0))
  }
}

pub type State {
  pub profiles: store.Table<Text, Profile> = store.Table(),  // by account id
  pub exams: store.Table<Text, Exam> = store.Table(),

  // By exam and id. A sheet's owner is an email address, since its candidate may not have joined.
  pub sheets: store.Table<(Text, Text), Private<Sheet>, store.InMemory, SheetIndexes> =
    store.Table(),

  // By exam and code. A draft's owner is the examiner who wrote it.
  pub drafts: store.Table<(Text, Text), Private<Correction>> = store.Table(),
}

pub State is store.Tables

pub fn State.has_sat(self, email: Str, exam_id: Str) -> Bool {
  @sheets.count_by(it => it.email_and_exam, (email, exam_id)) > 0
}

pub const database = saved_state.Database<State>.new()

// Users sign in with an email address that they've shown is theirs. Their session is in a cookie.
pub const store_options: saved_state.Options = saved_state.Options {
  members: members.Options {
    token_transport: :cookie,
    names: :confirmed_emails,
    top_role: Role.chief.rank,  // This lets one chief remove another who has left.
  },
}

pub State is saved_state.Stored {
  keeps_members = true
  keeps_jobs = true
  staff_role = Role.examiner.rank  // The lowest rank for an export that takes `Staff`.

  // This runs after every change. If a rule is broken, nothing is saved.
  fn rules(before: State, after: State, edit tx: saved_state.Tx) {
    State { profiles, exams, sheets, drafts } = after
    is_examiner = tx.role >= Role.examiner.rank

    own_profile = profiles.all_changes(before.profiles, (id, _, _) => id == tx.user_id)
    tx.guard_rule("only an examiner sets up someone else's account", own_profile or is_examiner)

    by_examiner = exams.all_changes(before.exams, (_, _, _) => is_examiner)
      and sheets.all_changes(before.sheets, (_, _, _) => is_examiner)
      and drafts.all_changes(before.drafts, (_, _, _) => is_examiner)
    kept_by_examiner = tx.keeps_rule("only an examiner works on an exam", by_examiner)
    proved require kept_by_examiner

    is_chief = tx.role >= Role.chief.rank
    by_author = drafts.all_old_rows(before.drafts, draft => draft.owner == tx.user_id or is_chief)
    kept_by_author = tx.keeps_rule("only its author or a chief changes a draft", by_author)
    proved require kept_by_author
  }

  // These are also tested on the rows that a new version of the server starts with.
  fn invariants(before: State, after: State, edit checks: saved_state.Checks) {
    State { exams, sheets, drafts, .. } = after
    has_exam = sheets.all_changes(before.sheets, (key, _, row) => row is none or exams.has(key.0))
      and drafts.all_changes(before.drafts, (key, _, row) => row is none or exams.has(key.0))
    none_left_behind = exams.all_changes(before.exams, (id, _, exam) => {
      exam is not none or (sheets.count_under(id) == 0 and drafts.count_under(id) == 0)
    })

    checks.guard_rule("sheets and drafts belong to an exam", has_exam and none_left_behind)
  }
}
