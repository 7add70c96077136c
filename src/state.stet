// What the server saves, and the rules that every change has to follow.
import server/members
import server/saved_state
import server/store
import ../share/roles { Role }
import ./records { Exam }

pub type UserName = Text
  where not it.is_blank() and it.char_count() <= 100, "Enter a name of up to 100 characters."

// `email` is the confirmed address that they sign in with, in lower case.
pub data Profile { name: UserName, email: Text }

pub fn Profile.new(name: UserName, email: Str) -> Profile {
  Profile { name, email: email.lower_ascii() }
}

pub type State {
  pub profiles: store.Table<Text, Profile> = store.Table(),  // by account id
  pub exams: store.Table<Text, Exam> = store.Table(),
}

pub State is store.Tables

pub const database = saved_state.Database<State>.new()

// Users sign in with an email address that they've shown is theirs. Their session is in a cookie.
pub const store_options: saved_state.Options = saved_state.Options {
  members: members.Options {
    token_transport: :cookie,
    names: :confirmed_emails,
    top_role: Role.chief.rank,  // This lets one chief remove another who has left.
  },
}

pub State is saved_state.Stored {
  keeps_members = true
  keeps_jobs = true
  staff_role = Role.examiner.rank  // The lowest rank for an export that takes `Staff`.

  // This runs after every change. If a rule is broken, nothing is saved.
  fn rules(before: State, after: State, edit tx: saved_state.Tx) {
    State { profiles, exams } = after
    is_examiner = tx.role >= Role.examiner.rank

    own_profile = profiles.all_changes(before.profiles, (id, _, _) => id == tx.user_id)
    tx.guard_rule("only an examiner sets up someone else's account", own_profile or is_examiner)

    by_examiner = exams.all_changes(before.exams, (_, _, _) => is_examiner)
    kept_by_examiner = tx.keeps_rule("only an examiner works on an exam", by_examiner)
    proved require kept_by_examiner
  }
}
