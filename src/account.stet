// Joining, signing in, and a user's own account.
import calls { Edit }
import server/backend { Password, Session, User }
import ../share/roles { Role }
import ./account_mail
import ./records { PersonName }
import ./state { database, Profile, State }

pub fn name_of(db: State, user_id: Str) -> Text { db.profiles.get(user_id)?.name else "" }

pub data Me { name: PersonName, email: Text, role: Role }

export query me(user: User, db: State) -> Me {
  Profile { name, email } = db.profiles.get(user.id) else fail calls.not_found()
  Me { name, email, role: roles.with_rank(user.role) }
}

export mutation rename(user: User, edit db: State, change: Edit<PersonName>) -> PersonName {
  profile = db.profiles.get(user.id) else fail calls.not_found()
  name = change.over(profile.name)
  db.profiles.put(user.id, Profile { ..profile, name })
  name
}

// The page calls this twice: the first call mails a code, and the second brings it. Without that, a
// stranger could take someone's address, and be given their records by staff who go by it. The
// function that's passed last runs in the transaction that adds the user. It can refuse them or
// save rows.
export mutation join(
  edit session: Session,
  name: PersonName,
  email: Text,
  password: Password,
  code: Text?,
) by anyone {
  safe to repeat

  account_mail.check_can_send()
  backend.sign_up_with_code(edit session, email, password, code, database, (draft, user) => {
    draft.state.profiles.insert(user.id, Profile(name, user.name))
  })
}

export mutation sign_in(edit session: Session, email: Text, password: Password) by anyone {
  safe to repeat

  backend.sign_in(edit session, email, password, database)
}

export mutation change_password(
  edit session: Session,
  user: User,
  old_password: Password,
  new_password: Password,
) {
  backend.change_password(edit session, user, old_password, new_password, database, (_, _) => {})
}
