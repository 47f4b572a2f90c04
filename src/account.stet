// Joining, signing in, and a user's own account.
import calls
import server/backend { Password, Session, User }
import ./access
import ./account_mail
import ./state { database, Person, State }

pub type UserName = state.UserName

pub fn name_of(db: State, user_id: Str) -> Text { db.people.get(user_id)?.name else "" }

pub fn person(db: State, user: User) -> Person {
  db.people.get(user.id) else panic("each account is saved with a person")
}

pub data Me { name: Text, email: Text, is_crew: Bool, is_admin: Bool }

export query me(user: User, db: State) -> Me {
  Person { name, email } = person(db, user)
  Me { name, email, is_crew: access.is_crew(user), is_admin: access.is_admin(user) }
}

// The page calls this twice: the first call mails a code, and the second brings it. Without that, a
// stranger could take a homeowner's address, and see the pipes and bills that are under it. The
// person is saved in the same change as their account.
export mutation join(
  edit session: Session,
  name: UserName,
  email: Text,
  password: Password,
  code: Text?,
) by anyone {
  safe to repeat

  account_mail.check_can_send()
  backend.sign_up_with_code(edit session, email, password, code, database, (draft, user) => {
    draft.state.people.insert(user.id, Person(name, user.name))
  })
}

export mutation sign_in(edit session: Session, email: Text, password: Password) by anyone {
  safe to repeat

  backend.sign_in(edit session, email, password, database)
}

export mutation change_password(
  edit session: Session,
  user: User,
  old_password: Password,
  new_password: Password,
) {
  backend.change_password(edit session, user, old_password, new_password, database, (_, _) => {})
}
