// Joining, signing in, and a user's own account.
import calls { Edit }
import server/backend { Password, Session, User }
import ./account_mail
import ./names { UserName, set_name }
import ./roles
import ./roles { Role }
import ./state { database, State }

pub data Me { id: Text, name: UserName, role: Role }

export query me(user: User, db: State) -> Me {
  Me {
    id: user.id,
    name: db.names.get(user.id) else panic("every account is given a name"),
    role: roles.with_rank(user.role),
  }
}

// Finished draws keep the name that someone had then.
export mutation rename(user: User, edit db: State, change: Edit<UserName>) -> UserName {
  name = change.over(db.names.get(user.id) else fail calls.not_found())
  set_name(edit db, user.id, name)
  name
}

// The page calls this twice: the first call mails a code, and the second brings it. Without that, a
// stranger could take someone's address, and be given their records by a manager who goes by it.
// Their name is saved in the transaction that adds them, so one that's taken adds nobody.
export mutation join(
  edit session: Session,
  name: UserName,
  email: Text,
  password: Password,
  code: Text?,
) by anyone {
  safe to repeat

  account_mail.check_can_send()
  backend.sign_up_with_code(edit session, email, password, code, database, (draft, user) => {
    set_name(edit draft.state, user.id, name)
  })
}

export mutation sign_in(edit session: Session, email: Text, password: Password) by anyone {
  safe to repeat

  backend.sign_in(edit session, email, password, database)
}

export mutation change_password(
  edit session: Session,
  user: User,
  old_password: Password,
  new_password: Password,
) {
  backend.change_password(edit session, user, old_password, new_password, database, (_, _) => {})
}
