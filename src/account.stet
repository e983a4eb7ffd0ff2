// Joining, signing in, and a user's own account.
import calls { Edit }
import server/backend { Password, Session, User }
import ../share/joining { anyone_may_join }
import ../share/turns { Side }
import ./access
import ./account_mail
import ./request { Move }
import ./roles { Role }
import ./state { database, Name, NameTable, State }

pub fn name_of(names: NameTable, user_id: Str) -> Text { names.get(user_id) else "" }

// A step that an older release saved has no name of its own, so it shows the current one.
pub fn author_of(names: NameTable, step: Move) -> Text {
  step.author_name else name_of(names, step.author_id)
}

export query my_name(user: User, db: State) -> Name { saved_name(db, user) }

export mutation rename(user: User, edit db: State, change: Edit<Name>) -> Name {
  name = change.over(saved_name(db, user))
  db.names.put(user.id, name)
  name
}

fn saved_name(db: State, user: User) -> Name {
  db.names.get(user.id) else panic("an account is given a name when it's made")
}

export query my_side(user: User) -> Side { access.side_of(user.role) }
export query is_admin(user: User) -> Bool { user.role >= Role.admin.rank() }

// The page calls this twice: the first call mails a code, and the second brings it. Without that, a
// stranger could take someone's address, and be given their records by staff who go by it. The
// function that's passed last runs in the transaction that adds the user. It can refuse them or
// save rows.
export mutation join(
  edit session: Session,
  name: Name,
  email: Text,
  password: Password,
  code: Text?,
) by anyone {
  safe to repeat

  if not anyone_may_join { fail calls.forbidden("You need an invitation to join.") }
  account_mail.check_can_send()
  backend.sign_up_with_code(edit session, email, password, code, database, (draft, user) => {
    draft.state.names.insert(user.id, name)
  })
}

export mutation sign_in(edit session: Session, email: Text, password: Password) by anyone {
  safe to repeat

  backend.sign_in(edit session, email, password, database)
}

export mutation change_password(
  edit session: Session,
  user: User,
  old_password: Password,
  new_password: Password,
) {
  backend.change_password(edit session, user, old_password, new_password, database, (_, _) => {})
}
