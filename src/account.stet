// Signing in, and a user's own account.
import calls { Edit }
import server/backend { Password, Session, User }
import ../share/turns { Side }
import ./access
import ./request { Step }
import ./roles { Role }
import ./state { database, Name, NameTable, State }

pub fn name_of(names: NameTable, user_id: Str) -> Text { names.get(user_id) else "" }

// A step that an older release saved has no name of its own, so it shows the current one.
pub fn author_of(names: NameTable, step: Step) -> Text {
  step.author_name else name_of(names, step.author_id)
}

export query my_name(user: User, db: State) -> Name { saved_name(db, user) }

export mutation rename(user: User, edit db: State, change: Edit<Name>) -> Name {
  name = change.over(saved_name(db, user))
  db.names.put(user.id, name)
  name
}

fn saved_name(db: State, user: User) -> Name {
  db.names.get(user.id) else panic("an account is given a name when it's made")
}

export query my_side(user: User) -> Side { access.side_of(user.role) }
export query is_admin(user: User) -> Bool { user.role >= Role.admin.rank() }

// People come only by invitation. The page never calls this, and whoever does is told why not.
export mutation join(
  edit session: Session,
  name: Name,
  email: Text,
  password: Password,
  code: Text?,
) by anyone {
  safe to repeat

  _ = (session, name, email, password, code)  // They only say what such a call looks like.
  fail calls.forbidden("You need an invitation to join.")
}

export mutation sign_in(edit session: Session, email: Text, password: Password) by anyone {
  safe to repeat

  backend.sign_in(edit session, email, password, database)
}

export mutation change_password(
  edit session: Session,
  user: User,
  old_password: Password,
  new_password: Password,
) {
  backend.change_password(edit session, user, old_password, new_password, database, (_, _) => {})
}
