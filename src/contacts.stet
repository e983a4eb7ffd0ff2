// The client's people on a project. They're the only clients who can see it.
import calls
import server/backend { After, Staff, Tx, User }
import server/members
import server/password_reset
import ./access
import ./account_mail
import ./roles
import ./state { Contact, database, Name, State }

// Adds someone by their address, and invites them if they can't sign in yet.
export mutation add(_: Staff, project_id: Text, name: Name, email: Text) -> After<NewContact, ()> {
  account_mail.check_can_send()
  After(NewContact { project_id, name, email })
}

data NewContact { project_id: Text, name: Name, email: Text }

NewContact is backend.Change {
  fn save(self, staff: Staff, edit db: State, edit tx: Tx) {
    _ = access.viewer(db, User.of_staff(staff), @project_id)
    user_id = if tx.members.by_name(@email) is some(member) and not member.invited {
      check_is_active_client(member)
      member.id
    } else {
      invitee = password_reset.invite(edit tx, @email, members.as_staff(staff), database)
      check_is_active_client(invitee)
      db.names.put(invitee.id, @name)
      invitee.id
    }

    db.contacts.put((@project_id, user_id), Contact {})
  }
}

fn check_is_active_client(member: members.Member) {
  if roles.is_studio(member.role) {
    fail calls.invalid(
      "They work at the studio, so they can't answer for the client.",
      field: "email",
    )
  }

  if member.disabled {
    fail calls.invalid("Their account is disabled. Enable it under People first.", field: "email")
  }
}

export mutation remove(_: Staff, edit db: State, project_id: Text, user_id: Text) {
  take_off(edit db, project_id, user_id)
}

pub fn take_off(edit db: State, project_id: Str, user_id: Str) {
  db.contacts.remove((project_id, user_id))
  if db.contacts.count_under(project_id) == 0 and db.requests.count_under(project_id) > 0 {
    fail calls.invalid(
      "That would leave a project's requests with nobody from the client. Add someone else to it first."
    )
  }
}
