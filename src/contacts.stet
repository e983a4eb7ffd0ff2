// The client's people on a project. They're the only clients who can see it.
import calls
import server/backend { After, Staff, Tx, User }
import server/members { Members }
import server/password_reset
import ./access
import ./account_mail
import ./notices
import ./roles
import ./state { can_sign_in, database, Name, State }

pub data Account { id: Text, is_invited: Bool, is_disabled: Bool }

// Which of a project's people can't sign in. It isn't in the overview, since clients get that too.
export query accounts(_: Staff, project_id: Text) -> List<Account> {
  database.state()
    .contacts_on(project_id)
    .filter_map(id => database.members().get(id))
    .map(member => Account {
      id: member.id,
      is_invited: member.invited,
      is_disabled: member.disabled,
    })
}

// Adds someone by their address, and invites them if they can't sign in yet.
export mutation add(_: Staff, project_id: Text, name: Name, email: Text) -> After<NewContact, ()> {
  account_mail.check_can_send()
  After(NewContact { project_id, name, email })
}

data NewContact { project_id: Text, name: Name, email: Text }

NewContact is backend.Change {
  fn save(self, staff: Staff, edit db: State, edit tx: Tx) {
    viewer = access.viewer(db, User.of_staff(staff), @project_id)
    known = tx.members.by_name(@email)
    if known is some(member) { check_is_active_client(member) }
    user_id = if known is some(member) and not member.invited {
      member.id
    } else {
      invitee = password_reset.invite(edit tx, @email, members.as_staff(staff), database)
      db.names.put(invitee.id, @name)
      invitee.id
    }

    if db.contacts.has((@project_id, user_id)) { return }
    db.add_contact(@project_id, user_id, tx.now)
    notices.catch_up(db, edit tx, viewer, user_id)
  }
}

fn check_is_active_client(member: members.Member) {
  if roles.is_studio(member.role) {
    fail calls.invalid(
      "They work at the studio, so they can't answer for the client.",
      field: "email",
    )
  }

  if member.disabled {
    fail calls.invalid("Their account is disabled. Enable it under People first.", field: "email")
  }
}

export mutation remove(staff: Staff, edit db: State, edit tx: Tx, project_id: Text, user_id: Text) {
  db.remove_contact(project_id, user_id)
  check_client_remains(staff, db, tx.members, project_id, user_id)
}

// For someone who is no longer a client.
pub fn take_off_every_project(staff: Staff, edit db: State, accounts: Members, user_id: Str) {
  claim identical(db, State { ..old db, contacts: db.contacts, shared_at: db.shared_at })
  claim every id: Text {
    keeps_first_client(old db, db, id, (old db).contacts.has((id, user_id)))
  }

  claim every key: (Text, Text) {
    if db.contacts.has(key) { (old db).contacts.has(key) }
  }

  claim if succeeds {
    every id: Text { not db.contacts.has((id, user_id)) }
  }

  claim if succeeds {
    every key: (Text, Text) {
      db.contacts.row(key) == (old db).contacts.row(key)
        or (key.1 == user_id and client_remains(db, accounts, key.0, user_id))
    }
  }

  project_ids = db.projects_of(user_id)
  for done, project_id in project_ids {
    invariant every id: Text {
      keeps_first_client(old db, db, id, project_ids[..done].has(id))
    }

    invariant every i in 0..done { not db.contacts.has((project_ids[i], user_id)) }
    invariant every key: (Text, Text) {
      db.contacts.row(key) == (old db).contacts.row(key)
        or (project_ids[..done].has(key.0) and key.1 == user_id and not db.contacts.has(key))
    }

    db.remove_contact(project_id, user_id)
  }

  for done, project_id in project_ids {
    invariant every i in 0..done { client_remains(db, accounts, project_ids[i], user_id) }

    check_client_remains(staff, db, accounts, project_id, user_id)
  }
}

// Call this once `user_id` has been taken off the project.
fn check_client_remains(staff: Staff, db: State, accounts: Members, project_id: Str, user_id: Str) {
  claim if succeeds { client_remains(db, accounts, project_id, user_id) }

  if db.requests.count_under(project_id) == 0
      or db.has_client_who_can_sign_in(accounts, project_id) {
    return
  }

  requests = access.requests(db, access.viewer(db, User.of_staff(staff), project_id))
  has_nobody_to_ask = not db.has_enabled_client(accounts, project_id)
    and requests.any((_, request) => request.is_open())
  if not db.has_client(accounts, project_id) or has_nobody_to_ask {
    fail calls.invalid(
      "That would leave a project's requests with nobody from the client. Add someone else to it first."
    )
  }

  leaver_can_sign_in = accounts.get(user_id) is some(leaver) and can_sign_in(leaver)
  if requests.any((_, request) => request.standing().prevents_leaving(leaver_can_sign_in)) {
    fail calls.invalid(
      "That would leave a blocking request with nobody from the client who can sign in. Resume work, or close the request, first."
    )
  }
}

spec fn client_remains(db: State, accounts: Members, project_id: Str, user_id: Str) -> Bool {
  leaver_can_sign_in = accounts.get(user_id) is some(leaver) and can_sign_in(leaver)
  (db.requests.count_under(project_id) == 0 or db.has_client(accounts, project_id))
    and (access.has_no_open_request(db, project_id) or db.has_enabled_client(accounts, project_id))
    and (access.no_request_prevents_leaving(db, project_id, leaver_can_sign_in)
      or db.has_client_who_can_sign_in(accounts, project_id))
}

spec fn keeps_first_client(before: State, after: State, id: Str, has_lost_one: Bool) -> Bool {
  saved = before.shared_at.row(id)
  after.shared_at.row(id) == if has_lost_one { some(saved else Moment.epoch()) } else { saved }
}
