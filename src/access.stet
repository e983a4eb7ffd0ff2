// Who may see and do what. Queries and mutations get their rows from these functions, and don't
// test the user themselves.
import calls
import time { Date }
import server/backend { Tx, User }
import server/members { Member }
import server/private_rows { Reader }
import ../share/turns { Action, Side }
import ./proposal { Proposal }
import ./request { Request }
import ./roles { Role }
import ./state { Project, State }

// Someone who may see one project. Only this file makes one, and nothing else can open its rows.
pub check Viewer { reader: Reader, pub readonly side: Side }

pub fn viewer(db: State, user: User, project_id: Str) -> Viewer {
  claim succeeds == may_see(db, user, project_id)
  claim if succeeds { result.reader.owner == project_id }

  admit(db, user.id, user.role, project_id) else fail no_such_project()
}

// The same test, for someone who is about to be mailed.
pub fn recipient(db: State, member: Member, project_id: Str) -> Viewer? {
  claim if result is some(found) {
    not member.disabled
      and (member.role >= Role.staff.rank() or db.contacts.has((found.reader.owner, member.id)))
  }

  if member.disabled { none } else { admit(db, member.id, member.role, project_id) }
}

fn admit(db: State, user_id: Str, rank: Int, project_id: Str) -> Viewer? {
  side = side_of(rank)
  may_see = side == :studio or db.contacts.has((project_id, user_id))
  if not (may_see and db.projects.has(project_id)) { return none }
  Viewer { reader: private_rows.read_as(project_id), side }
}

// The server acts for the studio when a request's date has come, in a change that has no caller.
pub fn timekeeper(db: State, tx: Tx, project_id: Str, number: Int) -> Viewer? {
  claim (result is not none)
    == (tx.user_id == ""
      and db.projects.has(project_id)
      and date_has_come(db, project_id, number, tx.now))
  claim if result is some(found) { found.reader.owner == project_id }

  if tx.user_id != "" or not db.projects.has(project_id) { return none }
  reader = private_rows.read_as(project_id)
  stops_at = try db.requests.get((project_id, number))?.read(reader)?.coming_stop()
  if tx.now < stops_at { none } else { Viewer { reader, side: :studio } }
}

// A Viewer for someone who wants to take a step in one of the project's requests.
pub fn viewer_for(action: Action, db: State, user: User, project_id: Str) -> Viewer {
  found = viewer(db, user, project_id)
  if found.side == action.side() { return found }
  fail match action.side() {
    :client => calls.forbidden("Only the client can answer a request.")
    :studio => calls.forbidden("Only the studio can do that.")
  }
}

// A Viewer for someone who wants to agree to one of the project's proposals, or decline it.
pub fn client_viewer(db: State, user: User, project_id: Str) -> Viewer {
  found = viewer(db, user, project_id)
  if found.side == :client { return found }
  fail calls.forbidden("Only the client can agree to a proposal, or decline it.")
}

pub fn side_of(rank: Int) -> Side {
  if roles.is_studio(rank) { :studio } else { :client }
}

// Someone else's project gets the same answer as one that doesn't exist.
fn no_such_project() -> calls.CallError {
  calls.not_found("That project doesn't exist, or hasn't been shared with you.")
}

pub fn project_ids(db: State, user: User) -> List<Text> {
  claim every id: Text {
    if may_see(db, user, id) { result.has(id) }
  }

  claim result.strictly_sorted((a, b) => a < b)

  if roles.is_studio(user.role) { db.projects.keys_in(:all) } else { db.projects_of(user.id) }
}

pub fn Viewer.project_id(self) -> Str { @reader.owner }

pub fn project(db: State, viewer: Viewer) -> Project {
  claim saved_project(db, viewer.project_id()) is some(saved) and identical(saved, result)

  db.projects.get(viewer.project_id())?.read(viewer.reader) else panic("a Viewer's project exists")
}

pub fn request(db: State, viewer: Viewer, number: Int) -> Request {
  stored = db.requests.get((viewer.project_id(), number))
    else fail calls.not_found("There's no such request.")
  stored.read(viewer.reader) else fail no_such_project()
}

// The project's requests by number, oldest first.
pub fn requests(db: State, viewer: Viewer) -> Map<Int, Request> {
  claim are_saved_requests(db, viewer.project_id(), result)

  var found = Map<Int, Request>()
  numbers = db.request_numbers(viewer.project_id())
  for done, number in numbers {
    invariant found.keys() == numbers[..done]
    invariant every key, value in found { saved_request(db, viewer.project_id(), key) == value }

    found[number] = request(db, viewer, number) catch _ { panic("a project owns its requests") }
  }

  found
}

pub fn proposal(db: State, viewer: Viewer, number: Int) -> Proposal {
  stored = db.proposals.get((viewer.project_id(), number))
    else fail calls.not_found("There's no such proposal.")
  stored.read(viewer.reader) else fail no_such_project()
}

// The project's proposals by number, oldest first.
pub fn proposals(db: State, viewer: Viewer) -> Map<Int, Proposal> {
  claim are_saved_proposals(db, viewer.project_id(), result)

  var found = Map<Int, Proposal>()
  numbers = db.proposal_numbers(viewer.project_id())
  for done, number in numbers {
    invariant found.keys() == numbers[..done]
    invariant every key, value in found { saved_proposal(db, viewer.project_id(), key) == value }

    found[number] = proposal(db, viewer, number) catch _ { panic("a project owns its proposals") }
  }

  found
}

// All that has been asked and proposed on a project. Reading it copies it, so do that once.
pub data Record { requests: Map<Int, Request>, proposals: Map<Int, Proposal> }

pub fn record(db: State, viewer: Viewer) -> Record {
  Record { requests: requests(db, viewer), proposals: proposals(db, viewer) }
}

// ## What's saved, for claims to compare with

pub spec fn may_see(db: State, user: User, project_id: Str) -> Bool {
  db.projects.has(project_id)
    and (user.role >= Role.staff.rank() or db.contacts.has((project_id, user.id)))
}

pub spec fn saved_project(db: State, id: Str) -> Project? {
  db.projects.row(id)?.read(private_rows.read_as(id))
}

pub spec fn saved_request(db: State, project_id: Str, number: Int) -> Request? {
  db.requests.row((project_id, number))?.read(private_rows.read_as(project_id))
}

pub spec fn are_saved_requests(db: State, project_id: Str, found: Map<Int, Request>) -> Bool {
  found.keys().strictly_sorted((a, b) => a < b)
    and (every number, request in found { saved_request(db, project_id, number) == request })
    and every key: (Text, Int) {
      if key.0 == project_id and db.requests.row(key) is not none { found.has(key.1) }
    }
}

pub spec fn date_has_come(db: State, project_id: Str, number: Int, now: Moment) -> Bool {
  saved_request(db, project_id, number) is some(request)
    and request.later.is_empty()
    and request.stops_at is some(at)
    and at <= now
}

pub spec fn has_no_open_request(db: State, project_id: Str) -> Bool {
  every number: Int { saved_request(db, project_id, number)?.is_open() != true }
}

pub spec fn no_request_prevents_leaving(
  db: State,
  project_id: Str,
  leaver_can_sign_in: Bool,
) -> Bool {
  every number: Int {
    saved_request(db, project_id, number)?.standing().prevents_leaving(leaver_can_sign_in) != true
  }
}

pub spec fn saved_proposal(db: State, project_id: Str, number: Int) -> Proposal? {
  db.proposals.row((project_id, number))?.read(private_rows.read_as(project_id))
}

pub spec fn are_saved_proposals(db: State, project_id: Str, found: Map<Int, Proposal>) -> Bool {
  found.keys().strictly_sorted((a, b) => a < b)
    and (every number, proposal in found { saved_proposal(db, project_id, number) == proposal })
    and every key: (Text, Int) {
      if key.0 == project_id and db.proposals.row(key) is not none { found.has(key.1) }
    }
}

pub spec fn no_proposal_is_later(db: State, project_id: Str, at: Moment) -> Bool {
  every number: Int {
    if saved_proposal(db, project_id, number) is some(proposal) { proposal.latest().at <= at }
  }
}

pub spec fn no_proposal_waits(db: State, project_id: Str, today: Date) -> Bool {
  every number: Int {
    saved_proposal(db, project_id, number)?.is_waiting(today) != true
  }
}

pub spec fn may_take_step(db: State, project_id: Str, now: Moment) -> Bool {
  saved_project(db, project_id) is some(project)
    and project.delivered_at is none
    and no_proposal_is_later(db, project_id, now)
    and every number: Int {
      if saved_request(db, project_id, number) is some(request) { request.latest().at <= now }
    }
}
