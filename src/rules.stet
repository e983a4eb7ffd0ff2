// What `State.rules` asks of each change, given the State before it and after. The mutations never
// call these, and can't, since only the rules may open every project's rows.
import time { Date }
import server/private_rows { Private }
import server/saved_state { Tx }
import ./access { saved_request }
import ./proposal { Proposal }
import ./request { Request, max_answers_in_turn }
import ./roles { Role }
import ./state { State, can_sign_in }

// A row is none before it's added, and after it's removed.
fn opened<T: Copy + Owned>(row: Private<T>?, project_id: Str) -> T? {
  row?.read(private_rows.read_as(project_id))
}

fn all_requests(db: State, project_id: Str, passes: fn(Request) -> Bool) -> Bool {
  keys = db.requests.all().under(project_id).keys()
  keys.all(key => passes(opened(db.requests.get(key), project_id) else return true))
}

fn all_proposals(db: State, project_id: Str, passes: fn(Proposal) -> Bool) -> Bool {
  keys = db.proposals.all().under(project_id).keys()
  keys.all(key => passes(opened(db.proposals.get(key), project_id) else return true))
}

fn is_by_studio(tx: Tx) -> Bool { tx.role >= Role.staff.rank() }

// ## People and projects

pub fn may_set_names(before: State, after: State, tx: Tx) -> Bool {
  is_by_studio(tx) or after.names.all_changes(before.names, (id, _, _) => id == tx.user_id)
}

pub fn may_set_up(before: State, after: State, tx: Tx) -> Bool {
  is_unchanged = after.projects.all_changes(before.projects, (_, _, _) => false)
    and after.contacts.all_changes(before.contacts, (_, _, _) => false)
    and after.shared_at.all_changes(before.shared_at, (_, _, _) => false)
    and after.days_off.all_changes(before.days_off, (_, _, _) => false)
  is_by_studio(tx) or is_unchanged
}

pub fn promises_stand(before: State, after: State) -> Bool {
  after.projects.all_changes(before.projects, (id, was, now) => {
    was is none
      or now is none
      or opened(now, id)?.original_promise == opened(was, id)?.original_promise
  })
}

pub fn deliveries_stand(before: State, after: State, tx: Tx) -> Bool {
  after.projects.all_changes(before.projects, (id, was, now) => {
    (earlier, later) = (opened(was, id)?.delivered_at, opened(now, id)?.delivered_at)
    later == earlier or (earlier is none and later == tx.now)
  })
}

pub fn deliveries_come_last(before: State, after: State) -> Bool {
  after.projects.all_changes(before.projects, (id, was, now) => {
    at = opened(now, id)?.delivered_at else return true
    opened(was, id)?.delivered_at == at
      or all_requests(after, id, request => not request.is_open() and request.latest().at <= at)
  })
}

pub fn projects_stay(before: State, after: State) -> Bool {
  after.projects.all_changes(before.projects, (id, _, now) => {
    now is not none or after.requests.count_under(id) == 0
  })
}

pub fn shared_projects_stay(before: State, after: State, tx: Tx) -> Bool {
  after.projects.all_changes(before.projects, (id, _, now) => {
    shared_at = before.first_shared(id) else return true
    now is not none or tx.now < shared_at + 24h
  })
}

pub fn first_clients_are_dated(before: State, after: State, tx: Tx) -> Bool {
  after.contacts.all_changes(before.contacts, (key, _, _) => is_dated(before, after, tx, key.0))
    and after.shared_at.all_changes(before.shared_at, (id, _, _) => is_dated(before, after, tx, id))
}

fn is_dated(before: State, after: State, tx: Tx, project_id: Str) -> Bool {
  if not after.projects.has(project_id) { return true }
  (was, now) = (before.first_shared(project_id), after.first_shared(project_id))
  if was is none and after.contacts.count_under(project_id) > 0 {
    now == tx.now
  } else {
    now == was
  }
}

pub fn contacts_have_projects(before: State, after: State) -> Bool {
  after.contacts.all_changes(
    before.contacts,
    (key, _, now) => now is none or after.projects.has(key.0),
  )
    and after.projects.all_changes(
      before.projects,
      (id, _, now) => now is not none or after.contacts.count_under(id) == 0,
    )
}

pub fn clients_stay(before: State, after: State, tx: Tx) -> Bool {
  after.contacts.all_changes(before.contacts, (key, _, now) => {
    now is not none or after.requests.count_under(key.0) == 0 or after.has_client(tx.members, key.0)
  })
    and after.requests.all_changes(before.requests, (key, was, _) => {
      was is not none or after.has_client(tx.members, key.0)
    })
}

pub fn enabled_clients_stay(before: State, after: State, tx: Tx) -> Bool {
  after.contacts.all_changes(before.contacts, (key, _, now) => {
    now is not none or after.has_enabled_client(tx.members, key.0) or are_all_closed(after, key.0)
  })
    and after.requests.all_changes(before.requests, (key, _, now) => {
      step = opened(now, key.0)?.latest() else return false
      step.action is not :post | :reopen | :stop_work | :stop_by_date
        or after.has_enabled_client(tx.members, key.0)
    })
}

fn are_all_closed(db: State, project_id: Str) -> Bool {
  claim if access.has_no_open_request(db, project_id) { result }

  all_requests(db, project_id, request => not request.is_open())
}

// A rule can't see that an account was disabled, so shut_out.stet stops the client's clock then.
pub fn someone_can_stop_the_clock(before: State, after: State, tx: Tx) -> Bool {
  after.contacts.all_changes(before.contacts, (key, _, now) => {
    now is not none
      or after.has_client_who_can_sign_in(tx.members, key.0)
      or can_spare(after, key.0, tx.members.get(key.1) is some(leaver) and can_sign_in(leaver))
  })
    and after.requests.all_changes(before.requests, (key, _, now) => {
      standing = opened(now, key.0)?.standing() else return false
      standing.held_up_by() != :client or after.has_client_who_can_sign_in(tx.members, key.0)
    })
}

fn can_spare(db: State, project_id: Str, leaver_can_sign_in: Bool) -> Bool {
  claim if access.no_request_prevents_leaving(db, project_id, leaver_can_sign_in) { result }

  all_requests(
    db,
    project_id,
    request => not request.standing().prevents_leaving(leaver_can_sign_in),
  )
}

pub fn only_clients_are_on_projects(before: State, after: State, tx: Tx) -> Bool {
  after.contacts.all_changes(before.contacts, (key, _, now) => {
    now is none or (tx.members.get(key.1) is some(member) and member.role < Role.staff.rank())
  })
    and tx.members.new_roles().all(given => {
      given.role < Role.staff.rank() or after.projects_of(given.id).is_empty()
    })
}

// ## Requests

// A change adds just one step, so the other rules need only look at the latest.
pub fn histories_only_grow(before: State, after: State) -> Bool {
  after.requests.all_changes(before.requests, (key, was, now) => {
    request = opened(now, key.0) else return false
    previous = opened(was, key.0) else return request.later.is_empty()
    has_one_more_step(request, previous)
  })
}

fn has_one_more_step(request: Request, previous: Request) -> Bool {
  request.title == previous.title
    and request.posted == previous.posted
    and request.stops_at == previous.stops_at
    and request.later.size == previous.later.size + 1
    and request.later[..previous.later.size] == previous.later
}

pub fn turns_are_bounded(before: State, after: State) -> Bool {
  after.requests.all_changes(before.requests, (key, _, now) => {
    opened(now, key.0) is some(request) and request.unread_answers() <= max_answers_in_turn
  })
}

pub fn steps_are_stamped(before: State, after: State, tx: Tx) -> Bool {
  after.requests.all_changes(before.requests, (key, _, now) => {
    step = opened(now, key.0)?.latest() else return false
    step.at == tx.now
      and step.author_id == tx.user_id
      and step.author_name == some(before.names.get(tx.user_id) else "")
  })
}

// The server's time isn't enough to rule out backdating, since its clock can be set back.
pub fn steps_are_in_order(before: State, after: State) -> Bool {
  after.requests.all_changes(before.requests, (key, was, now) => {
    step = opened(now, key.0)?.latest() else return false
    if opened(was, key.0) is some(previous) and step.at < previous.latest().at { return false }
    step.action == :answer or follows_every_step(before, key.0, step.at)
  })
}

fn follows_every_step(db: State, project_id: Str, at: Moment) -> Bool {
  claim if every number: Int {
    if saved_request(db, project_id, number) is some(request) { request.latest().at <= at }
  } {
    result
  }

  all_requests(db, project_id, request => request.latest().at <= at)
}

pub fn steps_are_in_turn(before: State, after: State) -> Bool {
  after.requests.all_changes(before.requests, (key, was, now) => {
    step = opened(now, key.0)?.latest() else return false
    previous = opened(was, key.0) else return step.action == :post and step.standing.stage == :asked
    previous.standing().after(step.action) == step.standing
      and (step.action != :reopen or not step.message.is_blank())
  })
}

pub fn steps_are_by_their_side(before: State, after: State, tx: Tx) -> Bool {
  after.requests.all_changes(before.requests, (key, _, now) => {
    step = opened(now, key.0)?.latest() else return false
    if step.action.is_by_date() { return tx.user_id == "" }  // `dates_are_kept` says when.
    if step.action != :answer { return is_by_studio(tx) }
    not is_by_studio(tx) and before.contacts.has((key.0, tx.user_id))
  })
}

// A date's step can only be the first after the posting. So it's taken once at most, and never for
// a client who has answered.
pub fn dates_are_kept(before: State, after: State, tx: Tx) -> Bool {
  after.requests.all_changes(before.requests, (key, was, now) => {
    request = opened(now, key.0) else return false
    previous =
      opened(was, key.0) else return request.stops_at is none or not request.standing().is_blocking
    not request.latest().action.is_by_date()
      or (previous.later.is_empty() and previous.stops_at is some(at) and at <= tx.now)
  })
}

pub fn steps_precede_delivery(before: State, after: State) -> Bool {
  after.requests.all_changes(before.requests, (key, _, _) => {
    opened(before.projects.get(key.0), key.0) is some(project) and project.delivered_at is none
  })
}

// ## Proposals

// A change adds a proposal or ends one, so the other rules need only look at its latest step.
pub fn proposals_stay(before: State, after: State) -> Bool {
  after.proposals.all_changes(before.proposals, (key, was, now) => {
    proposal = opened(now, key.0) else return false
    previous = opened(was, key.0) else return proposal.ending is none
    proposal.ending is not none and previous == Proposal { ..proposal, ending: none }
  })
}

pub fn proposals_are_stamped(before: State, after: State, tx: Tx) -> Bool {
  after.proposals.all_changes(before.proposals, (key, _, now) => {
    step = opened(now, key.0)?.latest() else return false
    step.at == tx.now
      and step.author_id == tx.user_id
      and step.author_name == (before.names.get(tx.user_id) else "")
      and follows_every_step(before, key.0, tx.now)
      and follows_every_proposal(before, key.0, tx.now)
  })
}

fn follows_every_proposal(db: State, project_id: Str, at: Moment) -> Bool {
  claim if access.no_proposal_is_later(db, project_id, at) { result }

  all_proposals(db, project_id, proposal => proposal.latest().at <= at)
}

pub fn proposals_are_by_their_side(before: State, after: State, tx: Tx) -> Bool {
  after.proposals.all_changes(before.proposals, (key, _, now) => {
    if opened(now, key.0)?.ending?.decision is not some(:agree | :decline) {
      return is_by_studio(tx)
    }

    not is_by_studio(tx) and before.contacts.has((key.0, tx.user_id))
  })
}

pub fn proposals_are_in_turn(before: State, after: State, tx: Tx) -> Bool {
  after.proposals.all_changes(before.proposals, (key, was, _) => {
    project = opened(before.projects.get(key.0), key.0) else return false
    today = project.original_promise.date_at(tx.now)
    if project.delivered_at is not none { return false }
    if opened(was, key.0) is some(previous) { return previous.is_waiting(today) }
    none_is_waiting(before, key.0, today)
  })
}

fn none_is_waiting(db: State, project_id: Str, today: Date) -> Bool {
  claim if access.no_proposal_waits(db, project_id, today) { result }

  all_proposals(db, project_id, proposal => not proposal.is_waiting(today))
}

pub fn steps_follow_proposals(before: State, after: State, tx: Tx) -> Bool {
  after.requests.all_changes(before.requests, (key, _, now) => {
    opened(now, key.0)?.latest().action == :answer or follows_every_proposal(before, key.0, tx.now)
  })
    and after.projects.all_changes(before.projects, (id, was, now) => {
      opened(now, id)?.delivered_at == opened(was, id)?.delivered_at
        or follows_every_proposal(before, id, tx.now)
    })
}

pub fn projects_wait_for_proposals(before: State, after: State, tx: Tx) -> Bool {
  after.projects.all_changes(before.projects, (id, was, now) => {
    project = opened(now, id) else return after.proposals.count_under(id) == 0
    project.delivered_at == opened(was, id)?.delivered_at
      or none_is_waiting(after, id, project.original_promise.date_at(tx.now))
  })
}
