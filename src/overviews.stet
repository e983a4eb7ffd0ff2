// How projects stand. Both sides are sent the same figures.
import fields
import json { Json }
import time { Date }
import server/backend { Now, User }
import ../share/turns { Standing }
import ./access { Viewer, may_see, saved_project }
import ./account
import ./projects { Names }
import ./promise { Change, Promise }
import ./proposal { Proposal, agreed_change }
import ./proposal_record { ShownProposal, shown }
import ./request { Request }
import ./state { NameTable, State }
import ./timeline { Timeline }

pub data OpenRequest {
  key number: Int,
  title: Text,
  standing: Standing,
  since: Moment,
  coming_stop: Moment?,
}

pub data NamedContact { key id: Text, name: Text }

pub data Overview {
  key id: Text,
  names: Names,
  original_promise: Promise,
  agreed: Change,  // All that's been agreed since.
  is_delivered: Bool,
  timeline: Timeline,  // As it was at delivery, if that has happened.
  open_requests: List<OpenRequest>,
  proposals: List<ShownProposal>,
  contacts: List<NamedContact>,
}

pub Overview is Json { original_promise as "promise" }

export query one(user: User, db: State, now: Now, id: Text) -> Overview {
  claim succeeds == may_see(db, user, id)
  claim if succeeds { result.id == id and is_true_overview(result, db, now) }

  overview(db, access.viewer(db, user, id), now)
}

export query under_way(user: User, db: State, now: Now) -> List<Overview> {
  claim never fails
  claim if succeeds {
    any listed: List<Overview> {
      is_true_list(listed, db, user, now, false) and result == soonest_first(listed)
    }
  }

  soonest_first(visible(db, user, now, false))
}

fn soonest_first(projects: [Overview]) -> List<Overview> {
  claim is_permutation(result, projects)
  claim every i in 1..result.size { result[i - 1].timeline.due <= result[i].timeline.due }

  projects.sorted_by(it => it.timeline.due)
}

pub data Delivery {
  id: Text,
  name: Text,
  client: Text,
  promised: Date,
  due: Date,
  delivered: Date,
  extra_days: Int,
  days_off: Int,  // Only those that were agreed.
  client_days: Int,
  studio_days: Int,
}

pub Delivery is fields.Fields

export query deliveries(user: User, db: State, now: Now) -> List<Delivery> {
  claim never fails
  claim if succeeds {
    any listed: List<Overview> {
      is_true_list(listed, db, user, now, true) and result == listed.map(delivery)
    }
  }

  visible(db, user, now, true).map(delivery)
}

fn delivery(project: Overview) -> Delivery {
  spec it = project.timeline
  claim result.id == project.id
    and result.name == project.names.name
    and result.client == project.names.client
  claim (result.promised, result.due, result.delivered) == (it.promised, it.due, it.today)
  claim (result.client_days, result.studio_days) == (it.client_days, it.studio_days)
  claim result.extra_days == project.agreed.more_days
  claim result.days_off == project.agreed.days_off.size

  Overview { id, names, agreed, timeline, .. } = project
  Timeline { promised, due, today, client_days, studio_days, .. } = timeline
  Delivery {
    id,
    name: names.name,
    client: names.client,
    promised,
    due,
    delivered: today,
    extra_days: agreed.more_days,
    days_off: agreed.days_off.size,
    client_days,
    studio_days,
  }
}

// The projects that the user may see, and that have or haven't been delivered.
pub fn visible(db: State, user: User, now: Moment, is_delivered: Bool) -> List<Overview> {
  claim is_true_list(result, db, user, now, is_delivered)

  var found = List<Overview>()
  ids = access.project_ids(db, user)
  for done, id in ids {
    invariant every it in found {
      is_listed(db, user, it.id, is_delivered) and is_true_overview(it, db, now)
    }

    // No project that belongs on the list has been passed over.
    invariant every i in 0..done {
      if is_listed(db, user, ids[i], is_delivered) {
        any it in found { it.id == ids[i] }
      }
    }

    invariant found.strictly_sorted((a, b) => a.id < b.id)
    invariant every it in found {
      any i in 0..done { it.id == ids[i] }
    }

    viewer = access.viewer(db, user, id) catch _ { panic("a deleted project has no contacts") }
    if (access.project(db, viewer).delivered_at is not none) == is_delivered {
      found.push(overview(db, viewer, now))
    }
  }

  found
}

fn overview(db: State, viewer: Viewer, now: Moment) -> Overview {
  claim result.id == viewer.project_id() and is_true_overview(result, db, now)

  (id, project, requests) =
    (viewer.project_id(), access.project(db, viewer), access.requests(db, viewer))
  (proposals, at) = (access.proposals(db, viewer), project.delivered_at else now)
  current_promise = project.current_promise(proposals)
  figures = timeline.reckon(project.original_promise, current_promise, requests, at)
  Overview {
    id,
    names: Names { name: project.name, client: project.client },
    original_promise: project.original_promise,
    agreed: agreed_change(proposals),
    is_delivered: project.delivered_at is not none,
    timeline: figures,
    open_requests: still_open(requests),
    proposals: shown(proposals, requests, current_promise, figures.client_days, at),
    contacts: named(db.contacts_on(id), db.names),
  }
}

fn still_open(requests: Map<Int, Request>) -> List<OpenRequest> {
  var found = List<OpenRequest>()
  for number, request in requests {
    if not request.is_open() { continue }
    found.push(OpenRequest {
      number,
      title: request.title,
      standing: request.standing(),
      since: request.turn_began(),
      coming_stop: request.coming_stop(),
    })
  }

  found
}

fn named(user_ids: [Text], names: NameTable) -> List<NamedContact> {
  user_ids.map(id => NamedContact { id, name: account.name_of(names, id) })
}

// ## What the claims mean

// The timeline is what `reckon` makes of the saved promise, the agreed proposals and all of the
// saved requests, at delivery or else at `now`. So its claims hold of what's sent.
pub spec fn is_true_overview(sent: Overview, db: State, now: Moment) -> Bool {
  project = saved_project(db, sent.id) else return false
  at = project.delivered_at else now
  sent.names == Names { name: project.name, client: project.client }
    and sent.original_promise == project.original_promise
    and sent.is_delivered == (project.delivered_at is not none)
    and db.contacts_on(sent.id) returns _
    and named(db.contacts_on(sent.id), db.names) returns _
    and sent.contacts == named(db.contacts_on(sent.id), db.names)
    and any requests: Map<Int, Request> {
      any proposals: Map<Int, Proposal> {
        access.are_saved_requests(db, sent.id, requests)
          and access.are_saved_proposals(db, sent.id, proposals)
          and has_true_figures(sent, project.original_promise, requests, proposals, at)
      }
    }
}

pub spec fn has_true_figures(
  sent: Overview,
  original: Promise,
  requests: Map<Int, Request>,
  proposals: Map<Int, Proposal>,
  at: Moment,
) -> Bool {
  agreed_change(proposals) returns _
    and sent.agreed == agreed_change(proposals)
    and original.changed_by(sent.agreed) returns _
    and timeline.reckon(original, original.changed_by(sent.agreed), requests, at) returns _
    and identical(
      sent.timeline,
      timeline.reckon(original, original.changed_by(sent.agreed), requests, at),
    )
    and still_open(requests) returns _
    and sent.open_requests == still_open(requests)
    and shown(
      proposals,
      requests,
      original.changed_by(sent.agreed),
      sent.timeline.client_days,
      at,
    ) returns _
    and sent.proposals
      == shown(proposals, requests, original.changed_by(sent.agreed), sent.timeline.client_days, at)
}

// It has each project that belongs on it, once, and no other.
pub spec fn is_true_list(
  sent: [Overview],
  db: State,
  user: User,
  now: Moment,
  is_delivered: Bool,
) -> Bool {
  sent.strictly_sorted((a, b) => a.id < b.id)
    and (every it in sent {
      is_listed(db, user, it.id, is_delivered) and is_true_overview(it, db, now)
    })
    and every id: Text {
      if is_listed(db, user, id, is_delivered) {
        any it in sent { it.id == id }
      }
    }
}

spec fn is_listed(db: State, user: User, id: Str, is_delivered: Bool) -> Bool {
  may_see(db, user, id) and (saved_project(db, id)?.delivered_at is not none) == is_delivered
}
