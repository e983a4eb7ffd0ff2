// How projects stand. Both sides are sent the same figures.
import fields
import time { Date }
import server/backend { Now, User }
import ../share/turns { Standing }
import ./access { Viewer, may_see, saved_project }
import ./account
import ./projects { Names }
import ./promise { Promise }
import ./request { Request }
import ./state { State }
import ./timeline { Timeline }

pub data OpenRequest { key number: Int, title: Text, standing: Standing, since: Moment }
pub data NamedContact { key id: Text, name: Text }

pub data Overview {
  key id: Text,
  names: Names,
  promise: Promise,
  is_delivered: Bool,
  timeline: Timeline,  // As it was at delivery, if that has happened.
  open_requests: List<OpenRequest>,
  contacts: List<NamedContact>,
}

export query one(user: User, db: State, now: Now, id: Text) -> Overview {
  claim if succeeds {
    result.id == id and may_see(db, user, id) and is_true_overview(result, db, now)
  }

  overview(db, access.viewer(db, user, id), now)
}

// The one that's due soonest comes first.
export query under_way(user: User, db: State, now: Now) -> List<Overview> {
  claim if succeeds {
    every it in result {
      may_see(db, user, it.id) and not it.is_delivered and is_true_overview(it, db, now)
    }
  }

  claim if succeeds {
    every id: Text {
      if may_see(db, user, id) and saved_project(db, id)?.delivered_at is none {
        any it in result { it.id == id }
      }
    }
  }

  var found = List<Overview>()
  ids = access.project_ids(db, user)
  for done, id in ids {
    invariant every it in found {
      may_see(db, user, it.id) and not it.is_delivered and is_true_overview(it, db, now)
    }

    invariant every i in 0..done {
      if saved_project(db, ids[i])?.delivered_at is none {
        any it in found { it.id == ids[i] }
      }
    }

    viewer = access.viewer(db, user, id)
    if access.project(db, viewer).delivered_at is none { found.push(overview(db, viewer, now)) }
  }

  found.sorted_by(it => it.timeline.due)
}

pub data Delivery {
  id: Text,
  name: Text,
  client: Text,
  promised: Date,
  due: Date,
  delivered: Date,
  client_days: Int,
  studio_days: Int,
}

pub Delivery is fields.Fields

export query deliveries(user: User, db: State) -> List<Delivery> {
  claim if succeeds {
    every it in result { may_see(db, user, it.id) and is_true_delivery(it, db) }
  }

  access.project_ids(db, user).filter_map(id => {
    viewer = access.viewer(db, user, id)
    Overview { names, timeline, .. } =
      overview(db, viewer, try access.project(db, viewer).delivered_at)
    Timeline { promised, due, today, client_days, studio_days, .. } = timeline
    Delivery {
      id,
      name: names.name,
      client: names.client,
      promised,
      due,
      delivered: today,
      client_days,
      studio_days,
    }
  })
}

fn overview(db: State, viewer: Viewer, now: Moment) -> Overview {
  claim if succeeds {
    result.id == viewer.project_id() and is_true_overview(result, db, now)
  }

  (id, project, requests) =
    (viewer.project_id(), access.project(db, viewer), access.requests(db, viewer))
  var open_requests = List<OpenRequest>()
  for number, request in requests {
    if not request.is_open() { continue }
    open_requests.push(OpenRequest {
      number,
      title: request.title,
      standing: request.standing(),
      since: request.turn_began(),
    })
  }

  Overview {
    id,
    names: Names { name: project.name, client: project.client },
    promise: project.promise,
    is_delivered: project.delivered_at is not none,
    timeline: timeline.reckon(project.promise, requests, project.delivered_at else now),
    open_requests,
    contacts: db.contacts_on(id)
      .map(user_id => NamedContact { id: user_id, name: account.name_of(db, user_id) }),
  }
}

// ## What the claims mean

// Whether this is what `reckon` makes of the saved promise and all of the saved requests, at
// delivery or else at `now`. So its claims hold of what's sent.
spec fn is_true_timeline(sent: Timeline, db: State, id: Str, now: Moment) -> Bool {
  project = saved_project(db, id) else return false
  at = project.delivered_at else now
  any requests: Map<Int, Request> {
    access.are_saved_requests(db, id, requests)
      and timeline.reckon(project.promise, requests, at) returns _
      and identical(sent, timeline.reckon(project.promise, requests, at))
  }
}

spec fn is_true_overview(sent: Overview, db: State, now: Moment) -> Bool {
  saved_project(db, sent.id) is some(project)
    and sent.promise == project.promise
    and sent.is_delivered == (project.delivered_at is not none)
    and is_true_timeline(sent.timeline, db, sent.id, now)
}

spec fn is_true_delivery(sent: Delivery, db: State) -> Bool {
  saved_project(db, sent.id)?.delivered_at is some(at) and any it: Timeline {
    is_true_timeline(it, db, sent.id, at)
      and (sent.promised, sent.due, sent.delivered) == (it.promised, it.due, it.today)
      and (sent.client_days, sent.studio_days) == (it.client_days, it.studio_days)
  }
}
