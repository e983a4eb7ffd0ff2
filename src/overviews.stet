// How projects stand. Both sides are sent the same figures.
import fields
import time { Date }
import server/backend { Now, User }
import ../share/turns { Standing }
import ./access { Viewer }
import ./account
import ./projects { Names }
import ./promise { Promise }
import ./state { State }
import ./timeline { Timeline }

pub data OpenRequest { key number: Int, title: Text, standing: Standing, since: Moment }
pub data NamedContact { key id: Text, name: Text }

pub data Overview {
  key id: Text,
  names: Names,
  promise: Promise,
  is_delivered: Bool,
  timeline: Timeline,  // As it was at delivery, if that has happened.
  open_requests: List<OpenRequest>,
  contacts: List<NamedContact>,
}

export query one(user: User, db: State, now: Now, id: Text) -> Overview {
  overview(db, access.viewer(db, user, id), now)
}

// The one that's due soonest comes first.
export query under_way(user: User, db: State, now: Now) -> List<Overview> {
  var found = List<Overview>()
  for id in access.project_ids(db, user) {
    viewer = access.viewer(db, user, id)
    if access.project(db, viewer).delivered_at is none { found.push(overview(db, viewer, now)) }
  }

  found.sorted_by(it => it.timeline.due)
}

pub data Delivery {
  id: Text,
  name: Text,
  client: Text,
  promised: Date,
  due: Date,
  delivered: Date,
  client_days: Int,
  studio_days: Int,
}

pub Delivery is fields.Fields

export query deliveries(user: User, db: State) -> List<Delivery> {
  access.project_ids(db, user).filter_map(id => {
    viewer = access.viewer(db, user, id)
    Overview { names, timeline, .. } =
      overview(db, viewer, try access.project(db, viewer).delivered_at)
    Timeline { promised, due, today, client_days, studio_days, .. } = timeline
    Delivery {
      id,
      name: names.name,
      client: names.client,
      promised,
      due,
      delivered: today,
      client_days,
      studio_days,
    }
  })
}

fn overview(db: State, viewer: Viewer, now: Moment) -> Overview {
  (id, project, requests) =
    (viewer.project_id(), access.project(db, viewer), access.requests(db, viewer))
  var open_requests = List<OpenRequest>()
  for number, request in requests {
    if not request.is_open() { continue }
    open_requests.push(OpenRequest {
      number,
      title: request.title,
      standing: request.standing(),
      since: request.turn_began(),
    })
  }

  Overview {
    id,
    names: Names { name: project.name, client: project.client },
    promise: project.promise,
    is_delivered: project.delivered_at is not none,
    timeline: timeline.reckon(project.promise, requests, project.delivered_at else now),
    open_requests,
    contacts: db.contacts_on(id)
      .map(user_id => NamedContact { id: user_id, name: account.name_of(db, user_id) }),
  }
}
