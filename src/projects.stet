// A project's life, from its start to its delivery.
import calls { Edit }
import text_search
import time { Date }
import tzdata
import server/backend { Now, Staff, Tx, User }
import server/private_rows { Private }
import ./access
import ./backdating
import ./promise { DayCount, Promise }
import ./state { Name, Project, State }

pub data NewProject { name: Name, client: Name, start: Date, working_days: DayCount, zone: Text }

// Returns the new project's id.
export mutation create(_: Staff, edit db: State, edit tx: Tx, wanted: NewProject) -> Text {
  NewProject { name, client, start, working_days, zone } = wanted
  if tzdata.load(zone) is none {
    fail calls.invalid("Choose a time zone from the list.", field: "zone")
  }

  if time.days_between(time.date(tx.now), start).abs() > 366 {
    fail calls.invalid("Choose a start within a year of today.", field: "start")
  }

  id = tx.new_id()
  days_off = db.days_off.all().from(start).keys()
  original_promise = Promise { start, working_days, zone, days_off }
  db.projects.insert(id, Private(id, Project { name, client, original_promise }))
  id
}

// The first few time zones whose names have what's been typed. An underscore counts as a space.
export query zones(_: Staff, typed: Text) -> List<Text> {
  wanted = typed.replace("_", " ")
  var found = tzdata.names().filter(name => text_search.contains(name.replace("_", " "), wanted))

  // A whole name comes first, or GMT would be lost among Etc/GMT+1 and the like.
  found.sort_by(name => not name.replace("_", " ").equals_no_case_ascii(wanted))
  found.truncate(20)
  found
}

pub data Names { name: Name, client: Name }

export mutation rename(staff: Staff, edit db: State, id: Text, change: Edit<Names>) -> Names {
  project = access.project(db, access.viewer(db, User.of_staff(staff), id))
  names = change.over(Names { name: project.name, client: project.client })
  db.projects.put(id, Private(id, Project { ..project, name: names.name, client: names.client }))
  names
}

export mutation deliver(staff: Staff, edit db: State, edit tx: Tx, id: Text) {
  viewer = access.viewer(db, User.of_staff(staff), id)
  project = access.project(db, viewer)
  check_under_way(project)
  record = access.record(db, viewer)
  backdating.check(record, tx.now)
  if record.requests.any((_, request) => request.is_open()) {
    fail calls.invalid("Some requests are still open. Accept or withdraw them before you deliver.")
  }

  today = project.original_promise.date_at(tx.now)
  if record.proposals.any((_, proposal) => proposal.is_waiting(today)) {
    fail calls.invalid(
      "A proposal is still waiting. Withdraw it, or let the client decide, before you deliver."
    )
  }

  db.projects.put(id, Private(id, Project { ..project, delivered_at: tx.now }))
}

// For a project that was started by mistake, since its original promise can't be edited.
export mutation delete(staff: Staff, edit db: State, edit tx: Tx, id: Text) {
  check_may_delete(staff, db, id, tx.now)
  _ = db.contacts.remove_range(:under(id))
  db.shared_at.remove(id)
  db.projects.remove(id)
}

export query may_delete(staff: Staff, db: State, now: Now, id: Text) -> Bool {
  check_may_delete(staff, db, id, now) catch _ { return false }
  true
}

fn check_may_delete(staff: Staff, db: State, id: Str, now: Moment) {
  check_under_way(access.project(db, access.viewer(db, User.of_staff(staff), id)))
  if db.requests.count_under(id) > 0 {
    fail calls.invalid("This project has requests, so it stays on the record.")
  }

  if db.proposals.count_under(id) > 0 {
    fail calls.invalid("This project has had a proposal, so it stays on the record.")
  }

  if db.first_shared(id) is some(at) and now >= at + 24h {
    fail calls.invalid(
      "This project was shared with the client 24 hours ago or more, so it stays on the record."
    )
  }
}

pub fn check_under_way(project: Project) {
  if project.delivered_at is not none { fail calls.invalid("This project has been delivered.") }
}
