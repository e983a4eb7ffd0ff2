// Starting a project, and listing those that someone may see.
import calls
import time { Date }
import tzdata
import server/backend { Staff, Tx, User }
import server/private_rows { Private }
import ./access
import ./promise { DayCount, Promise }
import ./state { Name, Project, State }

pub data NewProject { name: Name, client: Name, start: Date, working_days: DayCount, zone: Text }

// Returns the new project's id.
export mutation create(_: Staff, edit db: State, edit tx: Tx, wanted: NewProject) -> Text {
  NewProject { name, client, start, working_days, zone } = wanted
  if tzdata.load(zone) is none {
    fail calls.invalid("Choose a time zone from the list.", field: "zone")
  }

  if time.days_between(time.date(tx.now), start).abs() > 366 {
    fail calls.invalid("Choose a start within a year of today.", field: "start")
  }

  id = tx.new_id()
  promise = Promise { start, working_days, zone }
  db.projects.insert(id, Private(id, Project { name, client, promise }))
  id
}

pub data Summary { key id: Text, name: Text, client: Text }

export query list(user: User, db: State) -> List<Summary> {
  access.project_ids(db, user).map(id => {
    project = access.project(db, access.viewer(db, user, id))
    Summary { id, name: project.name, client: project.client }
  })
}
