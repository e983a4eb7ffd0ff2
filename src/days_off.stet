// The weekdays on which the studio is closed. A project takes a copy when it starts, so that adding
// one later can't stretch a promise unless the client agrees.
import calls
import time { Date }
import server/backend { Staff }
import ./state { Name, State }

pub data DayOff { key date: Date, name: Name }

export query list(_: Staff, db: State) -> List<DayOff> {
  db.days_off.all().map(row => DayOff { date: row.key(), name: row.value() })
}

export mutation add(_: Staff, edit db: State, date: Date, name: Name) {
  if date.weekday() > 5 {
    fail calls.invalid("That's at a weekend, which is never counted.", field: "date")
  }

  db.days_off.put(date, name)
}

export mutation remove(_: Staff, edit db: State, date: Date) { db.days_off.remove(date) }
