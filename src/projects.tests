import server/scenarios { kill, start }
import ./account { joined, signed_in }
import ./main { play }
import ./promise { march }

// Ten working days, which end on Friday, March 12.
pub fn two_weeks(name: Name = "Brand refresh") -> NewProject {
  NewProject { name, client: "Fern Coffee", start: march(1), working_days: 10, zone: "UTC" }
}

test "a project is started once, even if it's sent again after a crash" with scenarios {
  play(() => {
    studio = signed_in("admin")
    same_call = studio.with_header("idempotency-key", "k1")
    id = same_call.send(Server.projects.create(two_weeks()))
    kill()
    start([])
    expect same_call.send(Server.projects.create(two_weeks())) == id
    expect studio.send(Server.projects.list()).map(it => it.id) == [id]
  })
}

test "a client can't start a project" with scenarios {
  play(() => {
    expect joined("cleo").send(Server.projects.create(two_weeks())) fails e and e.kind is :forbidden
  })
}

test "a project needs a real time zone, and a start within a year" with scenarios {
  play(() => {
    studio = signed_in("admin")
    on_mars = NewProject { ..two_weeks(), zone: "Mars/Olympus" }
    expect studio.send(Server.projects.create(on_mars)) fails e
      and e.message == "Choose a time zone from the list."

    for year in [27, 9999] {
      mistyped = NewProject { ..two_weeks(), start: Date.of(year, 12, 31) else never }
      expect studio.send(Server.projects.create(mistyped)) fails e
        and e.message == "Choose a start within a year of today."
    }
  })
}
