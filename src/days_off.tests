import server/scenarios
import ./helpers/accounts { invited, signed_in }
import ./helpers/calendar { march }
import ./helpers/set_up { overview_of, two_weeks }
import ./main { play }
import ./projects

test "a project keeps the days off that were listed when it started" with scenarios {
  play(() => {
    studio = signed_in("admin")
    earlier = studio.send(Server.projects.create(two_weeks()))
    studio.send(Server.days_off.add(march(8), "Studio outing"))
    later = studio.send(Server.projects.create(two_weeks()))
    expect overview_of(studio, earlier).timeline.due == march(12)

    studio.send(Server.days_off.remove(march(8)))
    expect overview_of(studio, later).timeline.due == march(15)
  })
}

test "a day off on a project's first day is left out too" with scenarios {
  play(() => {
    studio = signed_in("admin")
    studio.send(Server.days_off.add(march(1), "Moving day"))
    id = studio.send(Server.projects.create(two_weeks()))
    expect overview_of(studio, id).timeline.due == march(15)
  })
}

test "a client can't change the days off" with scenarios {
  play(() => {
    cleo = invited("cleo")
    expect cleo.send(Server.days_off.add(march(8), "Nap")) fails e and e.kind is :forbidden
    expect cleo.send(Server.days_off.remove(march(8))) fails e and e.kind is :forbidden
  })
}
