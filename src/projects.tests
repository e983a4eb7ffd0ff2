import server/scenarios { day, kill, move_clock, start }
import ./contacts
import ./helpers/accounts { id_of, invited, signed_in }
import ./helpers/asking { act, ask, reply }
import ./helpers/calendar { march }
import ./helpers/set_up { overview_of, sam_and_cleo, shared_too_long, two_weeks }
import ./main { play }
import ./overviews

test "a project is started once, even if it's sent again after a crash" with scenarios {
  play(() => {
    studio = signed_in("admin")
    same_call = studio.with_header("idempotency-key", "k1")
    id = same_call.send(Server.projects.create(two_weeks()))
    kill()
    start([])
    expect same_call.send(Server.projects.create(two_weeks())) == id
    expect studio.send(Server.overviews.under_way()).map(it => it.id) == [id]
  })
}

test "an overview sends the original promise as `promise`, which an open page goes by"
    with scenarios {
  play(() => {
    (_, cleo, id) = sam_and_cleo()
    expect cleo.post_call(Server.overviews.one(id)).int_at("promise.working_days") == 10
  })
}

test "a client can't start a project" with scenarios {
  play(() => {
    expect invited("cleo").send(Server.projects.create(two_weeks())) fails e
      and e.kind is :forbidden
  })
}

test "a project needs a real time zone, and a start within a year" with scenarios {
  play(() => {
    studio = signed_in("admin")
    on_mars = NewProject { ..two_weeks(), zone: "Mars/Olympus" }
    expect studio.send(Server.projects.create(on_mars)) fails e
      and e.message == "Choose a time zone from the list."

    for year in [27, 9999] {
      mistyped = NewProject { ..two_weeks(), start: Date.of(year, 12, 31) else never }
      expect studio.send(Server.projects.create(mistyped)) fails e
        and e.message == "Choose a start within a year of today."
    }
  })
}

test "a client can't rename, deliver or delete their project" with scenarios {
  play(() => {
    (_, cleo, id) = sam_and_cleo()
    names = overview_of(cleo, id).names
    renaming = Server.projects.rename(id, Edit.of(names, Names { ..names, name: "Mine" }))
    expect cleo.send(renaming) fails e and e.kind is :forbidden
    expect cleo.send(Server.projects.deliver(id)) fails e and e.kind is :forbidden
    expect cleo.send(Server.projects.delete(id)) fails e and e.kind is :forbidden
  })
}

test "delivery waits for open requests, and then freezes the project" with scenarios {
  play(() => {
    (sam, cleo, id) = sam_and_cleo()
    ask(sam, id, "Logo files")
    move_clock(day * 2)
    reply(cleo, id, 1)
    expect sam.send(Server.projects.deliver(id)) fails e and e.message.contains("still open")
    act(sam, id, 1, :accept)
    sam.send(Server.projects.deliver(id))

    at_delivery = overview_of(cleo, id)
    expect at_delivery.timeline.today == march(3) and at_delivery.timeline.due == march(16)
    move_clock(day * 20)
    expect overview_of(cleo, id) == at_delivery

    refusal = "This project has been delivered."
    expect ask(sam, id, "One more thing") fails e and e.message == refusal
    expect sam.send(Server.projects.deliver(id)) fails e and e.message == refusal
    expect sam.send(Server.projects.delete(id)) fails e and e.message == refusal
  })
}

test "a project can be deleted only until it has a request" with scenarios {
  play(() => {
    (sam, cleo, id) = sam_and_cleo()
    if each(true, false) {
      ask(sam, id, "Logo files")
      expect sam.send(Server.projects.delete(id)) fails e and e.message.contains("on the record")
    } else {
      sam.send(Server.projects.delete(id))
      expect cleo.send(Server.overviews.under_way()).is_empty()
    }
  })
}

test "a project can't be deleted from 24 hours after its first client was added" with scenarios {
  play(() => {
    (sam, _) = (invited("sam", :staff), invited("cleo"))
    [first, second, third] =
      List.filled_by(3, _ => sam.send(Server.projects.create(two_weeks()))) else never
    for id in [first, second] {
      sam.send(Server.contacts.add(id, "cleo", "cleo@example.com"))
    }

    move_clock(day - 1m)
    sam.send(Server.projects.delete(first))

    move_clock(1m)
    deleting = Server.projects.delete(second)
    expect sam.send(deleting) fails e and e.message.contains(shared_too_long)
    sam.send(Server.contacts.remove(second, id_of(sam, "cleo")))
    expect sam.send(deleting) fails e and e.message.contains(shared_too_long)
    sam.send(Server.contacts.add(second, "ivy", "ivy@example.com"))
    expect sam.send(deleting) fails e and e.message.contains(shared_too_long)
    kill()
    start([])
    expect sam.send(deleting) fails e and e.message.contains(shared_too_long)

    move_clock(day * 14)
    sam.send(Server.projects.delete(third))
    expect sam.send(Server.overviews.under_way()).map(it => it.id) == [second]
  })
}

test "the clock runs on while the server is down, and both sides get the same figures"
    with scenarios {
  play(() => {
    (sam, cleo, id) = sam_and_cleo()
    ask(sam, id, "Logo files")
    kill()
    move_clock(day * 3)
    start([])
    expect overview_of(cleo, id).timeline.due == march(17)
    expect overview_of(cleo, id) == overview_of(sam, id)
  })
}

test "every time zone is offered for its own name, and an underscore finds what a space does"
    with scenarios {
  set_time_limit(2m)
  play(() => {
    studio = signed_in("admin")
    var missing = List<Text>()
    for zone in tzdata.names() {
      offered = studio.send(Server.projects.zones(zone))
      if not offered.has(zone) { missing.push(zone) }
      if zone.has('_') and studio.send(Server.projects.zones(zone.replace("_", " "))) != offered {
        missing.push(zone)
      }
    }

    expect missing == []
  })
}
