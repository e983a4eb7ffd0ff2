// These call the server directly, as anyone could.
import tasks
import time
import server/scenarios { anonymous, day, move_clock }
import ./contacts
import ./helpers/accounts { id_of, invited, signed_in }
import ./helpers/asking { act, ask, reply, thread }
import ./helpers/calendar { march }
import ./helpers/set_up { added, overview_of, sam_and_cleo, two_weeks }
import ./main { play }
import ./people

test "a request is answered, reopened and accepted, and each step has its author and its time"
    with scenarios {
  play(() => {
    (sam, cleo, id) = sam_and_cleo()
    ask(sam, id, "Logo files")
    move_clock(2h)
    reply(cleo, id, 1)
    move_clock(1h)
    act(sam, id, 1, :reopen, message: "We need vectors.")
    reply(cleo, id, 1)
    act(sam, id, 1, :accept)

    expect thread(cleo, id, 1).entries
        .map(it => "{time.time_of_day(it.at).hour} {it.author} {it.action.name}")
      == ["9 sam post", "11 cleo answer", "12 sam reopen", "12 cleo answer", "12 sam accept"]
  })
}

test "an answer and a reason can't be blank" with scenarios {
  play(() => {
    (sam, cleo, id) = sam_and_cleo()
    ask(sam, id, "Logo files")
    expect reply(cleo, id, 1, message: " ") fails e and e.message.starts_with("Write your answer")
    reply(cleo, id, 1)
    expect act(sam, id, 1, :reopen, message: each("", "\n", "\u{a0}")) fails e
      and e.message == "Tell the client what's still missing."
  })
}

test "a step that's out of turn is refused, with the reason" with scenarios {
  play(() => {
    (sam, cleo, id) = sam_and_cleo()
    ask(sam, id, "Logo files")
    for action in [Action.accept, :reopen, :post] {
      expect act(sam, id, 1, action, message: "Why") fails e
        and e.message.contains("hasn't answered")
    }

    expect act(sam, id, 1, :stop_work) fails e and e.message.contains("already stopped")
    reply(cleo, id, 1)
    expect act(sam, id, 1, :withdraw) fails e and e.message.contains("The client has answered")
    act(sam, id, 1, :accept)
    expect reply(cleo, id, 1) fails e and e.message.contains("already accepted")

    ask(sam, id, "Photos")
    act(sam, id, 2, :withdraw)
    expect reply(cleo, id, 2) fails e and e.message.contains("has withdrawn")
    expect reply(cleo, id, 3) fails e and e.kind is :not_found
  })
}

test "neither side can take the other's turn" with scenarios {
  play(() => {
    (sam, cleo, id) = sam_and_cleo()
    ask(sam, id, "Logo files")
    expect reply(sam, id, 1) fails e and e.message == "Only the client can answer a request."
    expect act(sam, id, 1, :answer, message: "Done") fails e and e.kind is :forbidden
    expect ask(cleo, id, "A discount") fails e and e.kind is :forbidden
    for action in Action.all {
      expect act(cleo, id, 1, action, message: "Why") fails e and e.kind is :forbidden
    }
  })
}

test "a stranger can't read or answer a request" with scenarios {
  play(() => {
    ((sam, _, id), mal) = (sam_and_cleo(), invited("mal"))
    ask(sam, id, "Logo files")
    expect thread(mal, id, 1) fails e and e.kind is :not_found
    expect reply(mal, id, 1) fails e and e.kind is :not_found
    expect thread(anonymous(), id, 1) fails e and e.kind is :signed_out
  })
}

test "a request needs someone who can answer it" with scenarios {
  play(() => {
    studio = signed_in("admin")
    id = studio.send(Server.projects.create(two_weeks()))
    expect ask(studio, id, "Logo files") fails e and e.message.contains("Nobody could answer")

    studio.send(Server.contacts.add(id, "Cleo", "cleo@example.com"))
    ask(studio, id, "Logo files", is_blocking: false)
    cleo_id = id_of(studio, "cleo")
    expect studio.send(Server.contacts.remove(id, cleo_id)) fails e
      and e.message.contains("Add someone else")
    expect studio.send(Server.people.withdraw(cleo_id)) fails e
      and e.message.contains("Add someone else")

    _ = added(studio, id, "otto")
    studio.send(Server.people.withdraw(cleo_id))
    studio.send(Server.people.set_disabled(id_of(studio, "otto"), true))
    expect ask(studio, id, "Photos") fails e and e.message.contains("Nobody could answer")
  })
}

test "an answer isn't accepted if the client has added to it since" with scenarios {
  play(() => {
    (sam, cleo, id) = sam_and_cleo()
    ask(sam, id, "Pick a color")
    reply(cleo, id, 1, message: "Green")
    seen = Seen.of(thread(sam, id, 1).revision)
    reply(cleo, id, 1, message: "No, blue!")
    expect sam.send(Server.requests.decide(seen, :accept, "")) fails e
      and e.code == "changed_elsewhere"
  })
}

test "a client can add only so much in one turn, and can always answer the next" with scenarios {
  play(() => {
    (sam, cleo, id) = sam_and_cleo()
    ask(sam, id, "Photos")
    for _ in 0..2 {
      for _ in 0..50 { reply(cleo, id, 1) }
      expect reply(cleo, id, 1) fails e and e.message.contains("can't add any more")
      act(sam, id, 1, :reopen, message: "Send the rest.")
    }
  })
}

test "if one person accepts while another reopens, just one of them succeeds" with scenarios {
  play(() => {
    ((sam, cleo, id), admin) = (sam_and_cleo(), signed_in("admin"))
    ask(sam, id, "Logo files")
    reply(cleo, id, 1)
    seen = Seen.of(thread(sam, id, 1).revision)
    simulate(only: [], () => {
      racers = [(copy sam, Action.accept), (copy admin, Action.reopen)]
      replies = tasks.map_index(
        2,
        i => racers[i].0.post_call(Server.requests.decide(seen, racers[i].1, "Why")),
      )
      expect replies.count(it => it.status() < 300) == 1
    })

    expect thread(cleo, id, 1).entries.size == 3
  })
}

test "an answer is saved once, even if the server crashes or its disk fails" with scenarios {
  set_time_limit(5m)
  play(() => {
    (sam, cleo, id) = sam_and_cleo()
    ask(sam, id, "Logo files")
    same_call = cleo.with_header("idempotency-key", "first-answer")
    _ = simulate(() => reply(same_call, id, 1) catch _ {})
    reply(same_call, id, 1)
    expect thread(sam, id, 1).entries.map(it => it.action) == [:post, :answer]
  })
}

// ## A wrong clock

test "setting the server's clock back doesn't let the studio backdate anything" with scenarios {
  play(() => {
    (sam, cleo, id) = sam_and_cleo()
    move_clock(day * 3)
    ask(sam, id, "Logo files", is_blocking: false)
    move_clock(day * -2)
    expect act(sam, id, 1, :stop_work) fails e and e.message.contains("clock is behind")
    expect ask(sam, id, "Photos") fails e and e.message.contains("clock is behind")
    expect reply(cleo, id, 1) fails e and e.message.contains("clock is behind")

    move_clock(day * 2)
    act(sam, id, 1, :stop_work)
    expect overview_of(cleo, id).timeline.due == march(12)

    act(sam, id, 1, :withdraw)
    move_clock(day * -2)
    expect sam.send(Server.projects.deliver(id)) fails e and e.message.contains("clock is behind")
    move_clock(day * 2)
    sam.send(Server.projects.deliver(id))
    expect overview_of(cleo, id).timeline.today == march(4)
  })
}

test "a small correction to the server's clock refuses nothing" with scenarios {
  play(() => {
    (sam, cleo, id) = sam_and_cleo()
    ask(sam, id, "Logo files")
    move_clock(-30s)
    reply(cleo, id, 1)
    [posted, answered] = thread(sam, id, 1).entries else never
    expect posted.at <= answered.at
  })
}

test "a step that was dated by a fast clock doesn't keep the client from stopping theirs"
    with scenarios {
  play(() => {
    (sam, cleo, id) = sam_and_cleo()
    ask(sam, id, "Logo files")
    move_clock(day * 4)
    ask(sam, id, "Photos")
    move_clock(day * -4)
    reply(cleo, id, 1)
    move_clock(day * 4)
    reply(cleo, id, 2)
    expect overview_of(cleo, id).timeline.client_days == 0
  })
}

test "a client can be shut out even while the server's clock is behind" with scenarios {
  play(() => {
    (sam, cleo, id) = sam_and_cleo()
    move_clock(day * 3)
    ask(sam, id, "Logo files")
    move_clock(day * -2)
    sam.send(Server.people.set_disabled(id_of(sam, "cleo"), true))
    expect thread(cleo, id, 1) fails e and e.kind is :signed_out

    // No step was backdated, so it's left to the studio to stop her clock.
    move_clock(day * 2)
    act(sam, id, 1, :resume_work)
  })
}
