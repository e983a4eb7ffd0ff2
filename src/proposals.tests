// These call the server directly, as anyone could.
import tasks
import server/scenarios { TestClient, day, kill, move_clock, start }
import ./contacts
import ./days_off
import ./helpers/accounts { id_of, invited, rename, signed_in }
import ./helpers/asking { act, ask, reply, thread }
import ./helpers/calendar { march }
import ./helpers/proposing { agree_to, offer, outcomes }
import ./helpers/set_up { added, figures, overview_of, sam_and_cleo, two_weeks }
import ./main { play }
import ./overviews { Overview }
import ./people
import ./projects { NewProject }

with scenarios

fn date(text: Str) -> Date { Date.parse(text) else panic("it's a date") }

// So many weekdays, from March 2.
fn weekdays(count: Int) -> List<Date> {
  march(2).through(date("2027-12-31")).filter(it => it.weekday() <= 5)[..count]
}

test "a proposal changes no figure, and holds up delivery until it's withdrawn" {
  play(() => {
    (sam, cleo, id) = sam_and_cleo()
    before = overview_of(cleo, id)
    offer(sam, id, more_days: 2, days_off: [march(10)])
    expect Overview { ..overview_of(cleo, id), proposals: [] } == before
    expect outcomes(cleo, id) == ["would give 2027-03-17"]
    expect sam.send(Server.projects.deliver(id)) fails e and e.message.contains("still waiting")

    withdrawing = Server.proposals.withdraw(id, 1)
    sam.send(withdrawing)
    expect outcomes(cleo, id) == ["sam withdraw"]
    expect sam.send(withdrawing) fails e and e.message.contains("has withdrawn")
    expect sam.send(Server.proposals.withdraw(id, 2)) fails e and e.kind is :not_found
    expect sam.send(Server.projects.delete(id)) fails e and e.message.contains("had a proposal")
    expect not sam.send(Server.projects.may_delete(id))

    sam.send(Server.projects.deliver(id))
    expect offer(sam, id, more_days: 1) fails e and e.message.contains("has been delivered")
  })
}

test "a proposal that's out of bounds is refused with the reason, and isn't saved" {
  play(() => {
    (sam, cleo, id) = sam_and_cleo()
    for reason in ["", " \n", "\u{a0}"] {
      expect offer(sam, id, more_days: 1, reason: Message(reason)) fails e and e.field == "reason"
    }

    refusals: List<(Int, List<Date>, Text)> = [
      (0, [], "Propose more working days, new days off, or both."),
      (-1, [], "can't take working days away"),
      (-1, [march(4)], "can't take working days away"),
      (991, [], "1,000 working days at most, and this one has 10."),
      (1 << 52, [], "1,000 working days at most"),
      (0, [march(6)], "Sat, Mar 6, 2027 isn't one of the project's working days."),
      (0, [march(4), march(5), march(4)], "Thu, Mar 4, 2027 is listed twice."),
      (0, weekdays(31), "up to 30 days off"),
      (0, [date("2028-03-02")], "more than 366 days ahead"),
      (0, [date("9999-12-31")], "more than 366 days ahead"),
      (1, [march(1)], "has already begun"),
      (1, [date("0001-01-01")], "has already begun"),
    ]
    for (more_days, days_off, why) in refusals {
      expect offer(sam, id, more_days: more_days, days_off: days_off) fails e
        and e.message.contains(why)
    }

    expect outcomes(cleo, id).is_empty()
    offer(sam, id, more_days: 990, days_off: weekdays(29) + [date("2028-03-01")])
    expect offer(sam, id, days_off: [march(5)]) fails e and e.message.contains("still waiting")
  })
}

test "a day before the start, or one that's already off, can't be proposed" {
  play(() => {
    sam = invited("sam", :staff)
    sam.send(Server.days_off.add(march(10), "Closed"))
    id = sam.send(Server.projects.create(NewProject { ..two_weeks(), start: march(8) }))
    _ = added(sam, id, "cleo")
    expect offer(sam, id, days_off: [march(5)]) fails e and e.message.contains("before the project")
    expect offer(sam, id, days_off: [march(10)]) fails e and e.message.contains("isn't one of")
    offer(sam, id, days_off: [march(8)])
    expect outcomes(sam, id) == ["would give 2027-03-23"]
  })
}

test "a proposal needs a client who can sign in" {
  play(() => {
    sam = invited("sam", :staff)
    id = sam.send(Server.projects.create(two_weeks()))
    match each(0..3) {
      0 => {}
      1 => sam.send(Server.contacts.add(id, "ivy", "ivy@example.com"))
      else => {
        _ = added(sam, id, "cleo")
        sam.send(Server.people.set_disabled(id_of(sam, "cleo"), true))
      }
    }

    expect offer(sam, id, more_days: 1) fails e and e.message.contains("can sign in")
    expect offer(sam, id, days_off: [march(4)]) fails e and e.message.contains("can sign in")
  })
}

test "while the server's clock is behind a proposal, the studio takes no step, but the client answers" {
  play(() => {
    (sam, cleo, id) = sam_and_cleo()
    for title in ["Logo", "Photos"] { ask(sam, id, title) }
    move_clock(day * 3)
    offer(sam, id, more_days: 1)
    move_clock(day * -2)
    expect ask(sam, id, "Prices") fails e and e.message.contains("clock is behind")
    expect act(sam, id, 1, :withdraw) fails e and e.message.contains("clock is behind")
    expect sam.send(Server.proposals.withdraw(id, 1)) fails e
      and e.message.contains("clock is behind")
    expect sam.send(Server.projects.deliver(id)) fails e and e.message.contains("clock is behind")
    reply(cleo, id, 1)

    sam.send(Server.people.set_disabled(id_of(sam, "cleo"), true))
    expect thread(sam, id, 2).entries.size == 1
  })
}

test "setting the clock back doesn't revive a proposal that had lapsed by a later step" {
  play(() => {
    (sam, cleo, id) = sam_and_cleo()
    offer(sam, id, more_days: 990, days_off: [march(9), march(3)])
    move_clock(day * 3)
    match each(0..3) {
      0 => offer(sam, id, more_days: 990)
      1 => ask(sam, id, "Logo")
      else => sam.send(Server.projects.deliver(id))
    }

    move_clock(day * -2)
    expect outcomes(cleo, id)[0] == "lapsed 2027-03-03T00:00:00.000Z"
    expect sam.send(Server.proposals.withdraw(id, 1)) fails e and e.kind is :invalid
    expect offer(sam, id, more_days: 1) fails e and e.kind is :invalid
  })
}

// ## Agreeing and declining

test "agreed days move delivery once, and stay under the name that agreed to them" {
  play(() => {
    (sam, cleo, id) = sam_and_cleo()
    rename(cleo, "Cleo")
    offer(sam, id, more_days: 3)
    move_clock(day * 2)
    waiting = overview_of(cleo, id).timeline
    expect (waiting.client_days, waiting.studio_days, waiting.due) == (0, 0, march(12))

    agree_to(cleo, id, 1)
    agreed = overview_of(cleo, id)
    expect (agreed.timeline.promised, agreed.timeline.due) == (march(12), march(17))
    expect (agreed.original_promise.working_days, agreed.agreed.more_days) == (10, 3)
    expect agree_to(cleo, id, 1) fails e and e.message.contains("already agreed")
    expect cleo.send(Server.proposals.decline(id, 1, "")) fails e
      and e.message.contains("already agreed")
    expect sam.send(Server.proposals.withdraw(id, 1)) fails e
      and e.message.contains("already agreed")

    rename(cleo, "Sam")
    kill()
    start([])
    expect Overview { ..overview_of(sam, id), contacts: agreed.contacts } == agreed
    expect outcomes(sam, id) == ["Cleo agree"]
  })
}

test "a proposal lapses at midnight in the project's time zone" {
  play(() => {
    sam = invited("sam", :staff)
    id = sam.send(Server.projects.create(NewProject { ..two_weeks(), zone: "Pacific/Auckland" }))
    cleo = added(sam, id, "cleo")
    expect offer(sam, id, days_off: [march(1)]) fails e and e.message.contains("already begun")
    offer(sam, id, more_days: 1, days_off: [march(2)])

    midnight = march(1).start_of_day() + 11h
    if each(true, false) {
      move_clock(midnight - 1m - Clock.now())
      agree_to(cleo, id, 1)
      move_clock(day)
      expect figures(cleo, id) == (0, march(16)) and outcomes(cleo, id) == ["cleo agree"]
      return
    }

    move_clock(midnight - Clock.now())
    expect agree_to(cleo, id, 1) fails e and e.message.contains("lapsed")
    expect cleo.send(Server.proposals.decline(id, 1, "")) fails e and e.message.contains("lapsed")
    expect sam.send(Server.proposals.withdraw(id, 1)) fails e and e.message.contains("lapsed")
    for reader in [copy sam, copy cleo] {
      expect outcomes(reader, id) == ["lapsed {midnight}"] and figures(reader, id) == (0, march(12))
    }

    expect offer(sam, id, days_off: [march(2)]) fails e and e.message.contains("already begun")
    offer(sam, id, days_off: [march(3)])
  })
}

test "what's been agreed counts toward the limits, and what was declined doesn't" {
  play(() => {
    (sam, cleo, id) = sam_and_cleo()
    offer(sam, id, more_days: 990, days_off: [march(4)])
    cleo.send(Server.proposals.decline(id, 1, ""))
    offer(sam, id, more_days: 990, days_off: [march(4)])
    expect offer(sam, id, days_off: [march(5)]) fails e and e.message.contains("still waiting")
    agree_to(cleo, id, 2)
    expect offer(sam, id, more_days: 1) fails e and e.message.contains("this one has 1,000.")
    expect offer(sam, id, days_off: [march(4)]) fails e and e.message.contains("isn't one of")
    offer(sam, id, days_off: [date("2028-03-01")])
  })
}

test "only a client on the project decides, and only on the proposal that they name" {
  play(() => {
    (sam, cleo, id) = sam_and_cleo()
    otto = added(sam, sam.send(Server.projects.create(two_weeks(name: "Menu"))), "otto")
    offer(sam, id, more_days: 2)
    sam.send(Server.proposals.withdraw(id, 1))
    offer(sam, id, more_days: 20)
    expect agree_to(cleo, id, 1) fails e and e.message == "The studio has withdrawn that proposal."

    for staff in [copy sam, signed_in("admin")] {
      expect agree_to(staff, id, 2) fails e and e.kind is :forbidden
      expect staff.send(Server.proposals.decline(id, 2, "")) fails e and e.kind is :forbidden
    }

    expect offer(cleo, id, more_days: 1) fails e and e.kind is :forbidden
    expect cleo.send(Server.proposals.withdraw(id, 2)) fails e and e.kind is :forbidden
    expect refusals_of(otto, id) == refusals_of(otto, "no-such-project")
    expect outcomes(cleo, id) == ["sam withdraw", "would give 2027-04-09"]

    cleo.send(Server.proposals.decline(id, 2, "Too long"))
    expect agree_to(cleo, id, 2) fails e and e.message.contains("already declined")
    for reader in [copy sam, copy cleo] {
      expect outcomes(reader, id) == ["sam withdraw", "cleo decline Too long"]
      expect figures(reader, id) == (0, march(12))
    }

    expect sam.send(Server.projects.delete(id)) fails e and e.message.contains("on the record")
  })
}

fn refusals_of(stranger: TestClient, project_id: Str) -> List<Text> {
  wanted = NewProposal { reason: "Why", more_days: 1 }
  [
    stranger.post_call(Server.overviews.one(project_id)),
    stranger.post_call(Server.proposals.propose(project_id, wanted)),
    stranger.post_call(Server.proposals.agree(project_id, 2, "")),
    stranger.post_call(Server.proposals.decline(project_id, 2, "")),
    stranger.post_call(Server.proposals.withdraw(project_id, 2)),
  ].map(it => "{it.status()} {it.body.utf8_lossy()}")
}

test "the client can't agree or decline while the server's clock is behind the project" {
  play(() => {
    (sam, cleo, id) = sam_and_cleo()
    offer(sam, id, more_days: 1)
    move_clock(day * 3)
    ask(sam, id, "Logo", is_blocking: false)
    move_clock(day * -2)
    expect agree_to(cleo, id, 1) fails e and e.message.contains("clock is behind")
    expect cleo.send(Server.proposals.decline(id, 1, "")) fails e
      and e.message.contains("clock is behind")
    move_clock(day * 2)
    agree_to(cleo, id, 1)
  })
}

test "if several people end a proposal at once, just one of them does" {
  play(() => {
    (sam, cleo, id) = sam_and_cleo()
    otto = added(sam, id, "otto")
    offer(sam, id, more_days: 3)
    simulate(only: [], () => {
      replies = tasks.map_index(4, i => match i {
        0 => cleo.post_call(Server.proposals.agree(id, 1, ""))
        1 => otto.post_call(Server.proposals.agree(id, 1, ""))
        2 => otto.post_call(Server.proposals.decline(id, 1, ""))
        else => sam.post_call(Server.proposals.withdraw(id, 1))
      })

      expect replies.count(it => it.status() < 300) == 1
      winner = replies.find_where(it => it.status() < 300) else never
      expect outcomes(sam, id)
        == [["cleo agree", "otto agree", "otto decline", "sam withdraw"][winner]]
      expect figures(sam, id) == (0, march(if winner < 2 { 17 } else { 12 }))
    })
  })
}

test "if two of the staff propose while a third delivers, just one of them does" {
  play(() => {
    ((sam, _, id), admin) = (sam_and_cleo(), signed_in("admin"))
    proposing = Server.proposals.propose(id, NewProposal { reason: "Why", more_days: 990 })
    simulate(only: [], () => {
      replies = tasks.map_index(3, i => match i {
        0 => sam.post_call(proposing)
        1 => admin.post_call(proposing)
        else => admin.post_call(Server.projects.deliver(id))
      })

      expect replies.count(it => it.status() < 300) == 1
    })

    project = overview_of(sam, id)
    expect project.proposals.size + Int(project.is_delivered) == 1
  })
}
