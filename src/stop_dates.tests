// Requests that have a date on which work stops. These call the server directly.
import calls { Seen }
import tasks
import time { Date }
import server/scenarios { TestClient, checkpoint, day, kill, move_clock, start, wait }
import ./contacts
import ./helpers/accounts { id_of, invited, signed_in }
import ./helpers/asking { act, ask_by, no_files, reply, thread }
import ./helpers/calendar { at, march, pass_nine, pass_to }
import ./helpers/mailbox { inbox, mail_to }
import ./helpers/proposing { agree_to, offer }
import ./helpers/set_up { added, figures, overview_of, sam_and_cleo, two_weeks }
import ./main { play }
import ./people
import ./projects { NewProject }
import ./requests { NewRequest }
import ./threads
import ./timeline { Day, Slip }

with scenarios

fn next_march(date: Int) -> Date { Date.of(2028, 3, date) else panic("March has that day") }

// The first request's steps after its posting.
fn history(reader: TestClient, project_id: Str) -> List<(Action, Moment)> {
  thread(reader, project_id, 1).entries[1..].map(it => (it.action, it.at.round_down(1m)))
}

// When the first request says that work will stop. The overview has to say the same.
fn coming_stop(reader: TestClient, project_id: Str) -> Moment? {
  shown = thread(reader, project_id, 1).coming_stop
  listed = overview_of(reader, project_id).open_requests.first_where(it => it.number == 1)
  expect listed?.coming_stop == shown
  shown
}

test "both sides are sent the date, and it changes no figure" {
  play(() => {
    (sam, cleo, id) = sam_and_cleo()
    before = overview_of(cleo, id).timeline
    ask_by(sam, id, march(4))
    expect coming_stop(sam, id) == at(4, 9) and coming_stop(cleo, id) == at(4, 9)
    expect overview_of(cleo, id).timeline == before
  })
}

test "a date that won't do is refused with the reason, and nothing is saved or mailed" {
  play(() => {
    (sam, cleo, id) = sam_and_cleo()
    expect mail_to("cleo", () => {
      for (date, is_blocking, why) in [
        (march(1), false, "Mon, Mar 1, 2027 has already begun"),
        (march(6), false, "Sat, Mar 6, 2027 isn't one of the project's working days"),
        (next_march(2), false, "Thu, Mar 2, 2028 is more than 366 days ahead"),
        (march(4), true, "Work has already stopped for this request"),
      ] {
        wanted = NewRequest { title: "Menu copy", message: "", is_blocking, stops_on: date }
        expect sam.send(Server.requests.post(id, no_files(), wanted)) fails e
          and e.message.starts_with(why)
      }
    }).is_empty()

    expect cleo.send(Server.threads.list(id)).is_empty()
    ask_by(sam, id, next_march(1))
    expect coming_stop(cleo, id) == next_march(1).start_of_day() + 9h
  })
}

test "a date is the project's own, from its start and with its change of clocks" {
  play(() => {
    sam = invited("sam", :staff)
    wanted = NewProject { ..two_weeks(), start: march(8), zone: "America/New_York" }
    id = sam.send(Server.projects.create(wanted))
    cleo = added(sam, id, "cleo")
    expect ask_by(sam, id, march(5)) fails e and e.message.contains("before the project starts")
    (date, hour) = each((8, 14), (15, 13))
    ask_by(sam, id, march(date))
    expect coming_stop(cleo, id) == at(date, hour)
  })
}

test "a day off is refused once it's agreed, and not while it's only proposed" {
  play(() => {
    (sam, cleo, id) = sam_and_cleo()
    offer(sam, id, days_off: [march(4)])
    ask_by(sam, id, march(4))
    move_clock(day)
    agree_to(cleo, id, 1)
    expect ask_by(sam, id, march(4)) fails e and e.message.contains("working days")
    expect coming_stop(cleo, id) == at(4, 9)
  })
}

test "an answer, a stop by hand or a withdrawal spends the date for good" {
  play(() => {
    (sam, cleo, id) = sam_and_cleo()
    ask_by(sam, id, march(4))
    for action in each<List<Action>>([:answer, :reopen], [:stop_work, :resume_work], [:withdraw]) {
      if action == :answer { reply(cleo, id, 1) } else { act(sam, id, 1, action, message: "Why") }
      expect coming_stop(cleo, id) is none
    }

    before = history(cleo, id)
    pass_nine(4)
    expect history(cleo, id) == before
  })
}

// ## When the date comes

test "work stops at 9:00 on the date, and the client is mailed and charged from then" {
  play(() => {
    (sam, cleo, id) = sam_and_cleo()
    ask_by(sam, id, march(4))
    pass_to(at(4, 8, minute: 59))
    expect history(cleo, id).is_empty() and figures(cleo, id) == (0, march(12))
    expect mail_to("cleo", () => pass_nine(4)) == [
      "The studio has stopped work until you answer, since this request's date has come.\n\nMenu copy\n\nhttps://app.example/projects/{id}#request-1",
    ]

    expect history(cleo, id) == [(:stop_by_date, at(4, 9))] and coming_stop(cleo, id) is none
    expect overview_of(cleo, id).timeline.next_slip == Slip { deadline: at(4, 13), due: march(15) }
    pass_to(at(5, 17))
    expect figures(cleo, id) == (2, march(16))
  })
}

test "a date lasts through a restart, and stops work just once" {
  play(() => {
    (sam, cleo, id) = sam_and_cleo()
    ask_by(sam, id, march(4))
    pass_to(at(2, 12))
    kill()
    start([])
    pass_nine(4)
    pass_to(at(4, 11))
    act(sam, id, 1, :resume_work)
    pass_to(at(4, 12))
    kill()
    start([])
    pass_to(at(8, 17))
    expect history(cleo, id) == [(:stop_by_date, at(4, 9)), (:resume_work, at(4, 11))]
    expect figures(cleo, id) == (0, march(12))
  })
}

test "nothing stops, and nobody is mailed, after a stop by hand or a withdrawal" {
  play(() => {
    (sam, cleo, id) = sam_and_cleo()
    for title in ["Menu copy", "Photos"] { ask_by(sam, id, march(4), title: title) }
    pass_to(at(2, 9))
    act(sam, id, 1, :stop_work)
    pass_to(at(3, 9))
    act(sam, id, 1, :resume_work)
    act(sam, id, 2, :withdraw)
    expect mail_to(each("cleo", "sam"), () => pass_nine(4)).is_empty()
    pass_to(at(5, 17))
    expect figures(cleo, id) == (1, march(15))
  })
}

test "two requests that stop work on the same date cost one day" {
  play(() => {
    (sam, cleo, id) = sam_and_cleo()
    for title in ["Menu copy", "Photos"] { ask_by(sam, id, march(4), title: title) }
    pass_nine(4)
    expect overview_of(cleo, id).open_requests.map(it => it.standing.is_blocking) == [true, true]
    pass_to(at(4, 15))
    for number in [1, 2] {
      reply(cleo, id, number)
      act(sam, id, number, :accept)
    }

    expect figures(cleo, id) == (1, march(15))
  })
}

test "hundreds of requests that have the same date all stop work in its first minute" {
  set_time_limit(2m)
  play(() => {
    (sam, cleo, id) = sam_and_cleo()
    for _ in 0..200 { ask_by(sam, id, march(4)) }
    pass_to(at(4, 9, minute: 1))
    expect cleo.send(Server.threads.list(id)).map(it => it.entries[1].at.round_down(1m))
      == List.filled(200, at(4, 9))
  })
}

test "tomorrow and 9:00 are those of the project's time zone" {
  play(() => {
    sam = invited("sam", :staff)
    id = sam.send(Server.projects.create(NewProject { ..two_weeks(), zone: "Pacific/Auckland" }))
    cleo = added(sam, id, "cleo")
    expect ask_by(sam, id, march(1)) fails e and e.message.contains("has already begun")
    ask_by(sam, id, march(2))
    pass_to(at(1, 19, minute: 59))
    expect history(cleo, id).is_empty()
    expect ask_by(sam, id, march(2)) fails e and e.message.contains("has already begun")
    pass_to(at(1, 20, minute: 1))
    expect history(cleo, id) == [(:stop_by_date, at(1, 20))]
    pass_to(at(2, 4))
    expect figures(cleo, id) == (1, march(15))
  })
}

test "nobody can take a date's step by hand" {
  play(() => {
    (sam, _, id) = sam_and_cleo()
    ask_by(sam, id, march(4))
    expect act(sam, id, 1, each(Action.stop_by_date, :miss_date)) fails e and e.kind is :forbidden
  })
}

// ## When things have changed meanwhile

test "work still stops on what has become a day off, which counts against nobody" {
  play(() => {
    (sam, cleo, id) = sam_and_cleo()
    ask_by(sam, id, march(4))
    offer(sam, id, days_off: [march(4)])
    pass_to(at(2, 9))
    agree_to(cleo, id, 1)
    pass_nine(4)
    expect history(cleo, id) == [(:stop_by_date, at(4, 9))]
    pass_to(at(5, 17))
    expect figures(cleo, id) == (1, march(16))
    expect overview_of(cleo, id).timeline.days[3] == Day { date: march(4), kind: :off }
  })
}

test "work still stops if whoever asked has left, and the studio hears of the answer" {
  play(() => {
    ((sam, cleo, id), admin) = (sam_and_cleo(), signed_in("admin"))
    ask_by(sam, id, march(4))
    if each(true, false) {
      admin.send(Server.people.set_disabled(id_of(admin, "sam"), true))
    } else {
      admin.send(Server.people.set_role(id_of(admin, "sam"), :client))
    }

    pass_nine(4)
    expect history(cleo, id) == [(:stop_by_date, at(4, 9))]
    expect thread(cleo, id, 1).entries.map(it => it.author) == ["sam", ""]
    expect mail_to("admin", () => reply(cleo, id, 1)).size == 1
  })
}

test "a date that comes when no client can sign in stops nothing, then or later" {
  play(() => {
    (sam, cleo, id) = sam_and_cleo()
    ask_by(sam, id, march(4))
    if each(true, false) { sam.send(Server.contacts.add(id, "ivy", "ivy@example.com")) }
    sam.send(Server.people.set_disabled(id_of(sam, "cleo"), true))
    expect mail_to("ivy", () => pass_nine(4)).is_empty()
    expect coming_stop(sam, id) is none

    enabling = Server.people.set_disabled(id_of(sam, "cleo"), false)
    expect mail_to("cleo", () => sam.send(enabling)) == [
      "The studio needs something from you, and is working on meanwhile.\n\nMenu copy\n\nhttps://app.example/projects/{id}#request-1",
    ]

    pass_nine(5)
    pass_to(at(5, 17))
    expect history(sam, id) == [(:miss_date, at(4, 9))] and figures(sam, id) == (0, march(12))
    act(sam, id, 1, :stop_work)
  })
}

test "an invitee can be given a date, which stops work if they've accepted by then" {
  play(() => {
    sam = invited("sam", :staff)
    id = sam.send(Server.projects.create(two_weeks()))
    sam.send(Server.contacts.add(id, "ivy", "ivy@example.com"))
    ask_by(sam, id, march(4))
    pass_to(at(3, 9))
    ivy = added(sam, id, "ivy")
    pass_nine(4)
    expect history(ivy, id) == [(:stop_by_date, at(4, 9))]
  })
}

// ## Outages, races and a wrong clock

test "if the server is down when the date comes, work stops once it's back, and isn't backdated" {
  play(() => {
    (sam, cleo, id) = sam_and_cleo()
    ask_by(sam, id, march(4))
    wait(30s)  // So that the mail about the posting has gone.
    kill()
    move_clock(at(5, 10) - Clock.now())
    expect mail_to("cleo", () => start([])).size == 1
    pass_to(at(5, 17))
    expect history(cleo, id) == [(:stop_by_date, at(5, 10))] and figures(cleo, id) == (1, march(15))
  })
}

test "work stops once, and the client is mailed, even if the server crashes or its disk fails" {
  set_time_limit(5m)
  play(() => {
    (sam, cleo, id) = sam_and_cleo()
    ask_by(sam, id, march(4))
    pass_to(at(4, 9) - 1s)
    since = checkpoint()
    _ = simulate(() => wait(5s))
    wait(15m)
    expect history(cleo, id).map(it => it.0) == [:stop_by_date]
    expect not inbox("cleo", since).is_empty()
  })
}

test "if an answer or a stop by hand crosses with the date, the date acts first or not at all" {
  set_time_limit(2m)
  play(() => {
    (sam, cleo, id) = sam_and_cleo()
    ask_by(sam, id, march(4))
    stopping = Server.requests.decide(Seen.of(thread(sam, id, 1).revision), :stop_work, "")
    pass_to(at(4, 9) - 1s)
    pause = each(900ms, 1s, 1100ms, 3s)
    simulate(only: [], () => {
      wait(pause)
      replies = tasks.map_index(2, i => {
        if i == 0 { return sam.post_call(stopping) }
        cleo.post_call(Server.requests.answer(id, 1, no_files(), "Here you are."))
      })

      expect replies[0].status() < 500 and replies[1].status() < 300
    })

    wait(1m)
    expect history(cleo, id).map(it => it.0) is [:answer] | [:stop_work | :stop_by_date, :answer]
  })
}

test "setting the server's clock back doesn't make a date stop work again" {
  play(() => {
    (sam, cleo, id) = sam_and_cleo()
    ask_by(sam, id, march(4))
    pass_nine(4)
    act(sam, id, 1, :resume_work)
    move_clock(day * -1)
    expect coming_stop(cleo, id) is none
    pass_nine(4)
    wait(5m)
    expect history(cleo, id).map(it => it.0) == [:stop_by_date, :resume_work]
  })
}

test "a date waits while the server's clock is behind the project's latest step" {
  play(() => {
    (sam, cleo, id) = sam_and_cleo()
    ask_by(sam, id, march(4))
    pass_to(at(2, 9))

    // The clock is fast for too short a time for the date to be noticed.
    move_clock(at(4, 12) - Clock.now())
    offer(sam, id, more_days: 1)
    move_clock(-2h)
    wait(5m)
    expect history(cleo, id).is_empty()
    pass_to(at(4, 12, minute: 2))
    [(:stop_by_date, stopped_at)] = history(cleo, id) else never
    expect stopped_at >= at(4, 12)
  })
}
