// Requests that have a date on which work stops. These call the server directly.
import time { Date }
import server/scenarios { TestClient, day, move_clock }
import ../share/turns { Action }
import ./contacts { added, sam_and_cleo }
import ./main { play }
import ./people { invited }
import ./projects { NewProject, two_weeks }
import ./promise { march }
import ./proposals { agree_to, offer, overview_of }
import ./requests { NewRequest, act, ask, ask_by, no_files, reply, thread }
import ./threads
import ./turn_mail { mail_to }

with scenarios

// A time in March, in UTC.
pub fn at(date: Int, hour: Int, minute: Int = 0) -> Moment {
  march(date).start_of_day() + 1h * hour + 1m * minute
}

fn next_march(date: Int) -> Date { Date.of(2028, 3, date) else panic("March has that day") }

// When the first request says that work will stop. The overview has to say the same.
fn coming_stop(reader: TestClient, project_id: Str) -> Moment? {
  shown = thread(reader, project_id, 1).coming_stop
  listed = overview_of(reader, project_id).open_requests.first_where(it => it.number == 1)
  expect listed?.coming_stop == shown
  shown
}

test "both sides are sent the date, and it changes no figure" {
  play(() => {
    (sam, cleo, id) = sam_and_cleo()
    before = overview_of(cleo, id).timeline
    ask_by(sam, id, march(4))
    expect coming_stop(sam, id) == at(4, 9) and coming_stop(cleo, id) == at(4, 9)
    expect overview_of(cleo, id).timeline == before
  })
}

test "a date that won't do is refused with the reason, and nothing is saved or mailed" {
  play(() => {
    (sam, cleo, id) = sam_and_cleo()
    expect mail_to("cleo", () => {
      for (date, is_blocking, why) in [
        (march(1), false, "Mon, Mar 1, 2027 has already begun"),
        (march(6), false, "Sat, Mar 6, 2027 isn't one of the project's working days"),
        (next_march(2), false, "Thu, Mar 2, 2028 is more than 366 days ahead"),
        (march(4), true, "Work has already stopped for this request"),
      ] {
        wanted = NewRequest { title: "Menu copy", message: "", is_blocking, stops_on: date }
        expect sam.send(Server.requests.post(id, no_files(), wanted)) fails e
          and e.message.starts_with(why)
      }
    }).is_empty()

    expect cleo.send(Server.threads.list(id)).is_empty()
    ask_by(sam, id, next_march(1))
    expect coming_stop(cleo, id) == next_march(1).start_of_day() + 9h
  })
}

test "a date is the project's own, from its start and with its change of clocks" {
  play(() => {
    (sam, _) = invited("sam", :staff)
    wanted = NewProject { ..two_weeks(), start: march(8), zone: "America/New_York" }
    id = sam.send(Server.projects.create(wanted))
    cleo = added(sam, id, "cleo")
    expect ask_by(sam, id, march(5)) fails e and e.message.contains("before the project starts")
    (date, hour) = each((8, 14), (15, 13))
    ask_by(sam, id, march(date))
    expect coming_stop(cleo, id) == at(date, hour)
  })
}

test "a day off is refused once it's agreed, and not while it's only proposed" {
  play(() => {
    (sam, cleo, id) = sam_and_cleo()
    offer(sam, id, days_off: [march(4)])
    ask_by(sam, id, march(4))
    move_clock(day)
    agree_to(cleo, id, 1)
    expect ask_by(sam, id, march(4)) fails e and e.message.contains("working days")
    expect coming_stop(cleo, id) == at(4, 9)
  })
}

test "an answer, a stop by hand or a withdrawal spends the date for good" {
  play(() => {
    (sam, cleo, id) = sam_and_cleo()
    ask_by(sam, id, march(4))
    for action in each<List<Action>>([:answer, :reopen], [:stop_work, :resume_work], [:withdraw]) {
      if action == :answer { reply(cleo, id, 1) } else { act(sam, id, 1, action, message: "Why") }
      expect coming_stop(cleo, id) is none
    }
  })
}
