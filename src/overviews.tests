import time
import server/scenarios { TestClient, kill, move_clock, start, wait }
import ../share/turns { Action }
import ./days_off
import ./helpers/accounts { invited, signed_in }
import ./helpers/asking { act, ask, ask_by, reply }
import ./helpers/calendar { march, pass_to }
import ./helpers/proposing { offer, outcomes }
import ./helpers/set_up { added, two_weeks }
import ./main { play }
import ./plain_model { History, Model, Offer, Terms }
import ./projects { NewProject }
import ./proposal { Decision }
import ./proposals
import ./threads

type Minutes = Int where 0 <= it <= 2_000

// A step's numbers pick a request, and one of the actions that are possible in it.
type Event =
  | post(is_blocking: Bool)
  | step(request: u8, action: u8)
  | close_tomorrow
  | crash
  | deliver

// The server and the model, side by side.
type Trial {
  sam: TestClient,
  cleo: TestClient,
  id: Text,
  model: Model,
  delivered_at: Moment? = none,
  proposals: Int = 0,
  undecided: Offer? = none,  // The latest proposal, unless someone has ended it.
}

fn Trial.new(take model: Model) -> Trial {
  sam = invited("sam", :staff)
  for date in model.days_off {
    if date.weekday() <= 5 { sam.send(Server.days_off.add(date, "Closed")) }
  }

  wanted = NewProject {
    ..two_weeks(),
    start: model.start,
    working_days: model.working_days,
    zone: model.place.zone,
  }

  id = sam.send(Server.projects.create(wanted))
  cleo = added(sam, id, "cleo")
  Trial { sam, cleo, id, model }
}

// This lands at the start of a minute, so that the next calls all fall within it.
fn pass(length: Duration) {
  move_clock((Clock.now() + length).round_up(1m) - Clock.now())
}

fn Trial.post(edit self, is_blocking: Bool) {
  title: Text = "Request {@model.requests.size + 1}"
  if @delivered_at is not none {
    expect ask(@sam, @id, title) fails e and e.message.contains("has been delivered")
    return
  }

  ask(@sam, @id, title, is_blocking: is_blocking)
  @model.requests.push(History { is_blocking, steps: [(:post, Clock.now())] })
}

fn Trial.step(edit self, index: Int, choice: Int) {
  action = @model.requests.get(index)?.choices(Clock.now()).get(choice) else return
  if action == :answer {
    reply(@cleo, @id, index + 1)
  } else {
    act(@sam, @id, index + 1, action, message: "Why")
  }

  @model.requests[index].steps.push((action, Clock.now()))
}

fn Trial.waiting(self) -> Offer? {
  latest = try @undecided
  if @model.has_lapsed(latest, Clock.now()) { none } else { latest }
}

fn Trial.propose(edit self, more_days: Int, days_ahead: [Int]) {
  days_off = days_ahead.filter_map(count => @model.today(Clock.now()).plus_days(count))
  wanted = Offer { more_days, days_off }
  if @delivered_at is none and @waiting() is none and @model.allows(wanted, Clock.now()) {
    offer(@sam, @id, more_days: more_days, days_off: days_off)
    @proposals += 1
    @undecided = wanted
  } else {
    expect offer(@sam, @id, more_days: more_days, days_off: days_off) fails e and e.kind is :invalid
  }
}

fn Trial.decide(edit self, decision: Decision) {
  reply = match decision {
    :agree => @cleo.post_call(Server.proposals.agree(@id, @proposals, ""))
    :decline => @cleo.post_call(Server.proposals.decline(@id, @proposals, ""))
    :withdraw => @sam.post_call(Server.proposals.withdraw(@id, @proposals))
  }

  expect reply.status() < 500 and (reply.status() < 300) == (@waiting() is not none)
  if decision == :agree and @waiting() is some(agreed) { @model = @model.agreeing_to(agreed) }
  @undecided = none
}

fn Trial.deliver(edit self) {
  if @delivered_at is none
      and @waiting() is none
      and @model.requests.all(it => it.choices(Clock.now()).is_empty()) {
    @sam.send(Server.projects.deliver(@id))
    @delivered_at = Clock.now()
  } else {
    expect @sam.send(Server.projects.deliver(@id)) fails e and e.kind is :invalid
  }
}

fn Trial.compare(self) {
  expected = @model.timeline(@delivered_at else Clock.now())
  for person in [copy @sam, copy @cleo] {
    expect person.send(Server.overviews.one(@id)).timeline == expected
    offered = @waiting().map(it => "would give {@model.agreeing_to(it).timeline(Clock.now()).due}")
    expect outcomes(person, @id).size == @proposals
    expect outcomes(person, @id).first_where(it => it.starts_with("would give")) == offered
    current = person.send(Server.overviews.under_way()).map(it => it.timeline)
    finished = person.send(Server.overviews.deliveries())
      .map(it => (it.promised, it.due, it.delivered, it.client_days, it.studio_days))
    if @delivered_at is none {
      expect current == [expected] and finished.is_empty()
    } else {
      Timeline { promised, due, today, client_days, studio_days, .. } = expected
      expect current.is_empty() and finished == [(promised, due, today, client_days, studio_days)]
      expect person.send(Server.overviews.deliveries()).map(it => (it.extra_days, it.days_off))
        == [(@model.more_days, @model.new_days_off.size)]
    }
  }
}

test "from its start until after delivery, both sides are sent what the plain model says" (
  terms: Terms,
  events: [(Minutes, Event); 14],
) with scenarios {
  set_time_limit(5m)
  play(() => {
    var trial = Trial(terms.model())
    pass(max(0s, march(terms.start).start_of_day() - Clock.now()))

    // A session lasts 30 days, which is long enough only from here.
    trial.sam = signed_in("sam")
    trial.cleo = signed_in("cleo")
    trial.post(true)
    for (pause, event) in events {
      pass(1m * pause)
      match event {
        :post(is_blocking) => trial.post(is_blocking)
        :step(request, action) =>
          trial.step(Int(request) % trial.model.requests.size, Int(action) % 3)
        :close_tomorrow => {
          // The promise has been made, so the model takes no notice.
          date = time.date(Clock.now() + 24h)
          if date.weekday() <= 5 { trial.sam.send(Server.days_off.add(date, "Closed")) }
        }
        :crash => {
          kill()
          start([])
        }
        :deliver => trial.deliver()
      }

      trial.compare()
    }

    // The last choice always closes a request.
    for index in 0..trial.model.requests.size { trial.step(index, 2) }
    trial.deliver()
    pass(100h)
    expect trial.delivered_at is not none
    trial.compare()
  })
}

type Few = Int where -1 <= it <= 4

// Each round has a proposal, and then a step in a request, and then perhaps a decision.
data Round { more_days: Few, days_off: (Few?, Few?), pause: Minutes, action: u8, ending: Ending }

type Ending = agree | crash_and_agree | decline | withdraw | ignore | deliver

test "whatever is proposed and decided, both sides are sent what the plain model says" (
  terms: Terms,
  rounds: [Round; 7],
) with scenarios {
  set_time_limit(5m)
  play(() => {
    var trial = Trial(terms.model())
    pass(max(0s, march(terms.start).start_of_day() - 48h - Clock.now()))
    trial.sam = signed_in("sam")
    trial.cleo = signed_in("cleo")
    trial.post(true)
    for Round { more_days, days_off, pause, action, ending } in rounds {
      trial.propose(more_days, [days_off.0, days_off.1].filter_map(it => it.map(n => Int(n) + 1)))
      pass(1m * pause)
      trial.step(0, Int(action) % 3)
      trial.compare()
      match ending {
        :agree => trial.decide(:agree)
        :crash_and_agree => {
          kill()
          start([])
          trial.decide(:agree)
        }
        :decline => trial.decide(:decline)
        :withdraw => trial.decide(:withdraw)
        :ignore => {}
        :deliver => trial.deliver()
      }

      trial.compare()
    }

    trial.step(0, 2)
    trial.decide(:agree)
    trial.deliver()
    pass(100h)
    expect trial.delivered_at is not none
    trial.compare()
  })
}

// ## Dates on which work stops

fn Trial.post_by(edit self, days_ahead: Int) {
  title: Text = "Request {@model.requests.size + 1}"
  date = @model.today(Clock.now()).plus_days(days_ahead) else panic("the tests stay in 2027")
  if not @model.may_stop_on(date, Clock.now()) {
    expect ask_by(@sam, @id, date, title: title) fails e and e.kind is :invalid
    return
  }

  ask_by(@sam, @id, date, title: title)
  steps: List<(Action, Moment)> = [(:post, Clock.now())]
  @model.requests.push(History { is_blocking: false, steps, stops_at: @model.nine_on(date) })
}

// Unlike `pass`, this doesn't jump over any request's date, even one that's spent.
fn Trial.run_for(self, length: Duration) {
  end = (Clock.now() + length).round_up(1m)
  for stop in @model.requests.filter_map(it => it.stops_at).sorted() {
    if Clock.now() < stop <= end {
      pass_to(stop)
      wait(3s)
    }
  }

  move_clock(max(0s, end - Clock.now()))
}

fn Trial.compare_dates(self) {
  sent = @cleo.send(Server.threads.list(@id))
  expect sent.map(it => it.coming_stop) == @model.requests.map(it => it.coming_stop(Clock.now()))
  expect sent.map(it => it.entries.count(entry => entry.action == :stop_by_date))
    == @model.requests.map(it => Int(it.has_stopped_by_date(Clock.now())))
}

type DateEvent =
  | post(days_ahead: Few)
  | step(request: u8, action: u8)
  | day_off(days_ahead: Few)
  | crash

test "whatever dates are given, work stops just when the plain model says" (
  terms: Terms,
  events: [(Minutes, DateEvent); 12],
) with scenarios {
  set_time_limit(5m)
  play(() => {
    var trial = Trial(terms.model())
    pass(max(0s, march(terms.start).start_of_day() - 24h - Clock.now()))
    trial.sam = signed_in("sam")
    trial.cleo = signed_in("cleo")
    for days_ahead in 1..=4 { trial.post_by(days_ahead) }
    for (pause, event) in events {
      trial.run_for(1m * pause)
      match event {
        :post(days_ahead) => trial.post_by(days_ahead)
        :step(request, action) =>
          trial.step(Int(request) % max(1, trial.model.requests.size), Int(action) % 3)
        :day_off(days_ahead) => {
          trial.propose(1, [days_ahead])
          if trial.waiting() is not none { trial.decide(:agree) }
        }
        :crash => {
          kill()
          start([])
        }
      }

      trial.compare()
      trial.compare_dates()
    }

    trial.run_for(120h)
    trial.compare()
    trial.compare_dates()
  })
}
