import ../share/turns { Action }
import ./helpers/calendar { at, march }
import ./helpers/histories { played }
import ./plain_model { History, Model, Terms }
import ./promise { Change }

fn ten_days(zone: Str = "UTC") -> Promise { Promise { start: march(1), working_days: 10, zone } }

fn reckoned(
  requests: [Request],
  now: Moment,
  promise: Promise = ten_days(),
  agreed: Change = Change {},
) -> Timeline {
  var numbered = Map<Int, Request>()
  for index, request in requests { numbered[index + 1] = request }
  reckon(promise, promise.changed_by(agreed), numbered, now)
}

table letter(kind: DayKind) -> Str {
  :worked    => "w"
  :client    => "C"
  :studio    => "S"
  :both      => "B"
  :unsettled => "?"
  :off       => "-"
  :ahead     => "."
}

fn Timeline.strip(self) -> Text { @days.map(day => Text(letter(day.kind))).join("") }

test "with no requests, delivery is as promised" {
  timeline = reckoned([], at(3, 12))
  expect timeline.strip() == "www......." and timeline.days_used == 3
  expect timeline.due == march(12) and timeline.promised == march(12) and timeline.next_slip is none
}

test "three blocking requests over the same days move delivery no more than one does" {
  three = [played(at(2, 9), true, []), played(at(2, 10), true, []), played(at(3, 9), true, [])]
  timeline = reckoned(three, at(3, 18))
  expect timeline.strip() == "wCC........." and timeline.due == march(16)
  expect timeline.days[1].causes.map(cause => cause.number) == [1, 2]
  expect reckoned(three[..1], at(3, 18)).due == march(16)
}

test "the days that an answer sat unread stay the studio's when the request is reopened" {
  request = played(at(1, 9), true, [(:answer, at(2, 10)), (:reopen, at(4, 16))])
  timeline = reckoned([request], at(8, 18))
  expect timeline.strip() == "CSSSCC......."
  expect (timeline.client_days, timeline.studio_days, timeline.due) == (3, 3, march(17))
}

test "a day on which each side owes the other counts on both clocks, and moves delivery once" {
  requests = [played(at(1, 9), true, []), played(at(1, 9), false, [(:answer, at(2, 8))])]
  timeline = reckoned(requests, at(2, 18))
  expect timeline.strip() == "CB.........."
  expect (timeline.client_days, timeline.studio_days, timeline.due) == (2, 1, march(16))
}

test "a request that's posted late on Friday and answered on Monday morning costs nothing" {
  request = played(at(5, 16), true, [(:answer, at(8, 11)), (:accept, at(8, 12))])
  expect reckoned([request], at(9, 18)).strip() == "wwwwwww..."
}

test "today isn't settled while a clock is running, until it tips or closes" {
  expect reckoned([played(at(2, 9), true, [])], at(2, 13)).strip() == "w?........"
  expect reckoned([played(at(2, 9), true, [])], at(2, 14)).strip() == "wC........."
  expect reckoned([played(at(2, 15), true, [])], at(2, 17)).strip() == "ww........"
}

test "days off and days before the start count against nobody" {
  promise = Promise { ..ten_days(), start: march(3), days_off: [march(4), march(10)] }
  early = [played(at(1, 9), true, [])]
  expect reckoned(early, at(5, 18), promise: promise).strip() == "C-C..-........"

  not_begun = reckoned(early, at(1, 18), promise: promise)
  expect not_begun.days_used == 0 and not_begun.next_slip?.deadline == at(3, 13)
}

test "working hours follow the project's time zone, across a change of its clocks" {
  // New York goes from five hours behind UTC to four on Sunday, March 14.
  promise = ten_days(zone: "America/New_York")
  request = [played(at(12, 2), true, [])]
  expect reckoned(request, at(12, 2), promise: promise).today == march(11)
  expect reckoned(request, at(12, 2), promise: promise).next_slip?.deadline == at(12, 18)
  expect reckoned(request, at(13, 2), promise: promise).next_slip?.deadline == at(15, 17)
}

test "an answer at the deadline keeps the date, and one a minute later doesn't" {
  slip = reckoned(
    [played(at(2, 10, minute: 30), true, [])],
    each(at(2, 11), at(2, 14, minute: 30)),
  ).next_slip else never
  expect slip == Slip { deadline: at(2, 14, minute: 30), due: march(15) }

  for (lateness, due) in [(0m, march(12)), (1m, march(15))] {
    request = played(at(2, 10, minute: 30), true, [(:answer, slip.deadline + lateness)])
    expect reckoned([request], at(3, 9)).due == due
  }
}

test "a late studio can't catch up by stopping work" {
  expect reckoned([], at(16, 18)).days_used == 12
  timeline = reckoned([played(at(16, 18), true, [])], at(31, 18))
  expect timeline.days_used == 12 and timeline.due == march(29)
}

test "agreed days count on from the due date, even if that has passed" {
  timeline = reckoned([], at(each(3, 16, 31), 9), agreed: Change { more_days: 3 })
  expect (timeline.promised, timeline.due) == (march(12), march(17))
  expect timeline.added_by_agreement == [15, 16, 17].map(march) and timeline.added_for_client == []
}

test "an agreed day off counts against nobody, and doesn't move the date that was promised" {
  agreed = Change { days_off: [march(5), march(4), march(31)] }
  timeline = reckoned([played(at(1, 9), true, [])], at(8, 17), agreed: agreed)
  expect timeline.strip() == "CCC--C.........."
  expect (timeline.promised, timeline.due) == (march(12), march(22))
  expect timeline.added_by_agreement == [15, 16].map(march)
  expect timeline.added_for_client == [17, 18, 19, 22].map(march)
}

// ## Generated histories

type QuarterHours = Int where 0 <= it <= 200
data Script { is_blocking: Bool, posted: QuarterHours, steps: [(Action, QuarterHours); 8] }

// Plays the script as far as `now`.
fn Script.request(self, now: Moment) -> Request? {
  posted_at = at(1, 0) + 15m * @posted
  var steps = List<(Action, Moment)>(), moment = posted_at
  for (action, pause) in @steps {
    moment += 15m * pause
    if moment <= now { steps.push((action, moment)) }
  }

  if posted_at <= now { played(posted_at, @is_blocking, steps) } else { none }
}

// The plain way to find whose day it was: look at every request in each quarter of an hour.
fn plain_letter(requests: [Request], day: Int) -> Str {
  var stopped = 0, unread = 0
  for quarter in 0..32 {
    moment = at(day, 9, minute: quarter * 15)
    standings = requests.filter_map(
      request => request.steps().last_where(step => step.at <= moment)?.standing
    )
    if standings.any(it => it.stage == :asked and it.is_blocking) { stopped += 1 }
    if standings.any(it => it.stage == :answered) { unread += 1 }
  }

  ["w", "C", "S", "B"][Int(stopped > 16) + 2 * Int(unread > 16)]
}

test "the strip and the date match a plain model" (scripts: [Script; 3]) {
  requests = scripts.filter_map(script => script.request(at(12, 18)))
  expected = [1, 2, 3, 4, 5, 8, 9, 10, 11, 12].map(day => Text(plain_letter(requests, day)))
  lost = expected.count(it => it is "C" | "B")

  timeline = reckoned(requests, at(12, 18))
  expect timeline.strip() == expected.join("") + ".".repeat(lost)
  expect timeline.due == march([12, 15, 16, 17, 18, 19, 22, 23, 24, 25, 26][lost])
}

test "nothing that happens after a day has closed changes it" (scripts: [Script; 3]) {
  [on_wednesday, later] = [at(3, 17), at(19, 12)].map(now => {
    reckoned(scripts.filter_map(script => script.request(now)), now)
  }) else never

  expect on_wednesday.days[..3] == later.days[..3]
}

// ## Generated projects, in any zone and to the second

type Pause = seconds(u8) | minutes(u8) | quarters(QuarterHours) | half_a_day

fn Pause.length(self) -> Duration {
  match self {
    :seconds(count) => 1s * Int(count)
    :minutes(count) => 1m * Int(count)
    :quarters(count) => 15m * count
    :half_a_day => 4h
  }
}

// `request` and `action` each pick one of those that are possible then.
data Happening { pause: Pause, request: u8, action: u8 }
data Story { terms: Terms, happenings: [Happening; 16], end: [Pause; 3] }

// Returns the project, and a time after its last step. The story begins the night before the start.
fn Story.told(self) -> (Model, Moment) {
  var model = @terms.model()
  var now = model.start.start_of_day() - 8h
  for Happening { pause, request, action } in @happenings {
    now += pause.length()
    if edit model.requests.get(Int(request) % 4) is some(history) {
      if history.choices(now).get([0, 0, 1, 0, 2][action % 5]) is some(chosen) {
        history.steps.push((chosen, now))
      }
    } else {
      model.requests.push(History { is_blocking: action % 3 != 1, steps: [(:post, now)] })
    }
  }

  for pause in @end { now += pause.length() }
  (model, now)
}

fn reckoned_as(model: Model, now: Moment) -> Timeline {
  var requests = List<Request>()
  for index, history in model.requests {
    steps = history.steps.filter(step => step.1 <= now)
    (_, posted_at) = steps.first() else break
    requests.push(Request {
      ..played(posted_at, history.is_blocking, steps[1..]),
      title: "Request {index + 1}",
    })
  }

  Model { start, working_days, days_off, .. } = model
  promise = Promise { start, working_days, zone: model.place.zone, days_off }
  agreed = Change { more_days: model.more_days, days_off: model.new_days_off }
  reckoned(requests, now, promise: promise, agreed: agreed)
}

test "the whole timeline matches the plain model" (story: Story) {
  set_time_limit(120s)
  (model, now) = story.told()
  expect reckoned_as(model, now) == model.timeline(now)
}

test "a warning comes true at its deadline, and not before" (story: Story) {
  (model, now) = story.told()
  current = reckoned_as(model, now)
  if current.next_slip is some(slip) {
    expect slip.deadline + 1m > now
    expect reckoned_as(model, slip.deadline + 59s).due == current.due
    expect reckoned_as(model, slip.deadline + 1m).due == slip.due
  } else {
    expect reckoned_as(model, now + 500h).due == current.due
  }
}

test "no step changes an earlier day, or brings delivery forward" (story: Story) {
  (model, now) = story.told()
  at_end = reckoned_as(model, now)
  for (_, taken) in model.requests.flat_map(history => history.steps) {
    earlier = reckoned_as(model, taken - 1s)
    past = earlier.days.filter(day => day.date < earlier.today)
    expect past == at_end.days[..past.size] and earlier.due <= at_end.due
  }
}

type Few = Int where 0 <= it <= 9

test "a change that's agreed today alters no day so far, and never brings delivery earlier" (
  story: Story,
  more_days: Few,
  days_after_tomorrow: [Few; 2],
) {
  set_time_limit(120s)
  (model, now) = story.told()
  new_days_off = days_after_tomorrow.filter_map(count => model.today(now).plus_days(count + 1))
  changed = Model { ..model, more_days, new_days_off }
  (before, after) = (reckoned_as(model, now), reckoned_as(changed, now))
  expect after == changed.timeline(now)
  expect after.days.count(day => day.kind != :off and after.added_for_client.has(day.date))
    == after.client_days

  so_far = before.days.filter(day => day.date <= before.today)
  expect so_far == after.days[..so_far.size] and before.due <= after.due
  expect (before.promised, before.days_used) == (after.promised, after.days_used)
}
