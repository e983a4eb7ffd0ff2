// A project's strip of days, and the delivery date that follows from it. None of this is saved:
// it's worked out from the promise and the requests' histories.
import time { Date, TimeOfDay }
import tzdata
import zone { LocalTime, Zone }
import ../share/turns { Side }
import ./clock { Minute, Wait, is_most_of_day, minute_of, minutes_held }
import ./promise { Promise }
import ./request { Request }

// `client`, `studio` and `both` say who held the day up. Today is `unsettled` while a clock is
// running, until one side has had more than half of it.
pub type DayKind = worked | client | studio | both | unsettled | off | ahead

// A request that was with `side` for some of a day.
pub data Cause { number: Int, title: Text, side: Side }

pub data Day {
  key date: Date,
  kind: DayKind,
  client_minutes: Int = 0,
  studio_minutes: Int = 0,
  causes: List<Cause> = [],
}

// Delivery moves to `due` unless the client has answered by `deadline`.
pub data Slip { deadline: Moment, due: Date }

pub data Timeline {
  days: List<Day>,  // Every weekday from the start to `due` or `today`, whichever is later.
  today: Date,
  promised: Date,
  due: Date,
  client_days: Int,
  studio_days: Int,
  days_used: Int,  // Of those that were promised, counting today. It's more if the studio is late.
  next_slip: Slip?,
}

// How things stand at `now`. The requests are by number.
pub fn reckon(promise: Promise, requests: Map<Int, Request>, now: Moment) -> Timeline {
  // Each clock shows just the days that the strip gives to its side.
  claim result.client_days == result.days.count(is_clients)
  claim result.studio_days == result.days.count(is_studios)

  // The studio gets the days that it promised, and exactly one more for each of the client's.
  claim promise.is_working_day(result.due)
  claim promise.working_days_before(result.due.day_number() + 1)
    == promise.working_days + result.client_days

  zone = zone_of(promise)
  today = zone.to_local(now).date
  waits = requests.values().flat_map(request => request.waits(minute_of(now)))
  is_running = requests.any((_, request) => request.standing().held_up_by() is not none)
  so_far = weekdays(promise.start, today).map(date => {
    if not promise.is_working_day(date) { return Day { date, kind: :off } }
    opens = opening(zone, date)
    var day = judge(date, opens, waits)
    day.causes = causes(requests, opens, minute_of(now))
    has_closed = minute_of(now) >= opens + clock.minutes_in_day
    if day.kind == :worked and is_running and not has_closed { day.kind = :unsettled }
    day
  })

  client_days = so_far.count(is_clients)
  due = promise.due_date(client_days)
  Timeline {
    days: so_far + days_ahead(promise, today, due),
    today,
    promised: promise.due_date(0),
    due,
    client_days,
    studio_days: so_far.count(is_studios),
    days_used: so_far.count(day => day.kind is :worked | :studio | :unsettled),
    next_slip: deadline(promise, zone, requests, now)
      .map(at => Slip { deadline: at, due: promise.due_date(client_days + 1) }),
  }
}

fn is_clients(day: Day) -> Bool { day.kind is :client | :both }
fn is_studios(day: Day) -> Bool { day.kind is :studio | :both }

fn judge(date: Date, opens: Minute, waits: [Wait]) -> Day {
  claim is_clients(result) == (minutes_held(waits, :client, opens) > 4 * 60)
  claim is_studios(result) == (minutes_held(waits, :studio, opens) > 4 * 60)

  client_minutes = minutes_held(waits, :client, opens)
  studio_minutes = minutes_held(waits, :studio, opens)
  kind = kind_of(is_most_of_day(client_minutes), is_most_of_day(studio_minutes))
  Day { date, kind, client_minutes, studio_minutes }
}

table kind_of(client_held_it: Bool, studio_held_it: Bool) -> DayKind {
  false | false => :worked
  true  | false => :client
  false | true  => :studio
  true  | true  => :both
}

fn causes(requests: Map<Int, Request>, opens: Minute, now: Minute) -> List<Cause> {
  var found = List<Cause>()
  for number, request in requests {
    if not request.was_open_during(opens, opens + clock.minutes_in_day) { continue }
    for side in Side.all {
      if minutes_held(request.waits(now), side, opens) > 0 {
        found.push(Cause { number, title: request.title, side })
      }
    }
  }

  found
}

fn days_ahead(promise: Promise, today: Date, due: Date) -> List<Day> {
  weekdays(promise.start, due)
    .filter(date => date > today)
    .map(date => Day { date, kind: if promise.is_working_day(date) { :ahead } else { :off } })
}

// The last minute in which the client can answer without losing another day, if work has stopped.
fn deadline(promise: Promise, zone: Zone, requests: Map<Int, Request>, now: Moment) -> Moment? {
  if not requests.any((_, request) => request.standing().held_up_by() == :client) { return none }

  if_ignored = requests.values().flat_map(request => request.waits(Int.max_value()))
  var date = max(promise.start, zone.to_local(now).date)
  loop {
    if promise.is_working_day(date)
        and clock.tipping_minute(if_ignored, :client, opening(zone, date)) is some(minute)
        and minute >= minute_of(now) {
      return clock.start_of(minute)
    }

    date = try date.plus_days(1)
  }
}

fn weekdays(first: Date, last: Date) -> List<Date> {
  first.through(last).filter(date => date.weekday() <= 5)
}

fn zone_of(promise: Promise) -> Zone {
  tzdata.load(promise.zone) else panic("a project is only started in a zone that exists")
}

fn opening(zone: Zone, date: Date) -> Minute {
  morning = TimeOfDay { hour: clock.opening_hour, minute: 0, second: 0, ms: 0 }
  match zone.to_moment(LocalTime { date, time: morning }) {
    :unique(at) | :ambiguous(at, _) | :skipped(_, at) => minute_of(at)
  }
}
