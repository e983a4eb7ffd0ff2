// A project's strip of days, and the delivery date that follows from it. None of this is saved:
// it's worked out from the promise, the changes that were agreed and the requests' histories.
import time { Date, TimeOfDay }
import zone { LocalTime, Zone }
import ../share/turns { Side, Standing }
import ./clock { Minute, Wait, is_covered, is_most_of_day, minute_of, minutes_held }
import ./promise { Change, Promise, zone_of }
import ./request { Request }

// `client`, `studio` and `both` say who held the day up. Today is `unsettled` while a clock is
// running, until one side has had more than half of it.
pub type DayKind = worked | client | studio | both | unsettled | off | ahead

// A request that was with `side` for some of a day.
pub data Cause { number: Int, title: Text, side: Side }

pub data Day {
  key date: Date,
  kind: DayKind,
  client_minutes: Int = 0,
  studio_minutes: Int = 0,
  causes: List<Cause> = [],
}

// Delivery moves to `due` unless the client has answered by `deadline`.
pub data Slip { deadline: Moment, due: Date }

pub data Timeline {
  days: List<Day>,  // Every weekday from the start to `due` or `today`, whichever is later.
  today: Date,
  promised: Date,  // By the original promise.
  due: Date,
  added_for_client: List<Date>,
  added_by_agreement: List<Date>,
  client_days: Int,
  studio_days: Int,
  days_used: Int,  // Of those promised or agreed, counting today. It's more if the studio is late.
  next_slip: Slip?,
}

// How things stand at `now`. The requests are by number.
pub fn reckon(
  original: Promise,
  current: Promise,
  requests: Map<Int, Request>,
  now: Moment,
) -> Timeline {
  // The strip has each weekday once, in order, from the start until it's due or until today.
  spec last = max(result.today.day_number(), result.due.day_number())
  claim result.today == zone_of(current).to_local(now).date
  claim has_each_weekday(result.days, current.start.day_number(), last)

  // Each day on it goes to whoever the requests' histories say held it up.
  claim every day in result.days {
    if not current.is_working_day(day.date) {
      day == Day { date: day.date, kind: :off }
    } else if day.date.day_number() > result.today.day_number() {
      day == Day { date: day.date, kind: :ahead }
    } else {
      is_judged_fairly(day, requests, opening(zone_of(current), day.date), minute_of(now))
    }
  }

  // Each clock shows just the days that the strip gives to its side.
  claim result.client_days == result.days.count(day => day.client_minutes > 240)
  claim result.studio_days == result.days.count(day => day.studio_minutes > 240)

  // The studio gets the days that it promised, and exactly one more for each of the client's.
  claim current.is_working_day(result.due)
  claim current.working_days_before(result.due.day_number() + 1)
    == current.working_days + result.client_days

  // No change moves the date that was first promised.
  claim original.is_working_day(result.promised)
  claim original.working_days_before(result.promised.day_number() + 1) == original.working_days

  // As many days are added for the client as they have: the last working days up to the due date.
  claim result.added_for_client.size == result.client_days
  claim current.are_days_added(result.added_for_client)

  // The rest since the promised date are added by agreement, unless they were off from the start.
  claim every date: Date {
    result.added_by_agreement.has(date)
      == (result.promised < date <= result.due
        and original.is_working_day(date)
        and not result.added_for_client.has(date))
  }

  // Every working day so far that isn't the client's uses up one that was promised.
  claim result.days_used
    == result.days.count(day => day.kind is not :client | :both | :off | :ahead)

  // There's a warning only while work has stopped, and it's of one more working day.
  claim if result.next_slip is some(slip) {
    (any _, request in requests {
      request.standing() == Standing { stage: :asked, is_blocking: true }
    })
      and current.is_working_day(slip.due)
      and current.working_days_before(slip.due.day_number() + 1)
        == current.working_days + result.client_days + 1
  }

  // This is for `agreeing_does_no_harm`.
  claim days_so_far(current, zone_of(current), requests, result.today, minute_of(now)) returns _
    and is_made_of(
      result,
      days_so_far(current, zone_of(current), requests, result.today, minute_of(now)),
    )

  zone = zone_of(current)
  today = zone.to_local(now).date
  so_far = days_so_far(current, zone, requests, today, minute_of(now))
  client_days = so_far.count(is_clients)
  due = current.due_date(client_days)
  ahead = days_ahead(current, today, due)
  (promised, added_for_client) = (original.due_date(0), current.days_added(client_days))
  proof strips_join(so_far, ahead, current.start.day_number(), today.day_number(), due.day_number())

  // The totals count days by their kind, and the claims count them by their minutes.
  proof count_same(so_far + ahead, is_clients, day => day.client_minutes > 240)
  proof count_same(so_far + ahead, is_studios, day => day.studio_minutes > 240)
  proof count_same(so_far + ahead, is_used, day => day.kind is not :client | :both | :off | :ahead)
  Timeline {
    days: so_far + ahead,
    today,
    promised,
    due,
    added_for_client,
    added_by_agreement: other_days_added(original, promised, due, added_for_client),
    client_days,
    studio_days: so_far.count(is_studios),
    days_used: so_far.count(is_used),
    next_slip: deadline(current, zone, requests, now)
      .map(at => Slip { deadline: at, due: current.due_date(client_days + 1) }),
  }
}

fn is_clients(day: Day) -> Bool { day.kind is :client | :both }
fn is_studios(day: Day) -> Bool { day.kind is :studio | :both }
fn is_used(day: Day) -> Bool { day.kind is :worked | :studio | :unsettled }

fn days_so_far(
  current: Promise,
  zone: Zone,
  requests: Map<Int, Request>,
  today: Date,
  now: Minute,
) -> List<Day> {
  claim has_each_weekday(result, current.start.day_number(), today.day_number())
  claim every day in result {
    if current.is_working_day(day.date) {
      is_judged_fairly(day, requests, opening(zone, day.date), now)
    } else {
      day == Day { date: day.date, kind: :off }
    }
  }

  waits = all_waits(requests, now)
  is_running = requests.any((_, request) => request.standing().held_up_by() is not none)
  weekdays(current.start, today).map(date => {
    if not current.is_working_day(date) { return Day { date, kind: :off } }
    working_day(date, opening(zone, date), requests, waits, is_running, now)
  })
}

fn all_waits(requests: Map<Int, Request>, until: Minute) -> List<Wait> {
  claim are_waits_of(result, requests, until)

  var waits = List<Wait>()
  for _, request in requests {
    invariant every side: Side {
      every minute: Minute {
        is_covered(waits, side, minute)
          == (minute < until and any number, done in requests {
            not _rest.has(number) and done.holds_up(side, minute)
          })
      }
    }

    waits.append(request.waits(until))
  }

  waits
}

fn working_day(
  date: Date,
  opens: Minute,
  requests: Map<Int, Request>,
  waits: [Wait],
  is_running: Bool,
  now: Minute,
) -> Day {
  proved require are_waits_of(waits, requests, now)
  claim result.date == date and is_judged_fairly(result, requests, opens, now)

  has_closed = now >= opens + clock.minutes_in_day
  proof counts_agree(waits, requests, :client, opens, 480, now)
  proof counts_agree(waits, requests, :studio, opens, 480, now)
  var day = judge(date, opens, waits)
  day.causes = causes(requests, opens, now)
  if day.kind == :worked and is_running and not has_closed { day.kind = :unsettled }
  day
}

fn judge(date: Date, opens: Minute, waits: [Wait]) -> Day {
  claim is_clients(result) == (minutes_held(waits, :client, opens) > 4 * 60)
  claim is_studios(result) == (minutes_held(waits, :studio, opens) > 4 * 60)

  client_minutes = minutes_held(waits, :client, opens)
  studio_minutes = minutes_held(waits, :studio, opens)
  kind = kind_of(is_most_of_day(client_minutes), is_most_of_day(studio_minutes))
  Day { date, kind, client_minutes, studio_minutes }
}

table kind_of(client_held_it: Bool, studio_held_it: Bool) -> DayKind {
  false | false => :worked
  true  | false => :client
  false | true  => :studio
  true  | true  => :both
}

fn causes(requests: Map<Int, Request>, opens: Minute, now: Minute) -> List<Cause> {
  var found = List<Cause>()
  for number, request in requests {
    if not request.was_open_during(opens, opens + clock.minutes_in_day) { continue }
    for side in Side.all {
      if minutes_held(request.waits(now), side, opens) > 0 {
        found.push(Cause { number, title: request.title, side })
      }
    }
  }

  found
}

fn days_ahead(current: Promise, today: Date, due: Date) -> List<Day> {
  claim has_each_weekday(
    result,
    max(current.start.day_number(), today.day_number() + 1),
    due.day_number(),
  )
  claim every day in result {
    day
      == Day { date: day.date, kind: if current.is_working_day(day.date) { :ahead } else { :off } }
  }

  tomorrow = today.plus_days(1) else return []
  weekdays(max(current.start, tomorrow), due)
    .map(date => Day { date, kind: if current.is_working_day(date) { :ahead } else { :off } })
}

fn other_days_added(
  original: Promise,
  promised: Date,
  due: Date,
  for_client: [Date],
) -> List<Date> {
  claim every date: Date {
    result.has(date)
      == (promised < date <= due and original.is_working_day(date) and not for_client.has(date))
  }

  promised.through(due)
    .filter(date => date > promised and original.is_working_day(date) and not for_client.has(date))
}

// The last minute in which the client can answer without losing another day, if work has stopped.
fn deadline(current: Promise, zone: Zone, requests: Map<Int, Request>, now: Moment) -> Moment? {
  claim if result is not none {
    any _, request in requests { request.standing().held_up_by() == :client }
  }

  if not requests.any((_, request) => request.standing().held_up_by() == :client) { return none }

  if_ignored = all_waits(requests, Int.max_value())
  var date = max(current.start, zone.to_local(now).date)
  loop {
    if current.is_working_day(date)
        and clock.tipping_minute(if_ignored, :client, opening(zone, date)) is some(minute)
        and minute >= minute_of(now) {
      return clock.start_of(minute)
    }

    date = try date.plus_days(1)
  }
}

fn weekdays(first: Date, last: Date) -> List<Date> {
  claim every date: Date {
    result.has(date) == is_weekday_in(date, first.day_number(), last.day_number())
  }

  claim every j in 0..result.size {
    every i in 0..j { result[i].day_number() < result[j].day_number() }
  }

  first.through(last).filter(date => date.weekday() <= 5)
}

pub fn opening(zone: Zone, date: Date) -> Minute {
  spec nine = LocalTime { date, time: TimeOfDay { hour: 9, minute: 0, second: 0, ms: 0 } }
  claim if 0 < date.year < 9999 and any at: Moment { zone.shows(at, nine) } {
    any at: Moment { zone.shows(at, nine) and result == minute_of(at) }
  }

  morning = TimeOfDay { hour: clock.opening_hour, minute: 0, second: 0, ms: 0 }
  match zone.to_moment(LocalTime { date, time: morning }) {
    :unique(at) | :ambiguous(at, _) | :skipped(_, at) => minute_of(at)
  }
}

// ## What the claims mean

// Whether these are just the weekdays between two day numbers, in order.
spec fn has_each_weekday(days: [Day], first: Int, last: Int) -> Bool {
  (every day in days { is_weekday_in(day.date, first, last) })
    and (every date: Date {
      if is_weekday_in(date, first, last) {
        any day in days { day.date == date }
      }
    })
    and every j in 0..days.size {
      every i in 0..j { days[i].date.day_number() < days[j].date.day_number() }
    }
}

spec fn is_weekday_in(date: Date, first: Int, last: Int) -> Bool {
  first <= date.day_number() <= last and date.weekday() <= 5
}

// A side has a working day just when it held things up for over four hours of it.
spec fn is_judged_fairly(day: Day, requests: Map<Int, Request>, opens: Int, now: Int) -> Bool {
  day.client_minutes == minutes_lost(requests, :client, opens, 480, now)
    and day.studio_minutes == minutes_lost(requests, :studio, opens, 480, now)
    and match (day.client_minutes > 240, day.studio_minutes > 240) {
      (true, true) => day.kind == :both
      (true, false) => day.kind == :client
      (false, true) => day.kind == :studio
      (false, false) => day.kind is :worked | :unsettled
    }
}

// A minute that has passed counts once, however many requests held it up.
spec fn minutes_lost(
  requests: Map<Int, Request>,
  side: Side,
  first: Int,
  length: Int,
  now: Int,
) -> Int {
  range_list(first, first + length)
    .count(minute => minute < now and is_held_up(requests, side, minute))
}

spec fn is_held_up(requests: Map<Int, Request>, side: Side, minute: Int) -> Bool {
  any _, request in requests { request.holds_up(side, minute) }
}

// ## Proofs

spec fn is_made_of(timeline: Timeline, so_far: [Day]) -> Bool {
  (every day in so_far { timeline.days.has(day) })
    and (every day in timeline.days { day.date > timeline.today or so_far.has(day) })
    and timeline.client_days == so_far.count(is_clients)
    and timeline.studio_days == so_far.count(is_studios)
    and timeline.days_used == so_far.count(is_used)
}

// A proposal can only be agreed before its days off, and then it changes no day so far, and never
// brings delivery earlier. Nothing calls this code.
pub fn agreeing_does_no_harm(
  original: Promise,
  current: Promise,
  terms: Change,
  requests: Map<Int, Request>,
  now: Moment,
) -> ProofOnly<Bool> {
  proved require every day_off in terms.days_off { current.date_at(now) < day_off }
  claim result

  changed = current.changed_by(terms)
  (was, will_be) =
    (reckon(original, current, requests, now), reckon(original, changed, requests, now))
  (zone, same_zone) = (zone_of(current), zone_of(changed))
  prove identical(zone, same_zone) and was.today == will_be.today
  so_far = days_so_far(current, zone, requests, was.today, minute_of(now))
  so_far_after = days_so_far(changed, same_zone, requests, will_be.today, minute_of(now))
  proof has_same_days(current, changed, zone, requests, was.today, minute_of(now))
  prove so_far == so_far_after
  prove is_made_of(was, so_far)
  prove is_made_of(will_be, so_far_after)
  prove was.client_days == will_be.client_days
  proof current.is_due_no_sooner(changed, was.due, will_be.due)
  proof_only(
    was.days.all(day => day.date > was.today or will_be.days.has(day))
      and (was.client_days, was.studio_days, was.days_used)
        == (will_be.client_days, will_be.studio_days, will_be.days_used)
      and was.due <= will_be.due
  )
}

proof fn has_same_days(
  current: Promise,
  changed: Promise,
  zone: Zone,
  requests: Map<Int, Request>,
  today: Date,
  now: Minute,
) {
  require changed.start == current.start and every date: Date {
    if date <= today { current.is_working_day(date) == changed.is_working_day(date) }
  }

  require days_so_far(current, zone, requests, today, now) returns _
  require days_so_far(changed, zone, requests, today, now) returns _
  claim days_so_far(current, zone, requests, today, now)
    == days_so_far(changed, zone, requests, today, now)

  (a, b) = (
    days_so_far(current, zone, requests, today, now),
    days_so_far(changed, zone, requests, today, now),
  )
  prove a.size == b.size
  prove every i in 0..a.size { a[i].date == b[i].date and a[i].date <= today }
  prove every i in 0..a.size { a[i] == b[i] }
}

spec fn are_waits_of(waits: [Wait], requests: Map<Int, Request>, until: Int) -> Bool {
  every side: Side {
    every minute: Minute {
      is_covered(waits, side, minute) == (minute < until and is_held_up(requests, side, minute))
    }
  }
}

proof fn counts_agree(
  waits: [Wait],
  requests: Map<Int, Request>,
  side: Side,
  first: Minute,
  length: Size,
  now: Minute,
) {
  require are_waits_of(waits, requests, now)
  require Int.min_value() <= first and first + length <= Int.max_value()
  claim clock.counted_one_by_one(waits, side, first, length)
    == minutes_lost(requests, side, first, length, now)

  if length > 0 { counts_agree(waits, requests, side, first, length - 1, now) }
}

proof fn strips_join(so_far: [Day], ahead: [Day], start: Int, today: Int, due: Int) {
  require has_each_weekday(so_far, start, today)
  require has_each_weekday(ahead, max(start, today + 1), due)
  claim has_each_weekday(so_far + ahead, start, max(today, due))
}
