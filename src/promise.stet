// What the studio promises, and the calendar that it's counted on.
import time { Date, DayNumber }
import tzdata
import zone { Zone }

const max_days_ahead = 366

// The limit is about four years, which keeps a slip of the finger from drawing an endless strip.
pub type DayCount = Int where 1 <= it <= 1_000, "Promise from 1 to 1,000 working days."

// `zone` is the name of a time zone, such as Europe/Berlin.
pub data Promise { start: Date, working_days: DayCount, zone: Text, days_off: List<Date> = [] }

// More working days, and new days off.
pub data Change { more_days: Size = 0, days_off: List<Date> = [] }

pub fn Promise.changed_by(self, change: Change) -> Promise {
  claim result.start == @start and result.zone == @zone
  claim result.working_days == @working_days + change.more_days
  claim result.days_off == @days_off + change.days_off

  Promise {
    ..self,
    working_days: DayCount.of(@working_days + change.more_days) else panic("it's never proposed"),
    days_off: @days_off + change.days_off,
  }
}

pub fn zone_of(promise: Promise) -> Zone {
  claim tzdata.load(promise.zone) is some(named) and identical(named, result)

  tzdata.load(promise.zone) else panic("a project is only started in a zone that exists")
}

pub fn Promise.date_at(self, at: Moment) -> Date { zone_of(self).to_local(at).date }

pub fn Promise.is_working_day(self, date: Date) -> Bool {
  claim result == (date.weekday() is not 6 | 7 and every day_off in @days_off { day_off != date })

  date.weekday() <= 5 and not @days_off.has(date)
}

// None if `date` is a working day that's still to come, and near enough to make plans for.
pub fn Promise.why_not_upcoming(self, date: Date, today: Date) -> Str? {
  claim (result is none) == @is_upcoming(date, today)

  if date <= today { return "has already begun in the project's time zone" }
  if time.days_between(today, date) > max_days_ahead { return "is more than 366 days ahead" }
  if date < @start { return "is before the project starts" }
  if not @is_working_day(date) { return "isn't one of the project's working days" }
  none
}

pub spec fn Promise.is_upcoming(self, date: Date, today: Date) -> Bool {
  1 <= date.day_number() - today.day_number() <= 366 and date >= @start and @is_working_day(date)
}

// The day that delivery is due, once it has moved by `delay` working days.
pub fn Promise.due_date(self, delay: Size) -> Date {
  claim @is_working_day(result)
  claim @working_days_before(result.day_number() + 1) == @working_days + delay

  var day = @start.day_number(), left = @working_days + delay
  loop {
    invariant left > 0 and @working_days_before(day) + left == @working_days + delay

    date = Date.from_day_number(day)
    if @is_working_day(date) { left -= 1 }
    if left == 0 { return date }
    day += 1
  }
}

// The working days by which `delay` moves delivery, in order.
pub fn Promise.days_added(self, delay: Size) -> List<Date> {
  claim result.size == delay and @are_days_added(result)

  var added = List<Date>(), day = @due_date(0).day_number() + 1
  while added.size < delay {
    invariant added.size <= delay and @are_days_added(added)
    invariant @working_days_before(day) == @working_days + added.size

    date = Date.from_day_number(day)
    if @is_working_day(date) { added.push(date) }
    day += 1
  }

  added
}

// Whether these are the first working days after all that were promised.
pub spec fn Promise.are_days_added(self, dates: [Date]) -> Bool {
  every index, date in dates {
    @is_working_day(date)
      and @working_days_before(date.day_number() + 1) == @working_days + index + 1
  }
}

// How many working days there are from the start up to the day with this number.
pub spec fn Promise.working_days_before(self, day: Int) -> Int {
  decreases max(0, day - @start.day_number())

  if day <= @start.day_number() { return 0 }
  previous = DayNumber.of(day - 1) else return 0
  @working_days_before(day - 1) + Int(@is_working_day(Date.from_day_number(previous)))
}

// With no fewer days off, it takes at least as long to work at least as many days.
pub proof fn Promise.is_due_no_sooner(self, changed: Promise, due: Date, new_due: Date) {
  require changed.start == @start and every day_off in @days_off { changed.days_off.has(day_off) }
  require @is_working_day(due)
  require 1
    <= @working_days_before(due.day_number() + 1)
    <= changed.working_days_before(new_due.day_number() + 1)
  claim due <= new_due

  @fewer_working_days(changed, new_due.day_number() + 1)
  if new_due < due { @counts_up(new_due.day_number() + 1, due.day_number()) }
}

proof fn Promise.counts_up(self, first: Int, last: DayNumber) {
  require @start.day_number() <= first <= last
  claim @working_days_before(first) <= @working_days_before(last)
  decreases last - first

  if first < last { @counts_up(first, last - 1) }
}

proof fn Promise.fewer_working_days(self, changed: Promise, day: Int) {
  require changed.start == @start and every day_off in @days_off { changed.days_off.has(day_off) }
  claim changed.working_days_before(day) <= @working_days_before(day)
  decreases max(0, day - @start.day_number())

  if day > @start.day_number() { @fewer_working_days(changed, day - 1) }
}
