// A slow, plain version of the rules in NOTES.md, which looks at each minute in turn. It calls none
// of the code that it checks, and has its own time zones. Keep it that way.
import time { Date }
import ../share/turns { Action, Side }
import ./timeline { Cause, Day, DayKind, Slip, Timeline }

pub table Place | zone: Str {
  utc           | "UTC"
  new_york      | "America/New_York"
  kathmandu     | "Asia/Kathmandu"
  kiritimati    | "Pacific/Kiritimati"
  pago_pago     | "Pacific/Pago_Pago"
}

// This is right from January to October of 2027.
fn Place.offset(self, at: Moment) -> Duration {
  match self {
    :utc => 0h
    :new_york => if at < (time.parse("2027-03-14T07:00:00Z") else panic("it's a time")) {
      -5h
    } else {
      -4h
    }
    :kathmandu => 5h + 45m
    :kiritimati => 14h
    :pago_pago => -11h
  }
}

// The first step is :post. The steps are only those that people took, and not the date's.
pub data History { is_blocking: Bool, steps: List<(Action, Moment)>, stops_at: Moment? = none }

fn History.is_spent_before(self, at: Moment) -> Bool {
  @steps.any(((action, taken)) => action is :answer | :stop_work | :withdraw and taken < at)
}

pub fn History.coming_stop(self, now: Moment) -> Moment? {
  stop = try @stops_at
  if stop <= now or @is_spent_before(stop) { none } else { stop }
}

pub fn History.has_stopped_by_date(self, at: Moment) -> Bool {
  @stops_at is some(stop) and stop <= at and not @is_spent_before(stop)
}

// Whose turn it is after the steps up to `at`, and whether work has stopped.
fn History.state(self, at: Moment) -> (Side?, Bool) {
  var turn: Side? = none
  var has_stopped = @is_blocking or @has_stopped_by_date(at)
  for (action, taken) in @steps {
    if taken > at { break }
    match action {
      :post | :reopen => turn = :client
      :answer => turn = :studio
      :accept | :withdraw => turn = none
      :stop_work => has_stopped = true
      :resume_work => has_stopped = false
      :stop_by_date | :miss_date => panic("nobody takes those")
    }
  }

  (turn, has_stopped)
}

pub fn History.choices(self, now: Moment) -> List<Action> {
  match @state(now) {
    (some(:client), true) => [:answer, :resume_work, :withdraw]
    (some(:client), false) => [:stop_work, :answer, :withdraw]
    (some(:studio), _) => [:reopen, :answer, :accept]
    (none, _) => []
  }
}

// A step counts from the start of the minute that it's taken in.
fn History.is_with(self, side: Side, minute: Moment) -> Bool {
  (turn, has_stopped) = @state(minute + 59_999ms)
  turn == side and (side == :studio or has_stopped)
}

pub data Model {
  place: Place,
  start: Date,
  working_days: Int,
  days_off: List<Date>,
  requests: List<History> = [],

  // What's been agreed since.
  more_days: Int = 0,
  new_days_off: List<Date> = [],
}

fn next(date: Date) -> Date { date.plus_days(1) else panic("the tests stay in 2027") }

pub fn Model.works_on(self, date: Date) -> Bool {
  date >= @start and date.weekday() < 6 and not @days_off.has(date) and not @new_days_off.has(date)
}

fn Model.working_day(self, number: Int) -> Date {
  var date = @start, seen = 0
  loop {
    if @works_on(date) { seen += 1 }
    if seen == number { return date }
    date = next(date)
  }
}

pub fn Model.nine_on(self, date: Date) -> Moment {
  date.start_of_day() + 9h - @place.offset(date.start_of_day() + 12h)
}

pub fn Model.may_stop_on(self, date: Date, now: Moment) -> Bool {
  @works_on(date) and 1 <= date.day_number() - @today(now).day_number() <= 366
}

fn Model.minutes_of(self, date: Date) -> List<Moment> {
  nine = @nine_on(date)
  List.filled_by(480, i => nine + 1m * i)
}

fn Model.held(self, side: Side, minutes: [Moment]) -> List<Moment> {
  minutes.filter(minute => @requests.any(it => it.is_with(side, minute)))
}

fn Model.past_day(self, date: Date, now: Moment) -> Day {
  passed = @minutes_of(date).filter(minute => minute + 1m <= now)
  (client_minutes, studio_minutes) = (@held(:client, passed).size, @held(:studio, passed).size)
  var causes = List<Cause>()
  for index, request in @requests {
    for side in [Side.client, :studio] {
      if passed.any(minute => request.is_with(side, minute)) {
        causes.push(Cause { number: index + 1, title: "Request {index + 1}", side })
      }
    }
  }

  is_running = @requests.any(it => it.is_with(:client, now) or it.is_with(:studio, now))
  kind: DayKind = match (client_minutes > 240, studio_minutes > 240) {
    (true, true) => :both
    (true, false) => :client
    (false, true) => :studio
    (false, false) => if is_running and passed.size < 480 { :unsettled } else { :worked }
  }

  Day { date, kind, client_minutes, studio_minutes, causes }
}

// The next minute that would be the client's 241st of a day, if nobody did anything.
fn Model.deadline(self, today: Date, now: Moment) -> Moment? {
  if @held(:client, [now]).is_empty() { return none }
  var date = today
  loop {
    if @works_on(date)
        and @held(:client, @minutes_of(date)).get(240) is some(minute)
        and minute + 1m > now {
      return minute
    }

    date = next(date)
  }
}

pub fn Model.today(self, now: Moment) -> Date { time.date(now + @place.offset(now)) }

// No step may be later than `now`.
pub fn Model.timeline(self, now: Moment) -> Timeline {
  (today, allowed) = (@today(now), @working_days + @more_days)
  var days = List<Day>(), date = @start, client_days = 0, studio_days = 0, days_used = 0
  while date <= today or date <= @working_day(allowed + client_days) {
    if not @works_on(date) {
      if date.weekday() < 6 { days.push(Day { date, kind: :off }) }
    } else if date > today {
      days.push(Day { date, kind: :ahead })
    } else {
      day = @past_day(date, now)
      if day.client_minutes > 240 { client_days += 1 } else { days_used += 1 }
      if day.studio_minutes > 240 { studio_days += 1 }
      days.push(day)
    }

    date = next(date)
  }

  promised = Model { ..self, new_days_off: [] }.working_day(@working_days)
  due = @working_day(allowed + client_days)
  var added_for_client = List<Date>(), added_by_agreement = List<Date>()
  for day in days.filter(it => it.date <= due).reversed() {
    if day.kind != :off and added_for_client.size < client_days {
      added_for_client.insert(0, day.date)
    } else if day.date > promised and not @days_off.has(day.date) {
      added_by_agreement.insert(0, day.date)
    }
  }

  Timeline {
    days,
    today,
    promised,
    due,
    added_for_client,
    added_by_agreement,
    client_days,
    studio_days,
    days_used,
    next_slip: @deadline(today, now)
      .map(deadline => Slip { deadline, due: @working_day(allowed + client_days + 1) }),
  }
}

// ## Proposals

pub data Offer { more_days: Int, days_off: List<Date> }

pub fn Model.allows(self, offer: Offer, now: Moment) -> Bool {
  (offer.more_days > 0 or not offer.days_off.is_empty())
    and offer.more_days >= 0
    and @working_days + @more_days + offer.more_days <= 1_000
    and offer.days_off.size <= 30
    and Set.of(offer.days_off).size == offer.days_off.size
    and offer.days_off.all(date => {
      @works_on(date) and 1 <= date.day_number() - @today(now).day_number() <= 366
    })
}

pub fn Model.has_lapsed(self, offer: Offer, now: Moment) -> Bool {
  offer.days_off.any(date => now + @place.offset(now) >= date.start_of_day())
}

pub fn Model.agreeing_to(self, offer: Offer) -> Model {
  Model {
    ..self,
    more_days: @more_days + offer.more_days,
    new_days_off: @new_days_off + offer.days_off,
  }
}

// ## Generated promises

type MarchDay = Int where 1 <= it <= 19
type Length = Int where 1 <= it <= 12

pub data Terms { place: Place, start: MarchDay, working_days: Length, days_off: [MarchDay; 3] }

// Each day off is counted from the day before the start, so that most of them matter.
pub fn Terms.model(self) -> Model {
  start = Date.of(2027, 3, @start) else panic("March has that day")
  days_off = @days_off.filter_map(later => start.plus_days(later - 2))
  Model { place: @place, start, working_days: @working_days, days_off }
}
