// The two-sided clock for one working day: how long each side held things up, and whether that
// makes the day theirs.
import ../share/turns { Side }

pub const opening_hour = 9
pub const minutes_in_day = 8 * 60

// A minute's number, counted from 1970.
pub type Minute = Int

pub fn minute_of(at: Moment) -> Minute {
  claim result * 60 <= at.seconds() < (result + 1) * 60

  at.seconds().floor_div(60)
}

pub fn start_of(minute: Minute) -> Moment { Moment.from_seconds(minute * 60) }

// A time for which `side` held things up. It doesn't include the minute `until`.
pub data Wait { side: Side, from: Minute, until: Minute }

fn is_held(waits: [Wait], side: Side, minute: Minute) -> Bool {
  waits.any(wait => wait.side == side and wait.from <= minute < wait.until)
}

// For how long `side` held things up in the working day that begins at `opens`. A minute counts
// once, however many waits cover it.
pub fn minutes_held(waits: [Wait], side: Side, opens: Minute) -> Int {
  claim result == counted_one_by_one(waits, side, opens, minutes_in_day)

  closes = opens + minutes_in_day
  that_day = waits.filter(wait => wait.side == side and wait.from < closes and opens < wait.until)

  // On most days nothing changes hands, and there's no need to count.
  if that_day.is_empty() { return 0 }
  if that_day.any(wait => wait.from <= opens and closes <= wait.until) { return minutes_in_day }

  var held = 0
  for offset in 0..minutes_in_day {
    if is_held(that_day, side, opens + offset) { held += 1 }
  }

  held
}

pub fn is_most_of_day(minutes: Int) -> Bool { minutes > minutes_in_day / 2 }

// The minute that would make the day `side`'s, or none if these waits don't add up to that.
pub fn tipping_minute(waits: [Wait], side: Side, opens: Minute) -> Minute? {
  var held = 0
  for minute in opens..opens + minutes_in_day {
    if is_held(waits, side, minute) { held += 1 }
    if is_most_of_day(held) { return minute }
  }

  none
}

// ## Proofs

pub spec fn is_covered(waits: [Wait], side: Side, minute: Int) -> Bool {
  any wait in waits {
    wait.side == side and wait.from <= minute and minute < wait.until
  }
}

// How many of the `length` minutes from `first` on are covered by a wait for `side`.
pub spec fn counted_one_by_one(waits: [Wait], side: Side, first: Int, length: Size) -> Int {
  claim 0 <= result <= length
  claim if every minute in first..first + length { not is_covered(waits, side, minute) } {
    result == 0
  }

  claim if every minute in first..first + length { is_covered(waits, side, minute) } {
    result == length
  }

  if length == 0 { return 0 }
  counted_one_by_one(waits, side, first, length - 1)
    + Int(is_covered(waits, side, first + length - 1))
}

// A wait adds nothing to a side's day if it's the other side's, if it begins after that day has
// closed, or if another of their requests was already holding things up for all of it.
pub proof fn adds_nothing(
  waits: [Wait],
  with_extra: [Wait],
  extra: Wait,
  side: Side,
  opens: Minute,
) {
  require opens < 1 << 60
  require with_extra == waits + [extra]
  require extra.side != side
    or extra.from >= opens + minutes_in_day
    or every minute in extra.from..extra.until { is_covered(waits, side, minute) }
  claim minutes_held(with_extra, side, opens) == minutes_held(waits, side, opens)
}
