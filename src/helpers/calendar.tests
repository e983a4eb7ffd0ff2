// Dates and times in March 2027, and letting a scene's time pass.
import time { Date }
import server/scenarios { move_clock, wait }

// March 1, 2027 is a Monday, and the day on which each scene starts.
pub fn march(day: Int) -> Date { Date.of(2027, 3, day) else panic("March has no such day") }

// A time in March, in UTC.
pub fn at(date: Int, hour: Int, minute: Int = 0) -> Moment {
  march(date).start_of_day() + 1h * hour + 1m * minute
}

// Moves the clock to just before `moment`, and lets the rest of the time pass.
pub fn pass_to(moment: Moment) {
  move_clock(max(0s, moment - 1m - Clock.now()))
  wait(moment - Clock.now())
}

pub fn pass_nine(date: Int) {
  pass_to(at(date, 9))
  wait(5s)
}
