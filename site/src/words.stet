// How the screens write dates and counts.
import locale
import time { Date }
import ../../src/promise { Change }

// As in "Fri, Mar 12".
pub fn short_date(date: Date) -> Text {
  "{locale.date(date, :short_weekday)}, {locale.date(date, :month_and_day)}"
}

// As in "Fri, Mar 12, 1:00 PM", in the reader's time zone.
pub fn short_moment(at: Moment) -> Text {
  weekday = locale.moment_date(at, :short_weekday)
  "{weekday}, {locale.moment_date(at, :month_and_day)}, {locale.moment_time(at)}"
}

// As in "Fri, Mar 12, 2027".
pub fn full_date(date: Date) -> Text { "{locale.date(date, :short_weekday)}, {locale.date(date)}" }

// As in "Fri, Mar 12, 2027, 1:00 PM", in the reader's time zone.
pub fn full_moment(at: Moment) -> Text {
  "{locale.moment_date(at, :short_weekday)}, {locale.moment_date(at)}, {locale.moment_time(at)}"
}

// As in "3 more working days and 1 day off".
pub fn change_summary(change: Change) -> Text {
  more = change.more_days.with_noun("more working day", "more working days")
  off = change.days_off.size.with_noun("day off", "days off")
  if change.days_off.is_empty() {
    more
  } else if change.more_days == 0 {
    off
  } else {
    "{more} and {off}"
  }
}

pub fn days(count: Int) -> Text { count.with_noun("day", "days") }
pub fn working_days(count: Int) -> Text { count.with_noun("working day", "working days") }

pub fn zone_label(zone: Str) -> Text { zone.replace("_", " ") }
