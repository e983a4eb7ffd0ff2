// How the screens write dates and counts.
import locale
import time { Date }

// As in "Fri, Mar 12".
pub fn short_date(date: Date) -> Text {
  "{locale.date(date, :short_weekday)}, {locale.date(date, :month_and_day)}"
}

// As in "Fri, Mar 12, 1:00 PM", in the reader's time zone.
pub fn short_moment(at: Moment) -> Text {
  weekday = locale.moment_date(at, :short_weekday)
  "{weekday}, {locale.moment_date(at, :month_and_day)}, {locale.moment_time(at)}"
}

pub fn days(count: Int) -> Text { count.with_noun("day", "days") }
pub fn working_days(count: Int) -> Text { count.with_noun("working day", "working days") }

pub fn zone_label(zone: Str) -> Text { zone.replace("_", " ") }
