// How refusals and mail write a date. The screens use site/src/words.stet.
import time { Date }
import zone

// As in "Thu, Mar 4, 2027".
pub fn full_date(date: Date) -> Text { zone.format("%a, %b %-d, %Y", date.start_of_day()) }
