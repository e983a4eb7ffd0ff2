// What the studio promises, and the calendar that it's counted on.
import time { Date }

// The limit is about four years, which keeps a slip of the finger from drawing an endless strip.
pub type DayCount = Int where 1 <= it <= 1_000, "Promise from 1 to 1,000 working days."

// `zone` is the name of a time zone, such as Europe/Berlin.
pub data Promise { start: Date, working_days: DayCount, zone: Text, days_off: List<Date> = [] }
