// The planner counts in whole days, which become dates again only in a reply.
import time

pub type Day = time.DayNumber

// Places can be opened up to two years ahead.
pub const horizon_days = 730

pub fn day_of(now: Moment) -> Day { time.date(now).day_number() }

pub fn date_of(day: Day) -> time.Date { time.Date.from_day_number(day) }

// Appointments have no hour, so one of today's may be over already. It's too late to book or move
// it.
pub fn first_bookable(today: Day) -> Day { today + 1 }
