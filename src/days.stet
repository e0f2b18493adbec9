// The planner counts in whole days, which become dates again only in a reply.
import time

pub type Day = time.DayNumber

// The first and the last of all days.
pub const first_day: Day = -719_528
pub const last_day: Day = 2_932_896

// Places can be opened up to two years ahead.
pub const horizon_days = 730

pub fn day_of(now: Moment) -> Day { time.date(now).day_number() }

pub fn date_of(day: Day) -> time.Date { time.Date.from_day_number(day) }

// Appointments have no hour, so one of today's may be over already. It's too late to book or move
// it.
pub fn first_bookable(today: Day) -> Day { today + 1 }
