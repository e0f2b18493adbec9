// The planner counts in whole days, which become dates again only in a reply.
import time

pub type Day = time.DayNumber

// The first and the last of all days.
pub const first_day: Day = -719_528
pub const last_day: Day = 2_932_896

// Places can be opened up to two years ahead.
pub const horizon_days = 730

pub const max_ranges_off = 50

pub fn day_of(now: Moment) -> Day { time.date(now).day_number() }

pub fn date_of(day: Day) -> time.Date { time.Date.from_day_number(day) }

// Appointments have no hour, so one of today's may be over already. It's too late to book or move
// it.
pub fn first_bookable(today: Day) -> Day { today + 1 }

// Both days are included.
pub data DayRange { from: Day, through: Day } where from <= through

// As they were given, so they may overlap, and be in any order.
pub type DaysOff = List<DayRange> where it.size <= max_ranges_off

// True if none of the days from `first` through `last` is off.
pub fn are_free(days_off: [DayRange], first: Int, last: Int) -> Bool {
  days_off.all(off => last < off.from or off.through < first)
}

// Returns the first day, from that one on, that starts `length` free days in a row.
pub fn first_free(days_off: [DayRange], from: Day, length: Size = 1) -> Day {
  claim result >= from and are_free(days_off, result, result + length - 1)
  claim every earlier in from..result { not are_free(days_off, earlier, earlier + length - 1) }

  var day = from
  while days_off.first_where(off => off.from < day + length and day <= off.through) is some(off) {
    day = off.through + 1
  }

  day
}
