// The days that a summary covers. They're UTC days, and include the first and the last.
import time { Date }

// Positions from this long after a season reveal the jumps and stops at its end. They're fetched
// from at least as long before it.
pub const margin: Duration = 24h * 7

pub data Season { first: Date, last: Date }

pub fn Season.start(self) -> Moment { @first.start_of_day() }
pub fn Season.end(self) -> Moment { @last.start_of_day() + 24h }
pub fn Season.has(self, moment: Moment) -> Bool { @start() <= moment < @end() }

pub fn Season.is_near(self, moment: Moment) -> Bool {
  @start() - margin <= moment < @end() + margin
}

// Weeks are counted from the season's first day, so only the last can be short.
pub fn Season.week_of(self, moment: Moment) -> Date {
  require @has(moment)

  weeks = time.days_between(@first, time.date(moment)) / 7
  @first.plus_days(weeks * 7) else panic("the week starts within the season")
}
