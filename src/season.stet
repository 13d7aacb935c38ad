// The days that a summary covers. They're UTC days, and include the first and the last.
import time { Date }

pub data Season { first: Date, last: Date }

pub fn Season.start(self) -> Moment { @first.start_of_day() }
pub fn Season.end(self) -> Moment { @last.start_of_day() + 24h }
pub fn Season.has(self, moment: Moment) -> Bool { @start() <= moment < @end() }
