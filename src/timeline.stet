// Puts a collar's fixes in order of time, and picks one for each day.
import time
import ./geo { Fix }

pub spec fn is_in_order(fixes: [Fix]) -> Bool {
  every later in 0..fixes.size {
    every earlier in 0..later { fixes[earlier].time <= fixes[later].time }
  }
}

// The order doesn't depend on how the fixes arrived, so neither does any result.
pub fn distinct_in_order(fixes: [Fix]) -> List<Fix> {
  claim every fix in result { fixes.has(fix) }
  claim every fix in fixes { result.has(fix) }
  claim is_in_order(result)

  var sorted = fixes.sorted_by(fix => (fix.time, fix.point.lat, fix.point.lon))
  sorted.dedup()
  sorted
}

// Keeps the fix nearest to noon UTC on each day. A route through every fix would look longer for a
// collar that reports more often.
pub fn daily(fixes: [Fix]) -> List<Fix> {
  claim every fix in result { fixes.has(fix) }
  claim if is_in_order(fixes) { is_in_order(result) }

  proof days_keep_order(fixes)
  fixes.chunks_by(fix => time.date(fix.time)).filter_map(day => {
    day.min_by(fix => (fix.time - fix.time.round_down(24h) - 12h).micros().abs())
  })
}

proof fn days_keep_order(fixes: [Fix]) {
  decreases fixes.size
  claim if is_in_order(fixes) {
    days = fixes.chunks_by(fix => time.date(fix.time))
    every later in 0..days.size {
      every earlier in 0..later {
        every a in days[earlier] {
          every b in days[later] { a.time <= b.time }
        }
      }
    }
  }

  claim every day in fixes.chunks_by(fix => time.date(fix.time)) {
    every fix in day { fixes.has(fix) }
  }

  if fixes.chunks_by(fix => time.date(fix.time)).first() is some(day) {
    days_keep_order(fixes[day.size..])
  }
}
