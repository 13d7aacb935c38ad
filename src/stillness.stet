// Recognizes a collar that has dropped off, or whose animal has died.
import ./geo { Fix }

const radius_km = 0.1
const min_duration: Duration = 72h
const min_fixes = 3

// A collar on the ground gets poor fixes, so this many in a row may fall outside the radius.
const max_strays = 2

// The claims give the limits again, so that they don't depend on the constants above.
spec fn is_near(anchor: Fix, fix: Fix) -> Bool { anchor.point.km_to(fix.point) <= 0.1 }

// The collar stayed by `anchor` until `later[last]`, for 72 hours and 3 fixes, and never strayed
// three times in a row.
spec fn is_stop(anchor: Fix, later: [Fix], last: Int) -> Bool {
  0 <= last < later.size
    and is_near(anchor, later[last])
    and later[last].time - anchor.time >= 72h
    and (any at in 0..last { is_near(anchor, later[at]) })
    and every at in 2..last {
      is_near(anchor, later[at - 2]) or is_near(anchor, later[at - 1]) or is_near(anchor, later[at])
    }
}

pub spec fn stops_at(fixes: [Fix], at: Int) -> Bool {
  0 <= at < fixes.size and any last in 0..fixes.size { is_stop(fixes[at], fixes[at + 1..], last) }
}

// The stop has reached its 72 hours and 3 fixes before `end`.
pub spec fn stops_before(fixes: [Fix], at: Int, end: Moment) -> Bool {
  0 <= at < fixes.size and any last in 0..fixes.size {
    is_stop(fixes[at], fixes[at + 1..], last) and fixes[at + 1 + last].time < end
  }
}

fn stays_near(anchor: Fix, later: [Fix]) -> Bool {
  claim result == any last in 0..later.size { is_stop(anchor, later, last) }

  var near = 1, strays = 0
  for done, fix in later {
    invariant near >= 1 and (near > 1) == any at in 0..done { is_near(anchor, later[at]) }
    invariant 0 <= strays <= min(2, done)
    invariant every at in done - strays..done { not is_near(anchor, later[at]) }
    invariant strays == done or is_near(anchor, later[done - strays - 1])
    invariant every at in 2..done {
      is_near(anchor, later[at - 2]) or is_near(anchor, later[at - 1]) or is_near(anchor, later[at])
    }

    invariant every last in 0..done { not is_stop(anchor, later, last) }

    if anchor.point.km_to(fix.point) <= radius_km {
      near += 1
      strays = 0
      if near >= min_fixes and fix.time - anchor.time >= min_duration { return true }
    } else {
      strays += 1
      if strays > max_strays { return false }
    }
  }

  false
}

pub fn is_start_of_stop(fixes: [Fix], at: Int) -> Bool {
  require 0 <= at < fixes.size
  claim result == stops_at(fixes, at)

  stays_near(fixes[at], fixes[at + 1..])
}

// Given fixes in order of time, returns the index of the one where the collar first lay still.
pub fn find_stop(fixes: [Fix]) -> Size? {
  claim if result is some(at) { stops_at(fixes, at) }
  claim every at in 0..(result else fixes.size) { not stops_at(fixes, at) }
  claim never_lies_still(fixes[..result else fixes.size]) by {
    lying_still_is_a_stop(fixes, result else fixes.size)
  }

  for at in 0..fixes.size {
    if is_start_of_stop(fixes, at) { return at }
  }

  none
}

// The harm, put more simply than the rule: three or more fixes in a row that stay in one spot for
// three days.
pub spec fn never_lies_still(fixes: [Fix]) -> Bool {
  every first in 0..fixes.size {
    every last in first + 2..fixes.size {
      fixes[last].time - fixes[first].time < 72h
        or any at in first + 1..=last { not is_near(fixes[first], fixes[at]) }
    }
  }
}

pub proof fn lying_still_is_a_stop(fixes: [Fix], end: Int) {
  require 0 <= end <= fixes.size and every at in 0..end { not stops_at(fixes, at) }
  claim never_lies_still(fixes[..end])

  prove every first in 0..end {
    every last in first + 2..end {
      not is_stop(fixes[first], fixes[first + 1..], last - first - 1)
    }
  }
}
