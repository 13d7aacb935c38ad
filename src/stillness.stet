// Recognizes a collar that has dropped off, or whose animal has died.
import ./geo { Fix }

const radius_km = 0.1
const min_duration: Duration = 72h
const min_fixes = 3

// A collar on the ground gets poor fixes, so this many in a row may fall outside the radius.
const max_strays = 2

fn stays_near(anchor: Fix, later: [Fix]) -> Bool {
  var near = 1, strays = 0
  for fix in later {
    if anchor.point.km_to(fix.point) <= radius_km {
      near += 1
      strays = 0
      if near >= min_fixes and fix.time - anchor.time >= min_duration { return true }
    } else {
      strays += 1
      if strays > max_strays { return false }
    }
  }

  false
}

// Given fixes in order of time, returns the index of the one where the collar first lay still.
pub fn find_stop(fixes: [Fix]) -> Size? {
  for at, fix in fixes {
    if stays_near(fix, fixes[at + 1..]) { return at }
  }

  none
}
