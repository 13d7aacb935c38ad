// Turns what a collar sent under each fitting into a track, and counts what was set aside.
import ./entries { gets_track, trusted_entries }
import ./geo { Fix }
import ./jumps { has_no_jump }
import ./register { Fitting, says_worn }
import ./rides
import ./season { Season }
import ./stillness { never_lies_still, stops_at }
import ./timeline { distinct_in_order, is_in_order }

// The fixes of each collar, in any order and perhaps repeated. Those outside the season are never
// counted, but help to find jumps, stops and rides.
pub type Positions = Map<Text, List<Fix>>

pub data Stop { since: Fix, last_heard: Fix }

// What one collar sent in the season, while one animal wore it.
pub data Track {
  fitting: Fitting,
  moving: List<Fix>,  // in order of time
  jump_count: Int,    // includes what came after a ride, until any stop
  still_count: Int,
  stop: Stop?,
  carried_after: Fix?,
}

// Whether a stop that counts begins at `worn[at]`, among the fixes as they were sent. Before the
// route begins, nothing shows which places are in reach, so a stop has to be complete by then.
spec fn stops_as_sent(worn: [Fix], at: Int, route: [Fix]) -> Bool {
  since = worn.get(at) else return false
  if route.first() is some(first) and since.time < first.time {
    stillness.stops_before(worn, at, first.time)
  } else {
    stops_at(worn, at) and jumps.leads_to(route, since)
  }
}

// No stop began at this fix or before it. That goes for the collar's fixes with the jumps removed,
// and also as they were sent.
spec fn is_before_any_stop(fix: Fix, worn: [Fix]) -> Bool {
  if not (jumps.without_jumps(worn) returns _) { return false }
  route = jumps.without_jumps(worn)
  (every at in 0..route.size {
    if stops_at(route, at) { fix.time < route[at].time }
  })
    and every at in 0..worn.size {
      if stops_as_sent(worn, at, route) { fix.time < worn[at].time }
    }
}

// Where the collar first lay still. A stop that begins before the route has to be complete by then,
// so those early fixes are searched by themselves.
fn first_stop(worn: [Fix], route: [Fix]) -> Fix? {
  proved require is_in_order(worn) and is_in_order(route)
  claim if result is some(since) {
    (any at in 0..route.size { route[at] == since and stops_at(route, at) })
      or any at in 0..worn.size { worn[at] == since and stops_as_sent(worn, at, route) }
  }

  claim every at in 0..route.size {
    if stops_at(route, at) { result is some(since) and since.time <= route[at].time }
  }

  claim every at in 0..worn.size {
    if stops_as_sent(worn, at, route) { result is some(since) and since.time <= worn[at].time }
  }

  early = before_route(worn, route)
  stop_among(early) else stop_from(early.size, worn, route)
}

// The fixes from before the first that isn't a jump.
fn before_route(worn: [Fix], route: [Fix]) -> [Fix] {
  first = route.first() else return []
  worn[..worn.find_where(fix => first.time <= fix.time) else worn.size]
}

fn stop_among(fixes: [Fix]) -> Fix? { stillness.find_stop(fixes).map(at => fixes[at]) }

// Wild fixes can hide a stop, but so can removing them: if a collar is flown home from where it
// lay, the days on the ground may be what's dropped. So this looks both in `route` and in `worn`,
// from `start` on, and returns the earlier stop.
fn stop_from(start: Size, worn: [Fix], route: [Fix]) -> Fix? {
  on_route = stop_among(route)
  for at in start..worn.size {
    fix = worn[at]
    if on_route is some(since) and since.time <= fix.time { break }
    if stillness.is_start_of_stop(worn, at) and jumps.leads_to(route, fix) { return fix }
  }

  on_route
}

spec fn is_before_any_ride(fix: Fix, worn: [Fix]) -> Bool {
  jumps.without_jumps(worn) returns _ and rides.none_before(fix, jumps.without_jumps(worn))
}

// A collar that had already stopped when its ride began is only lying still.
fn ride_before(stopped: Fix?, route: [Fix]) -> Fix? {
  proved require has_no_jump(route)

  start = try rides.find_ride(route)
  if stopped is some(since) and since.time <= start.time { none } else { start }
}

// Nothing after a stop counts as movement, because a collar that moves again is probably being
// carried home by whoever found it. Nor does anything after the start of a ride.
fn clean(fitting: Fitting, worn: [Fix], season: Season) -> Track {
  proved require is_in_order(worn)
  claim result.fitting == fitting
  claim every fix in result.moving { worn.has(fix) and season.has(fix.time) }
  claim has_no_jump(result.moving) and never_lies_still(result.moving)
  claim every fix in result.moving { is_before_any_stop(fix, worn) }
  claim every fix in result.moving { is_before_any_ride(fix, worn) }
  claim if result.stop is some(stop) { worn.has(stop.since) and worn.has(stop.last_heard) }
  claim if result.stop is some(stop) {
    every fix in worn { fix.time <= stop.last_heard.time }
  }

  claim if result.carried_after is some(start) { worn.has(start) }

  route = jumps.without_jumps(worn)
  stopped = first_stop(worn, route)
  carried_after = ride_before(stopped, route)
  still_from =
    route.find_where(fix => stopped is some(since) and since.time <= fix.time) else route.size
  moving_count = route[..still_from].find_where(
    fix => carried_after is some(start) and start.time < fix.time
  ) else still_from
  prove never_lies_still(route[..moving_count]) by {
    stillness.lying_still_is_a_stop(route, moving_count)
  }

  Track {
    fitting,
    moving: part_in(season, route[..moving_count]),
    jump_count: count_in(season, worn)
      - count_in(season, route)
      + count_in(season, route[moving_count..still_from]),
    still_count: count_in(season, route[still_from..]),
    stop: stopped.map(since => Stop { since, last_heard: worn[worn.size - 1] }),
    carried_after,
  }
}

// A slice keeps its fixes next to each other, so it can't have a jump or a stop that they don't.
fn part_in(season: Season, fixes: [Fix]) -> [Fix] {
  start = fixes.find_where(fix => season.has(fix.time)) else return []
  size = fixes[start..].find_where(fix => not season.has(fix.time)) else fixes.size - start
  fixes[start..start + size]
}

fn count_in(season: Season, fixes: [Fix]) -> Int { fixes.count(fix => season.has(fix.time)) }

// The collar really sent this fix, while it was on this animal and no other.
spec fn is_own(fix: Fix, fitting: Fitting, fittings: [Fitting], positions: Positions) -> Bool {
  positions.get(fitting.collar) is some(sent)
    and sent.has(fix)
    and says_worn(fitting, fitting.collar, fix.time)
    and every other in fittings {
      if says_worn(other, fitting.collar, fix.time) { other.animal == fitting.animal }
    }
}

pub spec fn sent_under(fitting: Fitting, positions: Positions) -> [Fix] {
  (positions.get(fitting.collar) else []).filter(
    fix => says_worn(fitting, fitting.collar, fix.time)
  )
}

// Returns the fixes that the collar sent under this entry, each once and in order of time. None is
// left out, since even one from outside the season can reveal a stop.
fn sent_while_worn(fitting: Fitting, fittings: [Fitting], positions: Positions) -> List<Fix> {
  claim every fix in result { is_own(fix, fitting, fittings, positions) }
  claim is_in_order(result)
  claim if fittings.has(fitting) and not register.is_disputed(fittings, fitting) {
    every fix in positions.get(fitting.collar) else [] {
      if says_worn(fitting, fitting.collar, fix.time) { result.has(fix) }
    }
  }

  claim if fittings.has(fitting) and not register.is_disputed(fittings, fitting) {
    distinct_in_order(sent_under(fitting, positions)) returns _
      and result == distinct_in_order(sent_under(fitting, positions))
  }

  history = register.history(fittings, fitting.collar)
  sent = positions.get(fitting.collar) else return []
  worn = sent.filter(fix => history.wearer(fix.time) == :known(fitting))
  prove every fix in worn { is_own(fix, fitting, fittings, positions) } by {
    register.only_the_wearer(fittings, fitting.collar, fix.time)
  }

  distinct_in_order(worn)
}

// The track is for an undisputed entry of the register. It has only its wearer's fixes, and those
// that count as movement are from the season and before the collar stopped or was carried.
pub spec fn Track.is_from(self, fittings: [Fitting], positions: Positions, season: Season) -> Bool {
  fittings.has(@fitting)
    and gets_track(@fitting, fittings, season)
    and register.stands_alone(@fitting, fittings)
    and sent_while_worn(@fitting, fittings, positions) returns _
    and (if @stop is some(stop) {
      is_own(stop.since, @fitting, fittings, positions)
        and is_own(stop.last_heard, @fitting, fittings, positions)
        and every fix in sent_while_worn(@fitting, fittings, positions) {
          fix.time <= stop.last_heard.time
        }
    })
    and (if @carried_after is some(start) { is_own(start, @fitting, fittings, positions) })
    and every fix in @moving {
      is_own(fix, @fitting, fittings, positions)
        and season.has(fix.time)
        and is_before_any_stop(fix, sent_while_worn(@fitting, fittings, positions))
        and is_before_any_ride(fix, sent_while_worn(@fitting, fittings, positions))
    }
}

// The track was worked out from these fixes and no others.
spec fn Track.is_cleaned(self, fitting: Fitting, sent: [Fix], season: Season) -> Bool {
  distinct_in_order(sent) returns _
    and clean(fitting, distinct_in_order(sent), season) returns _
    and self == clean(fitting, distinct_in_order(sent), season)
}

fn track_of(fitting: Fitting, fittings: [Fitting], positions: Positions, season: Season) -> Track {
  proved require fittings.has(fitting) and gets_track(fitting, fittings, season)
  claim result.is_from(fittings, positions, season)
  claim result.is_cleaned(fitting, sent_under(fitting, positions), season)
  claim has_no_jump(result.moving) and never_lies_still(result.moving)

  clean(fitting, sent_while_worn(fitting, fittings, positions), season)
}

// Returns a track for each of the herd's undisputed entries, even if its collar was silent.
// `fittings` has to be the whole register, since another herd's entry can dispute one.
pub fn assemble(
  fittings: [Fitting],
  positions: Positions,
  season: Season,
  herd: Text? = none,
) -> List<Track> {
  claim every track in result { track.is_from(fittings, positions, season) }
  claim if herd is some(name) {
    every track in result { track.fitting.herd == name }
  }

  claim every track in result { has_no_jump(track.moving) and never_lies_still(track.moving) }
  claim trusted_entries(fittings, season) returns _
  claim {
    entries = trusted_entries(fittings, season).filter(fitting => fitting.counts_for(herd))
    result.size == entries.size and every at, entry in entries {
      result[at].is_cleaned(entry, sent_under(entry, positions), season)
    }
  }

  trusted_entries(fittings, season)
    .filter(fitting => fitting.counts_for(herd))
    .map(fitting => track_of(fitting, fittings, positions, season))
}

// How many of a collar's fixes in the season went to no animal.
pub data Unassigned { collar: Text, unworn: Int, disputed: Int }

pub fn unassigned(fittings: [Fitting], positions: Positions, season: Season) -> List<Unassigned> {
  var found = List<Unassigned>()
  for collar, sent in positions {
    history = register.history(fittings, collar)
    fixes = distinct_in_order(sent.filter(fix => season.has(fix.time)))
    unworn = fixes.count(fix => history.wearer(fix.time) is :nobody)
    disputed = fixes.count(fix => history.wearer(fix.time) is :disputed)
    if unworn + disputed > 0 { found.push(Unassigned { collar, unworn, disputed }) }
  }

  found.sorted_by(entry => entry.collar[..])
}
