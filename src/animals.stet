// Joins each animal's tracks into one route, so that it counts once however many collars it wore.
import ./geo { Fix }
import ./jumps { has_no_jump }
import ./other_herds { OtherHerds }
import ./register { Fitting }
import ./stillness { never_lies_still }
import ./tracks { Track }

pub data Animal {
  id: Text,
  herd: Text,
  fixes: List<Fix>,
  cuts: List<Moment> = [],  // in order; a step across one spans time in a herd that's left out
}

// Where one animal's route is cut: at the start of each track that follows time in another herd.
fn cut_times(tracks: [Track], other_herds: OtherHerds) -> List<Moment> {
  heard = tracks.filter_map(track => if track.moving.is_empty() { none } else { track.fitting })
  var times = List<Moment>()
  for at in 1..heard.size {
    if other_herds.cuts_step(heard[at - 1], heard[at]) { times.push(heard[at].fitted.latest()) }
  }

  times
}

// Joins the tracks of an animal that changed collars, so that it counts once. They have to be in
// order of date, as `assemble` leaves them, and the last one says which herd it's in.
pub fn by_animal(tracks: [Track], other_herds: OtherHerds) -> List<Animal> {
  proved require every track in tracks { has_no_jump(track.moving) }
  claim every i in 0..result.size {
    every j in 0..i { result[i].id != result[j].id }
  }

  claim every animal in result {
    every fix in animal.fixes {
      any track in tracks { track.fitting.animal == animal.id and track.moving.has(fix) }
    }
  }

  claim every animal in result { has_no_jump(animal.fixes) }

  // `group_by` would hold a copy of every track at once.
  Set.of(tracks.map(track => track.fitting.animal)).keys().map(id => {
    own = tracks.filter(track => track.fitting.animal == id)
    Animal {
      id,
      herd: own[own.size - 1].fitting.herd,
      fixes: join(own, other_herds),
      cuts: cut_times(own, other_herds),
    }
  })
}

// Whether a jump into this track has to come off the earlier ones. That's so if its collar lay
// still or was carried the last time that the animal wore it, since the gap which that left may be
// the cause. Time in another herd can shield it too.
fn is_shielded(tracks: [Track], at: Int, other_herds: OtherHerds) -> Bool {
  if other_herds.shields_from_jump(tracks[at].fitting) { return true }
  collar = tracks[at].fitting.collar
  previous = tracks[..at].last_where(track => track.fitting.collar == collar) else return false
  previous.stop is not none or previous.carried_after is not none
}

// The step from one track's last fix to the next one's first can be a jump too. As few fixes as
// possible are dropped, from either side, unless the later track is shielded.
fn join(tracks: [Track], other_herds: OtherHerds) -> List<Fix> {
  proved require every track in tracks { has_no_jump(track.moving) }
  claim has_no_jump(result)
  claim every fix in result {
    any track in tracks { track.moving.has(fix) }
  }

  claim if tracks.last() is some(latest) and is_shielded(tracks, tracks.size - 1, other_herds) {
    every fix in latest.moving { result.has(fix) }
  }

  var route = List<Fix>(), end = tracks.size
  for start in reverse 0..tracks.size {
    invariant if start == tracks.size { route.is_empty() and end == start }
    invariant if start < tracks.size and is_shielded(tracks, tracks.size - 1, other_herds) {
      every fix in tracks[tracks.size - 1].moving { route.has(fix) }
    }

    if start == 0 or is_shielded(tracks, start, other_herds) {
      route = jumps.lead_into(fullest_route(tracks[start..end]), route)
      end = start
    }
  }

  route
}

fn fullest_route(tracks: [Track]) -> List<Fix> {
  proved require every track in tracks { has_no_jump(track.moving) }
  claim has_no_jump(result)
  claim every fix in result {
    any track in tracks { track.moving.has(fix) }
  }

  claim if tracks is [only] { result == only.moving }

  if tracks is [only] { return only.moving }
  jumps.without_jumps(tracks.flat_map(track => track.moving))
}

// Counts as jumps the fixes that `by_animal` left out. Those are at the track's ends, since a route
// loses nothing by keeping all that's between them.
pub fn trimmed(track: Track, animals: [Animal]) -> Track {
  claim result.fitting == track.fitting and result.stop == track.stop
  claim result.carried_after == track.carried_after
  claim every fix in result.moving { track.moving.has(fix) }
  claim every fix in track.moving {
    if is_kept(track, fix, animals) { result.moving.has(fix) }
  }

  claim if has_no_jump(track.moving) { has_no_jump(result.moving) }
  claim if never_lies_still(track.moving) { never_lies_still(result.moving) }

  start = track.moving.find_where(fix => is_kept(track, fix, animals)) else track.moving.size
  end = track.moving.find_last_where(fix => is_kept(track, fix, animals)).map(at => at + 1)
    else start
  Track {
    ..track,
    moving: track.moving[start..end],
    jump_count: track.jump_count + track.moving.size - (end - start),
  }
}

fn is_kept(track: Track, fix: Fix, animals: [Animal]) -> Bool {
  animals.any(animal => animal.id == track.fitting.animal and animal.fixes.has(fix))
}
