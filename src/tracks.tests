import ./entries { entries_to_correct }
import ./samples { fitting, fix, hour, may }

fn sent_by_c1(fixes: [Fix]) -> Positions { Map.of_pairs([("C1", copy fixes)]) }

fn only_track(fixes: [Fix]) -> Track {
  tracks = assemble([fitting("C1", "A", -1000)], sent_by_c1(fixes), may())
  expect tracks.size == 1
  tracks[0]
}

test "a reused collar makes two tracks, and the flight between them is no jump" {
  fittings = [fitting("C1", "B", 4), fitting("C1", "A", 0, 2)]
  positions = sent_by_c1([fix(0, 0.0), fix(1, 1.0), fix(3, 300.0), fix(4, 600.0), fix(5, 601.0)])
  tracks = assemble(fittings, positions, may())
  expect tracks.map(track => track.fitting.animal) == ["A", "B"]
  expect tracks[0].moving == [fix(0, 0.0), fix(1, 1.0)]
  expect tracks[1].moving == [fix(4, 600.0), fix(5, 601.0)]
  expect unassigned(fittings, positions, may())
    == [Unassigned { collar: "C1", unworn: 1, disputed: 0 }]
}

test "late and repeated fixes are put in order, and a jump is counted" {
  track = only_track([fix(3, 3.0), fix(0, 0.0), fix(2, 700.0), fix(3, 3.0), fix(1, 1.0)])
  expect track.moving == [fix(0, 0.0), fix(1, 1.0), fix(3, 3.0)] and track.jump_count == 1
}

test "a track ends where the collar stopped, even if it moves again" {
  track = only_track([fix(0, 0.0), fix(24, 9.0), fix(48, 9.0), fix(96, 9.0), fix(120, 70.0)])
  expect track.moving == [fix(0, 0.0)] and track.still_count == 4
  expect track.stop == Stop { since: fix(24, 9.0), last_heard: fix(120, 70.0) }
}

test "fixes outside the season reveal a stop at either edge, and aren't counted" {
  start = each(-72, 30 * 24)
  track = only_track([fix(start, 5.0), fix(start + 36, 5.0), fix(start + 72, 5.0)])
  expect track.moving.is_empty() and track.still_count == 1
}

test "the season includes all of its first and last days" {
  track = only_track([fix(-1, 0.0), fix(0, 1.0), fix(743, 2.0), fix(744, 3.0)])
  expect track.moving == [fix(0, 1.0), fix(743, 2.0)]
}

test "disputed entries get no track, and are listed" {
  fittings = [fitting("C1", "A", 0), fitting("C1", "B", 5)]
  positions = sent_by_c1([fix(1, 0.0), fix(6, 1.0)])
  expect assemble(fittings, positions, may()).is_empty()
  expect entries_to_correct(fittings, may()) == fittings
  expect unassigned(fittings, positions, may())
    == [Unassigned { collar: "C1", unworn: 0, disputed: 2 }]
}

test "a silent collar has one empty track, and entries of other seasons have none" {
  silent = fitting("C2", "B", 0)
  fittings = [fitting("C1", "A", -50, 0), silent, fitting("C1", "C", 744), silent]
  expect assemble(fittings, sent_by_c1([]), may()) == [
    Track {
      fitting: silent,
      moving: [],
      jump_count: 0,
      still_count: 0,
      stop: none,
      carried_after: none,
    },
  ]
}

test "a collar that lay still and was then flown far away doesn't count as moving again" {
  walk = List.filled_by(240, hours => fix(hours, 0.4 * F64(hours)))
  lying = List.filled_by(100, hours => fix(240 + hours, 96.0))
  carried = List.filled_by(400, hours => fix(340 + hours, -404.0 - 0.3 * F64(hours)))
  track = only_track(walk + lying + carried)
  expect track.stop?.since == lying[0]
  expect track.moving == walk
}

test "wild fixes that keep naming one far place aren't a stop" {
  walk = List.filled_by(200, hours => fix(hours, F64(hours)))
  wild = List.filled_by(100, hours => Fix { ..fix(50, -3000.0), time: walk[50 + hours].time + 1m })
  track = only_track(walk + wild)
  expect track.moving == walk and track.stop is none
}

type ReportHours = Int where 4 <= it <= 36

test "wild fixes cost a walking animal nothing, unless they make a stop before its first good one" (
  step: ReportHours,
  is_wild: [Bool; 10],
) {
  walk = List.filled_by(21, at => fix(at * step, F64(at)))
  sent = List.filled_by(21, at => {
    if is_wild.get(at) == true {
      Fix { ..walk[at], point: samples.point(40.0, 20.0) }
    } else {
      walk[at]
    }
  })

  good = sent.filter(each => walk.has(each))
  early = sent.filter(each => each.time < good[0].time)
  track = only_track(sent)
  if early.size >= 3 and early[early.size - 1].time >= hour(72) {
    expect track.stop?.since == sent[0] and track.moving.is_empty()
  } else {
    expect track.stop is none and track.moving == good
  }
}

test "a fix from the same moment as the route's first isn't before it" {
  walk = List.filled_by(9, days => fix(100 + 24 * days, F64(days)))
  (start, is_stop) = each((27, true), (28, false), (99, false), (100, true), (101, false))
  far = List.filled_by(4, days => fix(start + 24 * days, -3000.0))
  expect (only_track(walk + far).stop is not none) == is_stop
}

test "a collar that's flown straight off its animal can cost that animal's last days" {
  walk = List.filled_by(240, hours => fix(hours, 0.4 * F64(hours)))
  track = only_track(walk + List.filled_by(400, hours => fix(240 + hours, -400.0)))
  expect track.moving == walk[..151] and track.jump_count == 89
}

// It walks until noon on May 2, is carried 456 km in a day, and goes on at a walk.
fn with_a_ride(hours: Int) -> List<Fix> {
  List.filled_by(hours, at => fix(at, F64(at + 18 * (at - 36).clamp(0, 24))))
}

test "a wild fix at noon neither makes a ride nor hides one" {
  var sent = with_a_ride(100)
  sent[12] = fix(12, 900.0)
  sent[60] = fix(60, 37.0)
  track = only_track(sent)
  expect track.carried_after == sent[36]
  expect track.moving == sent[..12] + sent[13..37] and track.jump_count == 64
}

test "a ride that begins on the season's last day is found from the days after it" {
  sent = with_a_ride(100).map(each => Fix { ..each, time: each.time + 24h * 29 })
  track = only_track(sent)
  expect track.moving == sent[..37] and track.jump_count == 11
}

test "a collar that stopped at the very start of a ride is only still" {
  track = only_track([fix(12, 0.0), fix(24, 74.0), fix(36, 148.0), fix(72, 0.0), fix(84, 0.0)])
  expect track.stop?.since == fix(12, 0.0) and track.carried_after is none
}
