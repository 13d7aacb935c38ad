// movement.tests tries the paces of weeks and seasons, through a herd's figures.
import ./samples { fix }

pub fn describe(pace: Pace?) -> Text {
  known = pace else return "unknown"
  "{known.travel.to_fixed(1)}, net {known.net().to_fixed(1)} {known.heading()}"
}

test "travel follows the route, and net movement doesn't" {
  expect describe(track_pace([fix(12, 0.0), fix(36, 10.0), fix(60, -4.0)])) == "12.0, net 2.0 S"
}

test "a sprint across midnight isn't a daily pace" {
  expect track_pace([fix(23, 0.0), fix(24, 15.0)]) is none
  expect track_pace([]) is none
}
