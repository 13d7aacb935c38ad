import ./samples { area, hour, policy_body }

test "every part of a policy is read" {
  expect read_current(policy_body, hour(0)) == Policy {
    version: "2026-A",
    valid_from: hour(0),
    valid_until: hour(365 * 24),
    delay_days: 14,
    min_animals: 2,
    grid: Grid { height: 500_000, width: 1_000_000 },
    detail: :intensity,
    protected: [area(64.6, -96.9, 64.7, -96.8)],
    public_places: [],
  }
}

test "the public places are read, and null names none" {
  (listed, names) =
    each<(Str, List<Text>)>((`["River", "ᐃᖃᓗᐃᑦ"]`, ["River", "ᐃᖃᓗᐃᑦ"]), ("[]", []), ("null", []))
  body = policy_body.replace(`"detail"`, `"public_places": ` + listed + `, "detail"`)
  expect read_current(body, hour(0)).public_places == names
}

type Tenths = Int where -900 <= it <= 900

test "every protected area is kept, even if names or bounds repeat" (
  corners: List<(Tenths, Tenths)>,
) {
  listed = corners.map(((south, west)) => Bounds {
    name: "Crossing",
    south: F64(south) / 10.0,
    west: F64(west) / 10.0,
    north: 90.0,
    east: 179.5,
  })

  document = Document { ..json.decode<Document>(policy_body), protected_areas: listed }
  expect read_current(json.encode(document), hour(0)).protected
    == corners.map(((south, west)) => Area {
      south: south * 100_000,
      west: west * 100_000,
      north: 90_000_000,
      east: 179_500_000,
    })
}

test "a policy that's early or has expired is refused" {
  expect read_current(policy_body, hour(each(-1, 365 * 24))) fails error.Error { .. }
}

test "a policy that's incomplete, senseless or not understood is refused" {
  (good, bad) = each(
    (`"delay_days": 14, `, ""),
    (`"delay_days": 14`, `"delay_days": -1`),
    (`"min_animals": 2`, `"min_animals": 0`),
    (`"min_animals": 2`, `"min_animals": 9, "min_animals": 2`),
    (`"min_animals": 2`, `"min_animals": 2, "hidden_herds": ["Beverly"]`),
    (`"min_animals": 2`, `"min_animals": 2, "public_places": "all"`),
    (`"min_animals": 2`, `"min_animals": 2, "public_places": [1]`),
    (`0.5`, `0`),
    (`0.5`, `0.7`),
    (`"intensity"`, `"everything"`),
    (`"south": 64.6`, `"south": 64.8`),
    (`"west": -96.9`, `"west": 96.9`),
    (`"north": 64.7`, `"north": 91`),
    (`"north": 64.7`, `"north": "NaN"`),
    (`}]`, `}, {"name": "Backward", "south": 2, "west": 1, "north": 1, "east": 2}]`),
    (`"north": 64.7`, `"north": 64.7, "buffer_km": 10`),
    (`[{"name": "Crossing", "south": 64.6, "west": -96.9, "north": 64.7, "east": -96.8}]`, `null`),
  )
  expect read_current(policy_body.replace(good, bad), hour(0)) fails error.Error { .. }
}

test "the cutoff is the last midnight that's old enough" {
  policy = read_current(policy_body, hour(0))
  expect policy.cutoff(hour(20 * 24 + each(0, 23))) == hour(6 * 24)
}
