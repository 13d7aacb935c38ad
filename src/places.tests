import ./samples { place }

const body = `{"places": [`
  + `{"name": "River", "kind": "line", "near_km": 0, `
  + `"points": [{"lat": 64.1, "lon": -120}, {"lat": 64.1, "lon": 60}]}, `
  + `{"name": "ᐃᖃᓗᐃᑦ", "kind": "spot", "near_km": 200, "points": [{"lat": 63.75, "lon": -68.52}]}, `
  + `{"name": "Calving", "kind": "area", "near_km": 2.5, `
  + `"points": [{"lat": 67, "lon": -97}, {"lat": 68, "lon": 0}, {"lat": 90, "lon": 83}]}]}`

test "every part of a place is read, and they come in order of name" {
  expect read(body) == [
    place("Calving", :area, 2.5, [(67.0, -97.0), (68.0, 0.0), (90.0, 83.0)]),
    place("River", :line, 0.0, [(64.1, -120.0), (64.1, 60.0)]),
    place("ᐃᖃᓗᐃᑦ", :spot, 200.0, [(63.75, -68.52)]),
  ]
  expect read(`{"places": []}`).is_empty()
}

fn refusal(text: Str) -> Text {
  _ = read(text) catch e { return e.operator_message() }
  "it was accepted"
}

test "a list that breaks a rule is refused, with the reason" {
  (good, bad, reason) = each(
    (`"Calving"`, `"River"`, "two places are named River"),
    (`"River"`, `""`, "can't be blank"),
    (`"River"`, `"River\u00a0"`, "end with a space"),
    (`"line"`, `"river"`, "kind"),
    (`"line"`, `"spot"`, "must have one point"),
    (`{"lat": 63.75, "lon": -68.52}`, "", "must have one point"),
    (`"spot"`, `"line"`, "two or more points"),
    (`"line"`, `"area"`, "three or more points"),
    (`200`, `200.1`, "from 0 to 200"),
    (`2.5`, `-0.1`, "from 0 to 200"),
    (`2.5`, `"NaN"`, "near_km"),
    (`"near_km": 0, `, "", "near_km"),
    (`"near_km": 0`, `"near_km": 0, "public": true`, "isn't allowed here"),
    (`"lat": 90`, `"lat": 90, "height": 1`, "isn't allowed here"),
    (`{"places"`, `{"next": null, "places"`, "isn't allowed here"),
    (`"lat": 90`, `"lat": 90.1`, "off the earth"),
    (`-68.52`, `-180.1`, "off the earth"),
    (`"lon": 60`, `"lon": 60.1`, `"River" has an edge that spans over 180°`),
    (`"lon": 83`, `"lon": 83.1`, `"Calving" has an edge that spans over 180°`),
  )
  expect refusal(body.replace(good, bad)).contains(reason)
}
