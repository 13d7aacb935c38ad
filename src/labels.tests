import ./read_back { covered_by_names }

fn beside(name: Str, x: F64, y: F64) -> Label {
  Label { name, choices: Position.all.map(position => (Pixel { x, y }, position)) }
}

// What each name covers in the picture, if it's this many ems wide.
fn covered(labels: [Label], ems: F64) -> List<Rectangle> {
  covered_by_names(draw(labels).text(), _ => ems)
}

type X = Int where 70 <= it <= 870
type Y = Int where 0 <= it <= 600
type Length = Int where 1 <= it <= 300

test "a name of any length stays inside the frame" (
  x: X,
  y: Y,
  position: Position,
  length: Length,
) {
  // These are their widths in DejaVu Sans.
  (letter, ems) = each(("n", 0.64), ("O", 0.79), ("W", 0.99), ("ᖃ", 1.05), ("ᙱ", 1.63))
  label = Label {
    name: letter.repeat(length),
    choices: [(Pixel { x: F64(x), y: F64(y) }, position)],
  }

  [name] = covered([label], ems * F64(length)) else panic("there's one name")
  expect 72.0 < name.left and name.right < 868.0 and 2.0 < name.top and name.bottom < 598.0
}

test "the names of places that are close together don't cover each other" {
  names = covered(List.filled_by(4, at => beside("Camp", 400.0 + F64(at), 300.0)), 2.9)
  expect names.size == 4
  for at, name in names { expect not names[..at].any(other => other.overlaps(name)) }
}

test "a name at the frame's edge goes on the other side of its place" {
  expect covered([beside("Camp", 860.0, 300.0)], 2.9)[0].right < 854.0
}

test "where there's no room, every place still has its name" {
  expect covered(List.filled(30, beside("Camp", 400.0, 300.0)), 2.9).size == 30
}

test "a name has a halo, and can't put markup in the picture" {
  svg = draw([beside("<b>&", 400.0, 300.0)]).text()
  expect svg.contains(each(">&lt;b&gt;&amp;</text>", `stroke="white"`, `paint-order="stroke"`))
}
