const window = Rectangle { left: 3.0, top: 2.0, right: 8.0, bottom: 6.0 }

type Coordinate = Int where 0 <= it <= 10

fn shape(corners: [(Coordinate, Coordinate)]) -> Shape {
  corners.map(((x, y)) => Pixel { x: F64(x), y: F64(y) })
}

test "a line that leaves and comes back is cut in two" {
  expect window.cut_line(shape([(0, 4), (4, 4), (4, 0), (8, 4), (6, 8)]))
    == [shape([(3, 4), (4, 4), (4, 2)]), shape([(6, 2), (8, 4), (7, 6)])]
  expect window.cut_line(shape([(0, 4), (4, 0)])).is_empty()
}

test "a ring has a middle if it surrounds the rectangle, and not if it only bends round it" {
  around = shape([(0, 0), (10, 0), (10, 10), (0, 10), (0, 0)])
  expect middle_of(window.cut_ring(around)) == Pixel { x: 5.5, y: 4.0 }
  hook = shape([(0, 0), (10, 0), (10, 10), (0, 10), (0, 9), (9, 9), (9, 1), (0, 1), (0, 0)])
  expect middle_of(window.cut_ring(hook)) is none
}

// Counts the edges above the pixel.
fn fills(ring: [Pixel], pixel: Pixel) -> Bool {
  edges = List.filled_by(max(ring.size - 1, 0), at => (ring[at], ring[at + 1]))
  above = edges.count(((a, b)) => {
    (a.x > pixel.x) != (b.x > pixel.x)
      and a.y + (b.y - a.y) * (pixel.x - a.x) / (b.x - a.x) < pixel.y
  })

  above % 2 == 1
}

fn is_inside(pixel: Pixel) -> Bool { 2.999 < pixel.x < 8.001 and 1.999 < pixel.y < 6.001 }

test "a ring that's cut fills what it did inside, and nothing of it is outside" (
  corners: [(Coordinate, Coordinate); 7],
) {
  ring = shape(corners) + shape(corners[..1])
  cut = window.cut_ring(ring)
  expect cut.all(is_inside) and window.cut_line(ring).all(run => run.all(is_inside))
  for at in 0..100 {
    pixel = Pixel { x: F64(at / 10) + 0.4142, y: F64(at % 10) + 0.7321 }
    expect fills(cut, pixel) == (fills(ring, pixel) and is_inside(pixel))
  }
}
