pub fn rectangle(west: Int, north: Int, east: Int, south: Int) -> Outline {
  corners = [(west, north), (east, north), (east, south), (west, south)]
  Outline { corners: corners.map(((x, y)) => Point { x, y }) }
}

test is_ashore {
  :west, Point { x: -1520, y: 0 }    => true
  :west, Point { x: -1519, y: 0 }    => false
  :west, Point { x: 1600, y: 0 }     => false
  :east, Point { x: 1580, y: 75 }    => true
  :east, Point { x: 1579, y: 75 }    => false
  :east, Point { x: 2120, y: 2850 }  => true
  :east, Point { x: 2119, y: -3150 } => false
}

test "a rectangle holds just the points inside it" {
  (x, y) = (each(-1..=5), each(-1..=4))
  expect rectangle(0, 0, 4, 3).holds(Point { x, y }) == (0 < x < 4 and 0 < y < 3)
}

test "a slanted outline holds just the points inside it, whichever corner comes first" {
  (x, y, first) = (each(-7..=7), each(-4..=4), each(0..4))
  diamond = [(0, -3), (6, 0), (0, 3), (-6, 0)].map(((east, south)) => Point {
    x: east + 900,
    y: south - 70,
  })

  outline = Outline { corners: List.filled_by(4, k => diamond[(first + k) % 4]) }
  expect outline.holds(Point { x: x + 900, y: y - 70 }) == (x.abs() + 2 * y.abs() < 6)
}

test "an outline with no area holds nothing" (x: i8, y: i8) {
  expect not rectangle(0, 0, 0, 0).holds(Point { x, y })
  expect not Outline { corners: [] }.holds(Point { x, y })
}
