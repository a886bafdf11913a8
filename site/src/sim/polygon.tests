fn square(center: Vec2) -> Polygon {
  Polygon { corners: [vec2(-1, -1), vec2(1, -1), vec2(1, 1), vec2(-1, 1)].map(at => at + center) }
}

test "a random shape is convex, and has an area of 1" (seed: Int) {
  var dice = Dice(seed)
  shape = Polygon.random(edit dice)
  expect shape.area().is_near(1, 0.001)
  expect shape.corners.all(corner => shape.distance_to(corner).abs() < 0.001)
}

test "the two sides of a cut make up the whole" (seed: Int) {
  var dice = Dice(seed)
  shape = Polygon.random(edit dice)
  normal = direction(dice.angle())
  offset = dice.between(-0.2, 0.2)
  behind = shape.cut(Line { normal, offset })
  ahead = shape.cut(Line { normal: normal * -1, offset: -offset })
  expect (behind.area() + ahead.area()).is_near(1, 0.001)
  expect behind.center().dot(normal) < offset < ahead.center().dot(normal)
}

test "squares that overlap are parted by the shortest way" {
  expect square(vec2(0, 0)).overlap(square(vec2(1.5, 1)))
    == Overlap { at: vec2(0.75, 0.5), normal: vec2(1, 0), depth: 0.5 }
  expect square(vec2(0, 0)).overlap(square(vec2(2.01, 0))) is none
}

test "a ninth corner is dropped where it matters least" {
  octagon = Polygon { corners: List.filled_by(8, k => direction(F32(k) * tau / 8)) }
  var shape = copy octagon
  shape.corners.insert(3, octagon.corners[2].mix(octagon.corners[3], 0.5) * 1.01)
  shape.simplify()
  expect shape == octagon
}
