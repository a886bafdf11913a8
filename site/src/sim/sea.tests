test "the coast that's drawn is the one that the rules go by" {
  (x, y) = (each(-2305, -1805, -1555, 0, 1555, 1805, 2305), each(-30..30) * 100 + 37)
  at = vec2(F32(x), F32(y)) / 100
  expect (inland(at) >= 0) == chart.is_ashore(nearest_side(at), chart.Point { x, y })
}

test "the tide runs both ways, and is strongest to the south" { expect tide(19) > -tide(57) > 0.2 }

test "the current is faster in the middle of the narrows than by the shore" {
  expect current(vec2(0, 0), 19).y > current(vec2(-15, 0), 19).y + 0.3
}

test "the two ends of the strait are next to each other" {
  expect offset(vec2(0, 29), vec2(1, -29)) == vec2(1, 2)
}

test "the drift grows at the speed of the tide" {
  time: F32 = each(3, 19, 50)
  expect ((drift(time + 0.1) - drift(time - 0.1)) / 0.2).is_near(tide(time), 0.001)
}
