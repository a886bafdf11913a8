import ../sim/sea

test "any window shows both shores, and neither end of the loop" {
  aspect: F32 = each(0.4, 0.99, 1.0, 1.6, 3.5)
  corner = Viewport(aspect).place(vec2(1, 1))
  expect corner.x > 26 and 18 <= corner.y < sea.length / 2 - 2
}

test "west is on the left of a wide window, and at the top of a tall one" {
  expect Viewport(2).place(vec2(0, 0.5)) == vec2(-36, 0)
  expect Viewport(0.5).place(vec2(0.5, 0)) == vec2(-36, 0)
}
