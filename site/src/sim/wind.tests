import shading { vec2 }
import ./helpers { held_at, run }
import ./staged { add_square, open_water }
import ./world { step_seconds }

fn swept_east() -> Wind {
  var wind = Wind()
  for k in 0..40 { wind.step(vec2(F32(k) * 0.3 - 8, 0), step_seconds) }
  wind
}

test "a sweep blows the way that it goes, and only nearby" {
  expect 0.8 < swept_east().at(vec2(0, 1)).x < 1
  expect swept_east().at(vec2(0, 8)) == Vec2.zero()
}

test "a hand that's held still draws the air in from every side" {
  outward = each(vec2(3, 0), vec2(-3, 0), vec2(0, 3), vec2(0, -3))
  expect held_at(vec2(5, 5)).at(vec2(5, 5) + outward).dot(outward) < -1.5
}

test "the wind dies once it's let go, and doesn't sweep to where it's next pressed" {
  var wind = swept_east()
  for _ in 0..70 { wind.step(none, step_seconds) }
  expect wind.gusts.is_empty()
  wind.step(vec2(-9, 9), step_seconds)
  expect wind.gusts == [Gust { at: vec2(-9, 9), blow: Vec2.zero(), whirl: 1 }]
}

test "thin ice is blown much farther than thick ice" {
  var pack = open_water()
  thin = add_square(edit pack, vec2(-2, -2), 2, 12)
  thick = add_square(edit pack, vec2(-2, 2), 2, 60)
  run(edit pack, 1, wind: swept_east())
  expect pack.floes[thin].at.x + 2 > (pack.floes[thick].at.x + 2) * 2.5 > 1
}
