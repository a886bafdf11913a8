import shading { direction, vec2 }
import ../sim/staged { loose_span }
import ../sim/world { World }
import ./sky { midnight, noon }

fn is_pink_at(at: Vec2, gap: Gap, sky: Sky) -> Bool {
  color = color_at(at, gap, sky)
  color.a > 0.9 and color.r > 1 and color.g < 0.1
}

// Whether a place is under a mark or its border, for tests that look at what else is drawn.
pub fn is_marked(world: World, at: Vec2) -> Bool {
  world.bridge.shortfall.marked.gaps.any(gap => color_at(at, gap, Sky(0, 0.15)).a > 0)
}

test "both ends of a loose span are ringed, at noon and at midnight" {
  sky = Sky(each(noon, midnight), 0.05)
  gaps = World.of(loose_span()).bridge.shortfall.marked.gaps
  expect gaps.size == 2
  for gap in gaps {
    expect is_pink_at(gap.west - vec2(0.6, 0), gap, sky)
    expect is_pink_at(gap.east + vec2(0.6, 0), gap, sky)
    expect color_at(gap.west.mix(gap.east, 0.5), gap, sky).a == 0
  }
}

test "a gap of no width has a whole ring" {
  (at, sky) = (vec2(3, 4), Sky(noon, 0.1))
  for k in 0..12 {
    expect is_pink_at(at + direction(F32(k)) * 0.6, Gap { west: at, east: at }, sky)
  }
}

test "a wide gap is spanned by dashes, which stop at its brinks" {
  (gap, sky) = (Gap { west: vec2(-6, 0), east: vec2(6, 0) }, Sky(noon, 0.05))
  expect 50
    < List.filled_by(100, k => vec2(F32(k) / 10 - 5, 0)).count(at => is_pink_at(at, gap, sky))
    < 70
  expect color_at(vec2(7.2, 0), gap, sky).a == 0 and color_at(vec2(0, 0.3), gap, sky).a == 0
}

test "a gap that's beyond the edge of the window is still marked inside it" {
  side: F32 = each(-1, 1)
  (at, sky) = (vec2(0, 19.5 * side), Sky(noon, 0.05))
  gap = Gap { west: at, east: at }
  expect is_pink_at(vec2(0, 16.4 * side), gap, sky)
  expect quad_of(gap, sky).down.length() > 3.2
}
