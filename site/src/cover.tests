import shading { direction }
import ./draw/bears { places_on }
import ./sim/dice { Dice }
import ./sim/helpers { run_until }
import ./sim/staged { landing_at, loose_span, move_to, southern_bridge, with_bear, world_with }

// This is where the news lies at 1200 by 800.
const news = Cover { northwest: vec2(-8.5, 14.7), southeast: vec2(8.5, 17.4) }

fn panel_to(corner: Vec2) -> Cover { Cover { northwest: vec2(-26.5, -17.5), southeast: corner } }

test "the news is sheer for a gap or a swimmer that it could hide" {
  var pack = southern_bridge()
  move_to(edit pack, 5, vec2(0, 17.5))
  expect news.look(world_with(pack), news_berth) == :sheer
  expect news.look(world_with(loose_span()), news_berth) == :solid
  for (at, is_behind) in [(vec2(0, 15), true), (vec2(0, 5), false), (vec2(15, 15), false)] {
    world = world_with(loose_span(), family: with_bear(1, at, none))
    expect news.look(world, news_berth) == if is_behind { :faint } else { :solid }
  }
}

test "the panel is sheer for a gap or a swimmer behind it, but not for a bear on the shore" {
  // The span's western gap is at about (-15, 2).
  span = world_with(loose_span())
  for (corner, is_behind) in [(vec2(-13, 3), true), (vec2(-13, -5), false), (vec2(-17, 9), false)] {
    expect panel_to(corner).look(span, panel_berth) == if is_behind { :sheer } else { :solid }
  }

  for (at, is_behind) in [(vec2(-16, -12), true), (vec2(-10, -12), false), (vec2(-15, -2), false)] {
    world = world_with(loose_span(), family: with_bear(1, at, none))
    expect panel_to(vec2(-13, -5)).look(world, panel_berth)
      == if is_behind { :faint } else { :solid }
  }
}

test "a bear outranks a gap" {
  world = world_with(loose_span(), family: with_bear(1, vec2(-16, -12), none))
  expect panel_to(vec2(-13, 3)).look(world, panel_berth) == :faint
}

test "after a win no gap is marked, and the panel doesn't turn sheer, though the bridge has parted" {
  var world = landing_at(23_400)
  expect run_until(edit world, 5, now => now.journey.ending == :won)
  expect run_until(edit world, 120, now => now.bridge.survey.route is none)
  expect world.bridge.shortfall.marked.gaps.is_empty()
  expect panel_to(vec2(30, 30)).look(world, panel_berth) == :solid
}

test "a line crosses a cover just when some point along it is inside" (
  x: i8,
  y: i8,
  far_x: i8,
  far_y: i8,
) {
  (from, to) = (vec2(F32(x), F32(y)) / 8, vec2(F32(far_x), F32(far_y)) / 8)
  points = List.filled_by(401, k => from.mix(to, F32(k) / 400))
  depth = points.map(at => min(min(-1 - at.x, 2 - at.y), min(at.x + 9, at.y + 3))).max() else 0
  if depth.abs() > 0.1 {
    expect Cover { northwest: vec2(-9, -3), southeast: vec2(-1, 2) }.is_crossed(from, to)
      == (depth > 0)
  }
}

test "a ring that reaches back from beyond the limit counts, however far off its gap is" {
  gap = Gap { west: vec2(-14, -25), east: vec2(-13, -25) }
  expect panel_to(vec2(-17, -5)).is_near(gap, panel_berth)
  expect not panel_to(vec2(-21, -5)).is_near(gap, panel_berth)
}

test "any bear, in any pose, is within her extent" (seed: Int) {
  var dice = Dice(seed)
  bear = Bear {
    ..Bear(dice.roll(0, 3), :west, 3),
    facing: direction(dice.angle()),
    speed: dice.between(0, 2),
    stride: dice.angle(),
    age: dice.between(0, 600),
  }

  // Under ice, her outline wavers a little beyond her.
  expect places_on(bear).all(at => (at - bear.at).length() < bears.extent(bear) - 0.2)
}
