import shading { vec2 }
import ../sim/helpers { run_until }
import ../sim/staged { bridge, landing_at, world_with }
import ./sky { midnight, noon }
import ./snow

test "rime sparkles on the ice for two seconds after a frost, and at no other time" {
  var world = world_with(bridge())
  expect glints(world) == []
  world.call_frost()
  for step in 1..=180 {
    world.step(none)
    shown = glints(world)
    if step < 115 { expect shown != [] } else if step > 120 { expect shown == [] }
    for glint in shown {
      // A floe may lie across an end of the loop.
      expect world.pack.floes.any(
        (_, floe) => floe.outline.distance_to(floe.at + sea.offset(floe.at, glint.at)) < 0
      )
    }
  }
}

test "no rime is left standing when spring stops the world" {
  var world = landing_at(36_001)
  expect run_until(edit world, 5, now => now.journey.steps == 35_990)
  world.call_frost()
  expect run_until(edit world, 1, now => glints(now) != [])
  expect run_until(edit world, 1, now => now.journey.ending == :lost)
  expect glints(world) == []
}

test "a glint is brighter than snow and has blue points, by day and by night" {
  (sky, glint) = (Sky(each(noon, midnight), 0.05), Glint { at: vec2(0, 0), radius: 0.5 })
  (heart, point) = (glint.color_at(vec2(0, 0), sky), glint.color_at(vec2(0.38, 0), sky))
  expect heart.a == 1 and heart.g > (snow.color * sky.level_light()).g * 2
  expect point.a == 1 and point.b > point.r * 4
  expect glint.color_at(vec2(0.25, 0.25), sky).a == 0
}
