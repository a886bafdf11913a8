import ../sim/helpers { run }
import ../sim/lookout
import ../sim/staged { bridge }
import ./snow

test "the glowing line runs from shore to shore, and never over water" {
  var pack = bridge()
  run(edit pack, 5)
  points = line(lookout.survey(pack, 30).route else panic("no route"), pack.floes)
  expect points[0].x < -16 and points[points.size - 1].x > 16
  for at in points {
    expect sea.inland(at) > 0 or pack.floes.any((_, floe) => floe.outline.distance_to(at) < 0)
  }
}

test "the line keeps to firm footing over the crooked bridges that the squall builds" {
  set_time_limit(2m)
  var world = World(each(3, 4))
  while world.need() == 30 {
    world.step(none)
    expect world.time() < 600
    route = world.bridge.survey.route else continue
    thick = world.pack.floes.filter((id, _) => world.pack.ice.slab(id).thickness() >= world.need())
    points = line(route, world.pack.floes)
    expect sea.inland(points[0]) > 0 and points[0].x < 0
    expect sea.inland(points[points.size - 1]) > 0 and points[points.size - 1].x > 0
    for k in 1..points.size {
      for at in [points[k], points[k].mix(points[k - 1], 0.5)] {
        expect sea.inland(at) > -0.01 or thick.any((_, floe) => floe.outline.distance_to(at) < 0.01)
      }
    }
  }
}

test "dots mark only the ice that would carry the bear" {
  pack = bridge()
  expect dots(lookout.survey(pack, 40).ways_to(:west), pack.floes).size > 50
  expect dots(lookout.survey(pack, 41).ways_to(:west), pack.floes).is_empty()
}

test "a dot stands out from the snow at every hour" {
  sky = Sky(F32(each(0..21)) * 10, 0.05)
  snow_light = (snow.color * sky.level_light()).g
  (center, rim) = (dot_at(0, sky), dot_at(0.19, sky))
  expect center.a == 1 and center.g < snow_light / 10
  expect rim.a > 0.99 and (sky.night < 1 or rim.g > snow_light * 4)
}
