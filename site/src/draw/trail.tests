import ../sim/helpers { bridge, run }
import ../sim/lookout

test "the glowing line runs from shore to shore, and never over water" {
  var pack = bridge()
  run(edit pack, 5)
  points = line(lookout.survey(pack, 30).route else panic("no route"), pack.floes)
  expect points[0].x < -16 and points[points.size - 1].x > 16
  for at in points {
    expect sea.inland(at) > 0 or pack.floes.any((_, floe) => floe.outline.distance_to(at) < 0)
  }
}

test "dots mark only the ice that would carry the bear" {
  pack = bridge()
  expect dots(lookout.survey(pack, 40).ways_to(:west), pack.floes).size > 50
  expect dots(lookout.survey(pack, 41).ways_to(:west), pack.floes).is_empty()
}
