import shading { vec2 }
import ./search_model { distance_to_edge, least_water, water_between }
import ./staged { add_square, bridge, jumble, loose_span, move_to, open_water, row_of }
import ./world { World }

fn lack_of(pack: Pack, marked: [Place] = []) -> Shortfall {
  Shortfall(pack, lookout.survey(pack, 30), 30, marked: marked)
}

fn centimeters(lack: Shortfall) -> List<Int> {
  lack.marked.gaps.map(gap => (gap.width() * 100).round().to_int_clamped())
}

test "a lone floe splits the strait into two gaps, unless it's too thin" {
  (thickness, gaps) = each((30, List.filled(2, 1175)), (29, List.filled(1, 3035)))
  var pack = open_water()
  _ = add_square(edit pack, vec2(0, 0), 6.5, thickness)
  expect centimeters(lack_of(pack)) == gaps
  expect lack_of(pack).meters.is_near(F32(gaps.sum()) / 100, 0.005)
}

test "a span that's adrift lacks only the water at its ends" {
  expect centimeters(lack_of(loose_span())) == [27, 33]
}

test "a whole bridge lacks nothing" { expect lack_of(bridge()) == Shortfall {} }

test "an arm that's built away from the headlands has only the water ahead of it left" {
  pack = row_of(10, vec2(-17.5, 12), 3.85)

  // Its last corner is at (19.15, 10), and the coast runs from (20.1, 9) to (21.5, 12).
  expect lack_of(pack).meters.is_near(1.28, 0.01)
}

test "edges that overlap too slightly to be linked have a gap of no width" {
  var pack = bridge()
  for id in 0..4 { move_to(edit pack, id, vec2(F32(id) * 3.7 - 13.2, 0)) }
  move_to(edit pack, 4, vec2(1.897, 1))
  expect centimeters(lack_of(pack)) == [0]
  expect lack_of(pack).marked.gaps[0].west.x.is_near(-0.1, 0.01)
}

test "the marks keep to their chain until another is half a meter better" {
  var pack = open_water()
  (north, south) =
    (add_square(edit pack, vec2(0, -3), 4, 40), add_square(edit pack, vec2(0, 3), 3.9, 40))
  before = lack_of(pack).marked.places
  expect before == [:shore(:west), :floe(north), :shore(:east)]

  // The first of these sizes makes the southern chain 43 cm better, and the second makes it 53.
  for (side, marked) in [(F32(4.6), north), (F32(4.7), south)] {
    pack.floes[south].size = side
    pack.floes[south].lay_out()
    expect lack_of(pack).marked.places[1] == :floe(south)
    expect lack_of(pack, before).marked.places[1] == :floe(marked)
    expect lack_of(pack, before).meters == lack_of(pack).meters
  }
}

// The marks lie on a chain of firm places, and each spans the narrowest water between two of them.
fn expect_true_marks(world: World) {
  Chain { places, gaps } = world.bridge.shortfall.marked
  expect gaps.is_empty() == (world.bridge.survey.route is not none)
  if gaps.is_empty() { return }

  firm = search_model.firm_places(world.pack, world.need())
  expect places.first() == :shore(:west) and places.last() == :shore(:east)
  expect places.all(place => firm.has(place))
  var spanned = 0
  for k in 1..places.size {
    water = water_between(places[k - 1], places[k], world.pack)
    is_marked = gaps.get(spanned) is some(gap)
      and distance_to_edge(gap.west, places[k - 1], world.pack) < 0.001
      and distance_to_edge(gap.east, places[k], world.pack) < 0.001
      and gap.width().is_near(water, 0.002)
    expect is_marked or water == 0
    if is_marked { spanned += 1 }
  }

  expect spanned == gaps.size
  expect -0.001 < world.bridge.shortfall.marked.meters() - world.bridge.shortfall.meters < 0.501
}

test "the water that's left in a jumble of floes is what a plain search finds" (seed: Int) {
  set_time_limit(2m)
  for (count, scatter) in [(22, F32(1)), (14, F32(3)), (6, F32(5))] {
    world = World.of(jumble(seed, count, scatter))
    expect world.bridge.shortfall.meters.is_near(least_water(world.pack, 30), 0.002)
    expect_true_marks(world)
  }
}

test "the marks are true at each step of a crossing and its swell" {
  set_time_limit(5m)
  var world = World(3)
  for k in 0..120 * 60 {
    world.step(none)
    expect_true_marks(world)
    if k % 30 == 0 {
      expect world.bridge.shortfall.meters.is_near(least_water(world.pack, world.need()), 0.002)
    }
  }
}
