import shading { vec2 }
import ./helpers { held_at, run, slack_water }
import ./lookout
import ./shortfall { Shortfall }
import ./staged { add_square, open_water }
import ./world { step_seconds }

fn thicknesses(pack: Pack) -> List<Size> { pack.ice.slabs.values().map(slab => slab.thickness()) }

test "when the slush runs short, the floes nearest the middle get 5 cm, and the others nothing" {
  // These hold 258 m³. That leaves 2 m³ of slush, and each of the first three would take 0.8.
  var pack = open_water()
  for y in [-20, 9, -3] { _ = add_square(edit pack, vec2(0, F32(y)), 4, 25) }
  _ = add_square(edit pack, vec2(0, 25), 10, 246)
  strike(edit pack)
  expect thicknesses(pack) == [25, 30, 30, 246] and pack.ice.slush == 400_000
  expect pack.floes.values().map(floe => floe.thickness) == [25, 30, 30, 246]
}

test "a frost on a strait with no floes changes nothing" {
  var pack = open_water()
  strike(edit pack)
  expect pack.ice == open_water().ice
}

// Each floe has 5 cm more, unless it's beyond the limits and the slush ran out.
pub fn expect_frosted(before: Pack, after: Pack) {
  expect after.floes.keys() == before.floes.keys()
  for id, floe in before.floes {
    (was, now) = (before.ice.slab(id), after.ice.slab(id))
    is_left_out = floe.at.y.abs() > 17 and after.ice.slush < was.area * 5
    expect now.thickness() == was.thickness() + 5 or (is_left_out and now == was)
    expect now.area == was.area and after.floes[id].outline == floe.outline
  }
}

test "a frost at the start of any ice reaches every floe between the limits" (seed: Int) {
  before = Pack.scattered(seed)
  var after = copy before
  strike(edit after)
  expect_frosted(before, after)
}

test "a rider that a frost makes thick is no part of a chain, and all its ice ends in the ridge" {
  var pack = open_water()
  rider = add_square(edit pack, vec2(-2.4, 0), 2, 27)
  base = add_square(edit pack, vec2(0, 0), 3, 20)
  wind = held_at(vec2(-0.5, 0))
  for _ in 0..600 {
    if pack.floes[rider].ride is none { pack.step(wind, 30, slack_water, step_seconds) }
  }

  expect pack.floes[rider].ride is not none
  strike(edit pack)
  expect thicknesses(pack) == [32, 25]
  expect not Shortfall(pack, lookout.survey(pack, 30), 30).marked.places.has(:floe(rider))
  run(edit pack, 2)
  expect pack.floes.keys() == [base] and pack.ice.slab(base).volume == 40_000 * 32 + 90_000 * 25
}
