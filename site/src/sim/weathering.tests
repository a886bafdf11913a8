import shading { vec2 }
import ./dice { Dice }
import ./staged { add_square, open_water }

test "a crack leaves two pieces that lie where the floe did, and have all its ice" (seed: Int) {
  var pack = Pack { dice: Dice(seed) }
  id = add_square(edit pack, vec2(3, 4), 4, 35)
  outline = copy pack.floes[id].outline
  crack(edit pack, id)
  expect pack.ice.slabs.map((_, slab) => slab.thickness()) == [35, 35]
  expect pack.ice.slabs.values().sum(slab => slab.volume) == 160_000 * 35
  for piece, slab in pack.ice.slabs {
    expect (pack.floes[piece].outline.area() * square_meter).is_near(F32(slab.area), 1)
  }

  expect pack.floes.all(
    (_, piece) => piece.outline.corners.all(at => outline.distance_to(at).abs() < 0.01)
  )
  expect (pack.floes[0].outline.overlap(pack.floes[1].outline)?.depth else 0) < 0.01
}

test worn {
  Slab { area: 70_000, volume: 3_500_000 } => Slab { area: 70_000, volume: 3_493_750 }
  Slab { area: 40_000, volume: 400_000 }   => Slab { area: 39_650, volume: 396_500 }
}

test "a scrap crumbles, and new thin floes freeze" {
  var pack = open_water()
  scrap = pack.freeze(vec2(0, 0), 2000, 10) else panic("the slush ran out")
  for _ in 0..100 { step(edit pack, 0, 0.1) }
  expect not pack.floes.has(scrap) and pack.floes.size > 20
  expect pack.ice.slabs.all((_, slab) => not slab.carries(30))
}
