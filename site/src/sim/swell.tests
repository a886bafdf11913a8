import shading { vec2 }
import ./helpers { add_square, bridge, open_water, run }
import ./lookout
import ./world { step_seconds }

test "the swell leaves the bridge for eight seconds, and then cracks every floe of it" {
  var pack = bridge()
  for k in 0..80 { step(edit pack, F32(k) / 10, 0.1) }
  expect pack.floes.size == 8
  for k in 80..100 { step(edit pack, F32(k) / 10, 0.1) }
  run(edit pack, 3)
  expect pack.floes.size >= 16 and lookout.survey(pack, 30).route is none
}

// Runs a whole swell over floes that keep their speed, and calls `meanwhile` after each step.
fn roll_over(edit pack: Pack, meanwhile: fn(edit Pack, F32)) {
  for k in 1..=15 * 60 {
    rested = F32(k) * step_seconds
    step(edit pack, rested, step_seconds)
    meanwhile(edit pack, crest(rested))
    for id, edit floe in pack.floes { floe.advance(pack.ice.slab(id), step_seconds) }
  }
}

fn volume_afloat(pack: Pack) -> Int { pack.ice.slabs.values().sum(slab => slab.volume) }

test "the swell takes a tenth from a floe that's still, or drifting either way, and no more" {
  var pack = open_water()
  for (x, southward) in [(-8, 0), (0, -1), (8, 1)] {
    id = add_square(edit pack, vec2(F32(x), 0), 4, 40)
    pack.floes[id].velocity = vec2(0, F32(southward))
  }

  slush = pack.ice.slush
  roll_over(edit pack, (edit _, _) => {})
  expect pack.ice.slush - slush == 3 * 640_000
  expect pack.ice.slabs.map((_, slab) => slab.thickness()) == List.filled(6, 36)
  expect pack.ice.slush + volume_afloat(pack) == 260_000_000
}
