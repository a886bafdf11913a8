import shading { vec2 }
import ./dice { Dice }
import ./helpers { run }
import ./lookout
import ./staged { add_square, bridge, open_water }
import ./world { step_seconds }

test "the swell leaves the bridge for eight seconds, and then cracks every floe of it" {
  var pack = bridge()
  for k in 0..80 { step(edit pack, F32(k) / 10, 0.1) }
  expect pack.floes.size == 8
  for k in 80..100 { step(edit pack, F32(k) / 10, 0.1) }
  run(edit pack, 3)
  expect pack.floes.size >= 16 and lookout.survey(pack, 30).route is none
}

// Runs a whole swell over floes that keep their speed, and calls `meanwhile` after each step.
fn roll_over(edit pack: Pack, meanwhile: fn(edit Pack, F32)) {
  for k in 1..=15 * 60 {
    rested = F32(k) * step_seconds
    step(edit pack, rested, step_seconds)
    meanwhile(edit pack, crest(rested))
    for id, edit floe in pack.floes { floe.advance(pack.ice.slab(id), step_seconds) }
  }
}

fn volume_afloat(pack: Pack) -> Int { pack.ice.slabs.values().sum(slab => slab.volume) }

test "the swell takes a tenth from a floe that's still, or drifting either way, and no more" {
  var pack = open_water()
  for (x, southward) in [(-8, 0), (0, -1), (8, 1)] {
    id = add_square(edit pack, vec2(F32(x), 0), 4, 40)
    pack.floes[id].velocity = vec2(0, F32(southward))
  }

  slush = pack.ice.slush
  roll_over(edit pack, (edit _, _) => {})
  expect pack.ice.slush - slush == 3 * 640_000
  expect pack.ice.slabs.map((_, slab) => slab.thickness()) == List.filled(6, 36)
  expect pack.ice.slush + volume_afloat(pack) == 260_000_000
}

// Throws the floes about, and now and then cracks one that the crest is near, as the tide might.
fn jostle(edit pack: Pack, crest_y: F32) {
  for id in pack.floes.keys() {
    edit floe = pack.floes[id]
    if pack.dice.chance(0.05) { floe.velocity = pack.dice.within(6) }
    if floe.at.y.abs() > 24 { floe.velocity.y = -floe.at.y.sign() }
    is_near = (floe.at.y - crest_y).abs() < 1.5
    if is_near and pack.ice.slab(id).area > 4 * square_meter and pack.dice.chance(0.03) {
      weathering.crack(edit pack, id)
    }
  }
}

test "each swell washes all of a floe's ice just once, however it moves or breaks" (seed: Int) {
  var pack = Pack { dice: Dice(seed) }
  (y, area) = (pack.dice.between(-24, 24), pack.dice.roll(5000, 300_000))
  _ = pack.freeze(vec2(0, y), area, 40)
  for _ in 0..2 {
    before = volume_afloat(pack)
    roll_over(edit pack, (edit afloat, crest_y) => jostle(edit afloat, crest_y))

    // Each piece's tenth is rounded down to a whole cm³.
    expect 0 <= before / 10 - (before - volume_afloat(pack)) <= pack.floes.size
  }
}

test "the swell leaves a floe that's rafting as it passes, and ice that freezes behind it" {
  var pack = open_water()
  base = add_square(edit pack, vec2(0, 0), 2, 40)
  roll_over(edit pack, (edit afloat, crest_y) => {
    afloat.floes[base].is_ridden = crest_y < 0.5
    if afloat.floes.size == 1 and crest_y > 10 {
      _ = add_square(edit afloat, vec2(0, crest_y - 0.5), 2, 20)
      _ = add_square(edit afloat, vec2(5, crest_y + 0.05), 2, 20)
    }
  })

  expect pack.ice.slabs.map((_, slab) => slab.thickness()) == [40, 20, 18]
}
