import shading { vec2 }
import ./helpers { held_at, run }
import ./staged { add_square, open_water }

// Two floes side by side, after the wind has drawn them together.
fn pressed(west: (Int, Size), east: (Int, Size)) -> Pack {
  var pack = open_water()
  _ = add_square(edit pack, vec2(-2, 0), F32(west.0), west.1)
  _ = add_square(edit pack, vec2(2, 0), F32(east.0), east.1)
  run(edit pack, 8, wind: held_at(vec2(0, 0)))
  pack
}

test "the wind rafts two thin floes into a ridge that carries the bear" {
  pack = pressed((3, 20), (3, 18))
  expect pack.floes.keys() == [0] and pack.ice.slabs.keys() == [0]
  expect pack.ice.slab(0) == Slab { area: 97_200, volume: 90_000 * 38 }
  expect pack.floes[0].ridge.size > 10 and not pack.is_rafting(0)
}

test "a wide thin floe joins a small thick one, and not the other way round" {
  expect pressed((4, 20), (2, 30)).floes.keys() == [1]
}

test "floes that carry the bear don't raft" { expect pressed((3, 30), (3, 30)).floes.size == 2 }

test "nothing climbs the tallest ridges" { expect pressed((3, 75), (2, 10)).floes.size == 2 }

test "floes that bump without any wind don't raft" {
  var pack = open_water()
  _ = add_square(edit pack, vec2(-0.7, 0), 2, 10)
  _ = add_square(edit pack, vec2(0.7, 0), 2, 10)
  run(edit pack, 5)
  expect pack.floes.size == 2
}
