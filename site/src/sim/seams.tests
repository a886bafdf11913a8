import shading { vec2 }
import ../rules/ice { seam_volume }
import ./helpers { full_ebb, run }
import ./staged { add_square, open_water }

fn frozen_pair(thickness: Size) -> Pack {
  var pack = open_water()
  _ = add_square(edit pack, vec2(-1.43, 0), 3, thickness)
  _ = add_square(edit pack, vec2(1.43, 0), 3, thickness)
  run(edit pack, 3)
  pack
}

test "resting edges freeze together out of the slush" {
  pack = frozen_pair(40)
  expect pack.seams.keys() == [Pair { floe: 0, other: :floe(1) }]
  expect pack.ice.slush == ice.total_volume - 2 * 90_000 * 40 - seam_volume
}

test "a tug that parts thin floes leaves thick ones touching" {
  thickness = each(12, 40)
  var pack = frozen_pair(thickness)
  expect pack.seams.size == 1
  pack.floes[1].velocity = vec2(2, 0)
  run(edit pack, 1)
  left = if thickness == 40 { 1 } else { 0 }
  expect (pack.seams.size, pack.ice.seams, pack.contacts.size) == (left, left, left)
}

test "a thick floe that's frozen to the shore holds against the tide" {
  var pack = open_water()
  id = add_square(edit pack, vec2(-13.7, 1.5), 3, 40)
  run(edit pack, 3)
  run(edit pack, 10, time: full_ebb)
  expect pack.seams.has(Pair { floe: id, other: :shore(:west) })
  expect (pack.floes[id].at.y - 1.5).abs() < 0.5
}

test "a seam doesn't outlast the edge that it froze to" {
  var pack = frozen_pair(40)
  pack.ice.wear(0, ice.Slab { area: 40_000, volume: 40_000 * 40 })
  run(edit pack, 2)
  expect pack.seams.is_empty() and pack.ice.seams == 0
}
