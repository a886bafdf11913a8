import ./helpers { full_ebb, run }
import ./staged { add_square, open_water }

test "the current carries a floe south, and round the loop" {
  var pack = open_water()
  id = add_square(edit pack, vec2(0, 28), 2, 20)
  run(edit pack, 8, time: full_ebb)
  expect -30 < pack.floes[id].at.y < -24
}

test "a glancing blow pushes a floe aside, and spins it" {
  var pack = open_water()
  moving = add_square(edit pack, vec2(-2.5, 0), 2, 40)
  struck = add_square(edit pack, vec2(0, 1.4), 2, 40)
  pack.floes[moving].velocity = vec2(4, 0)
  run(edit pack, 1)
  expect pack.floes[struck].at.x > 0.4 and pack.floes[struck].angle > 0.2
}

test "a floe can't be driven onto the land" {
  var pack = open_water()
  side: F32 = each(-1, 1)
  id = add_square(edit pack, vec2(13 * side, 0), 2, 40)
  pack.floes[id].velocity = vec2(6 * side, 0)
  run(edit pack, 2)
  expect pack.floes[id].outline.corners.all(corner => sea.inland(corner) < 0.2)
}

test "floes touch across the ends of the loop" {
  var pack = open_water()
  _ = add_square(edit pack, vec2(0, 29.1), 2, 20)
  _ = add_square(edit pack, vec2(0, -29.1), 2, 20)
  expect contacts.find(pack.floes).map(contact => contact.overlap.normal) == [vec2(0, 1)]
}

test "a new strait is full of floes, most of them thin" {
  pack = Pack.scattered(each(1, 2, 3))
  expect pack.floes.size > 150
  expect 5 < pack.ice.slabs.count((_, slab) => slab.carries(30)) < 15
}
