fn add_floe(edit ice: Ice, area: Area, thickness: Size) -> FloeId {
  ice.freeze(area, thickness) else panic("the slush ran out")
}

test "two thin floes raft into one that carries the bear" {
  var ice = Ice()
  (rider, base) = (add_floe(edit ice, 1000, 20), add_floe(edit ice, 1000, 20))
  expect not ice.slab(base).carries(30)
  ice.raft(rider, base, 25)
  expect ice.slabs.values() == [Slab { area: 1250, volume: 40_000 }]
  expect ice.slab(base).carries(32) and not ice.slab(base).carries(33)
}

test "a wide film of ice doesn't thin the ridge that it rides onto" {
  var ice = Ice()
  (film, ridge) = (add_floe(edit ice, 9000, 1), add_floe(edit ice, 100, 50))
  ice.raft(film, ridge, 100)
  expect ice.slab(ridge).thickness() == 51
}

test "a scrap that can't add a centimeter leaves the floe as wide as it was" {
  var ice = Ice()
  (scrap, floe) = (add_floe(edit ice, 100, 5), add_floe(edit ice, 1000, 20))
  ice.raft(scrap, floe, 100)
  expect ice.slab(floe) == Slab { area: 1000, volume: 20_500 }
}

test "a break that doesn't divide evenly loses nothing" {
  var ice = Ice()
  floe = add_floe(edit ice, 3, 4)
  ice.wear(floe, Slab { area: 3, volume: 10 })
  piece = ice.split(floe, 1)
  expect (ice.slab(piece).volume, ice.slab(floe).volume) == (3, 7)
}

test "nothing freezes once the slush has run out" {
  var ice = Ice()
  floe = add_floe(edit ice, total_volume, 1)
  expect ice.freeze(1, 1) is none
  expect not ice.join()
  ice.crumble(floe)
  expect ice.join()
  ice.part()
  expect ice.slush == total_volume
}

test "a floe thickens with the very last of the slush, and not with less" {
  spare = each(5000, 4999)
  var ice = Ice()
  (floe, _) = (add_floe(edit ice, 1000, 27), add_floe(edit ice, total_volume - 27_000 - spare, 1))
  expect ice.thicken(floe, 5) == (spare == 5000)
  expect (ice.slab(floe).thickness(), ice.slush) == if spare == 5000 { (32, 0) } else { (27, 4999) }
}

test "the tally sorts floes by whether they carry the bear" {
  var ice = Ice()
  _ = (add_floe(edit ice, 1000, 29), add_floe(edit ice, 1000, 30), ice.join())
  expect ice.tally(30) == Tally { slush: total_volume - 79_000, thin: 49_000, thick: 30_000 }
}
