import ../rules/ice { Slab }
import ../sim/dice { Dice }
import ../sim/hard_frost
import ../sim/sea
import ../sim/staged { add_square, bridge, move_to, open_water, southern_bridge }
import ../sim/world { World }
import ./sky { midnight, noon }
import ./viewport { Viewport }

// The corners of the shape that the shaders are given, on the map.
fn corners_of(plate: Plate) -> List<Vec2> {
  edges = plate.edges.filter(edge => edge.normal != Vec2.zero())
  List.filled_by(edges.size, k => {
    (one, next) = (edges[k], edges[(k + 1) % edges.size])
    spot = (one.normal * next.offset - next.normal * one.offset).perpendicular()
    plate.at + (spot / one.normal.cross(next.normal)).rotate(plate.turn)
  })
}

// This is in cm², as a slab's is.
fn area_of(plate: Plate) -> F32 {
  corners = corners_of(plate).map(corner => (corner - plate.at) * 100)
  var doubled: F32 = 0
  for k, corner in corners { doubled += corner.cross(corners[(k + 1) % corners.size]) }
  doubled / 2
}

test "a floe stops being white as soon as it's too thin for her" {
  var pack = bridge()
  expect Plate(pack, 3, 40).snow_cover == 1
  pack.ice.wear(3, Slab { area: 160_000, volume: 160_000 * 40 - 1 })
  expect Plate(pack, 3, 40).snow_cover == 0
}

test "a floe that's moved beyond the limit is dimmed, and leaves a marked gap in its bridge" {
  var pack = southern_bridge()
  expect World.of(pack).bridge.survey.route is not none
    and not plates_of(pack, 30).any(plate => plate.is_dimmed)

  move_to(edit pack, 7, vec2(7.75, 17.5))
  expect pack.contacts.count(contact => contact.pair.has(7)) == 2
  expect pack.floes.keys().filter(id => Plate(pack, id, 30).is_dimmed) == [7]
  world = World.of(pack)
  [gap] = world.bridge.shortfall.marked.gaps else panic("there isn't just one gap")
  expect world.bridge.survey.route is none
  expect gap.west.x.is_near(5.9, 0.01) and gap.east.x.is_near(9.6, 0.01)
}

test "a frost turns a floe white at once if it will now carry her, or gray if it's beyond the limit" {
  y = F32(each(0, 18))
  var pack = open_water()
  for k, thickness in [19, 24, 27, 40] {
    _ = add_square(edit pack, vec2(F32(k) * 5 - 8, if k == 2 { y } else { 0 }), 4, thickness)
  }

  outlines = pack.floes.values().map(floe => floe.outline)
  hard_frost.strike(edit pack)
  plates = pack.floes.keys().map(id => Plate(pack, id, 30))
  expect pack.ice.slabs.values().map(slab => slab.thickness()) == [24, 29, 32, 45]
  expect pack.floes.values().map(floe => floe.outline) == outlines
  expect plates.map(plate => plate.snow_cover) == [0, 0, 1, 1]
  expect plates.map(plate => plate.is_dimmed) == [false, false, y == 18, false]
  expect World.of(pack).bridge.shortfall.marked.places.has(:floe(2)) == (y == 0)
}

fn color_of_floe(y: F32, thickness: Size, sky: Sky) -> Rgb {
  var pack = open_water()
  id = add_square(edit pack, vec2(0, y), 4, thickness)
  (Plate(pack, id, 30).top_at(vec2(0, y), sky) else panic("it isn't drawn")).rgb()
}

test "dimmed ice is darker than ice that counts, and isn't blue as thin ice is" {
  (sky, y) = (Sky(each(noon, midnight), 0.05), F32(each(-17.5, 17.5)))
  (dim, thin) = (color_of_floe(y, 40, sky), color_of_floe(y, 29, sky))
  expect dim.g < color_of_floe(y * 0.96, 40, sky).g / 2
  expect dim.b < dim.r * 1.5 and thin.b > thin.r * 2
}

fn is_drawn_at(pack: Pack, at: Vec2) -> Bool {
  plates_of(pack, 30).any(plate => plate.outside(plate.spot_at(at), 0) < 0)
}

test "a wide floe that has gone round the loop still shows at the edge of a square window" {
  var pack = open_water()
  id = add_square(edit pack, vec2(0, -29.9), 5, 40)
  pack.floes[id].angle = 0.785
  pack.floes[id].lay_out()
  expect is_drawn_at(pack, Viewport(1).place(vec2(0.5, 1)))
}

test "every part of a floe is drawn, wherever it is on the loop" (seed: Int) {
  var pack = Pack { dice: Dice(seed) }
  (y, area) = (pack.dice.between(-30, 30), pack.dice.roll(5000, 400_000))
  id = pack.freeze(vec2(0, y), area, 40) else panic("the slush ran out")
  floe = pack.floes[id]
  for corner in floe.outline.corners {
    expect is_drawn_at(pack, sea.on_loop(floe.at.mix(corner, 0.95)))
    expect not is_drawn_at(pack, sea.on_loop(floe.at.mix(corner, 1.05)))
  }
}

// What the ledger said of a floe, and the last time that it did.
data Record { area: F32, thickness: F32, until: F32 }

// A floe eases toward its slab, so it may be drawn as anything that the slab has lately been.
fn expect_true_to_records(plate: Plate, records: [Record], world: World, is_riding: Bool) {
  area = area_of(plate)
  expect records.any(record => area < record.area * 1.01)

  // A rider shrinks as it breaks up.
  expect is_riding or records.any(record => area > record.area * 0.99)

  latest = records.filter(record => record.until > world.time() - 1.5)
  need = F32(world.need())
  expect latest.any(record => plate.strength * need < record.thickness + 0.2)
  expect latest.any(record => plate.strength * need > record.thickness - 0.2)
  if latest.all(record => record.thickness >= need) { expect plate.snow_cover > 0.99 }
}

fn expect_drawn_as_in_ledger(world: World, edit history: Map<FloeId, List<Record>>) {
  for id, slab in world.pack.ice.slabs {
    now = Record {
      area: F32(slab.area),
      thickness: F32(slab.volume / slab.area),
      until: world.time(),
    }

    edit records = history.get_or_insert(id, [])

    if records.is_empty() and now.until > 0 {
      // A new floe may have been worn in the step that made it, and young ice grows from nothing.
      records.push(Record { ..now, thickness: now.thickness + 1 })
      if now.thickness < 24 { records.push(Record { ..now, area: 0, thickness: 0 }) }
    }

    records.retain(
      past => past.until > now.until - 4
        and (past.area, past.thickness) != (now.area, now.thickness)
    )
    records.push(now)

    (floe, plate) = (world.pack.floes[id], Plate(world.pack, id, world.need()))
    expect_true_to_records(plate, records, world, floe.ride is not none)
    if slab.volume < world.need() * slab.area { expect plate.snow_cover == 0 }

    // White ice is drawn just where the survey takes it to be.
    if plate.snow_cover > 0 {
      expect corners_of(plate).all(corner => floe.outline.distance_to(corner).abs() < 0.005)
    }
  }
}

test "through a wild wind, a crossing and its swell, each floe is drawn as the ledger has it" {
  set_time_limit(5m)
  var world = World(3), dice = Dice(3), history = Map<FloeId, List<Record>>()
  expect_drawn_as_in_ledger(world, edit history)

  // The squall only comes back to build the bridge if it had the wind first.
  while not world.journey.is_helped() {
    world.step(none)
    expect_drawn_as_in_ledger(world, edit history)
  }

  for _ in 0..10 {
    pointer = dice.within(15)
    for _ in 0..90 {
      world.step(pointer)
      expect_drawn_as_in_ledger(world, edit history)
    }
  }

  while world.need() == 30 {
    world.step(none)
    expect_drawn_as_in_ledger(world, edit history)
    expect world.time() < 600
  }
}
