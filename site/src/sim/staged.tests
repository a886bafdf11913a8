// Ice, families and worlds that are laid out just so, for tests. helpers.tests sets them going.
import shading { Vec2, vec2 }
import ../rules/ice { FloeId, Slab }
import ../rules/journey { Journey, under_way }
import ../rules/ways { Place }
import ./bear { Bear, Rank }
import ./contacts
import ./dice { Dice }
import ./family { Family, family_of }
import ./floe { Floe }
import ./helpers { run_until }
import ./pack { Pack, square_meter }
import ./polygon { Polygon }
import ./sea
import ./weathering
import ./world { World, with_pack, world_of }

pub fn open_water() -> Pack { Pack { dice: Dice(1) } }

// Adds a square floe, whose side is in meters.
pub fn add_square(edit pack: Pack, at: Vec2, side: F32, thickness: Size) -> FloeId {
  area = (side * side * square_meter).round().to_int_clamped()
  id = pack.freeze(at, area, thickness) else panic("the slush ran out")
  square = Polygon { corners: [vec2(-1, -1), vec2(1, -1), vec2(1, 1), vec2(-1, 1)] }
  pack.floes[id] = Floe(square.normalized(), pack.ice.slab(id), at, 0)
  id
}

pub fn move_to(edit pack: Pack, id: FloeId, at: Vec2) {
  pack.floes[id].at = at
  pack.floes[id].lay_out()
  pack.contacts = contacts.find(pack.floes)
}

pub fn wear_to(edit pack: Pack, id: FloeId, thickness: Size) {
  area = pack.ice.slab(id).area
  pack.ice.wear(id, Slab { area, volume: area * thickness })
  pack.floes[id].thickness = F32(thickness)
}

// A line of floes, each 4 m across and 40 cm thick, that runs east from the first. Their ids count
// from 0.
pub fn row_of(count: Int, first: Vec2, spacing: F32) -> Pack {
  var pack = open_water()
  for k in 0..count {
    _ = add_square(edit pack, first + vec2(F32(k) * spacing, 0), 4, 40)
  }

  pack.contacts = contacts.find(pack.floes)
  pack
}

// This runs from shore to shore, along the middle.
pub fn bridge() -> Pack { row_of(8, vec2(-13.35, 0), 3.82) }

// This runs from shore to shore, just inside the southern limit.
pub fn southern_bridge() -> Pack { row_of(11, vec2(-19.2, 16), 3.85) }

// This stops just short of each shore.
pub fn loose_span() -> Pack { row_of(8, vec2(-12.8, 0), 25.6 / 7) }

// The bridge, but its fourth floe is only this thick.
pub fn weak_bridge(thickness: Size) -> Pack {
  var pack = bridge()
  wear_to(edit pack, 3, thickness)
  pack
}

// The bridge, but with a smaller floe for the fourth, which leaves 2.4 m of water in the middle.
pub fn broken_bridge() -> Pack {
  var pack = bridge()
  move_to(edit pack, 3, vec2(0, 25))
  _ = add_square(edit pack, vec2(-3.17, 0), 1.4, 40)
  pack.contacts = contacts.find(pack.floes)
  pack
}

// Floes of many shapes lie across the strait, whole and cracked. Some are too thin for 30 cm.
pub fn jumble(seed: Int, count: Int, scatter: F32) -> Pack {
  var pack = Pack { dice: Dice(seed) }
  y = pack.dice.between(-18, 18)
  (west, east) = (vec2(sea.coasts(y).x, y), vec2(sea.coasts(y).y, y))
  for k in 0..count {
    at = west.mix(east, F32(k + 1) / F32(count + 1)) + pack.dice.within(scatter)
    (area, thickness) = (pack.dice.roll(40_000, 160_000), pack.dice.roll(29, 36))
    id = pack.freeze(at, area, thickness) else panic("the slush ran out")
    for _ in 0..pack.dice.roll(-2, 3) { weathering.crack(edit pack, id) }
  }

  pack.contacts = contacts.find(pack.floes)
  pack
}

// Floes 3 m across lie far apart in open water. A block too thick to matter takes up the slush, so
// that no young ice forms to jostle them.
pub fn lone_floes(thicknesses: [Size]) -> Pack {
  var pack = open_water()
  for k, thickness in thicknesses {
    _ = add_square(edit pack, vec2(F32(k) * 8 - 8, 0), 3, thickness)
  }

  _ = add_square(edit pack, vec2(0, 25), 3, 2500)
  pack
}

// The same family, but one bear is here. The mother's rank is 0, and a swimmer has no footing.
pub fn with_bear(rank: Rank, at: Vec2, footing: Place?, family: Family = Family()) -> Family {
  var bears = copy family.bears
  (bears[rank].at, bears[rank].footing) = (at, footing)
  family_of(bears, family.crossings)
}

// On the second crossing, the mother and the second cub are in the west, and the first cub is here.
pub fn with_cub_behind(at: Vec2, footing: Place?) -> Family {
  second = family_of([Bear(0, :west, 3), Bear(1, :east, 3), Bear(2, :west, 6)], 1)
  with_bear(1, at, footing, family: second)
}

// All four are still on the east shore.
pub fn on_last_crossing() -> Family {
  family_of(List.filled_by(4, rank => Bear(rank, :east, 3 + F32(rank) * 2)), 3)
}

// On the fourth crossing, three bears have landed, and the last cub is on the bridge's last floe.
fn nearly_home() -> Family {
  last = Bear { ..Bear(3, :east, 3), at: vec2(-13, 0), facing: vec2(-1, 0), footing: :floe(0) }
  family_of([Bear(0, :west, 6), Bear(1, :west, 8), Bear(2, :west, 10), last], 3)
}

// A world whose ice lies just so, a minute into the game.
pub fn world_with(
  take pack: Pack,
  take family: Family = Family(),
  journey: Journey = under_way(3600),
) -> World {
  world_of(pack, family, journey, 3600)
}

// The last cub lands in the step that brings the journey's time to this.
pub fn landing_at(steps: Size) -> World {
  require 3600 <= steps <= 36_001

  var trial = world_with(bridge(), family: nearly_home(), journey: under_way(0))
  expect run_until(edit trial, 5, now => now.family.bears[3].footing == :shore(:west))
  world_with(bridge(), family: nearly_home(), journey: under_way(steps - trial.journey.steps))
}

// The same world, with one more floe, which is too small for the swell to crack.
pub fn with_floe(world: World, at: Vec2, thickness: Size) -> (World, FloeId) {
  var pack = copy world.pack
  id = add_square(edit pack, at, 2.5, thickness)
  (with_pack(world, pack), id)
}
