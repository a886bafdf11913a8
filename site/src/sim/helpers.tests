import shading { Vec2, vec2 }
import ../rules/ice { FloeId, Slab }
import ./contacts
import ./dice { Dice }
import ./floe { Floe }
import ./pack { Pack, square_meter }
import ./polygon { Polygon }
import ./sea
import ./weathering
import ./wind { Wind }
import ./world { step_seconds }

// The tide stands still at the first of these times, and runs hardest at the second.
pub const slack_water: F32 = 45.5
pub const full_ebb: F32 = 19

pub fn open_water() -> Pack { Pack { dice: Dice(1) } }

// Adds a square floe, whose side is in meters.
pub fn add_square(edit pack: Pack, at: Vec2, side: F32, thickness: Size) -> FloeId {
  area = (side * side * square_meter).round().to_int_clamped()
  id = pack.freeze(at, area, thickness) else panic("the slush ran out")
  square = Polygon { corners: [vec2(-1, -1), vec2(1, -1), vec2(1, 1), vec2(-1, 1)] }
  pack.floes[id] = Floe(square.normalized(), pack.ice.slab(id), at, 0)
  id
}

// Eight floes, 40 cm thick, in a line from shore to shore.
pub fn bridge() -> Pack {
  var pack = open_water()
  for k in 0..8 {
    _ = add_square(edit pack, vec2(F32(k) * 3.82 - 13.35, 0), 4, 40)
  }

  pack.contacts = contacts.find(pack.floes)
  pack
}

// The same, but the fourth floe is only this thick.
pub fn weak_bridge(thickness: Size) -> Pack {
  var pack = bridge()
  pack.ice.wear(3, Slab { area: 160_000, volume: 160_000 * thickness })
  pack.floes[3].thickness = F32(thickness)
  pack
}

// The same, but with a smaller floe for the fourth, which leaves 2.4 m of water in the middle.
pub fn broken_bridge() -> Pack {
  var pack = bridge()
  move_to(edit pack, 3, vec2(0, 25))
  _ = add_square(edit pack, vec2(-3.17, 0), 1.4, 40)
  pack.contacts = contacts.find(pack.floes)
  pack
}

// Eight touching floes make a strip 4 m wide along the middle, that stops just short of each shore.
pub fn loose_span() -> Pack {
  var pack = open_water()
  for k in 0..8 {
    _ = add_square(edit pack, vec2(F32(k) * 25.6 / 7 - 12.8, 0), 4, 40)
  }

  pack.contacts = contacts.find(pack.floes)
  pack
}

// Eleven floes, 40 cm thick, in a line from shore to shore that's 16 m south of the middle.
pub fn southern_bridge() -> Pack {
  var pack = open_water()
  for k in 0..11 {
    _ = add_square(edit pack, vec2(F32(k) * 3.85 - 19.2, 16), 4, 40)
  }

  pack.contacts = contacts.find(pack.floes)
  pack
}

// Floes of many shapes lie across the strait, whole and cracked. Some are too thin for 30 cm.
pub fn jumble(seed: Int, count: Int, scatter: F32) -> Pack {
  var pack = Pack { dice: Dice(seed) }
  y = pack.dice.between(-18, 18)
  (west, east) = (vec2(sea.coasts(y).x, y), vec2(sea.coasts(y).y, y))
  for k in 0..count {
    at = west.mix(east, F32(k + 1) / F32(count + 1)) + pack.dice.within(scatter)
    (area, thickness) = (pack.dice.roll(40_000, 160_000), pack.dice.roll(29, 36))
    id = pack.freeze(at, area, thickness) else panic("the slush ran out")
    for _ in 0..pack.dice.roll(-2, 3) { weathering.crack(edit pack, id) }
  }

  pack.contacts = contacts.find(pack.floes)
  pack
}

pub fn move_to(edit pack: Pack, id: FloeId, at: Vec2) {
  pack.floes[id].at = at
  pack.floes[id].lay_out()
  pack.contacts = contacts.find(pack.floes)
}

pub fn held_at(place: Vec2) -> Wind {
  var wind = Wind()
  for _ in 0..60 { wind.step(place, step_seconds) }
  wind
}

// Runs the pack in a steady wind, with the tide held as it is at `time`.
pub fn run(edit pack: Pack, seconds: Int, time: F32 = slack_water, wind: Wind = Wind()) {
  for _ in 0..seconds * 60 { pack.step(wind, 30, time, step_seconds) }
}
