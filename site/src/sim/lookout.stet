// Measures the pack in whole centimeters, for the rules to say where the bear can go.
import shading { Vec2, vec2 }
import ../rules/chart { Outline, Outlines, Point }
import ../rules/ice { FloeId }
import ../rules/route { Survey, is_bridge }
import ../rules/ways { Step }
import ./contacts { Contact }
import ./floe { Floe, Floes }
import ./pack { Pack }

// A floe counts only within this many meters north or south of the middle. Every window shows that.
pub const limit: F32 = 17

const half_centimeters: [Vec2; 4] = [
  vec2(-0.005, -0.005), vec2(0.005, -0.005), vec2(-0.005, 0.005), vec2(0.005, 0.005),
]

fn point_of(at: Vec2) -> Point {
  Point { x: (at.x * 100).round().to_int_clamped(), y: (at.y * 100).round().to_int_clamped() }
}

pub fn place_of(point: Point) -> Vec2 { vec2(F32(point.x), F32(point.y)) / 100 }

pub fn outlines(floes: Floes) -> Outlines {
  claim every id: FloeId {
    result.has(id) == (floes.get(id) is some(floe) and is_within_limits(floe))
  }

  claim every id, outline in result { outline == outline_of(floes[id]) }

  var charted: Outlines = Map()
  for id, floe in floes {
    if is_within_limits(floe) { charted[id] = outline_of(floe) }
  }

  charted
}

pub fn is_within_limits(floe: Floe) -> Bool { floe.at.y.abs() < limit }

fn outline_of(floe: Floe) -> Outline { Outline { corners: floe.outline.corners.map(point_of) } }

pub fn survey(pack: Pack, need: Size) -> Survey {
  claim if result.route is some(route) {
    is_bridge(route.steps, pack.ice, outlines(pack.floes), need)
  }

  claim result.has_sound_ways(pack.ice, outlines(pack.floes), need)

  // A steady order keeps the route from flickering between two that are equally short.
  contacts = pack.contacts.sorted_by(contact => contact.pair.rank())
  Survey(contacts.flat_map(touches_at), pack.ice, outlines(pack.floes), need)
}

// A contact with a shore may be so near the floe's edge that rounding leaves it out. So the survey
// is given all four points around it.
fn touches_at(contact: Contact) -> List<Step> {
  (pair, at) = (contact.pair, contact.overlap.at)
  offsets = if pair.other is :shore(_) { half_centimeters[..] } else { [Vec2.zero()][..] }
  offsets.map(offset => Step { from: :floe(pair.floe), to: pair.other, at: point_of(at + offset) })
}
