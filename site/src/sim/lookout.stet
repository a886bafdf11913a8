// Measures the pack in whole centimeters, for the rules to say where the bear can go.
import shading { Vec2, vec2 }
import ../rules/chart { Outline, Outlines, Point, Side }
import ../rules/ice { FloeId }
import ../rules/route { Survey, is_bridge }
import ../rules/ways { Step, Ways }
import ./contacts { Contact }
import ./floe { Floe, Floes }
import ./pack { Pack }

// A floe counts only within this many meters north or south of the middle. Every window shows that.
pub const limit: F32 = 17

const half_centimeters: [Vec2; 4] = [
  vec2(-0.005, -0.005), vec2(0.005, -0.005), vec2(-0.005, 0.005), vec2(0.005, 0.005),
]

fn point_of(at: Vec2) -> Point {
  Point { x: (at.x * 100).round().to_int_clamped(), y: (at.y * 100).round().to_int_clamped() }
}

pub fn place_of(point: Point) -> Vec2 { vec2(F32(point.x), F32(point.y)) / 100 }

pub fn outlines(floes: Floes) -> Outlines {
  claim every id: FloeId {
    result.has(id) == (floes.get(id) is some(floe) and is_within_limits(floe))
  }

  claim every id, outline in result { outline == outline_of(floes[id]) }

  var charted: Outlines = Map()
  for id, floe in floes {
    if is_within_limits(floe) { charted[id] = outline_of(floe) }
  }

  charted
}

pub fn is_within_limits(floe: Floe) -> Bool { floe.at.y.abs() < limit }

fn outline_of(floe: Floe) -> Outline { Outline { corners: floe.outline.corners.map(point_of) } }

pub fn survey(pack: Pack, need: Size) -> Survey {
  claim if result.route is some(route) {
    is_bridge(route.steps, pack.ice, outlines(pack.floes), need)
  }

  claim result.has_sound_ways(pack.ice, outlines(pack.floes), need)

  // A steady order keeps the route from flickering between two that are equally short.
  contacts = pack.contacts.sorted_by(contact => contact.pair.rank())
  Survey(contacts.flat_map(touches_at), pack.ice, outlines(pack.floes), need)
}

// A contact with a shore may be so near the floe's edge that rounding leaves it out. So the survey
// is given all four points around it.
fn touches_at(contact: Contact) -> List<Step> {
  (pair, at) = (contact.pair, contact.overlap.at)
  offsets = if pair.other is :shore(_) { half_centimeters[..] } else { [Vec2.zero()][..] }
  offsets.map(offset => Step { from: :floe(pair.floe), to: pair.other, at: point_of(at + offset) })
}

// The tip of each shore, where the strait is narrowest.
pub fn headland(side: Side) -> Vec2 {
  if side == :west { vec2(-15.1, 1.5) } else { vec2(15.2, -1.5) }
}

// A stretch of water, from its brink on the way from the west shore to the one on the way east.
pub data Gap { west: Vec2, east: Vec2 }

pub fn Gap.width(self) -> F32 { (@east - @west).length() }

// The nearest corners of the two arms of a bridge between the headlands, where the squall builds.
pub fn gap(pack: Pack, found: Survey) -> Gap {
  var narrowest = Gap { west: headland(:west), east: headland(:east) }
  eastern = brinks(pack, found.ways_to(:east))
  for west in brinks(pack, found.ways_to(:west)) {
    for east in eastern {
      if (east - west).length() < narrowest.width() { narrowest = Gap { west, east } }
    }
  }

  narrowest
}

// A shore's headland, and the corners of the floes that lead to that shore.
fn brinks(pack: Pack, ways: Ways) -> List<Vec2> {
  var places: List<Vec2> = [headland(ways.goal)]
  for place, _ in ways.next {
    if place is :floe(id) { places.extend(pack.floes[id].outline.corners) }
  }

  places
}
