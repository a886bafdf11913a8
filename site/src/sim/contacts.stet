// Finds where floes touch each other and the shores, and pushes them apart.
import shading { Vec2, vec2 }
import ../rules/ice { FloeId }
import ../rules/ways { Place }
import ./floe { Floe, Floes }
import ./polygon { Overlap, Polygon }
import ./sea

// Edges are soft, and sink this far into each other before they push back.
pub const soft_edge: F32 = 0.17
const stiffness: F32 = 300
const damping: F32 = 0.4
const friction: F32 = 0.3

// A floe, and something that it meets. Of two floes, `floe` is the one with the lower id.
pub data Pair { floe: FloeId, other: Place }

// The overlap's normal points from the floe to the other.
pub data Contact { pair: Pair, overlap: Overlap }

pub fn Pair.has(self, id: FloeId) -> Bool { @floe == id or @other == :floe(id) }

// A key that sorts pairs by their ids.
pub fn Pair.rank(self) -> (FloeId, FloeId) {
  (@floe, if @other is :floe(id) { id } else { @floe })
}

// The thickness of the thinner of the two.
pub fn Pair.thickness(self, floes: Floes) -> F32 {
  own = floes[@floe].thickness
  if @other is :floe(id) { min(own, floes[id].thickness) } else { own }
}

// How fast the floe moves past the other, at this place.
pub fn Pair.slip(self, floes: Floes, at: Vec2) -> Vec2 {
  own = floes[@floe].velocity_at(at)
  if @other is :floe(id) { own - floes[id].velocity_at(at) } else { own }
}

// The impulse that it takes to change the slip by 1 m/s along `normal`.
pub fn Pair.mass(self, floes: Floes, at: Vec2, normal: Vec2) -> F32 {
  own = floes[@floe].give(at, normal)
  1 / (if @other is :floe(id) { own + floes[id].give(at, normal) } else { own })
}

// Pushes the floe one way, and the other the opposite way, unless it's a shore.
pub fn Pair.push(self, edit floes: Floes, at: Vec2, impulse: Vec2) {
  floes[@floe].push(at, impulse)
  if @other is :floe(id) { floes[id].push(at, impulse * -1) }
}

// The circle around a floe, which rules out most pairs cheaply.
data Bound { id: FloeId, at: Vec2, reach: F32 }

pub fn find(floes: Floes) -> List<Contact> {
  var bounds = List<Bound>(), found = List<Contact>()
  for id, floe in floes {
    if floe.ride is not none { continue }
    bounds.push(Bound { id, at: floe.at, reach: floe.reach })
    if grounding(floe) is some(overlap) {
      found.push(Contact {
        pair: Pair { floe: id, other: :shore(sea.nearest_side(floe.at)) },
        overlap,
      })
    }
  }

  for (first, second) in near_pairs(bounds) {
    if meeting(floes[first], floes[second]) is some(overlap) {
      found.push(Contact { pair: Pair { floe: first, other: :floe(second) }, overlap })
    }
  }

  found
}

// Sweeps from west to east, for the circles that overlap.
fn near_pairs(take bounds: List<Bound>) -> List<(FloeId, FloeId)> {
  bounds.sort_by(bound => bound.at.x - bound.reach)
  var pairs = List<(FloeId, FloeId)>()
  for k, one in bounds {
    for other in bounds[k + 1..] {
      span = one.reach + other.reach
      if other.at.x - one.at.x > span { break }
      if span < (other.at.y - one.at.y).abs() < sea.length - span { continue }
      if sea.offset(one.at, other.at).length() < span {
        pairs.push((min(one.id, other.id), max(one.id, other.id)))
      }
    }
  }

  pairs
}

// Two floes may meet across the ends of the loop.
fn meeting(floe: Floe, other: Floe) -> Overlap? {
  lap = vec2(0, ((floe.at.y - other.at.y) / sea.length).round() * sea.length)
  if lap.y == 0 { return floe.outline.overlap(other.outline) }
  floe.outline.overlap(Polygon { corners: other.outline.corners.map(corner => corner + lap) })
}

// A floe runs aground at its point that's farthest inland. That's one of its corners, or else where
// an edge passes a bend in the coast.
fn grounding(floe: Floe) -> Overlap? {
  if sea.inland(floe.at) < floe.reach * -1.4 { return none }
  var deepest = floe.at, depth = F32.min_value()
  for k, corner in floe.outline.corners {
    for place in sea.stops_between(corner, floe.outline.corner_after(k)) {
      if sea.inland(place) > depth { (deepest, depth) = (place, sea.inland(place)) }
    }
  }

  if depth <= 0 { return none }
  slant = sea.inland(deepest + vec2(0, 0.5)) - sea.inland(deepest - vec2(0, 0.5))
  normal = vec2(deepest.x.sign(), slant).normalize_or_zero()
  Overlap { at: deepest + (floe.at - deepest).normalize_or_zero() * (depth * 0.45), normal, depth }
}

pub fn Contact.push_apart(self, edit floes: Floes, seconds: F32) {
  Overlap { at, normal, depth } = @overlap
  if depth < soft_edge { return }
  (slip, tangent) = (@pair.slip(floes, at), normal.perpendicular())
  rebound = min(depth - soft_edge, 0.4) * stiffness * seconds + slip.dot(normal) * damping
  pressure = max(rebound, 0) * @pair.mass(floes, at, normal)
  grip = pressure * friction
  rubbing = (slip.dot(tangent) * @pair.mass(floes, at, tangent)).clamp(-grip, grip)
  @pair.push(edit floes, at, normal * -pressure - tangent * rubbing)
}
