// A slow, plain search over the floes afloat, to compare surveys and shortfalls with. It has its
// own geometry, and uses no contact, no rounded outline and none of the rules' code.
import shading { Vec2, vec2 }
import ../rules/chart { Side, east_coast, west_coast }
import ../rules/route { Survey }
import ../rules/ways { Place }
import ./floe { Floe }
import ./pack { Pack }

// A survey works in whole centimeters. It has to see a link where a point is this far inside both
// places, and mustn't see one unless a point is within this much of both.
const clearly: F32 = 0.03
const nearly: F32 = 0.01

// The points for which `at.dot(inward) >= level`. Several of these make a convex region.
data HalfPlane { inward: Vec2, level: F32 }

fn right_of(from: Vec2, to: Vec2, margin: F32) -> HalfPlane {
  inward = vec2(from.y - to.y, to.x - from.x).normalize_or_zero()
  HalfPlane { inward, level: from.dot(inward) + margin }
}

fn inside(floe: Floe, margin: F32) -> List<HalfPlane> {
  corners = floe.outline.corners
  List.filled_by(corners.size, k => right_of(corners[k], corners[(k + 1) % corners.size], margin))
}

// The strip of land behind one straight stretch of a coast.
fn strip(side: Side, k: Int, margin: F32) -> List<HalfPlane> {
  (north, south) = (knot(side, k), knot(side, k + 1))
  [
    if side == :west { right_of(north, south, margin) } else { right_of(south, north, margin) },
    HalfPlane { inward: vec2(0, 1), level: north.y },
    HalfPlane { inward: vec2(0, -1), level: -south.y },
  ]
}

fn knot(side: Side, k: Int) -> Vec2 {
  vec2(F32(if side == :west { -west_coast[k] } else { east_coast[k] }) / 100, F32(k * 3 - 30))
}

// A bounded region that has any point has a corner, where two of its edges cross.
fn has_a_point(region: [HalfPlane]) -> Bool {
  for k, one in region {
    for other in region[..k] {
      turn = one.inward.cross(other.inward)
      if turn.abs() < 1e-6 { continue }
      corner = (one.inward * other.level - other.inward * one.level).perpendicular() / turn
      if region.all(edge => corner.dot(edge.inward) > edge.level - 0.0002) { return true }
    }
  }

  false
}

// The corners of the box around a floe. It only serves to skip what's plainly out of reach.
fn box_around(floe: Floe) -> (Vec2, Vec2) {
  var low = floe.outline.corners[0], high = floe.outline.corners[0]
  for corner in floe.outline.corners { (low, high) = (low.min(corner), high.max(corner)) }
  (low - 0.1, high + 0.1)
}

fn reaches(floe: Floe, side: Side, margin: F32) -> Bool {
  (low, high) = box_around(floe)
  any k in 0..19 {
    knot(side, k).y < high.y
      and low.y < knot(side, k + 1).y
      and has_a_point(strip(side, k, margin) + inside(floe, margin))
  }
}

pub fn clearly_reaches(floe: Floe, side: Side) -> Bool { reaches(floe, side, clearly) }

fn overlap(one: Floe, other: Floe, margin: F32) -> Bool {
  (a, b) = (box_around(one), box_around(other))
  shared = a.1.min(b.1) - a.0.max(b.0)
  shared.x > 0 and shared.y > 0 and has_a_point(inside(one, margin) + inside(other, margin))
}

fn touches(pack: Pack, one: Place, other: Place, margin: F32) -> Bool {
  match (one, other) {
    (:shore(_), :shore(_)) => false
    (:shore(side), :floe(id)) | (:floe(id), :shore(side)) => reaches(pack.floes[id], side, margin)
    (:floe(a), :floe(b)) => overlap(pack.floes[a], pack.floes[b], margin)
  }
}

// Every place that could be part of a route. A floe that's breaking up on another can't.
pub fn firm_places(pack: Pack, need: Size) -> List<Place> {
  var places: List<Place> = [:shore(:west), :shore(:east)]
  for id, floe in pack.floes {
    slab = pack.ice.slabs[id]
    is_thick = slab.volume >= need * slab.area
    if floe.at.y.abs() < 17 and is_thick and floe.ride is none { places.push(:floe(id)) }
  }

  places
}

fn linked_to(side: Side, pack: Pack, need: Size, margin: F32) -> List<Place> {
  places = firm_places(pack, need)
  var linked: List<Place> = [:shore(side)], done = 0
  while done < linked.size {
    for place in places {
      if not linked.has(place) and touches(pack, linked[done], place, margin) { linked.push(place) }
    }

    done += 1
  }

  linked
}

// The survey links the same places to each shore as the plain search does, and has a route just
// when that includes the other shore.
pub fn expect_same_links(survey: Survey, pack: Pack, need: Size) {
  for side in Side.all {
    found = [Place.shore(side)] + survey.ways_to(side).next.keys()
    possible = linked_to(side, pack, need, -nearly)
    missed = linked_to(side, pack, need, clearly).filter(place => not found.has(place))
    expect missed == []
    expect found.filter(place => not possible.has(place)) == []
    expect (survey.route is not none) == found.has(:shore(side.opposite()))
  }
}

// The straight pieces of a place's edge.
fn edges_of(place: Place, pack: Pack) -> List<(Vec2, Vec2)> {
  match place {
    :shore(side) => List.filled_by(19, k => (knot(side, k), knot(side, k + 1)))
    :floe(id) => {
      corners = pack.floes[id].outline.corners
      List.filled_by(corners.size, k => (corners[k], corners[(k + 1) % corners.size]))
    }
  }
}

// How far a point is from the nearest part of a place's edge.
pub fn distance_to_edge(at: Vec2, place: Place, pack: Pack) -> F32 {
  var least = F32.max_value()
  for (from, to) in edges_of(place, pack) {
    least = min(least, min((at - from).length(), (at - to).length()))
    if (at - from).dot(to - from) > 0 and (at - to).dot(from - to) > 0 {
      least = min(least, (at - from).cross(to - from).abs() / (to - from).length())
    }
  }

  least
}

// Two places that don't touch are nearest at a corner of one or the other.
pub fn water_between(one: Place, other: Place, pack: Pack) -> F32 {
  if touches(pack, one, other, 0) { return 0 }
  var least = F32.max_value()
  for (corner, _) in edges_of(one, pack) {
    least = min(least, distance_to_edge(corner, other, pack))
  }

  for (corner, _) in edges_of(other, pack) {
    least = min(least, distance_to_edge(corner, one, pack))
  }

  least
}

// The least water on any chain from shore to shore. It measures every pair of places, and then
// tries each place as a stop between every two others.
pub fn least_water(pack: Pack, need: Size) -> F32 {
  places = firm_places(pack, need)
  var water = places.map(one => places.map(other => if one == other {
    0
  } else {
    water_between(one, other, pack)
  }))

  for stop in 0..places.size {
    for from in 0..places.size {
      for to in 0..places.size {
        water[from][to] = min(water[from][to], water[from][stop] + water[stop][to])
      }
    }
  }

  water[0][1]
}
