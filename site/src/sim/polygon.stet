// Convex polygons, which are the shapes of floes.
import math { tau }
import shading { Vec2, direction, sqrt, vec2 }
import ./dice { Dice }

// A shader is given this many edges for each floe.
pub const most_corners = 8

// `normal` points out of the side that's kept, and the line is `offset` along it from the origin.
pub data Line { normal: Vec2, offset: F32 }

pub fn Line.distance_to(self, at: Vec2) -> F32 { at.dot(@normal) - @offset }

// The corners run clockwise on the map.
pub data Polygon { corners: List<Vec2> }

// An uneven shape of area 1, centered on the origin. Its corners lie on an oval, so it's convex.
pub fn Polygon.random(edit dice: Dice) -> Polygon {
  count = dice.roll(5, most_corners)
  oval = vec2(dice.between(1, 1.55), 1)
  corners = List.filled_by(
    count,
    k => direction((F32(k) + dice.between(0, 0.85)) * tau / F32(count)) * oval,
  )
  Polygon { corners }.normalized()
}

// The same shape with an area of 1, centered on the origin.
pub fn Polygon.normalized(self) -> Polygon {
  (center, size) = (@center(), sqrt(@area()))
  Polygon { corners: @corners.map(corner => (corner - center) / size) }
}

pub fn Polygon.corner_after(self, k: Int) -> Vec2 { @corners[(k + 1) % @corners.size] }

pub fn Polygon.edge(self, k: Int) -> Line {
  along = (@corner_after(k) - @corners[k]).normalize_or_zero()
  normal = vec2(along.y, -along.x)
  Line { normal, offset: normal.dot(@corners[k]) }
}

pub fn Polygon.area(self) -> F32 {
  var doubled: F32 = 0
  for k, corner in @corners { doubled += corner.cross(@corner_after(k)) }
  doubled / 2
}

// The mean of the corners, which is always inside.
pub fn Polygon.center(self) -> Vec2 {
  var sum = Vec2.zero()
  for corner in @corners { sum += corner }
  sum / F32(@corners.size)
}

// How far a point is beyond the nearest edge. It's negative inside.
pub fn Polygon.distance_to(self, at: Vec2) -> F32 {
  var farthest = F32.min_value()
  for k in 0..@corners.size { farthest = max(farthest, @edge(k).distance_to(at)) }
  farthest
}

// The part that's behind a line.
pub fn Polygon.cut(self, line: Line) -> Polygon {
  var corners = List<Vec2>()
  for k, corner in @corners {
    next = @corner_after(k)
    (here, there) = (line.distance_to(corner), line.distance_to(next))
    if here <= 0 { corners.push(corner) }
    if here * there < 0 { corners.push(corner.mix(next, here / (here - there))) }
  }

  Polygon { corners }
}

// Drops the flattest corners until a shader can draw it.
pub fn Polygon.simplify(edit self) {
  while @corners.size > most_corners {
    bulges = List.filled_by(@corners.size, k => {
      (@corner_after(k) - @corners[k]).cross(@corner_after(k + 1) - @corners[k])
    })

    before = bulges.find_where(bulge => bulge == bulges.min()) else panic("a corner isn't a number")
    _ = @corners.remove((before + 1) % @corners.size)
  }
}

// Moving the second polygon by `depth` along `normal` would part the two. `at` is inside both.
pub data Overlap { at: Vec2, normal: Vec2, depth: F32 }

pub fn Polygon.overlap(self, other: Polygon) -> Overlap? {
  (normal, depth) = try @shallowest_edge(other)
  (other_normal, other_depth) = try other.shallowest_edge(self)
  var common = other.cut(@edge(0))
  for k in 1..@corners.size { common = common.cut(@edge(k)) }
  if common.corners.size < 3 { return none }
  Overlap {
    at: common.center(),
    normal: if depth <= other_depth { normal } else { other_normal * -1 },
    depth: min(depth, other_depth),
  }
}

// The normal of the edge that the other polygon reaches least far past, and how far that is. It's
// none if an edge has all of the other outside it.
fn Polygon.shallowest_edge(self, other: Polygon) -> (Vec2, F32)? {
  var best = (Vec2.zero(), F32.max_value())
  for k in 0..@corners.size {
    edge = @edge(k)
    var depth: F32 = 0
    for corner in other.corners { depth = max(depth, -edge.distance_to(corner)) }
    if depth == 0 { return none }
    if depth < best.1 { best = (edge.normal, depth) }
  }

  best
}
