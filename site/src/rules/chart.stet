// Where things are, in whole centimeters from the middle of the strait. x runs east, and y south.
import ./ice { FloeId }

// The strait is a loop this long, so ice that leaves by one end comes back at the other.
pub const strait_length = 6000
pub const knot_count = 20
pub const knot_spacing = strait_length / knot_count

pub type Side = west | east

pub fn Side.opposite(self) -> Side {
  if self == :west { :east } else { :west }
}

// Each coast runs straight from knot to knot. These are the knots' distances from the middle line,
// from north to south.
pub const west_coast: [Int; knot_count] = [
  2050, 2100, 2180, 2140, 2210, 2060, 2010, 1830, 1760, 1590,
  1520, 1500, 1690, 1900, 1960, 2120, 2080, 2160, 2110, 2020,
]

pub const east_coast: [Int; knot_count] = [
  2100, 2040, 2130, 2170, 2060, 2090, 1900, 1780, 1570, 1500,
  1540, 1700, 1790, 2010, 2150, 2190, 2090, 2130, 2050, 2140,
]

pub data Point { x: Int, y: Int }

pub fn is_ashore(side: Side, point: Point) -> Bool {
  // There are always 30 m of sea between the shores.
  claim if result {
    if side == :west { point.x <= -1500 } else { point.x >= 1500 }
  }

  (coast, outward) = if side == :west { (west_coast, -point.x) } else { (east_coast, point.x) }
  along = (point.y + strait_length / 2).floor_mod(strait_length)
  (knot, past) = (along / knot_spacing, along % knot_spacing)
  (north, south) = (coast[knot], coast[(knot + 1) % knot_count])
  outward * knot_spacing >= north * (knot_spacing - past) + south * past
}

// The corners of a convex floe, clockwise on the map.
pub data Outline { corners: List<Point> }

pub type Outlines = Map<FloeId, Outline>

// A point on the very edge doesn't count, so an outline with no area holds nothing.
pub fn Outline.holds(self, point: Point) -> Bool {
  claim result == (@corners.size >= 3 and every k in 0..@corners.size { @is_within_edge(k, point) })

  for k in 0..@corners.size {
    if not @is_within_edge(k, point) { return false }
  }

  @corners.size >= 3
}

fn Outline.is_within_edge(self, edge: Size, point: Point) -> Bool {
  (from, to) = (@corners[edge], @corners[(edge + 1) % @corners.size])
  (to.x - from.x) * (point.y - from.y) > (to.y - from.y) * (point.x - from.x)
}
