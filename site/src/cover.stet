// What the news and the panel lie over, and whether they'd hide something there.
import shading { Vec2, vec2 }
import ./draw/bears
import ./draw/marks
import ./sim/bear { Bear }
import ./sim/shortfall { Gap }
import ./sim/world { World }

// A gap's dashes reach less than a meter from its line. The news grows and shrinks with its words,
// so it allows more room.
pub const panel_berth: F32 = 1
pub const news_berth: F32 = 4

// A rectangle of the map.
pub data Cover { northwest: Vec2, southeast: Vec2 }

// A gap's mark shows through a sheer background, but a cub is small enough for the words to hide.
// So those fade too, when it's faint.
pub type Look = solid | sheer | faint

// It's faint over any part of a bear who's off the land, and sheer within `berth` meters of a gap.
pub fn Cover.look(self, world: World, berth: F32) -> Look {
  if world.family.bears.any(bear => bear.footing is not :shore(_) and @is_over(bear)) {
    return :faint
  }

  if world.bridge.shortfall.marked.gaps.any(gap => @is_near(gap, berth)) { :sheer } else { :solid }
}

fn Cover.is_over(self, bear: Bear) -> Bool { @distance_to(bear.at) < bears.extent(bear) }

fn Cover.distance_to(self, at: Vec2) -> F32 { (at - at.max(@northwest).min(@southeast)).length() }

// A ring that's beyond the limit may be much wider than the berth. Its line is under 40 cm thick.
fn Cover.is_near(self, gap: Gap, berth: F32) -> Bool {
  around = Cover { northwest: @northwest - berth, southeast: @southeast + berth }
  around.is_crossed(gap.west, gap.east)
    or [gap.west, gap.east].any(brink => @distance_to(brink) < marks.radius_at(brink) + 0.4)
}

// A line misses a rectangle just when it's wholly to one side, or has all four corners on one side.
fn Cover.is_crossed(self, from: Vec2, to: Vec2) -> Bool {
  (half, half_line) = ((@southeast - @northwest) / 2, (to - from) / 2)
  apart = from.mix(to, 0.5) - (@northwest + half)
  apart.x.abs() <= half.x + half_line.x.abs()
    and apart.y.abs() <= half.y + half_line.y.abs()
    and apart.cross(half_line).abs() <= half.dot(vec2(half_line.y, half_line.x).abs())
}
