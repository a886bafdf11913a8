// The strait's coasts, tide and current, in meters and seconds. Shaders use these too.
import math { tau }
import shading { Vec2, cos, floor, mix, modulo, sin, vec2 }
import ../rules/chart { Side, knot_count }

pub const length: F32 = F32(chart.strait_length) / 100
const knot_spacing: F32 = F32(chart.knot_spacing) / 100
const tide_seconds: F32 = 76
const steady_flow: F32 = 0.12
const tidal_flow: F32 = 0.62

// The x of the west coast and of the east one, at each knot.
const knots: [Vec2; knot_count] = knots_in_meters()

fn knots_in_meters() -> [Vec2; knot_count] {
  var pairs = [vec2(0, 0); knot_count]
  for k in 0..knot_count {
    pairs[k] = vec2(-F32(chart.west_coast[k]), F32(chart.east_coast[k])) / 100
  }

  pairs
}

// The x of the west coast and of the east one, this far south.
pub fn coasts(y: F32) -> Vec2 {
  along = (wrap(y) + length / 2) / knot_spacing
  knot = floor(along).to_int_clamped(0, knot_count - 1)
  knots[knot].mix(knots[(knot + 1) % knot_count], along - F32(knot))
}

// How far inland a place is. It's negative at sea.
pub fn inland(at: Vec2) -> F32 {
  coast = coasts(at.y)
  max(coast.x - at.x, at.x - coast.y)
}

// The tip of each shore, where the strait is narrowest.
pub fn headland(side: Side) -> Vec2 {
  if side == :west { vec2(-15.1, 1.5) } else { vec2(15.2, -1.5) }
}

// The knots of a coast, from north to south.
pub fn coastline(side: Side) -> List<Vec2> {
  List.filled_by(knot_count, k => {
    vec2(if side == :west { knots[k].x } else { knots[k].y }, F32(k) * knot_spacing - length / 2)
  })
}

// The start of a straight line, and each point of it that's level with a knot of the coasts.
pub fn stops_between(from: Vec2, to: Vec2) -> List<Vec2> {
  var stops: List<Vec2> = [from]
  var y = (floor((min(from.y, to.y) + length / 2) / knot_spacing) + 1) * knot_spacing - length / 2
  while y < max(from.y, to.y) {
    stops.push(from.mix(to, (y - from.y) / (to.y - from.y)))
    y += knot_spacing
  }

  stops
}

pub fn nearest_side(at: Vec2) -> Side {
  if at.x < 0 { :west } else { :east }
}

// The direction from the middle of the strait to a shore.
pub fn toward(side: Side) -> Vec2 {
  vec2(if side == :west { -1 } else { 1 }, 0)
}

// Brings a y, or the difference of two, back onto the strait's loop.
pub fn wrap(y: F32) -> F32 { modulo(y + length / 2, length) - length / 2 }

pub fn on_loop(at: Vec2) -> Vec2 { vec2(at.x, wrap(at.y)) }

// The shortest way from one place to another, which may go round the loop.
pub fn offset(from: Vec2, to: Vec2) -> Vec2 { vec2(to.x - from.x, wrap(to.y - from.y)) }

// How fast the water runs south. Each tide surges south and then north, with a lull after each.
pub fn tide(time: F32) -> F32 {
  steady_flow + tidal_flow * sin(time * tau / tide_seconds).powi(3)
}

// How far the tide has carried the water since the start.
pub fn drift(time: F32) -> F32 {
  swing = cos(time * tau / tide_seconds)
  steady_flow * time + tidal_flow * (swing.powi(3) / 3 - swing) * tide_seconds / tau
}

// The tide runs fastest in the middle of the narrows, so it bends any bridge that's built there.
pub fn current(at: Vec2, time: F32) -> Vec2 {
  (north, south) = (coasts(at.y - 4), coasts(at.y + 4))
  coast = north.mix(south, 0.5)
  across = ((at.x - coast.x) / (coast.y - coast.x)).clamp(0, 1)
  speed = tide(time) * (0.45 + 3.2 * across * (1 - across)) * 38 / (coast.y - coast.x)
  slant = mix(south.x - north.x, south.y - north.y, across) / 8
  vec2(slant, 1) * speed + eddies(at, time)
}

// Slowly wandering whirls, a whole number of which fit on the loop.
fn eddies(at: Vec2, time: F32) -> Vec2 {
  phase = at * (3 * tau / length) + vec2(sin(time * 0.05) * 2, time * 0.04)
  vec2(sin(phase.x) * cos(phase.y), -cos(phase.x) * sin(phase.y)) * 0.16
}
