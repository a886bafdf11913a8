// Distances to simple shapes, which are negative inside them.
import shading { Vec2, mix, saturate, vec2 }

// A line whose radius changes evenly from one end to the other.
pub fn limb(at: Vec2, start: Vec2, end: Vec2, start_radius: F32, end_radius: F32) -> F32 {
  along = saturate((at - start).dot(end - start) / max((end - start).length_squared(), 1e-6))
  (at - start.mix(end, along)).length() - mix(start_radius, end_radius, along)
}

// Joins two shapes, and fills the crease between them to about this width.
pub fn blend(one: F32, other: F32, width: F32) -> F32 {
  min(one, other) - saturate(1 - (one - other).abs() / width).powi(2) * width / 4
}

// An offset on the map, as it is for something that faces this way.
pub fn unturn(offset: Vec2, facing: Vec2) -> Vec2 { offset.rotate(vec2(facing.x, -facing.y)) }
