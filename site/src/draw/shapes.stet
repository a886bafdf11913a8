// Distances to simple shapes, which are negative inside them.
import shading { Vec2, mix, saturate }

// A line whose radius changes evenly from one end to the other.
pub fn limb(at: Vec2, start: Vec2, end: Vec2, start_radius: F32, end_radius: F32) -> F32 {
  along = saturate((at - start).dot(end - start) / max((end - start).length_squared(), 1e-6))
  (at - start.mix(end, along)).length() - mix(start_radius, end_radius, along)
}
