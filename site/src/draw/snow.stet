// The texture of snow, which lies on both the land and the thick floes.
import shading { Rgb, Vec2, gray, noise, rgb, vec2 }

pub const color: Rgb = rgb(0.93, 0.96, 1)

// Snow that doesn't count is a plain gray in any light, unlike both white ice and blue.
pub fn dimmed(lit: Rgb) -> Rgb { gray(lit.g * 0.33) }

// Noise at three scales. Rotating by a long vector also scales, and hides the noise's grid.
pub fn lumps(at: Vec2) -> F32 {
  noise(at.rotate(vec2(0.9, 0.4))) * 0.6
    + noise(at.rotate(vec2(1.2, 2))) * 0.28
    + noise(at.rotate(vec2(5, -2.7))) * 0.12
}

// The wind carves snow into long ripples.
fn height(at: Vec2) -> F32 {
  bend = noise(at.rotate(vec2(0.45, 0.3)))
  bend * 0.2 + noise(vec2(at.x * 2.6 + at.y * 1.3 + bend * 3, at.y * 0.7 - at.x * 0.3)) * 0.035
}

pub fn slope(at: Vec2) -> Vec2 {
  (vec2(height(at + vec2(0.05, 0)), height(at + vec2(0, 0.05))) - height(at)) / 0.05
}
