// The swell, which bends and shades the picture of the sea and of all that floats on it.
import shading { Rgb, Vec2, cos, exp, sin, smoothstep, vec2 }
import ../sim/sea
import ./sky { Sky }
import ./snow

// `look` gives the color of a place as it would be on a flat sea.
pub inline fn color_at(at: Vec2, crest: F32, sky: Sky, look: fn(Vec2) -> Rgb) -> Rgb {
  // The shores hold the wave back, so its front is bowed.
  ahead = at.y - crest + at.x * at.x * 0.006
  if ahead.abs() > 20 { return look(at) }
  height = exp(-((ahead + 2) / 6).powi(2)) * smoothstep(-0.3, -2, sea.inland(at))
  lace = snow.lumps(at * vec2(1.4, 0.8))
  foam = smoothstep(0.55, 1, lace + smoothstep(-3.5, 0, ahead) * 0.75 - 0.2)
    * smoothstep(0.6, 0, ahead + lace) * smoothstep(-5, -2, ahead)
  shaded = look(at + vec2(0, sin(ahead) * height * 0.4)) * (1 + cos(ahead) * height * 0.5)
  shaded.mix(sky.level_light(), foam * height * 0.8)
}
