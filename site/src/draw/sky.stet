// The light that everything is colored by. The sun circles low, and dips for a short night.
import math { tau }
import shading {
  Rgb, Vec2, abs, direction, exp, modulo, noise, rgb, saturate, sin, smoothstep, vec2,
}

const day_seconds: F32 = 210

// `sun` points toward the sun, or at night the moon. `pixel` is one pixel's size in meters.
pub data Sky {
  time: F32,
  pixel: F32,
  sun: Vec2,
  sunlight: Rgb,
  skylight: Rgb,
  night: F32,
  shadow_length: F32,
}

pub fn Sky.new(time: F32, pixel: F32) -> Sky {
  turn = time / day_seconds * tau
  height = sin(turn + 0.5) + 0.3
  (day, night) = (smoothstep(0, 0.9, height), smoothstep(-0.05, -0.5, height))
  Sky {
    time,
    pixel,
    sun: direction(turn - 2.4),
    sunlight: rgb(1.3, 0.52, 0.24).mix(rgb(1.1, 0.92, 0.64), day).mix(rgb(0.2, 0.36, 0.42), night),
    skylight: rgb(0.2, 0.24, 0.48)
      .mix(rgb(0.28, 0.44, 0.7), day)
      .mix(rgb(0.015, 0.04, 0.16), night),
    night,
    shadow_length: 2 - day * 0.8,
  }
}

// The light on a surface that rises by `slope` for each meter east and south.
pub fn Sky.light(self, slope: Vec2) -> Rgb {
  @skylight + @sunlight * saturate(0.58 - slope.dot(@sun))
}

pub fn Sky.level_light(self) -> Rgb { @light(Vec2.zero()) }

// Where the shadow falls of something that's this high.
pub fn Sky.shadow(self, height: F32) -> Vec2 { @sun * (-height * @shadow_length) }

// Shadows on snow are blue, since only the sky lights them.
pub fn Sky.shadow_color(self) -> Rgb { @skylight * rgb(0.12, 0.26, 0.42) }

// How much of a pixel a shape covers, given how far outside the shape the pixel is.
pub fn Sky.cover(self, outside: F32) -> F32 { smoothstep(0.75, -0.75, outside / @pixel) }

// The northern lights, as the sea reflects them. Each curtain has a sharp green hem, and fades
// through violet on its other side.
pub fn Sky.aurora(self, at: Vec2) -> Rgb {
  if @night == 0 { return rgb(0, 0, 0) }
  fold =
    at.y + at.x * 0.45 + sin(at.x * 0.16 + @time * 0.21) * 4 + sin(at.x * 0.37 - @time * 0.3) * 1.4
  above = modulo(9 - fold, 21)
  rays = 0.35 + noise(vec2(at.x * 1.1 - at.y * 0.25 + @time * 0.5, @time * 0.2)) * 0.65
  glow =
    rgb(0.01, 0.34, 0.17) * exp(above * -0.42) + rgb(0.07, 0.01, 0.13) * exp(abs(above - 6) * -0.4)
  glow * (smoothstep(0, 1.2, above) * rays * @night)
}
