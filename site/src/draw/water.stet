// The open sea.
import shading { Rgb, Vec2, exp, noise, rgb, saturate, smoothstep, vec2 }
import ../sim/sea
import ./sky { Sky }

const deep = rgb(0.004, 0.022, 0.052)
const milky = rgb(0.07, 0.2, 0.28)
const shallow = rgb(0.008, 0.085, 0.125)

// The color of ice that's under water.
pub const turquoise = rgb(0.04, 0.42, 0.5)

fn ripples(at: Vec2, time: F32) -> F32 {
  noise(at.rotate(vec2(0.8, 0.3)) * vec2(0.6, 1.3) + vec2(0.2, 0.35) * time) * 0.6
    + noise(at.rotate(vec2(1.9, -0.9)) * vec2(0.7, 1.4) - vec2(0.4, 0.5) * time) * 0.3
    + noise(at.rotate(vec2(4.6, 1.5)) + vec2(-0.9, 0.7) * time) * 0.1
}

// Slush gathers along winding bands, where this is near 1.
pub fn slushiness(at: Vec2, time: F32) -> F32 {
  carried = at - vec2(0, sea.drift(time))
  1 - (noise(carried.rotate(vec2(0.12, 0.05))) + noise(carried * 0.45) * 0.22 - 0.6).abs() * 7
}

pub fn color_at(at: Vec2, wind: Vec2, sky: Sky) -> Rgb {
  if sea.inland(at) > 0.3 { return shallow }
  carried = at - vec2(0, sea.drift(sky.time))
  height = ripples(carried, sky.time)
  sunward = (height - ripples(carried + sky.sun * 0.1, sky.time)) * 10

  shoal = exp(min(sea.inland(at), 0) * 0.2) * 0.75 + noise(at * 0.09 + 7) * 0.3
  soup = smoothstep(0.1, 1.5, slushiness(at, sky.time) + height * 0.5)
  body = deep.mix(shallow, shoal).mix(milky, soup * 0.35) * sky.level_light() * (1 + sunward * 0.16)
  glare = smoothstep(-22, 30, at.dot(sky.sun))
  sheen = sky.sunlight
    * (glare * glare * (smoothstep(0.1, 1, sunward) * 0.035 + smoothstep(0.95, 1.2, sunward) * 0.7))
  body + sheen + whitecaps(carried, wind, sky) + sky.aurora(at + vec2(sunward, height) * 0.6)
}

// The wind ruffles the water, and tears foam from the crests that face it.
fn whitecaps(at: Vec2, wind: Vec2, sky: Sky) -> Rgb {
  if wind.length() < 0.01 { return rgb(0, 0, 0) }
  crest = ripples(at * 2.2, sky.time * 5) - ripples(at * 2.2 + wind * 0.3, sky.time * 5)
  (shallow * saturate(crest * 5) + smoothstep(0.16, 0.3, crest) * 0.22) * sky.level_light()
}
