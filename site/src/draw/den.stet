// The den: a hollow that's dug down to the peat, under a bank of snow that's open to the strait.
import gpu
import graphics { RenderPass }
import shading { Quad, Rgb, Rgba, Vec2, exp, noise, rgb, smoothstep, vec2 }
import ../sim/den { middle, radius }
import ./sky { Sky }
import ./snow

const peat = rgb(0.06, 0.04, 0.03)
const straw = rgb(0.26, 0.16, 0.06)
const bank_width: F32 = 1.2

// The floor has a warm light of its own, so that it shows at night.
const warmth = rgb(0.9, 0.6, 0.25)

pub fn draw(edit pass: RenderPass, sky: Sky) {
  pass.draw_quads(
    gpu.Buffer.of([middle]),
    :premultiplied,
    at => Quad.square(at, radius + bank_width + 1.5),
    (pixel, at) => color_at(pixel.position_2d() - at, sky),
  )
}

// How far outside the floor a place is. Places here are measured from the den's middle.
fn beyond_floor(at: Vec2) -> F32 { at.length() - radius + (snow.lumps(at * 1.3) - 0.5) * 0.4 }

fn bank_height(at: Vec2) -> F32 {
  across = (beyond_floor(at) - bank_width * 0.3) / (bank_width * 0.4)
  exp(-across * across) * smoothstep(radius, 0, at.x) * (0.5 + snow.lumps(at * 2) * 0.3)
}

fn color_at(at: Vec2, sky: Sky) -> Rgba {
  (outside, height) = (beyond_floor(at), bank_height(at))
  rise = (vec2(bank_height(at + vec2(0.1, 0)), bank_height(at + vec2(0, 0.1))) - height) * 6
  bank = snow.color * (sky.light(rise + snow.slope(at)) + warmth * (sky.night * 0.12))
  shadow = smoothstep(0.1, 0.4, bank_height(at - sky.shadow(0.4))) * 0.45

  // Snow has drifted in at the mouth.
  drift = smoothstep(1.2, 1.5, at.x * 0.33 + snow.lumps(at * vec2(1.1, 2.2)) * 1.1)
  (sky.shadow_color().opaque() * shadow)
    .mix(bank.opaque(), smoothstep(0.05, 0.2, height))
    .mix(floor_at(at, sky).opaque(), sky.cover(outside) * (1 - drift))
}

// It's strewn with dry grass, and darkest where it runs in under the bank.
fn floor_at(at: Vec2, sky: Sky) -> Rgb {
  stalks = max(
    noise(at.rotate(vec2(0.8, 0.6)) * vec2(2.5, 14)),
    noise(at.rotate(vec2(0.5, -0.9)) * vec2(2.5, 14)),
  )
  strewn = peat.mix(straw, smoothstep(0.55, 1, stalks) * 0.7 + snow.lumps(at * 2) * 0.3)
  overhang = smoothstep(radius + 0.2, radius - 1, (at - vec2(0.9, 0)).length())
  strewn * (sky.level_light() + warmth * sky.night) * (0.12 + overhang * 0.88)
}
