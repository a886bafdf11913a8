// Arctic terns, which wheel over the strait, with their shadows far below them.
import gpu
import graphics { RenderPass }
import shading { Quad, Rgba, Vec2, cos, direction, rgb, sin, smoothstep, vec2, white }
import ./shapes { blend, limb }
import ./sky { Sky }

const flock_size = 4
const altitude: F32 = 2.2
const half_span: F32 = 0.95
const plumage = rgb(1.15, 1.15, 1.15)
const slate = rgb(0.42, 0.48, 0.56)
const shade = rgb(0.55, 0.62, 0.75)
const soot = rgb(0.02, 0.02, 0.03)
const scarlet = rgb(0.9, 0.08, 0.03)

// `beat` runs from -1 to 1 as the wings flap.
pub data Tern { at: Vec2, facing: Vec2, beat: F32 }

fn course(k: Int, time: F32) -> Vec2 {
  middle = vec2(sin(time * 0.06 + 0.2) * 30, cos(time * 0.083) * -9)
  middle + direction(time * (0.5 - F32(k) * 0.04) + F32(k) * 1.3) * (5 + F32(k) * 1.5)
}

// Each one flaps for a while, and then glides.
pub fn flock(time: F32) -> List<Tern> {
  List.filled_by(flock_size, k => Tern {
    at: course(k, time),
    facing: (course(k, time + 0.2) - course(k, time)).normalize_or_zero(),
    beat: sin(time * 10 + F32(k)) * smoothstep(-0.2, 0.4, sin(time * 0.8 + F32(k) * 2)),
  })
}

pub fn draw(edit pass: RenderPass, sky: Sky) {
  terns = gpu.Buffer.of(flock(sky.time))
  pass.draw_quads(
    terns,
    :multiply,
    tern => tern.quad(sky.shadow(altitude)),
    (pixel, tern) => {
      white.mix(shade, smoothstep(0.1, -0.1, tern.outside(mirrored(pixel.uv)))).opaque()
    },
  )
  pass.draw_quads(
    terns,
    :alpha,
    tern => tern.quad(Vec2.zero()),
    (pixel, tern) => tern.color_at(mirrored(pixel.uv), sky),
  )
}

fn Tern.quad(self, offset: Vec2) -> Quad {
  Quad {
    center: @at + offset,
    across: @facing * half_span,
    down: @facing.perpendicular() * half_span,
  }
}

// x runs toward the beak, and y out along either wing.
fn mirrored(uv: Vec2) -> Vec2 { vec2(uv.x * 2 - 1, (uv.y * 2 - 1).abs()) }

fn Tern.outside(self, at: Vec2) -> F32 {
  span = 0.92 - @beat * @beat * 0.3
  wrist = vec2(0.2 + @beat * 0.06, span * 0.42)
  wing = min(
    limb(at, vec2(0.06, 0), wrist, 0.11, 0.095),
    limb(at, wrist, vec2(-0.16, span), 0.095, 0.01),
  )
  tail = limb(at, vec2(-0.2, 0), vec2(-0.6, 0.11), 0.05, 0.005)
  body = min(
    limb(at, vec2(0.28, 0), vec2(-0.2, 0), 0.075, 0.06),
    limb(at, vec2(0.3, 0), vec2(0.52, 0), 0.04, 0.01),
  )
  blend(min(body, tail), wing, 0.05)
}

fn Tern.color_at(self, at: Vec2, sky: Sky) -> Rgba {
  feathers = plumage.mix(slate, smoothstep(0.05, 0.3, at.y)).mix(soot, smoothstep(0.5, 0.75, at.y))
  capped = feathers
    .mix(soot, smoothstep(0.24, 0.27, at.x - at.y * 0.5))
    .mix(scarlet, smoothstep(0.35, 0.38, at.x))
  (capped * sky.level_light()).with_alpha(sky.cover(@outside(at) * half_span))
}
