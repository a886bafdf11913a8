// A pod of narwhals, which swims north under the ice. The time alone says where each one is.
import gpu
import graphics { RenderPass }
import shading { Quad, Rgba, Vec2, cos, modulo, noise, rgb, sin, smoothstep, vec2 }
import ./shapes { blend, limb, unturn }
import ./sky { Sky }
import ./water

const pod_size = 5
const pale = rgb(0.4, 0.68, 0.72)

// `depth` runs from 0, just under the surface, to 1.
pub data Narwhal { at: Vec2, facing: Vec2, size: F32, depth: F32, stroke: F32 }

fn course(k: Int, time: F32) -> Vec2 {
  vec2(
    sin(time * 0.11) * 7 + sin(F32(k) * 2.4) * 3 + sin(time * 0.5 + F32(k)) * 0.5,
    6 + F32(k) * 2.1 - time * 1.5,
  )
}

// Each lap is much longer than the window, so the pod comes and goes.
pub fn pod(time: F32) -> List<Narwhal> {
  List.filled_by(pod_size, k => {
    at = course(k, time)
    Narwhal {
      at: vec2(at.x, modulo(at.y + 42, 84) - 42),
      facing: (course(k, time + 1) - at).normalize_or_zero(),
      size: 1.1 - F32(k) * 0.1,
      depth: 0.5 - cos(time * 0.3 + F32(k) * 0.5) * 0.5,
      stroke: time * 2.4 + F32(k) * 2,
    }
  })
}

pub fn draw(edit pass: RenderPass, sky: Sky) {
  pass.draw_quads(
    gpu.Buffer.of(pod(sky.time)),
    :alpha,
    whale => Quad {
      center: whale.at,
      across: whale.facing * 4,
      down: whale.facing.perpendicular() * 1.5,
    },
    (pixel, whale) => whale.color_at(pixel.position_2d(), sky),
  )
}

// Her outline is mirrored about a spine that bends as she swims.
fn Narwhal.outside(self, local: Vec2) -> F32 {
  bend = sin(@stroke + local.x * 1.2) * smoothstep(1, -2.5, local.x) * 0.16
  at = vec2(local.x, (local.y + bend).abs())
  body = blend(
    limb(at, vec2(1, 0), vec2(0.1, 0), 0.34, 0.46),
    limb(at, vec2(-0.1, 0), vec2(-1.9, 0), 0.44, 0.06),
    0.1,
  )
  flipper = limb(at, vec2(0.6, 0.35), vec2(0.3, 0.78), 0.14, 0.06)
  fluke = limb(at, vec2(-2, 0.1), vec2(-2.3, 0.58), 0.17, 0.05)
  tusk = limb(at, vec2(1.3, 0), vec2(3, 0), 0.05, 0.01)
  min(blend(body, min(flipper, fluke), 0.12), tusk)
}

// The deeper she is, the more she blurs and takes the water's color.
fn Narwhal.color_at(self, at: Vec2, sky: Sky) -> Rgba {
  local = unturn(at - @at, @facing) / @size
  (outside, blur) = (@outside(local), 0.04 + @depth * 0.1)
  mottle = smoothstep(0.4, 0.7, noise(local * 7)) * smoothstep(-0.05, -0.35, outside)
  skin = pale.mix(water.turquoise, 0.3 + @depth * 0.7) * (1 - mottle * 0.55)
  (skin * sky.level_light()).with_alpha(smoothstep(blur, -blur, outside) * (0.65 - @depth * 0.35))
}
