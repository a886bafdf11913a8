// Paw prints: a pad and four toes.
import gpu
import graphics { RenderPass }
import shading { Quad, Vec2, smoothstep, vec2 }
import ../sim/tracks { Print }
import ./sky { Sky }

data Dent { quad: Quad, depth: F32 }

pub fn draw(edit pass: RenderPass, prints: [Print], sky: Sky) {
  dents = prints.map(print => {
    forward = print.facing * (print.size * 0.16)
    Dent {
      quad: Quad { center: print.at, across: forward, down: forward.perpendicular() },
      depth: print.depth,
    }
  })

  pass.draw_quads(
    gpu.Buffer.of(dents),
    :alpha,
    dent => dent.quad,
    (pixel, dent) => {
      sky.shadow_color()
        .with_alpha(smoothstep(0.1, -0.1, paw(pixel.uv * 2 - 1)) * dent.depth * 0.75)
    },
  )
}

fn paw(at: Vec2) -> F32 {
  mirrored = vec2(at.x, at.y.abs())
  toes = min((mirrored - vec2(0.68, 0.22)).length(), (mirrored - vec2(0.42, 0.62)).length()) - 0.19
  min((at + vec2(0.28, 0)).length() - 0.56, toes)
}
