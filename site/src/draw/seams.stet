// The ice along each seam. It's white at rest, and turns dark blue as the seam is about to snap.
import gpu
import graphics { RenderPass }
import shading { Quad, Rgba, Vec2, noise, rgb, smoothstep, vec2 }
import ../sim/pack { Pack }
import ../sim/sea
import ./sky { Sky }
import ./snow

const strained = rgb(0.02, 0.2, 0.5)

data Patch { quad: Quad, strain: F32, growth: F32, grain: F32 }

pub fn draw(edit pass: RenderPass, pack: Pack, sky: Sky) {
  patches = pack.seams.map((pair, seam) => {
    (from, to) = seam.ends(pair, pack.floes)
    lap = sea.on_loop(from) - from
    stoutness = smoothstep(12, 34, pair.thickness(pack.floes))
    Patch {
      quad: Quad.stroke(from + lap, to + lap, 0.16 + stoutness * 0.3),
      strain: smoothstep(0.55, 0.95, seam.strain * stoutness),
      growth: smoothstep(0, 0.8, seam.age),
      grain: F32(pair.floe % 100),
    }
  })

  pass.draw_quads(
    gpu.Buffer.of(patches),
    :alpha,
    patch => patch.quad,
    (pixel, patch) => patch.color_at(pixel.uv * 2 - 1, sky),
  )
}

// Needles of ice grow across the seam.
fn Patch.color_at(self, offset: Vec2, sky: Sky) -> Rgba {
  needles = noise(offset * vec2(8, 1.6) + @grain)
  lit = snow.color.mix(strained, @strain) * sky.light(sky.sun * (0.3 - needles * 0.7))
  lit.with_alpha(smoothstep(0, 0.2, (0.5 + needles * 0.5) * @growth - offset.length()) * 0.9)
}
