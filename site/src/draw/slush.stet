// Crumbs of slush, which show the current. The more slush the ledger has, the more are drawn.
import gpu
import graphics { RenderPass }
import shading { Quad, Rgba, Vec2, abs, random, rgb, smoothstep, vec2 }
import ../rules/ice { Ice, total_volume }
import ../sim/sea
import ./air { Air, anywhere }
import ./sky { Sky }
import ./water

const crumb_count = 8000
const crumb_seconds: F32 = 22

// `life` runs down from 1, and then the crumb surfaces somewhere else.
data Crumb { at: Vec2, radius: F32, life: F32, seed: u32 }

// A crumb takes the slushiest of a few places, so they lie in bands that the current draws out.
fn Crumb.new(seed: u32, life: F32, time: F32) -> Crumb {
  var at = anywhere(seed, vec2(46, sea.length))
  for k in 1..4 {
    other = anywhere(seed +% u32(k) *% 1000, vec2(46, sea.length))
    if water.slushiness(other, time) > water.slushiness(at, time) { at = other }
  }

  Crumb { at, radius: 0.04 + random(seed +% 2).powi(8) * 0.17, life, seed }
}

pub type Slush { crumbs: gpu.Buffer<Crumb> }

pub fn Slush.new() -> Slush {
  Slush { crumbs: gpu.Buffer.filled_by(crumb_count, k => Crumb(u32.wrap(k) *% 8209, random(k), 0)) }
}

pub fn Slush.step(edit self, air: Air, time: F32, seconds: F32) {
  @crumbs.each((_, edit crumb) => {
    crumb.at += (sea.current(crumb.at, time) + air.wind_at(crumb.at) * (2.2 - crumb.radius * 6))
      * seconds
    crumb.at.y = sea.wrap(crumb.at.y)
    crumb.life -= seconds / crumb_seconds
    if crumb.life <= 0 { crumb = Crumb(crumb.seed +% 4, 1, time) }
  })
}

pub fn Slush.draw(self, edit pass: RenderPass, ice: Ice, sky: Sky) {
  share = F32(ice.slush) / F32(total_volume) * 6
  pass.draw_quads(
    @crumbs,
    :alpha,
    crumb => crumb.quad(share),
    (pixel, crumb) => crumb.color_at(pixel.uv, sky),
  )
}

// Only `share` of the crumbs have any size.
fn Crumb.quad(self, share: F32) -> Quad {
  rank = random(@seed +% 3)
  size = smoothstep(0, 0.1, @life) * smoothstep(1, 0.9, @life) * smoothstep(0, 0.05, share - rank)
  Quad.rectangle(@at, vec2(2.6, 2) * (@radius * size), rank * 400 + @life * 4)
}

fn Crumb.color_at(self, uv: Vec2, sky: Sky) -> Rgba {
  offset = uv * 2 - 1
  outside = max(offset.abs().max_abs_component(), abs(offset.x + offset.y * 0.7 + 0.15) * 0.85)
  (rgb(0.55, 0.8, 0.9) * sky.level_light()).with_alpha(
    smoothstep(1, 0.65, outside) * min(@radius * 4.5, 0.7)
  )
}
