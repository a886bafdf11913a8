// Rime, which sparkles on the floes for a moment after a hard frost.
import gpu
import graphics { RenderPass }
import math { pi }
import shading { Quad, Rgba, Vec2, random, rgb, sin, smoothstep }
import ../sim/floe { Floe }
import ../sim/sea
import ../sim/world { World }
import ./sky { Sky }

const rime_seconds: F32 = 2
const twinkle_seconds: F32 = 0.7
const glints_per_square_meter: F32 = 1.3
const widest_radius: F32 = 0.55

// A glint has its own light for the night, and blue points that show on snow by day.
const white = rgb(3, 3.2, 3.4)
const blue = rgb(0.1, 0.55, 1.6)

pub data Glint { at: Vec2, radius: F32 }

pub fn draw(edit pass: RenderPass, world: World, sky: Sky) {
  pass.draw_quads(
    gpu.Buffer.of(glints(world)),
    :alpha,
    glint => Quad.square(glint.at, glint.radius),
    (pixel, glint) => glint.color_at(pixel.position_2d(), sky),
  )
}

// Time stops at a loss, so rime that was drawn then would stay for good.
pub fn glints(world: World) -> List<Glint> {
  frost = world.frosts.called.last() else return []
  age = world.seconds_since(frost)
  if age >= rime_seconds or world.journey.ending == :lost { return [] }
  world.pack.floes.keys().flat_map(id => {
    floe = world.pack.floes[id]
    count = (floe.size * floe.size * glints_per_square_meter).ceil().to_int_clamped()
    List
      .filled_by(count, k => glint_on(floe, k, u32.wrap(id * 4099 + k * 3), age))
      .filter(glint => glint.radius > 0)
  })
}

// Each glint swells and fades once, in its own time, and keeps to its spot on the floe.
fn glint_on(floe: Floe, k: Size, seed: u32, age: F32) -> Glint {
  corner = k % floe.outline.corners.size
  edge = floe.outline.corners[corner].mix(floe.outline.corner_after(corner), random(seed))
  life = (age - random(seed +% 1) * (rime_seconds - twinkle_seconds)) / twinkle_seconds
  Glint {
    at: sea.on_loop(floe.at.mix(edge, random(seed +% 2).sqrt() * 0.85)),
    radius: if 0 < life < 1 { sin(life * pi) * widest_radius } else { 0 },
  }
}

// It's a star with four points.
fn Glint.color_at(self, at: Vec2, sky: Sky) -> Rgba {
  offset = (at - @at).abs() / @radius
  reach = offset.x.sqrt() + offset.y.sqrt()
  blue.mix(white, smoothstep(0.85, 0.5, reach)).with_alpha(sky.cover((reach - 1) * @radius))
}
