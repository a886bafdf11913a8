// The tumbled blocks that rafting leaves on a floe.
import gpu
import graphics { RenderPass }
import shading { Quad, Rgba, Vec2, direction, fract, rgb, sign, smoothstep, vec2 }
import ../sim/pack { Pack }
import ../sim/sea
import ./floes
import ./sky { Sky }
import ./snow

const blue_ice = rgb(0.4, 0.76, 0.92)

// `tint` is a random number from 0 to 1, which makes each block different.
data Chunk { at: Vec2, radius: F32, angle: F32, tint: F32, is_dimmed: Bool }

pub fn draw(edit pass: RenderPass, pack: Pack, need: Size, sky: Sky) {
  var chunks = List<Chunk>()
  for id, floe in pack.floes {
    is_dimmed = floes.is_dimmed(pack, id, need)
    for block in floe.ridge {
      radius = block.radius * smoothstep(-0.1, 0.3, block.age) * (1 - (floe.ride?.progress else 0))
      chunks.push(Chunk {
        at: sea.on_loop(floe.place_of(block.spot)),
        radius,
        angle: floe.angle + block.angle,
        tint: fract(block.angle * 7),
        is_dimmed,
      })
    }
  }

  pass.draw_quads(
    gpu.Buffer.of(chunks),
    :premultiplied,
    chunk => Quad.square(chunk.at, chunk.radius * 2.8),
    (pixel, chunk) => chunk.color_at(pixel.position_2d() - chunk.at, sky),
  )
}

// The nearest face of a block, as its outward direction and the distance beyond it.
fn Chunk.face_at(self, offset: Vec2) -> (Vec2, F32) {
  local = offset.rotate(direction(-@angle))
  beyond = vec2(local.x + local.y * (@tint - 0.5), local.y).abs() - vec2(1, 0.68) * @radius
  outward = if beyond.x > beyond.y { vec2(sign(local.x), 0) } else { vec2(0, sign(local.y)) }
  (outward.rotate(direction(@angle)), max(beyond.x, beyond.y))
}

fn Chunk.color_at(self, offset: Vec2, sky: Sky) -> Rgba {
  (outward, outside) = @face_at(offset)
  shadow = smoothstep(0.06, -0.06, @face_at(offset - sky.shadow(@radius * 0.6)).1) * 0.25
  side = smoothstep(-0.4, -0.25, outside / @radius)
  slope = direction(@angle + @tint * 9) * 0.22 - outward * (side * 0.55)
  lit = snow.color.mix(blue_ice, side * 0.45 + @tint * @tint * 0.5) * sky.light(slope)
  shown = if @is_dimmed { snow.dimmed(lit) } else { lit }
  (sky.shadow_color().opaque() * shadow).mix(shown.opaque(), sky.cover(outside))
}
