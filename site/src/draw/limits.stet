// A quiet line on the water at each limit of where floes count. It runs on over any ice, so that
// a bridge can't hide it.
import gpu
import graphics { RenderPass }
import shading { Quad, Rgba, Vec2, abs, rgb, vec2 }
import ../sim/lookout { limit }
import ../sim/sea
import ./sky { Sky }

// This is lighter than the sea, and than any ice at night, but darker than snow by day.
const pale = rgb(0.33, 0.45, 0.52)

// Each line reaches both coasts.
const half_length: F32 = 23

pub fn draw(edit pass: RenderPass, sky: Sky) {
  pass.draw_quads(
    gpu.Buffer.of([-limit, limit]),
    :alpha,
    y => Quad.stroke(vec2(-half_length, y), vec2(half_length, y), sky.pixel * 2),
    (pixel, _) => color_at(pixel.position_2d(), sky),
  )
}

fn color_at(at: Vec2, sky: Sky) -> Rgba {
  outside = max(abs(abs(at.y) - limit) - sky.pixel * 0.8, sea.inland(at))
  pale.with_alpha(sky.cover(outside) * 0.7)
}
