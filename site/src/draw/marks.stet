// Marks each gap that the bridge still has, with a ring on each brink and dashes between them.
import gpu
import graphics { RenderPass }
import shading { Quad, Rgba, Vec2, abs, fract, rgb }
import ../sim/lookout
import ../sim/shortfall { Gap }
import ./shapes
import ./sky { Sky }

// A mark has its own light and a dark border, so it shows on both snow and water, at any hour.
const pink = rgb(1.5, 0.02, 0.2)
const border = rgb(0.02, 0, 0.02)

const ring_radius: F32 = 0.6
const dash_spacing: F32 = 0.9

pub fn draw(edit pass: RenderPass, gaps: [Gap], sky: Sky) {
  pass.draw_quads(
    gpu.Buffer.of(gaps),
    :alpha,
    gap => quad_of(gap, sky),
    (pixel, gap) => color_at(pixel.position_2d(), gap, sky),
  )
}

// A brink that's beyond the limit may be out of the window, so its ring reaches back into view.
pub fn radius_at(brink: Vec2) -> F32 { ring_radius + max(abs(brink.y) - lookout.limit, 0) }

// Half the width of a line, which is never too fine for a small window.
fn stroke(sky: Sky) -> F32 { max(0.08, sky.pixel) }

fn quad_of(gap: Gap, sky: Sky) -> Quad {
  margin = max(radius_at(gap.west), radius_at(gap.east)) + stroke(sky) * 3
  Quad.rectangle(gap.west.mix(gap.east, 0.5), (gap.east - gap.west).abs() + margin * 2, 0)
}

fn color_at(at: Vec2, gap: Gap, sky: Sky) -> Rgba {
  beyond_rings = min(
    (at - gap.west).length() - radius_at(gap.west),
    (at - gap.east).length() - radius_at(gap.east),
  )

  // The dashes are spaced from the middle of the gap. The rings are left clear, to show the edges.
  along = (at - gap.west.mix(gap.east, 0.5)).length() / dash_spacing
  beyond_dash = (abs(fract(along + 0.5) - 0.5) - 0.18) * dash_spacing
  dashes = max(shapes.limb(at, gap.west, gap.east, 0, 0), max(beyond_dash, -beyond_rings))

  outside = min(abs(beyond_rings), dashes) - stroke(sky)
  border.mix(pink, sky.cover(outside)).with_alpha(sky.cover(outside - stroke(sky) * 0.8))
}
