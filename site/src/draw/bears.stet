// The bears, from above. In a bear's own frame, x runs toward her nose, and she's about 2.5 long.
import gpu
import graphics { RenderPass }
import shading {
  Quad, Rgb, Rgba, Vec2, direction, noise, rgb, saturate, sign, sin, smoothstep, vec2,
}
import ../sim/bear { Bear }
import ../sim/floe { Floe, Floes }
import ../sim/polygon { Line, most_corners }
import ./shapes { blend, limb }
import ./sky { Sky }
import ./water

const cream = rgb(1.1, 0.93, 0.62)
const tawny = rgb(0.42, 0.28, 0.14)
const soot = rgb(0.01, 0.01, 0.015)
const submerged = rgb(0.003, 0.11, 0.14)
const bubbles = rgb(0.45, 1.2, 1.3)

// Bears get more than their share of the moon, so that they're easy to find at night.
const moonshine = rgb(0.3, 0.32, 0.42)

const neck = vec2(0.38, 0)

// `step` runs from -1 to 1 as her legs swing, and `gaze` is the way that her head is turned. Her
// spine turns by `bend` radians for each unit of its length, as she curls up.
data Pose { at: Vec2, facing: Vec2, size: F32, step: F32, gaze: Vec2, bend: F32, is_swimming: Bool }

// She looks about and sniffs the air while she stands.
fn Pose.new(bear: Bear) -> Pose {
  (walking, mood) = (saturate(bear.speed), bear.age * 0.7 + F32(bear.rank) * 2)
  step = sin(bear.stride) * walking
  glance = (sin(mood) * 0.4 + sin(mood * 2.3) * 0.2) * (1 - walking) * (1 - bear.curl)
  Pose {
    at: bear.at,
    facing: bear.facing,
    size: bear.size(),
    step,
    gaze: direction(glance + step * 0.1),
    bend: smoothstep(0, 1, bear.curl) * 1.75,
    is_swimming: bear.footing is none,
  }
}

pub fn draw(edit pass: RenderPass, bears: [Bear], sky: Sky) {
  pass.draw_quads(
    gpu.Buffer.of(bears.map(Pose.new)),
    :premultiplied,
    pose => Quad.square(pose.at, pose.reach()),
    (pixel, pose) => pose.color_at(pixel.position_2d(), sky),
  )
}

// How far from her middle any part of her is, without her shadow or her ripples.
pub fn extent(bear: Bear) -> F32 { bear.size() * 1.25 + 0.6 }

// How far from her middle anything of hers is drawn.
fn Pose.reach(self) -> F32 { @size * 2.8 }

fn Pose.local(self, at: Vec2) -> Vec2 {
  straight = shapes.unturn(at - @at, @facing) / @size
  if @bend < 0.01 { return straight }
  spoke = vec2(straight.x, 1 / @bend - straight.y)
  vec2(spoke.x.atan2(spoke.y) / @bend, 1 / @bend - spoke.length())
}

// The head's frame starts at the neck, and is mirrored, since both sides are alike. A cub's head is
// large for her size.
fn Pose.on_head(self, local: Vec2) -> Vec2 {
  turned = shapes.unturn(local - neck, @gaze) / (1.6 - @size * 0.3)
  vec2(turned.x, turned.y.abs())
}

fn Pose.body(self, local: Vec2) -> F32 {
  sway = @step * 0.035
  trunk = limb(local, vec2(-0.58, sway), vec2(0.28, -sway), 0.47, 0.37)
  tail = (local - vec2(-1.06, sway * 2)).length() - 0.06
  head = @on_head(local)
  skull = blend(
    limb(head, vec2(0, 0), vec2(0.4, 0), 0.27, 0.18),
    (head - vec2(0.53, 0)).length() - 0.215,
    0.05,
  )
  muzzle = limb(head, vec2(0.6, 0), vec2(0.82, 0), 0.125, 0.092)
  min(blend(blend(trunk, tail, 0.08), blend(skull, muzzle, 0.08), 0.12), ear(head))
}

fn ear(head: Vec2) -> F32 { (head - vec2(0.42, 0.225)).length() - 0.078 }

// Each front paw swings with the hind one on the other side. She tucks them in as she curls up.
fn Pose.legs(self, local: Vec2) -> F32 {
  (mirrored, swing) = (vec2(local.x, local.y.abs()), @step * sign(local.y) * 0.34)
  front = limb(mirrored, vec2(0.28, 0.22), vec2(0.5 + swing, 0.41), 0.2, 0.15)
  hind = limb(mirrored, vec2(-0.62, 0.27), vec2(-0.66 - swing, 0.48), 0.25, 0.155)
  min(front, hind) + @bend * 0.1
}

fn Pose.color_at(self, at: Vec2, sky: Sky) -> Rgba {
  local = @local(at)
  (body, legs) = (@body(local), @legs(local))
  paws = cream.mix(tawny, 0.2 + smoothstep(-0.06, 0, legs) * 0.7)
    * (sky.level_light() + moonshine * sky.night)
  coat = paws.mix(@fur_at(at, sky), sky.cover(body * @size))
  cover = sky.cover(min(body, legs) * @size)
  if not @is_swimming { return @shadow_at(at, sky).mix(coat.opaque(), cover) }

  // Only her head and the top of her back are out of the water.
  sunk = smoothstep(0.85, 0.6, local.x) * smoothstep(-0.4, -0.15, body)
  ripples = smoothstep(0.5, 1, sin(body * 13 - sky.time * 6)) * smoothstep(1.1, 0, body) * 0.3
  wet = coat.mix(water.turquoise * sky.level_light(), sunk * 0.85)
  (sky.level_light().opaque() * ripples).mix(wet.opaque(), cover)
}

// Her back is round, so it's brightest where a small step toward the sun leads off it.
fn Pose.fur_at(self, at: Vec2, sky: Sky) -> Rgb {
  local = @local(at)
  (outside, head) = (@body(local), @on_head(local))
  sunward = (@body(@local(at + sky.sun * (0.1 * @size))) - outside) * 10
  tufts = noise(local * vec2(7, 26))
  rim = max(
    smoothstep(-0.09 - tufts * 0.04, 0.01, outside),
    smoothstep(0.035, 0, ear(head).abs()) * 0.6,
  )
  lit = cream.mix(tawny, rim * 0.85 + tufts * 0.1) * (
    sky.light(sky.sun * (sunward * smoothstep(-0.5, 0, outside) * -0.6 - 0.12))
      + moonshine * sky.night
  )
  features =
    min((head - vec2(0.875, 0)).length() - 0.068, (head - vec2(0.67, 0.105)).length() - 0.028)
  lit.mix(soot, sky.cover(features * @size))
}

// She casts less of a shadow once she's lying down.
fn Pose.shadow_at(self, at: Vec2, sky: Sky) -> Rgba {
  low = @local(at - sky.shadow(@size * 0.15))
  outside = min(min(@body(low), @legs(low)), @body(@local(at - sky.shadow(@size * 0.42))))
  sky.shadow_color().opaque() * (smoothstep(0.1, -0.08, outside) * (0.6 - @bend * 0.28))
}

// A swimmer, and the edges of a floe that may be over her. Its keel reaches `keel` beyond them.
data Glimpse { pose: Pose, edges: [Line; most_corners], keel: F32 }

fn Glimpse.new(pose: Pose, floe: Floe) -> Glimpse {
  var edges = [Line { normal: Vec2.zero(), offset: 99 }; most_corners]
  for k in 0..floe.outline.corners.size { edges[k] = floe.outline.edge(k) }
  Glimpse { pose, edges, keel: floe.thickness * 0.005 }
}

fn glimpses_of(swimmers: [Bear], floes: Floes) -> List<Glimpse> {
  swimmers.map(Pose.new).flat_map(pose => {
    floes
      .filter((_, floe) => (floe.at - pose.at).length() < floe.reach + pose.reach())
      .map((_, floe) => Glimpse(pose, floe))
  })
}

// Shows the parts of each swimmer that the floes have hidden.
pub fn draw_through_ice(edit pass: RenderPass, swimmers: [Bear], floes: Floes, sky: Sky) {
  pass.draw_quads(
    gpu.Buffer.of(glimpses_of(swimmers, floes)),
    :premultiplied,
    glimpse => Quad.square(glimpse.pose.at, glimpse.pose.reach()),
    (pixel, glimpse) => glimpse.color_at(pixel.position_2d(), sky),
  )
}

fn Glimpse.color_at(self, at: Vec2, sky: Sky) -> Rgba {
  var beyond = @edges[0].distance_to(at)
  for k in 1..most_corners { beyond = max(beyond, @edges[k].distance_to(at)) }
  @pose.silhouette_at(at, sky) * smoothstep(0.15, 0, beyond - @keel)
}

// Under ice she's a dark shape that wavers, with no fur and no shadow, and ripples spread from her.
// Her outline has its own light, so that she shows at night and under dark ice.
fn Pose.silhouette_at(self, at: Vec2, sky: Sky) -> Rgba {
  local = @local(at + vec2(sin(at.y * 5 + sky.time * 4), sin(at.x * 5 + sky.time * 3)) * 0.04)
  body = @body(local)
  outside = min(body, @legs(local)) * @size
  ripples = smoothstep(0.5, 1, sin(body * 13 - sky.time * 6)) * smoothstep(1.3, 0.3, body) * 0.6
  (submerged.opaque() * ripples)
    .mix(bubbles.opaque(), sky.cover(outside - max(0.07, sky.pixel)))
    .mix(submerged.opaque() * 0.95, sky.cover(outside))
}
