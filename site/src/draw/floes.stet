// Floes. Thin ice is dark and glassy, and only ice that would carry the bear is white with snow.
import gpu
import graphics { RenderPass }
import shading {
  Quad, Rgb, Rgba, Vec2, abs, direction, exp, mix, noise, rgb, saturate, smoothstep, vec2,
}
import ../rules/ice { FloeId }
import ../sim/lookout
import ../sim/pack { Pack }
import ../sim/polygon { Line, most_corners }
import ../sim/sea
import ./shapes
import ./sky { Sky }
import ./snow
import ./water

const dark_ice = rgb(0.05, 0.17, 0.26)
const gray_ice = rgb(0.2, 0.45, 0.58)
const blue_ice = rgb(0.45, 0.8, 0.92)

// A floe as its shaders see it. `edges` turn with it. `strength` is its thickness over what the
// bear needs, and `height` is how far it stands out of the water. `grain` picks its patch of noise.
data Plate {
  at: Vec2,
  turn: Vec2,
  reach: F32,
  edges: [Line; most_corners],
  strength: F32,
  snow_cover: F32,
  is_dimmed: Bool,
  height: F32,
  opacity: F32,
  grain: Vec2,
}

fn Plate.new(pack: Pack, id: FloeId, need: Size) -> Plate {
  // Ice that would give way under her is never white.
  claim if pack.ice.slabs.get(id) is some(slab) and slab.volume < need * slab.area {
    result.snow_cover == 0
  }

  // Snow is dimmed just where a survey leaves its floe out.
  claim if result.snow_cover > 0 { result.is_dimmed == not lookout.outlines(pack.floes).has(id) }

  floe = pack.floes[id]
  var edges = [Line { normal: Vec2.zero(), offset: 99 }; most_corners]
  for k in 0..floe.shape.corners.size {
    edges[k] = floe.shape.edge(k)
    edges[k].offset *= floe.size
  }

  // `thickness` lags behind the ledger. So snow comes gently, but the ledger takes it away at once.
  whiteness = smoothstep(-0.9, -0.1, floe.thickness - F32(need))
  Plate {
    at: floe.at,
    turn: direction(floe.angle),
    reach: floe.reach,
    edges,
    strength: floe.thickness / F32(need),
    snow_cover: if pack.ice.slab(id).carries(need) { whiteness } else { 0 },
    is_dimmed: is_dimmed(pack, id, need),
    height: floe.thickness * 0.006,
    opacity: smoothstep(1, 0.75, floe.ride?.progress else 0),
    grain: floe.shape.corners[0] * 170,
  }
}

// Whether a floe would count, if it weren't beyond the limit.
pub fn is_dimmed(pack: Pack, id: FloeId, need: Size) -> Bool {
  pack.ice.slab(id).carries(need) and not lookout.is_within_limits(pack.floes[id])
}

fn plates_of(pack: Pack, need: Size) -> List<Plate> {
  lowest_first =
    pack.floes.keys().sorted_by(id => (pack.floes[id].ride is not none, pack.floes[id].thickness))
  lowest_first.flat_map(id => Plate(pack, id, need).at_both_ends())
}

// A floe that lies across an end of the loop shows at the other end too.
fn Plate.at_both_ends(self) -> List<Plate> {
  if @at.y.abs() + @reach < sea.length / 2 { return [self] }
  [self, Plate { ..self, at: @at - vec2(0, @at.y.sign() * sea.length) }]
}

pub fn draw(edit pass: RenderPass, pack: Pack, need: Size, sky: Sky) {
  claim before Plate.new(need: needed) { needed == need }

  plates = gpu.Buffer.of(plates_of(pack, need))
  pass.draw_quads(
    plates,
    :premultiplied,
    plate => Quad.square(plate.at, plate.reach + plate.height * 2.2 + 0.1),
    (pixel, plate) => plate.underside_at(pixel.position_2d(), sky),
  )
  pass.draw_quads(
    plates,
    :alpha,
    plate => Quad.square(plate.at, plate.reach + 0.15),
    (pixel, plate) => plate.top_at(pixel.position_2d(), sky),
  )
}

fn Plate.spot_at(self, at: Vec2) -> Vec2 { shapes.unturn(at - @at, @turn) }

fn Plate.nearest_edge(self, spot: Vec2) -> Line {
  var nearest = @edges[0]
  for k in 1..most_corners {
    if @edges[k].distance_to(spot) > nearest.distance_to(spot) { nearest = @edges[k] }
  }

  nearest
}

// The distance beyond the outline, with its corners rounded off. It's negative inside.
fn Plate.outside(self, spot: Vec2, rounding: F32) -> F32 {
  var sum: F32 = 0
  for k in 0..most_corners {
    sum += max(@edges[k].distance_to(spot) + rounding, 0).powi(2)
  }

  sum.sqrt() + min(@nearest_edge(spot).distance_to(spot), -rounding)
}

// The keel shines turquoise through the water, and the floe's shadow falls across it.
fn Plate.underside_at(self, at: Vec2, sky: Sky) -> Rgba? {
  spot = @spot_at(at)
  outside = @outside(spot, 0.2)
  if outside > @height * 2.2 + 0.1 { return none }
  width = @height * (0.7 + noise(spot * 0.9 + @grain) * 1.5) + 0.05
  keel = smoothstep(width, width * 0.4, outside) * saturate(@strength * @strength * 0.55)
  shadow = smoothstep(0.1, -0.1, @outside(@spot_at(at - sky.shadow(@height)), 0.2))
    * saturate(@strength) * 0.4
  ((water.turquoise * sky.level_light()).opaque() * keel).mix(sky.shadow_color().opaque(), shadow)
}

fn Plate.top_at(self, at: Vec2, sky: Sky) -> Rgba? {
  spot = @spot_at(at)
  unchipped = @outside(spot, 0.08)
  if unchipped > 0.2 { return none }
  chips = snow.lumps(spot * 2.2 + @grain) * 0.22
  outside = unchipped - chips + 0.09

  var color = @thin_ice_at(spot, outside, sky)
  if @snow_cover > 0 {
    color = color.mix(@snow_at(spot, outside, sky).opaque(), @snow_cover)
  }

  (color.rgb() + sky.aurora(at) * 0.15).with_alpha(color.a * @opacity * sky.cover(outside))
}

// Jostling gives thin ice a raised white rim. Inside, it has white specks and hairline cracks.
fn Plate.thin_ice_at(self, spot: Vec2, outside: F32, sky: Sky) -> Rgba {
  grain = spot + @grain
  cloud = snow.lumps(grain * 0.8)
  rim = smoothstep(-0.07 - cloud * 0.12, -0.02, outside)
  margin = exp(min(outside, 0) * 2.5)
  crack = smoothstep(0.012, 0, abs(noise(grain * vec2(0.3, 0.5)) + cloud * 0.1 - 0.55))
  specks = smoothstep(0.72, 0.95, noise(grain * 11)) * smoothstep(0.45, 0.7, cloud)
  white = saturate(rim * (0.25 + @strength * 0.4) + margin * 0.08 + crack * 0.12 + specks * 0.3)
  body = dark_ice.mix(gray_ice, saturate(@strength * 1.2 - 0.45 + cloud * 0.45))
  (body.mix(snow.color, white) * sky.level_light()).with_alpha(
    saturate(mix(0.35, 0.9, @strength) + white)
  )
}

fn Plate.snow_at(self, spot: Vec2, outside: F32, sky: Sky) -> Rgb {
  side = smoothstep(-0.2, -0.08, outside)
  slope = snow.slope(spot * 1.4 + @grain) * 1.3 - @nearest_edge(spot).normal * (side * 0.6)
  bare = smoothstep(0.42, 0.2, snow.lumps((spot + @grain) * 0.6)) * saturate(2 - @strength) * 0.25
  lit = snow.color.mix(blue_ice, max(side * 0.8, bare)) * sky.light(slope.rotate(@turn))
  if @is_dimmed { snow.dimmed(lit) } else { lit }
}
