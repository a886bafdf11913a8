// The wind as the GPU sees it, and the snow that it carries.
import gpu
import graphics { Grid, RenderPass }
import math { tau }
import shading { Quad, Rgba, Vec2, abs, direction, noise, random, saturate, smoothstep, vec2 }
import ../sim/wind { Gust, Wind }
import ./sky { Sky }

// The grid has a cell for each square meter around the middle of the map.
const columns = 96
const rows = 60
const extent = vec2(F32(columns), F32(rows))

const flake_count = 1500
const breeze = vec2(1.6, 0.9)

// `life` runs down from 1, and then the flake starts again somewhere else.
data Flake { at: Vec2, velocity: Vec2, life: F32, seed: u32 }

pub type Air { forces: Grid<Vec2>, flakes: gpu.Buffer<Flake> }

pub fn Air.new() -> Air {
  flakes = gpu.Buffer.filled_by(flake_count, k => {
    seed = u32.wrap(k) *% 4099
    Flake { at: anywhere(seed, extent), velocity: breeze, life: random(k), seed }
  })

  Air { forces: Grid.filled(columns, rows, Vec2.zero()), flakes }
}

// A random place in a rectangle of this size around the middle of the map. It uses up two seeds.
pub fn anywhere(seed: u32, size: Vec2) -> Vec2 {
  (vec2(random(seed), random(seed +% 1)) - 0.5) * size
}

pub fn Air.wind_at(self, at: Vec2) -> Vec2 { sample(@forces, at) }

fn sample(forces: Grid<Vec2>, at: Vec2) -> Vec2 {
  forces.sample(at / extent + 0.5, (a, b, t) => a.mix(b, t))
}

pub fn Air.step(edit self, blowing: Wind, seconds: F32) {
  gusts: gpu.Buffer<Gust> = gpu.Buffer.of(blowing.gusts)
  @forces.update((x, y, edit force) => {
    at = vec2(F32(x), F32(y)) + 0.5 - extent / 2
    var sum = Vec2.zero()
    for gust in gusts.items() { sum += gust.force_at(at) }
    force = wind.limited(sum)
  })

  (hand, is_held) = (blowing.hand else Vec2.zero(), blowing.hand is not none)
  @flakes.each((_, edit flake) => {
    flake.fly(sample(@forces, flake.at), seconds)
    if flake.life <= 0 { flake.start_again(hand, is_held) }
  })
}

fn Flake.fly(edit self, force: Vec2, seconds: F32) {
  flurry = force.perpendicular() * (noise(@at * 0.35) * 14 - 3)
  @velocity = @velocity.mix(breeze + force * 12 + flurry, saturate(seconds * 6))
  @at += @velocity * seconds
  @life -= seconds * (0.5 + force.length() * 1.5)
}

// While the wind is held, it picks up most of the snow.
fn Flake.start_again(edit self, hand: Vec2, is_held: Bool) {
  @seed = @seed +% 3
  nearby = hand + direction(random(@seed) * tau) * (random(@seed +% 1).sqrt() * 6.5)
  @at = if is_held and random(@seed +% 2) < 0.6 { nearby } else { anywhere(@seed, extent) }
  (@velocity, @life) = (breeze, 1)
}

pub fn Air.draw(self, edit pass: RenderPass, sky: Sky) {
  pass.draw_quads(
    @flakes,
    :alpha,
    flake => Quad.stroke(
      flake.at - flake.velocity * (0.02 + flake.haste() * 0.09),
      flake.at,
      0.025 + sky.pixel * 0.5,
    ),
    (pixel, flake) => flake.color_at(pixel.uv, sky),
  )
}

fn Flake.haste(self) -> F32 { smoothstep(2, 10, @velocity.length()) }

// Snow is faint in still air, and streaks in a gust.
fn Flake.color_at(self, uv: Vec2, sky: Sky) -> Rgba {
  fade = smoothstep(0, 0.3, @life) * smoothstep(1, 0.85, @life)
  shape = uv.x * (1 - abs(uv.y * 2 - 1))
  (sky.level_light() * 1.2 + 0.15).with_alpha(shape * fade * (0.3 + @haste() * 0.5))
}
