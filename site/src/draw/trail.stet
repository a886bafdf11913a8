// The golden line of a whole route. Until there is one, plain dots show how far the thick ice
// reaches from each shore, unless they're all home.
import gpu
import graphics { RenderPass }
import shading { Quad, Rgba, Vec2, exp, rgb, saturate, sin, smoothstep }
import ../rules/route { Route }
import ../rules/ways { Place, Step, Ways }
import ../sim/floe { Floes }
import ../sim/lookout { place_of }
import ../sim/sea
import ../sim/world { World }
import ./shapes
import ./sky { Sky }

const gold = rgb(1.5, 0.62, 0.06)
const white_gold = rgb(3, 2.2, 0.7)
const navy = rgb(0.002, 0.01, 0.06)
const rim_white = rgb(1.1, 1.25, 1.4)
const halo_radius: F32 = 2.2
const strokes_per_floe = 5
const dot_radius: F32 = 0.24
const dot_spacing: F32 = 0.6

pub fn draw(edit pass: RenderPass, world: World, sky: Sky) {
  // The glow is drawn just when the world has a route, and along that route.
  claim draw_glow.calls.size == (if world.bridge.survey.route is none { 0 } else { 1 })
  claim before draw_glow(points: glowing) {
    world.bridge.survey.route is some(route) and identical(glowing, line(route, world.pack.floes))
  }

  claim draw_dots.calls.size
    == (if world.bridge.survey.route is none and world.journey.ending != :won { 1 } else { 0 })

  survey = world.bridge.survey
  floes = world.pack.floes

  // The glow comes up gently, so it doesn't flash as edges brush, but it goes out at once.
  if survey.route is some(route) {
    return draw_glow(edit pass, line(route, floes), smoothstep(0, 0.6, world.bridged_seconds), sky)
  }

  if world.journey.ending == :won { return }
  draw_dots(edit pass, dots(survey.ways_to(:west), floes) + dots(survey.ways_to(:east), floes), sky)
}

fn draw_dots(edit pass: RenderPass, places: [Vec2], sky: Sky) {
  pass.draw_quads(
    gpu.Buffer.of(places),
    :alpha,
    dot => Quad.square(dot, dot_radius + sky.pixel),
    (pixel, dot) => dot_at((pixel.position_2d() - dot).length(), sky),
  )
}

// A dot's dark center stands out by day, and its rim, which has its own light, by night.
fn dot_at(distance: F32, sky: Sky) -> Rgba {
  rim_white.mix(navy, sky.cover(distance - 0.135)).with_alpha(sky.cover(distance - dot_radius))
}

// The middle of a floe, or a little way up a shore from where a step meets it.
fn heart_of(place: Place, step: Step, floes: Floes) -> Vec2 {
  match place {
    :floe(id) => floes[id].at
    :shore(side) => place_of(step.at) + sea.toward(side) * 1.4
  }
}

pub fn dots(ways: Ways, floes: Floes) -> List<Vec2> {
  ways.next.values().flat_map(step => [step.from, step.to].flat_map(place => {
    (from, to) = (place_of(step.at), heart_of(place, step, floes))
    count = ((to - from).length() / dot_spacing).round().to_int_clamped(1, 20)
    List.filled_by(count, k => from.mix(to, (F32(k) + 0.5) / F32(count)))
  }))
}

// The line bends toward the middle of each floe. Floes are convex, so it never leaves the ice.
pub fn line(route: Route, floes: Floes) -> List<Vec2> {
  var points: List<Vec2> = [heart_of(:shore(:west), route.steps[0], floes)]
  for k, step in route.steps {
    (entry, heart) = (place_of(step.at), heart_of(step.to, step, floes))
    exit = route.steps.get(k + 1).map(next => place_of(next.at)) else heart
    for stroke in 0..strokes_per_floe {
      along = F32(stroke) / F32(strokes_per_floe)
      points.push(entry.mix(heart, along).mix(heart.mix(exit, along), along))
    }
  }

  points
}

// One quad holds the whole line, so its halo is even where the strokes meet.
fn draw_glow(edit pass: RenderPass, points: [Vec2], strength: F32, sky: Sky) {
  on_gpu = gpu.Buffer.of(points)
  pass.draw_quads(
    gpu.Buffer.of([bounds(points)]),
    :alpha,
    quad => quad,
    (pixel, _) => {
      glow_at(pixel.position_2d(), distance_to(on_gpu.items(), pixel.position_2d()), strength, sky)
    },
  )
}

fn bounds(points: [Vec2]) -> Quad {
  var low = points[0], high = points[0]
  for point in points { (low, high) = (low.min(point), high.max(point)) }
  Quad.rectangle(low.mix(high, 0.5), high - low + halo_radius * 2, 0)
}

fn distance_to(points: [Vec2], at: Vec2) -> F32 {
  var nearest = halo_radius
  for k in 1..points.size {
    nearest = min(nearest, shapes.limb(at, points[k - 1], points[k], 0, 0))
  }

  nearest
}

fn glow_at(at: Vec2, distance: F32, strength: F32, sky: Sky) -> Rgba {
  pulse = 0.8 + sin(at.x.abs() * 0.9 + sky.time * 4) * 0.2
  halo = exp(distance * -2.4 / pulse) * smoothstep(halo_radius, 1, distance)
  gold.mix(white_gold, smoothstep(0.13 * pulse, 0.03, distance))
    .with_alpha(saturate(halo * 1.45) * strength)
}
