// The rule for when a route may glow. The search in ways.stet proposes one, and `approve` decides.
import ./chart { Outlines, Point, Side }
import ./ice { Ice }
import ./ways { Place, Step, Ways }

// Only `approve` makes a Route, and only a Route is drawn glowing.
pub type Route { pub readonly steps: List<Step> }

// The steps run without a break from the west shore to the east, and cross at least one floe.
spec fn connects_shores(steps: [Step]) -> Bool {
  steps.size >= 2
    and steps[0].from == :shore(:west)
    and steps[steps.size - 1].to == :shore(:east)
    and every k in 1..steps.size { steps[k - 1].to == steps[k].from }
}

// The point is on that shore, or inside that floe, whose ice is at least `need` thick.
spec fn is_firm(place: Place, at: Point, ice: Ice, outlines: Outlines, need: Size) -> Bool {
  match place {
    :shore(side) => chart.is_ashore(side, at)
    :floe(id) => ice.slabs.get(id) is some(slab)
      and slab.volume >= need * slab.area
      and outlines.get(id) is some(outline)
      and outline.holds(at)
  }
}

// Two places touch if they share a point, and each step has to be at such a point.
spec fn is_sound(step: Step, ice: Ice, outlines: Outlines, need: Size) -> Bool {
  is_firm(step.from, step.at, ice, outlines, need)
    and is_firm(step.to, step.at, ice, outlines, need)
}

pub spec fn is_bridge(steps: [Step], ice: Ice, outlines: Outlines, need: Size) -> Bool {
  connects_shores(steps) and every step in steps { is_sound(step, ice, outlines, need) }
}

spec fn is_made_of(steps: [Step], touches: [Step]) -> Bool {
  every step in steps { touches.has(step) or touches.has(step.reversed()) }
}

fn can_stand(place: Place, at: Point, ice: Ice, outlines: Outlines, need: Size) -> Bool {
  match place {
    :shore(side) => chart.is_ashore(side, at)
    :floe(id) => ice.slabs.get(id)?.carries(need) == true and outlines.get(id)?.holds(at) == true
  }
}

fn is_safe(step: Step, ice: Ice, outlines: Outlines, need: Size) -> Bool {
  can_stand(step.from, step.at, ice, outlines, need)
    and can_stand(step.to, step.at, ice, outlines, need)
}

// The touches that the bear could use, each taken both ways round.
fn safe_steps(touches: [Step], ice: Ice, outlines: Outlines, need: Size) -> List<Step> {
  claim every step in result { is_sound(step, ice, outlines, need) }
  claim every touch in touches {
    if is_sound(touch, ice, outlines, need) { result.has(touch) and result.has(touch.reversed()) }
  }

  safe = touches.filter(step => is_safe(step, ice, outlines, need))
  safe + safe.map(step => step.reversed())
}

fn approve(steps: [Step], ice: Ice, outlines: Outlines, need: Size) -> Route? {
  claim (result is not none) == is_bridge(steps, ice, outlines, need)
  claim if result is some(route) { route.steps == steps }

  if steps.first()?.from != :shore(:west) or steps.last()?.to != :shore(:east) { return none }
  for k in 1..steps.size {
    if steps[k - 1].to != steps[k].from { return none }
  }

  if not steps.all(step => is_safe(step, ice, outlines, need)) { return none }
  Route { steps }
}

// Where the bear could walk at one moment. `links` has each safe step, even on ice that's adrift.
pub type Survey {
  pub readonly links: List<Step>,
  to_west: Ways,
  to_east: Ways,
  pub readonly route: Route?,
}

// The bears walk by the ways, and the dots lie along them, even when there's no whole route.
pub spec fn Survey.has_sound_ways(self, ice: Ice, outlines: Outlines, need: Size) -> Bool {
  every side: Side {
    @ways_to(side).goal == side
      and every _, step in @ways_to(side).next { is_sound(step, ice, outlines, need) }
  }
}

// `touches` are the places that seem to touch. Any that don't, or that are too thin, are ignored.
pub fn Survey.new(touches: [Step], ice: Ice, outlines: Outlines, need: Size) -> Survey {
  claim if result.route is some(route) { is_bridge(route.steps, ice, outlines, need) }
  claim result.has_sound_ways(ice, outlines, need)
  claim every step in result.links { is_sound(step, ice, outlines, need) }

  // If any bridge can be made of the touches, taken either way round, then there's a route.
  claim every bridge: List<Step> {
    if is_made_of(bridge, touches) and is_bridge(bridge, ice, outlines, need) {
      result.route is not none
    }
  }

  steps = safe_steps(touches, ice, outlines, need)
  to_east = Ways(:east, steps)
  prove every bridge: List<Step> {
    if is_made_of(bridge, touches) and is_bridge(bridge, ice, outlines, need) {
      to_east.lead_from(:shore(:west))
    }
  } by {
    prove every step in bridge { steps.has(step) }
    leads_along(to_east, bridge, 0)
  }

  way = to_east.follow(:shore(:west))
  prove every step in way { steps.has(step) }
  prove if to_east.lead_from(:shore(:west)) { is_bridge(way, ice, outlines, need) }
  route = approve(way, ice, outlines, need)
  Survey { to_west: Ways(:west, steps), to_east, route, links: steps }
}

// Ways that miss no step of a chain to their goal lead from every place on it.
proof fn leads_along(ways: Ways, chain: [Step], start: Int) {
  require 0 <= start < chain.size and chain[chain.size - 1].to == :shore(ways.goal)
  require every k in 1..chain.size { chain[k - 1].to == chain[k].from }
  require every step in chain {
    if ways.lead_from(step.to) { ways.lead_from(step.from) }
  }

  claim ways.lead_from(chain[start].from)

  if start + 1 < chain.size { leads_along(ways, chain, start + 1) }
}

pub fn Survey.ways_to(self, side: Side) -> read Ways {
  if side == :west { @to_west } else { @to_east }
}
