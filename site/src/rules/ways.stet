// Finds the way to a shore, from every place that's linked to it.
import ./chart { Point, Side }
import ./ice { FloeId }

pub type Place = shore(Side) | floe(FloeId)

// A step from one place onto another, at a point that they share.
pub data Step { from: Place, to: Place, at: Point }

// `next` has the step to take from each place that leads to the goal.
pub type Ways { pub readonly goal: Side, pub readonly next: Map<Place, Step> }

// Spreads out from the goal a ring at a time, so each way has as few steps as it can.
pub fn Ways.new(goal: Side, steps: [Step]) -> Ways {
  // No way is missed.
  claim every step in steps {
    if result.lead_from(step.to) { result.lead_from(step.from) }
  }

  var ways = Ways { goal, next: Map() }
  loop {
    ring = steps.filter(step => ways.lead_from(step.to) and not ways.lead_from(step.from))
    if ring.is_empty() { return ways }
    for step in ring { ways.next[step.from] = step }
  }
}

pub fn Ways.lead_from(self, place: Place) -> Bool { place == :shore(@goal) or @next.has(place) }

// The steps from a place to the goal. There are none if there's no way.
pub fn Ways.follow(self, start: Place) -> List<Step> {
  var steps = List<Step>(), place = start
  while @next.get(place) is some(step) {
    steps.push(step)
    place = step.to
  }

  steps
}
