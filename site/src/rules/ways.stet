// Finds the way to a shore, from every place that's linked to it.
import ./chart { Point, Side }
import ./ice { FloeId }

pub type Place = shore(Side) | floe(FloeId)

// A step from one place onto another, at a point that they share.
pub data Step { from: Place, to: Place, at: Point }

pub fn Step.reversed(self) -> Step { Step { from: @to, to: @from, at: @at } }

// `next` has the step to take from each place that leads to the goal.
pub type Ways { pub readonly goal: Side, pub readonly next: Map<Place, Step> }
  claim all_end_at(@goal, @next)

// Each way stops at the goal, and nowhere short of it.
spec fn all_end_at(goal: Side, next: Map<Place, Step>) -> Bool {
  not next.has(:shore(goal)) and every place, step in next {
    step.from == place and (step.to == :shore(goal) or next.has(step.to))
  }
}

// Spreads out from the goal a ring at a time, so each way has as few steps as it can.
pub fn Ways.new(goal: Side, steps: [Step]) -> Ways {
  claim result.goal == goal and every _, step in result.next { steps.has(step) }

  // No way is missed.
  claim every step in steps {
    if result.lead_from(step.to) { result.lead_from(step.from) }
  }

  var ways = Ways { goal, next: Map() }
  loop {
    invariant all_end_at(goal, ways.next) and every _, step in ways.next { steps.has(step) }

    ring = steps.filter(step => ways.lead_from(step.to) and not ways.lead_from(step.from))
    if ring.is_empty() { return ways }
    for step in ring {
      invariant all_end_at(goal, ways.next) and every _, taken in ways.next { steps.has(taken) }
      invariant every other in ring { other.to == :shore(goal) or ways.next.has(other.to) }

      ways.next[step.from] = step
    }
  }
}

pub fn Ways.lead_from(self, place: Place) -> Bool { place == :shore(@goal) or @next.has(place) }

// The steps from a place to the goal. There are none if there's no way.
pub fn Ways.follow(self, start: Place) -> List<Step> {
  claim result.first() == @next.get(start)
  claim every step in result { @next.get(step.from) == step }
  claim every k in 1..result.size { result[k - 1].to == result[k].from }
  claim if result.last() is some(last) { last.to == :shore(@goal) }

  var steps = List<Step>(), place = start
  while @next.get(place) is some(step) {
    invariant place == (steps.last()?.to else start)
    invariant steps.is_empty() or steps.first() == @next.get(start)

    steps.push(step)
    place = step.to
  }

  steps
}
