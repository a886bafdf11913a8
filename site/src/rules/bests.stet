// The player's least time on each ice and, separately, their most stars.
import json { Json }
import ./journey { Journey }
import ./seeds { Seed }

// The time is in steps of play.
pub data Best { steps: Size, stars: Size } where 1 <= steps <= 36_000 and 1 <= stars <= 3
Best is Json

pub type Bests { pub readonly by_seed: Map<Seed, Best> = Map() }
pub Bests is Json

pub fn Bests.new() -> Bests { Bests {} }

// Returns whether the journey set or bettered either best.
pub fn Bests.record(edit self, journey: Journey) -> Bool {
  spec is_own_win = journey.ending == :won and journey.first_holder == :player
  spec before = (old @by_seed).get(journey.seed)

  // Bests come only from wins of the player's own on that ice.
  claim if not is_own_win { identical(self, old self) }
  claim every seed: Seed {
    seed == journey.seed or @by_seed.get(seed) == (old @by_seed).get(seed)
  }

  claim if is_own_win {
    @by_seed.get(journey.seed) is some(best)
      and best.steps == min(journey.steps, before?.steps else journey.steps)
      and best.stars == max(journey.stars(), before?.stars else 0)
  }

  // None is ever lost, or gets worse.
  claim every seed, was in old @by_seed {
    @by_seed.get(seed) is some(best) and best.steps <= was.steps and best.stars >= was.stars
  }

  claim result == (@by_seed.get(journey.seed) != before)

  if not journey.is_own_win() { return false }
  var best = Best { steps: journey.steps, stars: journey.stars() }
  if @by_seed.get(journey.seed) is some(kept) {
    best = Best { steps: min(best.steps, kept.steps), stars: max(best.stars, kept.stars) }
    if best == kept { return false }
  }

  @by_seed[journey.seed] = best
  true
}
