// Ways for a test to let time pass. What it starts from is in staged.tests.
import shading { Vec2 }
import ../rules/route { Survey }
import ./family { Family }
import ./pack { Pack }
import ./wind { Wind }
import ./world { World, step_seconds }

// The tide stands still at the first of these times, and runs hardest at the second.
pub const slack_water: F32 = 45.5
pub const full_ebb: F32 = 19

pub fn held_at(place: Vec2) -> Wind {
  var wind = Wind()
  for _ in 0..60 { wind.step(place, step_seconds) }
  wind
}

// Runs the pack in a steady wind, with the tide held as it is at `time`.
pub fn run(edit pack: Pack, seconds: Int, time: F32 = slack_water, wind: Wind = Wind()) {
  for _ in 0..seconds * 60 { pack.step(wind, 30, time, step_seconds) }
}

// The family rests or walks, over ice that lies still.
pub fn live_a_step(edit family: Family, pack: Pack, survey: Survey) {
  family.rest(step_seconds)
  family.step(pack, survey, step_seconds)
}

// Leaves the world alone until something is true, and says whether that came in time.
pub fn run_until(edit world: World, seconds: Int, is_done: fn(World) -> Bool) -> Bool {
  for _ in 0..seconds * 60 {
    world.step(none)
    if is_done(world) { return true }
  }

  false
}

pub fn run_for(edit world: World, seconds: Int) { _ = run_until(edit world, seconds, _ => false) }
