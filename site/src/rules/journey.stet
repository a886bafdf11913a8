// The journey's clock, whose journey it is, and how it ends. Time is in steps of play.
import ./seeds { Seed }

pub const steps_per_second = 60

// Spring comes at 10:00.
pub const spring = 10 * 60 * steps_per_second

pub type Ending = won | lost

pub type Holder = player | squall

pub type Journey {
  pub readonly seed: Seed,
  pub readonly steps: Size = 0,
  pub readonly ending: Ending? = none,
  pub readonly first_holder: Holder? = none,
}
  // No journey outlasts spring, and none is lost before it.
  claim @steps <= 36_000 and (@steps < 36_000 or @ending is not none)
  claim if @ending == :lost { @steps == 36_000 }

pub fn Journey.new(seed: Seed) -> Journey { Journey { seed } }

pub fn Journey.is_helped(self) -> Bool { @first_holder == :squall }

// Whoever takes the wind first decides whose journey it is.
pub fn Journey.give_wind(edit self, holder: Holder) {
  spec is_open = old @ending is none and old @first_holder is none
  claim identical(
    self,
    if is_open { Journey { ..old self, first_holder: holder } } else { old self },
  )

  if @ending is none and @first_holder is none { @first_holder = holder }
}

// Counts a step of play. The family `is_home` if it had made its last crossing by the end of it.
pub fn Journey.step(edit self, is_home: Bool) {
  claim @seed == old @seed
  claim if old @ending is none {
    @steps == old @steps + 1 and (@ending == :won) == is_home and @first_holder == old @first_holder
  } else {
    identical(self, old self)
  }

  if @ending is not none { return }
  @steps += 1
  if is_home { @ending = :won } else if @steps == spring { @ending = :lost }
}

// A time as the page shows it, which is rounded down to a second.
pub fn clock(steps: Size) -> Text {
  seconds = steps / steps_per_second
  "{seconds / 60}:{(seconds % 60).zero_pad(2)}"
}
