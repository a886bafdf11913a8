// The journey's clock, whose journey it is, how it ends, and the stars that it earns. Time is in
// steps of play.
import ./seeds { Seed }

pub const steps_per_second = 60

// Spring comes at 10:00.
pub const spring = 10 * 60 * steps_per_second

const time_to_beat = 7 * 60 * steps_per_second

pub type Ending = won | lost

pub type Holder = player | squall

pub type Journey {
  pub readonly seed: Seed,
  pub readonly steps: Size = 0,
  pub readonly ending: Ending? = none,
  pub readonly first_holder: Holder? = none,
  pub readonly has_had_swim: Bool = false,
}
  // No journey outlasts spring, and none is lost before it.
  claim @steps <= 36_000 and (@steps < 36_000 or @ending is not none)
  claim if @ending == :lost { @steps == 36_000 }
  claim if @ending == :won { @steps >= 1 }

pub fn Journey.new(seed: Seed) -> Journey { Journey { seed } }

pub fn Journey.is_helped(self) -> Bool { @first_holder == :squall }

// Whoever takes the wind first decides whose journey it is.
pub fn Journey.give_wind(edit self, holder: Holder) {
  spec is_open = old @ending is none and old @first_holder is none
  claim identical(
    self,
    if is_open { Journey { ..old self, first_holder: holder } } else { old self },
  )

  if @ending is none and @first_holder is none { @first_holder = holder }
}

// Counts a step of play. The family `is_home` if it had made its last crossing by the end of it.
pub fn Journey.step(edit self, is_home: Bool, has_swimmer: Bool) {
  claim @seed == old @seed
  claim if old @ending is none {
    @steps == old @steps + 1
      and (@ending == :won) == is_home
      and @first_holder == old @first_holder
      and @has_had_swim == (old @has_had_swim or has_swimmer)
  } else {
    identical(self, old self)
  }

  if @ending is not none { return }
  @steps += 1
  if has_swimmer { @has_had_swim = true }
  if is_home { @ending = :won } else if @steps == spring { @ending = :lost }
}

pub table Star | need: Str {
  home         | "a win of your own"
  dry          | "a win of your own with no swim"
  quick        | "a win of your own in under 7:00"
}

pub fn Journey.is_own_win(self) -> Bool { @ending == :won and @first_holder == :player }

pub fn Journey.has_earned(self, star: Star) -> Bool {
  @is_own_win() and match star {
    :home => true
    :dry => not @has_had_swim
    :quick => @steps < time_to_beat
  }
}

pub fn Journey.stars(self) -> Size {
  claim result
    == if @ending == :won and @first_holder == :player {
      1 + (if @has_had_swim { 0 } else { 1 }) + (if @steps < 25_200 { 1 } else { 0 })
    } else {
      0
    }

  Star.all.count(star => @has_earned(star))
}

// What the card says of the stars that weren't earned.
pub fn Journey.what_stars_need(self) -> List<Text> {
  if not @is_own_win() { return ["Stars need {Star.home.need}."] }
  Star.all.filter(star => not @has_earned(star)).map(star => "A star needs {star.need}.")
}

// A time as the page shows it, which is rounded down to a second.
pub fn clock(steps: Size) -> Text {
  seconds = steps / steps_per_second
  "{seconds / 60}:{(seconds % 60).zero_pad(2)}"
}
