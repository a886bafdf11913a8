test clock {
  0      => "0:00"
  59     => "0:00"
  3900   => "1:05"
  25_194 => "6:59"
  25_200 => "7:00"
  36_000 => "10:00"
}

// A journey that has had this many steps of play.
pub fn under_way(steps: Size) -> Journey { Journey { seed: 7, steps } }

test "the last step before spring wins if they're home, and otherwise loses for good" {
  is_home = each(true, false)
  var journey = Journey(7)
  for _ in 1..36_000 { journey.step(false, false) }
  expect journey.ending is none
  journey.step(is_home, false)
  journey.step(not is_home, true)
  expect not journey.has_had_swim
  expect journey.steps == 36_000 and journey.ending == (if is_home { :won } else { :lost })
}

// Plays a journey on ice 7 that's won in this many steps. Any swim is in the first of them.
pub fn won_in(steps: Size, swims: Bool = false, holder: Holder = :player) -> Journey {
  var journey = Journey(7)
  journey.give_wind(holder)
  for k in 1..=steps { journey.step(k == steps, swims and k == 1) }
  journey
}

fn stars_of(journey: Journey) -> List<Star> { Star.all.filter(star => journey.has_earned(star)) }

test "a win of my own earns a star, another with no swim, and another in less than 7:00" {
  expect stars_of(won_in(25_194, swims: true)) == [:home, :quick]
  expect stars_of(won_in(25_200)) == [:home, :dry]
  expect stars_of(won_in(25_199)) == [:home, :dry, :quick]
  expect stars_of(won_in(36_000, swims: true)) == [:home]
  expect won_in(36_001).stars() == 0 and won_in(14_400, holder: :squall).stars() == 0
}

test "a journey with no stars is told so once, and a win of my own what each other star needed" {
  expect won_in(36_001).what_stars_need() == ["Stars need a win of your own."]
  expect won_in(14_400, holder: :squall).what_stars_need() == ["Stars need a win of your own."]
  expect won_in(25_200, swims: true).what_stars_need() == [
    "A star needs a win of your own with no swim.",
    "A star needs a win of your own in under 7:00.",
  ]
  expect won_in(25_199).what_stars_need() == []
}
