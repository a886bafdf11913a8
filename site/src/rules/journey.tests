test clock {
  0      => "0:00"
  59     => "0:00"
  3900   => "1:05"
  25_194 => "6:59"
  25_200 => "7:00"
  36_000 => "10:00"
}

// A journey that has had this many steps of play.
pub fn under_way(steps: Size) -> Journey { Journey { seed: 7, steps } }

test "the last step before spring wins if they're home, and otherwise loses for good" {
  is_home = each(true, false)
  var journey = Journey(7)
  for _ in 1..36_000 { journey.step(false) }
  expect journey.ending is none
  journey.step(is_home)
  journey.step(not is_home)
  expect journey.steps == 36_000 and journey.ending == (if is_home { :won } else { :lost })
}
