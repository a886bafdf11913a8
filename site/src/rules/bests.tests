import ./journey { under_way, won_in }

test "the least time and the most stars are kept apart, and either one is a new best" {
  var bests = Bests()
  for (journey, is_new, steps, stars) in [
    (won_in(25_194, swims: true), true, 25_194, 2),
    (won_in(25_200), false, 25_194, 2),
    (won_in(25_197), true, 25_194, 3),
    (won_in(19_800, swims: true), true, 19_800, 3),
    (won_in(19_800), false, 19_800, 3),
    (won_in(14_400, holder: :squall), false, 19_800, 3),
  ] {
    expect bests.record(journey) == is_new
    expect bests.by_seed.get(7) == Best { steps, stars }
  }

  reloaded = json.decode<Bests>(json.encode(bests))
  expect reloaded.by_seed.get(7) == Best { steps: 19_800, stars: 3 } and reloaded.by_seed.size == 1
}

test "a journey that's helped, lost or unfinished sets no first best" {
  var bests = Bests()
  expect not bests.record(each(won_in(14_400, holder: :squall), won_in(36_001), under_way(60)))
  expect bests.by_seed.is_empty()
}
