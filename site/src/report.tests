test tide_at {
  0  => :slack
  5  => :rising
  19 => :south
  38 => :slack
  57 => :north
}

test "the figures for the ice add up, however they're rounded" {
  tally = Tally { thick: 1_600_000, thin: 2_700_000, slush: 3_700_000 }
  expect in_cubic_meters(tally) == Tally { thick: 1, thin: 3, slush: 4 }
}

test "the news follows a crossing from the first hint to the swell" {
  set_time_limit(2m)

  // With this ice, the first bridge parts while she's on it.
  var world = World(5), story = List<News>()
  while story.last() != :swell and world.time() < 600 {
    world.step(none)
    news = if news_of(world) is :gap(_) { News.gap(1) } else { news_of(world) }
    if news == :bridged { expect world.survey.route is not none }
    if not story.has(news) { story.push(news) }
  }

  expect story == [:hint, :gap(1), :bridged, :stranded, :across, :swell]
}
