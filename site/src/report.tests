import shading { vec2 }
import ./rules/ways { Place }
import ./sim/helpers { run_until }
import ./sim/search_model { least_water }
import ./sim/staged {
  add_square, bridge, broken_bridge, loose_span, open_water, weak_bridge, with_bear,
  with_cub_behind, world_with,
}

test tide_at {
  0  => :slack
  5  => :rising
  19 => :south
  38 => :slack
  57 => :north
}

test "the figures for the ice add up, however they're rounded" {
  tally = Tally { thick: 1_600_000, thin: 2_700_000, slush: 3_700_000 }
  expect in_cubic_meters(tally) == Tally { thick: 1, thin: 3, slush: 4 }
}

// This goes by the words, as a player does. `routes` says whether there was one after each step.
fn expect_true_news(world: World, routes: [Bool]) {
  (words, family) = (Report(world).news.sentence(), world.family)
  footings = family.bears.map(bear => bear.footing)
  ways = world.bridge.survey.ways_to(family.goal).next
  cut_off = footings.find_where(footing => footing is :floe(id) and not ways.has(:floe(id)))
  is_whole = world.bridge.survey.route is not none
  if family.rested is not none {
    arrival = if family.crossings == 1 { "She's across!" } else { "They're all across!" }
    expect words == arrival or words.starts_with("A swell")
  } else if footings.find(none) is some(rank) {
    expect words.starts_with(if rank == 0 { "She's in the water" } else { "A cub is in the water" })
  } else if routes[max(routes.size - 61, 0)..].has(not is_whole) {
    expect words == "The bridge is touch and go. Press it together!"
  } else if is_whole {
    expect words.starts_with("The bridge is whole")
  } else if cut_off is some(rank) {
    expect words
      == "The bridge has parted ahead of {if rank == 0 { "her" } else { "a cub" }}. Mend it!"
  } else if footings[0] == :shore(family.goal) {
    expect words.ends_with(" m to go. A cub is still on the other side.")
  } else {
    expect words.contains(if world.time() < 12 { "Drag to blow" } else { " m to go. Link" })
  }
}

test "a lone floe takes its width off the meters to go, unless it's too thin" {
  (thickness, meters) = each((30, 24), (29, 31))
  var pack = open_water()
  _ = add_square(edit pack, vec2(0, 0), 6.5, thickness)
  expect news_of(world_with(pack)) == :gap(meters)
}

test "a span that's adrift by a hand at each end has a meter to go" {
  expect news_of(world_with(loose_span())) == :gap(1)
}

test "a cub's news is told just after the like news of her mother" {
  (mother, cub, words) = each<(Place?, Place?, Str)>(
    (:shore(:west), :shore(:east), "3 m to go. A cub is still on the other side."),
    (:shore(:west), :floe(5), "The bridge has parted ahead of a cub. Mend it!"),
    (:shore(:west), none, "A cub is in the water, and swimming back."),
    (:floe(1), :shore(:east), "3 m to go. Link white floes from shore to shore."),
    (:floe(1), :floe(5), "The bridge has parted ahead of a cub. Mend it!"),
    (:floe(4), :floe(5), "The bridge has parted ahead of her. Mend it!"),
    (:floe(4), none, "A cub is in the water, and swimming back."),
    (none, :floe(5), "She's in the water, and swimming back."),
    (none, none, "She's in the water, and swimming back."),
  )
  behind = with_cub_behind(vec2(6, 0), cub)
  family = with_bear(0, behind.mother().at, mother, family: behind)
  expect news_of(world_with(broken_bridge(), family: family)).sentence() == words
}

test "a cub's swim is told before a whole bridge, and her landing as everyone's" {
  swimming = world_with(bridge(), family: with_cub_behind(vec2(0, 5), none))
  expect swimming.bridge.survey.route is not none and news_of(swimming) == :cub_swimming

  var world = world_with(bridge(), family: with_cub_behind(vec2(-13, 0), :floe(0)))
  expect run_until(edit world, 5, now => now.family.crossings == 2)
  expect news_of(world).sentence() == "They're all across!"
  expect run_until(edit world, 8, now => news_of(now) == :swell)
}

test "the meters to go are the water that's left, rounded up" {
  set_time_limit(2m)
  var world = World(each(1, 2))
  for _ in 0..150 {
    for _ in 0..60 { world.step(none) }
    if Report(world).news is :gap(meters) {
      expect meters >= 1 and -0.002 < F32(meters) - least_water(world.pack, world.need()) < 1.002
    }
  }
}

test "a minute of my own wind on ice 12 always leaves the same ice, figures and news" {
  set_time_limit(2m)
  var world = World(12)
  for _ in 0..1800 { world.step(vec2(-10, 0)) }
  for _ in 0..1800 { world.step(vec2(10, 0)) }
  expect world.journey.first_holder == :player
  expect world.pack.floes.size == 162 and world.pack.ice.slush == 58_357_056
  expect Report(world).ice == Tally { thick: 69, thin: 132, slush: 59 }
  expect Report(world).news.sentence() == "15 m to go. Link white floes from shore to shore."
}

// The news about the bridge, whatever the meters are.
fn kind_of_news(world: World) -> News {
  if news_of(world) is :gap(_) { News.gap(1) } else { news_of(world) }
}

test "a route that brushes shut is never called whole, and one that lasts is after a second" {
  set_time_limit(2m)
  var world = World(3), spells = List<(News, Int)>()
  while world.time() < 76 { world.step(none) }
  while world.time() < 85 {
    world.step(none)
    news = kind_of_news(world)
    if spells.last()?.0 != news { spells.push((news, 0)) }
    spells[spells.size - 1].1 += 1
  }

  // These are in steps. The two routes last 7 and 257 of them.
  expect spells[1..6] == [
    (:touch_and_go, 67), (:gap(1), 65), (:touch_and_go, 60), (:bridged, 197), (:touch_and_go, 60),
  ]
}

test "a bridge that a frost completes is touch and go for a second, and then whole" {
  var world = world_with(weak_bridge(27))
  world.call_frost()
  for _ in 0..60 {
    expect news_of(world) == :touch_and_go
    world.step(none)
  }

  expect news_of(world) == :bridged
}

test "the news follows a crossing from the first hint to the swell" {
  set_time_limit(2m)

  // With this ice, a bridge parts while she's on it, and she has to swim.
  var world = World(5), story = List<News>(), routes = List<Bool>()
  while story.last() != :swell and world.time() < 600 {
    world.step(none)
    news = kind_of_news(world)
    routes.push(world.bridge.survey.route is not none)
    expect_true_news(world, routes)
    if not story.has(news) { story.push(news) }
  }

  expect story == [:hint, :gap(1), :touch_and_go, :bridged, :stranded, :swimming, :across, :swell]
}
