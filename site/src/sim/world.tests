import shading { vec2 }
import ../rules/bests { Best, Bests }
import ../rules/ice { seam_volume }
import ../rules/journey { Ending, under_way }
import ../rules/ways { Place }
import ./dice { Dice }
import ./hard_frost { expect_frosted }
import ./helpers { run_for, run_until }
import ./sea
import ./search_model { expect_same_links }
import ./staged {
  add_square, bridge, landing_at, lone_floes, on_last_crossing, weak_bridge, with_cub_behind,
  with_floe, world_with,
}

// Only this file may set a world's fields, so staged.tests makes its worlds with these two.
pub fn world_of(take pack: Pack, take family: Family, journey: Journey, steps: Int) -> World {
  World { bridge: BridgeState(pack, family.need), pack, family, journey, steps }
}

pub fn with_pack(world: World, take pack: Pack) -> World {
  var renewed = copy world.bridge
  renewed.renew(pack, world.need())
  World { ..world, pack, bridge: renewed }
}

// Counts the ice by what's afloat, and not by the ledger's own lists.
fn ice_afloat(pack: Pack) -> Int {
  pack.floes.keys().sum(id => pack.ice.slab(id).volume)
    + pack.seams.size * seam_volume
    + pack.ice.slush
}

test "a wild wind loses no ice, and strands no floe" {
  set_time_limit(2m)
  seed = each(1, 2)
  var world = World(seed), dice = Dice(seed)
  for _ in 0..20 {
    pointer = dice.within(24)
    for _ in 0..90 {
      world.step(pointer)
      expect_rules_kept(world)
    }

    expect world.pack.floes.all(
      (_, floe) => sea.inland(floe.at) < 0 and floe.velocity.length() < 12
    )
  }
}

test "a squall takes over when the wind is left alone, and gives way to the player" {
  var world = World(1)
  expect not run_until(edit world, 14, now => now.wind.hand is not none or now.journey.is_helped())
  expect run_until(edit world, 2, now => now.wind.hand is not none)
  world.step(vec2(0, 0))
  expect not run_until(edit world, 14, now => now.wind.hand is not none)
  expect world.journey.is_helped()
  expect run_until(edit world, 2, now => now.wind.hand is not none)
}

test "a moment's hold before the squall's first step keeps it away, and one after that doesn't" {
  set_time_limit(2m)
  var watched = World(1)
  expect run_until(edit watched, 16, now => now.is_unattended())
  expect watched.journey.steps / 60 == 15

  squall_step = watched.journey.steps
  (held_step, is_own) = each((300, true), (squall_step, true), (squall_step + 1, false))
  var world = World(1)
  for _ in 1..held_step { world.step(none) }
  world.step(vec2(0, 0))
  expect run_until(edit world, 60, now => now.wind.hand is not none) == not is_own
  expect world.journey.is_helped() == not is_own
}

// These checks go by the floes as they're drawn, and not by the chart that the rules were given.
fn bears_weight(world: World, place: Place, at: Vec2, slack: F32) -> Bool {
  match place {
    :shore(side) => sea.inland(at) > -slack and sea.nearest_side(at) == side
    :floe(id) => world.pack.ice.slab(id).thickness() >= world.need()
      and world.pack.floes[id].outline.distance_to(at) < slack
  }
}

fn expect_rules_kept(world: World) {
  expect ice_afloat(world.pack) == 260_000_000
  expect_same_links(world.bridge.survey, world.pack, world.need())
  for step in world.bridge.survey.route?.steps else [] {
    at = lookout.place_of(step.at)
    expect bears_weight(world, step.from, at, 0.01) and bears_weight(world, step.to, at, 0.01)
  }

  for bear in world.family.bears {
    if bear.footing is some(place) { expect bears_weight(world, place, bear.at, 0.4) }
  }
}

// The step of each crossing, and the slush at the end, show the least change in how it plays out.
test "the wind alone plays a journey to its end, and every step keeps the rules" {
  set_time_limit(10m)
  (seed, ending, crossings, slush) = each<(Int, Ending, List<Size>, Size)>(
    (1, :lost, [], 32_281_522),
    (2, :lost, [9043, 18_489, 28_410], 35_324_530),
    (3, :won, [5722, 9044, 14_064, 32_000], 31_779_057),
  )
  var world = World(seed), landings = List<Size>()
  expect run_until(edit world, 600, now => {
    expect_rules_kept(now)
    if now.family.crossings > landings.size { landings.push(now.journey.steps) }
    now.journey.ending is not none
  })

  expect world.journey.ending == ending and world.family.crossings == crossings.size
  expect landings == crossings and world.pack.ice.slush == slush
}

test "with a frost as soon as each one is ready, the squall wins on ice 7, the same to the step" {
  set_time_limit(10m)
  var world = World(7), calls = List<Size>(), landings = List<Size>()
  while world.journey.ending is none {
    world.step(none)
    if world.family.crossings > landings.size { landings.push(world.journey.steps) }
    if world.journey.steps >= 60 and world.frost_state() == :ready {
      world.call_frost()
      calls.push(world.journey.steps)
    }
  }

  expect calls == [60, 6396, 11_888, 19_249] and landings == [5494, 10_986, 18_347, 22_519]
  expect world.journey.ending == :won and world.journey.is_helped()
  expect world.pack.ice.slush == 31_890_090
}

test "a cub's swim is remembered after she's ashore" {
  var world = world_with(bridge(), family: with_cub_behind(vec2(14, 5), none))
  expect run_until(edit world, 10, now => now.family.bears[1].footing is not none)
  world.step(none)
  expect world.journey.has_had_swim
}

test "a last cub who lands at exactly 10:00 wins, and no swell follows" {
  var world = landing_at(36_000)
  expect run_until(edit world, 5, now => now.journey.ending is not none)
  expect not run_until(edit world, 60, now => {
    expect_rules_kept(now)
    (now.journey.ending, now.journey.steps, now.family.crossings) != (:won, 36_000, 4)
      or now.family.rested is not none
  })
}

test "a last cub who needs one step more never lands, and the world stands still" {
  var world = landing_at(36_001)
  expect run_until(edit world, 5, now => now.journey.ending is not none)
  at_spring = copy world
  for _ in 0..3600 { world.step(vec2(-10, 0)) }
  expect (world.journey.ending, world.journey.steps, world.family.crossings) == (:lost, 36_000, 3)
  expect world.family.bears[3].footing == :floe(0) and ice_afloat(world.pack) == 260_000_000
  expect world.family == at_spring.family and world.pack.floes == at_spring.pack.floes
  expect world.time() == at_spring.time() and world.wind == at_spring.wind
}

test "the next ice is due 10 seconds after either end, unless the player has ever taken the wind" {
  (last_step, held_step) = (each(36_000, 36_001), each<Int?>(none, 1, 300))
  var world = landing_at(last_step), steps = 0, steps_since_end = 0
  while world.steps_to_next_ice != 0 and steps < 900 {
    steps += 1
    if world.journey.ending is not none { steps_since_end += 1 }
    world.step(if held_step == steps { vec2(0, 10) } else { none })
  }

  expect if held_step is none { steps_since_end == 600 } else { world.steps_to_next_ice is none }
}

test "a frost completes a line at once, if it brings the thinnest floe up to what she needs" {
  (is_last, thickness, completes) =
    each((false, 27, true), (false, 24, false), (true, 33, true), (true, 30, false))
  family = if is_last { on_last_crossing() } else { Family() }
  var world = world_with(weak_bridge(thickness), family: family)
  expect world.bridge.survey.route is none
  world.call_frost()
  expect_rules_kept(world)
  expect (world.bridge.survey.route is not none) == completes
  expect world.bridge.shortfall.marked.gaps.is_empty() == completes
  expect run_until(edit world, 4, now => now.family.mother().footing is :floe(_)) == completes
}

// Asks for a frost, and checks that nothing comes of it.
fn expect_no_frost(edit world: World, state: FrostState) {
  before = copy world
  world.call_frost()
  expect before.frost_state() == state
  expect world.pack.ice == before.pack.ice and world.frosts == before.frosts
}

test "there's one frost for each crossing, none in a rest, and an unused one isn't carried over" {
  set_time_limit(4m)
  var world = World(3)
  expect not run_until(edit world, 95, now => now.frost_state() != :ready)
  expect run_until(edit world, 1, now => now.family.crossings == 1)
  for need in [32, 34] {
    while world.need() < need {
      expect_no_frost(edit world, :no_crossing)
      world.step(none)
    }

    expect world.frost_state() == :ready
    before = copy world.pack
    world.call_frost()
    expect_frosted(before, world.pack)
    while world.family.rested is none and need == 32 {
      expect_no_frost(edit world, :used)
      world.step(none)
      expect_rules_kept(world)
    }
  }

  expect world.frosts.called.map(frost => frost.crossings) == [1, 2]
}

test "there's no frost after either end" {
  var world = landing_at(each(36_000, 36_001))
  expect world.frost_state() == :ready
  expect run_until(edit world, 5, now => now.journey.ending is not none)
  expect_no_frost(edit world, :no_crossing)
}

test "a frost isn't taking the wind, and its ice goes on wearing" {
  var world = World(7)
  for _ in 0..60 { world.step(none) }
  world.call_frost()
  slush = world.pack.ice.slush
  expect run_until(edit world, 15, now => now.journey.is_helped())
  expect world.journey.steps / 60 == 15 and world.steps_to_next_ice is not none
  expect world.pack.ice.slush > slush + 5_000_000
}

test "a win in 6:30 with a frost on the first crossing earns three stars, and is a best" {
  var first = world_with(weak_bridge(27), journey: under_way(300))
  first.step(vec2(0, 25))
  first.call_frost()
  expect run_until(edit first, 10, now => now.family.mother().footing is :floe(_))

  // This skips to the last landing.
  var journey = first.journey, last = landing_at(23_400), bests = Bests()
  while journey.steps < last.journey.steps { journey.step(false, false) }
  last = World { ..last, journey, frosts: first.frosts }
  expect run_until(edit last, 5, now => now.journey.ending is not none)
  expect last.frosts.called.size == 1 and bests.record(last.journey)
  expect bests.by_seed.get(7) == Best { steps: 23_400, stars: 3 }
}

test "a frost in a wild wind, with thick floes left riding, keeps every rule" {
  set_time_limit(2m)
  seed = each(1, 2)
  var world = World(seed), dice = Dice(seed), pointer = vec2(0, 0)
  while not world.pack.floes.any((id, floe) => {
    floe.ride is not none and floe.at.y.abs() < 17 and world.pack.ice.slab(id).thickness() >= 25
  }) {
    if world.journey.steps % 240 == 0 { pointer = dice.within(12) }
    world.step(pointer)
    expect world.time() < 120
  }

  before = copy world.pack
  world.call_frost()
  expect_frosted(before, world.pack)
  for _ in 0..300 {
    expect_rules_kept(world)
    world.step(pointer)
  }
}

// By then the tide has carried one of them beyond the limit, where its snow is dimmed.
test "the three floes that a frost turns white on ice 7 are still white half a minute later" {
  set_time_limit(2m)
  var world = World(7)
  run_for(edit world, 1)
  before = copy world.pack.ice
  world.call_frost()
  whitened = world.pack.floes.keys().filter(id => {
    lookout.is_within_limits(world.pack.floes[id])
      and world.pack.ice.slab(id).carries(30)
      and not before.slab(id).carries(30)
  })

  expect whitened.size == 3
  for seconds in [3, 26] {
    run_for(edit world, seconds)
    for id in whitened {
      expect world.pack.ice.slab(id).carries(30) and world.pack.floes[id].thickness > 29.9
    }

    expect world.pack.ice.tally(30).thick >= 53_000_000 and ice_afloat(world.pack) == 260_000_000
  }
}

fn thickness_of(world: World, id: Int) -> Size { world.pack.ice.slab(id).thickness() }

test "after a frost, a thin floe wears as ever, and a thick one only down to what she needs" {
  var world = world_with(lone_floes([20, 25, 40]))
  world.call_frost()
  expect [0, 1, 2].map(id => thickness_of(world, id)) == [25, 30, 45]

  // The twin has the same ice, but no frost to remember.
  var twin = World { ..world, frosts: Frosts() }
  run_for(edit world, 29)
  run_for(edit twin, 29)
  expect world.pack.ice.slab(0) == twin.pack.ice.slab(0) and world.pack.ice.slab(0).area < 90_000
  expect thickness_of(world, 1) == 30 and thickness_of(twin, 1) < 30
  expect world.pack.ice.slab(2) == twin.pack.ice.slab(2)
  expect thickness_of(world, 2) == 42  // Wear comes at random, and leaves 42.7 cm on average.
  run_for(edit world, 11)
  expect thickness_of(world, 1) < 30
}

fn spared_thickness(world: World) -> Size? {
  world.frosts.spared_thickness(world.family, world.steps)
}

test "a frost spares even a scrap that would have crumbled, and for just 30 seconds" {
  var pack = lone_floes([])
  scrap = add_square(edit pack, vec2(0, 0), 0.6, 25)
  var world = world_with(pack)
  world.call_frost()
  run_for(edit world, 29)
  for _ in 0..60 {
    expect spared_thickness(world) == 30
    world.step(none)
  }

  expect spared_thickness(world) is none and thickness_of(world, scrap) == 30
  expect run_until(edit world, 10, now => not now.pack.floes.has(scrap))
}

test "a frost spares nothing once its crossing has counted, in the rest or on the next crossing" {
  set_time_limit(2m)
  var walking = world_with(bridge())
  expect run_until(edit walking, 20, now => now.family.mother().at.x > 9)
  (start, floe) = with_floe(walking, vec2(0, -12), 25)
  var world = start
  world.call_frost()
  expect run_until(edit world, 3, now => now.family.crossings == 1)
  expect thickness_of(world, floe) == 30
  expect run_until(edit world, 5, now => thickness_of(now, floe) == 29)
  expect run_until(edit world, 15, now => now.need() == 32)
  expect thickness_of(world, floe) == 26

  (later, exact) = with_floe(world, vec2(0, 12), 32)
  world = copy later
  expect run_until(edit world, 5, now => now.pack.ice.slab(exact) != later.pack.ice.slab(exact))
  expect thickness_of(world, exact) == 31 and world.seconds_since(world.frosts.called[0]) < 30
}
