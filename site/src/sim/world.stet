// Everything that happens in the strait. None of it needs a GPU.
import shading { Vec2 }
import ../rules/ice { Ice }
import ../rules/journey { Journey, steps_per_second }
import ../rules/route { is_bridge }
import ../rules/seeds { Seed, first_seed }
import ./bridge_state { BridgeState }
import ./family { Family, are_all_on }
import ./hard_frost { Frost, FrostState, Frosts }
import ./lookout
import ./pack { Pack }
import ./squall { Squall }
import ./swell
import ./weathering
import ./wind { Wind }

pub const step_seconds: F32 = 1 / F32(steps_per_second)

// A squall takes over once the wind has been left alone for this many seconds, unless the journey
// is the player's own.
const patience: F32 = 15

// Someone who only watches gets the next ice this long after the end.
const lingering_steps = 10 * steps_per_second

// `bridge` is renewed whenever the pack has moved, so a route never outlasts its ice.
// `steps_to_next_ice` is none once the player has taken the wind.
//
// `steps` is the world's own clock, for the tide and the sky. It runs on after a win, while the
// family walks to the den. `journey.steps` can't do that job, since it stops there, as the result.
pub type World {
  pub readonly pack: Pack,
  pub readonly bridge: BridgeState,
  pub readonly family: Family,
  pub readonly journey: Journey,
  pub readonly wind: Wind = Wind(),
  pub readonly bridged_seconds: F32 = 0,
  pub readonly steps_to_next_ice: Size? = lingering_steps,
  pub readonly frosts: Frosts = Frosts(),
  squall: Squall = Squall(),
  idle_seconds: F32 = 0,
  steps: Int = 0,
}
  claim @pack.matches_ledger()
  // The survey is never out of date.
  claim identical(@bridge.survey, lookout.survey(@pack, @family.need))
  // Any route is a bridge over the floes as they lie now, for what the bear needs now.
  claim if @bridge.survey.route is some(route) {
    is_bridge(route.steps, @pack.ice, lookout.outlines(@pack.floes), @family.need)
  }
  claim @bridge.survey.has_sound_ways(@pack.ice, lookout.outlines(@pack.floes), @family.need)
  // No bear stands on a floe that's gone, or that would give way under her.
  claim every bear in @family.bears { bear.is_borne(@pack.ice, @family.need) }
  // The journey is won just when the fourth crossing has counted, with all four bears in the west.
  claim (@journey.ending == :won) == (@family.crossings == 4)
  claim if @journey.ending == :won { @family.bears.size == 4 and are_all_on(:west, @family.bears) }
  // After that, nobody needs a bridge, so no gap is marked.
  claim if @journey.ending == :won { @bridge.shortfall.marked.gaps.is_empty() }
  // No frost is spent on a crossing that hasn't begun.
  claim every frost in @frosts.called {
    frost.crossings < @family.crossings
      or (frost.crossings == @family.crossings and @family.rested is none)
  }

pub fn World.new(seed: Seed) -> World {
  claim identical(result.journey, Journey(seed)) and result.frost_state() == :ready

  World.of(Pack.scattered(seed), seed: seed)
}

pub fn World.of(take pack: Pack, seed: Seed = first_seed) -> World {
  proved require pack.matches_ledger()

  family = Family()
  World { bridge: BridgeState(pack, family.need), pack, family, journey: Journey(seed) }
}

pub fn World.time(self) -> F32 { F32(@steps) * step_seconds }

// How thick a floe has to be to carry the bear, in centimeters.
pub fn World.need(self) -> Size { @family.need }

pub fn World.frost_state(self) -> FrostState { @frosts.state(@family, @journey) }

pub fn World.seconds_since(self, frost: Frost) -> F32 { @time() - F32(frost.steps) * step_seconds }

// This comes between two steps, and does nothing unless a frost is ready.
pub fn World.call_frost(edit self) {
  spec was_ready = old @frost_state() == :ready
  claim if was_ready { hard_frost.is_frosted(old @pack, @pack) }
  claim if was_ready { @frost_state() == :used } else { identical(self, old self) }
  claim every frost in (old @frosts).called {
    any kept in @frosts.called { kept.crossings == frost.crossings }
  }

  // Its 30 seconds start now.
  claim if was_ready {
    @frosts.called.last() == Frost { crossings: @family.crossings, steps: @steps }
  }

  // It isn't taking the wind, and it leaves the clock, the stars and the bears alone.
  claim identical(self, World { ..old self, pack: @pack, bridge: @bridge, frosts: @frosts })
  claim @bridge.has_settled_from(old @bridge, 0)

  if @frost_state() != :ready { return }
  @frosts.add(Frost { crossings: @family.crossings, steps: @steps })
  hard_frost.strike(edit @pack)
  @bridge.renew(@pack, @family.need)
}

// `pointer` is where the player is holding the wind, if they are.
pub fn World.step(edit self, pointer: Vec2?) {
  claim keeps_time(old self, self)
  claim records_play(old self, self)
  claim never_changes_hands(old @journey, @journey, pointer is not none)
  claim leaves_no_bear_behind(old @family, @family)
  claim keeps_frosts(old self, self)

  // The squall only blows in a journey that's called helped, and only the player calls a frost.
  claim if not @journey.is_helped() { Squall.step never called }
  claim Ice.thicken never called

  // For 30 seconds after a frost, no thick floe turns thin. At any other time, nothing is spared.
  spec is_after_frost = (old @frosts).is_within_30_seconds(old @family, old @steps)
  claim if is_after_frost { @pack.keeps_thick_floes_of(old @pack, @family.need) }
  claim before weathering.step(spared_thickness: need) { (need is not none) == is_after_frost }

  @count_down(pointer is not none)
  if @journey.ending == :lost { return }
  spared_thickness = @frosts.spared_thickness(@family, @steps)
  @steps += 1
  @blow(pointer)
  time = @time()
  @family.rest(step_seconds)
  if @family.rested is some(rested) { swell.step(edit @pack, rested, step_seconds) }
  weathering.step(edit @pack, time, step_seconds, spared_thickness: spared_thickness)
  @pack.step(@wind, @family.need, time, step_seconds)
  @bridge.settle()
  @bridge.renew(@pack, @family.need)
  @bridged_seconds = if @bridge.survey.route is none { 0 } else { @bridged_seconds + step_seconds }
  @family.step(@pack, @bridge.survey, step_seconds)
  @journey.step(@family.is_home(), @family.bears.any(bear => bear.footing is none))
  if @journey.ending == :won { @bridge.retire() }
}

fn World.count_down(edit self, is_held: Bool) {
  if is_held { @steps_to_next_ice = none }
  if @journey.ending is not none and @steps_to_next_ice is some(left) and left > 0 {
    @steps_to_next_ice = left - 1
  }
}

pub fn World.is_unattended(self) -> Bool { @journey.is_helped() and @idle_seconds >= patience }

fn World.blow(edit self, pointer: Vec2?) {
  @idle_seconds = if pointer is none { @idle_seconds + step_seconds } else { 0 }
  if pointer is not none { @journey.give_wind(:player) }
  if @idle_seconds >= patience { @journey.give_wind(:squall) }
  hand = if @is_unattended() {
    @squall.step(@pack, @bridge.survey, @need(), step_seconds)
  } else {
    pointer
  }

  @wind.step(hand, step_seconds)
}

// The rest of this file is what World.step claims of the world before and after each step.

// The world stands still once the journey is lost. Until then, time passes and the bridge settles.
spec fn keeps_time(before: World, after: World) -> Bool {
  if before.journey.ending == :lost {
    identical(after, World { ..before, steps_to_next_ice: after.steps_to_next_ice })
  } else {
    after.steps == before.steps + 1 and after.bridge.has_settled_from(before.bridge, 1)
  }
}

// Each step of play is counted, and so is any bear's swim, and nothing later changes the result.
spec fn records_play(before: World, after: World) -> Bool {
  if before.journey.ending is none {
    has_swimmer = any bear in after.family.bears { bear.footing is none }
    after.journey.seed == before.journey.seed
      and after.journey.steps == before.journey.steps + 1
      and after.journey.has_had_swim == (before.journey.has_had_swim or has_swimmer)
  } else {
    identical(after.journey, before.journey) and after.family.crossings == before.family.crossings
  }
}

// A journey is the player's if they take the wind before the squall, and stays its first holder's.
spec fn never_changes_hands(before: Journey, after: Journey, is_held: Bool) -> Bool {
  if before.first_holder is some(first) {
    after.first_holder == first
  } else {
    before.ending is not none or (after.first_holder == :player) == is_held
  }
}

// A crossing counts only with every bear on the shore that she's making for.
spec fn leaves_no_bear_behind(before: Family, after: Family) -> Bool {
  after.crossings == before.crossings
    or (after.crossings == before.crossings + 1 and are_all_on(after.goal, after.bears))
}

// No step spends a frost or gives one back, and the next is ready as soon as a rest ends.
spec fn keeps_frosts(before: World, after: World) -> Bool {
  sets_out = before.family.rested is not none
    and after.family.rested is none
    and after.journey.ending is none
  identical(after.frosts, before.frosts) and (not sets_out or after.frost_state() == :ready)
}
