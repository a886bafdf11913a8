// What the page says about the world.
import ./rules/ice { Tally, total_volume }
import ./rules/journey { Journey }
import ./sim/bear { Bear }
import ./sim/hard_frost { FrostState }
import ./sim/sea
import ./sim/world { World }

const cubic_meter = 1_000_000

pub type News =
  | hint
  | gap(meters: Int)
  | waiting(meters: Int)
  | touch_and_go
  | bridged
  | stranded
  | cub_stranded
  | swimming
  | cub_swimming
  | across
  | all_across
  | swell

pub fn News.sentence(self) -> Text {
  match self {
    :hint => "Drag to blow the ice. Hold still to press it into white floes that will carry her."
    :gap(meters) => "{meters} m to go. Link white floes from shore to shore."
    :waiting(meters) => "{meters} m to go. A cub is still on the other side."
    :touch_and_go => "The bridge is touch and go. Press it together!"
    :bridged => "The bridge is whole. Keep it together!"
    :stranded => "The bridge has parted ahead of her. Mend it!"
    :cub_stranded => "The bridge has parted ahead of a cub. Mend it!"
    :swimming => "She's in the water, and swimming back."
    :cub_swimming => "A cub is in the water, and swimming back."
    :across => "She's across!"
    :all_across => "They're all across!"
    :swell => "A swell is breaking the bridge. She'll soon want to go back."
  }
}

pub table Tide | label: Str {
  slack        | "Slack water"
  rising       | "Tide coming"
  south        | "Running south"
  north        | "Running north"
}

// The player is warned a few seconds before each surge.
fn tide_at(time: F32) -> Tide {
  if sea.tide(time).abs() > 0.3 {
    return if sea.tide(time) > 0 { :south } else { :north }
  }

  if sea.tide(time + 6).abs() > 0.3 { :rising } else { :slack }
}

// `ice` is in m³.
pub data Report {
  news: News,
  tide: Tide,
  ice: Tally,
  need: Size,
  crossings: Size,
  journey: Journey,
  frost: FrostState,
  is_unattended: Bool,
}

pub fn Report.new(world: World) -> Report {
  claim result.ice.slush + result.ice.thin + result.ice.thick == total_volume / cubic_meter

  claim result.need == world.family.need and result.frost == world.frost_state()
  claim result.crossings == world.family.crossings and identical(result.journey, world.journey)

  // Each figure is less than 1 m³ from the ledger's, for what the bear needs now.
  spec exact = world.pack.ice.tally(world.family.need)
  claim is_rounded(result.ice.slush, exact.slush)
    and is_rounded(result.ice.thin, exact.thin)
    and is_rounded(result.ice.thick, exact.thick)

  Report {
    news: news_of(world),
    tide: tide_at(world.time()),
    ice: in_cubic_meters(world.pack.ice.tally(world.need())),
    need: world.need(),
    crossings: world.family.crossings,
    journey: world.journey,
    frost: world.frost_state(),
    is_unattended: world.is_unattended(),
  }
}

spec fn is_rounded(figure: Int, volume: Int) -> Bool {
  volume - cubic_meter < figure * cubic_meter < volume + cubic_meter
}

// Rounding the running totals keeps the three figures adding up to the whole.
fn in_cubic_meters(tally: Tally) -> Tally {
  thick = tally.thick / cubic_meter
  solid = (tally.thick + tally.thin) / cubic_meter
  whole = (tally.thick + tally.thin + tally.slush) / cubic_meter
  Tally { thick, thin: solid - thick, slush: whole - solid }
}

fn news_of(world: World) -> News {
  spec is_across = world.family.rested is not none
  spec is_in_water = world.family.mother().footing is none
  claim (result == :swimming) == (is_in_water and not is_across)

  spec is_cub_in_water = any cub in world.family.cubs() { cub.footing is none }
  claim (result == :cub_swimming) == (is_cub_in_water and not is_in_water and not is_across)
  claim (result is :across | :all_across | :swell) == is_across

  // Unless they're across or one is swimming, the bridge is touch and go until it has settled.
  // After that, it's called whole just when its route glows.
  spec is_about_bridge = not (is_across or is_in_water or is_cub_in_water)
  claim (result == :touch_and_go) == (is_about_bridge and world.bridge.unsettled_steps > 0)
  claim (result == :bridged)
    == (is_about_bridge
      and world.bridge.unsettled_steps == 0
      and world.bridge.survey.route is not none)

  // The player is never asked to build or mend a bridge that's whole.
  claim if result is :hint | :gap(_) | :waiting(_) | :stranded | :cub_stranded {
    world.bridge.survey.route is none
  }

  // She's said to wait for a cub only while she's across.
  spec has_landed = world.family.mother().footing == :shore(world.family.goal)
  claim if result is :waiting(_) { has_landed }
  claim if result is :hint | :gap(_) { not has_landed }

  if world.family.rested is some(rested) {
    if rested >= 7 { return :swell }
    return if world.family.crossings == 1 { :across } else { :all_across }
  }

  (mother, cubs) = (world.family.mother(), world.family.cubs())
  if mother.footing is none { return :swimming }
  if cubs.any(cub => cub.footing is none) { return :cub_swimming }
  if world.bridge.unsettled_steps > 0 { return :touch_and_go }
  if world.bridge.survey.route is not none { return :bridged }
  if is_stranded(mother, world) { return :stranded }
  if cubs.any(cub => is_stranded(cub, world)) { return :cub_stranded }

  meters = world.bridge.shortfall.meters.ceil().to_int_clamped(1, 99)
  if mother.footing == :shore(world.family.goal) { return :waiting(meters) }
  if world.time() < 12 { :hint } else { :gap(meters) }
}

fn is_stranded(bear: Bear, world: World) -> Bool {
  bear.footing is :floe(id)
    and not world.bridge.survey.ways_to(world.family.goal).lead_from(:floe(id))
}
