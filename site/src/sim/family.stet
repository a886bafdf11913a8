// The mother crosses to fetch a cub from the far shore, rests there, and then wants to go back.
// Once she has three, one more crossing brings them all home.
import ../rules/chart { Side }
import ../rules/route { Survey }
import ./bear { Bear, Rank }
import ./lookout
import ./pack { Pack }
import ./tracks { Print }

pub const crossings_to_home = 4
const rest_seconds: F32 = 15

// The mother is the first of `bears`. `rested` is how long ago the last of them arrived, until
// she's ready to set out again.
pub type Family {
  pub readonly bears: List<Bear>,
  pub readonly prints: List<Print> = [],
  pub readonly goal: Side = :east,
  pub readonly crossings: Size = 0,
  pub readonly rested: F32? = none,
  pub readonly need: Size = thickness_needed(0),
}
  claim 2 <= @bears.size <= 4 and 30 <= @need <= 36 and @crossings <= 4
  // The four crossings go east and west in turn, on 30, 32, 34 and 36 cm. Three of them add a cub.
  claim is_on_leg(self, if @rested is none { min(@crossings, 3) } else { @crossings - 1 })
  // From when a crossing counts until she sets out again, nobody is anywhere but on that shore.
  claim if @rested is not none { are_all_on(@goal, @bears) }
  // All four come home to the west shore, and no rest or swell follows.
  claim if @crossings == 4 {
    @rested is none and @bears.size == 4 and are_all_on(:west, @bears)
  }

spec fn is_on_leg(family: Family, leg: Int) -> Bool {
  family.need == 30 + 2 * leg
    and family.goal == (if leg % 2 == 0 { :east } else { :west })
    and family.bears.size == min(2 + leg, 4)
}

// She feeds after each crossing, and then needs ice that's a few centimeters thicker.
fn thickness_needed(crossings: Size) -> Size { 30 + 2 * crossings }

pub spec fn are_all_on(side: Side, bears: [Bear]) -> Bool {
  every bear in bears { bear.footing == :shore(side) }
}

pub fn Family.new() -> Family { Family { bears: [Bear(0, :west, 3), Bear(1, :east, 3)] } }

pub fn Family.mother(self) -> Bear { @bears[0] }

pub fn Family.cubs(self) -> [Bear] { @bears[1..] }

pub fn Family.is_home(self) -> Bool { @crossings == crossings_to_home }

pub fn Family.step(edit self, pack: Pack, survey: Survey, seconds: F32) {
  proved require survey.ways_to(@goal).goal == @goal
  claim @need == old @need

  // A crossing counts just when every bear is on the shore that she's making for.
  spec was_crossing = old @rested is none and old @crossings < 4
  claim @crossings
    == old @crossings + (if was_crossing and are_all_on(@goal, @bears) { 1 } else { 0 })
  claim if survey.has_sound_ways(pack.ice, lookout.outlines(pack.floes), @need) {
    every bear in @bears { bear.is_borne(pack.ice, @need) }
  }

  (before, is_home) = (copy @bears, @is_home())
  for edit bear in @bears {
    bear.is_crowded = before.any(other => bear.gives_way_to(other))
    stride = bear.stride
    if is_home { bear.go_to_bed(seconds) } else { bear.step(@goal, pack, survey, @need, seconds) }
    if tracks.footfall(bear, stride) is some(print) { @prints.push(print) }
  }

  tracks.weather(edit @prints, pack.floes, seconds)
  is_crossing = @rested is none and not is_home
  if is_crossing and @bears.all(bear => bear.footing == :shore(@goal)) {
    @crossings += 1
    if @crossings < crossings_to_home { @rested = 0 }
  }
}

// This may change `need`, so the pack has to be surveyed again afterward.
pub fn Family.rest(edit self, seconds: F32) {
  rested = @rested else return
  @rested = rested + seconds
  if rested < rest_seconds { return }
  (@rested, @goal, @need) = (none, @goal.opposite(), thickness_needed(@crossings))
  if Rank.of(@bears.size) is some(rank) { @bears.push(Bear.from_afar(rank, @goal)) }
}
