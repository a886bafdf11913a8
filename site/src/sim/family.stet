// The mother crosses to fetch a cub from the far shore, rests there, and then wants to go back.
import ../rules/chart { Side }
import ../rules/route { Survey }
import ./bear { Bear, Rank }
import ./lookout
import ./pack { Pack }
import ./tracks { Print }

const rest_seconds: F32 = 15

// The mother is the first of `bears`. `rested` is how long ago the last of them arrived, until
// she's ready to set out again.
pub type Family {
  pub readonly bears: List<Bear>,
  pub readonly prints: List<Print> = [],
  pub readonly goal: Side = :east,
  pub readonly crossings: Size = 0,
  pub readonly rested: F32? = none,
  pub readonly need: Size = thickness_needed(0),
}
  claim 1 <= @bears.size <= 4 and 30 <= @need <= 40

// She feeds after each crossing, and then needs ice that's a few centimeters thicker.
fn thickness_needed(crossings: Size) -> Size { 30 + 2 * min(crossings, 5) }

pub spec fn are_all_on(side: Side, bears: [Bear]) -> Bool {
  every bear in bears { bear.footing == :shore(side) }
}

pub fn Family.new() -> Family { Family { bears: [Bear(0, :west, 3), Bear(1, :east, 3)] } }

pub fn Family.mother(self) -> Bear { @bears[0] }

pub fn Family.cubs(self) -> [Bear] { @bears[1..] }

pub fn Family.step(edit self, pack: Pack, survey: Survey, seconds: F32) {
  claim @need == old @need

  // A crossing counts just when every bear is on the shore that she's making for.
  claim @crossings
    == old @crossings + (if old @rested is none and are_all_on(@goal, @bears) { 1 } else { 0 })
  claim if survey.has_sound_ways(pack.ice, lookout.outlines(pack.floes), @need) {
    every bear in @bears { bear.is_borne(pack.ice, @need) }
  }

  before = copy @bears
  for edit bear in @bears {
    bear.is_crowded = before.any(other => bear.gives_way_to(other))
    stride = bear.stride
    bear.step(@goal, pack, survey, @need, seconds)
    if tracks.footfall(bear, stride) is some(print) { @prints.push(print) }
  }

  tracks.weather(edit @prints, pack.floes, seconds)
  if @rested is none and @bears.all(bear => bear.footing == :shore(@goal)) {
    @crossings += 1
    @rested = 0
  }
}

// This may change `need`, so the pack has to be surveyed again afterward.
pub fn Family.rest(edit self, seconds: F32) {
  rested = @rested else return
  @rested = rested + seconds
  if rested < rest_seconds { return }
  (@rested, @goal, @need) = (none, @goal.opposite(), thickness_needed(@crossings))
  if Rank.of(@bears.size) is some(rank) { @bears.push(Bear.from_afar(rank, @goal)) }
}
