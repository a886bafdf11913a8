// When nobody is playing, a squall wanders the strait and herds ice toward the bridge. It has
// only what a player has, which is a place to hold the wind.
import shading { Vec2 }
import ../rules/ice { FloeId }
import ../rules/route { Survey }
import ../rules/ways { Ways }
import ./lookout
import ./pack { Pack }
import ./sea { headland }

const errand_seconds: F32 = 7
const rest_seconds: F32 = 0.6

// It tows a floe from this far ahead.
const lead: F32 = 3

// It's towing `floe`, or else resting, for `seconds_left` more.
pub type Squall { floe: FloeId? = none, seconds_left: F32 = 0 }

pub fn Squall.new() -> Squall { Squall {} }

// Returns where to hold the wind.
pub fn Squall.step(edit self, pack: Pack, survey: Survey, need: Size, seconds: F32) -> Vec2? {
  if survey.route is not none { return none }
  goal = Tips(pack, survey).of_shorter_arm()
  @seconds_left -= seconds
  if @floe is none and @seconds_left <= 0 {
    self = Squall { floe: choose(pack, survey, need, goal), seconds_left: errand_seconds }
  }

  id = try @floe
  if @seconds_left <= 0 or not is_adrift(pack, survey, id) {
    self = Squall { seconds_left: rest_seconds }
    return none
  }

  way = goal - pack.floes[id].at
  pack.floes[id].at + way.normalize_or_zero() * min(way.length(), lead)
}

// An arm is a headland and the floes that lead to its shore, and these are where the two come
// nearest. The squall aims by them alone, and not by the gaps that shortfall.stet finds for the
// page.
data Tips { west: Vec2, east: Vec2 }

fn Tips.new(pack: Pack, survey: Survey) -> Tips {
  var nearest = Tips { west: headland(:west), east: headland(:east) }
  eastern = corners_of_arm(pack, survey.ways_to(:east))
  for west in corners_of_arm(pack, survey.ways_to(:west)) {
    for east in eastern {
      if (east - west).length() < nearest.distance() { nearest = Tips { west, east } }
    }
  }

  nearest
}

fn Tips.distance(self) -> F32 { (@east - @west).length() }

fn Tips.of_shorter_arm(self) -> Vec2 {
  if @west.x + @east.x < 0 { @west } else { @east }
}

fn corners_of_arm(pack: Pack, ways: Ways) -> List<Vec2> {
  var corners: List<Vec2> = [headland(ways.goal)]
  for place, _ in ways.next {
    if place is :floe(id) { corners.extend(pack.floes[id].outline.corners) }
  }

  corners
}

fn is_adrift(pack: Pack, survey: Survey, id: FloeId) -> Bool {
  floe = pack.floes.get(id) else return false
  is_linked =
    survey.ways_to(:west).lead_from(:floe(id)) or survey.ways_to(:east).lead_from(:floe(id))
  lookout.is_within_limits(floe) and not is_linked
}

// It goes farther for a floe that has more ice, and farther still for one that's already thick.
fn choose(pack: Pack, survey: Survey, need: Size, goal: Vec2) -> FloeId? {
  pack.floes.keys().filter(id => is_adrift(pack, survey, id)).min_by(id => {
    (slab, distance) = (pack.ice.slab(id), (pack.floes[id].at - goal).length())
    distance - min(F32(slab.volume) / 150_000, 14) - (if slab.carries(need) { 6 } else { 0 })
  })
}
