import ../sim/bear { Rank }
import ../sim/dice { Dice }
import ../sim/pack { Pack }
import ../sim/staged { add_square, open_water }
import ./sky { midnight, noon }
import ./snow

fn swimmer(rank: Rank, at: Vec2) -> Bear { Bear { ..Bear(rank, :west, 3), at, footing: none } }

test "a bear or a cub under a wide white floe is a dark shape, where one that stands on it is pale" {
  (sky, bear) = (Sky(each(noon, midnight), 0.05), swimmer(each(0, 1), vec2(0, 0)))
  var pack = open_water()
  id = add_square(edit pack, vec2(0, 0), 8, 40)
  [glimpse] = glimpses_of([bear], pack.floes) else panic("there isn't just one glimpse")
  (under, snow_light) = (glimpse.color_at(bear.at, sky), (snow.color * sky.level_light()).g)
  expect under.a > 0.9 and under.g < snow_light / 2
  expect List
    .filled_by(150, k => glimpse.color_at(vec2(0, F32(k) / 100), sky))
    .any(edge => edge.g > 1)
  expect Pose(Bear { ..bear, footing: :floe(id) }).color_at(bear.at, sky).r > under.r + 0.3
}

test "a swimmer's back shows through a floe of any shape, and is left clear beside it" (seed: Int) {
  var pack = Pack { dice: Dice(seed) }
  (area, thickness) = (pack.dice.roll(5000, 400_000), pack.dice.roll(10, 80))
  id = pack.freeze(vec2(0, 0), area, thickness) else panic("the slush ran out")
  bear = swimmer(pack.dice.roll(0, 3), pack.dice.within(pack.floes[id].reach + 1))
  for along in [F32(-0.6), 0, 0.6] {
    at = bear.at + bear.facing * (along * bear.size())
    shows =
      glimpses_of([bear], pack.floes).any(glimpse => glimpse.color_at(at, Sky(noon, 0.05)).a > 0.9)
    beyond = pack.floes[id].outline.distance_to(at)
    expect if beyond < 0 { shows } else { beyond < 0.6 or not shows }
  }
}

// Places all over a bear as she's drawn, a tenth of her size apart.
pub fn places_on(bear: Bear) -> List<Vec2> {
  pose = Pose(bear)
  grid =
    List.filled_by(57 * 57, k => bear.at + (vec2(F32(k % 57), F32(k / 57)) - 28) * (pose.size / 10))
  grid.filter(at => min(pose.body(pose.local(at)), pose.legs(pose.local(at))) <= 0)
}
