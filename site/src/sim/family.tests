import shading { Vec2, vec2 }
import ../rules/ways { Place }
import ./den
import ./helpers { live_a_step }
import ./sea
import ./staged { bridge, broken_bridge, with_cub_behind }
import ./world { step_seconds }

// Only this file may set a family's fields, so staged.tests makes its families with this. They've
// made this many crossings, and aren't resting.
pub fn family_of(take bears: List<Bear>, crossings: Size) -> Family {
  (goal, need) = [(Side.east, 30), (:west, 32), (:east, 34), (:west, 36), (:west, 36)][crossings]
  Family { bears, goal, crossings, need }
}

// The ice has to be thick enough for every crossing, since it's surveyed just once.
fn live_for(edit family: Family, seconds: Int, pack: Pack = bridge()) {
  survey = lookout.survey(pack, 36)
  for _ in 0..seconds * 60 { live_a_step(edit family, pack, survey) }
}

test "she reaches her cub and rests, and then another cub is waiting where she began" {
  var family = Family()
  live_for(edit family, 20)
  expect (family.crossings, family.need, family.goal) == (1, 30, :east)
  live_for(edit family, 8)
  expect (family.crossings, family.need, family.goal) == (1, 32, :west)
  expect family.bears.map(bear => bear.home) == [:east, :east, :west]
  live_for(edit family, 20)
  expect family.crossings == 2 and family.bears.all(bear => bear.home == :west)
}

test "four crossings, on 30, 32, 34 and 36 cm, fetch three cubs and bring them home for good" {
  var family = Family(), arrivals = List<(Side, Size, Size)>()
  for _ in 0..240 {
    live_for(edit family, 1)
    if family.crossings > arrivals.size {
      arrivals.push((family.goal, family.need, family.bears.size))
      expect family.bears.all(bear => bear.footing == :shore(family.goal))
    }

    if family.is_home() { expect family.rested is none and family.need == 36 }
  }

  expect arrivals == [(:east, 30, 2), (:west, 32, 3), (:east, 34, 4), (:west, 36, 4)]
}

test "she leaves prints on both sides of her way, and they fade" {
  var family = Family()
  live_for(edit family, 8)
  on_ice = family.prints.filter(print => print.on == :floe(2))
  expect on_ice.any(print => print.at.y > 0.2) and on_ice.any(print => print.at.y < -0.2)
  expect on_ice.all(print => -8 < print.at.x < -3 and 0.8 < print.depth < 0.97)
}

test "a cub crosses behind her mother, and doesn't tread on her" {
  var family = Family()
  live_for(edit family, 34)
  behind = family.bears[1].at - family.mother().at
  expect family.bears[1].footing is :floe(_) and 3.3 < behind.x < 5
}

test "nothing follows her landing while a cub is left behind, on the ice or in the water" {
  (at, footing) = each<(Vec2, Place?)>(
    (vec2(18, -1.5), :shore(:east)),
    (vec2(6, 0), :floe(5)),
    (vec2(0, 5), none),
  )
  var family = with_cub_behind(at, footing)
  for _ in 0..60 {
    live_for(edit family, 1, pack: broken_bridge())
    expect (family.crossings, family.need, family.bears.size) == (1, 32, 3)
    expect family.rested is none and family.mother().footing == :shore(:west)
  }
}

test "the crossing counts as the last cub lands, and the next cub sets out 15 seconds later" {
  var family = with_cub_behind(vec2(18, -1.5), :shore(:east)), steps = 0
  (pack, survey) = (bridge(), lookout.survey(bridge(), 32))
  while family.bears[1].footing != :shore(:west) {
    expect family.crossings == 1 and family.rested is none
    family.step(pack, survey, step_seconds)
  }

  expect family.crossings == 2 and family.rested == 0
  while family.need == 32 {
    expect family.bears.size == 3
    family.rest(step_seconds)
    steps += 1
  }

  expect (family.need, family.bears.size, steps / 60) == (34, 4, 15)
}

test "from wherever they landed, they walk over land to the den, and curl up there apart" {
  y = F32(each(-19, -9, 0, 7, 19))
  bears = List.filled_by(4, rank => Bear { ..Bear(rank, :west, 0), at: vec2(sea.coasts(y).x, y) })
  var family = family_of(bears, 4)
  for _ in 0..16 {
    live_for(edit family, 1)
    expect family.bears.all(bear => sea.inland(bear.at) > 0 and bear.footing == :shore(:west))
  }

  for bear in family.bears {
    expect bear.curl == 1 and (bear.at - den.middle).length() < den.radius - 0.5
    expect family.bears.count(other => (other.at - bear.at).length() < 1.8) == 1
  }
}
