import shading { Vec2 }
import ./helpers { bridge }

fn live_for(edit family: Family, seconds: Int) {
  pack = bridge()
  for _ in 0..seconds * 60 {
    family.rest(1.0 / 60.0)
    family.step(pack, lookout.survey(pack, family.need), 1.0 / 60.0)
  }
}

test "she reaches her cub and rests, and then another cub is waiting where she began" {
  var family = Family()
  live_for(edit family, 20)
  expect (family.crossings, family.need, family.goal) == (1, 30, :east)
  live_for(edit family, 8)
  expect (family.crossings, family.need, family.goal) == (1, 32, :west)
  expect family.bears.map(bear => bear.home) == [:east, :east, :west]
  live_for(edit family, 20)
  expect family.crossings == 2 and family.bears.all(bear => bear.home == :west)
}

test "she has at most three cubs, and never needs more than 40 cm" {
  var family = Family()
  live_for(edit family, 240)
  expect family.crossings > 6 and family.bears.size == 4 and family.need == 40
}

test "she leaves prints on both sides of her way, and they fade" {
  var family = Family()
  live_for(edit family, 8)
  on_ice = family.prints.filter(print => print.on == :floe(2))
  expect on_ice.any(print => print.at.y > 0.2) and on_ice.any(print => print.at.y < -0.2)
  expect on_ice.all(print => -8 < print.at.x < -3 and 0.8 < print.depth < 0.97)
}

test "a cub crosses behind her mother, and doesn't tread on her" {
  var family = Family()
  live_for(edit family, 34)
  behind = family.bears[1].at - family.mother().at
  expect family.bears[1].footing is :floe(_) and 3.3 < behind.x < 5
}

// The family, with its first cub in the water.
pub fn with_cub_swimming(at: Vec2) -> Family {
  var family = Family()
  (family.bears[1].at, family.bears[1].footing) = (at, none)
  family
}
