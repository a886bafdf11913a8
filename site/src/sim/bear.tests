import ./staged { bridge, open_water, wear_to }
import ./world { step_seconds }

// The bear makes for the east shore, over ice that lies still.
fn walk_for(edit bear: Bear, pack: Pack, seconds: Int, need: Size = 30) {
  survey = lookout.survey(pack, need)
  for _ in 0..seconds * 60 { bear.step(:east, pack, survey, need, step_seconds) }
}

fn bear_on_third_floe() -> Bear {
  Bear { ..Bear(0, :west, 3), at: vec2(-6, 0), footing: :floe(2) }
}

test "the bear crosses a bridge" {
  var bear = Bear(0, :west, 3)
  walk_for(edit bear, bridge(), 6)
  expect bear.footing == :floe(3)
  walk_for(edit bear, bridge(), 7)
  expect bear.footing == :shore(:east) and bear.home == :east
}

test "she stays ashore if there's no bridge, or it's too thin for her" {
  var bear = Bear(0, :west, 3)
  walk_for(edit bear, open_water(), 60)
  walk_for(edit bear, bridge(), 60, need: 41)
  expect bear.footing == :shore(:west) and sea.inland(bear.at) > 1
}

test "she waits on a broken bridge, and goes on if it's mended" {
  var bear = bear_on_third_floe(), broken = bridge()
  wear_to(edit broken, 5, 29)
  walk_for(edit bear, broken, 20)
  expect bear.at == vec2(-6, 0)
  walk_for(edit bear, bridge(), 10)
  expect bear.footing == :shore(:east)
}

test "she gives up in the end, and walks home if she can" {
  is_cut_off = each(false, true)
  var bear = bear_on_third_floe(), broken = bridge()
  wear_to(edit broken, 5, 29)
  if is_cut_off { wear_to(edit broken, 0, 29) }
  walk_for(edit bear, broken, 29)
  expect (bear.footing is none) == is_cut_off
  walk_for(edit bear, broken, 5)
  expect bear.footing == :shore(:west)
}

test "she falls in when her floe wears thin" {
  var bear = bear_on_third_floe(), pack = bridge()
  wear_to(edit pack, 2, 29)
  walk_for(edit bear, pack, 1)
  expect bear.footing is none
}

test "cut off from both shores, she walks to the edge of the thick ice before she swims" {
  var bear = bear_on_third_floe(), broken = bridge()
  wear_to(edit broken, 0, 29)
  wear_to(edit broken, 5, 29)
  walk_for(edit bear, broken, 27)
  expect bear.footing == :floe(1)
  walk_for(edit bear, broken, 2)
  expect bear.footing is none and bear.at.x < -11.5
}
