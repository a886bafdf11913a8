import shading { vec2 }
import ./staged { bridge, move_to, open_water }

fn tips_of(pack: Pack) -> Tips { Tips(pack, lookout.survey(pack, 30)) }

test "the tips are where the two arms of a bridge come nearest, or else the headlands" {
  var pack = bridge()
  move_to(edit pack, 3, vec2(pack.floes[3].at.x, 12))
  expect lookout.survey(pack, 30).route is none
  expect tips_of(pack).distance().is_near(3.64, 0.01)
  expect tips_of(open_water()).distance().is_near(30.4, 0.1)
}
