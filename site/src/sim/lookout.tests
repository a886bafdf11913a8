import ./contacts
import ./dice { Dice }
import ./helpers { bridge, full_ebb, open_water, run }
import ./weathering

test "a line of thick floes from shore to shore is a route, unless the bear is too heavy" {
  expect survey(bridge(), 40).route?.steps.size == 9
  expect survey(bridge(), 41).route is none
}

test "the gap is the water between the two arms of a bridge" {
  var pack = bridge()
  pack.floes[3].at.y = 12
  pack.floes[3].lay_out()
  pack.contacts = contacts.find(pack.floes)
  expect survey(pack, 30).route is none
  expect gap(pack, survey(pack, 30)).width().is_near(3.64, 0.01)
  expect gap(open_water(), survey(open_water(), 30)).width().is_near(30.4, 0.1)
}

test "a bridge lasts through slack water, and the ebb pulls it apart" {
  var pack = bridge()
  run(edit pack, 15)
  expect survey(pack, 30).route is not none
  run(edit pack, 20, time: full_ebb)
  expect survey(pack, 30).route is none
}

test "a cracked floe's outline still holds its ice when it's rounded to centimeters" {
  var pack = Pack { dice: Dice(each(0..300)) }
  id = pack.freeze(vec2(0, 0), 160_000, 40) else panic("the slush ran out")
  weathering.crack(edit pack, id)
  for _, floe in pack.floes {
    outline = outline_of(floe)
    expect floe.outline.corners.all(corner => outline.holds(point_of(corner.mix(floe.at, 0.05))))
  }
}
