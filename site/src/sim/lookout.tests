import ./contacts
import ./helpers { bridge, full_ebb, open_water, run }

test "a line of thick floes from shore to shore is a route, unless the bear is too heavy" {
  expect survey(bridge(), 40).route?.steps.size == 9
  expect survey(bridge(), 41).route is none
}

test "the gap is the water between the two arms of a bridge" {
  var pack = bridge()
  pack.floes[3].at.y = 12
  pack.floes[3].lay_out()
  pack.contacts = contacts.find(pack.floes)
  expect survey(pack, 30).route is none
  expect gap(pack, survey(pack, 30)).width().is_near(3.64, 0.01)
  expect gap(open_water(), survey(open_water(), 30)).width().is_near(30.4, 0.1)
}

test "a bridge lasts through slack water, and the ebb pulls it apart" {
  var pack = bridge()
  run(edit pack, 15)
  expect survey(pack, 30).route is not none
  run(edit pack, 20, time: full_ebb)
  expect survey(pack, 30).route is none
}
