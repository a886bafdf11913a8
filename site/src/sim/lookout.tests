import ../rules/chart { Side }
import ./contacts
import ./dice { Dice }
import ./helpers { full_ebb, run }
import ./polygon { Polygon }
import ./sea
import ./search_model { clearly_reaches, expect_same_links }
import ./staged { bridge, jumble, row_of }
import ./weathering

test "a line of thick floes from shore to shore is a route, unless the bear is too heavy" {
  expect survey(bridge(), 40).route?.steps.size == 9
  expect survey(bridge(), 41).route is none
}

test "a bridge is whole when only the tip of a headland pokes into its last floe" {
  expect survey(row_of(8, vec2(-13.35, -2), 26.45 / 7), 40).route?.steps.size == 9
}

test "a headland that pokes into one end of a long edge is linked to that floe" {
  var pack = Pack { dice: Dice(68_627_224) }
  id = pack.freeze(vec2(-13.075109, 4.325451), 174_663, 30) else panic("the slush ran out")
  weathering.crack(edit pack, id)
  pack.contacts = contacts.find(pack.floes)
  expect survey(pack, 30).ways_to(:west).lead_from(:floe(id))
}

test "a floe of any shape is linked to a shore just when it reaches it" (seed: Int) {
  var dice = Dice(seed)
  for _ in 0..40 {
    var pack = Pack { dice: Dice(dice.roll(0, 1_000_000)) }
    (y, area) = (dice.between(-18, 18), dice.roll(5000, 220_000))
    offshore = F32(area).sqrt() / 100 * dice.between(0.4, 0.8)
    _ = pack.freeze(vec2(sea.coasts(y).x + offshore, y), area, 30)
    _ = pack.freeze(vec2(sea.coasts(y).y - offshore, y), area, 30)
    pack.contacts = contacts.find(pack.floes)
    expect_same_links(survey(pack, 30), pack, 30)
  }
}

// Slides a floe to where it only just has to be linked to a shore.
fn bring_alongside(edit floe: Floe, side: Side) {
  var afloat: F32 = 0, aground = sea.toward(side).x * 22
  for _ in 0..15 {
    floe.at.x = (afloat + aground) / 2
    floe.lay_out()
    if clearly_reaches(floe, side) { aground = floe.at.x } else { afloat = floe.at.x }
  }

  floe.at.x = aground
  floe.lay_out()
}

test "a long floe is linked to a shore by the slightest touch that has to count" (seed: Int) {
  set_time_limit(2m)
  var dice = Dice(seed)
  for k in 0..60 {
    var pack = Pack { dice: Dice(dice.roll(0, 1_000_000_000)) }
    (y, area) = (dice.between(-16, 16), dice.roll(5000, 220_000))
    id = pack.freeze(vec2(0, y), area, 30) else panic("the slush ran out")
    corners = pack.floes[id].shape.corners.map(corner => corner * vec2(2, 1))
    pack.floes[id].shape = Polygon { corners }.normalized()
    bring_alongside(edit pack.floes[id], Side.all[k % 2])
    pack.contacts = contacts.find(pack.floes)
    expect_same_links(survey(pack, 30), pack, 30)
  }
}

test "a survey of a jumble of whole and cracked floes agrees with a plain search" (seed: Int) {
  pack = jumble(seed, 22, 1)
  expect_same_links(survey(pack, 30), pack, 30)
}

test "a bridge lasts through slack water, and the ebb pulls it apart" {
  var pack = bridge()
  run(edit pack, 15)
  expect survey(pack, 30).route is not none
  run(edit pack, 20, time: full_ebb)
  expect survey(pack, 30).route is none
}

test "a cracked floe's outline still holds its ice when it's rounded to centimeters" {
  var pack = Pack { dice: Dice(each(0..300)) }
  id = pack.freeze(vec2(0, 0), 160_000, 40) else panic("the slush ran out")
  weathering.crack(edit pack, id)
  for _, floe in pack.floes {
    outline = outline_of(floe)
    expect floe.outline.corners.all(corner => outline.holds(point_of(corner.mix(floe.at, 0.05))))
  }
}
