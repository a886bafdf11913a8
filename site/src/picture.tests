// What the picture shows in the first seconds of an ice.
import shading { Vec2, vec2 }
import test_tabs { BrowserTab, TestColor, css }

import ./draw/marks { is_marked }
import ./draw/narwhals
import ./draw/rime
import ./draw/terns
import ./rules/seeds { first_seed }
import ./sim/sea
import ./sim/world { World }
import ./testing/pixels { color_at, pixel_of, pixels_per_meter, usual_window }
import ./testing/sights {
  clear_water, expect_empty_den_shown, expect_gaps_marked, floes_of, is_clear, is_fur, is_in_view,
  open_strait,
}
import ./testing/tabs { open_window, play_for }
import ./testing/twins { play_with, watch_until }

with test_tabs

fn colors_near(tab: BrowserTab, at: Vec2) -> List<TestColor> {
  [vec2(0.4, 0), vec2(-0.2, 0.35), vec2(-0.2, -0.35)].map(step => color_at(tab, at + step))
}

// The middling color near a place, so that a white speck doesn't count.
fn color_around(tab: BrowserTab, at: Vec2) -> TestColor {
  colors_near(tab, at).sorted_by(color => color.r)[1]
}

// The sea shows between crumbs of slush.
fn shows_water(tab: BrowserTab, at: Vec2) -> Bool { colors_near(tab, at).any(is_water) }

fn is_snow(color: TestColor) -> Bool { min(color.r, color.g) > 195 and color.b >= color.r - 6 }

fn is_water(color: TestColor) -> Bool { color.r < 60 and color.b > color.r + 25 }

fn is_thin_ice(color: TestColor) -> Bool { 60 <= color.r < 150 and color.b > color.r + 30 }

fn is_deserted(at: Vec2, time: F32) -> Bool {
  narwhals.pod(time).all(whale => (whale.at - at).length() > 3.5)
    and terns.flock(time).all(tern => (tern.at - at).length() > 1)
}

test "the shores and thick floes are white, thin floes are blue, and the sea is dark" {
  set_time_limit(8m)
  var world = World(first_seed)
  tab = open_strait(edit world)
  expect is_snow(color_at(tab, vec2(-19, 3))) and is_snow(color_at(tab, vec2(19, -5)))
  for floe in floes_of(world, 30, 99)[..3] { expect is_snow(color_around(tab, floe.at)) }
  for floe in floes_of(world, 20, 29)[..3] { expect is_thin_ice(color_around(tab, floe.at)) }

  for at in clear_water(world)[..3] { expect shows_water(tab, at) }

  // The snow covers a thick floe out to its edges, and no farther.
  for floe in floes_of(world, 30, 99)[..3] {
    for k, corner in floe.outline.corners {
      (middle, outward) =
        (corner.mix(floe.outline.corner_after(k), 0.5), floe.outline.edge(k).normal)
      if not is_in_view(middle) or not is_deserted(middle, world.time()) { continue }
      if is_marked(world, middle - outward * 0.35) or is_marked(world, middle + outward * 0.25) {
        continue
      }

      expect color_at(tab, middle - outward * 0.35).r > 170
      expect color_at(tab, middle + outward * 0.25).r < 170
    }
  }
}

test "the gaps of the best chain are marked from the start" {
  set_time_limit(8m)
  var world = World(first_seed)
  tab = open_strait(edit world)
  expect_gaps_marked(tab, world)
}

fn is_glint(color: TestColor) -> Bool { min(color.r, color.g) > 245 }

test "rime sparkles after a frost, under the gaps' marks, and is gone in two seconds" {
  set_time_limit(8m)
  var twin = World(first_seed)
  tab = open_strait(edit twin)
  tab.press("f")
  twin.call_frost()
  watch_until(tab, edit twin, now => now.time() > 1.15)
  glints = rime.glints(twin).filter(glint => glint.radius > 0.5 and is_in_view(glint.at))
  expect glints.count(glint => is_glint(color_at(tab, glint.at))) > glints.size * 2 / 3
  expect_gaps_marked(tab, twin)

  watch_until(tab, edit twin, now => now.time() > 2.25)
  expect not glints.any(glint => is_glint(color_at(tab, glint.at)))
}

test "a line on the water shows each limit, and a thick floe beyond it is gray" {
  set_time_limit(8m)
  window = each(usual_window, (576, 648))
  tab = open_window(window.0, window.1)
  var world = World(first_seed)
  play_with(tab, edit world, 200ms)
  for limit in [F32(-17), F32(17)] {
    bare = List
      .filled_by(80, k => vec2(F32(k) / 2 - 20, limit))
      .filter(at => world.pack.floes.all((_, floe) => floe.outline.distance_to(at) > 0.5))
    lined = bare.count(at => {
      color_at(tab, at, window: window).r > color_at(tab, at + vec2(0, 0.3), window: window).r + 40
    })

    expect lined > bare.size * 2 / 3
  }

  // Only the taller window shows enough beyond the limits to be sure of a thick floe.
  if window == usual_window { return }
  floe = world.pack.floes.values()
      .first_where(each => each.thickness >= 30 and 17 < each.at.y.abs() < 23)
    else panic("no thick floe is beyond the limit")
  color = color_at(tab, floe.at, window: window)
  expect 120 < color.r < 180 and (color.b - color.r).abs() < 10
}

test "snow and ice rush in to where the pointer is held" {
  set_time_limit(8m)
  var twin = World(first_seed)
  tab = open_strait(edit twin)
  pool = clear_water(twin).last() else panic("there's no open water")
  expect shows_water(tab, pool)
  tab.point_at(css("canvas"), F64(pixel_of(pool).x), F64(pixel_of(pool).y))
  tab.pointer_down()
  play_with(tab, edit twin, 1s, wind: pool)

  // Blown snow streaks the water, where slush alone would give only a speck or two.
  around = List.filled_by(900, k => pool + vec2(F32(k % 30), F32(k / 30)) * 0.3 - 4.5)
  bare = around.filter(
    at => is_clear(twin, at, 0.3) and sea.inland(at) < -1 and is_deserted(at, twin.time())
  )
  expect bare.count(at => color_at(tab, at).r > 140) > 5

  play_for(tab, 2s)
  expect not shows_water(tab, pool)
}

test "the bear faces her cub across the strait" {
  set_time_limit(8m)
  var world = World(first_seed)
  tab = open_strait(edit world)
  expect is_fur(color_at(tab, vec2(-18.5, 1.5))) and is_fur(color_at(tab, vec2(18.4, -1.5)))
  across_nose =
    List.filled_by(6, k => color_at(tab, vec2(-15.97, 1.45 + F32(k) / pixels_per_meter())))
  expect across_nose.any(color => color.r < 110)
}

test "terns fly over the water, narwhals swim under it, and slush floats on it" {
  set_time_limit(8m)
  var world = World(first_seed)
  tab = open_strait(edit world)
  tern = terns.flock(world.time()).first_where(each => is_clear(world, each.at, 0.2))
    else panic("none is over water")
  expect color_at(tab, tern.at).r > 170

  backs = narwhals.pod(world.time()).flat_map(whale => [whale.at, whale.at + whale.facing * 0.7])
  back = backs.first_where(at => is_clear(world, at, 0.2)) else panic("all are under the ice")
  skin = color_at(tab, back)
  expect skin.g > 115 and skin.r < skin.g - 30

  specks =
    clear_water(world).count(at => is_deserted(at, world.time()) and color_at(tab, at).r > 80)
  expect 1 < specks < clear_water(world).size / 3
}

test "the den is in view from the start" {
  set_time_limit(20m)
  var world = World(first_seed)
  expect_empty_den_shown(open_strait(edit world))
}
