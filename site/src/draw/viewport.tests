import ../sim/bear { Bear }
import ../sim/family { Family }
import ../sim/helpers { live_a_step, run_until }
import ../sim/lookout
import ../sim/sea
import ../sim/staged { bridge }
import ../sim/world { World }

test "any window shows both shores, and neither end of the loop" {
  aspect: F32 = each(0.4, 0.99, 1.0, 1.6, 3.5)
  corner = Viewport(aspect).place(vec2(1, 1))
  expect corner.x > 26 and 18 <= corner.y < sea.length / 2 - 2
}

test "west is on the left of a wide window, and at the top of a tall one" {
  expect Viewport(2).place(vec2(0, 0.5)) == vec2(-36, 0)
  expect Viewport(0.5).place(vec2(0.5, 0)) == vec2(-36, 0)
}

// All that's drawn of a bear, with her shadow, is within 2.8 times her size of her middle.
fn shows(viewport: Viewport, bear: Bear) -> Bool {
  beyond = bear.at.abs() - viewport.camera.size / 2
  max(beyond.x, beyond.y) < bear.size() * 2.8
}

test "with the first ice, the second cub walks in from out of sight" {
  set_time_limit(2m)
  viewports = [F32(1200) / 800, F32(1720) / 680, F32(1920) / 540].map(Viewport.new)
  var world = World(3)
  expect run_until(edit world, 120, now => now.family.bears.size == 3)
  expect not viewports.any(viewport => shows(viewport, world.family.bears[2]))
  expect run_until(
    edit world,
    14,
    now => (now.family.bears[2].at - vec2(-18.7, -1.2)).length() < 1.6,
  )
}

type Pixels = Int where 1 <= it <= 8000

test "every new cub starts outside a window of any shape, and walks in over land" (
  width: Pixels,
  height: Pixels,
) {
  (viewport, pack) = (Viewport(F32(width) / F32(height)), bridge())
  survey = lookout.survey(pack, 40)
  var family = Family()
  for rank in 2..4 {
    while family.bears.size == rank { live_a_step(edit family, pack, survey) }
    expect not shows(viewport, family.bears[rank])

    // She's at her place before her mother can have crossed to her.
    for _ in 0..12 * 60 {
      before = family.bears[rank].at
      live_a_step(edit family, pack, survey)
      expect (family.bears[rank].at - before).length() < 0.051 and sea.inland(before) > 1
    }

    expect (family.bears[rank].at - sea.headland(family.goal)).length() < 9
  }
}
