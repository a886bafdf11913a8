import ./chart { Outline }

// A rectangular floe that lies along the middle of the strait, where the coasts are at -1520 and
// 1540.
data Plank { west: Int, east: Int, thickness: Size = 30 }

data Strait { ice: Ice, outlines: Outlines, touches: List<Step> }

// Every pair of places is said to touch, so the survey has to find out which do.
fn lay(planks: [Plank]) -> Strait {
  var ice = Ice(), outlines: Outlines = Map(), touches = List<Step>()
  for k, plank in planks {
    id = ice.freeze(1000, plank.thickness) else panic("the slush ran out")
    corners = [(plank.west, -50), (plank.east, -50), (plank.east, 50), (plank.west, 50)]
    outlines[id] = Outline { corners: corners.map(((x, y)) => Point { x, y }) }
    touches.push(step_at(:floe(id), :shore(:west), plank.west + 1))
    touches.push(step_at(:floe(id), :shore(:east), plank.east - 1))
    for other in 0..k {
      touches.push(step_at(:floe(id), :floe(other), max(plank.west, planks[other].west) + 1))
    }
  }

  Strait { ice, outlines, touches }
}

fn step_at(from: Place, to: Place, x: Int) -> Step { Step { from, to, at: Point { x, y: 0 } } }

fn survey(planks: [Plank]) -> Survey {
  strait = lay(planks)
  Survey(strait.touches, strait.ice, strait.outlines, 30)
}

const west_half = Plank { west: -1600, east: -100 }
const east_half = Plank { west: 100, east: 1600 }
const middle = Plank { west: -150, east: 150 }

test "thick floes that touch from shore to shore make a route" {
  route = survey([east_half, west_half, middle]).route else panic("no route")
  expect route.steps.map(step => step.to) == [:floe(1), :floe(2), :floe(0), :shore(:east)]
}

test "one floe that's a centimeter too thin stops the route" {
  found = survey([west_half, Plank { ..middle, thickness: 29 }, east_half])
  expect found.route is none
  expect found.ways_to(:west).next.keys() == [:floe(0)]
  expect found.ways_to(:east).next.keys() == [:floe(2)]
}

test "a centimeter of water stops the route" {
  expect survey([west_half, Plank { ..middle, east: 99 }, east_half]).route is none
  expect survey([Plank { ..west_half, west: -1519 }, middle, east_half]).route is none
  expect survey([]).route is none
}

test "the route takes the fewest floes" {
  found = survey([west_half, middle, Plank { west: -200, east: 1600 }, east_half])
  expect found.route?.steps.size == 3
}

test "a proposal that skips a step is refused" {
  Strait { ice, outlines, .. } = lay([west_half, east_half])
  steps = [step_at(:shore(:west), :floe(0), -1550), step_at(:floe(1), :shore(:east), 1550)]
  expect approve(steps, ice, outlines, 30) is none
}

type Start = Int where 0 <= it <= 7
type Length = Int where 1 <= it <= 6

test "there's a route just when thick planks cover the whole way" (
  drawn: List<(Start, Length, Bool)>,
) {
  planks = drawn.map(((start, length, is_thin)) => Plank {
    west: start * 400 - 1600,
    east: (start + length) * 400 - 1600,
    thickness: if is_thin { 29 } else { 30 },
  })

  marks = List.filled_by(7, k => k * 400 - 1200)
  is_covered =
    marks.all(x => planks.any(plank => plank.thickness == 30 and plank.west < x < plank.east))
  expect (survey(planks).route is not none) == is_covered
}
