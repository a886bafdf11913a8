// How one floe moves. How much ice it has is in the ledger, which it follows.
import shading { Vec2, direction, mix, sqrt, vec2 }
import ../rules/ice { FloeId, Slab }
import ./polygon { Polygon }
import ./sea

const wind_grip: F32 = 180
const water_drag: F32 = 1.1
const arms: [Vec2; 3] = [vec2(0.45, 0), vec2(-0.225, 0.39), vec2(-0.225, -0.39)]

// `shape` has an area of 1, and is scaled by `size`. That and `thickness`, which is in centimeters,
// ease toward the ledger's figures, so that nothing jumps. `outline` is the shape as it lies on the
// map, and `reach` is how far its farthest corner is from `at`.
pub data Floe {
  shape: Polygon,
  at: Vec2,
  angle: F32,
  size: F32,
  thickness: F32,
  velocity: Vec2 = Vec2.zero(),
  spin: F32 = 0,
  outline: Polygon = Polygon { corners: [] },
  reach: F32 = 0,
  ride: Ride? = none,
  is_ridden: Bool = false,
  ridge: List<Block> = [],
  wash: Wash = :unmet,
}

// How a floe stands with the latest swell. It's `unmet` until it has been ahead of a crest.
pub type Wash = unmet | due | passed

// A floe's slide onto another, from one spot of that base to another. `progress` runs up to 1.
pub data Ride { base: FloeId, from: Vec2, to: Vec2, progress: F32 = 0 }

// A piece of a ridge. It's only for show, since its ice is counted in its floe's.
pub data Block { spot: Vec2, radius: F32, angle: F32, age: F32 = 0 }

pub type Floes = Map<FloeId, Floe>

// The side, in meters, of a square that has the slab's area.
pub fn size_of(slab: Slab) -> F32 { sqrt(F32(slab.area)) / 100 }

pub fn Floe.new(take shape: Polygon, slab: Slab, at: Vec2, angle: F32) -> Floe {
  var floe = Floe { shape, at, angle, size: size_of(slab), thickness: F32(slab.thickness()) }
  floe.lay_out()
  floe
}

// Brings `outline` and `reach` up to date.
pub fn Floe.lay_out(edit self) {
  turn = direction(@angle) * @size
  @outline = Polygon { corners: @shape.corners.map(corner => @at + corner.rotate(turn)) }
  @reach = 0
  for corner in @shape.corners { @reach = max(@reach, corner.length() * @size) }
}

// A spot is a place on the floe, in meters from its center, which turns as the floe does.
pub fn Floe.spot_at(self, place: Vec2) -> Vec2 { sea.offset(@at, place).rotate(direction(-@angle)) }

pub fn Floe.place_of(self, spot: Vec2) -> Vec2 { @at + spot.rotate(direction(@angle)) }

// Even the thinnest floe has to move some water along with it.
fn Floe.mass(self) -> F32 { @size * @size * (0.5 + @thickness / 40) }

fn Floe.inertia(self) -> F32 { @mass() * @size * @size / 5 }

pub fn Floe.velocity_at(self, place: Vec2) -> Vec2 {
  @velocity + sea.offset(@at, place).perpendicular() * @spin
}

// How much speed a unit of impulse gives this part of the floe, along `normal`.
pub fn Floe.give(self, place: Vec2, normal: Vec2) -> F32 {
  lever = sea.offset(@at, place).cross(normal)
  1 / @mass() + lever * lever / @inertia()
}

pub fn Floe.push(edit self, place: Vec2, impulse: Vec2) {
  @velocity += impulse / @mass()
  @spin += sea.offset(@at, place).cross(impulse) / @inertia()
}

// The water drags on three points, so a current that's faster on one side spins the floe.
pub fn Floe.drift(edit self, time: F32, seconds: F32) {
  for arm in arms {
    place = @at + arm * @size
    drag = (sea.current(place, time) - @velocity_at(place)) * water_drag
    @push(place, drag * (@mass() * seconds / F32(arms.size)))
  }
}

// The wind's grip is the same on any ice, so thin ice runs before it and thick ice lags.
pub fn Floe.sail(edit self, wind: Vec2, seconds: F32) {
  @velocity += wind * (wind_grip * seconds / (10 + @thickness))
}

pub fn Floe.advance(edit self, slab: Slab, seconds: F32) {
  @at += @velocity * seconds
  @at.y = sea.wrap(@at.y)
  @angle += @spin * seconds
  @size = mix(@size, size_of(slab), seconds * 1.5)
  @thickness = mix(@thickness, F32(slab.thickness()), seconds * 4)
  for edit block in @ridge { block.age += seconds }
  @lay_out()
}
