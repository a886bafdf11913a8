// Where the player is holding the wind, by a pointer or by the keys.
import shading { Vec2, saturate, vec2 }

// `at` runs from (0, 0) to (1, 1) across the window. `holder` is the id of the mouse, pen or finger
// that has the wind, and that keeps it until it lifts. It `is_by_keys` if they moved it last.
pub type Grip { pub readonly at: Vec2? = none, holder: Int? = none, is_by_keys: Bool = false }

pub fn Grip.new() -> Grip { Grip {} }

pub fn Grip.press(edit self, pointer: Int, at: Vec2) {
  claim if old @holder is some(other) and other != pointer {
    identical(self, old self)
  } else {
    identical(self, Grip { at, holder: pointer })
  }

  if @holder is none { @holder = pointer }
  @drag(pointer, at)
}

pub fn Grip.drag(edit self, pointer: Int, at: Vec2) {
  claim identical(
    self,
    if old @holder == pointer { Grip { at, holder: pointer } } else { old self },
  )

  if @holder == pointer { self = Grip { at, holder: pointer } }
}

pub fn Grip.lift(edit self, pointer: Int) {
  claim identical(self, if old @holder == pointer { Grip {} } else { old self })

  if @holder == pointer { self = Grip {} }
}

// The keys take hold of the wind in the middle of the window.
pub fn Grip.nudge(edit self, heading: Vec2) {
  claim @at is not none and identical(@marker(), @at)

  @at = ((@at else vec2(0.5, 0.5)) + heading * 0.025).map(saturate)
  @is_by_keys = true
}

// A pointer shows for itself where it has the wind, but the keys need a marker.
pub fn Grip.marker(self) -> Vec2? {
  if @is_by_keys { @at } else { none }
}
