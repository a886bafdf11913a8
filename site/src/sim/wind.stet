// The wind, which is a trail of gusts behind the hand that drags it. Its strength runs up to 1.
import shading { Vec2, smoothstep }

const gust_radius: F32 = 7
const gust_seconds: F32 = 1.1
const seconds_between_gusts: F32 = 0.06

// A hand that moves this fast blows straight ahead. A slower one whirls, and draws the ice in.
const sweeping_speed: F32 = 7

pub data Gust { at: Vec2, blow: Vec2, whirl: F32, age: F32 = 0 }

pub fn Gust.force_at(self, place: Vec2) -> Vec2 {
  inward = @at - place
  distance = inward.length()
  if distance > gust_radius { return Vec2.zero() }
  strength = smoothstep(gust_radius, 2, distance) * (1 - @age / gust_seconds)
  (@blow + (inward + inward.perpendicular() * 0.4) * (@whirl / (distance + 1.5))) * (strength * 0.3)
}

// Gusts add up, but never to more than 1.
pub fn limited(sum: Vec2) -> Vec2 { sum / (1 + sum.length_squared()).sqrt() }

// `hand` follows the pointer smoothly, for as long as that's held down.
pub type Wind { pub readonly gusts: List<Gust> = [], pub readonly hand: Vec2? = none }

pub fn Wind.new() -> Wind { Wind {} }

pub fn Wind.at(self, place: Vec2) -> Vec2 {
  var sum = Vec2.zero()
  for gust in @gusts { sum += gust.force_at(place) }
  limited(sum)
}

pub fn Wind.step(edit self, pointer: Vec2?, seconds: F32) {
  for edit gust in @gusts {
    gust.age += seconds
    gust.at += gust.blow * (seconds * 2)
  }

  @gusts.retain(gust => gust.age < gust_seconds)
  if pointer is some(target) { @follow(target, seconds) } else { @hand = none }
}

fn Wind.follow(edit self, target: Vec2, seconds: F32) {
  from = @hand else target
  velocity = (target - from) * 10
  @hand = from + velocity * seconds
  if @gusts.last() is some(newest) and newest.age < seconds_between_gusts { return }
  pace = velocity.length() / sweeping_speed
  @gusts.push(Gust {
    at: from,
    blow: velocity.normalize_or_zero() * min(pace, 2.5),
    whirl: smoothstep(1.6, 0, pace),
  })
}
