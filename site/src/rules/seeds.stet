// Each ice has a number, which is its seed.

pub type Seed = Int where 1 <= it <= 999_999

// With this ice, someone who only watches sees a crossing before sunset.
pub const first_seed: Seed = 3

pub fn after(seed: Seed) -> Seed {
  claim result == (if seed == 999_999 { 1 } else { seed + 1 })

  Seed.of(seed + 1) else 1
}

// The ice that an address asks for. Anything but one of their numbers opens the first.
pub fn named(text: Str) -> Seed {
  number = text.bytes.parse_digits(10) else return first_seed
  Seed.of(number) else first_seed
}
