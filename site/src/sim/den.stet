// The den on the west shore, where the journey ends. Any window shows it.
import shading { Vec2, vec2 }
import ./bear { Rank }

pub const middle = vec2(-22.8, 7.2)
pub const radius: F32 = 3

// The mother lies at the back, and her cubs around her belly.
const beds: [Vec2; 4] = [vec2(-1.85, 0), vec2(1.05, -1.9), vec2(2.15, 0), vec2(1.05, 1.9)]

pub fn bed(rank: Rank) -> Vec2 { middle + beds[rank] }
