import shading { vec2 }
import ../rules/ice { seam_volume }
import ./dice { Dice }
import ./sea

// Counts the ice by what's afloat, and not by the ledger's own lists.
fn ice_afloat(pack: Pack) -> Int {
  pack.floes.keys().sum(id => pack.ice.slab(id).volume)
    + pack.seams.size * seam_volume
    + pack.ice.slush
}

test "a wild wind loses no ice, and strands no floe" {
  set_time_limit(2m)
  seed = each(1, 2)
  var world = World(seed), dice = Dice(seed)
  for _ in 0..20 {
    pointer = dice.within(24)
    for _ in 0..90 {
      world.step(pointer)
      expect ice_afloat(world.pack) == 260_000_000
    }

    expect world.pack.floes.all(
      (_, floe) => sea.inland(floe.at) < 0 and floe.velocity.length() < 12
    )
  }
}
