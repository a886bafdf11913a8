// A hard frost freezes slush onto every floe at once.
import ./pack { Pack }

// This is in centimeters.
const growth = 5

// A frost makes no ice, and there's often too little slush for every floe. So it starts from the
// middle of the strait, where the bridge is, and any floes that miss out are far away.
pub fn strike(edit pack: Pack) {
  claim if old pack.matches_ledger() { pack.matches_ledger() }

  for id in pack.ice.slabs.keys().sorted_by(id => pack.floes[id].at.y.abs()) {
    // The drawn thickness doesn't ease up to this, so a floe is white as soon as it counts.
    if pack.ice.thicken(id, growth) { pack.floes[id].thickness += F32(growth) }
  }
}
