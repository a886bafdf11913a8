// After each crossing, a swell rolls down the strait and breaks up the bridge.
import ../rules/ice { FloeId, Slab }
import ./pack { Pack, square_meter }
import ./sea
import ./weathering

const speed: F32 = 8

// How far south the crest is, this long after the last bear landed.
pub fn crest(rested: F32) -> F32 { (rested - 9) * speed }

pub fn step(edit pack: Pack, rested: F32, seconds: F32) {
  claim if old pack.matches_ledger() { pack.matches_ledger() }

  // Floes move and break while the crest goes by, so each remembers whether it's still to be
  // washed. They all are, until the crest comes onto the loop.
  is_far_off = crest(rested) < -sea.length / 2
  for id in pack.floes.keys() {
    edit floe = pack.floes[id]
    is_new_ahead = floe.wash == :unmet and floe.at.y >= crest(rested - seconds)
    if is_far_off or is_new_ahead { floe.wash = :due }
    if floe.wash != :due or floe.at.y >= crest(rested) { continue }
    floe.wash = :passed
    if not pack.is_rafting(id) { heave(edit pack, id) }
  }
}

// The wave shakes a floe loose, washes some of it away, and cracks it if it's wide.
fn heave(edit pack: Pack, id: FloeId) {
  claim if old pack.matches_ledger() { pack.matches_ledger() }

  pack.loosen(id)
  pack.floes[id].velocity += pack.dice.within(2)
  pack.floes[id].spin += pack.dice.between(-0.6, 0.6)
  slab = pack.ice.slab(id)
  pack.ice.wear(id, Slab { ..slab, volume: slab.volume - slab.volume / 10 })
  if slab.area > 9 * square_meter { weathering.crack(edit pack, id) }
}
