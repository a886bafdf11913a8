// A hard frost freezes slush onto every floe at once.
import ../rules/ice { FloeId, Ice, Slab }
import ./floe { Floe }
import ./pack { Pack }

// This is in centimeters.
const growth = 5

// A frost makes no ice, and there's often too little slush for every floe. So it starts from the
// middle of the strait, where the bridge is, and any floes that miss out are far away.
pub fn strike(edit pack: Pack) {
  claim if old pack.matches_ledger() { pack.matches_ledger() }
  claim is_frosted(old pack, pack)

  order = pack.ice.slabs.keys().sorted_by(id => pack.floes[id].at.y.abs())
  for k, id in order {
    invariant every each, slab in old pack.ice.slabs {
      if order[..k].has(each) {
        has_had_its_turn(each, slab, pack.ice)
      } else {
        pack.ice.slabs.get(each) == slab
      }
    }

    // The drawn thickness doesn't ease up to this, so a floe is white as soon as it counts.
    if pack.ice.thicken(id, growth) { pack.floes[id].thickness += F32(growth) }
  }
}

// Each floe has had its turn, and nothing has disturbed the bridge.
pub spec fn is_frosted(before: Pack, after: Pack) -> Bool {
  identical(after.seams, before.seams)
    and identical(after.contacts, before.contacts)
    and (every id, slab in before.ice.slabs { has_had_its_turn(id, slab, after.ice) })
    and every id, floe in before.floes {
      after.floes.get(id) is some(now) and identical(now, Floe { ..floe, thickness: now.thickness })
    }
}

// A floe gets just 5 cm, or else nothing, but only if there's too little slush left for it.
spec fn has_had_its_turn(id: FloeId, before: Slab, ice: Ice) -> Bool {
  ice.slabs.get(id) is some(now)
    and now.area == before.area
    and (now.volume == before.volume + 5 * before.area
      or (now.volume == before.volume and ice.slush < 5 * before.area))
}
