// A hard frost freezes slush onto every floe at once, and then spares the thick ones for a while.
// The player may call one for each crossing.
import ../rules/ice { FloeId, Ice, Slab }
import ../rules/journey { Journey, steps_per_second }
import ./family { Family }
import ./floe { Floe }
import ./pack { Pack }

// This is in centimeters.
const growth = 5

const sparing_steps = 30 * steps_per_second

// A frost that was called when this many crossings had been made, and the world had taken this many
// steps.
pub data Frost { crossings: Size, steps: Int }

pub table FrostState | label: Str {
  ready              | "Ready"
  used               | "Used"
  no_crossing        | "–"
}

// All the frosts of a journey.
pub type Frosts { pub readonly called: List<Frost> = [] }
  // No crossing ever has two frosts.
  claim every later in 0..@called.size {
    every earlier in 0..later { @called[earlier].crossings != @called[later].crossings }
  }

pub fn Frosts.new() -> Frosts { Frosts {} }

pub fn Frosts.state(self, family: Family, journey: Journey) -> FrostState {
  spec is_crossing = journey.ending is none and family.rested is none
  spec has_had_one = any frost in @called { frost.crossings == family.crossings }
  claim (result == :ready) == (is_crossing and not has_had_one)
  claim (result == :used) == (is_crossing and has_had_one)

  if journey.ending is not none or family.rested is not none { return :no_crossing }
  if @called.any(frost => frost.crossings == family.crossings) { :used } else { :ready }
}

pub fn Frosts.add(edit self, frost: Frost) {
  proved require every other in @called { other.crossings != frost.crossings }

  @called.push(frost)
}

// For 30 seconds after a frost, or until its crossing counts, the sea spares the thickness that she
// needs. At any other time this is none.
pub fn Frosts.spared_thickness(self, family: Family, steps: Int) -> Size? {
  is_sparing = @called.any(
    frost => frost.crossings == family.crossings and steps - frost.steps < sparing_steps
  )
  if is_sparing { family.need } else { none }
}

// This is what World.step's claims mean by those 30 seconds.
pub spec fn Frosts.is_within_30_seconds(self, family: Family, steps: Int) -> Bool {
  any frost in @called {
    frost.crossings == family.crossings and steps < frost.steps + 1800
  }
}

// A frost makes no ice, and there's often too little slush for every floe. So it starts from the
// middle of the strait, where the bridge is, and any floes that miss out are far away.
pub fn strike(edit pack: Pack) {
  claim if old pack.matches_ledger() { pack.matches_ledger() }
  claim is_frosted(old pack, pack)

  order = pack.ice.slabs.keys().sorted_by(id => pack.floes[id].at.y.abs())
  for k, id in order {
    invariant every each, slab in old pack.ice.slabs {
      if order[..k].has(each) {
        has_had_its_turn(each, slab, pack.ice)
      } else {
        pack.ice.slabs.get(each) == slab
      }
    }

    // The drawn thickness doesn't ease up to this, so a floe is white as soon as it counts.
    if pack.ice.thicken(id, growth) { pack.floes[id].thickness += F32(growth) }
  }
}

// Each floe has had its turn, and nothing has disturbed the bridge.
pub spec fn is_frosted(before: Pack, after: Pack) -> Bool {
  identical(after.seams, before.seams)
    and identical(after.contacts, before.contacts)
    and (every id, slab in before.ice.slabs { has_had_its_turn(id, slab, after.ice) })
    and every id, floe in before.floes {
      after.floes.get(id) is some(now) and identical(now, Floe { ..floe, thickness: now.thickness })
    }
}

// A floe gets just 5 cm, or else nothing, but only if there's too little slush left for it.
spec fn has_had_its_turn(id: FloeId, before: Slab, ice: Ice) -> Bool {
  ice.slabs.get(id) is some(now)
    and now.area == before.area
    and (now.volume == before.volume + 5 * before.area
      or (now.volume == before.volume and ice.slush < 5 * before.area))
}
