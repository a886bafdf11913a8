// Where the wind presses floes together, a thin one rides over its neighbor and breaks up into a
// ridge. The two are then one floe, which is thicker.
import shading { mix, saturate, smoothstep }
import ../rules/ice { FloeId, Percent, Slab }
import ./contacts { Contact, soft_edge }
import ./floe { Block, Floe, Ride }
import ./pack { Pack, square_meter }
import ./wind { Wind }

const ride_seconds: F32 = 1.1

// Nothing can climb a floe that's this many centimeters thick.
const tallest = 75
const widest = 22 * square_meter
const most_blocks = 60

pub fn step(edit pack: Pack, wind: Wind, need: Size, seconds: F32) {
  claim if old pack.matches_ledger() { pack.matches_ledger() }
  claim pack.keeps_thick_floes_of(old pack, need)

  for contact in copy pack.contacts {
    invariant pack.keeps_thick_floes_of(old pack, need)

    (rider, base) = rider_and_base(pack, contact, need) else continue
    squeeze = pressure(pack.floes[rider], pack.floes[base], contact.overlap.depth, wind)
    if pack.dice.chance(squeeze * seconds * 60 / (10 + pack.floes[rider].thickness)) {
      start_ride(edit pack, rider, base)
    }
  }

  for id in pack.floes.keys() {
    invariant pack.keeps_thick_floes_of(old pack, need)

    carry_on(edit pack, id, seconds)
  }
}

// How hard the wind presses two floes, from 0 to 1. It may blow them toward each other, or drive
// both against something else, which shows in how deeply their edges meet.
fn pressure(rider: Floe, base: Floe, depth: F32, wind: Wind) -> F32 {
  on_rider = wind.at(rider.at)
  pinch = (on_rider - wind.at(base.at)).dot((base.at - rider.at).normalize_or_zero())
  jam = saturate((depth - soft_edge) / 0.02) * smoothstep(0.2, 0.6, on_rider.length())
  max(smoothstep(0.15, 0.6, pinch), jam)
}

// The floe with less ice climbs the other, but one that the bear could use is too stiff to.
fn rider_and_base(pack: Pack, contact: Contact, need: Size) -> (FloeId, FloeId)? {
  :floe(other) = contact.pair.other else return none
  one = contact.pair.floe
  if pack.is_rafting(one) or pack.is_rafting(other) { return none }

  is_weaker = heft(pack.ice.slab(one), need) < heft(pack.ice.slab(other), need)
  (rider, base) = if is_weaker { (one, other) } else { (other, one) }
  if pack.ice.slab(rider).carries(need) or pack.ice.slab(base).thickness() >= tallest {
    return none
  }

  (rider, base)
}

fn heft(slab: Slab, need: Size) -> (Bool, Size) { (slab.carries(need), slab.volume) }

fn start_ride(edit pack: Pack, rider: FloeId, base: FloeId) {
  claim if old pack.matches_ledger() { pack.matches_ledger() }

  from = pack.floes[base].spot_at(pack.floes[rider].at)
  to = from.normalize_or_zero() * (pack.floes[base].size * 0.2)
  pack.floes[rider].ride = Ride { base, from, to }
  pack.floes[base].is_ridden = true
  pack.loosen(rider)
}

fn carry_on(edit pack: Pack, id: FloeId, seconds: F32) {
  claim if old pack.matches_ledger() { pack.matches_ledger() }
  claim every need: Size { pack.keeps_thick_floes_of(old pack, need) }

  var ride = pack.floes[id].ride else return
  ride.progress += seconds / ride_seconds
  if ride.progress >= 1 { return finish_ride(edit pack, id, ride) }
  slid = smoothstep(-0.2, 1, ride.progress)
  (at, room) = (
    pack.floes[ride.base].place_of(ride.from.mix(ride.to, slid)),
    pack.floes[ride.base].size * 0.55,
  )
  edit rider = pack.floes[id]
  (rider.at, rider.ride) = (at, ride)
  rider.size = mix(rider.size, min(rider.size, room), slid * seconds * 8)
}

fn finish_ride(edit pack: Pack, rider: FloeId, ride: Ride) {
  proved require pack.floes.get(rider)?.ride is not none
  claim if old pack.matches_ledger() { pack.matches_ledger() }
  claim every need: Size { pack.keeps_thick_floes_of(old pack, need) }

  pile_ridge(edit pack, ride, floe.size_of(pack.ice.slab(rider)))
  pack.ice.raft(rider, ride.base, spread(pack.ice.slab(ride.base)))
  pack.floes[ride.base].is_ridden = false
  pack.floes.swap_remove(rider)
}

// Ice piles up on a thin floe, and more of it lodges at the edge of a thick one.
fn spread(base: Slab) -> Percent {
  if base.area >= widest { 0 } else { ((base.thickness() - 22) * 3).clamp(8, 80) }
}

// The rider breaks into a line of blocks, across the way that it came.
fn pile_ridge(edit pack: Pack, ride: Ride, length: F32) {
  edit base = pack.floes[ride.base]
  along = ride.to.perpendicular().normalize_or_zero()
  for _ in 0..(length * 9).to_int_clamped(4, 30) {
    spot = ride.to + along * (pack.dice.between(-0.6, 0.6) * length) + pack.dice.within(0.24)
    if base.shape.distance_to(spot / base.size) > -0.05 { continue }
    radius = pack.dice.between(0.1, 0.27)
    base.ridge.push(Block { spot, radius, angle: pack.dice.angle() })
  }

  base.ridge.remove_range(0, max(base.ridge.size - most_blocks, 0))
}
