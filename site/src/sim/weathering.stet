// The sea wears floes down and cracks the widest, and new ice freezes out of the slush.
import shading { direction }
import ../rules/ice { FloeId, Slab }
import ./floe { Block, Floe }
import ./pack { Pack, square_meter }
import ./polygon { Line, Polygon }
import ./sea

// New ice is about this many centimeters thick.
const young_thickness = 19
const smallest = square_meter / 2
const widest_safe = 15 * square_meter

// Each floe is weathered about once a second. After a frost there's a `spared_thickness`. A floe
// that has it wears no thinner than that, and doesn't crumble, however small it is.
pub fn step(edit pack: Pack, time: F32, seconds: F32, spared_thickness: Size? = none) {
  claim if old pack.matches_ledger() { pack.matches_ledger() }
  claim if spared_thickness is some(need) { pack.keeps_thick_floes_of(old pack, need) }

  for id in pack.floes.keys() {
    invariant if spared_thickness is some(need) { pack.keeps_thick_floes_of(old pack, need) }

    if pack.dice.chance(seconds) and not pack.is_rafting(id) {
      weather(edit pack, id, time, spared_thickness)
    }
  }

  if pack.dice.chance(seconds * 24) { grow_floe(edit pack) }
}

// A scrap crumbles, a wide floe may crack, and any other wears.
fn weather(edit pack: Pack, id: FloeId, time: F32, spared_thickness: Size?) {
  claim if old pack.matches_ledger() { pack.matches_ledger() }
  claim if spared_thickness is some(need) { pack.keeps_thick_floes_of(old pack, need) }

  slab = pack.ice.slab(id)
  is_spared = spared_thickness is some(need) and slab.carries(need)
  if slab.area < smallest and not is_spared {
    pack.loosen(id)
    pack.ice.crumble(id)
    pack.floes.swap_remove(id)
  } else if slab.area > widest_safe and pack.dice.chance(sea.tide(time).abs() * 0.02) {
    crack(edit pack, id)
  } else {
    pack.ice.wear(id, worn_or_spared(slab, spared_thickness))
  }
}

// Wear that would take a floe below the spared thickness stops just at it.
fn worn_or_spared(slab: Slab, spared_thickness: Size?) -> Slab {
  rest = worn(slab)
  need = spared_thickness else return rest
  if slab.carries(need) and not rest.carries(need) {
    Slab { ..slab, volume: need * slab.area }
  } else {
    rest
  }
}

// The current melts the keel of a ridge, and nibbles at the edges of level ice.
fn worn(slab: Slab) -> Slab {
  claim result.volume <= slab.volume and result.area <= slab.area

  if slab.thickness() > young_thickness + 6 {
    return Slab { ..slab, volume: slab.volume - slab.volume / 560 }
  }

  area = max(slab.area - slab.area / 800 - 300, 1)
  Slab { area, volume: slab.thickness() * area }
}

fn grow_floe(edit pack: Pack) {
  area = pack.dice.roll(3, 10) * square_meter
  id = pack.freeze_in_open_water(area, young_thickness) else return
  pack.floes[id].size *= 0.1
  pack.floes[id].thickness = 0
}

// Breaks a floe in two, along a line near its center.
pub fn crack(edit pack: Pack, id: FloeId) {
  claim if old pack.matches_ledger() { pack.matches_ledger() }

  whole = copy pack.floes[id]
  line = fault(edit pack, whole.shape)
  kept = whole.shape.cut(line)
  lost = whole.shape.cut(Line { normal: line.normal * -1, offset: -line.offset })
  pack.loosen(id)
  area = pack.ice.slab(id).area
  piece = pack.ice.split(id, (lost.area() * F32(area)).to_int_clamped(1, area - 1))
  pack.floes[id] = fragment(whole, kept, pack.ice.slab(id))
  pack.floes[piece] = fragment(whole, lost, pack.ice.slab(piece))
}

// A floe breaks across its length, so it leaves no slivers. The crack keeps clear of the corners,
// since a tiny edge may point any way once it's rounded to centimeters.
fn fault(edit pack: Pack, shape: Polygon) -> Line {
  tip = shape.corners.max_by(corner => corner.length()) else panic("a floe has no corners")
  lines = List.filled_by(16, _ => {
    normal = tip.normalize_or_zero().rotate(direction(pack.dice.between(-0.4, 0.4)))
    Line { normal, offset: pack.dice.between(-0.1, 0.1) }
  })

  lines.max_by(line => clearance(line, shape)) else panic("there are no lines")
}

fn clearance(line: Line, shape: Polygon) -> F32 {
  shape.corners.map(corner => line.distance_to(corner).abs()).min()
    else panic("a floe has no corners")
}

// A part of a floe's shape becomes a floe in the same place, which edges away from the rest.
fn fragment(whole: Floe, take part: Polygon, slab: Slab) -> Floe {
  part.simplify()
  middle = part.center() * whole.size
  var piece = Floe(part.normalized(), slab, whole.place_of(middle), whole.angle)
  piece.velocity = whole.velocity_at(piece.at) + (piece.at - whole.at).normalize_or_zero() * 0.5
  (piece.spin, piece.wash) = (whole.spin, whole.wash)
  blocks = whole.ridge.filter(block => part.distance_to(block.spot / whole.size) < -0.04)
  piece.ridge = blocks.map(block => Block { ..block, spot: block.spot - middle })
  piece
}
