// All the floes in the strait. Each has a slab in the ledger, under the same id.
import shading { Vec2, vec2 }
import ../rules/ice { Area, FloeId, Ice }
import ./contacts { Contact, Pair }
import ./dice { Dice }
import ./floe { Floe, Floes }
import ./polygon { Polygon }
import ./rafting
import ./sea
import ./seams { Seam }
import ./wind { Wind }

// No new floes freeze while the slush is below this.
pub const lasting_slush = ice.total_volume / 8

pub const square_meter = 10_000

pub data Pack {
  dice: Dice,
  ice: Ice = Ice(),
  floes: Floes = Map(),
  contacts: List<Contact> = [],
  seams: Map<Pair, Seam> = Map(),
}

// The floes and seams afloat are the ones that the ledger counts.
pub spec fn Pack.matches_ledger(self) -> Bool {
  @seams.size == @ice.seams and every id: FloeId { @floes.has(id) == @ice.slabs.has(id) }
}

// Each floe that would carry her is still there, and still would, unless it was already riding up
// onto another.
pub spec fn Pack.keeps_thick_floes_of(self, before: Pack, need: Size) -> Bool {
  every id: FloeId {
    if before.has_thick_floe(id, need) { @has_thick_floe(id, need) }
  }
}

spec fn Pack.has_thick_floe(self, id: FloeId, need: Size) -> Bool {
  @ice.slabs.get(id) is some(slab)
    and slab.volume >= need * slab.area
    and @floes.get(id) is some(floe)
    and floe.ride is none
}

// A strait full of broken ice. The large floes are laid first, and the small ones fill the gaps.
pub fn Pack.scattered(seed: Int) -> Pack {
  claim result.matches_ledger()

  var pack = Pack { dice: Dice(seed) }
  pack.scatter(tries: 14, area: 13 * square_meter, thickness: 44)
  pack.scatter(tries: 130, area: 10 * square_meter, thickness: 21)
  pack.scatter(tries: 500, area: 5 * square_meter, thickness: 17)
  pack.scatter(tries: 500, area: 2 * square_meter, thickness: 12)
  pack
}

fn Pack.scatter(edit self, tries: Int, area: Area, thickness: Size) {
  claim if old @matches_ledger() { @matches_ledger() }

  for _ in 0..tries { _ = @freeze_in_open_water(area, thickness) }
}

// Tries one place for a floe of about this area and thickness.
pub fn Pack.freeze_in_open_water(edit self, usual_area: Area, usual_thickness: Size) -> FloeId? {
  claim if old @matches_ledger() { @matches_ledger() }

  if @ice.slush < lasting_slush { return none }
  area = usual_area * @dice.roll(70, 130) / 100
  thickness = usual_thickness * @dice.roll(75, 125) / 100
  x = @dice.between(-22, 22)
  at = vec2(x, sea.wrap(@dice.between(0, sea.length)))
  room = (F32(area) / square_meter).sqrt() * 0.6
  if sea.inland(at) > -room { return none }
  if @floes.any((_, floe) => sea.offset(at, floe.at).length() < room + floe.size * 0.6) {
    return none
  }

  @freeze(at, area, thickness)
}

pub fn Pack.freeze(edit self, at: Vec2, area: Area, thickness: Size) -> FloeId? {
  claim if old @matches_ledger() { @matches_ledger() }

  id = try @ice.freeze(area, thickness)
  shape = Polygon.random(edit @dice)
  @floes[id] = Floe(shape, @ice.slab(id), at, @dice.angle())
  id
}

pub fn Pack.is_rafting(self, id: FloeId) -> Bool {
  @floes[id].ride is not none or @floes[id].is_ridden
}

pub fn Pack.snap_seams(edit self, should_snap: fn(Pair, Seam) -> Bool) {
  claim if old @matches_ledger() { @matches_ledger() }

  before = @seams.size
  @seams.retain((pair, seam) => not should_snap(pair, seam))
  for _ in @seams.size..before { @ice.part() }
}

// Frees a floe from everything that it touches.
pub fn Pack.loosen(edit self, id: FloeId) {
  claim if old @matches_ledger() { @matches_ledger() }

  @snap_seams((pair, _) => pair.has(id))
  @contacts.retain(contact => not contact.pair.has(id))
}

// `need` is how thick a floe has to be to carry the bear.
pub fn Pack.step(edit self, wind: Wind, need: Size, time: F32, seconds: F32) {
  claim if old @matches_ledger() { @matches_ledger() }
  claim @keeps_thick_floes_of(old self, need)

  rafting.step(edit self, wind, need, seconds)
  seams.step(edit self, seconds)
  @move(wind, time, seconds)
}

fn Pack.move(edit self, wind: Wind, time: F32, seconds: F32) {
  for _, edit floe in @floes {
    floe.drift(time, seconds)
    floe.sail(wind.at(floe.at), seconds)
  }

  for contact in @contacts { contact.push_apart(edit @floes, seconds) }
  for id, edit floe in @floes { floe.advance(@ice.slab(id), seconds) }
  @contacts = contacts.find(@floes)
}
