// The ledger of all the ice in the strait, in whole centimeters, cm² and cm³. Other modules can
// only change it through these methods, so no ice is made or lost, whatever they do.

// This is 260 m³.
pub const total_volume = 260_000_000

// Each seam between two edges is frozen from this much slush.
pub const seam_volume = 20_000

pub type FloeId = Int
pub type Area = Int where it >= 1
pub type Percent = Int where 0 <= it <= 100

// The ice that one floe is made of.
pub data Slab { area: Area, volume: Size }

pub fn Slab.thickness(self) -> Size { @volume / @area }

// Whether the slab carries a bear that needs ice of this thickness.
pub fn Slab.carries(self, need: Size) -> Bool {
  claim result == (@volume >= need * @area)

  @thickness() >= need
}

pub type Ice {
  pub readonly slabs: Map<FloeId, Slab> = Map(),
  pub readonly seams: Size = 0,
  pub readonly slush: Size = total_volume,
  next_id: FloeId = 0,
}
  claim @slush + @seams * seam_volume + @slabs.values().sum(slab => slab.volume) == total_volume
  claim every id, _ in @slabs { id < @next_id }

// At first it's all slush.
pub fn Ice.new() -> Ice { Ice {} }

pub fn Ice.slab(self, id: FloeId) -> Slab { @slabs.get(id) else panic("there's no such floe") }

// Freezes a new floe, if there's enough slush for it.
pub fn Ice.freeze(edit self, area: Area, thickness: Size) -> FloeId? {
  claim (result is none) == (old @slush < area * thickness)
  claim if result is some(id) {
    @slab(id).area == area and @slab(id).volume == area * thickness
  }

  claim every id, slab in old @slabs { @slabs.get(id) == slab }

  volume = area * thickness
  if volume > @slush { return none }
  @slush -= volume
  @slabs[@next_id] = Slab { area, volume }
  @next_id += 1
  @next_id - 1
}

// Freezes this many more centimeters onto all of a floe, if there's enough slush for it.
pub fn Ice.thicken(edit self, floe: FloeId, growth: Size) -> Bool {
  spec before = old @slab(floe)
  claim result == (old @slush >= before.area * growth)
  claim @slab(floe).area == before.area and @seams == old @seams
  claim @slab(floe).volume == before.volume + (if result { before.area * growth } else { 0 })
  claim every id, slab in old @slabs { id == floe or @slabs.get(id) == slab }

  volume = @slab(floe).area * growth
  if volume > @slush { return false }
  @slush -= volume
  @slabs[floe].volume += volume
  true
}

// One floe rides over another, and becomes part of it. The base widens by `spread` of the rider's
// area, or by less if it wouldn't then be a centimeter thicker.
pub fn Ice.raft(edit self, rider: FloeId, base: FloeId, spread: Percent) {
  require rider != base
  spec full_area = old @slab(base).area + old @slab(rider).area * spread / 100
  spec thicker = old @slab(base).thickness() + 1
  claim not @slabs.has(rider) and @seams == old @seams and @slush == old @slush
  claim @slab(base).volume == old @slab(base).volume + old @slab(rider).volume
  claim @slab(base).thickness() >= old @slab(base).thickness()
  claim every id, slab in old @slabs { id == rider or id == base or @slabs.get(id) == slab }

  // It never shrinks, it only widens if it thickens too, and it stops short only where it has to.
  claim old @slab(base).area <= @slab(base).area <= full_area
  claim @slab(base).area == old @slab(base).area or @slab(base).volume >= thicker * @slab(base).area
  claim @slab(base).area == full_area or @slab(base).volume < thicker * (@slab(base).area + 1)

  @slabs[base] = stacked(@slab(rider), @slab(base), spread)
  _ = @slabs.swap_remove(rider)
}

fn stacked(rider: Slab, base: Slab, spread: Percent) -> Slab {
  volume = base.volume + rider.volume
  widest = max(volume / (base.thickness() + 1), base.area)
  Slab { area: min(base.area + rider.area * spread / 100, widest), volume }
}

// Freezes a seam between two edges, if there's enough slush for it.
pub fn Ice.join(edit self) -> Bool {
  claim result == (old @slush >= seam_volume)
  claim @seams == old @seams + (if result { 1 } else { 0 })
  claim identical(@slabs, old @slabs)

  if @slush < seam_volume { return false }
  @slush -= seam_volume
  @seams += 1
  true
}

// A seam snaps, and is slush again.
pub fn Ice.part(edit self) {
  require @seams > 0
  claim @seams == old @seams - 1
  claim identical(@slabs, old @slabs)

  @seams -= 1
  @slush += seam_volume
}

// Breaks a piece of this area off a floe, and returns the piece. What doesn't divide evenly stays
// with the floe.
pub fn Ice.split(edit self, floe: FloeId, area: Area) -> FloeId {
  require area < @slab(floe).area
  claim @slab(result).area == area and @slab(floe).area == old @slab(floe).area - area
  claim @slab(result).volume + @slab(floe).volume == old @slab(floe).volume
  claim @slab(result).thickness() == old @slab(floe).thickness()
  claim @slab(floe).thickness() >= old @slab(floe).thickness()
  claim every id, slab in old @slabs { id == floe or @slabs.get(id) == slab }

  whole = @slab(floe)
  piece = Slab { area, volume: whole.thickness() * area }
  @slabs[floe] = Slab { area: whole.area - area, volume: whole.volume - piece.volume }
  @slabs[@next_id] = piece
  @next_id += 1
  @next_id - 1
}

// The sea grinds a floe down until only `rest` is left, and what it takes is slush. Wear never
// widens or thickens a floe.
pub fn Ice.wear(edit self, floe: FloeId, rest: Slab) {
  require rest.volume <= @slab(floe).volume
  proved require rest.area <= @slab(floe).area and rest.thickness() <= @slab(floe).thickness()
  claim @slab(floe) == rest and @seams == old @seams
  claim every id, slab in old @slabs { id == floe or @slabs.get(id) == slab }

  @slush += @slab(floe).volume - rest.volume
  @slabs[floe] = rest
}

// A whole floe falls apart into slush.
pub fn Ice.crumble(edit self, floe: FloeId) {
  claim not @slabs.has(floe) and @seams == old @seams
  claim every id, slab in old @slabs { id == floe or @slabs.get(id) == slab }

  @slush += @slab(floe).volume
  _ = @slabs.swap_remove(floe)
}

// Where the ice is, as the page reports it. Seams count as thin ice.
pub data Tally { slush: Int, thin: Int, thick: Int }

pub fn Ice.tally(self, need: Size) -> Tally {
  claim result.slush + result.thin + result.thick == total_volume
  claim result.slush == @slush
  claim result.thick
    == @slabs.values().sum(slab => if slab.carries(need) { slab.volume } else { 0 })

  var thin = @seams * seam_volume, thick = 0
  slabs = @slabs.values()
  for k, slab in slabs {
    invariant thin + thick == @seams * seam_volume + slabs[..k].sum(each => each.volume)

    if slab.carries(need) { thick += slab.volume } else { thin += slab.volume }
  }

  Tally { slush: @slush, thin, thick }
}
