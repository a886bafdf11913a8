// One bear, who walks on the shores and on thick ice, and swims back if that fails her.
import shading { Vec2, direction, mix, saturate, smoothstep, vec2 }
import ../rules/chart { Side }
import ../rules/ice { FloeId, Ice }
import ../rules/route { Survey }
import ../rules/ways { Place, Step }
import ./den
import ./lookout { place_of }
import ./pack { Pack }
import ./sea { headland }

const trotting_speed: F32 = 3
const strolling_speed: F32 = 1.1
const swimming_speed: F32 = 2.2
const curling_seconds: F32 = 1.5

// She's still on the ice when her middle is this far past its edge.
pub const overhang: F32 = 0.3

// She waits this many seconds on a broken bridge for it to be mended.
const patience: F32 = 25

// Where each bear waits, as a distance inland from the headland and one along the shore.
const posts: [Vec2; 4] = [vec2(3.4, 0), vec2(4.2, 2.7), vec2(3.6, -2.7), vec2(7, -1.5)]

// A bear's place in the line. The mother's is 0.
pub type Rank = Int where 0 <= it < 4

// `footing` is none while she swims, and `home` is the last shore that she stood on. `waited` is
// how long she's been waiting to go on, and `stride` is the angle that her legs have reached in
// their cycle. She `is_crowded` while she has to give way to another. `curl` runs up to 1 as she
// lies down in the den.
pub data Bear {
  rank: Rank,
  at: Vec2,
  facing: Vec2,
  footing: Place?,
  home: Side,
  speed: F32 = 0,
  stride: F32 = 0,
  waited: F32 = 0,
  is_crowded: Bool = false,
  age: F32 = 0,
  curl: F32 = 0,
}

// She starts this far inland from a headland.
pub fn Bear.new(rank: Rank, home: Side, inland: F32) -> Bear {
  Bear {
    rank,
    at: headland(home) + sea.toward(home) * inland,
    facing: sea.toward(home.opposite()),
    footing: :shore(home),
    home,
  }
}

// A new cub comes down the shore from the north end of the loop. A window may show any distance
// inland, but none shows that end.
pub fn Bear.from_afar(rank: Rank, home: Side) -> Bear {
  Bear {
    rank,
    at: sea.toward(home) * 29 - vec2(0, sea.length / 2),
    facing: vec2(0, 1),
    footing: :shore(home),
    home,
  }
}

pub fn Bear.size(self) -> F32 {
  if @rank == 0 { 1.5 } else { 0.8 }
}

// A cub hangs back from a bear who's on the move or on the ice, so that they cross in a line.
pub fn Bear.gives_way_to(self, other: Bear) -> Bool {
  is_on_her_way = other.footing is :floe(_) or other.speed > strolling_speed
  other.rank < @rank
    and is_on_her_way
    and (other.at - @at).length() < (@size() + other.size()) * 1.5
}

// If she's on a floe, then it's still there, and it's thick enough.
pub spec fn Bear.is_borne(self, ice: Ice, need: Size) -> Bool {
  if @footing is :floe(id) {
    ice.slabs.get(id) is some(slab) and slab.volume >= need * slab.area
  } else {
    true
  }
}

// She's ashore, or else on a thick floe that's still under her once it has carried her along.
spec fn Bear.has_firm_footing(self, pack: Pack, need: Size, seconds: F32) -> Bool {
  if @footing is :floe(id) {
    pack.floes.get(id) is some(floe)
      and pack.ice.slabs.get(id) is some(slab)
      and slab.volume >= need * slab.area
      and floe.outline.distance_to(@at + floe.velocity_at(@at) * seconds) <= 0
  } else {
    @footing is :shore(_)
  }
}

pub fn Bear.step(edit self, goal: Side, pack: Pack, survey: Survey, need: Size, seconds: F32) {
  claim if survey.has_sound_ways(pack.ice, lookout.outlines(pack.floes), need) {
    @is_borne(pack.ice, need)
  }

  // She never falls through land, or through ice that will carry her.
  claim if old @has_firm_footing(pack, need, seconds) { @footing is not none }

  // Once she has landed, she waits there.
  claim if old @footing == :shore(goal) and survey.ways_to(goal).goal == goal {
    @footing == :shore(goal)
  }

  @age += seconds
  @keep_footing(pack, need, seconds)
  place = @footing else return @head_home(seconds)
  if survey.ways_to(goal).next.get(place) is some(onward) {
    @waited = 0
    if @is_crowded { @stand(seconds) } else { @take_step(onward, seconds) }
  } else if place is :shore(_) {
    @waited = 0
    @pace(seconds)
  } else {
    @wait_on_ice(survey.ways_to(@home).next.get(place), seconds)
  }
}

// She's carried by her floe. If it cracks or wears thin, she looks for other ice underfoot.
fn Bear.keep_footing(edit self, pack: Pack, need: Size, seconds: F32) {
  if @footing is :floe(id) and pack.floes.get(id) is some(floe) {
    @at += floe.velocity_at(@at) * seconds
  }

  if @footing is :floe(id) and not @can_stand_on(id, pack, need) {
    @footing = pack.floes.keys()
      .first_where(other => @can_stand_on(other, pack, need))
      .map(other => Place.floe(other))
  }

  if @footing is none and sea.inland(@at) > -overhang { @footing = :shore(sea.nearest_side(@at)) }
  if @footing is :shore(side) {
    @home = side
    @at += sea.toward(side) * max(-overhang - sea.inland(@at), 0)
  }
}

fn Bear.can_stand_on(self, id: FloeId, pack: Pack, need: Size) -> Bool {
  floe = pack.floes.get(id) else return false
  pack.ice.slab(id).carries(need) and floe.outline.distance_to(@at) <= overhang
}

fn Bear.take_step(edit self, step: Step, seconds: F32) {
  @walk(place_of(step.at), trotting_speed, seconds)
  if (place_of(step.at) - @at).length() < overhang / 2 { @footing = step.to }
}

// In the end she gives up, and walks back if she can. She won't be carried out of sight.
fn Bear.wait_on_ice(edit self, way_home: Step?, seconds: F32) {
  @waited += seconds
  if @waited < patience and @at.y.abs() < lookout.limit { return @stand(seconds) }
  if way_home is some(step) { @take_step(step, seconds) } else { @head_home(seconds) }
}

// She goes in a straight line, over any ice that she's on and then through the water.
fn Bear.head_home(edit self, seconds: F32) {
  @walk(headland(@home) + sea.toward(@home), swimming_speed, seconds)
}

// She strolls between lookouts on the headland, and gazes across from each.
fn Bear.pace(edit self, seconds: F32) {
  turn = (@age / 11).floor()
  lookout_post = headland(@home) + posts[@rank] * vec2(sea.toward(@home).x, 1)
  spot = lookout_post + direction(turn * 2.4) * vec2(1.3, 0.8)
  if (spot - @at).length() > 0.2 { return @stroll(spot, seconds) }
  @stand(seconds)
  @turn_to(sea.toward(@home.opposite()), seconds * 0.25)
}

// She walks to her bed in the den, and curls up there with her back to its wall.
pub fn Bear.go_to_bed(edit self, seconds: F32) {
  claim @footing == old @footing

  @age += seconds
  bed = den.bed(@rank)
  if (bed - @at).length() > 0.1 { return @stroll(bed, seconds) }
  @stand(seconds)
  @turn_to((bed - den.middle).perpendicular(), seconds * 0.6)
  @curl = min(@curl + seconds / curling_seconds, 1)
}

// She trots until she's near.
fn Bear.stroll(edit self, spot: Vec2, seconds: F32) {
  @walk(
    spot,
    mix(strolling_speed, trotting_speed, smoothstep(3, 6, (spot - @at).length())),
    seconds,
  )
}

// She slows down until she's facing the right way.
fn Bear.walk(edit self, target: Vec2, speed: F32, seconds: F32) {
  heading = (target - @at).normalize_or_zero()
  @turn_to(heading, seconds)
  @speed = mix(@speed, speed * saturate(0.15 + heading.dot(@facing)), seconds * 6)
  @at += heading * (@speed * seconds)
  @stride += @speed * seconds * 4.2 / @size()
}

fn Bear.stand(edit self, seconds: F32) { @speed = mix(@speed, 0, seconds * 6) }

fn Bear.turn_to(edit self, heading: Vec2, seconds: F32) {
  angle = @facing.cross(heading).atan2(@facing.dot(heading))
  @facing = @facing.rotate(direction((angle * 6).clamp(-3.5, 3.5) * seconds)).normalize_or_zero()
}
