// What the bridge still lacks. Of all the chains of firm places from shore to shore, this finds the
// one whose gaps add up to the least.
import shading { Vec2, saturate }
import ../rules/route { Survey }
import ../rules/ways { Place }
import ./lookout
import ./pack { Pack }
import ./sea

// The marks keep to their chain until another is this many meters better.
const leeway: F32 = 0.5

// A stretch of water, from its brink on the way from the west shore to the one on the way east.
pub data Gap { west: Vec2, east: Vec2 }

pub fn Gap.width(self) -> F32 { (@east - @west).length() }

// `places` run from the west shore to the east. There's a gap wherever the survey doesn't link one
// to the next, even if it has no width.
pub data Chain { places: List<Place> = [], gaps: List<Gap> = [] }

fn Chain.new(take places: List<Place>, pack: Pack, survey: Survey) -> Chain {
  var gaps = List<Gap>()
  for k in 1..places.size {
    if gap_between(places[k - 1], places[k], pack, survey) is some(gap) { gaps.push(gap) }
  }

  Chain { places, gaps }
}

fn Chain.meters(self) -> F32 {
  var total: F32 = 0
  for gap in @gaps { total += gap.width() }
  total
}

// `meters` is the best chain's open water. While there's a route, nothing is lacking or marked.
pub data Shortfall { meters: F32 = 0, marked: Chain = Chain {} }

// `marked` is the chain that was marked a moment ago, if there was one.
pub fn Shortfall.new(pack: Pack, survey: Survey, need: Size, marked: [Place] = []) -> Shortfall {
  if survey.route is not none { return Shortfall {} }
  firm = firm_places(pack, need)
  best = Chain(search(firm, pack, survey), pack, survey)
  meters = best.meters()
  if marked.is_empty() or marked == best.places or not marked.all(place => firm.has(place)) {
    return Shortfall { meters, marked: best }
  }

  kept = Chain(marked, pack, survey)
  Shortfall { meters, marked: if kept.meters() <= meters + leeway { kept } else { best } }
}

// The west shore comes first, and the east shore second. A frost can make a rider thick, but it's
// breaking up, and a survey never links it.
fn firm_places(pack: Pack, need: Size) -> List<Place> {
  var places: List<Place> = [:shore(:west), :shore(:east)]
  for id, floe in pack.floes {
    if floe.ride is not none { continue }
    if lookout.is_within_limits(floe) and pack.ice.slab(id).carries(need) { places.push(:floe(id)) }
  }

  places
}

// A way from the west shore, whose last hop is between the places at these two indexes. Until that
// hop `is_measured`, its water is taken to be `at_least`.
data Lead { from: Int, to: Int, meters: F32, gaps: Int, at_least: F32 = 0, is_measured: Bool }

// Of two ways with as much water, the one with fewer gaps is better.
fn is_better(one: Lead, other: Lead) -> Bool {
  (own, others) = (one.meters + one.at_least, other.meters + other.at_least)
  own < others or (own == others and one.gaps < other.gaps)
}

// This is Dijkstra's search. Outlines are slow to measure, so a hop is first judged by the boxes
// around its two places, and most get no further.
fn search(places: [Place], pack: Pack, survey: Survey) -> List<Place> {
  bounds = places.map(place => Bounds(rim(place, pack)))
  var leads = Heap<Lead>(), came_from = List.filled<Int?>(places.size, none)
  leads.push(Lead { from: 0, to: 0, meters: 0, gaps: 0, is_measured: true }, is_better)
  while came_from[1] is none {
    var lead = leads.pop(is_better) else panic("nothing leads to the east shore")
    if came_from[lead.to] is not none { continue }
    if not lead.is_measured {
      if gap_between(places[lead.from], places[lead.to], pack, survey) is some(gap) {
        (lead.meters, lead.gaps) = (lead.meters + gap.width(), lead.gaps + 1)
      }

      leads.push(Lead { ..lead, at_least: 0, is_measured: true }, is_better)
      continue
    }

    came_from[lead.to] = lead.from
    for next in 0..places.size {
      if came_from[next] is not none { continue }
      at_least = bounds[lead.to].distance_to(bounds[next])
      leads.push(Lead { ..lead, from: lead.to, to: next, at_least, is_measured: false }, is_better)
    }
  }

  var chain: List<Place> = [places[1]], at = 1
  while at != 0 {
    at = came_from[at] else panic("a way starts from nowhere")
    chain.push(places[at])
  }

  chain.reversed()
}

data Bounds { low: Vec2, high: Vec2 }

fn Bounds.new(points: [Vec2]) -> Bounds {
  var low = points[0], high = points[0]
  for point in points { (low, high) = (low.min(point), high.max(point)) }
  Bounds { low, high }
}

fn Bounds.distance_to(self, other: Bounds) -> F32 {
  (@low - other.high).max(other.low - @high).max(Vec2.zero()).length()
}

// A line down a coast, or all the way round a floe.
fn rim(place: Place, pack: Pack) -> List<Vec2> {
  match place {
    :shore(side) => sea.coastline(side)
    :floe(id) => pack.floes[id].outline.corners + [pack.floes[id].outline.corners[0]]
  }
}

// The narrowest water between two places. It's none if the bear can step from one to the other.
fn gap_between(from: Place, to: Place, pack: Pack, survey: Survey) -> Gap? {
  if survey.links.any(step => step.from == from and step.to == to) { return none }
  (western, eastern) = (rim(from, pack), rim(to, pack))
  var narrowest = Gap { west: western[0], east: eastern[0] }
  for j in 1..western.size {
    one = Edge { from: western[j - 1], to: western[j] }
    for k in 1..eastern.size {
      other = Edge { from: eastern[k - 1], to: eastern[k] }
      if one.crossing(other) is some(at) { return Gap { west: at, east: at } }
      narrow(edit narrowest, one.from, other.nearest_to(one.from))
      narrow(edit narrowest, one.nearest_to(other.from), other.from)
    }
  }

  narrowest
}

fn narrow(edit gap: Gap, west: Vec2, east: Vec2) {
  if (east - west).length_squared() < (gap.east - gap.west).length_squared() {
    gap = Gap { west, east }
  }
}

// A straight piece of a rim.
data Edge { from: Vec2, to: Vec2 }

fn Edge.nearest_to(self, at: Vec2) -> Vec2 {
  @from.mix(@to, saturate((at - @from).dot(@to - @from) / (@to - @from).length_squared()))
}

// Which side of the edge a point is on, and how far, in units that depend on the edge's length.
fn Edge.side_of(self, at: Vec2) -> F32 { (@to - @from).cross(at - @from) }

fn Edge.crossing(self, other: Edge) -> Vec2? {
  (start, end) = (other.side_of(@from), other.side_of(@to))
  if start * end >= 0 or @side_of(other.from) * @side_of(other.to) >= 0 { return none }
  @from.mix(@to, start / (start - end))
}
