// Edges that rest against each other freeze together, until something pulls them apart.
import shading { Vec2, mix, smoothstep }
import ./contacts { Contact, Pair, soft_edge }
import ./floe { Floes }
import ./pack { Pack }
import ./sea

// Edges that slide faster than this, in m/s, don't freeze.
const calm_slip: F32 = 0.45
const freezes_per_second: F32 = 2.5
const half_width: F32 = 0.35
const stiffness: F32 = 1400
const damping: F32 = 0.3

// A tie between a spot on the floe and one on the other. A shore's spots are places on the map.
// `slack` is taken in as the seam hardens.
data Stitch { spot: Vec2, other_spot: Vec2, slack: Vec2 }

// Two stitches side by side resist bending too. The seam snaps when `strain` reaches 1.
pub type Seam { stitches: [Stitch; 2], pub readonly strain: F32 = 0, pub readonly age: F32 = 0 }

pub fn step(edit pack: Pack, seconds: F32) {
  claim if old pack.matches_ledger() { pack.matches_ledger() }

  for contact in pack.contacts {
    invariant if old pack.matches_ledger() { pack.matches_ledger() }

    if pack.seams.has(contact.pair) or not pack.dice.chance(seconds * freezes_per_second) {
      continue
    }

    is_calm = contact.pair.slip(pack.floes, contact.overlap.at).length() < calm_slip
    if is_calm and pack.ice.join() { pack.seams[contact.pair] = Seam(contact, pack.floes) }
  }

  for pair, edit seam in pack.seams { seam.hold(pair, edit pack.floes, seconds) }

  // A seam also goes when its edges have been drawn or worn apart.
  touching = Set.of(pack.contacts.map(contact => contact.pair))
  pack.snap_seams((pair, seam) => seam.strain >= 1 or not touching.has(pair))
}

// The stitches are set to draw the edges as far together as they'll sink, so they go on touching.
fn Seam.new(contact: Contact, floes: Floes) -> Seam {
  across = contact.overlap.normal.perpendicular() * half_width
  Seam { stitches: [Stitch(contact, across, floes), Stitch(contact, across * -1, floes)] }
}

fn Stitch.new(contact: Contact, aside: Vec2, floes: Floes) -> Stitch {
  here = contact.overlap.at + aside
  slack = contact.overlap.normal * max(soft_edge - contact.overlap.depth, 0)
  there = here + slack
  Stitch {
    slack,
    spot: floes[contact.pair.floe].spot_at(here),
    other_spot: if contact.pair.other is :floe(id) { floes[id].spot_at(there) } else { there },
  }
}

// Where the seam's two ends are on the map.
pub fn Seam.ends(self, pair: Pair, floes: Floes) -> (Vec2, Vec2) {
  (floes[pair.floe].place_of(@stitches[0].spot), floes[pair.floe].place_of(@stitches[1].spot))
}

// Strain builds up over a moment, so a single knock doesn't snap a seam.
fn Seam.hold(edit self, pair: Pair, edit floes: Floes, seconds: F32) {
  var force: F32 = 0
  for edit stitch in @stitches {
    stitch.slack *= 1 - seconds * 3
    force = max(force, stitch.pull(pair, edit floes, seconds))
  }

  @strain = mix(@strain, force / strength(pair, floes), seconds * 3)
  @age += seconds
}

// Draws the stitch's ends together, and returns the force that it took.
fn Stitch.pull(self, pair: Pair, edit floes: Floes, seconds: F32) -> F32 {
  here = floes[pair.floe].place_of(@spot)
  there = if pair.other is :floe(id) { floes[id].place_of(@other_spot) } else { @other_spot }
  change =
    (sea.offset(here, there) - @slack) * (stiffness * seconds) - pair.slip(floes, here) * damping
  heading = change.normalize() else return 0
  impulse = change * pair.mass(floes, here, heading)
  pair.push(edit floes, here, impulse)
  impulse.length() / seconds
}

// A seam is as strong as its thinner side, and thin ice has hardly any strength.
fn strength(pair: Pair, floes: Floes) -> F32 {
  4 + 430 * smoothstep(12, 33, pair.thickness(floes)).powi(2)
}
