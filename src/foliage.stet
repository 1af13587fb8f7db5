// Turns the leaves so that they can be seen. This is only how they're painted, and their shoots set
// out as the rule says.
import math { tau }
import vectors { vec2 }
import ./boughs
import ./brush { Dab }
import ./fitting { View }
import ./picking
import ./tree { Crown, Leaf, Mark, Point, Scene }

// A circle holds nearly a whole number of the rule's turns, which is 15.
const turns_in_a_circle = (tau / tree.turn).round().to_int() else panic("a turn isn't 0")

// The way that each of a scene's leaves points.
pub fn arrange(view: View, crown: Crown, scene: Scene) -> List<F64> {
  var foliage = Foliage.fanned_out(crown.leaves)
  if scene == 0 {
    foliage.uncover(view, picking.first_to_go(crown.leaves, scene), crown.wood)
  }

  foliage.stalks.map(stalk => stalk.heading)
}

// Each leaf has a stalk, in the crown's order, and each tip that bears leaves has a ring.
data Foliage { stalks: List<Stalk>, rings: Map<Tip, Ring> }

// A leaf, and the place that it holds on its tip's ring.
data Stalk { at: Point, heading: F64, place: Int }

type Tip = (u64, u64)

fn tip_at(point: Point) -> Tip { (point.x.bits(), point.y.bits()) }

// Each leaf in turn takes the free place that's nearest its own heading, so that none hides another
// on its tip.
fn Foliage.fanned_out(leaves: [Leaf]) -> Foliage {
  var crowds = Map<Tip, Int>()
  for leaf in leaves { crowds.increment(tip_at(leaf.at)) }

  var stalks = List<Stalk>(), rings = Map<Tip, Ring>()
  for leaf in leaves {
    tip = tip_at(leaf.at)
    edit ring = rings.get_or_insert_by(tip, () => Ring.new(leaf.heading, crowds[tip]))
    place = ring.nearest_free_place(leaf.heading)
    ring.set_taken(place, true)
    stalks.push(Stalk { at: leaf.at, heading: ring.start + ring.angle(place), place })
  }

  Foliage { stalks, rings }
}

// The sapling's picking may be a single leaf, and the wash is behind the ink. So the leaf that goes
// first turns clear of the wood, and then the others lean away from it. They do so whether or not
// it's picked, since the eggs mustn't change the tree.
fn Foliage.uncover(edit self, view: View, first: Int, wood: [Mark]) {
  limbs = [boughs.rough_trunk(view)] + tree.limbs_in(wood)
  @turn_away(view, first, limbs.flat_map(limb => boughs.dabs(view, limb)))

  blade = blade_of(view, @stalks[first].at, @stalks[first].heading)
  for index in 0..@stalks.size {
    if index != first { @turn_away(view, index, [blade]) }
  }
}

// Moves a leaf to the free place on its tip where it overlaps these least, by as few steps as it
// can.
fn Foliage.turn_away(edit self, view: View, index: Int, avoided: [Dab]) {
  edit stalk = @stalks[index]
  edit ring = @rings[tip_at(stalk.at)]
  ring.set_taken(stalk.place, false)
  steps = ring.steps_to_free_places(stalk.place).min_by(aside => {
    blade = blade_of(view, stalk.at, stalk.heading + ring.angle(aside))
    avoided.sum(dab => blade.overlap(dab))
  }) else panic("a leaf can stay where it is")

  stalk.heading += ring.angle(steps)
  stalk.place += steps
  ring.set_taken(stalk.place, true)
}

// The circle around a tip, cut into equal places that each hold one leaf. They're numbered
// clockwise from the heading `start`, and a number may go around more than once, either way.
data Ring { start: F64, is_taken: List<Bool> }

// It has a place for each turn of the rule's, or for each leaf if that's more.
fn Ring.new(start: F64, leaves: Int) -> Ring {
  Ring { start, is_taken: List.filled(max(turns_in_a_circle, leaves), false) }
}

// The angle across this many places.
fn Ring.angle(self, steps: Int) -> F64 { tau / F64(@is_taken.size) * F64(steps) }

fn Ring.is_free(self, place: Int) -> Bool { not @is_taken[place.floor_mod(@is_taken.size)] }

fn Ring.set_taken(edit self, place: Int, is_taken: Bool) {
  @is_taken[place.floor_mod(@is_taken.size)] = is_taken
}

fn Ring.nearest_free_place(self, heading: F64) -> Int {
  own = ((heading - @start) / @angle(1)).round().to_int() else panic("a heading is finite")
  var aside = 0
  while not @is_free(own + aside) { aside = next_nearest(aside) }
  own + aside
}

// How far each free place is from this one, nearest first.
fn Ring.steps_to_free_places(self, place: Int) -> List<Int> {
  var steps = List<Int>(), aside = 0
  for _ in 0..@is_taken.size {
    if @is_free(place + aside) { steps.push(aside) }
    aside = next_nearest(aside)
  }

  steps
}

// This counts 0, 1, -1, 2, -2 and so on.
fn next_nearest(aside: Int) -> Int {
  if aside > 0 { -aside } else { 1 - aside }
}

// A dab that holds all of a leaf but its stalk and its point.
fn blade_of(view: View, at: Point, heading: F64) -> Dab {
  (angle, size) = fluttered(view, Leaf { at, heading })
  Dab {
    center: view.on_silk(at) + vec2(angle.sin(), -angle.cos()) * (0.65 * size),
    radius: 0.33 * size,
  }
}

// Leaves flutter, so each is turned and sized a little differently, by where it hangs. Two on one
// tip turn together, so that neither hides the other. This gives the angle and the size.
pub fn fluttered(view: View, leaf: Leaf) -> (F64, F64) {
  flutter = (97.0 * leaf.at.x + 61.0 * leaf.at.y).sin()
  size = view.leaf_size * (1.0 + 0.22 * (7.0 * flutter + 2.5 * leaf.heading).sin())
  (leaf.heading + 0.6 * flutter, size)
}
