// Turns the leaves so that they can be seen. This is only how they're painted, and their shoots set
// out as the rule says.
import math { tau }
import vectors { vec2 }
import ./boughs
import ./brush { Dab }
import ./fitting { View }
import ./picking
import ./tree { Crown, Leaf, Point, Scene }

const turns_in_a_circle = 15

// The way that each of a scene's leaves points.
pub fn arrange(view: View, crown: Crown, scene: Scene) -> List<F64> {
  var headings = fanned_out(crown.leaves)
  if scene == 0 {
    uncover(edit headings, view, picking.first_to_go(crown.leaves, scene), crown)
  }

  headings
}

// The way that each leaf is painted, so that none hides another on its tip.
fn fanned_out(leaves: [Leaf]) -> List<F64> {
  var headings = leaves.map(leaf => leaf.heading)
  indexes = List.filled_by(leaves.size, index => index)
  for _, on_tip in indexes.group_by(
    index => (leaves[index].at.x.bits(), leaves[index].at.y.bits())
  ) {
    for at, heading in fan(on_tip.map(index => leaves[index].heading)) {
      headings[on_tip[at]] = heading
    }
  }

  headings
}

// The circle around a tip has a place for each turn of the rule's, or for each leaf if that's more.
// A leaf takes the free place that's nearest its own heading.
fn fan(headings: [F64]) -> List<F64> {
  places = max(turns_in_a_circle, headings.size)
  spacing = tau / F64(places)
  var is_taken = List.filled(places, false), fanned = List<F64>()
  for heading in headings {
    own = ((heading - headings[0]) / spacing).round().to_int() else panic("a heading is finite")

    // This tries 0, 1, -1, 2, -2 and so on.
    var aside = 0
    while is_taken[(own + aside).floor_mod(places)] {
      aside = if aside > 0 { -aside } else { 1 - aside }
    }

    is_taken[(own + aside).floor_mod(places)] = true
    fanned.push(headings[0] + spacing * F64(own + aside))
  }

  fanned
}

// The sapling's picking may be a single leaf, and the wash is behind the ink. So the leaf that goes
// first turns clear of the wood, and then the others lean away from it. They do so whether or not
// it's picked, since the eggs mustn't change the tree.
fn uncover(edit headings: List<F64>, view: View, first: Int, crown: Crown) {
  wood = [boughs.rough_trunk(view)] + tree.limbs_in(crown.wood)
  turn_away(
    edit headings,
    view,
    first,
    crown.leaves,
    wood.flat_map(limb => boughs.dabs(view, limb)),
  )

  blade = blade_of(view, crown.leaves[first].at, headings[first])
  for index in 0..crown.leaves.size {
    if index != first { turn_away(edit headings, view, index, crown.leaves, [blade]) }
  }
}

// Moves a leaf to the free place on its tip where it overlaps these least, by as few turns as it
// can.
fn turn_away(edit headings: List<F64>, view: View, index: Int, leaves: [Leaf], avoided: [Dab]) {
  (at, own) = (leaves[index].at, headings[index])
  var taken = List<F64>()
  for other, leaf in leaves {
    if leaf.at == at { taken.push(headings[other]) }
  }

  spacing = tau / F64(turns_in_a_circle)
  var places: List<F64> = [own]
  for turns in 1..=turns_in_a_circle / 2 {
    for heading in [own + spacing * F64(turns), own - spacing * F64(turns)] {
      // Places are a whole turn apart, so a leaf that's much nearer than that has this one.
      if taken.all(other => (other - heading).cos() < (0.6 * spacing).cos()) {
        places.push(heading)
      }
    }
  }

  headings[index] = places.min_by(heading => {
    blade = blade_of(view, at, heading)
    avoided.sum(dab => blade.overlap(dab))
  }) else panic("a leaf can stay where it is")
}

// A dab that holds all of a leaf but its stalk and its point.
fn blade_of(view: View, at: Point, heading: F64) -> Dab {
  (angle, size) = fluttered(view, Leaf { at, heading })
  Dab {
    center: view.on_silk(at) + vec2(angle.sin(), -angle.cos()) * (0.65 * size),
    radius: 0.33 * size,
  }
}

// Leaves flutter, so each is turned and sized a little differently, by where it hangs. Two on one
// tip turn together, so that neither hides the other. This gives the angle and the size.
pub fn fluttered(view: View, leaf: Leaf) -> (F64, F64) {
  flutter = (97.0 * leaf.at.x + 61.0 * leaf.at.y).sin()
  size = view.leaf_size * (1.0 + 0.22 * (7.0 * flutter + 2.5 * leaf.heading).sin())
  (leaf.heading + 0.6 * flutter, size)
}
