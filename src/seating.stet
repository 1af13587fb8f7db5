// Finds the child's place in the tree.
import ./boughs
import ./fitting { View }
import ./tree { Limb, Mark, Point }

// On thinner wood than this, the child seems to float, so it sits there only to be high enough.
const min_seat_girth = 2.8

// A place to sit on the highest bough among these marks, at least halfway from the ground to the
// top of their wood. It's the highest stout joint, or if that's too low, the stoutest place that
// isn't.
pub fn find_seat(view: View, marks: [Mark]) -> Point {
  limbs = tree.limbs_in(marks)
  bough = highest_bough(limbs)
  var joint = tree.trunk_top
  for limb in bough {
    if limb.to.y > joint.y and view.girth(limb.to_level) >= min_seat_girth { joint = limb.to }
  }

  // On the silk, higher is less.
  var top = view.on_silk(tree.trunk_top).y
  for limb in limbs {
    for dab in boughs.dabs(view, limb) { top = min(top, dab.center.y - dab.radius) }
  }

  if view.on_silk(joint).y <= top / 2.0 { return view.on_silk(joint) }

  high_enough =
    bough.flat_map(limb => boughs.dabs(view, limb)).filter(dab => dab.center.y <= top / 2.0)
  stoutest = high_enough.max_by(dab => dab.radius) else panic("the highest bough reaches halfway")
  stoutest.center
}

// The limbs from the highest joint down to the trunk. Each of `limbs` comes after the one that it
// stands on.
fn highest_bough(limbs: [Limb]) -> List<Limb> {
  var joint = tree.trunk_top
  for limb in limbs {
    if limb.to.y > joint.y { joint = limb.to }
  }

  var bough = List<Limb>()
  for limb in reverse limbs {
    if limb.to != joint { continue }
    bough.push(limb)
    joint = limb.from
  }

  bough
}
