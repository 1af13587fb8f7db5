import random
import ./portrait
import ./rule
import ./samples { grown, svg }
import ./scroll { first_scene }
import ./season { Eggs }
import ./spelling { drawn_rule, has_leaf_on_wood, spell }
import ./viewing { brushwork, daubs, scenes, tree_daubs }

// ## Leaves that share a tip

fn on_one_tip(degrees: [F64]) -> List<Leaf> {
  degrees.map(each => Leaf { at: tree.trunk_top, heading: each.to_radians() })
}

test "a leaf keeps its heading if it can, and otherwise steps aside by a turn" {
  fanned = Foliage.fanned_out(on_one_tip([10.0, 10.0, 10.0, 82.0, 58.0, 58.0]))
  expect fanned.stalks.map(stalk => stalk.heading.to_degrees().round())
    == [10.0, 34.0, -14.0, 82.0, 58.0, 106.0]
}

test "a ring offers each of its free places once, nearest first" {
  var ring = Ring.new(0.0, 1)
  for place in [0, 1, 13] { ring.set_taken(place, true) }
  expect ring.steps_to_free_places(0) == [-1, 2, 3, -3, 4, -4, 5, -5, 6, -6, 7, -7]
}

test "three leaves in a row are painted as three, and the picked one isn't under a living one" {
  sapling = scenes(svg(600, "FLLL"))[0]
  expect sapling.contains("1 leaf picked, 8 left")

  [black_leaves, pale_leaves] = ["black", "pale"].map(class => {
    Set.of(brushwork(sapling, class).filter(tag => tag.starts_with("use")))
  }) else panic("there are two inks")

  expect (black_leaves.size, pale_leaves.size) == (8, 1) and not black_leaves.has_any(pale_leaves)
}

// Leaves on one tip point at least a turn apart, or share the circle evenly if they're too many for
// that. A scroll with no eggs paints them all, in the tree's order, and others have the same
// strokes.
fn expect_no_leaf_to_hide_another(text: Str) {
  crowns = grown(text).crowns
  painted = daubs(svg(0, text))
  for scene, crown in crowns {
    var tips = Map<(u64, u64), List<F64>>()
    for index, daub in tree_daubs(painted, scene, "black", "use") {
      (at, way) = (crown.leaves[index].at, daub.outline[1] - daub.outline[0])
      tips.get_or_insert((at.x.bits(), at.y.bits()), []).push(way.y.atan2(way.x).to_degrees())
    }

    for _, angles in tips {
      var around = angles.sorted_by(angle => angle)
      around.push(around[0] + 360.0)

      // The SVG gives angles to a hundredth of a degree.
      least = min(24.0, 360.0 / F64(angles.size)) - 0.02
      for at in 1..around.size { expect around[at] - around[at - 1] > least }
    }
  }
}

test "whatever the rule, no leaf hides another on its tip" (
  before: List<rule.Step>,
  after: List<rule.Step>,
) {
  set_time_limit(120s)
  expect_no_leaf_to_hide_another("{spell(before)}F{spell(after)}") catch :too_long | :no_leaves
      | :too_many_leaves {
    return
  }
}

test "no leaf hides another where they come full circle, meet from two shoots, or share one tip" {
  set_time_limit(120s)
  expect_no_leaf_to_hide_another(
    each(rule.standard, "FL{"+".repeat(15)}L", "[+L]F[+L][-L]", "LLLLF", "LLL+++++++FL")
  )
}

// ## The first scene's picking

fn expect_picking_to_show(eggs: Eggs, text: Str) {
  (painted, blade) = (first_scene(eggs, text), viewing.blade_in(portrait.leaf_shape.xml()))
  black_leaves = tree_daubs(painted, 0, "black", "use")
  picked = tree_daubs(painted, 0, "picked", "use")
  clearest = picked.map(leaf => leaf.share_clear_of(black_leaves, blade)).max()
  expect (clearest else panic("nothing was picked")) >= 0.5
}

test "black leaves don't hide the first scene's picking" {
  expect_picking_to_show(300, each(rule.standard, "FF[+L][-L]L", "F[+L][-L]L"))
}

test "the first picking shows where leaves crowd one tip, or all stand within a leaf's length" {
  crowd = each("FLLLL", "LLLFL", "LLL+++++++FL", "L+F+L+FL+F+L")
  expect_picking_to_show(1, "{crowd}[{"F".repeat(each(0, 8, 40))}]")
}

test "the first scene's picked leaf turns clear of the boughs and the trunk" {
  text = each("[[[F[+F-FF[F]]F]FL[LF]]]", "++++[++L]+++F++++++FL+++++++F+FF+++++++++[+]")
  (painted, blade) = (first_scene(1, text), viewing.blade_in(portrait.leaf_shape.xml()))
  at = painted.find_where(daub => daub.is_in("picked")) else panic("nothing was picked")
  expect painted[at].share_clear_of(painted[at + 1..], blade) >= 0.5
}

test "whatever the rule, if a leaf stands on its wood, the first scene's picking can be seen" (
  seed: u32,
) {
  set_time_limit(120s)
  var rng = random.new(seed)
  for _ in 0..4 {
    text = drawn_rule(edit rng)
    if not has_leaf_on_wood(rule.parse(text).steps) { continue }

    // One leaf is picked for the first of these, and up to all of them for the second.
    for eggs in [1, 1 + rng.below(16_000)] { expect_picking_to_show(eggs, text) }
  }
}
