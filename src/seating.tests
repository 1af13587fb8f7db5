import random
import vectors { vec2 }
import ./samples { odd_rules, standard_tree, svg }
import ./scroll { ground_y }
import ./spelling { drawn_rule }
import ./tree { Leaf }
import ./viewing { Daub, Pixel, daubs, extent, tree_daubs }

// ## On boughs that are made by hand

// A limb whose end is at this level. In the standard tree's last scene, 2 is stout and 4 is a twig.
fn limb_mark(from: Point, to: Point, to_level: F64) -> Mark {
  Mark { shape: :limb(Limb { from, to, from_level: 0.0, to_level, bow: 0.0 }), source: none }
}

test "the seat is at the top of the highest limb if that's stout, whatever hangs above it" {
  view = View.of(standard_tree(), 4)
  wood = [1.0, 5.0, 2.0].map(height => limb_mark(tree.trunk_top, vec2(0.0, height), 1.0))
  leaf = Mark { shape: :leaf(Leaf { at: vec2(0.0, 9.0), heading: 0.0 }), source: none }
  expect find_seat(view, wood + [leaf]) == view.on_silk(vec2(0.0, 5.0))
}

test "under twigs the seat is lower on the same bough, and not on another" {
  view = View.of(standard_tree(), 4)
  wood = [
    limb_mark(tree.trunk_top, vec2(0.0, 1.0), 1.0),
    limb_mark(vec2(0.0, 1.0), vec2(0.0, 2.4), 2.0),
    limb_mark(vec2(0.0, 1.0), vec2(1.0, 3.0), 2.0),
    limb_mark(vec2(0.0, 2.4), vec2(0.0, 4.0), 4.0),
    limb_mark(vec2(0.0, 4.0), vec2(0.0, 5.0), 5.0),
  ]
  expect find_seat(view, wood) == view.on_silk(vec2(0.0, 2.4))
}

test "if the stout joint is too low, the seat is just past halfway, where the bough is thickest" {
  view = View.of(standard_tree(), 4)
  wood = [
    limb_mark(tree.trunk_top, vec2(0.0, 2.0), 2.0),
    limb_mark(tree.trunk_top, vec2(1.0, 3.0), 2.0),
    limb_mark(vec2(0.0, 2.0), vec2(0.0, 5.0), 5.0),
  ]
  (seat, top) = (find_seat(view, wood), view.on_silk(vec2(0.0, 5.0)))
  expect seat.x == 0.0 and 0.5 <= seat.y / top.y < 0.55
}

test "on a limb that droops, the seat is at its base" {
  view = View.of(standard_tree(), 4)
  expect find_seat(view, [limb_mark(tree.trunk_top, vec2(0.1, -0.2), 1.0)])
    == view.on_silk(tree.trunk_top)
}

// ## In the scroll

test "the child is on the highest living bough, and never on a lost one" {
  expect_child_on_top(svg(each(0, 300, 600, 800, 2000, 9000)))
}

test "the child is on the highest living bough of an odd tree" {
  expect_child_on_top(svg(each(0, 600, 20_000), each(odd_rules)))
}

test "the child isn't under the whole crown, where all the stout joints are low" {
  expect_child_on_top(svg(300, each("F[+L]+F[+L]+F-L", "F[+L][-L]L")))
}

test "whatever the rule and the eggs, the child is high on the highest bough" (seed: u32) {
  set_time_limit(120s)
  var rng = random.new(seed)
  text = drawn_rule(edit rng)
  expect_child_on_top(svg(rng.below(1500), text))
}

// ## Reading the seat from the SVG, apart from the code that chose it

// The child sits on the bough that reaches highest, at least halfway up the living wood.
pub fn expect_child_on_top(picture: Str) {
  painted = daubs(picture)
  child = painted.filter(daub => daub.is_in("scene 4") and daub.is_in("child"))
  seat = child[0].origin
  expect child.any(daub => daub.distance_to(seat) < 2.0)
    and extent(child, "child").1.y < ground_y - 5.0

  strokes = tree_daubs(painted, 4, "black", "path")
  halfway = (ground_y + extent(strokes, "black").0.y) / 2.0
  expect seat.y < halfway + 0.02

  // Two boughs may reach the same height, as nearly as the SVG tells.
  wood = strokes.map(stroke => places_on(stroke))
  top = wood.map(stroke => stroke[0].at.y).min() else panic("there's a trunk")
  highest = List.filled_by(wood.size, at => at).filter(at => wood[at][0].at.y < top + 0.05)
  expect highest.any(at => is_best_seat(seat, bough_under(wood, at), halfway))
}

// A point down the middle of a stroke, and the stroke's width there.
data Place { at: Pixel, width: F64, is_joint: Bool }

// A stroke's outline has two corners for each rounded end, and between them a pair for each point
// of its spine. This gives those points, from its end back to its start.
fn places_on(stroke: Daub) -> List<Place> {
  (corners, half) = (stroke.outline, stroke.outline.size / 2)
  List.filled_by(half - 2, back => {
    (near, far) = (corners[half - 1 - back], corners[half + 2 + back])
    Place { at: near.mix(far, 0.5), width: (near - far).length(), is_joint: back == 0 }
  })
}

// The places from the end of one stroke down to the top of the trunk, which is the first stroke.
// Each of the others comes after the one that it stands on.
fn bough_under(wood: [List<Place>], top: Int) -> List<Place> {
  var bough = List<Place>(), at = top
  while at > 0 {
    bough.extend(wood[at])
    base = bough[bough.size - 1].at
    at = wood[..at].find_min_by(stroke => (stroke[0].at - base).length()) else panic("no trunk")
  }

  bough + [wood[0][0]]
}

// The seat is the bough's highest stout joint, or if none is above `halfway`, its stoutest place
// that is. The brush wavers, so a joint from 2.6 to 3 wide may count as stout or not.
fn is_best_seat(seat: Pixel, bough: [Place], halfway: F64) -> Bool {
  here = bough.filter(place => (place.at - seat).length() < 0.05)
  stout = bough.filter(place => place.is_joint and place.width > 3.0)
  high_enough = bough.filter(place => place.at.y < halfway - 1.0)
  is_highest_stout_joint = here.any(place => place.is_joint and place.width > 2.6)
    and stout.all(joint => joint.at.y > seat.y - 0.05)
  is_stoutest_place = not high_enough.any(place => stout.has(place))
    and here.any(place => high_enough.all(other => other.width < place.width + 0.05))

  is_highest_stout_joint or is_stoutest_place
}
