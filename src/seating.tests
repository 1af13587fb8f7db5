import vectors { vec2 }
import ./samples { standard_tree }
import ./tree { Leaf }

// A limb whose end is at this level. In the standard tree's last scene, 2 is stout and 4 is a twig.
fn limb_mark(from: Point, to: Point, to_level: F64) -> Mark {
  Mark { shape: :limb(Limb { from, to, from_level: 0.0, to_level, bow: 0.0 }), source: none }
}

test "the seat is at the top of the highest limb if that's stout, whatever hangs above it" {
  view = View.of(standard_tree(), 4)
  wood = [1.0, 5.0, 2.0].map(height => limb_mark(tree.trunk_top, vec2(0.0, height), 1.0))
  leaf = Mark { shape: :leaf(Leaf { at: vec2(0.0, 9.0), heading: 0.0 }), source: none }
  expect find_seat(view, wood + [leaf]) == view.on_silk(vec2(0.0, 5.0))
}

test "under twigs the seat is lower on the same bough, and not on another" {
  view = View.of(standard_tree(), 4)
  wood = [
    limb_mark(tree.trunk_top, vec2(0.0, 1.0), 1.0),
    limb_mark(vec2(0.0, 1.0), vec2(0.0, 2.4), 2.0),
    limb_mark(vec2(0.0, 1.0), vec2(1.0, 3.0), 2.0),
    limb_mark(vec2(0.0, 2.4), vec2(0.0, 4.0), 4.0),
    limb_mark(vec2(0.0, 4.0), vec2(0.0, 5.0), 5.0),
  ]
  expect find_seat(view, wood) == view.on_silk(vec2(0.0, 2.4))
}

test "if the stout joint is too low, the seat is just past halfway, where the bough is thickest" {
  view = View.of(standard_tree(), 4)
  wood = [
    limb_mark(tree.trunk_top, vec2(0.0, 2.0), 2.0),
    limb_mark(tree.trunk_top, vec2(1.0, 3.0), 2.0),
    limb_mark(vec2(0.0, 2.0), vec2(0.0, 5.0), 5.0),
  ]
  (seat, top) = (find_seat(view, wood), view.on_silk(vec2(0.0, 5.0)))
  expect seat.x == 0.0 and 0.5 <= seat.y / top.y < 0.55
}

test "on a limb that droops, the seat is at its base" {
  view = View.of(standard_tree(), 4)
  expect find_seat(view, [limb_mark(tree.trunk_top, vec2(0.1, -0.2), 1.0)])
    == view.on_silk(tree.trunk_top)
}
