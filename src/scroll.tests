// These test the scroll as a whole. What each module paints in it is tested beside that module.
import ./samples { grown, odd_rules, svg }
import ./season { Eggs }
import ./seating { expect_child_on_top }
import ./selling { Sale }
import ./spelling { spell }
import ./viewing { Daub, daubs, extent }

// ## For other modules' tests

// How far down the scroll the ground is.
pub const ground_y = ground

// Only the first scene is painted, which is far quicker than a scroll.
pub fn first_scene(eggs: Eggs, text: Str) -> List<Daub> {
  mulberry = grown(text)
  daubs(scene_panel(mulberry, season.raise(eggs, mulberry), 0).painting.xml())
}

// ## The layout

// The title's paper ends at 450, and the brocade is 42 wide at the ends and 21 along the edges.
pub fn expect_side_by_side(picture: Str) {
  painted = daubs(picture)
  (wide, high) = (viewing.measure(picture, "width"), viewing.measure(picture, "height"))
  (some(width), some(full_height)) = (wide, high) else panic("a scroll has a size")
  expect picture.contains("viewBox='0 0 {width} {full_height}'")

  var used = 450.0
  for class in ["scene 0", "scene 1", "scene 2", "scene 3", "scene 4", "ending"] {
    (top_left, bottom_right) = extent(painted, class)
    expect used < top_left.x < used + 200.0
    expect 21.0 < top_left.y and bottom_right.y < full_height - 21.0
    used = bottom_right.x
  }

  expect used < width - 42.0 < used + 200.0

  // The ending is at most twice as wide as the first scene, even with the silk after it.
  (first_left, first_right) = extent(painted, "scene 0")
  expect width - 42.0 - extent(painted, "ending").0.x <= 2.0 * (first_right.x - first_left.x)
}

test "the scenes and the ending stand side by side from the left, inside the brocade" {
  expect_side_by_side(svg(each(0, 1, 300, 600, 800)))
}

test "the scenes of an odd tree stand side by side, inside the brocade" {
  expect_side_by_side(svg(each(1, 600), each(odd_rules)))
}

test "a large harvest stands beside the scenes, inside the brocade" {
  expect_side_by_side(svg(1800, "F[++L]F[--L]F[+L]-L"))
}

// ## The whole SVG

test "any rule, eggs and sale make a whole scroll, with one ending" (
  steps: List<rule.Step>,
  eggs: Eggs,
  sale: Sale?,
) {
  set_time_limit(120s)
  picture = svg(eggs, "F{spell(steps)}L", sale) catch :too_long | :too_many_leaves { return }
  expect picture.count("<g class='scene'>") == 5 and picture.ends_with("</svg>\n")
  expect picture.contains("class='cocoon'") != picture.contains("class='coat'")
  expect_side_by_side(picture)
  expect_child_on_top(picture)
}

// A viewer shows nothing at all for a name that it can't find.
test "every shape and paint that's referred to is defined, once" {
  picture = svg(each(600, 800))
  (opening, closing) = each(("href='#", "'"), ("url(#", ")"))
  names = Set.of(picture.split_text(opening).map(rest => "{rest.cut_text(closing).0}")[1..])
  expect names.size > 0
  for name in names { expect picture.count(" id='{name}'") == 1 }
}

test "nothing is painted over the story but the marks of age and the mount's open frame" {
  painted = daubs(svg(each(600, 800)))
  start = painted.find_where(daub => daub.is_in("scene 0")) else panic("there's no first scene")
  [stains, brocade, edging] = painted[start..].filter(daub => {
    not daub.is_in("scene") and not daub.is_in("ending")
  }) else panic("something else lies over the story")

  expect stains.fill == "url(#stains)" and edging.fill == "none"
  expect brocade.source.contains("fill-rule='evenodd'")
}
