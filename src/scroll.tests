import ./samples { grown, odd_rules, svg }
import ./season { Eggs }
import ./seating { expect_child_on_top }
import ./selling { Sale }
import ./spelling { spell }
import ./viewing { Daub, daubs, extent, scenes, words_in }

// How far down the scroll the ground is.
pub const ground_y = ground

// Only the first scene is painted, which is far quicker than a scroll.
pub fn first_scene(eggs: Eggs, text: Str) -> List<Daub> {
  mulberry = grown(text)
  daubs(scene_panel(mulberry, season.raise(eggs, mulberry), 0).painting.xml())
}

test "the title gives the eggs and the rule, and each scene has its own caption" {
  picture = svg(1200, "F [+L] L")
  expect picture.contains("A household hatches 1,200 eggs.") and picture.contains("L → F[+L]L")
  expect scenes(picture)[0].contains("2 leaves picked, 14 left")
  expect scenes(picture)[1].contains("6 leaves picked, 22 left, 4 never grew")
}

test "the scroll ends in every cocoon that was spun, or else in three coats" {
  (eggs, cocoons, coats) = each((1, 1, 0), (240, 240, 0), (600, 331, 0), (601, 0, 3), (0, 0, 3))
  picture = svg(eggs)
  expect (picture.count("class='cocoon'"), picture.count("class='coat'")) == (cocoons, coats)
}

test "any rule, eggs and sale make a whole scroll, with one ending" (
  steps: List<rule.Step>,
  eggs: Eggs,
  sale: Sale?,
) {
  set_time_limit(120s)
  picture = svg(eggs, "F{spell(steps)}L", sale) catch :too_long | :too_many_leaves { return }
  expect picture.count("<g class='scene'>") == 5 and picture.ends_with("</svg>\n")
  expect picture.contains("class='cocoon'") != picture.contains("class='coat'")
  expect_side_by_side(picture)
  expect_child_on_top(picture)
}

// The title's paper ends at 450, and the brocade is 42 wide at the ends and 21 along the edges.
pub fn expect_side_by_side(picture: Str) {
  painted = daubs(picture)
  (wide, high) = (viewing.measure(picture, "width"), viewing.measure(picture, "height"))
  (some(width), some(full_height)) = (wide, high) else panic("a scroll has a size")
  expect picture.contains("viewBox='0 0 {width} {full_height}'")

  var used = 450.0
  for class in ["scene 0", "scene 1", "scene 2", "scene 3", "scene 4", "ending"] {
    (top_left, bottom_right) = extent(painted, class)
    expect used < top_left.x < used + 200.0
    expect 21.0 < top_left.y and bottom_right.y < full_height - 21.0
    used = bottom_right.x
  }

  expect used < width - 42.0 < used + 200.0

  // The ending is at most twice as wide as the first scene, even with the silk after it.
  (first_left, first_right) = extent(painted, "scene 0")
  expect width - 42.0 - extent(painted, "ending").0.x <= 2.0 * (first_right.x - first_left.x)
}

test "the scenes and the ending stand side by side from the left, inside the brocade" {
  expect_side_by_side(svg(each(0, 1, 300, 600, 800)))
}

test "the scenes of an odd tree stand side by side, inside the brocade" {
  expect_side_by_side(svg(each(1, 600), each(odd_rules)))
}

test "a large harvest stands beside the scenes, inside the brocade" {
  expect_side_by_side(svg(1800, "F[++L]F[--L]F[+L]-L"))
}

// A viewer shows nothing at all for a name that it can't find.
test "every shape and paint that's referred to is defined, once" {
  picture = svg(each(600, 800))
  (opening, closing) = each(("href='#", "'"), ("url(#", ")"))
  names = Set.of(picture.split_text(opening).map(rest => "{rest.cut_text(closing).0}")[1..])
  expect names.size > 0
  for name in names { expect picture.count(" id='{name}'") == 1 }
}

test "nothing is painted over the story but the marks of age and the mount's open frame" {
  painted = daubs(svg(each(600, 800)))
  start = painted.find_where(daub => daub.is_in("scene 0")) else panic("there's no first scene")
  [stains, brocade, edging] = painted[start..].filter(daub => {
    not daub.is_in("scene") and not daub.is_in("ending")
  }) else panic("something else lies over the story")

  expect stains.fill == "url(#stains)" and edging.fill == "none"
  expect brocade.source.contains("fill-rule='evenodd'")
}

test "no cocoon hides another" {
  eggs = each(1, 120, 121, 300)
  cocoons = daubs(svg(eggs)).filter(daub => daub.is_in("cocoon")).map(daub => daub.origin)
  expect cocoons.size == eggs and viewing.are_apart(cocoons, 9.4, 9.4)
}

test "a large harvest is all painted, with no cocoon on another or on the caption" {
  eggs = each(720, 721, 1001, 1800, 1920)
  picture = svg(eggs, "FLLLL")
  cocoons = daubs(picture).filter(daub => daub.is_in("cocoon")).map(daub => daub.origin)
  expect cocoons.size == eggs and viewing.are_apart(cocoons, 9.4, 9.4)
  expect_side_by_side(picture)

  // The caption ends above y = 240, and less than 250 to the right of the first cocoon.
  expect cocoons.all(at => at.y > 260.0 or at.x > cocoons[0].x + 250.0)
}

fn has_character(stretch: Str, character: Character) -> Bool {
  stretch.contains(calligraphy.write(character, vec2(-2.0, 0.0), 48.0).xml())
}

test "each scene has its own numeral, title and tally" {
  (scene, numeral, title, tally) = each(
    (0, Character.one, "The hatching", "1 leaf picked, 8 left"),
    (1, Character.two, "After the first sleep", "3 leaves picked, 21 left, 3 never grew"),
    (2, Character.three, "After the second sleep", "15 leaves picked, 48 left, 18 never grew"),
    (3, Character.four, "After the third sleep", "75 leaves picked, 69 left, 99 never grew"),
    (4, Character.five, "After the great sleep", "207 leaves picked, 0 left, 522 never grew"),
  )
  picture = svg(600)
  words = words_in(daubs(picture), "scene {scene}")
  expect words.size == 4 and words[0] == title and words[2] == tally
  expect has_character(scenes(picture)[scene], numeral)
}

test "the ending's words and its character go with its picture" {
  (eggs, character, title, tally) = each(
    (600, Character.silk, "The spinning", "331 cocoons from 600 eggs"),
    (601, Character.coat, "The road to the pawnshop", "268 cocoons from 601 eggs"),
  )
  picture = svg(eggs)
  words = words_in(daubs(picture), "ending")
  expect words.size == 4 and words[0] == title and words[2] == tally
  expect has_character(picture, character)
}

test "a deposit isn't painted among the cocoons, and changes nothing before the ending" {
  picture = svg(800, deposit: each(304, 400))
  expect (picture.count("class='cocoon'"), picture.count("class='coat'")) == (96, 0)
  expect scenes(picture.cut_text("<g class='ending'>").0)
    == scenes(svg(800).cut_text("<g class='ending'>").0)
  expect_side_by_side(picture)
}

test "the deposit's line is clear of the seal and the picture" {
  (eggs, text, deposit) = each(
    (800, rule.standard, 303),
    (800, rule.standard, 304),
    (1920, "FLLLL", 960),
    (Int.max_value(), rule.standard, 1 << 62),
  )
  ending = daubs(svg(eggs, text, deposit: deposit)).filter(daub => daub.is_in("ending"))
  words = words_in(ending, "ending")
  expect words.size == 5 and words[4] == "{deposit.with_commas()} paid as a deposit"

  // A letter is under 9 wide. It rises less than 15, and its tail drops less than 5.
  line = ending.last_where(daub => daub.tag == "text") else panic("there's a caption")
  (start, width) = (line.outline[0], 9.0 * F64(words[4].size))
  for point in ending.filter(daub => daub.tag != "text").flat_map(daub => daub.outline) {
    expect point.x > start.x + width or point.y < start.y - 15.0 or point.y > start.y + 5.0
  }
}
