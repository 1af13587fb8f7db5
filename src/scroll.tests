import random
import ./samples { grown, odd_rules, svg }
import ./season { Eggs }
import ./selling { Sale }
import ./spelling { drawn_rule, has_leaf_on_wood, spell }
import ./viewing { Daub, Pixel, brushwork, darkness, daubs, extent, scenes, tree_daubs, words_in }

test "in the SVG, black and pale are stroke for stroke the tree of a scroll with no eggs" {
  text = each(rule.standard, "FLF[+F[-L]F]", "FF[+L][-L]L")
  (picked, unpicked) = (svg(each(1, 600, 5000), text), svg(0, text))
  expect picked.count("<g class='scene'>") == 5
  for at, scene in scenes(picked) {
    whole = scenes(unpicked)[at]
    expect brushwork(whole, "pale").is_empty() and not brushwork(scene, "pale").is_empty()
    expect (brushwork(scene, "black") + brushwork(scene, "pale")).sorted()
      == brushwork(whole, "black").sorted()

    // What's painted first is behind.
    expect scene.cut_text("<g class='black'").0.contains("<g class='pale'")
  }
}

test "the SVG has the living leaves in black" {
  leaves =
    scenes(svg(600)).map(scene => brushwork(scene, "black").count(tag => tag.starts_with("use")))
  expect leaves == [8, 21, 48, 69, 0]
}

test "the title gives the eggs and the rule, and each scene has its own caption" {
  picture = svg(1200, "F [+L] L")
  expect picture.contains("A household hatches 1,200 eggs.") and picture.contains("L → F[+L]L")
  expect scenes(picture)[0].contains("2 leaves picked, 14 left")
  expect scenes(picture)[1].contains("6 leaves picked, 22 left, 4 never grew")
}

test "the child holds the last leaf just if the tree is stripped in the last scene" {
  (eggs, count) = each((300, 0), (600, 1), (2000, 0))
  (last, _) = scenes(svg(eggs))[4].cut_text("<g class='ending'>")
  expect last.count("class='child'") == 1 and last.count("class='last-leaf'") == count
}

test "the scroll ends in every cocoon that was spun, or else in three coats" {
  (eggs, cocoons, coats) = each((1, 1, 0), (240, 240, 0), (600, 331, 0), (601, 0, 3), (0, 0, 3))
  picture = svg(eggs)
  expect (picture.count("class='cocoon'"), picture.count("class='coat'")) == (cocoons, coats)
}

test "no green leaf is in a basket or a tray, in a scene where none was picked" {
  (eggs, first_unpicked) = each((0, 0), (1000, 4), (5000, 2))
  for scene in scenes(svg(eggs))[first_unpicked..] { expect not scene.contains(brush.leaf_green) }
}

test "any rule, eggs and sale make a whole scroll, with one ending" (
  steps: List<rule.Step>,
  eggs: Eggs,
  sale: Sale?,
) {
  set_time_limit(120s)
  picture = svg(eggs, "F{spell(steps)}L", sale) catch :too_long | :too_many_leaves { return }
  expect picture.count("<g class='scene'>") == 5 and picture.ends_with("</svg>\n")
  expect picture.contains("class='cocoon'") != picture.contains("class='coat'")
  expect_side_by_side(picture)
  expect_child_on_top(picture)
}

// How much one stroke darkens the silk, where 1 is from white to black.
fn strength(daub: Daub) -> F64 { piled_strength(daub) * daub.fill_opacity }

// The most that such strokes can darken it, however many lie on one another.
fn piled_strength(daub: Daub) -> F64 { (darkness(daub.fill) - darkness(silk)) * daub.group_opacity }

test "the wash can be seen, but even where it piles up it's far paler than the ink" {
  painted = daubs(svg(each(600, 5000)))
  expect painted[0].fill == silk

  for tag in ["path", "use"] {
    expect painted.any(daub => daub.tag == tag and daub.is_in("pale"))
  }

  for daub in painted {
    if daub.is_in("black") { expect strength(daub) > 0.55 }
    if daub.is_in("pale") {
      expect strength(daub) > 0.04 and piled_strength(daub) < 0.2
      expect daub.stroke == "none" or (daub.stroke == daub.fill and daub.stroke_width < 2.0)
    }
  }
}

test "just the leaves picked in a scene are outlined there, and in a color of their own" {
  (scene, picked, lost) = each((0, 1, 0), (1, 3, 3), (4, 207, 522))
  leaves = tree_daubs(daubs(svg(600)), scene, "pale", "use")
  expect leaves.size == lost + picked
  expect leaves[..lost].all(leaf => leaf.stroke == "none" and leaf.fill != cinnabar)
  for leaf in leaves[lost..] {
    expect leaf.stroke == cinnabar and piled_strength(leaf) > 0.15
    expect 0.7 < leaf.stroke_width * (leaf.outline[1] - leaf.outline[0]).length() / 1.15 < 2.0
  }
}

// The title's paper ends at 450, and the brocade is 42 wide at the ends and 21 along the edges.
fn expect_side_by_side(picture: Str) {
  painted = daubs(picture)
  (wide, high) = (viewing.measure(picture, "width"), viewing.measure(picture, "height"))
  (some(width), some(full_height)) = (wide, high) else panic("a scroll has a size")
  expect picture.contains("viewBox='0 0 {width} {full_height}'")

  var used = 450.0
  for class in ["scene 0", "scene 1", "scene 2", "scene 3", "scene 4", "ending"] {
    (top_left, bottom_right) = extent(painted, class)
    expect used < top_left.x < used + 200.0
    expect 21.0 < top_left.y and bottom_right.y < full_height - 21.0
    used = bottom_right.x
  }

  expect used < width - 42.0 < used + 200.0

  // The ending is at most twice as wide as the first scene, even with the silk after it.
  (first_left, first_right) = extent(painted, "scene 0")
  expect width - 42.0 - extent(painted, "ending").0.x <= 2.0 * (first_right.x - first_left.x)
}

test "the scenes and the ending stand side by side from the left, inside the brocade" {
  expect_side_by_side(svg(each(0, 1, 300, 600, 800)))
}

test "the scenes of an odd tree stand side by side, inside the brocade" {
  expect_side_by_side(svg(each(1, 600), each(odd_rules)))
}

test "a large harvest stands beside the scenes, inside the brocade" {
  expect_side_by_side(svg(1800, "F[++L]F[--L]F[+L]-L"))
}

// A point down the middle of a stroke, and the stroke's width there.
data Place { at: Pixel, width: F64, is_joint: Bool }

// A stroke's outline has two corners for each rounded end, and between them a pair for each point
// of its spine. This gives those points, from its end back to its start.
fn places_on(stroke: Daub) -> List<Place> {
  (corners, half) = (stroke.outline, stroke.outline.size / 2)
  List.filled_by(half - 2, back => {
    (near, far) = (corners[half - 1 - back], corners[half + 2 + back])
    Place { at: near.mix(far, 0.5), width: (near - far).length(), is_joint: back == 0 }
  })
}

// The places from the end of one stroke down to the top of the trunk, which is the first stroke.
// Each of the others comes after the one that it stands on.
fn bough_under(wood: [List<Place>], top: Int) -> List<Place> {
  var bough = List<Place>(), at = top
  while at > 0 {
    bough.extend(wood[at])
    base = bough[bough.size - 1].at
    at = wood[..at].find_min_by(stroke => (stroke[0].at - base).length()) else panic("no trunk")
  }

  bough + [wood[0][0]]
}

// The seat is the bough's highest stout joint, or if none is above `halfway`, its stoutest place
// that is. The brush wavers, so a joint from 2.6 to 3 wide may count as stout or not.
fn is_best_seat(seat: Pixel, bough: [Place], halfway: F64) -> Bool {
  here = bough.filter(place => (place.at - seat).length() < 0.05)
  stout = bough.filter(place => place.is_joint and place.width > 3.0)
  high_enough = bough.filter(place => place.at.y < halfway - 1.0)
  is_highest_stout_joint = here.any(place => place.is_joint and place.width > 2.6)
    and stout.all(joint => joint.at.y > seat.y - 0.05)
  is_stoutest_place = not high_enough.any(place => stout.has(place))
    and here.any(place => high_enough.all(other => other.width < place.width + 0.05))

  is_highest_stout_joint or is_stoutest_place
}

// The child sits on the bough that reaches highest, at least halfway up the living wood.
fn expect_child_on_top(picture: Str) {
  painted = daubs(picture)
  child = painted.filter(daub => daub.is_in("scene 4") and daub.is_in("child"))
  seat = child[0].origin
  expect child.any(daub => daub.distance_to(seat) < 2.0)
    and extent(child, "child").1.y < ground - 5.0

  strokes = tree_daubs(painted, 4, "black", "path")
  halfway = (ground + extent(strokes, "black").0.y) / 2.0
  expect seat.y < halfway + 0.02

  // Two boughs may reach the same height, as nearly as the SVG tells.
  wood = strokes.map(stroke => places_on(stroke))
  top = wood.map(stroke => stroke[0].at.y).min() else panic("there's a trunk")
  highest = List.filled_by(wood.size, at => at).filter(at => wood[at][0].at.y < top + 0.05)
  expect highest.any(at => is_best_seat(seat, bough_under(wood, at), halfway))
}

test "the child is on the highest living bough, and never on a lost one" {
  expect_child_on_top(svg(each(0, 300, 600, 800, 2000, 9000)))
}

test "the child is on the highest living bough of an odd tree" {
  expect_child_on_top(svg(each(0, 600, 20_000), each(odd_rules)))
}

test "the child isn't under the whole crown, where all the stout joints are low" {
  expect_child_on_top(svg(300, each("F[+L]+F[+L]+F-L", "F[+L][-L]L")))
}

test "whatever the rule and the eggs, the child is high on the highest bough" (seed: u32) {
  set_time_limit(120s)
  var rng = random.new(seed)
  text = drawn_rule(edit rng)
  expect_child_on_top(svg(rng.below(1500), text))
}

// A scroll with no eggs is no witness to this, since a slip in the painting would change it too.
test "each scene paints every one of its own marks, in its place and in its ink" {
  branching = rule.parse(each(rule.standard, "FLF[+F[-L]F]L"))
  mulberry = tree.grow(branching)
  year = season.raise(each(0, 600), mulberry)
  painted = daubs(paint(branching, mulberry, year))
  for scene in 0..scene_count {
    (inked, view) = (ink.divide(mulberry, year, scene), View.of(mulberry, scene))

    // The trunk and its three roots come first. It joins the ground to the crown.
    black_wood = tree_daubs(painted, scene, "black", "path")
    (trunk, foot) = (black_wood[0], black_wood[0].origin)
    fork = foot - vec2(0.0, view.trunk * view.scale)
    expect foot.y == ground and fork.y < ground - 20.0
    expect trunk.distance_to(foot) < 17.0 and trunk.distance_to(fork) < 9.0

    // The leaves just picked are painted over the rest of the wash.
    pale = inked.pale.sorted_by(mark => {
      mark.source is some(leaf)
        and leaf.scene == scene
        and year.stages[scene].fates[leaf.index] is :picked
    })

    for (class, marks, skipped) in [("black", inked.black, 4), ("pale", pale, 0)] {
      in_order = tree_daubs(painted, scene, class, "path")[skipped..]
        + tree_daubs(painted, scene, class, "use")
      expect in_order.size == marks.size
      for at, mark in marks { expect_to_show(in_order[at], mark, fork, view.scale) }
    }
  }
}

fn expect_to_show(daub: Daub, mark: tree.Mark, fork: Pixel, scale: F64) {
  match mark.shape {
    :limb(limb) => {
      // The ends are rounded, so each is less than half a trunk's width inside the edge.
      for end in [limb.from, limb.to] {
        expect daub.distance_to(fork + vec2(end.x, -end.y) * scale) < 9.0
      }

      expect daub.area() > 0.1 * (limb.to - limb.from).length() * scale
    }
    :leaf(leaf) => {
      [stalk, tip] = daub.outline else panic("a leaf has two ends")
      expect (stalk - fork - vec2(leaf.at.x, -leaf.at.y) * scale).length() < 0.02
      expect 10.0 < (tip - stalk).length() < 45.0
      expect (tip - stalk).dot(vec2(leaf.heading.sin(), -leaf.heading.cos())) > 0.0
    }
  }
}

test "for a rash household, early pickings look harmless, but a huge ghost ends up over a few strokes" {
  painted = daubs(svg(1000))
  [first_black, first_pale, last_black, last_pale] = [
    (0, "black"),
    (0, "pale"),
    (4, "black"),
    (4, "pale"),
  ].map(
    ((scene, class)) => painted.count(daub => daub.is_in("scene {scene}") and daub.is_in(class))
  ) else panic("there are four counts")
  expect first_black > 10 * first_pale and last_pale > 5 * last_black

  (sapling, ghost) =
    (painted.filter(daub => daub.is_in("scene 0")), painted.filter(daub => daub.is_in("scene 4")))
  expect extent(ghost, "pale").0.y < 100.0 and extent(sapling, "black").0.y > 400.0
  expect extent(ghost, "pale").0.y < extent(ghost, "black").0.y - 100.0
}

// A viewer shows nothing at all for a name that it can't find.
test "every shape and paint that's referred to is defined, once" {
  picture = svg(each(600, 800))
  (opening, closing) = each(("href='#", "'"), ("url(#", ")"))
  names = Set.of(picture.split_text(opening).map(rest => "{rest.cut_text(closing).0}")[1..])
  expect names.size > 0
  for name in names { expect picture.count(" id='{name}'") == 1 }
}

test "nothing is painted over the story but the marks of age and the mount's open frame" {
  painted = daubs(svg(each(600, 800)))
  start = painted.find_where(daub => daub.is_in("scene 0")) else panic("there's no first scene")
  [stains, brocade, edging] = painted[start..].filter(daub => {
    not daub.is_in("scene") and not daub.is_in("ending")
  }) else panic("something else lies over the story")

  expect stains.fill == "url(#stains)" and edging.fill == "none"
  expect brocade.source.contains("fill-rule='evenodd'")
}

test "no cocoon hides another" {
  eggs = each(1, 120, 121, 300)
  cocoons = daubs(svg(eggs)).filter(daub => daub.is_in("cocoon")).map(daub => daub.origin)
  expect cocoons.size == eggs and viewing.are_apart(cocoons, 9.4, 9.4)
}

test "a large harvest is all painted, with no cocoon on another or on the caption" {
  eggs = each(720, 721, 1001, 1800, 1920)
  picture = svg(eggs, "FLLLL")
  cocoons = daubs(picture).filter(daub => daub.is_in("cocoon")).map(daub => daub.origin)
  expect cocoons.size == eggs and viewing.are_apart(cocoons, 9.4, 9.4)
  expect_side_by_side(picture)

  // The caption ends above y = 240, and less than 250 to the right of the first cocoon.
  expect cocoons.all(at => at.y > 260.0 or at.x > cocoons[0].x + 250.0)
}

fn has_character(stretch: Str, character: Character) -> Bool {
  stretch.contains(calligraphy.write(character, vec2(-2.0, 0.0), 48.0).xml())
}

test "each scene has its own numeral, title and tally" {
  (scene, numeral, title, tally) = each(
    (0, Character.one, "The hatching", "1 leaf picked, 8 left"),
    (1, Character.two, "After the first sleep", "3 leaves picked, 21 left, 3 never grew"),
    (2, Character.three, "After the second sleep", "15 leaves picked, 48 left, 18 never grew"),
    (3, Character.four, "After the third sleep", "75 leaves picked, 69 left, 99 never grew"),
    (4, Character.five, "After the great sleep", "207 leaves picked, 0 left, 522 never grew"),
  )
  picture = svg(600)
  words = words_in(daubs(picture), "scene {scene}")
  expect words.size == 4 and words[0] == title and words[2] == tally
  expect has_character(scenes(picture)[scene], numeral)
}

test "the ending's words and its character go with its picture" {
  (eggs, character, title, tally) = each(
    (600, Character.silk, "The spinning", "331 cocoons from 600 eggs"),
    (601, Character.coat, "The road to the pawnshop", "268 cocoons from 601 eggs"),
  )
  picture = svg(eggs)
  words = words_in(daubs(picture), "ending")
  expect words.size == 4 and words[0] == title and words[2] == tally
  expect has_character(picture, character)
}

test "the family is at the tree in every scene, and holds green leaves just if it picked some" {
  (eggs, first_unpicked) = each((300, 5), (1000, 4), (5000, 2))
  painted = daubs(svg(eggs))
  for scene in 0..scene_count {
    foot = tree_daubs(painted, scene, "black", "path")[0].origin
    in_scene = painted.filter(daub => daub.is_in("scene {scene}"))
    parents = in_scene.filter(daub => daub.is_in("mother") or daub.is_in("father"))
    expect parents.any(daub => (daub.origin.x - foot.x).abs() < 70.0)

    // The hatchlings' one leaf has gone straight to their tray.
    has_heap = in_scene.any(daub => daub.tag == "use" and daub.fill == brush.leaf_green)
    expect has_heap == (0 < scene < first_unpicked)
  }
}

test "three leaves in a row are painted as three, and the picked one isn't under a living one" {
  sapling = scenes(svg(600, "FLLL"))[0]
  expect sapling.contains("1 leaf picked, 8 left")

  [black_leaves, pale_leaves] = ["black", "pale"].map(class => {
    Set.of(brushwork(sapling, class).filter(tag => tag.starts_with("use")))
  }) else panic("there are two inks")

  expect (black_leaves.size, pale_leaves.size) == (8, 1) and not black_leaves.has_any(pale_leaves)
}

// Leaves on one tip point at least a turn apart, or share the circle evenly if they're too many for
// that. A scroll with no eggs paints them all, in the tree's order, and others have the same
// strokes.
fn expect_no_leaf_to_hide_another(text: Str) {
  crowns = grown(text).crowns
  painted = daubs(svg(0, text))
  for scene, crown in crowns {
    var tips = Map<(u64, u64), List<F64>>()
    for index, daub in tree_daubs(painted, scene, "black", "use") {
      (at, way) = (crown.leaves[index].at, daub.outline[1] - daub.outline[0])
      tips.get_or_insert((at.x.bits(), at.y.bits()), []).push(way.y.atan2(way.x).to_degrees())
    }

    for _, angles in tips {
      var around = angles.sorted_by(angle => angle)
      around.push(around[0] + 360.0)

      // The SVG gives angles to a hundredth of a degree.
      least = min(24.0, 360.0 / F64(angles.size)) - 0.02
      for at in 1..around.size { expect around[at] - around[at - 1] > least }
    }
  }
}

test "whatever the rule, no leaf hides another on its tip" (
  before: List<rule.Step>,
  after: List<rule.Step>,
) {
  set_time_limit(120s)
  expect_no_leaf_to_hide_another("{spell(before)}F{spell(after)}") catch :too_long | :no_leaves
      | :too_many_leaves {
    return
  }
}

test "no leaf hides another where they come full circle, meet from two shoots, or share one tip" {
  set_time_limit(120s)
  expect_no_leaf_to_hide_another(
    each(rule.standard, "FL{"+".repeat(15)}L", "[+L]F[+L][-L]", "LLLLF", "LLL+++++++FL")
  )
}

// Only the first scene is painted, which is far quicker than a scroll.
fn first_scene(eggs: Eggs, text: Str) -> List<Daub> {
  mulberry = grown(text)
  daubs(scene_panel(mulberry, season.raise(eggs, mulberry), 0).painting.xml())
}

fn expect_picking_to_show(eggs: Eggs, text: Str) {
  (painted, blade) = (first_scene(eggs, text), viewing.blade_in(portrait.leaf_shape.xml()))
  black_leaves = tree_daubs(painted, 0, "black", "use")
  picked = tree_daubs(painted, 0, "picked", "use")
  clearest = picked.map(leaf => leaf.share_clear_of(black_leaves, blade)).max()
  expect (clearest else panic("nothing was picked")) >= 0.5
}

test "black leaves don't hide the first scene's picking" {
  expect_picking_to_show(300, each(rule.standard, "FF[+L][-L]L", "F[+L][-L]L"))
}

test "the first picking shows where leaves crowd one tip, or all stand within a leaf's length" {
  crowd = each("FLLLL", "LLLFL", "LLL+++++++FL", "L+F+L+FL+F+L")
  expect_picking_to_show(1, "{crowd}[{"F".repeat(each(0, 8, 40))}]")
}

test "the first scene's picked leaf turns clear of the boughs and the trunk" {
  text = each("[[[F[+F-FF[F]]F]FL[LF]]]", "++++[++L]+++F++++++FL+++++++F+FF+++++++++[+]")
  (painted, blade) = (first_scene(1, text), viewing.blade_in(portrait.leaf_shape.xml()))
  at = painted.find_where(daub => daub.is_in("picked")) else panic("nothing was picked")
  expect painted[at].share_clear_of(painted[at + 1..], blade) >= 0.5
}

test "whatever the rule, if a leaf stands on its wood, the first scene's picking can be seen" (
  seed: u32,
) {
  set_time_limit(120s)
  var rng = random.new(seed)
  for _ in 0..4 {
    text = drawn_rule(edit rng)
    if not has_leaf_on_wood(rule.parse(text).steps) { continue }

    // One leaf is picked for the first of these, and up to all of them for the second.
    for eggs in [1, 1 + rng.below(16_000)] { expect_picking_to_show(eggs, text) }
  }
}

test "a neighbor carries trays of worms away, just in the scene of the sale" {
  scene = each(1..5)
  picture = svg(600, sale: Sale { scene, count: each(1, 600) })
  painted = daubs(picture)
  neighbor = painted.filter(daub => daub.is_in("neighbor"))
  expect neighbor.all(daub => daub.is_in("scene {scene}"))
  expect ["hat", "tray", "worms"].all(class => neighbor.any(daub => daub.is_in(class)))
  expect painted.count(daub => daub.is_in("hat")) == 1
  expect words_in(painted, "scene {scene}")[4].contains(" sold for ")
  expect_side_by_side(picture)

  // He stands clear of the whole family.
  in_scene = painted.filter(daub => daub.is_in("scene {scene}"))
  expect extent(neighbor, "neighbor").1.x + 80.0 < extent(in_scene, "grandmother").0.x
}

test "there's no neighbor without a sale, and offering dead worms changes nothing" {
  expect not svg(5000).contains("class='neighbor'")
  expect svg(5000, sale: Sale { scene: 3, count: 10 }) == svg(5000)
}

test "once every worm is sold, no green leaf is seen" {
  for scene in scenes(svg(600, sale: Sale { scene: 2, count: 600 }))[2..] {
    expect not scene.contains(brush.leaf_green)
  }
}

test "the parents stand idle on the ground just if the last scene has no worms to feed" {
  (eggs, sold, is_idle) =
    each((5000, 0, true), (0, 0, true), (600, 600, true), (600, 599, false), (1000, 0, false))
  picture = svg(eggs, sale: if sold > 0 { Sale { scene: 4, count: sold } } else { none })
  last = daubs(picture).filter(daub => daub.is_in("scene 4"))
  expect (extent(last, "father").1.y > ground) == is_idle

  // With her arms down, she's no wider than her skirt.
  (top_left, bottom_right) = extent(last, "mother")
  expect bottom_right.y > ground and (bottom_right.x - top_left.x < 28.0) == is_idle
  expect_child_on_top(picture)
}

test "a deposit isn't painted among the cocoons, and changes nothing before the ending" {
  picture = svg(800, deposit: each(304, 400))
  expect (picture.count("class='cocoon'"), picture.count("class='coat'")) == (96, 0)
  expect scenes(picture.cut_text("<g class='ending'>").0)
    == scenes(svg(800).cut_text("<g class='ending'>").0)
  expect_side_by_side(picture)
}

test "the deposit's line is clear of the seal and the picture" {
  (eggs, text, deposit) = each(
    (800, rule.standard, 303),
    (800, rule.standard, 304),
    (1920, "FLLLL", 960),
    (Int.max_value(), rule.standard, 1 << 62),
  )
  ending = daubs(svg(eggs, text, deposit: deposit)).filter(daub => daub.is_in("ending"))
  words = words_in(ending, "ending")
  expect words.size == 5 and words[4] == "{deposit.with_commas()} paid as a deposit"

  // A letter is under 9 wide. It rises less than 15, and its tail drops less than 5.
  line = ending.last_where(daub => daub.tag == "text") else panic("there's a caption")
  (start, width) = (line.outline[0], 9.0 * F64(words[4].size))
  for point in ending.filter(daub => daub.tag != "text").flat_map(daub => daub.outline) {
    expect point.x > start.x + width or point.y < start.y - 15.0 or point.y > start.y + 5.0
  }
}
