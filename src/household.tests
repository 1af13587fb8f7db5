// These read the people back from a scroll's SVG. seating.tests has where the child sits.
import ./samples { svg }
import ./scroll { expect_side_by_side, ground_y }
import ./seating { expect_child_on_top }
import ./selling { Sale }
import ./tree { scene_count }
import ./viewing { daubs, extent, scenes, tree_daubs, words_in }

// ## The family

test "the family is at the tree in every scene, and holds green leaves just if it picked some" {
  (eggs, first_unpicked) = each((300, 5), (1000, 4), (5000, 2))
  painted = daubs(svg(eggs))
  for scene in 0..scene_count {
    foot = tree_daubs(painted, scene, "black", "path")[0].origin
    in_scene = painted.filter(daub => daub.is_in("scene {scene}"))
    parents = in_scene.filter(daub => daub.is_in("mother") or daub.is_in("father"))
    expect parents.any(daub => (daub.origin.x - foot.x).abs() < 70.0)

    // The hatchlings' one leaf has gone straight to their tray.
    has_heap = in_scene.any(daub => daub.tag == "use" and daub.fill == brush.leaf_green)
    expect has_heap == (0 < scene < first_unpicked)
  }
}

test "no green leaf is in a basket or a tray, in a scene where none was picked" {
  (eggs, first_unpicked) = each((0, 0), (1000, 4), (5000, 2))
  for scene in scenes(svg(eggs))[first_unpicked..] { expect not scene.contains(brush.leaf_green) }
}

test "once every worm is sold, no green leaf is seen" {
  for scene in scenes(svg(600, sale: Sale { scene: 2, count: 600 }))[2..] {
    expect not scene.contains(brush.leaf_green)
  }
}

test "the parents stand idle on the ground just if the last scene has no worms to feed" {
  (eggs, sold, is_idle) =
    each((5000, 0, true), (0, 0, true), (600, 600, true), (600, 599, false), (1000, 0, false))
  picture = svg(eggs, sale: if sold > 0 { Sale { scene: 4, count: sold } } else { none })
  last = daubs(picture).filter(daub => daub.is_in("scene 4"))
  expect (extent(last, "father").1.y > ground_y) == is_idle

  // With her arms down, she's no wider than her skirt.
  (top_left, bottom_right) = extent(last, "mother")
  expect bottom_right.y > ground_y and (bottom_right.x - top_left.x < 28.0) == is_idle
  expect_child_on_top(picture)
}

test "the child holds the last leaf just if the tree is stripped in the last scene" {
  (eggs, count) = each((300, 0), (600, 1), (2000, 0))
  (last, _) = scenes(svg(eggs))[4].cut_text("<g class='ending'>")
  expect last.count("class='child'") == 1 and last.count("class='last-leaf'") == count
}

// ## The neighbor

test "a neighbor carries trays of worms away, just in the scene of the sale" {
  scene = each(1..5)
  picture = svg(600, sale: Sale { scene, count: each(1, 600) })
  painted = daubs(picture)
  neighbor = painted.filter(daub => daub.is_in("neighbor"))
  expect neighbor.all(daub => daub.is_in("scene {scene}"))
  expect ["hat", "tray", "worms"].all(class => neighbor.any(daub => daub.is_in(class)))
  expect painted.count(daub => daub.is_in("hat")) == 1
  expect words_in(painted, "scene {scene}")[4].contains(" sold for ")
  expect_side_by_side(picture)

  // He stands clear of the whole family.
  in_scene = painted.filter(daub => daub.is_in("scene {scene}"))
  expect extent(neighbor, "neighbor").1.x + 80.0 < extent(in_scene, "grandmother").0.x
}

test "there's no neighbor without a sale, and offering dead worms changes nothing" {
  expect not svg(5000).contains("class='neighbor'")
  expect svg(5000, sale: Sale { scene: 3, count: 10 }) == svg(5000)
}
