// These read the mulberry back from a scroll's SVG.
import vectors { vec2 }
import ./brush { silk }
import ./rule
import ./samples { svg }
import ./scroll { ground_y }
import ./season
import ./tree { scene_count }
import ./viewing { Daub, Pixel, brushwork, darkness, daubs, extent, scenes, tree_daubs }

// ## Black and pale

test "in the SVG, black and pale are stroke for stroke the tree of a scroll with no eggs" {
  text = each(rule.standard, "FLF[+F[-L]F]", "FF[+L][-L]L")
  (picked, unpicked) = (svg(each(1, 600, 5000), text), svg(0, text))
  expect picked.count("<g class='scene'>") == 5
  for at, scene in scenes(picked) {
    whole = scenes(unpicked)[at]
    expect brushwork(whole, "pale").is_empty() and not brushwork(scene, "pale").is_empty()
    expect (brushwork(scene, "black") + brushwork(scene, "pale")).sorted()
      == brushwork(whole, "black").sorted()

    // What's painted first is behind.
    expect scene.cut_text("<g class='black'").0.contains("<g class='pale'")
  }
}

test "the SVG has the living leaves in black" {
  leaves =
    scenes(svg(600)).map(scene => brushwork(scene, "black").count(tag => tag.starts_with("use")))
  expect leaves == [8, 21, 48, 69, 0]
}

// A scroll with no eggs is no witness to this, since a slip in the painting would change it too.
test "each scene paints every one of its own marks, in its place and in its ink" {
  branching = rule.parse(each(rule.standard, "FLF[+F[-L]F]L"))
  mulberry = tree.grow(branching)
  year = season.raise(each(0, 600), mulberry)
  painted = daubs(scroll.paint(branching, mulberry, year))
  for scene in 0..scene_count {
    (inked, view) = (ink.divide(mulberry, year, scene), View.of(mulberry, scene))

    // The trunk and its three roots come first. It joins the ground to the crown.
    black_wood = tree_daubs(painted, scene, "black", "path")
    (trunk, foot) = (black_wood[0], black_wood[0].origin)
    fork = foot - vec2(0.0, view.trunk * view.scale)
    expect foot.y == ground_y and fork.y < ground_y - 20.0
    expect trunk.distance_to(foot) < 17.0 and trunk.distance_to(fork) < 9.0

    // The leaves just picked are painted over the rest of the wash.
    pale = inked.pale.sorted_by(mark => {
      mark.source is some(leaf)
        and leaf.scene == scene
        and year.stages[scene].fates[leaf.index] is :picked
    })

    for (class, marks, skipped) in [("black", inked.black, 4), ("pale", pale, 0)] {
      in_order = tree_daubs(painted, scene, class, "path")[skipped..]
        + tree_daubs(painted, scene, class, "use")
      expect in_order.size == marks.size
      for at, mark in marks { expect_to_show(in_order[at], mark, fork, view.scale) }
    }
  }
}

fn expect_to_show(daub: Daub, mark: tree.Mark, fork: Pixel, scale: F64) {
  match mark.shape {
    :limb(limb) => {
      // The ends are rounded, so each is less than half a trunk's width inside the edge.
      for end in [limb.from, limb.to] {
        expect daub.distance_to(fork + vec2(end.x, -end.y) * scale) < 9.0
      }

      expect daub.area() > 0.1 * (limb.to - limb.from).length() * scale
    }
    :leaf(leaf) => {
      [stalk, tip] = daub.outline else panic("a leaf has two ends")
      expect (stalk - fork - vec2(leaf.at.x, -leaf.at.y) * scale).length() < 0.02
      expect 10.0 < (tip - stalk).length() < 45.0
      expect (tip - stalk).dot(vec2(leaf.heading.sin(), -leaf.heading.cos())) > 0.0
    }
  }
}

test "for a rash household, early pickings look harmless, but a huge ghost ends up over a few strokes" {
  painted = daubs(svg(1000))
  [first_black, first_pale, last_black, last_pale] = [
    (0, "black"),
    (0, "pale"),
    (4, "black"),
    (4, "pale"),
  ].map(
    ((scene, class)) => painted.count(daub => daub.is_in("scene {scene}") and daub.is_in(class))
  ) else panic("there are four counts")
  expect first_black > 10 * first_pale and last_pale > 5 * last_black

  (sapling, ghost) =
    (painted.filter(daub => daub.is_in("scene 0")), painted.filter(daub => daub.is_in("scene 4")))
  expect extent(ghost, "pale").0.y < 100.0 and extent(sapling, "black").0.y > 400.0
  expect extent(ghost, "pale").0.y < extent(ghost, "black").0.y - 100.0
}

// ## The wash

// How much one stroke darkens the silk, where 1 is from white to black.
fn strength(daub: Daub) -> F64 { piled_strength(daub) * daub.fill_opacity }

// The most that such strokes can darken it, however many lie on one another.
fn piled_strength(daub: Daub) -> F64 { (darkness(daub.fill) - darkness(silk)) * daub.group_opacity }

test "the wash can be seen, but even where it piles up it's far paler than the ink" {
  painted = daubs(svg(each(600, 5000)))
  expect painted[0].fill == silk

  for tag in ["path", "use"] {
    expect painted.any(daub => daub.tag == tag and daub.is_in("pale"))
  }

  for daub in painted {
    if daub.is_in("black") { expect strength(daub) > 0.55 }
    if daub.is_in("pale") {
      expect strength(daub) > 0.04 and piled_strength(daub) < 0.2
      expect daub.stroke == "none" or (daub.stroke == daub.fill and daub.stroke_width < 2.0)
    }
  }
}

test "just the leaves picked in a scene are outlined there, and in a color of their own" {
  (scene, picked, lost) = each((0, 1, 0), (1, 3, 3), (4, 207, 522))
  leaves = tree_daubs(daubs(svg(600)), scene, "pale", "use")
  expect leaves.size == lost + picked
  expect leaves[..lost].all(leaf => leaf.stroke == "none" and leaf.fill != cinnabar)
  for leaf in leaves[lost..] {
    expect leaf.stroke == cinnabar and piled_strength(leaf) > 0.15
    expect 0.7 < leaf.stroke_width * (leaf.outline[1] - leaf.outline[0]).length() / 1.15 < 2.0
  }
}
