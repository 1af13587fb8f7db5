import ./rule { Step }
import ./spelling { spell }

fn expect_to_fit(mulberry: Tree) {
  for scene, crown in mulberry.crowns {
    view = View.of(mulberry, scene)
    expect view.left + view.right <= max_width + 61.0
    for mark in crown.wood {
      :limb(limb) = mark.shape else panic("wood is made of limbs")
      tip = view.on_silk(limb.to)
      expect -view.left < tip.x < view.right and -max_height - 0.01 <= tip.y < 0.0
    }
  }
}

test "any rule's tree stays in its scene, and above the ground" (steps: List<Step>) {
  branching = rule.parse("F{spell(steps)}L") catch :too_long | :too_many_leaves { return }
  expect_to_fit(tree.grow(branching))
}

test "so does a tree that weeps, sprawls or has all its leaves at the base" {
  expect_to_fit(tree.grow(rule.parse(each("+++++++F[+L]L", "[++++FL][----FL]", "LLLLF"))))
}

test "the highest bough is on the highest limb, whatever hangs above it" {
  view = View.of(tree.grow(rule.parse(rule.standard)), 4)
  limbs = [1.0, 5.0, 2.0].map(height => {
    Limb { from: vec2(0.0, 0.0), to: vec2(0.0, height), from_level: 0.0, to_level: 1.0, bow: 0.0 }
  })

  wood = limbs.map(limb => Mark { shape: :limb(limb), source: none })
  leaf = Mark { shape: :leaf(Leaf { at: vec2(0.0, 9.0), heading: 0.0 }), source: none }
  expect view.highest_bough(wood + [leaf]) == view.on_silk(vec2(0.0, 5.0)) + vec2(0.0, 20.0)
}

test "on a limb that droops, the place to cling is near its base" {
  view = View.of(tree.grow(rule.parse(rule.standard)), 4)
  limb = Limb { from: vec2(0.0, 5.0), to: vec2(0.0, 1.0), from_level: 0.0, to_level: 1.0, bow: 0.0 }
  expect view.highest_bough([Mark { shape: :limb(limb), source: none }])
    == view.on_silk(limb.from) + vec2(0.0, 20.0)
}

test "a leaf keeps its heading if it can, and otherwise steps aside by a turn" {
  fanned = fan([10.0, 10.0, 10.0, 82.0, 58.0, 58.0].map(degrees => degrees.to_radians()))
  expect fanned.map(heading => heading.to_degrees().round())
    == [10.0, 34.0, -14.0, 82.0, 58.0, 106.0]
}
