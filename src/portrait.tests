import ./rule { Step }
import ./spelling { spell }

fn expect_to_fit(mulberry: Tree) {
  for scene, crown in mulberry.crowns {
    view = View.of(mulberry, scene)
    expect view.left + view.right <= max_width + 61.0
    for mark in crown.wood {
      :limb(limb) = mark.shape else panic("wood is made of limbs")
      tip = view.on_silk(limb.to)
      expect -view.left < tip.x < view.right and -max_height - 0.01 <= tip.y < 0.0
    }
  }
}

test "any rule's tree stays in its scene, and above the ground" (steps: List<Step>) {
  branching = rule.parse("F{spell(steps)}L") catch :too_long | :too_many_leaves { return }
  expect_to_fit(tree.grow(branching))
}

test "so does a tree that weeps, sprawls or has all its leaves at the base" {
  expect_to_fit(tree.grow(rule.parse(each("+++++++F[+L]L", "[++++FL][----FL]", "LLLLF"))))
}
