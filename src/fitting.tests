import ./rule { Step }
import ./samples { grown }
import ./spelling { spell }

fn expect_to_fit(mulberry: Tree) {
  for scene, crown in mulberry.crowns {
    view = View.of(mulberry, scene)
    expect view.left + view.right <= max_width + 61.0
    for mark in crown.wood {
      :limb(limb) = mark.shape else panic("wood is made of limbs")
      tip = view.on_silk(limb.to)
      expect -view.left < tip.x < view.right and -max_height - 0.01 <= tip.y < 0.0
    }
  }
}

test "any rule's tree stays in its scene, and above the ground" (steps: List<Step>) {
  mulberry = grown("F{spell(steps)}L") catch :too_long | :too_many_leaves { return }
  expect_to_fit(mulberry)
}

test "a tree that weeps, sprawls or has all its leaves at the base stays in its scene" {
  expect_to_fit(grown(each("+++++++F[+L]L", "[++++FL][----FL]", "LLLLF")))
}
