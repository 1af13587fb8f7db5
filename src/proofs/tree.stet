// What follows, limb by limb, from a tree's being sprouted shoot by shoot.
part of tree

// Every new limb is in some leaf's shoot.
pub proof fn limb_has_a_parent(
  earlier: Crown,
  later: Crown,
  branching: Rule,
  scene: Scene?,
  at: Int,
) {
  require is_sprouted(earlier, later, branching, scene)
  require earlier.wood.size <= at < later.wood.size

  spec index = (at - earlier.wood.size) / wood_in(branching.steps)
  claim 0 <= index < earlier.leaves.size
  claim later.wood[at].source
    == if scene is some(shown) { LeafId { scene: shown, index } } else { none }
  claim later.wood[at].shape is :limb(limb)
    and stands_on(
      limb.from,
      earlier.leaves[index].at,
      later.wood[earlier.wood.size + index * wood_in(branching.steps)..at],
    )

  prove has_shoot(earlier, later, branching, scene, index)
}

// So no picking changes the wood of its own scene, or of an earlier one.
pub proof fn wood_names_an_earlier_leaf(mulberry: Tree, scene: Scene, at: Int) {
  spec wood = mulberry.crowns[scene].wood

  require 0 <= at < wood.size
  decreases scene

  claim if wood[at].source is some(leaf) {
    leaf.scene < scene and leaf.index < mulberry.crowns[leaf.scene].leaves.size
  }

  if scene > 0 {
    earlier = mulberry.crowns[scene - 1]
    if at < earlier.wood.size {
      wood_names_an_earlier_leaf(mulberry, scene - 1, at)
    } else {
      limb_has_a_parent(earlier, mulberry.crowns[scene], mulberry.branching, scene - 1, at)
    }
  }
}

proof fn stays_a_sapling(earlier: Crown, later: Crown, branching: Rule) {
  require is_sapling(earlier), is_sprouted(earlier, later, branching, none)
  claim is_sapling(later)

  prove every at in earlier.wood.size..later.wood.size {
    later.wood[at].source is none
      and later.wood[at].shape is :limb(limb)
      and stands_on(limb.from, trunk_top, later.wood[..at])
  } by {
    limb_has_a_parent(earlier, later, branching, none, at)
  }

  prove every index, leaf in later.leaves { stands_on(leaf.at, trunk_top, later.wood) } by {
    prove has_shoot(earlier, later, branching, none, index / branching.leaf_count)
  }
}
