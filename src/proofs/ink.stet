// Why nothing black floats. A leaf that isn't lost grew from one that was left hanging, so the
// shoot that bears it lives, and so on down to the sapling.
part of ink

spec fn lives(mark: Mark, year: Season) -> Bool {
  leaf = mark.source else return true
  year.stages[leaf.scene].fates.get(leaf.index) == :hanging
}

// Whether a point is at the top of the trunk, or at the end of a living limb among these marks.
spec fn is_held(point: Point, marks: [Mark], year: Season) -> Bool {
  identical(point, trunk_top) or any mark in marks {
    lives(mark, year) and mark.shape is :limb(limb) and identical(limb.to, point)
  }
}

spec fn holds_itself_up(marks: [Mark], year: Season) -> Bool {
  every at, mark in marks {
    if lives(mark, year) { is_held(base_of(mark), marks[..at], year) }
  }
}

proof fn leaf_is_held(mulberry: Tree, year: Season, scene: Scene, index: Int) {
  require year.was_raised_on(mulberry), 0 <= index < mulberry.crowns[scene].leaves.size
  require year.stages[scene].fates[index] is not :lost
  decreases scene
  claim is_held(mulberry.crowns[scene].leaves[index].at, mulberry.crowns[scene].wood, year)

  if scene > 0 {
    parent = index / mulberry.leaf_count
    prove year.stages[scene - 1].fates[parent] is :hanging
    leaf_is_held(mulberry, year, scene - 1, parent)
    prove tree.has_shoot(
      mulberry.crowns[scene - 1],
      mulberry.crowns[scene],
      mulberry.branching,
      scene - 1,
      parent,
    )
  }
}

proof fn limb_is_held(mulberry: Tree, year: Season, scene: Scene, at: Int) {
  spec wood = mulberry.crowns[scene].wood

  require year.was_raised_on(mulberry), 0 <= at < wood.size, lives(wood[at], year)
  decreases scene

  claim is_held(base_of(wood[at]), wood[..at], year)

  if scene > 0 {
    earlier = mulberry.crowns[scene - 1]
    if at < earlier.wood.size {
      limb_is_held(mulberry, year, scene - 1, at)
    } else {
      parent = (at - earlier.wood.size) / rule.wood_in(mulberry.branching.steps)
      tree.limb_has_a_parent(earlier, mulberry.crowns[scene], mulberry.branching, scene - 1, at)
      leaf_is_held(mulberry, year, scene - 1, parent)
    }
  }
}

proof fn living_marks_are_held(mulberry: Tree, year: Season, scene: Scene, marks: [Mark]) {
  spec wood = mulberry.crowns[scene].wood
  spec leaves = mulberry.crowns[scene].leaves

  require year.was_raised_on(mulberry)
  require marks.size == wood.size + leaves.size, identical(marks[..wood.size], wood)
  require every index, leaf in leaves {
    identical(marks[wood.size + index], Mark {
      shape: :leaf(leaf),
      source: tree.LeafId { scene, index },
    })
  }

  claim holds_itself_up(marks, year)

  prove every at in 0..marks.size {
    if lives(marks[at], year) { is_held(base_of(marks[at]), marks[..at], year) }
  } by {
    if lives(marks[at], year) {
      if at < wood.size {
        limb_is_held(mulberry, year, scene, at)
      } else {
        leaf_is_held(mulberry, year, scene, at - wood.size)
      }
    }
  }
}

proof fn black_is_joined(marks: [Mark], year: Season) {
  spec black = marks.filter(mark => lives(mark, year))

  require holds_itself_up(marks, year)
  decreases marks.size

  claim every at, mark in black { stands_on(base_of(mark), trunk_top, black[..at]) }

  if marks.size > 0 { black_is_joined(marks[..marks.size - 1], year) }
}
