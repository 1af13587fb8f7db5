// Shares out the unpicked tree between black ink and pale wash.
part proofs/ink

import ./rule
import ./season { Season }
import ./tree { Mark, Point, Scene, Tree, stands_on, trunk_top }

pub data Inked { black: List<Mark>, pale: List<Mark> }

// A scene shows the tree after its picking, so a leaf that was just picked is already pale.
pub fn divide(mulberry: Tree, year: Season, scene: Scene) -> Inked {
  proved require year.was_raised_on(mulberry)
  claim is_permutation(result.black + result.pale, mulberry.marks(scene))
  claim every mark in result.black {
    if mark.source is some(leaf) { year.stages[leaf.scene].fates[leaf.index] is :hanging }
  }

  claim every mark in result.pale {
    mark.source is some(leaf) and year.stages[leaf.scene].fates[leaf.index] is :picked | :lost
  }

  // Nothing black floats. It starts at the trunk, or at the end of a black limb that comes before
  // it.
  claim every at, mark in result.black { stands_on(base_of(mark), trunk_top, result.black[..at]) }

  marks = mulberry.marks(scene)
  prove every at, mark in marks {
    if mark.source is some(leaf) { leaf.index < year.stages[leaf.scene].fates.size }
  } by {
    if at < mulberry.crowns[scene].wood.size {
      tree.wood_names_an_earlier_leaf(mulberry, scene, at)
    }
  }

  proof living_marks_are_held(mulberry, year, scene, marks)
  proof black_is_joined(marks, year)
  proof filter_same(marks, mark => is_living(mark, year), mark => lives(mark, year))
  proof permutation_partition(
    marks,
    mark => is_living(mark, year),
    mark => not is_living(mark, year),
  )
  Inked {
    black: marks.filter(mark => is_living(mark, year)),
    pale: marks.filter(mark => not is_living(mark, year)),
  }
}

fn is_living(mark: Mark, year: Season) -> Bool {
  leaf = mark.source else return true
  year.stages[leaf.scene].fates[leaf.index] is :hanging
}

spec fn base_of(mark: Mark) -> Point {
  match mark.shape {
    :limb(limb) => limb.from
    :leaf(leaf) => leaf.at
  }
}
