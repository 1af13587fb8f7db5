// Shares out the unpicked tree between black ink and pale wash.
import ./season { Season }
import ./tree { Mark, Scene, Tree }

pub data Inked { black: List<Mark>, pale: List<Mark> }

// A scene shows the tree after its picking, so a leaf that was just picked is already pale.
pub fn divide(mulberry: Tree, year: Season, scene: Scene) -> Inked {
  proved require year.was_raised_on(mulberry)
  claim is_permutation(result.black + result.pale, mulberry.marks(scene))
  claim every mark in result.black {
    if mark.source is some(leaf) { year.stages[leaf.scene].fates[leaf.index] is :hanging }
  }

  claim every mark in result.pale {
    mark.source is some(leaf) and year.stages[leaf.scene].fates[leaf.index] is :picked | :lost
  }

  marks = mulberry.marks(scene)
  proof permutation_partition(
    marks,
    mark => is_living(mark, year),
    mark => not is_living(mark, year),
  )
  Inked {
    black: marks.filter(mark => is_living(mark, year)),
    pale: marks.filter(mark => not is_living(mark, year)),
  }
}

fn is_living(mark: Mark, year: Season) -> Bool {
  leaf = mark.source else return true
  year.stages[leaf.scene].fates[leaf.index] is :hanging
}
