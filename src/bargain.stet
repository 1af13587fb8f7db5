// Finds the best sale by trying them all. How many leaves are picked never depends on which ones
// were, so a trial only counts, and is far quicker than a season on the tree.
import ./rule { LeafCount }
import ./season { Eggs }
import ./selling { Sale }
import ./tree { Scene, Tree, scene_count }

// The sale that makes cocoons minus what's owed greatest, or none if no sale beats selling nothing.
// Ties go to the fewest worms, then the earliest stage.
pub fn best(eggs: Eggs, mulberry: Tree) -> Sale? uses nothing {
  // However many eggs there are, only those that the sapling can feed live to be sold.
  hatchlings = season.meal(eggs, mulberry.crowns[0].leaves.size, 0).fed
  var chosen: Sale? = none, most = income(eggs, mulberry, none)
  for count in 1..hatchlings + 1 {
    for scene in 1..scene_count {
      sale = Sale { scene, count }
      offered = income(eggs, mulberry, sale)
      if offered > most { (chosen, most) = (sale, offered) }
    }
  }

  chosen
}

// The cocoons that would be spun, and those that the sale would take off the debt.
fn income(eggs: Eggs, mulberry: Tree, sale: Sale?) -> Int {
  var stock = Stock { worms: eggs, leaves: mulberry.crowns[0].leaves.size, earnings: 0 }
  for scene in 0..scene_count { stock = stock.after(scene, sale, mulberry.leaf_count) }
  stock.worms + stock.earnings
}

// What the household has as a stage begins.
data Stock { worms: Int, leaves: Int, earnings: Int }

fn Stock.after(self, scene: Scene, sale: Sale?, leaf_count: LeafCount) -> Stock {
  sold = selling.deal(sale, scene, @worms)
  eaten = season.meal(@worms - sold.worms, @leaves, scene)
  Stock {
    worms: eaten.fed,
    leaves: (@leaves - eaten.leaves) * leaf_count,
    earnings: @earnings + sold.cocoons,
  }
}
