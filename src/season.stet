// A silkworm season. At each stage the family may sell, then picks and feeds, and the tree grows.
part money, proofs/season

import ./picking { Fate, count }
import ./plain_digits
import ./rule
import ./selling { Deal, Sale }
import ./tree { Scene, Tree, scene_count }

pub const bites_per_leaf = 1000

pub type Eggs = Int where it >= 0, "can't be negative"

// The bites that one worm needs at each stage.
pub const appetites: [Int; scene_count] = [1, 5, 25, 125, 625]

// The bites that one worm eats before it spins.
const bites_per_life = 781

claim bites_per_life == appetites.sum()

// Hunger grows faster than any tree.
claim every scene in 1..scene_count { appetites[scene] > rule.max_leaves * appetites[scene - 1] }

// The same, counted on the tree itself: even unpicked, it has fewer leaves for each bite that's
// wanted than it had in the scene before.
pub proof fn hunger_outgrows(mulberry: Tree, scene: Scene) {
  require scene > 0

  claim appetites[scene] * mulberry.crowns[scene - 1].leaves.size
    > appetites[scene - 1] * mulberry.crowns[scene].leaves.size
}

// `worms` began the stage. Some may have been sold, `fed` of the rest ate their fill, and the
// others starved. `fates` is the tree after the picking, leaf by leaf.
pub data Stage { worms: Int, sold: Deal, fed: Int, fates: List<Fate> }

// The worms that there were to feed, after any sale.
pub fn Stage.unsold(self) -> Int { @worms - @sold.worms }

pub fn Stage.starved(self) -> Int { @unsold() - @fed }

pub fn Stage.picked(self) -> Int { count(@fates, :picked) }

pub fn Stage.left(self) -> Int { count(@fates, :hanging) }

// No leaf is left on the tree, whether it was stripped at this stage or before.
pub fn Stage.is_bare(self) -> Bool { not @fates.has(:hanging) }

// Some worms changed hands, even if they earned nothing.
pub fn Stage.has_sale(self) -> Bool { @sold.worms > 0 }

// Each worm that was fed had its fill of leaves that were picked at this stage.
spec fn is_fed_from_the_tree(stage: Stage, appetite: Int) -> Bool {
  0 <= stage.fed <= stage.worms - stage.sold.worms
    and stage.fed * appetite <= bites_per_leaf * stage.fates.count(fate => fate == :picked)
}

// One leaf fewer wouldn't have been enough, and a worm starves only if the tree is bare and what's
// left in the basket wouldn't fill it.
spec fn wastes_nothing(stage: Stage, appetite: Int) -> Bool {
  spare = bites_per_leaf * stage.fates.count(fate => fate == :picked) - stage.fed * appetite
  spare < bites_per_leaf
    and (stage.fed == stage.worms - stage.sold.worms
      or (spare < appetite and not stage.fates.has(:hanging)))
}

// This many leaves hung before the picking, and the stage's counts follow from that alone.
pub spec fn Stage.ate_from(self, hanging: Int, scene: Scene) -> Bool {
  opaque
  picked = @fates.count(fate => fate == :picked)
  @fed == min(@worms - @sold.worms, hanging * bites_per_leaf / appetites[scene])
    and picked == (@fed * appetites[scene]).ceil_div(bites_per_leaf)
    and @fates.count(fate => fate == :hanging) == hanging - picked
}

spec fn is_picked_in_order(stage: Stage, ranks: [Int]) -> Bool {
  every index, fate in stage.fates {
    if fate is :picked { picking.is_next_in_line(index, stage.fates, ranks) }
  }
}

// Just the fed worms carry on, and a leaf is lost exactly if it would have grown from one that
// wasn't left hanging.
spec fn follows(earlier: Stage, later: Stage, leaf_count: rule.LeafCount) -> Bool {
  later.worms == earlier.fed
    and later.fates.size == earlier.fates.size * leaf_count
    and every index, fate in later.fates {
      (fate is :lost) == (earlier.fates[index / leaf_count] is not :hanging)
    }
}

pub type Season { pub readonly stages: List<Stage>, pub readonly deposit: Deposit }
  claim @stages.size == scene_count and @stages[0].worms >= 0
  claim every stage in @stages { stage.sold.cocoons >= 0 }

// Each leaf of this tree has one fate. None of the sapling's is lost, and each later stage follows
// from the one before.
pub spec fn Season.was_raised_on(self, mulberry: Tree) -> Bool {
  every scene in 0..scene_count {
    @stages[scene].fates.size == mulberry.crowns[scene].leaves.size
  }
    and not @stages[0].fates.has(:lost)
    and every scene in 1..scene_count {
      follows(@stages[scene - 1], @stages[scene], mulberry.leaf_count)
    }
}

// A scene's sale is the agreed one, and its meal is from what the leaves left before it grew into.
pub spec fn Season.is_counted(self, scene: Scene, mulberry: Tree, sale: Sale?) -> Bool {
  stage = @stages[scene]
  hanging = if scene == 0 {
    mulberry.crowns[0].leaves.size
  } else {
    @stages[scene - 1].fates.count(fate => fate == :hanging) * mulberry.leaf_count
  }

  stage.sold.is_as_agreed(sale, scene, stage.worms) and stage.ate_from(hanging, scene)
}

// The claims here say how each stage goes. What follows for the whole season is in the proofs at
// the end of this file, and in money.stet.
pub fn raise(eggs: Eggs, mulberry: Tree, sale: Sale? = none, deposit: Deposit = 0) -> Season
    uses nothing {
  require deposit <= price(eggs)

  // It starts from what it was given, and the worms that are fed at the last stage spin.
  claim result.deposit == deposit
  claim result.stages[0].worms == eggs and result.was_raised_on(mulberry)
  claim result.eggs() == eggs and result.cocoons() == result.stages[scene_count - 1].fed

  // Each stage sells what was agreed, and feeds as many of the rest as its leaves can.
  claim every scene in 0..scene_count { result.is_counted(scene, mulberry, sale) }
  claim every scene in 0..scene_count {
    is_fed_from_the_tree(result.stages[scene], appetites[scene])
      and wastes_nothing(result.stages[scene], appetites[scene])
  }

  // Each stage is picked by its own scene's ranks.
  claim every scene in 0..scene_count {
    is_picked_in_order(result.stages[scene], picking.ranks(mulberry.crowns[scene].leaves, scene))
  }

  first = feed(eggs, sale, List.filled(mulberry.crowns[0].leaves.size, :hanging), mulberry, 0)
  second = next_stage(first, sale, mulberry, 1)
  third = next_stage(second, sale, mulberry, 2)
  fourth = next_stage(third, sale, mulberry, 3)
  fifth = next_stage(fourth, sale, mulberry, 4)
  Season { stages: [first, second, third, fourth, fifth], deposit }
}

fn next_stage(earlier: Stage, sale: Sale?, mulberry: Tree, scene: Scene) -> Stage {
  proved require earlier.fed >= 0, scene > 0
  proved require earlier.fates.size == mulberry.crowns[scene - 1].leaves.size
  claim follows(earlier, result, mulberry.leaf_count)
  claim result.sold.is_as_agreed(sale, scene, earlier.fed)
  claim result.ate_from(earlier.left() * mulberry.leaf_count, scene)
  claim is_fed_from_the_tree(result, appetites[scene]) and wastes_nothing(result, appetites[scene])
  claim is_picked_in_order(result, picking.ranks(mulberry.crowns[scene].leaves, scene))

  feed(earlier.fed, sale, picking.regrow(earlier.fates, mulberry.leaf_count), mulberry, scene)
}

fn feed(worms: Int, sale: Sale?, grown: [Fate], mulberry: Tree, scene: Scene) -> Stage {
  proved require worms >= 0, not grown.has(:picked)
  proved require grown.size == mulberry.crowns[scene].leaves.size
  claim result.worms == worms and result.fates.size == grown.size
  claim result.sold.is_as_agreed(sale, scene, worms)
  claim result.ate_from(count(grown, :hanging), scene)
  claim every index, fate in result.fates { (fate is :lost) == (grown[index] is :lost) }
  claim is_fed_from_the_tree(result, appetites[scene]) and wastes_nothing(result, appetites[scene])
  claim is_picked_in_order(result, picking.ranks(mulberry.crowns[scene].leaves, scene))

  sold = selling.deal(sale, scene, worms)
  eaten = meal(worms - sold.worms, count(grown, :hanging), scene)
  var fates = copy grown
  ranks = picking.ranks(mulberry.crowns[scene].leaves, scene)
  picking.pick(edit fates, ranks, eaten.leaves)
  Stage { worms, sold, fed: eaten.fed, fates }
}

// The worms that eat their fill at a stage, and the leaves that are picked for them.
pub data Meal { fed: Int, leaves: Int }

// If leaves run short, the family fills as many worms as it can, since a half-fed one spins
// nothing.
pub fn meal(worms: Int, hanging: Int, scene: Scene) -> Meal {
  appetite = appetites[scene]
  fed = min(worms, hanging * bites_per_leaf / appetite)
  Meal { fed, leaves: (fed * appetite).ceil_div(bites_per_leaf) }
}

pub fn Season.eggs(self) -> Int { @stages[0].worms }

pub fn Season.cocoons(self) -> Int { @stages[scene_count - 1].fed }

// How many of the unpicked tree's last leaves a scene's picking took or cancelled. Each of that
// scene's leaves would have grown into an equal share of them.
pub fn Season.cost(self, scene: Scene) -> Int {
  @stages[scene].picked() * (@stages[scene_count - 1].fates.size / @stages[scene].fates.size)
}

// Every egg is sold, starved or spun, so there are never more cocoons than eggs.
pub proof fn eggs_add_up(eggs: Eggs, mulberry: Tree, sale: Sale?, deposit: Deposit) {
  require deposit <= price(eggs)

  claim if raise(eggs, mulberry, sale, deposit) returns year {
    year.cocoons() >= 0
      and every stage in year.stages { stage.sold.worms >= 0 and stage.starved() >= 0 }
      and year.stages.sum(stage => stage.sold.worms + stage.starved()) + year.cocoons() == eggs
  }

  if raise(eggs, mulberry, sale, deposit) returns year {
    worms_are_passed_on(year, mulberry, scene_count - 1)
  }
}

// No silk comes from nothing: a cocoon takes a worm that was fed at every stage, and a whole life's
// meals from the tree.
pub proof fn silk_comes_from_leaves(eggs: Eggs, mulberry: Tree, sale: Sale?, deposit: Deposit) {
  require deposit <= price(eggs)

  claim if raise(eggs, mulberry, sale, deposit) returns year {
    every stage in year.stages { year.cocoons() <= stage.fed }
      and year.cocoons() * bites_per_life
        <= bites_per_leaf * year.stages.sum(stage => stage.picked())
  }

  if raise(eggs, mulberry, sale, deposit) returns year { silk_takes_five_meals(year.stages) }
}

// The five costs and the leaves left at the end make up the unpicked tree's last leaves.
pub proof fn costs_add_up(eggs: Eggs, mulberry: Tree, sale: Sale?, deposit: Deposit) {
  require deposit <= price(eggs)

  claim if raise(eggs, mulberry, sale, deposit) returns year {
    costs = year.cost(0) + year.cost(1) + year.cost(2) + year.cost(3) + year.cost(4)
    costs + year.stages[4].left() == mulberry.crowns[4].leaves.size
  }

  if raise(eggs, mulberry, sale, deposit) returns year {
    cost_is_the_fall_in_prospect(year, mulberry, sale, 0)
    cost_is_the_fall_in_prospect(year, mulberry, sale, 1)
    cost_is_the_fall_in_prospect(year, mulberry, sale, 2)
    cost_is_the_fall_in_prospect(year, mulberry, sale, 3)
    cost_is_the_fall_in_prospect(year, mulberry, sale, 4)
  }
}
