fn tree_with(leaf_count: LeafCount) -> Tree { tree.grow(rule.parse("F{"L".repeat(leaf_count)}")) }

// Cocoons minus what's owed, from the ticket's words. It shares no code with the season.
fn modeled_margin(eggs: Int, leaf_count: Int, sale_stage: Int, count: Int) -> Int {
  var worms = eggs, owed = (eggs + 1) / 2, leaves = [1, 16, 9, 16][leaf_count - 1], bites = 1
  for stage in 1..=5 {
    if stage == sale_stage {
      owed -= min(count, worms) / (7 - stage)
      worms -= min(count, worms)
    }

    worms = min(worms, leaves * 1000 / bites)
    leaves = (leaves - (worms * bites + 999) / 1000) * leaf_count
    bites *= 5
  }

  worms - owed
}

type FewEggs = Int where 0 <= it <= 20_000

test "the best sale has the greatest margin, then the fewest worms, then the earliest stage" (
  eggs: FewEggs,
  leaf_count: LeafCount,
) {
  var first = (-modeled_margin(eggs, leaf_count, 0, 0), 0, 0)
  for stage in 2..=5 {
    for count in 1..=eggs + 1 {
      rank = (-modeled_margin(eggs, leaf_count, stage, count), count, stage)
      if rank < first { first = rank }
    }
  }

  (shortfall, count, stage) = first
  mulberry = tree_with(leaf_count)
  sale = best(eggs, mulberry)
  expect sale == if count == 0 { none } else { Sale { scene: stage - 1, count } }

  year = season.raise(eggs, mulberry, sale)
  expect year.debt() - year.cocoons() == shortfall
}

test "with the most eggs that can be counted, it's best to sell every hatchling that lived" {
  expect best(Int.max_value(), tree_with(4)) == Sale { scene: 1, count: 16_000 }
}

test "nothing is sold if the tree can feed every worm" {
  expect best(each(0, 1, 300, 456), tree_with(3)) is none
}
