import ./samples { tree_with }

// What's owed minus the cocoons, and whether the coats are pawned, by README.md's sections on the
// worms, the deposit and the sale. Stages count from 1, so a `sale_stage` of 0 is no sale. It
// shares no code with the season, so that one slip can't change both.
fn modeled_loss(
  eggs: Int,
  leaf_count: Int,
  deposit: Int,
  sale_stage: Int,
  count: Int,
) -> (Int, Bool) {
  var worms = eggs
  var owed = (eggs + 1) / 2 - deposit
  var leaves = [1, 16, 9, 16][leaf_count - 1]
  var bites = 1
  for stage in 1..=5 {
    if stage == sale_stage {
      owed -= min(owed, min(count, worms) / (7 - stage))
      worms -= min(count, worms)
    }

    worms = min(worms, leaves * 1000 / bites)
    leaves = (leaves - (worms * bites + 999) / 1000) * leaf_count
    bites *= 5
  }

  (owed - worms, worms == 0 or worms < owed)
}

// This goes past the 16,000 hatchlings that the largest sapling can feed.
type LargeHatch = Int where 0 <= it <= 20_000

fn expect_best_as_modeled(eggs: Eggs, leaf_count: LeafCount, deposit: Deposit) {
  var first = (modeled_loss(eggs, leaf_count, deposit, 0, 0), 0, 0)
  for stage in 2..=5 {
    for count in 1..=eggs + 1 {
      rank = (modeled_loss(eggs, leaf_count, deposit, stage, count), count, stage)
      if rank < first { first = rank }
    }
  }

  (loss, count, stage) = first
  mulberry = tree_with(leaf_count)
  sale = best(eggs, mulberry, deposit)
  expect sale == if count == 0 { none } else { Sale { scene: stage - 1, count } }

  year = season.raise(eggs, mulberry, sale, deposit)
  expect (year.debt() - year.cocoons(), year.ending() is :pawned_coats) == loss
}

test "the best sale has the greatest margin, then the coats, the fewest worms and the earliest stage" (
  eggs: LargeHatch,
  leaf_count: LeafCount,
) {
  expect_best_as_modeled(eggs, leaf_count, 0)
}

test "after any deposit, the best sale is the one that the model ranks first" (
  eggs: LargeHatch,
  leaf_count: LeafCount,
  owing: LargeHatch,
) {
  price = (eggs + 1) / 2
  expect_best_as_modeled(eggs, leaf_count, price - owing % (price + 1))
}

test "no worm is sold just to earn more than is owed" {
  expect best(800, tree_with(3)) == Sale { scene: 2, count: 360 }
  expect best(800, tree_with(3), 400) == Sale { scene: 1, count: 336 }
}

test "a tie for the best sale goes to keeping the coats, even if that takes more worms" {
  mulberry = tree_with(2)
  expect best(4204, mulberry, 1127) == Sale { scene: 1, count: 4036 }

  (scene, count, cocoons) = each((2, 3900, 0), (1, 4036, 168))
  year = season.raise(4204, mulberry, Sale { scene, count }, 1127)
  expect year.cocoons() == cocoons and year.debt() == cocoons
}

// Drawn deposits seldom land on a tie that the coats settle.
test "the best sale is the model's where the coats settle a tie, and on either side of it" {
  expect_best_as_modeled(4204, 2, each(1126..=1128))
}

test "with the most eggs that can be counted, it's best to sell every hatchling that lived" {
  expect best(Int.max_value(), tree_with(4)) == Sale { scene: 1, count: 16_000 }
}

test "nothing is sold if the tree can feed every worm" {
  expect best(each(0, 1, 300, 456), tree_with(3)) is none
}
