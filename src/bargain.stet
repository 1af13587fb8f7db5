// Weighs sales by trying them all. How many leaves are picked never depends on which ones were, so
// a trial only counts, and is far quicker than a season on the tree.
part proofs/bargain

import ./rule { LeafCount }
import ./season { Deposit, Eggs, Season }
import ./selling { Sale }
import ./tree { Scene, Tree, scene_count }

// The sale that makes cocoons minus what's owed greatest, or none if no sale beats selling nothing.
// Ties go to keeping the coats, then the fewest worms, then the earliest stage.
pub fn best(eggs: Eggs, mulberry: Tree, deposit: Deposit = 0) -> Sale? uses nothing {
  claim every other: Sale? { is_preferred(eggs, mulberry, deposit, result, other) }

  // However many eggs there are, only those that the sapling can feed live to be sold.
  hatchlings = season.meal(eggs, mulberry.crowns[0].leaves.size, 0).fed
  var chosen: Sale? = none, to_beat = trial(eggs, mulberry, deposit, none)
  for count in 1..hatchlings + 1 {
    invariant to_beat.follows_from(eggs, mulberry, deposit, chosen)
      and is_best_so_far(eggs, mulberry, deposit, chosen, count, 1)

    for scene in 1..scene_count {
      invariant to_beat.follows_from(eggs, mulberry, deposit, chosen)
        and is_best_so_far(eggs, mulberry, deposit, chosen, count, scene)

      sale = Sale { scene, count }
      offered = trial(eggs, mulberry, deposit, sale)
      if offered.beats(to_beat) { (chosen, to_beat) = (sale, offered) }
    }
  }

  prove every other: Sale? { is_preferred(eggs, mulberry, deposit, chosen, other) } by {
    if other is some(offer) and offer.count > hatchlings {
      all_of_them: Sale? = if hatchlings > 0 {
        Sale { scene: offer.scene, count: hatchlings }
      } else {
        none
      }

      only_the_living_sell(eggs, mulberry, offer, all_of_them, hatchlings, scene_count)
      prove is_preferred(eggs, mulberry, deposit, chosen, all_of_them)
    }
  }

  chosen
}

// Whether selling fewer worms at the same stage, or none, would have kept the coats.
pub fn sold_too_many(year: Season, mulberry: Tree) -> Bool uses nothing {
  claim result == was_oversold(year, mulberry)

  for scene in 1..scene_count {
    for count in 0..year.stages[scene].sold.worms {
      invariant none_keeps_coats_before(year, mulberry, scene, count)

      fewer: Sale? = if count > 0 { Sale { scene, count } } else { none }
      if trial(year.eggs(), mulberry, year.deposit, fewer).keeps_coats { return true }
    }
  }

  false
}

// How the season would end after this sale.
fn trial(eggs: Eggs, mulberry: Tree, deposit: Deposit, sale: Sale?) -> Outcome {
  claim result.follows_from(eggs, mulberry, deposit, sale)

  var stock = Stock { worms: eggs, leaves: mulberry.crowns[0].leaves.size, earnings: 0 }
  for scene in 0..scene_count {
    invariant stock.matches(holdings(eggs, mulberry, sale, scene))

    stock = stock.after(scene, sale, mulberry.leaf_count)
  }

  debt = season.owed(eggs, deposit, stock.earnings)
  Outcome { margin: stock.worms - debt, keeps_coats: season.keeps_coats(stock.worms, debt) }
}

// `margin` is the cocoons that would be spun, minus what would be owed.
data Outcome { margin: Int, keeps_coats: Bool }

fn Outcome.beats(self, other: Outcome) -> Bool {
  (@margin, @keeps_coats) > (other.margin, other.keeps_coats)
}

// What the household has as a stage begins.
data Stock { worms: Int, leaves: Int, earnings: Int }

fn Stock.after(self, scene: Scene, sale: Sale?, leaf_count: LeafCount) -> Stock {
  claim result.matches(
    holdings_after_stage(
      Holdings { worms: @worms, leaves: @leaves, earnings: @earnings },
      scene,
      sale,
      leaf_count,
    )
  )

  sold = selling.deal(sale, scene, @worms)
  eaten = season.meal(@worms - sold.worms, @leaves, scene)
  Stock {
    worms: eaten.fed,
    leaves: (@leaves - eaten.leaves) * leaf_count,
    earnings: @earnings + sold.cocoons,
  }
}

// ## What's proved of the answers

// In the season that's really raised, no sale leaves the household better off, nor does selling
// nothing. Any that does as well either loses coats that the best keeps, or ends the same way and
// offers more worms, or as many and no earlier.
pub proof fn nothing_beats_the_best(eggs: Eggs, mulberry: Tree, deposit: Deposit, other: Sale?) {
  require deposit <= season.price(eggs)

  claim if best(eggs, mulberry, deposit) returns chosen {
    if season.raise(eggs, mulberry, chosen, deposit) returns ours {
      if season.raise(eggs, mulberry, other, deposit) returns theirs {
        lead = (ours.cocoons() - ours.debt()) - (theirs.cocoons() - theirs.debt())
        wins_tie = if ours.ending() == theirs.ending() {
          tie_order(chosen) <= tie_order(other)
        } else {
          ours.ending() is :cocoons
        }

        lead > 0 or (lead == 0 and wins_tie)
      }
    }
  }

  forecast_margin_is_real(eggs, mulberry, deposit, other)
  forecast_coats_are_real(eggs, mulberry, deposit, other)
  if best(eggs, mulberry, deposit) returns chosen {
    forecast_margin_is_real(eggs, mulberry, deposit, chosen)
    forecast_coats_are_real(eggs, mulberry, deposit, chosen)
    prove is_preferred(eggs, mulberry, deposit, chosen, other)
  }
}

// If any sale would keep the coats, or selling nothing would, so does the best.
pub proof fn the_best_keeps_the_coats(eggs: Eggs, mulberry: Tree, deposit: Deposit, other: Sale?) {
  require deposit <= season.price(eggs)

  claim if best(eggs, mulberry, deposit) returns chosen {
    if season.raise(eggs, mulberry, chosen, deposit) returns ours {
      if season.raise(eggs, mulberry, other, deposit) returns theirs {
        if theirs.ending() is :cocoons { ours.ending() is :cocoons }
      }
    }
  }

  nothing_beats_the_best(eggs, mulberry, deposit, other)
}

// Some worms were sold, and selling fewer at that stage, or none, would have kept the coats.
pub spec fn was_oversold(year: Season, mulberry: Tree) -> Bool {
  any other: Sale? {
    sells_fewer(other, year) and forecast_keeps_coats(year.eggs(), mulberry, year.deposit, other)
  }
}

pub spec fn sells_fewer(other: Sale?, year: Season) -> Bool {
  if other is some(offer) {
    offer.count < year.stages[offer.scene].sold.worms
  } else {
    year.stages[1..].any(stage => stage.sold.worms > 0)
  }
}
