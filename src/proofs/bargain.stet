// Why the search finds the best sale, and why a sale is blamed just if a smaller one would have
// kept the coats. Both rest on a forecast of the margin and the coats, which a trial and a real
// season agree with. The forecast repeats the season's rules on purpose, so that one slip can't
// change both.
part of bargain

// ## The forecast

spec data Holdings { worms: Int, leaves: Int, earnings: Int }

// What the household has once this many stages are over.
spec fn holdings(eggs: Eggs, mulberry: Tree, sale: Sale?, stages: Int) -> Holdings {
  if not (1 <= stages <= scene_count) {
    return Holdings { worms: eggs, leaves: mulberry.crowns[0].leaves.size, earnings: 0 }
  }

  holdings_after_stage(
    holdings(eggs, mulberry, sale, stages - 1),
    stages - 1,
    sale,
    mulberry.leaf_count,
  )
}

spec fn holdings_after_stage(
  held: Holdings,
  scene: Scene,
  sale: Sale?,
  leaf_count: Int,
) -> Holdings {
  sold = if sale is some(offer) and offer.scene == scene { min(offer.count, held.worms) } else { 0 }
  appetite = season.appetites[scene]
  fed = min(held.worms - sold, held.leaves * season.bites_per_leaf / appetite)
  Holdings {
    worms: fed,
    leaves: (held.leaves - (fed * appetite).ceil_div(season.bites_per_leaf)) * leaf_count,
    earnings: held.earnings + sold / (6 - scene),
  }
}

// The cocoons that the holdings would end with, minus what would be owed.
spec fn forecast_margin(eggs: Eggs, mulberry: Tree, deposit: Deposit, sale: Sale?) -> Int {
  opaque
  held = holdings(eggs, mulberry, sale, scene_count)
  held.worms - max(eggs.ceil_div(2) - deposit - held.earnings, 0)
}

// Whether the holdings would keep the coats after this sale. This works the season out from its
// start, while `season.keeps_coats` judges cocoons and a debt that are already known.
pub spec fn forecast_keeps_coats(
  eggs: Eggs,
  mulberry: Tree,
  deposit: Deposit,
  sale: Sale?,
) -> Bool {
  opaque
  held = holdings(eggs, mulberry, sale, scene_count)
  held.worms > 0 and held.worms >= eggs.ceil_div(2) - deposit - held.earnings
}

// ## A trial agrees with it

spec fn Stock.matches(self, held: Holdings) -> Bool {
  @worms == held.worms and @leaves == held.leaves and @earnings == held.earnings
}

spec fn Outcome.follows_from(
  self,
  eggs: Eggs,
  mulberry: Tree,
  deposit: Deposit,
  sale: Sale?,
) -> Bool {
  @margin == forecast_margin(eggs, mulberry, deposit, sale)
    and @keeps_coats == forecast_keeps_coats(eggs, mulberry, deposit, sale)
}

// ## A real season agrees with it

proof fn forecast_margin_is_real(eggs: Eggs, mulberry: Tree, deposit: Deposit, sale: Sale?) {
  require deposit <= season.price(eggs)

  claim if season.raise(eggs, mulberry, sale, deposit) returns year {
    year.cocoons() - year.debt() == forecast_margin(eggs, mulberry, deposit, sale)
  }

  if season.raise(eggs, mulberry, sale, deposit) returns year {
    holdings_are_real(eggs, mulberry, sale, year, scene_count - 1)
  }
}

pub proof fn forecast_coats_are_real(eggs: Eggs, mulberry: Tree, deposit: Deposit, sale: Sale?) {
  require deposit <= season.price(eggs)

  claim if season.raise(eggs, mulberry, sale, deposit) returns year {
    (year.ending() is :cocoons) == forecast_keeps_coats(eggs, mulberry, deposit, sale)
  }

  if season.raise(eggs, mulberry, sale, deposit) returns year {
    holdings_are_real(eggs, mulberry, sale, year, scene_count - 1)
    held = holdings(eggs, mulberry, sale, scene_count)
    prove year.cocoons() == held.worms
    prove year.earnings() == held.earnings
  }
}

proof fn holdings_are_real(eggs: Eggs, mulberry: Tree, sale: Sale?, year: Season, scene: Scene) {
  require year.stages[0].worms == eggs, year.was_raised_on(mulberry)
  require every each in 0..scene_count { year.is_counted(each, mulberry, sale) }
  decreases scene

  spec held = holdings(eggs, mulberry, sale, scene + 1)
  claim held.worms == year.stages[scene].fed
  claim held.leaves
    == year.stages[scene].fates.count(fate => fate == :hanging) * mulberry.leaf_count
  claim held.earnings == year.stages[..scene + 1].sum(stage => stage.sold.cocoons)

  if scene > 0 { holdings_are_real(eggs, mulberry, sale, year, scene - 1) }
  prove year.is_counted(scene, mulberry, sale)
  prove holdings(eggs, mulberry, sale, scene).worms == year.stages[scene].worms
}

// ## The search for the best sale

// The order of ties that the coats don't settle: no sale, then by count, then by scene.
spec fn tie_order(sale: Sale?) -> Int {
  if sale is some(offer) { offer.count * scene_count + offer.scene } else { 0 }
}

spec fn is_preferred(
  eggs: Eggs,
  mulberry: Tree,
  deposit: Deposit,
  chosen: Sale?,
  other: Sale?,
) -> Bool {
  (ours, theirs) = (
    forecast_margin(eggs, mulberry, deposit, chosen),
    forecast_margin(eggs, mulberry, deposit, other),
  )
  we_keep = forecast_keeps_coats(eggs, mulberry, deposit, chosen)
  they_keep = forecast_keeps_coats(eggs, mulberry, deposit, other)
  wins_tie = if we_keep == they_keep { tie_order(chosen) <= tie_order(other) } else { we_keep }
  ours > theirs or (ours == theirs and wins_tie)
}

// `chosen` is the best of the sales that the search tries before this count and scene.
spec fn is_best_so_far(
  eggs: Eggs,
  mulberry: Tree,
  deposit: Deposit,
  chosen: Sale?,
  count: Int,
  scene: Int,
) -> Bool {
  reached = count * scene_count + scene
  tie_order(chosen) < reached and every other: Sale? {
    if tie_order(other) < reached { is_preferred(eggs, mulberry, deposit, chosen, other) }
  }
}

// An offer of more worms than hatched comes to the same as an offer of them all.
proof fn only_the_living_sell(
  eggs: Eggs,
  mulberry: Tree,
  offer: Sale,
  all_of_them: Sale?,
  hatchlings: Int,
  stages: Int,
) {
  require hatchlings == min(eggs, mulberry.crowns[0].leaves.size * season.bites_per_leaf)
  require offer.count > hatchlings, 1 <= stages <= scene_count
  require if all_of_them is some(sale) {
    sale.scene == offer.scene and sale.count == hatchlings
  } else {
    hatchlings == 0
  }

  decreases stages

  spec held = holdings(eggs, mulberry, offer, stages)
  claim held == holdings(eggs, mulberry, all_of_them, stages)
  claim 0 <= held.worms <= hatchlings and held.leaves >= 0

  if stages > 1 {
    only_the_living_sell(eggs, mulberry, offer, all_of_them, hatchlings, stages - 1)
  }
}

// ## The search for a smaller sale

// None of the smaller sales that come before this scene and count would have kept the coats.
spec fn none_keeps_coats_before(year: Season, mulberry: Tree, scene: Int, count: Int) -> Bool {
  every other: Sale? {
    is_tried = if other is some(offer) {
      offer.scene < scene or (offer.scene == scene and offer.count < count)
    } else {
      count > 0
        or any earlier in 1..scene_count { earlier < scene and year.stages[earlier].sold.worms > 0 }
    }

    if is_tried and sells_fewer(other, year) {
      not forecast_keeps_coats(year.eggs(), mulberry, year.deposit, other)
    }
  }
}
