// Why the costs, the meals, the worms and the earnings add up.
part of season

proof fn divides_evenly(part: Int, times: Int, whole: Int) {
  require part > 0, whole == part * times
  claim whole / part == times
}

// What one of a scene's leaves would have grown into by the last.
spec fn share(rate: Int, scene: Int) -> Int {
  decreases scene_count - scene

  if scene >= scene_count - 1 { 1 } else { rate * share(rate, scene + 1) }
}

proof fn shares_are_equal(mulberry: Tree, scene: Scene) {
  decreases scene_count - scene
  claim mulberry.crowns[4].leaves.size
    == mulberry.crowns[scene].leaves.size * share(mulberry.leaf_count, scene)

  if scene < scene_count - 1 { shares_are_equal(mulberry, scene + 1) }
}

// What a scene's hanging leaves would grow into, if no more were picked.
spec fn prospect(year: Season, rate: Int, scene: Scene) -> Int {
  year.stages[scene].fates.count(fate => fate == :hanging) * share(rate, scene)
}

proof fn cost_is_the_fall_in_prospect(year: Season, mulberry: Tree, sale: Sale?, scene: Scene) {
  spec rate = mulberry.leaf_count
  spec whole = mulberry.crowns[4].leaves.size

  require year.was_raised_on(mulberry), year.is_counted(scene, mulberry, sale)

  claim year.cost(scene) + prospect(year, rate, scene)
    == if scene == 0 { whole } else { prospect(year, rate, scene - 1) }

  shares_are_equal(mulberry, scene)
  divides_evenly(year.stages[scene].fates.size, share(rate, scene), year.stages[4].fates.size)
  picked = year.stages[scene].fates.count(fate => fate == :picked)
  left = year.stages[scene].fates.count(fate => fate == :hanging)
  if scene == 0 {
    prove picked + left == mulberry.crowns[0].leaves.size
  } else {
    before = year.stages[scene - 1].fates.count(fate => fate == :hanging)
    prove picked + left == before * rate
  }
}

// A worm that spins ate at every stage.
proof fn silk_takes_five_meals(stages: [Stage]) {
  require stages.size == scene_count
  require every scene, stage in stages {
    stages[4].fed <= stage.fed and is_fed_from_the_tree(stage, appetites[scene])
  }

  claim stages[4].fed * bites_per_life <= bites_per_leaf * stages.sum(stage => stage.picked())

  prove stages == [stages[0], stages[1], stages[2], stages[3], stages[4]]
}

// Up to any scene, the worms that weren't sold or starved are those that it fed.
proof fn worms_are_passed_on(year: Season, mulberry: Tree, scene: Scene) {
  require year.was_raised_on(mulberry)
  decreases scene

  claim year.stages[..scene + 1].sum(stage => stage.worms - stage.fed) + year.stages[scene].fed
    == year.stages[0].worms

  if scene > 0 { worms_are_passed_on(year, mulberry, scene - 1) }
}

// Up to any scene, each cocoon that was earned took at least two of the worms that are gone.
proof fn a_cocoon_takes_two_worms(year: Season, mulberry: Tree, sale: Sale?, scene: Scene) {
  require year.was_raised_on(mulberry)
  require every each in 0..scene_count {
    year.is_counted(each, mulberry, sale)
      and is_fed_from_the_tree(year.stages[each], appetites[each])
  }

  decreases scene

  claim 2 * year.stages[..scene + 1].sum(stage => stage.sold.cocoons) + year.stages[scene].fed
    <= year.stages[0].worms

  if scene > 0 { a_cocoon_takes_two_worms(year, mulberry, sale, scene - 1) }
}
