import ./samples { grown, standard_season }

fn pickings(season: Season) -> List<Int> { season.stages.map(stage => stage.picked()) }

fn survivors(season: Season) -> List<Int> { season.stages.map(stage => stage.fed) }

// ## The feeding

test "a careful household feeds every worm, and leaves are left over" {
  // The tree bears 9, 24, 66, 174 and 408 leaves.
  season = standard_season(300)
  expect pickings(season) == [1, 2, 8, 38, 188]
  expect count(season.stages[4].fates, :hanging) == 220
  expect season.cocoons() == 300 and season.ending() == :cocoons
}

test "a bold household runs short at the last stage" {
  // The tree bears 9, 24, 63, 150 and 255 leaves.
  season = standard_season(520)
  expect pickings(season) == [1, 3, 13, 65, 255]
  expect survivors(season) == [520, 520, 520, 520, 408]
  expect season.ending() == :cocoons
}

test "a tree that's stripped early bears nothing more, and no worm spins" {
  season = standard_season(2000)
  expect pickings(season) == [2, 10, 33, 0, 0]
  expect survivors(season) == [2000, 2000, 1320, 0, 0]
  expect season.ending() == :pawned_coats
}

test "with no eggs nothing is picked, and there's no silk" {
  season = standard_season(0)
  expect pickings(season) == [0, 0, 0, 0, 0]
  expect season.ending() == :pawned_coats
}

test "the most eggs that can be counted strip the sapling" {
  season = standard_season(Int.max_value())
  expect survivors(season) == [9000, 0, 0, 0, 0]
  expect season.debt() == 1 << 62 and season.ending() == :pawned_coats
}

// How far the leaves with this fate are from the top of the trunk, on average.
fn mean_distance(leaves: [tree.Leaf], fates: [Fate], wanted: Fate) -> F64 {
  var total = 0.0
  for index, leaf in leaves {
    if fates[index] == wanted { total += leaf.at.length() }
  }

  total / F64(count(fates, wanted))
}

test "the family picks the outer leaves and leaves the inner, until the last stage" {
  mulberry = grown(each(rule.standard, "F[+FL][-FL]FL", "F[++L]F[--L]F[+L]-L"))
  scene = each(0..5)
  (leaves, fates) = (mulberry.crowns[scene].leaves, raise(300, mulberry).stages[scene].fates)
  (picked, left) = (mean_distance(leaves, fates, :picked), mean_distance(leaves, fates, :hanging))
  expect if scene < 4 { picked > left } else { picked < left }
}

// ## The money

test "one egg too many pawns the coats" {
  // The 601st egg costs one more leaf at each middle stage, so the last has 168 in place of 207.
  expect standard_season(600).cocoons() == 331 and standard_season(600).ending() == :cocoons
  expect standard_season(601).cocoons() == 268 and standard_season(601).ending() == :pawned_coats
}

test "sold worms eat nothing more, so a sale can save the coats" {
  season = standard_season(800, Sale { scene: 3, count: 401 })
  expect pickings(season) == [1, 4, 20, 50, 210]
  expect survivors(season) == [800, 800, 800, 399, 336]
  expect season.stages.map(stage => stage.starved()) == [0, 0, 0, 0, 63]
  expect season.debt() == 267 and season.ending() == :cocoons
}

test "selling one too many costs the coats, though no worm starved" {
  (sold, ending) = each((187, Ending.cocoons), (188, Ending.pawned_coats))
  season = standard_season(300, Sale { scene: 1, count: sold })
  expect season.cocoons() == 300 - sold and season.debt() == 113 and season.ending() == ending
}

test "with no cocoon the coats go, even if nothing is owed" {
  season = standard_season(300, Sale { scene: 4, count: 300 })
  expect season.debt() == 0 and season.ending() == :pawned_coats
}

test "a deposit lowers the debt, and changes nothing in the five stages" {
  (deposit, debt, ending) =
    each((303, 97, Ending.pawned_coats), (304, 96, Ending.cocoons), (400, 0, Ending.cocoons))
  season = standard_season(800, deposit: deposit)
  expect season.stages == standard_season(800).stages and season.cocoons() == 96
  expect season.debt() == debt and season.ending() == ending
}

test "a sale that's worth more than the deposit left owing clears the debt, and no more" {
  (deposit, debt) = each((266, 1), (267, 0), (268, 0), (400, 0))
  season = standard_season(800, Sale { scene: 3, count: 401 }, deposit)
  expect (season.earnings(), season.cocoons(), season.debt()) == (133, 336, debt)
}

test "a deposit is plain digits, from 0 up to the price of the eggs" {
  expect parse_deposit("0", 0) == 0 and parse_deposit("1", 0) is none
  expect parse_deposit("501", 1001) == 501 and parse_deposit("501", 1000) is none
  expect parse_deposit("{"0".repeat(40)}7", 800) == 7
  expect parse_deposit("{1 << 62}", Int.max_value()) == 1 << 62
  expect parse_deposit("9".repeat(40), Int.max_value()) is none
  expect parse_deposit(each("", "-0", "+1", " 1", "1 ", "1.0", "1,000", "1_0", "1e2", "٣"), 9000)
    is none
}
