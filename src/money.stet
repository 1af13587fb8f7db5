// The season's money: what the eggs cost, what's left owing, and whether the coats are kept.
part of season

// Cocoons of last year's silk, paid on the day that the eggs are bought.
pub type Deposit = Int where it >= 0

// The eggs cost a cocoon for every two.
pub fn price(eggs: Int) -> Int { eggs.ceil_div(2) }

// Reads plain digits, up to the price of the eggs.
pub fn parse_deposit(digits: Str, eggs: Eggs) -> Deposit? {
  claim if digits.parse_digits(10) is some(number) and 2 * number <= eggs + 1 {
    result == number
  } else {
    result is none
  }

  deposit = try plain_digits.parse(digits)
  if deposit <= price(eggs) { deposit } else { none }
}

// The cocoons that the sale was worth.
pub fn Season.earnings(self) -> Int { @stages.sum(stage => stage.sold.cocoons) }

// What's still owed after the deposit and any sale. A sale can clear the debt, but if it's worth
// more than that, nothing is paid back.
pub fn owed(eggs: Int, deposit: Deposit, earnings: Int) -> Int {
  max(price(eggs) - deposit - earnings, 0)
}

pub fn Season.debt(self) -> Int {
  claim result >= 0
  claim result == max((@eggs() + 1) / 2 - @deposit - @earnings(), 0)

  owed(@eggs(), @deposit, @earnings())
}

// A household that spins nothing loses its coats, even if it owes nothing.
pub fn keeps_coats(cocoons: Int, debt: Int) -> Bool { cocoons > 0 and cocoons >= debt }

pub type Ending = cocoons | pawned_coats

pub fn Season.ending(self) -> Ending {
  claim (result is :cocoons)
    == (@cocoons() > 0 and 2 * (@cocoons() + @earnings() + @deposit) >= @eggs())

  // A household that brought all its worms through never loses its coats.
  claim if @cocoons() == @eggs() and @eggs() > 0 { result is :cocoons }

  if keeps_coats(@cocoons(), @debt()) { :cocoons } else { :pawned_coats }
}

// No sale earns more than the eggs cost.
pub proof fn no_sale_beats_the_price(eggs: Eggs, mulberry: Tree, sale: Sale?, deposit: Deposit) {
  require deposit <= price(eggs)

  claim if raise(eggs, mulberry, sale, deposit) returns year { year.earnings() <= price(eggs) }

  if raise(eggs, mulberry, sale, deposit) returns year {
    a_cocoon_takes_two_worms(year, mulberry, sale, scene_count - 1)
  }
}

// With the same sale, or none, a larger deposit spins the same cocoons, never adds to the debt, and
// never costs the coats.
pub proof fn paying_more_never_hurts(
  eggs: Eggs,
  mulberry: Tree,
  sale: Sale?,
  less: Deposit,
  more: Deposit,
) {
  require less <= more <= price(eggs)

  claim if raise(eggs, mulberry, sale, less) returns poorer {
    if raise(eggs, mulberry, sale, more) returns richer {
      richer.cocoons() == poorer.cocoons()
        and richer.earnings() == poorer.earnings()
        and richer.debt() <= poorer.debt()
        and if poorer.ending() is :cocoons { richer.ending() is :cocoons }
    }
  }
}
