// mulberry EGGS [--rule RULE] [--deposit N] [--sell STAGE:COUNT|best] [--account] [--out FILE]
import cli
import io
import ./account
import ./bargain
import ./rule
import ./scroll
import ./season
import ./selling { Sale }
import ./tree

// Paints an SVG handscroll of a mulberry that's picked to feed silkworms.
data Options {
  eggs: season.Eggs,           // how many eggs the household hatches: try 300, 600 and 800
  rule: Text = rule.standard,  // the shoot that a leaf becomes: F wood, L leaf, + - turn, [ ] fork
  deposit: Text = "0",         // cocoons paid down on the eggs, from 0 up to their price
  sell: Text?,                 // sell worms before a stage from 2 to 5: STAGE:COUNT, or best
  account: Bool,               // give the season's numbers as text, in place of the scroll
  out: cli.File?,              // where to save the scroll or the account, in place of printing it
}

Options is cli.Cli {
  eggs as "EGGS",
  rule as "-r --rule RULE",
  deposit as "--deposit N",
  sell as "--sell SALE",
  out as "-o --out FILE"
}

const bad_sale: LogLine =
  "--sell takes best or STAGE:COUNT, with a stage from 2 to 5 and a count of at least 1"

fn bad_deposit(eggs: season.Eggs) -> LogLine {
  "--deposit takes plain digits, from 0 up to the price of the eggs, which is {season.price(eggs)}"
}

fn main() -> u8 {
  options = cli.read<Options>("mulberry") catch e { return cli.report(e) }
  branching = rule.parse(options.rule) catch problem {
    return cli.report(cli.invalid("mulberry", problem.message))
  }

  deposit = season.parse_deposit(options.deposit, options.eggs)
    else return cli.report(cli.invalid("mulberry", bad_deposit(options.eggs)))

  mulberry = tree.grow(branching)
  sale: Sale? = match options.sell {
    none => none
    some("best") => bargain.best(options.eggs, mulberry, deposit)
    some(text) => selling.parse(text) else return cli.report(cli.invalid("mulberry", bad_sale))
  }

  year = season.raise(options.eggs, mulberry, sale, deposit)
  output = if options.account {
    account.write(year)
  } else {
    scroll.paint(branching, mulberry, year)
  }

  io.save_or_print(options.out?.path(), add => add(output)) catch e {
    return io.report(1, "mulberry: {e}")
  }

  0
}
