// mulberry EGGS [--rule RULE] [--out FILE]
import cli
import io
import ./rule
import ./scroll
import ./season
import ./tree

// Paints an SVG handscroll of a mulberry that's picked to feed silkworms.
data Options {
  eggs: season.Eggs,           // how many eggs the household hatches: try 300, 600 and 800
  rule: Text = rule.standard,  // the shoot that a leaf becomes: F wood, L leaf, + - turn, [ ] fork
  out: cli.File?,              // where to save the scroll, in place of printing it
}

Options is cli.Cli {
  eggs as "EGGS", rule as "-r --rule RULE", out as "-o --out FILE"
}

fn main() -> u8 {
  options = cli.read<Options>("mulberry") catch e { return cli.report(e) }
  branching = rule.parse(options.rule) catch problem {
    return cli.report(cli.invalid("mulberry", problem.message))
  }

  mulberry = tree.grow(branching)
  picture = scroll.paint(branching, mulberry, season.raise(options.eggs, mulberry))
  io.save_or_print(options.out?.path(), add => add(picture)) catch e {
    return io.report(1, "mulberry: {e}")
  }

  0
}
