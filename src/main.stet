// mulberry [--rule RULE]
import cli
import ./rule

// Checks a mulberry's branching rule.
data Options {
  // the shoot that each leaf becomes: F wood, L leaf, + - turn, [ ] fork
  rule: Text = rule.standard,
}

Options is cli.Cli { rule as "-r --rule RULE" }

fn main() -> u8 {
  options = cli.read<Options>("mulberry") catch e { return cli.report(e) }
  branching = rule.parse(options.rule) catch problem {
    return cli.report(cli.invalid("mulberry", problem.message))
  }

  Console.print("L -> {branching.text}")
  0
}
