// The trees, seasons and scrolls that tests start from.
import ./rule
import ./scroll
import ./season { Deposit, Eggs, Season }
import ./selling { Sale }
import ./tree { Tree }

// Trees that weep, sprawl, coil, or have all their leaves at the base.
pub const odd_rules: List<Text> = ["FL", "+++++++F[+L]L", "[++++FL][----FL]", "F+F+F+F+F+FL", "LLF"]

pub fn grown(rule_text: Str) -> Tree { tree.grow(rule.parse(rule_text)) }

pub fn standard_tree() -> Tree { grown(rule.standard) }

// How many leaves hang, and so the whole account, depends on nothing else in a rule.
pub fn tree_with(leaf_count: rule.LeafCount) -> Tree { grown("F{"L".repeat(leaf_count)}") }

pub fn standard_season(eggs: Eggs, sale: Sale? = none, deposit: Deposit = 0) -> Season {
  season.raise(eggs, standard_tree(), sale, deposit)
}

pub fn svg(
  eggs: Eggs,
  text: Str = rule.standard,
  sale: Sale? = none,
  deposit: Deposit = 0,
) -> Text {
  branching = rule.parse(text)
  mulberry = tree.grow(branching)
  scroll.paint(branching, mulberry, season.raise(eggs, mulberry, sale, deposit))
}
