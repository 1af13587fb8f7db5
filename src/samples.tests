// The trees and seasons that tests start from.
import ./rule
import ./season { Deposit, Eggs, Season }
import ./selling { Sale }
import ./tree { Tree }

pub fn grown(rule_text: Str) -> Tree { tree.grow(rule.parse(rule_text)) }

pub fn standard_tree() -> Tree { grown(rule.standard) }

// How many leaves hang, and so the whole account, depends on nothing else in a rule.
pub fn tree_with(leaf_count: rule.LeafCount) -> Tree { grown("F{"L".repeat(leaf_count)}") }

pub fn standard_season(eggs: Eggs, sale: Sale? = none, deposit: Deposit = 0) -> Season {
  season.raise(eggs, standard_tree(), sale, deposit)
}
