// The branching rule, which spells out the shoot that a leaf turns into.

pub const standard = "F[++L]F[--L]+L"

pub const max_symbols = 60

// One more, and the tree would keep pace with the worms' hunger.
pub const max_leaves = 4

pub type LeafCount = Int where 1 <= it <= max_leaves

// A fork holds what stood between a pair of brackets.
pub type Step = wood | leaf | left | right | fork(List<Step>)

pub type Rule {
  pub readonly text: Text,
  pub readonly steps: List<Step>,
  pub readonly leaf_count: LeafCount,
}

pub table Problem | message: LogLine {
  unknown_symbol  | "a rule is made of F, L, +, -, [ and ]"
  too_long        | "a rule can have at most 60 symbols"
  unclosed_fork   | "the rule has a [ with no ]"
  unopened_fork   | "the rule has a ] with no ["
  no_wood         | "the rule needs an F, or the tree has no wood"
  no_leaves       | "the rule needs an L, or the tree has no leaves"
  too_many_leaves | "a rule can have at most 4 leaves, or the tree would keep pace with the worms"
}

// Spaces mean nothing, and are dropped.
pub fn parse(written: Str) -> Rule {
  text = written.replace(" ", "")
  var steps = List<Step>(), outer = List<List<Step>>()
  for at, symbol in text.bytes {
    if at == max_symbols { fail Problem.too_long }
    match symbol {
      'F' => steps.push(:wood)
      'L' => steps.push(:leaf)
      '+' => steps.push(:left)
      '-' => steps.push(:right)
      '[' => outer.push(replace(edit steps, []))
      ']' => {
        resumed = outer.pop() else fail Problem.unopened_fork
        inner = replace(edit steps, resumed)
        steps.push(:fork(inner))
      }
      else => fail Problem.unknown_symbol
    }
  }

  if not outer.is_empty() { fail Problem.unclosed_fork }
  if not text.has('F') { fail Problem.no_wood }
  if not text.has('L') { fail Problem.no_leaves }

  leaf_count = LeafCount.of(text.count("L")) else fail Problem.too_many_leaves
  Rule { text, steps, leaf_count }
}
