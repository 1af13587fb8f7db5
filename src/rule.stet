// The branching rule, which spells out the shoot that a leaf turns into.

pub const standard = "F[++L]F[--L]+L"

pub const max_symbols = 60

// One more, and the tree would keep pace with the worms' hunger.
pub const max_leaves = 4

pub type LeafCount = Int where 1 <= it <= max_leaves

// A fork holds what stood between a pair of brackets.
pub type Step = wood | leaf | left | right | fork(List<Step>)

pub type Rule {
  pub readonly text: Text,
  pub readonly steps: List<Step>,
  pub readonly leaf_count: LeafCount,
}
  // The scroll's title shows `text`, the tree follows `steps`, and the season counts by
  // `leaf_count`.
  claim spelled(@steps) == @text.bytes
  claim @leaf_count == leaves_in(@steps) and wood_in(@steps) > 0
  claim @leaf_count == @text.bytes.count(symbol => symbol == 'L')

// These two count inside the forks too.
pub spec fn leaves_in(steps: [Step]) -> Int {
  steps.sum(step => match step {
    :leaf => 1
    :fork(inner) => leaves_in(inner)
    :wood | :left | :right => 0
  })
}

pub spec fn wood_in(steps: [Step]) -> Int {
  claim result >= 0

  steps.sum(step => match step {
    :wood => 1
    :fork(inner) => wood_in(inner)
    :leaf | :left | :right => 0
  })
}

spec fn spelled(steps: [Step]) -> [u8] {
  steps.flat_map(step => match step {
    :wood => ['F']
    :leaf => ['L']
    :left => ['+']
    :right => ['-']
    :fork(inner) => ['['] + spelled(inner) + [']']
  })
}

pub table Problem | message: LogLine {
  unknown_symbol  | "a rule is made of F, L, +, -, [ and ]"
  too_long        | "a rule can have at most 60 symbols"
  unclosed_fork   | "the rule has a [ with no ]"
  unopened_fork   | "the rule has a ] with no ["
  no_wood         | "the rule needs an F, or the tree has no wood"
  no_leaves       | "the rule needs an L, or the tree has no leaves"
  too_many_leaves | "a rule can have at most 4 leaves, or the tree would keep pace with the worms"
}

// Spaces mean nothing, and are dropped.
pub fn parse(written: Str) -> Rule {
  claim if succeeds { result.text == written.replace(" ", "") }

  text = written.replace(" ", "")
  var steps = List<Step>(), outer = List<List<Step>>()
  for at, symbol in text.bytes {
    invariant outer.flat_map(before => spelled(before) + ['[']) + spelled(steps) == text.bytes[..at]
    invariant outer.sum(before => leaves_in(before)) + leaves_in(steps)
      == text.bytes[..at].count(each => each == 'L')
    invariant outer.sum(before => wood_in(before)) + wood_in(steps)
      == text.bytes[..at].count(each => each == 'F')

    if at == max_symbols { fail Problem.too_long }
    match symbol {
      'F' => steps.push(:wood)
      'L' => steps.push(:leaf)
      '+' => steps.push(:left)
      '-' => steps.push(:right)
      '[' => outer.push(replace(edit steps, []))
      ']' => {
        resumed = outer.pop() else fail Problem.unopened_fork
        inner = replace(edit steps, resumed)
        steps.push(:fork(inner))
      }
      else => fail Problem.unknown_symbol
    }
  }

  if not outer.is_empty() { fail Problem.unclosed_fork }
  if not text.has('F') { fail Problem.no_wood }
  if not text.has('L') { fail Problem.no_leaves }

  leaf_count =
    LeafCount.of(text.bytes.count(symbol => symbol == 'L')) else fail Problem.too_many_leaves
  Rule { text, steps, leaf_count }
}
