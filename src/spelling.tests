// Lets tests generate rules, as steps or from a seed.
import random
import ./rule { Step }

pub fn spell(steps: [Step]) -> Text {
  steps
    .map(step => match step {
      :wood => "F"
      :leaf => "L"
      :left => "+"
      :right => "-"
      :fork(inner) => "[{spell(inner)}]"
    })
    .join("")
}

// A rule that's accepted, which generated steps seldom make if they're long. Most are short, as
// people write them, and some lean far to one side.
pub fn drawn_rule(edit rng: random.Rng) -> Text {
  var symbols: List<Text> = ["F"] + List.filled(1 + rng.below(4), "L")
  kinds = ["F+-", "F++", "FFF+-", "F+++++"][rng.below(4)]
  for _ in 0..rng.below(if rng.chance(0.75) { 10 } else { 44 }) {
    symbols.push("{Char(kinds[rng.below(kinds.size)])}")
  }

  rng.shuffle(edit symbols)
  for _ in 0..rng.below(7) {
    opening = rng.below(symbols.size)
    symbols.insert(opening + 1 + rng.below(symbols.size - opening), "]")
    symbols.insert(opening, "[")
  }

  symbols.join("")
}

// Whether some L stands on an F.
pub fn has_leaf_on_wood(steps: [Step], is_on_wood: Bool = false) -> Bool {
  for at, step in steps {
    is_raised = is_on_wood or steps[..at].has(:wood)
    if step is :leaf and is_raised { return true }
    if step is :fork(inner) and has_leaf_on_wood(inner, is_raised) { return true }
  }

  false
}
