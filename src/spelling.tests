// Lets tests generate rules, as steps.
import ./rule { Step }

pub fn spell(steps: [Step]) -> Text {
  steps
    .map(step => match step {
      :wood => "F"
      :leaf => "L"
      :left => "+"
      :right => "-"
      :fork(inner) => "[{spell(inner)}]"
    })
    .join("")
}
