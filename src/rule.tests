import ./spelling { spell }

test "a rule is read into steps, with forks inside forks" {
  rule = parse("F [+F[-L]] L")
  expect rule.text == "F[+F[-L]]L"
  expect rule.leaf_count == 2
  expect rule.steps == [:wood, :fork([:left, :wood, :fork([:right, :leaf])]), :leaf]
}

test "each mistake in a rule is named" {
  expect parse("FLX") fails :unknown_symbol
  expect parse("F桑L") fails :unknown_symbol
  expect parse("F[L") fails :unclosed_fork
  expect parse("F]L[") fails :unopened_fork
  expect parse("") fails :no_wood
  expect parse("[+L]L") fails :no_wood
  expect parse("F[+F]") fails :no_leaves
}

test "a rule may reach its limits, but not pass them" {
  expect parse("FLLLL").leaf_count == 4
  expect parse("FLLLLL") fails :too_many_leaves
  expect parse("F".repeat(59) + "L").steps.size == 60
  expect parse("F".repeat(60) + "L") fails :too_long
}

test "steps that are spelled out read back the same, if they make a short shoot" (
  steps: List<Step>,
) {
  text = "F{spell(steps)}L"
  if text.size <= 60 and text.count("L") <= 4 {
    expect spell(parse(text).steps) == text
  } else {
    expect parse(text) fails :too_long | :too_many_leaves
  }
}
