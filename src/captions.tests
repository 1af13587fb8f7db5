import ./rule

fn standard_season(eggs: season.Eggs) -> Season {
  season.raise(eggs, tree.grow(rule.parse(rule.standard)))
}

test "a caption accounts for every leaf and every worm" {
  year = standard_season(600)
  expect of_scene(year, 0).tally == ["1 leaf picked, 8 left", "600 worms fed"]
  expect of_scene(year, 4).tally
    == ["207 leaves picked, 0 left, 522 never grew", "331 worms fed, 269 starved"]
}

test "the verse follows what happened" {
  (eggs, expected) = each(
    (300, "All are fed, and the tree is not yet bare."),
    (600, "The last leaf, and still they are hungry."),
    (1000, "They lift their heads, and nothing comes."),
    (2000, "The house is quiet."),
  )
  expect of_scene(standard_season(eggs), 4).verse == expected
}

test "a tree with one leaf is just enough for a thousand hatchlings" {
  year = season.raise(1000, tree.grow(rule.parse("FL")))
  expect of_scene(year, 0).verse == "The last leaf is just enough."
}

test "the ending sets the cocoons against the debt" {
  caption = of_ending(standard_season(601))
  expect caption.title == "The road to the pawnshop"
  expect caption.tally == ["268 cocoons from 601 eggs", "301 owed for the eggs"]
}

expect of_ending(standard_season(0)).verse.starts_with("No eggs, no silk")
