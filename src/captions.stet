// The words on the scroll.
import ./bargain
import ./picking
import ./season { Ending, Season, Stage }
import ./tree { Scene, Tree }

// `tally` gives the numbers, a line at a time.
pub data Caption { title: Text, verse: Text, tally: List<Text> }

table scene_title(scene: Scene) -> Str {
  0 => "The hatching"
  1 => "After the first sleep"
  2 => "After the second sleep"
  3 => "After the third sleep"
  4 => "After the great sleep"
}

table usual_verse(scene: Scene) -> Str {
  0 => "Small as ants, swept up with a feather."
  1 => "A few leaves. Who would miss them?"
  2 => "The basket goes out twice a day."
  3 => "Their eating sounds like rain."
  4 => "All are fed, and the tree is not yet bare."
}

fn scene_verse(stage: Stage, scene: Scene) -> Str {
  if stage.unsold() == 0 {
    "The house is quiet."
  } else if stage.picked() == 0 {
    "They lift their heads, and nothing comes."
  } else if stage.starved() > 0 {
    "The last leaf, and still they are hungry."
  } else if stage.is_bare() {
    "The last leaf is just enough."
  } else {
    usual_verse(scene)
  }
}

pub fn of_scene(year: Season, scene: Scene) -> Caption {
  stage = year.stages[scene]
  (hanging, lost) = (stage.left(), picking.count(stage.fates, :lost))

  var tree_line = "{counted(stage.picked(), "leaf", "leaves")} picked, {hanging.with_commas()} left"
  if lost > 0 { tree_line.add(", {lost.with_commas()} never grew") }

  var worm_line = "{counted(stage.fed, "worm", "worms")} fed"
  if stage.starved() > 0 { worm_line.add(", {stage.starved().with_commas()} starved") }

  var tally: List<Text> = [tree_line, worm_line]
  if stage.has_sale() {
    price = counted(stage.sold.cocoons, "cocoon", "cocoons")
    tally.push("{counted(stage.sold.worms, "worm", "worms")} sold for {price}")
  }

  Caption { title: scene_title(scene), verse: scene_verse(stage, scene), tally }
}

table ending_title(ending: Ending) -> Str {
  :cocoons      => "The spinning"
  :pawned_coats => "The road to the pawnshop"
}

fn ending_verse(year: Season, mulberry: Tree) -> Str {
  if year.ending() is :cocoons {
    "The debt is paid, and the coats stay in the chest."
  } else if year.eggs() == 0 {
    "No eggs, no silk, and rice must still be bought."
  } else if year.stages.any(stage => stage.starved() != 0) {
    "The silk has failed. Winter is a long way off, they say."
  } else if bargain.sold_too_many(year, mulberry) {
    "Not one went hungry, but too many were sold."
  } else {
    "Not one went hungry, and still it was not enough."
  }
}

fn debt_words(year: Season) -> Str {
  if year.ending() is :cocoons {
    "paid from the harvest"
  } else if year.stages.any(stage => stage.has_sale()) {
    "still owed after the sale"
  } else {
    "owed for the eggs"
  }
}

pub fn of_ending(year: Season, mulberry: Tree) -> Caption {
  proved require year.was_raised_on(mulberry)

  // A sale is blamed just if it cost the coats, and hunger didn't.
  claim (result.verse == "Not one went hungry, but too many were sold.")
    == (year.ending() is :pawned_coats
      and year.stages.all(stage => stage.starved() == 0)
      and bargain.was_oversold(year, mulberry))

  var tally: List<Text> = [
    "{counted(year.cocoons(), "cocoon", "cocoons")} from {counted(year.eggs(), "egg", "eggs")}",
    "{year.debt().with_commas()} {debt_words(year)}",
  ]
  if year.deposit > 0 { tally.push("{year.deposit.with_commas()} paid as a deposit") }

  Caption { title: ending_title(year.ending()), verse: ending_verse(year, mulberry), tally }
}

pub fn counted(count: Int, one: Str, many: Str) -> Text {
  "{count.with_commas()} {if count == 1 { one } else { many }}"
}
