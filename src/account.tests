import ./captions
import ./rule
import ./samples { tree_with }
import ./selling { Sale, SaleScene }

// The numbers in some lines, in order, with or without commas.
fn numbers(lines: Str) -> List<Int> {
  lines.replace(",", "").replace(":", "").words().filter_map(word => word.to_int())
}

type Few = Int where 1 <= it <= 3000

test "the account adds up, and tells the same season as the scroll's captions" (
  leaf_count: rule.LeafCount,
  eggs: Few,
  sale_scene: SaleScene,
  count: Few,
  savings: season.Deposit,
) {
  mulberry = tree_with(leaf_count)
  deposit = each(0, savings % ((eggs + 1) / 2 + 1))
  year = season.raise(eggs, mulberry, Sale { scene: sale_scene, count }, deposit)
  account = write(year)
  lines = account.lines()

  var worms_gone = 0, leaves_gone = 0
  for scene in 0..5 {
    [_, sold, fed, starved, picked, left, cost] = numbers(lines[scene]) else panic("a bad line")
    tally = captions.of_scene(year, scene).tally.map(line => numbers(line))
    expect tally[0][..2] == [picked, left]
    expect (tally[1][0], tally[1][1..].sum()) == (fed, starved)
    expect tally[2..].sum(line => line[0]) == sold
    worms_gone += sold + starved
    leaves_gone += cost

    // So far, the pickings have cost all but what the hanging leaves would grow into.
    expect leaves_gone + left * leaf_count.pow(4 - scene) == mulberry.crowns[4].leaves.size
  }

  ending = captions.of_ending(year, mulberry)
  [cocoons, owed] = numbers(lines[5]) else panic("a bad ending")
  var told: List<Int> = [cocoons, eggs, owed]
  if deposit > 0 { told.push(deposit) }
  expect numbers(ending.tally.join(" ")) == told
  expect worms_gone + cocoons == eggs and owed >= 0
  expect lines[5].ends_with("coats kept") == (ending.title == "The spinning")
}
