import vectors { vec2 }
import ./calligraphy { Character }
import ./rule
import ./samples { grown, standard_season, standard_tree, svg }
import ./selling { Sale }
import ./viewing { daubs, scenes, words_in }

// ## A scene's words

test "a caption accounts for every leaf and every worm" {
  year = standard_season(600)
  expect of_scene(year, 0).tally == ["1 leaf picked, 8 left", "600 worms fed"]
  expect of_scene(year, 4).tally
    == ["207 leaves picked, 0 left, 522 never grew", "331 worms fed, 269 starved"]
}

test "the last scene's verse follows how the worms fared" {
  (eggs, expected) = each(
    (300, "All are fed, and the tree is not yet bare."),
    (600, "The last leaf, and still they are hungry."),
    (1000, "They lift their heads, and nothing comes."),
    (2000, "The house is quiet."),
  )
  expect of_scene(standard_season(eggs), 4).verse == expected
}

test "a tree with one leaf is just enough for a thousand hatchlings" {
  year = season.raise(1000, grown("FL"))
  expect of_scene(year, 0).verse == "The last leaf is just enough."
}

test "a caption gives the worms that were really sold, even for nothing" {
  (count, line) = each((1, "1 worm sold for 0 cocoons"), (9999, "2,400 worms sold for 600 cocoons"))
  expect of_scene(standard_season(5000, Sale { scene: 2, count }), 2).tally[2] == line
}

// ## The ending's words

fn standard_ending(year: Season) -> Caption { of_ending(year, standard_tree()) }

test "the ending sets the cocoons against the debt" {
  caption = standard_ending(standard_season(601))
  expect caption.title == "The road to the pawnshop"
  expect caption.tally == ["268 cocoons from 601 eggs", "301 owed for the eggs"]
}

test "with no eggs, the ending's verse says that there's no silk" {
  expect standard_ending(standard_season(0)).verse.starts_with("No eggs, no silk")
}

test "the debt is called owed just if the coats are pawned" {
  expect standard_ending(standard_season(600)).tally[1] == "300 paid from the harvest"
  expect standard_ending(standard_season(800)).tally[1] == "400 owed for the eggs"
  expect standard_ending(standard_season(800, Sale { scene: 1, count: 700 })).tally[1]
    == "260 still owed after the sale"
}

test "a deposit is the ending's last line, whether or not it saves the coats" {
  expect standard_ending(standard_season(800, deposit: 304)).tally
    == ["96 cocoons from 800 eggs", "96 paid from the harvest", "304 paid as a deposit"]
  expect standard_ending(standard_season(5000, deposit: 1200)).tally
    == ["0 cocoons from 5,000 eggs", "1,300 owed for the eggs", "1,200 paid as a deposit"]
}

// ## A sale, in its scene and in the ending

test "a sale is told in its own scene, and the ending gives the debt that it left" {
  year = standard_season(800, Sale { scene: 3, count: 401 })
  expect [0, 1, 2, 3, 4].map(scene => of_scene(year, scene).tally.size) == [2, 2, 2, 3, 2]
  expect of_scene(year, 3).tally[1..] == ["399 worms fed", "401 worms sold for 133 cocoons"]
  expect standard_ending(year).tally == ["336 cocoons from 800 eggs", "267 paid from the harvest"]
}

test "a sale that's worth more than was owed is told at its full price" {
  year = standard_season(800, Sale { scene: 3, count: 401 }, 400)
  expect of_scene(year, 3).tally[2] == "401 worms sold for 133 cocoons"
  expect standard_ending(year).tally[..2]
    == ["336 cocoons from 800 eggs", "0 paid from the harvest"]
}

test "no verse takes sold worms for hungry ones" {
  (count, expected) =
    each((700, "A few leaves. Who would miss them?"), (800, "The house is quiet."))
  year = standard_season(800, Sale { scene: 1, count })
  expect of_scene(year, 1).verse == expected
  expect standard_ending(year).verse == "Not one went hungry, but too many were sold."
}

// ## In the scroll

test "the title gives the eggs and the rule, and each scene has its own caption" {
  picture = svg(1200, "F [+L] L")
  expect picture.contains("A household hatches 1,200 eggs.") and picture.contains("L → F[+L]L")
  expect scenes(picture)[0].contains("2 leaves picked, 14 left")
  expect scenes(picture)[1].contains("6 leaves picked, 22 left, 4 never grew")
}

fn has_character(stretch: Str, character: Character) -> Bool {
  stretch.contains(calligraphy.write(character, vec2(-2.0, 0.0), 48.0).xml())
}

test "each scene has its own numeral, title and tally" {
  (scene, numeral, title, tally) = each(
    (0, Character.one, "The hatching", "1 leaf picked, 8 left"),
    (1, Character.two, "After the first sleep", "3 leaves picked, 21 left, 3 never grew"),
    (2, Character.three, "After the second sleep", "15 leaves picked, 48 left, 18 never grew"),
    (3, Character.four, "After the third sleep", "75 leaves picked, 69 left, 99 never grew"),
    (4, Character.five, "After the great sleep", "207 leaves picked, 0 left, 522 never grew"),
  )
  picture = svg(600)
  words = words_in(daubs(picture), "scene {scene}")
  expect words.size == 4 and words[0] == title and words[2] == tally
  expect has_character(scenes(picture)[scene], numeral)
}

test "the ending's words and its character go with its picture" {
  (eggs, character, title, tally) = each(
    (600, Character.silk, "The spinning", "331 cocoons from 600 eggs"),
    (601, Character.coat, "The road to the pawnshop", "268 cocoons from 601 eggs"),
  )
  picture = svg(eggs)
  words = words_in(daubs(picture), "ending")
  expect words.size == 4 and words[0] == title and words[2] == tally
  expect has_character(picture, character)
}

test "the deposit's line is clear of the seal and the picture" {
  (eggs, text, deposit) = each(
    (800, rule.standard, 303),
    (800, rule.standard, 304),
    (1920, "FLLLL", 960),
    (Int.max_value(), rule.standard, 1 << 62),
  )
  ending = daubs(svg(eggs, text, deposit: deposit)).filter(daub => daub.is_in("ending"))
  words = words_in(ending, "ending")
  expect words.size == 5 and words[4] == "{deposit.with_commas()} paid as a deposit"

  // A letter is under 9 wide. It rises less than 15, and its tail drops less than 5.
  line = ending.last_where(daub => daub.tag == "text") else panic("there's a caption")
  (start, width) = (line.outline[0], 9.0 * F64(words[4].size))
  for point in ending.filter(daub => daub.tag != "text").flat_map(daub => daub.outline) {
    expect point.x > start.x + width or point.y < start.y - 15.0 or point.y > start.y + 5.0
  }
}
