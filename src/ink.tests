import ./rule
import ./samples { grown }

table Sample | text: Str {
  standard   | rule.standard
  whip       | "FL"
  forked     | "F[+L]-L"
  midway     | "FLF[+F[-L]F]LF"
  bushy      | "F[+L][-L]F[+L]L"
}

// The model feeds the worms one at a time.
type SmallHatch = Int where 0 <= it <= 3000

fn limb_count(marks: [Mark]) -> Int { marks.count(mark => mark.shape is :limb(_)) }

fn leaf_count(marks: [Mark]) -> Int { marks.count(mark => mark.shape is :leaf(_)) }

// The spec's story, told by rewriting strings. A picked leaf is rubbed out of the living tree's.
test "the black is the picked grammar's tree, and with the pale it's the unpicked one's" (
  sample: Sample,
  eggs: SmallHatch,
) {
  mulberry = grown(sample.text)
  year = season.raise(eggs, mulberry)

  var unpicked = "L"
  for _ in 0..mulberry.crowns[0].level { unpicked = unpicked.replace("L", sample.text) }

  var living = copy unpicked, worms: Int = eggs, appetite = 1
  for scene in 0..5 {
    var bites = 0, fed = 0, leaves = living.count("L")
    while fed < worms and (bites >= appetite or leaves > 0) {
      if bites < appetite { (bites, leaves) = (bites + 1000, leaves - 1) }
      (bites, fed) = (bites - appetite, fed + 1)
    }

    living = keep_leaves(living, leaves)
    inked = divide(mulberry, year, scene)
    expect (limb_count(inked.black), leaf_count(inked.black)) == (living.count("F"), leaves)
    expect limb_count(inked.black + inked.pale) == unpicked.count("F")
    expect leaf_count(inked.black + inked.pale) == unpicked.count("L")

    (living, unpicked) = (living.replace("L", sample.text), unpicked.replace("L", sample.text))
    (worms, appetite) = (fed, appetite * 5)
  }

  expect year.cocoons() == worms
}

fn keep_leaves(word: Str, wanted: Int) -> Text {
  var kept = "", seen = 0
  for symbol in word.chars {
    if symbol == 'L' { seen += 1 }
    if symbol != 'L' or seen <= wanted { kept.push_char(symbol) }
  }

  kept
}

test "nothing black floats: it all joins the trunk through black wood" {
  mulberry = grown(each(Sample.all).text)
  year = season.raise(each(1, 300, 520, 2000), mulberry)
  var reached = Set.of([(F64(0).bits(), F64(0).bits())])
  for mark in divide(mulberry, year, each(0..5)).black {
    start = match mark.shape {
      :limb(limb) => limb.from
      :leaf(leaf) => leaf.at
    }

    expect reached.has((start.x.bits(), start.y.bits()))
    if mark.shape is :limb(limb) { reached.add((limb.to.x.bits(), limb.to.y.bits())) }
  }
}
