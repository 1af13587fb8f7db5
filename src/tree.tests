import ./spelling { drawn_rule, has_leaf_on_wood }

fn leaf_counts(text: Str) -> List<Int> {
  grow(rule.parse(text)).crowns.map(crown => crown.leaves.size)
}

test "each scene has as many times more leaves as the rule has" {
  expect leaf_counts("FL") == [1, 1, 1, 1, 1]
  expect leaf_counts("F[+L]-L") == [16, 32, 64, 128, 256]
  expect leaf_counts(rule.standard) == [9, 27, 81, 243, 729]
  expect leaf_counts("F[+L][-L]F[+L]L") == [16, 64, 256, 1024, 4096]
}

test "old wood stays where it was" {
  crowns = grow(rule.parse(rule.standard)).crowns
  for scene in 1..scene_count {
    before = crowns[scene - 1].wood
    expect crowns[scene].wood[..before.size] == before
  }
}

test "a shoot starts at the leaf that it names, and bears the leaves that LeafId says" {
  // In this rule, each leaf is at the end of a limb, and the first limb is the shoot's base.
  crowns = grow(rule.parse("F[+FL][-FL]FL")).crowns
  for scene in 0..scene_count - 1 {
    next = crowns[scene + 1]
    for index, leaf in crowns[scene].leaves {
      shoot = next.wood.filter(mark => mark.source == LeafId { scene, index })
      limbs = shoot.filter_map(mark => if mark.shape is :limb(limb) { limb } else { none })
      expect limbs.size == 4 and limbs[0].from == leaf.at
      expect limbs[1..].map(limb => limb.to)
        == next.leaves[3 * index..3 * index + 3].map(it => it.at)
    }
  }
}

test "a fork comes back to where it left, and its two turns go opposite ways" {
  crown = grow(rule.parse("F[+L][-L]L")).crowns[0]
  [one, other, straight, ..] = crown.leaves else panic("a shoot has three leaves")
  expect one.at == straight.at and other.at == straight.at
  expect (one.heading + other.heading).is_near(2.0 * straight.heading, 1e-9)
  expect (one.heading - straight.heading).abs().is_near(turn, 1e-9)
}

expect longest_run(rule.parse("F[FF[F]L]F").steps) == 4

// The claims tell leaves apart by where they hang, but two can share a tip, as these do.
test "a shoot sets out the way that its own leaf pointed, give or take its wandering" {
  crowns = grow(rule.parse("F[+++L][---L]")).crowns
  for scene in 0..scene_count - 1 {
    for mark in crowns[scene + 1].wood[crowns[scene].wood.size..] {
      (:limb(limb), some(source)) = (mark.shape, mark.source) else panic("new wood has a source")
      heading = crowns[scene].leaves[source.index].heading
      way = (limb.to - limb.from).normalize_or_zero()
      expect way.dot(vec2(heading.sin(), heading.cos())) > F64(20).to_radians().cos()
    }
  }
}

test "a turn is about 24 degrees, and about half of the shoots are mirrored" {
  leaves = grow(rule.parse("F[+L][-L]L")).crowns[4].leaves
  turns = leaves.chunks(3).map(shoot => (shoot[0].heading - shoot[2].heading).to_degrees())
  expect turns.all(degrees => degrees.abs().is_near(24.0, 0.5))
  expect (F64(turns.count(degrees => degrees > 0.0)) / F64(turns.size)).is_near(0.5, 0.1)
}

test "every leaf grows at the top of the trunk just if no L stands on an F" (seed: u32) {
  var rng = random.new(seed)
  branching = rule.parse(each("[+L][-L]F", "[F]L", "F[+L][-L]", "[FL]", drawn_rule(edit rng)))
  for crown in grow(branching).crowns {
    expect crown.leaves.all(leaf => leaf.at == trunk_top) != has_leaf_on_wood(branching.steps)
  }
}
