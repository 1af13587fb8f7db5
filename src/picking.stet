// What becomes of each leaf of the unpicked tree.
import random
import ./rule { LeafCount }
import ./tree { Leaf, Scene, scene_count }

// A leaf is lost if it would have grown from one that was picked in an earlier scene.
pub type Fate = hanging | picked | lost

pub fn count(fates: [Fate], wanted: Fate) -> Int { fates.count(fate => fate == wanted) }

// The fates of the next scene's leaves, before any of them is picked.
pub fn regrow(fates: [Fate], leaf_count: LeafCount) -> List<Fate> {
  claim result.size == fates.size * leaf_count
  claim every index, fate in result {
    fate == if fates[index / leaf_count] is :hanging { Fate.hanging } else { Fate.lost }
  }

  claim count(result, :hanging) == count(fates, :hanging) * leaf_count

  grown = List.filled_by(fates.size * leaf_count, index => {
    if fates[index / leaf_count] is :hanging { Fate.hanging } else { Fate.lost }
  })

  proof hanging_leaves_multiply(fates, grown, leaf_count)
  grown
}

proof fn hanging_leaves_multiply(fates: [Fate], grown: [Fate], leaf_count: LeafCount) {
  require grown.size == fates.size * leaf_count
  require every index, fate in grown {
    (fate == :hanging) == (fates[index / leaf_count] == :hanging)
  }

  decreases fates.size
  claim grown.count(fate => fate == :hanging) == fates.count(fate => fate == :hanging) * leaf_count

  if fates.size > 0 {
    last = fates.size - 1
    (earlier, shoot) = (grown[..last * leaf_count], grown[last * leaf_count..])
    hanging_leaves_multiply(fates[..last], earlier, leaf_count)
    prove every fate in shoot { (fate == :hanging) == (fates[last] == :hanging) }
  }
}

pub spec fn is_next_in_line(index: Int, fates: [Fate], ranks: [Int]) -> Bool {
  0 <= index < ranks.size and ranks.size == fates.size and every other, fate in fates {
    if fate is :hanging { ranks[index] <= ranks[other] }
  }
}

// Picks `wanted` of the hanging leaves, starting with those of the lowest rank.
pub fn pick(edit fates: List<Fate>, ranks: [Int], wanted: Int) {
  require ranks.size == fates.size
  proved require ranks.size == fates.size, 0 <= wanted <= count(fates, :hanging)
  claim fates.size == (old fates).size
  claim every index, fate in fates {
    fate == (old fates)[index] or (fate is :picked and (old fates)[index] is :hanging)
  }

  claim count(fates, :picked) == count(old fates, :picked) + wanted
  claim count(fates, :hanging) == count(old fates, :hanging) - wanted

  // No leaf is picked while one of a lower rank is left hanging.
  claim every index, fate in fates {
    if fate != (old fates)[index] { is_next_in_line(index, fates, ranks) }
  }

  var order = List.filled_by(fates.size, index => index), taken = 0
  order.sort_by_int(index => ranks[index])
  for done, index in order {
    invariant fates.size == (old fates).size and 0 <= taken <= wanted
    invariant count(fates, :picked) == count(old fates, :picked) + taken
    invariant count(fates, :hanging) == count(old fates, :hanging) - taken
    invariant taken == wanted or every at in order[..done] { fates[at] is not :hanging }

    if taken < wanted and fates[index] is :hanging {
      fates[index] = :picked
      taken += 1
    }
  }
}

// Growing worms need the tender leaves at the tips, so the tree is cut back from the outside in. At
// the last stage they eat anything, so the family works outward, and the last leaves are the
// hardest to reach. Nobody picks in a straight line, so chance moves each leaf in or out a little.
pub fn ranks(leaves: [Leaf], scene: Scene) -> List<Int> {
  var rng = random.new(scene)
  leaves.map(leaf => {
    reach = leaf.at.y + 0.6 * leaf.at.x.abs() + 0.3 * rng.float()
    rank = 1000.0 * if scene < scene_count - 1 { -reach } else { reach }
    rank.to_int() else panic("a tree is only a few shoots high")
  })
}

// The leaf that any picking of these begins with.
pub fn first_to_go(leaves: [Leaf], scene: Scene) -> Int {
  ranks(leaves, scene).find_min_by(rank => rank) else panic("a crown has leaves")
}
