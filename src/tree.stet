// The mulberry as it would grow if nobody picked it. Nothing here knows about the worms, so a
// branch is the same shape whether it lives or is lost.
//
// The crown starts at (0, 0), y points up, and the first shoot is 1 long.
part proofs/tree

import random
import vectors { Vec2, vec2 }
import ./rule { LeafCount, Rule, Step, leaves_in, wood_in }

pub const scene_count = 5

pub type Scene = Int where 0 <= it < scene_count
pub type Point = Vec2<F64>

// A level counts shoots from the top of the trunk, with a fraction for the way along one. The lower
// it is, the older and thicker the wood.
pub data Limb { from: Point, to: Point, from_level: F64, to_level: F64, bow: F64 }

// A heading is in radians, clockwise from straight up.
pub data Leaf { at: Point, heading: F64 }

pub type Shape = limb(Limb) | leaf(Leaf)

// Names a leaf of the unpicked tree. With n leaves to a shoot, leaf i of one scene grows into the
// shoot that bears leaves n * i to n * i + n - 1 of the next.
pub data LeafId { scene: Scene, index: Size }

// `source` is the leaf that this is, or that it grew from. The sapling's wood has none.
pub data Mark { shape: Shape, source: LeafId? }

pub fn limbs_in(marks: [Mark]) -> List<Limb> {
  marks.filter_map(mark => if mark.shape is :limb(limb) { limb } else { none })
}

// The whole tree in one scene. `level` is that of its leaves.
pub data Crown { wood: List<Mark>, leaves: List<Leaf>, level: Int }

// `branching` is the rule that it grew by.
pub type Tree {
  pub readonly branching: ProofOnly<Rule>,
  pub readonly leaf_count: LeafCount,
  pub readonly crowns: List<Crown>,
}
  claim @crowns.size == scene_count and @leaf_count == leaves_in(@branching.steps)
  claim every crown in @crowns { crown.leaves.size > 0 }
  claim every scene in 1..scene_count {
    @crowns[scene].leaves.size == @crowns[scene - 1].leaves.size * @leaf_count
  }

  claim is_sapling(@crowns[0])
  claim every scene in 0..scene_count - 1 {
    is_sprouted(@crowns[scene], @crowns[scene + 1], @branching, scene)
  }

// Whether a point is at `base`, or at the end of one of these limbs.
pub spec fn stands_on(point: Point, base: Point, wood: [Mark]) -> Bool {
  identical(point, base)
    or any mark in wood { mark.shape is :limb(limb) and identical(limb.to, point) }
}

// This wood and these leaves are one piece, which grows from `base`, and all the wood names
// `source`.
pub spec fn is_shoot(wood: [Mark], leaves: [Leaf], base: Point, source: LeafId?) -> Bool {
  every at, mark in wood {
    mark.source == source and mark.shape is :limb(limb) and stands_on(limb.from, base, wood[..at])
  } and every leaf in leaves { stands_on(leaf.at, base, wood) }
}

// It's all joined to the top of the trunk, and no picking can take its wood.
pub spec fn is_sapling(crown: Crown) -> Bool { is_shoot(crown.wood, crown.leaves, trunk_top, none) }

// The old wood stays as it was. After it comes one shoot for each leaf, in the leaves' order, with
// as much wood and as many leaves as the rule has. It grows from where its leaf hung, and names it.
pub spec fn is_sprouted(earlier: Crown, later: Crown, branching: Rule, scene: Scene?) -> Bool {
  (limbs, leaves) = (wood_in(branching.steps), branching.leaf_count)
  later.wood.size == earlier.wood.size + earlier.leaves.size * limbs
    and later.leaves.size == earlier.leaves.size * leaves
    and identical(later.wood[..earlier.wood.size], earlier.wood)
    and every index in 0..earlier.leaves.size { has_shoot(earlier, later, branching, scene, index) }
}

pub spec fn has_shoot(
  earlier: Crown,
  later: Crown,
  branching: Rule,
  scene: Scene?,
  index: Int,
) -> Bool {
  (limbs, leaves) = (wood_in(branching.steps), branching.leaf_count)
  (first_limb, first_leaf) = (earlier.wood.size + index * limbs, index * leaves)
  0 <= index < earlier.leaves.size
    and first_limb + limbs <= later.wood.size
    and first_leaf + leaves <= later.leaves.size
    and is_shoot(
      later.wood[first_limb..first_limb + limbs],
      later.leaves[first_leaf..first_leaf + leaves],
      earlier.leaves[index].at,
      if scene is some(shown) { LeafId { scene: shown, index } } else { none },
    )
}

pub const trunk_top: Point = vec2(0.0, 0.0)

// Chosen by eye, for a standard tree that spreads wide and hides no leaf of the sapling.
const seed = 30

// The turn of a + or a -, in radians.
pub const turn = 0.42

const shortening = 0.9

pub fn grow(branching: Rule) -> Tree uses nothing {
  claim identical(result.branching, branching)

  var crown = Crown { wood: [], leaves: [Leaf { at: trunk_top, heading: 0.0 }], level: 0 }
  for _ in 0..sapling_age(branching.leaf_count) {
    spec younger = crown
    crown = sprout(crown, branching, none)
    proof stays_a_sapling(younger, crown, branching)
  }

  var crowns: List<Crown> = [crown]
  for scene in 0..scene_count - 1 { crowns.push(sprout(crowns[scene], branching, scene)) }

  Tree { branching: proof_only(branching), leaf_count: branching.leaf_count, crowns }
}

// A sparse rule gets a longer start, so that the first picking isn't most of the tree.
fn sapling_age(leaf_count: LeafCount) -> Int {
  if leaf_count <= 2 { 4 } else { 2 }
}

// All that would be there to paint in a scene, if nobody had picked.
pub fn Tree.marks(self, scene: Scene) -> List<Mark> {
  spec wood = @crowns[scene].wood
  spec leaves = @crowns[scene].leaves
  claim result.size == wood.size + leaves.size and identical(result[..wood.size], wood)
  claim every index, leaf in leaves {
    identical(result[wood.size + index], Mark {
      shape: :leaf(leaf),
      source: LeafId { scene, index },
    })
  }

  crown = @crowns[scene]
  var marks = crown.wood
  for index, leaf in crown.leaves {
    marks.push(Mark { shape: :leaf(leaf), source: LeafId { scene, index } })
  }

  marks
}

// Turns every leaf into a shoot. `scene` is the one that shows `crown`, if any does.
fn sprout(crown: Crown, branching: Rule, scene: Scene?) -> Crown {
  claim is_sprouted(crown, result, branching, scene)

  var next = Crown { wood: copy crown.wood, leaves: [], level: crown.level + 1 }
  steps_to_tip = F64(longest_run(branching.steps))
  for index, leaf in crown.leaves {
    invariant next.wood.size == crown.wood.size + index * wood_in(branching.steps)
    invariant next.leaves.size == index * branching.leaf_count

    // A later shoot never disturbs an earlier one.
    invariant every done in 0..index { has_shoot(crown, next, branching, scene, done) }

    var rng = random.stream(seed + crown.level, index)
    shoot = Shoot {
      source: scene.map(shown => LeafId { scene: shown, index }),
      step_length: shortening.powi(crown.level) / steps_to_tip,
      step_level: 1.0 / steps_to_tip,
      left: if rng.chance(0.5) { -turn } else { turn },
    }

    tip = Tip { at: leaf.at, heading: leaf.heading, level: F64(crown.level) }
    shoot.follow(branching.steps, tip, edit rng, edit next)
  }

  next
}

// The most steps of wood between the base of a shoot and one of its ends.
fn longest_run(steps: [Step]) -> Int {
  var run = 0, longest = 0
  for step in steps {
    match step {
      :wood => run += 1
      :fork(inner) => longest = max(longest, run + longest_run(inner))
      :leaf | :left | :right => {}
    }
  }

  max(run, longest)
}

// About half of the shoots are mirror images, which is why each has its own `left`.
data Shoot { source: LeafId?, step_length: F64, step_level: F64, left: F64 }

data Tip { at: Point, heading: F64, level: F64 }

// All that was added to the crown is one shoot, and nothing else has changed.
spec fn is_extended(before: Crown, after: Crown, base: Point, source: LeafId?) -> Bool {
  (limbs, leaves) = (before.wood.size, before.leaves.size)
  limbs <= after.wood.size
    and leaves <= after.leaves.size
    and identical(after.wood[..limbs], before.wood)
    and identical(after.leaves[..leaves], before.leaves)
    and is_shoot(after.wood[limbs..], after.leaves[leaves..], base, source)
}

fn Shoot.follow(self, steps: [Step], start: Tip, edit rng: random.Rng, edit crown: Crown) {
  claim crown.leaves.size == (old crown).leaves.size + leaves_in(steps)
  claim crown.wood.size == (old crown).wood.size + wood_in(steps)
  claim is_extended(old crown, crown, start.at, @source)

  var tip = start
  for step in steps {
    invariant stands_on(tip.at, start.at, crown.wood[(old crown).wood.size..])

    match step {
      :wood => {
        // Wood wanders a little, and leans toward the light.
        heading = tip.heading + 0.2 * wobble(edit rng) - 0.13 * tip.heading.sin()
        length = @step_length * (1.0 + 0.25 * wobble(edit rng))
        limb = Limb {
          from: tip.at,
          to: tip.at + vec2(heading.sin(), heading.cos()) * length,
          from_level: tip.level,
          to_level: tip.level + @step_level,
          bow: 0.1 * wobble(edit rng),
        }

        crown.wood.push(Mark { shape: :limb(limb), source: @source })
        tip = Tip { at: limb.to, heading, level: limb.to_level }
      }
      :leaf => crown.leaves.push(Leaf { at: tip.at, heading: tip.heading })
      :left => tip.heading += @left
      :right => tip.heading -= @left
      :fork(inner) => @follow(inner, tip, edit rng, edit crown)
    }
  }
}

// A number from -1 to 1.
fn wobble(edit rng: random.Rng) -> F64 { 2.0 * rng.float() - 1.0 }
