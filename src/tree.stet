// The mulberry as it would grow if nobody picked it. Nothing here knows about the worms, so a
// branch is the same shape whether it lives or is lost.
//
// The crown starts at (0, 0), y points up, and the first shoot is 1 long.
import random
import vectors { Vec2, vec2 }
import ./rule { LeafCount, Rule, Step, leaves_in }

pub const scene_count = 5

pub type Scene = Int where 0 <= it < scene_count
pub type Point = Vec2<F64>

// A level counts shoots from the top of the trunk, with a fraction for the way along one. The lower
// it is, the older and thicker the wood.
pub data Limb { from: Point, to: Point, from_level: F64, to_level: F64, bow: F64 }

// A heading is in radians, clockwise from straight up.
pub data Leaf { at: Point, heading: F64 }

pub type Shape = limb(Limb) | leaf(Leaf)

// Names a leaf of the unpicked tree. With n leaves to a shoot, leaf i of one scene grows into the
// shoot that bears leaves n * i to n * i + n - 1 of the next.
pub data LeafId { scene: Scene, index: Size }

// `source` is the leaf that this is, or that it grew from. The sapling's wood has none.
pub data Mark { shape: Shape, source: LeafId? }

// The whole tree in one scene. `level` is that of its leaves.
pub data Crown { wood: List<Mark>, leaves: List<Leaf>, level: Int }

pub type Tree { pub readonly leaf_count: LeafCount, pub readonly crowns: List<Crown> }
  claim @crowns.size == scene_count
  claim every crown in @crowns { crown.leaves.size > 0 }
  claim every scene in 1..scene_count {
    @crowns[scene].leaves.size == @crowns[scene - 1].leaves.size * @leaf_count
  }

// Chosen by eye, for a standard tree that spreads wide and hides no leaf of the sapling.
const seed = 30

const turn = 0.42
const shortening = 0.9

pub fn grow(branching: Rule) -> Tree {
  claim result.leaf_count == leaves_in(branching.steps)

  var crown = Crown { wood: [], leaves: [Leaf { at: vec2(0.0, 0.0), heading: 0.0 }], level: 0 }
  for _ in 0..sapling_age(branching.leaf_count) { crown = sprout(crown, branching, none) }

  var crowns: List<Crown> = [crown]
  for scene in 0..scene_count - 1 { crowns.push(sprout(crowns[scene], branching, scene)) }

  Tree { leaf_count: branching.leaf_count, crowns }
}

// A sparse rule gets a longer start, so that the first picking isn't most of the tree.
fn sapling_age(leaf_count: LeafCount) -> Int {
  if leaf_count <= 2 { 4 } else { 2 }
}

// All that would be there to paint in a scene, if nobody had picked.
pub fn Tree.marks(self, scene: Scene) -> List<Mark> {
  crown = @crowns[scene]
  var marks = crown.wood
  for index, leaf in crown.leaves {
    marks.push(Mark { shape: :leaf(leaf), source: LeafId { scene, index } })
  }

  marks
}

// Turns every leaf into a shoot. `scene` is the one that shows `crown`, if any does.
fn sprout(crown: Crown, branching: Rule, scene: Scene?) -> Crown {
  claim result.leaves.size == crown.leaves.size * branching.leaf_count

  var next = Crown { wood: copy crown.wood, leaves: [], level: crown.level + 1 }
  steps_to_tip = F64(longest_run(branching.steps))
  for index, leaf in crown.leaves {
    var rng = random.stream(seed + crown.level, index)
    shoot = Shoot {
      source: scene.map(shown => LeafId { scene: shown, index }),
      step_length: shortening.powi(crown.level) / steps_to_tip,
      step_level: 1.0 / steps_to_tip,
      left: if rng.chance(0.5) { -turn } else { turn },
    }

    tip = Tip { at: leaf.at, heading: leaf.heading, level: F64(crown.level) }
    shoot.follow(branching.steps, tip, edit rng, edit next)
  }

  next
}

// The most steps of wood between the base of a shoot and one of its ends.
fn longest_run(steps: [Step]) -> Int {
  var run = 0, longest = 0
  for step in steps {
    match step {
      :wood => run += 1
      :fork(inner) => longest = max(longest, run + longest_run(inner))
      :leaf | :left | :right => {}
    }
  }

  max(run, longest)
}

// About half of the shoots are mirror images, which is why each has its own `left`.
data Shoot { source: LeafId?, step_length: F64, step_level: F64, left: F64 }

data Tip { at: Point, heading: F64, level: F64 }

fn Shoot.follow(self, steps: [Step], start: Tip, edit rng: random.Rng, edit crown: Crown) {
  claim crown.leaves.size == (old crown).leaves.size + leaves_in(steps)

  var tip = start
  for step in steps {
    match step {
      :wood => {
        // Wood wanders a little, and leans toward the light.
        heading = tip.heading + 0.2 * wobble(edit rng) - 0.13 * tip.heading.sin()
        length = @step_length * (1.0 + 0.25 * wobble(edit rng))
        limb = Limb {
          from: tip.at,
          to: tip.at + vec2(heading.sin(), heading.cos()) * length,
          from_level: tip.level,
          to_level: tip.level + @step_level,
          bow: 0.1 * wobble(edit rng),
        }

        crown.wood.push(Mark { shape: :limb(limb), source: @source })
        tip = Tip { at: limb.to, heading, level: limb.to_level }
      }
      :leaf => crown.leaves.push(Leaf { at: tip.at, heading: tip.heading })
      :left => tip.heading += @left
      :right => tip.heading -= @left
      :fork(inner) => @follow(inner, tip, edit rng, edit crown)
    }
  }
}

// A number from -1 to 1.
fn wobble(edit rng: random.Rng) -> F64 { 2.0 * rng.float() - 1.0 }
