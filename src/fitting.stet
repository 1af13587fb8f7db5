// Fits the mulberry to the silk in one scene. The foot of its trunk is at (0, 0).
import vectors { vec2 }
import ./tree { Crown, Point, Scene, Tree, scene_count }

const max_height = 585.0
const max_width = 860.0

// The old wood lengthens too, so the whole tree is drawn larger in each scene.
const stature: [F64; scene_count] = [0.62, 0.7, 0.78, 0.88, 1.0]
const trunk_girths: [F64; scene_count] = [6.5, 8.5, 11.0, 13.5, 17.0]

// The twigs get finer as they multiply, so that the few old boughs stand out at the end.
const twig_girths: [F64; scene_count] = [1.0, 0.8, 0.55, 0.4, 0.27]

// Where the tree falls on the silk. It depends only on the unpicked tree. `left` and `right` are
// how far the crown spreads from the trunk.
pub data View {
  trunk_girth: F64,
  twig_girth: F64,
  scale: F64,
  trunk: F64,
  level: F64,
  leaf_size: F64,
  left: F64,
  right: F64,
}

pub fn View.of(mulberry: Tree, scene: Scene) -> View {
  // A weeping tree gets a taller trunk, to keep its branches off the ground.
  (low, high) = bounds(mulberry.crowns[scene_count - 1])
  trunk = 0.35 - low.y
  scale = stature[scene] * min(max_height / (trunk + high.y), max_width / (high.x - low.x))

  crown = mulberry.crowns[scene]
  (leftmost, rightmost) = bounds(crown)
  leaf_size = min(30.0, 34.0 / F64(crown.leaves.size).pow(0.09))
  View {
    trunk_girth: trunk_girths[scene],
    twig_girth: twig_girths[scene],
    scale,
    trunk,
    level: F64(crown.level),
    leaf_size,
    left: leaf_size - leftmost.x * scale,
    right: leaf_size + rightmost.x * scale,
  }
}

// The corners of a box around the wood. Every leaf stands on wood.
fn bounds(crown: Crown) -> (Point, Point) {
  var low = vec2(0.0, 0.0), high = vec2(0.0, 0.0)
  for mark in crown.wood {
    if mark.shape is :limb(limb) { (low, high) = (low.min(limb.to), high.max(limb.to)) }
  }

  (low, high)
}

pub fn View.on_silk(self, point: Point) -> Point { vec2(point.x, -(point.y + @trunk)) * @scale }

// The thickness of wood at a level. It falls by the same ratio with each shoot, from the trunk's to
// a twig's.
pub fn View.girth(self, level: F64) -> F64 {
  @twig_girth * (@trunk_girth / @twig_girth).pow(1.0 - level / @level)
}
