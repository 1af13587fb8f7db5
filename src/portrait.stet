// Paints the mulberry in one scene. The foot of its trunk is at (0, 0) on the silk.
import markup
import math { tau }
import vectors { vec2 }
import ./boughs
import ./brush { Dab, cinnabar, number }
import ./ink { Inked }
import ./picking { Fate }
import ./tree { Crown, Leaf, Limb, Mark, Point, Scene, Tree, scene_count }

const max_height = 585.0
const max_width = 860.0
const turns_in_a_circle = 15

// The old wood lengthens too, so the whole tree is drawn larger in each scene.
const stature: [F64; scene_count] = [0.62, 0.7, 0.78, 0.88, 1.0]
const trunk_girths: [F64; scene_count] = [6.5, 8.5, 11.0, 13.5, 17.0]

// The twigs get finer as they multiply, so that the few old boughs stand out at the end.
const twig_girths: [F64; scene_count] = [1.0, 0.8, 0.55, 0.4, 0.27]

// Where the tree falls on the silk. It depends only on the unpicked tree. `left` and `right` are
// how far the crown spreads from the trunk. `leaf_headings` has one for each of the scene's leaves.
pub data View {
  trunk_girth: F64,
  twig_girth: F64,
  scale: F64,
  trunk: F64,
  level: F64,
  leaf_size: F64,
  leaf_headings: List<F64>,
  left: F64,
  right: F64,
}

pub fn View.of(mulberry: Tree, scene: Scene) -> View {
  // A weeping tree gets a taller trunk, to keep its branches off the ground.
  (low, high) = bounds(mulberry.crowns[scene_count - 1])
  trunk = 0.35 - low.y
  scale = stature[scene] * min(max_height / (trunk + high.y), max_width / (high.x - low.x))

  crown = mulberry.crowns[scene]
  (leftmost, rightmost) = bounds(crown)
  leaf_size = min(30.0, 34.0 / F64(crown.leaves.size).pow(0.09))
  var view = View {
    trunk_girth: trunk_girths[scene],
    twig_girth: twig_girths[scene],
    scale,
    trunk,
    level: F64(crown.level),
    leaf_size,
    leaf_headings: fanned_out(crown.leaves),
    left: leaf_size - leftmost.x * scale,
    right: leaf_size + rightmost.x * scale,
  }

  if scene == 0 {
    view.uncover(picking.first_to_go(crown.leaves, scene), crown)
  }

  view
}

// The corners of a box around the wood. Every leaf stands on wood.
fn bounds(crown: Crown) -> (Point, Point) {
  var low = vec2(0.0, 0.0), high = vec2(0.0, 0.0)
  for mark in crown.wood {
    if mark.shape is :limb(limb) { (low, high) = (low.min(limb.to), high.max(limb.to)) }
  }

  (low, high)
}

// The way that each leaf is painted, so that none hides another on its tip.
fn fanned_out(leaves: [Leaf]) -> List<F64> {
  var headings = leaves.map(leaf => leaf.heading)
  indexes = List.filled_by(leaves.size, index => index)
  for _, on_tip in indexes.group_by(
    index => (leaves[index].at.x.bits(), leaves[index].at.y.bits())
  ) {
    for at, heading in fan(on_tip.map(index => leaves[index].heading)) {
      headings[on_tip[at]] = heading
    }
  }

  headings
}

// The circle around a tip has a place for each turn of the rule's, or for each leaf if that's more.
// A leaf takes the free place that's nearest its own heading.
fn fan(headings: [F64]) -> List<F64> {
  places = max(turns_in_a_circle, headings.size)
  spacing = tau / F64(places)
  var is_taken = List.filled(places, false), fanned = List<F64>()
  for heading in headings {
    own = ((heading - headings[0]) / spacing).round().to_int() else panic("a heading is finite")

    // This tries 0, 1, -1, 2, -2 and so on.
    var aside = 0
    while is_taken[(own + aside).floor_mod(places)] {
      aside = if aside > 0 { -aside } else { 1 - aside }
    }

    is_taken[(own + aside).floor_mod(places)] = true
    fanned.push(headings[0] + spacing * F64(own + aside))
  }

  fanned
}

// The sapling's picking may be a single leaf, and the wash is behind the ink. So the leaf that goes
// first turns clear of the wood, and then the others lean away from it. They do so whether or not
// it's picked, since the eggs mustn't change the tree.
fn View.uncover(edit self, first: Int, crown: Crown) {
  wood = [boughs.rough_trunk(self)] + tree.limbs_in(crown.wood)
  @turn_away(first, crown.leaves, wood.flat_map(limb => boughs.dabs(self, limb)))

  blade = @blade(crown.leaves[first].at, @leaf_headings[first])
  for index in 0..crown.leaves.size {
    if index != first { @turn_away(index, crown.leaves, [blade]) }
  }
}

// Moves a leaf to the free place on its tip where it overlaps these least, by as few turns as it
// can.
fn View.turn_away(edit self, index: Int, leaves: [Leaf], avoided: [Dab]) {
  (at, own) = (leaves[index].at, @leaf_headings[index])
  var taken = List<F64>()
  for other, leaf in leaves {
    if leaf.at == at { taken.push(@leaf_headings[other]) }
  }

  spacing = tau / F64(turns_in_a_circle)
  var places: List<F64> = [own]
  for turns in 1..=turns_in_a_circle / 2 {
    for heading in [own + spacing * F64(turns), own - spacing * F64(turns)] {
      // Places are a whole turn apart, so a leaf that's much nearer than that has this one.
      if taken.all(other => (other - heading).cos() < (0.6 * spacing).cos()) {
        places.push(heading)
      }
    }
  }

  @leaf_headings[index] = places.min_by(heading => {
    blade = @blade(at, heading)
    avoided.sum(dab => blade.overlap(dab))
  }) else panic("a leaf can stay where it is")
}

// A dab that holds all of a leaf but its stalk and its point.
fn View.blade(self, at: Point, heading: F64) -> Dab {
  (angle, size) = @fluttered(Leaf { at, heading })
  Dab {
    center: @on_silk(at) + vec2(angle.sin(), -angle.cos()) * (0.65 * size),
    radius: 0.33 * size,
  }
}

pub fn View.on_silk(self, point: Point) -> Point { vec2(point.x, -(point.y + @trunk)) * @scale }

// The thickness of wood at a level. It falls by the same ratio with each shoot, from the trunk's to
// a twig's.
pub fn View.girth(self, level: F64) -> F64 {
  @twig_girth * (@trunk_girth / @twig_girth).pow(1.0 - level / @level)
}

// The one leaf that all the others are copies of. It's about 1 long, and points up from its stalk.
pub const leaf_shape: Html = "<path id='leaf' d='M-.015 0V-.4C-.17-.3-.34-.42-.29-.62C-.25-.8-.08-.92 0-1.15C.06-.92 .28-.8 .3-.6C.33-.4 .17-.32 .015-.4V0Z'/>"

// `fates` has one for each of the scene's leaves. Those just picked are drawn in outline, in a thin
// red, over the gray of those that never grew. A leaf's outline is scaled along with it.
pub fn View.paint(self, inked: Inked, fates: [Fate]) -> Html {
  picked = inked.pale.filter(mark => is_just_picked(mark, fates))
  lost = inked.pale.filter(mark => not is_just_picked(mark, fates))
  bole = boughs.bole(self).map(dabs => brush.stroke_through(dabs))
  """
    <g class='pale' fill='#4b4f4c'>
    <g opacity='0.16' stroke='#4b4f4c' stroke-width='1.2'>{@wood(lost)}</g>
    <g opacity='0.3' fill-opacity='0.36'>{@foliage(lost)}</g>
    <g class='picked' opacity='0.42' fill='{cinnabar}' fill-opacity='0.22' stroke='{cinnabar}' stroke-width='0.05'>{@foliage(picked)}</g>
    </g>
    <g class='black'>
    {bole}
    <g>{@wood(inked.black)}</g>
    <g fill-opacity='0.8'>{@foliage(inked.black)}</g>
    </g>
    """
}

fn is_just_picked(mark: Mark, fates: [Fate]) -> Bool {
  mark.shape is :leaf(_) and mark.source is some(leaf) and fates[leaf.index] is :picked
}

fn View.wood(self, marks: [Mark]) -> List<Html> {
  tree.limbs_in(marks).map(limb => brush.stroke_through(boughs.dabs(self, limb)))
}

fn View.foliage(self, marks: [Mark]) -> List<Html> {
  marks.filter_map(mark => {
    :leaf(leaf) = mark.shape else return none
    id = mark.source else panic("a leaf's mark names that leaf")
    @leaf(Leaf { ..leaf, heading: @leaf_headings[id.index] })
  })
}

// Leaves flutter, so each is turned and sized a little differently, by where it hangs. Two on one
// tip turn together, so that neither hides the other. This gives the angle and the size.
fn View.fluttered(self, leaf: Leaf) -> (F64, F64) {
  flutter = (97.0 * leaf.at.x + 61.0 * leaf.at.y).sin()
  size = @leaf_size * (1.0 + 0.22 * (7.0 * flutter + 2.5 * leaf.heading).sin())
  (leaf.heading + 0.6 * flutter, size)
}

fn View.leaf(self, leaf: Leaf) -> Html {
  at = @on_silk(leaf.at)
  (angle, size) = @fluttered(leaf)
  "<use href='#leaf' transform='translate({number(at.x)} {number(at.y)}) rotate({number(angle.to_degrees())}) scale({number(size)})'/>"
}
