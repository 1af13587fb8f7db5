// Paints the mulberry in one scene, with the wash behind the ink.
import markup
import ./boughs
import ./brush { cinnabar, number }
import ./fitting { View }
import ./foliage
import ./ink { Inked }
import ./picking { Fate }
import ./tree { Leaf, Mark }

// The one leaf that all the others are copies of. It's about 1 long, and points up from its stalk.
pub const leaf_shape: Html = "<path id='leaf' d='M-.015 0V-.4C-.17-.3-.34-.42-.29-.62C-.25-.8-.08-.92 0-1.15C.06-.92 .28-.8 .3-.6C.33-.4 .17-.32 .015-.4V0Z'/>"

// `headings` and `fates` have one for each of the scene's leaves. Those just picked are drawn in
// outline, in a thin red, over the gray of those that never grew. A leaf's outline is scaled along
// with it.
pub fn paint(view: View, headings: [F64], inked: Inked, fates: [Fate]) -> Html {
  picked = inked.pale.filter(mark => is_just_picked(mark, fates))
  lost = inked.pale.filter(mark => not is_just_picked(mark, fates))
  bole = boughs.bole(view).map(dabs => brush.stroke_through(dabs))
  """
    <g class='pale' fill='#4b4f4c'>
    <g opacity='0.16' stroke='#4b4f4c' stroke-width='1.2'>{paint_wood(view, lost)}</g>
    <g opacity='0.3' fill-opacity='0.36'>{paint_leaves(view, headings, lost)}</g>
    <g class='picked' opacity='0.42' fill='{cinnabar}' fill-opacity='0.22' stroke='{cinnabar}' stroke-width='0.05'>{paint_leaves(view, headings, picked)}</g>
    </g>
    <g class='black'>
    {bole}
    <g>{paint_wood(view, inked.black)}</g>
    <g fill-opacity='0.8'>{paint_leaves(view, headings, inked.black)}</g>
    </g>
    """
}

fn is_just_picked(mark: Mark, fates: [Fate]) -> Bool {
  mark.shape is :leaf(_) and mark.source is some(leaf) and fates[leaf.index] is :picked
}

fn paint_wood(view: View, marks: [Mark]) -> List<Html> {
  tree.limbs_in(marks).map(limb => brush.stroke_through(boughs.dabs(view, limb)))
}

fn paint_leaves(view: View, headings: [F64], marks: [Mark]) -> List<Html> {
  marks.filter_map(mark => {
    :leaf(leaf) = mark.shape else return none
    id = mark.source else panic("a leaf's mark names that leaf")
    paint_leaf(view, Leaf { ..leaf, heading: headings[id.index] })
  })
}

fn paint_leaf(view: View, leaf: Leaf) -> Html {
  at = view.on_silk(leaf.at)
  (angle, size) = foliage.fluttered(view, leaf)
  "<use href='#leaf' transform='translate({number(at.x)} {number(at.y)}) rotate({number(angle.to_degrees())}) scale({number(size)})'/>"
}
