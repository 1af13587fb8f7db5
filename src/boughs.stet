// The tree's wood, as strokes on the silk. The painting, the turning of leaves and the child's seat
// all take a limb's dabs from here, so they agree on where it is.
import math { pi }
import vectors { vec2 }
import ./brush { Dab }
import ./fitting { View }
import ./tree { Limb, Point }

const trunk_bow = 0.09

// Where the brush touches the silk as it paints a limb, from the base to the end.
pub fn dabs(view: View, limb: Limb) -> List<Dab> {
  gnarled(view.on_silk(limb.from), view.on_silk(limb.to), limb.bow, along => {
    view.girth(limb.from_level + (limb.to_level - limb.from_level) * along)
  })
}

// The strokes of the trunk, and of the roots that it stands on.
pub fn bole(view: View) -> List<List<Dab>> {
  girth = view.trunk_girth
  foot = vec2(-0.6 * girth, -0.7 * girth)
  var strokes: List<List<Dab>> = [
    gnarled(foot, view.on_silk(tree.trunk_top), trunk_bow, along => girth * (1.25 - 0.25 * along)),
  ]
  for (x, y, bow) in [(-1.9, 0.9, -0.18), (-0.4, 1.1, -0.1), (1.7, 0.9, 0.2)] {
    (from, to) = (foot - vec2(0.0, 0.5 * girth), foot + vec2(x, y) * girth)
    strokes.push(gnarled(from, to, bow, along => girth * (1.0 - 0.9 * along)))
  }

  strokes
}

// The trunk that the sapling's leaves turn away from. It isn't quite the one in `bole`, which
// starts a little higher and to the left, is a quarter thicker there, and has roots. Using that one
// would turn some leaves another way.
pub fn rough_trunk(view: View) -> Limb {
  Limb {
    from: vec2(0.0, -view.trunk),
    to: tree.trunk_top,
    from_level: 0.0,
    to_level: 0.0,
    bow: trunk_bow,
  }
}

// A stroke that bows to one side, and swells at the joints, where the brush pauses.
fn gnarled(from: Point, to: Point, bow: F64, girth_at: fn(F64) -> F64) -> List<Dab> {
  span = to - from
  steps = (span.length() / 5.0).to_int_clamped(2, 12)
  List.filled_by(steps + 1, step => {
    along = F64(step) / F64(steps)
    bend = bow * ((pi * along).sin() + 0.35 * (2.0 * pi * along).sin())
    swell = 1.0 - 0.2 * (pi * along).sin() + 0.05 * (23.0 * along + 90.0 * bow).sin()
    Dab {
      center: from + span * along + span.perpendicular() * bend,
      radius: girth_at(along) * swell / 2.0,
    }
  })
}
