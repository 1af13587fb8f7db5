// Brushwork, as pieces of SVG. On the silk, y points down.
import markup
import math { pi }
import vectors { vec2 }
import ./tree { Point }

// A point that's short to write, for drawings that are listed by hand.
pub type Spot = (F64, F64)

// The round patch of silk that one touch of the brush covers.
pub data Dab { center: Point, radius: F64 }

// How much of the line through their centers is in both.
pub fn Dab.overlap(self, other: Dab) -> F64 {
  depth = @radius + other.radius - (@center - other.center).length()
  depth.clamp(0.0, 2.0 * min(@radius, other.radius))
}

pub const black = "#1d1a17"
pub const cinnabar = "#b2402c"
pub const leaf_green = "#5c7a48"
pub const straw = "#d6b671"
pub const timber = "#8d6a43"
pub const white = "#fbf6e6"
pub const silk = "#e6d5ae"

// A line that's pressed down at its start, and lifted toward its end. It takes its group's fill.
pub fn line(spots: [Spot], width: F64 = 1.0) -> Html {
  spine = curve(spots)
  stroke(spine, along => width * (0.3 + 0.8 * (pi * (0.08 + 0.92 * along.pow(0.7))).sin()))
}

// `width_at` is given the way along the stroke, from 0 to 1.
fn stroke(spine: [Point], width_at: fn(F64) -> F64) -> Html {
  stroke_through(List.filled_by(spine.size, at => {
    Dab { center: spine[at], radius: width_at(F64(at) / F64(spine.size - 1)) / 2.0 }
  }))
}

// A stroke with rounded ends, which is as wide as each dab that it passes through.
pub fn stroke_through(dabs: [Dab]) -> Html {
  require dabs.size >= 2

  // The outline goes out along the near side, and comes back along the far one.
  last = dabs.size - 1
  var corners = List<Point>(), far_side = List<Point>()
  corners.reserve(2 * dabs.size + 4)
  far_side.reserve(dabs.size)
  for at, dab in dabs {
    direction = (dabs[min(at + 1, last)].center - dabs[max(at - 1, 0)].center).normalize_or_zero()
    (point, ahead) = (dab.center, direction * dab.radius)
    aside = ahead.perpendicular()
    if at == 0 {
      corners.extend([point - ahead * 0.8 - aside * 0.5, point - ahead * 0.8 + aside * 0.5])
    }

    corners.push(point + aside)
    far_side.push(point - aside)
    if at == last {
      corners.extend([point + ahead * 0.8 + aside * 0.5, point + ahead * 0.8 - aside * 0.5])
    }
  }

  for corner in reverse far_side { corners.push(corner) }
  "<path d='{outline(corners)}'/>"
}

// A flat wash of color inside a curve.
pub fn wash(spots: [Spot], color: Str) -> Html {
  "<path fill='{color}' d='{outline(curve(spots))}'/>"
}

// A wash with a line around it.
pub fn outlined(spots: [Spot], color: Str) -> Html {
  "<path fill='{color}' stroke='{black}' stroke-width='.6' stroke-linejoin='round' d='{outline(curve(spots))}'/>"
}

// A colored stroke with a line around it, such as a sleeve or a post.
pub fn band(spots: [Spot], from_width: F64, to_width: F64, color: Str) -> Html {
  body = stroke(curve(spots), along => from_width + (to_width - from_width) * along)
  "<g fill='{color}' stroke='{black}' stroke-width='.55' stroke-linejoin='round'>{body}</g>"
}

// Moves a drawing's (0, 0) to `at`.
pub fn placed(at: Point, parts: [Html], scale: F64 = 1.0) -> Html {
  "<g transform='translate({number(at.x)} {number(at.y)}) scale({number(scale)})'>{parts}</g>\n"
}

pub fn number(value: F64) -> Text {
  require value.is_finite()

  "{value.round_to(2)}"
}

fn outline(points: [Point]) -> Text {
  pairs = points.map(point => "{number(point.x)} {number(point.y)}")
  "M{pairs.join(" ")}Z"
}

// Points along a Catmull-Rom spline through the spots. A spot that's given twice makes a corner.
fn curve(spots: [Spot]) -> List<Point> {
  require spots.size >= 2

  knots = spots.map(((x, y)) => vec2(x, y))
  last = knots.size - 1
  var points: List<Point> = [knots[0]]
  for at in 0..last {
    (before, from, to) = (knots[max(at - 1, 0)], knots[at], knots[at + 1])
    if from == to { continue }

    (leaving, arriving) = (from + (to - before) / 6.0, to - (knots[min(at + 2, last)] - from) / 6.0)
    for step in 1..=4 {
      t = F64(step) / 4.0
      middle = leaving.mix(arriving, t)
      points.push(from.mix(leaving, t).mix(middle, t).mix(middle.mix(arriving.mix(to, t), t), t))
    }
  }

  points
}
