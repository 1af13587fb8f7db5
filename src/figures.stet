// The people, as jointed puppets. Each is drawn facing right, about 64 tall, standing on (0, 0).
import markup
import vectors { vec2 }
import ./brush { Spot, band, cinnabar, line, number, outlined, placed }
import ./tree { Point }

pub table Person | size: F64 | jacket: Str | below: Str | hair: Str {
  grandmother    | 1.08      | "#8d8378"   | "#5e625f"  | "#d9d6cc"
  mother         | 1.14      | "#f1e8d0"   | "#6f908a"  | brush.black
  father         | 1.2       | "#6f8496"   | "#e9dfc4"  | brush.black
  child          | 0.8       | cinnabar    | "#f1e8d0"  | brush.black
  neighbor       | 1.2       | "#6d4468"   | "#4a4540"  | brush.black
}

pub type Facing = left | right

// Elbows and knees follow from these. `gaze` tips the head down, in degrees.
pub data Pose {
  hip: Spot = (0, -30),
  neck: Spot = (0.5, -51),
  near_hand: Spot = (7, -32),
  far_hand: Spot = (9, -34),
  near_foot: Spot = (-3, 0),
  far_foot: Spot = (5, 0),
  gaze: F64 = 0.0,
}

const skin = "#ecc9a0"

// `held` is drawn in the figure's own frame, between the body and the near arm.
pub fn paint(person: Person, at: Point, facing: Facing, pose: Pose, held: [Html] = []) -> Html {
  parts = arm(person, pose, pose.far_hand)
    + lower_body(person, pose)
    + jacket(person, pose)
    + [head(person, pose)]
    + held
    + arm(person, pose, pose.near_hand)

  mirror = if facing is :left { -1 } else { 1 }
  placed(at, ["<g class='{person.name}' transform='scale({mirror} 1)'>{parts}</g>"], person.size)
}

fn point(spot: Spot) -> Point { vec2(spot.0, spot.1) }

fn spot(at: Point) -> Spot { (at.x, at.y) }

// The joint between two bones of this length. A `side` of 1 bends it one way, and -1 the other. A
// limb that's asked to reach too far is drawn straight.
fn joint(from: Point, to: Point, bone: F64, side: F64) -> Point {
  half = (to - from) / 2.0
  bend = max(bone * bone - half.length_squared(), 0.0).sqrt()
  from + half + half.perpendicular().normalize_or_zero() * (bend * side)
}

fn arm(person: Person, pose: Pose, hand: Spot) -> List<Html> {
  shoulder = point(pose.neck).mix(point(pose.hip), 0.18)
  elbow = joint(shoulder, point(hand), 10.5, 1.0)
  cuff = elbow.mix(point(hand), 0.62)
  [
    band([spot(cuff), hand], 2.4, 2.6, skin),
    band([spot(shoulder), spot(elbow), spot(cuff)], 5.6, 4.8, person.jacket),
  ]
}

fn lower_body(person: Person, pose: Pose) -> List<Html> {
  var parts = List<Html>()
  wears_skirt = person is :grandmother | :mother
  for (x, y) in [pose.far_foot, pose.near_foot] {
    parts.push(line([(x - 1.5, y - 1.2), (x + 2.0, y - 0.8), (x + 5.5, y - 1.0)], 2.4))
    if not wears_skirt {
      ankle = vec2(x, y - 3.5)
      knee = joint(point(pose.hip), ankle, 13.6, -1.0)
      parts.push(band([pose.hip, spot(knee), spot(ankle)], 8.5, 4.0, person.below))
    }
  }

  if wears_skirt {
    ((x, y), back, front) = (pose.hip, pose.near_foot.0 - 7.0, pose.far_foot.0 + 4.0)
    hem: List<Spot> = [(front, -2), (front, -2), (x, -1.2), (back, -1.5), (back, -1.5)]
    parts.push(
      outlined(
        [(x + 5.0, y - 3.0), (x + 7.0, y / 2.0)] + hem + [(x - 7.0, y / 2.0), (x - 5.0, y - 3.0)],
        person.below,
      )
    )
    for pleat in [-3.0, 0.5, 3.5] {
      parts.push(
        line([(x + pleat, y + 6.0), (x + 1.2 * pleat, y / 2.0), (x + 1.7 * pleat - 1.0, -3)], 0.5)
      )
    }
  }

  parts
}

// A jacket with a crossed collar, which flares below its sash.
fn jacket(person: Person, pose: Pose) -> List<Html> {
  (neck, hip) = (point(pose.neck), point(pose.hip))
  forward = (neck - hip).perpendicular().normalize_or_zero()
  edge: List<Spot> = [
    (0, 2),
    (0.25, 5),
    (0.75, 5),
    (1.3, 7.5),
    (1.3, 7.5),
    (1.36, 0),
    (1.3, -8),
    (1.3, -8),
    (0.75, -5),
    (0.22, -5.8),
    (0, -2.5),
  ]
  collar: List<Spot> = [(0, -2), (0.2, 2), (0.42, 4.8)]
  sash: List<Spot> = [(0.78, -5.4), (0.82, 0), (0.78, 5.4)]
  [body, crossing, belt] = [edge, collar, sash].map(shape => {
    shape.map(((down, out)) => spot(neck.mix(hip, down) + forward * out))
  }) else panic("there are three shapes")

  [outlined(body, person.jacket), line(crossing, 1.0), line(belt, 1.8)]
}

fn head(person: Person, pose: Pose) -> Html {
  tuft: Html = match person {
    :grandmother => "<circle cx='-5' cy='-8' r='2.5'/>"
    :mother => "<ellipse cx='-2.5' cy='-12.3' rx='3.4' ry='2.7'/><path d='M-8-11 3-14' stroke='{cinnabar}' stroke-width='.8'/>"
    :father => "<path d='M-3.4-10C-4-15.5 1.5-15.5 1-10ZM-3-11Q-7-10-8.5-5Q-6-9-3-10Z'/>"
    :child => "<circle cx='-3.5' cy='-11' r='2'/><circle cx='2' cy='-11.8' r='2'/>"
    :neighbor => "<path d='M1.5-2.2 4.8-3Q5.5 1 4.6 4.5Q2 1.5 1.5-2.2Z'/>"
  }

  // Nobody in the family has a beard or a hat.
  hat: Html = if person is :neighbor {
    "<path class='hat' d='M-14-7Q-5-11 0-17Q5-11 14-7Q0-8.5-14-7Z' fill='{brush.straw}'/>"
  } else {
    ""
  }

  scale = if person is :child { 1.25 } else { 1.0 }
  placed(
    point(pose.neck),
    [
      """
        <g transform='rotate({number(pose.gaze)})' stroke='{brush.black}' stroke-width='.45'>
        <path d='M-2 .5V-2.5C-7-6-4-10.5 .5-10.5C4-10.5 5-8 4.8-6L5.7-4.3 4.6-3.9Q4.5-1 2-1.2V.8Z' fill='{skin}'/>
        <g fill='{person.hair}'>{tuft}<path d='M4.4-8.3C2.5-12.5-5.5-11.5-5-5.5Q-4.5-3-2-2.3L-.5-6Q1.5-8.5 4.4-8.3Z'/></g>
        <path d='M2.3-6.1h1.5' stroke-width='.7'/>{hat}</g>
        """,
    ],
    scale,
  )
}
