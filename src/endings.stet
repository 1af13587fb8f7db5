// The two ways that the scroll can end. Each is drawn from x = 0, with the ground at y = 0.
import markup
import vectors { vec2 }
import ./brush { band, cinnabar, line, number, outlined, placed, straw, white }
import ./calligraphy
import ./figures { Pose }
import ./house { beam }
import ./household { carrying, grieving, sitting, walking }

pub data Tableau { width: F64, parts: List<Html> }

const columns = 10
const usual_rows = 12
const frame_width = 132.0

// There's room for this many frames. If they can't hold the harvest they're built taller, and
// share the extra rows in these proportions. That makes a hill, which is low under the caption.
const hill: List<Int> = [1, 6, 10, 13, 9, 4]

// How many rows each frame has.
fn frame_rows(cocoons: Int) -> List<Int> {
  needed = cocoons.ceil_div(columns)
  extra = needed - usual_rows * hill.size
  if extra <= 0 { return List.filled(needed.ceil_div(usual_rows), usual_rows) }

  List.filled_by(hill.size, index => {
    usual_rows
      + extra * hill[..index + 1].sum() / hill.sum()
      - extra * hill[..index].sum() / hill.sum()
  })
}

// Every cocoon is painted.
pub fn harvest(cocoons: Int) -> Tableau {
  frames = frame_rows(cocoons)
  var parts = List<Html>()
  for index, rows in frames {
    at = vec2(110.0 + frame_width * F64(index), 0.0)
    remaining = cocoons - columns * frames[..index].sum()
    parts.push(placed(at, frame(rows, min(columns * rows, remaining))))
  }

  end = 110.0 + frame_width * F64(frames.size)
  plucking = Pose { near_hand: (17, -50), far_hand: (19, -60), gaze: -10.0 }
  cheering = Pose { ..walking, near_hand: (14, -66), far_hand: (-13, -64), gaze: -20.0 }
  admiring = Pose { near_hand: (15, -36), far_hand: (17, -42), gaze: 10.0 }
  parts.extend([
    figures.paint(:mother, vec2(88.0, 10.0), :right, plucking),
    household.basket((60, 14), false),
    figures.paint(:grandmother, vec2(end + 16.0, 8.0), :left, admiring),
    figures.paint(:child, vec2(end + 62.0, 16.0), :right, cheering),
    figures.paint(:father, vec2(end + 128.0, 12.0), :left, Pose { ..sitting, gaze: -12.0 }),
    household.hen(vec2(end + 170.0, 15.0)),
  ])

  Tableau { width: max(end + 270.0, 520.0), parts }
}

// A standing lattice of straw, with a cell for each worm to spin in. It fills from the top.
fn frame(rows: Int, cocoons: Int) -> List<Html> {
  top = -32.0 - 10.5 * F64(rows)
  var parts: List<Html> = [
    beam((20, -150), (8, -4), 2.0),
    beam((96, -150), (108, -4), 2.0),
    "<rect y='{number(top)}' width='116' height='{number(-30.0 - top)}' fill='#b3914f'/>",
  ]
  for column in 1..columns {
    x = 3.0 + 11.0 * F64(column)
    parts.push(line([(x, top - 5.0), (x + 0.6, top / 2.0 - 16.0), (x, -25)], 0.6))
  }

  for row in 1..rows {
    y = top + 1.0 + 10.5 * F64(row)
    parts.push(line([(-4, y), (58, y + 0.6), (120, y)], 0.6))
  }

  for cell in 0..cocoons {
    at =
      "{number(8.5 + 11.0 * F64(cell % columns))} {number(top + 6.3 + 10.5 * F64(cell / columns))}"
    tilt = number(50.0 * F64(cell * cell).sin())
    color = if cell % 17 == 5 { "#f3d977" } else { white }
    parts.push(
      "<ellipse class='cocoon' rx='4.7' ry='3.1' fill='{color}' transform='translate({at}) rotate({tilt})'/>"
    )
  }

  parts + [
    beam((0, top - 8.0), (0, 3), 2.8),
    beam((116, top - 8.0), (116, 3), 2.8),
    beam((-5, top), (121, top), 2.4),
    beam((-5, -30), (121, -30), 2.4),
  ]
}

// The grandmother stays by the empty trays, and the others take the road to the pawnshop.
pub fn pawning() -> Tableau {
  var parts = List<Html>()
  for tray in 0..7 {
    parts.push(placed(vec2(72.0 + 2.5 * F64(tray * 2).sin(), 2.0 - 5.6 * F64(tray)), [
      house.tray(),
    ]))
  }

  holding = Pose { ..walking, near_hand: (14, -41), far_hand: (19, -44), gaze: 25.0 }
  tugging = Pose { ..walking, near_hand: (21, -44), far_hand: (18, -48), gaze: -15.0 }
  coats = [placed(vec2(-31.0, -48.0), coat("#3f5873")), placed(vec2(35.0, -48.0), coat("#7b5a4a"))]
  parts.extend([
    figures.paint(:grandmother, vec2(122.0, 8.0), :right, grieving),
    figures.paint(:child, vec2(212.0, 14.0), :right, tugging),
    figures.paint(:mother, vec2(242.0, 12.0), :right, holding, [
      placed(vec2(24.0, -44.0), coat(cinnabar), 0.72),
    ]),
    figures.paint(
      :father,
      vec2(385.0, 12.0),
      :right,
      carrying,
      [band([(-56, -46.5), (1, -50.5), (60, -46.5)], 1.6, 1.6, straw)] + coats,
    ),
    placed(vec2(530.0, 0.0), pawnshop()),
    placed(vec2(440.0, -400.0), geese()),
  ])

  Tableau { width: 825.0, parts }
}

// A quilted winter coat, hung by its sleeves from (0, 0).
fn coat(color: Str) -> List<Html> {
  half: List<brush.Spot> = [
    (4, -2),
    (20, 0),
    (20, 0),
    (20, 11),
    (20, 11),
    (9, 12),
    (9, 12),
    (13, 38),
    (13, 38),
  ]
  cloth = outlined(half + [(0, 39.5)] + half.reversed().map(((x, y)) => (-x, y)), color)
  var quilting = List<Html>()
  for x in [-6.0, -2.0, 2.0, 6.0] {
    quilting.push(line([(x, 14), (1.2 * x, 26), (1.5 * x, 37)], 0.5))
  }

  [
    "<g class='coat'>{cloth}{quilting}</g>",
    band([(4, -2), (0, 5), (-6, 11)], 2.6, 2.0, white),
    band([(-4, -2), (0, 3)], 2.6, 2.2, white),
    band([(19, 1), (19, 10)], 2.6, 2.6, white),
    band([(-19, 1), (-19, 10)], 2.6, 2.6, white),
  ]
}

// A tiled shop with a barred counter, and a banner that says "pawn".
fn pawnshop() -> List<Html> {
  var parts: List<Html> = [
    "<path d='M20 2V-122H180V2Z' fill='#ddd3b8'/><path d='M46 -52V-104H154V-52Z' opacity='.72'/>",
    line([(8, 3), (100, 3.5), (192, 3)], 1.3),
  ]

  for bar in 0..9 {
    parts.push(beam((52.0 + 12.0 * F64(bar), -103), (52.0 + 12.0 * F64(bar), -53), 1.8))
  }

  parts.extend([
    beam((40, -51), (160, -51), 4.0),
    beam((20, 0), (20, -122), 5.0),
    beam((180, 0), (180, -122), 5.0),
    outlined(
      [
        (-8, -128),
        (-8, -128),
        (24, -119),
        (176, -119),
        (208, -128),
        (208, -128),
        (180, -140),
        (160, -168),
        (160, -168),
        (40, -168),
        (40, -168),
        (20, -140),
        (-8, -128),
      ],
      "#79817f",
    ),
    line([(30, -177), (44, -168), (100, -167), (156, -168), (170, -177)], 4.0),
  ])

  for tile in -8..=8 {
    across = F64(tile)
    parts.push(
      line(
        [(100.0 + 7.0 * across, -167), (100.0 + 8.4 * across, -141), (100.0 + 10.4 * across, -120)],
        0.8,
      )
    )
  }

  parts + [
    beam((-22, 2), (-22, -215), 2.4),
    beam((-20, -206), (-66, -206), 1.6),
    outlined(
      [
        (-64, -205),
        (-26, -205),
        (-26, -205),
        (-28, -175),
        (-27, -142),
        (-27, -142),
        (-47, -149),
        (-47, -149),
        (-68, -141),
        (-68, -141),
        (-66, -175),
        (-64, -205),
      ],
      white,
    ),
    calligraphy.write(:pawn, vec2(-63.0, -196.0), 34.0),
  ]
}

// Geese going over, since winter will come all the same.
fn geese() -> List<Html> {
  List.filled_by(9, bird => {
    rank = F64((bird + 1) / 2)
    at = vec2(200.0 - 30.0 * rank, if bird % 2 == 0 { -15.0 * rank } else { 9.0 * rank })
    beat = 2.0 * F64(bird * 2).sin()
    placed(at, [
      line([(0, 0), (-4, -4), (-10, beat - 5.0)], 1.4),
      line([(0, 0), (4, -4.5), (9, beat - 6.0)], 1.4),
    ])
  })
}
