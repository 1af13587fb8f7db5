// What the family is doing in each scene.
import markup
import vectors { vec2 }
import ./brush { Spot, band, leaf_green, line, number, outlined, placed, straw, white }
import ./figures { Pose }
import ./house { beam }
import ./season { Stage }
import ./tree { Point, Scene }

// Where things stand in a scene. `fork` is the height of the trunk, and `seat` is the child's
// place on the highest living bough.
pub data Yard { house: F64, tree: F64, fork: F64, seat: Point }

fn Yard.ladder_top(self) -> Point { vec2(@tree - 62.0, -(@fork + 20.0).clamp(60.0, 190.0)) }

pub const walking = Pose { hip: (0, -29), neck: (2.5, -50), near_foot: (-9, 0), far_foot: (8, 0) }
pub const grieving = Pose { neck: (4, -50), near_hand: (9.5, -52), far_hand: (8, -33), gaze: 28.0 }
const looking_up = Pose { neck: (-1, -51), gaze: -32.0 }

pub const sitting = Pose {
  hip: (0, -5),
  neck: (2, -25),
  near_hand: (13, -13),
  far_hand: (15, -15),
  near_foot: (17, 0),
  far_foot: (21, 0),
  gaze: 15.0,
}

const reaching = Pose { neck: (1, -51), near_hand: (17, -60), far_hand: (13, -67), gaze: -30.0 }

const stooping = Pose {
  hip: (-2, -29),
  neck: (8, -47),
  near_hand: (21, -33),
  far_hand: (16, -28),
  gaze: 25.0,
}

pub fn paint(stage: Stage, scene: Scene, yard: Yard) -> List<Html> {
  has_leaves = stage.picked() > 0
  outdoors = match scene {
    4 if stage.unsold() == 0 => parents_idle(yard) + [child_aloft(stage, yard)]
    4 => parents_searching(stage, yard) + [child_aloft(stage, yard)]
    _ if not has_leaves => empty_handed(yard)
    0 | 1 => with_hook(scene, yard)
    2 | 3 => with_ladder(scene, yard)
  }

  var people = [grandmother(stage, scene, vec2(yard.house + 228.0, house.floor))] + outdoors
  if stage.has_sale() { people.push(neighbor(scene, vec2(yard.house + 24.0, 69.0))) }
  people
}

// He passes in front of the house, with his back to the family. The worms travel on his own cloth,
// since they were sold before the picking.
fn neighbor(scene: Scene, at: Point) -> Html {
  var load = yoke()
  for x in [-29.0, 31.0] {
    load.push(
      line(
        [(x - 14.0, -16), (x - 12.0, -32), (x, -48), (x, -48), (x + 12.0, -32), (x + 14.0, -16)],
        0.6,
      )
    )
    for tray in 0..2 {
      load.push(
        placed(
          vec2(x, -15.0 - 8.0 * F64(tray)),
          [house.full_tray(scene, tray, figures.Person.neighbor.jacket)],
          0.62,
        )
      )
    }
  }

  figures.paint(:neighbor, at, :left, carrying, load)
}

// She tends the worms, and mourns any that starve, or an empty house.
fn grandmother(stage: Stage, scene: Scene, at: Point) -> Html {
  if stage.starved() > 0 or stage.unsold() == 0 {
    figures.paint(:grandmother, at, :left, grieving)
  } else if scene == 0 {
    feather = outlined([(21, -33), (29, -31), (37, -22), (27, -26), (21, -33)], white)
    figures.paint(:grandmother, at, :left, stooping, [feather])
  } else {
    height = -28.0 - 9.0 * F64(scene)
    lifting = Pose {
      near_hand: (15, height + 2.0),
      far_hand: (19, height + 1.0),
      gaze: 30.0 - 15.0 * F64(scene),
    }

    figures.paint(:grandmother, at, :left, lifting, [
      placed(vec2(22.0, height - 1.0), [heap(), house.tray()], 0.6),
    ])
  }
}

// Early on, the mother hooks down a leaf or two, and the child has time to play.
fn with_hook(scene: Scene, yard: Yard) -> List<Html> {
  hook = [
    line([(8, -36), (17, -92), (30, -150)], 1.3),
    line([(30, -149), (34, -153), (37, -146)], 1.1),
  ]
  holding = Pose { ..looking_up, near_hand: (10, -43), far_hand: (15, -60) }
  child = if scene == 0 {
    figures.paint(:child, vec2(yard.tree + 45.0, 12.0), :right, sitting)
  } else {
    figures.paint(
      :child,
      vec2(yard.tree - 125.0, 14.0),
      :left,
      Pose { ..walking, near_hand: (13, -36), far_hand: (18, -37) },
      [basket((19, -24), true)],
    )
  }

  [
    figures.paint(:mother, vec2(yard.tree - 62.0, 6.0), :right, holding, hook),
    child,
    hen(vec2(yard.tree + 92.0, 13.0)),
  ]
}

// Later the father climbs, and the mother carries.
fn with_ladder(scene: Scene, yard: Yard) -> List<Html> {
  top = yard.ladder_top()
  parts = [
    ladder(top),
    figures.paint(:father, top, :right, reaching),
    basket((yard.tree - 52.0, 14), true),
  ]
  if scene == 2 {
    offering = Pose { ..looking_up, near_hand: (12, -38), far_hand: (17, -40) }
    parts + [
      figures.paint(:mother, vec2(yard.tree - 122.0, 10.0), :right, offering, [
        basket((19, -27), true),
      ]),
      figures.paint(:child, vec2(yard.tree + 48.0, 12.0), :left, reaching),
    ]
  } else {
    load = yoke() + [cords(-27.0), basket((-27, -10), true), cords(29.0), basket((29, -10), true)]
    parts + [
      figures.paint(:mother, vec2(yard.tree - 150.0, 18.0), :left, carrying, load),
      figures.paint(:child, vec2(yard.tree + 48.0, 12.0), :right, stooping),
      basket((yard.tree + 72.0, 13), true),
    ]
  }
}

fn empty_handed(yard: Yard) -> List<Html> {
  [
    figures.paint(:father, vec2(yard.tree - 60.0, 8.0), :right, looking_up),
    basket((yard.tree - 92.0, 12), false),
    figures.paint(:child, vec2(yard.tree + 40.0, 10.0), :right, sitting),
  ]
}

// The ladder is too short now.
fn parents_searching(stage: Stage, yard: Yard) -> List<Html> {
  top = yard.ladder_top()
  [
    ladder(top),
    figures.paint(:father, top, :right, looking_up),
    figures.paint(:mother, vec2(yard.tree + 52.0, 12.0), :left, reaching),
    basket((yard.tree + 84.0, 16), stage.picked() > 0),
    basket((yard.tree - 112.0, 14), stage.picked() > 0 and not stage.is_bare()),
  ]
}

fn parents_idle(yard: Yard) -> List<Html> {
  idle = Pose { near_hand: (2, -26.5), far_hand: (4, -27), gaze: 18.0 }
  [
    figures.paint(:father, vec2(yard.tree - 62.0, 8.0), :right, idle),
    figures.paint(:mother, vec2(yard.tree + 52.0, 12.0), :left, idle),
    basket((yard.tree + 84.0, 16), false),
  ]
}

// If the tree was stripped at this stage, the child has its last leaf.
fn child_aloft(stage: Stage, yard: Yard) -> Html {
  perching = Pose {
    hip: (-1, -4),
    neck: (0, -25),
    near_hand: (13, -38),
    far_hand: (9, -8),
    near_foot: (10, 17),
    far_foot: (16, 14),
    gaze: -22.0,
  }

  leaf: Html = "<use class='last-leaf' href='#leaf' fill='{leaf_green}' transform='translate(13 -37) rotate(22) scale(25)'/>"
  has_last_leaf = stage.picked() > 0 and stage.is_bare()
  figures.paint(:child, yard.seat, :right, perching, if has_last_leaf { [leaf] } else { [] })
}

// A walker with a hand on a shoulder pole.
pub const carrying = Pose { ..walking, near_hand: (16, -49), far_hand: (-9, -31), gaze: 10.0 }

fn yoke() -> List<Html> { [band([(-33, -47), (1, -50.5), (35, -48)], 1.6, 1.6, straw)] }

fn cords(x: F64) -> Html {
  line([(x - 8.0, -23), (x, -48), (x, -48), (x + 8.0, -23)], 0.6)
}

// A mulberry ladder stands on its own legs, since the tree couldn't bear one.
fn ladder(top: Point) -> Html {
  height = 6.0 - top.y
  var parts: List<Html> = [beam((-6, 2), (-27, height), 2.4), beam((8, 2), (29, height), 2.4)]
  var down = 18.0
  while down < height - 8.0 {
    spread = 21.0 * down / height
    parts.push(beam((-8.0 - spread, down), (10.0 + spread, down), 1.6))
    down += 19.0
  }

  placed(top, parts + [beam((-11, 1.5), (14, 1.5), 3.0)])
}

pub fn basket(base: Spot, is_full: Bool) -> Html {
  var parts = List<Html>()
  if is_full { parts.push(placed(vec2(0.0, -11.0), [heap()], 0.45)) }
  parts.push(
    outlined(
      [(-10, -13), (10, -13), (10, -13), (9, -5), (6, 0), (-6, 0), (-9, -5), (-10, -13)],
      straw,
    )
  )
  for y in [-10.0, -6.5, -3.0] { parts.push(line([(-8.5, y), (0, y + 1.0), (8.5, y)], 0.5)) }
  placed(vec2(base.0, base.1), parts)
}

// Picked leaves are the only green ones.
fn heap() -> Html {
  var leaves = List<Html>()
  for at in -3..=3 {
    leaves.push(
      "<use href='#leaf' transform='translate({4 * at} 1) rotate({17 * at}) scale({number(20.0 - F64(at.abs()))})'/>"
    )
  }

  "<g fill='{leaf_green}'>{leaves}</g>"
}

pub fn hen(at: Point) -> Html {
  placed(at, [
    line([(-1, -5), (-2, 0), (-4, 0)], 0.7),
    line([(2, -5), (2, 0), (0, 0)], 0.7),
    brush.wash([(-11, -14), (-10, -18.5), (-8, -17), (-6, -18), (-6, -14)], brush.cinnabar),
    outlined(
      [
        (-13, -13),
        (-8, -15.5),
        (-4, -11),
        (3, -11),
        (9, -17),
        (9, -9),
        (3, -4),
        (-5, -5),
        (-9, -11),
        (-13, -13),
      ],
      "#b9834a",
    ),
    line([(-3, -9), (1, -7), (5, -9.5)], 0.6),
  ])
}
