// The silkworm house, which is open at the front. Its (0, 0) is on the ground at its left.
import markup
import vectors { vec2 }
import ./brush { leaf_green, line, outlined, placed, straw, timber, wash, white }
import ./season { Season }
import ./tree { Scene, scene_count }

pub const floor = -9.0

const racks = 3
const shelves = 11
const rafters = -152.0

// Worms are spread thinner as they grow.
const worms_per_tray: [Int; scene_count] = [500, 200, 80, 33, 9]

// The trays that the whole hatch would need, or as many as the house holds.
fn tray_count(eggs: Int, scene: Scene) -> Int {
  min(eggs.ceil_div(worms_per_tray[scene]), racks * shelves)
}

// The racks fill evenly from the floor, until the last stage, when each goes straight to the top.
fn tray_place(tray: Int, scene: Scene) -> (Int, Int) {
  if scene == scene_count - 1 {
    (tray / shelves, tray % shelves)
  } else {
    (tray % racks, tray / racks)
  }
}

pub fn paint(year: Season, scene: Scene) -> List<Html> {
  var parts = frame()
  trays = tray_count(year.eggs(), scene)
  for index in 0..trays {
    (rack, shelf) = tray_place(index, scene)

    // The share of trays that's empty is that of worms that have starved or been sold, rounded
    // down.
    is_alive = i128(index) * year.eggs() < i128(trays) * year.stages[scene].fed
    at = vec2(172.0 - 57.0 * F64(rack), floor - 12.0 - 12.4 * F64(shelf))
    parts.push(placed(at, [if is_alive { full_tray(scene, index) } else { tray() }]))
  }

  parts + roof()
}

pub fn tray() -> Html {
  rim = outlined(
    [(-25, -3), (0, -3.4), (25, -3), (25, -3), (22, 2), (0, 3), (-22, 2), (-25, -3)],
    straw,
  )
  "<g class='tray'>{rim}{line([(-22, -0.6), (0, 0), (22, -0.6)], 0.4)}</g>"
}

// The worms hatch black, and turn white as they grow. `bedding` is the color of what they lie on.
pub fn full_tray(scene: Scene, index: Int, bedding: Str = leaf_green) -> Html {
  size = 0.8 + 0.55 * F64(scene)
  var worms = List<Html>()
  for worm in 0..5 {
    x = -16.0 + 8.0 * F64(worm) + 1.5 * F64(3 * index + 5 * worm).sin()
    lift = size * (0.6 + 0.5 * F64(index + 2 * worm).sin())
    worms.push(
      line(
        [(x - size, -4.6), (x, -5.2 - 0.3 * lift), (x + size, -4.6 - lift)],
        0.8 + 0.35 * F64(scene),
      )
    )
  }

  bed = wash([(-23, -3), (-17, -6.5), (-6, -6), (4, -7), (17, -6.2), (23, -3)], bedding)
  "<g class='worms'>{bed}<g fill='{if scene == 0 { brush.black } else { white }}'>{worms}</g></g>{tray()}"
}

// A piece of squared timber.
pub fn beam(from: brush.Spot, to: brush.Spot, width: F64) -> Html {
  brush.band([from, to], width, width, timber)
}

// The back wall, the plinth, the posts and the empty racks.
fn frame() -> List<Html> {
  var parts: List<Html> = [
    "<path d='M20 -9V-160H262V-9Z' fill='#cdb98d'/><path d='M20 -142V-160H262V-142Z' opacity='.1'/>",
    "<path d='M6 3 10 -9H272L276 3Z' fill='#bdb396'/>",
    line([(8, -9), (140, -9.6), (274, -9)], 1.2),
    line([(2, 3), (130, 3.5), (282, 3)], 1.3),
    "<rect x='214' y='-126' width='34' height='36' fill='#e9ddbb'/>",
  ]

  for stone in 0..9 {
    x = 10.0 + 32.8 * F64(stone)
    parts.push(line([(x, -9), (x + 0.8 * F64(stone - 4), 3)], 0.7))
  }

  for bar in 0..6 {
    x = 214.0 + 6.8 * F64(bar)
    parts.push(line([(x, -127), (x, -89)], 0.9))
  }

  parts.extend([beam((212, -126), (250, -126), 2.0), beam((212, -90), (250, -90), 2.0)])
  for shelf in 0..shelves {
    y = floor - 9.0 - 12.4 * F64(shelf)
    parts.push("<g opacity='.45'>{line([(26, y), (115, y), (204, y)], 0.7)}</g>")
  }

  for upright in 0..=racks {
    x = 29.5 + 57.0 * F64(upright)
    parts.push(beam((x, floor - 1.0), (x, rafters), 2.0))
  }

  parts
    + [beam((19, floor - 2.0), (19, rafters), 5.0), beam((263, floor - 2.0), (263, rafters), 5.0)]
}

// The tie beam, the ends of the rafters, and the thatch.
fn roof() -> List<Html> {
  var parts: List<Html> = [beam((10, rafters), (272, rafters), 4.5)]
  for rafter in 0..15 {
    x = 8.0 + 19.0 * F64(rafter)
    parts.push(beam((x, rafters - 3.0), (x + 0.06 * (141.0 - x), rafters - 18.0), 2.6))
  }

  parts.push(
    outlined(
      [
        (-14, -160),
        (-14, -160),
        (60, -166),
        (220, -166),
        (296, -160),
        (296, -160),
        (262, -187),
        (232, -228),
        (232, -228),
        (141, -224),
        (50, -228),
        (50, -228),
        (20, -187),
        (-14, -160),
      ],
      "#c2a468",
    )
  )

  var thatch = List<Html>()
  for stalk in 0..150 {
    // The golden ratio scatters them evenly.
    across = 2.0 * (0.618 * F64(stalk)).floor_mod(1.0) - 1.0
    (top, bottom) =
      (F64(stalk % 3) * 0.3 + 0.04, F64(stalk % 3) * 0.3 + 0.34 + 0.07 * F64(stalk).sin())
    thatch.push(
      line(
        [top, (top + bottom) / 2.0, bottom].map(down => {
          (141.0 + across * (89.0 + 34.0 * down + 26.0 * down * down), -224.0 + 60.0 * down)
        }),
        0.6,
      )
    )
  }

  parts + [
    "<g opacity='.55'>{thatch}</g>",
    line([(42, -232), (70, -226), (141, -224), (212, -226), (240, -232)], 4.0),
  ]
}
