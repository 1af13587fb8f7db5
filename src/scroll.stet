// Lays the scenes out along the handscroll, from left to right.
import markup
import vectors { vec2 }
import ./brush { black, cinnabar, number, placed, silk }
import ./calligraphy { Character }
import ./captions { Caption }
import ./endings
import ./fitting { View }
import ./foliage
import ./house
import ./household { Yard }
import ./ink
import ./landscape
import ./portrait
import ./rule { Rule }
import ./season { Season }
import ./seating
import ./tree { Scene, Tree, scene_count }

const height = 760.0
const ground = 660.0
const tally_spacing = 21

// A stretch of the scroll. Its (0, 0) is on the ground, at its left edge.
data Panel { width: F64, painting: Html }

pub fn paint(branching: Rule, mulberry: Tree, year: Season) -> Text uses nothing {
  proved require identical(mulberry.branching, branching), year.was_raised_on(mulberry)

  var panels: List<Panel> = [title_panel(branching, year)]
  for scene in 0..scene_count { panels.push(scene_panel(mulberry, year, scene)) }
  panels.push(ending_panel(mulberry, year))

  var width = 0.0, paintings = List<Html>()
  for panel in panels {
    paintings.push(placed(vec2(width, ground), [panel.painting]))
    width += panel.width.ceil()
  }

  (wide, high) = (number(width), number(height))
  picture: Html = """
    <svg xmlns='http://www.w3.org/2000/svg' width='{wide}' height='{high}' viewBox='0 0 {wide} {high}' fill='{black}'
      font-family='Palatino, Georgia, Liberation Serif, serif'>
    <title>The Last Mulberry Leaf</title>
    <defs>{portrait.leaf_shape}{landscape.paints}</defs>
    <rect width='{wide}' height='{high}' fill='{silk}'/>
    {placed(vec2(0.0, ground), landscape.country(panels[0].width - 20.0, width))}
    {paintings}{landscape.mount(width, height)}</svg>

    """
  picture.xml()
}

fn title_panel(branching: Rule, year: Season) -> Panel {
  // The longest rule has to fit too.
  rule_size = min(17.0, 520.0 / F64(branching.text.size + 4))
  Panel {
    width: 470.0,
    painting: """
      <rect y='{number(-ground)}' width='450' height='{number(height)}' fill='#efe4c8'/>
      {calligraphy.write(:mulberry, vec2(145.0, -550.0), 210.0)}
      <g text-anchor='middle'>
      <text x='250' y='-255' font-size='30'>The Last Mulberry Leaf</text>
      <text x='250' y='-215' font-size='17' font-style='italic'>A household hatches {captions.counted(year.eggs(), "egg", "eggs")}.</text>
      <text x='250' y='-175' font-size='{number(rule_size)}' font-family='monospace' fill-opacity='0.7'>L → {branching.text}</text>
      </g>
      {seal(vec2(228.0, -125.0))}
      """,
  }
}

fn seal(corner: tree.Point) -> Html {
  placed(corner, [
    """
      <rect width='44' height='44' rx='4' fill='{cinnabar}' opacity='0.88'/>
      <g fill='{silk}'>{calligraphy.write(:mulberry, vec2(5.0, 4.0), 34.0)}</g>
      """,
  ])
}

fn scene_panel(mulberry: Tree, year: Season, scene: Scene) -> Panel {
  proved require year.was_raised_on(mulberry)

  view = View.of(mulberry, scene)
  foot = vec2(330.0 + max(view.left, 160.0), 0.0)
  headings = foliage.arrange(view, mulberry.crowns[scene], scene)
  inked = ink.divide(mulberry, year, scene)
  yard = Yard {
    house: 40.0,
    tree: foot.x,
    fork: view.trunk * view.scale,
    seat: foot + seating.find_seat(view, inked.black),
  }

  Panel {
    width: foot.x + max(view.right, 110.0) + 30.0,
    painting: """
      <g class='scene'>
      {inscription(calligraphy.numerals[scene], captions.of_scene(year, scene))}
      {placed(vec2(yard.house, 0.0), house.paint(year, scene))}
      {placed(foot, [portrait.paint(view, headings, inked, year.stages[scene].fates)])}
      {household.paint(year.stages[scene], scene, yard)}</g>
      """,
  }
}

fn ending_panel(mulberry: Tree, year: Season) -> Panel {
  proved require year.was_raised_on(mulberry)

  (character, tableau) = match year.ending() {
    :cocoons => (Character.silk, endings.harvest(year.cocoons()))
    :pawned_coats => (Character.coat, endings.pawning())
  }

  // The seal is stamped under the caption's last line.
  caption = captions.of_ending(year, mulberry)
  seal_top = -452 + tally_spacing * caption.tally.size
  Panel {
    width: tableau.width,
    painting: """
      <g class='ending'>
      {inscription(character, caption)}
      {tableau.parts}{seal(vec2(40.0, F64(seal_top)))}</g>
      """,
  }
}

fn inscription(character: Character, caption: Caption) -> Html {
  var tally = List<Html>()
  for row, words in caption.tally {
    tally.push("<text y='{140 + tally_spacing * row}'>{words}</text>")
  }

  placed(vec2(40.0, -595.0), [
    """
      {calligraphy.write(character, vec2(-2.0, 0.0), 48.0)}
      <text y='82' font-size='22'>{caption.title}</text>
      <text y='108' font-size='16' font-style='italic'>{caption.verse}</text>
      <g font-size='15' fill='#7d3022'>{tally}</g>
      """,
  ])
}
