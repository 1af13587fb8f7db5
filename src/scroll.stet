// Lays the scenes out along the handscroll, from left to right.
import markup
import vectors { vec2 }
import ./brush { black, number, placed, silk }
import ./ink
import ./portrait { View }
import ./season { Season }
import ./tree { Scene, Tree, scene_count }

const height = 760.0
const ground = 660.0

// A stretch of the scroll. Its (0, 0) is on the ground, at its left edge.
data Panel { width: F64, painting: Html }

pub fn paint(mulberry: Tree, year: Season) -> Text {
  var width = 0.0, paintings = List<Html>()
  for scene in 0..scene_count {
    panel = scene_panel(mulberry, year, scene)
    paintings.push(placed(vec2(width, ground), [panel.painting]))
    width += panel.width
  }

  (wide, high) = (number(width.ceil()), number(height))
  picture: Html = """
    <svg xmlns='http://www.w3.org/2000/svg' width='{wide}' height='{high}' viewBox='0 0 {wide} {high}' fill='{black}'>
    <title>The Last Mulberry Leaf</title>
    <defs>{portrait.leaf_shape}</defs>
    <rect width='{wide}' height='{high}' fill='{silk}'/>
    {paintings}</svg>

    """
  picture.xml()
}

fn scene_panel(mulberry: Tree, year: Season, scene: Scene) -> Panel {
  view = View.of(mulberry, scene)
  foot = vec2(view.left + 40.0, 0.0)
  Panel {
    width: foot.x + view.right + 40.0,
    painting: "<g class='scene'>{placed(foot, [view.paint(ink.divide(mulberry, year, scene))])}</g>",
  }
}
