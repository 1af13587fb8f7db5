// Lets tests see a scroll as a viewer would: what's painted, where it falls, and how dark it is.
// It reads only the SVG's text, and shares no code with the painting.
import vectors { Vec2, vec2 }

pub type Pixel = Vec2<F64>

// One painted element. `classes` has its own and those of the groups around it, and `source` is its
// tag and any words after that.
pub data Daub {
  tag: Text,
  classes: List<Text>,
  origin: Pixel,
  outline: List<Pixel>,
  fill: Text,
  fill_opacity: F64,
  group_opacity: F64,
  stroke: Text,
  stroke_width: F64,
  source: Text,
}

pub fn Daub.is_in(self, class: Str) -> Bool { @classes.any(each => each == class) }

// How far a point is from the edge of a stroke.
pub fn Daub.distance_to(self, point: Pixel) -> F64 {
  var nearest = F64.infinity()
  for at, from in @outline {
    edge = @outline[(at + 1) % @outline.size] - from
    along = (point - from).dot(edge.normalize_or_zero()).clamp(0.0, edge.length())
    nearest = min(nearest, (from + edge.normalize_or_zero() * along - point).length())
  }

  nearest
}

pub fn Daub.area(self) -> F64 {
  var twice = 0.0
  for at, from in @outline {
    twice += (from - @origin).perpendicular().dot(@outline[(at + 1) % @outline.size] - @origin)
  }

  twice.abs() / 2.0
}

// Whether a point is inside an outline, by how many times that winds around it.
fn encloses(corners: [Pixel], point: Pixel) -> Bool {
  var windings = 0
  for at, from in corners {
    to = corners[(at + 1) % corners.size]
    side = (to - from).cross(point - from)
    if from.y <= point.y < to.y and side > 0.0 { windings += 1 }
    if to.y <= point.y < from.y and side < 0.0 { windings -= 1 }
  }

  windings != 0
}

// The outline of the blade that every leaf copies. It's the curves of that path, and the straight
// lines before and after them are the stalk.
pub fn blade_in(svg: Str) -> List<Pixel> {
  (_, some(rest)) = svg.cut_text("id='leaf' d='") else panic("the leaf isn't defined")
  (stalk, some(curves)) = rest.cut('\'').0.cut_last('V').0.cut('C') else panic("it has no curves")
  [x, _, y] = path_numbers(stalk) else panic("its stalk isn't a move and a line")
  var corners: List<Pixel> = [vec2(x, y)]
  for curve in path_numbers(curves).chunks(6) {
    from = corners[corners.size - 1]
    [leaving, arriving, to] =
      curve.chunks(2).map(pair => vec2(pair[0], pair[1])) else panic("a curve has three points")
    for step in 1..=5 {
      t = F64(step) / 5.0
      middle = leaving.mix(arriving, t)
      corners.push(from.mix(leaving, t).mix(middle, t).mix(middle.mix(arriving.mix(to, t), t), t))
    }
  }

  corners
}

fn path_numbers(path: Str) -> List<F64> {
  spaced = path.replace("-", " -").replace("M", " ").replace("V", " ").replace("C", " ")
  numbers(spaced) else panic("can't follow {path}")
}

// Where a point of the defined leaf falls in this copy of it.
fn Daub.on_leaf(self, point: Pixel) -> Pixel {
  down = (@outline[0] - @outline[1]) / 1.15
  @origin + vec2(down.y, -down.x) * point.x + down * point.y
}

// The share of this leaf's blade that none of these leaves or strokes covers.
pub fn Daub.share_clear_of(self, others: [Daub], blade: [Pixel]) -> F64 {
  var clear = List<Pixel>()
  for row in 0..30 {
    for column in -10..10 {
      spot = vec2(F64(column) + 0.5, -F64(row)) * 0.04
      if encloses(blade, spot) { clear.push(@on_leaf(spot)) }
    }
  }

  whole = clear.size
  for other in others {
    cover = if other.tag == "use" {
      blade.map(corner => other.on_leaf(corner))
    } else {
      other.outline
    }

    var low = cover[0], high = cover[0]
    for corner in cover { (low, high) = (low.min(corner), high.max(corner)) }
    clear.retain(spot => spot.max(low).min(high) != spot or not encloses(cover, spot))
  }

  F64(clear.size) / F64(whole)
}

// Whether boxes of this size, one at each place, all stay clear of one another.
pub fn are_apart(places: [Pixel], width: F64, height: F64) -> Bool {
  for at, one in places {
    for other in places[..at] {
      if (one.x - other.x).abs() < width and (one.y - other.y).abs() < height { return false }
    }
  }

  true
}

// How much darker than white a color is, from 0 to 1.
pub fn darkness(color: Str) -> F64 {
  rgb = color.trim_prefix("#").parse_digits(16) else panic("{color} isn't a plain color")
  (red, green, blue) = (F64(rgb >> 16), F64((rgb >> 8) & 255), F64(rgb & 255))
  1.0 - (0.3 * red + 0.59 * green + 0.11 * blue) / 255.0
}

// What an element takes from the groups around it. `across` and `down` are its axes on the scroll.
data Frame {
  origin: Pixel = vec2(0.0, 0.0),
  across: Pixel = vec2(1.0, 0.0),
  down: Pixel = vec2(0.0, 1.0),
  classes: List<Text> = [],
  fill: Text = "#000000",
  fill_opacity: F64 = 1.0,
  group_opacity: F64 = 1.0,
  stroke: Text = "none",
  stroke_width: F64 = 1.0,
}

fn Frame.place(self, x: F64, y: F64) -> Pixel { @origin + @across * x + @down * y }

fn Frame.enter(self, tag: Str) -> Frame {
  var inner = copy self
  if attribute(tag, "class") is some(class) { inner.classes.push(class) }
  if attribute(tag, "fill") is some(fill) { inner.fill = fill }
  if attribute(tag, "stroke") is some(stroke) { inner.stroke = stroke }
  inner.stroke_width = measure(tag, "stroke-width") else @stroke_width
  inner.fill_opacity = measure(tag, "fill-opacity") else @fill_opacity
  inner.group_opacity *= measure(tag, "opacity") else 1.0
  for step in (attribute(tag, "transform") else "").split(')') {
    (name, some(arguments)) = step.trim().cut('(') else continue
    values = numbers(arguments) else panic("{step} has no numbers")
    (first, last) = (values[0], values[values.size - 1])
    (across, down) = (inner.across, inner.down)
    match name {
      "translate" => inner.origin = inner.place(first, last)
      "scale" => (inner.across, inner.down) = (across * first, down * last)
      "rotate" => {
        (sin, cos) = (first.to_radians().sin(), first.to_radians().cos())
        (inner.across, inner.down) = (across * cos + down * sin, down * cos - across * sin)
      }
      else => panic("can't follow {name}")
    }
  }

  inner
}

fn attribute(tag: Str, name: Str) -> Str? { (try tag.cut_text(" {name}='").1).cut('\'').0 }

pub fn measure(tag: Str, name: Str) -> F64? { (try attribute(tag, name)).to_float() }

fn numbers(text: Str) -> List<F64>? {
  var values = List<F64>()
  for word in text.words() { values.push(try word.to_float()) }
  values
}

// A brush stroke gives its corners, and a leaf its stalk and its tip. Anything else is one point.
fn outline(name: Str, tag: Str, frame: Frame) -> List<Pixel> {
  if name == "use" { return [frame.origin, frame.place(0.0, -1.15)] }
  if attribute(tag, "d") is some(path) and numbers(path.trim_chars(path_ends)) is some(values) {
    return values.chunks(2).map(pair => frame.place(pair[0], pair[1]))
  }

  [frame.place(measure(tag, "x") else 0.0, measure(tag, "y") else 0.0)]
}

const path_ends = ascii_set("MZ")

// All that's painted, from back to front. The scenes get the classes "scene 0" to "scene 4" too.
pub fn daubs(svg: Str) -> List<Daub> {
  var frames: List<Frame> = [Frame {}], painted = List<Daub>(), scene_count = 0
  for piece in svg.split('<') {
    (tag, some(_)) = piece.cut('>') else continue
    if tag.starts_with("/") {
      _ = frames.pop()
      continue
    }

    name = tag.cut(' ').0
    var frame = frames[frames.size - 1].enter(tag)
    if name == "defs" { frame.classes.push("defs") }
    if attribute(tag, "class") == "scene" {
      frame.classes.push("scene {scene_count}")
      scene_count += 1
    }

    if name is not "svg" | "g" | "title" and not frame.classes.any(class => class == "defs") {
      painted.push(Daub {
        tag: name,
        classes: frame.classes,
        origin: frame.origin,
        outline: outline(name, tag, frame),
        fill: frame.fill,
        fill_opacity: frame.fill_opacity,
        group_opacity: frame.group_opacity,
        stroke: frame.stroke,
        stroke_width: frame.stroke_width,
        source: piece,
      })
    }

    if not tag.ends_with("/") { frames.push(frame) }
  }

  painted
}

// The strokes or the leaves of one scene's tree, in black or in pale.
pub fn tree_daubs(painted: [Daub], scene: Int, class: Str, tag: Str) -> List<Daub> {
  painted.filter(daub => daub.is_in("scene {scene}") and daub.is_in(class) and daub.tag == tag)
}

// The top left and the bottom right of all that's in a class.
pub fn extent(painted: [Daub], class: Str) -> (Pixel, Pixel) {
  points = painted.filter(daub => daub.is_in(class)).flat_map(daub => daub.outline)
  var low = points[0], high = points[0]
  for point in points { (low, high) = (low.min(point), high.max(point)) }
  (low, high)
}

// The lines of text in a class, which have to go down the scroll without touching.
pub fn words_in(painted: [Daub], class: Str) -> List<Text> {
  lines = painted.filter(daub => daub.is_in(class) and daub.tag == "text")
  for at in 1..lines.size {
    expect lines[at].outline[0].y > lines[at - 1].outline[0].y + 16.0
  }

  lines.map(line => "{line.source.cut('>').1 else ""}")
}

// The SVG of each scene. The last one runs on to the end of the scroll.
pub fn scenes(picture: Str) -> List<Str> {
  picture.split_text("<g class='scene'>").list().last_items(5).map(it => it)
}

// The strokes and leaves in a scene's group of this class, which ends on a line of its own.
pub fn brushwork(scene: Str, class: Str) -> List<Text> {
  (_, some(rest)) = scene.cut_text("<g class='{class}'") else panic("the group is missing")
  (group, _) = rest.cut_text("\n</g>")
  tags = group.split('<').filter(tag => tag.starts_with("path") or tag.starts_with("use"))
  tags.map(tag => "{tag.trim()}")
}

test "a daub takes its place and its ink from the groups around it" {
  [stroke, leaf] = daubs("""
    <svg fill='#111111'><defs><path d='M0 0 1 1Z'/></defs>
    <g class='scene' opacity='.5' fill-opacity='.2' transform='translate(10 20) scale(-2 2)'>
    <g opacity='.5'><path fill='#222222' d='M1 2 3 4Z'/></g></g>
    <use transform='translate(5 5) rotate(90) scale(20)'/></svg>
    """)
    else panic("two things are painted")

  expect stroke.outline == [vec2(8.0, 24.0), vec2(4.0, 28.0)] and stroke.is_in("scene 0")
  expect stroke.fill == "#222222" and (stroke.fill_opacity, stroke.group_opacity) == (0.2, 0.25)
  expect (leaf.outline[1] - vec2(28.0, 5.0)).length() < 1e-9 and leaf.classes.is_empty()
  expect leaf.fill == "#111111" and (leaf.fill_opacity, leaf.group_opacity) == (1.0, 1.0)
}

test "a blade is hidden by just what lies on it" {
  picture = """
    <svg><defs><path id='leaf' d='M0 0V-.4C-.4-.4-.4-1 0-1C.4-1 .4-.4 0-.4V0Z'/></defs>
    <use transform='rotate(90) scale(20)'/><use transform='rotate(-90) scale(20)'/>
    <path d='M0 0 30 0 30 10 0 10Z'/></svg>
    """
  [leaf, opposite, stroke] = daubs(picture) else panic("three things are painted")
  shares = [leaf, opposite, stroke].map(other => leaf.share_clear_of([other], blade_in(picture)))
  expect shares == [0.0, 1.0, 0.5]
}
