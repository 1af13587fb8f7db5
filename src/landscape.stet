// What lies behind and around the story: far hills, the ground, and the silk that it's mounted on.
import markup
import random
import vectors { vec2 }
import ./brush { Spot, line, number, placed, wash }

// The hills are blue-green, so that they can't be taken for the gray of the lost branches.
pub const paints: Html = """
  <linearGradient id='hill' x2='0' y2='1'><stop stop-color='#4f8583' stop-opacity='.28'/><stop offset='.85' stop-color='#8fa578' stop-opacity='0'/></linearGradient>
  <linearGradient id='earth' x2='0' y2='1'><stop stop-color='#a98b4f' stop-opacity='0'/><stop offset='.4' stop-color='#a98b4f' stop-opacity='.25'/><stop offset='1' stop-color='#8c8a52' stop-opacity='.2'/></linearGradient>
  <pattern id='brocade' width='14' height='14' patternUnits='userSpaceOnUse'><rect width='14' height='14' fill='#4c5f60'/><path d='M0 7 7 0 14 7 7 14ZM6 7h2' fill='none' stroke='#a9a780' stroke-width='.7' opacity='.6'/></pattern>
  <filter id='age' x='0' y='0' width='1' height='1'><feTurbulence type='fractalNoise' baseFrequency='.005 .012' numOctaves='4' stitchTiles='stitch'/><feColorMatrix values='0 0 0 0 .3 0 0 0 0 .17 0 0 0 0 .04 .24 0 0 0 -.08'/></filter>
  <pattern id='stains' width='1000' height='760' patternUnits='userSpaceOnUse'><rect width='1000' height='760' fill='none' filter='url(#age)'/></pattern>
  """

// The country from x = `from` to `to`, with the ground at y = 0.
pub fn country(from: F64, to: F64) -> List<Html> {
  var rng = random.new(1145), parts = List<Html>()
  var x = from + 260.0
  while x < to - 260.0 {
    parts.push(placed(vec2(x, -45.0 - 50.0 * rng.float()), [hill(edit rng)]))
    x += 70.0 + 330.0 * rng.float().powi(2)
  }

  parts.push(
    "<rect x='{number(from)}' y='-45' width='{number(to - from)}' height='145' fill='url(#earth)'/>"
  )
  x = from + 40.0
  while x < to - 90.0 {
    growth = if rng.chance(0.13) { rock(edit rng) } else { grass(edit rng) }
    parts.push(placed(vec2(x, 36.0 + 32.0 * rng.float()), growth))
    x += 25.0 + 70.0 * rng.float()
  }

  parts
}

fn hill(edit rng: random.Rng) -> Html {
  (reach, height) = (150.0 + 100.0 * rng.float(), 70.0 + 120.0 * rng.float().powi(2))
  var ridge: List<Spot> = [(-reach, 0.0)]
  for step in -7..=7 {
    across = F64(step) / 8.0
    rise = (-4.0 * across * across).exp() * (0.72 + 0.28 * rng.float())
    ridge.push((reach * across, -height * rise))
  }

  ridge.push((reach, 0.0))
  wash(ridge, "url(#hill)")
}

fn grass(edit rng: random.Rng) -> List<Html> {
  var blades: List<Html> = [
    line([(-22, 1), (0, 0.5 + rng.float()), (15.0 + 40.0 * rng.float(), 2)], 0.7),
  ]
  for blade in -2..=rng.below(4) {
    (lean, tall) = (F64(blade) * 2.5 + 3.0 * rng.float(), 6.0 + 9.0 * rng.float())
    root = F64(blade) * 1.6
    blades.push(line([(root, 0), (root + 0.3 * lean, -0.6 * tall), (root + lean, -tall)], 0.9))
  }

  ["<g fill='#46502f' opacity='0.6'>{blades}</g>"]
}

fn rock(edit rng: random.Rng) -> List<Html> {
  (wide, tall) = (14.0 + 14.0 * rng.float(), 11.0 + 9.0 * rng.float())
  edge: List<Spot> = [
    (-wide, 0),
    (-0.8 * wide, -0.6 * tall),
    (-0.2 * wide, -tall),
    (0.4 * wide, -0.8 * tall),
    (0.7 * wide, -0.4 * tall),
    (wide, 0),
  ]
  crack = line([(-0.1 * wide, -0.9 * tall), (-0.3 * wide, -0.5 * tall), (-0.25 * wide, -1)], 1.0)
  ["<g opacity='0.6'>{wash(edge, "#8b9a83")}{line(edge, 1.8)}{crack}</g>"] + grass(edit rng)
}

// The marks of age over the whole painting, and the brocade around it.
pub fn mount(width: F64, height: F64) -> Html {
  (wide, high) = (number(width), number(height))
  (inner_wide, inner_high) = (number(width - 84.0), number(height - 42.0))
  """
    <rect width='{wide}' height='{high}' fill='url(#stains)'/>
    <path d='M0 0H{wide}V{high}H0ZM42 21h{inner_wide}v{inner_high}H42Z' fill-rule='evenodd' fill='url(#brocade)'/>
    <rect x='42' y='21' width='{inner_wide}' height='{inner_high}' fill='none' stroke='#f3ead2' stroke-width='3'/>
    """
}
