// Prints a trip as a length of cloth, in SVG.
import markup
import ./fan
import ./ink { Ink, Layer, number, pair }
import ./layout
import ./mud
import ./note
import ./plane
import ./trip { Planting, Trip }
import ./wax

const width = 1800.0
const height = 1200.0  // of the printed part, above the selvedge
const selvedge_height = 56.0
const least_svg_scale = 0.001

// A browser drops a mark whose numbers are huge, even if it's moved and scaled onto the cloth. So
// marks are measured from the first pole, however far the vaulter walked to get there.
fn from_first_pole(made: Trip) -> List<Planting> {
  claim result.size == made.plantings.size
  claim every at, planting in made.plantings {
    identical(result[at], Planting {
      ..planting,
      foot: planting.foot.seen_from(made.plantings[0].foot),
    })
  }

  first = made.plantings.first() else return []
  made.plantings.map(planting => Planting { ..planting, foot: planting.foot.seen_from(first.foot) })
}

// A long route is scaled down to fit, so its mud has to grow to be seen. The blot's radius is at
// least a thirtieth of the span of the marks, which are the fans and the blot before it grows.
fn grown_blot(fall: Planting, fans: [List<Layer>]) -> List<Layer> {
  claim mud.has_mud(result)

  points = fans.flat_map(layers => ink.extremes(layers)) + ink.extremes(fan.blot(fall, growth: 1.0))
  box = plane.bounds(points) else panic("a fall leaves marks")
  least_radius = max(box.width(), box.height()) / 30.0
  fan.blot(fall, growth: max(least_radius / fan.blot_radius(fall), 1.0))
}

// This moves the layers. `join` would copy them, and so double the memory that they take.
fn stacked(take drawings: List<List<Layer>>) -> List<Layer> {
  claim identical(result, (old drawings).flat_map(drawing => drawing))

  var layers = List<Layer>()
  for drawing in take drawings { layers.append(drawing) }
  layers
}

// All that a trip leaves on the cloth.
fn marks(made: Trip) -> List<Layer> {
  claim mud.has_mud(result) == (made.ending == :fell)
  claim every planting in from_first_pole(made) {
    every layer in fan.draw(planting) {
      any mark in result { identical(mark, layer) }
    }
  }

  claim if made.ending == :fell and from_first_pole(made).last() is some(fall) {
    every layer in grown_blot(fall, from_first_pole(made).map(planting => fan.draw(planting))) {
      any mark in result { identical(mark, layer) }
    }
  }

  claim if made.plantings.is_empty() { result.is_empty() }

  plantings = from_first_pole(made)
  var drawings = plantings.map(planting => fan.draw(planting))
  if made.ending == :fell {
    // The mud covers the earlier fans, and the fall's own fan covers the mud.
    last = plantings.size - 1
    blot = grown_blot(plantings[last], fans: drawings)
    drawings.insert(last, blot)
  }

  stacked(drawings)
}

fn pattern(layers: [Layer]) -> Html {
  arrangement = layout.arrange(layers, width, height) else return ""

  // Jumps that are far apart also make numbers too huge for a browser. So the scale is split in
  // two: the SVG applies as much as it safely can, and the marks are shrunk by the rest beforehand.
  svg_scale = max(arrangement.scale, least_svg_scale)
  mark_scale = arrangement.scale / svg_scale

  paths = layers.map(layer => layer.scaled(mark_scale).svg())
  var copies = List<Html>()
  for place in arrangement.places {
    copies.push("<use href='#route' transform='translate({pair(place)}) scale({svg_scale})'/>\n")
  }

  "<defs><g id='route'>\n{paths}</g></defs>\n{copies}"
}

// The undyed edge, where a mill prints its name.
fn selvedge(words: Str) -> Html {
  baseline = number(height + 36.0)
  """
    <rect y="{number(height)}" width="{number(width)}" height="{number(selvedge_height)}" fill="{Ink.wax.color}"/>
    <g font-family="Georgia, 'DejaVu Serif', serif" font-size="18" font-weight="bold">
    <text x="24" y="{baseline}" fill="{Ink.indigo.color}">{words}</text>
    <text x="{number(width - 24.0)}" y="{baseline}" text-anchor="end" fill="{Ink.pink.color}">REAL CANAL WAX</text>
    </g>
    """
}

// It uses no clock or chance, so the same trip always prints the same cloth.
pub fn print(made: Trip) -> Text uses nothing {
  words = note.summary(made)
  svg: Html = """
    <svg xmlns="http://www.w3.org/2000/svg" viewBox="0 0 {width} {height + selvedge_height}">
    <title>{words}</title>
    <rect width="{number(width)}" height="{number(height)}" fill="{Ink.indigo.color}"/>
    <svg width="{number(width)}" height="{number(height)}">
    {wax.ripples(width, height)}
    {pattern(marks(made))}
    {wax.crackle(width, height)}
    </svg>
    {selvedge(words)}
    </svg>

    """
  svg.xml()
}
