// Prints a trip as a length of cloth, in SVG.
import markup
import ./fan
import ./ink { Ink, Layer, number, pair }
import ./layout
import ./mud
import ./note
import ./plane
import ./trip { Planting, Trip }
import ./wax

const width = 1800.0
const height = 1200.0  // of the printed part, above the selvedge
const selvedge_height = 56.0

// A browser drops a mark whose numbers are huge, even if it's moved and scaled onto the cloth. So
// marks are measured from the first pole, and the SVG never has to scale them by less than this.
const least_scale = 0.001

fn from_first_pole(made: Trip) -> List<Planting> {
  claim result.size == made.plantings.size
  claim every at, planting in made.plantings {
    identical(result[at], Planting {
      ..planting,
      foot: planting.foot.seen_from(made.plantings[0].foot),
    })
  }

  first = made.plantings.first() else return []
  made.plantings.map(planting => Planting { ..planting, foot: planting.foot.seen_from(first.foot) })
}

// A long route is scaled down to fit, so its mud needs at least this radius, in hands, to be seen.
fn least_blot(made: Trip) -> F64 {
  if made.ending != :fell { return 0.0 }
  points = from_first_pole(made).flat_map(planting => ink.extremes(fan.draw(planting)))
  box = plane.bounds(points) else panic("a fall leaves marks")
  max(box.width(), box.height()) / 30.0
}

// All that a trip leaves on the cloth.
fn marks(made: Trip) -> List<Layer> {
  claim mud.has_mud(result) == (made.ending == :fell)
  claim every planting in from_first_pole(made) {
    every layer in fan.draw(planting, least_blot(made)) {
      any mark in result { identical(mark, layer) }
    }
  }

  claim if made.plantings.is_empty() { result.is_empty() }

  blot = least_blot(made)
  from_first_pole(made).flat_map(planting => fan.draw(planting, blot))
}

fn pattern(layers: [Layer]) -> Html {
  repeat = layout.arrange(layers, width, height) else return ""
  scale = max(repeat.scale, least_scale)
  paths = layers.map(layer => layer.scaled(repeat.scale / scale).svg())
  var copies = List<Html>()
  for place in repeat.places {
    copies.push("<use href='#route' transform='translate({pair(place)}) scale({scale})'/>\n")
  }

  "<defs><g id='route'>\n{paths}</g></defs>\n{copies}"
}

// The undyed edge, where a mill prints its name.
fn selvedge(words: Str) -> Html {
  baseline = number(height + 36.0)
  """
    <rect y="{number(height)}" width="{number(width)}" height="{number(selvedge_height)}" fill="{Ink.wax.color}"/>
    <g font-family="Georgia, 'DejaVu Serif', serif" font-size="18" font-weight="bold">
    <text x="24" y="{baseline}" fill="{Ink.indigo.color}">{words}</text>
    <text x="{number(width - 24.0)}" y="{baseline}" text-anchor="end" fill="{Ink.pink.color}">REAL CANAL WAX</text>
    </g>
    """
}

// It uses no clock or chance, so the same trip always prints the same cloth.
pub fn print(made: Trip) -> Text uses nothing {
  words = note.summary(made)
  svg: Html = """
    <svg xmlns="http://www.w3.org/2000/svg" viewBox="0 0 {width} {height + selvedge_height}">
    <title>{words}</title>
    <rect width="{number(width)}" height="{number(height)}" fill="{Ink.indigo.color}"/>
    <svg width="{number(width)}" height="{number(height)}">
    {wax.ripples(width, height)}
    {pattern(marks(made))}
    {wax.crackle(width, height)}
    </svg>
    {selvedge(words)}
    </svg>

    """
  svg.xml()
}
