// The cloth's own texture, which is the same under and over every route.
import markup
import random
import ./ink { Ink, Layer, Shape, pair }
import ./plane { Point }

const pale_indigo = "#3440a0"

// Ripples of canal water, for the ground.
pub fn ripples(width: F64, height: F64) -> Html {
  var waves = "", y = -10.0
  while y < height + 20.0 {
    waves.add("M{pair(Point { x: -45.0, y })}q22.5,-20 45,0")
    waves.add("t45,0".repeat((width / 45.0).ceil().to_int() else panic("the width is finite")))
    y += 26.0
  }

  """
    <defs><path id="ripples" d="{waves}"/></defs>
    <g fill="none" stroke="{pale_indigo}" stroke-linecap="round">
    <use href="#ripples" stroke-width="4" opacity="0.75"/>
    <use href="#ripples" y="13" stroke-width="4.5" stroke-dasharray="0.1 11"/>
    </g>
    """
}

// Adds a crack, which wanders and forks, to an SVG path.
fn add_crack(edit path: Text, edit rng: random.Rng, start: Point, course: F64, steps: Int) {
  var line = "M{pair(start)}", at = start, heading = course
  for step in 0..steps {
    heading += 30.0 * (rng.float() - 0.5)
    at = at.toward(heading + 60.0 * (rng.float() - 0.5), 5.0 + 16.0 * rng.float())
    line.add(" {pair(at)}")
    if rng.chance(0.16) {
      side = if rng.chance(0.5) { 60.0 } else { -60.0 }
      add_crack(edit path, edit rng, at, heading + side, (steps - step) / 2)
    }
  }

  path.add(line)
}

fn anywhere(edit rng: random.Rng, width: F64, height: F64) -> Point {
  Point { x: width * rng.float(), y: height * rng.float() }
}

// A family of cracks. `thickness` is in pixels.
data Veins { ink: Ink, count: Size, steps: Size, thickness: F64, opacity: F64 }

const veins = [
  Veins { ink: :indigo, count: 45, steps: 26, thickness: 1.5, opacity: 0.8 },
  Veins { ink: :indigo, count: 330, steps: 14, thickness: 0.7, opacity: 0.7 },
  Veins { ink: :wax, count: 70, steps: 22, thickness: 0.7, opacity: 0.36 },
]

// Dye seeps in where the wax has cracked, and stays out where crumbs of wax cling on.
pub fn crackle(width: F64, height: F64) -> Html {
  var rng = random.new(1846), parts = List<Html>()
  for family in veins {
    var path = ""
    for _ in 0..family.count {
      start = anywhere(edit rng, width, height)
      course = 360.0 * rng.float()
      add_crack(edit path, edit rng, start, course, family.steps)
    }

    parts.push(
      "<path fill='none' stroke='{family.ink.color}' stroke-width='{family.thickness}' opacity='{family.opacity}' d='{path}'/>\n"
    )
  }

  var crumbs = List<Shape>()
  for _ in 0..110 {
    cluster = anywhere(edit rng, width, height)
    for _ in 0..6 {
      center = cluster.toward(360.0 * rng.float(), 26.0 * rng.float())
      crumbs.push(:dot(center, 0.5 + 1.6 * rng.float() * rng.float()))
    }
  }

  specks = Layer { ink: :wax, shapes: crumbs }.svg()
  "{parts}<g opacity='0.6'>{specks}</g>"
}
