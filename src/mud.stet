// The blot where the vaulter falls.
import random
import ./ink { Ink, Layer, Shape }
import ./plane { Point }

const lobes = 13

// One tongue of the splash. Its length is a share of the blot's radius.
data Lobe { heading: F64, length: F64 }

fn outline(center: Point, radius: F64, splash: [Lobe], swell: F64) -> Shape {
  room = 360.0 / F64(lobes)
  var corners = List<Point>()
  for lobe in splash {
    neck = radius * (0.6 + 0.25 * lobe.length) + swell
    tip = radius * (0.75 + 0.75 * lobe.length) + swell
    spread = (swell / radius).to_degrees()
    corners.push(center.toward(lobe.heading - 0.5 * room, 0.62 * radius + swell))
    corners.push(center.toward(lobe.heading - 0.1 * room - spread, neck))
    corners.push(center.toward(lobe.heading - 0.28 * room - spread, tip))
    corners.push(center.toward(lobe.heading + 0.28 * room + spread, tip))
    corners.push(center.toward(lobe.heading + 0.1 * room + spread, neck))
  }

  :blob(corners)
}

// A drop flies on from each lobe, and the short lobes throw the big ones.
fn drops(center: Point, radius: F64, splash: [Lobe], swell: F64) -> List<Shape> {
  splash.map(lobe => {
    at = center.toward(lobe.heading + 3.0, radius * (1.08 + 0.65 * lobe.length))
    Shape.dot(at, radius * (0.11 - 0.06 * lobe.length) + swell)
  })
}

fn bubbles(ink: Ink, center: Point, distance: F64, radius: F64, count: Size) -> Layer {
  shapes = List.filled_by(
    count,
    at => Shape.dot(center.toward(360.0 * F64(at) / F64(count), distance), radius),
  )
  Layer { ink, shapes }
}

// Whether anything is printed in mud.
pub spec fn has_mud(layers: [Layer]) -> Bool {
  any layer in layers { layer.ink == :mud and layer.shapes.size > 0 }
}

// The same seed makes the same splash.
pub fn draw(center: Point, radius: F64, seed: Int) -> List<Layer> {
  claim has_mud(result)

  var rng = random.new(seed), splash = List<Lobe>(), layers = List<Layer>()
  for at in 0..lobes {
    heading = 360.0 * (F64(at) + 0.25 * rng.float()) / F64(lobes)
    splash.push(Lobe { heading, length: 0.55 * rng.float() + 0.45 * F64(at % 2) })
  }

  for (ink, share) in [(Ink.indigo, 0.06), (Ink.wax, 0.04), (Ink.ochre, 0.025), (Ink.mud, 0.0)] {
    swell = share * radius
    shapes = [outline(center, radius, splash, swell)] + drops(center, radius, splash, swell)
    layers.push(Layer { ink, shapes })
  }

  // Rings of bubbles rise where the vaulter went under.
  layers.push(bubbles(:ochre, center, 0.48 * radius, 0.022 * radius, 30))
  layers.push(bubbles(:wax, center, 0.34 * radius, 0.03 * radius, 16))
  layers.push(bubbles(:pink, center, 0.18 * radius, 0.04 * radius, 7))
  layers
}
