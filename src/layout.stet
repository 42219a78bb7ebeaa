// Repeats a motif across the cloth, in rows that are staggered like bricks and nest into each
// other.
import ./ink { Layer }
import ./plane { Bounds, Point }

const columns = 32  // How finely the motif's outline is measured. It has to be even.
const gap = 10.0  // between repeats, in hands
const repeats_in_view = 7.0  // This many fill the cloth, if the motif's shape allows.
const most_across = 24  // A very thin motif is spaced out, so as not to make countless repeats.

// To draw a repeat, scale the motif and move its origin to one of the places.
pub data Layout { scale: F64, places: List<Point> }

// How far a motif reaches up and down in one column.
data Span { top: F64, bottom: F64 }

// A point counts in the columns beside its own too, to cover the ink between points.
fn outline(points: [Point], box: Bounds, step: F64) -> List<Span> {
  var spans = List.filled(columns, Span { top: F64.infinity(), bottom: -F64.infinity() })
  for point in points {
    middle = ((point.x - box.left) / step * F64(columns)).to_int_clamped(0, columns - 1)
    for column in middle - 1..=middle + 1 {
      edit span = spans[column.floor_mod(columns)]
      span.top = min(span.top, point.y)
      span.bottom = max(span.bottom, point.y)
    }
  }

  spans
}

// The least distance between rows at which a row clears the next one, and the one after that.
fn row_step(points: [Point], box: Bounds, step: F64) -> F64 {
  spans = outline(points, box, step)
  var distance = (box.height() + gap) / 2.0
  for column, upper in spans {
    lower = spans[(column + columns / 2) % columns]
    distance = max(distance, upper.bottom - lower.top + gap / 2.0)
  }

  distance
}

// One whole repeat is always in the middle of the cloth.
pub fn arrange(motif: [Layer], width: F64, height: F64) -> Layout? {
  var points = ink.extremes(motif)
  box = try plane.bounds(points)

  // A tall, thin motif is spaced out before its rows are nested, since that changes their stagger.
  least_across = (box.height() + gap) * width / height / F64(most_across)
  across = max(box.width() + gap, least_across)

  // A spoke has corners only at its ends, but it takes up every column between them.
  points.append(ink.along_edges(motif, across / F64(columns)))
  down = row_step(points, box, across)
  scale = min(
    (width * height / (repeats_in_view * across * down)).sqrt(),
    min(width / across, height / (box.height() + gap)),
  )
  step = Point { x: across * scale, y: max(down * scale, height / F64(most_across)) }

  var places = List<Point>()
  for row in -most_across..=most_across {
    for column in -most_across..=most_across {
      x = (F64(column) + F64(row.floor_mod(2)) / 2.0) * step.x
      y = F64(row) * step.y
      if 2.0 * x.abs() > width + box.width() * scale
          or 2.0 * y.abs() > height + box.height() * scale {
        continue
      }

      places.push(Point {
        x: width / 2.0 + x - box.center().x * scale,
        y: height / 2.0 + y - box.center().y * scale,
      })
    }
  }

  Layout { scale, places }
}
