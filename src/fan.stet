// The mark of one jump: the pole, seen from the side and stamped at each tick of its swing.
import ./ink { Ink, Layer, Shape }
import ./mud
import ./plane { Point }
import ./trip { Planting }
import ./vault

// In this file, an angle is in degrees from upright, and a height is a share of the way from the
// pole's foot to the vaulter's hands.

fn degrees(angle: vault.Angle) -> F64 { F64(angle) / 100.0 }

// How far up the pole the hands are. The climb is over by the time that the pole is upright.
fn length(planting: Planting, angle: F64) -> F64 {
  to_go = max(-angle, 0.0) / degrees(vault.lean)
  F64(planting.jump.reach()) - 0.55 * F64(planting.jump.climb) * to_go * to_go
}

fn place(planting: Planting, angle: F64, height: F64) -> Point {
  from_ahead = if planting.is_flipped { 90.0 - angle } else { angle - 90.0 }
  planting.foot.toward(F64(planting.heading) + from_ahead, height * length(planting, angle))
}

// `size` is in hundredths of the reach.
fn hands(planting: Planting, size: F64) -> F64 { size * F64(planting.jump.reach()) / 100.0 }

// One stamp of the pole, with the angle that it has to itself.
data Rib { angle: F64, room: F64 }

fn ribs_at(angles: [F64]) -> List<Rib> {
  List.filled_by(angles.size, at => {
    before = max(at - 1, 0)
    after = min(at + 1, angles.size - 1)

    // A pole that never left the bank has one stamp, with no neighbors to measure by.
    room = if before == after {
      10.0
    } else {
      (angles[after] - angles[before]) / F64(after - before)
    }

    Rib { angle: angles[at], room }
  })
}

// Picks stamps that are at least `gap` apart, to carry ornaments too wide for every stamp.
fn spaced(ribs: [Rib], gap: F64) -> List<Rib> {
  var angles = List<F64>()
  for rib in ribs {
    if angles.last() is some(last) and rib.angle - last < gap { continue }
    angles.push(rib.angle)
  }

  ribs_at(angles)
}

fn alternate(ribs: [Rib], first: Int) -> List<Rib> {
  var chosen = List<Rib>()
  for at in first..ribs.size by 2 { chosen.push(ribs[at]) }
  chosen
}

// Mud means a fall, so a fan is never printed in it.
type Dye = Ink where it != :mud

// A fan, as it's built up a layer at a time. Widths and radii are in hundredths of the reach.
type Fan { planting: Planting, ribs: List<Rib>, layers: List<Layer> = [] }
  claim every layer in @layers { layer.ink != :mud }

fn Fan.at(self, angle: F64, height: F64) -> Point { place(@planting, angle, height) }

// Stamps the pole at each tick, tapering toward its foot.
fn Fan.spokes(edit self, ink: Dye, high: F64, width: F64) {
  shapes = @ribs.map(rib => {
    half = min((width / 200.0).to_degrees(), rib.room * 0.2)
    Shape.polygon([@planting.foot, @at(rib.angle - half, high), @at(rib.angle + half, high)])
  })

  @layers.push(Layer { ink, shapes })
}

// `fullness` is the share of its room that each petal fills.
fn Fan.petals(edit self, ink: Dye, ribs: [Rib], low: F64, high: F64, fullness: F64) {
  shoulder = low + 0.72 * (high - low)
  shapes = ribs.map(rib => {
    half = 0.55 * rib.room * fullness
    base = @at(rib.angle, low)
    tip = @at(rib.angle, high)

    // A blob keeps a corner sharp if it's given twice.
    Shape.blob([
      base,
      base,
      @at(rib.angle - half, shoulder),
      tip,
      tip,
      @at(rib.angle + half, shoulder),
    ])
  })

  @layers.push(Layer { ink, shapes })
}

fn Fan.beads(edit self, ink: Dye, ribs: [Rib], height: F64, radius: F64) {
  shapes = ribs.map(rib => Shape.dot(@at(rib.angle, height), hands(@planting, radius)))
  @layers.push(Layer { ink, shapes })
}

// An arc of color from the first stamp to the last.
fn Fan.band(edit self, ink: Dye, low: F64, high: F64) {
  first = @ribs[0].angle - 1.0
  span = @ribs[@ribs.size - 1].angle + 1.0 - first
  angles = List.filled_by(33, at => first + span * F64(at) / 32.0)
  outline = angles.map(angle => @at(angle, high)) + angles.reversed().map(angle => @at(angle, low))
  @layers.push(Layer { ink, shapes: [:polygon(outline)] })
}

// Rings around the pole's foot, from the outside in.
fn Fan.hub(edit self, inks: [Dye], radius: F64) {
  for at, ink in inks {
    share = 1.0 - F64(at) / (F64(inks.size) + 0.3)
    @layers.push(Layer { ink, shapes: [:dot(@planting.foot, hands(@planting, radius * share))] })
  }
}

// Petals in ochre and pink by turns, edged in wax.
fn Fan.two_tone_petals(edit self, ribs: [Rib], low: F64, high: F64, fullness: F64) {
  inset = 0.05 * (high - low)
  @petals(:wax, ribs, low, high, fullness)
  @petals(:ochre, alternate(ribs, 0), low + inset, high - inset, 0.85 * fullness)
  @petals(:pink, alternate(ribs, 1), low + inset, high - inset, 0.85 * fullness)
}

fn Fan.draw_bare(edit self, ribs: [Rib]) {
  @spokes(:ochre, 1.0, 2.2)
  @spokes(:wax, 1.0, 1.8)
  @beads(:wax, ribs, 1.0, 3.2)
  @beads(:pink, ribs, 1.0, 2.8)
  @hub([:wax, :pink], 5.0)
}

fn Fan.draw_budding(edit self, ribs: [Rib]) {
  @spokes(:wax, 1.0, 2.0)
  @two_tone_petals(ribs, 0.42, 0.94, 0.85)
  @beads(:wax, ribs, 1.02, 3.4)
  @beads(:pink, ribs, 1.02, 2.8)
  @hub([:wax, :ochre, :indigo], 10.0)
}

fn Fan.draw_flowering(edit self, ribs: [Rib]) {
  @spokes(:wax, 1.06, 2.0)
  @two_tone_petals(ribs, 0.3, 1.02, 1.2)
  @beads(:indigo, ribs, 0.78, 1.9)
  @band(:wax, 0.2, 0.42)
  @band(:pink, 0.22, 0.39)
  @spokes(:indigo, 0.68, 1.3)
  @beads(:wax, ribs, 1.08, 3.8)
  @beads(:ochre, ribs, 1.08, 3.0)
  @hub([:wax, :ochre, :indigo, :wax], 15.0)
}

// The spokes are now so close that the fan is solid, and they show as dark lines across it.
fn Fan.draw_solid(edit self, ribs: [Rib]) {
  crown = spaced(ribs, 7.5)
  @petals(:indigo, crown, 0.7, 1.28, 1.55)
  @two_tone_petals(crown, 0.7, 1.24, 1.25)
  @beads(:indigo, crown, 1.09, 1.7)
  @band(:indigo, 0.0, 1.02)
  @band(:wax, 0.0, 1.0)
  @band(:pink, 0.66, 0.97)
  @band(:ochre, 0.24, 0.54)
  @petals(:wax, ribs, 0.68, 0.92, 0.8)
  @spokes(:indigo, 1.0, 1.2)
  @beads(:indigo, ribs, 0.99, 2.6)
  @beads(:wax, ribs, 0.99, 1.7)
  @beads(:ochre, ribs, 0.99, 1.2)
  @band(:indigo, 0.55, 0.66)
  @beads(:wax, spaced(ribs, 6.5), 0.605, 2.6)
  @hub([:indigo, :wax, :pink, :indigo, :ochre], 22.0)
}

// Whiskers and peacock feathers, which go behind a solid fan.
fn Fan.draw_plumes(edit self, ribs: [Rib]) {
  plumes = spaced(ribs, 15.0)
  @spokes(:ochre, 1.6, 0.8)
  @petals(:indigo, plumes, 0.8, 1.72, 1.1)
  @petals(:wax, plumes, 0.8, 1.68, 0.95)
  @petals(:pink, plumes, 0.85, 1.63, 0.82)
  @beads(:indigo, plumes, 1.38, 9.5)
  @beads(:wax, plumes, 1.38, 7.5)
  @beads(:ochre, plumes, 1.38, 6.5)
  @beads(:indigo, plumes, 1.38, 3.2)
}

// The fan breaks off where the pole stalled. A near miss keeps its solid colors.
fn Fan.draw_fall(edit self, ribs: [Rib]) {
  if degrees(@planting.jump.crest()) >= -30.0 { @draw_solid(ribs) } else { @draw_bare(ribs) }
}

pub fn draw(planting: Planting) -> List<Layer> {
  claim not mud.has_mud(result)

  jump = planting.jump
  ribs = ribs_at(jump.stamps().map(angle => degrees(angle)))
  var fan = Fan { planting, ribs }
  match vault.closeness(jump.spare()) {
    none => fan.draw_fall(ribs)
    some(:easy) => fan.draw_bare(ribs)
    some(:brisk) => fan.draw_budding(ribs)
    some(:close) => fan.draw_flowering(ribs)
    some(:narrow) => fan.draw_solid(ribs)
    some(:whisker) => {
      fan.draw_plumes(ribs)
      fan.draw_solid(ribs)
    }
  }

  fan.layers
}

const blot_size = 85.0  // A blot's radius before it grows, in hundredths of the reach.

pub fn blot_radius(fall: Planting) -> F64 { hands(fall, blot_size) }

// The mud lies where the rest of the fan would have been. It's enlarged `growth` times, away from
// the pole's foot, so that it spreads ahead and not over the earlier fans.
pub fn blot(fall: Planting, growth: F64) -> List<Layer> {
  claim mud.has_mud(result)

  center = place(fall, 62.0, 0.8 * growth)
  mud.draw(center, hands(fall, blot_size * growth), seed: fall.jump.spare())
}
