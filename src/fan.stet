// The mark of one jump: the pole, seen from the side and stamped at each tick of its swing.
import ./ink { Layer, Shape }
import ./plane { Point }
import ./trip { Planting }
import ./vault

// In this file, an angle is in degrees from upright, and a height is a share of the way from the
// pole's foot to the vaulter's hands.

fn degrees(angle: vault.Angle) -> F64 { F64(angle) / 100.0 }

// How far up the pole the hands are. The climb is over by the time that the pole is upright.
fn length(planting: Planting, angle: F64) -> F64 {
  to_go = max(-angle, 0.0) / degrees(vault.lean)
  F64(planting.jump.reach()) - 0.55 * F64(planting.jump.climb) * to_go * to_go
}

fn place(planting: Planting, angle: F64, height: F64) -> Point {
  from_ahead = if planting.is_flipped { 90.0 - angle } else { angle - 90.0 }
  planting.foot.toward(F64(planting.heading) + from_ahead, height * length(planting, angle))
}

// A stamp of the pole, which tapers toward its foot. `width` is in hands.
fn spoke(planting: Planting, angle: F64, width: F64) -> Shape {
  half = (width / 2.0 / length(planting, angle)).to_degrees()
  :polygon([planting.foot, place(planting, angle - half, 1.0), place(planting, angle + half, 1.0)])
}

pub fn draw(planting: Planting) -> List<Layer> {
  angles = planting.jump.stamps().map(angle => degrees(angle))
  [Layer { ink: :wax, shapes: angles.map(angle => spoke(planting, angle, 1.8)) }]
}
