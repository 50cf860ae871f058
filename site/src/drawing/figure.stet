// The astronaut, who is drawn larger than life so that she's easy to find.
import ../rules/vector { Vector }
import ../rules/walk { Walk }
import ./pen { Pen, chalk, night, suit }

// She's drawn in the sun's frame, with her head toward positive x before she's turned.
pub fn draw(pen: Pen, walk: Walk) {
  her = walk.her
  if walk.exposure() > 0 {
    pen.glow(her.body.position, 6.5, "255 240 170", 1.0)
  } else {
    pen.glow(her.body.position, 4.5, "200 220 255", 0.35)
  }

  is_busy = not her.is_still() or walk.repair_in_hand() is not none
  stride = if is_busy { 0.35 * (F64(walk.tick()) * 0.2).sin() } else { 0.0 }
  spread = if her.grip is none { 0.45 } else { 0.95 }
  pen.placed(her.body.position, her.body.angle, () => {
    // A dark outline goes first, so that she shows against a truss or a tank.
    draw_suit(pen, stride, spread, night, 0.3)
    draw_suit(pen, stride, spread, chalk, 0.0)
    pen.line([Vector(-0.25, 0.0), Vector(0.15, 0.0)], suit, 0.6)
    pen.line([Vector(1.15, -0.15), Vector(1.15, 0.15)], "#27314f", 0.5)
  })
}

fn draw_suit(pen: Pen, stride: F64, spread: F64, color: Str, padding: F64) {
  for side in [-1.0, 1.0] {
    swing = stride * side
    arm = [
      Vector(0.35, 0.4 * side),
      Vector(0.7 + swing, (spread + 0.25) * side),
      Vector(1.5 + swing, spread * side),
    ]
    leg = [
      Vector(-0.5, 0.25 * side),
      Vector(-1.1 - swing, 0.75 * spread * side),
      Vector(-1.8 - swing, 0.55 * spread * side),
    ]
    pen.line(arm, color, 0.36 + padding)
    pen.line(leg, color, 0.44 + padding)
  }

  pen.line([Vector(-0.35, 0.0), Vector(0.2, 0.0)], color, 1.1 + padding)
  pen.disc(Vector(1.0, 0.0), 0.58 + padding / 2.0, color)
}
