// The kick that's being aimed. Time stands still while there is one.
import ./game
import ./mission_log
import ./rules/astronaut { within_her_strength }
import ./rules/vector { Vector }

// An aim that's shorter than this makes no kick, which gives a way to change your mind.
const shortest_aim = 1.0

var aimed: Vector? = none
pub live is_raised = @aimed is not none

pub live kick: Vector? = if @aimed is some(velocity) and velocity.length() >= shortest_aim {
  within_her_strength(velocity)
} else {
  none
}

// The walk as it would be if that kick were ordered.
pub live kicked_walk = @kick.map(velocity => game.walk.ordered(:kick(velocity)))

pub fn raise(velocity: Vector) {
  if not mission_log.is_showing and game.walk.her.why_no_kick() is none { @aimed = velocity }
}

pub fn lower() { @aimed = none }

pub fn adjust(turn: F64, speed: F64) {
  was = within_her_strength(@aimed else return)
  @aimed = within_her_strength(Vector.polar(was.length() + speed, was.angle() + turn))
}

// Kicks as she's aiming, or says why she can't.
pub fn make_kick() {
  if @kick is some(velocity) { game.give(:kick(velocity)) }
  if not mission_log.is_showing and game.walk.her.why_no_kick() is some(refusal) {
    game.explain(refusal)
  }

  lower()
}

// From the keyboard, an aim starts out gentle and straight away from the tank.
pub fn raise_or_kick() {
  if not @is_raised and game.walk.her.held_tank() is some(tank) {
    center = game.walk.world.on_board(game.walk.world.tanks[tank].body.position)
    raise((game.walk.her_place() - center).unit() * 3.0)
  } else {
    make_kick()
  }
}
