// Crawling by the arrow keys, each of which is given as the way that it points.
import ./game
import ./rules/vector { Vector }

var held_arrows: List<Vector> = []
live heading = Vector(@held_arrows.sum(arrow => arrow.x), @held_arrows.sum(arrow => arrow.y))

// She sets off at once, in place of any route, unless she's busy with a kick or a last reach.
pub fn press(arrow: Vector) {
  if @held_arrows.has(arrow) { return }
  @held_arrows.push(arrow)
  if game.walk.her.is_still() or not game.walk.her.route.is_empty() { take_a_step() }
}

pub fn release(arrow: Vector) { @held_arrows.retain(other => other != arrow) }
pub fn release_all() { @held_arrows = [] }

// While the clock runs, she goes on from each hold that she reaches.
pub fn carry_on() {
  if @heading != Vector {} and game.walk.her.is_still() { take_a_step() }
}

fn take_a_step() {
  grip = game.walk.her.grip else return
  world = game.walk.world
  if grip.neighbor_toward(world, @heading.turned(world.angle())) is some(next) {
    game.give(:crawl(next))
  }
}
