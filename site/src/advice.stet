// The voice from inside the station, which says what she might do next.
import ./rules/lookahead { Flight, Shelter }
import ./rules/ticks
import ./rules/walk { Ending, Walk }

const warning_ticks = 8 * ticks.per_second

pub fn during(walk: Walk, shelter: Shelter?) -> Str {
  grip = walk.her.grip else return "She's adrift, and can't steer until she catches hold."
  if walk.her.planned_kick is not none { return "She's scrambling round the tank to kick." }
  if walk.exposure() > 0 { return "She's in the open! Get her into a tank's shadow." }
  if shelter is some(ahead) and ahead.burst.start - walk.tick() <= warning_ticks {
    if ahead.dose > 0 {
      return "Take cover! The green handholds stay in shade until the burst is over."
    }

    return "She'll be safe for this burst if you leave her be."
  }

  if walk.repair_in_hand() is not none {
    return "She's at work. If she has to leave, the repair will keep."
  }

  if not walk.her.is_still() {
    if shelter is none { return "She's on her way." }
    return "She's on her way. Green handholds will be safe in the next burst."
  }

  can_crawl = walk.sites_due().any(site => grip.route_to(walk.world, site.hold) is not none)
  next_move(can_crawl, walk.her.held_tank() is not none, walk.is_repaired())
}

table next_move(can_crawl: Bool, is_on_tank: Bool, is_repaired: Bool) -> Str {
  true  | _     | true  => "Everything's fixed. Click the airlock to bring her in."
  true  | _     | false => "Click the repair, and she'll crawl there and start work."
  false | true  | _     => "Drag anywhere, the way you want her to fly. Let go to kick."
  false | false | true  => "Everything's fixed. Click a tank, and kick off it toward the airlock."
  false | false | false => "No handholds lead to a repair. Click a blue tank to crawl out along its tether."
}

pub fn while_aiming(flight: Flight?) -> Text {
  planned = flight else return "Drag further to kick, or let go here to stay put."
  seconds = ticks.as_countdown(planned.path.size - 1)
  match planned.landing {
    :catches(:handle(_, _)) =>
      "She'll catch a tank in {seconds} s. Watch where the green shelter goes."
    :catches(_) => "She'll catch a truss in {seconds} s. Watch where the green shelter goes."
    :never_lands(:lost) => "She'd miss everything, and drift away!"
    :never_lands(_) => "She wouldn't last long enough to land!"
  }
}

pub table afterward(ending: Ending?) -> Str {
  none              => "The clock is stopped. Close the log to go on."
  some(:home)       => "Hatch sealed. Slide the replay to see how it went."
  some(:overdosed)  => "Only water stops a burst. Next time, wait it out on a green handhold."
  some(:lost)       => "Undo that kick, and aim so that the dashed line turns white."
  some(:out_of_air) => "Her air lasts for one lap of the sun. Kicking is faster than crawling."
}
