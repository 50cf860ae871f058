import ./rules/fixtures { played_to, practice }
import ./rules/holds
import ./rules/vector { Vector }

fn heard(walk: Walk) -> Text { during(walk, lookahead.shelter(walk)) }

test "she's told to take cover only if a burst would reach her" {
  expect heard(Walk(practice())).starts_with("Take cover!")
  expect heard(played_to(Walk(practice()), 100)).starts_with("She's in the open!")
  expect heard(played_to(Walk(practice(0.0)), each(0, 100))).starts_with("She'll be safe")
}

test "after the all clear, she isn't told of a next burst" {
  crawling = played_to(Walk(practice(0.0)), 1200).ordered(:crawl(:rung(5)))
  expect crawling.outlook() == :clear and heard(crawling) == "She's on her way."
}

test "whatever she does after the all clear, the radio says nothing of bursts or shelter" (
  goal: u8,
  kick: (i8, i8)?,
  delays: (u8, u8),
) {
  var played = played_to(Walk(practice(0.0)), 1200)
  every_hold = holds.all(played.world)
  played = played.ordered(:crawl(every_hold[goal % every_hold.size]))
  played = played_to(played, 1200 + 2 * Int(delays.0))
  if kick is some((x, y)) { played = played.ordered(:kick(Vector(F64(x), F64(y)))) }
  said = heard(played_to(played, played.tick() + Int(delays.1), past_its_end: true)).lower_ascii()
  expect ["burst", "cover", "shad", "green"].all(word => not said.contains(word))
}

test "an aim says where it will end" {
  on_tank = played_to(Walk(practice()).ordered(:crawl(:handle(0, 1))), 400)
  (kick, start) = each(
    (Vector(0.0, -3.0), "She'll catch a truss in 2.2 s."),
    (Vector(6.0, 0.0), "She'd miss everything"),
  )
  expect while_aiming(lookahead.flight(on_tank.ordered(:kick(kick)))).starts_with(start)
}
