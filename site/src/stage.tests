import math { tau }
import test_tabs { TestColor, wait }
import ./player { click_on, color_of, drag_by, open_game, open_on_a_tank, text_of }
import ./rules/fixtures { clearance }
import ./rules/missions { Shift }
import ./rules/vector { Vector }

with test_tabs

const green = TestColor { r: 95, g: 240, b: 200, a: 255 }
const white = TestColor { r: 238, g: 243, b: 255, a: 255 }
const sunlight = TestColor { r: 255, g: 246, b: 220, a: 255 }
const red = TestColor { r: 255, g: 107, b: 90, a: 255 }

test "every tank's shadow is drawn just where the plain model puts it" {
  set_time_limit(2m)
  tab = open_game()
  tanks = Shift.first_push.mission().start.tanks

  // These two lines cross all four shadows, in open sky. Only a shadow is so dark.
  for x in [-13.0, 36.0] {
    for y in -23..=23 {
      place = Vector(x, F64(y))
      margin = clearance(tanks, place)
      if margin.abs() > 0.3 and (place.length() - 40.0).abs() > 1.0 {
        expect (color_of(tab, place).b < 45) == (margin < 0.0)
      }
    }
  }
}

// Shadows overlap, but each of the 13 bladders casts some shade of its own at one of these times.
test "the drawn shadows still match the plain model once the sun has moved" {
  set_time_limit(4m)
  seconds = each(3, 15, 30)
  tab = open_game()
  tab.press("f")
  tab.click("Play")
  wait(1s * seconds / 3)
  var world = Shift.first_push.mission().start
  for _ in 0..seconds * 60 { world.advance() }
  sun_turn = tau * F64(seconds) / 120.0

  // This circle lies in open sky, between the trusses and the dial.
  for step in 0..180 {
    place = Vector.polar(36.0, tau * F64(step) / 180.0)
    margin = clearance(world.tanks, place.turned(-sun_turn))

    // One pixel may be a star, so this takes the darker of two on the same ray from the sun.
    blue = min(color_of(tab, place).b, color_of(tab, place + Vector.polar(0.7, sun_turn)).b)
    if margin.abs() > 0.3 { expect (blue < 45) == (margin < 0.0) }
  }
}

test "a green handhold is safe, and the shadows swing round with the sun" {
  set_time_limit(2m)
  tab = open_game()
  expect color_of(tab, Vector(6.0, 0.0)) == green and color_of(tab, Vector(-8.0, 0.0)) != green

  // The sun moves 3 degrees a second, so after 21 seconds it's 63 degrees round, in the first arc.
  sun_place = Vector(-18.2, -35.6)
  expect color_of(tab, sun_place) == red
  tab.press("f")
  click_on(tab, Vector(6.0, 0.0))
  wait(7s)
  expect color_of(tab, sun_place) == sunlight
  expect color_of(tab, Vector(22.0, 30.0)).r < 20 and color_of(tab, Vector(22.0, -30.0)).r > 100
  wait(2s)
  expect text_of(tab, ".dose") == "Dose 0.0 mSv of 100"
}

test "an aim shows where she'll land, and the shelter that the kick would cost" {
  set_time_limit(2m)
  tab = open_on_a_tank()
  rung_by_antenna = Vector(22.0, 16.6)
  expect color_of(tab, rung_by_antenna) == green
  drag_by(tab, Vector(9.0, -6.0))
  wait(500ms)
  expect color_of(tab, Vector(25.83, -6.24)) == white
  expect color_of(tab, rung_by_antenna) != green
}
