// What can be seen and read in a small window.
import test_tabs { BoundingBox, BrowserTab, css, wait }
import ./player { click_on, color_of, open_game, open_mission, picked, row, text_of }
import ./rules/vector { Vector }

with test_tabs

fn bottom_of(box: BoundingBox) -> F64 { box.y + box.height }

// A browser scrolls by whole pixels.
fn is_inside(inner: BoundingBox, outer: BoundingBox) -> Bool {
  inner.x > outer.x - 1.0
    and inner.x + inner.width < outer.x + outer.width + 1.0
    and inner.y > outer.y - 1.0
    and bottom_of(inner) < bottom_of(outer) + 1.0
}

fn expect_game_in_sight(tab: BrowserTab, width: Int, height: Int) {
  window = BoundingBox { x: 0.0, y: 0.0, width: F64(width), height: F64(height) }
  boxes = tab.bounding_boxes(css("canvas, .radio, aside, .tools button"))
  expect boxes.size == 9
  for i, box in boxes {
    expect is_inside(box, window)
    expect boxes[..i].all(other => not other.overlaps(BoundingBox {
      ..box,
      x: box.x + 0.1,
      y: box.y + 0.1,
      width: box.width - 0.2,
      height: box.height - 0.2,
    }))
  }

  expect min(boxes[0].width, boxes[0].height) >= 200.0
  expect is_inside(tab.bounding_box(css(".countdown")), tab.bounding_box(css("aside")))
  expect is_inside(tab.bounding_box(css(".radio p")), tab.bounding_box(css(".radio")))
}

// Scrolls it to the foot of the panel. Pointing at it fails if anything is over it.
fn expect_to_scroll_into_view(tab: BrowserTab, target: Str) {
  panel = tab.bounding_box(css("aside"))
  tab.scroll_by(css("aside"), 0.0, bottom_of(tab.bounding_box(target)) - bottom_of(panel))
  box = tab.bounding_box(target)
  expect is_inside(box, panel) and not box.overlaps(tab.bounding_box(css(".forecast")))
  tab.point_at(target, box.width / 2.0, 1.0)
}

test "on a short phone, each gauge, each row and the last line scroll wholly into view" {
  set_time_limit(4m)
  (width, height) = each((375, 553), (360, 560), (320, 553), (568, 270))
  tab = open_mission("5. The Big One")
  tab.resize(width, height)
  wait(250ms)
  expect_game_in_sight(tab, width, height)
  for target in [css(".dose"), css(".air")][..]
      + List.filled_by(8, i => row(i + 1))
      + [css(".finish")] {
    expect_to_scroll_into_view(tab, target)
  }

  expect_to_scroll_into_view(tab, row(8))
  tab.tap(row(8))
  expect picked(tab) == "8" and text_of(tab, ".countdown") == "14.0 s"
  expect_game_in_sight(tab, width, height)
}

test "the radio's words aren't cut off on a small phone that's held sideways" {
  tab = open_mission("5. The Big One")
  tab.resize(568, 270)
  expect is_inside(tab.bounding_box(css(".radio p")), tab.bounding_box(css(".radio")))
}

test "the page fits a phone, whichever way up it's held" {
  (width, height) = each((360, 680), (844, 390))
  tab = open_game()
  tab.resize(width, height)
  expect not tab.overflows_horizontally(css("html"))
  for part in ["canvas", ".countdown", ".dose", ".radio", ".tools"] {
    box = tab.bounding_box(css(part))
    expect box.y + box.height <= F64(height)
  }
}

test "all six buttons can be seen, read and tapped without scrolling" {
  set_time_limit(2m)
  (width, height) = each((390, 844), (320, 568), (844, 390), (900, 630))
  tab = open_game()
  tab.resize(width, height)
  tab.tap("Wait it out")
  expect text_of(tab, ".countdown") == "21.0 s"

  // That brings up the longest label.
  tab.tap("Restart")
  expect text_of(tab, ".tools button")
    == "Play | Faster | Wait it out | Undo restart | Restart | Log"
  expect not tab.overflows_horizontally(css("html, .tools, .tools button"))
  var left = 0.0
  for box in tab.bounding_boxes(css(".tools button")) {
    expect left <= box.x + 0.01 and box.x + box.width <= F64(width)
    expect box.y + box.height <= F64(height) and min(box.width, box.height) >= 38.0
    left = box.x + box.width
  }
}

test "no name or figure is cut off, even on a small screen" {
  set_time_limit(2m)
  tab = open_mission("5. The Big One")
  for (width, height) in [(320, 640), (390, 844), (844, 390), (900, 630), (1280, 800)] {
    tab.resize(width, height)
    expect (width, tab.overflows_horizontally(css("aside, .storm td"))) == (width, false)
  }
}

test "on a phone, every row can be tapped with the countdown and the station in sight" {
  set_time_limit(4m)
  tab = open_mission("5. The Big One")
  tab.resize(390, 844, pixel_ratio: 2.0)
  for number in [8, 1, 7, 2, 6, 3, 5, 4] {
    tab.tap(row(number))
    expect picked(tab) == if number == 1 { "" } else { "{number}" }
    (canvas, countdown) = (tab.bounding_box(css("canvas")), tab.bounding_box(css(".countdown")))
    (panel, tapped) = (tab.bounding_box(css("aside")), tab.bounding_box(row(number)))
    expect canvas.y >= 0.0 and canvas.y + canvas.height <= panel.y <= countdown.y
    expect tapped.height >= 40.0 and not tapped.overlaps(countdown)
  }

  expect not tab.overflows_horizontally(css("html, aside, .storm td"))
}

test "on a phone, the log opens at its top after the list has been scrolled" {
  tab = open_game()
  tab.resize(360, 680)
  tab.scroll_by(css("aside"), 0.0, 300.0)
  tab.press("l")
  expect tab.bounding_box(css(".log")).y >= tab.bounding_box(css("aside")).y
}

// The smallest windows, some common ones, and both sides of each size at which the layout changes.
const upright = ([320, 375, 430, 553, 800], [553, 600, 640, 641, 700, 844])
const sideways = ([568, 640, 667, 740, 800, 801, 1000], [270, 331, 400, 512, 513])

fn sizes_of(widths: [Int], heights: [Int]) -> List<(Int, Int)> {
  widths.flat_map(width => heights.map(height => (width, height)))
}

test "at every size, the tallest row fits under the countdown and the radio's words fit" {
  set_time_limit(4m)
  tab = open_mission("5. The Big One")

  // The radio says the most after a restart. An aim makes for the tallest rows and verdict.
  if each("restarted", "aiming") == "restarted" {
    for key in ["w", "r"] { tab.press(key) }
  } else {
    click_on(tab, Vector(-10.6, 10.6))
    for key in ["w", "k"] { tab.press(key) }
    expect tab.has_text(css(".verdict"), "With this kick")
  }

  wait(500ms)
  for (width, height) in sizes_of(upright.0, upright.1) + sizes_of(sideways.0, sideways.1) {
    tab.resize(width, height)
    expect_game_in_sight(tab, width, height)
    [panel, card, ..] = tab.bounding_boxes(css("aside, .forecast")) else panic("there's no panel")
    tallest =
      tab.bounding_boxes(css(".vitals, .storm tbody tr, .finish")).map(it => it.height).max()
    expect (width, height, (tallest else 0.0) <= panel.height - card.height)
      == (width, height, true)
  }
}

// Whether there's the yellow of a repair's name on the way from one place to another.
fn crosses_yellow(tab: BrowserTab, from: Vector, to: Vector) -> Bool {
  List.filled_by(60, step => from + (to - from) * (F64(step) / 60.0)).any(place => {
    color = color_of(tab, place)
    color.r > 240 and 185 < color.g < 215 and color.b < 100
  })
}

test "on a small phone held sideways, a repair's name is drawn beside its ring" {
  set_time_limit(2m)
  (title, width, height, from, to) = each(
    ("5. The Big One", 667, 331, Vector(-44.0, -9.0), Vector(-33.0, -3.0)),
    ("5. The Big One", 568, 320, Vector(-44.0, -9.0), Vector(-33.0, -3.0)),
    ("5. The Big One", 568, 270, Vector(-44.0, -10.0), Vector(-33.0, -5.0)),
    ("1. First Push", 740, 280, Vector(31.0, 8.0), Vector(45.0, 11.0)),
  )

  tab = open_mission(title)
  tab.resize(width, height, pixel_ratio: 2.0)
  wait(250ms)
  expect crosses_yellow(tab, from, to)
}

test "a name that has no room beside its ring is joined to it by a line" {
  set_time_limit(2m)
  tab = open_mission("5. The Big One")
  for (width, height, is_joined) in [(568, 344, true), (900, 630, false)] {
    tab.resize(width, height, pixel_ratio: 2.0)
    wait(250ms)
    expect crosses_yellow(tab, Vector(-35.0, -9.5), Vector(-31.0, -9.5)) == is_joined
    expect crosses_yellow(tab, Vector(-33.0, -5.0), Vector(-29.5, -5.0)) == is_joined
  }
}
