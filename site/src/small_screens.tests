// What can be seen and read in a small window.
import test_tabs { BoundingBox, BrowserTab, css, wait }
import ./player { open_mission, picked, row, text_of }

with test_tabs

fn bottom_of(box: BoundingBox) -> F64 { box.y + box.height }

// A browser scrolls by whole pixels.
fn is_inside(inner: BoundingBox, outer: BoundingBox) -> Bool {
  inner.x > outer.x - 1.0
    and inner.x + inner.width < outer.x + outer.width + 1.0
    and inner.y > outer.y - 1.0
    and bottom_of(inner) < bottom_of(outer) + 1.0
}

fn expect_game_in_sight(tab: BrowserTab, width: Int, height: Int) {
  window = BoundingBox { x: 0.0, y: 0.0, width: F64(width), height: F64(height) }
  boxes = tab.bounding_boxes(css("canvas, .radio, aside, .tools button"))
  expect boxes.size == 9
  for i, box in boxes {
    expect is_inside(box, window)
    expect boxes[..i].all(other => not other.overlaps(BoundingBox {
      ..box,
      x: box.x + 0.1,
      y: box.y + 0.1,
      width: box.width - 0.2,
      height: box.height - 0.2,
    }))
  }

  expect min(boxes[0].width, boxes[0].height) >= 200.0
  expect is_inside(tab.bounding_box(css(".countdown")), tab.bounding_box(css("aside")))
  expect is_inside(tab.bounding_box(css(".radio p")), tab.bounding_box(css(".radio")))
}

// Scrolls it to the foot of the panel. Pointing at it fails if anything is over it.
fn expect_to_scroll_into_view(tab: BrowserTab, target: Str) {
  panel = tab.bounding_box(css("aside"))
  tab.scroll_by(css("aside"), 0.0, bottom_of(tab.bounding_box(target)) - bottom_of(panel))
  box = tab.bounding_box(target)
  expect is_inside(box, panel) and not box.overlaps(tab.bounding_box(css(".forecast")))
  tab.point_at(target, box.width / 2.0, 1.0)
}

test "on a short phone, each gauge, each row and the last line scroll wholly into view" {
  set_time_limit(4m)
  (width, height) = each((375, 553), (360, 560), (320, 553), (568, 270))
  tab = open_mission("5. The Big One")
  tab.resize(width, height)
  wait(250ms)
  expect_game_in_sight(tab, width, height)
  for target in [css(".dose"), css(".air")][..]
      + List.filled_by(8, i => row(i + 1))
      + [css(".finish")] {
    expect_to_scroll_into_view(tab, target)
  }

  expect_to_scroll_into_view(tab, row(8))
  tab.tap(row(8))
  expect picked(tab) == "8" and text_of(tab, ".countdown") == "14.0 s"
  expect_game_in_sight(tab, width, height)
}

test "the radio's words aren't cut off on a small phone that's held sideways" {
  tab = open_mission("5. The Big One")
  tab.resize(568, 270)
  expect is_inside(tab.bounding_box(css(".radio p")), tab.bounding_box(css(".radio")))
}
