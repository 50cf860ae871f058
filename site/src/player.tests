// What a player does and sees, for the page's tests.
import test_tabs { BoundingBox, BrowserTab, TestColor, css, open_tab, wait }
import ./rules/vector { Vector }

// The color of her path where she was exposed.
pub const bright = TestColor { r: 255, g: 243, b: 176, a: 255 }

// A small window and few frames make for quick tests. The game runs the same ticks at any rate.
pub fn open_game() -> BrowserTab {
  tab = open_tab("/")
  tab.resize(900, 630)
  tab.set_frame_rate(4)
  wait(500ms)
  tab
}

// The canvas shows 90 m across its shorter side, with the hub in the middle.
pub fn pixel_of(tab: BrowserTab, place: Vector) -> Vector {
  box = tab.bounding_box(css("canvas"))
  Vector(box.width, box.height) / 2.0 + place * (min(box.width, box.height) / 90.0)
}

pub fn point_to(tab: BrowserTab, place: Vector) {
  pixel = pixel_of(tab, place)
  tab.point_at(css("canvas"), pixel.x, pixel.y)
}

pub fn click_on(tab: BrowserTab, place: Vector) {
  point_to(tab, place)
  tab.pointer_down()
  tab.pointer_up()
}

pub fn color_of(tab: BrowserTab, place: Vector) -> TestColor {
  pixel = pixel_of(tab, place)
  tab.color_at(css("canvas"), pixel.x, pixel.y)
}

pub fn text_of(tab: BrowserTab, selector: Str) -> Text { tab.texts(css(selector)).join(" | ") }

// Presses on empty space and drags by this many meters, without letting go.
pub fn drag_by(tab: BrowserTab, meters: Vector) {
  point_to(tab, Vector(-10.0, 20.0))
  tab.pointer_down()
  point_to(tab, Vector(-10.0, 20.0) + meters)
}

// The first mission after 8 seconds, with her on the tank that's right of the hub.
pub fn open_on_a_tank() -> BrowserTab {
  tab = open_game()
  click_on(tab, Vector(17.0, 0.0))
  wait(8s)
  tab
}

pub fn kick_by(tab: BrowserTab, meters: Vector) {
  drag_by(tab, meters)
  tab.pointer_up()
}

pub fn open_mission(title: Str) -> BrowserTab {
  tab = open_game()
  tab.click("Missions")
  tab.click(title)
  wait(250ms)
  tab
}

// The first mission on tick 480, with her on that tank and the clock stopped.
pub fn stop_on_a_tank() -> BrowserTab {
  tab = open_on_a_tank()
  tab.press("p")
  expect text_of(tab, ".countdown") == "12.0 s"
  tab
}

// From that tank, this aims a kick that puts the airlock in shade for the second burst.
pub fn aim_for_the_airlock(tab: BrowserTab) {
  for key in ["k", "right", "right", "up", "up", "up", "up"] { tab.press(key) }
  wait(250ms)
}

// The number of the burst whose row is picked, or "" if none is.
pub fn picked(tab: BrowserTab) -> Text { text_of(tab, ".when[aria-pressed=true] b") }

pub fn row(number: Int) -> Text { css(".storm tbody tr:nth-child({number})") }

pub type Hand = mouse | finger

// Clicks or taps a pixel of the window, whatever is there.
pub fn Hand.click_at(self, tab: BrowserTab, pixel: Vector) {
  top = css(if tab.is_visible(css("dialog")) { "dialog" } else { "main" })
  box = tab.bounding_box(top)
  (x, y) = (pixel.x - box.x, pixel.y - box.y)
  match self {
    :mouse => {
      tab.point_at(top, x, y)
      tab.pointer_down()
      tab.pointer_up()
    }
    :finger => {
      tab.finger_down(top, x, y)
      tab.finger_up()
    }
  }
}

pub fn middle_of(box: BoundingBox) -> Vector {
  Vector(box.x + box.width / 2.0, box.y + box.height / 2.0)
}

// The pixel of the window that shows a place on board.
pub fn window_pixel_of(tab: BrowserTab, place: Vector) -> Vector {
  box = tab.bounding_box(css("main > canvas"))
  middle_of(box) + place * (min(box.width, box.height) / 90.0)
}
