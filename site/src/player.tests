// What a player does and sees, for the page's tests.
import test_tabs { BoundingBox, BrowserTab, TestColor, css, open_tab, wait }
import ./rules/vector { Vector }

// A small window and few frames make for quick tests. The game runs the same ticks at any rate.
pub fn open_game() -> BrowserTab {
  tab = open_tab("/")
  tab.resize(900, 630)
  tab.set_frame_rate(4)
  wait(500ms)
  tab
}

// The canvas shows 90 m across its shorter side, with the hub in the middle.
fn pixel_in(canvas: BoundingBox, place: Vector) -> Vector {
  Vector(canvas.width, canvas.height) / 2.0 + place * (min(canvas.width, canvas.height) / 90.0)
}

// The pixel of the canvas that shows a place on board.
fn pixel_of(tab: BrowserTab, place: Vector) -> Vector {
  pixel_in(tab.bounding_box(css("canvas")), place)
}

// The same, from the corner of the window. The list of missions has canvases of its own.
pub fn window_pixel_of(tab: BrowserTab, place: Vector) -> Vector {
  canvas = tab.bounding_box(css("main > canvas"))
  Vector(canvas.x, canvas.y) + pixel_in(canvas, place)
}

pub fn point_to(tab: BrowserTab, place: Vector) {
  pixel = pixel_of(tab, place)
  tab.point_at(css("canvas"), pixel.x, pixel.y)
}

pub fn click_on(tab: BrowserTab, place: Vector) {
  point_to(tab, place)
  tab.pointer_down()
  tab.pointer_up()
}

pub fn color_of(tab: BrowserTab, place: Vector) -> TestColor {
  pixel = pixel_of(tab, place)
  tab.color_at(css("canvas"), pixel.x, pixel.y)
}

pub fn text_of(tab: BrowserTab, selector: Str) -> Text { tab.texts(css(selector)).join(" | ") }

// Presses on empty space and drags by this many meters, without letting go.
pub fn drag_by(tab: BrowserTab, meters: Vector) {
  point_to(tab, Vector(-10.0, 20.0))
  tab.pointer_down()
  point_to(tab, Vector(-10.0, 20.0) + meters)
}

// Aims with the first finger, which stays down.
pub fn drag_a_finger(tab: BrowserTab) {
  tab.finger_down(css("canvas"), 100.0, 100.0)
  tab.finger_move(css("canvas"), 160.0, 140.0)
}

// The first mission after 8 seconds, with her on the tank that's right of the hub.
pub fn open_on_a_tank() -> BrowserTab {
  tab = open_game()
  click_on(tab, Vector(17.0, 0.0))
  wait(8s)
  tab
}

pub fn kick_by(tab: BrowserTab, meters: Vector) {
  drag_by(tab, meters)
  tab.pointer_up()
}

// From that tank she crosses to the antenna, leaves it too late to beat the first burst, and kicks
// back. This ends with her last order, which takes her in at 0:36, and with the clock hurried.
pub fn head_home_in_first_push(tab: BrowserTab) {
  tab.press("f")
  kick_by(tab, Vector(9.0, 6.0))
  wait(1s)
  click_on(tab, Vector(26.3, 9.6))
  wait(3250ms)
  expect text_of(tab, ".gauge.done") == "Antenna Fixed"
  click_on(tab, Vector(12.0, 17.0))
  wait(3s)
  kick_by(tab, Vector(-14.0, -12.0))
  wait(1500ms)
  click_on(tab, Vector {})
}

// Opens the log, reads these parts of it, and closes it again.
pub fn peek_at_log(tab: BrowserTab, selector: Str = ".totals, .entries li") -> Text {
  tab.press("l")
  shown = text_of(tab, selector)
  tab.press("l")
  shown
}

pub fn choose_mission(tab: BrowserTab, title: Str) {
  tab.click("Missions")
  tab.click(title)
}

pub fn open_mission(title: Str) -> BrowserTab {
  tab = open_game()
  choose_mission(tab, title)
  wait(250ms)
  tab
}

// The first mission on tick 480, with her on that tank and the clock stopped.
pub fn stop_on_a_tank() -> BrowserTab {
  tab = open_on_a_tank()
  tab.press("p")
  expect text_of(tab, ".countdown") == "12.0 s"
  tab
}

// From that tank, this aims a kick that puts the airlock in shade for the second burst.
pub fn aim_for_the_airlock(tab: BrowserTab) {
  for key in ["k", "right", "right", "up", "up", "up", "up"] { tab.press(key) }
  wait(250ms)
}

// The number of the burst whose row is picked, or "" if none is.
pub fn picked(tab: BrowserTab) -> Text { text_of(tab, ".when[aria-pressed=true] b") }

pub fn row(number: Int) -> Text { css(".storm tbody tr:nth-child({number})") }

pub type Hand = mouse | finger

// Clicks or taps a pixel of the window, whatever is there.
pub fn Hand.click_at(self, tab: BrowserTab, pixel: Vector) {
  top = css(if tab.is_visible(css("dialog")) { "dialog" } else { "main" })
  box = tab.bounding_box(top)
  (x, y) = (pixel.x - box.x, pixel.y - box.y)
  match self {
    :mouse => {
      tab.point_at(top, x, y)
      tab.pointer_down()
      tab.pointer_up()
    }
    :finger => {
      tab.finger_down(top, x, y)
      tab.finger_up()
    }
  }
}

pub fn middle_of(box: BoundingBox) -> Vector {
  Vector(box.x + box.width / 2.0, box.y + box.height / 2.0)
}
