// The helpers that all tests of the page share. Their places are columns and rows of the hill.
import json
import test_tabs { BrowserTab, TestColor, css, open_blank_tab, wait }
import ./rules/city { City }
import ./rules/city_helpers { minute_of }
import ./rules/layout { Layout }

with test_tabs

// ## Opening it

pub fn open_page() -> BrowserTab {
  tab = open_undrawn_page()
  watch(tab, 0s)
  tab
}

// It's much quicker, for a test that only reads the page's words.
pub fn open_undrawn_page() -> BrowserTab {
  tab = open_blank_tab()
  tab.add_gpu()
  tab.resize(900, 620)
  tab.set_frame_rate(5)
  tab.set_gpu_drawing(false)
  tab.visit("/")
  wait(400ms)
  tab
}

pub fn open_paused(city: City) -> BrowserTab {
  tab = open_undrawn_page()
  choose(tab, "Pause")
  tab.store(:local, "layout", json.encode(Layout.of(city)))
  tab.reload()
  wait(400ms)
  tab
}

// ## Playing

// Where a place is on the canvas, while the whole hill is showing.
pub fn pixel_of(tab: BrowserTab, x: F64, y: F64) -> (F64, F64) {
  canvas = tab.bounding_box(css("canvas"))
  cell_size = min(canvas.width / 80.0, canvas.height / 50.0)
  (canvas.width / 2.0 + (x - 40.0) * cell_size, canvas.height / 2.0 + (y - 25.0) * cell_size)
}

pub fn point(tab: BrowserTab, x: F64, y: F64) {
  (across, down) = pixel_of(tab, x, y)
  tab.point_at(css("canvas"), across, down)
}

pub fn press(tab: BrowserTab, x: F64, y: F64) { drag(tab, [(x, y)]) }

pub fn drag(tab: BrowserTab, path: [(F64, F64)]) {
  tab.set_gpu_drawing(false)
  point(tab, path[0].0, path[0].1)
  tab.pointer_down()
  for (x, y) in path[1..] { point(tab, x, y) }
  tab.pointer_up()
}

pub fn choose(tab: BrowserTab, button: Str) {
  tab.set_gpu_drawing(false)
  tab.click(button)
}

// ## The picture

// Lets time pass. The GPU is slow in a test, so only the last frames are drawn.
pub fn watch(tab: BrowserTab, time: Duration) {
  tab.set_gpu_drawing(false)
  wait(time)
  tab.set_gpu_drawing(true)
  wait(200ms)
}

pub fn color(tab: BrowserTab, x: F64, y: F64) -> TestColor {
  (across, down) = pixel_of(tab, x, y)
  tab.color_at(css("canvas"), across, down)
}

pub fn brightness(tab: BrowserTab, x: F64, y: F64) -> Int {
  seen = color(tab, x, y)
  (seen.r + seen.g + seen.b) / 3
}

// Ten colors from a short upright line, for finding something thin or moving.
pub fn column(tab: BrowserTab, x: F64, top: F64, bottom: F64) -> List<TestColor> {
  List.filled_by(10, k => color(tab, x, top + (bottom - top) * F64(k) / 9.0))
}

pub fn is_gray(seen: TestColor) -> Bool { seen.b > 80 and (seen.r - seen.b).abs() < 30 }
pub fn is_red(seen: TestColor) -> Bool { seen.r > 120 and seen.r > seen.g * 2 }
pub fn is_green(seen: TestColor) -> Bool { seen.g > seen.r and seen.g > seen.b + 15 }
pub fn is_blue(seen: TestColor) -> Bool { seen.b > 120 and seen.b > seen.r + 25 }

// ## The words

pub fn standing(tab: BrowserTab) -> Text {
  wait(200ms)
  tab.texts(css("h1")).join("")
}

// The name of what's under the pointer, without its readings. It's empty for rock and sky.
pub fn aimed_at(tab: BrowserTab) -> Text {
  wait(200ms)
  tab.texts(css(".aimed-at")).join("").cut_text(" · ").0
}

pub fn name_at(tab: BrowserTab, x: F64, y: F64) -> Text {
  point(tab, x, y)
  aimed_at(tab)
}

// The heading's time, such as "Day 2, 06:00".
pub fn shown_time(tab: BrowserTab) -> Text { tab.texts(css(".time"))[0].cut_text(" · ").0 }

pub fn shown_minute(tab: BrowserTab) -> Int {
  time = shown_time(tab).replace(",", "")
  ["Day", number, clock] = time.words().list() else panic("there's no time")
  minute_of(number.to_int() else panic("there's no day"), clock)
}

// ## The save

// What's saved at this instant. It's none if nothing is, or it's damaged.
pub fn saved_now(tab: BrowserTab) -> Layout? { layout.from_text(try tab.stored(:local, "layout")) }

// What's saved by the next frame.
pub fn saved(tab: BrowserTab) -> Layout {
  wait(200ms)
  saved_now(tab) else panic("there's no save to read")
}
