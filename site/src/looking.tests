// Helpers for the tests that look at the page. Their places are columns and rows of the hill.
import test_tabs { BrowserTab, TestColor, css, open_blank_tab, wait }

with test_tabs

pub fn open_page() -> BrowserTab {
  tab = open_blank_tab()
  tab.add_gpu()
  tab.resize(900, 620)
  tab.set_frame_rate(10)
  tab.set_gpu_drawing(false)
  tab.visit("/")
  watch(tab, 100ms)
  tab
}

// Lets time pass. The GPU is slow in a test, so only the last frames are drawn.
pub fn watch(tab: BrowserTab, time: Duration) {
  tab.set_gpu_drawing(false)
  wait(time)
  tab.set_gpu_drawing(true)
  wait(200ms)
}

// Where a place is on the canvas, while the whole hill is showing.
pub fn pixel_of(tab: BrowserTab, x: F64, y: F64) -> (F64, F64) {
  canvas = tab.bounding_box(css("canvas"))
  cell_size = min(canvas.width / 80.0, canvas.height / 50.0)
  (canvas.width / 2.0 + (x - 40.0) * cell_size, canvas.height / 2.0 + (y - 25.0) * cell_size)
}

pub fn color(tab: BrowserTab, x: F64, y: F64) -> TestColor {
  (across, down) = pixel_of(tab, x, y)
  tab.color_at(css("canvas"), across, down)
}

pub fn brightness(tab: BrowserTab, x: F64, y: F64) -> Int {
  seen = color(tab, x, y)
  (seen.r + seen.g + seen.b) / 3
}
