import test_tabs { BrowserTab, css, wait }
import ./looking { open_undrawn_page, pixel_of }

with test_tabs

fn standing(tab: BrowserTab) -> Text {
  wait(200ms)
  tab.texts(css("h1")).join("")
}

test "the finger that's left at the end of a pinch doesn't fill the home under it" {
  set_time_limit(5m)
  tab = open_undrawn_page()
  tab.press("7")
  (x, y) = pixel_of(tab, 36.0, 16.0)
  tab.finger_down(css("canvas"), x, y)
  tab.finger_down(css("canvas"), x + 60.0, y, finger: 2)
  tab.finger_move(css("canvas"), x + 90.0, y, finger: 2)
  tab.finger_up(finger: 2)
  tab.finger_move(css("canvas"), x + 2.0, y)
  tab.finger_up()
  expect standing(tab) == "A hamlet of 4 families"
}
