import test_tabs { BrowserTab, css, wait }
import ./page_helpers { choose, open_undrawn_page, point, press, saved }
import ./rules/founding
import ./rules/layout { Layout }

with test_tabs

const notice = "This tab is waiting, since the city was last used in another."

// Which tabs' clocks go, having checked that each of the others says that it waits.
fn running(tabs: [BrowserTab]) -> List<Bool> {
  wait(400ms)
  before = tabs.map(tab => tab.texts(css(".time")))
  wait(400ms)
  going = List.filled_by(tabs.size, k => tabs[k].texts(css(".time")) != before[k])
  expect tabs.map(tab => not tab.is_visible(notice)) == going
  going
}

test "only the tab that was last opened or used runs the city, and the others say that they wait" {
  set_time_limit(10m)
  tabs = [open_undrawn_page(), open_undrawn_page(), open_undrawn_page()]
  expect running(tabs) == [false, false, true]
  point(tabs[0], 60.5, 40.5)
  expect running(tabs) == [false, false, true]

  press(tabs[0], 60.5, 40.5)
  expect running(tabs) == [true, false, false]
  tabs[1].press("w")
  expect running(tabs) == [false, true, false]
  choose(tabs[2], "Play here")
  expect running(tabs) == [false, false, true]
  tabs[0].scroll_by(css("canvas"), 0.0, -200.0)
  expect running(tabs) == [true, false, false]
  tabs[1].reload()
  expect running(tabs) == [false, true, false]
}

test "a tab that wasn't told of another's turn still finds out" {
  set_time_limit(10m)
  tab = open_undrawn_page()
  tab.store(:local, key, "another tab", is_heard: false)
  expect running([tab]) == [false]
}

test "Play here doesn't use the tool on what's behind it, by mouse or by finger" {
  set_time_limit(10m)
  tab = open_undrawn_page()
  for (tool, is_touch) in [("1", false), ("7", false), ("1", true), ("7", true)] {
    tab.press(tool)
    tab.store(:local, key, "another tab")
    expect running([tab]) == [false]
    if is_touch { tab.tap("Play here") } else { tab.click("Play here") }
    expect running([tab]) == [true]
  }

  expect saved(tab).caves == Layout.of(founding.freshly_dug()).caves
}
