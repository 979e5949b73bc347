// The page across reloads.
import test_tabs { BrowserTab, css, wait }
import ./looking { choose, open_undrawn_page, point, press }

with test_tabs

// The time, the families, the stuffy home's reading and the air's books.
fn readings(tab: BrowserTab) -> List<Text> {
  point(tab, 35.5, 34.5)
  wait(400ms)
  words = tab.texts(css(".time, h1, .aimed-at"))
  choose(tab, "Guide")
  books = tab.texts(css(".books dd"))
  choose(tab, "Close")
  words + books
}

test "a paused city is just as it was after a reload, however long the page was closed" {
  set_time_limit(5m)
  tab = open_undrawn_page()
  choose(tab, "Fill")
  press(tab, 26.5, 32.5)
  wait(2400ms)
  choose(tab, "Pause")
  before = readings(tab)
  expect before[1].starts_with("Day 2, 07:") and before[2].contains(" · 31% stale")

  tab.reload()
  expect readings(tab) == before
  tab.close()
  wait(10h)
  expect readings(open_undrawn_page()) == before
}
