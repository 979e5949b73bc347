import json
import test_tabs { BrowserTab, css, wait }
import ./page_helpers {
  choose, name_at, open_paused, open_undrawn_page, point, press, saved_now, shown_minute,
  shown_time, standing,
}
import ./rules/city { City }

with test_tabs

// The time, the families, the stuffy home's reading and the air's books.
fn readings(tab: BrowserTab) -> List<Text> {
  point(tab, 35.5, 34.5)
  wait(400ms)
  words = tab.texts(css(".time, h1, .aimed-at"))
  choose(tab, "Guide")
  books = tab.texts(css(".books dd"))
  choose(tab, "Close")
  words + books
}

test "a paused city is just as it was after a reload, however long the page was closed" {
  set_time_limit(10m)
  tab = open_undrawn_page()
  choose(tab, "Fill")
  press(tab, 26.5, 32.5)
  wait(2400ms)
  choose(tab, "Pause")
  before = readings(tab)
  expect before[1].starts_with("Day 2, 07:") and before[2].contains(" · 31% stale")

  tab.reload()
  expect readings(tab) == before
  tab.close()
  wait(10h)
  expect readings(open_undrawn_page()) == before
}

test "the save is never five seconds behind, and a reload in full play loses nothing" {
  set_time_limit(10m)
  tab = open_undrawn_page()
  for _ in 0..12 {
    wait(600ms)
    expect shown_minute(tab) - (saved_now(tab)?.life?.minute else 1800) < 5 * 24
  }

  wait(200ms)
  before = shown_minute(tab)
  expect (saved_now(tab)?.life?.minute else 1800) < before
  tab.reload()
  expect saved_now(tab)?.life?.minute == before
  wait(400ms)
  expect before < shown_minute(tab) <= before + 10
}

test "a pause, a new room and leaving the tab are each saved before the next frame" {
  set_time_limit(10m)
  tab = open_undrawn_page()
  tab.hide()
  expect saved_now(tab)?.life?.minute == shown_minute(tab)
  tab.show()
  wait(400ms)
  choose(tab, "Pause")
  expect saved_now(tab)?.life?.minute == shown_minute(tab)

  choose(tab, "Home")
  press(tab, 60.5, 40.5)
  expect name_at(open_undrawn_page(), 60.5, 40.5) == "A home with no way in"
}

test "a reload in the middle of a drag keeps what it has dug" {
  set_time_limit(10m)
  tab = open_undrawn_page()
  choose(tab, "Pause")
  point(tab, 50.5, 44.5)
  tab.pointer_down()
  point(tab, 60.5, 44.5)
  tab.reload()
  tab.pointer_up()
  wait(400ms)
  expect name_at(tab, 55.5, 44.5) == "A passage"
}

test "a waiting tab saves nothing, and takes up the latest city before it builds" {
  set_time_limit(10m)
  (first, second) = (open_undrawn_page(), open_undrawn_page())
  choose(second, "Fill")
  press(second, 46.5, 16.5)
  wait(3s)
  choose(second, "Pause")
  latest = readings(second)
  first.hide()
  first.show()
  expect standing(first) == "A hamlet of 4 families"
    and saved_now(first)?.life?.minute == shown_minute(second)

  press(first, 60.5, 40.5)
  expect readings(first) == latest and standing(first) == "A hamlet of 3 families"
  second.press("w")
  expect readings(second) == latest and name_at(second, 60.5, 40.5) == "A passage"
}

test "closing the Guide in a waiting tab takes up the other's city, and neither can undo" {
  set_time_limit(10m)
  first = open_paused(founding.village())
  choose(first, "Guide")
  second = open_undrawn_page()
  choose(second, "Fill")
  press(second, 36.5, 16.5)
  choose(second, "Play")
  wait(2s)
  choose(second, "Pause")
  expect standing(first) == "A hamlet of 4 families" and shown_time(first) == "Day 2, 06:00"
  expect shown_time(second) == "Day 2, 06:48" and second.is_enabled("Undo")

  choose(first, "Close")
  expect standing(first) == "A hamlet of 3 families" and shown_time(first) == shown_time(second)
  expect second.is_visible("This tab is waiting, since the city was last used in another.")
  expect first.is_disabled("Undo") and second.is_disabled("Undo")
}

test "a tab that slept through another's turn takes up its city, and doesn't save over it" {
  set_time_limit(10m)
  tab = open_undrawn_page()
  tab.store(:local, "runner", "another tab", is_heard: false)
  tab.store(:local, "layout", json.encode(Layout.of(City(minute: 9000))), is_heard: false)
  tab.hide()
  tab.show()
  expect saved_now(tab)?.life?.minute == 9000
  press(tab, 60.5, 40.5)
  expect standing(tab) == "An empty hill" and shown_minute(tab) >= 9000
  expect name_at(tab, 60.5, 40.5) == "A passage"
}

test "a save from before lives were kept opens on day 2, and one whose books are out is set aside" {
  set_time_limit(10m)
  tab = open_undrawn_page()
  choose(tab, "Pause")
  old_save = `{"caves":[],"rooms":[{"kind":"home","middle":3340}],"doorways":[],"lamps":[]}`
  tab.store(:local, "layout", old_save)
  tab.reload()
  wait(400ms)
  expect name_at(tab, 60.5, 40.5) == "A home with no way in" and shown_minute(tab) == 1800

  damaged = json.encode(Layout.of(City())).replace(`"drawn_in":0`, `"drawn_in":1`)
  tab.store(:local, "layout", damaged)
  tab.reload()
  wait(400ms)
  expect standing(tab) == "A hamlet of 4 families"
  press(tab, 60.5, 40.5)
  expect tab.stored(:local, "layout.unread") == damaged
}
