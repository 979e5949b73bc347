// Raids as they're played on the page.
import json
import test_tabs { BrowserTab, becomes_true, css, wait }
import ./looking { choose, open_undrawn_page, press }
import ./rules/city { City }
import ./rules/layout { Layout }
import ./rules/town { outer_doors, town_on }

with test_tabs

fn open_paused(city: City) -> BrowserTab {
  tab = open_undrawn_page()
  choose(tab, "Pause")
  tab.store(:local, "layout", json.encode(Layout.of(city)))
  tab.reload()
  wait(400ms)
  tab
}

fn time(tab: BrowserTab) -> Text { tab.texts(css(".time"))[0].cut_text(" · ").0 }

// Returns the time that the clock stops itself at.
fn play_until_paused(tab: BrowserTab, pace: Str) -> Text {
  choose(tab, pace)
  expect becomes_true(35s, () => tab.attribute("Pause", "aria-pressed") == "true")
  wait(600ms)
  time(tab)
}

fn roll(tab: BrowserTab, doors: [(Int, Int)]) {
  for (column, row) in doors { press(tab, F64(column) + 0.5, F64(row) + 0.5) }
  wait(200ms)
}

test "the clock pauses at the warning, the arrival and the going, and the news says why" {
  set_time_limit(10m)
  tab = open_paused(town_on(4, "05:07"))
  expect play_until_paused(tab, "Hurry") == "Day 4, 06:00"
  expect tab.is_visible("The lookout has seen raiders. They come at 18:00, for a raid of 6 hours.")

  // A reload is still paused there, and doesn't stop for that warning again.
  tab.reload()
  wait(1s)
  expect time(tab) == "Day 4, 06:00"
  expect play_until_paused(tab, "Hurry") == "Day 4, 18:00"
  expect tab.is_visible("The raiders are here, and will stay for 6 hours.")

  expect play_until_paused(tab, "Hurry") == "Day 5, 00:00"
  expect tab.is_visible("The Toprak family has left because of raiders.")
  expect tab.is_visible("The raiders have gone. The raid was lost, since 6 families left.")
}

test "the clock still pauses when nothing can be saved" {
  set_time_limit(10m)
  tab = open_paused(town_on(4, "17:07"))
  tab.set_storage_full(true)
  expect play_until_paused(tab, "Play") == "Day 4, 18:00"
}
