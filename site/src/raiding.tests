// Raids as they're played on the page.
import test_tabs { BrowserTab, becomes_true, css, wait }
import ./page_helpers {
  choose, color, column, drag, is_red, name_at, open_paused, point, press, shown_time, watch,
}
import ./rules/city_helpers { outer_doors, pass_until, town_on }

with test_tabs

// Returns the time that the clock stops itself at.
fn play_until_paused(tab: BrowserTab, pace: Str) -> Text {
  choose(tab, pace)
  expect becomes_true(35s, () => tab.attribute("Pause", "aria-pressed") == "true")
  wait(600ms)
  shown_time(tab)
}

fn roll(tab: BrowserTab, doors: [(Int, Int)]) {
  for (column, row) in doors { press(tab, F64(column) + 0.5, F64(row) + 0.5) }
  wait(200ms)
}

test "the clock pauses at the warning, the arrival and the going, and the news says why" {
  set_time_limit(10m)
  tab = open_paused(town_on(4, "05:07"))
  expect play_until_paused(tab, "Hurry") == "Day 4, 06:00"
  expect tab.is_visible("The lookout has seen raiders. They come at 18:00, for a raid of 6 hours.")
  expect tab.texts(css(".raid")) == ["Raiders come in 12 h 00 min", "A raid of 6 hours"]
  expect tab.texts(css(".advice"))
    == ["Raiders have an open way to 6 families. Have doors ready, and shut them at 18:00."]

  // A reload is still paused there, and doesn't stop for that warning again.
  tab.reload()
  wait(1s)
  expect shown_time(tab) == "Day 4, 06:00"
  expect play_until_paused(tab, "Hurry") == "Day 4, 18:00"
  expect tab.is_visible("The raiders are here, and will stay for 6 hours.")
  expect tab.has_text(css(".advice"), "Roll doors shut to keep them out.")

  expect play_until_paused(tab, "Hurry") == "Day 5, 00:00"
  expect tab.is_visible("The Toprak family has left because of raiders.")
  expect tab.is_visible("The raiders have gone. The raid was lost, since 6 families left.")
  expect tab.texts(css(".raid")) == ["The raid was lost", "6 families gone"]
}

test "the clock still pauses when nothing can be saved" {
  set_time_limit(10m)
  tab = open_paused(town_on(4, "17:07"))
  tab.set_storage_full(true)
  expect play_until_paused(tab, "Play") == "Day 4, 18:00"
}

test "a raid refuses the tools, lasts through a reload and sets a record, until the player starts over" {
  set_time_limit(10m)
  var city = town_on(4, "18:00")
  city_helpers.roll(edit city, outer_doors[..3] + [(56, 28)])
  pass_until(edit city, 4, "23:00")
  tab = open_paused(city)
  expect name_at(tab, 60.5, 28.5).starts_with("Raiders have reached this kitchen")
  roll(tab, [(66, 12)])
  expect tab.is_visible("That door can't be shut, since raiders hold its doorway.")
  drag(tab, [(60.5, 40.5), (70.5, 40.5)])
  expect name_at(tab, 65.5, 40.5) == ""
  expect tab.has_text(css(".toasts"), "While raiders are here, you can only roll doors")

  tab.reload()
  wait(400ms)
  expect tab.texts(css(".raid, .record")) == ["Raiders go in 1 h 00 min", "A raid of 6 hours"]
  expect play_until_paused(tab, "Play") == "Day 5, 00:00"
  expect tab.is_visible("The raiders have gone, and the raid was withstood.")
  tab.reload()
  wait(400ms)
  expect tab.texts(css(".raid, .record"))
    == ["The raiders have gone", "The raid was withstood", "Record: 6 hours with 6 families"]

  choose(tab, "Guide")
  expect tab.has_text(css(".guide .raids"), "To outlast a raid, fit a door in every way in")
  for button in ["Start over with the village", "Start over"] { choose(tab, button) }
  wait(400ms)
  expect shown_time(tab) == "Day 2, 06:00" and tab.count(css(".raid, .record")) == 0
}

test "the page says why a room's flame stays, and the Guide which lamps can be taken out" {
  set_time_limit(10m)
  tab = open_paused(town_on(4, "18:00"))
  roll(tab, outer_doors)
  choose(tab, "Lamp")
  press(tab, 36.5, 15.5)
  expect tab.is_visible("That flame belongs to the room, and can't be put out.")
  expect tab.is_disabled("Undo")
  choose(tab, "Guide")
  expect tab.has_text(css(".guide .raids"), "Only your own lamps can be taken out")
}

// How many of the town's six homes have a red sign in their vault.
fn marked_homes(tab: BrowserTab) -> Int {
  watch(tab, 0s)
  [(36.0, 18.0), (46.0, 18.0), (38.0, 24.0), (18.0, 30.0), (36.0, 36.0), (46.0, 36.0)].count(
    ((x, floor)) => is_red(color(tab, x - 0.45, floor - 2.7))
      and is_red(color(tab, x + 0.45, floor - 2.7))
  )
}

test "from the warning on, raiders gather and the marks follow the doors, even when paused" {
  set_time_limit(10m)
  tab = open_paused(town_on(4, "05:59"))
  expect marked_homes(tab) == 0
  expect not column(tab, 10.5, 17.8, 18.6).any(is_red)
  expect play_until_paused(tab, "Hurry") == "Day 4, 06:00"
  expect marked_homes(tab) == 6
  expect column(tab, 10.5, 17.8, 18.6).any(is_red)

  wait(6s)
  roll(tab, outer_doors)
  expect marked_homes(tab) == 0
  roll(tab, [(8, 24)])
  expect marked_homes(tab) == 6
}

test "the ground that raiders hold is red up to a closed door, and the outline shows a refusal" {
  set_time_limit(10m)
  var city = town_on(4, "18:00")
  city_helpers.roll(edit city, outer_doors[..3] + [(56, 28)])
  pass_until(edit city, 4, "23:00")
  tab = open_paused(city)
  point(tab, 70.5, 40.5)
  watch(tab, 0s)
  expect column(tab, 67.5, 14.0, 16.0).any(is_red) and column(tab, 9.5, 19.5, 21.0).any(is_red)
  expect not column(tab, 9.5, 26.0, 28.0).any(is_red)
    and not column(tab, 69.0, 14.0, 16.0).any(is_red)

  // A torch burns at the kitchens' door.
  expect column(tab, 58.15, 28.2, 28.8).any(it => it.r > 240 and it.g > 220)
  expect column(tab, 70.5, 40.9, 41.3).any(is_red)
}
