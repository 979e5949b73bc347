import test_tabs { BrowserTab, css, wait }
import ./page_helpers {
  choose, drag, name_at, open_paused, press, saved, saved_now, shown_minute, shown_time,
}
import ./rules/city_helpers { pass_until }
import ./rules/founding

with test_tabs

fn books(tab: BrowserTab) -> List<Text> { tab.texts(css(".books dd")) }

test "the clock stands still for the Guide and its question, and then goes on at Hurry" {
  set_time_limit(10m)
  tab = open_paused(founding.village())
  choose(tab, "Hurry")
  wait(1s)
  choose(tab, "Guide")
  (opened_at, air) = (shown_minute(tab), books(tab))
  wait(40s)
  choose(tab, "Start over with the village")
  wait(10s)
  choose(tab, "Keep my city")
  expect shown_minute(tab) == opened_at and books(tab) == air and air.size == 5

  choose(tab, "Close")
  expect shown_minute(tab) == opened_at
  wait(1s)
  expect shown_minute(tab) - opened_at == 96
}

// The things that can be done with the Guide open, short of closing it.
fn meddle(tab: BrowserTab, deed: Int) {
  match deed {
    0 => for key in ["a", "s", "d"] { tab.press(key) }
    1 => for button in ["Start over with a bare hill", "Keep my city"] { choose(tab, button) }
    2 => {
      choose(tab, "Start over with the village")
      wait(1s)
      tab.press("escape")
    }
    3 => {
      tab.hide()
      wait(1s)
      tab.show()
    }
    else => tab.lose_gpu(missing_for: 1s)
  }
}

test "at any pace, whatever is done in the Guide, no time passes and then that pace goes on" {
  set_time_limit(10m)
  tab = open_paused(founding.village())
  for k, (pace, minutes_a_second) in [("Play", 24), ("Pause", 0), ("Hurry", 96)] {
    choose(tab, pace)
    wait(1s)
    if k == 0 { tab.press_in("Guide", "enter") } else { choose(tab, "Guide") }
    (opened_at, air) = (shown_minute(tab), books(tab))
    for deed in 0..5 {
      meddle(tab, deed)
      wait(1s)
      expect shown_minute(tab) == opened_at and books(tab) == air and air.size == 5
    }

    // The page may be closed from here, so nothing is left unsaved.
    wait(3s)
    expect saved_now(tab)?.open().minute == opened_at

    if k == 0 { tab.press("escape") } else { choose(tab, "Close") }
    wait(1s)
    expect (shown_minute(tab) - opened_at - minutes_a_second).abs() <= min(minutes_a_second, 1)
    expect tab.attribute(pace, "aria-pressed") == "true"
  }
}

test "starting over closes the Guide and stays paused, and a home on the bare hill waits for milk" {
  set_time_limit(10m)
  tab = open_paused(founding.village())
  for button in ["Guide", "Start over with a bare hill", "Start over"] { choose(tab, button) }
  wait(2s)
  expect tab.count(css(".guide")) == 0 and shown_time(tab) == "Day 1, 08:00"

  drag(tab, [(14.5, 16.5), (70.5, 16.5), (70.5, 5.5)])
  for (tool, column) in [("Home", 36.5), ("Kitchen", 68.5)] {
    choose(tab, tool)
    press(tab, column, 16.5)
  }

  var city = saved(tab).open()
  tab.close()
  pass_until(edit city, 2, "10:00")
  later = open_paused(city)
  expect name_at(later, 36.5, 16.5) == "A home that waits for milk"
  expect later.texts(css(".advice")) == ["No more families will come without milk. Carve a stable."]
}
