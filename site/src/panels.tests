import test_tabs { BrowserTab, css, wait }
import ./page_helpers { choose, open_paused, saved_now, shown_minute }
import ./rules/founding

with test_tabs

fn books(tab: BrowserTab) -> List<Text> { tab.texts(css(".books dd")) }

test "the clock stands still for the Guide and its question, and then goes on at Hurry" {
  set_time_limit(10m)
  tab = open_paused(founding.village())
  choose(tab, "Hurry")
  wait(1s)
  choose(tab, "Guide")
  (opened_at, air) = (shown_minute(tab), books(tab))
  wait(40s)
  choose(tab, "Start over with the village")
  wait(10s)
  choose(tab, "Keep my city")
  expect shown_minute(tab) == opened_at and books(tab) == air and air.size == 5

  choose(tab, "Close")
  expect shown_minute(tab) == opened_at
  wait(1s)
  expect shown_minute(tab) - opened_at == 96
}

// The things that can be done with the Guide open, short of closing it.
fn meddle(tab: BrowserTab, deed: Int) {
  match deed {
    0 => for key in ["a", "s", "d"] { tab.press(key) }
    1 => for button in ["Start over with a bare hill", "Keep my city"] { choose(tab, button) }
    2 => {
      choose(tab, "Start over with the village")
      wait(1s)
      tab.press("escape")
    }
    3 => {
      tab.hide()
      wait(1s)
      tab.show()
    }
    else => tab.lose_gpu(missing_for: 1s)
  }
}

test "at any pace, whatever is done in the Guide, no time passes and then that pace goes on" {
  set_time_limit(10m)
  tab = open_paused(founding.village())
  for k, (pace, minutes_a_second) in [("Play", 24), ("Pause", 0), ("Hurry", 96)] {
    choose(tab, pace)
    wait(1s)
    if k == 0 { tab.press_in("Guide", "enter") } else { choose(tab, "Guide") }
    (opened_at, air) = (shown_minute(tab), books(tab))
    for deed in 0..5 {
      meddle(tab, deed)
      wait(1s)
      expect shown_minute(tab) == opened_at and books(tab) == air and air.size == 5
    }

    // The page may be closed from here, so nothing is left unsaved.
    wait(3s)
    expect saved_now(tab)?.open().minute == opened_at

    if k == 0 { tab.press("escape") } else { choose(tab, "Close") }
    wait(1s)
    expect (shown_minute(tab) - opened_at - minutes_a_second).abs() <= min(minutes_a_second, 1)
    expect tab.attribute(pace, "aria-pressed") == "true"
  }
}
