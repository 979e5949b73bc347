import test_tabs { BrowserTab, css, wait }
import ./looking { choose, open_paused }
import ./rules/founding
import ./rules/town { minute_of }

with test_tabs

// The minute that the heading shows.
fn minute(tab: BrowserTab) -> Int {
  ["Day", number, clock, ..] =
    tab.texts(css(".time"))[0].replace(",", "").split(' ').list() else panic("there's no time")
  minute_of(number.to_int() else panic("there's no day"), clock)
}

fn books(tab: BrowserTab) -> List<Text> { tab.texts(css(".books dd")) }

test "the clock stands still for the Guide and its question, and then goes on at Hurry" {
  set_time_limit(10m)
  tab = open_paused(founding.village())
  choose(tab, "Hurry")
  wait(1s)
  choose(tab, "Guide")
  (opened_at, air) = (minute(tab), books(tab))
  wait(40s)
  choose(tab, "Start over with the village")
  wait(10s)
  choose(tab, "Keep my city")
  expect minute(tab) == opened_at and books(tab) == air and air.size == 5

  choose(tab, "Close")
  expect minute(tab) == opened_at
  wait(1s)
  expect minute(tab) - opened_at == 96
}
