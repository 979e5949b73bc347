import json
import random
import test_tabs { BrowserTab, css, wait }
import ./page_helpers {
  aimed_at, choose, drag, open_paused, open_undrawn_page, pixel_of, point, saved, standing,
}
import ./rules/city { City }
import ./rules/city_helpers
import ./rules/founding
import ./rules/layout { Layout }

with test_tabs

test "the finger that's left at the end of a pinch doesn't fill the home under it" {
  set_time_limit(5m)
  tab = open_undrawn_page()
  tab.press("7")
  (x, y) = pixel_of(tab, 36.0, 16.0)
  tab.finger_down(css("canvas"), x, y)
  tab.finger_down(css("canvas"), x + 60.0, y, finger: 2)
  tab.finger_move(css("canvas"), x + 90.0, y, finger: 2)
  tab.finger_up(finger: 2)
  tab.finger_move(css("canvas"), x + 2.0, y)
  tab.finger_up()
  expect standing(tab) == "A hamlet of 4 families"
}

test "one finger fills, but no touch does once it has had two, however they come and go" {
  set_time_limit(5m)
  tab = open_undrawn_page()
  tab.press("7")
  var dice = random.new(1)
  for _ in 0..6 {
    // The first two fingers land, and then any of three lands, moves or lifts, over the top street.
    var down = Set<Int>()
    for step in 0..10 {
      finger = if step < 2 { step + 1 } else { dice.below(3) + 1 }
      (x, y) = pixel_of(tab, 33.0 + dice.float() * 16.0, 14.0 + dice.float() * 4.0)
      if not down.has(finger) {
        tab.finger_down(css("canvas"), x, y, finger: finger)
        down.add(finger)
      } else if dice.below(2) == 0 or down.size == 1 {
        tab.finger_move(css("canvas"), x, y, finger: finger)
      } else {
        tab.finger_up(finger: finger)
        _ = down.swap_remove(finger)
      }
    }

    for finger in down { tab.finger_up(finger: finger) }
    expect standing(tab) == "A hamlet of 4 families"
    tab.press("0")
  }

  (x, y) = pixel_of(tab, 36.0, 16.0)
  tab.finger_down(css("canvas"), x, y)
  tab.finger_move(css("canvas"), x + 25.0, y)
  tab.finger_up()
  expect standing(tab) == "A hamlet of 3 families"
}

test "a pinch whose first finger has slid a little fills nothing, but that slide alone does" {
  set_time_limit(5m)
  tab = open_paused(founding.village())
  choose(tab, "Fill")
  (x, y) = pixel_of(tab, 36.5, 16.5)
  tab.finger_down(css("canvas"), x, y)
  tab.finger_move(css("canvas"), x + 25.0, y)
  tab.finger_down(css("canvas"), x + 85.0, y, finger: 2)
  tab.finger_move(css("canvas"), x + 115.0, y, finger: 2)
  tab.finger_move(css("canvas"), x - 20.0, y)
  for finger in [2, 1] { tab.finger_up(finger: finger) }
  expect standing(tab) == "A hamlet of 4 families" and tab.is_disabled("Undo")

  tab.press("0")
  tab.finger_down(css("canvas"), x, y)
  tab.finger_move(css("canvas"), x + 12.0, y)
  tab.finger_up()
  expect standing(tab) == "A hamlet of 3 families"
  expect tab.is_visible("The Demir family has left because its home was filled in.")
  choose(tab, "Undo")
  expect standing(tab) == "A hamlet of 4 families" and tab.is_disabled("Undo")
}

test "zooming by a key brings the next home under a resting pointer" {
  set_time_limit(5m)
  tab = open_undrawn_page()
  point(tab, 30.5, 16.5)
  expect aimed_at(tab) == "A passage"
  for _ in 0..3 { tab.press("+") }
  expect aimed_at(tab) == "The Kaya family"
}

test "however the view has moved, a press lands on what the page says is under the pointer" {
  set_time_limit(5m)
  tab = open_undrawn_page()
  tab.press("8")
  point(tab, 36.5, 17.5)
  var dice = random.new(2), seen = Set<Text>()
  for _ in 0..24 {
    match dice.below(6) {
      0 => tab.resize(800 + dice.below(200), 560 + dice.below(100))
      1 | 2 => tab.press("+")
      else => tab.press(["-", "0", "left", "right", "up", "down"][dice.below(6)])
    }

    promised = aimed_at(tab)
    tab.pointer_down()
    tab.pointer_up()
    expect aimed_at(tab) == promised
    seen.add(promised)
  }

  expect seen.size >= 3
}

test "+ still zooms after a tool's button has been clicked" {
  set_time_limit(5m)
  tab = open_undrawn_page()
  choose(tab, "Look")
  for _ in 0..3 { tab.press("+") }
  point(tab, 30.5, 16.5)
  expect aimed_at(tab) == "The Kaya family"
}

test "each of the view's keys works, whichever button has the focus" {
  set_time_limit(5m)
  tab = open_undrawn_page()
  point(tab, 30.5, 16.5)
  for button in ["Guide", "Fill", "Air", "Pause"] {
    tab.focus(button)

    // The keys take turns to bring a home under the pointer, and to take it away.
    for k, key in ["+", "left", "right", "down", "up", "-", "+", "0"] {
      for _ in 0..5 { tab.press(key) }
      expect (aimed_at(tab) == "The Kaya family") == (k % 2 == 0)
    }
  }
}

test "a shaft is dug and read with the keyboard alone" {
  set_time_limit(5m)
  tab = open_undrawn_page()

  // The aim begins in the middle of the view, which is the rock under a home.
  for _ in 0..2 { tab.press("i") }
  expect aimed_at(tab) == "The Kaya family"
  for _ in 0..16 { tab.press("k") }
  expect aimed_at(tab) == ""
  for _ in 0..4 { tab.press("shift+k") }
  expect aimed_at(tab) == "A passage"
}

// Moves the aim by keys, across and then down.
fn walk(tab: BrowserTab, from: (Int, Int), to: (Int, Int), held: Str = "") {
  for _ in to.0..from.0 { tab.press("{held}j") }
  for _ in from.0..to.0 { tab.press("{held}l") }
  for _ in to.1..from.1 { tab.press("{held}i") }
  for _ in from.1..to.1 { tab.press("{held}k") }
}

// A job for each tool: its key, and a drag or a press. A new tool needs a row here.
table job(tool: Tool) -> (Str, (Int, Int), (Int, Int)) {
  :look    => ("8", (47, 22), (47, 22))
  :dig     => ("1", (46, 32), (46, 46))
  :home    => ("2", (43, 46), (43, 46))
  :kitchen => ("3", (51, 46), (51, 46))
  :stable  => ("4", (53, 40), (53, 40))
  :lamp    => ("5", (47, 38), (47, 38))
  :door    => ("6", (47, 35), (47, 35))
  :fill    => ("7", (47, 32), (38, 32))
}

test "every tool builds by the keys just what it does by the mouse, even past the view's edge" {
  set_time_limit(5m)
  tab = open_undrawn_page()
  var by_mouse = List<Layout>()
  for (key, from, to) in Tool.all.map(job) {
    tab.press(key)
    drag(tab, [from, to].map(((column, row)) => (F64(column) + 0.5, F64(row) + 0.5)))
    by_mouse.push(Layout { ..saved(tab), life: none })
  }

  expect Set.of(by_mouse.map(it => json.encode(it))).size == Tool.all.size
  for button in ["Guide", "Start over with the village", "Start over"] { choose(tab, button) }
  wait(200ms)
  tab.reload()
  wait(400ms)

  for _ in 0..5 { tab.press("+") }
  var at = (40, 25)
  for k, (key, from, to) in Tool.all.map(job) {
    tab.press(key)
    walk(tab, at, from)
    if from == to { tab.press("u") } else { walk(tab, from, to, held: "shift+") }
    expect Layout { ..saved(tab), life: none } == by_mouse[k]
    at = to
  }
}

// What becomes of a finger once it has slid. A second may land on the hill, or miss it.
type Ending = lifted | canceled | pinched | pinched_off_hill

// The caves that there would be after a drag through these pixels, by level and upright lines.
fn caves_after(tab: BrowserTab, take city: City, tool: Tool, path: [(F64, F64)]) -> List<Cell> {
  (left, top) = pixel_of(tab, 0.0, 0.0)
  size = pixel_of(tab, 1.0, 0.0).0 - left
  cells = path.map(((x, y)) => {
    city_helpers.cell(((x - left) / size).to_int_clamped(), ((y - top) / size).to_int_clamped())
  })

  for k in 1..cells.size { works.drag(edit city, tool, cells[k - 1], cells[k]) }
  Layout.of(city).caves
}

// A hill with rock to dig on its left, and a hall to fill on its right.
fn hill_with_hall() -> City {
  var city = founding.bare_hill()
  city.dig(grid.rectangle(48, 24, 24, 20))
  city
}

test "a finger's whole path is one piece of work once it's been 30 pixels or is lifted, and else none" {
  set_time_limit(10m)
  city = hill_with_hall()
  (tab, untouched) = (open_paused(city), Layout.of(city).caves)

  // These are in pixels from the landing. Some go just short of the limit or just to it, one is
  // long but stays near, one comes back, and one starts with a twitch into the next block.
  var slides: List<List<(Int, Int)>> = [
    [(29, 0)],
    [(0, -30)],
    [(21, 0), (21, 21)],
    [(22, 0), (22, 21)],
    [(25, 0), (-25, 0), (-25, 12)],
    [(40, 0), (0, 0)],
    [(-7, 0), (45, 0)],
  ]
  var dice = random.new(3)
  for _ in 0..5 {
    (across, down) = (dice.below(25) + 12, dice.below(61) - 30)
    slides.push([(across, 0), (across, down), (dice.below(61) - 30, down)])
  }

  for k, slide in slides {
    chosen: Tool = if k % 2 == 0 { :dig } else { :fill }
    tab.press(job(chosen).0)
    (x, y) = pixel_of(tab, if chosen == :dig { 30.3 } else { 60.3 }, 34.5)
    path = ([(0, 0)] + slide).map(((dx, dy)) => (x.round() + F64(dx), y.round() + F64(dy)))
    is_far = slide.any(((dx, dy)) => dx * dx + dy * dy >= 900)
    for ending in Ending.all {
      tab.finger_down(css("canvas"), path[0].0, path[0].1)
      for (to_x, to_y) in path[1..] { tab.finger_move(css("canvas"), to_x, to_y) }
      expect (slide, tab.is_enabled("Undo")) == (slide, is_far)
      end_touch(tab, ending, x, y)

      counts = is_far or ending == :lifted
      due = if counts { caves_after(tab, city, chosen, path) } else { untouched }
      expect (slide, ending, saved(tab).caves) == (slide, ending, due)
      for key in ["z", "0"] { tab.press(key) }
      expect tab.is_disabled("Undo")
    }
  }
}

fn end_touch(tab: BrowserTab, ending: Ending, x: F64, y: F64) {
  match ending {
    :lifted => tab.finger_up()
    :canceled => tab.cancel_touch()
    :pinched | :pinched_off_hill => {
      tab.finger_down(
        css(if ending == :pinched { "canvas" } else { ".toolbar" }),
        9.0,
        9.0,
        finger: 2,
      )
      if ending == :pinched { tab.finger_move(css("canvas"), x - 90.0, y) }
      for finger in [2, 1] { tab.finger_up(finger: finger) }
    }
  }
}

test "the mouse still digs from its first few pixels, before it's let go" {
  set_time_limit(5m)
  tab = open_paused(hill_with_hall())
  point(tab, 30.5, 34.5)
  tab.pointer_down()
  point(tab, 31.6, 34.5)
  expect aimed_at(tab) == "A passage"
}

test "with Lamp a finger's tap works and its slide doesn't, and with Look the view follows it" {
  set_time_limit(10m)
  tab = open_paused(founding.village())
  lamps = saved(tab).lamps
  choose(tab, "Lamp")
  (x, y) = pixel_of(tab, 30.5, 28.5)
  tab.finger_down(css("canvas"), x, y)
  tab.finger_move(css("canvas"), x + 25.0, y)
  tab.finger_up()
  expect saved(tab).lamps == lamps and tab.is_disabled("Undo")

  tab.finger_down(css("canvas"), x, y)
  tab.finger_up()
  expect saved(tab).lamps == lamps + [city_helpers.cell(30, 28)]
  choose(tab, "Undo")
  expect saved(tab).lamps == lamps

  // The finger lands near the end of the Kayas' home, and pulls the street to where that was.
  choose(tab, "Look")
  for _ in 0..3 { tab.press("+") }
  (from, level) = pixel_of(tab, 46.0, 10.0)
  tab.point_at(css("canvas"), from, level)
  expect aimed_at(tab) == "The Kaya family"
  tab.finger_down(css("canvas"), from, level)
  tab.finger_move(css("canvas"), from - 120.0, level)
  tab.finger_up()
  expect aimed_at(tab) == "The Kaya family" and tab.is_disabled("Undo")
  tab.point_at(css("canvas"), from + 1.0, level)
  expect aimed_at(tab) == "A passage"
}
