// Undo as it's played on the page.
import json
import test_tabs { BrowserTab, becomes_true, css, wait }
import ./page_helpers {
  choose, drag, name_at, open_paused, open_undrawn_page, point, press, saved, standing,
}
import ./rules/city_helpers { cell, town_on }
import ./rules/founding
import ./rules/grid
import ./rules/layout { Layout }

with test_tabs

fn open_village() -> BrowserTab { open_paused(founding.village()) }

test "one Undo brings back all four families of a slip, says so, and leaves the save as it was" {
  set_time_limit(10m)
  tab = open_village()
  before = saved(tab)
  expect tab.is_disabled("Undo")
  choose(tab, "Fill")
  drag(tab, [(36.5, 16.5), (46.5, 16.5)])
  expect standing(tab) == "A hamlet of 2 families" and saved(tab) != before
  choose(tab, "Undo")
  expect standing(tab) == "A hamlet of 4 families" and tab.is_disabled("Undo")
  expect tab.is_visible("The Demir family is back.")
    and tab.is_visible("The Petrou family is back.")
  expect saved(tab) == before

  // The keys still work, though the button that had the focus is disabled.
  wait(6s)
  drag(tab, [(46.5, 16.5), (36.5, 16.5), (36.5, 22.5), (17.5, 28.5)])
  expect standing(tab) == "An empty hill"
  choose(tab, "Undo")
  for surname in ["Demir", "Petrou", "Kaya", "Aslan"] {
    expect tab.is_visible("The {surname} family is back.")
  }

  tab.press("1")
  expect tab.attribute("Dig", "aria-pressed") == "true"
}

test "Z, Ctrl+Z and Cmd+Z each take back one drag or one keystroke" {
  set_time_limit(10m)
  tab = open_village()
  var saves: List<Layout> = [saved(tab)]
  drag(tab, [(60.5, 40.5), (70.5, 40.5), (70.5, 44.5)])
  saves.push(saved(tab))
  drag(tab, [(70.5, 44.5), (50.5, 44.5)])
  saves.push(saved(tab))
  tab.press("shift+j")
  saves.push(saved(tab))
  tab.press("shift+j")
  tab.press("shift+j")
  expect Set.of((saves + [saved(tab)]).map(it => json.encode(it))).size == 5

  for key in ["z", "ctrl+z", "meta+z", "z"] {
    expect not tab.is_disabled("Undo")
    tab.press(key)
    expect saved(tab) == saves.pop()
  }

  expect tab.is_disabled("Undo")
}

test "with the clock running, a family that has come since leaves when its home is undone" {
  set_time_limit(10m)
  tab = open_village()
  drag(tab, [(40.5, 34.5), (52.5, 34.5), (52.5, 28.5)])
  choose(tab, "Home")
  press(tab, 46.5, 34.5)
  choose(tab, "Hurry")
  expect becomes_true(20s, () => tab.texts(css("h1")) == ["A hamlet of 5 families"])
  expect name_at(tab, 46.5, 34.5) == "The Sarkis family"
  tab.press("z")
  expect tab.is_visible("The Sarkis family has left because its home was undone.")
  expect name_at(tab, 46.5, 34.5) == "A passage" and tab.has_text(css(".time"), "Day 3")
}

test "a reload, starting over and another tab's turn each forget the work" {
  set_time_limit(10m)
  tab = open_village()
  press(tab, 70.5, 44.5)
  expect not tab.is_disabled("Undo")
  tab.reload()
  wait(400ms)
  expect name_at(tab, 70.5, 44.5) == "A passage" and tab.is_disabled("Undo")

  // The other tab first does nothing, and then digs.
  for column in [60.5, 50.5] {
    press(tab, column, 44.5)
    expect not tab.is_disabled("Undo")
    other = open_undrawn_page()
    if column == 50.5 { press(other, 40.5, 44.5) }
    wait(400ms)
    expect tab.is_disabled("Undo")
    tab.press("z")
    expect name_at(tab, column, 44.5) == "A passage" and tab.is_disabled("Undo")
    other.close()
  }

  expect name_at(tab, 40.5, 44.5) == "A passage"
  press(tab, 30.5, 44.5)
  for button in ["Guide", "Start over with the village", "Start over"] { choose(tab, button) }
  expect tab.is_disabled("Undo")
}

test "raiders refuse an Undo with the reason, and the Guide tells of it" {
  set_time_limit(10m)
  tab = open_paused(town_on(4, "17:59"))
  press(tab, 70.5, 44.5)
  choose(tab, "Play")
  expect becomes_true(5s, () => tab.attribute("Pause", "aria-pressed") == "true")
  choose(tab, "Undo")
  expect tab.has_text(css(".toasts"), "While raiders are here, you can only roll doors")
  expect name_at(tab, 70.5, 44.5) == "A passage" and not tab.is_disabled("Undo")

  choose(tab, "Guide")
  expect tab.has_text(css(".guide ul"), "Undo, or Z, Ctrl+Z or Cmd+Z, takes back your last")
  tab.click(css("summary"))
  expect tab.texts(css(".guide details dt")).count(it => it == "Undo") == 2
}

test "on a wide screen the toolbar is still one row" {
  set_time_limit(5m)
  tab = open_undrawn_page()
  for width in [760, 1000, 1056, 1057, 1400] {
    tab.resize(width, 700)
    expect tab.bounding_box("Hurry").y == tab.bounding_box("Dig").y
  }
}

// Digs a block at every fourth column from 20, deep in the rock.
fn dig_blocks(tab: BrowserTab, count: Int) {
  for k in 0..count { press(tab, 20.5 + 4.0 * F64(k), 44.5) }
}

fn blocks_dug(tab: BrowserTab) -> Int { saved(tab).caves.count(it => grid.row_of(it) >= 44) / 4 }

// Holds some keys down together, through this many repeats of the last.
fn hold(tab: BrowserTab, keys: [Text], repeats: Int) {
  for key in keys { tab.key_down(key) }
  for _ in 0..repeats { tab.key_repeat(keys[keys.size - 1]) }
  for key in keys.reversed() { tab.key_up(key) }
}

test "holding Z takes back one block, and holding Ctrl+Z one more" {
  set_time_limit(10m)
  tab = open_village()
  dig_blocks(tab, 8)
  expect blocks_dug(tab) == 8
  hold(tab, ["z"], 5)
  expect blocks_dug(tab) == 7
  hold(tab, ["ctrl", "z"], 5)
  expect blocks_dug(tab) == 6
}

test "however Undo is reached by a key, and however long that's held, it takes back one piece" {
  set_time_limit(10m)
  tab = open_village()
  var ways: List<List<Text>> = [["enter"], ["shift", "enter"], ["space"], ["z"]]
  ways += [["ctrl", "z"], ["meta", "z"]]
  for repeats in [0, 1, 9] {
    dig_blocks(tab, 8)
    for k, keys in ways {
      tab.focus("Undo")
      hold(tab, keys, repeats)
      expect (keys, blocks_dug(tab)) == (keys, 7 - k)
    }
  }
}

test "the keys that dig still repeat, and each repeat is a piece of its own" {
  set_time_limit(10m)
  tab = open_village()
  dig_blocks(tab, 1)
  hold(tab, ["shift", "l"], 5)
  expect blocks_dug(tab) == 4
  hold(tab, ["z"], 5)
  expect blocks_dug(tab) == 3
}

test "each repeat of a held U lights a lamp or takes it out, and each is undone by a Z of its own" {
  set_time_limit(10m)
  tab = open_village()
  choose(tab, "Lamp")
  point(tab, 30.5, 28.5)
  hold(tab, ["u"], 2)
  for is_lit in [true, false, true] {
    expect saved(tab).lamps.has(cell(30, 28)) == is_lit and tab.is_enabled("Undo")
    tab.press("z")
  }

  undone = saved(tab)
  expect not undone.lamps.has(cell(30, 28)) and tab.is_disabled("Undo")
  tab.press("z")
  expect saved(tab) == undone and tab.count(css(".toast")) == 0
}

test "Z in the middle of a drag takes back what it has dug, and the rest is a new piece" {
  set_time_limit(10m)
  tab = open_village()
  before = saved(tab)
  point(tab, 20.5, 44.5)
  tab.pointer_down()
  point(tab, 30.5, 44.5)
  tab.press("z")
  point(tab, 40.5, 44.5)
  tab.pointer_up()
  expect [24.5, 30.5, 36.5].map(x => name_at(tab, x, 44.5)) == ["", "A passage", "A passage"]
  choose(tab, "Undo")
  expect saved(tab) == before and tab.is_disabled("Undo")
}
