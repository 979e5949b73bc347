import test_tabs { becomes_true, css, open_tab, wait }
import ./page_helpers {
  aimed_at, brightness, choose, color, column, drag, is_blue, is_gray, point, press, is_green,
  is_red, name_at, open_page, open_undrawn_page, saved, shown_time, standing, watch,
}
import ./rules/city_helpers { families, minute_of, pass_until }

with test_tabs

test "there's sky over rock, passages are cut through it, and at night people sleep" {
  set_time_limit(10m)
  tab = open_page()
  watch(tab, 10s)
  (sky, rock) = (color(tab, 30.0, 3.0), color(tab, 70.0, 27.0))
  expect sky.b > 180 and sky.b > sky.r + 30
  expect rock.r > rock.b + 20
  expect color(tab, 33.0, 28.8).r < color(tab, 33.0, 26.8).r - 20

  // There's a ladder in the stair, and none below the last home that's lived in.
  expect column(tab, 27.5, 25.0, 26.0).any(it => it.r > it.b + 40)
  expect not column(tab, 27.5, 31.5, 32.5).any(it => it.r > it.b + 40)

  // A plank crosses the head of the stair.
  expect column(tab, 26.6, 17.9, 18.2).any(it => it.r > it.b + 55)

  // The mother of the red family lies on the bench at night.
  expect not is_red(color(tab, 34.7, 17.0))
  watch(tab, 40s)
  expect brightness(tab, 30.0, 3.0) < 80
  expect is_red(color(tab, 34.7, 17.0))

  // The flue's smoke is gray against the dark, and there's none over the well, which is drawing.
  expect column(tab, 68.0, 3.5, 5.5).count(it => it.r > 70) >= 5
  expect column(tab, 10.0, 13.0, 15.0).count(it => it.r > 90) < 3
}

test "lamps burn, and each kind of chamber has its own things in it" {
  set_time_limit(10m)
  tab = open_page()
  expect brightness(tab, 53.5, 19.45) > 220
  expect brightness(tab, 52.8, 21.0) > brightness(tab, 26.8, 26.0) + 40
  expect brightness(tab, 63.5, 29.6) > 220

  // The first family's kilim is red, and the empty home has a bare wall in the same place.
  (kilim, bare) = (color(tab, 34.4, 15.35), color(tab, 34.4, 33.35))
  expect kilim.r > kilim.g * 3
  expect bare.r < bare.g * 2

  // The oven's dome is red clay, where the wall beside it is pale.
  (dome, wall) = (color(tab, 62.5, 29.3), color(tab, 61.4, 28.6))
  expect dome.r - dome.b > wall.r - wall.b + 10

  // The donkey is dark against the stable's wall.
  expect brightness(tab, 40.8, 29.05) < brightness(tab, 43.5, 28.0) - 40
}

test "stale air, soot and drafts are seen where they are" {
  set_time_limit(10m)
  tab = open_page()
  expect column(tab, 30.0, 34.4, 35.6).any(is_green)
  expect not column(tab, 11.0, 28.4, 29.6).any(is_green)
  expect brightness(tab, 64.0, 17.85) < brightness(tab, 64.0, 16.8) / 2
  expect brightness(tab, 11.5, 27.85) > brightness(tab, 11.5, 26.8) * 3 / 4

  // Threads run along the low street, and there are none in the rock under it.
  expect [30.0, 33.0, 36.0].any(x => column(tab, x, 28.2, 29.8).any(is_blue))
  expect not column(tab, 33.0, 30.2, 31.8).any(is_blue)

  // At dawn the well draws air in, and the flue lets it out.
  expect column(tab, 9.0, 16.0, 18.0).any(is_blue)
  expect column(tab, 67.0, 5.8, 7.8).any(it => it.r > 220 and it.b < 100)
}

test "the tools dig, fill, light lamps and roll doors where they're pointed" {
  set_time_limit(10m)
  tab = open_page()
  (rock, open_doorway) = (color(tab, 15.0, 41.0), color(tab, 48.2, 23.0))
  expect is_gray(color(tab, 49.1, 20.7)) and not is_gray(open_doorway)

  drag(tab, [(10.5, 40.5), (20.5, 40.5)])
  press(tab, 47.5, 23.0)
  tab.press("5")
  press(tab, 26.5, 26.5)
  choose(tab, "Home")
  point(tab, 60.5, 40.0)
  watch(tab, 600ms)
  expect color(tab, 15.0, 41.0).r < rock.r - 15
  expect is_gray(color(tab, 48.2, 23.0)) and not is_gray(color(tab, 49.1, 20.7))
  expect brightness(tab, 26.5, 26.45) > 220

  // The home isn't carved yet, but its outline is there.
  expect column(tab, 60.0, 37.8, 38.2).any(it => it.r > 180)

  choose(tab, "Fill")
  drag(tab, [(10.5, 40.5), (20.5, 40.5)])
  choose(tab, "Kitchen")
  press(tab, 5.0, 10.0)
  watch(tab, 400ms)
  expect (color(tab, 15.0, 41.0).r - rock.r).abs() < 8
  expect tab.is_visible("A chamber needs rock over its head. Go a story deeper.")
}

test "Dig leaves half of a roof, its outline turns red there, and the page says why" {
  set_time_limit(10m)
  tab = open_undrawn_page()
  why = css(".toast", showing: "That rock has to stay. Half of a chamber's roof must be rock.")
  drag(tab, [30.5, 33.5, 36.5, 37.5, 38.5, 42.5].map(x => (x, 12.5)))
  expect name_at(tab, 35.5, 13.5) == "A passage" and name_at(tab, 40.5, 13.5) == "A passage"
  expect name_at(tab, 36.5, 12.5) == "" and tab.count(why) == 1

  wait(6s)
  expect tab.count(why) == 0
  press(tab, 36.5, 12.5)
  watch(tab, 200ms)
  expect aimed_at(tab) == "" and tab.count(why) == 1
  expect column(tab, 36.5, 12.9, 13.3).any(is_red)
}

test "the lenses map the air, the wheel zooms, and the picture outlives a lost GPU" {
  set_time_limit(10m)
  tab = open_page()
  choose(tab, "Air")
  watch(tab, 0s)
  expect is_blue(color(tab, 9.0, 22.0))
  stuffy = color(tab, 34.0, 33.0)
  expect stuffy.r > stuffy.g + 80

  choose(tab, "Warmth")
  tab.lose_gpu(missing_for: 1s)
  watch(tab, 3s)
  expect column(tab, 63.0, 23.0, 25.0).any(it => it.r > it.b + 80)
  expect column(tab, 9.0, 26.0, 28.0).count(it => it.b > it.r) >= 8

  // Zooming in on the middle pushes the sky out of the picture.
  expect brightness(tab, 60.0, 3.0) > 120
  tab.set_gpu_drawing(false)
  for _ in 0..6 { tab.scroll_by(css("canvas"), 0.0, -200.0) }
  watch(tab, 0s)
  expect brightness(tab, 60.0, 3.0) < 90
}

test "a stuffy home's dial fills once it's aired, and the page says who moves in" {
  set_time_limit(10m)
  tab = open_page()
  expect tab.texts(css("h1")) == ["A hamlet of 4 families"]
  expect tab.has_text(css(".time"), "Day 2, 06:") and tab.has_text(css(".time"), "°C outside")
  expect tab.has_text(css(".advice"), "A home is too stale to live in.")
  expect is_red(color(tab, 36.0, 36.95)) and is_blue(color(tab, 18.0, 30.95))
  expect brightness(tab, 36.54, 36.95) < 110

  drag(tab, [(38.5, 34.5), (52.5, 34.5), (52.5, 28.5)])
  choose(tab, "Hurry")
  point(tab, 35.0, 34.0)
  expect becomes_true(30s, () => tab.has_text(css(".aimed-at"), "fresh for 12 of 24 hours"))
  watch(tab, 0s)
  expect brightness(tab, 36.54, 36.95) > 180 and brightness(tab, 35.46, 36.95) < 110

  tab.set_gpu_drawing(false)
  expect becomes_true(10s, () => tab.is_visible("The Sarkis family is moving in."))
  expect tab.texts(css("h1")) == ["A hamlet of 5 families"]

  choose(tab, "Pause")
  time = tab.texts(css(".time"))
  wait(2s)
  expect tab.texts(css(".time")) == time
}

test "README.md's example brings in a fifth family, which stays" {
  set_time_limit(10m)
  tab = open_undrawn_page()
  for button in ["Pause", "Guide", "Start over with the village", "Start over"] {
    choose(tab, button)
  }

  expect standing(tab) == "A hamlet of 4 families" and shown_time(tab) == "Day 2, 06:00"
  expect tab.has_text(css(".advice"), "A home is too stale to live in.")

  choose(tab, "Dig")
  drag(tab, [(39.5, 35.5), (53.0, 35.5), (53.0, 29.0)])
  choose(tab, "Lamp")
  press(tab, 53.0, 32.0)
  choose(tab, "Play")
  wait(1s)
  expect tab.is_visible("A family will come if the air stays good for 24 more hours.")

  choose(tab, "Hurry")
  expect becomes_true(16s, () => tab.is_visible("The Sarkis family is moving in."))
  expect standing(tab) == "A hamlet of 5 families"
  expect tab.is_visible("Every home is taken. Carve more, and go deeper.")

  // The days after that are quicker to play off the page.
  choose(tab, "Pause")
  var city = saved(tab).open()
  expect city.minute - city.chambers[4].tenancy.good_minutes + 1440 == minute_of(3, "06:19")
  pass_until(edit city, 10, "06:00")
  expect families(city) == [0, 1, 2, 3, 4]
}

test "the page says who is hungry, and why each family has left" {
  set_time_limit(10m)
  tab = open_undrawn_page()
  choose(tab, "Fill")
  press(tab, 58.5, 27.5)
  expect name_at(tab, 46.5, 16.5) == "The Petrou family has no bread, and will wait 24 more hours"
  expect tab.has_text(css(".advice"), "The Demir family has no bread, and will wait 24 more hours.")

  choose(tab, "Hurry")
  expect becomes_true(16s, () => tab.texts(css("h1")) == ["An empty hill"])
  for surname in ["Demir", "Petrou", "Kaya", "Aslan"] {
    expect tab.is_visible("The {surname} family has left because of hunger.")
  }

  wait(6s)
  for button in ["Guide", "Start over with the village", "Start over"] { choose(tab, button) }
  press(tab, 46.5, 16.5)
  wait(400ms)
  expect tab.count(css(".toast")) == 1
  expect tab.is_visible("The Petrou family has left because its home was filled in.")
}

test "the guide's books balance, it starts over on a bare hill, and the page fits a phone" {
  set_time_limit(10m)
  tab = open_page()
  choose(tab, "Guide")
  for lesson in [
    "A kitchen feeds 5 families and a stable 8,",
    "half of a chamber's roof",
    "any other waits",
  ] {
    expect tab.has_text(css(".guide ul"), lesson)
  }

  units = tab.texts(css(".books dd")).filter_map(text => text.replace(",", "").to_int())
  expect units.size == 5 and units[0] > 0 and units[0] == units[1..].sum()

  choose(tab, "Start over with a bare hill")
  choose(tab, "Start over")
  watch(tab, 200ms)
  expect tab.texts(css("h1")) == ["An empty hill"]
  expect tab.is_visible("Drag down from the surface to dig a shaft.")
  expect brightness(tab, 63.5, 29.6) < 100

  tab.set_gpu_drawing(false)
  tab.resize(360, 700)
  expect tab.bounding_boxes(css("button")).all(it => it.x >= 0.0 and it.x + it.width <= 360.0)
}

test "every button is on the screen, however narrow the phone" {
  set_time_limit(5m)
  tab = open_undrawn_page()
  for width in [280, 320, 344, 360, 412, 600, 1000] {
    tab.resize(width, 700)
    expect tab.bounding_boxes(css("button"))
      .all(it => it.x >= 0.0 and it.x + it.width <= F64(width))
    expect tab.bounding_box(css("canvas")).width == F64(width)
  }
}

test "a home that's been carved is still there after a reload" {
  set_time_limit(5m)
  tab = open_undrawn_page()
  choose(tab, "Home")
  press(tab, 60.5, 40.5)
  expect name_at(tab, 60.5, 40.5) == "A home with no way in"
  tab.reload()
  wait(400ms)
  expect name_at(tab, 60.5, 40.5) == "A home with no way in"
  expect standing(tab) == "A hamlet of 4 families"
}

test "every tool's work is kept, whichever of two tabs it was done in" {
  set_time_limit(20m)
  tabs = [open_undrawn_page(), open_undrawn_page()]
  deeds: List<(Text, List<(F64, F64)>)> = [
    ("Dig", [(72.5, 5.5), (72.5, 40.5), (30.5, 40.5)]),
    ("Home", [(60.5, 40.5)]),
    ("Kitchen", [(50.5, 40.5)]),
    ("Stable", [(40.5, 40.5)]),
    ("Fill", [(30.5, 40.5)]),
    ("Lamp", [(72.5, 20.5)]),
    ("Door", [(68.5, 40.5)]),
    ("Look", [(68.5, 40.5)]),
  ]
  for k, (tool, path) in deeds {
    choose(tabs[k % 2], tool)
    drag(tabs[k % 2], path)
    wait(400ms)
  }

  for tab in tabs { tab.close() }
  tab = open_undrawn_page()
  expect name_at(tab, 72.5, 30.5) == "A passage"
  expect name_at(tab, 60.5, 40.5) == "A home with no way in"
  expect name_at(tab, 50.5, 40.5).starts_with("A kitchen")
  expect name_at(tab, 40.5, 40.5).starts_with("A stable")
  expect (name_at(tab, 32.5, 40.5), name_at(tab, 30.5, 40.5)) == ("A passage", "")

  // The door can be rolled open again, and the lamp is in a new door's way.
  choose(tab, "Door")
  press(tab, 68.5, 40.5)
  press(tab, 72.5, 20.5)
  expect name_at(tab, 60.5, 40.5).starts_with("An empty home")
  expect tab.screen().contains("clear of lamps")
}

test "a damaged save gives the village, and play goes on when nothing can be saved" {
  set_time_limit(5m)
  tab = open_undrawn_page()
  tab.store(:local, "layout", `{"caves":[4000]}`)
  tab.reload()
  wait(400ms)
  expect standing(tab) == "A hamlet of 4 families"

  tab.set_storage_full(true)
  expect not tab.screen().contains("saved")
  press(tab, 60.5, 40.5)
  wait(400ms)
  expect name_at(tab, 60.5, 40.5) == "A passage"
  expect tab.screen().contains("saved")
}

test "starting over waits for a yes, and then lasts" {
  set_time_limit(5m)
  tab = open_undrawn_page()
  choose(tab, "Guide")
  choose(tab, "Start over with a bare hill")
  expect standing(tab) == "A hamlet of 4 families"
  choose(tab, "Keep my city")
  expect standing(tab) == "A hamlet of 4 families"

  choose(tab, "Start over with a bare hill")
  choose(tab, "Start over")
  expect standing(tab) == "An empty hill"
  tab.reload()
  wait(400ms)
  expect standing(tab) == "An empty hill"
}

test "a browser with no GPU is told so" {
  tab = open_tab("/")
  expect becomes_true(5s, () => tab.is_visible("This page needs WebGPU."))
}
