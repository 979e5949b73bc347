import test_tabs
import ./looking { brightness, color, column, is_blue, is_green, open_page, watch }

with test_tabs

test "there's sky over rock, passages are cut through it, and night falls" {
  set_time_limit(3m)
  tab = open_page()
  watch(tab, 10s)
  (sky, rock) = (color(tab, 30.0, 3.0), color(tab, 70.0, 27.0))
  expect sky.b > 180 and sky.b > sky.r + 30
  expect rock.r > rock.b + 20
  expect color(tab, 33.0, 28.8).r < color(tab, 33.0, 26.8).r - 20

  watch(tab, 28s)
  expect brightness(tab, 30.0, 3.0) < 80
}

test "lamps burn, and each kind of chamber has its own things in it" {
  set_time_limit(3m)
  tab = open_page()
  expect brightness(tab, 53.5, 19.45) > 220
  expect brightness(tab, 52.8, 21.0) > brightness(tab, 26.8, 26.0) + 40
  expect brightness(tab, 63.5, 29.6) > 220

  // The first family's kilim is red, and the empty home has a bare wall in the same place.
  (kilim, bare) = (color(tab, 34.4, 15.35), color(tab, 34.4, 33.35))
  expect kilim.r > kilim.g * 3
  expect bare.r < bare.g * 2

  // The donkey is dark against the stable's wall.
  expect brightness(tab, 40.8, 29.05) < brightness(tab, 43.5, 28.0) - 40
}

test "stale air, soot, drafts and smoke are seen where they are" {
  set_time_limit(3m)
  tab = open_page()
  expect column(tab, 30.0, 34.4, 35.6).any(is_green)
  expect not column(tab, 11.0, 28.4, 29.6).any(is_green)
  expect brightness(tab, 64.0, 17.85) < brightness(tab, 64.0, 16.8) / 2
  expect brightness(tab, 11.5, 27.85) > brightness(tab, 11.5, 26.8) * 3 / 4

  // Threads run along the low street, and there are none in the rock under it.
  expect [30.0, 33.0, 36.0].any(x => column(tab, x, 28.2, 29.8).any(is_blue))
  expect not column(tab, 33.0, 30.2, 31.8).any(is_blue)

  // At dawn the well draws air in, and the flue lets it out with the oven's smoke.
  expect column(tab, 9.0, 16.0, 18.0).any(is_blue)
  expect column(tab, 67.0, 5.8, 7.8).any(it => it.r > 220 and it.b < 100)
}
