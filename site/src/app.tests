import test_tabs
import ./looking { brightness, color, open_page, watch }

with test_tabs

test "there's sky over rock, passages are cut through it, and night falls" {
  set_time_limit(3m)
  tab = open_page()
  (sky, rock) = (color(tab, 30.0, 3.0), color(tab, 70.0, 27.0))
  expect sky.b > 180 and sky.b > sky.r + 30
  expect rock.r > rock.b + 20
  expect color(tab, 33.0, 28.8).r < color(tab, 33.0, 26.8).r - 20

  watch(tab, 20s)
  expect brightness(tab, 30.0, 3.0) < 80
}
