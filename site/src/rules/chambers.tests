// What each thing that burns or breathes does to a city's air, with nothing else there to do it.
import ./city { City }

fn site(kind: Kind) -> Site { Site { kind, left: 54, floor: 24 } }

// A cave of a chamber's shape, at this hour. It filled with fresh air a day ago and was walled up,
// so it's as warm as the rock.
fn walled_cave(kind: Kind, hour: Int) -> City {
  var city = City(minute: hour * 60)
  shaft = grid.rectangle(site(kind).left + 2, 0, 2, site(kind).top())
  city.dig(site(kind).cells() + shaft)
  for _ in 0..240 { city.pass_minute() }
  city.fill(shaft)
  for _ in 0..1200 { city.pass_minute() }
  city
}

// `staled` is in units of air, and `warmed` is the average in degrees.
data Effect { staled: Int, warmed: F64, is_smoky: Bool }

fn ten_minutes_in(edit city: City, cells: [Cell]) -> Effect {
  before = copy city.atmosphere
  for _ in 0..10 { city.pass_minute() }
  after = city.atmosphere
  Effect {
    staled: after.air.within(cells).stale - before.air.within(cells).stale,
    warmed: cells.sum(cell => after.warmth[cell] - before.warmth[cell]) / F64(cells.size),
    is_smoky: cells.any(cell => after.smoke[cell] > 0.0),
  }
}

fn effect_of_carving(kind: Kind, hour: Int) -> Effect {
  var city = walled_cave(kind, hour)
  city.carve(site(kind))
  ten_minutes_in(edit city, site(kind).cells())
}

test "an oven warms the air and makes it stale, most of all when bread is baked" {
  (baking, banked) =
    (effect_of_carving(:kitchen, each(6, 18)), effect_of_carving(:kitchen, each(0, 12)))
  expect baking.staled == 60_000 and 7.0 < baking.warmed < 10.0 and baking.is_smoky
  expect banked.staled == 24_000 and 3.0 < banked.warmed < 4.0 and banked.is_smoky
}

test "a stable warms the air and makes it stale, by night and by day, with no smoke" {
  effect = effect_of_carving(:stable, each(0, 12))
  expect effect.staled == 24_000 and 0.5 < effect.warmed < 0.7 and not effect.is_smoky
}

test "a lamp warms the air and makes it stale" {
  var city = walled_cave(:home, each(0, 12))
  city.light_lamp(site(:home).middle())
  effect = ten_minutes_in(edit city, site(:home).cells())
  expect effect.staled == 10_000 and 1.1 < effect.warmed < 1.4 and effect.is_smoky
}

test "an empty home does nothing to the air" {
  effect = effect_of_carving(:home, 0)
  expect effect.staled == 0 and effect.warmed.abs() < 0.001 and not effect.is_smoky
}

test "a home that's carved in a cave of good air still starts its count from nothing" {
  var city = walled_cave(:home, 0)
  city.carve(site(:home))
  expect city.chambers[0].has_good_air(city.atmosphere.air)
  expect city.chambers[0].tenancy.good_minutes == 0
  city.pass_minute()
  expect city.chambers[0].tenancy.good_minutes == 1
}

test "an oven that has used up its air goes cold, and leaves its soot behind" {
  var city = walled_cave(:kitchen, 0)
  city.carve(site(:kitchen))
  for _ in 0..2 * day.minutes_per_day { city.pass_minute() }
  soot = copy city.atmosphere.soot
  expect soot.any(it => it > 0.1)

  for _ in 0..day.minutes_per_day { city.pass_minute() }
  expect city.atmosphere.warmth[site(:kitchen).hearth()] < day.rock_warmth + 0.5
  for cell in site(:kitchen).cells() { expect city.atmosphere.soot[cell] >= soot[cell] }
}

// The average flow to the right over a day, in a passage between two shafts of the same depth.
fn draft_toward(kind: Kind, left: Int) -> F64 {
  var city = City(), total = 0.0
  city.dig(
    grid.rectangle(48, 0, 2, 24) + grid.rectangle(48, 22, 26, 2) + grid.rectangle(72, 0, 2, 24)
  )
  for _ in 0..600 { city.pass_minute() }
  city.carve(Site { kind, left, floor: 24 })
  for _ in 0..day.minutes_per_day {
    city.pass_minute()
    total += city.atmosphere.wind.at(22 * grid.columns + 60).0
  }

  total / F64(day.minutes_per_day)
}

test "a kitchen at the foot of either shaft draws air down the other" {
  expect draft_toward(:kitchen, 68) > 0.1
  expect draft_toward(:kitchen, 44) < -0.1
}
