// The tests of the advice are in rules/advice.tests.
import ./rules/city_helpers { cell, outer_doors, pass_until, press, roll, town_on }
import ./rules/founding

// ## The heading

test "the heading counts down to the raiders' arrival and their going, and then keeps the record" {
  var city = town_on(4, "05:59")
  for (number, clock, raid) in [
    (4, "05:59", ""),
    (4, "06:00", "Raiders come in 12 h 00 min / A raid of 6 hours"),
    (4, "17:59", "Raiders come in 0 h 01 min / A raid of 6 hours"),
    (4, "18:00", "Raiders go in 6 h 00 min / A raid of 6 hours"),
    (4, "23:59", "Raiders go in 0 h 01 min / A raid of 6 hours"),
    (5, "00:00", "The raiders have gone / The raid was withstood"),
    (5, "00:01", ""),
    (8, "07:15", "Raiders come in 10 h 45 min / A raid of 12 hours"),
    (8, "19:00", "Raiders go in 11 h 00 min / A raid of 12 hours"),
    (9, "06:00", "The raid was lost / 6 families gone"),
  ] {
    pass_until(edit city, number, clock)
    if clock == "18:00" or clock == "00:00" { roll(edit city, outer_doors) }
    report = Report.of(city, none)
    expect report.raid.join(" / ") == raid
    expect report.record == if number > 4 { some("Record: 6 hours with 6 families") } else { none }
  }
}

// ## The readings

test "a room's reading is of the whole room, so it agrees with whether its air is good" {
  var city = founding.village()
  home = city.chambers[4].cells
  blend = city.atmosphere.air.within(home)
  for it in home {
    expect (describe(city, it) else "").contains(" · {stale_percent(blend)}% stale, ")
  }
}

expect stale_percent(Blend { fresh: 7499, stale: 2501 }) == 26

test "a hungry family's home says what it lacks, and counts down the hours that it will wait" {
  var city = founding.village()
  demirs = cell(36, 16)
  expect (describe(city, demirs) else "").starts_with("The Demir family · ")
  press(edit city, :fill, 43, 27)
  for (minutes, left) in [
    (0, "24 more hours"),
    (59, "24 more hours"),
    (1, "23 more hours"),
    (1379, "1 more hour"),
  ] {
    for _ in 0..minutes { city.pass_minute() }
    expect (describe(city, demirs) else "").starts_with(
      "The Demir family has no milk, and will wait {left} · "
    )
  }

  press(edit city, :fill, 58, 27)
  expect advise(Advice.of(city))
    == "The Demir family has no bread or milk, and will wait 1 more hour. It needs an open way to a kitchen and a stable with enough to spare."
}

test "a chamber that raiders have reached says so, and its hungry families are told why" {
  var city = town_on(4, "18:00"), open = copy city
  roll(edit city, [(8, 24), (24, 16), (52, 12), (56, 28)])
  pass_until(edit city, 4, "19:45")
  expect title(city, city.chambers[5])
    == "Raiders have reached this kitchen, which feeds nobody until they go"
  expect title(city, city.chambers[8]) == "A kitchen, with bread for 5 families"
  expect advise(Advice.of(city)).ends_with("a kitchen with enough to spare, and no raiders inside.")
  pass_until(edit city, 5, "00:00")
  expect title(city, city.chambers[5]) == "A kitchen, with bread for 5 families"
  expect title(city, city.chambers[0])
    == "The Demir family has no bread, and will wait 18 more hours"

  pass_until(edit open, 4, "18:50")
  expect title(open, open.chambers[1])
    == "Raiders have reached this home, which earns no hours until they go"
  expect advise(Advice.of(open)).starts_with("Raiders have an open way to 5 families.")
}

test "the books balance" {
  entries = books(founding.village())
  expect entries.all(entry => entry.units > 0)
  expect entries[0].units == entries[1..].sum(entry => entry.units)
}

test "each line of the books has its own figure" {
  city = founding.village()
  air = city.atmosphere.air
  units = Map.of(books(city), entry => (entry.label, entry.units))
  expect units["Below, and fresh"] == air.within(city.survey.hollows).fresh
  expect units["Below, and stale"] + units["Let out stale"] == air.spoiled
  expect units["Let out fresh"] == air.fresh_let_out
}

// ## The news

test headline {
  :arrival(2)                 => "The Kaya family is moving in."
  :departure(0, :thin_air)    => "The Demir family has left because of thin air."
  :departure(0, :stale_air)   => "The Demir family has left because of stale air."
  :departure(1, :hunger)      => "The Petrou family has left because of hunger."
  :departure(1, :filled_home) => "The Petrou family has left because its home was filled in."
  :departure(4, :undone_home) => "The Sarkis family has left because its home was undone."
  :back(0)                    => "The Demir family is back."
  :kept_away(0)               => "The Demir family can't come back, since its home has had bad air or raiders in the last 24 hours."
  :departure(3, :raiders)     => "The Aslan family has left because of raiders."
  :alarm(:warned(12))         => "The lookout has seen raiders. They come at 18:00, for a raid of 12 hours."
  :alarm(:arrived(36))        => "The raiders are here, and will stay for 36 hours."
  :alarm(:gone(0))            => "The raiders have gone, and the raid was withstood."
  :alarm(:gone(1))            => "The raiders have gone. The raid was lost, since 1 family left."
}
