// The advice, in the words that the page gives it.
import ../names { name }
import ../report { Report }
import ./city_helpers { cell, outer_doors, pass_hours, pass_until, press, press_at, roll, town_on }
import ./day
import ./founding
import ./works

fn advice_in(city: City) -> Text { Report.of(city, none).advice }

// What the page says when a cell is pointed at.
fn reading_at(city: City, at: grid.Cell) -> Text { Report.of(city, at).aimed_at else "" }

// ## How the city could grow

test "following the advice turns a bare hill into a home" {
  var city = founding.bare_hill()
  expect advice_in(city).starts_with("Drag down from the surface")
  works.drag(edit city, :dig, cell(14, 16), cell(70, 16))
  expect advice_in(city).starts_with("Choose Home")
  press(edit city, :home, 40, 22)
  expect advice_in(city).starts_with("A home is cut off")
  expect reading_at(city, cell(40, 22)) == "A home with no way in · no air"

  works.drag(edit city, :fill, cell(40, 22), cell(40, 22))
  works.drag(edit city, :dig, cell(70, 16), cell(70, 5))
  press(edit city, :home, 36, 16)
  pass_hours(edit city, 26)
  expect advice_in(city).contains("without bread")
  expect reading_at(city, cell(36, 16)).starts_with("A home that waits for bread · ")
  press(edit city, :kitchen, 68, 16)
  expect advice_in(city).contains("without milk")
  press(edit city, :stable, 56, 16)
  expect advice_in(city) == "A family will come if the air stays good for 1 more hour."
  city.pass_minute()
  expect Report.of(city, none).standing == "A hamlet of 1 family"
}

test "the village's stuffy home is mended by digging on from it to a shaft with a lamp in it" {
  var city = founding.village()
  expect advice_in(city).starts_with("A home is too stale")
  works.drag(edit city, :dig, cell(38, 34), cell(52, 34))
  works.drag(edit city, :dig, cell(52, 34), cell(52, 28))
  press(edit city, :lamp, 52, 32)
  pass_hours(edit city, 24)
  for _ in 0..24 {
    pass_hours(edit city, 3)
    expect Report.of(city, none).standing == "A hamlet of 5 families"
  }
}

test "without that lamp, its family comes and then leaves that same evening" {
  var city = founding.village()
  works.drag(edit city, :dig, cell(38, 34), cell(52, 34))
  works.drag(edit city, :dig, cell(52, 34), cell(52, 28))
  pass_until(edit city, 3, "19:03")
  expect city.chambers[4].tenancy.family == 4
  city.pass_minute()
  expect city.family_count() == 4 and advice_in(city).starts_with("A home is too stale")
}

test "the advice counts down to the town's new families, and then every home is taken" {
  var city = town_on(2, "06:12")
  expect advice_in(city).starts_with("A home is too stale to live in.")
  for (number, clock, left) in [
    (2, "06:13", "24 more hours"),
    (3, "05:11", "2 more hours"),
    (3, "05:12", "1 more hour"),
  ] {
    pass_until(edit city, number, clock)
    expect advice_in(city) == "A family will come if the air stays good for {left}."
  }

  pass_until(edit city, 3, "06:19")
  expect city.family_count() == 6
  expect advice_in(city) == "Every home is taken. Carve more, and go deeper."
}

// A shaft on the plateau, with a new home at its foot.
fn lone_home() -> City {
  var city = founding.bare_hill()
  works.drag(edit city, :dig, cell(50, 5), cell(50, 22))
  press(edit city, :home, 54, 22)
  city
}

test "a new home that's still filling with fresh air isn't called stale" {
  var city = lone_home()
  for _ in 0..15 { city.pass_minute() }
  expect advice_in(city) == "A home has too little air to live in. Give it time to flow in."
  expect reading_at(city, cell(54, 22)).contains(" · too little air, 0% stale, ")
}

test "a city whose only mouth has a closed door in it is told to roll it, and not to dig a shaft" {
  var city = lone_home()
  top = grid.row_of(city.survey.mouths[0].inside)
  for _ in 0..2 { press(edit city, :door, 50, top) }
  expect advice_in(city) == "A home is cut off. Dig a passage to it, or roll a door open."
}

// ## Hunger, and families that are shut in

test "with the stable filled in, the advice is at once about milk" {
  var city = founding.village()
  press(edit city, :fill, 43, 27)
  expect advice_in(city)
    == "The Demir family has no milk, and will wait 24 more hours. It needs an open way to a stable with enough to spare."
}

test "the advice names the family that has been hungry longest, even in a city with no shaft" {
  var city = founding.village()
  for column in [32, 44] { press(edit city, :fill, column, 22) }
  pass_hours(edit city, 2)
  press(edit city, :fill, 58, 27)
  for column in [32, 44] { press(edit city, :dig, column, 22) }
  expect advice_in(city).starts_with("The Kaya family has no bread, and will wait 22 more hours.")

  pass_hours(edit city, 16)
  works.drag(edit city, :fill, cell(8, 18), cell(8, 20))
  works.drag(edit city, :fill, cell(14, 16), cell(24, 16))
  works.drag(edit city, :fill, cell(52, 10), cell(66, 10))
  works.drag(edit city, :fill, cell(52, 8), cell(66, 8))
  expect not has_shaft(city)
  expect advice_in(city).starts_with("The Kaya family has no bread, and will wait 6 more hours.")
}

test "one family that's walled up is told of, though the rest have a way out" {
  var city = founding.village()
  for column in [32, 44] { press(edit city, :fill, column, 22) }
  expect advice_in(city) == "1 family is shut in. Roll doors open, or dig a way out."
}

test "hunger comes ahead of being shut in for just its last six hours" {
  var city = founding.village()
  for (column, row) in [(24, 16), (52, 12), (56, 28), (66, 12)] {
    press(edit city, :door, column, row)
  }

  roll(edit city, [(56, 28), (66, 12)])
  pass_until(edit city, 2, "23:00")
  expect advice_in(city).starts_with("The Demir family has no bread, and will wait 7 more hours.")
  roll(edit city, outer_doors[..3])
  for _ in 0..60 {
    expect advice_in(city) == "4 families are shut in. Roll doors open, or dig a way out."
    city.pass_minute()
  }

  expect Report.of(city, none).time.starts_with("Day 3, 00:00")
  expect advice_in(city).starts_with("The Demir family has no bread, and will wait 6 more hours.")
}

// ## Raids

test "from the warning on, the advice counts the families in the raiders' way, ahead of hunger" {
  var city = town_on(4, "05:59")
  expect not advice_in(city).contains("aiders")
  city.pass_minute()
  all_six = "Raiders have an open way to 6 families. Have doors ready, and shut them at 18:00."
  expect advice_in(city) == all_six
  roll(edit city, outer_doors + [(56, 28)])
  expect advice_in(city) == "6 families are shut in. Keep doors open until 18:00."
  roll(edit city, [(8, 24)])
  expect advice_in(city) == all_six and not city.missing_food(city.chambers[0]).is_empty()
}

test "doors that are shut at the warning are to be kept open until 18:00" {
  var city = town_on(4, "06:00")
  roll(edit city, outer_doors)
  expect advice_in(city) == "6 families are shut in. Keep doors open until 18:00."
  roll(edit city, outer_doors)
  expect advice_in(city)
    == "Raiders have an open way to 6 families. Have doors ready, and shut them at 18:00."
}

test "the advice only says to roll doors shut once the raiders are here" {
  var city = town_on(4, "17:59")
  expect advice_in(city).ends_with("6 families. Have doors ready, and shut them at 18:00.")
  city.pass_minute()
  expect advice_in(city).ends_with("6 families. Roll doors shut to keep them out.")
}

test "hunger that's many hours off gives way to air that's running out" {
  var city = town_on(4, "18:00")
  roll(edit city, outer_doors + [(56, 28)])
  pass_until(edit city, 4, "20:00")
  expect advice_in(city).starts_with("The Demir family has no bread, and will wait 22 more hours.")
  pass_until(edit city, 4, "22:00")
  expect advice_in(city) == "The Demir family is running out of fresh air. Lamps use it up too."
}

test "once raiders are behind shut doors the advice is about the air, and never to dig or open one" {
  var city = town_on(4, "12:00"), seen = Set<Text>()
  roll(edit city, outer_doors)
  while not city.raids.are_here() {
    expect advice_in(city).ends_with(" shut in. Keep doors open until 18:00.")
    city.pass_minute()
  }

  while city.raids.current is not none {
    seen.add(advice_in(city))
    city.pass_minute()
  }

  expect seen.has("The Toprak family is running out of fresh air. Lamps use it up too.")
  expect seen.all(it => it.contains("running out") or it.contains("no open way"))
}

test "after a raid the advice is to open the doors, and doing so keeps five families" {
  var city = town_on(4, "18:00")
  roll(edit city, outer_doors)
  expect advice_in(city) == "Raiders have no open way to any family."
  pass_until(edit city, 5, "00:00")
  expect advice_in(city) == "6 families are shut in. Roll doors open, or dig a way out."
  roll(edit city, [(66, 12)])
  expect advice_in(city)
    == "The Demir family needs more of a draft. Try opening doors first, and then a lamp in the shaft that its air leaves by."
  roll(edit city, outer_doors[..3])
  expect advice_in(city)
    == "The Demir family needs more of a draft. Try a lamp in the shaft that its air leaves by."
  pass_until(edit city, 5, "09:20")
  expect city.family_count() == 5
}

// ## Against plain models

// These are kept near the lone home's shaft.
type Column = Int where 46 <= it < 56
type Row = Int where 10 <= it < 24
type Minutes = Int where 0 <= it <= 40
type Turns = List<(works.Tool, Column, Row, Minutes)> where it.size <= 8

test "whatever is built, the trouble that the page names is trouble that the city has" (
  turns: Turns,
) {
  var city = lone_home()
  press(edit city, :door, 50, grid.row_of(city.survey.mouths[0].inside))
  press(edit city, :kitchen, 46, 22)
  for (tool, column, row, minutes) in turns {
    press(edit city, tool, column, row)
    for _ in 0..minutes { city.pass_minute() }
    expect_true_advice(city)
    for chamber in city.chambers { expect_true_reading(city, chamber) }
  }
}

fn is_stale(city: City, chamber: Chamber) -> Bool {
  blend = city.atmosphere.air.within(chamber.cells)
  blend.fresh < 3 * blend.stale
}

fn is_thin(city: City, chamber: Chamber) -> Bool {
  chamber.cells.sum(it => city.atmosphere.air.amount(it)) < chamber.cells.size * 50_000
}

fn expect_true_advice(city: City) {
  (advice, ground) = (advice_in(city), city.terrain.ground)
  homes = city.chambers.filter(it => it.site.kind == :home)
  dug = city.survey.hollows + city.doors.flat_map(door => door.cells)
  has_shaft = dug.any(it => grid.neighbors(it).any(next => ground[next] == :sky))
  expect advice.contains("dig a shaft") == not has_shaft
  if advice.contains("too stale") { expect homes.any(it => is_stale(city, it)) }
  if advice.contains("too little air") { expect homes.any(it => is_thin(city, it)) }
  if advice.contains("cut off") {
    expect homes.any(it => not city.survey.has_way_to(it.cells[0]))
  }
}

fn expect_true_reading(city: City, chamber: Chamber) {
  reading = reading_at(city, chamber.cells[0])
  expect (reading.contains("no air") or reading.contains("too little air"))
    == is_thin(city, chamber)
}

// How the advice should begin and end, by README.md's list. Both are empty if no family is in
// trouble in peace.
fn due_advice(city: City) -> (Text, Text) {
  (are_here, is_peace) = (city.raids.are_here(), city.raids.current is none)
  homes = city.chambers.filter(it => it.is_occupied())
  shut_in = homes.count(home => home.cells.all(it => not city.survey.has_way_to(it)))
  hungry = homes.filter(it => not city.missing_food(it).is_empty())
  wait = hungry.map(it => 1440 - it.tenancy.hungry_minutes).min()
  soonest = hungry
    .filter(it => 1440 - it.tenancy.hungry_minutes == wait)
    .filter_map(it => it.tenancy.family)
  on_food: (Text, Text) = ("{name(soonest.min() else 0)} has no ", ".")

  if not is_peace and shut_in < homes.size {
    cure = if are_here { "shut to keep them out." } else { "shut them at 18:00." }
    return ("Raiders have an open way to {homes.size - shut_in} famil", cure)
  }

  if wait is some(minutes) and minutes <= 360 { return on_food }
  if shut_in > 0 and not are_here {
    cure = if is_peace { "Roll doors open, or dig a way out." } else { "open until 18:00." }
    return (
      if shut_in == 1 { "1 family is shut in." } else { "{shut_in} families are shut in." },
      cure,
    )
  }

  for home in homes {
    blend = city.atmosphere.air.within(home.cells)
    if 79 * blend.stale <= 21 * blend.fresh { continue }
    who = name(home.tenancy.family else panic("it's empty"))
    if not is_peace {
      return ("{who} is running out of fresh air.", "Lamps use it up too.")
    }

    cure = if city.terrain.ground.has(:stone) { "opening doors first, and then a" } else { "a" }
    return ("{who} needs more of a draft. Try {cure} lamp", "that its air leaves by.")
  }

  if wait is not none { return on_food }
  (if is_peace { "" } else { "Raiders have no open way to any family." }, "")
}

// Rolls one door at a time through every way that they can be set, as far as raiders allow.
fn expect_due_advice_by_all_doors(take city: City, edit seen: Set<Text>) {
  for step in 1..=1 << city.doors.size {
    advice = advice_in(city)
    (beginning, ending) = due_advice(city)
    expect advice.starts_with(beginning) and advice.ends_with(ending)
    if beginning == "" {
      expect not advice.contains("The ") and not advice.contains("shut in")
    }

    if city.raids.are_here() {
      expect ["doors open", "door open", "opening", "a lamp"].all(it => not advice.contains(it))
    }

    seen.add(advice)
    door = city.doors.get(u64(step).trailing_zeros()) else break
    press_at(edit city, :look, door.cells[0])
  }
}

test "however the doors are set, before, in and after a raid, the advice is the first that applies" {
  set_time_limit(5m)
  var seen = Set<Text>()

  // Without its stable, the town comes to its last hours of hunger while the raiders are here.
  for has_stable in [true, false] {
    var city = town_on(4, "03:00")
    if not has_stable { press(edit city, :fill, 43, 27) }
    for _ in 0..9 {
      if day.clock(city.minute) == "18:00" { roll(edit city, outer_doors) }
      expect_due_advice_by_all_doors(city, edit seen)
      pass_hours(edit city, 3)
    }
  }

  for words in [
    "Have doors ready",
    "Roll doors shut",
    "will wait 6 more hours",
    "will wait 9 more hours",
    "dig a way out",
    "Keep doors open",
    "running out",
    "opening doors first",
    "Try a lamp",
    "no open way",
    "Every home is taken",
  ] {
    expect seen.any(it => it.contains(words))
  }
}
