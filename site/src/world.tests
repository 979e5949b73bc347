import json
import random
import ./report { Report }
import ./rules/city_helpers { time_of, town_on }
import ./rules/founding
import ./rules/layout { Layout }

// The drawing is tested in app.tests. This is for all that moves between frames.
test "the world goes on through any amount of meddling" {
  var world = World(founding.village()), dice = random.new(7)
  for _ in 0..1500 {
    (tool, cell) = (Tool.all[dice.below(Tool.all.size)], dice.below(grid.cell_count))
    if dice.below(4) == 0 {
      world.game.drag(tool, cell, grid.beside(cell, dice.below(21) - 10, 3) else cell, none)
    } else {
      world.game.press(tool, cell)
    }

    if dice.below(8) == 0 { world.game.undo() }
    world.advance(0.1, 1.0)
    expect Report.of(world.game.city, cell).advice.size > 0
    city = world.game.city
    expect world.people.all.all(person => person.is_leaving or city.terrain.is_open(person.cell))
  }

  expect world.game.city.minute - founding.village().minute >= 3599
}

test "a day takes a minute, or a quarter of that in a hurry, and a pause stops it" {
  for (pace, minutes) in [(1.0, 1440), (4.0, 5760), (0.0, 0)] {
    var world = World(City())
    for _ in 0..480 { world.advance(0.125, pace) }
    expect world.game.city.minute == minutes
  }
}

test "the world goes on from a save whose drafts, warmth, smoke or soot are absurd" {
  var text = json.encode(Layout.of(founding.village()))
  figure = each(`"NaN"`, "1e308", "-1e308")
  for layer in ["speed", "flow", "warmth", "smoke", "soot"] {
    (head, some(tail)) = text.cut_text("\"{layer}\":[") else panic("it isn't saved")
    figures = List.filled(grid.cell_count, figure).join(",")
    text = "{head}\"{layer}\":[{figures}]{tail.cut(']').1 else ""}"
  }

  var world = World((layout.from_text(text) else panic("it's damaged")).open())
  for _ in 0..50 { world.advance(0.1, 1.0) }
  expect Report.of(world.game.city, world.game.city.chambers[0].cells[0]).aimed_at is not none
}

test "at any pace the clock stops at just the warning, the arrival and the going, once each" {
  (seconds, pace) = each((0.013, 1.0), (0.2, 1.0), (0.0167, 4.0), (0.2, 4.0), (0.197, 4.0))
  var world = World(town_on(4, "05:01")), stops = List<(Text, Event)>()
  while day.number(world.game.city.minute) < 5 or day.hour(world.game.city.minute) < 1.0 {
    alarms = world.advance(seconds, pace).filter(event => event is :alarm(_))
    for alarm in alarms {
      expect world.advance(seconds, 0.0).is_empty() and world.part_minute == 0.0
      stops.push((time_of(world.game.city.minute), alarm))
    }
  }

  expect stops == [
    ("4 06:00", :alarm(:warned(6))),
    ("4 18:00", :alarm(:arrived(6))),
    ("5 00:00", :alarm(:gone(6))),
  ]
}
