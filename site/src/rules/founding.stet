// The village that the player begins with. It's dug by the player's own tools, and lives through
// its first day by the usual rules, so its families and its soot have been earned.
import ./city { City }
import ./day
import ./grid { Cell }
import ./works { Tool }

// Each passage is a line through these columns and rows.
const passages: List<List<(Int, Int)>> = [
  [(14, 16), (52, 16)],            // The gate in the hillside, and the top street.
  [(52, 8), (52, 28)],             // The great shaft.
  [(26, 16), (26, 34), (32, 34)],  // The stair, which comes to a dead end.
  [(26, 22), (52, 22)],            // The middle street.
  [(52, 28), (58, 28)],
  [(8, 18), (8, 28), (52, 28)],             // The well in the valley, and the low street.
  [(62, 26), (62, 18), (66, 18), (66, 8)],  // The kitchen's flue.
]

const presses: List<(Tool, Int, Int)> = [
  (:home, 36, 16),
  (:home, 46, 16),
  (:home, 38, 22),
  (:home, 17, 28),
  (:home, 35, 34),
  (:kitchen, 61, 28),
  (:stable, 43, 28),
  (:door, 29, 16),
  (:door, 47, 22),
  (:door, 8, 24),
  (:lamp, 36, 33),
  (:lamp, 53, 19),
]

fn cell(column: Int, row: Int) -> Cell { grid.at(column, row) else panic("off the grid") }

fn use_tool(edit city: City, tool: Tool, at: Cell) {
  works.carry_out(edit city, works.plan(city, tool, at))
}

// The village as it's first dug, with no air in it yet.
pub fn freshly_dug() -> City {
  var city = City()
  for corners in passages {
    for k in 1..corners.size {
      (from, to) = (cell(corners[k - 1].0, corners[k - 1].1), cell(corners[k].0, corners[k].1))
      works.drag(edit city, :dig, from, to)
    }
  }

  for (tool, column, row) in presses { use_tool(edit city, tool, cell(column, row)) }
  city
}

// A city that's just been dug, as it is at dawn once it has lived through a day and a night.
// Nobody was there to hear a warning in that last minute, so the first waits for another dawn.
pub fn settled(take city: City) -> City {
  for _ in 0..day.minutes_per_day + 6 * 60 { city.pass_minute() }
  City.never_raided(city)
}

pub fn village() -> City { settled(freshly_dug()) }

pub fn bare_hill() -> City { City(minute: 8 * 60) }

pub type Start = village | bare_hill

pub fn Start.city(self) -> City {
  if self == :village { village() } else { bare_hill() }
}

test "every press of the plan builds something" {
  city = freshly_dug()
  expect city.chambers.size + city.doors.size + city.lamps.size == presses.size
}

test "the village has families, and one stuffy room to mend" {
  city = village()
  homes = city.chambers.filter(it => it.site.kind == :home)
  expect homes.map(home => home.is_occupied()) == [true, true, true, true, false]
  expect not homes[4].has_good_air(city.atmosphere.air)
}

test "left alone, the village keeps its families, and the gate breathes in by night and out by day" {
  var city = village()
  gate = cell(22, 17)
  for _ in 0..3 * day.minutes_per_day {
    city.pass_minute()
    expect city.family_count() == 4
    if day.clock(city.minute) == "03:00" { expect city.atmosphere.wind.at(gate).0 > 0.05 }
    if day.clock(city.minute) == "14:00" { expect city.atmosphere.wind.at(gate).0 < -0.05 }
  }
}
