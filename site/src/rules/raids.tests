fn families(count: Int) -> List<Family> { List.filled_by(count, k => k) }

// The calendar alone, with its clock, over a hill that has one deep well.
data Calendar { raids: Raids = Raids(), now: Size = 0, terrain: Terrain }

const well = grid.rectangle(4, 19, 1, 29)

fn Calendar.new() -> Calendar {
  var terrain = Terrain()
  terrain.dig(well)
  Calendar { terrain }
}

fn Calendar.pass_minute(edit self, living: [Family]) {
  @now += 1
  @raids.advance(@now, @terrain)
  @raids.reckon(@now, living)
}

fn Calendar.time(self) -> Text { "{day.number(@now)} {day.clock(@now)}" }

fn Calendar.await_warning(edit self, living: [Family]) {
  while @raids.current is none { @pass_minute(living) }
}

fn Calendar.await_going(edit self, living: [Family]) {
  while @raids.current is not none { @pass_minute(living) }
}

test "five families are never warned, and six are at the next dawn" {
  var it = Calendar()
  while it.time() != "4 06:00" {
    it.pass_minute(families(5))
    expect it.raids == Raids()
  }

  it.await_warning(families(6))
  expect it.time() == "5 06:00"
}

test "raiders arrive at dusk whoever is left, step every fifth minute, and all go at once" {
  var it = Calendar()
  it.await_warning(families(6))
  while not it.raids.are_here() { it.pass_minute([]) }
  expect it.time() == "1 18:00" and it.raids.hold(0)
  for minute in 0..100 {
    expect well.count(cell => it.raids.hold(cell)) == minute / 5
    it.pass_minute([])
  }

  it.await_going([])
  expect it.time() == "2 00:00" and not it.raids.reach(well + [0])
  expect it.raids.last?.families_left == 6 and it.raids.record is none
}

test "each raid withstood makes the next longer, a lost one doesn't, and the record is the best" {
  var it = Calendar()
  for (before, after, warning, going, record) in [
    (9, 9, "1 06:00", "2 00:00", (6, 9)),
    (9, 8, "5 06:00", "6 06:00", (6, 9)),
    (6, 6, "9 06:00", "10 06:00", (12, 6)),
    (6, 7, "13 06:00", "14 18:00", (24, 7)),
    (6, 6, "18 06:00", "20 06:00", (36, 6)),
    (8, 8, "23 06:00", "25 18:00", (48, 8)),
    (7, 7, "29 06:00", "31 18:00", (48, 8)),
    (12, 11, "35 06:00", "37 18:00", (48, 8)),
    (9, 9, "41 06:00", "43 18:00", (48, 9)),
  ] {
    it.await_warning(families(before))
    expect it.time() == warning
    it.await_going(families(after))
    expect it.time() == going
    expect it.raids.record == Record { hours: record.0, families: record.1 }
  }
}

test "a newcomer doesn't make up for a family that left, and is missed too if it leaves" {
  var it = Calendar()
  it.await_warning(families(6))
  it.pass_minute([1, 2, 3, 4, 5, 6])
  it.await_going([1, 2, 3, 4, 5, 7])
  expect it.raids.last?.families_left == 2 and it.raids.record is none
}

test "a family that leaves in the minute that the raiders go loses the raid" {
  var it = Calendar()
  it.await_warning(families(6))
  while it.time() != "1 23:59" { it.pass_minute(families(6)) }
  it.pass_minute(families(5))
  expect it.raids.last == Outcome { minute: 1440, families_left: 1 }
}
