import ./city_helpers { cell }

// Two shafts, each two cells wide, that are joined by a passage along rows 24 and 25.
fn two_shafts(left: Int, right: Int) -> Terrain {
  var terrain = Terrain()
  terrain.dig(grid.rectangle(left, 0, 2, 26))
  terrain.dig(grid.rectangle(right, 0, 2, 26))
  terrain.dig(grid.rectangle(left, 24, right - left, 2))
  terrain
}

fn settle(terrain: Terrain, sources: [Source], outdoors: F64) -> Atmosphere {
  survey = Survey.of(terrain)
  var atmosphere = Atmosphere()
  for _ in 0..900 { atmosphere.pass_minute(terrain, survey, sources, outdoors) }
  atmosphere
}

fn flame(column: Int, row: Int) -> Source {
  Source { cell: cell(column, row), warmth: 2.0, smoke: 0.1, spoils: 1000 }
}

fn eastward(atmosphere: Atmosphere, column: Int) -> F64 {
  (atmosphere.wind.at(cell(column, 24)).0 + atmosphere.wind.at(cell(column, 25)).0) / 2.0
}

test "new passages fill with air, which then lies still if nothing warms it" {
  terrain = two_shafts(12, 40)
  atmosphere = settle(terrain, [], day.rock_warmth)
  expect eastward(atmosphere, 25).abs() < 0.005
  expect Survey.of(terrain).hollows.all(it => (atmosphere.air.amount(it) - cellful).abs() < 2000)
}

test "a flame draws air toward the shaft that it's in" {
  terrain = two_shafts(50, 70)
  expect eastward(settle(terrain, [flame(70, 22)], day.rock_warmth), 60) > 0.05
  expect eastward(settle(terrain, [flame(50, 22)], day.rock_warmth), 60) < -0.05
}

test "air leaves by the higher mouth on a cold night, and by the lower one on a hot day" {
  terrain = two_shafts(12, 40)
  expect eastward(settle(terrain, [], 0.0), 25) > 0.05
  expect eastward(settle(terrain, [], 30.0), 25) < -0.05
}

test "a draft crosses a hall as well as it does a passage" {
  var terrain = two_shafts(12, 40)
  without_hall = eastward(settle(terrain, [], 0.0), 35)
  terrain.dig(grid.rectangle(20, 21, 10, 5))
  expect eastward(settle(terrain, [], 0.0), 35) > without_hall * 0.8
}

test "a closed door stops the draft" {
  var terrain = two_shafts(12, 40)
  terrain.block(grid.rectangle(30, 24, 1, 2))
  expect eastward(settle(terrain, [], 0.0), 25).abs() < 0.005
}

test "soot marks the ceiling downwind of a flame, and not the floor or the way upwind" {
  soot = settle(two_shafts(12, 40), [flame(25, 25)], 0.0).soot
  expect soot[cell(32, 24)] > 0.05
  expect soot[cell(32, 25)] == 0.0
  expect soot[cell(18, 24)] < 0.005
}

test "soot marks the wall of a shaft that smoke goes up, and not of one that air comes down" {
  soot = settle(two_shafts(12, 40), [flame(25, 25)], 0.0).soot
  expect soot[cell(40, 16)] > 0.05 and soot[cell(12, 21)] < 0.005
}

test "in a closed cave, smoke clears by settling as soot" {
  var terrain = two_shafts(12, 40), atmosphere = settle(terrain, [flame(25, 25)], 0.0)
  for column in [30, 36] { terrain.block(grid.rectangle(column, 24, 1, 2)) }
  (survey, cave) = (Survey.of(terrain), grid.rectangle(31, 24, 5, 2))
  before = copy atmosphere
  for _ in 0..900 { atmosphere.pass_minute(terrain, survey, [], 0.0) }
  cleared = cave.sum(it => before.smoke[it] - atmosphere.smoke[it])
  settled = cave.sum(it => atmosphere.soot[it] - before.soot[it])
  expect settled > 0.05 and 0.8 < cleared / settled < 1.25
}

test "a flame that's walled in gives no warmth" {
  var terrain = Terrain()
  terrain.dig(grid.rectangle(30, 30, 3, 3))
  atmosphere = settle(terrain, [flame(31, 31)], 0.0)
  expect (atmosphere.warmth[cell(31, 31)], atmosphere.air.drawn_in) == (day.rock_warmth, 0)
  expect atmosphere.smoke[cell(31, 31)] == 0.0
}
