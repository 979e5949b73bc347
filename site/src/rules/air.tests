import ./city_helpers { cell }

// A well in the valley floor, three cells deep. The sky is at row 18.
fn well() -> Terrain {
  var terrain = Terrain()
  terrain.dig(grid.rectangle(4, 19, 1, 3))
  terrain
}

fn downward(row: Int, amount: Size) -> Gust {
  Gust { from: cell(4, row), to: cell(4, row + 1), amount }
}

test "air comes in, is spoiled, and leaves in the proportions that it has" {
  var air = Air()
  air.blow(well(), [downward(18, 1000)])
  air.spoil(cell(4, 19), 250)
  air.blow(well(), [Gust { from: cell(4, 19), to: cell(4, 18), amount: 400 }])
  expect air.within([cell(4, 19)]) == Blend { fresh: 450, stale: 150 }
  expect (air.drawn_in, air.spoiled) == (1000, 250)
  expect (air.fresh_let_out, air.stale_let_out) == (300, 100)
}

test "a closed door stops air until it's opened" {
  var terrain = well(), air = Air()
  gusts = [downward(18, 90), downward(19, 60), downward(20, 30)]
  terrain.block([cell(4, 20)])
  air.blow(terrain, gusts + [Gust { from: cell(4, 19), to: cell(4, 21), amount: 50 }])
  expect [19, 20, 21].map(row => air.amount(cell(4, row))) == [90, 0, 0]

  terrain.unblock([cell(4, 20)])
  air.blow(terrain, gusts)
  expect [19, 20, 21].map(row => air.amount(cell(4, row))) == [120, 30, 30]
}

test "air doesn't slip between two rocks that meet at a corner" {
  var terrain = well(), air = Air()
  terrain.dig([cell(5, 22)])
  air.blow(terrain, [downward(18, 9), downward(19, 9), downward(20, 9)])
  air.blow(terrain, [Gust { from: cell(4, 21), to: cell(5, 22), amount: 9 }])
  expect air.amount(cell(5, 22)) == 0
}
