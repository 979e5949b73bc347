// The vaulted rooms that are carved in stories: homes, kitchens and stables.
import json { Json }
import ./air { Air, Blend, cellful }
import ./atmosphere { Source }
import ./day
import ./grid { Cell }
import ./tenancy { Family, Tenancy }
import ./terrain { Terrain }

pub const height = 4
pub const story_height = 6

// Air is good until more than this share of it is stale.
pub const stale_limit_percent = 25

// Past this share it's close to the limit, and the player is warned.
pub const stale_warning_percent = stale_limit_percent - 4

pub table Kind | width: Int {
  home         | 8
  kitchen      | 8
  stable       | 10
}

Kind is Json

// `floor` is the row of rock that it stands on. It's on a story, so no chamber is in another's
// roof.
pub data Site { kind: Kind, left: Int, floor: Int }
  where 0 <= left < grid.columns and 0 < floor < grid.rows and floor % story_height == 0

pub fn Site.right(self) -> Int { @left + @kind.width }
pub fn Site.top(self) -> Int { @floor - height }

// The top corners are left uncut, which makes the vault.
pub spec fn Site.covers(self, cell: Cell) -> Bool {
  (along, up) = (cell % grid.columns - @left, @floor - 1 - cell / grid.columns)
  is_corner = up == height - 1 and (along == 0 or along == @kind.width - 1)
  0 <= along < @kind.width and 0 <= up < height and not is_corner
}

pub fn Site.cells(self) -> List<Cell> {
  claim every cell: Cell { result.has(cell) == @covers(cell) }

  grid.rectangle(@left + 1, @top(), @kind.width - 2, 1)
    + grid.rectangle(@left, @top() + 1, @kind.width, height - 1)
}

// The roof is the row just above the vault, across its whole width. At least half of it is rock,
// not counting any cells that are about to be `dug`.
pub spec fn Site.is_roofed(self, terrain: Terrain, dug: [Cell]) -> Bool {
  2 * range_list(0, @kind.width).count(along => @has_rock_over(along, terrain, dug)) >= @kind.width
}

spec fn Site.has_rock_over(self, along: Int, terrain: Terrain, dug: [Cell]) -> Bool {
  (column, row) = (@left + along, @floor - 5)
  0 <= column < grid.columns
    and 0 <= row < grid.rows
    and terrain.ground[row * grid.columns + column] == :rock
    and not dug.has(row * grid.columns + column)
}

// A roof that loses none of its rock is as sound as it was.
pub proof fn roof_stays(site: Site, before: Terrain, after: Terrain) {
  require every cell: Cell {
    if cell / grid.columns == site.floor - 5 and before.ground[cell] == :rock {
      after.ground[cell] == :rock
    }
  }

  claim if site.is_roofed(before, []) { site.is_roofed(after, []) }
}

pub fn Site.keeps_roof(self, terrain: Terrain, dug: [Cell] = []) -> Bool {
  claim result == @is_roofed(terrain, dug)

  var rock = 0
  for along in 0..@kind.width {
    cell = grid.at(@left + along, @top() - 1) else continue
    if terrain.ground[cell] == :rock and not dug.has(cell) { rock += 1 }
  }

  rock * 2 >= @kind.width
}

// The cell that's `along` columns from the left wall, and `up` rows above the lowest.
pub fn Site.cell(self, along: Int, up: Int = 0) -> Cell {
  grid.at(@left + along, @floor - 1 - up) else panic("a chamber reaches off the grid")
}

pub fn Site.middle(self) -> Cell { @cell(@kind.width / 2) }

// Where a kitchen's oven burns, or another chamber's lamp.
pub fn Site.hearth(self) -> Cell {
  if @kind == :kitchen { @cell(5) } else { @cell(@kind.width / 2, up: 2) }
}

pub type Chamber {
  pub readonly site: Site,
  pub readonly cells: List<Cell>,
  pub readonly tenancy: Tenancy,
}
  // The air that's judged is the air of the whole vault, and of nowhere else.
  claim every cell: Cell { @cells.has(cell) == @site.covers(cell) }
  claim @cells == @site.cells()

pub fn Chamber.new(site: Site, tenancy: Tenancy = Tenancy()) -> Chamber {
  Chamber { site, cells: site.cells(), tenancy }
}

pub fn Chamber.is_occupied(self) -> Bool { @tenancy.family is not none }

pub spec fn Chamber.is_in_use(self) -> Bool { @site.kind != :home or @tenancy.family is not none }

// Where the room's own flame burns. An empty home has none.
pub fn Chamber.flame(self) -> Cell? {
  if @site.kind != :home or @is_occupied() { @site.hearth() } else { none }
}

pub fn Chamber.has_flame_near(self, cell: Cell) -> Bool {
  @flame() is some(flame) and grid.is_near(flame, cell)
}

// A chamber that's cut off from the sky when it's carved has no air, good or bad.
pub fn Chamber.has_enough(self, blend: Blend) -> Bool {
  (blend.fresh + blend.stale) * 2 >= @cells.size * cellful
}

// The room is at least half full, and has at least three parts of fresh air to one of stale.
pub spec fn is_good(air: Air, cells: [Cell]) -> Bool {
  fresh = cells.sum(cell => air.fresh[cell])
  stale = cells.sum(cell => air.stale[cell])
  2 * (fresh + stale) >= cells.size * cellful and fresh >= 3 * stale
}

pub fn Chamber.has_good_air(self, air: Air) -> Bool {
  claim result == is_good(air, @cells)

  blend = air.within(@cells)
  @has_enough(blend) and blend.stale * 100 <= (blend.fresh + blend.stale) * stale_limit_percent
}

// A room isn't safe once raiders have reached it, and that counts as bad air does.
pub fn Chamber.pass_minute(edit self, air: Air, is_safe: Bool, is_fed: Bool, newcomer: Family?) {
  claim @site == old @site and @cells == old @cells
  claim @tenancy.good_minutes
    == if is_safe and is_good(air, @cells) { old @tenancy.good_minutes + 1 } else { 0 }
  claim @tenancy.family
    == if @tenancy.good_minutes < 1440 {
      none
    } else if old @is_occupied() {
      if is_fed or old @tenancy.hungry_minutes < 1439 { old @tenancy.family } else { none }
    } else {
      newcomer
    }

  claim @tenancy.hungry_minutes
    == if @is_occupied() and old @is_occupied() and not is_fed {
      old @tenancy.hungry_minutes + 1
    } else {
      0
    }

  @tenancy.pass_minute(is_safe and @has_good_air(air), is_fed, newcomer)
}

// How hard the ovens burn, from banked embers up to 1.0. Bread is baked at dawn and before dusk.
pub fn oven_heat(minute: Size) -> F64 {
  claim 0.4 <= result <= 1.0

  hour = day.hour(minute)
  from_baking = min((hour - 6.5).abs(), (hour - 18.0).abs())
  (1.5 - from_baking * 0.5).clamp(0.4, 1.0)
}

// What warms this chamber and uses its air.
pub fn Chamber.sources(self, minute: Size) -> List<Source> {
  // Every oven, stable and family warms the air and makes it stale, at all hours and in its own
  // room.
  claim result.is_empty() == not @is_in_use()
  claim every source in result { source.warms_and_spoils() and @cells.has(source.cell) }

  match @site.kind {
    :home if @is_occupied() => [
      Source { cell: @site.hearth(), warmth: 0.6, smoke: 0.007, spoils: 280 },
      Source { cell: @site.cell(2), warmth: 0.2, smoke: 0.0, spoils: 280 },
      Source { cell: @site.cell(5), warmth: 0.2, smoke: 0.0, spoils: 280 },
    ]
    :home => []
    :kitchen => {
      heat = oven_heat(minute)
      spoils = (heat * 6000.0).to_int_clamped(0, cellful)
      [Source { cell: @site.hearth(), warmth: heat * 30.0, smoke: heat * 0.3, spoils }]
    }
    :stable => [2, 5, 7].map(along => Source {
      cell: @site.cell(along),
      warmth: 0.8,
      smoke: 0.0,
      spoils: 800,
    })
  }
}

expect Site { kind: :home, left: 10, floor: 24 }.cells().size == 30
expect (oven_heat(6 * 60), oven_heat(12 * 60), oven_heat(18 * 60)) == (1.0, 0.4, 1.0)
