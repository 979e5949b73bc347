// The whole refuge: how a minute passes in it, who can live there, and how it's built. There's no
// drawing here or in this folder.
import ./air { Air }
import ./atmosphere {
  Atmosphere, Source, sealed_air_only_spoils, sealed_air_stays, spoiling_is_booked,
}
import ./chambers { Chamber, Kind, Site, is_good, roof_stays }
import ./day
import ./doors { Door, are_fitted }
import ./fabric { Fabric }
import ./grid { Cell }
import ./life { Life }
import ./raids { Raids }
import ./survey { Survey }
import ./tenancy { Family }
import ./terrain { Terrain }

pub const families_per_kitchen = 5
pub const families_per_stable = 8

// What a family needs besides good air. Once it has come, it can do without the way in.
pub type Lack = way_in | bread | milk

// `minute` counts from the midnight before the first day. `past` is the air as it was at the end of
// each minute so far, and `past_raids` the raids at the start of each. Those two are only for the
// claims, and take no time or memory.
pub type City {
  pub readonly terrain: Terrain,
  pub readonly survey: Survey,
  pub readonly atmosphere: Atmosphere,
  pub readonly chambers: List<Chamber> = [],
  pub readonly doors: List<Door> = [],
  pub readonly lamps: List<Cell> = [],
  pub readonly minute: Size,
  pub readonly next_family: Family = 0,
  pub readonly raids: Raids = Raids(),
  past: ProofOnly<List<Air>> = proof_only([]),
  past_raids: ProofOnly<List<Raids>> = proof_only([]),
}
  // A room is occupied only if its air was good in every minute of the last day and night.
  claim every chamber in @chambers {
    if chamber.tenancy.family is not none { was_good_for(@past, chamber.cells, 24 * 60) }
  }
  // No room counts a good minute that it didn't have.
  claim every chamber in @chambers {
    was_good_for(@past, chamber.cells, chamber.tenancy.good_minutes)
  }
  // Nor were raiders in an occupied room for any of that day and night, or in any minute it counts.
  claim @past_raids.size == @past.size
  claim every chamber in @chambers {
    was_safe_for(@past_raids, chamber.cells, chamber.tenancy.good_minutes)
  }
  claim every chamber in @chambers {
    if chamber.tenancy.family is not none { was_safe_for(@past_raids, chamber.cells, 24 * 60) }
  }
  // The past ends with the air as it is now, and is no longer than the clock says.
  claim @past.size <= @minute
  claim @past.is_empty() or identical(@past[@past.size - 1], @atmosphere.air)
  // A door that looks closed has stone all across its doorway, which is what stops the air.
  claim are_fitted(@doors, @terrain)
  // No two chambers are on one site, so a save knows each by that.
  claim every k, chamber in @chambers {
    every other in 0..k { @chambers[other].site != chamber.site }
  }
  // Every chamber has at least half of its roof.
  claim every chamber in @chambers { chamber.site.is_roofed(@terrain, []) }
  // The wind and the way in go by the survey, so it always has to be of the terrain as it is now.
  claim @survey == Survey.of(@terrain)
  // Nobody lives in a kitchen or a stable, and no family has two homes.
  claim every k, chamber in @chambers {
    if chamber.tenancy.family is some(family) {
      chamber.site.kind == :home
        and family < @next_family
        and every other in 0..k { @chambers[other].tenancy.family != family }
    }
  }
  // A raid is at the stage that the clock says, and a room that it has reached has no good minutes.
  claim @raids.suit_clock(@minute)
  claim every chamber in @chambers {
    chamber.tenancy.good_minutes == 0 or not @raids.reach(chamber.cells)
  }
  // Raiders are never in rock or a closed door.
  claim @raids.fit(@terrain)
  // While they're here, nothing is dug, filled or carved, and no door is fitted or taken out.
  claim every method except [roll_door] {
    if (old @raids).are_here() { @terrain == old @terrain and @doors == old @doors }
  }
  // Nor does any tool, or Undo, add a room or bring a family back to one.
  claim every method except [pass_minute] {
    if (old @raids).are_here() { @chambers == old @chambers }
  }
  // Only time changes the air or moves the raiders. That goes for any tool that's added later, too.
  claim every method except [pass_minute] { is_same_but_for_roll(old self, self) }
  claim every method except [pass_minute, call_roll] { is_same_moment(old self, self) }
  // Apart from carving, filling and Undo, which say what they do, no tool changes a room or its
  // count.
  claim every method except [pass_minute, carve, fill, rebuild] {
    identical(@chambers, old @chambers)
  }
  // Digging, carving and the rest never open a door, or close one.
  claim every method except [roll_door, remove_door, fill, rebuild] {
    every cell: Cell {
      (@terrain.ground[cell] == :stone) == ((old @terrain).ground[cell] == :stone)
    }
  }

spec fn was_good_for(past: [Air], cells: [Cell], minutes: Int) -> Bool {
  minutes <= past.size and every k in past.size - minutes..past.size { is_good(past[k], cells) }
}

spec fn was_safe_for(past: [Raids], cells: [Cell], minutes: Int) -> Bool {
  minutes <= past.size and every k in past.size - minutes..past.size {
    every cell in cells { not past[k].hold(cell) }
  }
}

// Whether the clock, the air and its books, the wind, the warmth, the soot and the raids are all as
// they were.
pub spec fn is_same_moment(before: City, after: City) -> Bool {
  is_same_but_for_roll(before, after) and identical(after.raids, before.raids)
}

// The same, except that a family may have come back onto a raid's roll.
pub spec fn is_same_but_for_roll(before: City, after: City) -> Bool {
  after.minute == before.minute
    and identical(after.atmosphere, before.atmosphere)
    and identical(after.past, before.past)
    and identical(after.raids.without_roll(), before.raids.without_roll())
    and identical(after.past_raids, before.past_raids)
}

pub fn City.new(minute: Size = 0) -> City {
  terrain = Terrain()
  City { terrain, survey: Survey.of(terrain), atmosphere: Atmosphere(), minute }
}

// The same city, if raiders had never been seen. Any raid or warning goes, and so does the record.
pub fn City.never_raided(city: City) -> City { City { ..city, raids: Raids() } }

// ## Saving

// Gives a city that's been built again the life that was saved with it. A room that's not there any
// more loses its stay. The air of earlier minutes isn't saved, so here, and nowhere else, the
// proofs take a save's word: they suppose that the air had always been as the save has it, and that
// no raiders had come.
pub fn City.resumed(built: City, life: Life) -> City {
  claim life.goes_on_in(result)

  City {
    ..built,
    atmosphere: life.atmosphere,
    chambers: built.chambers.map(room => Chamber(room.site, tenancy: life.tenancy_at(room.site))),
    minute: life.minute,
    next_family: life.next_family,
    raids: life.raids.kept_to(built.terrain),
    past: proof_only(range_list(0, life.minute).map(_ => life.atmosphere.air)),
    past_raids: proof_only(range_list(0, life.minute).map(_ => Raids())),
  }
}

// ## Time

pub fn City.pass_minute(edit self) {
  claim @minute == old @minute + 1 and identical(@past, old @past + [@atmosphere.air])
  claim identical(@past_raids, old @past_raids + [old @raids])
  claim @terrain == old @terrain and @doors == old @doors and @lamps == old @lamps

  // Whatever burns or blows, rock and closed doors end the minute with the air that they had.
  claim every cell: Cell {
    @terrain.is_open(cell) or @atmosphere.air.amount(cell) == (old @atmosphere).air.amount(cell)
  }

  // A place that's shut off keeps all of its air, and none of that gets any fresher.
  claim sealed_air_stays(@terrain, (old @atmosphere).air, @atmosphere.air)

  // What goes stale, there and in the whole hill, is just what flames and breath have used.
  claim sealed_air_only_spoils(
    @terrain,
    (old self).sources(@minute),
    (old @atmosphere).air,
    @atmosphere.air,
  )
  claim spoiling_is_booked((old self).sources(@minute), (old @atmosphere).air, @atmosphere.air)

  // Raiders have no say in the air. It goes just as the terrain, the fires and the breath have it.
  claim identical(
    @atmosphere,
    aired(old @atmosphere, @terrain, @survey, (old self).sources(@minute), @minute),
  )

  // Raiders come, spread and go just when and where they should, and the raid is judged fairly.
  claim every cell: Cell {
    @raids.hold(cell) == (old @raids).will_hold(cell, @minute, @terrain)
  }

  claim @raids.follow_from(old @raids, @minute, residents(@chambers))

  // Nobody moves in while they're here, or as they come or go.
  claim if @raids.are_here() or (old @raids).are_here() {
    every k, chamber in @chambers {
      (old @chambers)[k].is_occupied() or not chamber.is_occupied()
    }
  }

  // Each room's count of good minutes follows the air that's really in it, and the raiders.
  claim @chambers.size == old @chambers.size
  claim every k, chamber in @chambers {
    chamber.site == (old @chambers)[k].site and chamber.cells == (old @chambers)[k].cells
  }

  claim every k, chamber in @chambers {
    chamber.tenancy.good_minutes
      == if is_good_minute(old self, self, chamber) {
        (old @chambers)[k].tenancy.good_minutes + 1
      } else {
        0
      }
  }

  // Nobody is ever left living in bad air.
  claim every chamber in @chambers {
    if chamber.is_occupied() { is_good(@atmosphere.air, chamber.cells) }
  }

  // A family stays for as long as its air is good and raiders haven't reached it, unless this is
  // its 1,440th hungry minute. It only comes to a home that lacks nothing.
  claim every k, chamber in @chambers {
    was = (old @chambers)[k]
    if was.is_occupied() {
      is_starved = (old self).is_hungry(was) and was.tenancy.hungry_minutes == 1439
      stays = is_good_minute(old self, self, chamber) and not is_starved
      chamber.tenancy.family == if stays { was.tenancy.family } else { none }
    } else if chamber.is_occupied() {
      (old self).is_due(was)
    } else {
      true
    }
  }

  // Each family's count of hungry minutes follows what the kitchens and stables really gave it.
  claim every k, chamber in @chambers {
    was = (old @chambers)[k]
    chamber.tenancy.hungry_minutes
      == if chamber.is_occupied() and (old self).is_hungry(was) {
        was.tenancy.hungry_minutes + 1
      } else {
        0
      }
  }

  // The first home that's due does get a family, if its air is good for this minute too.
  claim every k, chamber in @chambers {
    if (old self).is_due((old @chambers)[k]) and is_good(@atmosphere.air, chamber.cells) {
      chamber.is_occupied() or any earlier in 0..k { (old self).is_due((old @chambers)[earlier]) }
    }
  }

  // A newcomer has never been here before.
  claim @next_family >= old @next_family and every k, chamber in @chambers {
    if chamber.tenancy.family is some(family) {
      (old @chambers)[k].tenancy.family == family or family == old @next_family
    }
  }

  // The city never grows past what its kitchens and stables can feed.
  claim @families() <= old @families()
    or (@families() <= 5 * @reachable(:kitchen) and @families() <= 8 * @reachable(:stable))

  // Only one family comes in a minute, so that two can't count on the same bread.
  invited = @chambers.find_where(chamber => @is_ready(chamber))
  are_fed = @chambers.map(chamber => @missing_food(chamber).is_empty())
  sources = @sources(@minute + 1)

  @minute += 1
  @atmosphere.pass_minute(@terrain, @survey, sources, day.outdoor_warmth(@minute))
  @past = proof_only(@past + [@atmosphere.air])
  @past_raids = proof_only(@past_raids + [@raids])
  @raids.advance(@minute, @terrain)
  for k in 0..@chambers.size {
    newcomer: Family? = if invited == k { @next_family } else { none }
    is_safe = not @raids.reach(@chambers[k].cells)
    @chambers[k].pass_minute(@atmosphere.air, is_safe, are_fed[k], newcomer)
  }

  if invited is some(k) and @chambers[k].is_occupied() { @next_family += 1 }
  @raids.reckon(@minute, residents(@chambers))

  // Only the invited home can have gained a family, and the kitchens and stables are as they were.
  prove every k, chamber in @chambers {
    invited == k or (old @chambers)[k].is_occupied() or not chamber.is_occupied()
  }

  prove @families() <= old @families() + if invited is none { 0 } else { 1 }
  prove @reachable(:kitchen) == old @reachable(:kitchen)
  prove @reachable(:stable) == old @reachable(:stable)
}

spec fn aired(
  before: Atmosphere,
  terrain: Terrain,
  survey: Survey,
  sources: [Source],
  minute: Size,
) -> Atmosphere {
  var after = copy before
  after.pass_minute(terrain, survey, sources, day.outdoor_warmth(minute))
  after
}

// Whether a minute ended with good air in a room, and had no raiders there at its start or its end.
spec fn is_good_minute(before: City, after: City, room: Chamber) -> Bool {
  is_good(after.atmosphere.air, room.cells)
    and not before.is_raided(room)
    and not after.is_raided(room)
}

fn City.sources(self, minute: Size) -> List<Source> {
  // No lamp, oven, stable or family is left out, and nothing else uses any air.
  claim every lamp in @lamps {
    any source in result { source.cell == lamp and source.warms_and_spoils() }
  }

  claim every chamber in @chambers {
    if chamber.is_in_use() {
      any source in result { chamber.cells.has(source.cell) and source.warms_and_spoils() }
    }
  }

  claim every source in result {
    @lamps.has(source.cell)
      or any chamber in @chambers { chamber.is_in_use() and chamber.cells.has(source.cell) }
  }

  @chambers.flat_map(chamber => chamber.sources(minute))
    + @lamps.map(cell => Source { cell, warmth: 4.0, smoke: 0.022, spoils: 1000 })
}

// ## Rooms and families

pub fn City.chamber_at(self, cell: Cell) -> Chamber? {
  @chambers.first_where(chamber => chamber.cells.has(cell))
}

pub fn City.family_count(self) -> Int { @chambers.count(chamber => chamber.is_occupied()) }

fn residents(rooms: [Chamber]) -> List<Family> {
  claim result.size == rooms.count(it => it.tenancy.family is not none)
  claim every family: Family {
    result.has(family) == any it in rooms { it.tenancy.family == family }
  }

  rooms.filter_map(it => it.tenancy.family)
}

// ## Ways in

// Whether there's an open way from the sky to a chamber.
fn City.has_way_in(self, chamber: Chamber) -> Bool { @survey.has_way_to(chamber.site.middle()) }

// It counts a kitchen or a stable that raiders hold too, though that feeds nobody.
fn City.count_with_way_in(self, kind: Kind) -> Int {
  @chambers.count(it => it.site.kind == kind and @has_way_in(it))
}

// How many families' homes have no open way to the sky.
pub fn City.shut_in_count(self) -> Int {
  @chambers.count(it => it.is_occupied() and not @has_way_in(it))
}

// The homes of the families that raiders have an open way to, from the warning on. All that they
// hold has a way to the sky, since nothing can be filled or shut where they've been.
pub fn City.exposed_homes(self) -> List<Chamber> {
  if @raids.current is none { return [] }
  @chambers.filter(it => it.is_occupied() and @has_way_in(it))
}

// ## Newcomers

// Whether one more good minute would bring this chamber a family.
fn City.is_ready(self, chamber: Chamber) -> Bool {
  claim result == @is_due(chamber)

  chamber.site.kind == :home
    and not chamber.is_occupied()
    and chamber.tenancy.good_minutes + 1 >= day.minutes_per_day
    and not @raids.are_here_by(@minute + 1)
    and @lack(chamber) is none
}

pub fn City.lack(self, home: Chamber) -> Lack? {
  claim (result is none) == @provides_for(home)

  if not @has_way_in(home) { return :way_in }
  if @family_count() >= @count_with_way_in(:kitchen) * families_per_kitchen { return :bread }
  if @family_count() >= @count_with_way_in(:stable) * families_per_stable { return :milk }
  none
}

// ## Food

// What the family in a chamber has to go without. Those who came first are served first.
pub fn City.missing_food(self, home: Chamber) -> List<Lack> {
  claim result.is_empty() == not @is_hungry(home)
  claim result.has(:bread) == @goes_without(home, :kitchen, 5)
  claim result.has(:milk) == @goes_without(home, :stable, 8)

  // A family that's cut off from every kitchen, or from every stable, is never taken for fed. Nor
  // is one that only has those that raiders have reached.
  claim if home.is_occupied() and result.is_empty() {
    (any it in @chambers { it.site.kind == :kitchen and @supplies(it, home) })
      and (any it in @chambers { it.site.kind == :stable and @supplies(it, home) })
  }

  var missing = List<Lack>()
  family = home.tenancy.family else return missing
  ahead = @count_joined(home, it => it.tenancy.family is some(other) and other < family)
  kitchens = @count_joined(home, it => it.site.kind == :kitchen and not @raids.reach(it.cells))
  stables = @count_joined(home, it => it.site.kind == :stable and not @raids.reach(it.cells))
  if ahead >= kitchens * families_per_kitchen { missing.push(:bread) }
  if ahead >= stables * families_per_stable { missing.push(:milk) }
  missing
}

// How many of the chambers that open ways join to this one pass a test.
fn City.count_joined(self, home: Chamber, counts: fn(Chamber) -> Bool) -> Int {
  @chambers.count(it => counts(it) and @survey.joins(home.site.middle(), it.site.middle()))
}

// A hungry family, and the food that it has to go without.
pub data Hunger { home: Chamber, family: Family, missing: List<Lack> }

// How long it will wait.
pub fn Hunger.minutes_left(self) -> Int { day.minutes_per_day - @home.tenancy.hungry_minutes }

pub fn City.hunger_in(self, home: Chamber) -> Hunger? {
  missing = @missing_food(home)
  if missing.is_empty() { none } else { Hunger { home, family: try home.tenancy.family, missing } }
}

// ## The same rules again for the claims

// They're in README.md's numbers, and apart from the code above, so that a slip can't change both.

spec fn City.is_due(self, chamber: Chamber) -> Bool {
  chamber.site.kind == :home
    and chamber.tenancy.family is none
    and chamber.tenancy.good_minutes >= 1439
    and not (@raids.current is some(raid) and @minute + 1 >= raid.warned_at + 12 * 60)
    and @provides_for(chamber)
}

spec fn City.provides_for(self, home: Chamber) -> Bool {
  @reaches(home.site)
    and @families() < 5 * @reachable(:kitchen)
    and @families() < 8 * @reachable(:stable)
}

pub spec fn City.is_hungry(self, home: Chamber) -> Bool {
  @goes_without(home, :kitchen, 5) or @goes_without(home, :stable, 8)
}

// Whether earlier families take all that's made by the chambers of a kind that a home is joined to,
// apart from those that raiders have reached.
spec fn City.goes_without(self, home: Chamber, kind: Kind, helpings: Int) -> Bool {
  family = home.tenancy.family else return false
  @chambers.count(
    it => it.tenancy.family is some(other) and other < family and @links(home.site, it.site)
  ) >= helpings * @chambers.count(it => it.site.kind == kind and @supplies(it, home))
}

spec fn City.supplies(self, maker: Chamber, home: Chamber) -> Bool {
  @links(home.site, maker.site) and not @is_raided(maker)
}

// Whether raiders hold any cell of a chamber.
pub spec fn City.is_raided(self, chamber: Chamber) -> Bool {
  any cell in chamber.cells { @raids.hold(cell) }
}

spec fn City.families(self) -> Int { @chambers.count(it => it.tenancy.family is not none) }

spec fn City.reachable(self, kind: Kind) -> Int {
  @chambers.count(it => it.site.kind == kind and @reaches(it.site))
}

// Whether there's an open way from the sky to the middle of a chamber's floor.
pub spec fn City.reaches(self, site: Site) -> Bool {
  middle_of(site) is some(middle) and @survey.steps_in[middle] is not none
}

// Whether there's an open way from the middle of one chamber's floor to another's.
spec fn City.links(self, site: Site, other: Site) -> Bool {
  middle_of(site) is some(from) and middle_of(other) is some(to) and @survey.joins(from, to)
}

spec fn middle_of(site: Site) -> Cell? {
  (column, row) = (site.left + site.kind.width / 2, site.floor - 1)
  if 0 <= column < grid.columns and 0 <= row < grid.rows {
    row * grid.columns + column
  } else {
    none
  }
}

// ## Building

// Digs each block in its turn, but leaves whole any that would take a roof below half. Returns
// whether none was left.
pub fn City.dig_blocks(edit self, blocks: [List<Cell>]) -> ignorable Bool {
  proved require not @raids.are_here()

  // It only turns rock into cave, and only in the blocks.
  claim every cell: Cell {
    @terrain.ground[cell] == (old @terrain).ground[cell]
      or (@terrain.ground[cell] == :hollow
        and (old @terrain).ground[cell] == :rock
        and any block in blocks { block.has(cell) })
  }

  var has_changed = false, has_dug_all = true
  for block in blocks {
    invariant every chamber in @chambers { chamber.site.is_roofed(@terrain, []) }
    invariant has_changed or identical(@terrain, old @terrain)

    if not spares_roofs(@chambers, @terrain, block) {
      has_dug_all = false
    } else if @terrain.dig(block) {
      has_changed = true
    }
  }

  if has_changed { @survey = Survey.of(@terrain) }
  has_dug_all
}

// Digs all of these cells, or none if that would take a roof below half.
pub fn City.dig(edit self, cells: [Cell]) {
  proved require not @raids.are_here()

  @dig_blocks([cells])
}

pub fn spares_roofs(rooms: [Chamber], terrain: Terrain, block: [Cell]) -> Bool {
  rooms.all(room => room.site.keeps_roof(terrain, dug: block))
}

pub fn City.carve(edit self, site: Site) {
  proved require @can_carve(site), not @raids.are_here()

  // The new room is empty and has no good minutes, however good the air in that cave has been.
  claim @chambers.size == old @chambers.size + 1
  claim every k, chamber in @chambers {
    if k < old @chambers.size {
      identical(chamber, (old @chambers)[k])
    } else {
      chamber.site == site and chamber.tenancy.good_minutes == 0 and not chamber.is_occupied()
    }
  }

  if @terrain.dig(site.cells()) { @survey = Survey.of(@terrain) }
  @chambers.push(Chamber(site))
  prove every chamber in @chambers { chamber.site.is_roofed(@terrain, []) } by {
    roof_stays(chamber.site, old @terrain, @terrain)
  }
}

pub spec fn City.can_carve(self, site: Site) -> Bool {
  site.is_roofed(@terrain, []) and every chamber in @chambers { chamber.site != site }
}

// The air that was in the cells stays trapped in the rubble until they're dug again. A chamber that
// loses any of its cells is just a cave, and a lamp or a door that's buried is gone.
pub fn City.fill(edit self, cells: [Cell]) {
  proved require not @raids.are_here()

  // Each room that's left is just as it was, and a room is only lost if some of it is filled.
  claim every chamber in @chambers { (old @chambers).has(chamber) }
  claim every chamber in old @chambers {
    @chambers.has(chamber) or any cell in cells { chamber.cells.has(cell) }
  }

  // No room or lamp is left where there's new rock, to live on the air that's trapped in it.
  claim every cell: Cell {
    if @terrain.ground[cell] == :rock and (old @terrain).ground[cell] != :rock {
      not @lamps.has(cell) and every chamber in @chambers { not chamber.cells.has(cell) }
    }
  }

  // A door is only lost if some of it is filled, and those that are left haven't rolled.
  claim every door in @doors {
    (old @doors).has(door) and door.is_closed(@terrain) == door.is_closed(old @terrain)
  }

  claim every door in old @doors {
    @doors.has(door) or any cell in cells { door.cells.has(cell) }
  }

  for k, door in copy @doors {
    invariant every other in @doors { other.is_closed(@terrain) == other.is_closed(old @terrain) }
    invariant every other in @doors { (old @doors).has(other) }
    invariant every cell: Cell {
      (@terrain.ground[cell] == :rock) == ((old @terrain).ground[cell] == :rock)
    }

    invariant every other in (old @doors)[..k] {
      not @doors.has(other) or every cell in other.cells { not cells.has(cell) }
    }

    if door.cells.any(cell => cells.has(cell)) { @remove_door(door) }
  }

  if not @terrain.fill(cells) { return }
  prove every chamber in @chambers { chamber.site.is_roofed(@terrain, []) } by {
    roof_stays(chamber.site, old @terrain, @terrain)
  }

  @chambers.retain(chamber => not cells.any(cell => chamber.cells.has(cell)))
  @lamps.retain(lamp => not cells.has(lamp))
  @survey = Survey.of(@terrain)
}

pub fn City.light_lamp(edit self, cell: Cell) { @lamps.push(cell) }
pub fn City.remove_lamp(edit self, cell: Cell) { @lamps.retain(lamp => lamp != cell) }

// A new door is open.
pub fn City.add_door(edit self, door: Door) {
  proved require @has_room_for(door), not @raids.are_here()

  @doors.push(door)
}

pub spec fn City.has_room_for(self, door: Door) -> Bool {
  door.is_all(@terrain, :hollow) and every other in @doors { door.is_apart_from(other) }
}

pub fn City.remove_door(edit self, door: Door) {
  proved require @doors.has(door) or every other in @doors { door.is_apart_from(other) }
  proved require not @raids.are_here()
  claim every other: Door {
    @doors.has(other) == (other != door and (old @doors).has(other))
  }

  claim every cell: Cell {
    door.cells.has(cell) or @terrain.ground[cell] == (old @terrain).ground[cell]
  }

  if @terrain.unblock(door.cells) { @survey = Survey.of(@terrain) }
  @doors.retain(other => other != door)
}

pub fn City.roll_door(edit self, door: Door) {
  proved require @doors.has(door), not @raids.reach(door.cells)
  claim door.is_all(@terrain, if door.is_closed(old @terrain) { :hollow } else { :stone })
  claim every cell: Cell {
    door.cells.has(cell) or @terrain.ground[cell] == (old @terrain).ground[cell]
  }

  if door.is_closed(@terrain) { @terrain.unblock(door.cells) } else { @terrain.block(door.cells) }
  @survey = Survey.of(@terrain)
}

// ## Undoing

// Whether these cells have had good air and no raiders for this many minutes, up to now.
pub spec fn City.has_earned(self, cells: [Cell], minutes: Int) -> Bool {
  was_good_for(@past, cells, minutes)
    and was_safe_for(@past_raids, cells, minutes)
    and (minutes == 0 or not @raids.reach(cells))
}

// Whether a room's family, if it has one, has come before and doesn't live anywhere else.
pub spec fn City.could_have(self, room: Chamber) -> Bool {
  family = room.tenancy.family else return true
  room.site.kind == :home
    and family < @next_family
    and every other in @chambers { are_at_one(room, other) }
}

// Whether two rooms agree on where a family lives.
pub spec fn are_at_one(room: Chamber, other: Chamber) -> Bool {
  room.tenancy.family is none
    or room.tenancy.family != other.tenancy.family
    or room.site == other.site
}

pub fn City.has_all_but_lamps_of(self, fabric: Fabric, rooms: [Chamber]) -> Bool {
  fabric.terrain == @terrain and fabric.doors == @doors and rooms == @chambers
}

// Puts back what stood before, with these rooms on its sites.
pub fn City.rebuild(edit self, fabric: Fabric, rooms: [Chamber]) {
  proved require rooms.map(room => room.site) == fabric.sites
  proved require every room in rooms { @has_earned(room.cells, room.tenancy.good_minutes) }
  proved require every room in rooms { @could_have(room) }
  proved require every room in rooms {
    every other in rooms { are_at_one(room, other) }
  }

  proved require not @raids.are_here() or @has_all_but_lamps_of(fabric, rooms)
  claim Fabric.of(self) == fabric
    and identical(@chambers, rooms)
    and @next_family == old @next_family

  (@terrain, @doors, @lamps, @chambers) = (fabric.terrain, fabric.doors, fabric.lamps, rooms)
  @survey = Survey.of(@terrain)
}

// Puts every family that's here on the roll of a raid that's been warned of.
pub fn City.call_roll(edit self) {
  claim identical(self, City { ..old self, raids: @raids })
  claim if @raids.current is some(raid) and (old @raids).current is some(was) {
    every family: Family {
      raid.roll.has(family)
        == (was.roll.has(family) or any it in @chambers { it.tenancy.family == family })
    }
  }

  @raids.call_roll(residents(@chambers))
}
