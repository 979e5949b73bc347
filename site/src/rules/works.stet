// What each tool would do at a place. The page shows a plan under the pointer, and carries out the
// same plan on a press, so the preview can't promise something else.
import ./chambers { Kind, Site }
import ./city { City, is_same_moment, spares_roofs }
import ./doors { Door }
import ./grid { Cell }
import ./terrain { is_within_rim, rim, top_row }

pub type Tool = look | dig | home | kitchen | stable | lamp | door | fill

pub type Work =
  | nothing
  | dig(List<Cell>)
  | fill(List<Cell>)
  | carve(Site)
  | light_lamp(Cell)
  | remove_lamp(Cell)
  | add_door(Door)
  | roll_door(Door)
  | remove_door(Door)
  | refuse(Refusal)

pub table Refusal | reason: Str {
  no_roof         | "A chamber needs rock over its head. Go a story deeper."
  open_roof       | "Half of a chamber's roof must be rock. Fill some in, or carve somewhere else."
  holds_roof      | "That rock has to stay. Half of a chamber's roof must be rock."
  overlaps        | "There's a chamber or a door in the way."
  lamp_needs_room | "A lamp needs an open place under the ground, away from doors."
  rooms_flame     | "That flame belongs to the room, and can't be put out."
  door_needs_gap  | "A door fits across a narrow passage or shaft, clear of lamps and other doors."
  raiders_here    | "While raiders are here, you can only roll doors and light lamps or take them out."
  doorway_held    | "That door can't be shut, since raiders hold its doorway."
}

// Whether a plan's chamber can be carved, its door is one that this city has or has room for, and
// raiders don't forbid it.
pub spec fn Work.suits(self, city: City) -> Bool {
  @fits(city) and match self {
    :nothing | :refuse(_) | :light_lamp(_) | :remove_lamp(_) => true
    :roll_door(door) => not city.raids.reach(door.cells)
    else => not city.raids.are_here()
  }
}

spec fn Work.fits(self, city: City) -> Bool {
  match self {
    :carve(site) => city.can_carve(site)
    :add_door(door) => city.has_room_for(door)
    :roll_door(door) | :remove_door(door) => city.doors.has(door)
    else => true
  }
}

pub fn plan(city: City, tool: Tool, cell: Cell) -> Work {
  claim result.suits(city)

  // A press in a doorway works that door, whatever else is near, unless raiders forbid it.
  claim every pressed in city.doors {
    if pressed.cells.has(cell) {
      match tool {
        :look | :dig | :door if city.raids.reach(pressed.cells) => result == :refuse(:doorway_held)
        :look | :dig | :door => result == :roll_door(pressed)
        :fill if city.raids.are_here() => result == :refuse(:raiders_here)
        :fill => result == :remove_door(pressed)
        else => true
      }
    }
  }

  // Dig is refused just where its block would take a roof below half.
  claim if result is :dig(cells) {
    every chamber in city.chambers { chamber.site.is_roofed(city.terrain, cells) }
  }

  claim if result == :refuse(:holds_roof) {
    any chamber in city.chambers { not chamber.site.is_roofed(city.terrain, block_at(cell)) }
  }

  // A press that may be meant to put a flame out never lights another. It takes out a lamp of the
  // player's if there's one there, and it's refused for a room's flame only where that burns.
  spec is_by_lamp = any lamp in city.lamps { is_on_or_beside(cell, lamp) }
  spec is_by_hearth = any room in city.chambers {
    room.is_in_use() and is_on_or_beside(cell, room.site.hearth())
  }

  claim if result is :light_lamp(lit) { lit == cell and not is_by_lamp and not is_by_hearth }
  claim if tool == :lamp and is_by_lamp {
    result is :remove_lamp(lamp) and city.lamps.has(lamp) and is_on_or_beside(cell, lamp)
  }

  claim (result == :refuse(:rooms_flame)) == (tool == :lamp and is_by_hearth and not is_by_lamp)

  // Nothing is refused for raiders' sake until they've arrived, and lamps never are.
  claim if result is :refuse(:raiders_here | :doorway_held) {
    city.raids.are_here() and tool != :lamp
  }

  work = plan_in_peace(city, tool, cell)
  if not city.raids.are_here() { return work }

  match work {
    :roll_door(door) if city.raids.reach(door.cells) => :refuse(:doorway_held)
    :nothing | :roll_door(_) | :light_lamp(_) | :remove_lamp(_) => work
    :refuse(:lamp_needs_room | :rooms_flame) => work
    else => :refuse(:raiders_here)
  }
}

spec fn is_on_or_beside(cell: Cell, flame: Cell) -> Bool {
  (grid.column_of(cell) - grid.column_of(flame)).abs()
      + (grid.row_of(cell) - grid.row_of(flame)).abs()
    <= 1
}

fn plan_in_peace(city: City, tool: Tool, cell: Cell) -> Work {
  door = Door.at(city.doors, city.terrain, cell)
  lamp = city.lamps.first_where(it => grid.is_near(it, cell))
  match tool {
    :look | :dig | :door if door is some(found) => :roll_door(found)
    :fill if door is some(found) and (lamp is none or found.cells.has(cell)) => :remove_door(found)
    :lamp | :fill if lamp is some(found) => :remove_lamp(found)
    :look => :nothing
    :dig if spares_roofs(city.chambers, city.terrain, block_at(cell)) => :dig(block_at(cell))
    :dig => :refuse(:holds_roof)
    :fill => :fill(block_at(cell))
    :home => plan_chamber(city, :home, cell)
    :kitchen => plan_chamber(city, :kitchen, cell)
    :stable => plan_chamber(city, :stable, cell)
    :lamp if city.chambers.any(it => it.has_flame_near(cell)) => :refuse(:rooms_flame)
    :lamp if city.terrain.ground[cell] == :hollow and door is none => :light_lamp(cell)
    :lamp => :refuse(:lamp_needs_room)
    :door => plan_door(city, cell)
  }
}

pub fn carry_out(edit city: City, work: Work) {
  proved require work.suits(city)
  claim is_same_moment(old city, city)

  match work {
    :nothing | :refuse(_) => {}
    :dig(cells) => city.dig(cells)
    :fill(cells) => city.fill(cells)
    :carve(site) => city.carve(site)
    :light_lamp(cell) => city.light_lamp(cell)
    :remove_lamp(cell) => city.remove_lamp(cell)
    :add_door(door) => city.add_door(door)
    :roll_door(door) => city.roll_door(door)
    :remove_door(door) => city.remove_door(door)
  }
}

// Digs or fills all along a drag, and returns why any of it was left. The other tools only work by
// presses.
pub fn drag(edit city: City, tool: Tool, from: Cell, to: Cell) -> ignorable Refusal? {
  claim is_same_moment(old city, city) and city.next_family == old city.next_family
  claim if city.raids.are_here() { identical(city, old city) }

  // It adds no room or door, and changes none of those that it leaves.
  claim every room in city.chambers { (old city).chambers.has(room) }
  claim every door in city.doors {
    (old city).doors.has(door)
      and door.is_closed(city.terrain) == door.is_closed((old city).terrain)
  }

  if tool is :dig | :fill and city.raids.are_here() { return :raiders_here }

  cells = [from] + stroke(from, to)
  if tool == :dig and not city.dig_blocks(cells.map(block_at)) { return :holds_roof }
  if tool == :fill { city.fill(cells.flat_map(block_at)) }
  none
}

// Digging goes by blocks of two cells by two. They line up with the stories, and make passages that
// a door fits, however shaky the hand.
fn block_at(cell: Cell) -> List<Cell> {
  grid.rectangle(grid.column_of(cell) / 2 * 2, grid.row_of(cell) / 2 * 2, 2, 2)
    .filter(is_within_rim)
}

// The cells that a drag crosses after `from`. Each shares a side with the last, so a quick or
// slanting drag still digs a way that air can follow.
fn stroke(from: Cell, to: Cell) -> List<Cell> {
  across = grid.column_of(to) - grid.column_of(from)
  down = grid.row_of(to) - grid.row_of(from)
  var cells = List<Cell>(), (x, y) = (0, 0)
  while (x, y) != (across, down) {
    if (2 * x.abs() + 1) * down.abs() < (2 * y.abs() + 1) * across.abs() {
      x += across.clamp(-1, 1)
    } else {
      y += down.clamp(-1, 1)
    }

    cells.push(from + y * grid.columns + x)
  }

  cells
}

// The place on the nearest story for a chamber that's centered on this cell.
pub fn site_at(kind: Kind, cell: Cell) -> Site {
  left = (grid.column_of(cell) - kind.width / 2 + 1).floor_div(2) * 2
  floor =
    (grid.row_of(cell) + chambers.story_height - 1) / chambers.story_height * chambers.story_height
  Site {
    kind,
    left: left.clamp(rim, grid.columns - rim - kind.width),
    floor: floor.clamp(chambers.story_height, grid.rows - rim),
  }
}

pub fn plan_chamber(city: City, kind: Kind, cell: Cell) -> Work {
  claim result.fits(city)

  site = site_at(kind, cell)
  for column in site.left..site.right() {
    if top_row(column) >= site.top() { return :refuse(:no_roof) }
  }

  if not site.keeps_roof(city.terrain) { return :refuse(:open_roof) }

  prove site.cells().has((site.floor - 1) * grid.columns + site.left)
  is_taken = site.cells()
    .any(it => city.chamber_at(it) is not none or city.doors.any(door => door.cells.has(it)))
  if is_taken { :refuse(:overlaps) } else { :carve(site) }
}

fn plan_door(city: City, cell: Cell) -> Work {
  door = Door.across(city.terrain, cell) else return :refuse(:door_needs_gap)
  is_crowded = city.lamps.any(lamp => door.cells.has(lamp))
    or city.doors.any(other => door.cells.any(it => other.is_near(it)))
  if is_crowded { :refuse(:door_needs_gap) } else { :add_door(door) }
}
