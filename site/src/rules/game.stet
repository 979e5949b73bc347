// A city in play, and the pieces of work in it that Undo can still take back.
import ./chambers { Chamber, Site }
import ./city { City }
import ./fabric { Fabric }
import ./grid { Cell }
import ./ruins { Ruin }
import ./tenancy { Family }
import ./works { Refusal, Tool }

pub const most_pieces = 20

// The page numbers its drags, since each comes as many short moves. A keystroke is no part of one.
pub type Drag = Int

// A piece of work, by the `minute` that it began in, what stood `before` it and the chambers that
// it did away with.
data Piece { minute: Size, before: Fabric, drag: Drag?, ruins: List<Ruin> = [] }

// The latest piece is last.
pub type Game { pub readonly city: City, pieces: List<Piece> = [] }

pub fn Game.new(take city: City) -> Game { Game { city } }

pub fn Game.can_undo(self) -> Bool { @pieces.size > 0 }

pub fn Game.forget(edit self) { @pieces.clear() }

// The families whose homes the last piece did away with.
pub fn Game.turned_out(self) -> List<Family> {
  piece = @pieces.last() else return []
  piece.ruins.filter_map(it => it.was.tenancy.family)
}

pub fn Game.pass_minute(edit self) {
  raids = copy @city.raids
  @city.pass_minute()
  for edit piece in @pieces {
    for edit ruin in piece.ruins {
      is_raided = raids.reach(ruin.was.cells) or @city.raids.reach(ruin.was.cells)
      ruin.pass_minute(@city.atmosphere.air, not is_raided)
    }
  }
}

pub fn Game.press(edit self, tool: Tool, cell: Cell) -> ignorable Refusal? {
  work = works.plan(@city, tool, cell)
  if work is :refuse(refusal) { return refusal }

  (fabric, rooms) = (Fabric.of(@city), copy @city.chambers)
  works.carry_out(edit @city, work)
  if work is not :roll_door(_) { @remember(fabric, rooms, none) }
  none
}

pub fn Game.drag(edit self, tool: Tool, from: Cell, to: Cell, drag: Drag?) -> ignorable Refusal? {
  (fabric, rooms) = (Fabric.of(@city), copy @city.chambers)
  refusal = works.drag(edit @city, tool, from, to)
  @remember(fabric, rooms, drag)
  refusal
}

// Whatever has changed since `before` is a new piece, or more of the last if that's the same drag.
// `rooms` are the chambers that there were then.
fn Game.remember(edit self, before: Fabric, rooms: [Chamber], drag: Drag?) {
  if before == Fabric.of(@city) { return }

  if drag is none or @pieces.last()?.drag != drag {
    if @pieces.size == most_pieces { _ = @pieces.remove(0) }
    @pieces.push(Piece { minute: @city.minute, before, drag })
  }

  lost = rooms.filter(room => not @city.chambers.has(room))
  @pieces[@pieces.size - 1].ruins += lost.map(Ruin.of)
}

// Takes back the last piece, if there is one. Raiders forbid that just as they do other building.
pub fn Game.undo(edit self) -> ignorable Refusal? {
  piece = copy @pieces.last() else return none
  fabric = piece.before.rolled_like(@city)
  if @city.raids.are_here() and not fabric.is_but_for_lamps(@city) { return :raiders_here }

  @city.rebuild(fabric, fabric.sites.map(site => piece.room_at(site, @city)))

  // A family that's been away since before a warning has to be missed if it leaves again.
  if piece.minute < @city.minute { @city.call_roll() }
  _ = @pieces.pop()
  none
}

// Every later piece has been taken back, so a room that this one didn't ruin is still standing.
fn Piece.room_at(self, site: Site, city: City) -> Chamber {
  if @ruins.first_where(it => it.was.site == site) is some(ruin) { return ruin.restored() }
  city.chambers.first_where(it => it.site == site) else panic("a chamber has gone without a ruin")
}
