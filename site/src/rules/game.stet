// A city in play, and the pieces of work in it that Undo can still take back.
import ./chambers { Chamber, Site, is_good }
import ./city { City, are_at_one, is_same_but_for_roll, is_same_moment }
import ./fabric { Fabric }
import ./grid { Cell }
import ./raids { Raids }
import ./ruins { Ruin }
import ./tenancy { Family }
import ./works { Refusal, Tool }

pub const most_pieces = 20

// The page numbers its drags, since each comes as many short moves. A keystroke is no part of one.
pub type Drag = Int

// A piece of work, by the `minute` that it began in, what stood `before` it and the chambers that
// it did away with.
data Piece { minute: Size, before: Fabric, drag: Drag?, ruins: List<Ruin> = [] }

// The latest piece is last.
pub type Game { pub readonly city: City, pieces: List<Piece> = [] }
  claim @pieces.size <= 20
  // No ruin counts a good minute that it didn't have, and its family has no other home.
  claim every piece in @pieces {
    every ruin in piece.ruins { @city.has_earned(ruin.was.cells, ruin.good_minutes) }
  }
  claim every piece in @pieces {
    every ruin in piece.ruins { @city.could_have(ruin.was) }
  }
  claim every piece in @pieces {
    every ruin in piece.ruins { agrees_with_all(ruin.was, @pieces) }
  }
  // Undo never turns the clock back, or changes the air. Nor does any work.
  claim every method except [pass_minute] { is_same_but_for_roll(old @city, @city) }
  claim every method except [pass_minute, undo] { is_same_moment(old @city, @city) }

spec fn agrees_with_all(room: Chamber, pieces: [Piece]) -> Bool {
  every piece in pieces {
    every ruin in piece.ruins { are_at_one(room, ruin.was) }
  }
}

pub fn Game.new(take city: City) -> Game { Game { city } }

pub fn Game.can_undo(self) -> Bool { @pieces.size > 0 }

pub fn Game.forget(edit self) { @pieces.clear() }

// The families whose homes the last piece did away with.
pub fn Game.turned_out(self) -> List<Family> {
  piece = @pieces.last() else return []
  piece.ruins.filter_map(it => it.was.tenancy.family)
}

pub fn Game.pass_minute(edit self) {
  // No piece is forgotten, however old, and each ruin's count follows the air that's really there.
  claim @pieces.size == old @pieces.size and every k, piece in @pieces {
    piece.is_minute_on_from((old @pieces)[k], old @city.raids, @city)
  }

  raids = copy @city.raids
  @city.pass_minute()
  for k in 0..@pieces.size {
    invariant @pieces.size == old @pieces.size and every at, piece in @pieces {
      if at < k {
        piece.is_minute_on_from((old @pieces)[at], old @city.raids, @city)
      } else {
        identical(piece, (old @pieces)[at])
      }
    }

    @pieces[k].pass_minute(raids, @city)
  }

  prove every piece in @pieces {
    every ruin in piece.ruins { @city.has_earned(ruin.was.cells, ruin.good_minutes) }
  }
}

// `raids` are as they were at the start of the minute, and `city` is at its end.
fn Piece.pass_minute(edit self, raids: Raids, city: City) {
  claim @is_minute_on_from(old self, raids, city)

  for edit ruin in @ruins {
    is_raided = raids.reach(ruin.was.cells) or city.raids.reach(ruin.was.cells)
    ruin.pass_minute(city.atmosphere.air, not is_raided)
  }
}

spec fn Piece.is_minute_on_from(self, earlier: Piece, raids: Raids, city: City) -> Bool {
  identical(self, Piece { ..earlier, ruins: @ruins })
    and @ruins.size == earlier.ruins.size
    and every k, ruin in @ruins {
      is_safe = every cell in ruin.was.cells { not raids.hold(cell) and not city.raids.hold(cell) }
      identical(ruin.was, earlier.ruins[k].was)
        and ruin.good_minutes
          == if is_safe and is_good(city.atmosphere.air, ruin.was.cells) {
            earlier.ruins[k].good_minutes + 1
          } else {
            0
          }
    }
}

pub fn Game.press(edit self, tool: Tool, cell: Cell) -> ignorable Refusal? {
  // Rolling a door isn't work, and nor is a press that changes nothing.
  claim if works.plan(old @city, tool, cell) is :roll_door(_) {
    identical(@pieces, old @pieces)
  } else if @has_worked_since(old self) {
    @has_piece_more_than(old self) and @leads_back_to(old @city)
  } else {
    identical(self, old self)
  }

  work = works.plan(@city, tool, cell)
  if work is :refuse(refusal) { return refusal }

  (fabric, rooms) = (Fabric.of(@city), copy @city.chambers)
  works.carry_out(edit @city, work)
  prove work is :roll_door(_) or is_work_on(old @city, @city)
  if work is not :roll_door(_) { @remember(fabric, rooms, none) }
  none
}

pub fn Game.drag(edit self, tool: Tool, from: Cell, to: Cell, drag: Drag?) -> ignorable Refusal? {
  spec is_new = drag is none or (old @pieces).last()?.drag != drag
  claim if @has_worked_since(old self) {
    @pieces.last()?.drag == drag
  } else {
    identical(self, old self)
  }

  claim if @has_worked_since(old self) and is_new {
    @has_piece_more_than(old self) and @leads_back_to(old @city)
  }

  // A drag's later moves add to its piece, and leave the others alone.
  claim if @has_worked_since(old self) and not is_new {
    @pieces.size == old @pieces.size
      and every k in 0..@pieces.size - 1 { identical(@pieces[k], (old @pieces)[k]) }
  }

  claim every then: City {
    if not is_new and (old self).leads_back_to(then) { @leads_back_to(then) }
  }

  (fabric, rooms) = (Fabric.of(@city), copy @city.chambers)
  refusal = works.drag(edit @city, tool, from, to)
  @remember(fabric, rooms, drag)
  refusal
}

spec fn Game.has_worked_since(self, before: Game) -> Bool {
  Fabric.of(@city) != Fabric.of(before.city)
}

// Whether there's one new piece, after the last 19 that there were.
spec fn Game.has_piece_more_than(self, before: Game) -> Bool {
  kept = before.pieces[max(before.pieces.size - 19, 0)..]
  @pieces.size == kept.size + 1 and identical(@pieces[..kept.size], kept)
}

// Whatever has changed since `before` is a new piece, or more of the last if that's the same drag.
// `rooms` are the chambers that there were then.
fn Game.remember(edit self, before: Fabric, rooms: [Chamber], drag: Drag?) {
  proved require every room in rooms {
    @city.has_earned(room.cells, room.tenancy.good_minutes)
      and @city.could_have(room)
      and agrees_with_all(room, @pieces)
      and every other in rooms { are_at_one(room, other) }
  }

  if before == Fabric.of(@city) { return }

  if drag is none or @pieces.last()?.drag != drag {
    if @pieces.size == most_pieces { _ = @pieces.remove(0) }
    @pieces.push(Piece { minute: @city.minute, before, drag })
  }

  lost = rooms.filter(room => not @city.chambers.has(room))
  @pieces[@pieces.size - 1].ruins += lost.map(Ruin.of)
}

// Takes back the last piece, if there is one. Raiders forbid that just as they do other building.
pub fn Game.undo(edit self) -> ignorable Refusal? {
  claim every then: City {
    if (old self).leads_back_to(then) { identical(@city, then) }
  }

  claim result is none or (old @city).raids.are_here()
  claim if result is none and (old @pieces).last() is some(piece) {
    identical(@pieces, (old @pieces)[..old @pieces.size - 1]) and piece.is_undone(old @city, @city)
  } else {
    identical(self, old self)
  }

  // A raid's roll loses nobody. If any time has passed, it gains just those who are back.
  claim if @city.raids.current is some(raid) and (old @city).raids.current is some(was) {
    is_late = result is none and (old @pieces).last() is some(piece) and piece.minute < @city.minute
    every family: Family {
      raid.roll.has(family)
        == (was.roll.has(family)
          or (is_late and any it in @city.chambers { it.tenancy.family == family }))
    }
  }

  piece = copy @pieces.last() else return none
  fabric = piece.before.rolled_like(@city)
  rooms = fabric.sites.map(site => piece.room_at(site, @city))
  if @city.raids.are_here() and not @city.has_all_but_lamps_of(fabric, rooms) {
    return :raiders_here
  }

  @city.rebuild(fabric, rooms)

  // A family that's been away since before a warning has to be missed if it leaves again.
  if piece.minute < @city.minute { @city.call_roll() }
  _ = @pieces.pop()
  none
}

// Whether what stood before this piece stands again, with all that it left alone as it was just
// now.
spec fn Piece.is_undone(self, latest: City, city: City) -> Bool {
  city.doors == @before.doors
    and city.lamps == @before.lamps
    and city.chambers.map(room => room.site) == @before.sites
    and (every cell: Cell {
      is_in_kept_door = any door in city.doors { latest.doors.has(door) and door.cells.has(cell) }
      city.terrain.ground[cell]
        == if is_in_kept_door { latest.terrain.ground[cell] } else { @before.terrain.ground[cell] }
    })
    and every room in city.chambers {
      if any ruin in @ruins { ruin.was.site == room.site } {
        any ruin in @ruins { room == ruin.restored() }
      } else {
        latest.chambers.has(room)
      }
    }
}

// Every later piece has been taken back, so a room that this one didn't ruin is still standing.
fn Piece.room_at(self, site: Site, city: City) -> Chamber {
  if @ruins.first_where(it => it.was.site == site) is some(ruin) { return ruin.restored() }
  city.chambers.first_where(it => it.site == site) else panic("a chamber has gone without a ruin")
}

// ## Work and then Undo, with the clock paused

// Whether the last piece is all that has happened since the city was as it was `then`.
spec fn Game.leads_back_to(self, then: City) -> Bool {
  piece = @pieces.last() else return false
  piece.before == Fabric.of(then)
    and piece.minute == then.minute
    and is_work_on(then, @city)
    and (piece.drag is none or every room in @city.chambers { then.chambers.has(room) })
    and (every ruin in piece.ruins { then.chambers.has(ruin.was) and ruin == Ruin.of(ruin.was) })
}

// Whether nothing but work can have been done: no time has passed, and no door has been rolled.
spec fn is_work_on(then: City, now: City) -> Bool {
  is_same_moment(then, now)
    and now.next_family == then.next_family
    and (every door in then.doors {
      if now.doors.has(door) { door.is_closed(now.terrain) == door.is_closed(then.terrain) }
    })
    and (every room in now.chambers {
      every was in then.chambers {
        if was.site == room.site { was == room }
      }
    })
    and if now.raids.are_here() { now.has_all_but_lamps_of(Fabric.of(then), then.chambers) }
}

// The game doesn't call these two, which are here for their claims.
pub fn press_and_undo(game: Game, tool: Tool, cell: Cell) -> City {
  claim works.plan(game.city, tool, cell) is :roll_door(_) or identical(result, game.city)

  var played = copy game
  played.press(tool, cell)
  if Fabric.of(played.city) != Fabric.of(game.city) { played.undo() }
  played.city
}

// A keystroke is a drag of one move, with no number.
pub fn drag_and_undo(game: Game, moves: [(Tool, Cell, Cell)], drag: Drag?) -> City {
  require if drag is none { moves.size == 1 } else { game.pieces.last()?.drag != drag }
  claim identical(result, game.city)

  var played = copy game, has_worked = false
  for k, (tool, from, to) in moves {
    invariant if has_worked {
      k > 0 and played.leads_back_to(game.city) and played.pieces.last()?.drag == drag
    } else {
      identical(played, game)
    }

    before = Fabric.of(played.city)
    played.drag(tool, from, to, drag)
    has_worked = has_worked or Fabric.of(played.city) != before
  }

  if has_worked { played.undo() }
  played.city
}
