// All that the player has built, which is what's saved. The air and the families aren't in it, so
// no save can put a family in a room that hasn't earned one.
import json { Json }
import ./chambers { Kind }
import ./city { City }
import ./doors { Door }
import ./grid { Cell }
import ./works

// `caves` has every cell that's been dug, including those of the chambers and the doors.
pub data Layout is Json {
  caves: List<Cell>,
  rooms: List<Room>,
  doorways: List<Doorway>,
  lamps: List<Cell>,
}

pub data Room is Json { kind: Kind, middle: Cell }
pub data Doorway is Json { door: Door, is_closed: Bool }

pub fn Layout.of(city: City) -> Layout {
  Layout {
    caves: grid.rectangle(0, 0, grid.columns, grid.rows)
      .filter(cell => city.terrain.ground[cell] is :hollow | :stone),
    rooms: city.chambers.map(it => Room { kind: it.site.kind, middle: it.site.middle() }),
    doorways: city.doors.map(door => Doorway { door, is_closed: door.is_closed(city.terrain) }),
    lamps: city.lamps,
  }
}

// Builds it again in a new hill, which has no air yet. A save may have been changed by hand, so
// anything that doesn't fit is left out, and a room with too little roof is just a cave.
pub fn Layout.build(self) -> City {
  var city = City()
  city.dig(@caves)
  for room in @rooms {
    if works.plan_chamber(city, room.kind, room.middle) is :carve(site) { city.carve(site) }
  }

  for doorway in @doorways { fit(edit city, doorway) }
  for lamp in @lamps {
    if is_clear(city, lamp) and not city.lamps.has(lamp) { city.light_lamp(lamp) }
  }

  city
}

// The Door tool won't do for this, since the rock around a door may have been dug away.
fn fit(edit city: City, doorway: Doorway) {
  door = doorway.door
  if not door.cells.all(cell => is_clear(city, cell) and city.chamber_at(cell) is none) { return }
  city.add_door(door)
  if doorway.is_closed { city.roll_door(door) }
}

fn is_clear(city: City, cell: Cell) -> Bool {
  city.terrain.ground[cell] == :hollow and not city.doors.any(door => door.cells.has(cell))
}
