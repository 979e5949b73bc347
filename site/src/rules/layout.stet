// What's saved: all that the player has built, and the life that's gone on in it.
import json { Json }
import ./chambers { Kind }
import ./city { City }
import ./doors { Door }
import ./founding
import ./grid { Cell }
import ./life { Life }
import ./works

// `caves` has every cell that's been dug, including those of the chambers and the doors.
pub data Layout is Json {
  caves: List<Cell>,
  rooms: List<Room>,
  doorways: List<Doorway>,
  lamps: List<Cell>,
  life: Life? = none,
}

pub data Room is Json { kind: Kind, middle: Cell }
pub data Doorway is Json { door: Door, is_closed: Bool }

pub fn Layout.of(city: City) -> Layout {
  claim result.life is some(saved) and saved.is_of(city)

  Layout {
    caves: grid.rectangle(0, 0, grid.columns, grid.rows)
      .filter(cell => city.terrain.ground[cell] is :hollow | :stone),
    rooms: city.chambers.map(it => Room { kind: it.site.kind, middle: it.site.middle() }),
    doorways: city.doors.map(door => Doorway { door, is_closed: door.is_closed(city.terrain) }),
    lamps: city.lamps,
    life: Life.of(city),
  }
}

// It's none for a save that's damaged.
pub fn from_text(text: Str) -> Layout? {
  layout = try json.try_decode<Layout>(text)
  if layout.life is some(saved) and not saved.is_countable() { none } else { layout }
}

// A save from before lives were kept has none, so its city first lives through a day and a night.
pub fn Layout.open(self) -> City {
  claim if @life is some(saved) { saved.goes_on_in(result) }

  if @life is some(saved) { City.resumed(@build(), saved) } else { founding.settled(@build()) }
}

// Builds it again in a new hill, which has no air yet. A save may have been changed by hand, so
// anything that doesn't fit is left out, and a room with too little roof is just a cave.
pub fn Layout.build(self) -> City {
  var city = City()
  city.dig(@caves)
  for room in @rooms {
    if works.plan_chamber(city, room.kind, room.middle) is :carve(site) { city.carve(site) }
  }

  for doorway in @doorways { fit(edit city, doorway) }
  for lamp in @lamps {
    if is_clear(city, lamp) and not city.lamps.has(lamp) { city.light_lamp(lamp) }
  }

  city
}

// The Door tool won't do for this, since the rock around a door may have been dug away.
fn fit(edit city: City, doorway: Doorway) {
  proved require not city.raids.are_here()

  door = doorway.door
  if not door.cells.all(cell => is_clear(city, cell) and city.chamber_at(cell) is none) { return }
  city.add_door(door)
  if doorway.is_closed { city.roll_door(door) }
}

fn is_clear(city: City, cell: Cell) -> Bool {
  city.terrain.ground[cell] == :hollow and not city.doors.any(door => door.cells.has(cell))
}
