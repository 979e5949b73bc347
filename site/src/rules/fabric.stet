// All that's been built in the hill at one time, without the air or the life in it.
import ./chambers { Site }
import ./city { City }
import ./doors { Door, are_fitted }
import ./grid { Cell }
import ./terrain { Terrain }

// It keeps a city's rules of building, so that a city can be put back to it at any time.
pub type Fabric {
  pub readonly terrain: Terrain,
  pub readonly doors: List<Door>,
  pub readonly lamps: List<Cell>,
  pub readonly sites: List<Site>,
}
  claim are_fitted(@doors, @terrain)
  claim every k, site in @sites {
    every other in 0..k { @sites[other] != site }
  }
  claim every site in @sites { site.is_roofed(@terrain, []) }

pub fn Fabric.of(city: City) -> Fabric {
  Fabric {
    terrain: city.terrain,
    doors: city.doors,
    lamps: city.lamps,
    sites: city.chambers.map(room => room.site),
  }
}

// The same, but each door that the city still has is open or shut as it is there.
pub fn Fabric.rolled_like(self, city: City) -> Fabric {
  claim result.doors == @doors and result.lamps == @lamps and result.sites == @sites
  claim every cell: Cell {
    result.terrain.ground[cell]
      == if any door in @doors { city.doors.has(door) and door.cells.has(cell) } {
        city.terrain.ground[cell]
      } else {
        @terrain.ground[cell]
      }
  }

  var terrain = copy @terrain
  for k, door in @doors {
    invariant every cell: Cell {
      terrain.ground[cell]
        == if any it in @doors[..k] { city.doors.has(it) and it.cells.has(cell) } {
          city.terrain.ground[cell]
        } else {
          @terrain.ground[cell]
        }
    }

    if not city.doors.has(door) { continue }
    if door.is_closed(city.terrain) {
      terrain.block(door.cells)
    } else {
      terrain.unblock(door.cells)
    }
  }

  Fabric { ..self, terrain }
}
