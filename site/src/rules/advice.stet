// Which trouble is the most pressing, and what would cure it. report.stet has the words.
import ./air { stale_percent }
import ./chambers { Chamber, stale_limit_percent }
import ./city { City }
import ./tenancy { Family }

// The last two are for a city in which no family is in trouble.
pub type Advice =
  | ready_doors(exposed: Int)
  | shut_doors(exposed: Int)
  | feed(Chamber)
  | save_air(Family)
  | light_lamp(Family)
  | sit_tight
  | grow

pub fn Advice.of(city: City) -> Advice {
  (are_here, is_peace) = (city.raids.are_here(), city.raids.current is none)

  // Doors that are shut at the warning waste twelve hours of stored air.
  exposed = city.exposed_homes().size
  if exposed > 0 { return if are_here { :shut_doors(exposed) } else { :ready_doors(exposed) } }

  if hungriest(city) is some(home) { return :feed(home) }

  if short_of_air(city) is some(family) {
    return if is_peace { :light_lamp(family) } else { :save_air(family) }
  }

  if is_peace { :grow } else { :sit_tight }
}

// Of the hungry families, this is the home of the one that will leave first.
fn hungriest(city: City) -> Chamber? {
  city.chambers
    .filter(it => not city.missing_food(it).is_empty())
    .min_by(it => (-it.tenancy.hungry_minutes, it.tenancy.family else 0))
}

// The first family whose air is close to the limit.
fn short_of_air(city: City) -> Family? {
  home = try city.chambers.first_where(it => {
    it.is_occupied()
      and stale_percent(city.atmosphere.air.within(it.cells)) > stale_limit_percent - 4
  })

  home.tenancy.family
}
