// Chooses the advice: which trouble is the most pressing, and what would cure it. An Advice has all
// that's needed to put it into words, which report.stet does.
import ./air { stale_percent }
import ./chambers { Chamber, stale_warning_percent }
import ./city { City, Hunger }
import ./grid
import ./tenancy { Family }

// Hunger comes ahead of bad air once a family will wait no longer than this.
const pressing_minutes = 6 * 60

// The last two are for a city in which no family is in trouble.
pub type Advice =
  | ready_doors(exposed: Int)
  | shut_doors(exposed: Int)
  | feed(Hunger, are_raiders_here: Bool)
  | let_out(shut_in: Int)
  | keep_doors_open(shut_in: Int)
  | save_air(Family)
  | try_doors_then_lamp(Family)
  | light_lamp(Family)
  | sit_tight
  | grow(Growth)

// What stands between the city and its next family.
pub type Growth =
  | no_shaft
  | no_home
  | no_empty_home
  | cut_off
  | thin_air
  | stale_air
  | no_bread
  | no_milk
  | only_time(good_minutes: Size)

pub fn Advice.of(city: City) -> Advice {
  spec sealed = city.chambers.count(it => it.is_occupied() and not city.reaches(it.site))

  // A lamp draws no air through rock or a closed door. So none is suggested while any family is
  // shut in, or ahead of opening a door.
  claim if result is :light_lamp(_) | :try_doors_then_lamp(_) { sealed == 0 }
  claim if result is :light_lamp(_) {
    every door in city.doors { door.is_all(city.terrain, :hollow) }
  }

  // While raiders are here, it's never to open a door or to dig. Cases that are added later are
  // ruled out too.
  claim if city.raids.are_here() {
    result is :shut_doors(_) | :feed(_, _) | :save_air(_) | :sit_tight
  }

  // At any other time, families that are shut in are all told of, unless raiders have a way to
  // another or hunger is in its last six hours.
  claim if sealed > 0 and not city.raids.are_here() {
    match result {
      :ready_doors(_) => any home in city.chambers { is_exposed(city, home) }
      :feed(hunger, _) => is_starving(city, hunger.home)
      :let_out(count) => count == sealed and city.raids.current is none
      :keep_doors_open(count) => count == sealed and city.raids.current is not none
      else => false
    }
  }

  // Nothing hides a family that raiders have a way to, and only that hides one that's starving.
  claim (result is :ready_doors(_) | :shut_doors(_))
    == any home in city.chambers { is_exposed(city, home) }
  claim if any home in city.chambers { is_starving(city, home) } {
    result is :ready_doors(_) | :shut_doors(_)
      or (result is :feed(hunger, _) and is_starving(city, hunger.home))
  }

  // Nor does any lesser trouble hide a family that's short of air.
  claim if any home in city.chambers { is_short_of_air(city, home) } {
    if result is :feed(hunger, _) {
      is_starving(city, hunger.home)
    } else {
      result is not :sit_tight | :grow(_)
    }
  }

  (are_here, is_peace) = (city.raids.are_here(), city.raids.current is none)

  // Doors that are shut at the warning waste twelve hours of stored air.
  exposed = city.exposed_homes().size
  if exposed > 0 {
    return if are_here { :shut_doors(exposed) } else { :ready_doors(exposed) }
  }

  worst = hungriest(city)
  if worst is some(hunger) and hunger.minutes_left() <= pressing_minutes {
    return :feed(hunger, are_here)
  }

  shut_in = city.shut_in_count()
  if shut_in > 0 and not are_here {
    return if is_peace { :let_out(shut_in) } else { :keep_doors_open(shut_in) }
  }

  if short_of_air(city) is some(family) {
    if not is_peace { return :save_air(family) }
    is_any_shut = city.doors.any(door => door.is_closed(city.terrain))
    return if is_any_shut { :try_doors_then_lamp(family) } else { :light_lamp(family) }
  }

  if worst is some(hunger) { return :feed(hunger, are_here) }
  if is_peace { :grow(Growth.of(city)) } else { :sit_tight }
}

// Of the hungry families, this is the one that will leave first.
fn hungriest(city: City) -> Hunger? {
  claim if result is some(it) { city.chambers.has(it.home) and city.is_hungry(it.home) }
  claim every other in city.chambers {
    if city.is_hungry(other) {
      result is some(it) and it.home.tenancy.hungry_minutes >= other.tenancy.hungry_minutes
    }
  }

  city.chambers
    .filter_map(home => city.hunger_in(home))
    .min_by(it => (it.minutes_left(), it.family))
}

// The first family whose air is close to the limit.
fn short_of_air(city: City) -> Family? {
  claim if result is some(family) {
    any home in city.chambers {
      home.tenancy.family == family and is_short_of_air(city, home)
    }
  } else {
    every home in city.chambers { not is_short_of_air(city, home) }
  }

  home = try city.chambers.first_where(it => {
    it.is_occupied() and stale_percent(city.atmosphere.air.within(it.cells)) > stale_warning_percent
  })

  home.tenancy.family
}

// It goes by the empty home that's nearest to having a family.
fn Growth.of(city: City) -> Growth {
  air = city.atmosphere.air
  homes = city.chambers.filter(it => it.site.kind == :home)
  if not has_shaft(city) { return :no_shaft }
  if homes.is_empty() { return :no_home }

  empty = homes.filter(it => not it.is_occupied())
  likeliest = empty.max_by(it => it.tenancy.good_minutes) else return :no_empty_home
  match city.lack(likeliest) {
    some(:way_in) => :cut_off
    _ if not likeliest.has_enough(air.within(likeliest.cells)) => :thin_air
    _ if not likeliest.has_good_air(air) => :stale_air
    some(:bread) => :no_bread
    some(:milk) => :no_milk
    none => :only_time(likeliest.tenancy.good_minutes)
  }
}

// Whether anything has been dug through to the sky, even if a door has shut it since.
fn has_shaft(city: City) -> Bool {
  by_doors = city.doors.flat_map(door => door.cells.flat_map(grid.neighbors))
  city.survey.mouths.size > 0 or by_doors.any(cell => city.terrain.ground[cell] == :sky)
}

// ## The troubles for the claims, in README.md's numbers

spec fn is_exposed(city: City, home: Chamber) -> Bool {
  city.raids.current is not none and home.is_occupied() and city.reaches(home.site)
}

spec fn is_starving(city: City, home: Chamber) -> Bool {
  city.is_hungry(home) and home.tenancy.hungry_minutes >= 18 * 60
}

spec fn is_short_of_air(city: City, home: Chamber) -> Bool {
  fresh = home.cells.sum(cell => city.atmosphere.air.fresh[cell])
  stale = home.cells.sum(cell => city.atmosphere.air.stale[cell])
  home.is_occupied() and 100 * stale > 21 * (fresh + stale)
}
