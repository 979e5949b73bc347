// Who has come and who has gone, and why.
import ./chambers { Chamber }
import ./city { City }
import ./raids { Hours }
import ./tenancy { Family }

pub type Cause = raiders | thin_air | stale_air | hunger | filled_home | undone_home
pub type Alarm = warned(Hours) | arrived(Hours) | gone(families_left: Size)

pub type Event =
  | arrival(Family)
  | departure(Family, Cause)
  | back(Family)
  | kept_away(Family)
  | alarm(Alarm)

// The turn that a raid took in the minute that has just ended, which stops the clock.
pub fn alarm(city: City) -> Alarm? {
  if city.raids.last is some(outcome) and outcome.minute == city.minute {
    return :gone(outcome.families_left)
  }

  raid = try city.raids.current
  if city.minute == raid.warned_at { return :warned(city.raids.hours()) }
  if city.minute == raid.arrives_at() { :arrived(city.raids.hours()) } else { none }
}

// `before` is the city's chambers from just before one minute or one use of a tool. Any later, and
// the air that drove a family out could have changed.
pub fn since(before: [Chamber], city: City) -> List<Event> {
  var events = List<Event>()
  for (family, home) in only_in(before, not_in: city.chambers) {
    events.push(:departure(family, cause(home, city)))
  }

  for (family, _) in only_in(city.chambers, not_in: before) { events.push(:arrival(family)) }
  events
}

// The same for an Undo, of a piece that had `turned_out` these families.
pub fn of_undo(before: [Chamber], turned_out: [Family], city: City) -> List<Event> {
  var events = List<Event>()
  for (family, _) in only_in(before, not_in: city.chambers) {
    events.push(:departure(family, :undone_home))
  }

  for family in turned_out {
    events.push(if houses(city.chambers, family) { :back(family) } else { :kept_away(family) })
  }

  events
}

// The families that live in one set of rooms and not in another, with their homes.
fn only_in(rooms: [Chamber], not_in: [Chamber]) -> List<(Family, Chamber)> {
  rooms.filter_map(home => {
    family = try home.tenancy.family
    if houses(not_in, family) { none } else { (family, home) }
  })
}

fn houses(rooms: [Chamber], family: Family) -> Bool { rooms.any(it => it.tenancy.family == family) }

// City's claims leave a family no other reasons to go.
fn cause(home: Chamber, city: City) -> Cause {
  air = city.atmosphere.air
  if city.raids.reach(home.cells) { return :raiders }
  if not city.chambers.any(it => it.site == home.site) { return :filled_home }
  if not home.has_enough(air.within(home.cells)) { return :thin_air }
  if not home.has_good_air(air) { return :stale_air }
  :hunger
}
