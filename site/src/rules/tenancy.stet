// Who lives in a room. No other module can write a Tenancy's fields, so nobody can be moved in
// around the rule.
import json { Json }
import ./day { minutes_per_day }

// Families are numbered in the order that they arrive.
pub type Family = Size

// `good_minutes` is how long the air has been good without a break, and `hungry_minutes` is how
// long the family has gone without one fed minute.
pub type Tenancy {
  pub readonly good_minutes: Size = 0,
  pub readonly family: Family? = none,
  pub readonly hungry_minutes: Size = 0,
}
  claim @family is none or @good_minutes >= minutes_per_day
  // No family stays hungry for a day and a night, and none inherits another's hunger.
  claim @hungry_minutes < minutes_per_day
  claim @family is not none or @hungry_minutes == 0

// A save is only read if it keeps those claims.
pub Tenancy is Json

pub fn Tenancy.new() -> Tenancy { Tenancy {} }

// A `newcomer` moves in if the room is free and has earned it. One bad minute sends a family away,
// and starts the count again. A day and a night of hunger sends it away too, but the count goes on.
pub fn Tenancy.pass_minute(edit self, is_livable: Bool, is_fed: Bool, newcomer: Family?) {
  claim @good_minutes == if is_livable { old @good_minutes + 1 } else { 0 }
  claim if @good_minutes >= minutes_per_day and old @family is none { @family == newcomer }
  claim if is_livable and old @family is not none {
    @family == if is_fed or old @hungry_minutes < 1439 { old @family } else { none }
  }

  claim if @family is not none and old @family is not none {
    @hungry_minutes == if is_fed { 0 } else { old @hungry_minutes + 1 }
  }

  if not is_livable {
    self = Tenancy()
    return
  }

  @good_minutes += 1
  if @family is none {
    if @good_minutes >= minutes_per_day { @family = newcomer }
  } else if is_fed {
    @hungry_minutes = 0
  } else if @hungry_minutes + 1 < minutes_per_day {
    @hungry_minutes += 1
  } else {
    (@family, @hungry_minutes) = (none, 0)
  }
}

// The same, in a room that can show no more than this many good minutes.
pub fn Tenancy.limited_to(self, minutes: Size) -> Tenancy {
  good_minutes = min(@good_minutes, minutes)
  if good_minutes < minutes_per_day {
    Tenancy { good_minutes }
  } else {
    Tenancy { ..self, good_minutes }
  }
}

// Whatever has happened in a room since it was carved, if it's occupied then its air was good in
// every minute of the last 24 hours, and its family was fed or came in one of them. The game
// doesn't call this, which is here for its claims.
pub fn replay(was_good: [Bool], was_fed: [Bool], newcomers: [Family?]) -> Tenancy {
  require was_fed.size == was_good.size, newcomers.size == was_good.size
  claim if result.family is not none {
    was_good.size >= 24 * 60
      and every minute in was_good.size - 24 * 60..was_good.size { was_good[minute] }
  }

  claim if result.family is not none {
    any minute in was_good.size - 24 * 60..was_good.size {
      was_fed[minute] or newcomers[minute] == result.family
    }
  }

  var tenancy = Tenancy()
  for now, is_good in was_good {
    invariant tenancy.good_minutes <= now
    invariant every minute in now - tenancy.good_minutes..now { was_good[minute] }
    invariant if tenancy.family is not none {
      last_meal = now - 1 - tenancy.hungry_minutes
      was_fed[last_meal] or newcomers[last_meal] == tenancy.family
    }

    tenancy.pass_minute(is_good, was_fed[now], newcomers[now])
  }

  tenancy
}

test "a family moves in after a day, and one bad minute costs a whole day more" {
  var tenancy = Tenancy()
  for family in [7, 8] {
    for _ in 0..1439 { tenancy.pass_minute(true, true, family) }
    expect tenancy.family is none
    tenancy.pass_minute(true, true, family)
    expect tenancy.family == family
    tenancy.pass_minute(false, true, family)
    expect tenancy.family is none
  }
}

test "a family leaves in its 1,440th hungry minute on end, and its home keeps its hours" {
  var tenancy = replay([true; 1440], [true; 1440], [some(3); 1440])
  for _ in 0..1439 { tenancy.pass_minute(true, false, none) }
  tenancy.pass_minute(true, true, none)
  for _ in 0..1439 { tenancy.pass_minute(true, false, none) }
  expect tenancy.family == 3
  tenancy.pass_minute(true, false, 4)
  expect tenancy == Tenancy { good_minutes: 3 * 1440 }
}

expect replay([true; 1440], [true; 1440], [some(3); 1440]).family == 3
