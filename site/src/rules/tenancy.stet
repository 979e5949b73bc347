// Who lives in a room. No other module can write a Tenancy's fields, so nobody can be moved in
// around the rule.
import ./day { minutes_per_day }

// Families are numbered in the order that they arrive.
pub type Family = Size

// `good_minutes` is how long the air has been good without a break.
pub type Tenancy { pub readonly good_minutes: Size = 0, pub readonly family: Family? = none }
  claim @family is none or @good_minutes >= minutes_per_day

pub fn Tenancy.new() -> Tenancy { Tenancy {} }

// A `newcomer` moves in if the room is free and has earned it. One bad minute sends a family away,
// and starts the count again.
pub fn Tenancy.pass_minute(edit self, is_air_good: Bool, newcomer: Family?) {
  claim @good_minutes == if is_air_good { old @good_minutes + 1 } else { 0 }
  claim if @good_minutes >= minutes_per_day and old @family is none { @family == newcomer }
  claim if is_air_good and old @family is not none { @family == old @family }

  if not is_air_good {
    self = Tenancy()
    return
  }

  @good_minutes += 1
  if @family is none and @good_minutes >= minutes_per_day { @family = newcomer }
}

// Whatever has happened in a room since it was carved, if it's occupied then its air was good in
// every minute of the last 24 hours. The game doesn't call this, which is here for its claim.
pub fn replay(was_good: [Bool], newcomers: [Family?]) -> Tenancy {
  require newcomers.size == was_good.size
  claim if result.family is not none {
    was_good.size >= 24 * 60
      and every minute in was_good.size - 24 * 60..was_good.size { was_good[minute] }
  }

  var tenancy = Tenancy()
  for now, is_good in was_good {
    invariant tenancy.good_minutes <= now
    invariant every minute in now - tenancy.good_minutes..now { was_good[minute] }

    tenancy.pass_minute(is_good, newcomers[now])
  }

  tenancy
}

test "a family moves in after a day, and one bad minute costs a whole day more" {
  var tenancy = Tenancy()
  for family in [7, 8] {
    for _ in 0..1439 { tenancy.pass_minute(true, family) }
    expect tenancy.family is none
    tenancy.pass_minute(true, family)
    expect tenancy.family == family
    tenancy.pass_minute(false, family)
    expect tenancy.family is none
  }
}

expect replay([true; 1440], [some(3); 1440]).family == 3
