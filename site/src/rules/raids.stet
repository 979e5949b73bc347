// When raiders come and go, and how the city has fared against them.
import json { Json }
import ./day { minutes_per_day }
import ./grid { Cell }
import ./raiders { Raiders }
import ./sealed { is_gap }
import ./tenancy { Family }
import ./terrain { Terrain }

pub const families_worth_raiding = 6
pub const minutes_per_step = 5
pub const minutes_of_warning = 12 * 60

const warning_time = 6 * 60
const minutes_of_respite = 72 * 60

// How long a raid can be.
pub type Hours = Int where it is 6 | 12 | 24 | 36 | 48

// The longest raid withstood, and the most families brought through one of that length.
pub data Record is Json { hours: Hours, families: Size }

// How a raid ended. It was withstood if no families left.
pub data Outcome is Json { minute: Size, families_left: Size }

// A raid, from its warning until the raiders go. The `roll` has every family that has lived in the
// city in that time, so one that leaves for any reason at all is missed at the end.
pub data Raid is Json { warned_at: Size, roll: List<Family>, raiders: Raiders? = none }

pub fn Raid.arrives_at(self) -> Int { @warned_at + minutes_of_warning }

pub type Raids {
  pub readonly current: Raid? = none,
  pub readonly last: Outcome? = none,
  pub readonly record: Record? = none,
}

pub Raids is Json

pub fn Raids.new() -> Raids { Raids {} }

// How long the current raid is, or the next will be.
pub fn Raids.hours(self) -> Hours {
  match @record?.hours {
    none => 6
    some(6) => 12
    some(12) => 24
    some(24) => 36
    else => 48
  }
}

pub fn Raids.goes_at(self, raid: Raid) -> Int { raid.arrives_at() + @hours() * 60 }

pub fn Raids.are_here(self) -> Bool { @current is some(raid) and raid.raiders is not none }

// Whether raiders are here for any part of the minute that ends at `now`.
pub fn Raids.are_here_by(self, now: Int) -> Bool {
  @current is some(raid) and now >= raid.arrives_at()
}

pub fn Raids.hold(self, cell: Cell) -> Bool {
  @current is some(raid) and raid.raiders is some(raiders) and raiders.held[cell]
}

pub fn Raids.reach(self, cells: [Cell]) -> Bool { @are_here() and cells.any(cell => @hold(cell)) }

pub spec fn Raids.fit(self, terrain: Terrain) -> Bool {
  if @current is some(raid) and raid.raiders is some(raiders) { raiders.fit(terrain) } else { true }
}

// The same, but with nobody on the roll.
pub spec fn Raids.without_roll(self) -> Raids {
  raid = @current else return self
  Raids { ..self, current: Raid { ..raid, roll: [] } }
}

pub fn Raids.kept_to(self, terrain: Terrain) -> Raids {
  var kept = copy self
  if edit kept.current is some(raid) and edit raid.raiders is some(raiders) {
    raiders.keep_to(terrain)
  }

  kept
}

// Whether the raids can stand like this when the clock says `now`.
pub fn Raids.suit_clock(self, now: Int) -> Bool {
  if @last is some(outcome) and outcome.minute > now { return false }
  raid = @current else return true
  raid.warned_at % minutes_per_day == warning_time
    and raid.warned_at <= now < @goes_at(raid)
    and @are_here() == @are_here_by(now)
}

// Raiders arrive or take a step, if it's time. That comes first in the minute that ends at `now`.
pub fn Raids.advance(edit self, now: Size, terrain: Terrain) {
  length = @hours() * 60
  if edit @current is some(raid) {
    elapsed = now - raid.arrives_at()
    if edit raid.raiders is some(raiders) {
      if elapsed % minutes_per_step == 0 and elapsed < length { raiders.step(terrain) }
    } else if elapsed == 0 {
      raid.raiders = Raiders.arriving(terrain)
    }
  }
}

// The lookout warns or the raiders go, if it's time. That comes last in the minute, and goes by the
// `families` that are there at the end of it.
pub fn Raids.reckon(edit self, now: Size, families: [Family]) {
  raid = @current else {
    if @is_warning_due(now, families.size) { @current = Raid { warned_at: now, roll: families } }
    return
  }

  if now < @goes_at(raid) {
    @call_roll(families)
    return
  }

  families_left = raid.roll.count(family => not families.has(family))
  if families_left == 0 { @record = @record_with(families.size) }
  @last = Outcome { minute: now, families_left }
  @current = none
}

fn Raids.is_warning_due(self, now: Size, families: Int) -> Bool {
  is_too_soon = @last is some(outcome) and now - outcome.minute < minutes_of_respite
  now % minutes_per_day == warning_time and families >= families_worth_raiding and not is_too_soon
}

pub fn Raids.call_roll(edit self, families: [Family]) {
  if edit @current is some(raid) {
    raid.roll += families.filter(family => not raid.roll.has(family))
  }
}

// No raid is shorter than the record's.
fn Raids.record_with(self, families: Size) -> Record {
  if @record is some(best) and best.hours == @hours() and best.families > families { return best }
  Record { hours: @hours(), families }
}

// ## The same rules again for the claims, in README.md's numbers

// Whether raiders hold a cell a minute from these raids, when the clock says `now`.
pub spec fn Raids.will_hold(self, cell: Cell, now: Int, terrain: Terrain) -> Bool {
  raid = @current else return false
  since_dusk = now - (raid.warned_at + 12 * 60)
  if since_dusk < 0 or since_dusk >= 60 * @length() { return false }
  if since_dusk == 0 { return terrain.ground[cell] == :sky }
  @hold(cell) or (now % 5 == 0 and any from: Cell { @hold(from) and is_gap(terrain, from, cell) })
}

spec fn Raids.length(self) -> Int {
  best = @record else return 6
  if best.hours == 6 { 12 } else { min(best.hours + 12, 48) }
}

// Whether these are the raids a minute on from `before`, with these families in the city by then.
pub spec fn Raids.follow_from(self, before: Raids, now: Int, families: [Family]) -> Bool {
  is_history_kept = @last == before.last and @record == before.record
  raid = before.current else {
    is_rested = if before.last is some(outcome) { now >= outcome.minute + 72 * 60 } else { true }
    is_due = now % 1440 == 6 * 60 and families.size >= 6 and is_rested
    return is_history_kept
      and if is_due { @is_under_way(now, [], families) } else { @current is none }
  }

  if now < raid.warned_at + 12 * 60 + 60 * before.length() {
    return is_history_kept and @is_under_way(raid.warned_at, raid.roll, families)
  }

  is_withstood = every family in raid.roll { families.has(family) }
  @current is none
    and @last is some(ending)
    and ending.minute == now
    and (ending.families_left == 0) == is_withstood
    and if is_withstood {
      @has_record_after(before, families.size)
    } else {
      @record == before.record
    }
}

// Whether there's a raid, whose roll has just those that were on it and those who are here now.
spec fn Raids.is_under_way(self, warned_at: Int, roll: [Family], families: [Family]) -> Bool {
  @current is some(raid) and raid.warned_at == warned_at and every family: Family {
    raid.roll.has(family) == (roll.has(family) or families.has(family))
  }
}

spec fn Raids.has_record_after(self, before: Raids, families: Int) -> Bool {
  to_beat = if before.record is some(best) and best.hours == before.length() {
    best.families
  } else {
    0
  }

  @record is some(record)
    and record.hours == before.length()
    and record.families == max(to_beat, families)
}
