// What's remembered of a chamber that's been filled in, so that Undo can bring it back.
import ./air { Air }
import ./chambers { Chamber }

// `was` is the chamber when it was filled in. Its cells go on being judged, and `good_minutes` is
// how long they've been good without a break, counting on from the chamber's own.
pub data Ruin { was: Chamber, good_minutes: Size }

pub fn Ruin.of(room: Chamber) -> Ruin {
  Ruin { was: room, good_minutes: room.tenancy.good_minutes }
}

pub fn Ruin.pass_minute(edit self, air: Air, is_safe: Bool) {
  @good_minutes = if is_safe and @was.has_good_air(air) { @good_minutes + 1 } else { 0 }
}

// The chamber as it was, as far as the minutes since then allow.
pub fn Ruin.restored(self) -> Chamber {
  claim result.site == @was.site
  claim result.tenancy.good_minutes == min(@was.tenancy.good_minutes, @good_minutes)
  claim result.tenancy.family == if @good_minutes >= 24 * 60 { @was.tenancy.family } else { none }
  claim result.tenancy.hungry_minutes
    == if result.is_occupied() { @was.tenancy.hungry_minutes } else { 0 }

  Chamber(@was.site, tenancy: @was.tenancy.limited_to(@good_minutes))
}
