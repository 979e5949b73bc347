// All that time has done to a city, as it's saved. A save that breaks a claim here, or one of Air's
// or Tenancy's, can't be read, and so counts as damaged.
import json { Json }
import ./atmosphere { Atmosphere }
import ./chambers { Site, is_good }
import ./city { City }
import ./raids { Raids }
import ./tenancy { Family, Tenancy }

pub data Stay { site: Site, tenancy: Tenancy }

pub type Life {
  pub readonly minute: Size,
  pub readonly next_family: Family,
  pub readonly atmosphere: Atmosphere,
  pub readonly stays: List<Stay>,
  pub readonly raids: Raids = Raids(),
}
  // A raid is at the stage that the clock says, and a room that it has reached has no good minutes.
  claim @raids.suit_clock(@minute)
  claim every stay in @stays {
    stay.tenancy.good_minutes == 0 or not @raids.reach(stay.site.cells())
  }
  // Its word is taken for a room's good minutes, unless the clock or the room's air denies them.
  claim every stay in @stays {
    stay.tenancy.good_minutes <= @minute
      and (stay.tenancy.good_minutes == 0 or is_good(@atmosphere.air, stay.site.cells()))
  }
  // Nobody lives in a kitchen or a stable, and no family has two homes or is still to come.
  // allow(slow-guard): a hill has room for under 60 chambers.
  claim every k, stay in @stays {
    if stay.tenancy.family is some(family) {
      stay.site.kind == :home
        and family < @next_family
        and every other in 0..k { @stays[other].tenancy.family != family }
    }
  }

pub Life is Json

pub fn Life.of(city: City) -> Life {
  claim result.is_of(city)

  Life {
    minute: city.minute,
    next_family: city.next_family,
    atmosphere: city.atmosphere,
    stays: city.chambers.map(it => Stay { site: it.site, tenancy: it.tenancy }),
    raids: city.raids,
  }
}

pub fn Life.tenancy_at(self, site: Site) -> Tenancy {
  @stays.first_where(stay => stay.site == site)?.tenancy else Tenancy()
}

// Whether there's room to go on counting. No play comes near these figures, but a save that's been
// changed by hand could, and then the next minute would overflow.
pub fn Life.is_countable(self) -> Bool {
  air = @atmosphere.air
  [@minute, @next_family, air.drawn_in].all(count => count < 1 << 55)
    and air.fresh.sum() + air.stale.sum() < 1 << 45
}

// Whether this has all of a city's life, and nothing else.
pub spec fn Life.is_of(self, city: City) -> Bool {
  @has_moment_of(city)
    and identical(@raids, city.raids)
    and @stays.size == city.chambers.size
    and every k, room in city.chambers {
      @stays[k].site == room.site and @stays[k].tenancy == room.tenancy
    }
}

// Whether a city has this life, in those of its rooms that it still has.
pub spec fn Life.goes_on_in(self, city: City) -> Bool {
  @has_moment_of(city)
    and (if @raids.fit(city.terrain) { identical(@raids, city.raids) })
    and every room in city.chambers { room.tenancy == @tenancy_at(room.site) }
}

spec fn Life.has_moment_of(self, city: City) -> Bool {
  @minute == city.minute
    and @next_family == city.next_family
    and identical(@atmosphere, city.atmosphere)
}

// A reload never makes or loses air or moves the clock. Each room has the family and the counts
// that it had, and one that wasn't there would have none. In the same rock, the raids are the same.
pub proof fn reloading_changes_nothing(before: City, saved: Life, after: City) {
  require saved.is_of(before), saved.goes_on_in(after)
  claim after.minute == before.minute and identical(after.atmosphere, before.atmosphere)
  claim if after.terrain == before.terrain { identical(after.raids, before.raids) }
  claim every room in after.chambers {
    every was in before.chambers {
      if was.site == room.site { room.tenancy == was.tenancy }
    }
  }

  claim every room in after.chambers {
    room.tenancy == Tenancy() or any was in before.chambers { was.site == room.site }
  }
}
