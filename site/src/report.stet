// The city put into words, for the page to show.
import ./names { name }
import ./rules/advice { Advice }
import ./rules/air { Blend, stale_percent }
import ./rules/chambers { Chamber }
import ./rules/city { City, families_per_kitchen, families_per_stable }
import ./rules/day
import ./rules/grid { Cell }
import ./rules/news { Cause, Event }

// `aimed_at` describes what's under the pointer.
pub data Report {
  time: Text,
  standing: Text,
  raid: List<Text>,
  record: Text?,
  advice: Text,
  aimed_at: Text?,
  books: List<Entry>,
}

// A line of the air's accounts.
pub data Entry { key label: Text, units: Int }

pub fn Report.of(city: City, aim: Cell?) -> Report {
  families = city.family_count()
  outdoors = degrees(day.outdoor_warmth(city.minute))
  Report {
    time: "Day {day.number(city.minute)}, {day.clock(city.minute)} · {outdoors} outside",
    standing: if families == 0 {
      "An empty hill"
    } else {
      "{rank(families)} of {family_count(families)}"
    },
    raid: raid_lines(city),
    record: city.raids.record.map(
      it => "Record: {it.hours} hours with {family_count(it.families)}"
    ),
    advice: advise(city),
    aimed_at: if aim is some(cell) { describe(city, cell) } else { none },
    books: books(city),
  }
}

// A toast soon goes, so this also says how a raid ended for as long as the clock is stopped there.
fn raid_lines(city: City) -> List<Text> {
  raids = city.raids
  if news.alarm(city) is some(:gone(left)) {
    if left > 0 { return ["The raid was lost", "{family_count(left)} gone"] }
    return ["The raiders have gone", "The raid was withstood"]
  }

  raid = raids.current else return []
  (verb, due) = if raids.are_here() {
    ("go", raids.goes_at(raid))
  } else {
    ("come", raid.arrives_at())
  }

  wait = due - city.minute
  [
    "Raiders {verb} in {wait / 60} h {(wait % 60).zero_pad(2)} min",
    "A raid of {raids.hours()} hours",
  ]
}

table rank(families: Int) -> Str {
  0..=5   => "A hamlet"
  6..=10  => "A village"
  11..=17 => "A town"
  else    => "A city"
}

fn family_count(count: Int) -> Text { count.with_noun("family", "families") }

fn degrees(warmth: F64) -> Text { "{warmth.round().to_int_clamped()}°C" }

fn books(city: City) -> List<Entry> {
  air = city.atmosphere.air
  [
    Entry { label: "Drawn in from the sky", units: air.drawn_in },
    Entry { label: "Below, and fresh", units: air.fresh.sum() },
    Entry { label: "Below, and stale", units: air.stale.sum() },
    Entry { label: "Let out fresh", units: air.fresh_let_out },
    Entry { label: "Let out stale", units: air.stale_let_out },
  ]
}

fn describe(city: City, cell: Cell) -> Text? {
  if city.terrain.ground[cell] != :hollow { return none }

  chamber = city.chamber_at(cell)
  cells = if chamber is some(it) { it.cells } else { [cell] }
  blend = city.atmosphere.air.within(cells)
  warmth = cells.sum(it => city.atmosphere.warmth[it]) / F64(cells.size)
  figures = "{stale_percent(blend)}% stale, {degrees(warmth)}"
  reading = if blend == Blend {} {
    "no air"
  } else if chamber is some(it) and not it.has_enough(blend) {
    "too little air, {figures}"
  } else {
    figures
  }

  "{if chamber is some(it) { title(city, it) } else { "A passage" }} · {reading}"
}

fn title(city: City, chamber: Chamber) -> Text {
  if city.raids.reach(chamber.cells) {
    loss = if chamber.site.kind == :home { "earns no hours" } else { "feeds nobody" }
    return "Raiders have reached this {chamber.site.kind.name}, which {loss} until they go"
  }

  if chamber.site.kind == :kitchen {
    return "A kitchen, with bread for {families_per_kitchen} families"
  }

  if chamber.site.kind == :stable {
    return "A stable, with milk for {families_per_stable} families"
  }

  if chamber.tenancy.family is some(family) { return hunger(city, chamber) else name(family) }

  hours = min(chamber.tenancy.good_minutes / 60, 24)
  match city.lack(chamber) {
    some(:way_in) => "A home with no way in"
    _ if hours == 24 and city.raids.are_here() => "A home that waits for the raiders to go"
    some(lack) if hours == 24 => "A home that waits for {lack.name}"
    else => "An empty home, fresh for {hours} of 24 hours"
  }
}

// What the family in a chamber lacks and how long it will wait, if it's hungry.
fn hunger(city: City, home: Chamber) -> Text? {
  missing = city.missing_food(home).map(food => food.name)
  if missing.is_empty() { return none }

  patience = hours_left(home.tenancy.hungry_minutes)
  "{name(try home.tenancy.family)} has no {missing.join(" or ")}, and will wait {patience}"
}

// The most pressing thing to do next.
fn advise(city: City) -> Text {
  match Advice.of(city) {
    :ready_doors(exposed) => "Raiders have an open way to {family_count(exposed)}. Have doors ready, and shut them at 18:00."
    :shut_doors(exposed) =>
      "Raiders have an open way to {family_count(exposed)}. Roll doors shut to keep them out."
    :feed(home) => advise_on_food(city, home)
    :let_out(shut_in) => "{are_shut_in(shut_in)} Roll doors open, or dig a way out."
    :keep_doors_open(shut_in) => "{are_shut_in(shut_in)} Keep doors open until 18:00."
    :save_air(family) => "{name(family)} is running out of fresh air. Lamps use it up too."
    :try_doors_then_lamp(family) => "{name(family)} needs more of a draft. Try opening doors first, and then a lamp in the shaft that its air leaves by."
    :light_lamp(family) =>
      "{name(family)} needs more of a draft. Try a lamp in the shaft that its air leaves by."
    :sit_tight => "Raiders have no open way to any family."
    :grow => advise_on_growth(city)
  }
}

fn are_shut_in(count: Int) -> Text { "{count.with_noun("family is", "families are")} shut in." }

fn advise_on_food(city: City, home: Chamber) -> Text {
  trouble = hunger(city, home) else panic("that family isn't hungry")
  needed =
    city.missing_food(home).map(food => if food == :bread { "a kitchen" } else { "a stable" })
  proviso = if city.raids.are_here() { ", and no raiders inside" } else { "" }
  "{trouble}. It needs an open way to {needed.join(" and ")} with enough to spare{proviso}."
}

fn advise_on_growth(city: City) -> Text {
  air = city.atmosphere.air
  homes = city.chambers.filter(it => it.site.kind == :home)
  if not has_shaft(city) { return "Drag down from the surface to dig a shaft." }
  if homes.is_empty() { return "Choose Home, and carve one on a passage." }

  empty = homes.filter(it => not it.is_occupied())
  likeliest = empty.max_by(it => it.tenancy.good_minutes)
    else return "Every home is taken. Carve more, and go deeper."
  match city.lack(likeliest) {
    some(:way_in) => "A home is cut off. Dig a passage to it, or roll a door open."
    _ if not likeliest.has_enough(air.within(likeliest.cells)) =>
      "A home has too little air to live in. Give it time to flow in."
    _ if not likeliest.has_good_air(air) => "A home is too stale to live in. Dig on from it, so that air has a way in and another way out."
    some(:bread) => "No more families will come without bread. Carve a kitchen, and give it a flue."
    some(:milk) => "No more families will come without milk. Carve a stable."
    none =>
      "A family will come if the air stays good for {hours_left(likeliest.tenancy.good_minutes)}."
  }
}

// Whether anything has been dug through to the sky, even if a door has shut it since.
fn has_shaft(city: City) -> Bool {
  by_doors = city.doors.flat_map(door => door.cells.flat_map(grid.neighbors))
  city.survey.mouths.size > 0 or by_doors.any(cell => city.terrain.ground[cell] == :sky)
}

// What's left of a day and a night.
fn hours_left(minutes_gone: Size) -> Text {
  max(day.minutes_per_day - minutes_gone, 1).ceil_div(60).with_noun("more hour", "more hours")
}

pub fn headline(event: Event) -> Text {
  match event {
    :arrival(family) => "{name(family)} is moving in."
    :departure(family, cause) => "{name(family)} has left {because(cause)}."
    :back(family) => "{name(family)} is back."
    :kept_away(family) => "{name(family)} can't come back, since its home has had bad air or raiders in the last 24 hours."
    :alarm(:warned(hours)) =>
      "The lookout has seen raiders. They come at 18:00, for a raid of {hours} hours."
    :alarm(:arrived(hours)) => "The raiders are here, and will stay for {hours} hours."
    :alarm(:gone(0)) => "The raiders have gone, and the raid was withstood."
    :alarm(:gone(left)) =>
      "The raiders have gone. The raid was lost, since {family_count(left)} left."
  }
}

table because(cause: Cause) -> Str {
  :raiders     => "because of raiders"
  :thin_air    => "because of thin air"
  :stale_air   => "because of stale air"
  :hunger      => "because of hunger"
  :filled_home => "because its home was filled in"
  :undone_home => "because its home was undone"
}
