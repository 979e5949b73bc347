// The city put into words, for the page to show.
import ./names { name }
import ./rules/advice { Advice, Growth }
import ./rules/air { Blend, stale_percent }
import ./rules/chambers { Chamber }
import ./rules/city { City, Hunger, families_per_kitchen, families_per_stable }
import ./rules/day
import ./rules/grid { Cell }
import ./rules/news { Cause, Event }

// `aimed_at` describes what's under the pointer.
pub data Report {
  time: Text,
  standing: Text,
  raid: List<Text>,
  record: Text?,
  advice: Text,
  aimed_at: Text?,
  books: List<Entry>,
}

// A line of the air's accounts.
pub data Entry { key label: Text, units: Int }

pub fn Report.of(city: City, aim: Cell?) -> Report {
  families = city.family_count()
  outdoors = degrees(day.outdoor_warmth(city.minute))
  Report {
    time: "Day {day.number(city.minute)}, {day.clock(city.minute)} · {outdoors} outside",
    standing: if families == 0 {
      "An empty hill"
    } else {
      "{rank(families)} of {family_count(families)}"
    },
    raid: raid_lines(city),
    record: city.raids.record.map(
      it => "Record: {it.hours} hours with {family_count(it.families)}"
    ),
    advice: advise(Advice.of(city)),
    aimed_at: if aim is some(cell) { describe(city, cell) } else { none },
    books: books(city),
  }
}

// ## The heading

// A toast soon goes, so this also says how a raid ended for as long as the clock is stopped there.
fn raid_lines(city: City) -> List<Text> {
  raids = city.raids
  if news.alarm(city) is some(:gone(left)) {
    if left > 0 { return ["The raid was lost", "{family_count(left)} gone"] }
    return ["The raiders have gone", "The raid was withstood"]
  }

  raid = raids.current else return []
  (verb, due) = if raids.are_here() {
    ("go", raids.goes_at(raid))
  } else {
    ("come", raid.arrives_at())
  }

  wait = due - city.minute
  [
    "Raiders {verb} in {wait / 60} h {(wait % 60).zero_pad(2)} min",
    "A raid of {raids.hours()} hours",
  ]
}

table rank(families: Int) -> Str {
  0..=5   => "A hamlet"
  6..=10  => "A village"
  11..=17 => "A town"
  else    => "A city"
}

fn family_count(count: Int) -> Text { count.with_noun("family", "families") }

fn degrees(warmth: F64) -> Text { "{warmth.round().to_int_clamped()}°C" }

// ## The readings

fn books(city: City) -> List<Entry> {
  air = city.atmosphere.air
  [
    Entry { label: "Drawn in from the sky", units: air.drawn_in },
    Entry { label: "Below, and fresh", units: air.fresh.sum() },
    Entry { label: "Below, and stale", units: air.stale.sum() },
    Entry { label: "Let out fresh", units: air.fresh_let_out },
    Entry { label: "Let out stale", units: air.stale_let_out },
  ]
}

fn describe(city: City, cell: Cell) -> Text? {
  if city.terrain.ground[cell] != :hollow { return none }

  chamber = city.chamber_at(cell)
  cells = if chamber is some(it) { it.cells } else { [cell] }
  blend = city.atmosphere.air.within(cells)
  warmth = cells.sum(it => city.atmosphere.warmth[it]) / F64(cells.size)
  figures = "{stale_percent(blend)}% stale, {degrees(warmth)}"
  reading = if blend == Blend {} {
    "no air"
  } else if chamber is some(it) and not it.has_enough(blend) {
    "too little air, {figures}"
  } else {
    figures
  }

  "{if chamber is some(it) { title(city, it) } else { "A passage" }} · {reading}"
}

fn title(city: City, chamber: Chamber) -> Text {
  if city.raids.reach(chamber.cells) {
    loss = if chamber.site.kind == :home { "earns no hours" } else { "feeds nobody" }
    return "Raiders have reached this {chamber.site.kind.name}, which {loss} until they go"
  }

  if chamber.site.kind == :kitchen {
    return "A kitchen, with bread for {families_per_kitchen} families"
  }

  if chamber.site.kind == :stable {
    return "A stable, with milk for {families_per_stable} families"
  }

  if city.hunger_in(chamber) is some(hunger) { return describe_hunger(hunger) }
  if chamber.tenancy.family is some(family) { return name(family) }

  hours = min(chamber.tenancy.good_minutes / 60, 24)
  match city.lack(chamber) {
    some(:way_in) => "A home with no way in"
    _ if hours == 24 and city.raids.are_here() => "A home that waits for the raiders to go"
    some(lack) if hours == 24 => "A home that waits for {lack.name}"
    else => "An empty home, fresh for {hours} of 24 hours"
  }
}

fn describe_hunger(hunger: Hunger) -> Text {
  missing = hunger.missing.map(food => food.name).join(" or ")
  "{name(hunger.family)} has no {missing}, and will wait {more_hours(hunger.minutes_left())}"
}

// It's rounded up, and is never less than one.
fn more_hours(minutes: Int) -> Text {
  max(minutes, 1).ceil_div(60).with_noun("more hour", "more hours")
}

// ## The advice

fn advise(advice: Advice) -> Text {
  match advice {
    :ready_doors(exposed) => "Raiders have an open way to {family_count(exposed)}. Have doors ready, and shut them at 18:00."
    :shut_doors(exposed) =>
      "Raiders have an open way to {family_count(exposed)}. Roll doors shut to keep them out."
    :feed(hunger, are_raiders_here) => advise_on_food(hunger, are_raiders_here)
    :let_out(shut_in) => "{are_shut_in(shut_in)} Roll doors open, or dig a way out."
    :keep_doors_open(shut_in) => "{are_shut_in(shut_in)} Keep doors open until 18:00."
    :save_air(family) => "{name(family)} is running out of fresh air. Lamps use it up too."
    :try_doors_then_lamp(family) => "{name(family)} needs more of a draft. Try opening doors first, and then a lamp in the shaft that its air leaves by."
    :light_lamp(family) =>
      "{name(family)} needs more of a draft. Try a lamp in the shaft that its air leaves by."
    :sit_tight => "Raiders have no open way to any family."
    :grow(growth) => advise_on_growth(growth)
  }
}

fn are_shut_in(count: Int) -> Text { "{count.with_noun("family is", "families are")} shut in." }

fn advise_on_food(hunger: Hunger, are_raiders_here: Bool) -> Text {
  needed = hunger.missing.map(food => if food == :bread { "a kitchen" } else { "a stable" })
  proviso = if are_raiders_here { ", and no raiders inside" } else { "" }
  cure = "It needs an open way to {needed.join(" and ")} with enough to spare{proviso}."
  "{describe_hunger(hunger)}. {cure}"
}

fn advise_on_growth(growth: Growth) -> Text {
  match growth {
    :no_shaft => "Drag down from the surface to dig a shaft."
    :no_home => "Choose Home, and carve one on a passage."
    :no_empty_home => "Every home is taken. Carve more, and go deeper."
    :cut_off => "A home is cut off. Dig a passage to it, or roll a door open."
    :thin_air => "A home has too little air to live in. Give it time to flow in."
    :stale_air => "A home is too stale to live in. Dig on from it, so that air has a way in and another way out."
    :no_bread => "No more families will come without bread. Carve a kitchen, and give it a flue."
    :no_milk => "No more families will come without milk. Carve a stable."
    :only_time(good_minutes) => "A family will come if the air stays good for {more_hours(day.minutes_per_day - good_minutes)}."
  }
}

// ## The news

pub fn headline(event: Event) -> Text {
  match event {
    :arrival(family) => "{name(family)} is moving in."
    :departure(family, cause) => "{name(family)} has left {because(cause)}."
    :back(family) => "{name(family)} is back."
    :kept_away(family) => "{name(family)} can't come back, since its home has had bad air or raiders in the last 24 hours."
    :alarm(:warned(hours)) =>
      "The lookout has seen raiders. They come at 18:00, for a raid of {hours} hours."
    :alarm(:arrived(hours)) => "The raiders are here, and will stay for {hours} hours."
    :alarm(:gone(0)) => "The raiders have gone, and the raid was withstood."
    :alarm(:gone(left)) =>
      "The raiders have gone. The raid was lost, since {family_count(left)} left."
  }
}

table because(cause: Cause) -> Str {
  :raiders     => "because of raiders"
  :thin_air    => "because of thin air"
  :stale_air   => "because of stale air"
  :hunger      => "because of hunger"
  :filled_home => "because its home was filled in"
  :undone_home => "because its home was undone"
}
