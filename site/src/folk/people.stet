// The people of each family, and their errands. They follow the city's tenancies, and nothing that
// they do changes the city. Their time is its minutes.
import random { Rng }
import shading { Vec2, vec2 }
import ../rules/chambers { Site }
import ../rules/city { City }
import ../rules/day
import ../rules/grid { Cell }
import ../rules/tenancy { Family }
import ../rules/terrain { surface }
import ../scene/places { center }
import ./ways { Ways, has_floor }

const cells_per_minute: F32 = 0.12

pub type Role = father | mother | child

// `feet` is on the way from `cell` to the next of the `route`, which is kept last step first.
// `rest` is the minutes until the next errand. `presence` fades in on arrival, and out on leaving.
pub data Person {
  family: Family,
  role: Role,
  cell: Cell,
  feet: Vec2,
  route: List<Cell> = [],
  rest: F32 = 0,
  facing: F32 = 1,
  presence: F32 = 0,
  is_leaving: Bool = false,
}

pub type People { pub readonly all: List<Person> = [], pub readonly ways: Ways, dice: Rng }

// The families that a city already has are at home, and have been up and down its ladders.
pub fn People.of(city: City) -> People {
  var people = People { ways: Ways(), dice: random.new(3) }
  for _ in 0..400 { people.live(city, 1) }
  people
}

pub fn People.live(edit self, city: City, minutes: F32) {
  homes = Map.of(city.chambers.filter_map(it => (try it.tenancy.family, it.site)), home => home)
  for family, site in homes {
    if @all.count(person => person.family == family) < Role.all.size {
      @welcome(city, family, site)
    }
  }

  for edit person in @all {
    if homes.get(person.family) is some(home) {
      if person.is_leaving { person.turn_back() }
      person.presence = min(person.presence + minutes * 0.1, 1)
      person.run_errands(city, home, @ways, edit @dice)
    } else {
      person.leave(city, @ways, minutes)
    }

    person.walk(city, edit @ways, minutes)
  }

  @all.retain(person => person.presence > 0 or not person.is_leaving)
}

// A family comes in by the easiest way from outdoors, one behind another. One that Undo has brought
// back may have some who hadn't gone yet.
fn People.welcome(edit self, city: City, family: Family, home: Site) {
  for k, role in Role.all {
    if @all.any(person => person.family == family and person.role == role) { continue }
    place = own_place(home, role)
    var route = way_out(city, @ways, place) else [place]
    cell = route.pop() else place
    @all.push(Person { family, role, cell, feet: footing(city, cell), route, rest: F32(k) * 12 })
  }
}

fn way_out(city: City, ways: Ways, from: Cell) -> List<Cell>? {
  ways.find(
    city.terrain,
    from,
    it => city.terrain.ground[it] == :sky and has_floor(city.terrain, it),
  )
}

fn own_place(home: Site, role: Role) -> Cell { home.cell([6, 2, 4][Int(role)]) }

pub fn is_bedtime(city: City) -> Bool { not (5.0 <= day.hour(city.minute) < 22.5) }

fn Person.run_errands(edit self, city: City, home: Site, ways: Ways, edit dice: Rng) {
  // Someone who has been walled up, or rolled over, turns up at home none the worse.
  if not city.terrain.is_open(@cell) {
    (@cell, @route, @presence) = (own_place(home, @role), [], 0)
    @feet = footing(city, @cell)
  }

  if @route.size > 0 or @rest > 0 { return }
  goal = @choose_goal(city, home, edit dice)
  @follow(ways.find(city.terrain, @cell, it => it == goal) else [])
  if @route.is_empty() { @rest = 30 }
}

// People mostly potter about at home. Now and then they call at another chamber, but not in a raid.
fn Person.choose_goal(self, city: City, home: Site, edit dice: Rng) -> Cell {
  stays_in = is_bedtime(city) or city.raids.are_here()
  if stays_in or not home.cells().has(@cell) { return own_place(home, @role) }

  host = city.chambers[dice.below(city.chambers.size)]
  is_near = (center(host.site.middle()) - @feet).length() < 30
  is_worth_it = host.site.kind != :home or host.is_occupied()
  is_early = day.hour(city.minute) < 18.0
  site = if is_near and is_worth_it and is_early and dice.float() < 0.4 { host.site } else { home }
  site.cell(1 + dice.below(site.kind.width - 2))
}

// Someone with no way out slips away unseen.
fn Person.leave(edit self, city: City, ways: Ways, minutes: F32) {
  if not @is_leaving {
    (@is_leaving, @rest) = (true, F32(Int(@role)) * 8)
    @follow(way_out(city, ways, @cell) else [])
  }

  if @route.is_empty() { @presence -= minutes * 0.05 }
}

fn Person.turn_back(edit self) { (@is_leaving, @route, @rest) = (false, [], 0) }

fn Person.follow(edit self, route: [Cell]) {
  @route = route.reversed()
  _ = @route.pop()
}

fn Person.walk(edit self, city: City, edit ways: Ways, minutes: F32) {
  @rest -= minutes
  next = @route.last() else return
  if @rest > 0 { return }
  if not city.terrain.is_open(next) { return @route.clear() }

  ways.equip(city.terrain, @cell, next)
  (ahead, step) = (footing(city, next) - @feet, cells_per_minute * minutes)
  if ahead.x.abs() > 0.05 { @facing = ahead.x / ahead.x.abs() }
  @feet += ahead.normalize_or_zero() * min(step, ahead.length())
  if ahead.length() > step { return }

  @cell = next
  _ = @route.pop()
  if @route.is_empty() { @rest = F32(30 + (next * 7 + Int(@role) * 31) % 70) }
}

// Where the feet go in a cell. Outdoors that's on the smooth ground that's drawn.
fn footing(city: City, cell: Cell) -> Vec2 {
  at = center(cell)
  if city.terrain.ground[cell] == :sky { vec2(at.x, surface(at.x)) } else { at + vec2(0, 0.5) }
}

pub fn Person.is_walking(self) -> Bool { @route.size > 0 and @rest <= 0 }
