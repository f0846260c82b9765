// The rug before the first flick: its rucks, what was left lying on it, and the tea.
import random { Rng }
import ./geometry { Point, direction, distance, distance_to, point }
import ./household { Household, OwnHabit, Pet, Thing }
import ./luck

pub type Count = Int where it >= 1, "has to be at least 1"

// A player's position in the family, which is also the order of play.
pub type Player = Int

// The width is fixed, like a bolt of cloth's, and a larger game unrolls more length.
pub const width = 1800.0
const shortest_length = 1440.0
const length_per_bone = 160.0
const length_per_ruck = 360.0

pub const hem = 46.0  // A bone turns back this far from the edge.
pub const ruck_radius = 40.0
pub const hazard_radius = 78.0
const spine_step = 48.0
const lowland_radius = 310.0

// A further thing needs this much room around its middle, for roads to pass and for its name.
const thing_room = 200.0
const growth_step = 180.0

// The hazards open with the tea and the pet, and the rucks with the pet's. If the household has no
// pet, the stock cat has its places.
const tea_hazard = 0
pub const pet_hazard = 1
pub const pet_ruck = 0
const first_thing = 2

// The household's things follow the pet, in order, and so does each player's first ruck.
pub spec fn thing_hazard(thing: Int) -> Int { pet_hazard + 1 + thing }

pub spec fn first_ruck_of(player: Player) -> Int { pet_ruck + 1 + player }

pub type Habit = knee | elbow | sitting | tugging | sweeping | dancing | cat

// What raised a ruck.
pub type Origin = stock(Habit) | pet(Pet) | habit(OwnHabit, instead_of: Habit)

// Returns the stock habit that stands in for this when names are drawn by lot.
pub fn Origin.stand_in(self) -> Habit {
  match self {
    :stock(habit) | :habit(_, habit) => habit
    :pet(_) => :cat
  }
}

// `culprit` made the ruck, or let in the animal that did.
pub data Ruck { spine: List<Point>, origin: Origin, culprit: Player }

pub fn Ruck.middle(self) -> Point { @spine[@spine.size / 2] }

// A quick test that's only false if the spine is more than `radius` from the point.
pub fn Ruck.may_reach(self, at: Point, radius: F64) -> Bool {
  (at - @spine[0]).max_abs_component() <= F64(@spine.size) * spine_step + radius
}

// A bone keeps the fraction `spring` of its reach, and leaves up to `scatter` radians off true.
pub table Clutter | spring: F64 | scatter: F64 {
  tea             | 0.8         | 0.0
  cat             | 1.0         | 0.7
  slipper         | 0.7         | 0.1
  dumplings       | 0.75        | 0.2
  wool            | 0.9         | 0.5
}

// What lies at a hazard. A further thing has no `instead_of`, since it replaces no stock hazard.
pub type Occupant = stock(Clutter) | pet(Pet) | thing(Thing, instead_of: Clutter?)

// Returns the stock clutter that stands in for this when a bone bounces or names are drawn by lot.
pub fn Occupant.stand_in(self) -> Clutter {
  match self {
    :stock(clutter) => clutter
    :pet(_) => :cat
    :thing(_, replaced) => replaced else :slipper
  }
}

pub data Hazard { occupant: Occupant, at: Point, culprit: Player }

pub data Rug {
  length: F64,
  lowland: Point,  // This is the middle of the flat felt where the tea will run.
  hazards: List<Hazard>,
  rucks: List<Ruck>,
}

// Returns the rug with a stand-in for all that's the household's.
pub fn Rug.as_stock(self) -> Rug {
  Rug {
    ..self,
    hazards: @hazards.map(hazard => Hazard {
      ..hazard,
      occupant: :stock(hazard.occupant.stand_in()),
    }),
    rucks: @rucks.map(ruck => Ruck { ..ruck, origin: :stock(ruck.origin.stand_in()) }),
  }
}

pub fn Rug.tea(self) -> Point { @hazards[tea_hazard].at }

// This is negative for a point that's off the rug.
pub fn Rug.distance_to_edge(self, at: Point) -> F64 {
  min(min(at.x, width - at.x), min(at.y, @length - at.y))
}

// Returns the direction that leads away from the nearest edge.
pub fn Rug.inward_from(self, at: Point) -> Point {
  if min(at.x, width - at.x) < min(at.y, @length - at.y) {
    point(if at.x < width / 2.0 { 1.0 } else { -1.0 }, 0.0)
  } else {
    point(0.0, if at.y < @length / 2.0 { 1.0 } else { -1.0 })
  }
}

// Returns the distance to the foot of the nearest ruck or hazard, which is negative inside one.
pub fn Rug.distance_to_obstacle(self, at: Point) -> F64 {
  var least = F64.infinity()
  for hazard in @hazards { least = min(least, distance(hazard.at, at) - hazard_radius) }
  for ruck in @rucks {
    least = min(least, distance_to(ruck.spine, at) - ruck_radius)
  }

  least
}

pub fn Rug.anywhere(self, edit rng: Rng, margin: F64) -> Point {
  x = luck.between(edit rng, margin, width - margin)
  point(x, luck.between(edit rng, margin, @length - margin))
}

// Returns a place to flick from.
pub fn Rug.anywhere_on_hem(self, edit rng: Rng) -> Point {
  inner = @anywhere(edit rng, 150.0)
  is_near_side = rng.chance(0.5)
  if rng.chance(width / (width + @length)) {
    point(inner.x, if is_near_side { hem } else { @length - hem })
  } else {
    point(if is_near_side { hem } else { width - hem }, inner.y)
  }
}

// Says how much space something new would have at this point.
fn Rug.room_at(self, at: Point) -> F64 {
  open = min(@distance_to_obstacle(at), distance(at, @lowland) - lowland_radius)
  min(open, @distance_to_edge(at) - 70.0)
}

fn Rug.room_along(self, spine: [Point]) -> F64 {
  spine.map(at => @room_at(at)).min() else panic("a spine has points")
}

fn wrinkle(edit rng: Rng, start: Point) -> List<Point> {
  var spine: List<Point> = [start], heading = luck.angle(edit rng)
  curl = luck.between(edit rng, -0.2, 0.2)
  for _ in 0..rng.between(5, 8) {
    heading += curl + luck.between(edit rng, -0.15, 0.15)
    spine.push(spine[spine.size - 1] + direction(heading) * spine_step)
  }

  spine
}

fn Rug.roomiest_spot(self, edit rng: Rng, tries: Int) -> Point {
  luck.best_of(edit rng, tries, (edit dice) => @anywhere(edit dice, 190.0), at => @room_at(at))
}

fn Rug.drop(edit self, edit rng: Rng, occupant: Occupant, culprit: Player) -> Point {
  claim identical(@hazards, old @hazards + [Hazard { occupant, at: result, culprit }])

  at = @roomiest_spot(edit rng, 60)
  @hazards.push(Hazard { occupant, at, culprit })
  at
}

// The pet, or else the stock cat, lies at the end of the ruck that it raised.
fn Rug.let_animal_in(edit self, edit rng: Rng, pet: Pet?, cat_owner: Player) {
  (occupant, origin, culprit): (Occupant, Origin, Player) = match pet {
    some(own) => (:pet(own), :pet(own), own.who)
    none => (:stock(:cat), :stock(:cat), cat_owner)
  }

  bed = @drop(edit rng, occupant, culprit)
  spine = luck.best_of(
    edit rng,
    300,
    (edit dice) => {
      paws = bed + direction(luck.angle(edit dice)) * 145.0
      wrinkle(edit dice, paws)
    },
    spine => min(@room_along(spine), @room_along(spine[2..]) - 50.0),
  )
  @rucks.push(Ruck { spine, origin, culprit })
}

fn Rug.roomiest_wrinkle(self, edit rng: Rng) -> List<Point> {
  luck.best_of(
    edit rng,
    400,
    (edit dice) => {
      start = @anywhere(edit dice, 120.0)
      wrinkle(edit dice, start)
    },
    spine => @room_along(spine),
  )
}

spec fn is_first_ruck(ruck: Ruck, player: Player, home: Household) -> Bool {
  ruck.culprit == player and match ruck.origin {
    :habit(own, _) => home.habits.get(player) == own
    :stock(_) => not home.habits.has(player)
    :pet(_) => false
  }
}

// Everyone rucks the felt in turn, so even someone who never gets a flick is to blame.
fn Rug.rumple(edit self, edit rng: Rng, players: Count, count: Int, home: Household) {
  require count >= players
  claim every player in 0..players { @rucks.any(ruck => ruck.culprit == player) }
  claim @rucks.size == old @rucks.size + count
  claim every i in 0..old @rucks.size { identical(@rucks[i], (old @rucks)[i]) }
  claim every player in 0..players {
    is_first_ruck(@rucks[old @rucks.size + player], player, home)
  }

  var habits = Habit.all.filter(habit => habit != :cat)
  rng.shuffle(edit habits)
  spec earlier = @rucks.size
  for turn in 0..count {
    invariant @rucks.size == earlier + turn
    invariant every player in 0..min(turn, players) {
      is_first_ruck(@rucks[earlier + player], player, home)
    }

    spine = @roomiest_wrinkle(edit rng)
    stock = habits[turn % habits.size]
    origin: Origin = if turn < players and home.habits.get(turn) is some(own) {
      :habit(own, stock)
    } else {
      :stock(stock)
    }

    @rucks.push(Ruck { spine, origin, culprit: turn % players })
  }
}

// Unrolls more of the rug until there's room. It grows at the south end, so nothing on it moves.
fn Rug.make_room(edit self, edit rng: Rng) -> Point {
  loop {
    at = @roomiest_spot(edit rng, 60 + (@length / 4.0).to_int_clamped())
    if @room_at(at) >= thing_room { return at }
    @length += growth_step
  }
}

spec fn has_things(hazards: [Hazard], things: [Thing]) -> Bool {
  hazards.size >= thing_hazard(things.size) and every i in 0..things.size {
    hazard = hazards[thing_hazard(i)]
    hazard.occupant is :thing(thing, _) and thing == things[i] and hazard.culprit == things[i].who
  }
}

// The things replace the stock hazards that follow the animal, and any further ones are added.
fn Rug.leave_things(edit self, edit rng: Rng, things: [Thing]) {
  require @hazards.size >= first_thing
  claim identical(@hazards[pet_hazard], (old @hazards)[pet_hazard])
  claim has_things(@hazards, things)

  for i, thing in things {
    slot = first_thing + i
    if slot < @hazards.size {
      Hazard { occupant, at, .. } = @hazards[slot]
      @hazards[slot] = Hazard {
        occupant: :thing(thing, occupant.stand_in()),
        at,
        culprit: thing.who,
      }
    } else {
      at = @make_room(edit rng)
      @hazards.push(Hazard { occupant: :thing(thing, none), at, culprit: thing.who })
    }
  }
}

spec fn has_animal(hazard: Hazard, ruck: Ruck, pet: Pet?) -> Bool {
  match pet {
    some(own) => hazard.occupant == :pet(own)
      and ruck.origin == :pet(own)
      and hazard.culprit == own.who
      and ruck.culprit == own.who
    none => hazard.occupant == :stock(:cat) and ruck.origin == :stock(:cat)
  }
}

// The pet, the things and the players' habits are each in their place on the rug.
pub spec fn is_lived_in(rug: Rug, players: Count, home: Household) -> Bool {
  rug.rucks.size > players
    and has_things(rug.hazards, home.things)
    and has_animal(rug.hazards[pet_hazard], rug.rucks[pet_ruck], home.pet)
    and every player in 0..players {
      is_first_ruck(rug.rucks[first_ruck_of(player)], player, home)
    }
}

pub fn lay_out(seed: Int, players: Count, bones: Count, home: Household = Household {}) -> Rug {
  claim every player in 0..players { result.rucks.any(ruck => ruck.culprit == player) }
  claim is_lived_in(result, players, home)

  var rng = luck.stream(seed, :rug)
  ruck_count = max(players, max(3, bones / 3))
  length =
    max(shortest_length, max(F64(bones) * length_per_bone, F64(ruck_count) * length_per_ruck))
  lowland = point(
    width / 2.0 + luck.between(edit rng, -280.0, 280.0),
    length / 2.0 + luck.between(edit rng, -90.0, 90.0),
  )
  bowl = lowland + direction(luck.angle(edit rng)) * 270.0
  tea = Hazard { occupant: :stock(:tea), at: bowl, culprit: rng.below(players) }
  var rug = Rug { length, lowland, hazards: [tea], rucks: [] }

  cat_owner = rng.below(players)
  rug.let_animal_in(edit rng, home.pet, cat_owner)
  for clutter in rng.sample([Clutter.slipper, :dumplings, :wool], if bones > 12 { 3 } else { 2 }) {
    culprit = rng.below(players)
    _ = rug.drop(edit rng, :stock(clutter), culprit)
  }

  rug.rumple(edit rng, players, ruck_count, home)
  rug.leave_things(edit rng, home.things)
  rug
}
