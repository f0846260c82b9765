// Reads a household file, which has one fact about the family on each line.
import unicode
import ./family { BadName, Family, longest_name, tidy }
import ./rug { Player }

const longest_deed = 80
const most_things = 8

pub type Species = cat | dog | rabbit

pub data Pet { who: Player, kind: Species, name: Text }

pub fn Pet.territory(self) -> Text { "Sovereign Territory of {@name}" }

pub fn Pet.mountain(self) -> Text { "Mount {@name}" }

pub type Picture = slipper | dumplings | wool | glasses | book | phone | teddy | parcel

pub data Thing { who: Player, picture: Picture, name: Text, deed: Text }

// `name` is the name of the range that `deed` raised.
pub data OwnHabit { name: Text, deed: Text }

// The first town in the gazetteer that `who` founded is called `name`. The line's number is kept,
// since only the game can tell whether there's such a town.
pub data OwnTown { who: Player, name: Text, line: Int }

pub data Household {
  pet: Pet? = none,
  things: List<Thing> = [],
  habits: Map<Player, OwnHabit> = Map(),
  tea: Player? = none,  // This player makes the wild flick.
  town: OwnTown? = none,
}

// Every fact names one of these players.
pub spec fn Household.is_about(self, family: [Text]) -> Bool {
  (if @pet is some(pet) { 0 <= pet.who < family.size })
    and (every thing in @things { 0 <= thing.who < family.size })
    and (every who, _ in @habits { 0 <= who < family.size })
    and (if @tea is some(who) { 0 <= who < family.size })
    and if @town is some(town) { 0 <= town.who < family.size }
}

fn Household.has_landmark(self, name: Str) -> Bool {
  (@pet is some(pet) and (pet.territory() == name or pet.mountain() == name))
    or @things.any(thing => thing.name == name)
    or @habits.any((_, habit) => habit.name == name)
    or @town?.name == name
}

// The word that a line opens with.
table Word | form: Literal                         | limit: LogLine {
  pet      | "pet | WHO | KIND | NAME"             | "there can only be one pet"
  thing    | "thing | WHO | PICTURE | NAME | DEED" | "there can't be more than {most_things} things"
  habit    | "habit | WHO | NAME | DEED"           | "a player can only have one habit"
  tea      | "tea | WHO"                           | "only one player can upset the tea"
  town     | "town | WHO | NAME"                   | "only one town can be named"
}

table Field | label: LogLine   | longest: Int {
  word      | "the first word" | longest_name
  who       | "WHO"            | longest_name
  kind      | "KIND"           | longest_name
  picture   | "PICTURE"        | longest_name
  name      | "NAME"           | longest_name
  deed      | "DEED"           | longest_deed
}

// Why the player that a `town` line names founds no town.
pub type NoTown = too_few_flicks | not_with_seed(Int) | not_in_games(Int)

type Problem =
  | not_utf8
  | bad_field(Field, BadName)
  | unknown_word(Text)
  | unknown_kind(Text)
  | unknown_picture(Text)
  | wrong_fields(Word)
  | no_such_player(Text)
  | two_players(Text)
  | one_too_many(Word)
  | name_taken(Text)
  | no_town(founder: Text, why: NoTown)

fn Problem.message(self) -> LogLine {
  match self {
    :not_utf8 => "it isn't UTF-8"
    :bad_field(field, :too_long) => "{field.label} can't have more than {field.longest} characters"
    :bad_field(field, :unprintable) => "{field.label} can't have control characters"
    :bad_field(field, _) => "{field.label} can't be blank"
    :unknown_word(word) => "the first word has to be pet, thing, habit, tea or town, and not {word}"
    :unknown_kind(word) => "KIND has to be cat, dog or rabbit, and not {word}"
    :unknown_picture(word) => {
      "PICTURE has to be slipper, dumplings, wool, glasses, book, phone, teddy or parcel, and not {word}"
    }
    :wrong_fields(word) => "it has the wrong number of fields for {word.form}"
    :no_such_player(name) => "no player is called {name}"
    :two_players(name) => "more than one player is called {name}"
    :one_too_many(word) => word.limit
    :name_taken(name) => "another landmark is already called {name}"
    :no_town(founder, :too_few_flicks) =>
      "there are too few flicks for {founder} to found a town, so try more bones"
    :no_town(founder, :not_with_seed(seed)) => {
      "no town is founded by {founder} with seed {seed}, so try another seed or more bones"
    }
    :no_town(founder, :not_in_games(games)) => {
      "no town is founded by {founder} in any of {games} games, so try more bones"
    }
  }
}

// Lines are numbered from 1, counting the ones that are skipped.
pub data BadLine { number: Int, problem: Problem }

pub BadLine is Shown {
  fn text(self) -> LogLine { "line {@number}: {@problem.message()}" }
}

pub fn OwnTown.refusal(self, family: Family, why: NoTown) -> BadLine {
  BadLine { number: @line, problem: :no_town(family[@who], why) }
}

fn Field.read(self, given: Str) -> Text {
  tidy(given, @longest) catch e { fail Problem.bad_field(self, e) }
}

fn find_player(family: Family, given: Str) -> Player {
  claim if succeeds {
    any Field.read(_, _) returned name {
      0 <= result < family.size
        and every player in 0..family.size { (family[player] == name) == (player == result) }
    }
  }

  name = Field.who.read(given)
  player = family.find(name) else fail Problem.no_such_player(name)
  if family[player + 1..].has(name) { fail Problem.two_players(name) }
  player
}

fn find_species(given: Str) -> Species {
  word = Field.kind.read(given)
  Species.from_name(word) else fail Problem.unknown_kind(word)
}

fn find_picture(given: Str) -> Picture {
  word = Field.picture.read(given)
  Picture.from_name(word) else fail Problem.unknown_picture(word)
}

fn Household.check_free(self, name: Str) {
  if @has_landmark(name) { fail Problem.name_taken(name) }
}

fn Household.add_pet(edit self, take pet: Pet) {
  if @pet is not none { fail Problem.one_too_many(:pet) }
  @check_free(pet.territory())
  @check_free(pet.mountain())
  @pet = pet
}

fn Household.add_thing(edit self, take thing: Thing) {
  if @things.size >= most_things { fail Problem.one_too_many(:thing) }
  @check_free(thing.name)
  @things.push(thing)
}

fn Household.add_habit(edit self, who: Player, take habit: OwnHabit) {
  if @habits.has(who) { fail Problem.one_too_many(:habit) }
  @check_free(habit.name)
  @habits[who] = habit
}

fn Household.add_town(edit self, take town: OwnTown) {
  if @town is not none { fail Problem.one_too_many(:town) }
  @check_free(town.name)
  @town = town
}

fn Household.add_line(edit self, family: Family, number: Int, bytes: [u8]) {
  claim if (old self).is_about(family) { @is_about(family) }

  line = unicode.trim(bytes.utf8() else fail Problem.not_utf8)
  if line.is_empty() or line.starts_with("#") { return }

  fields = line.split('|').list()
  opening = Field.word.read(fields[0])
  word = Word.from_name(opening) else fail Problem.unknown_word(opening)
  match (word, fields[1..]) {
    (:pet, [who, kind, name]) => @add_pet(Pet {
      who: find_player(family, who),
      kind: find_species(kind),
      name: Field.name.read(name),
    })
    (:thing, [who, picture, name, deed]) => @add_thing(Thing {
      who: find_player(family, who),
      picture: find_picture(picture),
      name: Field.name.read(name),
      deed: Field.deed.read(deed),
    })
    (:habit, [who, name, deed]) => @add_habit(find_player(family, who), OwnHabit {
      name: Field.name.read(name),
      deed: Field.deed.read(deed),
    })
    (:tea, [who]) => {
      if @tea is not none { fail Problem.one_too_many(:tea) }
      @tea = find_player(family, who)
    }
    (:town, [who, name]) => @add_town(OwnTown {
      who: find_player(family, who),
      name: Field.name.read(name),
      line: number,
    })
    else => fail Problem.wrong_fields(word)
  }
}

// Each line is decoded by itself, so that the first bad one is reported whatever is wrong with it.
pub fn parse(file: [u8], family: Family) -> Household uses nothing {
  claim if succeeds { result.is_about(family) }

  var home = Household {}
  for i, line in (file.strip_prefix("\u{feff}") else file).split('\n').list() {
    number = i + 1
    home.add_line(family, number, line) catch problem { fail BadLine { number, problem } }
  }

  home
}
