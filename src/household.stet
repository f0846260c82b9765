// Reads a household file, which has one fact about the family on each line.
import unicode
import ./family { BadName, Family, longest_name, tidy }
import ./rug { Player }

// `tea` makes the wild flick.
pub data Household { tea: Player? = none }

// The word that a line opens with.
table Word | form: Literal | limit: LogLine {
  tea      | "tea | WHO"   | "only one player can upset the tea"
}

table Field | label: LogLine   | longest: Int {
  word      | "the first word" | longest_name
  who       | "WHO"            | longest_name
}

type Problem =
  | not_utf8
  | bad_field(Field, BadName)
  | unknown_word(Field, Text)
  | wrong_fields(Word)
  | no_such_player(Text)
  | two_players(Text)
  | one_too_many(Word)

fn Problem.message(self) -> LogLine {
  match self {
    :not_utf8 => "it isn't UTF-8"
    :bad_field(field, :too_long) => "{field.label} can't have more than {field.longest} characters"
    :bad_field(field, :unprintable) => "{field.label} can't have control characters"
    :bad_field(field, _) => "{field.label} can't be blank"
    :unknown_word(field, word) => "{field.label} has to be tea, and not {word}"
    :wrong_fields(word) => "it has the wrong number of fields for {word.form}"
    :no_such_player(name) => "no player is called {name}"
    :two_players(name) => "more than one player is called {name}"
    :one_too_many(word) => word.limit
  }
}

// Lines are numbered from 1, counting the ones that are skipped.
pub data BadLine { number: Int, problem: Problem }

pub BadLine is Shown {
  fn text(self) -> LogLine { "line {@number}: {@problem.message()}" }
}

fn Field.read(self, given: Str) -> Text {
  tidy(given, @longest) catch e { fail Problem.bad_field(self, e) }
}

fn find_player(family: Family, given: Str) -> Player {
  name = Field.who.read(given)
  player = family.find(name) else fail Problem.no_such_player(name)
  if family[player + 1..].has(name) { fail Problem.two_players(name) }
  player
}

fn Household.add_line(edit self, family: Family, bytes: [u8]) {
  line = unicode.trim(bytes.utf8() else fail Problem.not_utf8)
  if line.is_empty() or line.starts_with("#") { return }

  fields = line.split('|').list()
  opening = Field.word.read(fields[0])
  word = Word.from_name(opening) else fail Problem.unknown_word(:word, opening)
  match (word, fields[1..]) {
    (:tea, [who]) => {
      if @tea is not none { fail Problem.one_too_many(:tea) }
      @tea = find_player(family, who)
    }
    else => fail Problem.wrong_fields(word)
  }
}

// Each line is decoded by itself, so that the first bad one is reported whatever is wrong with it.
pub fn parse(file: [u8], family: Family) -> Household uses nothing {
  var home = Household {}
  for i, line in (file.strip_prefix("\u{feff}") else file).split('\n').list() {
    home.add_line(family, line) catch problem { fail BadLine { number: i + 1, problem } }
  }

  home
}
