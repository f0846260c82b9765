const players: Family = ["Mum", "Jo", "Aunt Zoé", "Jo"]

fn read(file: [u8]) -> Household { parse(file, players) }

fn refusal(file: [u8]) -> Text {
  _ = read(file) catch e { return "{e}" }
  "accepted"
}

test "blank lines and comments aren't facts" {
  expect read(each("", "\n\r\n", " \t\u{a0}\n", "# tea | Mum", "\u{feff}\u{3000} #\u{1b}|"))
    == Household {}
}

test "fields are tidied as players' names are" {
  expect read(each("tea|Aunt Zoé", "\u{feff} tea\t|  Aunt\u{a0} Zoe\u{301} \r\n")).tea == 2
}

test "a bad line is told by its number and what's wrong with it" {
  (line, message) = each(
    ("Tea | Mum", "the first word has to be pet, thing, habit, tea or town, and not Tea"),
    ("| Mum", "the first word can't be blank"),
    ("tea", "it has the wrong number of fields for tea | WHO"),
    ("tea | Mum |", "it has the wrong number of fields for tea | WHO"),
    ("tea | \u{200b}", "WHO can't be blank"),
    ("tea | Mum\u{202e}", "WHO can't have control characters"),
    ("tea | mum", "no player is called mum"),
    ("tea | Aunt", "no player is called Aunt"),
    ("habit | Mum | Alps", "it has the wrong number of fields for habit | WHO | NAME | DEED"),
    ("habit | Mum | | slipped", "NAME can't be blank"),
    ("habit | Mum | Alps | \u{7}", "DEED can't have control characters"),
    ("pet | Mum | dog", "it has the wrong number of fields for pet | WHO | KIND | NAME"),
    ("pet | Mum | goat | Al", "KIND has to be cat, dog or rabbit, and not goat"),
    ("pet | Mum | dog | {"W".repeat(41)}", "NAME can't have more than 40 characters"),
    (
      "thing | Mum | book | A | this | that",
      "it has the wrong number of fields for thing | WHO | PICTURE | NAME | DEED",
    ),
    (
      "thing | Mum | cat | A | a",
      "PICTURE has to be slipper, dumplings, wool, glasses, book, phone, teddy or parcel, and not cat",
    ),
    ("thing | Mum | book | {"W".repeat(41)} | a", "NAME can't have more than 40 characters"),
    ("thing | Mum | book | A | {"W".repeat(81)}", "DEED can't have more than 80 characters"),
    ("tea | Jo", "more than one player is called Jo"),
    ("town | Mum", "it has the wrong number of fields for town | WHO | NAME"),
    ("town | Mum | Ely | moved in", "it has the wrong number of fields for town | WHO | NAME"),
    ("town | Dad | Ely", "no player is called Dad"),
    ("town | Jo | Ely", "more than one player is called Jo"),
    ("town | Mum | ", "NAME can't be blank"),
    ("town | Mum | Ely\u{202e}", "NAME can't have control characters"),
    ("town | Mum | {"W".repeat(41)}", "NAME can't have more than 40 characters"),
  )
  expect refusal("# Our house\r\n\n{line}\nnonsense") == "line 3: {message}"
}

test "a fact too many is refused, even if it says the same" {
  expect refusal("tea | Mum\ntea | Mum") == "line 2: only one player can upset the tea"
  expect refusal("habit | Mum | A | a\nhabit | Aunt Zoé | B | b\nhabit | Mum | C | c")
    == "line 3: a player can only have one habit"
  expect refusal("pet | Mum | dog | A\npet | Aunt Zoé | cat | B")
    == "line 2: there can only be one pet"
  expect refusal("town | Mum | Ely\ntown | {each("Mum | Ely", "Aunt Zoé | Ludlow")}")
    == "line 2: only one town can be named"
}

test "there may be eight things, which keep their order" {
  names = List.filled_by(9, i => "No. #{9 - i}")
  lines = names.map(name => "thing | Mum | parcel | {name} | ordered it")
  expect read(lines[..8].join("\n")).things.map(thing => copy thing.name) == names[..8]
  expect refusal(lines.join("\n")) == "line 9: there can't be more than 8 things"
}

test "a NAME may have 40 code points once it's tidied, and a DEED 80" {
  (given, tidied) = each(("W", "W"), ("🐪", "🐪"), ("e\u{301}", "é"))
  expect read("habit | Mum |  {given.repeat(40)}  |  {given.repeat(80)} ").habits[0]
    == OwnHabit { name: tidied.repeat(40), deed: tidied.repeat(80) }
  expect read("\ntown|Aunt  Zoé|  {given.repeat(40)} ").town
    == OwnTown { who: 2, name: tidied.repeat(40), line: 2 }
  expect refusal("habit | Mum | {given.repeat(41)} | a")
    == "line 1: NAME can't have more than 40 characters"
  expect refusal("habit | Mum | A | {given.repeat(81)}")
    == "line 1: DEED can't have more than 80 characters"
}

test "a landmark's name can only be given once" {
  first = each("habit | Mum", "thing | Mum | book")
  second = each("habit | Aunt Zoé", "thing | Aunt Zoé | wool")
  expect refusal("{first} | Café | a\n{second} | Cafe\u{301} | b")
    .starts_with("line 2: another landmark is already called ")
}

test "the pet's two landmarks' names are taken, whichever line comes first" {
  pet = "pet | Mum | dog | Rex"
  opening = each("habit | Mum", "thing | Mum | book")
  other = "{opening} | {each("Mount Rex", "Sovereign Territory of Rex")} | a"
  expect refusal(each("{pet}\n{other}", "{other}\n{pet}"))
    .starts_with("line 2: another landmark is already called ")
  expect refusal("{pet}\nhabit | Mum | Rex | a") == "accepted"
}

test "the town's name can't be given twice, whichever line comes first" {
  (other, name) = each(
    ("pet | Mum | dog | Rex", "Mount Rex"),
    ("pet | Mum | dog | Rex", "Sovereign Territory of Rex"),
    ("habit | Mum | Café | a", "Cafe\u{301}"),
    ("thing | Mum | book | Much Wenlock | a", "Much  Wenlock"),
  )
  town = "town | Aunt Zoé | {name}"
  expect refusal(each("{town}\n{other}", "{other}\n{town}"))
    .starts_with("line 2: another landmark is already called ")
}

test "names that differ only in capitals are different names" {
  expect refusal("town | Mum | Alps\nhabit | Mum | ALPS | a\nthing | Mum | book | alps | a")
    == "accepted"
}

test "a line that isn't UTF-8 is bad, but doesn't hide an earlier one" {
  latin: [u8] = [0xe9]
  expect refusal(concat(["tea | Mum\n# Zo", latin])) == "line 2: it isn't UTF-8"
  expect refusal(concat(["tea | Dad\n# Zo", latin])) == "line 1: no player is called Dad"
}

test "any file is read, or refused at one of its lines" (file: List<u8>) {
  _ = read(file) catch e {
    expect 1 <= e.number <= file.count(byte => byte == '\n') + 1
    return
  }
}
