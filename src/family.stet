// The players' names.
import unicode

const most_players = 100
pub const longest_name = 40  // This counts code points, once the name is tidied.

pub type Family = List<Text> where it.size >= 1

pub table BadName | message: LogLine {
  blank           | "a name can't be blank"
  unprintable     | "a name can't have control characters"
  too_long        | "a name can't have more than {longest_name} characters"
  too_many        | "there can't be more than {most_players} players"
}

// Tidies the spaces in a name, since it has to sit in a line of print.
pub fn tidy(given: Str, longest: Int) -> Text {
  claim if succeeds { result.char_count() <= longest }

  name = unicode.nfc(unicode.words(given).join(" "))
  if name.char_list().any(c => c.is_unsafe_to_print()) { fail BadName.unprintable }
  if name.char_list().all(c => c == ' ' or unicode.is_default_ignorable(c)) { fail BadName.blank }
  if name.char_count() > longest { fail BadName.too_long }
  name
}

// If no names are given, a stock family plays.
pub fn gather(given: [Text]) -> Family {
  claim if succeeds {
    result.size <= 100 and every name in result { name.char_count() <= 40 }
  }

  if given.size > most_players { fail BadName.too_many }
  if given.is_empty() { return ["Grandmother", "Uncle", "Saraa", "Little Bat"] }
  given.map(name => tidy(name, longest_name))
}

expect gather([]).has("Uncle")
expect gather([" Aunt\t Bea\n", "Өвөө"]) == ["Aunt Bea", "Өвөө"]
expect gather(["Ann", " "]) fails :blank
expect gather(["\u{200b}"]) fails :blank
expect gather(["A\u{1b}[2J"]) fails :unprintable

test "a name may have 40 code points once it's tidied, however many bytes it came in" {
  (given, tidied) = each(("W", "W"), ("太", "太"), ("🐪", "🐪"), ("e\u{301}", "é"))
  expect gather([" {given.repeat(38)} \t {given} "]) == ["{tidied.repeat(38)} {tidied}"]
  expect gather(["Jo", given.repeat(41)]) fails :too_long
}

// No one character stands for this pair, so it counts as two.
expect gather(["q\u{301}".repeat(21)]) fails :too_long

expect gather(List.filled(100, "Jo")).size == 100
expect gather(List.filled(101, "Jo")) fails :too_many
