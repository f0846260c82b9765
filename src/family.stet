// The players' names.
import unicode

pub type Family = List<Text> where it.size >= 1

pub table BadName | message: LogLine {
  blank           | "a name can't be blank"
  unprintable     | "a name can't have control characters"
}

// Tidies the spaces in a name, since it has to sit in a line of print.
fn tidy(given: Str) -> Text {
  name = unicode.nfc(unicode.words(given).join(" "))
  if name.char_list().any(c => c.is_unsafe_to_print()) { fail BadName.unprintable }
  if name.char_list().all(c => c == ' ' or unicode.is_default_ignorable(c)) { fail BadName.blank }
  name
}

// If no names are given, a stock family plays.
pub fn gather(given: [Text]) -> Family {
  if given.is_empty() { return ["Grandmother", "Uncle", "Saraa", "Little Bat"] }
  given.map(name => tidy(name))
}

expect gather([]).has("Uncle")
expect gather([" Aunt\t Bea\n", "Өвөө"]) == ["Aunt Bea", "Өвөө"]
expect gather(["Ann", " "]) fails :blank
expect gather(["\u{200b}"]) fails :blank
expect gather(["A\u{1b}[2J"]) fails :unprintable
