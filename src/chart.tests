import ./game { Animal, play }
import ./gazetteer { compile }
import ./household
import ./samples { Few }

test "the printed map has a flick, a road and a herd of the right animal for each bone" (
  seed: Int,
  bones: Few,
) {
  set_time_limit(120s)
  game = play(seed, 2, bones)
  svg = draw(game, ["Ann", "Bo"], compile(game, ["Ann", "Bo"])).svg
  expect svg.count("class='flick'") == bones and svg.count("class='road'") == bones
  printed = svg.split_text("<g class='herd'>").list()[1..].map(rest => rest.cut('\n').0)
  expect printed.size == bones
  for number, bone in game.bones {
    for animal in Animal.all {
      expect printed[number].contains("href='#{animal}'") == (animal == bone.face)
    }
  }

  endings = game.bones.flat_map(bone => bone.legs.map(leg => leg.ending))
  expect svg.count("class='town'") == endings.count(ending => ending is :into_bone(_))
  expect svg.count("class='signpost'") == 2 * svg.count("class='town'")
}

test "the sheet gives the seed, and an entry for every landmark" {
  game = play(12, 2, 4)
  entries = compile(game, ["Ann", "Bo"])
  svg = draw(game, ["Ann", "Bo"], entries).svg
  expect svg.contains("SEED 12 • 4 BONES") and svg.contains("the accidents of Ann and Bo")
  expect svg.count("class='entry'") == entries.size and svg.count("class='name'") == entries.size
}

test "a name can't add markup" {
  game = play(1, 1, 1)
  svg = draw(game, ["<b>&"], compile(game, ["<b>&"])).svg
  expect svg.contains("&lt;b&gt;&amp;") and not svg.lower_ascii().contains("<b>")
}

fn draw_at_home(facts: Str) -> Text {
  game = play(1, 1, 1, household.parse(facts, ["Al"]))
  draw(game, ["Al"], compile(game, ["Al"])).svg
}

test "each kind of pet has its own picture" {
  kind = each("cat", "dog", "rabbit")
  svg = draw_at_home("pet | Al | {kind} | Rex")
  expect svg.count("id=\"{kind}\"") == 1
  for other in ["cat", "dog", "rabbit"] {
    expect svg.contains("href='#{other}'") == (other == kind)
  }
}

test "a map with the stock hazards doesn't carry the household's pictures" {
  expect not draw_at_home("").contains("id=\"dog\"")
}

test "a thing is printed with its own picture" {
  picture = each(household.Picture.all).name
  svg = draw_at_home("thing | Al | {picture} | A | a\nthing | Al | {picture} | B | b")
  expect svg.count("id=\"{picture}\"") == 1 and svg.count("href='#{picture}'") == 2
}

test "the household's words can't add markup" {
  svg = draw_at_home("pet | Al | dog | <b>\nthing | Al | book | <b>& | <b>\nhabit | Al | <b> | <b>")
  expect svg.contains("&lt;b&gt;&amp;") and not svg.lower_ascii().contains("<b>")
}
