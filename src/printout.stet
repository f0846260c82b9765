// What a run has to say: the story or the map, and the warnings that go with it.
import ./chart { Chart }
import ./family { Family }
import ./game { Game }
import ./gazetteer { Entry }

// A name is given by its entry's citation.
pub type Warning = tangled(turn: Int) | left_off(name: Text) | hidden_tail(name: Text)

pub fn Warning.message(self) -> Text {
  match self {
    :tangled(turn) => "settled for a tangled flick, which may be hard to follow: bone {turn + 1}"
    :left_off(name) => "no room on the map for this name: {name}"
    :hidden_tail(name) => "this name's tail is partly hidden: {name}"
  }
}

// There's one warning for each tangled turn, and none for any other.
pub spec fn warns_of_tangles(warnings: [Warning], game: Game) -> Bool {
  warnings.filter(it => it is :tangled(_)) == game.tangled_turns.map(turn => Warning.tangled(turn))
}

// The same goes for each name that's left off the map, and each whose tail is hidden.
pub spec fn warns_of_names(warnings: [Warning], drawn: Chart) -> Bool {
  warnings.filter(it => it is :left_off(_))
      == drawn.left_off.map(entry => Warning.left_off(entry.citation()))
    and warnings.filter(it => it is :hidden_tail(_))
      == drawn.hidden_tails.map(entry => Warning.hidden_tail(entry.citation()))
}

pub data Printout { text: Text, warnings: List<Warning> }

fn tangles_in(game: Game) -> List<Warning> { game.tangled_turns.map(turn => Warning.tangled(turn)) }

pub fn of_story(game: Game, entries: [Entry]) -> Printout {
  claim warns_of_tangles(result.warnings, game)

  Printout { text: gazetteer.as_text(game.seed, entries), warnings: tangles_in(game) }
}

pub fn of_map(game: Game, family: Family, entries: [Entry]) -> Printout {
  claim warns_of_tangles(result.warnings, game)
  claim any chart.draw(_, _, _) returned drawn { warns_of_names(result.warnings, drawn) }

  drawn = chart.draw(game, family, entries)
  warnings = tangles_in(game)
    + drawn.left_off.map(entry => Warning.left_off(entry.citation()))
    + drawn.hidden_tails.map(entry => Warning.hidden_tail(entry.citation()))
  Printout { text: drawn.svg, warnings }
}
