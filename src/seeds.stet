// Chooses which game to play.
import ./country { founds_town }
import ./family { Family }
import ./game { Game }
import ./household { Household, NoTown }
import ./rug { Count }

const most_seeds = 20

fn seeds_to_try(given: Int?) -> List<Int> {
  if given is some(seed) {
    [seed]
  } else {
    List.filled_by(most_seeds, _ => Random.below(1_000_000))
  }
}

// Returns the game of the first seed that gives the household its town, if it names one.
pub fn choose_game(given_seed: Int?, players: Family, bones: Count, home: Household) -> Game {
  seeds = seeds_to_try(given_seed)
  town = home.town else return game.play(seeds[0], players.size, bones, home)
  if not game.could_found_town(town.who, players.size, bones, home) {
    fail town.refusal(players, :too_few_flicks)
  }

  for seed in seeds {
    played = game.play(seed, players.size, bones, home)
    if founds_town(played, town.who) { return played }
  }

  why: NoTown = if given_seed is some(seed) {
    :not_with_seed(seed)
  } else {
    :not_in_games(seeds.size)
  }

  fail town.refusal(players, why)
}
