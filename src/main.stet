// A run from start to finish, and its exit code. No other module reads or writes a file.
import cli
import io
import ./chart
import ./facts { tells_of }
import ./family { Family }
import ./game
import ./gazetteer { is_fit_to_print }
import ./household { Household }
import ./options { Job, Options, read_job }
import ./printout { Warning, warns_of_names, warns_of_tangles }
import ./seeds { choose_game }

// A run only writes to a file that it has found not to be the household's, under any name.
claim never uses files except [files.read, io.save_or_print]

claim before io.save_or_print(out, _) {
  if out is some(written) {
    every io.read(kept, _) returned _ { io.is_same_file(kept, written) returned false }
  }
}

// No game starts that's over the limits.
claim before game.play(_, players, bones, _) { players <= 100 and bones <= 300 }

// At most 20 games are played, and only with the seed that's given, if there is one.
claim before game.play(seed, _, _, _) {
  game.play.calls.size < 20 and any cli.read<Options>(_, _, _, _, _) returned options {
    options.seed is none or options.seed == seed
  }
}

// The story and the map are each given a full and true account, which blames the whole family.
claim before gazetteer.as_text(_, entries) {
  any family.gather(_) returned players {
    any game.play(_, _, _, _) returned played { is_fit_to_print(entries, played, players) }
  }
}

claim before chart.draw(played, _, entries) {
  any family.gather(_) returned players { is_fit_to_print(entries, played, players) }
}

// They're each told every fact in the household file too.
claim before gazetteer.as_text(_, entries) {
  any read_household(_, players) returned home { tells_of(entries, home, players) }
}

claim before chart.draw(_, _, entries) {
  any read_household(_, players) returned home { tells_of(entries, home, players) }
}

type UnreadHousehold { reason: io.Error }

fn read_household(file: Path?, players: Family) -> Household {
  given = file else return Household {}
  contents = io.read(given) catch reason { fail UnreadHousehold { reason } }
  household.parse(contents, players)
}

fn keep_household(job: Job) {
  if job.household is some(kept) and job.out is some(written) and io.is_same_file(kept, written) {
    fail cli.invalid("rug", "--out: that would replace the household file")
  }
}

fn warn(warnings: [Warning]) {
  claim io.print_error.calls.size == warnings.size

  for warning in warnings { io.print_error("rug: {warning.message()}") }
}

fn run(job: Job) {
  home = read_household(job.household, job.players)
  keep_household(job)

  played = choose_game(job.seed, job.players, job.bones, home)
  entries = gazetteer.compile(played, job.players, home.town)
  proof gazetteer.played_game_is_fit_to_print(entries, played, job.players)
  proof facts.household_is_told_of(entries, played, job.players, home)

  output = if job.is_story {
    printout.of_story(played, entries)
  } else {
    printout.of_map(played, job.players, entries)
  }

  io.save_or_print(job.out, add => add(output.text))
  warn(output.warnings)
}

fn main() -> u8 {
  // A run that succeeds has told of every tangled turn in the game that it prints, and of every
  // name that its map leaves off or whose tail it hides.
  claim after gazetteer.compile(played, _, _) returned _ {
    result != 0 or any warn(told) returned _ { warns_of_tangles(told, played) }
  }

  claim after chart.draw(_, _, _) returned drawn {
    result != 0 or any warn(told) returned _ { warns_of_names(told, drawn) }
  }

  run(read_job()) catch e {
    return match e {
      cli.Error(mistake) => cli.report(mistake)
      UnreadHousehold(unread) => io.report(2, "rug: --household: {unread.reason}")
      household.BadLine(line) => io.report(2, "rug: --household: {line}")
      io.Error(reason) => io.report(1, "rug: {reason}")
    }
  }

  0
}
