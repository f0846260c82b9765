// The command line. Nothing outside this module uses a port.
import cli
import io
import ./chart
import ./facts { tells_of }
import ./family { Family }
import ./game
import ./gazetteer { is_fit_to_print }
import ./household { Household }
import ./printout { Warning, warns_of_names, warns_of_tangles }
import ./rug { Count }
import ./seeds { choose_game }

const usual_bones = 9
const most_bones = 300

type Bones = Count where it <= most_bones

// Plays a family game of anklebones on a rumpled rug, and maps the country that it leaves.
data Options {
  // who plays, in turn (default: Grandmother, Uncle, Saraa and Little Bat)
  // (at most 100 names, of at most 40 characters each)
  names: List<Text>,
  seed: Int?,     // which game to play (default: a new one)
  bones: Bones?,  // how many bones to flick (default: 9, or one each in a larger family)
  // a file of facts about your own household, one a line:
  // pet | WHO | KIND | NAME
  // thing | WHO | PICTURE | NAME | DEED
  // habit | WHO | NAME | DEED
  // tea | WHO
  // town | WHO | NAME
  household: cli.File?,
  story: Bool,     // write the gazetteer as text, instead of the map as SVG
  out: cli.File?,  // save to this file instead of printing
}

Options is cli.Cli {
  names as "NAME", seed as "-s --seed", bones as "-b --bones", out as "-o --out"
}

// A run only writes to a file that it has found not to be the household's, under any name.
claim never uses files except [files.read, io.save_or_print]

claim before io.save_or_print(out, _) {
  if out is some(written) {
    every io.read(kept, _) returned _ { io.is_same_file(kept, written) returned false }
  }
}

// No game starts that's over the limits.
claim before game.play(_, players, bones, _) { players <= 100 and bones <= 300 }

// At most 20 games are played, and only with the seed that's given, if there is one.
claim before game.play(seed, _, _, _) {
  game.play.calls.size < 20 and any cli.read<Options>(_, _, _, _, _) returned options {
    options.seed is none or options.seed == seed
  }
}

// The story and the map are each given a full and true account, which blames the whole family.
claim before gazetteer.as_text(_, entries) {
  any family.gather(_) returned players {
    any game.play(_, _, _, _) returned played { is_fit_to_print(entries, played, players) }
  }
}

claim before chart.draw(played, _, entries) {
  any family.gather(_) returned players { is_fit_to_print(entries, played, players) }
}

// They're each told every fact in the household file too.
claim before gazetteer.as_text(_, entries) {
  any read_household(_, players) returned home { tells_of(entries, home, players) }
}

claim before chart.draw(_, _, entries) {
  any read_household(_, players) returned home { tells_of(entries, home, players) }
}

// cli's own message for a number that's too long for an Int wouldn't give the limit.
fn refuse(e: cli.Error) -> u8 {
  if e.reason is :invalid and "{e.name}" == "--bones" {
    return cli.report(cli.invalid("rug", "--bones: has to be at least 1 and at most {most_bones}"))
  }

  cli.report(e)
}

// cli keeps only the last use of an option, and for a List its help would invite repeats. Before
// `--`, it never takes an argument like these as a value or a name.
fn count_households() -> Int {
  arguments = Env.args()
  end = arguments.find_where(it => it == "--") else arguments.size
  arguments[..end].count(it => it == "--household" or it.starts_with("--household="))
}

fn read_household(file: Path?, players: Family) -> Household {
  if file is some(given) { household.parse(io.read(given), players) } else { Household {} }
}

fn are_one_file(first: Path?, second: Path?) -> Bool {
  first is some(a) and second is some(b) and io.is_same_file(a, b)
}

fn warn(warnings: [Warning]) {
  claim io.print_error.calls.size == warnings.size

  for warning in warnings { io.print_error("rug: {warning.message()}") }
}

fn main() -> u8 {
  // A run that succeeds has told of every tangled turn in the game that it prints, and of every
  // name that its map leaves off or whose tail it hides.
  claim after gazetteer.compile(played, _, _) returned _ {
    result != 0 or any warn(told) returned _ { warns_of_tangles(told, played) }
  }

  claim after chart.draw(_, _, _) returned drawn {
    result != 0 or any warn(told) returned _ { warns_of_names(told, drawn) }
  }

  options = cli.read<Options>("rug") catch e { return refuse(e) }
  if count_households() > 1 {
    return cli.report(cli.invalid("rug", "--household: can only be given once"))
  }

  players = family.gather(options.names) catch e {
    return cli.report(cli.invalid("rug", e.message))
  }

  home_file = options.household?.path()
  home = read_household(home_file, players) catch e { return io.report(2, "rug: --household: {e}") }

  out = options.out?.path()
  is_out_home = are_one_file(home_file, out) catch e { return io.report(1, "rug: {e}") }
  if is_out_home {
    return cli.report(cli.invalid("rug", "--out: that would replace the household file"))
  }

  bones = options.bones else max(usual_bones, players.size)
  played = choose_game(options.seed, players, bones, home) catch e {
    return io.report(2, "rug: --household: {e}")
  }

  entries = gazetteer.compile(played, players, home.town)
  proof gazetteer.played_game_is_fit_to_print(entries, played, players)
  proof facts.household_is_told_of(entries, played, players, home)
  output = if options.story {
    printout.of_story(played, entries)
  } else {
    printout.of_map(played, players, entries)
  }

  io.save_or_print(out, add => add(output.text)) catch e { return io.report(1, "rug: {e}") }
  warn(output.warnings)
  0
}
