// Reads and checks the command line.
import cli
import ./family { Family }
import ./rug { Count }

const usual_bones = 9
const most_bones = 300

type Bones = Count where it <= most_bones

// Plays a family game of anklebones on a rumpled rug, and maps the country that it leaves.
pub data Options {
  // who plays, in turn (default: Grandmother, Uncle, Saraa and Little Bat)
  // (at most 100 names, of at most 40 characters each)
  names: List<Text>,
  seed: Int?,     // which game to play (default: a new one)
  bones: Bones?,  // how many bones to flick (default: 9, or one each in a larger family)
  // a file of facts about your own household, one a line:
  // pet | WHO | KIND | NAME
  // thing | WHO | PICTURE | NAME | DEED
  // habit | WHO | NAME | DEED
  // tea | WHO
  // town | WHO | NAME
  household: cli.File?,
  story: Bool,     // write the gazetteer as text, instead of the map as SVG
  out: cli.File?,  // save to this file instead of printing
}

Options is cli.Cli {
  names as "NAME", seed as "-s --seed", bones as "-b --bones", out as "-o --out"
}

// What the command line asks for, once it's checked and its defaults are filled in.
pub data Job {
  players: Family,
  seed: Int?,
  bones: Count,
  household: Path?,
  is_story: Bool,
  out: Path?,
}

// cli's own message for a number that's too long for an Int wouldn't give the limit.
fn with_bones_limit(take mistake: cli.Error) -> cli.Error {
  if mistake.reason is :invalid and "{mistake.name}" == "--bones" {
    return cli.invalid("rug", "--bones: has to be at least 1 and at most {most_bones}")
  }

  mistake
}

// cli keeps only the last use of an option, and for a List its help would invite repeats. Before
// `--`, it never takes an argument like these as a value or a name.
fn count_households() -> Int {
  arguments = Env.args()
  end = arguments.find_where(it => it == "--") else arguments.size
  arguments[..end].count(it => it == "--household" or it.starts_with("--household="))
}

pub fn read_job() -> Job {
  given = cli.read<Options>("rug") catch e { fail with_bones_limit(e) }
  if count_households() > 1 {
    fail cli.invalid("rug", "--household: can only be given once")
  }

  players = family.gather(given.names) catch e { fail cli.invalid("rug", e.message) }
  bones = given.bones else max(usual_bones, players.size)
  Job {
    players,
    seed: given.seed,
    bones,
    household: given.household?.path(),
    is_story: given.story,
    out: given.out?.path(),
  }
}
