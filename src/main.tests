// These tests run the real main on a simulated machine. So do refusals.tests and stories.tests.
import server/scenarios { CommandResult, read_file, run_command, write_file }

pub fn with_tool(scene: fn()) { scenarios.run(main, autostart: false, scene) }

pub fn run_at_home(facts: Str, arguments: Str) -> CommandResult {
  write_file("home.txt", facts)
  run_command("--household home.txt {arguments}")
}

// Options

test "the story names the family and numbers the bones" with scenarios {
  with_tool(() => {
    story = run_command("--story --seed 4 --bones 3 Ann Bo").stdout
    expect story.starts_with("The Country on the Rug, seed 4\n\n1. Ann’s ")
    expect story.contains("\n2. Bo’s ")
      and story.contains("\n3. Ann’s ")
      and not story.contains("\n4. ")
  })
}

test "a new game says which seed plays it again" with scenarios {
  with_tool(() => {
    story = run_command("--story -b 2").stdout
    seed = story.lines()[0].words().last() else panic("the story has a title")
    expect run_command("--story -b 2 -s {seed}").stdout == story
  })
}

test "there's a bone each in a large family, and nine in a small one" with scenarios {
  with_tool(() => {
    expect run_command("--story -s 1 Ann").stdout.count("Flicked by ") == 9
    story = run_command("--story -s 1 A B C D E F G H I J").stdout
    expect story.count("Flicked by ") == 10 and story.contains("Flicked by J ")
  })
}

test "--out saves what would have been printed" with scenarios {
  with_tool(() => {
    expect run_command("-s 1 -b 2 -o saved") == CommandResult {}
    expect read_file("saved") == run_command("-s 1 -b 2").stdout
  })
}

test "of any other option that's repeated, the last counts" with scenarios {
  with_tool(() => {
    expect run_command("-s 1 -s 2 -b 3 -b 2 --story --story -o first -o last") == CommandResult {}
    expect read_file("last") == run_command("-s 2 -b 2 --story").stdout
    expect read_file("first") is none
  })
}

test "--help gives the limits" with scenarios {
  with_tool(() => {
    expect run_command("--help").stdout.contains(each("at most 300", "100 names", "40 characters"))
  })
}

test "--help shows the town's line" with scenarios {
  with_tool(() => {
    expect run_command("--help").stdout.contains("town | WHO | NAME")
  })
}

test "a household with no facts changes nothing" with scenarios {
  arguments = each("-s 5 -b 2", "-s 5 -b 2 --story")
  with_tool(() => {
    expect run_at_home("# Nothing yet\n\n", arguments) == run_command(arguments)
  })
}

// Choosing a game

test "with no seed, a game is found that has the town, and it says which" with scenarios {
  set_time_limit(120s)
  with_tool(() => {
    write_file("story.txt", "last week's\n")
    expect run_at_home("town | Mum | Much Wenlock\n", "--story --out story.txt Mum Dad Priya Gran")
      == CommandResult {}
    story = read_file("story.txt") else panic("it was saved")
    seed = story.lines()[0].words().last() else panic("the story has a title")
    expect story.contains("\nMuch Wenlock (")
    expect run_command("--household home.txt --story -s {seed} Mum Dad Priya Gran")
      == CommandResult { stdout: story }
  })
}

// Warnings

fn warn_of_two_tangles() -> u8 {
  warn([:tangled(0), :tangled(6)])
  0
}

// No seed is known to give a tangled turn, so this run of the tool starts from the warning.
test "a tangled turn is reported by its bone's number on the map" with scenarios {
  stderr = """
    rug: settled for a tangled flick, which may be hard to follow: bone 1
    rug: settled for a tangled flick, which may be hard to follow: bone 7

    """
  scenarios.run(warn_of_two_tangles, autostart: false, () => {
    expect run_command("") == CommandResult { stderr }
  })
}

// Road 5 is hemmed in by medallions, in a corner of the rug.
test "a name that has no place with a clear tail is printed, and reported" with scenarios {
  set_time_limit(120s)
  stderr = "rug: this name's tail is partly hidden: 5. Grandmother’s Scenic Route (I1)\n"
  with_tool(() => {
    expect run_command("--seed 2747 --out map.svg") == CommandResult { stderr }
    svg = read_file("map.svg") else panic("it was saved")
    expect svg.count("class='name'") == svg.count("class='entry'")
  })
}
