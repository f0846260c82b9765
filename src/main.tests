// These tests run the real main on a simulated machine.
import server/scenarios { CommandResult, read_file, run_command }

fn with_tool(scene: fn()) { scenarios.run(main, autostart: false, scene) }

test "the story names the family and numbers the bones" with scenarios {
  with_tool(() => {
    story = run_command("--story --seed 4 --bones 3 Ann Bo").stdout
    expect story.starts_with("The Country on the Rug, seed 4\n\n1. Ann’s ")
    expect story.contains("\n2. Bo’s ")
      and story.contains("\n3. Ann’s ")
      and not story.contains("\n4. ")
  })
}

test "a new game says which seed plays it again" with scenarios {
  with_tool(() => {
    story = run_command("--story -b 2").stdout
    seed = story.lines()[0].words().last() else panic("the story has a title")
    expect run_command("--story -b 2 -s {seed}").stdout == story
  })
}

test "there's a bone each in a large family, and nine in a small one" with scenarios {
  with_tool(() => {
    expect run_command("--story -s 1 Ann").stdout.count("Flicked by ") == 9
    story = run_command("--story -s 1 A B C D E F G H I J").stdout
    expect story.count("Flicked by ") == 10 and story.contains("Flicked by J ")
  })
}

test "--out saves what would have been printed" with scenarios {
  with_tool(() => {
    expect run_command("-s 1 -b 2 -o saved") == CommandResult {}
    expect read_file("saved") == run_command("-s 1 -b 2").stdout
  })
}

test "mistakes are reported" with scenarios {
  with_tool(() => {
    no_bones = run_command("--bones 0")
    expect no_bones.exit_code == 2 and no_bones.stderr.contains("has to be at least 1")
    blank = run_command("Ann \u{a0}")
    expect blank.exit_code == 2 and blank.stderr.contains("a name can't be blank")
    expect run_command("-b 1 -o nowhere/map").exit_code == 1
  })
}
