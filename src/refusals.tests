// The runs that are refused, and the near misses that aren't.
import server/scenarios { CommandResult, read_file, run_command, write_file }
import ./main { run_at_home, with_tool }

// The command line

test "mistakes are reported" with scenarios {
  with_tool(() => {
    no_bones = run_command("--bones 0")
    expect no_bones.exit_code == 2 and no_bones.stderr.contains("has to be at least 1")
    blank = run_command("Ann \u{a0}")
    expect blank.exit_code == 2 and blank.stderr.contains("a name can't be blank")
    expect run_command("-b 1 -o nowhere/map").exit_code == 1
  })
}

test "a run that's over a limit is told the limit, and writes nothing" with scenarios {
  crowd = List.filled_by(101, i => "P{i + 1}").join(" ")
  (arguments, limit) = each(
    ("--story Jo 'Great-Great-Grandmother Wilhelmina Smythe'", "40"),
    ("-b 301", "300"),
    ("-b 1000000000000 --story", "300"),
    ("-b 99999999999999999999", "300"),
    ("-b 1 --story {crowd}", "100"),
  )
  output = each("", "-o saved")
  with_tool(() => {
    refused = run_command("-s 1 {output} {arguments}")
    expect refused.exit_code == 2 and refused.stderr.contains(limit)
    expect refused.stdout == "" and read_file("saved") is none
  })
}

// The blank name stops the run before its long game.
test "300 bones are allowed" with scenarios {
  with_tool(() => {
    expect run_command("-b 300 ' '").stderr.contains("a name can't be blank")
  })
}

// Keeping the household file

test "--out can't replace the household file" with scenarios {
  arguments =
    each("--seed 7 --out home.txt", "--seed 7 --story --out home.txt", "-s 6 -b 5 --out ./home.txt")
  with_tool(() => {
    refused = run_at_home("tea | Mum\n", "{arguments} Mum Dad Priya")
    expect read_file("home.txt") == "tea | Mum\n"
    expect refused.exit_code == 2 and refused.stderr.contains("--out") and refused.stdout == ""
  })
}

test "a second household file is refused, and nothing is written" with scenarios {
  output = each("", "--story", "-o saved")
  with_tool(() => {
    write_file("a.txt", "town | Priya | Much Wenlock\n")
    write_file("b.txt", "tea | Dad\n")
    refused = run_command("-s 2 -b 6 {output} --household a.txt --household b.txt Mum Dad Priya")
    expect refused.exit_code == 2 and refused.stderr.contains("--household")
    expect refused.stdout == "" and read_file("saved") is none
  })
}

type Argument = household | joined_household | seed | out

// Each file has the habit of a different player, so no two disagree.
test "a run tells the facts of every household file that it's given, or is refused" with scenarios {
  arguments = [each(Argument.all), each(Argument.all), each(Argument.all)]
  with_tool(() => {
    var line = "-b 1 --story", ranges = List<Text>()
    for i, argument in arguments {
      if argument is :household | :joined_household {
        write_file("{i}.txt", "habit | P{i} | Alp {i} | napped")
        ranges.push("Alp {i}")
      }

      line += match argument {
        :household => " P{i} --household {i}.txt"
        :joined_household => " --household={i}.txt P{i}"
        :seed => " -s {i}"
        :out => " -o saved"
      }
    }

    ran = run_command(line)
    story = read_file("saved") else ran.stdout
    if ran.exit_code == 0 {
      expect ranges.all(range => story.contains(range))
    } else {
      expect ranges.size > 1 and ran.exit_code == 2 and story == ""
    }
  })
}

test "a player or a file that's called --household isn't a second one" with scenarios {
  with_tool(() => {
    expect run_at_home("", "-s 1 -b 1 --story --out=--household -- --household") == CommandResult {}
  })
}

// What's in the household file

test "a household file that can't be read is refused" with scenarios {
  with_tool(() => {
    refused = run_command("--household missing.txt -o saved")
    expect refused.exit_code == 2 and refused.stderr.contains("missing.txt")
    expect refused.stdout == "" and read_file("saved") is none
  })
}

test "a bad household is told its first bad line, and nothing is written" with scenarios {
  clashing = """
    pet | Mum | dog | Biscuit

    thing | Dad | phone | Low Battery | left it charging
    habit | Priya | Mount Biscuit | hid the biscuits

    """
  parcels = List.filled_by(9, i => "thing | Dad | parcel | Parcel {i + 1} | ordered another\n")
  (facts, players, line) = each(
    ("# Who?\ntea | Nobody\ntea | Mum\n", "Mum Dad", "line 2"),
    ("tea | Jo", "Jo Mum Jo", "line 1"),
    ("# Which Jo?\ntea | Mum\npet | Jo | dog | Rex\ntea | Nobody\n", "Jo Mum Jo", "line 3"),
    (clashing, "Mum Dad Priya", "line 4"),
    (parcels.join(""), "Mum Dad Priya", "line 9"),
  )
  output = each("", "--story", "-o saved")
  with_tool(() => {
    refused = run_at_home(facts, "-s 1 {output} {players}")
    expect refused.exit_code == 2 and refused.stderr.contains("{line}:")
    expect refused.stdout == "" and read_file("saved") is none
  })
}

test "a second town, or a second use of its name, is refused at the later line" with scenarios {
  (facts, line) = each(
    ("town | Priya | Much Wenlock\n# and where we used to live\ntown | Dad | Ludlow\n", "line 3"),
    ("town | Priya | Mount Biscuit\npet | Dad | dog | Biscuit\n", "line 2"),
    (
      "\ntown | Priya | Much Wenlock\n\nthing | Mum | book | Much Wenlock | put it down\n",
      "line 4",
    ),
  )
  with_tool(() => {
    refused = run_at_home(facts, "-s 2 -b 6 --story Mum Dad Priya")
    expect refused.exit_code == 2 and refused.stderr.contains("{line}:") and refused.stdout == ""
  })
}

// A town that isn't founded

// Mum's bone 4 is struck, but her own flicks hit nothing.
test "a town whose player founds none is refused, and nothing is written" with scenarios {
  output = each("", "--story", "-o saved")
  stderr = """
    rug: --household: line 2: no town is founded by Mum with seed 2, so try another seed or more bones

    """
  with_tool(() => {
    expect run_at_home("# Home\ntown | Mum | Ely\n\n", "-s 2 -b 6 {output} Mum Dad Priya")
      == CommandResult { exit_code: 2, stderr }
    expect read_file("saved") is none
  })
}

test "a town whose player has no flick but the first and last is refused whatever the seed"
    with scenarios {
  (tea, game) = each(
    ("", "Mum Dad Priya Gran Bea Jo Al Sam"),
    ("", "-b 1 Mum Dad Priya"),
    ("", "-b 2 Mum"),
    ("", "-b 3 Dad Priya Gran Mum"),
    ("tea | Mum", "-b 4 Dad Mum Priya"),
  )
  (seed, output) = (each("", "-s 2"), each("", "--story", "-o saved"))
  stderr = """
    rug: --household: line 2: there are too few flicks for Mum to found a town, so try more bones

    """
  with_tool(() => {
    expect run_at_home("# Home\ntown | Mum | Ely\n{tea}", "{seed} {output} {game}")
      == CommandResult { exit_code: 2, stderr }
    expect read_file("saved") is none
  })
}

test "a seed that's given isn't swapped for one that has the town" with scenarios {
  with_tool(() => {
    refused = run_at_home("town | Mum | Much Wenlock\n", "--seed 3 --story Mum Dad Priya Gran")
    expect refused.exit_code == 2 and refused.stderr.contains("seed 3") and refused.stdout == ""
  })
}
