// These tests run the real main on a simulated machine.
import server/scenarios { CommandResult, read_file, run_command, write_file }

fn with_tool(scene: fn()) { scenarios.run(main, autostart: false, scene) }

test "the story names the family and numbers the bones" with scenarios {
  with_tool(() => {
    story = run_command("--story --seed 4 --bones 3 Ann Bo").stdout
    expect story.starts_with("The Country on the Rug, seed 4\n\n1. Ann’s ")
    expect story.contains("\n2. Bo’s ")
      and story.contains("\n3. Ann’s ")
      and not story.contains("\n4. ")
  })
}

test "a new game says which seed plays it again" with scenarios {
  with_tool(() => {
    story = run_command("--story -b 2").stdout
    seed = story.lines()[0].words().last() else panic("the story has a title")
    expect run_command("--story -b 2 -s {seed}").stdout == story
  })
}

test "there's a bone each in a large family, and nine in a small one" with scenarios {
  with_tool(() => {
    expect run_command("--story -s 1 Ann").stdout.count("Flicked by ") == 9
    story = run_command("--story -s 1 A B C D E F G H I J").stdout
    expect story.count("Flicked by ") == 10 and story.contains("Flicked by J ")
  })
}

test "--out saves what would have been printed" with scenarios {
  with_tool(() => {
    expect run_command("-s 1 -b 2 -o saved") == CommandResult {}
    expect read_file("saved") == run_command("-s 1 -b 2").stdout
  })
}

test "mistakes are reported" with scenarios {
  with_tool(() => {
    no_bones = run_command("--bones 0")
    expect no_bones.exit_code == 2 and no_bones.stderr.contains("has to be at least 1")
    blank = run_command("Ann \u{a0}")
    expect blank.exit_code == 2 and blank.stderr.contains("a name can't be blank")
    expect run_command("-b 1 -o nowhere/map").exit_code == 1
  })
}

test "a pass is the fault of whoever knocked the bone over the range" with scenarios {
  stdout = """
    The Country on the Rug, seed 18

    1. Grandmother’s Overshoot (C1)
      Flicked by Grandmother from A3; over Grandmother’s Shortcut; off the hem; off the Kneaded Mountains; at rest as horses.

    2. Uncle’s Eviction (G7)
      Flicked by Uncle from E8; over Is That Allowed Pass; off the hem; struck by bone 3 at Lower Oops; over Saraa’s Shortcut; at rest as sheep.

    3. Saraa’s Demonstration (I3)
      Flicked by Saraa from J6; into bone 2 at Lower Oops; off the hem; at rest as horses.

    4. Little Bat’s Wild Flick (F5)
      Flicked by Little Bat from E1; through the air; into the tea; camels, marooned.

    The Lukewarm Sea (F5)
      Tea, until Little Bat flicked bone 4. It maroons 1 herd of camels.

    Lower Oops (J6)
      Founded when Saraa’s bone 3 hit Uncle’s bone 2.

    Grandmother’s Shortcut (B3)
      Opened when Grandmother’s bone 1 went over Uncle’s Elbow Ridge.

    Is That Allowed Pass (E7)
      Opened when Uncle’s bone 2 went over the Sitting-Down Hills.

    Saraa’s Shortcut (I6)
      Opened when Saraa’s flick sent Uncle’s bone 2 over Grandmother’s Victory Highlands.

    The Kneaded Mountains (D2)
      Kneaded up by the cat, whom Uncle let in.

    Grandmother’s Victory Highlands (I6)
      Raised when Grandmother danced before the game had begun.

    Uncle’s Elbow Ridge (B3)
      Raised when Uncle leaned on one elbow to give advice.

    Mount Saraa’s Knee (C5)
      Raised when Saraa knelt on the felt for a better look.

    The Sitting-Down Hills (F7)
      Raised when Little Bat sat down all at once.

    Little Bat’s Empty Bowl (E6)
      Little Bat put the tea down here, where it would be safe.

    The Immovable Cat (C3)
      Uncle let the cat in. It has not recognized any border since.

    Grandmother’s Other Slipper (C7)
      Kicked off by Grandmother, who is still looking for it.

    The Unfinished Scarf (I3)
      Dropped by Grandmother in the middle of a row.

    """
  with_tool(() => {
    expect run_command("-s 18 -b 4 --story") == CommandResult { stdout }
  })
}

test "a town is the fault of whoever knocked one bone into the other" with scenarios {
  stdout = """
    The Country on the Rug, seed 48

    1. Grandmother’s Demonstration (G6)
      Flicked by Grandmother from F1; off Uncle’s Improvements; off the hem; over Gently Grandmother Pass; off Port I’d Only Just Poured That; struck by bone 2 at Lower Sorry-under-Tea; camels, marooned.

    2. Uncle’s Demonstration (E6)
      Flicked by Uncle from A5; over Meant-to-Do-That Gap; off the Immovable Cat; off Saraa’s Knee Alps; over Great Cat Pass; struck by bone 3 at Much Arguing-under-Tea; into bone 1 at Lower Sorry-under-Tea; at rest as sheep.

    3. Saraa’s Apology to the Cat (C6)
      Flicked by Saraa from H1; into bone 2 at Much Arguing-under-Tea; off the Immovable Cat; at rest as horses.

    4. Little Bat’s Last Turn Ever (G5)
      Flicked by Little Bat from J6; through the air; into the tea; camels, marooned.

    The Gulf of Fetch a Cloth (G5)
      Tea, until Little Bat flicked bone 4. It maroons 2 herds of camels.

    Lower Sorry-under-Tea (F5)
      Founded when Saraa’s flick sent Uncle’s bone 2 into Grandmother’s bone 1.

    Much Arguing-under-Tea (E4)
      Founded when Saraa’s bone 3 hit Uncle’s bone 2.

    Gently Grandmother Pass (E2)
      Opened when Grandmother’s bone 1 went over Uncle’s Improvements.

    Meant-to-Do-That Gap (B5)
      Opened when Uncle’s bone 2 went over Saraa’s Knee Alps.

    Great Cat Pass (C3)
      Opened when Uncle’s bone 2 went over the Clawback Range.

    The Clawback Range (C4)
      Kneaded up by the cat, whom Grandmother let in.

    The Nothing-Under-There Range (I2)
      Raised when Grandmother swept something under the rug.

    Uncle’s Improvements (E2)
      Raised when Uncle tried to pull the rug flat.

    Saraa’s Knee Alps (B4)
      Raised when Saraa knelt on the felt for a better look.

    The Sitting-Down Hills (H7)
      Raised when Little Bat sat down all at once.

    Port I’d Only Just Poured That (G3)
      Little Bat put the tea down here, where it would be safe.

    The Immovable Cat (C5)
      Grandmother let the cat in. It has not recognized any border since.

    The Lost Slipper of Uncle (D7)
      Kicked off by Uncle, who is still looking for it.

    The Unfinished Scarf (C6)
      Dropped by Little Bat in the middle of a row.

    """
  with_tool(() => {
    expect run_command("-s 48 -b 4 --story") == CommandResult { stdout }
  })
}

test "a bone that's struck on two turns carries a different player's blow each time"
    with scenarios {
  stdout = """
    The Country on the Rug, seed 131

    1. Grandmother’s Scenic Route (G4)
      Flicked by Grandmother from J5; over Grandmother’s Shortcut; off the Great Tangle; over Is That Allowed Pass; at rest as sheep.

    2. Uncle’s Overshoot (F5)
      Flicked by Uncle from A2; over Too Hard Pass; off the hem; struck by bone 3 at Lower Sorry; struck by bone 3 at You Jogged Me-under-Tea; at rest as horses.

    3. Saraa’s So-Called Accident (F7)
      Flicked by Saraa from A7; off the Uncle Sat Here Massif; off the hem; into bone 2 at Lower Sorry; struck by bone 4 at Much Arguing-under-Tea; into bone 2 at You Jogged Me-under-Tea; at rest as goats.

    4. Little Bat’s Demonstration (D4)
      Flicked by Little Bat from E8; into bone 3 at Much Arguing-under-Tea; off the Source of the Tea; camels, marooned.

    5. Grandmother’s Last Turn Ever (E5)
      Flicked by Grandmother from E1; through the air; into the tea; camels, marooned.

    The Lukewarm Sea (E5)
      Tea, until Grandmother flicked bone 5. It maroons 2 herds of camels.

    Lower Sorry (E7)
      Founded when Saraa’s bone 3 hit Uncle’s bone 2.

    You Jogged Me-under-Tea (E6)
      Founded when Little Bat’s flick sent Saraa’s bone 3 into Uncle’s bone 2.

    Much Arguing-under-Tea (D6)
      Founded when Little Bat’s bone 4 hit Saraa’s bone 3.

    Grandmother’s Shortcut (I5)
      Opened when Grandmother’s bone 1 went over Grandmother’s Knee Alps.

    Is That Allowed Pass (G5)
      Opened when Grandmother’s bone 1 went over the Nothing-Under-There Range.

    Too Hard Pass (C7)
      Opened when Uncle’s bone 2 went over the Uncle Sat Here Massif.

    The Kneaded Mountains (G3)
      Kneaded up by the cat, whom Grandmother let in.

    Grandmother’s Knee Alps (I5)
      Raised when Grandmother knelt on the felt for a better look.

    The Uncle Sat Here Massif (C7)
      Raised when Uncle sat down all at once.

    The Nothing-Under-There Range (G6)
      Raised when Saraa swept something under the rug.

    The Elbows of Little Bat (B4)
      Raised when Little Bat leaned on one elbow to give advice.

    The Source of the Tea (C5)
      Little Bat put the tea down here, where it would be safe.

    The Great Cat (H3)
      Grandmother let the cat in. It has not recognized any border since.

    The Great Tangle (H6)
      Dropped by Saraa in the middle of a row.

    Little Bat’s Supper Plateau (C2)
      Set down by Little Bat, just for a moment.

    """
  with_tool(() => {
    expect run_command("-s 131 -b 5 --story") == CommandResult { stdout }
  })
}

fn warn_of_two_tangles() -> u8 {
  warn_of_tangles([0, 6])
  0
}

// No seed is known to give a tangled turn, so this run of the tool starts from the warning.
test "a tangled turn is reported by its bone's number on the map" with scenarios {
  stderr = """
    rug: settled for a tangled flick, which may be hard to follow: bone 1
    rug: settled for a tangled flick, which may be hard to follow: bone 7

    """
  scenarios.run(warn_of_two_tangles, autostart: false, () => {
    expect run_command("") == CommandResult { stderr }
  })
}

// Road 5 is hemmed in by medallions, in a corner of the rug.
test "a name that has no place with a clear tail is printed, and reported" with scenarios {
  set_time_limit(120s)
  stderr = "rug: this name's tail is partly hidden: 5. Grandmother’s Scenic Route (I1)\n"
  with_tool(() => {
    expect run_command("--seed 2747 --out map.svg") == CommandResult { stderr }
    svg = read_file("map.svg") else panic("it was saved")
    expect svg.count("class='name'") == svg.count("class='entry'")
  })
}

test "a name is tidied before it's counted" with scenarios {
  stdout = """
    The Country on the Rug, seed 1

    1. Great-Great-Grandmother Энхтуяа the Wise’s “Watch This” (F5)
      Flicked by Great-Great-Grandmother Энхтуяа the Wise from F8; through the air; into the tea; camels, marooned.

    The Gulf of Fetch a Cloth (F5)
      Tea, until Great-Great-Grandmother Энхтуяа the Wise flicked bone 1. It maroons 1 herd of camels.

    The High Purrenees (C5)
      Kneaded up by the cat, whom Great-Great-Grandmother Энхтуяа the Wise let in.

    Great-Great-Grandmother Энхтуяа the Wise’s Victory Highlands (D2)
      Raised when Great-Great-Grandmother Энхтуяа the Wise danced before the game had begun.

    Great-Great-Grandmother Энхтуяа the Wise’s Hidden Crumb Hills (I4)
      Raised when Great-Great-Grandmother Энхтуяа the Wise swept something under the rug.

    Great-Great-Grandmother Энхтуяа the Wise’s Elbow Ridge (H2)
      Raised when Great-Great-Grandmother Энхтуяа the Wise leaned on one elbow to give advice.

    Port I’d Only Just Poured That (E4)
      Great-Great-Grandmother Энхтуяа the Wise put the tea down here, where it would be safe.

    The Immovable Cat (C7)
      Great-Great-Grandmother Энхтуяа the Wise let the cat in. It has not recognized any border since.

    The Dumpling Uplands (B2)
      Set down by Great-Great-Grandmother Энхтуяа the Wise, just for a moment.

    Great-Great-Grandmother Энхтуяа the Wise’s Other Slipper (I7)
      Kicked off by Great-Great-Grandmother Энхтуяа the Wise, who is still looking for it.

    """
  with_tool(() => {
    expect run_command("-s 1 -b 1 --story '  Great-Great-Grandmother Энхтуяа   the Wise '")
      == CommandResult { stdout }
  })
}

test "a run that's over a limit is told the limit, and writes nothing" with scenarios {
  crowd = List.filled_by(101, i => "P{i + 1}").join(" ")
  (arguments, limit) = each(
    ("--story Jo 'Great-Great-Grandmother Wilhelmina Smythe'", "40"),
    ("-b 301", "300"),
    ("-b 1000000000000 --story", "300"),
    ("-b 99999999999999999999", "300"),
    ("-b 1 --story {crowd}", "100"),
  )
  output = each("", "-o saved")
  with_tool(() => {
    refused = run_command("-s 1 {output} {arguments}")
    expect refused.exit_code == 2 and refused.stderr.contains(limit)
    expect refused.stdout == "" and read_file("saved") is none
  })
}

// The blank name stops the run before its long game.
test "300 bones are allowed" with scenarios {
  with_tool(() => {
    expect run_command("-b 300 ' '").stderr.contains("a name can't be blank")
  })
}

test "--help gives the limits" with scenarios {
  with_tool(() => {
    expect run_command("--help").stdout.contains(each("at most 300", "100 names", "40 characters"))
  })
}

fn run_at_home(facts: Str, arguments: Str) -> CommandResult {
  write_file("home.txt", facts)
  run_command("--household home.txt {arguments}")
}

test "a household with no facts changes nothing" with scenarios {
  arguments = each("-s 5 -b 2", "-s 5 -b 2 --story")
  with_tool(() => {
    expect run_at_home("# Nothing yet\n\n", arguments) == run_command(arguments)
  })
}

test "a household file that can't be read is refused" with scenarios {
  with_tool(() => {
    refused = run_command("--household missing.txt -o saved")
    expect refused.exit_code == 2 and refused.stderr.contains("missing.txt")
    expect refused.stdout == "" and read_file("saved") is none
  })
}

test "--out can't replace the household file" with scenarios {
  arguments =
    each("--seed 7 --out home.txt", "--seed 7 --story --out home.txt", "-s 6 -b 5 --out ./home.txt")
  with_tool(() => {
    refused = run_at_home("tea | Mum\n", "{arguments} Mum Dad Priya")
    expect read_file("home.txt") == "tea | Mum\n"
    expect refused.exit_code == 2 and refused.stderr.contains("--out") and refused.stdout == ""
  })
}

test "a second household file is refused, and nothing is written" with scenarios {
  output = each("", "--story", "-o saved")
  with_tool(() => {
    write_file("a.txt", "town | Priya | Much Wenlock\n")
    write_file("b.txt", "tea | Dad\n")
    refused = run_command("-s 2 -b 6 {output} --household a.txt --household b.txt Mum Dad Priya")
    expect refused.exit_code == 2 and refused.stderr.contains("--household")
    expect refused.stdout == "" and read_file("saved") is none
  })
}

type Argument = household | joined_household | seed | out

// Each file has the habit of a different player, so no two disagree.
test "a run tells the facts of every household file that it's given, or is refused" with scenarios {
  arguments = [each(Argument.all), each(Argument.all), each(Argument.all)]
  with_tool(() => {
    var line = "-b 1 --story", ranges = List<Text>()
    for i, argument in arguments {
      if argument is :household | :joined_household {
        write_file("{i}.txt", "habit | P{i} | Alp {i} | napped")
        ranges.push("Alp {i}")
      }

      line += match argument {
        :household => " P{i} --household {i}.txt"
        :joined_household => " --household={i}.txt P{i}"
        :seed => " -s {i}"
        :out => " -o saved"
      }
    }

    ran = run_command(line)
    story = read_file("saved") else ran.stdout
    if ran.exit_code == 0 {
      expect ranges.all(range => story.contains(range))
    } else {
      expect ranges.size > 1 and ran.exit_code == 2 and story == ""
    }
  })
}

test "a player or a file that's called --household isn't a second one" with scenarios {
  with_tool(() => {
    expect run_at_home("", "-s 1 -b 1 --story --out=--household -- --household") == CommandResult {}
  })
}

test "of any other option that's repeated, the last counts" with scenarios {
  with_tool(() => {
    expect run_command("-s 1 -s 2 -b 3 -b 2 --story --story -o first -o last") == CommandResult {}
    expect read_file("last") == run_command("-s 2 -b 2 --story").stdout
    expect read_file("first") is none
  })
}

test "a bad household is told its first bad line, and nothing is written" with scenarios {
  clashing = """
    pet | Mum | dog | Biscuit

    thing | Dad | phone | Low Battery | left it charging
    habit | Priya | Mount Biscuit | hid the biscuits

    """
  parcels = List.filled_by(9, i => "thing | Dad | parcel | Parcel {i + 1} | ordered another\n")
  (facts, players, line) = each(
    ("# Who?\ntea | Nobody\ntea | Mum\n", "Mum Dad", "line 2"),
    ("tea | Jo", "Jo Mum Jo", "line 1"),
    ("# Which Jo?\ntea | Mum\npet | Jo | dog | Rex\ntea | Nobody\n", "Jo Mum Jo", "line 3"),
    (clashing, "Mum Dad Priya", "line 4"),
    (parcels.join(""), "Mum Dad Priya", "line 9"),
  )
  output = each("", "--story", "-o saved")
  with_tool(() => {
    refused = run_at_home(facts, "-s 1 {output} {players}")
    expect refused.exit_code == 2 and refused.stderr.contains("{line}:")
    expect refused.stdout == "" and read_file("saved") is none
  })
}

test "the turns go round so that the one who always upsets the tea does" with scenarios {
  facts = "tea | Mum\n"
  stdout = """
    The Country on the Rug, seed 6

    1. Priya’s Overshoot (A8)
      Flicked by Priya from A4; over Priya’s Leap; off the hem; at rest as goats.

    2. Mum’s Demonstration (F7)
      Flicked by Mum from I8; over Mind Out Saddle; struck by bone 3 at Dad-upon-Mum; over Too Hard Pass; struck by bone 4 at Lower Pardon; at rest as sheep.

    3. Dad’s Overshoot (G3)
      Flicked by Dad from J7; off Priya’s Elbow Ridge; into bone 2 at Dad-upon-Mum; off the hem; at rest as horses.

    4. Priya’s Apology to the Cat (G6)
      Flicked by Priya from E1; off Sovereign Territory of the Cat; into bone 2 at Lower Pardon; camels, marooned.

    5. Mum’s Wild Flick (F5)
      Flicked by Mum from G8; through the air; into the tea; camels, marooned.

    The Sea of Mum’s Regret (F5)
      Tea, until Mum flicked bone 5. It maroons 2 herds of camels.

    Dad-upon-Mum (J6)
      Founded when Dad’s bone 3 hit Mum’s bone 2.

    Lower Pardon (F6)
      Founded when Priya’s bone 4 hit Mum’s bone 2.

    Priya’s Leap (D7)
      Opened when Priya’s bone 1 went over Mount Mum’s Knee.

    Mind Out Saddle (I7)
      Opened when Mum’s bone 2 went over Priya’s Elbow Ridge.

    Too Hard Pass (I5)
      Opened when Dad’s flick sent Mum’s bone 2 over the Dad Sat Here Massif.

    The Clawback Range (D3)
      Kneaded up by the cat, whom Mum let in.

    Mount Mum’s Knee (D7)
      Raised when Mum knelt on the felt for a better look.

    The Dad Sat Here Massif (I5)
      Raised when Dad sat down all at once.

    Priya’s Elbow Ridge (I7)
      Raised when Priya leaned on one elbow to give advice.

    Port I’d Only Just Poured That (G4)
      Mum put the tea down here, where it would be safe.

    Sovereign Territory of the Cat (C4)
      Mum let the cat in. It has not recognized any border since.

    The Five-Second Dumplings (C5)
      Set down by Dad, just for a moment.

    Priya’s Impenetrable Wool (H2)
      Dropped by Priya in the middle of a row.

    """
  with_tool(() => {
    expect run_at_home(facts, "-s 6 -b 5 --story Mum Dad Priya") == CommandResult { stdout }
  })
}

test "the pet replaces the stock cat everywhere" with scenarios {
  facts = "pet | Priya | dog | Biscuit\n"
  stdout = """
    The Country on the Rug, seed 116

    1. Mum’s Eviction (B6)
      Flicked by Mum from A3; over Great Biscuit Pass; off the hem; struck by bone 3 at Lower Pardon; off the hem; at rest as goats.

    2. Dad’s Practice Go (D7)
      Flicked by Dad from E1; over Gently Dad Pass; at rest as sheep.

    3. Priya’s Apology to Biscuit (B5)
      Flicked by Priya from C8; into bone 1 at Lower Pardon; off Sovereign Territory of Biscuit; at rest as horses.

    4. Mum’s Second Attempt (A4)
      Flicked by Mum from F1; over Lesser Biscuit Pass; off Dad’s Impenetrable Wool; at rest as sheep.

    5. Dad’s Last Turn Ever (F5)
      Flicked by Dad from H8; through the air; into the tea; camels, marooned.

    The Sea of Oh, Dad (F5)
      Tea, until Dad flicked bone 5. It maroons 1 herd of camels.

    Lower Pardon (B7)
      Founded when Priya’s bone 3 hit Mum’s bone 1.

    Great Biscuit Pass (C5)
      Opened when Mum’s bone 1 went over Mount Biscuit.

    Gently Dad Pass (D2)
      Opened when Dad’s bone 2 went over the Mum Sat Here Massif.

    Lesser Biscuit Pass (C4)
      Opened when Mum’s bone 4 went over Mount Biscuit.

    Mount Biscuit (C5)
      Dug up by Biscuit, whom Priya let in.

    The Mum Sat Here Massif (D2)
      Raised when Mum sat down all at once.

    Dad’s Improvements (I6)
      Raised when Dad tried to pull the rug flat.

    The Premature Celebrations (E7)
      Raised when Priya danced before the game had begun.

    Dad’s Empty Bowl (G4)
      Dad put the tea down here, where it would be safe.

    Sovereign Territory of Biscuit (C6)
      Priya let in Biscuit the dog, who has not recognized any border since.

    Dad’s Impenetrable Wool (B3)
      Dropped by Dad in the middle of a row.

    The Lost Slipper of Mum (I2)
      Kicked off by Mum, who is still looking for it.

    """
  with_tool(() => {
    expect run_at_home(facts, "-s 116 -b 5 --story Mum Dad Priya") == CommandResult { stdout }
  })
}

test "a pet cat kneads, and the stock family can have a household" with scenarios {
  facts = """
    pet | Little Bat | cat | Муур
    tea | Saraa
    habit | Little Bat | The Somersaults | showed everyone a somersault

    """
  stdout = """
    The Country on the Rug, seed 3

    1. Saraa’s “Watch This” (F5)
      Flicked by Saraa from J5; through the air; into the tea; camels, marooned.

    The Sea of It Was Already Wobbling (F5)
      Tea, until Saraa flicked bone 1. It maroons 1 herd of camels.

    Mount Муур (I4)
      Kneaded up by Муур, whom Little Bat let in.

    Mount Grandmother’s Knee (B7)
      Raised when Grandmother knelt on the felt for a better look.

    The Nothing-Under-There Range (F2)
      Raised when Uncle swept something under the rug.

    Saraa’s Improvements (H7)
      Raised when Saraa tried to pull the rug flat.

    The Somersaults (D7)
      Raised when Little Bat showed everyone a somersault.

    Saraa’s Empty Bowl (F6)
      Saraa put the tea down here, where it would be safe.

    Sovereign Territory of Муур (I3)
      Little Bat let in Муур the cat, who has not recognized any border since.

    Saraa’s Impenetrable Wool (C3)
      Dropped by Saraa in the middle of a row.

    Little Bat’s Other Slipper (C5)
      Kicked off by Little Bat, who is still looking for it.

    """
  with_tool(() => {
    expect run_at_home(facts, "-s 3 -b 1 --story") == CommandResult { stdout }
  })
}

test "things and habits are told in the household's own words" with scenarios {
  facts = "# Our house\n\nthing | Dad | glasses | Cape Spectacles | put his glasses down\r\n  habit|Mum|The   Yoga Alps|tried a headstand\n  # Priya denies this one.\nthing | Priya | teddy | The Bear & <Friends> | said she’d tidy up later!\nhabit | Dad | Remote Heights | looked for the remote."
  stdout = """
    The Country on the Rug, seed 17

    1. Mum’s Eviction (F3)
      Flicked by Mum from F1; over Gently Mum Pass; off Cape Spectacles; struck by bone 3 at Lower Oops; at rest as goats.

    2. Dad’s Demonstration (E5)
      Flicked by Dad from A6; over Great Cat Pass; off the hem; over Dad’s Leap; camels, marooned.

    3. Priya’s Practice Go (F6)
      Flicked by Priya from A5; over Lesser Cat Pass; into bone 1 at Lower Oops; at rest as sheep.

    4. Mum’s Scenic Route (I2)
      Flicked by Mum from J4; off the Yoga Alps; off the hem; off the Bear & <Friends>; at rest as horses.

    5. Dad’s Wild Flick (F5)
      Flicked by Dad from J8; through the air; into the tea; camels, marooned.

    The Sea of Dad’s Regret (F5)
      Tea, until Dad flicked bone 5. It maroons 2 herds of camels.

    Lower Oops (D5)
      Founded when Priya’s bone 3 hit Mum’s bone 1.

    Gently Mum Pass (D2)
      Opened when Mum’s bone 1 went over Remote Heights.

    Great Cat Pass (B6)
      Opened when Dad’s bone 2 went over the Kneaded Mountains.

    Dad’s Leap (E7)
      Opened when Dad’s bone 2 went over Priya’s Elbow Ridge.

    Lesser Cat Pass (B5)
      Opened when Priya’s bone 3 went over the Kneaded Mountains.

    The Kneaded Mountains (B6)
      Kneaded up by the cat, whom Dad let in.

    The Yoga Alps (I5)
      Raised when Mum tried a headstand.

    Remote Heights (C2)
      Raised when Dad looked for the remote.

    Priya’s Elbow Ridge (E7)
      Raised when Priya leaned on one elbow to give advice.

    Priya’s Empty Bowl (G4)
      Priya put the tea down here, where it would be safe.

    The Great Cat (B4)
      Dad let the cat in. It has not recognized any border since.

    Cape Spectacles (C6)
      Left here when Dad put his glasses down.

    The Bear & <Friends> (H2)
      Left here when Priya said she’d tidy up later!

    """
  with_tool(() => {
    expect run_at_home(facts, "-s 17 -b 5 --story Mum Dad Priya") == CommandResult { stdout }
  })
}

test "every kind of fact can be in one file, in any order" with scenarios {
  facts = """
    tea | Priya
    habit | Dad | The Snoring Hills | was only resting his eyes
    thing | Mum | book | Overdue Point | lost her place
    pet | Dad | rabbit | The Beast

    """
  stdout = """
    The Country on the Rug, seed 177

    1. Dad’s Practice Go (J7)
      Flicked by Dad from H1; over Dad’s Shortcut; off the hem; at rest as goats.

    2. Priya’s Apology to The Beast (H5)
      Flicked by Priya from A4; off the Nothing-Under-There Range; off Overdue Point; over Is That Allowed Pass; off Sovereign Territory of The Beast; struck by bone 3 at Lower Sorry; at rest as sheep.

    3. Mum’s So-Called Accident (E2)
      Flicked by Mum from D8; over Great The Beast Pass; into bone 2 at Lower Sorry; at rest as sheep.

    4. Dad’s Second Attempt (G8)
      Flicked by Dad from J5; over Dad’s Leap; at rest as horses.

    5. Priya’s Last Turn Ever (F4)
      Flicked by Priya from J3; through the air; into the tea; camels, marooned.

    The Sea of Priya’s Regret (F4)
      Tea, until Priya flicked bone 5. It maroons 1 herd of camels.

    Lower Sorry (E5)
      Founded when Mum’s bone 3 hit Priya’s bone 2.

    Dad’s Shortcut (G2)
      Opened when Dad’s bone 1 went over the Straightened Mountains.

    Is That Allowed Pass (C4)
      Opened when Priya’s bone 2 went over the Nothing-Under-There Range.

    Great The Beast Pass (D7)
      Opened when Mum’s bone 3 went over Mount The Beast.

    Dad’s Leap (I4)
      Opened when Dad’s bone 4 went over the Snoring Hills.

    Mount The Beast (E7)
      Dug up by The Beast, whom Dad let in.

    The Nothing-Under-There Range (C4)
      Raised when Mum swept something under the rug.

    The Snoring Hills (I4)
      Raised when Dad was only resting his eyes.

    The Straightened Mountains (H2)
      Raised when Priya tried to pull the rug flat.

    Port I’d Only Just Poured That (F3)
      Dad put the tea down here, where it would be safe.

    Sovereign Territory of The Beast (C6)
      Dad let in The Beast the rabbit, who has not recognized any border since.

    Overdue Point (C3)
      Left here when Mum lost her place.

    The Great Tangle (I7)
      Dropped by Mum in the middle of a row.

    """
  with_tool(() => {
    expect run_at_home(facts, "-s 177 -b 5 --story Mum Dad Priya") == CommandResult { stdout }
  })
}

test "--help shows the town's line" with scenarios {
  with_tool(() => {
    expect run_command("--help").stdout.contains("town | WHO | NAME")
  })
}

test "a second town, or a second use of its name, is refused at the later line" with scenarios {
  (facts, line) = each(
    ("town | Priya | Much Wenlock\n# and where we used to live\ntown | Dad | Ludlow\n", "line 3"),
    ("town | Priya | Mount Biscuit\npet | Dad | dog | Biscuit\n", "line 2"),
    (
      "\ntown | Priya | Much Wenlock\n\nthing | Mum | book | Much Wenlock | put it down\n",
      "line 4",
    ),
  )
  with_tool(() => {
    refused = run_at_home(facts, "-s 2 -b 6 --story Mum Dad Priya")
    expect refused.exit_code == 2 and refused.stderr.contains("{line}:") and refused.stdout == ""
  })
}

// Mum's bone 4 is struck, but her own flicks hit nothing.
test "a town whose player founds none is refused, and nothing is written" with scenarios {
  output = each("", "--story", "-o saved")
  stderr = """
    rug: --household: line 2: no town is founded by Mum with seed 2, so try another seed or more bones

    """
  with_tool(() => {
    expect run_at_home("# Home\ntown | Mum | Ely\n\n", "-s 2 -b 6 {output} Mum Dad Priya")
      == CommandResult { exit_code: 2, stderr }
    expect read_file("saved") is none
  })
}

test "a town whose player has no flick but the first and last is refused whatever the seed"
    with scenarios {
  (tea, game) = each(
    ("", "Mum Dad Priya Gran Bea Jo Al Sam"),
    ("", "-b 1 Mum Dad Priya"),
    ("", "-b 2 Mum"),
    ("", "-b 3 Dad Priya Gran Mum"),
    ("tea | Mum", "-b 4 Dad Mum Priya"),
  )
  (seed, output) = (each("", "-s 2"), each("", "--story", "-o saved"))
  stderr = """
    rug: --household: line 2: there are too few flicks for Mum to found a town, so try more bones

    """
  with_tool(() => {
    expect run_at_home("# Home\ntown | Mum | Ely\n{tea}", "{seed} {output} {game}")
      == CommandResult { exit_code: 2, stderr }
    expect read_file("saved") is none
  })
}

test "a seed that's given isn't swapped for one that has the town" with scenarios {
  with_tool(() => {
    refused = run_at_home("town | Mum | Much Wenlock\n", "--seed 3 --story Mum Dad Priya Gran")
    expect refused.exit_code == 2 and refused.stderr.contains("seed 3") and refused.stdout == ""
  })
}

test "with no seed, a game is found that has the town, and it says which" with scenarios {
  set_time_limit(120s)
  with_tool(() => {
    write_file("story.txt", "last week's\n")
    expect run_at_home("town | Mum | Much Wenlock\n", "--story --out story.txt Mum Dad Priya Gran")
      == CommandResult {}
    story = read_file("story.txt") else panic("it was saved")
    seed = story.lines()[0].words().last() else panic("the story has a title")
    expect story.contains("\nMuch Wenlock (")
    expect run_command("--household home.txt --story -s {seed} Mum Dad Priya Gran")
      == CommandResult { stdout: story }
  })
}

// With six bones, Mum founds a town with seed 132, but not with 2.
fn choose_among(draws: [Int]) -> Int {
  for seed in draws { Random.below.answer_next(seed) }
  players: Family = ["Mum", "Dad", "Priya"]
  choose_game(seeds_to_try(none), players, 6, household.parse("\ntown | Mum | Ely", players)).seed
}

test "the first seed that has the town is used, even if it's the twentieth" {
  set_time_limit(120s)
  expect choose_among(List.filled(each(0, 1, 19), 2) + [132]) == 132
}

test "a town that twenty seeds lack is refused" {
  set_time_limit(120s)
  refusal = "{choose_among(List.filled(20, 2))}" catch e { "{e}" }
  expect refusal == "line 2: no town is founded by Mum in any of 20 games, so try more bones"
}

test "a town is named after the place where we live" with scenarios {
  facts = "town | Priya | Much Wenlock\n"
  stdout = """
    The Country on the Rug, seed 2

    1. Mum’s Practice Go (I2)
      Flicked by Mum from I1; off Mum’s Supper Plateau; over Mum’s Shortcut; off the hem; at rest as sheep.

    2. Dad’s Practice Go (F1)
      Flicked by Dad from J6; over Great Cat Pass; off the Sitting-Down Hills; struck by bone 3 at Much Wenlock; at rest as camels.

    3. Priya’s So-Called Accident (H8)
      Flicked by Priya from D8; into bone 2 at Much Wenlock; off the High Purrenees; at rest as horses.

    4. Mum’s Eviction (F3)
      Flicked by Mum from A2; off the hem; struck by bone 5 at Much Arguing; camels, marooned.

    5. Dad’s Second Attempt (C1)
      Flicked by Dad from E1; into bone 4 at Much Arguing; at rest as horses.

    6. Priya’s Wild Flick (D5)
      Flicked by Priya from A4; through the air; into the tea; camels, marooned.

    The Sea of Priya’s Regret (D5)
      Tea, until Priya flicked bone 6. It maroons 2 herds of camels.

    Much Wenlock (G5)
      Founded when Priya’s bone 3 hit Dad’s bone 2.

    Much Arguing (D2)
      Founded when Dad’s bone 5 hit Mum’s bone 4.

    Mum’s Shortcut (I3)
      Opened when Mum’s bone 1 went over the Bad Knee Range.

    Great Cat Pass (I6)
      Opened when Dad’s bone 2 went over the High Purrenees.

    The High Purrenees (I6)
      Kneaded up by the cat, whom Priya let in.

    The Sitting-Down Hills (G7)
      Raised when Mum sat down all at once.

    Sierra Elbow (C7)
      Raised when Dad leaned on one elbow to give advice.

    The Bad Knee Range (I3)
      Raised when Priya knelt on the felt for a better look.

    The Source of the Tea (E6)
      Priya put the tea down here, where it would be safe.

    The Immovable Cat (H5)
      Priya let the cat in. It has not recognized any border since.

    Mum’s Supper Plateau (G3)
      Set down by Mum, just for a moment.

    Priya’s Other Slipper (F2)
      Kicked off by Priya, who is still looking for it.

    """
  with_tool(() => {
    expect run_at_home(facts, "-s 2 -b 6 --story Mum Dad Priya") == CommandResult { stdout }
  })
}

test "a town's name is tidied, and its opening The is lowered on its roads" with scenarios {
  facts = "town|Dad|  The   Hague \n"
  stdout = """
    The Country on the Rug, seed 3

    1. Mum’s Demonstration (F3)
      Flicked by Mum from H8; over Mum’s Shortcut; off the High Purrenees; struck by bone 3 at Lower Sorry; off Priya’s Improvements; struck by bone 5 at the Hague; at rest as camels.

    2. Dad’s Demonstration (J1)
      Flicked by Dad from E1; over Great Cat Pass; off the hem; at rest as goats.

    3. Priya’s Practice Go (I8)
      Flicked by Priya from J5; into bone 1 at Lower Sorry; off the hem; at rest as sheep.

    4. Mum’s Second Attempt (A5)
      Flicked by Mum from A3; off the Great Tangle; at rest as horses.

    5. Dad’s So-Called Accident (G3)
      Flicked by Dad from D8; into bone 1 at the Hague; off the High Purrenees; at rest as horses.

    6. Priya’s Wild Flick (F5)
      Flicked by Priya from B8; through the air; into the tea; camels, marooned.

    The Lukewarm Sea (F5)
      Tea, until Priya flicked bone 6. It maroons 1 herd of camels.

    Lower Sorry (I7)
      Founded when Priya’s bone 3 hit Mum’s bone 1.

    The Hague (H5)
      Founded when Dad’s bone 5 hit Mum’s bone 1.

    Mum’s Shortcut (H7)
      Opened when Mum’s bone 1 went over Priya’s Improvements.

    Great Cat Pass (I4)
      Opened when Dad’s bone 2 went over the High Purrenees.

    The High Purrenees (I4)
      Kneaded up by the cat, whom Dad let in.

    The Bad Knee Range (B7)
      Raised when Mum knelt on the felt for a better look.

    Dad’s Hidden Crumb Hills (F2)
      Raised when Dad swept something under the rug.

    Priya’s Improvements (H7)
      Raised when Priya tried to pull the rug flat.

    Dad’s Empty Bowl (F6)
      Dad put the tea down here, where it would be safe.

    The Great Cat (I3)
      Dad let the cat in. It has not recognized any border since.

    The Great Tangle (C3)
      Dropped by Priya in the middle of a row.

    Priya’s Other Slipper (C5)
      Kicked off by Priya, who is still looking for it.

    """
  with_tool(() => {
    expect run_at_home(facts, "-s 3 -b 6 --story Mum Dad Priya") == CommandResult { stdout }
  })
}

test "our town is its founder's first in the gazetteer, whoever owns the bones" with scenarios {
  facts = "town | Priya | Дархан\n"
  stdout = """
    The Country on the Rug, seed 257

    1. Mum’s Demonstration (E5)
      Flicked by Mum from B8; over Great Cat Pass; struck by bone 3 at Lower Sorry; into bone 2 at Дархан; camels, marooned.

    2. Dad’s Eviction (E3)
      Flicked by Dad from C1; over Is That Allowed Pass; off the hem; struck by bone 1 at Дархан; at rest as horses.

    3. Priya’s Demonstration (C1)
      Flicked by Priya from A6; into bone 1 at Lower Sorry; struck by bone 4 at Priya’s Grievance; at rest as goats.

    4. Mum’s Revenge (A4)
      Flicked by Mum from A2; into bone 3 at Priya’s Grievance; at rest as sheep.

    5. Dad’s Second Attempt (F8)
      Flicked by Dad from J6; over Dad’s Leap; off Mum’s Empty Bowl; at rest as camels.

    6. Priya’s Wild Flick (F5)
      Flicked by Priya from F1; through the air; into the tea; camels, marooned.

    The Sea of Priya’s Regret (F5)
      Tea, until Priya flicked bone 6. It maroons 2 herds of camels.

    Дархан (D4)
      Founded when Priya’s flick sent Mum’s bone 1 into Dad’s bone 2.

    Lower Sorry (C4)
      Founded when Priya’s bone 3 hit Mum’s bone 1.

    Priya’s Grievance (A2)
      Founded when Mum’s bone 4 hit Priya’s bone 3.

    Great Cat Pass (C7)
      Opened when Mum’s bone 1 went over the Clawback Range.

    Is That Allowed Pass (F2)
      Opened when Dad’s bone 2 went over Mount Priya’s Knee.

    Dad’s Leap (I6)
      Opened when Dad’s bone 5 went over Sierra Elbow.

    The Clawback Range (C7)
      Kneaded up by the cat, whom Mum let in.

    The Sitting-Down Hills (I3)
      Raised when Mum sat down all at once.

    Sierra Elbow (I6)
      Raised when Dad leaned on one elbow to give advice.

    Mount Priya’s Knee (F2)
      Raised when Priya knelt on the felt for a better look.

    Mum’s Empty Bowl (G6)
      Mum put the tea down here, where it would be safe.

    Sovereign Territory of the Cat (C6)
      Mum let the cat in. It has not recognized any border since.

    The Lost Slipper of Mum (D3)
      Kicked off by Mum, who is still looking for it.

    Priya’s Impenetrable Wool (B4)
      Dropped by Priya in the middle of a row.

    """
  with_tool(() => {
    expect run_at_home(facts, "-s 257 -b 6 --story Mum Dad Priya") == CommandResult { stdout }
  })
}

test "the town's founder follows a tea line that comes later" with scenarios {
  facts = "town | Mum | Much Wenlock\npet | Priya | dog | Biscuit\nhabit | Mum | The Yoga Alps | tried a headstand\ntea | Dad\n"
  stdout = """
    The Country on the Rug, seed 6

    1. Priya’s Overshoot (A8)
      Flicked by Priya from A4; over Meant-to-Do-That Gap; off the hem; at rest as goats.

    2. Mum’s Demonstration (F7)
      Flicked by Mum from I8; over Is That Allowed Pass; struck by bone 3 at Much Arguing; over Too Hard Pass; struck by bone 4 at Lower Pardon; at rest as sheep.

    3. Dad’s So-Called Accident (G3)
      Flicked by Dad from J7; off Sierra Elbow; into bone 2 at Much Arguing; off the hem; struck by bone 5 at Much Wenlock; off Port I’d Only Just Poured That; at rest as horses.

    4. Priya’s Apology to Biscuit (G6)
      Flicked by Priya from E1; off Sovereign Territory of Biscuit; into bone 2 at Lower Pardon; camels, marooned.

    5. Mum’s Second Attempt (E5)
      Flicked by Mum from G1; into bone 3 at Much Wenlock; camels, marooned.

    6. Dad’s Wild Flick (F5)
      Flicked by Dad from G8; through the air; into the tea; camels, marooned.

    The Sea of Dad’s Regret (F5)
      Tea, until Dad flicked bone 6. It maroons 3 herds of camels.

    Much Arguing (J6)
      Founded when Dad’s bone 3 hit Mum’s bone 2.

    Lower Pardon (F6)
      Founded when Priya’s bone 4 hit Mum’s bone 2.

    Much Wenlock (G3)
      Founded when Mum’s bone 5 hit Dad’s bone 3.

    Meant-to-Do-That Gap (D7)
      Opened when Priya’s bone 1 went over the Yoga Alps.

    Is That Allowed Pass (I7)
      Opened when Mum’s bone 2 went over Sierra Elbow.

    Too Hard Pass (I5)
      Opened when Dad’s flick sent Mum’s bone 2 over the Sitting-Down Hills.

    Mount Biscuit (D3)
      Dug up by Biscuit, whom Priya let in.

    The Yoga Alps (D7)
      Raised when Mum tried a headstand.

    The Sitting-Down Hills (I5)
      Raised when Dad sat down all at once.

    Sierra Elbow (I7)
      Raised when Priya leaned on one elbow to give advice.

    Port I’d Only Just Poured That (G4)
      Mum put the tea down here, where it would be safe.

    Sovereign Territory of Biscuit (C4)
      Priya let in Biscuit the dog, who has not recognized any border since.

    The Dumpling Uplands (C5)
      Set down by Dad, just for a moment.

    Priya’s Impenetrable Wool (H2)
      Dropped by Priya in the middle of a row.

    """
  with_tool(() => {
    expect run_at_home(facts, "-s 6 -b 6 --story Mum Dad Priya") == CommandResult { stdout }
  })
}

test "our town is never under Tea" with scenarios {
  facts = "town | Mum | Ashby-de-la-Zouch\n"
  stdout = """
    The Country on the Rug, seed 132

    1. Mum’s Eviction (G2)
      Flicked by Mum from J6; over Is That Allowed Pass; off Cape Slipper; struck by bone 3 at You Jogged Me; struck by bone 3 at Ashby-de-la-Zouch; camels, marooned.

    2. Dad’s Scenic Route (E5)
      Flicked by Dad from A7; over Too Hard Pass; off the Dumpling Uplands; struck by bone 5 at Nobody Saw; camels, marooned.

    3. Priya’s Practice Go (H2)
      Flicked by Priya from H1; off the hem; into bone 1 at You Jogged Me; struck by bone 4 at Lower Sorry-under-Tea; into bone 1 at Ashby-de-la-Zouch; at rest as sheep.

    4. Mum’s So-Called Accident (J5)
      Flicked by Mum from E8; over Mum’s Leap; into bone 3 at Lower Sorry-under-Tea; at rest as sheep.

    5. Dad’s Second Attempt (E1)
      Flicked by Dad from A3; over Great Cat Pass; into bone 2 at Nobody Saw; at rest as horses.

    6. Priya’s “Watch This” (G4)
      Flicked by Priya from A2; through the air; into the tea; camels, marooned.

    The Sea of Oh, Priya (G4)
      Tea, until Priya flicked bone 6. It maroons 3 herds of camels.

    You Jogged Me (H4)
      Founded when Priya’s bone 3 hit Mum’s bone 1.

    Ashby-de-la-Zouch (H3)
      Founded when Mum’s flick sent Priya’s bone 3 into Mum’s bone 1.

    Lower Sorry-under-Tea (H4)
      Founded when Mum’s bone 4 hit Priya’s bone 3.

    Nobody Saw (D3)
      Founded when Dad’s bone 5 hit Dad’s bone 2.

    Is That Allowed Pass (I7)
      Opened when Mum’s bone 1 went over the Bad Knee Range.

    Too Hard Pass (B6)
      Opened when Dad’s bone 2 went over Mum’s Hidden Crumb Hills.

    Mum’s Leap (F7)
      Opened when Mum’s bone 4 went over the Elbows of Dad.

    Great Cat Pass (C3)
      Opened when Dad’s bone 5 went over the Clawback Range.

    The Clawback Range (C3)
      Kneaded up by the cat, whom Priya let in.

    Mum’s Hidden Crumb Hills (B6)
      Raised when Mum swept something under the rug.

    The Elbows of Dad (F7)
      Raised when Dad leaned on one elbow to give advice.

    The Bad Knee Range (I6)
      Raised when Priya knelt on the felt for a better look.

    Port I’d Only Just Poured That (E3)
      Dad put the tea down here, where it would be safe.

    The Immovable Cat (C5)
      Priya let the cat in. It has not recognized any border since.

    The Dumpling Uplands (C7)
      Set down by Mum, just for a moment.

    Cape Slipper (H7)
      Kicked off by Priya, who is still looking for it.

    """
  with_tool(() => {
    expect run_at_home(facts, "-s 132 -b 6 --story Mum Dad Priya") == CommandResult { stdout }
  })
}
