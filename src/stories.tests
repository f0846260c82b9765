// Compares whole runs of `--story` with the files in stories/.
import server/scenarios { CommandResult, run_command }
import ./main { run_at_home, with_tool }

const stories: [(Str, Str)] = embed "stories/"

// With no `facts`, the run has no household file.
fn expect_story(name: Str, arguments: Str, facts: Str? = none) {
  story = stories.first_where(((file, _)) => file == "{name}.txt") else panic("no such story")
  with_tool(() => {
    line = "--story {arguments}"
    ran = if facts is some(file) { run_at_home(file, line) } else { run_command(line) }
    expect ran == CommandResult { stdout: story.1 }
  })
}

test "a pass is the fault of whoever knocked the bone over the range" with scenarios {
  expect_story("pass_blame", "-s 18 -b 4")
}

test "a town is the fault of whoever knocked one bone into the other" with scenarios {
  expect_story("town_blame", "-s 48 -b 4")
}

test "a bone that's struck on two turns carries a different player's blow each time"
    with scenarios {
  expect_story("struck_twice", "-s 131 -b 5")
}

test "a name is tidied before it's counted" with scenarios {
  expect_story("tidied_name", "-s 1 -b 1 '  Great-Great-Grandmother Энхтуяа   the Wise '")
}

test "the turns go round so that the one who always upsets the tea does" with scenarios {
  expect_story("tea", "-s 6 -b 5 Mum Dad Priya", "tea | Mum\n")
}

test "the pet replaces the stock cat everywhere" with scenarios {
  expect_story("pet_dog", "-s 116 -b 5 Mum Dad Priya", "pet | Priya | dog | Biscuit\n")
}

test "a pet cat kneads, and the stock family can have a household" with scenarios {
  facts = """
    pet | Little Bat | cat | Муур
    tea | Saraa
    habit | Little Bat | The Somersaults | showed everyone a somersault

    """
  expect_story("pet_cat", "-s 3 -b 1", facts)
}

test "things and habits are told in the household's own words" with scenarios {
  facts = "# Our house\n\nthing | Dad | glasses | Cape Spectacles | put his glasses down\r\n"
    + "  habit|Mum|The   Yoga Alps|tried a headstand\n  # Priya denies this one.\n"
    + "thing | Priya | teddy | The Bear & <Friends> | said she’d tidy up later!\n"
    + "habit | Dad | Remote Heights | looked for the remote."
  expect_story("own_words", "-s 17 -b 5 Mum Dad Priya", facts)
}

test "every kind of fact can be in one file, in any order" with scenarios {
  facts = """
    tea | Priya
    habit | Dad | The Snoring Hills | was only resting his eyes
    thing | Mum | book | Overdue Point | lost her place
    pet | Dad | rabbit | The Beast

    """
  expect_story("every_fact", "-s 177 -b 5 Mum Dad Priya", facts)
}

test "a town is named after the place where we live" with scenarios {
  expect_story("town", "-s 2 -b 6 Mum Dad Priya", "town | Priya | Much Wenlock\n")
}

test "a town's name is tidied, and its opening The is lowered on its roads" with scenarios {
  expect_story("town_tidied", "-s 3 -b 6 Mum Dad Priya", "town|Dad|  The   Hague \n")
}

test "our town is its founder's first in the gazetteer, whoever owns the bones" with scenarios {
  expect_story("town_first", "-s 257 -b 6 Mum Dad Priya", "town | Priya | Дархан\n")
}

test "the town's founder follows a tea line that comes later" with scenarios {
  facts = """
    town | Mum | Much Wenlock
    pet | Priya | dog | Biscuit
    habit | Mum | The Yoga Alps | tried a headstand
    tea | Dad

    """
  expect_story("town_after_tea", "-s 6 -b 6 Mum Dad Priya", facts)
}

test "our town is never under Tea" with scenarios {
  expect_story("town_under_tea", "-s 132 -b 6 Mum Dad Priya", "town | Mum | Ashby-de-la-Zouch\n")
}

test "a range gives up its name to our town" with scenarios {
  facts = "town | Priya | The Sitting-Down Hills\n"
  expect_story("town_takes_name", "-s 2 -b 6 Mum Dad Priya", facts)
}

test "a pass and a town give up their names to a habit and a thing" with scenarios {
  facts = """
    habit | Mum | Great Cat Pass | chased the cat
    thing | Dad | teddy | Lower Sorry | dropped Ted

    """
  expect_story("habit_takes_name", "-s 2 -b 6 Mum Dad Priya", facts)
}

test "a third thing is a further hazard" with scenarios {
  facts = """
    thing | Dad | glasses | Cape Spectacles | put his glasses down
    thing | Mum | book | Overdue Point | lost her place
    thing | Priya | phone | The Low Battery | left it charging

    """
  expect_story("further_thing", "-s 7 -b 4 Mum Dad Priya", facts)
}

test "the turns go round when two players share a name" with scenarios {
  expect_story("tea_two_jos", "-s 1 -b 7 Jo Mum Jo", "tea | Mum\n")
}

test "a flick that would reuse a pass isn't played" with scenarios {
  set_time_limit(120s)
  expect_story("own_passes", "-s 11794 -b 16 Mum Dad Priya Gran Jo")
}

test "the last seed and number of bones tell the story" with scenarios {
  expect_story("pass_blame", "-s 1 -b 9 --seed 18 --bones 4")
}
