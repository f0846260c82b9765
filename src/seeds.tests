// With six bones, Mum founds a town with seed 132, but not with 2.
fn choose_among(draws: [Int]) -> Int {
  for seed in draws { Random.below.answer_next(seed) }
  players: Family = ["Mum", "Dad", "Priya"]
  choose_game(none, players, 6, household.parse("\ntown | Mum | Ely", players)).seed
}

test "the first seed that has the town is used, even if it's the twentieth" {
  set_time_limit(120s)
  expect choose_among(List.filled(each(0, 1, 19), 2) + [132]) == 132
}

test "a town that twenty seeds lack is refused" {
  set_time_limit(120s)
  refusal = "{choose_among(List.filled(20, 2))}" catch e { "{e}" }
  expect refusal == "line 2: no town is founded by Mum in any of 20 games, so try more bones"
}
