import ./country { Event, Feature, Landmark }

fn town_with(cause: Str) -> Entry {
  feature = Feature.town(Event { bone: 0, leg: 0 })
  Entry { landmark: Landmark { feature, at: point(0.0, 0.0), culprit: 0 }, name: "Sorry", cause }
}

test "a bone's number isn't left on a line alone" {
  entry = town_with("Founded when Little Bat’s bone 4 hit Saraa’s bone 3.")
  expect set(entry).cause == ["Founded when Little Bat’s bone 4 hit Saraa’s", "bone 3."]
}

// Each name shifts the rest of the cause along, so that every space comes to the end of a line.
test "no line ends between a bone and its number, wherever they fall" {
  who = each("i", "W").repeat(each(1..=40))
  for number in [1, 9, 10, 300] {
    cause =
      "Founded when {who}’s flick sent Jo’s bone {number} into Al’s bone 2; struck by bone 87."
    lines = set(town_with(cause)).cause
    expect lines.all(line => not line.ends_with("bone") and not line.contains("\u{a0}"))
    expect lines.join("").replace(" ", "") == cause.replace(" ", "")
  }
}
