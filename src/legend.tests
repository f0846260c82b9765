import ./country { Event, Feature, Landmark }

fn town_with(cause: Str) -> Entry {
  feature = Feature.town(Event { bone: 0, leg: 0 })
  Entry { landmark: Landmark { feature, at: point(0.0, 0.0), culprit: 0 }, name: "Sorry", cause }
}

test "a bone's number isn't left on a line alone" {
  entry = town_with("Founded when Little Bat’s bone 4 hit Saraa’s bone 3.")
  expect set(entry).cause == ["Founded when Little Bat’s bone 4 hit Saraa’s", "bone 3."]
}
