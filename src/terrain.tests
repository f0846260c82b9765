import ./geometry { distance_to }
import ./rug { lay_out, ruck_radius }

test "peaks stand on the rucks, and make way for a pass" (seed: Int) {
  rug = lay_out(seed, 4, 9)
  pass = rug.rucks[0].middle()
  var rng = luck.stream(seed, :printing)
  summits = peaks(edit rng, rug, [pass])
  for peak in summits {
    expect rug.rucks.any(ruck => distance_to(ruck.spine, peak.at) < ruck_radius)
    expect distance(peak.at, pass) > 40.0
  }

  for ruck in rug.rucks {
    expect summits.count(peak => distance_to(ruck.spine, peak.at) < ruck_radius) >= 5
  }
}
