// Compares a front with a search of every end.
type Small = Int where 0 <= it <= 40

test "a front agrees with a search of every end" (radius: Small, places: List<(Small, Small)>) {
  // Wide circles that are close together reach almost equally far.
  beyond = each(0, 999_999_000)
  tolerance = radius + beyond
  var front = places.map(((along, away)) => Turn { end: Spot { along, away } })
  tidy(tolerance, edit front)
  for along in 0..=60 by 3 {
    for away in beyond..=tolerance {
      is_met = places.any(end => (end.0 - along).pow(2) + (end.1 + away).pow(2) <= tolerance.pow(2))
      expect covers(tolerance, front, Spot { along, away }) == is_met
    }
  }
}
