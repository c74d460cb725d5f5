// Why two circles never take more than one turn each. Nothing here runs.
part of fronts

// How far a circle reaches past its center, at this offset along the edge.
spec fn bulge(tolerance: Tolerance, offset: Int) -> Int {
  opaque
  square = tolerance * tolerance - offset * offset
  if square < 0 { return 0 }
  chord(square, square.isqrt())
}

spec fn is_ahead(tolerance: Tolerance, a: Spot, b: Spot, along: Int) -> Bool {
  -tolerance <= along - a.along <= tolerance
    and bulge(tolerance, along - a.along) - fineness * a.away
      > bulge(tolerance, along - b.along) - fineness * b.away
}

// A spot that just one of the two meets is the later one's from this position on.
spec fn takes_over_at(tolerance: Tolerance, earlier: Spot, later: Spot, from: Int) -> Bool {
  every spot: Spot {
    by_later = meet_across(tolerance, later, spot)
    if meet_across(tolerance, earlier, spot) != by_later { by_later == (spot.along >= from) }
  }
}

proof fn lead_changes_once(tolerance: Tolerance, earlier: Spot, later: Spot, from: Int) {
  require earlier.along <= later.along
  require from <= later.along - tolerance or is_ahead(tolerance, earlier, later, from - 1)
  require from > earlier.along + tolerance
    or (from >= later.along - tolerance and not is_ahead(tolerance, earlier, later, from))
  claim takes_over_at(tolerance, earlier, later, from)

  prove every spot: Spot {
    by_later = meet_across(tolerance, later, spot)
    if meet_across(tolerance, earlier, spot) != by_later { by_later == (spot.along >= from) }
  } by {
    bulge_decides(tolerance, earlier, spot)
    bulge_decides(tolerance, later, spot)  // So the one that meets the spot is ahead there.
    gap = later.along - earlier.along
    if spot.along >= from {
      bulge_is_concave(tolerance, from - later.along, spot.along - later.along, gap)
    } else {
      bulge_is_concave(tolerance, spot.along - later.along, from - 1 - later.along, gap)
    }
  }
}

// No answer is changed by rounding.
proof fn bulge_decides(tolerance: Tolerance, end: Spot, spot: Spot) {
  claim meet_across(tolerance, end, spot)
    == (-tolerance <= spot.along - end.along <= tolerance
      and fineness * (end.away + spot.away) <= bulge(tolerance, spot.along - end.along))

  offset = spot.along - end.along
  if -tolerance <= offset <= tolerance {
    square = tolerance * tolerance - offset * offset
    prove meet_across(tolerance, end, spot) == (end.away + spot.away <= square.isqrt())
  }
}

// The straight line that stands in for the square root between `root` and `root + 1`.
spec fn chord(square: Int, root: Int) -> Int {
  opaque
  if root < 0 { return 0 }
  (square + root * root + root) * fineness / (2 * root + 1)
}

proof fn chord_rounds_to_root(square: Int, root: Int) {
  require 0 <= root, root * root <= square < (root + 1) * (root + 1)
  claim fineness * root <= chord(square, root) < fineness * (root + 1)
}

proof fn own_chord_is_lowest(square: Int, root: Int, other: Int) {
  require 0 <= root, 0 <= other, root * root <= square < (root + 1) * (root + 1)
  claim chord(square, root) * (2 * other + 1) <= (square + other * other + other) * fineness

  chord_rounds_to_root(square, root)

  // Going to the other chord adds this much room, and its two factors have the same sign.
  prove (other - root) * ((other + root + 1) * fineness - 2 * chord(square, root)) >= 0
}

// From one position to the next, the circle bends by more than the rounding can hide.
proof fn bulge_bends(tolerance: Tolerance, offset: Int) {
  require -tolerance < offset < tolerance
  claim bulge(tolerance, offset - 1) + bulge(tolerance, offset + 1) <= 2 * bulge(tolerance, offset)

  root = (tolerance * tolerance - offset * offset).isqrt()
  before = tolerance * tolerance - (offset - 1) * (offset - 1)
  after = tolerance * tolerance - (offset + 1) * (offset + 1)
  own_chord_is_lowest(before, before.isqrt(), root)
  own_chord_is_lowest(after, after.isqrt(), root)
}

// So a circle that is `gap` further along only ever gains on the other.
proof fn bulge_is_concave(tolerance: Tolerance, low: Int, high: Int, gap: Int) {
  claim if -tolerance <= low <= high and 0 <= gap and high + gap <= tolerance {
    bulge(tolerance, high + gap) - bulge(tolerance, high)
      <= bulge(tolerance, low + gap) - bulge(tolerance, low)
  }

  decreases high - low + gap

  if -tolerance <= low < high and 0 < gap and high + gap <= tolerance {
    if gap > 1 {
      bulge_is_concave(tolerance, low, high, 1)
      bulge_is_concave(tolerance, low + 1, high + 1, gap - 1)
    } else {
      bulge_is_concave(tolerance, low, high - 1, 1)
      bulge_bends(tolerance, high)
    }
  }
}
