// A quick way to ask whether any of the ends on one side of a straight edge is within the tolerance
// of a spot on its other side, however they crowd together.
//
// Each end reaches over the edge in a circle. The circles are all the same size, so as you go along
// the edge, they take turns at reaching furthest, in the order of their centers. A front lists
// those turns, and a spot only has to be compared with the end whose turn it is.
part fronts_spec

import ./grid { Coordinate, Tolerance }

// A position along the edge, and a distance from it.
pub data Spot { along: Coordinate, away: Coordinate }

// The two are on opposite sides of the edge.
pub spec fn meet_across(tolerance: Tolerance, end: Spot, spot: Spot) -> Bool {
  opaque
  (along, across) = (spot.along - end.along, spot.away + end.away)
  along * along + across * across <= tolerance * tolerance
}

// The end's turn begins at this position along the edge, which `tidy` works out.
pub data Turn { end: Spot, from: Int = 0 }

pub spec fn is_covered(tolerance: Tolerance, front: [Turn], spot: Spot) -> Bool {
  any turn in front { meet_across(tolerance, turn.end, spot) }
}

// Its turns take up the whole edge, in order. An end meets whatever an earlier one does once its
// turn has begun, and whatever a later one does until its turn is over.
pub spec fn is_tidy(tolerance: Tolerance, front: [Turn]) -> Bool {
  (front.size == 0 or front[0].from == 0) and every i in 0..front.size {
    every j in i + 1..front.size {
      front[i].from <= front[j].from and every spot: Spot {
        by_earlier = meet_across(tolerance, front[i].end, spot)
        by_later = meet_across(tolerance, front[j].end, spot)
        (by_later or not by_earlier or spot.along < front[j].from)
          and (by_earlier or not by_later or spot.along >= front[i + 1].from)
      }
    }
  }
}

// Puts the ends in order, gives each its turn, and leaves out those that never have one.
pub fn tidy(tolerance: Tolerance, edit front: List<Turn>) {
  claim is_tidy(tolerance, front)
  claim every spot: Spot {
    is_covered(tolerance, front, spot) == is_covered(tolerance, old front, spot)
  }

  front.sort_by_int(turn => turn.end.along)
  var kept = List<Turn>()
  for done, turn in front {
    invariant every spot: Spot {
      is_covered(tolerance, kept, spot) == is_covered(tolerance, front[..done], spot)
    }

    add_last(tolerance, edit kept, turn.end)
  }

  front = kept
}

fn add_last(tolerance: Tolerance, edit front: List<Turn>, end: Spot) {
  proved require is_tidy(tolerance, front)
  proved require every turn in front { turn.end.along <= end.along }
  claim is_tidy(tolerance, front)
  claim every turn in front { turn.end.along <= end.along }
  claim every spot: Spot {
    is_covered(tolerance, front, spot)
      == (is_covered(tolerance, old front, spot) or meet_across(tolerance, end, spot))
  }

  var from = 0
  while front.last() is some(last) {
    start = takeover(tolerance, last.end, end)
    if start > last.from {
      from = start
      break
    }

    _ = front.pop()  // It's overtaken before its turn begins.
  }

  front.push(Turn { end, from })
}

pub fn covers(tolerance: Tolerance, front: [Turn], spot: Spot) -> Bool {
  claim if is_tidy(tolerance, front) { result == is_covered(tolerance, front, spot) }

  started = front.partition_point(turn => turn.from <= spot.along)
  end = front.get(started - 1)?.end else return false
  (along, across) = (i128(spot.along - end.along), i128(spot.away + end.away))
  along * along + across * across <= tolerance * tolerance
}

// Returns the position from which `later` reaches at least as far as `earlier`.
fn takeover(tolerance: Tolerance, earlier: Spot, later: Spot) -> Int {
  proved require earlier.along <= later.along
  claim takes_over_at(tolerance, earlier, later, result)

  if earlier.away == later.away { return (earlier.along + later.along + 1) / 2 }

  // Only one of them reaches anything outside this stretch. The answer is nearly always where the
  // circles cross or at one end of it, and trying those first leaves nothing to search.
  var low = later.along - tolerance, high = earlier.along + tolerance + 1, tries = 0
  guess = estimate_crossing(tolerance, earlier, later)
  likely = [guess, guess + 1, low, high - 1]
  while low < high {
    // Once a bound has moved, `earlier` is ahead just below `low`, and isn't at `high`.
    invariant (low == later.along - tolerance or is_ahead(tolerance, earlier, later, low - 1))
      and (high == earlier.along + tolerance + 1 or not is_ahead(tolerance, earlier, later, high))

    along = (likely.get(tries) else ((low + high) / 2)).clamp(low, high - 1)
    tries += 1
    if reaches_further(tolerance, earlier, later, along) { low = along + 1 } else { high = along }
  }

  proof lead_changes_once(tolerance, earlier, later, low)
  low
}

// Returns about where the two circles cross. No answer depends on this being right.
fn estimate_crossing(tolerance: Tolerance, earlier: Spot, later: Spot) -> Int {
  (gap, lag) = (F64(later.along - earlier.along), F64(later.away - earlier.away))
  scale = max(F64(tolerance * tolerance) / (gap * gap + lag * lag) - 0.25, 0.0).sqrt()
  earlier.along + (gap / 2.0 + lag * scale).floor().to_int_clamped(-tolerance, tolerance)
}

// A tie in whole units is settled in this many parts of one. Otherwise two wide circles could tie
// in many places, and a search wouldn't know which way to go.
const fineness = 1 << 32

// Returns whether a's circle reaches further over the edge than b's, at a position that both span.
fn reaches_further(tolerance: Tolerance, a: Spot, b: Spot, along: Int) -> Bool {
  require (along - a.along).abs() <= tolerance and (along - b.along).abs() <= tolerance
  claim result == is_ahead(tolerance, a, b, along)

  a_square = tolerance * tolerance - (along - a.along) * (along - a.along)
  b_square = tolerance * tolerance - (along - b.along) * (along - b.along)
  (a_root, b_root) = (a_square.isqrt(), b_square.isqrt())

  // The parts of a unit can't overturn a difference in whole units.
  proof {
    chord_rounds_to_root(a_square, a_root)
    chord_rounds_to_root(b_square, b_root)
  }

  if a_root - a.away != b_root - b.away { return a_root - a.away > b_root - b.away }
  fine_root(a_square, a_root) - fine_root(b_square, b_root) > i128(a.away - b.away) * fineness
}

// Returns a square root in parts of a unit, by interpolating between whole roots.
fn fine_root(square: Int, root: Size) -> i128 {
  claim result == chord(square, root)

  i128(square + root * root + root) * fineness / (2 * root + 1)
}
