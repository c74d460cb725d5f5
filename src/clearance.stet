// The check that an edition has to pass. Only this module can make a Clearance, and closing an
// edition takes one.
import ./grid { Grid }
import ./matching { LineEnd }
import ./matching_spec { is_mismatch }
import ./state { State }

// Says that the map had no mismatches on this grid, as it was after `merge_count` merges.
pub type Clearance {
  pub readonly edition: Int,
  pub readonly merge_count: Size,
  pub readonly grid: Grid,
  pub readonly inspected: ProofOnly<State>,
}
  claim @inspected.merge_count == @merge_count and @inspected.grid == @grid
  claim every end: LineEnd { not is_mismatch(@grid, @inspected.features, end) }

pub type Verdict = cleared(Clearance) | blocked(mismatch_count: Int)

pub fn inspect(state: State) -> Verdict {
  claim fails == (state.grid is none)
  claim if succeeds and state.grid is some(current) {
    (result is :cleared(_)) == every end: LineEnd { not is_mismatch(current, state.features, end) }
  }

  claim if succeeds and result is :cleared(cleared) {
    state.grid == cleared.grid
      and cleared.merge_count == state.merge_count
      and identical(cleared.inspected, state)
  }

  layout = state.required_grid()
  unmatched = matching.unmatched_crossings(layout, state.features)
  if not unmatched.is_empty() { return :blocked(mismatch_count: unmatched.size) }
  :cleared(Clearance {
    edition: state.editions.size() + 1,
    merge_count: state.merge_count,
    grid: layout,
    inspected: proof_only(state),
  })
}
