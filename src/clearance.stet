// The check that an edition has to pass. Only this module can make a Clearance, and an Edition can
// only be made from one.
import server/store
import ./grid { Grid }
import ./matching { LineEnd }
import ./matching_spec { is_mismatch }
import ./state { State }

// Says that the map had no mismatches on this grid, as it was after `merge_count` merges.
pub type Clearance {
  pub readonly edition: Int,
  pub readonly merge_count: Size,
  pub readonly grid: Grid,
  pub readonly inspected: ProofOnly<State>,
}
  claim @inspected.merge_count == @merge_count and @inspected.grid == @grid
  claim @edition == @inspected.editions.size() + 1
  claim every end: LineEnd { not is_mismatch(@grid, @inspected.features, end) }

pub type Title = Text where not it.is_blank() and it.size <= 400

// An edition is the map as it was after `merge_count` merges, so closing one copies no features.
pub type Edition {
  pub readonly title: Title,
  pub readonly merge_count: Size,
  pub readonly grid: Grid,
  pub readonly closed_by: Text,
  pub readonly closed_at: Moment,
}

pub Edition is store.Row

pub fn Clearance.to_edition(self, take title: Title, closed_by: Str, closed_at: Moment) -> Edition {
  Edition { title, merge_count: @merge_count, grid: @grid, closed_by, closed_at }
}

pub type Verdict = cleared(Clearance) | blocked(mismatch_count: Int)

pub fn inspect(state: State) -> Verdict {
  claim fails == (state.grid is none)
  claim if succeeds and state.grid is some(current) {
    (result is :cleared(_)) == every end: LineEnd { not is_mismatch(current, state.features, end) }
  }

  claim if succeeds and result is :cleared(cleared) {
    state.grid == cleared.grid
      and cleared.merge_count == state.merge_count
      and identical(cleared.inspected, state)
  }

  layout = state.required_grid()
  unmatched = matching.unmatched_crossings(layout, state.features)
  if unmatched.total > 0 { return :blocked(mismatch_count: unmatched.total) }
  :cleared(Clearance {
    edition: state.editions.size() + 1,
    merge_count: state.merge_count,
    grid: layout,
    inspected: proof_only(state),
  })
}
