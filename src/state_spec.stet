// What's true of all the rows, where `State.rules` only looks at those that a change edits. It's
// proved of a new server and after every change, and never runs.
part of state

pub spec fn State.is_valid(self) -> Bool { @proposals_stay_on_sheets() and @map_was_proposed() }

pub proof fn new_state_is_valid() { claim State {}.is_valid() }

spec fn State.proposals_stay_on_sheets(self) -> Bool {
  every id: Text {
    if @proposals.row(id) is some(proposal) and proposal.drawing is some(drawn) {
      @grid is some(layout) and stays_on(layout, proposal.sheet, drawn)
    }
  }
}

spec fn State.map_was_proposed(self) -> Bool {
  every key: (SheetId, Text) {
    if @features.row(key) is some(feature) {
      @proposals.row(feature.proposal_id) is some(proposal)
        and proposal.sheet == key.0
        and proposal.drawing == feature.drawing
    }
  }
}

// No drawing on the map leaves its sheet, whatever has been merged and however the grid was set.
pub proof fn map_stays_on_sheets(state: State, sheet: SheetId, id: Text) {
  require state.is_valid()
  claim if state.features.row((sheet, id))?.drawing is some(drawn) {
    state.grid is some(layout) and stays_on(layout, sheet, drawn)
  }
}
