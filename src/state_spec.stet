// What's true of all the rows, where `State.rules` only looks at those that a change edits. It's
// proved of a new server and after every change, and never runs.
part of state

type HistoryKey = (SheetId, Text, Int)

pub spec fn State.is_valid(self) -> Bool {
  @proposals_stay_on_sheets()
    and @map_was_proposed()
    and @history_was_merged()
    and @history_ends_in_map()
    and @editions_are_past()
    and @corrections_are_whole()
}

pub proof fn new_state_is_valid() { claim State {}.is_valid() }

spec fn State.proposals_stay_on_sheets(self) -> Bool {
  every id: Text {
    if @proposals.row(id) is some(proposal) and proposal.drawing is some(drawn) {
      @grid is some(layout) and stays_on(layout, proposal.sheet, drawn)
    }
  }
}

spec fn State.map_was_proposed(self) -> Bool {
  every key: (SheetId, Text) {
    if @features.row(key) is some(feature) {
      @proposals.row(feature.proposal_id) is some(proposal)
        and proposal.sheet == key.0
        and proposal.drawing == feature.drawing
    }
  }
}

// No version that a feature has ever had came from a proposal that's withdrawn, or still could be.
spec fn State.history_was_merged(self) -> Bool {
  every key: HistoryKey {
    if @history.row(key) is some(feature) {
      @proposals.row(feature.proposal_id) is some(proposal)
        and proposal.decision?.is_merged == true
        and proposal.withdrawn_at is none
    }
  }
}

pub proof fn map_has_nothing_withdrawn(state: State, sheet: SheetId, id: Text) {
  require state.is_valid()
  claim if state.features.row((sheet, id)) is some(feature) {
    state.proposals.row(feature.proposal_id) is some(proposal) and proposal.withdrawn_at is none
  }
}

// No drawing on the map leaves its sheet, whatever has been merged and however the grid was set.
pub proof fn map_stays_on_sheets(state: State, sheet: SheetId, id: Text) {
  require state.is_valid()
  claim if state.features.row((sheet, id))?.drawing is some(drawn) {
    state.grid is some(layout) and stays_on(layout, sheet, drawn)
  }
}

// Whether nothing replaced the version that this merge made, in the first `merge_count` merges.
pub spec fn State.is_latest(self, merge_count: Int, sheet: SheetId, id: Text, merge: Int) -> Bool {
  merge <= merge_count and every later: Int {
    if merge < later <= merge_count { @history.row((sheet, id, later)) is none }
  }
}

// Whether the history says that the map had this feature, after `merge_count` merges.
pub spec fn State.had(self, merge_count: Int, sheet: SheetId, id: Text, feature: Feature) -> Bool {
  any merge: Int {
    @history.row((sheet, id, merge)) == feature and @is_latest(merge_count, sheet, id, merge)
  }
}

// The working map is the history's last word on each feature.
spec fn State.history_ends_in_map(self) -> Bool {
  (every key: HistoryKey {
    if @history.row(key) is not none {
      key.2 <= @merge_count and @features.row((key.0, key.1)) is not none
    }
  })
    and every key: (SheetId, Text) {
      if @features.row(key) is some(feature) { @had(@merge_count, key.0, key.1, feature) }
    }
}

spec fn State.editions_are_past(self) -> Bool {
  every number: Int {
    if @editions.row(number) is some(edition) { edition.merge_count <= @merge_count }
  }
}

// A correction's parts are just the proposals that name it, and each has the correction's decision,
// or was withdrawn with it.
spec fn State.corrections_are_whole(self) -> Bool {
  (every id: Text {
    if @corrections.row(id) is some(correction) {
      every part_id in correction.proposal_ids { @proposals.row(part_id)?.correction_id == id }
    }
  })
    and every part_id: Text {
      if @proposals.row(part_id) is some(proposal) and proposal.correction_id is some(id) {
        @corrections.row(id) is some(correction)
          and correction.proposal_ids.has(part_id)
          and correction.decision == proposal.decision
          and correction.withdrawn_at == proposal.withdrawn_at
      }
    }
}

// Whether it has all of an earlier State's editions and history, and has only added later merges.
// Every change is proved to give a State that follows the one before.
pub spec fn State.follows(self, earlier: State) -> Bool {
  @merge_count >= earlier.merge_count
    and (every key: HistoryKey {
      if key.2 <= earlier.merge_count { @history.row(key) == earlier.history.row(key) }
    })
    and every number: Int {
      if earlier.editions.row(number) is some(edition) { @editions.row(number) == edition }
    }
}

// So a State follows every one before it, however many changes lie between them.
pub proof fn following_carries_on(first: State, second: State, third: State) {
  claim first.follows(first)
  claim if second.follows(first) and third.follows(second) { third.follows(first) }
}

// Whatever is merged later, the history gives back exactly the working map of an earlier time.
pub proof fn history_replays_map(
  then: State,
  now: State,
  sheet: SheetId,
  id: Text,
  feature: Feature,
) {
  require then.is_valid(), now.follows(then)
  claim now.had(then.merge_count, sheet, id, feature) == (then.features.row((sheet, id)) == feature)
}

spec fn is_up_to(last: store.Prefix<HistoryKey>, key: HistoryKey) -> Bool {
  last.follows(key) or last.covers(key)
}

proof fn versions_are_in_order(sheet: SheetId, id: Text, merge: Int, key: HistoryKey) {
  claim if key.0 == sheet and key.1 == id { is_up_to((sheet, id, merge), key) == (key.2 <= merge) }
}
