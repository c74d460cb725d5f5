// What a reader of an edition gets, at any time after it closed. Nothing here runs.
part of editions

// Whether the edition has this item. `item_for` is proved to show just these.
spec fn gives(state: State, edition: Edition, item: FeatureView) -> Bool {
  state.had(edition.merge_count, item.sheet, item.id, feature_of(item))
}

spec fn feature_of(item: FeatureView) -> Feature {
  Feature { version: item.version, drawing: item.drawing, proposal_id: item.proposal_id }
}

// Whether the edition was closed with this Clearance, and `now` is the same data at any later time.
spec fn was_closed(cleared: Clearance, edition: Edition, now: State) -> Bool {
  edition.merge_count == cleared.merge_count
    and edition.grid == cleared.grid
    and cleared.inspected.is_valid()
    and now.follows(cleared.inspected)
}

// An edition gives exactly the features that were on the map that was cleared.
pub proof fn edition_is_what_was_cleared(
  cleared: Clearance,
  edition: Edition,
  now: State,
  item: FeatureView,
) {
  require was_closed(cleared, edition, now)
  claim gives(now, edition, item)
    == (cleared.inspected.features.row((item.sheet, item.id)) == feature_of(item))

  // The edition reads the history at the merge where the map was inspected.
  state.history_replays_map(cleared.inspected, now, item.sheet, item.id, feature_of(item))
}

// It never shows a feature twice, or in two versions.
pub proof fn edition_has_one_version(
  now: State,
  edition: Edition,
  sheet: SheetId,
  id: Text,
  first: Int,
  second: Int,
) {
  claim if now.history.row((sheet, id, first)) is some(a)
      and now.history.row((sheet, id, second)) is some(b)
      and item_for(now, edition, sheet, id, first, a) returns some(_)
      and item_for(now, edition, sheet, id, second, b) returns some(_) {
    first == second
  }
}

// Its record and its features read the same at any two times.
pub proof fn edition_reads_the_same(then: State, now: State, number: Int, item: FeatureView) {
  require then.is_valid(), now.follows(then)
  claim if then.editions.row(number) is some(edition) {
    now.editions.row(number) == edition and gives(now, edition, item) == gives(then, edition, item)
  }
}

spec fn has_end(item: FeatureView, end: LineEnd) -> Bool {
  end.sheet == item.sheet and end.feature_id == item.id and is_end_of(feature_of(item), end)
}

// Nothing in an edition leaves its sheet, and an unmarked end on or near another has a partner.
pub proof fn edition_has_no_loose_end(
  cleared: Clearance,
  edition: Edition,
  now: State,
  item: FeatureView,
  end: LineEnd,
  neighbor: SheetId,
) {
  require was_closed(cleared, edition, now), gives(now, edition, item)
  claim stays_on(edition.grid, item.sheet, item.drawing)
  claim if has_end(item, end)
      and not end.is_marked
      and neighbor != item.sheet
      and (lies_on(edition.grid, neighbor, end.at)
        or (touch(item.sheet, neighbor) and comes_near(edition.grid, neighbor, end.at))) {
    any onward: FeatureView {
      any other: LineEnd {
        gives(now, edition, onward)
          and has_end(onward, other)
          and is_partner(edition.grid, end, other)
      }
    }
  }

  // The partner that the check found on the map is in the edition too.
  prove every other: LineEnd {
    if is_on_map(cleared.inspected.features, other) {
      any onward: FeatureView { gives(now, edition, onward) and has_end(onward, other) }
    }
  } by {
    if cleared.inspected.features.row((other.sheet, other.feature_id)) is some(feature)
        and feature.drawing is some(drawing) {
      onward = FeatureView {
        id: other.feature_id,
        sheet: other.sheet,
        version: feature.version,
        drawing,
        proposal_id: feature.proposal_id,
      }

      edition_is_what_was_cleared(cleared, edition, now, onward)
    }
  }
}
