// Finds the ends that the report may offer as a crossing's intended partner. It borrows the check's
// indexes, but none of it is proved, and whether an edition closes never depends on it.
part of matching

// Visits the sheet's ends that are near an edge and still free: first the crossings, and then the
// others, each in order of their features. That order settles the report's ties.
pub fn each_candidate(layout: Grid, features: FeatureTable, sheet: SheetId, visit: fn(LineEnd)) {
  each_crossing_candidate(layout, features, sheet, visit)
  each_spare_candidate(layout, features, sheet, visit)
}

// A crossing is free if it has no partner itself.
fn each_crossing_candidate(
  layout: Grid,
  features: FeatureTable,
  sheet: SheetId,
  visit: fn(LineEnd),
) {
  var around = Surroundings {}
  each_end(layout, features, sheet, end => {
    if around.lacks_partner(layout, features, end) { visit(end) }
  })
}

// An end that crosses nothing, such as a marked one, is free if no crossing has it as its partner.
fn each_spare_candidate(layout: Grid, features: FeatureTable, sheet: SheetId, visit: fn(LineEnd)) {
  var arrivals = Map<Side, Reaches>()
  each_end(layout, features, sheet, end => {
    is_spare = end.neighbors(layout).is_empty() and not Side.all.any(side => {
      reaches = arrivals.get_or_insert_by(side, () => arrivals_at(layout, features, sheet, side))
      is_met(layout, reaches, end, end.spot_by(layout, sheet, side))
    })

    if is_spare { visit(end) }
  })
}

// Returns the reaches of the crossings that come to the sheet from beyond this side.
fn arrivals_at(layout: Grid, features: FeatureTable, sheet: SheetId, side: Side) -> Reaches {
  var reaches = Reaches()
  for other in layout.touching_sheets(sheet, nearby => sheet.side_facing(nearby) == side) {
    each_end(layout, features, other, end => {
      if end.neighbors(layout).has(sheet) {
        add_reach(edit reaches, layout, end, end.spot_by(layout, sheet, side))
      }
    })
  }

  tidy(layout, edit reaches)
  reaches
}

fn each_end(layout: Grid, features: FeatureTable, sheet: SheetId, visit: fn(LineEnd)) {
  for row in features.all().under(sheet) {
    (_, feature_id) = row.key()
    for end in row.read(feature => ends_near_edges(layout, sheet, feature_id, feature)) {
      visit(end)
    }
  }
}
