// The edge check by itself, on chosen lines, on crowds of them, and against a slow model.
import tasks
import ./drawing { Drawing, End }

data Stroke {
  sheet: (Int, Int),
  points: List<(Int, Int)>,
  kind: Text = "road",
  name: Text = "A",
  true_ends: List<End> = [],
}

// Returns the positions in `strokes` of the lines that have an unmatched crossing, once for each.
fn unmatched(layout: Grid, strokes: [Stroke]) -> List<Int> {
  var features = store.Table<(SheetId, Text), Feature>()
  for i, stroke in strokes {
    points = stroke.points.map(((x, y)) => Point { x, y })
    drawing = Drawing {
      kind: stroke.kind,
      name: stroke.name,
      geometry: :line(points),
      true_ends: stroke.true_ends,
    }

    sheet = SheetId { column: stroke.sheet.0, row: stroke.sheet.1 }
    expect drawing.fits(layout, sheet)
    features.put((sheet, "{i}"), Feature { version: 1, drawing, proposal_id: "" })
  }

  Unmatched { total, shown, .. } = unmatched_crossings(layout, features, limit: 2 * strokes.size)
  expect total == shown.size
  shown.map(end => end.feature_id.to_int() else panic("it's a position")).sorted()
}

const four_sheets = Grid { columns: 2, rows: 2, sheet_width: 100, sheet_height: 100, tolerance: 5 }

fn to_edge() -> Stroke { Stroke { sheet: (0, 0), points: [(50, 50), (100, 50)] } }
fn onward_from(x: Int, y: Int) -> Stroke { Stroke { sheet: (1, 0), points: [(x, y), (150, 50)] } }

test "a crossing needs a partner of the same type and name" {
  expect unmatched(four_sheets, [to_edge()]) == [0]
  expect unmatched(four_sheets, [to_edge(), onward_from(100, 50)]) == []
  expect unmatched(four_sheets, [to_edge(), Stroke { ..onward_from(100, 50), kind: "path" }])
    == [0, 1]
  expect unmatched(four_sheets, [to_edge(), Stroke { ..onward_from(100, 50), name: each("a", "") }])
    == [0, 1]
}

test "the tolerance is a straight-line distance, and includes its limit" {
  expect unmatched(four_sheets, [to_edge(), onward_from(100, each(45, 55))]) == []
  expect unmatched(four_sheets, [to_edge(), onward_from(100, each(44, 56))]) == [0, 1]
  expect unmatched(four_sheets, [to_edge(), onward_from(103, 54)]) == []
  expect unmatched(four_sheets, [to_edge(), onward_from(104, 54)]) == [0, 1]
}

test "a line on the same sheet is no partner, but a road may fork on the edge" {
  expect unmatched(four_sheets, [to_edge(), to_edge()]) == [0, 1]
  expect unmatched(four_sheets, [to_edge(), onward_from(100, 49), onward_from(100, 51)]) == []
}

test "a line that stops well short, turns back or leaves the territory crosses nothing" {
  points: List<(Int, Int)> = each(
    [(50, 50), (94, 50)],
    [(50, 40), (100, 50), (50, 60)],
    [(50, 40), (100, 40), (100, 60), (50, 60)],
    [(0, 0), (0, 50)],
  )
  expect unmatched(four_sheets, [Stroke { sheet: (0, 0), points }]) == []
}

test "a tolerance that's wider than a sheet still reaches only the sheets that touch" {
  layout = Grid { ..four_sheets, columns: 3, tolerance: 500 }
  beyond = Stroke { sheet: (2, 0), points: [(201, 50), (250, 50)] }
  expect unmatched(layout, [to_edge(), beyond]) == [0, 0, 1, 1]
}

test "at a corner, a partner on any of the other three sheets will do" {
  to_corner = Stroke { sheet: (0, 0), points: [(50, 50), (100, 100)] }
  expect unmatched(four_sheets, [to_corner]) == [0]

  (column, row) = each((1, 0), (0, 1), (1, 1))
  onward = Stroke {
    sheet: (column, row),
    points: [(100, 100), (50 + column * 100, 50 + row * 100)],
  }

  expect unmatched(four_sheets, [to_corner, onward]) == []
}

test "a boundary along the outer border has to continue on the next sheet" {
  west = Stroke { sheet: (0, 0), points: [(0, 0), (100, 0)] }
  expect unmatched(four_sheets, [west]) == [0]
  expect unmatched(four_sheets, [west, Stroke { sheet: (1, 0), points: [(100, 0), (200, 0)] }])
    == []
}

test "the far corner of the largest grid is matched exactly" {
  side = 1_000_000_000
  layout = Grid {
    columns: 10_000,
    rows: 10_000,
    sheet_width: side,
    sheet_height: side,
    tolerance: side - 2,
  }

  (edge, top) = (9_999 * side, 10_000 * side)
  west = Stroke {
    sheet: (9_998, 9_999),
    points: [(edge - 1, top), (edge, top)],
    true_ends: [:first],
  }

  east = Stroke { sheet: (9_999, 9_999), points: [(edge + side - 2, top), (top, top)] }
  expect unmatched(layout, [west, east]) == []
  expect unmatched(Grid { ..layout, tolerance: side - 3 }, [west, east]) == [0]
}

// Checks thousands of lines on two large sheets, with far too little time to try every pair. A test
// counts that time in steps, so it's the same on every machine.
fn count_unmatched_quickly(tolerance: Int, strokes: [Stroke]) -> Int {
  side = 1_000_000_000
  layout = Grid { columns: 2, rows: 1, sheet_width: side, sheet_height: side, tolerance }
  tasks.isolated(limits: tasks.Limits { cpu: :total(200ms) }, () => unmatched(layout, strokes).size)
}

const crowd_size = 5_000

test "a wide tolerance doesn't stall the check" {
  edge = 1_000_000_000
  strokes = List.filled_by(2 * crowd_size, i => {
    (column, y) = (i % 2, i / 2 * 100)
    Stroke { sheet: (column, 0), points: [(column * 2 * edge, y), (edge, y)], name: "Road {y}" }
  })

  expect count_unmatched_quickly(10_000_000, strokes) == 0
}

test "the check is quick and right however the lines crowd together" {
  (tolerance, spacing) = each((5, 0), (10_000, 1), (100_000, 100), (400_000_000, 1))
  are_named = each(true, false)

  // The eastern lines face the western ones, or all just miss them. They end on the edge, or as
  // far short of it as a partner may.
  (shift, gap, expected) = each(
    (0, 0, 0),
    (0, tolerance, 0),
    (crowd_size * spacing + tolerance + 1, 0, 2 * crowd_size),
    (crowd_size * spacing + 1, tolerance, 2 * crowd_size),
  )

  edge = 1_000_000_000
  var strokes = List<Stroke>()
  for i in 0..crowd_size {
    (y, name) = (i * spacing, if are_named { "Road {i}" } else { "" })
    strokes.push(Stroke { sheet: (0, 0), points: [(0, y), (edge, y)], name })
    strokes.push(Stroke { sheet: (1, 0), points: [(2 * edge, y), (edge + gap, y + shift)], name })
  }

  expect count_unmatched_quickly(tolerance, strokes) == expected
}

test "the check is quick and right when crowded ends all stop short, and barely meet or miss" {
  (edge, middle, radius) = (1_000_000_000, 500_000_000, 100_000_000)
  (is_curved, is_met) = (each(true, false), each(true, false))
  var strokes = List<Stroke>()
  for i in 0..crowd_size {
    // The ends are a cluster and an arc around it, or two slanting rows. Either way, an end's
    // nearest is just a radius away, and a box around any few of them comes nearer than that.
    (x, y) = if is_curved {
      (edge - radius / 4, middle)
    } else {
      (edge - radius / 4 - 3 * i, middle + 4 * i)
    }

    up = if is_curved { i * 10_000 } else { radius / 5 * 3 }
    across = (radius * radius - up * up - 1).isqrt() + 1
    strokes.push(Stroke { sheet: (0, 0), points: [(0, y), (x, y)] })
    strokes.push(Stroke { sheet: (1, 0), points: [(2 * edge, y), (x + across, y + up)] })
  }

  tolerance = if is_met { radius + 1 } else { radius - 1 }
  expect count_unmatched_quickly(tolerance, strokes) == if is_met { 0 } else { 2 * crowd_size }
}

// The model is written from the spec's words, for a grid of 3 by 2 sheets that are 4 by 3. They're
// that small so that random lines often meet.
type Column = Int where 0 <= it <= 2
type Across = Int where 0 <= it <= 4
type Up = Int where 0 <= it <= 3
type Reach = Int where 0 <= it <= 6

data Sketch {
  column: Column,
  is_north: Bool,
  from: (Across, Up),
  to: (Across, Up),
  is_ring: Bool,  // It comes back to `from`.
  is_road: Bool,
  is_named: Bool,
  mark: End?,
}

fn is_on(sheet: (Int, Int), point: (Int, Int)) -> Bool {
  0 <= point.0 - sheet.0 * 4 <= 4 and 0 <= point.1 - sheet.1 * 3 <= 3
}

fn are_close(tolerance: Int, a: (Int, Int), b: (Int, Int)) -> Bool {
  (a.0 - b.0).pow(2) + (a.1 - b.1).pow(2) <= tolerance.pow(2)
}

fn sheets_across(tolerance: Int, own: (Int, Int), end: (Int, Int)) -> List<(Int, Int)> {
  others = [(0, 0), (1, 0), (2, 0), (0, 1), (1, 1), (2, 1)].filter(sheet => sheet != own)
  near = others.filter(((column, row)) => {
    points = List.filled_by(5 * 4, i => (column * 4 + i % 5, row * 3 + i / 5))
    (column - own.0).abs() <= 1 and points.any(point => are_close(tolerance, end, point))
  })

  // Each of these steps goes over a shared edge that the end is on.
  steps = [(-1, 0), (1, 0), (0, -1), (0, 1)].filter(((east, north)) => {
    next = (own.0 + east, own.1 + north)
    others.has(next) and is_on(next, end)
  })

  if steps.is_empty() { return near }
  near.filter(((column, row)) => {
    steps.any(((east, north)) => (column - own.0) * east + (row - own.1) * north > 0)
  })
}

fn Stroke.ends(self) -> List<(Int, Int)> { Set.of([@points[0], @points[@points.size - 1]]).keys() }

fn model(tolerance: Int, strokes: [Stroke]) -> List<Int> {
  var found = List<Int>()
  for i, stroke in strokes {
    for end in stroke.ends() {
      across = sheets_across(tolerance, stroke.sheet, end)
      has_partner = strokes.any(other => {
        across.has(other.sheet)
          and other.kind == stroke.kind
          and other.name == stroke.name
          and other.ends().any(point => are_close(tolerance, end, point))
      })

      is_marked = stroke.true_ends.any(
        word => end == if word is :first { stroke.points.first() } else { stroke.points.last() }
      )
      if across.size > 0 and not is_marked and not has_partner { found.push(i) }
    }
  }

  found
}

test "matching agrees with a search of every pair" (tolerance: Reach, sketches: List<Sketch>) {
  strokes = sketches.filter(sketch => sketch.from != sketch.to).map(sketch => {
    row = if sketch.is_north { 1 } else { 0 }
    var points: List<(Across, Up)> = [sketch.from, sketch.to]
    if sketch.is_ring { points.push(sketch.from) }
    Stroke {
      sheet: (sketch.column, row),
      points: points.map(((x, y)) => (sketch.column * 4 + x, row * 3 + y)),
      kind: if sketch.is_road { "road" } else { "stream" },
      name: if sketch.is_named { "A" } else { "" },
      true_ends: if sketch.mark is some(end) { [end] } else { [] },
    }
  })

  layout = Grid { columns: 3, rows: 2, sheet_width: 4, sheet_height: 3, tolerance }
  expect unmatched(layout, strokes) == model(tolerance, strokes)
}
