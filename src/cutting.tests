// Cutting lines, on chosen cases and against a slow model.
import random
import server/store
import ./matching
import ./state { Feature }

const office_grid = Grid {
  columns: 3,
  rows: 2,
  sheet_width: 1_000,
  sheet_height: 800,
  tolerance: 5,
}

fn points_of(pairs: [(Int, Int)]) -> List<Point> { pairs.map(((x, y)) => Point { x, y }) }

// Returns each piece as in "0-0: 1,2 3,4".
fn cut_up(pairs: [(Int, Int)], layout: Grid = office_grid) -> List<Text> {
  cut(layout, points_of(pairs), 200).map(piece => {
    "{piece.sheet}: {piece.points.map(point => "{point.x},{point.y}").join(" ")}"
  })
}

test "each cut comes from the sent points, and halves go up in either direction" {
  expect cut_up([(500, 400), (2_500, 1_300)]) == [
    "0-0: 500,400 1000,625",
    "1-0: 1000,625 1389,800",
    "1-1: 1389,800 2000,1075",
    "2-1: 2000,1075 2500,1300",
  ]
  expect cut_up([(999, 400), (1_001, 401)]) == ["0-0: 999,400 1000,401", "1-0: 1000,401 1001,401"]
  expect cut_up([(1_001, 401), (999, 400)]) == ["1-0: 1001,401 1000,401", "0-0: 1000,401 999,400"]
}

test "a line through a corner, or very near one, is two pieces" {
  expect cut_up([(500, 400), (1_500, 1_200)])
    == ["0-0: 500,400 1000,800", "1-1: 1000,800 1500,1200"]
  expect cut_up([(990, 790), (1_030, 829)]) == ["0-0: 990,790 1000,800", "1-1: 1000,800 1030,829"]
}

test "a line that touches or follows an edge stays on the sheet that holds it furthest" {
  expect cut_up([(500, 400), (1_000, 400), (500, 500)]) == ["0-0: 500,400 1000,400 500,500"]
  expect cut_up([(1_000, 100), (1_000, 700)]) == ["0-0: 1000,100 1000,700"]
  expect cut_up([(1_000, 100), (1_000, 700), (1_500, 700)]) == ["1-0: 1000,100 1000,700 1500,700"]
  expect cut_up([(500, 100), (1_000, 100), (1_000, 700), (1_500, 700)])
    == ["0-0: 500,100 1000,100 1000,700", "1-0: 1000,700 1500,700"]
}

test "a line may reach the grid's border, and no further" {
  expect cut_up([(3_000, 1_600), (3_000, 0)]) == ["2-1: 3000,1600 3000,800", "2-0: 3000,800 3000,0"]
  expect cut_up([(5, 5), each((3_001, 5), (5, 1_601)), (9, 9)]) fails :leaves_grid
}

fn widest_grid(side: SheetSide) -> Grid {
  Grid { columns: 10_000, rows: 10_000, sheet_width: side, sheet_height: side, tolerance: 0 }
}

test "the largest coordinates are cut exactly" {
  far = 10_000_000_000_000
  expect cut_up([(far, far), (far - 2_000_000_000, far - 1)], widest_grid(1_000_000_000)) == [
    "9999-9999: {far},{far} 9999000000000,{far}",
    "9998-9999: 9999000000000,{far} 9998000000000,{far - 1}",
  ]
}

test "a line that would make a hundred million pieces is refused at once" {
  side = each(1, 1_000_000_000)
  far = side * 10_000
  zigzag = List.filled_by(10_000, i => if i % 2 == 0 { (0, 0) } else { (far, far - 1) })
  expect cut_up(zigzag, widest_grid(side)) fails :too_many_pieces
}

fn marks_of(pairs: [(Int, Int)], true_ends: List<End>) -> List<Text> {
  whole = Drawing { kind: "road", geometry: :line(points_of(pairs)), true_ends }
  pieces = cut(office_grid, points_of(pairs), 200)
  List.filled_by(pieces.size, i => {
    End.all.filter(end => drawing_of(whole, pieces, i).marks(end)).map(end => end.name).join(" ")
  })
}

test "marks go on the outer ends, and on a ring either word does both" {
  open = [(500, 400), (2_500, 400)]
  expect marks_of(open, [:first]) == ["first", "", ""]
  expect marks_of(open, [:last]) == ["", "", "last"]
  expect marks_of(open, [:last, :first]) == ["first", "", "last"]

  (ring, word) = ([(500, 400), (1_500, 400), (500, 400)], each(End.all))
  expect marks_of(ring, []) == ["", "", ""]
  expect marks_of(ring, [word]) == ["first", "", "last"]
  expect marks_of([(5, 5), (9, 9), (5, 5)], [word]) == ["first last"]
}

// The slow model walks the line in steps so small that every edge falls on one, and tries every
// sheet. A step is at (x / scale, y / scale).
data Step { x: Int, y: Int, scale: Int, is_sent: Bool }

fn steps_of(line: Line) -> List<Step> {
  var steps: List<Step> = [Step { x: line[0].x, y: line[0].y, scale: 1, is_sent: true }]
  for i in 1..line.size {
    (a, b) = (line[i - 1], line[i])
    scale = max((b.x - a.x).abs(), 1) * max((b.y - a.y).abs(), 1)
    for n in 1..=scale {
      (x, y) = (a.x * (scale - n) + b.x * n, a.y * (scale - n) + b.y * n)
      steps.push(Step { x, y, scale, is_sent: n == scale })
    }
  }

  steps
}

fn Step.is_within(self, box: Bounds) -> Bool {
  box.west * @scale <= @x <= box.east * @scale and box.south * @scale <= @y <= box.north * @scale
}

fn Step.round(self, scaled: Int) -> Int {
  scaled / @scale + if scaled % @scale * 2 >= @scale { 1 } else { 0 }
}

fn Step.nearest(self) -> Point { Point { x: @round(@x), y: @round(@y) } }

fn slow_cut(layout: Grid, line: Line) -> List<Piece> {
  steps = steps_of(line)
  var pieces = List<Piece>(), start = 0
  while start < steps.size - 1 {
    var best = SheetId { column: 0, row: 0 }, end = start
    for column in 0..layout.columns {
      for row in 0..layout.rows {
        sheet = SheetId { column, row }
        var next = start
        while next < steps.size and steps[next].is_within(layout.bounds(sheet)) { next += 1 }
        if next - 1 > end { (best, end) = (sheet, next - 1) }
      }
    }

    var points = List<Point>()
    for i in start..=end {
      if i == start or i == end or steps[i].is_sent { points.push(steps[i].nearest()) }
    }

    if points.any(point => point != points[0]) { pieces.push(Piece { sheet: best, points }) }
    start = end
  }

  pieces
}

// Sheets are tiny, so that lines often touch edges, follow them and clip corners.
fn for_random_lines(seed: u64, look: fn(Grid, Line)) {
  var rng = random.new(seed)
  for _ in 0..100 {
    (columns, rows) = (1 + rng.below(4), 1 + rng.below(4))
    (sheet_width, sheet_height) = (1 + rng.below(5), 1 + rng.below(5))
    points = List.filled_by(2 + rng.below(6), _ => Point {
      x: rng.below(columns * sheet_width + 1),
      y: rng.below(rows * sheet_height + 1),
    })

    look(
      Grid { columns, rows, sheet_width, sheet_height, tolerance: 0 },
      Line.of(points) else continue,
    )
  }
}

test "cutting agrees with the slow model, and dropped pieces don't count" (seed: u64) {
  for_random_lines(seed, (layout, line) => {
    expected = slow_cut(layout, line)
    expect cut(layout, line, expected.size) == expected
    expect cut(layout, line, expected.size - 1) fails :too_many_pieces
  })
}

test "a cut loses no point and makes no mismatch, even at a tolerance of 0" (seed: u64) {
  for_random_lines(seed, (layout, line) => {
    whole = Drawing { kind: "road", geometry: :line(line), true_ends: [:first, :last] }
    pieces = cut(layout, line, 200)
    var map = store.Table<(SheetId, Text), Feature>(), found = 0
    for i, piece in pieces {
      drawing = drawing_of(whole, pieces, i)
      expect drawing.fits(layout, piece.sheet)
      map.put((piece.sheet, "{i}"), Feature { version: 1, drawing, proposal_id: "" })
      for point in piece.points[min(i, 1)..] {
        if line.get(found) == point { found += 1 }
      }
    }

    expect found == line.size
    expect matching.unmatched_crossings(layout, map).total == 0
  })
}
