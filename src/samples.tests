// The JSON that the scenario tests send: drawings, and the proposals and parts that hold them.
// They're on the grid of `office.grid_json()`, whose sheets are 1,000 wide and 800 high.

fn with_field(object: Str, name: Str, value: Str) -> Text {
  "{object.strip_suffix("}") else panic("it's an object")},\"{name}\":{value}}"
}

fn point(x: Int, y: Int) -> Text { "\{\"x\":{x},\"y\":{y}}" }

pub fn well(x: Int = 5, y: Int = 5) -> Text {
  "\{\"type\":\"well\",\"geometry\":\{\"point\":{point(x, y)}}}"
}

pub fn line(kind: Str, name: Str, points: [(Int, Int)]) -> Text {
  written = points.map(((x, y)) => point(x, y)).join(",")
  "\{\"type\":\"{kind}\",\"name\":\"{name}\",\"geometry\":\{\"line\":[{written}]}}"
}

// Returns the drawing with this JSON as its `true_ends`.
pub fn marked(drawing: Str, true_ends: Str) -> Text { with_field(drawing, "true_ends", true_ends) }

// Returns a road in the middle of sheet 0-0.
pub fn road(name: Str) -> Text { line("road", name, [(100, 100), (200, 200)]) }

pub fn mill_road(points: [(Int, Int)]) -> Text { line("road", "Mill Road", points) }

// Mill Road's halves, on sheets 0-0 and 1-0. Each is given the end that faces the other.
pub fn west_half(x: Int = 1_000, y: Int = 400) -> Text { mill_road([(500, 400), (x, y)]) }

pub fn east_half(
  x: Int = 1_000,
  y: Int = 400,
  name: Str = "Mill Road",
  kind: Str = "road",
) -> Text {
  line(kind, name, [(x, y), (1_500, 400)])
}

// Returns a road that has this many points, and stays within 1 of (x, y).
pub fn zigzag(points: Int, x: Int = 100, y: Int = 0, name: Str = "") -> Text {
  line("road", name, List.filled_by(points, i => (x, y + i % 2)))
}

// Returns the sheet and the drawing of each piece of a road from (500,400) to (2500,1300).
pub fn long_road(name: Str) -> List<(Text, Text)> {
  [
    ("0-0", line("road", name, [(500, 400), (1_000, 625)])),
    ("1-0", line("road", name, [(1_000, 625), (1_389, 800)])),
    ("1-1", line("road", name, [(1_389, 800), (2_000, 1_075)])),
    ("2-1", line("road", name, [(2_000, 1_075), (2_500, 1_300)])),
  ]
}

// A proposal's body. In a correction, it's a part that has no sheet, as a line that's to be cut is.
pub fn addition(drawing: Str) -> Text { with_field(`{"action":"add"}`, "drawing", drawing) }

pub fn change(id: Str, version: Int, drawing: Str) -> Text {
  with_field(action_on("change", id, version), "drawing", drawing)
}

pub fn removal(id: Str, version: Int) -> Text { action_on("remove", id, version) }

fn action_on(action: Str, id: Str, version: Int) -> Text {
  "\{\"action\":\"{action}\",\"feature_id\":\"{id}\",\"base_version\":{version}}"
}

// The same, as parts that name their sheets.
pub fn adding(sheet: Str, drawing: Str) -> Text { on_sheet(sheet, addition(drawing)) }

pub fn changing(sheet: Str, id: Str, version: Int, drawing: Str) -> Text {
  on_sheet(sheet, change(id, version, drawing))
}

pub fn removing(sheet: Str, id: Str, version: Int) -> Text { on_sheet(sheet, removal(id, version)) }

fn on_sheet(sheet: Str, body: Str) -> Text { "\{\"sheet\":\"{sheet}\",{body[1..]}" }

// A correction's body.
pub fn correction_of(parts: [Text]) -> Text { "\{\"parts\":[{parts.join(",")}]}" }

// Returns the body of a proposal or a correction with a note.
pub fn noted(body: Str, note: Str) -> Text { with_field(body, "note", "\"{note}\"") }

// Returns a part that's cut into as many pieces as it has points.
pub fn weave(points: Int) -> Text {
  addition(mill_road(List.filled_by(points, i => (900 + i % 2 * 200, 10 + i))))
}
