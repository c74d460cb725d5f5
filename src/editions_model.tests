// Follows generated lines on two sheets from the surveyor's request to the pages of each edition.
// That covers what the proofs stop short of: reading a request, paging, and writing a reply.
import server/scenarios { TestClient }
import ./office {
  Office, accept, close_edition, draw, propose_change, propose_removal, with_office,
}
import ./samples { line }

with scenarios

// A line runs from the middle of its sheet to the edge between the two, unless it stops short. The
// tolerance is 5, so `middle` meets both `low` and `high`, and they don't meet each other. `near`
// is a crossing that meets `middle` and `high`, and `short` is no crossing.
table Reach | y: Int | gap: Int {
  low       | 395    | 0
  middle    | 400    | 0
  high      | 405    | 0
  near      | 404    | 2
  short     | 400    | 50
}

data Sketch { reach: Reach, is_road: Bool }
data Drawn { is_east: Bool, id: Text, version: Int, sketch: Sketch }

// `join` draws a line on each sheet, so that a map with crossings often matches.
type Step = add(Bool, Sketch) | join(Sketch) | change(u8, Sketch) | remove(u8) | close
type Steps = List<Step> where it.size <= 12
type Limit = Int where 1 <= it <= 3

fn sheet_of(is_east: Bool) -> Str {
  if is_east { "1-0" } else { "0-0" }
}

fn Sketch.drawing(self, is_east: Bool) -> Text {
  side = if is_east { 1 } else { -1 }
  points = [(1_000 + side * 500, 400), (1_000 + side * @reach.gap, @reach.y)]
  line(if @is_road { "road" } else { "stream" }, "Mill", points)
}

fn Drawn.summary(self) -> Text {
  "{sheet_of(@is_east)} {@id} {@version} {@sketch.drawing(@is_east)}"
}

fn loose_ends(map: [Drawn]) -> Int {
  crossings = map.filter(drawn => drawn.sketch.reach.gap <= 5)
  crossings.count(one => not crossings.any(other => {
    (a, b) = (one.sketch.reach, other.sketch.reach)
    other.is_east != one.is_east
      and other.sketch.is_road == one.sketch.is_road
      and (a.y - b.y).pow(2) + (a.gap + b.gap).pow(2) <= 25
  }))
}

// Someone who's partway through an edition's pages.
data Reader { path: Text, expected: List<Text>, seen: List<Text> = [], next: Text? = "" }

fn Reader.new(take path: Text, map: [Drawn]) -> Reader {
  Reader { path, expected: map.map(drawn => drawn.summary()).sorted() }
}

fn Reader.turn_page(edit self, client: TestClient) {
  from = @next else return
  page = client.get("{@path}&from={from}")
  for i in 0..page.int_at("items.size") {
    (sheet, id) = (page.text_at("items.{i}.sheet"), page.text_at("items.{i}.id"))
    @seen.push(
      "{sheet} {id} {page.int_at("items.{i}.version")} {page.json_at("items.{i}.drawing")}"
    )
  }

  @next = if page.json_at("next") == "null" { none } else { page.text_at("next") }
}

data Model { limit: Limit, map: List<Drawn> = [], closed: Int = 0, readers: List<Reader> = [] }

fn Model.add(edit self, office: Office, is_east: Bool, sketch: Sketch) {
  id = draw(office, sheet_of(is_east), sketch.drawing(is_east))
  @map.push(Drawn { is_east, id, version: 1, sketch })
}

fn Model.close(edit self, supervisor: TestClient) {
  expect supervisor.get("/mismatches").int_at("total") == loose_ends(@map)
  expect close_edition(supervisor).status() == if loose_ends(@map) == 0 { 201 } else { 409 }
  if loose_ends(@map) > 0 { return }

  @closed += 1
  path = "/editions/{@closed}/features?limit={@limit}"
  @readers.push(Reader(path, @map))
  for is_east in [false, true] {
    @readers.push(
      Reader("{path}&sheet={sheet_of(is_east)}", @map.filter(drawn => drawn.is_east == is_east))
    )
  }
}

fn Model.take_step(edit self, office: Office, step: Step) {
  match step {
    :add(is_east, sketch) => @add(office, is_east, sketch)
    :join(sketch) => for is_east in [false, true] { @add(office, is_east, sketch) }
    :change(pick, sketch) => if not @map.is_empty() {
      edit drawn = @map[Int(pick) % @map.size]
      sent = sketch.drawing(drawn.is_east)
      accept(
        office,
        propose_change(office.sam, sheet_of(drawn.is_east), drawn.id, drawn.version, sent),
      )
      (drawn.version, drawn.sketch) = (drawn.version + 1, sketch)
    }
    :remove(pick) => if not @map.is_empty() {
      drawn = @map.remove(Int(pick) % @map.size)
      accept(office, propose_removal(office.sam, sheet_of(drawn.is_east), drawn.id, drawn.version))
    }
    :close => @close(office.sue)
  }
}

test "an edition closes just when it matches, and its pages ignore the merges between them" (
  steps: Steps,
  limit: Limit,
) {
  set_time_limit(120s)
  with_office(office => {
    // Every run begins with an edition of several pages, and ends with a try at closing.
    road = Sketch { reach: :middle, is_road: true }
    opening: List<Step> = [
      :join(road),
      :join(Sketch { ..road, reach: :low }),
      :join(Sketch { ..road, is_road: false }),
      :close,
      :change(3, Sketch { ..road, reach: :high }),
    ]
    var model = Model { limit }
    for step in opening + steps + [Step.close] {
      model.take_step(office, step)
      for edit reader in model.readers { reader.turn_page(office.ed) }
    }

    for edit reader in model.readers {
      // Each is read to its end, and then again from the start.
      for _ in 0..2 {
        while reader.next is not none { reader.turn_page(office.ed) }
        expect reader.seen == reader.expected
        (reader.seen, reader.next) = ([], "")
      }
    }
  })
}
