// Compares the server with a plain model over generated runs of the review process. The model keeps
// a whole copy of the map for each edition, where the server reads its history.
import json
import server/scenarios { Reply, TestClient, kill, move_clock, start }
import ./office {
  Office, close_edition, lock, merge, merge_correction, parts_of, propose_addition, propose_change,
  propose_correction, propose_removal, reject, reject_correction, reread, with_office, withdraw,
  withdraw_correction,
}
import ./samples { addition, changing, road }

with scenarios

// A step picks among the features or the pending proposals by a `u8`, so that it seldom misses.
type Step =
  | add
  | change(u8)
  | remove(u8)
  | correct(u8)
  | merge(u8)
  | reject(u8)
  | withdraw(u8)
  | hand_over
  | abandon
  | close
  | crash

data Road { id: Text, version: Int, name: Text }
data Edit { base: Road?, name: Text? }
data Pending { reply: Reply, edits: List<Edit>, is_correction: Bool = false }

fn Pending.new(take reply: Reply, take base: Road?, take name: Text?) -> Pending {
  Pending { reply, edits: [Edit { base, name }] }
}

data Model {
  roads: List<Road> = [],
  queue: List<Pending> = [],
  withdrawn: List<Reply> = [],
  editions: List<List<Road>> = [],
  is_eds: Bool = true,  // Whether Ed holds the lock.
}

fn roads_at(client: TestClient, path: Str) -> List<Road> {
  var roads = List<Road>()
  page = json.parse(client.get(path).body)
  for item in page.at("items").items() {
    roads.push(Road {
      id: item.at("id").text(),
      version: item.at("version").int(),
      name: item.at("drawing").at("name").text(),
    })
  }

  roads
}

fn queue_size(client: TestClient) -> Int {
  var size = 0, from = ""
  loop {
    page = client.get("/proposals?limit=1000&from={from}")
    size += page.int_at("items.size")
    if page.json_at("next") == "null" { return size }
    from = page.text_at("next")
  }
}

fn Model.merge_at(edit self, editor: TestClient, at: Int) {
  Pending { reply, edits, is_correction } = @queue[at]
  is_current = edits.all(it => if it.base is some(seen) { @roads.has(seen) } else { true })
  merged = if is_correction { merge_correction(editor, reply) } else { merge(editor, reply) }
  expect merged.status() == if @is_eds and is_current { 200 } else { 409 }
  if not (@is_eds and is_current) { return }

  proposals: List<Reply> = if is_correction { parts_of(editor, reply) } else { [reply] }
  for i, Edit { base, name } in edits {
    id = proposals[i].text_at("feature_id")
    @roads.retain(kept => kept.id != id)
    if name is some(new) {
      @roads.push(Road { id, version: (base?.version else 0) + 1, name: new })
    }
  }

  @roads.sort_by(kept => kept.id)
  _ = @queue.remove(at)
}

// Proposes a correction that adds a road, and renames some of the others.
fn Model.correct(edit self, surveyor: TestClient, pick: u8, name: Str) {
  var parts: List<Text> = [addition(road(name))], edits: List<Edit> = [Edit { base: none, name }]
  for base in @roads[Int(pick) % (@roads.size + 1)..] {
    parts.push(changing("0-0", base.id, base.version, road(name)))
    edits.push(Edit { base, name })
  }

  @queue.push(Pending { reply: propose_correction(surveyor, parts), edits, is_correction: true })
}

fn Model.take_step(edit self, office: Office, step: Step, name: Str) {
  Office { sue, sam, ed, eve } = office
  match step {
    :add => @queue.push(Pending(propose_addition(sam, "0-0", road(name)), none, name))
    :change(pick) | :remove(pick) => if not @roads.is_empty() {
      base = @roads[Int(pick) % @roads.size]
      @queue.push(
        if step is :change(_) {
          Pending(propose_change(sam, "0-0", base.id, base.version, road(name)), base, name)
        } else {
          Pending(propose_removal(sam, "0-0", base.id, base.version), base, none)
        }
      )
    }
    :correct(pick) => @correct(sam, pick, name)
    :merge(pick) => if not @queue.is_empty() { @merge_at(ed, Int(pick) % @queue.size) }
    :reject(pick) => if not @queue.is_empty() {
      at = Int(pick) % @queue.size
      Pending { reply, is_correction, .. } = @queue[at]
      rejected = if is_correction { reject_correction(ed, reply) } else { reject(ed, reply) }
      expect rejected.status() == if @is_eds { 200 } else { 409 }
      if @is_eds { _ = @queue.remove(at) }
    }
    :withdraw(pick) => if not @queue.is_empty() {
      at = Int(pick) % @queue.size
      Pending { reply, is_correction, .. } = @queue[at]
      if is_correction {
        for piece in parts_of(sam, reply) { expect withdraw(sam, piece).status() == 409 }
        expect withdraw_correction(sam, reply).status() == 200
        @withdrawn.append(parts_of(sam, reply))
      } else {
        @withdrawn.push(withdraw(sam, reply))
      }

      _ = @queue.remove(at)
    }
    :hand_over => {
      expect sue.delete("/sheets/0-0/lock").status() == 204
      @is_eds = not @is_eds
      expect lock(if @is_eds { ed } else { eve }, "0-0").status() == 200
    }
    :abandon => {
      move_clock(30m)
      @is_eds = false
    }
    :close => {
      expect close_edition(sue).status() == 201
      @editions.push(@roads)
    }
    :crash => {
      kill()
      start([])
    }
  }
}

test "the map and every edition agree with the model" (steps: List<Step>) {
  set_time_limit(120s)
  with_office(office => {
    expect lock(office.ed, "0-0").status() == 200

    // Every run begins with an edition, and rival proposals that are waiting.
    opening: List<Step> = [
      :add,
      :add,
      :merge(0),
      :merge(0),
      :close,
      :change(0),
      :change(0),
      :remove(0),
      :correct(0),
    ]
    var model = Model {}
    for number, step in opening + steps { model.take_step(office, step, "Road {number}") }

    // Whatever is still waiting, stale or not, its author can take back.
    expect queue_size(office.sam) == model.queue.sum(pending => pending.edits.size)
    while not model.queue.is_empty() { model.take_step(office, :withdraw(0), "") }
    expect queue_size(office.sam) == 0
    for reply in model.withdrawn {
      expect reply.text_at("status") == "withdrawn"
      expect merge(office.ed, reply).text_at("error") == "already_decided"
      expect reread(office.sam, reply).body == reply.body
    }

    expect roads_at(office.sam, "/sheets/0-0/features") == model.roads
    for i, edition in model.editions {
      expect roads_at(office.sam, "/editions/{i + 1}/features") == edition
    }
  })
}
