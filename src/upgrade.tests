// Editions have to read as they did before there were marks. The expected values here came from
// that release, and before_marks/ is a data folder that it wrote, so never bring them up to date.
import server/scenarios { TestClient }
import ./main
import ./office {
  close_edition, draw, hire, lock_correction, merge_correction, propose_correction, refusal,
  signed_in, with_office,
}
import ./samples { addition, mill_road, removing, zigzag }

with scenarios

const saved_files = embed "before_marks/"

const edition = `{"number":1,"title":"Spring","grid":{"columns":3,"rows":2,"sheet_width":1000,`
  + `"sheet_height":800,"tolerance":5},"closed_by":"m0664651c02387040de7015644fe9a988",`
  + `"closed_at":"2027-01-06T11:34:44.738Z"}`

const features = `{"items":[{"id":"0664651c038478df0406e55fbba8420a","sheet":"0-0","version":1,`
  + `"drawing":{"type":"road","name":"Mill Road","geometry":{"line":[{"x":500,"y":400},`
  + `{"x":999,"y":400}]}},"proposal_id":"0664651c038479f6d121bb846f6c2605"},`
  + `{"id":"0664651c0394186885d543217dafda09","sheet":"1-0","version":1,`
  + `"drawing":{"type":"road","name":"Mill Rd","geometry":{"line":[{"x":1001,"y":400},`
  + `{"x":1500,"y":400}]}},"proposal_id":"0664651c0394197038ddf7d716155d22"}],"next":null}`

// Runs the scene on that data, and gives it a supervisor.
fn with_saved_data(scene: fn(TestClient)) {
  files = saved_files.map(((name, contents)) => ("data/{name}", contents))
  disk = files.map(((path, contents)) => (path[..], contents))

  // A scene doesn't hash passwords as the built server does, so this adds a supervisor of its own.
  settings: List<Text> = ["SUPERVISOR_NAME=sal", "SUPERVISOR_PASSWORD=sal password"]
  scenarios.run(main.main, settings: settings, files: disk, () => scene(signed_in("sal")))
}

test "an edition that the earlier release closed reads the same, though its map no longer matches" {
  with_saved_data(sal => {
    expect sal.get("/editions/1").body == edition
    expect sal.get("/editions/1/features").body == features
    expect sal.get("/mismatches").int_at("total") == 2
    expect refusal(close_edition(sal)) == "409 mismatches"
  })
}

test "a correction mends the earlier release's map, and leaves its edition alone" {
  with_saved_data(sal => {
    (sid, eli) = (hire(sal, "sid", "surveyor"), hire(sal, "eli", "editor"))
    sent = propose_correction(sid, [
      removing("0-0", "0664651c038478df0406e55fbba8420a", 1),
      removing("1-0", "0664651c0394186885d543217dafda09", 1),
      addition(mill_road([(500, 400), (1_500, 400)])),
    ])
    expect lock_correction(eli, sent).status() == 200
    expect merge_correction(eli, sent).status() == 200
    expect close_edition(sal).status() == 201
    expect sal.get("/editions/1").body == edition
    expect sal.get("/editions/1/features").body == features
  })
}

test "a page of long lines ends where it did in the earlier release" {
  set_time_limit(120s)
  with_office(office => {
    for _ in 0..850 { _ = draw(office, "0-0", zigzag(60)) }
    expect close_edition(office.sue).status() == 201
    expect office.sam.get("/editions/1/features?limit=1000").int_at("items.size") == 830
  })
}
