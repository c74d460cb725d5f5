// Members, tokens and passwords.
import tasks
import server/scenarios { anonymous, as_user }
import ./office { hire, id_of, member_json, refusal, signed_in, try_login, with_server }

with scenarios

test "only a supervisor adds members, each with a role" {
  with_server(() => {
    sue = signed_in("sue")
    (sam, ed) = (hire(sue, "sam", "surveyor"), hire(sue, "ed", "editor"))
    expect try_login("sam", "sam password").text_at("role") == "surveyor"
    expect try_login("ed", "ed password").text_at("role") == "editor"
    expect try_login("ed", "sam password").status() == 401

    expect anonymous().post("/members", member_json("eve", "editor")).status() == 401
    expect each(sam, ed).post("/members", member_json("eve", "editor")).status() == 403
    expect sue.post("/members", member_json("eve", "king")).status() == 400
    expect refusal(sue.post("/members", member_json("ed", "editor"))) == "409 taken"

    first = sam.get("/members?limit=2")
    expect first.int_at("items.size") == 2
    expect sam.get("/members?from={first.text_at("next")}").int_at("items.size") == 1
  })
}

test "a token stops working after a logout or a new password" {
  with_server(() => {
    (first, second) = (signed_in("sue"), signed_in("sue"))
    expect first.post("/logout", "").status() == 204
    expect first.get("/members").status() == 401

    changed = second.put("/password", `{"old_password":"sue password","new_password":"a new one"}`)
    expect second.get("/members").status() == 401
    expect as_user("sue").with_login(changed).get("/members").status() == 200
    expect try_login("sue", "sue password").status() == 401
    expect try_login("sue", "a new one").status() == 200
  })
}

test "a supervisor disables anyone but themselves" {
  with_server(() => {
    sue = signed_in("sue")
    ed = hire(sue, "ed", "editor")
    expect ed.post("/members/{id_of("sue")}/disable", "").status() == 403
    expect refusal(sue.post("/members/{id_of("sue")}/disable", "")) == "409 own_account"
    expect sue.post("/members/nobody/disable", "").status() == 404

    expect sue.post("/members/{id_of("ed")}/disable", "").status() == 204
    expect ed.get("/members").status() == 401
    expect try_login("ed", "ed password").status() == 403
  })
}

test "when two supervisors disable each other, one remains" {
  with_server(() => {
    sue = signed_in("sue")
    both = [sue, hire(sue, "sol", "supervisor")]
    targets = [id_of("sol"), id_of("sue")]
    _ = simulate(
      only: [],
      () => tasks.map_index(2, i => both[i].post("/members/{targets[i]}/disable", "")),
    )
    expect both.count(client => client.get("/members").status() == 200) == 1
  })
}
