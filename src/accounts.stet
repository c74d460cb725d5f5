// Accounts and tokens. Nobody signs up: a supervisor adds each member.
import error
import json { Json }
import server/account { Password }
import server/http { Anyone, NoLimit, Request, Response, SignedIn, Staff }
import server/members { Member }
import server/verbs { Verbs }
import ./access { Role }
import ./paging { Cursor, Listing }
import ./state { database }

pub fn add_routes(edit router: http.Router<Text>) {
  router.write("POST /logout", log_out)
  router.read("GET /members", list)
  router.write("POST /members/:id/disable", disable)

  // These hash a password, so they get a longer time limit.
  router.with(members.slow, group => {
    group.write("POST /login", log_in)
    group.write("POST /members", add)
    group.write("PUT /password", change_password)
  })
}

data MemberView is Json { id: Text, name: Text, role: Role, is_disabled: Bool }

fn view_of(member: Member) -> MemberView {
  role = Role.all.first_where(role => role.level == member.role)
    else panic("every member is given one of the roles")
  MemberView { id: member.id, name: member.name, role, is_disabled: member.disabled }
}

// server/members slows a guesser down itself.
fn log_in(_: Anyone<NoLimit>, request: Request) -> Response {
  login = members.login_in(request, "name")
  members.log_in(request, login, database, (_, member) => http.json_of(200, view_of(member)))
}

fn log_out(caller: SignedIn<Text>, request: Request) -> Response {
  members.log_out(request, caller, database)
}

data NewPassword is Json { old_password: Password, new_password: Password }

fn change_password(caller: SignedIn<Text>, request: Request, sent: NewPassword) -> Response {
  members.new_password(
    request,
    caller,
    sent.old_password,
    sent.new_password,
    database,
    (_, member) => { http.json_of(200, view_of(member)) },
  )
}

// Everyone may read this, since locks, proposals and editions name members by their ids.
fn list(_: SignedIn<Text>, cursor: Cursor) -> Listing<MemberView> {
  page = database.members().list(cursor.from, cursor.limit)
  Listing { items: page.items.map(member => view_of(member)), next: page.next }
}

data NewMember is Json { name: Text, password: Text, role: Role }

fn add(caller: Staff<Text>, request: Request, new: NewMember) -> Response {
  hash = members.hash_password(new.password, database)
  database.write(request, caller, (_, tx) => {
    member = members.add_account(edit tx, new.name, hash, database)
    members.set_role(edit tx, member.id, new.role.level, members.as_staff(caller), database)
    http.json_of(201, view_of(Member { ..member.to_member(), role: new.role.level }))
  })
}

// A supervisor may disable another, who would otherwise keep their access after leaving. Nobody
// disables themselves, so one always remains.
fn disable(caller: Staff<Text>, request: Request, id: Str) -> Response {
  database.write(request, caller, (_, tx) => {
    if id == tx.user_id {
      fail error.conflict("you can't disable yourself", code: "own_account")
    }

    members.disable(edit tx, id, members.allowed_by_app(), database)
    http.empty(204)
  })
}
