# Map correction review queue

This is an HTTP service for a mapping office. The office divides its territory into a grid of
rectangular sheets, and draws features on them, such as roads, streams and boundaries. The service
stores that map, has every change to it reviewed, and publishes it in editions that never change. An
edition can't close while a line ends at the edge of one sheet and fails to go on in the next.

Each account has one of three roles, so someone with two jobs needs two accounts.

- **A surveyor** proposes adding, changing or removing a feature. They can send several proposals as
  one correction, and can withdraw whatever hasn't been decided yet.
- **An editor** locks a sheet, and then merges its proposals into the map or rejects them. A
  proposal can't be merged if its feature has changed since the surveyor saw it.
- **A supervisor** sets the grid and adds the members. They ask which mismatches stand in the way of
  an edition, and close it once there are none.

Every member can read the map, the proposals and the editions.

## From a proposal to an edition

This example needs two terminals, `curl`, and a project folder that has no data/ in it yet. In the
first terminal, build the server and start it with Sue as its supervisor. Leave it running there.

```sh
stet build
SUPERVISOR_NAME=sue SUPERVISOR_PASSWORD='sue password' tmp/main
```

Once it prints `ready 8080`, type everything else in the second terminal. These three functions
send a request, pick a field out of a reply, and sign in.

```sh
call() { curl -s "127.0.0.1:8080$3" -X "$2" -H "Authorization: Bearer $1" -H 'Content-Type: application/json' -d "$4"; echo; }
field() { sed -E "s/.*\"$1\":\"([^\"]*)\".*/\1/"; }
log_in() { curl -s 127.0.0.1:8080/login -d "name=$1&password=$1+password" | field token; }
```

Sue sets a grid of 3 by 2 sheets, on which two lines meet if they end within 5 units of each other.
She adds Sam as a surveyor and Ed as an editor. The replies follow each step, with `…` for ids and
times, and with the long ones wrapped.

```sh
sue=$(log_in sue)
call $sue PUT /grid '{"columns":3,"rows":2,"sheet_width":1000,"sheet_height":800,"tolerance":5}'
call $sue POST /members '{"name":"sam","password":"sam password","role":"surveyor"}'
call $sue POST /members '{"name":"ed","password":"ed password","role":"editor"}'
sam=$(log_in sam) ed=$(log_in ed)
```

```text
{"columns":3,"rows":2,"sheet_width":1000,"sheet_height":800,"tolerance":5}
{"id":"…","name":"sam","role":"surveyor","is_disabled":false}
{"id":"…","name":"ed","role":"editor","is_disabled":false}
```

Sam proposes the west half of Mill Road, which runs to the east edge of sheet 0-0.

```sh
west=$(call $sam POST /sheets/0-0/proposals '{"action":"add","drawing":{"type":"road",
  "name":"Mill Road","geometry":{"line":[{"x":500,"y":400},{"x":1000,"y":400}]}}}')
echo "$west"
```

```text
{"id":"…","sheet":"0-0","action":"add","feature_id":"…","drawing":{"type":"road",
  "name":"Mill Road","geometry":{"line":[{"x":500,"y":400},{"x":1000,"y":400}]}},"note":"",
  "author":"…","proposed_at":"…","status":"pending","is_stale":false}
```

Ed locks the sheet and merges the proposal.

```sh
call $ed PUT /sheets/0-0/lock
call $ed POST /proposals/$(echo "$west" | field id)/merge | field status
```

```text
{"holder":"…","expires_at":"…"}
merged
```

Sue can't close an edition yet. The report shows that the road has no partner on sheet 1-0.

```sh
call $sue POST /editions '{"title":"Spring"}'
call $sue GET /mismatches
```

```text
{"error":"mismatches","message":"crossings without a partner: 1. GET /mismatches lists them"}
{"total":1,"items":[{"crossing":{"sheet":"0-0","feature_id":"…","type":"road","name":"Mill Road",
  "at":{"x":1000,"y":400}},"neighbors":["1-0"],"problem":"no_partner"}]}
```

Sam proposes the east half, which begins 3 units from where the west half ends, and Ed merges it.

```sh
east=$(call $sam POST /sheets/1-0/proposals '{"action":"add","drawing":{"type":"road",
  "name":"Mill Road","geometry":{"line":[{"x":1000,"y":403},{"x":1500,"y":400}]}}}')
call $ed PUT /sheets/1-0/lock
call $ed POST /proposals/$(echo "$east" | field id)/merge | field status
```

```text
{"holder":"…","expires_at":"…"}
merged
```

Now the edition closes, and it will always have both halves, whatever is merged later.

```sh
call $sue POST /editions '{"title":"Spring"}'
call $sam GET /editions/1/features
```

```text
{"number":1,"title":"Spring","grid":{"columns":3,"rows":2,"sheet_width":1000,"sheet_height":800,
  "tolerance":5},"closed_by":"…","closed_at":"…"}
{"items":[{"id":"…","sheet":"0-0","version":1,"drawing":{"type":"road","name":"Mill Road",
  "geometry":{"line":[{"x":500,"y":400},{"x":1000,"y":400}]}},"proposal_id":"…"},{"id":"…",
  "sheet":"1-0","version":1,"drawing":{"type":"road","name":"Mill Road",
  "geometry":{"line":[{"x":1000,"y":403},{"x":1500,"y":400}]}},"proposal_id":"…"}],"next":null}
```

The server keeps running until you press Ctrl-C in the first terminal.

## Running it

| Setting | Default | What it's for |
|-|-|-|
| `SUPERVISOR_NAME`, `SUPERVISOR_PASSWORD` | none | Adds the first supervisor, who adds everyone else |
| `HOST`, `PORT` | 127.0.0.1, 8080 | Where the server listens |
| `DATA` | data/ | The folder that it saves its data in |
| `STET_MEMORY` | the machine's memory | How much memory it may use |

If no supervisor can sign in, start the server with a name that's never been used, which adds
another.

The data has to fit in memory, and so does the check before an edition, which takes less than the
data does. So keep the data under a third of `STET_MEMORY`. Closes and mismatch reports take turns,
with no time limit, and other work goes on meanwhile. The server has checked 600,000 lines that all
end on edges in about a second. It took about 30 seconds for 4,500,000 that were crowded on two
sheets, with a tolerance as wide as a sheet.

**To back up,** stop the server cleanly, with Ctrl-C or SIGTERM, and copy the whole data folder. To
restore, start it with `DATA` set to the copy. The clean stop matters: after a crash, a file that's
been cut short opens with only a line in the log, and may have lost editions. Back up before you
upgrade, since an older release may refuse the data afterward.

## The map

- **Coordinates** are whole numbers in a unit of the office's choosing, such as millimeters, east
  (`x`) and north (`y`) of the grid's south-west corner. Sheet `2-0` is the third from the west in
  the southernmost row.
- **A drawing** has a `type` (any lower-case word), an optional `name`, and a `geometry`, which is
  `{"point":{"x":1,"y":2}}` or a `line` of up to 10,000 points. It has to stay within its sheet,
  edges included, so a road over two sheets is two features.
- **A line crosses an edge** where it ends on it, or within the tolerance of a sheet that touches
  its own by an edge or a corner. Only ends cross, so a point needs no partner, and nor does a line
  between its ends.
- **An outline,** such as a lake's, isn't checked where it only touches or follows an edge between
  its ends, so half a lake can go into an edition. If one spans sheets, send it whole in a
  correction, to be cut. Its pieces then end on the edges, where they're checked.
- **A crossing's neighbors** are the touching sheets whose nearest point is within the tolerance. If
  it's on a shared edge, only those beyond that edge count, and on a corner either edge will do. Its
  partner is a line of the same type and name on any of them, with an end no further away than the
  tolerance.
- **A real dead end** is marked by the drawing's `true_ends`, a list of `"first"`, `"last"` or both.
  A marked end is never a crossing, but may be a partner. Any other word, a repeated word or a mark
  on a point gets 400. Replies list marks in that order, and leave the field out if there are none.
  No report shows marked ends, so the editor has to catch a wrong mark before merging it.
- **The outer border** needs no partners, except on or near the points where two sheets meet on it.
- **A surveyor's pending proposals** may number 10,000, and hold 1,000,000 points in all. Past
  either limit, a proposal gets 409 `queue_full`. The body of a proposal or a correction may have 2
  MiB.
- **A lock** runs out 30 minutes after it was taken or last renewed.

## Corrections

A correction is a group of proposals, its parts, that are merged, rejected or withdrawn together.
Going on from the example above, Sam sends one line that the service cuts into a piece for each of
four sheets, and Ed locks and merges them all at once.

```sh
id=$(call $sam POST /corrections '{"parts":[{"action":"add","drawing":{"type":"road",
  "geometry":{"line":[{"x":500,"y":400},{"x":2500,"y":1300}]}}}]}' | field id)
call $ed PUT /corrections/$id/lock
call $ed POST /corrections/$id/merge | field status
```

```text
{"id":"…","note":"","author":"…","proposed_at":"…","status":"pending","is_stale":false,
  "sheets":["0-0","1-0","1-1","2-1"],"proposal_ids":["…","…","…","…"]}
merged
```

- **A part** is a proposal's body with a `sheet` and no note. It joins the queue with the
  correction's note and a `correction_id`. Deciding a pending part alone gets 409
  `part_of_correction`.
- **A part that adds a line** may leave out `sheet`, and is then replaced by the line's pieces. A
  line that leaves the grid gets 422 `off_sheet`.
- **Each piece** runs on for as far as any one sheet holds the line, and a tie goes to the lower
  column and then the lower row. Cuts are rounded to whole numbers, with halves going up, and a
  piece that rounds to one point is dropped. A `first` mark goes on the first piece and a `last`
  mark on the last, and on a ring either word does both.
- **After cutting,** there must be 1 to 200 parts, no two about one feature, and they count toward
  the surveyor's limits. If a part is refused, the message names it, as in `parts[0]`, and nothing
  is saved.
- **The request's body** may have 2 MiB (2,097,152 bytes), or it gets 413 `too_large`. That's room
  for about 74,000 points in all if coordinates have 8 digits, or 100,000 if they have 4, in JSON
  with no spaces. A change sends all of its feature's points again, so one correction can rename 7
  lines of 10,000 such 8-digit points, but not 8.

## Withdrawing

A surveyor takes back a pending proposal of their own with `POST /proposals/:id/withdraw`, or a
whole correction with `POST /corrections/:id/withdraw`. Neither has a body. They work whoever holds
the sheets, and even on what's stale.

- **The reply** is the proposal or the correction, with `status` `withdrawn`, the time in
  `withdrawn_at`, and no `decision`. It can still be read, but leaves the pending queue and stops
  counting as pending. A correction's parts are all withdrawn with it, at the same time.
- **The refusals** are, in this order: 403 `wrong_role`, 404, 403 `not_author`, 409
  `already_decided` unless it's pending, 409 `part_of_correction` for a part by itself, and 409
  `withdrawal_limit`.
- **In one UTC day** a surveyor may withdraw 10,000 proposals, holding 1,000,000 points in all. Each
  part of a correction counts, and points are counted as for pending proposals. A withdrawal that
  would pass either limit changes nothing, and an editor can still reject the proposal.
- **Merging or rejecting** what's withdrawn gets 409 `already_decided`, as does locking a withdrawn
  correction.

## Routes

Send the token from `/login` as `Authorization: Bearer TOKEN`. "Member" means any role.

| Route | Who | What |
|-|-|-|
| `POST /login` | anyone | `{name, password}` gives a `token` |
| `POST /logout` | member | Ends the token |
| `PUT /password` | member | `{old_password, new_password}` ends their tokens and gives a new one |
| `GET /members` | member | Ids, names and roles |
| `POST /members` | supervisor | `{name, password, role}`: a `surveyor`, an `editor` or a `supervisor` |
| `POST /members/:id/disable` | supervisor | Shuts out another member |
| `PUT /grid` | supervisor | `{columns, rows, sheet_width, sheet_height, tolerance}` |
| `GET /grid`, `GET /sheets/:sheet` | member | The grid, or a sheet's bounds and lock |
| `GET /sheets/:sheet/features`, `…/features/:id` | member | The working map, with each feature's `version` |
| `POST /sheets/:sheet/proposals` | surveyor | `{action: "add", drawing}`, `{action: "change", feature_id, base_version, drawing}` or `{action: "remove", feature_id, base_version}`, and an optional `note` |
| `GET /proposals`, `GET /proposals/:id` | member | The queue, oldest first. Takes `sheet`, and `status`: `pending` (the default), `merged`, `rejected` or `withdrawn` |
| `POST /proposals/:id/withdraw` | its author | Takes back a pending proposal |
| `PUT /sheets/:sheet/lock` | editor | Takes or renews the lock |
| `DELETE /sheets/:sheet/lock` | holder, supervisor | Releases or breaks it |
| `POST /proposals/:id/merge` | holder | Puts it on the map, unless it `is_stale` |
| `POST /proposals/:id/reject` | holder | `{reason}` |
| `POST /corrections` | surveyor | `{parts}` and an optional `note`. Gives `{id, note, author, proposed_at, status, is_stale, sheets, proposal_ids}`, which later has a `decision` or a `withdrawn_at` too |
| `GET /corrections`, `GET /corrections/:id` | member | Oldest first. Takes `status`: `pending` (the default), `merged`, `rejected` or `withdrawn` |
| `POST /corrections/:id/withdraw` | its author | Takes back a pending correction, with every part |
| `PUT /corrections/:id/lock` | editor | Takes or renews the locks on all of its sheets, or on none |
| `POST /corrections/:id/merge` | holder of all its sheets | Merges every part, unless one is stale |
| `POST /corrections/:id/reject` | holder of all its sheets | `{reason}` rejects every part |
| `GET /mismatches` | supervisor | `{total, items}`, paged by `skip` and `limit`. Each has a `problem` (`no_partner`, `too_far`, `type_differs` or `name_differs`), and a `candidate` if some line was probably meant as its partner. That line has to end within the tolerance of the edge |
| `POST /editions` | supervisor | `{title}` closes the next edition |
| `GET /editions`, `GET /editions/:number` | member | Closed editions, each with its grid and tolerance |
| `GET /editions/:number/features` | member | Its features, or with `sheet` those of one sheet |
| `GET /healthz` | anyone | Whether the server is up |

Other lists are `{items, next}`, and take `limit` (up to 1,000) and `from`, which is the last page's
`next`. A page of long lines may be short, so read on until `next` is null.

A refusal is `{error, message}`, as in 409 `locked`, `lock_not_held`, `stale`,
`already_decided` or `mismatches`, or 422 `off_sheet`. To retry a write to the map safely, send it
with an `Idempotency-Key` header. A key lasts a day, and a member may use 100,000 in that time.

## What's proved

The proofs take the storage library on trust, including that it runs the rules on every change and
that a read sees data that really was saved. They begin once a request has been read and its caller
signed in, and end before the reply is written. They don't say that a request finishes: it can still
panic, run out of memory or time, or fail to be saved, as on a full disk.

**These are proved for every route, and also checked on every write** (src/state_rules.stet).

- Only the editor whose lock on a sheet hasn't run out merges or rejects its proposals, and no
  editor takes or ends another's lock before it runs out. A lock is saved to run out exactly 30
  minutes after it's taken or renewed, by the server's clock.
- A proposed drawing stays within its sheet, and sheets never move once there's a proposal.
- The map changes only by merging a proposal, exactly as it was saved, and only if the feature is
  still at the version that it was based on. That was the current version when it was proposed. A
  proposal is decided once.
- Only its author withdraws a proposal or a correction, and only if it's pending. It then never
  changes again, and never reaches the map. Withdrawing changes no feature, lock or edition.
- A correction's parts are saved together, and later all merged, all rejected or all withdrawn
  together. Whoever decides it holds every part's sheet, and no part overwrites newer work. The
  parts reach the map at the same moment, so no edition closes with only some of them merged.
- An edition takes the next number, and closes on the current grid and tolerance. No route alters
  its record, or the part of the map's history that it reads.
- No drawing is accepted that leaves the total that's kept of its surveyor's pending points over
  1,000,000. That holds because the total is checked on every proposal.
- Whatever is withdrawn is added, with its points, to its author's totals for that UTC day, and no
  day's totals pass 10,000 proposals or 1,000,000 points.

**These are proved, and aren't checked as the server runs.**

- The check before an edition finds exactly the crossings that lack a partner, each once, whether
  they're on an edge or near one, and never a marked end. Several lines may share one partner. Its
  total counts them all, and it gives the report nothing else. The check clears a map if and only if
  it finds none, and an edition can only be made from a cleared map.
- A crossing's neighbors include every other sheet that it lies on. If the tolerance is less than a
  sheet's sides, they also include the sheet across any corner that's within the tolerance.
- An edition has exactly the features of the map that was cleared, in one version each, whatever is
  merged later. So nothing in it leaves its sheet, and each crossing in it has its partner in it.
  This is about data that only this server's routes have written (src/editions_spec.stet). An
  edition that closed before near ends counted was checked only for ends exactly on an edge.
- Each feature on a page of an edition belongs to that edition, and is on the sheet that was asked
  for.
- When a line is cut, its pieces run from its first point to its last, and have every sent point in
  order. Each stays within its sheet, and begins exactly where the last ended, on another sheet.
  Their drawings keep the type and name.

**These are proved of the step that does a route's work,** and of what the route passes to it.

- Proposing saves the time, and the sheet, feature, base version, drawing and note that were sent,
  with the name trimmed and in NFC, and the same ends marked.
- Merging or rejecting decides the proposal that was named, in the way that was asked, and records
  the editor, the time and the reason. The lock's holder is refused only if the proposal is already
  decided, withdrawn, part of a correction or, for a merge, stale.
- The same goes for a correction. An editor who holds all of its sheets is refused only if it's
  already decided, withdrawn or, for a merge, has a stale part.
- Withdrawing records the time on the proposal that was named, or on the correction and each of its
  parts, and leaves their other fields and all other proposals alone. Its author is refused only if
  it isn't pending, is a part by itself, or would take them past a daily limit.
- Closing records the title, the supervisor and the time. A supervisor's close of a cleared map is
  refused only if another edition closed or the grid changed since the check.

## What's only tested

Tests check these points, and no proof covers them.

- **Routes.** Requests are read and replies are written correctly. A route takes the step that's
  proved above, and neither refuses nor changes anything else. Valid proposals, corrections, locks
  and grids are accepted, and lists give the right items.
- **Accounts.** Signing in, tokens, passwords and disabling work, and each read is open to just the
  roles that the table of routes gives.
- **Limits.** A surveyor's pending points are added up correctly, and they can't have more than
  10,000 proposals pending. Withdrawing frees room under both limits.
- **Corrections.** A correction's parts are the ones that were sent. Locking it takes all of its
  sheets or none.
- **Cutting.** A line within the grid can be cut, the cuts fall where this page says, and the right
  marks are kept. The pieces reach the queue unchanged and in order, and the check finds no mismatch
  at a cut.
- **The report.** It pages its mismatches correctly, and picks the right `problem` and `candidate`.
- **Editions.** A close checks the saved map, and a read looks up the edition that was named. An
  edition's pages leave no feature out, repeat none and keep their order.
- **Large maps.** A map within the advice on memory can be checked and closed. Checks take turns,
  and stay quick however the lines crowd together.
- **Saved data.** What's been acknowledged survives a crash, a power failure or a full disk, and the
  server carries on from a backup. Data from before there were marks opens, and its editions give
  the same bytes and page breaks.

`stet prove` runs the proofs, and `stet test --scripts` runs the tests. slow/large_maps.stet tries
maps of up to 1,200,000 lines, which takes minutes, so it has to be run by hand.
