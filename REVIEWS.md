# Reviews

## 2027-01-07, at e2a2660

### Bug: a map that's within README.md's memory advice can't be checked or closed

README.md says that the check takes about as much memory again as the data, "so keep the data under a
third of `STET_MEMORY`". Each map below follows that advice and has no mismatch.

**Input.** Set a grid of 3 by 3 sheets, each 10,000,000 square. For each `k` from 0 below the number
of lines, with `c = k % 3` and `n = k / 3`, merge a `road` named `Mill Road {n}` on sheet `{c}-1`, from
(`c` × 10,000,000, 10,000,010 + `n`) to the point 10,000,000 east of that. Corrections of 200 parts
load it fastest. Restart with the memory below, and set the tolerance. Then, as a supervisor, send
`POST /editions` with a title, and `GET /mismatches?limit=1`.

| Lines | Tolerance | `STET_MEMORY` | The whole server, idle | The limit that the refusal names |
|-|-|-|-|-|
| 7,200,000 | 5 | unset, on a machine of 24 GiB | 3.9 GiB | 4,294,967,296 bytes |
| 300,000, with names padded to 400 bytes | 5 | 1800M | 576 MiB | 1,415,577,600 bytes |
| 300,000 | 10,000,000, or half that | 600M | under 195 MiB | 471,859,200 bytes |

**The right answer** is 201, and a report whose `total` is 0. Every crossing has its partner, and
neither README.md nor NOTES.md sets another limit on the map's size.

**What it did.** The close got 500 `unsure` ("this needs more than a request's memory limit … it may
have been done"), and the same when sent again. The report got 507 `over_memory` ("ask for less at a
time"), though it asked for one item. The last map closes with 900M, or with a tolerance of 5. The
first failed while two thirds of the machine's memory was free. These maps are large or unusual, and
it takes one in which most lines cross edges.

### For the owner to decide

These are all named in README.md or NOTES.md, and each was tried.

1. **One surveyor can stop the office's work by proposing and withdrawing.** With `STET_MEMORY=512M`,
   about 2,200 rounds of a 10,000-point line took 18 seconds. After that, another surveyor's proposal
   and an editor's lock got 507 `memory`, so nothing could be merged. A restart made room for only 22
   more proposals. No route removes a withdrawn proposal, so it takes more memory to carry on.
2. **A slip in a correction can't be taken back.** "Mil Road", sent as a correction of one part, got
   409 `part_of_correction` when its author withdrew it, and was then merged. That's the harm that the
   ticket describes, and it covers every line that's sent to be cut.
3. **A line with no continuation can borrow another's partner.** Two unnamed streams end at
   (1000,400) and (1000,404) on 0-0, and only one goes on in 1-0. At a tolerance of 5 the report was
   empty, and the edition closed.
4. **The supervisor isn't told of marked ends.** A road that ends exactly on a shared edge with
   `true_ends` and no partner is in no report, and the edition closed. Only the editor who merges it
   can catch a wrong mark.

### What else was tried, on the built server, with no bug found

- Withdrawing as each role, as another surveyor and as a disabled one, twice, with a repeated or
  reused `Idempotency-Key`, on a queue that's full of points, and on data from the release before.
  In 400 races with a merge and a rejection, one caller won each time, and the map agreed.
- About 3,900 random lines, on sheets from 1 to 1,000,000,000 wide, with ends on and near edges and
  corners. The pieces and 2,400 mismatch reports matched a separate model in exact fractions. Some
  500 editions read the same after later merges and a restart.
- Six kills while corrections, withdrawals and closes were running. Nothing acknowledged was lost, and
  no correction was half done. A data file that was cut short stopped the server from starting.
- Odd names, numbers, ids and cursors, strangers, broken locks and changed passwords.
- 200 changes or removals of 10,000-point lines in one correction, and a list of 1,000 corrections
  of 200 parts. The slowest reply was 23 seconds, for 1,000 of 400,000 mismatches on two sheets, with
  400-byte names.

Waiting for a lock to run out, and a full disk, weren't tried.

## 2027-01-07, second review, at a3f5c7e

The code is the same as above. No separate bug was found, but the one above is wider than it says.

### Bug: within the memory advice, a map with many mismatches can't have them listed

This needs neither long names nor a wide tolerance, and a fix that's tried only on the maps above
could miss it.

**Input.** Load 300,000 lines as above, but with both ends at `y` = 10,000,010 + 10`n` + `c`, so that
each half misses the next by 1. Restart with `STET_MEMORY=700M`, where the idle server takes 198 MiB.
At a tolerance of 5 the edition closes. Set the tolerance to 0, and send `POST /editions` and
`GET /mismatches?limit=1`.

**The right answer** is 409 `mismatches`, and a report whose `total` is 400,000, which is what it gives
with 900M. The data is under a third of the memory, and SPEC.md says that a supervisor can ask which
mismatches stand in the way.

**What it did.** The close got 500 `unsure` ("it may have been done"), and the report got 507
`over_memory`, so the supervisor can't see even one mismatch.

Two checks at once do the same on a map with no mismatch. With 600,000 of the first review's lines, a
tolerance of 5 and 1200M (373 MiB idle), a close worked alone, but got 500 `unsure` beside one report.
With up to eight at once the server stayed up, and others could still propose and lock.

### For the owner to decide

These are besides the four above, and each was tried.

1. **If the data file is cut short after a crash, editions are lost and their numbers used again.**
   After 30 editions and a kill, `state.1` was cut to half of its contents. The server started with
   11 editions, logged only that it was removing 135 bytes, and gave the next edition number 12.
   The first review's refusal to start holds only after a clean stop. This is the storage library's
   way of starting, and it takes outside damage, such as an unfinished copy. README.md doesn't say how
   to make a backup.
2. **Half of an outline can go into an edition.** A `lake` on 0-0 through (900,400), (1000,300),
   (1000,500) and back to (900,400), with nothing on 1-0, is in no report, and the edition closed. The
   same shape drawn from (1000,300) is reported. That follows from "only ends cross".
3. **A wrong grid can't be put right.** After one proposal, which was withdrawn, adding a column or
   changing the sheets' height got 409 `grid_in_use`, though the map was empty. The only way out is a
   new data folder, which loses the accounts too.
4. **A correction is limited to 2 MiB, which neither README.md nor NOTES.md says.** A rename has to
   send each piece's points again. With pieces of 10,000 points and 8-digit coordinates, renaming a
   road on 7 sheets worked, and on 8 got 413 `too_large`, far inside the limits that README.md gives.
   It then takes two corrections, which can be half merged.
5. **Near a corner, reaching the edge is worse than stopping short.** At a tolerance of 5, a road that
   ends at (1000,798) on 0-0 and goes on from (1002,801) on 1-1 gets `no_partner`, with no candidate.
   If it ends at (999,798), further from its other half, the edition closes.
6. **A forgotten password costs a surveyor their name and their proposals.** Once the old account was
   disabled, its name got 409 `taken`. The new account's withdrawal of an old proposal got 403
   `not_author`, and an editor then merged it.

### What else was tried, on the built server, with no bug found

- Waiting out locks for the real 30 minutes, with a kill partway. In a stream of merges across the
  expiry, the last to be accepted was 1 ms before it, and another editor got the lock only after it. A
  renewed lock held, and a correction with one lapsed lock was neither merged nor rejected.
- Writes that fail, by a limit on the size of files, which stood in for a full disk. They got 507,
  nothing was half saved, reads went on, and a retry with the same key worked once there was room.
- A second server on the same data through a link, a missing data file, and the folder or its files
  replaced while in use. It refused to start or to write, and lost nothing that it had acknowledged.
- Twenty kills during merges and closes, 12 of them while the store was rewriting its file.
- During a long check: a merge, a new tolerance, disabling the supervisor, the same key twice, and
  SIGTERM. Also 100 readers at once of an edition that has 600,000 later features, which took 4 seconds.
- An edition of long and short lines kept its bytes and page breaks after removals, and after a restart
  with other memory and core settings.
- About 10,000 cut lines with repeated points, on sheets 1 to 3 units wide and at the far corner of the
  largest grid, and 63 reports. All matched a new, separate model.
- A member's 21st token and 100,001st key, adding a supervisor at startup, odd member names and
  passwords, and ambiguous JSON.

A really full disk, a clock that's set back, and waiting out a token or a key weren't tried.
