# Reviews

## 2027-01-07, at e2a2660

### Bug: a map that's within README.md's memory advice can't be checked or closed

README.md says that the check takes about as much memory again as the data, "so keep the data under a
third of `STET_MEMORY`". Each map below follows that advice and has no mismatch.

**Input.** Set a grid of 3 by 3 sheets, each 10,000,000 square. For each `k` from 0 below the number
of lines, with `c = k % 3` and `n = k / 3`, merge a `road` named `Mill Road {n}` on sheet `{c}-1`, from
(`c` × 10,000,000, 10,000,010 + `n`) to the point 10,000,000 east of that. Corrections of 200 parts
load it fastest. Restart with the memory below, and set the tolerance. Then, as a supervisor, send
`POST /editions` with a title, and `GET /mismatches?limit=1`.

| Lines | Tolerance | `STET_MEMORY` | The whole server, idle | The limit that the refusal names |
|-|-|-|-|-|
| 7,200,000 | 5 | unset, on a machine of 24 GiB | 3.9 GiB | 4,294,967,296 bytes |
| 300,000, with names padded to 400 bytes | 5 | 1800M | 576 MiB | 1,415,577,600 bytes |
| 300,000 | 10,000,000, or half that | 600M | under 195 MiB | 471,859,200 bytes |

**The right answer** is 201, and a report whose `total` is 0. Every crossing has its partner, and
neither README.md nor NOTES.md sets another limit on the map's size.

**What it did.** The close got 500 `unsure` ("this needs more than a request's memory limit … it may
have been done"), and the same when sent again. The report got 507 `over_memory` ("ask for less at a
time"), though it asked for one item. The last map closes with 900M, or with a tolerance of 5. The
first failed while two thirds of the machine's memory was free. These maps are large or unusual, and
it takes one in which most lines cross edges.

### For the owner to decide

These are all named in README.md or NOTES.md, and each was tried.

1. **One surveyor can stop the office's work by proposing and withdrawing.** With `STET_MEMORY=512M`,
   about 2,200 rounds of a 10,000-point line took 18 seconds. After that, another surveyor's proposal
   and an editor's lock got 507 `memory`, so nothing could be merged. A restart made room for only 22
   more proposals. No route removes a withdrawn proposal, so it takes more memory to carry on.
2. **A slip in a correction can't be taken back.** "Mil Road", sent as a correction of one part, got
   409 `part_of_correction` when its author withdrew it, and was then merged. That's the harm that the
   ticket describes, and it covers every line that's sent to be cut.
3. **A line with no continuation can borrow another's partner.** Two unnamed streams end at
   (1000,400) and (1000,404) on 0-0, and only one goes on in 1-0. At a tolerance of 5 the report was
   empty, and the edition closed.
4. **The supervisor isn't told of marked ends.** A road that ends exactly on a shared edge with
   `true_ends` and no partner is in no report, and the edition closed. Only the editor who merges it
   can catch a wrong mark.

### What else was tried, on the built server, with no bug found

- Withdrawing as each role, as another surveyor and as a disabled one, twice, with a repeated or
  reused `Idempotency-Key`, on a queue that's full of points, and on data from the release before.
  In 400 races with a merge and a rejection, one caller won each time, and the map agreed.
- About 3,900 random lines, on sheets from 1 to 1,000,000,000 wide, with ends on and near edges and
  corners. The pieces and 2,400 mismatch reports matched a separate model in exact fractions. Some
  500 editions read the same after later merges and a restart.
- Six kills while corrections, withdrawals and closes were running. Nothing acknowledged was lost, and
  no correction was half done. A data file that was cut short stopped the server from starting.
- Odd names, numbers, ids and cursors, strangers, broken locks and changed passwords.
- 200 changes or removals of 10,000-point lines in one correction, and a list of 1,000 corrections
  of 200 parts. The slowest reply was 23 seconds, for 1,000 of 400,000 mismatches on two sheets, with
  400-byte names.

Waiting for a lock to run out, and a full disk, weren't tried.
