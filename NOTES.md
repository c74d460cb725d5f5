# Notes

## Rules that must always hold

1. An edition never closes while a line's unmarked end, on or within the tolerance of a shared edge,
   lacks a partner on a neighboring sheet, within the tolerance and of the same type and name. The
   report lists exactly those ends, each once. No drawing leaves its own sheet, and only ends cross.
2. A proposal or a correction is merged or rejected only by the editor who holds all of its sheets
   right now, and it never overwrites newer work: its base is the version that the surveyor named,
   and never a later one. Nobody can take over a lock before it's released or has run out, which is
   30 minutes after it was taken or last renewed.
3. The map changes only by merging a proposal, exactly as it was proposed. A proposal or a
   correction stops being pending just once, when it's merged, rejected or withdrawn. Only its
   author withdraws it, which changes no feature, lock or edition, and then no part of it ever
   reaches the map.
4. A correction's parts are all pending, all merged, all rejected or all withdrawn. No reply,
   edition or crash shows it half done.
5. A cut line keeps every sent point, in order. Each piece stays within its sheet and begins exactly
   where the last ended, so a cut never makes a mismatch, even at a tolerance of 0.
6. A closed edition has exactly the features that passed its check, and reads the same forever,
   even if it closed under an earlier rule about crossings.
7. What the service has acknowledged survives a crash.
8. No accepted drawing leaves its surveyor with more than 1,000,000 pending points, and no
   withdrawal takes them past 10,000 withdrawn proposals, or 1,000,000 withdrawn points, in one UTC
   day.
9. A map within README.md's memory advice can always have its mismatches listed, and closes if it
   has none.

## Other rules that a user would notice

Accounts:

- Supervisors are trusted, since they can add an account of any role.
- A supervisor chooses a member's first password, and can sign in as them until they change it.
  Roles can't be changed, passwords can't be reset and disabling is final, so each of those takes a
  new account.
- Disabling an editor doesn't release their locks. A disabled surveyor's proposals stay in the
  queue, and can be merged.
- A token lasts 30 days, and a member's 21st ends the one that they used least recently.

The map:

- The first proposal fixes the grid, even if it's rejected or withdrawn, and then only the tolerance
  can change. A grid has at most 10,000 columns and 10,000 rows, and a sheet's side and the
  tolerance are at most 1,000,000,000.
- A feature can't move to another sheet or come back once it's removed. It's added anew.
- A name is saved without the spaces around it, and in Unicode's composed form (NFC). Names agree
  only when they're saved with the same characters, so case or a no-break space makes them differ.
- A name or a title may have 400 bytes, and a note or a reason 2,000. A title can't be blank.
- A road may fork at an edge, and a line that's drawn twice isn't reported.
- A line that ends where it began has one end there, which is one crossing if it's on or near an
  edge. Either word in `true_ends` marks it.
- Marks are part of a drawing, so a change that leaves them out takes them off.

Proposals:

- A proposal that's already stale is refused when it's sent. One that goes stale later stays in the
  queue until an editor rejects it or its author withdraws it.
- Merging doesn't renew a lock.
- Pending points are counted over all sheets: each point of a line, one for a point feature and none
  for a removal. A proposal counts for as long as it's pending, even if it's stale, and a rejected
  or withdrawn one is still kept whole.
- A proposal that's stale or leaves its sheet is refused for that, even if it also has too many
  points for the queue.
- A surveyor whose saved proposals are already over the limit on points keeps them, and may still
  propose removals.
- A withdrawal counts toward the day on which it's made, by the server's clock, whenever the
  proposal was sent. Those from before there were daily limits don't count.

Corrections:

- A refusal names a correction's part by its place as sent, before any line is cut. For
  `queue_full`, that's the part that passes the limit.
- A correction with several faults is refused first for its number of parts, two parts about one
  feature, or a part that has no sheet and can't be cut. Otherwise it gets the refusal of its first
  part that has one.
- A negative coordinate in a line that's to be cut is malformed, so it gets 400 and not 422. Before
  there's a grid, such a line gets 409 `no_grid`.
- A point that's repeated at a cut stays, with its repeats, in the earlier piece. A marked ring
  that's sent without a sheet gets both marks, even if it's one piece.
- Pieces are separate features once they're merged, and a pending correction doesn't keep other
  proposals from changing its features.

Editions:

- Pending proposals and held locks don't stand in an edition's way.
- An edition is the map as it was when its check began, so a merge during the check goes in the next
  one. If the grid changes during the check, the close gets 409 `overtaken`, and can be sent again.
- A check begins when its turn comes, so closes that are sent together each make an edition.
