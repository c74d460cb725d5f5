# Notes

## Open questions about the spec

- **Does a line cross an edge if it nearly reaches it, or runs along it?** Only an end that's
  exactly on the edge counts. So two halves of a road that each stop one unit short can differ in
  name, and a boundary that's closed off along the edge needs nothing on the other side. Counting
  those would catch more slips, but a real dead end near an edge would then block every edition, as
  one that's exactly on it does now.
- **May two lines share one partner?** The spec asks only that each crossing has one, so a road may
  fork exactly on an edge. The price is that a line drawn twice isn't reported, and nor is a second
  unnamed stream within the tolerance of the first one's partner.
- **Do the roles overlap?** They're taken as separate jobs: only surveyors propose, only editors
  lock and decide, and only supervisors ask for mismatches and close. So no account reviews its own
  work. Someone with two jobs needs two accounts. Supervisors are trusted, since they can add an
  account of any role for themselves.
- **When do names agree?** Only when they're saved with the same characters. So "Mill Road" and
  "Mill road" don't, and nor do two that differ by a no-break space or an invisible character.
- **How much may one surveyor store?** Their pending proposals are limited in number but not in
  size, so they can take some 1.6 GB, and a rejected one is kept whole for good. Once memory is
  full, nobody can propose until the server has more. A limit on points would prevent that, but
  could refuse a large survey.
- **May the grid grow?** It's fixed by the first proposal, even one that's rejected, so the office
  can't add sheets or mend a wrong size after that. Adding columns and rows would move no sheet, but
  lines that end on the old outer border would then need partners.

## Rules that must always hold

1. An edition never closes while a feature that crosses a sheet edge lacks a partner on the
   neighboring sheet, within the tolerance and of the same type and name. No drawing leaves its own
   sheet, so a line can only cross an edge by ending on it.
2. Only the editor who holds a sheet's lock right now can merge or reject its proposals, and nobody
   can take over a lock before it's released or has run out. It runs out 30 minutes after it was
   taken or last renewed.
3. A proposal that's based on an older version of a feature never overwrites newer work. Its base is
   the version that the surveyor named, and never a later one.
4. A closed edition has exactly the features that passed its check, and reads the same forever.
5. The map changes only by merging a proposal, exactly as it was proposed, and a proposal is decided
   only once.
6. What the service has acknowledged survives a crash.

## Other rules that a user would notice

- Once there's a proposal, only the grid's tolerance can change. A grid has at most 10,000 columns
  and 10,000 rows, and a sheet's side and the tolerance are at most 1,000,000,000.
- A proposal that's already stale is refused when it's sent. One that goes stale later stays in the
  queue until an editor rejects it.
- A feature can't move to another sheet or come back once it's removed. It's added anew.
- A name is saved without the spaces around it, and in Unicode's composed form (NFC).
- A line that ends where it began has one end there, which is one crossing if it's on an edge. So a
  ring that only touches an edge should start somewhere else.
- A surveyor may have 10,000 proposals pending. A name or a title may have 400 bytes, and a note or
  a reason 2,000.
- Merging doesn't renew a lock, and disabling an editor doesn't release theirs. A disabled
  surveyor's proposals stay in the queue, and can be merged.
- Pending proposals and held locks don't stand in an edition's way.
- An edition is the map as it was when its check began, so a merge during the check goes in the next
  one. If the grid changes or another edition closes during the check, the close gets 409
  `overtaken`, and can be sent again.
- A token lasts 30 days, and a member's 21st ends the one that they used least recently.
- A supervisor chooses a member's first password, and can sign in as them until they change it.
  Roles can't be changed, passwords can't be reset and disabling is final, so each of those takes a
  new account.
