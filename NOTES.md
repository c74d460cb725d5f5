# Notes

## Open questions about the spec

- **May two lines share one partner?** The spec asks only that each crossing has one, so a road may
  fork exactly on an edge. The price is that a line drawn twice isn't reported.
- **Do the roles overlap?** They're taken as separate jobs: only surveyors propose, only editors
  lock and decide, and only supervisors ask for mismatches and close. So no account reviews its own
  work. Someone with two jobs needs two accounts.
- **When do names agree?** Only when they'd print the same, so "Mill Road" and "Mill road" don't.

## Rules that must always hold

1. An edition never closes while a feature that crosses a sheet edge lacks a partner on the
   neighboring sheet, within the tolerance and of the same type and name.
2. Only the editor who holds a sheet's lock right now can merge or reject its proposals, and nobody
   can take over a lock before it's released or has run out.
3. A proposal that's based on an older version of a feature never overwrites newer work.
4. A closed edition reads the same forever.
5. The map changes only by merging a proposal, exactly as it was proposed, and a proposal is decided
   only once.
6. What the service has acknowledged survives a crash.
