# Notes

## Open questions
SPEC.md is a brief, so these are decisions that the owner may want to change.

- **Does reading what a donor only read put a transaction in its wake?** Here it doesn't. Two
  readers never wait for each other, and a donation shouldn't make them start.
- **What happens to a donor that touches a donated record?** That step is refused, and the donor
  carries on. Aborting it would be stricter, but would throw away hours of work, and its whole wake.
- **Does a bulk edit resume after a kill?** It doesn't. It never committed, so it's undone with its
  wake, and has to be run again.
- **Should a bulk edit ever lose a deadlock to a short transaction?** It can. Followers count before
  records, so one with a million records and no follower yet loses to a fix that has one follower.
  Counting the records that each abort would undo would spare it.
- **Should a name be free again once its commit is held?** It isn't, so someone who makes two fixes
  during one bulk edit needs two names, or the second is refused. Freeing it would let two
  transactions share a name in the report.

## Rules that must always hold
1. No transaction sees one record after a bulk edit and another before it. Whatever commits could
   have run one at a time, in the order of the commits.
2. A transaction that uses a donated record stays entirely within that donor's wake, and within
   every other wake that it's in, until the donor is done.
3. A donor never touches a donated record again.
4. Work done in a wake is confirmed only after its donor commits.
5. Work done in a wake is undone if its donor aborts.
6. A kill or a power cut loses nothing that was confirmed, and leaves no part of a transaction that
   didn't commit.
7. Nobody waits forever for a transaction that's waiting for them.

## Other rules
- A transaction that would be partly outside a wake waits, until the donor donates the missing
  record or finishes. That covers both leaving a wake and entering one with a record from outside.
- A missing record is locked like any other, so a transaction in a wake can only add one whose key
  the donor has donated.
- A transaction whose commit is held gives up its locks, so that a second fix to the same product
  needn't wait. It can't be aborted or killed by itself, and its name is taken until it ends.
- A deadlock aborts the transaction in the cycle with the fewest followers, then with the fewest
  records, and then the youngest. That happens as soon as the cycle closes.
- Of the steps that can run, the earliest in the script goes first. A new reader waits behind a
  waiting writer, unless that writer is at the edge of a wake.
- A refused step changes nothing. Once a transaction has been aborted, its remaining steps are
  refused, up to that name's next `begin`.
- A wait is counted as avoided when a step enters a wake without waiting, since plain locking would
  have stopped it there. If the step waited first, it counts as a wait that was cut short.
- A line that can't be read ends the script. When a script ends, whatever is unfinished is aborted.
- One run at a time can use a folder. A second is refused.
- A kill just after a save can leave a commit saved but not reported. `show` tells which it was.
- Damage to the log is refused with exit code 3, even if it has only lost its end. That's told from
  the count in `catalog.saves`, so a backup needs that file too, and removing it accepts what's left.
- A power cut can set that count back or blank it. Until the next save, losing the saves that it
  misses can't be told from a write that was cut short, so they would be dropped.
