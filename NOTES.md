# Notes

## Rules that must always hold
1. No transaction sees one record after a bulk edit and another before it, and no listing shows part
   of one, counting additions and deletions. Whatever commits could have run alone, in the order of
   the commits, and read, listed and swept the very same records. Here and below, listings and
   sweeps count like any other step, and the missing keys that they cover count like records.
2. A transaction that uses a donated record stays entirely within that donor's wake, and within
   every other wake that it's in, until the donor is done.
3. A donor never touches a donated record again.
4. Work done in a wake is confirmed only after its donor commits.
5. Work done in a wake is undone if its donor aborts.
6. A kill or a power cut loses nothing that was confirmed, and leaves no part of a transaction that
   didn't commit.
7. Nobody waits forever for a transaction that's waiting for them. A deadlock is broken as soon as
   it closes, before any other step runs, even one that's due and would have dissolved it.
8. A deadlock never aborts a transaction when aborting another in the same cycle would undo fewer
   records. For this rule a missing key only counts once a step has named it.
9. No two unfinished transactions have the same label.
10. A held commit is never changed by later lines under its name, even `abort` or `kill`. It's only
    confirmed or undone with its donors.
11. A finished sweep has edited, exactly once, every record that its group had at its place in the
    order of the commits, except those that the transaction had otherwise donated.
12. An undo changes one record alone, to exactly what it was before the edit, so an edit that has
    been taken back never reaches the catalog.
13. One waiting listing or sweep doesn't make other transactions' steps slower as the catalog grows,
    whatever those steps are. The exceptions are under "Known slow cases" in README.md.
14. A held listing or sweep takes memory for the records that it found, and not for the deleted ones
    that it passed over.

## Other rules
### Wakes
- A transaction that would be partly outside a wake waits, until the donor donates the missing
  record or finishes. That covers both leaving a wake and entering one with a record from outside.
- Reading what a donor only read enters no wake.
- A missing record is locked like any other, so a transaction in a wake can only add one whose key
  the donor has donated.
- A transaction whose commit is held gives up its locks, so that a second fix to the same product
  needn't wait.
- A wait is counted as avoided when a step enters a wake without waiting, since plain locking would
  have stopped it there. If the step waited first, it counts as a wait that was cut short.

### Waiting
- Of the steps that can run, the earliest in the script goes first.
- A new reader waits behind a waiting writer, unless that writer is at the edge of a wake. So does a
  listing or a sweep that nothing else holds up, for each key that it would newly read, and it names
  the first writer in line for each.
- A sweep holds up readers only while its record is locked against it, and not while it waits just
  for a missing key before that record.
- `locked by` names the first key that the blocker has locked against the step. What's outside a
  wake is named by its group if it was listed or swept, or is about to be. If several things
  are outside, just one is named.

### Deadlocks
- A step that has had to wait counts as waiting for whoever is in its way now, even if what it first
  waited for has gone and its turn hasn't come.
- In choosing a victim, a record counts once for each transaction that used it, open or held, and
  not for one that only waits for it.
- If one wait closes several cycles, they're broken one at a time, shortest first. If any other step
  does, no order is promised. Either way each cycle loses its own cheapest member, and all of those
  aborts come before any line is refused or run.

### Refusals and labels
- A refused step changes nothing, and its transaction carries on. That goes for a donor's touch of a
  donated record, and for a listing of a group in which the transaction has donated any key.
- A refusal carries the label of the name's latest transaction. Once that has ended, every step but
  `begin` is refused under the plain name as not open, even if an earlier one is still held.
- A transaction keeps its label in every line, even if an earlier one under its name has ended.

### Listings and sweeps
- A key that was listed can be donated by name, even if it's missing.
- Each record of a sweep is a step, and so is its close. One that waits takes nothing, and then
  looks afresh for the first record. A sweep that's aborted midway is refused once.
- A sweep looks for its record among the latest values, committed or not. So it waits for an
  unfinished addition, and for an unfinished deletion together with the record after it.
- A sweep's COUNT is digits alone, of any length. The counts in `listed` and `swept` have no commas.

### Undo
- `undo` takes back a `put`, `append` or `delete` even if that changed nothing. It passes over
  reads, donations of other records, refused lines and sweeps that edited nothing.
- Its record still counts as written, so reading it once it's donated enters the wake.

### Runs and the store
- A line that can't be read ends the script. When a script ends, whatever is unfinished is aborted.
- One run at a time can use a folder. A second is refused.
- A bulk edit that's killed is undone with its wake, and has to be run again.
- A kill just after a save can leave a commit saved but not reported. `show` tells which it was.
- Damage to the log is refused with exit code 3, even if it has only lost its end. That's told from
  the count in `catalog.saves`, so a backup needs that file too, and removing it accepts what's
  left.
- A power cut can set that count back or blank it. Until the next save, losing the saves that it
  misses can't be told from a write that was cut short, so they would be dropped.
