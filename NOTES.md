# Notes

## Open questions
- **Should a cycle be broken if a step that's due would have dissolved it?** A reader only waits
  behind a writer while nothing else holds it up, so a cycle through its place in line can come and
  go. Rule 7 is taken at its word, and such a cycle costs a transaction like any other.
- **Which cycle goes first, when a step other than a wait closes several at once?** No rule says.
  Today it's the shortest through whichever waiter is searched from first, so it needn't be the
  shortest of all. Each cycle still loses its own cheapest member.

## Rules that must always hold
1. No transaction sees one record after a bulk edit and another before it. Whatever commits could
   have run one at a time, in the order of the commits.
2. A transaction that uses a donated record stays entirely within that donor's wake, and within
   every other wake that it's in, until the donor is done.
3. A donor never touches a donated record again.
4. Work done in a wake is confirmed only after its donor commits.
5. Work done in a wake is undone if its donor aborts.
6. A kill or a power cut loses nothing that was confirmed, and leaves no part of a transaction that
   didn't commit.
7. Nobody waits forever for a transaction that's waiting for them. A deadlock is broken as soon as
   it closes, before any other step runs.
8. A deadlock never aborts a transaction when aborting another in the same cycle would undo fewer
   records.
9. No two unfinished transactions have the same label.
10. A held commit is never changed by later lines under its name, except by being confirmed or
    undone with its donors.
11. No listing shows part of a bulk edit, counting additions and deletions. Whatever commits could
    have run alone, in the order of the commits, and listed and swept the very same records.
12. A finished sweep has edited, exactly once, every record that its group had at its place in that
    order, except those that the transaction had otherwise donated.
13. Rules 1 to 10 hold for listings and sweeps too, and for the missing keys that they cover.
14. An undo changes one record alone, and what it restores is exactly what that record was before
    the edit.
15. An edit that has been taken back never reaches the catalog.
16. One waiting listing or sweep doesn't make other transactions' steps slower as the catalog grows,
    whatever those steps are.
17. A held listing or sweep takes memory for the records that it found, and not for the deleted ones
    that it passed over.

## Other rules
- A transaction that would be partly outside a wake waits, until the donor donates the missing
  record or finishes. That covers both leaving a wake and entering one with a record from outside.
- Reading what a donor only read enters no wake.
- A donor's touch of a donated record is refused, and the donor carries on.
- A bulk edit that's killed is undone with its wake, and has to be run again.
- A missing record is locked like any other, so a transaction in a wake can only add one whose key
  the donor has donated.
- A transaction whose commit is held gives up its locks, so that a second fix to the same product
  needn't wait. It can't be aborted or killed by itself.
- A name can `begin` again while its latest transaction is held. The new one is labeled `ann (2)`,
  the next `ann (3)`, and so on, until nothing under that name is unfinished. The next is then plain
  `ann`. Each keeps its label in every line, and they're as separate as if their names differed.
- `ann:` and `kill ann` mean the latest transaction begun under that name, and a refusal carries its
  label. Once it has ended, every step but `begin` is refused under plain `ann` as not open, even if
  an earlier one is still held.
- A deadlock aborts the transaction in the cycle whose abort would undo the fewest records, and on a
  tie the youngest. That counts the records that it has used, and those of each transaction in its
  wake, open or held. A record counts once for each that used it, and not for one that only waits
  for it. If one wait closes several cycles, they're broken one at a time, shortest first, and each
  loses one of its own members. All of those aborts come before any line is refused or run.
- A step that has had to wait counts as waiting for whoever is in its way now, even if what it first
  waited for has gone and its turn hasn't come.
- Of the steps that can run, the earliest in the script goes first. A new reader waits behind a
  waiting writer, unless that writer is at the edge of a wake.
- A listing is a `get` of every key in its group, present or missing, all at once. While it waits it
  takes nothing. It's refused if the transaction has donated any key there.
- Each record of a sweep is a step, and so is its close. A step reads and donates the missing keys
  before its record, passes over what the transaction has donated, and locks nothing ahead. One that
  waits takes nothing, and then looks afresh for the first record. A sweep that's aborted midway is
  refused once.
- A sweep looks for its record among the latest values, committed or not. So it waits for an
  unfinished addition, and for an unfinished deletion together with the record after it.
- A listing or a sweep that nothing else holds up waits behind the earlier writers that are waiting
  for keys that it would newly read, and names the first in line for each key.
- A sweep holds up readers only while its record is locked against it, and not while it waits just
  for a missing key before that record.
- `locked by` names the first key that the blocker has locked against the step. What's outside a
  wake is named by its group if it was listed or swept, or is about to be. If several things
  are outside, just one is named.
- Status and deadlocks count each record that a listing or a sweep found. A missing key counts only
  once a step has named it, and a key that was listed can be donated by name.
- A sweep's COUNT is digits alone, of any length. The counts in `listed` and `swept` have no commas.
- `undo` takes back the latest `put`, `append` or `delete` that hasn't been taken back, even one
  that changed nothing. It passes over reads, donations of other records, refused lines and sweeps
  that edited nothing, and never reaches an earlier transaction under the same name.
- An undo frees no lock and leaves no wake. Its record still counts as written, as if the old value
  had been typed back in, so reading it once it's donated enters the wake.
- A refused step changes nothing. Once a transaction has been aborted, its remaining steps are
  refused, up to that name's next `begin`.
- A wait is counted as avoided when a step enters a wake without waiting, since plain locking would
  have stopped it there. If the step waited first, it counts as a wait that was cut short.
- A line that can't be read ends the script. When a script ends, whatever is unfinished is aborted.
- One run at a time can use a folder. A second is refused.
- A kill just after a save can leave a commit saved but not reported. `show` tells which it was.
- Damage to the log is refused with exit code 3, even if it has only lost its end. That's told from
  the count in `catalog.saves`, so a backup needs that file too, and removing it accepts what's
  left.
- A power cut can set that count back or blank it. Until the next save, losing the saves that it
  misses can't be told from a write that was cut short, so they would be dropped.
