# wake

A storage engine in which a long transaction *donates* each record that it has finished with. Short
transactions can then use those records at once, as long as they stay in its *wake*, the set of
records that it has donated. Their commits are held until it commits, and undone if it aborts.

    stet build -o tmp/wake
    tmp/wake run data examples/relabel.txt
    tmp/wake show data

`run FOLDER [SCRIPT]` runs a script on the catalog in that folder, which it creates if need be. With
no script it reads standard input, and answers each line as it comes. `show FOLDER` prints the
committed records, even while a run is going on. During a run, or just after a kill, it can see a
save that isn't synced yet, which a power cut or a disk fault could still take back. Only the run's
`committed` line says that a commit is safe. The example's report ends like this:

    ann: entered the wake of relabel, avoiding a wait
    ann: wrote dress = Crimson dress (Autumn)
    ann: held for relabel
    relabel: wrote hat = Felt hta (Autumn)
    bo: began
    bo: waits: hat is locked by relabel
    relabel: donated hat
    bo: entered the wake of relabel, cutting its wait short
    bo: wrote hat = Felt hat (Autumn)
    bo: held for relabel
    relabel: committed
    ann: committed
    bo: committed
    -- committed 4, aborted 0, commits held 2, steps refused 0, waits 1 (1 cut short), waits avoided 1

## Scripts
A script interleaves the steps of named transactions. A step that has to wait holds up only its own
name's later lines. Names and keys are single words, and a line that begins with `#` is a comment.

| Line | What it does |
|-|-|
| `NAME: begin` | Starts a transaction, even if the name's latest one is held. |
| `NAME: get KEY` | Reads a record. |
| `NAME: put KEY TEXT` | Sets a record to the rest of the line. |
| `NAME: append KEY TEXT` | Adds a space and the text to a record, or creates it. |
| `NAME: delete KEY` | Removes a record. |
| `NAME: donate KEY` | Gives up a record that the transaction has used, for good. |
| `NAME: list GROUP` | Reads every key of a group at once, and prints its records in order. |
| `NAME: sweep GROUP COUNT ACTION` | Edits and donates the group's next COUNT records, or `all`. The action is `append TEXT`, `put TEXT` or `delete`. |
| `NAME: undo` | Takes back the transaction's latest edit that hasn't been taken back, and prints what it restored. |
| `NAME: commit` | Commits, or in a wake is `held`. Only `committed` means that the work is saved. |
| `NAME: abort` | Undoes the transaction, and everything in its wake. |
| `kill NAME` | Does the same at once, even if the transaction is waiting. |
| `status` | Lists the unfinished transactions with their wakes and waits, and the totals so far. |

Any transaction may donate, even one that's in a wake, so wakes can overlap. A transaction that's in
several has to keep to the records that are in all of them, and commits after all of their donors.

A group is a word that ends in `*`, such as `dress/*`. It means every key, present or missing, that
begins with what's before the star, and `*` alone is the whole catalog. Nobody can add a record to a
group that's been listed until the lister lets go, and listing in a wake needs the whole group to be
inside it. A listing takes nothing while it waits, and later writers don't line up behind it. **So
fixes that overlap can keep a listing waiting for good,** if someone always has one open in its
group.

A sweep carries on from what its transaction has already donated. With each record it donates the
missing keys before it, and it locks nothing ahead. So a product that's added ahead gets swept, and
one that's added behind is in the wake. A sweep that runs out of records donates the rest of its
group, and says `finished`:

    relabel: sweep dress/* 10 append (Autumn)
    relabel: sweep dress/* all append (Autumn)

Each `undo` goes back one more edit, as far as `begin`. It frees no lock and leaves no wake, just as
if the old value had been typed back in. A donation is for good, so an undo is refused if its edit's
record has been donated or swept, and the edits before that one are then out of reach too.

A name is free again once its commit is held, so one person can make many fixes during a bulk edit.
They're separate transactions, which the report calls `ann`, `ann (2)`, `ann (3)` and so on, until
nothing under that name is unfinished. In a script, `ann:` and `kill ann` mean the latest one.

A deadlock is broken as soon as it closes, before any other step runs. That aborts the transaction
in the cycle whose abort undoes the fewest records, counting its own and those of each transaction
in its wake. On a tie, it aborts the youngest. Here and in `status`, a listing or a sweep counts the
records that it found, and a missing key only counts once it's named.

The exit code is 0 if all went as asked, and 1 if a step was refused or a transaction was aborted
without its own `abort` or `kill`. It's 2 for a bad command line or script, and 3 if the store or
the output failed.

## How sure it is
**Proved,** of the engine, for any order of steps by any number of transactions. These hold for
the missing keys that a listing or a sweep covers, just as for records:
- Nobody sees one record after a bulk edit and another before it, even if they go on to abort. So no
  listing shows part of one, counting additions and deletions.
- A group has just the keys that begin with its prefix. A listing reads each of them that its
  transaction hasn't donated, and returns just the records among those, with their latest values.
- A sweep's step edits the first record of its group that the transaction hasn't donated, once, and
  finds the undonated keys before it missing. It donates just those keys and that record, and uses
  no others. If there's no such record, it finds the rest of the group missing, and donates that.
- A transaction that reads what an open one wrote, or writes what that one used, is in its wake.
  So is one that builds on an edit made in that wake. Until the donor finishes, all that it uses
  has to be what the donor has donated. The engine blocks a step only if it would break that rule.
  Readers also line up behind a waiting writer, which is only tested. So is telling when a listing
  or a sweep that has begun to wait is worth trying again.
- A donor never touches a donated record again, and a donation is never taken back.
- An undo takes back its transaction's latest remaining edit. That record is then exactly what it
  was before the edit, so the edit never reaches the catalog. No other record, lock or wake changes.
- A commit is confirmed as soon as all of its donors have committed, and no sooner.
- Whatever commits could have run alone at that moment. It found in each record just what the
  catalog has then, and the catalog gets just what it left.
- An abort ends the transaction and everyone in its wake, and nobody else. It leaves none of their
  edits, and nobody who saw or built on one.
- A held commit keeps its work as it was, until it's confirmed or undone with a donor.
- Given a cycle of waits, the victim that's chosen is the one whose abort undoes the fewest records,
  or the youngest of those.
- Two unfinished transactions under one name never have the same number, as in `ann (2)`, and each
  keeps its own.
- Only a commit changes the catalog, and the changes that are given to the log add up to it.
- Steps are reported only after the log has accepted everything that's been committed so far.

The claims are in src/engine.stet, src/engine/, src/groups.stet, src/waiting/deadlock.stet and src/names.stet, and those
on saving in src/records.stet, src/main.stet and src/store.stet. They're about calls that return, so
they don't rule out a panic or a hang. They stop at the engine on one side and at the log on the
other, which is the write-ahead log of Stet's `server/wal` library.

**Only tested:**
- Reading a script, running each line as the right transaction's step, and reporting what the engine
  did.
- Taking a sweep's steps until its count or its group runs out.
- Listing records in order and once each, and refusing a listing of a group that's partly donated.
- Refusing an undo only when there's no edit left, or its record has been donated.
- Which keys count as records, for status and deadlocks.
- Waking the steps that wait, the order in which they run, and readers lining up behind a writer.
- Which number a new transaction gets, and the labels that are printed for them.
- Finding each cycle of waits before any other step runs, and aborting the victim that was chosen.
- That one waiting listing or sweep slows nobody down, and a held one keeps no lock for each deleted
  key that it passed over.
- The lines for waits, wakes and status, and the totals, including the waits avoided.
- What a checkpoint holds, and recovery. Those are tested with simulated kills, power cuts and disk
  faults, and with real kills.
- Refusing a log that's damaged or has been cut short.

An independent model (src/audit.tests) judges every event of thousands of random scripts by rules 1
to 5 and 7 to 12 in NOTES.md, and checks the waits, labels, status and totals too. Its scripts are
small, with up to eight names and eight records.

**Checked on every call,** as well as proved: a donor doesn't lock a record that it has donated, a
follower stays inside its wakes, and nothing reaches the catalog while it follows a donor.

## What it costs
The catalog is held in memory. Relabeling a million records, with 100,000 fixes in the wake, takes
about 5 s and 650 MB, and a line of 30,000 for one record clears in under a second. 100,000 held
fixes with a deadlock after every tenth take about a second, under one name or many.

Sweeping a million records ten at a time, with 100,000 fixes or additions in the wake, takes about
6 s and 770 MB. 100,000 listings of ten records in that catalog take about 2 s. A run's first
listing or sweep sorts the keys, which takes under a second for a million.

A bulk edit of 100,000 records takes about a second and under 250 MB with a listing or a sweep
waiting behind it, whether it edits, deletes, donates or undoes, and so do 100,000 fixes in its
wake. A listing or a sweep takes time and memory for the records that it finds, and not for the
deleted ones that it passes over.

Taking back a million edits takes under a second, which is no longer than making them. To allow for
that, an open transaction keeps about 70 bytes for each edit, and any text that it wrote and then
replaced or deleted. It keeps no text for an append, or for its first edit of a record. A bulk edit
that donates as it goes keeps just its latest edit.

### Known slow cases
These still grow much faster than the script and its report. Most need thousands of transactions
that are open or waiting at once.
- The readers that have a record open while a writer or a sweep waits for it, and a chain of
  transactions that each wait for the next, can take time as the square of their number. 4,000 of
  either take up to 2 s, and 16,000 up to 40 s.
- Each waiting listing or sweep may be looked at after each step in its group, so many of them
  multiply that step's cost. 3,000 listings that pile up behind overlapping fixes take 4 s.
- Sweeps that wait in each other's wakes take time as about the cube of their number, for each
  record. 40 of them on 100 records take a second, and 10 on 10,000 take 3 s.
- A search for a deadlock goes over all the waiting transactions that it can reach. It's made for
  each new wait, and after each step that wakes anyone if some waiters might yet deadlock, or a
  sweep has stopped midway among many waiters. So it's slow if thousands might, or if such a scan is
  waiting for thousands who are themselves waiting.
- A listing or a sweep that begins to wait may go over each waiter that has used its group, or has
  more than 16 records. 5,000 such waiters that each wait to scan take a second.
- A listing, or a sweep's step, goes over either the keys in use in its reach or the open
  transactions that have written anything, whichever are fewer. A listing does the same with those
  keys and its own locks. So repeating one is slow if both are many.
- A waiting sweep goes over the records that it has donated by name again whenever an abort takes
  away another donor's first draft in its step, if that donor's wake has written those records too.
