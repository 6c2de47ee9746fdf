# wake

A shop relabels its whole catalog for the new season. That's one transaction, so that nobody sees it
half done, and it can keep the catalog locked for hours. Meanwhile, staff who only want to fix a
single product have to wait.

`wake` is a storage engine that lets them carry on. The long transaction *donates* each record when
it has finished with it, and the records that it has donated are its *wake*. A short transaction can
use those at once, as long as it keeps to them. Its commit is *held* until the donor commits, and
it's undone if the donor aborts. You drive the engine with a script of transactions, and it keeps
the catalog in a folder, where committed work survives a kill or a power cut.

## An example
This script is in examples/relabel.txt. Each line is one step by a named transaction.

```script
# The catalog.
stock: begin
stock: put dress Red dress
stock: put hat Felt hta
stock: commit

# The seasonal relabeling donates each record when it's done with it.
relabel: begin
relabel: append dress (Autumn)
relabel: donate dress

# Ann fixes the dress at once, in the wake. Bo waits, but only until the hat is donated.
ann: begin
ann: put dress Crimson dress (Autumn)
ann: commit
relabel: append hat (Autumn)
bo: begin
bo: put hat Felt hat (Autumn)
bo: commit
relabel: donate hat

# Change this to `abort`, and both fixes are undone.
relabel: commit
```

From the project's top folder, build the program and run the script on a new catalog:

    stet build -o tmp/wake
    tmp/wake run data examples/relabel.txt

It notes on standard error that it has created the catalog, and reports what each step did. Neither
fix has to wait for the relabeling to end, but both are only confirmed once it has.

```report
stock: began
stock: wrote dress = Red dress
stock: wrote hat = Felt hta
stock: committed
relabel: began
relabel: wrote dress = Red dress (Autumn)
relabel: donated dress
ann: began
ann: entered the wake of relabel, avoiding a wait
ann: wrote dress = Crimson dress (Autumn)
ann: held for relabel
relabel: wrote hat = Felt hta (Autumn)
bo: began
bo: waits: hat is locked by relabel
relabel: donated hat
bo: entered the wake of relabel, cutting its wait short
bo: wrote hat = Felt hat (Autumn)
bo: held for relabel
relabel: committed
ann: committed
bo: committed
-- committed 4, aborted 0, commits held 2, steps refused 0, waits 1 (1 cut short), waits avoided 1
```

`tmp/wake show data` then prints the catalog:

```catalog
dress = Crimson dress (Autumn)
hat = Felt hat (Autumn)
```

## Commands
`wake run FOLDER [SCRIPT]` runs a script on the catalog in that folder, which it creates if need be.
With no script it reads standard input, and answers each line as it comes.

`wake show FOLDER` prints the committed records, even while a run is going on. During a run, or just
after a kill, it can see a save that isn't synced yet, which a power cut or a disk fault could still
take back. Only the run's `committed` line says that a commit is safe.

The exit code is 0 if all went as asked, and 1 if a step was refused or a transaction was aborted
without its own `abort` or `kill`. It's 2 for a bad command line or script, and 3 if the store or
the output failed.

## Scripts
A script interleaves the steps of named transactions. A step that has to wait holds up only its own
name's later lines. Names and keys are single words, and a line that begins with `#` is a comment.

| Line | What it does |
|-|-|
| `NAME: begin` | Starts a transaction, even if the name's latest one is held. |
| `NAME: get KEY` | Reads a record. |
| `NAME: put KEY TEXT` | Sets a record to the rest of the line. |
| `NAME: append KEY TEXT` | Adds a space and the text to a record, or creates it. |
| `NAME: delete KEY` | Removes a record. |
| `NAME: donate KEY` | Gives up a record that the transaction has used, for good. |
| `NAME: list GROUP` | Reads every key of a group at once, and prints its records in order. |
| `NAME: sweep GROUP COUNT ACTION` | Edits and donates the group's next COUNT records, or `all`. The action is `append TEXT`, `put TEXT` or `delete`. |
| `NAME: undo` | Takes back the transaction's latest edit that hasn't been taken back, and prints what it restored. |
| `NAME: commit` | Commits, or in a wake is `held`. Only `committed` means that the work is saved. |
| `NAME: abort` | Undoes the transaction, and everything in its wake. |
| `kill NAME` | Does the same at once, even if the transaction is waiting. |
| `status` | Lists the unfinished transactions with their wakes and waits, and the totals so far. |

### Wakes
Any transaction may donate, even one that's in a wake, so wakes can overlap. A transaction that's in
several has to keep to the records that are in all of them, and commits after all of their donors.

### Listings and sweeps
A group is a word that ends in `*`, such as `dress/*`. It means every key, present or missing, that
begins with what's before the star, and `*` alone is the whole catalog. Nobody can add a record to a
group that's been listed until the lister lets go, and listing in a wake needs the whole group to be
inside it.

**Staff who keep making fixes in a group can keep its listing waiting for good.** A listing needs
its whole group at once. It locks nothing while it waits, and later fixes don't line up behind it.
So it may never run, if each fix there begins before the last one has asked to commit.

A sweep goes through its group in order, and passes over what its transaction has already donated.
With each record it reads and donates the missing keys before it, and it locks nothing ahead. So a
product that's added ahead gets swept, and one that's added behind is in the wake. A sweep that runs
out of records donates the rest of its group, and says `finished`. These two lines relabel ten
dresses, and then the rest:

    relabel: sweep dress/* 10 append (Autumn)
    relabel: sweep dress/* all append (Autumn)

### Undo
Each `undo` goes back one more edit, as far as `begin`. It frees no lock and leaves no wake, just as
if the old value had been typed back in. A donation is for good, so an undo is refused if its edit's
record has been donated or swept, and the edits before that one are then out of reach too.

### Names
A name is free again once its commit is held, so one person can make many fixes during a bulk edit.
They're separate transactions, which the report calls `ann`, `ann (2)`, `ann (3)` and so on, until
nothing under that name is unfinished. In a script, `ann:` and `kill ann` mean the latest one.

### Deadlocks
A deadlock is broken as soon as it closes, before any other step runs. That aborts the transaction
in the cycle whose abort undoes the fewest records, counting its own and those of each transaction
in its wake. On a tie, it aborts the youngest. Here and in `status`, a listing or a sweep counts the
records that it found, and a missing key only counts once it's named.

## What is proved and what is only tested
### Proved
These rules are proved of the engine, for any order of steps by any number of transactions. They
hold for the missing keys that a listing or a sweep covers, just as for records.
- Nobody sees one record after a bulk edit and another before it, even if they go on to abort. So no
  listing shows part of one, counting additions and deletions.
- A group has just the keys that begin with its prefix. A listing reads each of them that its
  transaction hasn't donated, and returns just the records among those, with their latest values.
- A sweep's step edits the first record of its group that the transaction hasn't donated, once, and
  finds the undonated keys before it missing. It donates just those keys and that record, and uses
  no others. If there's no such record, it finds the rest of the group missing, and donates that.
- A transaction that reads what an open one wrote, or writes what that one used, is in its wake.
  So is one that builds on an edit made in that wake. Until the donor finishes, all that it uses
  has to be what the donor has donated. The engine blocks a step only if it would break that rule.
  Lining up behind a writer, and waking a step that waits, are only tested.
- A donor never touches a donated record again, and a donation is never taken back.
- An undo takes back its transaction's latest remaining edit. That record is then exactly what it
  was before the edit, so the edit never reaches the catalog. No other record, lock or wake changes.
- A commit is confirmed as soon as all of its donors have committed, and no sooner.
- Whatever commits could have run alone at that moment. It found in each record just what the
  catalog has then, and the catalog gets just what it left.
- An abort ends the transaction and everyone in its wake, and nobody else. It leaves none of their
  edits, and nobody who saw or built on one.
- A held commit keeps its work as it was, until it's confirmed or undone with a donor.
- Given a cycle of waits, the victim that's chosen is the one whose abort undoes the fewest records,
  or the youngest of those.
- Two unfinished transactions under one name never have the same number, as in `ann (2)`, and each
  keeps its own.
- Only a commit changes the catalog, and the changes that are given to the log add up to it.
- Steps are reported only after the log has accepted everything that's been committed so far.

The claims are in src/engine.stet, src/engine/, src/groups.stet, src/waiting/deadlock.stet and
src/names.stet, and those on saving are in src/records.stet, src/main.stet and src/store.stet. They
are about calls that return, so they don't rule out a panic or a hang. They stop at the engine on
one side and at the log on the other, which is the write-ahead log of Stet's `server/wal` library.

Three rules are also checked on every call: a donor doesn't lock a record that it has donated, a
transaction stays inside its wakes, and nothing reaches the catalog while it's in one.

### Only tested
- Each line of a script is read and run as the right transaction's step, and the report says what
  the engine did.
- A sweep goes on until its count or its group runs out.
- A listing prints its records in order and once each. It's refused if its own transaction has
  donated part of the group.
- An undo is refused only when there's no edit left, or its record has been donated.
- The right keys count as records, for status and deadlocks.
- A step that waits is tried again as soon as it can run, and steps run in the script's order.
- Readers line up behind a waiting writer.
- A new transaction gets the right number, and the report prints the right labels.
- Each cycle of waits is found before any other step runs, and the chosen victim is aborted.
- One waiting listing or sweep slows nobody down, apart from the slow cases below. A held one keeps
  no lock for each deleted key that it passed over.
- The lines for waits, wakes and status are right, and so are the totals and the waits avoided.
- A checkpoint holds the whole catalog, and a run recovers it after a crash. That's tested with
  simulated kills, power cuts and disk faults, and with real kills.
- A log that's damaged or has been cut short is refused.

An independent model (src/audit.tests) judges every event of thousands of random scripts by rules 1
to 5 and 7 to 12 in NOTES.md, and checks the waits, labels, status and totals too. Its scripts are
small, with up to eight names and eight records.

## What it costs
The catalog is held in memory. These figures are from a machine with four cores, in January 2027.

| Job | Time | Memory |
|-|-|-|
| Relabeling a million records, with 100,000 fixes in the wake | 3 s | 670 MB |
| Sweeping a million records ten at a time, with 100,000 fixes or additions in the wake | 6 s | 830 MB |
| The same, while a listing of them all waits and then prints them | 6 s | 1.1 GB |
| 100,000 listings of ten records each, in a catalog of a million | 2 s | 510 MB |
| 100,000 held fixes with a deadlock after every tenth, under one name or many | 0.7 s | 160 MB |
| 30,000 transactions in line for one record | 0.3 s | 90 MB |
| A bulk edit of 100,000 records, or as many fixes in its wake, while a listing or a sweep waits | 0.5 to 1.5 s | 150 MB |

A run's first listing or sweep sorts the keys, which takes well under a second for a million. After
that it takes time and memory for the records that it finds, and not for the deleted ones that it
passes over.

Taking back a million edits takes under a second, which is no longer than making them. To allow for
that, an open transaction keeps up to about 70 bytes for each edit, and any text that it wrote and
then replaced or deleted. It keeps no text for an append, or for its first edit of a record. A bulk
edit that donates as it goes keeps just its latest edit.

### Known slow cases
These grow much faster than the script and its report. Most need thousands of transactions that are
open or waiting at once. The first three are the exceptions to rule 13 in NOTES.md, since just one
waiting listing or sweep can then slow others down.
- **Thousands are reading a record that a writer or a sweep is waiting for.** Twice the readers take
  four times as long. 4,000 take 0.2 s, and 16,000 take 5 s.
- **Thousands of waiters are waiting for each other.** Looking for a deadlock then means going over
  them all, whenever another begins to wait. In a chain where each waits for the next, 4,000 take
  3 s, and 16,000 take about a minute. It can happen after every step that wakes someone if
  thousands of them could yet deadlock, or if a listing or a sweep is waiting for such a crowd.
- **Fixes keep aborting while a sweep waits behind two wakes.** This one is rare. The sweeper has to
  have donated many of its group's records by name, and those have to have been edited in another
  donor's wake too. Each abort that takes away that wake's first edit among the keys that the sweep
  is waiting for then makes it go over all of those records again.
- **Many listings or sweeps are waiting in one group.** Each step there may have to look at them
  all. 3,000 listings that pile up behind overlapping fixes take 5 s.
- **Many sweeps are following each other through a group.** Twice the sweeps take about eight times
  as long. 40 of them on 100 records take a second, and 10 on 10,000 take 3 s.
- **Thousands of busy transactions begin to wait to list or sweep.** Each may have to look at every
  other waiter that has used its group, or has more than 16 records. 5,000 take a second.
- **A group is listed or swept over and over while much of it is in use.** That's slow if many open
  transactions have edited something too, or if the lister has itself used many records.

## Finding your way in the code
src/main.stet is the command, src/script.stet reads a line, and src/session.stet runs it in its
turn. src/engine.stet decides what a step may do, and src/waiting.stet looks after the steps that
have to wait. Each of those two begins with a map of its folder. src/store.stet saves the commits.

The tests of what a script reports are in src/reports/, with a file for each subject, and the crash
tests are in src/store.tests. The scripts in test/ run large loads through the built program. To
check a change, run `stet prove --thorough`, and then `stet test --thorough --scripts`.
