# wake

A storage engine in which a long transaction *donates* each record that it has finished with. Short
transactions can then use those records at once, as long as they stay in its *wake*, the set of
records that it has donated. Their commits are held until it commits, and undone if it aborts.

    stet build -o tmp/wake
    tmp/wake run data examples/relabel.txt
    tmp/wake show data

`run FOLDER [SCRIPT]` runs a script on the catalog in that folder, which it creates if need be. With
no script it reads standard input, and answers each line as it comes. `show FOLDER` prints the
committed records, even while a run is going on. The example's report ends like this:

    ann: entered the wake of relabel, avoiding a wait
    ann: wrote dress = Crimson dress (Autumn)
    ann: held for relabel
    relabel: wrote hat = Felt hta (Autumn)
    bo: began
    bo: waits: hat is locked by relabel
    relabel: donated hat
    bo: entered the wake of relabel, cutting its wait short
    bo: wrote hat = Felt hat (Autumn)
    bo: held for relabel
    relabel: committed
    ann: committed
    bo: committed
    -- committed 4, aborted 0, commits held 2, steps refused 0, waits 1 (1 cut short), waits avoided 1

## Scripts
A script interleaves the steps of named transactions. A step that has to wait holds up only its own
name's later lines. Names and keys are single words, and a line that begins with `#` is a comment.

| Line | What it does |
|-|-|
| `NAME: begin` | Starts a transaction. |
| `NAME: get KEY` | Reads a record. |
| `NAME: put KEY TEXT` | Sets a record to the rest of the line. |
| `NAME: append KEY TEXT` | Adds a space and the text to a record, or creates it. |
| `NAME: delete KEY` | Removes a record. |
| `NAME: donate KEY` | Gives up a record that the transaction has used, for good. |
| `NAME: commit` | Commits, or in a wake is `held`. Only `committed` means that the work is saved. |
| `NAME: abort` | Undoes the transaction, and everything in its wake. |
| `kill NAME` | Does the same at once, even if the transaction is waiting. |
| `status` | Lists the unfinished transactions with their wakes and waits, and the totals so far. |

Any transaction may donate, even one that's in a wake, so wakes can overlap. A transaction that's in
several has to keep to the records that are in all of them, and commits after all of their donors.

The exit code is 0 if all went as asked, and 1 if a step was refused or a transaction was aborted
without its own `abort` or `kill`. It's 2 for a bad command line or script, and 3 if the store or
the output failed.

## How sure it is
**Proved,** about the table that tracks wakes (src/transactions.stet):
- Every record that a transaction has locked has been donated by each donor that it follows.
- Nobody stops following a donor while that's open, and a donation is never taken back.
- A commit is released only if it has asked to commit, and follows no donor.
- The list of whom to undo with a donor has everyone who follows it.

It's also proved that a batch of events is printed only after the batch's changes have been saved.

**Checked on every call:** a donor doesn't lock a record that it has donated, no access runs with a
lock or a wake in its way, and nothing reaches the catalog while it follows a donor.

**Only tested:** working out which donors a step has to follow, undoing their work, the order of
commits, waits and deadlocks, and so also that no transaction sees part of a bulk edit. An
independent model (src/audit.tests) judges every event of thousands of random scripts by rules 1 to
5 and 7 in NOTES.md. Recovery is tested with simulated kills, power cuts and disk faults, and with
real kills. The files are the write-ahead log of Stet's `server/wal` library.

The catalog is held in memory. Relabeling a million records, with 100,000 fixes in the wake, takes
about 5 s and 650 MB. Transactions that are open at once and in line for the same record are all
retried each time that it's freed, so 5,000 of those take about 13 s.
