# Reviews

## 2027-01-07, at de9ae5b
Four bugs: three stalls, and an undo that changes whom a deadlock aborts. I found no lost commit,
wrong value or panic.

### What I tried
- About 500,000 small, contended scripts with every kind of step, through the built program. A model
  of my own judged each value, undo, wait and commit, and looked for missed wakings and for false or
  standing deadlocks. Those that undo were run again with the old values typed in. Only that
  comparison found anything (bug 4).
- 17 shapes of bulk edit, each alone and with a listing or sweeps waiting behind it (bugs 1 to 3).
- 60 kills during sweeps, undos, saves and checkpoints, and one commit of 1.2 GB.
- A log that's cut short, damaged or missing; a folder that's moved, overwritten or removed during a
  run; links; two runs at once; and the program piped into itself.
- Undos of accented text, keys with NUL, `*` or U+10FFFF, names such as `kill`, and a huge COUNT.

### Bugs
In 1 to 3, KEY goes up through N keys from `sku/000000`, and "stocked" means that they've all been
committed. Each name begins before its first step, and commits after its last. The answers were
right whenever a run finished, but nobody else's line is answered meanwhile. **With N = 100,000,
every one of these was still running when I stopped it after 3 minutes.** Twice the records take
over four times as long, so they would need about 7 to 35 minutes. Without `w`, each takes under a
second, and with it they should take seconds.

#### 1. One waiting listing stalls a bulk edit that edits ahead of its donations
The catalog is stocked, and WAIT is `w: list sku/*`.

| Script | N = 8,000 | 16,000 |
|-|-|-|
| `b: append KEY A` for every key, WAIT, and then `b: donate KEY` for every key | 10 s | 45 s |
| `b` appends to the first key, WAIT, and then `b` appends to each key and donates the one before | 5 s | 23 s |

Donating late is what a user has to do to keep `undo` possible. README.md gives the cost of trying a
listing once, but says that just two things are quadratic, and this is neither.

#### 2. One waiting sweep stalls a bulk deletion
The catalog is stocked, and WAIT is `w: sweep sku/* all append sale`.

| Script | N = 8,000 | 16,000 |
|-|-|-|
| `b` deletes the first key, WAIT, and then `b: get KEY`, `b: delete KEY` for each of the rest | 10 s | 45 s |
| `b: list sku/*`, WAIT, `b: sweep sku/* all delete` | 4 s | 19 s |
| `b: delete KEY` for every key, WAIT, and then `b: donate KEY` for every key | 2 s | 11 s |

#### 3. One waiting sweep stalls undos
The ticket says that taking back 100,000 edits should take about as long as making them. WAIT is as
in 2. At N = 100,000, the first two scripts take under a second with their undos left out, even
with the sweep waiting.

| Script | N = 8,000 | 16,000 |
|-|-|-|
| Stocked. `r: sweep sku/* all append A`, `b: delete KEY` for every key, `w: get promo`, WAIT, and N times `b: undo`. Only then does `r` commit | 7 s | 29 s |
| Empty. `b: put KEY A`, `b: delete KEY` for each key, WAIT, and 2N times `b: undo` | 12 s | 54 s |
| Empty. `b: put KEY A`, `b: undo` for each key, with WAIT after the first `put` | 9 s | 43 s |

README.md says that 100,000 undos take under a second with a sweep waiting, apart from those that
take away the sweep's record. The first script's undos take no record away.

#### 4. An undo can change whom a deadlock aborts, and so what's committed
On an empty catalog, `p`, `q`, `r`, `s` and `u` begin in that order, and then:

    q: get b
    u: get b
    r: put b v
    p: delete a1
    q: sweep a* all delete
    s: delete a2
    p: undo
    u: donate b
    u: put a1 v
    p: put b v
    p: commit
    u: commit
    r: commit
    s: commit

The ticket says that for deadlocks, "it's as if the old value had been typed back in". With
`p: delete a1` in place of the undo, `q` and `p` are aborted, `u` commits, and `show` prints
`a1 = v` and `b = v`. With the undo, `q` and `u` are aborted, `p` commits, and `show` prints only
`b = v`. README.md admits to another order of breaking deadlocks, but not to other victims. It's
rare: I only reached it by mutating scripts whose lines came out in another order.

### For the owner to decide
- **A donation can put an undonated slip out of reach.** After `b: put hat oops`,
  `b: append dress A` and `b: donate dress`, every `undo` is refused with `it has donated dress`,
  and `b: commit` saves `oops`. So in a bulk edit that donates as it goes, a slip has to be noticed
  before the next edit is donated. This is the open question in NOTES.md.
- **A mistyped undo costs the whole transaction.** `b: undo dress` is malformed, as the ticket asks,
  so it ends the script and aborts everyone's unfinished work, even on standard input. That's the
  loss that `undo` was meant to prevent. Should such a line just be refused?

With `catalog.saves` blanked, a log that's cut short drops a confirmed commit, and `show` gives no
warning. That's as NOTES.md says, and the owner has already accepted it.

## 2027-01-07, a second review, at 7dd0944
The code is as it was for the review above. Four more bugs, all stalls, and one of them takes
gigabytes too. I found no lost commit, wrong answer or panic.

### What I tried
- About 9,600 long scripts (3 million lines), fed a line at a time, with up to 24 names, nested
  groups and wakes 19 deep. A model of my own judged each value, wait and status count, the order of
  steps, readers' places in line, and the victims of 150,000 deadlocks. It found nothing.
- The 4,800 of those with no undo, through the build from before `undo` and, if they used no group,
  the one from before sweeps. The reports were the same, and today's `show` read their folders.
- Over 30 large scripts in which the load comes from the wake or from many scans (bugs 5 to 8).
- 150 runs whose writes failed at a limit on file size, each then recovered; 175 `show`s during busy
  runs; 30 runs ended by INT, TERM or HUP; and closed or full standard streams.
- Folders with odd names, one store inside another, a stranger's `catalog.0` or `catalog.1`, scripts
  from FIFOs, CRLF, and odd blanks.

### Bugs
KEY and "stocked" are as above, and the catalog is stocked in each. A name begins before its first
step, and commits right after its last, unless its commit is shown. Each script should take seconds,
as its near twin does. The times are from a machine that was doing up to four runs at once.

#### 5. A bulk edit's closing sweep stalls every fix in its wake
A relabeling names its records, and then sweeps to catch the products that were added meanwhile:

    b: append KEY A, b: donate KEY              for every key
    x: put sku/new Item
    b: sweep sku/* all append A                 waits for x
    f: begin, f: append KEY fix, f: commit      for every key
    x: commit

That took 26 s for N = 8,000, and 128 s for 16,000. **For 100,000, I stopped it after 4 minutes and
1,600 fixes, so it would need about 4 hours.** None of the fixes has to wait. With
`b: append sku/new A` in place of the sweep, 100,000 take 0.7 s, and the ticket on sweeps asks that
sweeping with fixes in the wake take about as long as naming each record.

#### 6. A few dozen sweeps in each other's wakes take minutes, even on 100 records
`b: sweep sku/* 1 put A`, then `sweep sku/* all put B` by each of M other names, and then
`b: sweep sku/* all put A`. Nobody is aborted.

| M | N | Sweeping | With `put KEY`, `donate KEY` in place of each sweep |
|-|-|-|-|
| 20 | 100 | 1 s | |
| 40 | 100 | 26 s | 0.07 s |
| 60 | 100 | 188 s | |
| 100 | 100 | stopped after 4 minutes | 0.6 s |
| 10 | 10,000 | 6 s | |
| 20 | 10,000 | 98 s | 1.6 s |

Overlapping wakes are in SPEC.md. README.md says that a chain of waits is quadratic, and that 4,000
take 1 or 2 s. Here twice the sweeps take up to 26 times as long.

#### 7. Empty listings in the wake of a bulk deletion take gigabytes
`b: sweep sku/* all delete`, then 1,000 times `a: begin`, `a: list sku/*`, `a: commit`, and then
`b: commit`. Nobody waits, and each listing prints `0 records`. For N = 100,000 that took **105 s and
6.5 GB**, so a few thousand listings would use up a machine's memory, and the unfinished bulk edit
would be lost. Without the listings, or with `b: commit` before them, it takes 0.4 s and 100 MB.

Short sweeps do the same. After `b: sweep sku/* all append A`, run `f: begin`,
`f: sweep sku/* 1 delete`, `f: commit` N times, and then `b: commit`. For just 8,000 records that took
16 s and 2.5 GB, against 0.05 s and 15 MB if `b` commits first. README.md names neither cost.

#### 8. One waiting listing stalls fixes that overlap
`b: sweep sku/* all append A`, and `b` commits last of all. Each key then gets `append KEY fix` from
a name of its own, which commits just after the next name's append, so at most two fixes are open.
`w: list sku/*` comes after the first append.

That took 10 s for N = 8,000, and 49 s for 16,000. **For 100,000, I stopped it after 4 minutes and
5,000 fixes, so it would need about 80 minutes.** Without `w` it takes 0.8 s. It's akin to bug 1, but
here the bulk edit has donated everything and takes no more steps.

A waiting sweep is stalled likewise by readers that abort. `b` sweeps all but the last record with
`delete`, `w: sweep sku/* all append sale` waits, each deleted key gets `f: begin`, `f: get KEY`,
`f: abort`, and then `b` commits. That took 7 s for 8,000, and 34 s for 16,000.

### For the owner to decide
- **A listing can be kept waiting for good.** In bug 8, `w` is only answered after the last fix,
  though all but the first began after it. A waiting listing takes nothing, as the ticket asked, so a
  department can't be listed while someone always has a fix open there. Such listings also pile up.
  With ten records, no bulk edit, and a new lister after each overlapping fix, 16,000 took 168 s.
  Should later writers line up behind a waiting listing?
- **An old script that keeps rewriting a record now needs far more memory.** The ticket on `undo`
  says that old scripts keep about their memory. 100,000 `put`s of 4 KB to one record, in one
  transaction, take 427 MB, and took under 15 MB before. A million short ones take 81 MB. README.md
  admits this, and undoing back to `begin` needs those texts kept somewhere. Is memory the place?
