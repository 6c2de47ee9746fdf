# Reviews

## 2027-01-07, at de9ae5b
Four bugs: three stalls, and an undo that changes whom a deadlock aborts. I found no lost commit,
wrong value or panic.

### What I tried
- About 500,000 small, contended scripts with every kind of step, through the built program. A model
  of my own judged each value, undo, wait and commit, and looked for missed wakings and for false or
  standing deadlocks. Those that undo were run again with the old values typed in. Only that
  comparison found anything (bug 4).
- 17 shapes of bulk edit, each alone and with a listing or sweeps waiting behind it (bugs 1 to 3).
- 60 kills during sweeps, undos, saves and checkpoints, and one commit of 1.2 GB.
- A log that's cut short, damaged or missing; a folder that's moved, overwritten or removed during a
  run; links; two runs at once; and the program piped into itself.
- Undos of accented text, keys with NUL, `*` or U+10FFFF, names such as `kill`, and a huge COUNT.

### Bugs
In 1 to 3, KEY goes up through N keys from `sku/000000`, and "stocked" means that they've all been
committed. Each name begins before its first step, and commits after its last. The answers were
right whenever a run finished, but nobody else's line is answered meanwhile. **With N = 100,000,
every one of these was still running when I stopped it after 3 minutes.** Twice the records take
over four times as long, so they would need about 7 to 35 minutes. Without `w`, each takes under a
second, and with it they should take seconds.

#### 1. One waiting listing stalls a bulk edit that edits ahead of its donations
The catalog is stocked, and WAIT is `w: list sku/*`.

| Script | N = 8,000 | 16,000 |
|-|-|-|
| `b: append KEY A` for every key, WAIT, and then `b: donate KEY` for every key | 10 s | 45 s |
| `b` appends to the first key, WAIT, and then `b` appends to each key and donates the one before | 5 s | 23 s |

Donating late is what a user has to do to keep `undo` possible. README.md gives the cost of trying a
listing once, but says that just two things are quadratic, and this is neither.

#### 2. One waiting sweep stalls a bulk deletion
The catalog is stocked, and WAIT is `w: sweep sku/* all append sale`.

| Script | N = 8,000 | 16,000 |
|-|-|-|
| `b` deletes the first key, WAIT, and then `b: get KEY`, `b: delete KEY` for each of the rest | 10 s | 45 s |
| `b: list sku/*`, WAIT, `b: sweep sku/* all delete` | 4 s | 19 s |
| `b: delete KEY` for every key, WAIT, and then `b: donate KEY` for every key | 2 s | 11 s |

#### 3. One waiting sweep stalls undos
The ticket says that taking back 100,000 edits should take about as long as making them. WAIT is as
in 2. At N = 100,000, the first two scripts take under a second with their undos left out, even
with the sweep waiting.

| Script | N = 8,000 | 16,000 |
|-|-|-|
| Stocked. `r: sweep sku/* all append A`, `b: delete KEY` for every key, `w: get promo`, WAIT, and N times `b: undo`. Only then does `r` commit | 7 s | 29 s |
| Empty. `b: put KEY A`, `b: delete KEY` for each key, WAIT, and 2N times `b: undo` | 12 s | 54 s |
| Empty. `b: put KEY A`, `b: undo` for each key, with WAIT after the first `put` | 9 s | 43 s |

README.md says that 100,000 undos take under a second with a sweep waiting, apart from those that
take away the sweep's record. The first script's undos take no record away.

#### 4. An undo can change whom a deadlock aborts, and so what's committed
On an empty catalog, `p`, `q`, `r`, `s` and `u` begin in that order, and then:

    q: get b
    u: get b
    r: put b v
    p: delete a1
    q: sweep a* all delete
    s: delete a2
    p: undo
    u: donate b
    u: put a1 v
    p: put b v
    p: commit
    u: commit
    r: commit
    s: commit

The ticket says that for deadlocks, "it's as if the old value had been typed back in". With
`p: delete a1` in place of the undo, `q` and `p` are aborted, `u` commits, and `show` prints
`a1 = v` and `b = v`. With the undo, `q` and `u` are aborted, `p` commits, and `show` prints only
`b = v`. README.md admits to another order of breaking deadlocks, but not to other victims. It's
rare: I only reached it by mutating scripts whose lines came out in another order.

### For the owner to decide
- **A donation can put an undonated slip out of reach.** After `b: put hat oops`,
  `b: append dress A` and `b: donate dress`, every `undo` is refused with `it has donated dress`,
  and `b: commit` saves `oops`. So in a bulk edit that donates as it goes, a slip has to be noticed
  before the next edit is donated. This is the open question in NOTES.md.
- **A mistyped undo costs the whole transaction.** `b: undo dress` is malformed, as the ticket asks,
  so it ends the script and aborts everyone's unfinished work, even on standard input. That's the
  loss that `undo` was meant to prevent. Should such a line just be refused?

With `catalog.saves` blanked, a log that's cut short drops a confirmed commit, and `show` gives no
warning. That's as NOTES.md says, and the owner has already accepted it.
