// These tests run the real main on a simulated machine.
import server/scenarios { CommandResult, becomes_true, run_command, start_command, write_file }

const stock = "stock: begin\nstock: put hat Felt\nstock: put dress Red\nstock: commit\n"
const stocked = "dress = Red\nhat = Felt\n"

// Runs a test's commands on a machine whose store, in the folder shop, has a dress and a hat.
fn with_shop(scene: fn()) {
  scenarios.run(main, autostart: false, () => {
    expect run_command("run shop", input: stock).exit_code == 0
    scene()
  })
}

// The last line of a run in which nobody waited or donated.
fn totals(committed: Int, aborted: Int) -> Text {
  "-- committed {committed}, aborted {aborted}, commits held 0, steps refused 0, "
    + "waits 0 (0 cut short), waits avoided 0\n"
}

fn shown() -> Text {
  result = run_command("show shop")
  expect result.exit_code == 0
  result.stdout
}

test "what one run commits is there for the next" with scenarios {
  with_shop(() => {
    expect shown() == stocked
    write_file("fix", "ann: begin\r\nann: append dress (sale)\nann: delete hat\nann: commit")
    expect run_command("run shop fix") == CommandResult {
      stdout: "ann: began\nann: wrote dress = Red (sale)\nann: deleted hat\nann: committed\n"
        + totals(1, 0),
    }

    expect shown() == "dress = Red (sale)\n"
  })
}

test "a script that leaves a transaction open exits with 1" with scenarios {
  with_shop(() => {
    expect run_command("run shop -", input: "ann: begin\nann: delete hat\n") == CommandResult {
      exit_code: 1,
      stdout: "ann: began\nann: deleted hat\nann: aborted, because the script ended\n"
        + totals(0, 1),
    }

    expect shown() == stocked
  })
}

test "a line that can't be read ends the script there" with scenarios {
  with_shop(() => {
    input = "ann: begin\nann: delete hat\nann: commit\nbo: begin\nbo: put dress\nbo: commit\n"
    expect run_command("run shop", input: input) == CommandResult {
      exit_code: 2,
      stdout: "ann: began\nann: deleted hat\nann: committed\n"
        + "bo: began\nbo: aborted, because the script ended\n"
        + totals(1, 1),
      stderr: "wake: line 5: this step takes a key and some text\n",
    }

    expect shown() == "dress = Red\n"
  })
}

test "a missing script or store is reported, and no store is made" with scenarios {
  with_shop(() => {
    expect run_command("run other x") == CommandResult {
      exit_code: 2,
      stderr: "wake: can't read the script: \"x\": no such file or folder\n",
    }

    expect run_command("show other") == CommandResult {
      exit_code: 3,
      stderr: "wake: can't use the store: that folder has no catalog\n",
    }
  })
}

test "a run answers each line as it comes, and keeps other runs out but not readers"
    with scenarios {
  with_shop(() => {
    first = start_command("run shop")
    first.type_text("ann: begin\nann: delete hat\n")
    expect becomes_true(1s, () => first.stdout() == "ann: began\nann: deleted hat\n")
    expect shown() == stocked
    expect run_command("run shop", input: stock) == CommandResult {
      exit_code: 3,
      stderr: "wake: can't use the store: another run is using it\n",
    }

    first.type_text("ann: commit\n")
    expect becomes_true(1s, () => first.stdout().ends_with("ann: committed\n"))
    expect shown() == "dress = Red\n"
    first.close_input()
    expect first.wait_for_exit(1s) == 0
  })
}

test "a wait is avoided once for each wake that's entered at once, and not for each step"
    with scenarios {
  with_shop(() => {
    result = run_command("run shop", input: """
      bulk: begin
      bulk: put dress Autumn
      ann: begin
      ann: append dress ann
      bulk: put hat Autumn
      bulk: donate hat
      bo: begin
      bo: get hat
      bo: append hat bo
      bulk: donate dress
      ann: commit
      bo: get dress
      bo: commit
      bulk: commit
      """)
    expect result.exit_code == 0
    expect result.stdout.contains("ann: entered the wake of bulk, cutting its wait short\n")
    expect result.stdout.ends_with(
      "-- committed 3, aborted 0, commits held 2, steps refused 0, "
        + "waits 1 (1 cut short), waits avoided 1\n"
    )
    expect shown() == "dress = Autumn ann\nhat = Autumn bo\n"
  })
}

test "the status ends with the totals so far" with scenarios {
  with_shop(() => {
    expect run_command("run shop", input: "ann: begin\nstatus\nkill ann\n") == CommandResult {
      stdout: "ann: began\nann: is open; has donated 0 of 0 records\n"
        + totals(0, 0)
        + "ann: aborted, because it was killed\n"
        + totals(0, 1),
    }
  })
}

// A bulk edit that has got halfway, with a fix that's held in its wake.
const halfway = "bulk: begin\nbulk: put dress Autumn\nbulk: donate dress\n"
  + "ann: begin\nann: append dress (fixed)\nann: commit\n"

const the_rest = "bulk: put hat Autumn\nbulk: commit\n"
const relabeled = "dress = Autumn (fixed)\nhat = Autumn\n"

const new_scarf = "bo: begin\nbo: put scarf Silk\nbo: commit\n"

test "a kill undoes the bulk edit and its wake, and keeps what committed beside them"
    with scenarios {
  with_shop(() => {
    process = start_command("run shop")
    process.type_text(halfway + new_scarf)
    expect becomes_true(1s, () => process.stdout().ends_with("bo: committed\n"))
    expect process.stdout().contains("ann: held for bulk\n")
    if each(true, false) { process.signal(:kill) } else { scenarios.power_loss() }
    expect process.wait_for_exit(1s) == 137
    expect shown() == stocked + "scarf = Silk\n"

    expect run_command("run shop", input: halfway + the_rest).exit_code == 0
    expect shown() == relabeled + "scarf = Silk\n"
  })
}

test "whatever fails, a bulk edit and its wake are saved together or not at all" with scenarios {
  with_shop(() => scenarios.check_all_or_nothing("run shop", input: halfway + the_rest, reads: [
    "show shop",
  ]))
}

test "whatever fails, a commit that was reported is kept" with scenarios {
  with_shop(() => {
    report = simulate(() => {
      process = start_command("run shop")
      for part in [halfway, new_scarf, the_rest] {
        if process.exit_code() is none { process.type_text(part) }
        scenarios.wait(1s)
      }

      if process.exit_code() is none { process.close_input() }
      expect process.wait_for_exit(10m) is not none
      process.stdout()
    })

    scenarios.power_loss()
    catalog = shown()
    expect [stocked, stocked + "scarf = Silk\n", relabeled + "scarf = Silk\n"].has(catalog)
    if report.contains("bo: committed") { expect catalog.contains("Silk") }
    if report.contains("bulk: committed") { expect catalog.starts_with(relabeled) }
  })
}

test "whatever fails as a new store is made, the next run can use it" with scenarios {
  scenarios.run(main, autostart: false, () => {
    first = simulate(() => run_command("run shop", input: stock))
    expect run_command("run shop", input: new_scarf).exit_code == 0
    had_stock = first.stdout.contains("stock: committed") or shown().contains("dress")
    expect shown() == (if had_stock { stocked } else { "" }) + "scarf = Silk\n"
  })
}

test "whatever fails in a checkpoint, it keeps every commit and no draft" with scenarios {
  set_time_limit(120s)
  photo = "x".repeat(4 << 20)  // This makes the log long enough for a checkpoint.
  with_shop(() => {
    input = halfway + "bo: begin\nbo: put photo {photo}\nbo: commit\n"
    result = simulate(() => run_command("run shop", input: input))
    catalog = shown()
    if result.stdout.contains("bo: committed") or catalog != stocked {
      expect catalog == stocked + "photo = {photo}\n"
    }
  })
}

test "two commands at once act as if one ran after the other" with scenarios {
  with_shop(
    () => scenarios.check_concurrent(
      each("run shop", "show shop"),
      each("run shop", "show shop"),
      reads: ["show shop"],
      busy: ["another run is using it"],
      first_input: halfway + the_rest,
      second_input: "bo: begin\nbo: append dress (sale)\nbo: commit\n",
    )
  )
}

test "damage to earlier commits is reported, and not read as a shorter catalog" with scenarios {
  with_shop(() => {
    expect run_command("run shop", input: new_scarf).exit_code == 0
    var log = scenarios.read_file_bytes("shop/catalog.0") else panic("the log is missing")
    log[log.find_bytes("Felt") else panic("the hat is missing")] = 'M'
    write_file("shop/catalog.0", log)

    result = run_command(each("show shop", "run shop"))
    expect result.exit_code == 3 and result.stdout == "" and result.stderr.contains("damaged")
  })
}

test "a log that has been cut short is reported, and not read as an older catalog" with scenarios {
  with_shop(() => {
    expect run_command("run shop", input: new_scarf).exit_code == 0
    log = scenarios.read_file_bytes("shop/catalog.0") else panic("the log is missing")
    write_file("shop/catalog.0", log[..log.find_bytes("Felt") else panic("the hat is missing")])

    result = run_command(each("show shop", "run shop"))
    expect result.exit_code == 3 and result.stdout == "" and result.stderr.contains("damaged")
  })
}

type Damage = cut | zero_the_rest | change_a_byte

fn Damage.apply(self, log: [u8], at: Size) -> List<u8> {
  match self {
    :cut => log[..at]
    :zero_the_rest => log[..at] + List.filled(log.size - at, u8(0))
    :change_a_byte => log[..at] + [log[at] ^ 1] + log[at + 1..]
  }
}

test "however a log is damaged, and wherever, it gives every reported commit or is refused"
    with scenarios {
  set_time_limit(120s)
  with_shop(() => {
    process = start_command("run shop")
    for (part, last) in [(new_scarf, "bo"), (halfway + the_rest, "ann")] {
      process.type_text(part)
      expect becomes_true(1s, () => process.stdout().ends_with("{last}: committed\n"))
    }

    if each(true, false) { process.signal(:kill) } else { process.close_input() }
    expect process.wait_for_exit(1s) is not none

    logs = ["shop/catalog.0", "shop/catalog.1"].map(path => {
      (path, scenarios.read_file_bytes(path) else panic("{path} is missing"))
    })

    (damaged_path, log) = logs[each(0, 1)]
    damage = each(Damage.all)
    last_used = log.find_last_where(byte => byte != 0) else panic("the log is blank")
    for at in 0..=last_used {
      for (path, contents) in logs { write_file(path, contents) }
      write_file(damaged_path, damage.apply(log, at))

      // A run mustn't make the damage look like a sound catalog, so `show` goes again after one.
      for command in ["show shop", "run shop", "show shop"] {
        result = run_command(command)
        if result.exit_code == 0 {
          expect shown() == relabeled + "scarf = Silk\n"
        } else {
          expect result.exit_code == 3 and result.stdout == "" and result.stderr.contains("damaged")
        }
      }
    }
  })
}

test "a log that's missing a file isn't taken for no catalog, or a new one" with scenarios {
  with_shop(() => {
    scenarios.remove_file("shop/catalog.0")
    if each(true, false) { scenarios.remove_file("shop/catalog.1") }
    result = run_command(each("show shop", "run shop"))
    expect result.exit_code == 3 and result.stdout == "" and result.stderr.contains("damaged")
  })
}

test "removing the count of saves accepts what's left of a log" with scenarios {
  with_shop(() => {
    older = scenarios.read_file_bytes("shop/catalog.0") else panic("the log is missing")
    expect run_command("run shop", input: halfway + the_rest).exit_code == 0
    write_file("shop/catalog.0", older)
    expect run_command("show shop").stderr
      == "wake: can't use the store: the log is damaged, and has only 1 of its 2 saves. "
        + "Restore a backup, or remove catalog.saves to carry on with what's left\n"

    scenarios.remove_file("shop/catalog.saves")
    expect run_command("run shop", input: new_scarf).exit_code == 0
    expect shown() == stocked + "scarf = Silk\n"
  })
}

test "a run with no room to recover from a kill is refused, and loses nothing" with scenarios {
  with_shop(() => {
    // This leaves the log as a kill would between the last save's write and its sync.
    expect run_command("run shop", input: new_scarf).exit_code == 0
    log = scenarios.read_file_bytes("shop/catalog.0") else panic("the log is missing")
    last_key = log.find_bytes("scarf\n") else panic("the scarf is missing")
    write_file("shop/catalog.0", log[..last_key + "scarf\n".size])

    scenarios.set_disk_fault(:full)
    result = run_command("run shop", input: halfway + the_rest)
    expect result.exit_code == 3 and result.stdout == "" and result.stderr.contains("no room")

    scenarios.set_disk_fault(:ok)
    expect shown() == stocked + "scarf = Silk\n"
    expect run_command("run shop", input: halfway + the_rest).exit_code == 0
    expect shown() == relabeled + "scarf = Silk\n"
  })
}

fn with_no_shop(scene: fn()) { scenarios.run(main, autostart: false, () => scene()) }

// Runs a script that has to end with this exit code, and returns its report.
fn report_of(exit_code: Int, script: Str) -> Text {
  result = run_command("run shop", input: script)
  expect result.exit_code == exit_code
  result.stdout.strip_suffix("\n") else panic("a report ends with a whole line")
}

test "a bulk edit with no follower outlives a fix that has one" with scenarios {
  with_no_shop(() => {
    expect report_of(exit_code: 1, script: """
      relabel: begin
      relabel: put bag Autumn
      relabel: put belt Autumn
      relabel: put coat Autumn
      relabel: put dress Autumn
      ann: begin
      ann: put scarf Wool
      ann: donate scarf
      bo: begin
      bo: get scarf
      ann: put hat Felt
      ann: get dress
      relabel: put hat Autumn
      relabel: commit
      """)
      == """
        relabel: began
        relabel: wrote bag = Autumn
        relabel: wrote belt = Autumn
        relabel: wrote coat = Autumn
        relabel: wrote dress = Autumn
        ann: began
        ann: wrote scarf = Wool
        ann: donated scarf
        bo: began
        bo: entered the wake of ann, avoiding a wait
        bo: read scarf = Wool
        ann: wrote hat = Felt
        ann: waits: dress is locked by relabel
        relabel: waits: hat is locked by ann
        ann: aborted, to break a deadlock
        bo: aborted, because it was in the wake of ann
        ann: line 12 refused: it isn't open
        relabel: wrote hat = Autumn
        relabel: committed
        -- committed 1, aborted 2, commits held 0, steps refused 1, waits 2 (0 cut short), waits avoided 1
        """
  })
}

test "a held fix counts toward its donor's records, and a tie goes against the younger"
    with scenarios {
  with_no_shop(() => {
    expect report_of(exit_code: 1, script: """
      relabel: begin
      relabel: put bag Autumn
      relabel: put coat Autumn
      relabel: put dress Autumn
      ann: begin
      ann: put scarf Wool
      ann: donate scarf
      bo: begin
      bo: append scarf (red)
      bo: commit
      ann: put hat Felt
      relabel: put hat Autumn
      ann: get dress
      relabel: commit
      """)
      == """
        relabel: began
        relabel: wrote bag = Autumn
        relabel: wrote coat = Autumn
        relabel: wrote dress = Autumn
        ann: began
        ann: wrote scarf = Wool
        ann: donated scarf
        bo: began
        bo: entered the wake of ann, avoiding a wait
        bo: wrote scarf = Wool (red)
        bo: held for ann
        ann: wrote hat = Felt
        relabel: waits: hat is locked by ann
        ann: waits: dress is locked by relabel
        ann: aborted, to break a deadlock
        bo: aborted, because it was in the wake of ann
        relabel: wrote hat = Autumn
        ann: line 13 refused: it isn't open
        relabel: committed
        -- committed 1, aborted 2, commits held 1, steps refused 1, waits 2 (0 cut short), waits avoided 1
        """
  })
}

test "a record counts once for each fix in a wake that used it" with scenarios {
  with_no_shop(() => {
    expect report_of(exit_code: 1, script: """
      cy: begin
      cy: put bag Tote
      cy: put coat Long
      cy: put dress Red
      relabel: begin
      relabel: put scarf Autumn
      relabel: donate scarf
      ann: begin
      ann: append scarf wool
      ann: commit
      ann: begin
      ann: append scarf red
      ann: commit
      relabel: put hat Autumn
      cy: get hat
      relabel: put dress Autumn
      relabel: commit
      """)
      == """
        cy: began
        cy: wrote bag = Tote
        cy: wrote coat = Long
        cy: wrote dress = Red
        relabel: began
        relabel: wrote scarf = Autumn
        relabel: donated scarf
        ann: began
        ann: entered the wake of relabel, avoiding a wait
        ann: wrote scarf = Autumn wool
        ann: held for relabel
        ann (2): began
        ann (2): entered the wake of relabel, avoiding a wait
        ann (2): wrote scarf = Autumn wool red
        ann (2): held for relabel
        relabel: wrote hat = Autumn
        cy: waits: hat is locked by relabel
        relabel: waits: dress is locked by cy
        cy: aborted, to break a deadlock
        cy: line 15 refused: it isn't open
        relabel: wrote dress = Autumn
        relabel: committed
        ann: committed
        ann (2): committed
        -- committed 3, aborted 1, commits held 2, steps refused 1, waits 2 (0 cut short), waits avoided 2
        """
  })
}

test "a name makes more fixes while its first is held, and is plain again once they've all ended"
    with scenarios {
  with_no_shop(() => {
    expect report_of(exit_code: 0, script: """
      relabel: begin
      relabel: put dress Autumn
      relabel: donate dress
      relabel: put hat Autumn
      relabel: donate hat
      ann: begin
      ann: append dress red
      ann: commit
      ann: begin
      ann: append hat felt
      ann: commit
      ann: begin
      ann: append dress silk
      status
      relabel: commit
      ann: commit
      ann: begin
      ann: get dress
      ann: commit
      """)
      == """
        relabel: began
        relabel: wrote dress = Autumn
        relabel: donated dress
        relabel: wrote hat = Autumn
        relabel: donated hat
        ann: began
        ann: entered the wake of relabel, avoiding a wait
        ann: wrote dress = Autumn red
        ann: held for relabel
        ann (2): began
        ann (2): entered the wake of relabel, avoiding a wait
        ann (2): wrote hat = Autumn felt
        ann (2): held for relabel
        ann (3): began
        ann (3): entered the wake of relabel, avoiding a wait
        ann (3): wrote dress = Autumn red silk
        relabel: is open; has donated 2 of 2 records; followed by ann, ann (2), ann (3)
        ann: is held; has donated 0 of 1 record; in the wake of relabel
        ann (2): is held; has donated 0 of 1 record; in the wake of relabel
        ann (3): is open; has donated 0 of 1 record; in the wake of relabel
        -- committed 0, aborted 0, commits held 2, steps refused 0, waits 0 (0 cut short), waits avoided 3
        relabel: committed
        ann: committed
        ann (2): committed
        ann (3): committed
        ann: began
        ann: read dress = Autumn red silk
        ann: committed
        -- committed 5, aborted 0, commits held 2, steps refused 0, waits 0 (0 cut short), waits avoided 3
        """
    expect shown() == "dress = Autumn red silk\nhat = Autumn felt\n"
  })
}

test "a name's lines mean its latest transaction, and never reach the one that's held"
    with scenarios {
  with_no_shop(() => {
    expect report_of(exit_code: 1, script: """
      relabel: begin
      relabel: put dress Autumn
      relabel: donate dress
      ann: begin
      ann: append dress red
      ann: commit
      ann: get dress
      ann: begin
      ann: put bag Tote
      ann: commit
      ann: abort
      ann: begin
      ann: begin
      ann: append dress oops
      kill ann
      kill ann
      relabel: commit
      """)
      == """
        relabel: began
        relabel: wrote dress = Autumn
        relabel: donated dress
        ann: began
        ann: entered the wake of relabel, avoiding a wait
        ann: wrote dress = Autumn red
        ann: held for relabel
        ann: line 7 refused: its commit is held
        ann (2): began
        ann (2): wrote bag = Tote
        ann (2): committed
        ann: line 11 refused: it isn't open
        ann (3): began
        ann (3): line 13 refused: it has already begun
        ann (3): entered the wake of relabel, avoiding a wait
        ann (3): wrote dress = Autumn red oops
        ann (3): aborted, because it was killed
        ann: line 16 refused: it isn't open
        relabel: committed
        ann: committed
        -- committed 3, aborted 1, commits held 1, steps refused 4, waits 0 (0 cut short), waits avoided 2
        """
    expect shown() == "bag = Tote\ndress = Autumn red\n"
  })
}

test "a name's second transaction outlives the first, which is undone with its donor"
    with scenarios {
  with_no_shop(() => {
    expect report_of(exit_code: 1, script: """
      relabel: begin
      relabel: put dress Autumn
      relabel: donate dress
      relabel: put hat Autumn
      ann: begin
      ann: append dress red
      ann: commit
      ann: begin
      ann: put bag Tote
      bo: begin
      bo: get bag
      bo: commit
      ann: put hat Felt
      ann: commit
      relabel: abort
      """)
      == """
        relabel: began
        relabel: wrote dress = Autumn
        relabel: donated dress
        relabel: wrote hat = Autumn
        ann: began
        ann: entered the wake of relabel, avoiding a wait
        ann: wrote dress = Autumn red
        ann: held for relabel
        ann (2): began
        ann (2): wrote bag = Tote
        bo: began
        bo: waits: bag is locked by ann (2)
        ann (2): waits: hat is locked by relabel
        relabel: aborted, as asked
        ann: aborted, because it was in the wake of relabel
        ann (2): wrote hat = Felt
        ann (2): committed
        bo: read bag = Tote
        bo: committed
        -- committed 2, aborted 2, commits held 1, steps refused 0, waits 2 (0 cut short), waits avoided 1
        """
  })
}

test "a listing locks its group's missing keys, and counts only the records that it finds"
    with scenarios {
  with_no_shop(() => {
    expect report_of(exit_code: 1, script: """
      stock: begin
      stock: put dress/1 Red
      stock: put dress/3 Green
      stock: put hat/1 Felt
      stock: commit
      bo: begin
      bo: list bag/*
      bo: list hat/*
      ann: begin
      ann: list dress/*
      bo: put dress/2 Silk
      ann: put bag/1 Tote
      ann: delete dress/1
      ann: get dress/*
      ann: list *
      ann: commit
      """)
      == """
        stock: began
        stock: wrote dress/1 = Red
        stock: wrote dress/3 = Green
        stock: wrote hat/1 = Felt
        stock: committed
        bo: began
        bo: listed bag/*: 0 records
        bo: read hat/1 = Felt
        bo: listed hat/*: 1 record
        ann: began
        ann: read dress/1 = Red
        ann: read dress/3 = Green
        ann: listed dress/*: 2 records
        bo: waits: dress/2 is locked by ann
        ann: waits: bag/1 is locked by bo
        bo: aborted, to break a deadlock
        bo: line 11 refused: it isn't open
        ann: wrote bag/1 = Tote
        ann: deleted dress/1
        ann: found no dress/*
        ann: read bag/1 = Tote
        ann: read dress/3 = Green
        ann: read hat/1 = Felt
        ann: listed *: 3 records
        ann: committed
        -- committed 2, aborted 1, commits held 0, steps refused 1, waits 2 (0 cut short), waits avoided 0
        """
  })
}

test "a listing waits until its whole group is inside a wake, and can keep its lister out of one"
    with scenarios {
  with_no_shop(() => {
    expect report_of(exit_code: 0, script: """
      stock: begin
      stock: put dress/1 Red
      stock: commit
      relabel: begin
      relabel: append dress/1 Autumn
      relabel: donate dress/1
      ann: begin
      ann: list dress/*
      ann: commit
      bo: begin
      bo: list hat/*
      bo: get dress/1
      bo: commit
      relabel: put dress/2 Silk Autumn
      relabel: commit
      """)
      == """
        stock: began
        stock: wrote dress/1 = Red
        stock: committed
        relabel: began
        relabel: wrote dress/1 = Red Autumn
        relabel: donated dress/1
        ann: began
        ann: waits: dress/* is outside the wake of relabel
        bo: began
        bo: listed hat/*: 0 records
        bo: waits: hat/* is outside the wake of relabel
        relabel: wrote dress/2 = Silk Autumn
        relabel: committed
        ann: read dress/1 = Red Autumn
        ann: read dress/2 = Silk Autumn
        ann: listed dress/*: 2 records
        ann: committed
        bo: read dress/1 = Red Autumn
        bo: committed
        -- committed 4, aborted 0, commits held 0, steps refused 0, waits 2 (0 cut short), waits avoided 0
        """
  })
}

test "a sweep takes in what's added ahead of it, and what's added behind is in its wake"
    with scenarios {
  with_no_shop(() => {
    expect report_of(exit_code: 0, script: """
      stock: begin
      stock: put dress/5 Blue
      stock: put dress/1 Red
      stock: put dress/3 Green
      stock: put hat/1 Felt
      stock: commit
      relabel: begin
      relabel: sweep dress/* 2 append (Autumn 27)
      ann: begin
      ann: put dress/2 Silk
      ann: commit
      bo: begin
      bo: put dress/4 Wool
      bo: commit
      status
      relabel: sweep dress/* 2 append (Autumn 27)
      relabel: sweep dress/* 2 append (Autumn 27)
      relabel: commit
      """)
      == """
        stock: began
        stock: wrote dress/5 = Blue
        stock: wrote dress/1 = Red
        stock: wrote dress/3 = Green
        stock: wrote hat/1 = Felt
        stock: committed
        relabel: began
        relabel: wrote dress/1 = Red (Autumn 27)
        relabel: donated dress/1
        relabel: wrote dress/3 = Green (Autumn 27)
        relabel: donated dress/3
        relabel: swept dress/*: 2 records
        ann: began
        ann: entered the wake of relabel, avoiding a wait
        ann: wrote dress/2 = Silk
        ann: held for relabel
        bo: began
        bo: wrote dress/4 = Wool
        bo: committed
        relabel: is open; has donated 2 of 2 records; followed by ann
        ann: is held; has donated 0 of 1 record; in the wake of relabel
        -- committed 2, aborted 0, commits held 1, steps refused 0, waits 0 (0 cut short), waits avoided 1
        relabel: wrote dress/4 = Wool (Autumn 27)
        relabel: donated dress/4
        relabel: wrote dress/5 = Blue (Autumn 27)
        relabel: donated dress/5
        relabel: swept dress/*: 2 records
        relabel: swept dress/*: 0 records, finished
        relabel: committed
        ann: committed
        -- committed 4, aborted 0, commits held 1, steps refused 0, waits 0 (0 cut short), waits avoided 1
        """
    expect shown() == """
      dress/1 = Red (Autumn 27)
      dress/2 = Silk
      dress/3 = Green (Autumn 27)
      dress/4 = Wool (Autumn 27)
      dress/5 = Blue (Autumn 27)
      hat/1 = Felt

      """
  })
}

test "a listing runs as soon as a sweep has passed its group, and is undone with that sweep"
    with scenarios {
  with_no_shop(() => {
    expect report_of(exit_code: 1, script: """
      stock: begin
      stock: put bag/1 Tote
      stock: put dress/1 Red
      stock: put dress/3 Green
      stock: put hat/1 Felt
      stock: put hat/2 Straw
      stock: commit
      relabel: begin
      relabel: sweep * 2 append Autumn
      ann: begin
      ann: list bag/*
      ann: commit
      bo: begin
      bo: list dress/*
      bo: commit
      cy: begin
      cy: list hat/*
      cy: put dress/3 Lime
      cy: commit
      relabel: sweep * all append Autumn
      relabel: abort
      """)
      == """
        stock: began
        stock: wrote bag/1 = Tote
        stock: wrote dress/1 = Red
        stock: wrote dress/3 = Green
        stock: wrote hat/1 = Felt
        stock: wrote hat/2 = Straw
        stock: committed
        relabel: began
        relabel: wrote bag/1 = Tote Autumn
        relabel: donated bag/1
        relabel: wrote dress/1 = Red Autumn
        relabel: donated dress/1
        relabel: swept *: 2 records
        ann: began
        ann: entered the wake of relabel, avoiding a wait
        ann: read bag/1 = Tote Autumn
        ann: listed bag/*: 1 record
        ann: held for relabel
        bo: began
        bo: waits: dress/* is outside the wake of relabel
        cy: began
        cy: read hat/1 = Felt
        cy: read hat/2 = Straw
        cy: listed hat/*: 2 records
        cy: wrote dress/3 = Lime
        cy: committed
        relabel: wrote dress/3 = Lime Autumn
        relabel: donated dress/3
        relabel: wrote hat/1 = Felt Autumn
        relabel: donated hat/1
        bo: entered the wake of relabel, cutting its wait short
        bo: read dress/1 = Red Autumn
        bo: read dress/3 = Lime Autumn
        bo: listed dress/*: 2 records
        bo: held for relabel
        relabel: wrote hat/2 = Straw Autumn
        relabel: donated hat/2
        relabel: swept *: 3 records, finished
        relabel: aborted, as asked
        ann: aborted, because it was in the wake of relabel
        bo: aborted, because it was in the wake of relabel
        -- committed 2, aborted 3, commits held 2, steps refused 0, waits 1 (1 cut short), waits avoided 1
        """
  })
}

test "one sweep follows another, a step at a time, and a listing follows both" with scenarios {
  with_no_shop(() => {
    expect report_of(exit_code: 0, script: """
      stock: begin
      stock: put dress/1 Red
      stock: put dress/3 Green
      stock: commit
      relabel: begin
      relabel: sweep * 1 append Autumn
      ann: begin
      ann: put dress/0 Silk
      ann: commit
      clear: begin
      clear: sweep dress/* all delete
      relabel: sweep * all append Autumn
      bo: begin
      bo: list dress/*
      bo: commit
      clear: commit
      relabel: commit
      """)
      == """
        stock: began
        stock: wrote dress/1 = Red
        stock: wrote dress/3 = Green
        stock: committed
        relabel: began
        relabel: wrote dress/1 = Red Autumn
        relabel: donated dress/1
        relabel: swept *: 1 record
        ann: began
        ann: entered the wake of relabel, avoiding a wait
        ann: wrote dress/0 = Silk
        ann: held for relabel
        clear: began
        clear: entered the wake of relabel, avoiding a wait
        clear: deleted dress/0
        clear: donated dress/0
        clear: deleted dress/1
        clear: donated dress/1
        clear: waits: dress/* is outside the wake of relabel
        relabel: wrote dress/3 = Green Autumn
        relabel: donated dress/3
        clear: deleted dress/3
        clear: donated dress/3
        clear: waits: dress/* is outside the wake of relabel
        relabel: swept *: 1 record, finished
        clear: swept dress/*: 3 records, finished
        bo: began
        bo: entered the wake of relabel, clear, avoiding a wait
        bo: listed dress/*: 0 records
        bo: held for relabel, clear
        clear: held for relabel
        relabel: committed
        ann: committed
        clear: committed
        bo: committed
        -- committed 5, aborted 0, commits held 3, steps refused 0, waits 2 (0 cut short), waits avoided 3
        """
  })
}

test "a sweep waits for an addition, looks afresh, and passes over what it has donated"
    with scenarios {
  with_no_shop(() => {
    expect report_of(exit_code: 1, script: """
      stock: begin
      stock: put dress/1 Red
      stock: put dress/3 Green
      stock: put dress/5 Blue
      stock: commit
      ann: begin
      ann: put dress/2 Silk
      bo: begin
      bo: delete dress/5
      relabel: begin
      relabel: get dress/3
      relabel: donate dress/3
      relabel: sweep dress/* all put Sold out
      ann: abort
      bo: abort
      relabel: put dress/9 Lace
      relabel: list *
      relabel: commit
      """)
      == """
        stock: began
        stock: wrote dress/1 = Red
        stock: wrote dress/3 = Green
        stock: wrote dress/5 = Blue
        stock: committed
        ann: began
        ann: wrote dress/2 = Silk
        bo: began
        bo: deleted dress/5
        relabel: began
        relabel: read dress/3 = Green
        relabel: donated dress/3
        relabel: wrote dress/1 = Sold out
        relabel: donated dress/1
        relabel: waits: dress/2 is locked by ann
        ann: aborted, as asked
        bo: aborted, as asked
        relabel: wrote dress/5 = Sold out
        relabel: donated dress/5
        relabel: swept dress/*: 2 records, finished
        relabel: line 16 refused: it has donated dress/9
        relabel: line 17 refused: it has donated part of *
        relabel: committed
        -- committed 2, aborted 2, commits held 0, steps refused 2, waits 1 (0 cut short), waits avoided 0
        """
  })
}

test "a sweep of no records is a malformed line" with scenarios {
  with_no_shop(() => {
    expect report_of(exit_code: 2, script: """
      relabel: begin
      relabel: sweep dress/* 0 append Autumn
      relabel: commit
      """)
      == """
        relabel: began
        relabel: aborted, because the script ended
        -- committed 0, aborted 1, commits held 0, steps refused 0, waits 0 (0 cut short), waits avoided 0
        """
  })
}

// A sweep that has got halfway, with an addition that's held in its wake.
const half_swept =
  "bulk: begin\nbulk: sweep * 1 append Autumn\n" + "ann: begin\nann: put coat Wool\nann: commit\n"

const rest_swept = "bulk: sweep * all delete\nbulk: commit\n"

test "a kill undoes a sweep and its wake, and the next sweep finds what was added ahead"
    with scenarios {
  with_shop(() => {
    process = start_command("run shop")
    process.type_text(half_swept + new_scarf)
    expect becomes_true(1s, () => process.stdout().ends_with("bo: committed\n"))
    expect process.stdout().contains("ann: held for bulk\n")
    if each(true, false) { process.signal(:kill) } else { scenarios.power_loss() }
    expect process.wait_for_exit(1s) == 137
    expect shown() == stocked + "scarf = Silk\n"

    expect report_of(0, half_swept + rest_swept).contains("bulk: swept *: 2 records, finished\n")
    expect shown() == "coat = Wool\ndress = Red Autumn\n"
  })
}

test "whatever fails, a sweep and its wake are saved together or not at all" with scenarios {
  with_shop(() => {
    scenarios.check_all_or_nothing("run shop", input: half_swept + rest_swept, reads: ["show shop"])
  })
}

test "each undo takes back one more edit, and none of those reaches the catalog" with scenarios {
  with_no_shop(() => {
    expect report_of(exit_code: 0, script: """
      stock: begin
      stock: put dress Red dress
      stock: put hat Felt hat
      stock: commit
      ann: begin
      ann: append dress in silk
      ann: put dress (Sale)
      ann: delete hat
      ann: put scraf Wool scarf
      ann: get dress
      ann: undo
      ann: undo
      ann: undo
      ann: append dress (Sale)
      ann: commit
      """)
      == """
        stock: began
        stock: wrote dress = Red dress
        stock: wrote hat = Felt hat
        stock: committed
        ann: began
        ann: wrote dress = Red dress in silk
        ann: wrote dress = (Sale)
        ann: deleted hat
        ann: wrote scraf = Wool scarf
        ann: read dress = (Sale)
        ann: restored scraf as missing
        ann: restored hat = Felt hat
        ann: restored dress = Red dress in silk
        ann: wrote dress = Red dress in silk (Sale)
        ann: committed
        -- committed 2, aborted 0, commits held 0, steps refused 0, waits 0 (0 cut short), waits avoided 0
        """

    expect shown() == "dress = Red dress in silk (Sale)\nhat = Felt hat\n"
  })
}

test "an undo passes over reads and refusals, but not an edit that changed nothing" with scenarios {
  with_no_shop(() => {
    expect report_of(exit_code: 1, script: """
      stock: begin
      stock: put dress Red dress
      stock: put hat Felt hat
      stock: commit
      ann: undo
      ann: begin
      ann: get hat
      ann: undo
      ann: put dress Blue dress
      ann: delete coat
      ann: begin
      ann: undo
      ann: undo
      ann: undo
      ann: list *
      ann: commit
      """)
      == """
        stock: began
        stock: wrote dress = Red dress
        stock: wrote hat = Felt hat
        stock: committed
        ann: line 5 refused: it isn't open
        ann: began
        ann: read hat = Felt hat
        ann: line 8 refused: it has nothing to undo
        ann: wrote dress = Blue dress
        ann: deleted coat
        ann: line 11 refused: it has already begun
        ann: restored coat as missing
        ann: restored dress = Red dress
        ann: line 14 refused: it has nothing to undo
        ann: read dress = Red dress
        ann: read hat = Felt hat
        ann: listed *: 2 records
        ann: committed
        -- committed 2, aborted 0, commits held 0, steps refused 4, waits 0 (0 cut short), waits avoided 0
        """
  })
}

test "an undo in a wake restores the donor's draft" with scenarios {
  with_no_shop(() => {
    expect report_of(exit_code: 0, script: """
      stock: begin
      stock: put dress Red dress
      stock: put hat Felt hat
      stock: commit
      relabel: begin
      relabel: put dress (Autumn)
      relabel: undo
      relabel: append dress (Autumn)
      relabel: donate dress
      ann: begin
      ann: delete dress
      ann: undo
      ann: append dress in silk
      ann: commit
      relabel: commit
      """)
      == """
        stock: began
        stock: wrote dress = Red dress
        stock: wrote hat = Felt hat
        stock: committed
        relabel: began
        relabel: wrote dress = (Autumn)
        relabel: restored dress = Red dress
        relabel: wrote dress = Red dress (Autumn)
        relabel: donated dress
        ann: began
        ann: entered the wake of relabel, avoiding a wait
        ann: deleted dress
        ann: restored dress = Red dress (Autumn)
        ann: wrote dress = Red dress (Autumn) in silk
        ann: held for relabel
        relabel: committed
        ann: committed
        -- committed 3, aborted 0, commits held 1, steps refused 0, waits 0 (0 cut short), waits avoided 1
        """
  })
}

test "an undo frees no lock, and queues behind its name's waiting line" with scenarios {
  with_no_shop(() => {
    expect report_of(exit_code: 0, script: """
      stock: begin
      stock: put dress Red dress
      stock: put hat Felt hat
      stock: commit
      ann: begin
      ann: put hat Straw hat
      bo: begin
      bo: append hat (Sale)
      bo: undo
      ann: undo
      status
      ann: commit
      bo: commit
      """)
      == """
        stock: began
        stock: wrote dress = Red dress
        stock: wrote hat = Felt hat
        stock: committed
        ann: began
        ann: wrote hat = Straw hat
        bo: began
        bo: waits: hat is locked by ann
        ann: restored hat = Felt hat
        ann: is open; has donated 0 of 1 record
        bo: is waiting; has donated 0 of 0 records; hat is locked by ann
        -- committed 1, aborted 0, commits held 0, steps refused 0, waits 1 (0 cut short), waits avoided 0
        ann: committed
        bo: wrote hat = Felt hat (Sale)
        bo: restored hat = Felt hat
        bo: committed
        -- committed 3, aborted 0, commits held 0, steps refused 0, waits 1 (0 cut short), waits avoided 0
        """
  })
}

test "a waiting sweep edits a record whose deletion is taken back" with scenarios {
  with_no_shop(() => {
    expect report_of(exit_code: 0, script: """
      stock: begin
      stock: put dress Red dress
      stock: put hat Felt hat
      stock: commit
      ann: begin
      ann: delete dress
      relabel: begin
      relabel: sweep * all append (Autumn)
      ann: undo
      ann: commit
      relabel: commit
      """)
      == """
        stock: began
        stock: wrote dress = Red dress
        stock: wrote hat = Felt hat
        stock: committed
        ann: began
        ann: deleted dress
        relabel: began
        relabel: waits: dress is locked by ann
        ann: restored dress = Red dress
        ann: committed
        relabel: wrote dress = Red dress (Autumn)
        relabel: donated dress
        relabel: wrote hat = Felt hat (Autumn)
        relabel: donated hat
        relabel: swept *: 2 records, finished
        relabel: committed
        -- committed 3, aborted 0, commits held 0, steps refused 0, waits 1 (0 cut short), waits avoided 0
        """
  })
}

test "an undo with a key is a malformed line" with scenarios {
  with_no_shop(() => {
    expect report_of(exit_code: 2, script: """
      ann: begin
      ann: put hat Felt hat
      ann: undo hat
      ann: commit
      """)
      == """
        ann: began
        ann: wrote hat = Felt hat
        ann: aborted, because the script ended
        -- committed 0, aborted 1, commits held 0, steps refused 0, waits 0 (0 cut short), waits avoided 0
        """

    expect run_command("run shop", input: "ann: undo hat").stderr
      == "wake: line 1: nothing can follow this step\n"
  })
}

test "a listing in the wake of a bulk deletion finds nothing, and is held" with scenarios {
  with_no_shop(() => {
    expect report_of(exit_code: 0, script: """
      stock: begin
      stock: put sku/1 Dress
      stock: put sku/2 Hat
      stock: commit
      b: begin
      b: sweep sku/* all delete
      a: begin
      a: list sku/*
      a: commit
      a: begin
      a: list sku/*
      a: commit
      status
      b: commit
      """)
      == """
        stock: began
        stock: wrote sku/1 = Dress
        stock: wrote sku/2 = Hat
        stock: committed
        b: began
        b: deleted sku/1
        b: donated sku/1
        b: deleted sku/2
        b: donated sku/2
        b: swept sku/*: 2 records, finished
        a: began
        a: entered the wake of b, avoiding a wait
        a: listed sku/*: 0 records
        a: held for b
        a (2): began
        a (2): entered the wake of b, avoiding a wait
        a (2): listed sku/*: 0 records
        a (2): held for b
        b: is open; has donated 2 of 2 records; followed by a, a (2)
        a: is held; has donated 0 of 0 records; in the wake of b
        a (2): is held; has donated 0 of 0 records; in the wake of b
        -- committed 1, aborted 0, commits held 2, steps refused 0, waits 0 (0 cut short), waits avoided 2
        b: committed
        a: committed
        a (2): committed
        -- committed 4, aborted 0, commits held 2, steps refused 0, waits 0 (0 cut short), waits avoided 2
        """
  })
}

test "fixes go on in a wake while its closing sweep waits for an addition" with scenarios {
  with_no_shop(() => {
    expect report_of(exit_code: 0, script: """
      stock: begin
      stock: put sku/1 Dress
      stock: put sku/2 Hat
      stock: commit
      b: begin
      b: append sku/1 A
      b: donate sku/1
      b: append sku/2 A
      b: donate sku/2
      x: begin
      x: put sku/new Item
      b: sweep sku/* all append A
      f: begin
      f: append sku/1 fix
      f: commit
      f: begin
      f: append sku/2 fix
      f: commit
      x: commit
      b: commit
      """)
      == """
        stock: began
        stock: wrote sku/1 = Dress
        stock: wrote sku/2 = Hat
        stock: committed
        b: began
        b: wrote sku/1 = Dress A
        b: donated sku/1
        b: wrote sku/2 = Hat A
        b: donated sku/2
        x: began
        x: wrote sku/new = Item
        b: waits: sku/new is locked by x
        f: began
        f: entered the wake of b, avoiding a wait
        f: wrote sku/1 = Dress A fix
        f: held for b
        f (2): began
        f (2): entered the wake of b, avoiding a wait
        f (2): wrote sku/2 = Hat A fix
        f (2): held for b
        x: committed
        b: wrote sku/new = Item A
        b: donated sku/new
        b: swept sku/*: 1 record, finished
        b: committed
        f: committed
        f (2): committed
        -- committed 5, aborted 0, commits held 2, steps refused 0, waits 1 (0 cut short), waits avoided 2
        """
  })
}

test "a listing waits while a bulk edit donates, until that commits" with scenarios {
  with_no_shop(() => {
    expect report_of(exit_code: 0, script: """
      stock: begin
      stock: put sku/1 Dress
      stock: put sku/2 Hat
      stock: commit
      b: begin
      b: append sku/1 A
      b: append sku/2 A
      w: begin
      w: list sku/*
      w: commit
      b: donate sku/1
      b: donate sku/2
      b: commit
      """)
      == """
        stock: began
        stock: wrote sku/1 = Dress
        stock: wrote sku/2 = Hat
        stock: committed
        b: began
        b: wrote sku/1 = Dress A
        b: wrote sku/2 = Hat A
        w: began
        w: waits: sku/1 is locked by b
        b: donated sku/1
        b: donated sku/2
        b: committed
        w: read sku/1 = Dress A
        w: read sku/2 = Hat A
        w: listed sku/*: 2 records
        w: committed
        -- committed 3, aborted 0, commits held 0, steps refused 0, waits 1 (0 cut short), waits avoided 0
        """
  })
}

test "a sweep that waited behind a bulk deletion finds nothing" with scenarios {
  with_no_shop(() => {
    expect report_of(exit_code: 0, script: """
      stock: begin
      stock: put sku/1 Dress
      stock: put sku/2 Hat
      stock: commit
      b: begin
      b: delete sku/1
      w: begin
      w: sweep sku/* all append sale
      w: commit
      b: get sku/2
      b: delete sku/2
      b: commit
      """)
      == """
        stock: began
        stock: wrote sku/1 = Dress
        stock: wrote sku/2 = Hat
        stock: committed
        b: began
        b: deleted sku/1
        w: began
        w: waits: sku/1 is locked by b
        b: read sku/2 = Hat
        b: deleted sku/2
        b: committed
        w: swept sku/*: 0 records, finished
        w: committed
        -- committed 3, aborted 0, commits held 0, steps refused 0, waits 1 (0 cut short), waits avoided 0
        """
  })
}

test "a deadlock is broken as it closes, even with one who's due to be tried again" with scenarios {
  with_no_shop(() => {
    expect report_of(exit_code: 1, script: """
      x: begin
      x: put hat Felt
      x: put bag Tote
      ann: begin
      ann: put coat Wool
      ann: put belt Suede
      bo: begin
      bo: append hat B
      bo: donate hat
      bo: append bag B
      bo: put coat Silk
      cy: begin
      cy: append hat C
      ann: append bag A
      x: commit
      cy: commit
      ann: commit
      bo: commit
      """)
      == """
        x: began
        x: wrote hat = Felt
        x: wrote bag = Tote
        ann: began
        ann: wrote coat = Wool
        ann: wrote belt = Suede
        bo: began
        bo: waits: hat is locked by x
        cy: began
        cy: waits: hat is locked by x
        ann: waits: bag is locked by x
        x: committed
        bo: wrote hat = Felt B
        bo: donated hat
        bo: wrote bag = Tote B
        bo: waits: coat is locked by ann
        bo: aborted, to break a deadlock
        bo: line 11 refused: it isn't open
        cy: wrote hat = Felt C
        ann: wrote bag = Tote A
        cy: committed
        ann: committed
        bo: line 18 refused: it isn't open
        -- committed 3, aborted 1, commits held 0, steps refused 2, waits 4 (0 cut short), waits avoided 0
        """

    expect shown() == "bag = Tote A\nbelt = Suede\ncoat = Wool\nhat = Felt C\n"
  })
}

test "overlapping deadlocks are broken before the steps that the first victim frees"
    with scenarios {
  with_no_shop(() => {
    expect report_of(exit_code: 1, script: """
      p: begin
      q: begin
      r: begin
      s: begin
      u: begin
      q: get b
      u: get b
      r: put b v
      p: delete a1
      q: sweep a* all delete
      s: delete a2
      p: delete a1
      u: donate b
      u: put a1 v
      p: put b v
      p: commit
      u: commit
      r: commit
      s: commit
      """)
      == """
        p: began
        q: began
        r: began
        s: began
        u: began
        q: found no b
        u: found no b
        r: waits: b is locked by q; b is locked by u
        p: deleted a1
        q: waits: a1 is locked by p
        s: deleted a2
        p: deleted a1
        u: donated b
        u: waits: a1 is locked by p
        p: waits: b is locked by q; a1 is outside the wake of u
        q: aborted, to break a deadlock
        u: aborted, to break a deadlock
        r: wrote b = v
        q: line 10 refused: it isn't open
        u: line 14 refused: it isn't open
        u: line 17 refused: it isn't open
        r: committed
        p: wrote b = v
        p: committed
        s: committed
        -- committed 3, aborted 2, commits held 0, steps refused 3, waits 4 (0 cut short), waits avoided 0
        """
  })
}

test "they lose the same victims after an undo as after typing the old value" with scenarios {
  with_no_shop(() => {
    expect report_of(exit_code: 1, script: """
      p: begin
      q: begin
      r: begin
      s: begin
      u: begin
      q: get b
      u: get b
      r: put b v
      p: delete a1
      q: sweep a* all delete
      s: delete a2
      p: undo
      u: donate b
      u: put a1 v
      p: put b v
      p: commit
      u: commit
      r: commit
      s: commit
      """)
      == """
        p: began
        q: began
        r: began
        s: began
        u: began
        q: found no b
        u: found no b
        r: waits: b is locked by q; b is locked by u
        p: deleted a1
        q: waits: a1 is locked by p
        s: deleted a2
        p: restored a1 as missing
        u: donated b
        u: waits: a1 is locked by p
        p: waits: b is locked by q; a1 is outside the wake of u
        q: aborted, to break a deadlock
        u: aborted, to break a deadlock
        r: wrote b = v
        q: line 10 refused: it isn't open
        u: line 14 refused: it isn't open
        u: line 17 refused: it isn't open
        r: committed
        p: wrote b = v
        p: committed
        s: committed
        -- committed 3, aborted 2, commits held 0, steps refused 3, waits 4 (0 cut short), waits avoided 0
        """
  })
}

test "a get and a listing line up behind a writer, but one who has read the record doesn't"
    with scenarios {
  with_no_shop(() => {
    expect report_of(exit_code: 0, script: """
      ann: begin
      ann: get hat/1
      bulk: begin
      bulk: put hat/1 Felt
      bo: begin
      bo: get hat/1
      cy: begin
      cy: list hat/*
      ann: get hat/1
      status
      ann: commit
      bulk: commit
      bo: commit
      cy: commit
      """)
      == """
        ann: began
        ann: found no hat/1
        bulk: began
        bulk: waits: hat/1 is locked by ann
        bo: began
        bo: waits: hat/1 is wanted first by bulk
        cy: began
        cy: waits: hat/1 is wanted first by bulk
        ann: found no hat/1
        ann: is open; has donated 0 of 1 record
        bulk: is waiting; has donated 0 of 0 records; hat/1 is locked by ann
        bo: is waiting; has donated 0 of 0 records; hat/1 is wanted first by bulk
        cy: is waiting; has donated 0 of 0 records; hat/1 is wanted first by bulk
        -- committed 0, aborted 0, commits held 0, steps refused 0, waits 3 (0 cut short), waits avoided 0
        ann: committed
        bulk: wrote hat/1 = Felt
        bulk: committed
        bo: read hat/1 = Felt
        cy: read hat/1 = Felt
        cy: listed hat/*: 1 record
        bo: committed
        cy: committed
        -- committed 4, aborted 0, commits held 0, steps refused 0, waits 3 (0 cut short), waits avoided 0
        """
  })
}

test "a sweep that's killed as it waits lets in the reader behind it" with scenarios {
  with_no_shop(() => {
    expect report_of(exit_code: 1, script: """
      stock: begin
      stock: put sku/1 Dress
      stock: put sku/2 Hat
      stock: commit
      ann: begin
      ann: get sku/2
      sale: begin
      sale: sweep sku/* all append (sale)
      bo: begin
      bo: put sku/0 Belt
      bo: commit
      cy: begin
      cy: get sku/2
      kill sale
      cy: list sku/*
      cy: commit
      ann: commit
      """)
      == """
        stock: began
        stock: wrote sku/1 = Dress
        stock: wrote sku/2 = Hat
        stock: committed
        ann: began
        ann: read sku/2 = Hat
        sale: began
        sale: wrote sku/1 = Dress (sale)
        sale: donated sku/1
        sale: waits: sku/2 is locked by ann
        bo: began
        bo: entered the wake of sale, avoiding a wait
        bo: wrote sku/0 = Belt
        bo: held for sale
        cy: began
        cy: waits: sku/2 is wanted first by sale
        sale: aborted, because it was killed
        bo: aborted, because it was in the wake of sale
        sale: line 8 refused: it isn't open
        cy: read sku/2 = Hat
        cy: read sku/1 = Dress
        cy: read sku/2 = Hat
        cy: listed sku/*: 2 records
        cy: committed
        ann: committed
        -- committed 3, aborted 2, commits held 1, steps refused 1, waits 2 (0 cut short), waits avoided 1
        """
  })
}

test "a listing at the edge of two wakes goes on when the inner donor aborts" with scenarios {
  with_no_shop(() => {
    expect report_of(exit_code: 0, script: """
      export: begin
      export: get hat/1
      export: donate hat/1
      ann: begin
      ann: put hat/1 Felt
      ann: donate hat/1
      bo: begin
      bo: list hat/*
      ann: abort
      bo: commit
      export: commit
      """)
      == """
        export: began
        export: found no hat/1
        export: donated hat/1
        ann: began
        ann: entered the wake of export, avoiding a wait
        ann: wrote hat/1 = Felt
        ann: donated hat/1
        bo: began
        bo: waits: hat/* is outside the wake of export; hat/* is outside the wake of ann
        ann: aborted, as asked
        bo: listed hat/*: 0 records
        bo: committed
        export: committed
        -- committed 2, aborted 1, commits held 0, steps refused 0, waits 1 (0 cut short), waits avoided 1
        """
  })
}

test "an undo that moves a waiting sweep on to a reader's record closes a cycle" with scenarios {
  with_no_shop(() => {
    expect report_of(exit_code: 1, script: """
      stock: begin
      stock: put sku/2 Hat
      stock: commit
      ann: begin
      ann: put sku/1 Dress
      bo: begin
      bo: get sku/2
      sale: begin
      sale: put banner Sale
      sale: put promo Spring
      sale: sweep sku/* all append (sale)
      bo: get banner
      ann: undo
      ann: commit
      sale: commit
      """)
      == """
        stock: began
        stock: wrote sku/2 = Hat
        stock: committed
        ann: began
        ann: wrote sku/1 = Dress
        bo: began
        bo: read sku/2 = Hat
        sale: began
        sale: wrote banner = Sale
        sale: wrote promo = Spring
        sale: waits: sku/1 is locked by ann
        bo: waits: banner is locked by sale
        ann: restored sku/1 as missing
        bo: aborted, to break a deadlock
        bo: line 12 refused: it isn't open
        ann: committed
        sale: wrote sku/2 = Hat (sale)
        sale: donated sku/2
        sale: swept sku/*: 1 record, finished
        sale: committed
        -- committed 3, aborted 1, commits held 0, steps refused 1, waits 2 (0 cut short), waits avoided 0
        """
  })
}

test "a donation puts the edits before it out of an undo's reach, and they're committed"
    with scenarios {
  with_no_shop(() => {
    expect report_of(exit_code: 1, script: """
      bulk: begin
      bulk: put coat Autumn
      bulk: put dress Autumn
      bulk: donate hat
      bulk: donate dress
      bulk: put hat Autumn
      bulk: undo
      bulk: undo
      bulk: undo
      bulk: commit
      """)
      == """
        bulk: began
        bulk: wrote coat = Autumn
        bulk: wrote dress = Autumn
        bulk: line 4 refused: it can't donate hat, which it hasn't used
        bulk: donated dress
        bulk: wrote hat = Autumn
        bulk: restored hat as missing
        bulk: line 8 refused: it has donated dress
        bulk: line 9 refused: it has donated dress
        bulk: committed
        -- committed 1, aborted 0, commits held 0, steps refused 3, waits 0 (0 cut short), waits avoided 0
        """

    expect shown() == "coat = Autumn\ndress = Autumn\n"
  })
}

test "a script's file may have CRLF, comments and stray blanks, and end in mid-edit"
    with scenarios {
  with_no_shop(() => {
    _ = report_of(0, "bulk: begin\nbulk: put coat Autumn\nbulk: put dress Autumn\nbulk: commit")
    write_file(
      "autumn.txt",
      "# Autumn\r\n\r\nbulk: begin\r\nbulk: append coat (wool)\r\nbulk: donate coat\r\n"
        + "ann: begin\r\nann: put coat Tweed\r\nann: commit\r\n"
        + "bo: begin\r\nbo: put scarf   Silk  twill \r\nbo: commit",
    )

    expect run_command("run shop autumn.txt") == CommandResult {
      exit_code: 1,
      stdout: """
        bulk: began
        bulk: wrote coat = Autumn (wool)
        bulk: donated coat
        ann: began
        ann: entered the wake of bulk, avoiding a wait
        ann: wrote coat = Tweed
        ann: held for bulk
        bo: began
        bo: wrote scarf = Silk  twill
        bo: committed
        bulk: aborted, because the script ended
        ann: aborted, because it was in the wake of bulk
        -- committed 1, aborted 2, commits held 1, steps refused 0, waits 0 (0 cut short), waits avoided 1

        """,
    }

    expect shown() == "coat = Autumn\ndress = Autumn\nscarf = Silk  twill\n"
  })
}
