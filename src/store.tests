// Kills, power cuts, failing disks and damaged logs. These tests run the real main on a simulated
// machine.
import server/scenarios { becomes_true, run_command, start_command, write_file }
import ./main { report_of, shown, stock, stocked, with_no_shop, with_shop }

// A bulk edit that has got halfway, with a fix that's held in its wake.
const halfway = "bulk: begin\nbulk: put dress Autumn\nbulk: donate dress\n"
  + "ann: begin\nann: append dress (fixed)\nann: commit\n"

const the_rest = "bulk: put hat Autumn\nbulk: commit\n"
const relabeled = "dress = Autumn (fixed)\nhat = Autumn\n"

const new_scarf = "bo: begin\nbo: put scarf Silk\nbo: commit\n"

// A sweep that has got halfway, with an addition that's held in its wake.
const half_swept =
  "bulk: begin\nbulk: sweep * 1 append Autumn\n" + "ann: begin\nann: put coat Wool\nann: commit\n"

const rest_swept = "bulk: sweep * all delete\nbulk: commit\n"

test "a kill undoes the bulk edit and its wake, and keeps what committed beside them"
    with scenarios {
  with_shop(() => {
    process = start_command("run shop")
    process.type_text(halfway + new_scarf)
    expect becomes_true(1s, () => process.stdout().ends_with("bo: committed\n"))
    expect process.stdout().contains("ann: held for bulk\n")
    if each(true, false) { process.signal(:kill) } else { scenarios.power_loss() }
    expect process.wait_for_exit(1s) == 137
    expect shown() == stocked + "scarf = Silk\n"

    expect run_command("run shop", input: halfway + the_rest).exit_code == 0
    expect shown() == relabeled + "scarf = Silk\n"
  })
}

test "a kill undoes a sweep and its wake, and the next sweep finds what was added ahead"
    with scenarios {
  with_shop(() => {
    process = start_command("run shop")
    process.type_text(half_swept + new_scarf)
    expect becomes_true(1s, () => process.stdout().ends_with("bo: committed\n"))
    expect process.stdout().contains("ann: held for bulk\n")
    if each(true, false) { process.signal(:kill) } else { scenarios.power_loss() }
    expect process.wait_for_exit(1s) == 137
    expect shown() == stocked + "scarf = Silk\n"

    expect report_of(0, half_swept + rest_swept).contains("bulk: swept *: 2 records, finished\n")
    expect shown() == "coat = Wool\ndress = Red Autumn\n"
  })
}

test "whatever fails, a bulk edit and its wake are saved together or not at all" with scenarios {
  with_shop(() => scenarios.check_all_or_nothing("run shop", input: halfway + the_rest, reads: [
    "show shop",
  ]))
}

test "whatever fails, a sweep and its wake are saved together or not at all" with scenarios {
  with_shop(() => {
    scenarios.check_all_or_nothing("run shop", input: half_swept + rest_swept, reads: ["show shop"])
  })
}

test "whatever fails, a commit that was reported is kept" with scenarios {
  with_shop(() => {
    report = simulate(() => {
      process = start_command("run shop")
      for part in [halfway, new_scarf, the_rest] {
        if process.exit_code() is none { process.type_text(part) }
        scenarios.wait(1s)
      }

      if process.exit_code() is none { process.close_input() }
      expect process.wait_for_exit(10m) is not none
      process.stdout()
    })

    scenarios.power_loss()
    catalog = shown()
    expect [stocked, stocked + "scarf = Silk\n", relabeled + "scarf = Silk\n"].has(catalog)
    if report.contains("bo: committed") { expect catalog.contains("Silk") }
    if report.contains("bulk: committed") { expect catalog.starts_with(relabeled) }
  })
}

test "whatever fails as a new store is made, the next run can use it" with scenarios {
  with_no_shop(() => {
    first = simulate(() => run_command("run shop", input: stock))
    expect run_command("run shop", input: new_scarf).exit_code == 0
    had_stock = first.stdout.contains("stock: committed") or shown().contains("dress")
    expect shown() == (if had_stock { stocked } else { "" }) + "scarf = Silk\n"
  })
}

test "whatever fails in a checkpoint, it keeps every commit and no draft" with scenarios {
  set_time_limit(120s)
  photo = "x".repeat(4 << 20)  // This makes the log long enough for a checkpoint.
  with_shop(() => {
    input = halfway + "bo: begin\nbo: put photo {photo}\nbo: commit\n"
    result = simulate(() => run_command("run shop", input: input))
    catalog = shown()
    if result.stdout.contains("bo: committed") or catalog != stocked {
      expect catalog == stocked + "photo = {photo}\n"
    }
  })
}

test "two commands at once act as if one ran after the other" with scenarios {
  with_shop(
    () => scenarios.check_concurrent(
      each("run shop", "show shop"),
      each("run shop", "show shop"),
      reads: ["show shop"],
      busy: ["another run is using it"],
      first_input: halfway + the_rest,
      second_input: "bo: begin\nbo: append dress (sale)\nbo: commit\n",
    )
  )
}

test "damage to earlier commits is reported, and not read as a shorter catalog" with scenarios {
  with_shop(() => {
    expect run_command("run shop", input: new_scarf).exit_code == 0
    var log = scenarios.read_file_bytes("shop/catalog.0") else panic("the log is missing")
    log[log.find_bytes("Felt") else panic("the hat is missing")] = 'M'
    write_file("shop/catalog.0", log)

    result = run_command(each("show shop", "run shop"))
    expect result.exit_code == 3 and result.stdout == "" and result.stderr.contains("damaged")
  })
}

test "a log that has been cut short is reported, and not read as an older catalog" with scenarios {
  with_shop(() => {
    expect run_command("run shop", input: new_scarf).exit_code == 0
    log = scenarios.read_file_bytes("shop/catalog.0") else panic("the log is missing")
    write_file("shop/catalog.0", log[..log.find_bytes("Felt") else panic("the hat is missing")])

    result = run_command(each("show shop", "run shop"))
    expect result.exit_code == 3 and result.stdout == "" and result.stderr.contains("damaged")
  })
}

type Damage = cut | zero_the_rest | change_a_byte

fn Damage.apply(self, log: [u8], at: Size) -> List<u8> {
  match self {
    :cut => log[..at]
    :zero_the_rest => log[..at] + List.filled(log.size - at, u8(0))
    :change_a_byte => log[..at] + [log[at] ^ 1] + log[at + 1..]
  }
}

test "however a log is damaged, and wherever, it gives every reported commit or is refused"
    with scenarios {
  set_time_limit(120s)
  with_shop(() => {
    process = start_command("run shop")
    for (part, last) in [(new_scarf, "bo"), (halfway + the_rest, "ann")] {
      process.type_text(part)
      expect becomes_true(1s, () => process.stdout().ends_with("{last}: committed\n"))
    }

    if each(true, false) { process.signal(:kill) } else { process.close_input() }
    expect process.wait_for_exit(1s) is not none

    logs = ["shop/catalog.0", "shop/catalog.1"].map(path => {
      (path, scenarios.read_file_bytes(path) else panic("{path} is missing"))
    })

    (damaged_path, log) = logs[each(0, 1)]
    damage = each(Damage.all)
    last_used = log.find_last_where(byte => byte != 0) else panic("the log is blank")
    for at in 0..=last_used {
      for (path, contents) in logs { write_file(path, contents) }
      write_file(damaged_path, damage.apply(log, at))

      // A run mustn't make the damage look like a sound catalog, so `show` goes again after one.
      for command in ["show shop", "run shop", "show shop"] {
        result = run_command(command)
        if result.exit_code == 0 {
          expect shown() == relabeled + "scarf = Silk\n"
        } else {
          expect result.exit_code == 3 and result.stdout == "" and result.stderr.contains("damaged")
        }
      }
    }
  })
}

test "a log that's missing a file isn't taken for no catalog, or a new one" with scenarios {
  with_shop(() => {
    scenarios.remove_file("shop/catalog.0")
    if each(true, false) { scenarios.remove_file("shop/catalog.1") }
    result = run_command(each("show shop", "run shop"))
    expect result.exit_code == 3 and result.stdout == "" and result.stderr.contains("damaged")
  })
}

test "removing the count of saves accepts what's left of a log" with scenarios {
  with_shop(() => {
    older = scenarios.read_file_bytes("shop/catalog.0") else panic("the log is missing")
    expect run_command("run shop", input: halfway + the_rest).exit_code == 0
    write_file("shop/catalog.0", older)
    expect run_command("show shop").stderr
      == "wake: can't use the store: the log is damaged, and has only 1 of its 2 saves. "
        + "Restore a backup, or remove catalog.saves to carry on with what's left\n"

    scenarios.remove_file("shop/catalog.saves")
    expect run_command("run shop", input: new_scarf).exit_code == 0
    expect shown() == stocked + "scarf = Silk\n"
  })
}

test "a run with no room to recover from a kill is refused, and loses nothing" with scenarios {
  with_shop(() => {
    // This leaves the log as a kill would between the last save's write and its sync.
    expect run_command("run shop", input: new_scarf).exit_code == 0
    log = scenarios.read_file_bytes("shop/catalog.0") else panic("the log is missing")
    last_key = log.find_bytes("scarf\n") else panic("the scarf is missing")
    write_file("shop/catalog.0", log[..last_key + "scarf\n".size])

    scenarios.set_disk_fault(:full)
    result = run_command("run shop", input: halfway + the_rest)
    expect result.exit_code == 3 and result.stdout == "" and result.stderr.contains("no room")

    scenarios.set_disk_fault(:ok)
    expect shown() == stocked + "scarf = Silk\n"
    expect run_command("run shop", input: halfway + the_rest).exit_code == 0
    expect shown() == relabeled + "scarf = Silk\n"
  })
}
