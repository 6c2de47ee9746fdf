// The command itself: its input, its totals and its exit codes. These tests run the real main on a
// simulated machine. store.tests has the crashes, and reports/ has what each kind of step reports.
import server/scenarios { CommandResult, becomes_true, run_command, start_command, write_file }

pub const stock = "stock: begin\nstock: put hat Felt\nstock: put dress Red\nstock: commit\n"
pub const stocked = "dress = Red\nhat = Felt\n"

// Runs a test's commands on a machine that has no store yet.
pub fn with_no_shop(scene: fn()) { scenarios.run(main, autostart: false, () => scene()) }

// Runs a test's commands on a machine whose store, in the folder shop, has a dress and a hat.
pub fn with_shop(scene: fn()) {
  scenarios.run(main, autostart: false, () => {
    expect run_command("run shop", input: stock).exit_code == 0
    scene()
  })
}

// Runs a script that has to end with this exit code, and returns its report.
pub fn report_of(exit_code: Int, script: Str) -> Text {
  result = run_command("run shop", input: script)
  expect result.exit_code == exit_code
  result.stdout.strip_suffix("\n") else panic("a report ends with a whole line")
}

pub fn shown() -> Text {
  result = run_command("show shop")
  expect result.exit_code == 0
  result.stdout
}

// The last line of a run in which nobody waited or donated.
fn totals(committed: Int, aborted: Int) -> Text {
  "-- committed {committed}, aborted {aborted}, commits held 0, steps refused 0, "
    + "waits 0 (0 cut short), waits avoided 0\n"
}

test "what one run commits is there for the next" with scenarios {
  with_shop(() => {
    expect shown() == stocked
    write_file("fix", "ann: begin\r\nann: append dress (sale)\nann: delete hat\nann: commit")
    expect run_command("run shop fix") == CommandResult {
      stdout: "ann: began\nann: wrote dress = Red (sale)\nann: deleted hat\nann: committed\n"
        + totals(1, 0),
    }

    expect shown() == "dress = Red (sale)\n"
  })
}

test "a script's file may have CRLF, comments and stray blanks, and end in mid-edit"
    with scenarios {
  with_no_shop(() => {
    _ = report_of(0, "bulk: begin\nbulk: put coat Autumn\nbulk: put dress Autumn\nbulk: commit")
    write_file(
      "autumn.txt",
      "# Autumn\r\n\r\nbulk: begin\r\nbulk: append coat (wool)\r\nbulk: donate coat\r\n"
        + "ann: begin\r\nann: put coat Tweed\r\nann: commit\r\n"
        + "bo: begin\r\nbo: put scarf   Silk  twill \r\nbo: commit",
    )

    expect run_command("run shop autumn.txt") == CommandResult {
      exit_code: 1,
      stdout: """
        bulk: began
        bulk: wrote coat = Autumn (wool)
        bulk: donated coat
        ann: began
        ann: entered the wake of bulk, avoiding a wait
        ann: wrote coat = Tweed
        ann: held for bulk
        bo: began
        bo: wrote scarf = Silk  twill
        bo: committed
        bulk: aborted, because the script ended
        ann: aborted, because it was in the wake of bulk
        -- committed 1, aborted 2, commits held 1, steps refused 0, waits 0 (0 cut short), waits avoided 1

        """,
    }

    expect shown() == "coat = Autumn\ndress = Autumn\nscarf = Silk  twill\n"
  })
}

test "a script that leaves a transaction open exits with 1" with scenarios {
  with_shop(() => {
    expect run_command("run shop -", input: "ann: begin\nann: delete hat\n") == CommandResult {
      exit_code: 1,
      stdout: "ann: began\nann: deleted hat\nann: aborted, because the script ended\n"
        + totals(0, 1),
    }

    expect shown() == stocked
  })
}

test "a line that can't be read ends the script there" with scenarios {
  with_shop(() => {
    input = "ann: begin\nann: delete hat\nann: commit\nbo: begin\nbo: put dress\nbo: commit\n"
    expect run_command("run shop", input: input) == CommandResult {
      exit_code: 2,
      stdout: "ann: began\nann: deleted hat\nann: committed\n"
        + "bo: began\nbo: aborted, because the script ended\n"
        + totals(1, 1),
      stderr: "wake: line 5: this step takes a key and some text\n",
    }

    expect shown() == "dress = Red\n"
  })
}

test "a sweep of no records is a malformed line" with scenarios {
  with_no_shop(() => {
    expect report_of(exit_code: 2, script: """
      relabel: begin
      relabel: sweep dress/* 0 append Autumn
      relabel: commit
      """)
      == """
        relabel: began
        relabel: aborted, because the script ended
        -- committed 0, aborted 1, commits held 0, steps refused 0, waits 0 (0 cut short), waits avoided 0
        """
  })
}

test "an undo with a key is a malformed line" with scenarios {
  with_no_shop(() => {
    expect report_of(exit_code: 2, script: """
      ann: begin
      ann: put hat Felt hat
      ann: undo hat
      ann: commit
      """)
      == """
        ann: began
        ann: wrote hat = Felt hat
        ann: aborted, because the script ended
        -- committed 0, aborted 1, commits held 0, steps refused 0, waits 0 (0 cut short), waits avoided 0
        """

    expect run_command("run shop", input: "ann: undo hat").stderr
      == "wake: line 1: nothing can follow this step\n"
  })
}

test "a missing script or store is reported, and no store is made" with scenarios {
  with_shop(() => {
    expect run_command("run other x") == CommandResult {
      exit_code: 2,
      stderr: "wake: can't read the script: \"x\": no such file or folder\n",
    }

    expect run_command("show other") == CommandResult {
      exit_code: 3,
      stderr: "wake: can't use the store: that folder has no catalog\n",
    }
  })
}

test "a run answers each line as it comes, and keeps other runs out but not readers"
    with scenarios {
  with_shop(() => {
    first = start_command("run shop")
    first.type_text("ann: begin\nann: delete hat\n")
    expect becomes_true(1s, () => first.stdout() == "ann: began\nann: deleted hat\n")
    expect shown() == stocked
    expect run_command("run shop", input: stock) == CommandResult {
      exit_code: 3,
      stderr: "wake: can't use the store: another run is using it\n",
    }

    first.type_text("ann: commit\n")
    expect becomes_true(1s, () => first.stdout().ends_with("ann: committed\n"))
    expect shown() == "dress = Red\n"
    first.close_input()
    expect first.wait_for_exit(1s) == 0
  })
}

test "the status ends with the totals so far" with scenarios {
  with_shop(() => {
    expect run_command("run shop", input: "ann: begin\nstatus\nkill ann\n") == CommandResult {
      stdout: "ann: began\nann: is open; has donated 0 of 0 records\n"
        + totals(0, 0)
        + "ann: aborted, because it was killed\n"
        + totals(0, 1),
    }
  })
}
