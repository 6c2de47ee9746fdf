// Donating, working in a wake, waiting at its edge, and ending with its donor.
import server/scenarios { run_command }
import ../main { shown, with_shop }
import ./helpers { after_donation, transcript }

test "work in a wake runs at once, and is confirmed after its donor" {
  expect after_donation("""
    ann: begin
    ann: append dress (fixed)
    ann: commit
    ann: abort
    bo: begin
    bo: get dress
    bo: commit
    bulk: commit
    """)
    == """
      ann: entered the wake of bulk, avoiding a wait
      ann: wrote dress = Autumn (fixed)
      ann: held for bulk
      ann: line 7 refused: its commit is held
      bo: entered the wake of bulk, avoiding a wait
      bo: read dress = Autumn (fixed)
      bo: held for bulk
      bulk: committed
      ann: committed
      bo: committed
      """
}

test "a donor can't touch a donated record, or donate one that it hasn't used" {
  verb = each("get dress", "put dress Red", "append dress Red", "delete dress", "donate dress")
  expect after_donation("bulk: {verb}\nbulk: donate hat\nbulk: commit") == """
    bulk: line 4 refused: it has donated dress
    bulk: line 5 refused: it can't donate hat, which it hasn't used
    bulk: committed
    """
}

test "a wait is avoided once for each wake that's entered at once, and not for each step"
    with scenarios {
  with_shop(() => {
    result = run_command("run shop", input: """
      bulk: begin
      bulk: put dress Autumn
      ann: begin
      ann: append dress ann
      bulk: put hat Autumn
      bulk: donate hat
      bo: begin
      bo: get hat
      bo: append hat bo
      bulk: donate dress
      ann: commit
      bo: get dress
      bo: commit
      bulk: commit
      """)
    expect result.exit_code == 0
    expect result.stdout.contains("ann: entered the wake of bulk, cutting its wait short\n")
    expect result.stdout.ends_with(
      "-- committed 3, aborted 0, commits held 2, steps refused 0, "
        + "waits 1 (1 cut short), waits avoided 1\n"
    )
    expect shown() == "dress = Autumn ann\nhat = Autumn bo\n"
  })
}

test "a follower waits at the wake's edge until the wake grows, or ends" {
  expect after_donation("""
    ann: begin
    ann: get dress
    ann: get hat
    ann: get scarf
    ann: commit
    bulk: put hat Autumn
    bulk: donate hat
    bulk: commit
    """)
    == """
      ann: entered the wake of bulk, avoiding a wait
      ann: read dress = Autumn
      ann: waits: hat is outside the wake of bulk
      bulk: wrote hat = Autumn
      bulk: donated hat
      ann: read hat = Autumn
      ann: waits: scarf is outside the wake of bulk
      bulk: committed
      ann: found no scarf
      ann: committed
      """
}

test "a reader at one wake's edge goes on when another donor's abort undoes the draft" {
  expect transcript("""
    one: begin
    one: get dress
    one: donate dress
    two: begin
    two: get dress
    two: donate dress
    ann: begin
    ann: put dress Red
    ann: commit
    bo: begin
    bo: get hat
    bo: get dress
    bo: commit
    two: abort
    """)
    .contains("bo: found no dress\nbo: committed\n")
}

test "a donor's abort undoes its wake, whether that's held, open or waiting" {
  expect after_donation("""
    ann: begin
    ann: put dress Red
    ann: commit
    bo: begin
    bo: get dress
    cy: begin
    cy: get dress
    cy: get hat
    bulk: abort
    di: begin
    di: get dress
    di: commit
    """)
    == """
      ann: entered the wake of bulk, avoiding a wait
      ann: wrote dress = Red
      ann: held for bulk
      bo: entered the wake of bulk, avoiding a wait
      bo: read dress = Red
      cy: entered the wake of bulk, avoiding a wait
      cy: read dress = Red
      cy: waits: hat is outside the wake of bulk
      bulk: aborted, as asked
      ann: aborted, because it was in the wake of bulk
      bo: aborted, because it was in the wake of bulk
      cy: aborted, because it was in the wake of bulk
      cy: line 11 refused: it isn't open
      di: found no dress
      di: committed
      """
}

test "a kill aborts a waiting donor and its wake, but can't take back a held commit" {
  expect after_donation("""
    ann: begin
    ann: put dress Red
    ann: commit
    bo: begin
    bo: get hat
    bulk: put hat Autumn
    cy: begin
    cy: get hat
    kill ann
    kill bulk
    kill bulk
    """)
    .contains("""
      cy: waits: hat is wanted first by bulk
      ann: line 12 refused: its commit is held
      bulk: aborted, because it was killed
      ann: aborted, because it was in the wake of bulk
      bulk: line 9 refused: it isn't open
      cy: found no hat
      bulk: line 14 refused: it isn't open
      """)
}

test "the status shows wakes that overlap" {
  expect after_donation("""
    bulk: put hat Autumn
    sale: begin
    sale: append dress (sale)
    sale: donate dress
    ann: begin
    ann: get dress
    ann: commit
    sale: get hat
    status
    """)
    .contains("""
      bulk: is open; has donated 1 of 2 records; followed by sale, ann
      sale: is waiting; has donated 1 of 1 record; in the wake of bulk; followed by ann; hat is outside the wake of bulk
      ann: is held; has donated 0 of 1 record; in the wake of bulk, sale
      """)
}
