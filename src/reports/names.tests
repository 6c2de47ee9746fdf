// What a name's lines mean, and the labels of its transactions.
import server/scenarios
import ../main { report_of, shown, with_no_shop }
import ./helpers { after_donation, transcript }

test "a step outside a transaction is refused, and a name is free again once it has ended" {
  expect transcript("""
    ann: put dress Red
    ann: begin
    ann: begin
    ann: put dress Blue
    ann: abort
    ann: commit
    ann: begin
    ann: get dress
    ann: commit
    """)
    == """
      ann: line 1 refused: it isn't open
      ann: line 3 refused: it has already begun
      ann: wrote dress = Blue
      ann: aborted, as asked
      ann: line 6 refused: it isn't open
      ann: found no dress
      ann: committed
      """
}

test "a name makes more fixes while its first is held, and is plain again once they've all ended"
    with scenarios {
  with_no_shop(() => {
    expect report_of(exit_code: 0, script: """
      relabel: begin
      relabel: put dress Autumn
      relabel: donate dress
      relabel: put hat Autumn
      relabel: donate hat
      ann: begin
      ann: append dress red
      ann: commit
      ann: begin
      ann: append hat felt
      ann: commit
      ann: begin
      ann: append dress silk
      status
      relabel: commit
      ann: commit
      ann: begin
      ann: get dress
      ann: commit
      """)
      == """
        relabel: began
        relabel: wrote dress = Autumn
        relabel: donated dress
        relabel: wrote hat = Autumn
        relabel: donated hat
        ann: began
        ann: entered the wake of relabel, avoiding a wait
        ann: wrote dress = Autumn red
        ann: held for relabel
        ann (2): began
        ann (2): entered the wake of relabel, avoiding a wait
        ann (2): wrote hat = Autumn felt
        ann (2): held for relabel
        ann (3): began
        ann (3): entered the wake of relabel, avoiding a wait
        ann (3): wrote dress = Autumn red silk
        relabel: is open; has donated 2 of 2 records; followed by ann, ann (2), ann (3)
        ann: is held; has donated 0 of 1 record; in the wake of relabel
        ann (2): is held; has donated 0 of 1 record; in the wake of relabel
        ann (3): is open; has donated 0 of 1 record; in the wake of relabel
        -- committed 0, aborted 0, commits held 2, steps refused 0, waits 0 (0 cut short), waits avoided 3
        relabel: committed
        ann: committed
        ann (2): committed
        ann (3): committed
        ann: began
        ann: read dress = Autumn red silk
        ann: committed
        -- committed 5, aborted 0, commits held 2, steps refused 0, waits 0 (0 cut short), waits avoided 3
        """
    expect shown() == "dress = Autumn red silk\nhat = Autumn felt\n"
  })
}

test "a name's lines mean its latest transaction, and never reach the one that's held"
    with scenarios {
  with_no_shop(() => {
    expect report_of(exit_code: 1, script: """
      relabel: begin
      relabel: put dress Autumn
      relabel: donate dress
      ann: begin
      ann: append dress red
      ann: commit
      ann: get dress
      ann: begin
      ann: put bag Tote
      ann: commit
      ann: abort
      ann: begin
      ann: begin
      ann: append dress oops
      kill ann
      kill ann
      relabel: commit
      """)
      == """
        relabel: began
        relabel: wrote dress = Autumn
        relabel: donated dress
        ann: began
        ann: entered the wake of relabel, avoiding a wait
        ann: wrote dress = Autumn red
        ann: held for relabel
        ann: line 7 refused: its commit is held
        ann (2): began
        ann (2): wrote bag = Tote
        ann (2): committed
        ann: line 11 refused: it isn't open
        ann (3): began
        ann (3): line 13 refused: it has already begun
        ann (3): entered the wake of relabel, avoiding a wait
        ann (3): wrote dress = Autumn red oops
        ann (3): aborted, because it was killed
        ann: line 16 refused: it isn't open
        relabel: committed
        ann: committed
        -- committed 3, aborted 1, commits held 1, steps refused 4, waits 0 (0 cut short), waits avoided 2
        """
    expect shown() == "bag = Tote\ndress = Autumn red\n"
  })
}

test "a name's second transaction outlives the first, which is undone with its donor"
    with scenarios {
  with_no_shop(() => {
    expect report_of(exit_code: 1, script: """
      relabel: begin
      relabel: put dress Autumn
      relabel: donate dress
      relabel: put hat Autumn
      ann: begin
      ann: append dress red
      ann: commit
      ann: begin
      ann: put bag Tote
      bo: begin
      bo: get bag
      bo: commit
      ann: put hat Felt
      ann: commit
      relabel: abort
      """)
      == """
        relabel: began
        relabel: wrote dress = Autumn
        relabel: donated dress
        relabel: wrote hat = Autumn
        ann: began
        ann: entered the wake of relabel, avoiding a wait
        ann: wrote dress = Autumn red
        ann: held for relabel
        ann (2): began
        ann (2): wrote bag = Tote
        bo: began
        bo: waits: bag is locked by ann (2)
        ann (2): waits: hat is locked by relabel
        relabel: aborted, as asked
        ann: aborted, because it was in the wake of relabel
        ann (2): wrote hat = Felt
        ann (2): committed
        bo: read bag = Tote
        bo: committed
        -- committed 2, aborted 2, commits held 1, steps refused 0, waits 2 (0 cut short), waits avoided 1
        """
  })
}

test "a label is kept in wakes, waits and aborts, and a kill passes over a begin that's queued" {
  expect after_donation("""
    ann: begin
    ann: get dress
    ann: commit
    ann: begin
    ann: put hat Felt
    ann: donate hat
    bo: begin
    bo: get hat
    bo: commit
    ann: get dress
    ann: commit
    ann: begin
    status
    kill ann
    ann: commit
    bulk: commit
    """)
    .ends_with("""
      bo: entered the wake of ann (2), avoiding a wait
      bo: read hat = Felt
      bo: held for ann (2)
      ann (2): waits: hat is outside the wake of bulk
      bulk: is open; has donated 1 of 1 record; followed by ann
      ann: is held; has donated 0 of 1 record; in the wake of bulk
      ann (2): is waiting; has donated 1 of 1 record; followed by bo; hat is outside the wake of bulk
      bo: is held; has donated 0 of 1 record; in the wake of ann (2)
      ann (2): aborted, because it was killed
      bo: aborted, because it was in the wake of ann (2)
      ann: line 13 refused: it isn't open
      ann: line 14 refused: it isn't open
      ann (3): committed
      bulk: committed
      ann: committed
      """)
}
