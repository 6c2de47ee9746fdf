// Taking back an edit.
import server/scenarios
import ../main { report_of, shown, with_no_shop }
import ./helpers { after_donation, transcript }

test "each undo takes back one more edit, and none of those reaches the catalog" with scenarios {
  with_no_shop(() => {
    expect report_of(exit_code: 0, script: """
      stock: begin
      stock: put dress Red dress
      stock: put hat Felt hat
      stock: commit
      ann: begin
      ann: append dress in silk
      ann: put dress (Sale)
      ann: delete hat
      ann: put scraf Wool scarf
      ann: get dress
      ann: undo
      ann: undo
      ann: undo
      ann: append dress (Sale)
      ann: commit
      """)
      == """
        stock: began
        stock: wrote dress = Red dress
        stock: wrote hat = Felt hat
        stock: committed
        ann: began
        ann: wrote dress = Red dress in silk
        ann: wrote dress = (Sale)
        ann: deleted hat
        ann: wrote scraf = Wool scarf
        ann: read dress = (Sale)
        ann: restored scraf as missing
        ann: restored hat = Felt hat
        ann: restored dress = Red dress in silk
        ann: wrote dress = Red dress in silk (Sale)
        ann: committed
        -- committed 2, aborted 0, commits held 0, steps refused 0, waits 0 (0 cut short), waits avoided 0
        """

    expect shown() == "dress = Red dress in silk (Sale)\nhat = Felt hat\n"
  })
}

test "an undo passes over reads and refusals, but not an edit that changed nothing" with scenarios {
  with_no_shop(() => {
    expect report_of(exit_code: 1, script: """
      stock: begin
      stock: put dress Red dress
      stock: put hat Felt hat
      stock: commit
      ann: undo
      ann: begin
      ann: get hat
      ann: undo
      ann: put dress Blue dress
      ann: delete coat
      ann: begin
      ann: undo
      ann: undo
      ann: undo
      ann: list *
      ann: commit
      """)
      == """
        stock: began
        stock: wrote dress = Red dress
        stock: wrote hat = Felt hat
        stock: committed
        ann: line 5 refused: it isn't open
        ann: began
        ann: read hat = Felt hat
        ann: line 8 refused: it has nothing to undo
        ann: wrote dress = Blue dress
        ann: deleted coat
        ann: line 11 refused: it has already begun
        ann: restored coat as missing
        ann: restored dress = Red dress
        ann: line 14 refused: it has nothing to undo
        ann: read dress = Red dress
        ann: read hat = Felt hat
        ann: listed *: 2 records
        ann: committed
        -- committed 2, aborted 0, commits held 0, steps refused 4, waits 0 (0 cut short), waits avoided 0
        """
  })
}

test "an undo in a wake restores the donor's draft" with scenarios {
  with_no_shop(() => {
    expect report_of(exit_code: 0, script: """
      stock: begin
      stock: put dress Red dress
      stock: put hat Felt hat
      stock: commit
      relabel: begin
      relabel: put dress (Autumn)
      relabel: undo
      relabel: append dress (Autumn)
      relabel: donate dress
      ann: begin
      ann: delete dress
      ann: undo
      ann: append dress in silk
      ann: commit
      relabel: commit
      """)
      == """
        stock: began
        stock: wrote dress = Red dress
        stock: wrote hat = Felt hat
        stock: committed
        relabel: began
        relabel: wrote dress = (Autumn)
        relabel: restored dress = Red dress
        relabel: wrote dress = Red dress (Autumn)
        relabel: donated dress
        ann: began
        ann: entered the wake of relabel, avoiding a wait
        ann: deleted dress
        ann: restored dress = Red dress (Autumn)
        ann: wrote dress = Red dress (Autumn) in silk
        ann: held for relabel
        relabel: committed
        ann: committed
        -- committed 3, aborted 0, commits held 1, steps refused 0, waits 0 (0 cut short), waits avoided 1
        """
  })
}

test "an undo frees no lock, and queues behind its name's waiting line" with scenarios {
  with_no_shop(() => {
    expect report_of(exit_code: 0, script: """
      stock: begin
      stock: put dress Red dress
      stock: put hat Felt hat
      stock: commit
      ann: begin
      ann: put hat Straw hat
      bo: begin
      bo: append hat (Sale)
      bo: undo
      ann: undo
      status
      ann: commit
      bo: commit
      """)
      == """
        stock: began
        stock: wrote dress = Red dress
        stock: wrote hat = Felt hat
        stock: committed
        ann: began
        ann: wrote hat = Straw hat
        bo: began
        bo: waits: hat is locked by ann
        ann: restored hat = Felt hat
        ann: is open; has donated 0 of 1 record
        bo: is waiting; has donated 0 of 0 records; hat is locked by ann
        -- committed 1, aborted 0, commits held 0, steps refused 0, waits 1 (0 cut short), waits avoided 0
        ann: committed
        bo: wrote hat = Felt hat (Sale)
        bo: restored hat = Felt hat
        bo: committed
        -- committed 3, aborted 0, commits held 0, steps refused 0, waits 1 (0 cut short), waits avoided 0
        """
  })
}

test "an undo leaves no wake, and never reaches a held commit" {
  expect after_donation("""
    ann: begin
    ann: append dress (fixed)
    ann: commit
    ann: undo
    ann: begin
    ann: delete dress
    ann: undo
    ann: undo
    ann: commit
    bulk: commit
    """)
    .contains("""
      ann: held for bulk
      ann: line 7 refused: its commit is held
      ann (2): entered the wake of bulk, avoiding a wait
      ann (2): deleted dress
      ann (2): restored dress = Autumn (fixed)
      ann (2): line 11 refused: it has nothing to undo
      ann (2): held for bulk
      """)
}

test "an undo stops at an edit whose record has been donated" {
  expect transcript("""
    bulk: begin
    bulk: put coat Autumn
    bulk: put dress Autumn
    bulk: put hat Autumn
    bulk: donate dress
    bulk: undo
    bulk: undo
    bulk: undo
    bulk: append coat (sale)
    bulk: undo
    bulk: commit
    """)
    .ends_with("""
      bulk: donated dress
      bulk: restored hat as missing
      bulk: line 7 refused: it has donated dress
      bulk: line 8 refused: it has donated dress
      bulk: wrote coat = Autumn (sale)
      bulk: restored coat = Autumn
      bulk: committed
      """)
}

test "a donation puts the edits before it out of an undo's reach, and they're committed"
    with scenarios {
  with_no_shop(() => {
    expect report_of(exit_code: 1, script: """
      bulk: begin
      bulk: put coat Autumn
      bulk: put dress Autumn
      bulk: donate hat
      bulk: donate dress
      bulk: put hat Autumn
      bulk: undo
      bulk: undo
      bulk: undo
      bulk: commit
      """)
      == """
        bulk: began
        bulk: wrote coat = Autumn
        bulk: wrote dress = Autumn
        bulk: line 4 refused: it can't donate hat, which it hasn't used
        bulk: donated dress
        bulk: wrote hat = Autumn
        bulk: restored hat as missing
        bulk: line 8 refused: it has donated dress
        bulk: line 9 refused: it has donated dress
        bulk: committed
        -- committed 1, aborted 0, commits held 0, steps refused 3, waits 0 (0 cut short), waits avoided 0
        """

    expect shown() == "coat = Autumn\ndress = Autumn\n"
  })
}

test "a sweep's edits can't be taken back, and nor can a deletion that it has passed" {
  expect transcript("""
    bulk: begin
    bulk: put hat Felt
    bulk: delete dress
    bulk: put coat Wool
    bulk: sweep d* all delete
    bulk: undo
    bulk: undo
    bulk: sweep h* all append Autumn
    bulk: undo
    bulk: commit
    """)
    .ends_with("""
      bulk: swept d*: 0 records, finished
      bulk: restored coat as missing
      bulk: line 7 refused: it has donated dress
      bulk: wrote hat = Felt Autumn
      bulk: donated hat
      bulk: swept h*: 1 record, finished
      bulk: line 9 refused: it has donated hat
      bulk: committed
      """)
}

test "a waiting sweep edits a record whose deletion is taken back" with scenarios {
  with_no_shop(() => {
    expect report_of(exit_code: 0, script: """
      stock: begin
      stock: put dress Red dress
      stock: put hat Felt hat
      stock: commit
      ann: begin
      ann: delete dress
      relabel: begin
      relabel: sweep * all append (Autumn)
      ann: undo
      ann: commit
      relabel: commit
      """)
      == """
        stock: began
        stock: wrote dress = Red dress
        stock: wrote hat = Felt hat
        stock: committed
        ann: began
        ann: deleted dress
        relabel: began
        relabel: waits: dress is locked by ann
        ann: restored dress = Red dress
        ann: committed
        relabel: wrote dress = Red dress (Autumn)
        relabel: donated dress
        relabel: wrote hat = Felt hat (Autumn)
        relabel: donated hat
        relabel: swept *: 2 records, finished
        relabel: committed
        -- committed 3, aborted 0, commits held 0, steps refused 0, waits 1 (0 cut short), waits avoided 0
        """
  })
}

test "a sweep that undos have moved back is in line for its new record" {
  expect transcript("""
    stock: begin
    stock: put dress Red
    stock: put hat Felt
    stock: commit
    ann: begin
    ann: delete dress
    ann: delete hat
    bo: begin
    bo: get dress
    sale: begin
    sale: sweep * 1 append (sale)
    ann: undo
    ann: undo
    ann: commit
    cy: begin
    cy: get dress
    bo: commit
    """)
    .contains("""
      ann: committed
      bo: read dress = Red
      cy: waits: dress is wanted first by sale
      bo: committed
      sale: wrote dress = Red (sale)
      """)
}
