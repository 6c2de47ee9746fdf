// Listing a group, in a wake or out of one.
import server/scenarios
import ../main { report_of, with_no_shop }

test "a listing locks its group's missing keys, and counts only the records that it finds"
    with scenarios {
  with_no_shop(() => {
    expect report_of(exit_code: 1, script: """
      stock: begin
      stock: put dress/1 Red
      stock: put dress/3 Green
      stock: put hat/1 Felt
      stock: commit
      bo: begin
      bo: list bag/*
      bo: list hat/*
      ann: begin
      ann: list dress/*
      bo: put dress/2 Silk
      ann: put bag/1 Tote
      ann: delete dress/1
      ann: get dress/*
      ann: list *
      ann: commit
      """)
      == """
        stock: began
        stock: wrote dress/1 = Red
        stock: wrote dress/3 = Green
        stock: wrote hat/1 = Felt
        stock: committed
        bo: began
        bo: listed bag/*: 0 records
        bo: read hat/1 = Felt
        bo: listed hat/*: 1 record
        ann: began
        ann: read dress/1 = Red
        ann: read dress/3 = Green
        ann: listed dress/*: 2 records
        bo: waits: dress/2 is locked by ann
        ann: waits: bag/1 is locked by bo
        bo: aborted, to break a deadlock
        bo: line 11 refused: it isn't open
        ann: wrote bag/1 = Tote
        ann: deleted dress/1
        ann: found no dress/*
        ann: read bag/1 = Tote
        ann: read dress/3 = Green
        ann: read hat/1 = Felt
        ann: listed *: 3 records
        ann: committed
        -- committed 2, aborted 1, commits held 0, steps refused 1, waits 2 (0 cut short), waits avoided 0
        """
  })
}

test "a listing waits until its whole group is inside a wake, and can keep its lister out of one"
    with scenarios {
  with_no_shop(() => {
    expect report_of(exit_code: 0, script: """
      stock: begin
      stock: put dress/1 Red
      stock: commit
      relabel: begin
      relabel: append dress/1 Autumn
      relabel: donate dress/1
      ann: begin
      ann: list dress/*
      ann: commit
      bo: begin
      bo: list hat/*
      bo: get dress/1
      bo: commit
      relabel: put dress/2 Silk Autumn
      relabel: commit
      """)
      == """
        stock: began
        stock: wrote dress/1 = Red
        stock: committed
        relabel: began
        relabel: wrote dress/1 = Red Autumn
        relabel: donated dress/1
        ann: began
        ann: waits: dress/* is outside the wake of relabel
        bo: began
        bo: listed hat/*: 0 records
        bo: waits: hat/* is outside the wake of relabel
        relabel: wrote dress/2 = Silk Autumn
        relabel: committed
        ann: read dress/1 = Red Autumn
        ann: read dress/2 = Silk Autumn
        ann: listed dress/*: 2 records
        ann: committed
        bo: read dress/1 = Red Autumn
        bo: committed
        -- committed 4, aborted 0, commits held 0, steps refused 0, waits 2 (0 cut short), waits avoided 0
        """
  })
}

test "a listing runs as soon as a sweep has passed its group, and is undone with that sweep"
    with scenarios {
  with_no_shop(() => {
    expect report_of(exit_code: 1, script: """
      stock: begin
      stock: put bag/1 Tote
      stock: put dress/1 Red
      stock: put dress/3 Green
      stock: put hat/1 Felt
      stock: put hat/2 Straw
      stock: commit
      relabel: begin
      relabel: sweep * 2 append Autumn
      ann: begin
      ann: list bag/*
      ann: commit
      bo: begin
      bo: list dress/*
      bo: commit
      cy: begin
      cy: list hat/*
      cy: put dress/3 Lime
      cy: commit
      relabel: sweep * all append Autumn
      relabel: abort
      """)
      == """
        stock: began
        stock: wrote bag/1 = Tote
        stock: wrote dress/1 = Red
        stock: wrote dress/3 = Green
        stock: wrote hat/1 = Felt
        stock: wrote hat/2 = Straw
        stock: committed
        relabel: began
        relabel: wrote bag/1 = Tote Autumn
        relabel: donated bag/1
        relabel: wrote dress/1 = Red Autumn
        relabel: donated dress/1
        relabel: swept *: 2 records
        ann: began
        ann: entered the wake of relabel, avoiding a wait
        ann: read bag/1 = Tote Autumn
        ann: listed bag/*: 1 record
        ann: held for relabel
        bo: began
        bo: waits: dress/* is outside the wake of relabel
        cy: began
        cy: read hat/1 = Felt
        cy: read hat/2 = Straw
        cy: listed hat/*: 2 records
        cy: wrote dress/3 = Lime
        cy: committed
        relabel: wrote dress/3 = Lime Autumn
        relabel: donated dress/3
        relabel: wrote hat/1 = Felt Autumn
        relabel: donated hat/1
        bo: entered the wake of relabel, cutting its wait short
        bo: read dress/1 = Red Autumn
        bo: read dress/3 = Lime Autumn
        bo: listed dress/*: 2 records
        bo: held for relabel
        relabel: wrote hat/2 = Straw Autumn
        relabel: donated hat/2
        relabel: swept *: 3 records, finished
        relabel: aborted, as asked
        ann: aborted, because it was in the wake of relabel
        bo: aborted, because it was in the wake of relabel
        -- committed 2, aborted 3, commits held 2, steps refused 0, waits 1 (1 cut short), waits avoided 1
        """
  })
}

test "a listing in the wake of a bulk deletion finds nothing, and is held" with scenarios {
  with_no_shop(() => {
    expect report_of(exit_code: 0, script: """
      stock: begin
      stock: put sku/1 Dress
      stock: put sku/2 Hat
      stock: commit
      b: begin
      b: sweep sku/* all delete
      a: begin
      a: list sku/*
      a: commit
      a: begin
      a: list sku/*
      a: commit
      status
      b: commit
      """)
      == """
        stock: began
        stock: wrote sku/1 = Dress
        stock: wrote sku/2 = Hat
        stock: committed
        b: began
        b: deleted sku/1
        b: donated sku/1
        b: deleted sku/2
        b: donated sku/2
        b: swept sku/*: 2 records, finished
        a: began
        a: entered the wake of b, avoiding a wait
        a: listed sku/*: 0 records
        a: held for b
        a (2): began
        a (2): entered the wake of b, avoiding a wait
        a (2): listed sku/*: 0 records
        a (2): held for b
        b: is open; has donated 2 of 2 records; followed by a, a (2)
        a: is held; has donated 0 of 0 records; in the wake of b
        a (2): is held; has donated 0 of 0 records; in the wake of b
        -- committed 1, aborted 0, commits held 2, steps refused 0, waits 0 (0 cut short), waits avoided 2
        b: committed
        a: committed
        a (2): committed
        -- committed 4, aborted 0, commits held 2, steps refused 0, waits 0 (0 cut short), waits avoided 2
        """
  })
}

test "a listing waits while a bulk edit donates, until that commits" with scenarios {
  with_no_shop(() => {
    expect report_of(exit_code: 0, script: """
      stock: begin
      stock: put sku/1 Dress
      stock: put sku/2 Hat
      stock: commit
      b: begin
      b: append sku/1 A
      b: append sku/2 A
      w: begin
      w: list sku/*
      w: commit
      b: donate sku/1
      b: donate sku/2
      b: commit
      """)
      == """
        stock: began
        stock: wrote sku/1 = Dress
        stock: wrote sku/2 = Hat
        stock: committed
        b: began
        b: wrote sku/1 = Dress A
        b: wrote sku/2 = Hat A
        w: began
        w: waits: sku/1 is locked by b
        b: donated sku/1
        b: donated sku/2
        b: committed
        w: read sku/1 = Dress A
        w: read sku/2 = Hat A
        w: listed sku/*: 2 records
        w: committed
        -- committed 3, aborted 0, commits held 0, steps refused 0, waits 1 (0 cut short), waits avoided 0
        """
  })
}

test "a listing at the edge of two wakes goes on when the inner donor aborts" with scenarios {
  with_no_shop(() => {
    expect report_of(exit_code: 0, script: """
      export: begin
      export: get hat/1
      export: donate hat/1
      ann: begin
      ann: put hat/1 Felt
      ann: donate hat/1
      bo: begin
      bo: list hat/*
      ann: abort
      bo: commit
      export: commit
      """)
      == """
        export: began
        export: found no hat/1
        export: donated hat/1
        ann: began
        ann: entered the wake of export, avoiding a wait
        ann: wrote hat/1 = Felt
        ann: donated hat/1
        bo: began
        bo: waits: hat/* is outside the wake of export; hat/* is outside the wake of ann
        ann: aborted, as asked
        bo: listed hat/*: 0 records
        bo: committed
        export: committed
        -- committed 2, aborted 1, commits held 0, steps refused 0, waits 1 (0 cut short), waits avoided 1
        """
  })
}
