// Sweeping a group, and what others can do meanwhile.
import server/scenarios
import ../main { report_of, shown, with_no_shop }
import ./helpers { transcript }

test "a sweep takes in what's added ahead of it, and what's added behind is in its wake"
    with scenarios {
  with_no_shop(() => {
    expect report_of(exit_code: 0, script: """
      stock: begin
      stock: put dress/5 Blue
      stock: put dress/1 Red
      stock: put dress/3 Green
      stock: put hat/1 Felt
      stock: commit
      relabel: begin
      relabel: sweep dress/* 2 append (Autumn 27)
      ann: begin
      ann: put dress/2 Silk
      ann: commit
      bo: begin
      bo: put dress/4 Wool
      bo: commit
      status
      relabel: sweep dress/* 2 append (Autumn 27)
      relabel: sweep dress/* 2 append (Autumn 27)
      relabel: commit
      """)
      == """
        stock: began
        stock: wrote dress/5 = Blue
        stock: wrote dress/1 = Red
        stock: wrote dress/3 = Green
        stock: wrote hat/1 = Felt
        stock: committed
        relabel: began
        relabel: wrote dress/1 = Red (Autumn 27)
        relabel: donated dress/1
        relabel: wrote dress/3 = Green (Autumn 27)
        relabel: donated dress/3
        relabel: swept dress/*: 2 records
        ann: began
        ann: entered the wake of relabel, avoiding a wait
        ann: wrote dress/2 = Silk
        ann: held for relabel
        bo: began
        bo: wrote dress/4 = Wool
        bo: committed
        relabel: is open; has donated 2 of 2 records; followed by ann
        ann: is held; has donated 0 of 1 record; in the wake of relabel
        -- committed 2, aborted 0, commits held 1, steps refused 0, waits 0 (0 cut short), waits avoided 1
        relabel: wrote dress/4 = Wool (Autumn 27)
        relabel: donated dress/4
        relabel: wrote dress/5 = Blue (Autumn 27)
        relabel: donated dress/5
        relabel: swept dress/*: 2 records
        relabel: swept dress/*: 0 records, finished
        relabel: committed
        ann: committed
        -- committed 4, aborted 0, commits held 1, steps refused 0, waits 0 (0 cut short), waits avoided 1
        """
    expect shown() == """
      dress/1 = Red (Autumn 27)
      dress/2 = Silk
      dress/3 = Green (Autumn 27)
      dress/4 = Wool (Autumn 27)
      dress/5 = Blue (Autumn 27)
      hat/1 = Felt

      """
  })
}

test "one sweep follows another, a step at a time, and a listing follows both" with scenarios {
  with_no_shop(() => {
    expect report_of(exit_code: 0, script: """
      stock: begin
      stock: put dress/1 Red
      stock: put dress/3 Green
      stock: commit
      relabel: begin
      relabel: sweep * 1 append Autumn
      ann: begin
      ann: put dress/0 Silk
      ann: commit
      clear: begin
      clear: sweep dress/* all delete
      relabel: sweep * all append Autumn
      bo: begin
      bo: list dress/*
      bo: commit
      clear: commit
      relabel: commit
      """)
      == """
        stock: began
        stock: wrote dress/1 = Red
        stock: wrote dress/3 = Green
        stock: committed
        relabel: began
        relabel: wrote dress/1 = Red Autumn
        relabel: donated dress/1
        relabel: swept *: 1 record
        ann: began
        ann: entered the wake of relabel, avoiding a wait
        ann: wrote dress/0 = Silk
        ann: held for relabel
        clear: began
        clear: entered the wake of relabel, avoiding a wait
        clear: deleted dress/0
        clear: donated dress/0
        clear: deleted dress/1
        clear: donated dress/1
        clear: waits: dress/* is outside the wake of relabel
        relabel: wrote dress/3 = Green Autumn
        relabel: donated dress/3
        clear: deleted dress/3
        clear: donated dress/3
        clear: waits: dress/* is outside the wake of relabel
        relabel: swept *: 1 record, finished
        clear: swept dress/*: 3 records, finished
        bo: began
        bo: entered the wake of relabel, clear, avoiding a wait
        bo: listed dress/*: 0 records
        bo: held for relabel, clear
        clear: held for relabel
        relabel: committed
        ann: committed
        clear: committed
        bo: committed
        -- committed 5, aborted 0, commits held 3, steps refused 0, waits 2 (0 cut short), waits avoided 3
        """
  })
}

test "a sweep waits for an addition, looks afresh, and passes over what it has donated"
    with scenarios {
  with_no_shop(() => {
    expect report_of(exit_code: 1, script: """
      stock: begin
      stock: put dress/1 Red
      stock: put dress/3 Green
      stock: put dress/5 Blue
      stock: commit
      ann: begin
      ann: put dress/2 Silk
      bo: begin
      bo: delete dress/5
      relabel: begin
      relabel: get dress/3
      relabel: donate dress/3
      relabel: sweep dress/* all put Sold out
      ann: abort
      bo: abort
      relabel: put dress/9 Lace
      relabel: list *
      relabel: commit
      """)
      == """
        stock: began
        stock: wrote dress/1 = Red
        stock: wrote dress/3 = Green
        stock: wrote dress/5 = Blue
        stock: committed
        ann: began
        ann: wrote dress/2 = Silk
        bo: began
        bo: deleted dress/5
        relabel: began
        relabel: read dress/3 = Green
        relabel: donated dress/3
        relabel: wrote dress/1 = Sold out
        relabel: donated dress/1
        relabel: waits: dress/2 is locked by ann
        ann: aborted, as asked
        bo: aborted, as asked
        relabel: wrote dress/5 = Sold out
        relabel: donated dress/5
        relabel: swept dress/*: 2 records, finished
        relabel: line 16 refused: it has donated dress/9
        relabel: line 17 refused: it has donated part of *
        relabel: committed
        -- committed 2, aborted 2, commits held 0, steps refused 2, waits 1 (0 cut short), waits avoided 0
        """
  })
}

test "fixes go on in a wake while its closing sweep waits for an addition" with scenarios {
  with_no_shop(() => {
    expect report_of(exit_code: 0, script: """
      stock: begin
      stock: put sku/1 Dress
      stock: put sku/2 Hat
      stock: commit
      b: begin
      b: append sku/1 A
      b: donate sku/1
      b: append sku/2 A
      b: donate sku/2
      x: begin
      x: put sku/new Item
      b: sweep sku/* all append A
      f: begin
      f: append sku/1 fix
      f: commit
      f: begin
      f: append sku/2 fix
      f: commit
      x: commit
      b: commit
      """)
      == """
        stock: began
        stock: wrote sku/1 = Dress
        stock: wrote sku/2 = Hat
        stock: committed
        b: began
        b: wrote sku/1 = Dress A
        b: donated sku/1
        b: wrote sku/2 = Hat A
        b: donated sku/2
        x: began
        x: wrote sku/new = Item
        b: waits: sku/new is locked by x
        f: began
        f: entered the wake of b, avoiding a wait
        f: wrote sku/1 = Dress A fix
        f: held for b
        f (2): began
        f (2): entered the wake of b, avoiding a wait
        f (2): wrote sku/2 = Hat A fix
        f (2): held for b
        x: committed
        b: wrote sku/new = Item A
        b: donated sku/new
        b: swept sku/*: 1 record, finished
        b: committed
        f: committed
        f (2): committed
        -- committed 5, aborted 0, commits held 2, steps refused 0, waits 1 (0 cut short), waits avoided 2
        """
  })
}

test "a sweep that waited behind a bulk deletion finds nothing" with scenarios {
  with_no_shop(() => {
    expect report_of(exit_code: 0, script: """
      stock: begin
      stock: put sku/1 Dress
      stock: put sku/2 Hat
      stock: commit
      b: begin
      b: delete sku/1
      w: begin
      w: sweep sku/* all append sale
      w: commit
      b: get sku/2
      b: delete sku/2
      b: commit
      """)
      == """
        stock: began
        stock: wrote sku/1 = Dress
        stock: wrote sku/2 = Hat
        stock: committed
        b: began
        b: deleted sku/1
        w: began
        w: waits: sku/1 is locked by b
        b: read sku/2 = Hat
        b: deleted sku/2
        b: committed
        w: swept sku/*: 0 records, finished
        w: committed
        -- committed 3, aborted 0, commits held 0, steps refused 0, waits 1 (0 cut short), waits avoided 0
        """
  })
}

test "a sweep that's killed midway is refused once, and its wake's additions go with it" {
  expect transcript("""
    stock: begin
    stock: put dress Red
    stock: put hat Felt
    stock: commit
    ann: begin
    ann: get hat
    bulk: begin
    bulk: sweep * 5 delete
    bo: begin
    bo: put coat Wool
    bo: commit
    kill bulk
    ann: list *
    """)
    .contains("""
      bo: held for bulk
      bulk: aborted, because it was killed
      bo: aborted, because it was in the wake of bulk
      bulk: line 8 refused: it isn't open
      ann: read dress = Red
      ann: read hat = Felt
      ann: listed *: 2 records
      """)
}

test "a sweep that a donation doesn't wake keeps just the triggers that it had" {
  expect transcript("""
    bo: begin
    bo: delete coat
    bo: delete hat
    bo: get dress
    bulk: begin
    bulk: sweep * all delete
    bo: donate dress
    kill bulk
    bo: sweep * all delete
    bo: commit
    """)
    .ends_with("bo: swept *: 0 records, finished\nbo: committed")
}
