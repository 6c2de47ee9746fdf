// When a deadlock is broken, and whom that aborts.
import server/scenarios
import ../main { report_of, shown, with_no_shop }
import ./helpers { after_donation, transcript }

// Choosing the victim.

test "a deadlock aborts the transaction that has done least, even if it's the older" {
  expect transcript("""
    ann: begin
    ann: put hat Felt
    bulk: begin
    bulk: put coat Autumn
    bulk: put dress Autumn
    ann: get dress
    ann: commit
    bulk: append hat Autumn
    bulk: commit
    """)
    == """
      ann: wrote hat = Felt
      bulk: wrote coat = Autumn
      bulk: wrote dress = Autumn
      ann: waits: dress is locked by bulk
      bulk: waits: hat is locked by ann
      ann: aborted, to break a deadlock
      ann: line 6 refused: it isn't open
      ann: line 7 refused: it isn't open
      bulk: wrote hat = Autumn
      bulk: committed
      """
}

test "one that saw a record before the bulk edit never sees another after it" {
  expect after_donation("""
    ann: begin
    ann: get hat
    ann: get dress
    bulk: put hat Autumn
    bulk: commit
    """)
    == """
      ann: found no hat
      ann: waits: hat is outside the wake of bulk
      bulk: waits: hat is locked by ann
      ann: aborted, to break a deadlock
      ann: line 6 refused: it isn't open
      bulk: wrote hat = Autumn
      bulk: committed
      """
}

test "a bulk edit with no follower outlives a fix that has one" with scenarios {
  with_no_shop(() => {
    expect report_of(exit_code: 1, script: """
      relabel: begin
      relabel: put bag Autumn
      relabel: put belt Autumn
      relabel: put coat Autumn
      relabel: put dress Autumn
      ann: begin
      ann: put scarf Wool
      ann: donate scarf
      bo: begin
      bo: get scarf
      ann: put hat Felt
      ann: get dress
      relabel: put hat Autumn
      relabel: commit
      """)
      == """
        relabel: began
        relabel: wrote bag = Autumn
        relabel: wrote belt = Autumn
        relabel: wrote coat = Autumn
        relabel: wrote dress = Autumn
        ann: began
        ann: wrote scarf = Wool
        ann: donated scarf
        bo: began
        bo: entered the wake of ann, avoiding a wait
        bo: read scarf = Wool
        ann: wrote hat = Felt
        ann: waits: dress is locked by relabel
        relabel: waits: hat is locked by ann
        ann: aborted, to break a deadlock
        bo: aborted, because it was in the wake of ann
        ann: line 12 refused: it isn't open
        relabel: wrote hat = Autumn
        relabel: committed
        -- committed 1, aborted 2, commits held 0, steps refused 1, waits 2 (0 cut short), waits avoided 1
        """
  })
}

test "a held fix counts toward its donor's records, and a tie goes against the younger"
    with scenarios {
  with_no_shop(() => {
    expect report_of(exit_code: 1, script: """
      relabel: begin
      relabel: put bag Autumn
      relabel: put coat Autumn
      relabel: put dress Autumn
      ann: begin
      ann: put scarf Wool
      ann: donate scarf
      bo: begin
      bo: append scarf (red)
      bo: commit
      ann: put hat Felt
      relabel: put hat Autumn
      ann: get dress
      relabel: commit
      """)
      == """
        relabel: began
        relabel: wrote bag = Autumn
        relabel: wrote coat = Autumn
        relabel: wrote dress = Autumn
        ann: began
        ann: wrote scarf = Wool
        ann: donated scarf
        bo: began
        bo: entered the wake of ann, avoiding a wait
        bo: wrote scarf = Wool (red)
        bo: held for ann
        ann: wrote hat = Felt
        relabel: waits: hat is locked by ann
        ann: waits: dress is locked by relabel
        ann: aborted, to break a deadlock
        bo: aborted, because it was in the wake of ann
        relabel: wrote hat = Autumn
        ann: line 13 refused: it isn't open
        relabel: committed
        -- committed 1, aborted 2, commits held 1, steps refused 1, waits 2 (0 cut short), waits avoided 1
        """
  })
}

test "a record counts once for each fix in a wake that used it" with scenarios {
  with_no_shop(() => {
    expect report_of(exit_code: 1, script: """
      cy: begin
      cy: put bag Tote
      cy: put coat Long
      cy: put dress Red
      relabel: begin
      relabel: put scarf Autumn
      relabel: donate scarf
      ann: begin
      ann: append scarf wool
      ann: commit
      ann: begin
      ann: append scarf red
      ann: commit
      relabel: put hat Autumn
      cy: get hat
      relabel: put dress Autumn
      relabel: commit
      """)
      == """
        cy: began
        cy: wrote bag = Tote
        cy: wrote coat = Long
        cy: wrote dress = Red
        relabel: began
        relabel: wrote scarf = Autumn
        relabel: donated scarf
        ann: began
        ann: entered the wake of relabel, avoiding a wait
        ann: wrote scarf = Autumn wool
        ann: held for relabel
        ann (2): began
        ann (2): entered the wake of relabel, avoiding a wait
        ann (2): wrote scarf = Autumn wool red
        ann (2): held for relabel
        relabel: wrote hat = Autumn
        cy: waits: hat is locked by relabel
        relabel: waits: dress is locked by cy
        cy: aborted, to break a deadlock
        cy: line 15 refused: it isn't open
        relabel: wrote dress = Autumn
        relabel: committed
        ann: committed
        ann (2): committed
        -- committed 3, aborted 1, commits held 2, steps refused 1, waits 2 (0 cut short), waits avoided 2
        """
  })
}

// Several cycles at once.

test "one wait can close two cycles, and a tie goes against the younger" {
  expect transcript("""
    ann: begin
    bo: begin
    cy: begin
    ann: put hat Felt
    bo: get dress
    cy: get dress
    bo: get hat
    cy: get hat
    ann: put dress Red
    ann: commit
    """)
    == """
      ann: wrote hat = Felt
      bo: found no dress
      cy: found no dress
      bo: waits: hat is locked by ann
      cy: waits: hat is locked by ann
      ann: waits: dress is locked by bo; dress is locked by cy
      bo: aborted, to break a deadlock
      cy: aborted, to break a deadlock
      bo: line 7 refused: it isn't open
      cy: line 8 refused: it isn't open
      ann: wrote dress = Red
      ann: committed
      """
}

test "a second cycle is broken too, when the first victim had nothing that the waiter wants" {
  expect transcript("""
    bulk: begin
    bulk: put coat Autumn
    bulk: put dress Autumn
    ann: begin
    ann: put belt Red
    ann: get coat
    bo: begin
    bo: put scarf Red
    bo: get dress
    cy: begin
    cy: get hat
    cy: get sock
    cy: get belt
    di: begin
    di: get hat
    di: get sock
    di: get scarf
    bulk: put hat Autumn
    """)
    .contains("ann: aborted, to break a deadlock\nbo: aborted, to break a deadlock\n")
}

test "overlapping deadlocks are broken before the steps that the first victim frees"
    with scenarios {
  with_no_shop(() => {
    expect report_of(exit_code: 1, script: """
      p: begin
      q: begin
      r: begin
      s: begin
      u: begin
      q: get b
      u: get b
      r: put b v
      p: delete a1
      q: sweep a* all delete
      s: delete a2
      p: delete a1
      u: donate b
      u: put a1 v
      p: put b v
      p: commit
      u: commit
      r: commit
      s: commit
      """)
      == """
        p: began
        q: began
        r: began
        s: began
        u: began
        q: found no b
        u: found no b
        r: waits: b is locked by q; b is locked by u
        p: deleted a1
        q: waits: a1 is locked by p
        s: deleted a2
        p: deleted a1
        u: donated b
        u: waits: a1 is locked by p
        p: waits: b is locked by q; a1 is outside the wake of u
        q: aborted, to break a deadlock
        u: aborted, to break a deadlock
        r: wrote b = v
        q: line 10 refused: it isn't open
        u: line 14 refused: it isn't open
        u: line 17 refused: it isn't open
        r: committed
        p: wrote b = v
        p: committed
        s: committed
        -- committed 3, aborted 2, commits held 0, steps refused 3, waits 4 (0 cut short), waits avoided 0
        """
  })
}

test "overlapping deadlocks lose the same victims after an undo as after typing the old value"
    with scenarios {
  with_no_shop(() => {
    expect report_of(exit_code: 1, script: """
      p: begin
      q: begin
      r: begin
      s: begin
      u: begin
      q: get b
      u: get b
      r: put b v
      p: delete a1
      q: sweep a* all delete
      s: delete a2
      p: undo
      u: donate b
      u: put a1 v
      p: put b v
      p: commit
      u: commit
      r: commit
      s: commit
      """)
      == """
        p: began
        q: began
        r: began
        s: began
        u: began
        q: found no b
        u: found no b
        r: waits: b is locked by q; b is locked by u
        p: deleted a1
        q: waits: a1 is locked by p
        s: deleted a2
        p: restored a1 as missing
        u: donated b
        u: waits: a1 is locked by p
        p: waits: b is locked by q; a1 is outside the wake of u
        q: aborted, to break a deadlock
        u: aborted, to break a deadlock
        r: wrote b = v
        q: line 10 refused: it isn't open
        u: line 14 refused: it isn't open
        u: line 17 refused: it isn't open
        r: committed
        p: wrote b = v
        p: committed
        s: committed
        -- committed 3, aborted 2, commits held 0, steps refused 3, waits 4 (0 cut short), waits avoided 0
        """
  })
}

// Cycles among steps on single keys.

test "a deadlock is broken as it closes, even with one who's due to be tried again" with scenarios {
  with_no_shop(() => {
    expect report_of(exit_code: 1, script: """
      x: begin
      x: put hat Felt
      x: put bag Tote
      ann: begin
      ann: put coat Wool
      ann: put belt Suede
      bo: begin
      bo: append hat B
      bo: donate hat
      bo: append bag B
      bo: put coat Silk
      cy: begin
      cy: append hat C
      ann: append bag A
      x: commit
      cy: commit
      ann: commit
      bo: commit
      """)
      == """
        x: began
        x: wrote hat = Felt
        x: wrote bag = Tote
        ann: began
        ann: wrote coat = Wool
        ann: wrote belt = Suede
        bo: began
        bo: waits: hat is locked by x
        cy: began
        cy: waits: hat is locked by x
        ann: waits: bag is locked by x
        x: committed
        bo: wrote hat = Felt B
        bo: donated hat
        bo: wrote bag = Tote B
        bo: waits: coat is locked by ann
        bo: aborted, to break a deadlock
        bo: line 11 refused: it isn't open
        cy: wrote hat = Felt C
        ann: wrote bag = Tote A
        cy: committed
        ann: committed
        bo: line 18 refused: it isn't open
        -- committed 3, aborted 1, commits held 0, steps refused 2, waits 4 (0 cut short), waits avoided 0
        """

    expect shown() == "bag = Tote A\nbelt = Suede\ncoat = Wool\nhat = Felt C\n"
  })
}

// While x waits at the edge of d's wake to read b, z's write puts y in its way too, and y is
// already waiting for x.
test "a cycle that closes at the edge of a third one's wake is broken at once" {
  expect transcript("""
    d: begin
    x: begin
    x: delete c
    d: delete b
    d: donate b
    x: get b
    y: begin
    y: get b
    y: donate b
    y: get c
    z: begin
    z: append b w
    d: commit
    y: commit
    z: commit
    """)
    .ends_with("""
      z: wrote b = w
      x: aborted, to break a deadlock
      x: line 6 refused: it isn't open
      d: committed
      y: found no c
      y: committed
      z: committed
      """)
}

// While x is in line to read the hat, z's write puts y in its way too, and y is waiting for x.
test "a cycle that closes in the line for a record is broken at once" {
  expect transcript("""
    y: begin
    y: get hat
    y: donate hat
    z: begin
    z: get hat
    x: begin
    x: put coat x
    y: get coat
    w: begin
    w: put hat w
    x: get hat
    z: put hat z
    """)
    .contains("""
      x: waits: hat is wanted first by w
      z: entered the wake of y, avoiding a wait
      z: wrote hat = z
      x: aborted, to break a deadlock
      y: found no coat
      x: line 11 refused: it isn't open
      """)
}

// Bo waits for sale once cy has written, and sale is already waiting for bo.
test "a deadlock that a write closes doesn't keep a record locked for the rest of a bulk edit" {
  expect after_donation("""
    bo: begin
    bo: put hat Felt
    bo: get dress
    sale: begin
    sale: get dress
    sale: donate dress
    sale: get hat
    cy: begin
    cy: put dress Blue
    di: begin
    di: put hat Straw
    di: commit
    """)
    .contains("di: wrote hat = Straw\ndi: committed\n")
}

// Once the dress is donated, cy is at the edge of the wake until the hat is too. That leaves it
// behind bo, who waits for ann, who waits for cy.
test "a deadlock is broken when a reader that was deep in a line comes in from a wake's edge" {
  expect transcript("""
    bulk: begin
    bulk: get coat
    bulk: donate coat
    bulk: get hat
    bulk: put dress Autumn
    ann: begin
    ann: get dress
    bo: begin
    bo: put dress Red
    cy: begin
    cy: get coat
    cy: get hat
    cy: get dress
    bulk: donate dress
    ann: put coat Wool
    bulk: donate hat
    """)
    .contains("bulk: donated hat\nbo: aborted, to break a deadlock\n")
}

// Cycles through a listing.

// While x waits at the edge of d's wake to list the hats, z's addition puts y in its way too, and y
// is already waiting for x.
test "a cycle that an addition closes around a waiting listing is broken at once" {
  expect transcript("""
    d: begin
    d: put hat/1 Felt
    d: donate hat/1
    x: begin
    x: put coat Wool
    x: list hat/*
    y: begin
    y: get hat/2
    y: donate hat/2
    y: get coat
    z: begin
    z: put hat/2 Straw
    """)
    .contains("z: wrote hat/2 = Straw\nx: aborted, to break a deadlock\n")
}

// Ann has the coat, and di waits to add a hat that cy has read.
const hat_is_wanted = """
  ann: begin
  ann: put coat Wool
  cy: begin
  cy: get hat/2
  di: begin
  di: put hat/2 Straw

  """

// Once bo commits, nothing is locked against ann's listing, which is third in line for hat/1. So it
// waits for the writers ed and di. Di waits for cy, who waits for ann.
test "a deadlock is broken when a listing that's deep in a line is left waiting for writers" {
  expect transcript(
    hat_is_wanted + """
      bo: begin
      bo: put hat/1 Felt
      flo: begin
      flo: get hat/1
      ed: begin
      ed: put hat/1 Fur
      ann: list hat/*
      cy: get coat
      bo: commit
      """
  ).contains("bo: committed\ndi: aborted, to break a deadlock\n")
}

test "a deadlock that was hidden while a listing's record was locked is broken too" {
  expect transcript(
    hat_is_wanted + """
      ann: list hat/*
      bo: begin
      bo: put hat/1 Felt
      cy: get coat
      bo: commit
      """
  ).contains("bo: committed\ndi: aborted, to break a deadlock\n")
}

// Cycles through a sweep.

// Once the hat is deleted, sale's step reaches the scarf, which ann has locked. Ann is already
// waiting for sale.
test "a cycle that closes as a waiting sweep's step grows is broken at once" {
  expect transcript("""
    stock: begin
    stock: put dress Red
    stock: put hat Felt
    stock: put scarf Silk
    stock: commit
    clear: begin
    clear: sweep * 1 delete
    sale: begin
    sale: put zip Brass
    sale: sweep * all append (sale)
    ann: begin
    ann: get scarf
    ann: get zip
    clear: sweep * 1 delete
    """)
    .contains("""
      ann: waits: zip is locked by sale
      clear: deleted hat
      clear: donated hat
      ann: aborted, to break a deadlock
      """)
}

// Once bo commits, sale's record is free, though cy is to have it first. So sale waits for di, who
// waits for ann, who waits for sale.
test "a deadlock is broken when a sweep that's deep in a line is left waiting for a writer" {
  expect transcript("""
    stock: begin
    stock: put hat Felt
    stock: commit
    sale: begin
    sale: put sock Wool
    ann: begin
    ann: get coat
    ann: get sock
    bo: begin
    bo: get hat
    cy: begin
    cy: put hat Fur
    di: begin
    di: put coat Silk
    sale: sweep * all append (sale)
    bo: commit
    """)
    .contains("bo: committed\ndi: aborted, to break a deadlock\n")
}

// Sale's step comes to the hat while it waits. Once cy has read that, ann is behind sale, who
// waits for ann's deletion.
test "a deadlock is broken as a reader locks the record that a waiting sweep has come to" {
  expect transcript("""
    ann: begin
    ann: delete coat
    bo: begin
    bo: delete hat
    di: begin
    di: delete hat
    cy: begin
    cy: get hat
    di: put hat Felt
    ed: begin
    ed: get hat
    sale: begin
    sale: sweep * 1 append (sale)
    ann: get hat
    di: commit
    bo: commit
    """)
    .contains("cy: read hat = Felt\nsale: aborted, to break a deadlock\n")
}

// Once the dress is gone, sale's step reaches the hat, which bo has locked.
test "an undo can close a cycle, by making a waiting sweep's step grow" {
  expect transcript("""
    ann: begin
    ann: put dress Red
    bo: begin
    bo: put hat Felt
    sale: begin
    sale: put sock Wool
    sale: sweep * all append (sale)
    bo: get sock
    ann: undo
    """)
    .contains("""
      sale: waits: dress is locked by ann
      bo: waits: sock is locked by sale
      ann: restored dress as missing
      sale: aborted, to break a deadlock
      """)
}

test "an undo that moves a waiting sweep on to a reader's record closes a cycle" with scenarios {
  with_no_shop(() => {
    expect report_of(exit_code: 1, script: """
      stock: begin
      stock: put sku/2 Hat
      stock: commit
      ann: begin
      ann: put sku/1 Dress
      bo: begin
      bo: get sku/2
      sale: begin
      sale: put banner Sale
      sale: put promo Spring
      sale: sweep sku/* all append (sale)
      bo: get banner
      ann: undo
      ann: commit
      sale: commit
      """)
      == """
        stock: began
        stock: wrote sku/2 = Hat
        stock: committed
        ann: began
        ann: wrote sku/1 = Dress
        bo: began
        bo: read sku/2 = Hat
        sale: began
        sale: wrote banner = Sale
        sale: wrote promo = Spring
        sale: waits: sku/1 is locked by ann
        bo: waits: banner is locked by sale
        ann: restored sku/1 as missing
        bo: aborted, to break a deadlock
        bo: line 12 refused: it isn't open
        ann: committed
        sale: wrote sku/2 = Hat (sale)
        sale: donated sku/2
        sale: swept sku/*: 1 record, finished
        sale: committed
        -- committed 3, aborted 1, commits held 0, steps refused 1, waits 2 (0 cut short), waits avoided 0
        """
  })
}
