import ./script as scripts

// Runs a script on an empty catalog, and returns what's reported, apart from the beginnings.
fn transcript(text: Str) -> Text {
  var session = Session.new(Catalog.new())
  for index, line in text.lines() {
    match scripts.parse_line(line) {
      :step(name, step) => session.submit(index + 1, name, step)
      :kill(name) => session.kill(index + 1, name)
      :status => session.report_status()
      :blank => {}
    }
  }

  session.close()
  (_, events) = session.take_results()
  events.filter(event => event.happening is not :began).map(event => event.line()).join("").trim()
}

test "a step waits for a lock, and its transaction's later steps queue behind it" {
  expect transcript("""
    bulk: begin
    bulk: put dress Autumn
    ann: begin
    ann: append dress (fixed)
    ann: commit
    bo: begin
    bo: get dress
    bo: commit
    bulk: commit
    """)
    == """
      bulk: wrote dress = Autumn
      ann: waits: dress is locked by bulk
      bo: waits: dress is locked by bulk
      bulk: committed
      ann: wrote dress = Autumn (fixed)
      ann: committed
      bo: read dress = Autumn (fixed)
      bo: committed
      """
}

test "a step outside a transaction is refused, and a name is free again once it has ended" {
  expect transcript("""
    ann: put dress Red
    ann: begin
    ann: begin
    ann: put dress Blue
    ann: abort
    ann: commit
    ann: begin
    ann: get dress
    ann: commit
    """)
    == """
      ann: line 1 refused: it isn't open
      ann: line 3 refused: it has already begun
      ann: wrote dress = Blue
      ann: aborted, as asked
      ann: line 6 refused: it isn't open
      ann: found no dress
      ann: committed
      """
}

test "the script's end aborts what's unfinished, and runs nothing that was queued" {
  expect transcript("""
    bulk: begin
    bulk: delete dress
    ann: begin
    ann: put dress Red
    ann: commit
    """)
    == """
      bulk: deleted dress
      ann: waits: dress is locked by bulk
      bulk: aborted, because the script ended
      ann: aborted, because the script ended
      """
}

test "a deadlock aborts the transaction that has done least, even if it's the older" {
  expect transcript("""
    ann: begin
    ann: put hat Felt
    bulk: begin
    bulk: put coat Autumn
    bulk: put dress Autumn
    ann: get dress
    ann: commit
    bulk: append hat Autumn
    bulk: commit
    """)
    == """
      ann: wrote hat = Felt
      bulk: wrote coat = Autumn
      bulk: wrote dress = Autumn
      ann: waits: dress is locked by bulk
      bulk: waits: hat is locked by ann
      ann: aborted, to break a deadlock
      ann: line 6 refused: it isn't open
      ann: line 7 refused: it isn't open
      bulk: wrote hat = Autumn
      bulk: committed
      """
}

test "one wait can close two cycles, and a tie goes against the younger" {
  expect transcript("""
    ann: begin
    bo: begin
    cy: begin
    ann: put hat Felt
    bo: get dress
    cy: get dress
    bo: get hat
    cy: get hat
    ann: put dress Red
    ann: commit
    """)
    == """
      ann: wrote hat = Felt
      bo: found no dress
      cy: found no dress
      bo: waits: hat is locked by ann
      cy: waits: hat is locked by ann
      ann: waits: dress is locked by bo; dress is locked by cy
      bo: aborted, to break a deadlock
      cy: aborted, to break a deadlock
      bo: line 7 refused: it isn't open
      cy: line 8 refused: it isn't open
      ann: wrote dress = Red
      ann: committed
      """
}

const bulk_donates_dress = "bulk: begin\nbulk: put dress Autumn\nbulk: donate dress\n"

// Returns what's reported after a bulk edit has changed the dress and donated it.
fn after_donation(text: Str) -> Text {
  transcript(bulk_donates_dress + text).lines()[2..].join("\n")
}

test "work in a wake runs at once, and is confirmed after its donor" {
  expect after_donation("""
    ann: begin
    ann: append dress (fixed)
    ann: commit
    ann: abort
    bo: begin
    bo: get dress
    bo: commit
    bulk: commit
    """)
    == """
      ann: entered the wake of bulk, avoiding a wait
      ann: wrote dress = Autumn (fixed)
      ann: held for bulk
      ann: line 7 refused: its commit is held
      bo: entered the wake of bulk, avoiding a wait
      bo: read dress = Autumn (fixed)
      bo: held for bulk
      bulk: committed
      ann: committed
      bo: committed
      """
}

test "a donor's abort undoes its wake, whether that's held, open or waiting" {
  expect after_donation("""
    ann: begin
    ann: put dress Red
    ann: commit
    bo: begin
    bo: get dress
    cy: begin
    cy: get dress
    cy: get hat
    bulk: abort
    di: begin
    di: get dress
    di: commit
    """)
    == """
      ann: entered the wake of bulk, avoiding a wait
      ann: wrote dress = Red
      ann: held for bulk
      bo: entered the wake of bulk, avoiding a wait
      bo: read dress = Red
      cy: entered the wake of bulk, avoiding a wait
      cy: read dress = Red
      cy: waits: hat is outside the wake of bulk
      bulk: aborted, as asked
      ann: aborted, because it was in the wake of bulk
      bo: aborted, because it was in the wake of bulk
      cy: aborted, because it was in the wake of bulk
      cy: line 11 refused: it isn't open
      di: found no dress
      di: committed
      """
}

test "a donor can't touch a donated record, or donate one that it hasn't used" {
  verb = each("get dress", "put dress Red", "append dress Red", "delete dress", "donate dress")
  expect after_donation("bulk: {verb}\nbulk: donate hat\nbulk: commit") == """
    bulk: line 4 refused: it has donated dress
    bulk: line 5 refused: it can't donate hat, which it hasn't used
    bulk: committed
    """
}

test "a follower waits at the wake's edge until the wake grows, or ends" {
  expect after_donation("""
    ann: begin
    ann: get dress
    ann: get hat
    ann: get scarf
    ann: commit
    bulk: put hat Autumn
    bulk: donate hat
    bulk: commit
    """)
    == """
      ann: entered the wake of bulk, avoiding a wait
      ann: read dress = Autumn
      ann: waits: hat is outside the wake of bulk
      bulk: wrote hat = Autumn
      bulk: donated hat
      ann: read hat = Autumn
      ann: waits: scarf is outside the wake of bulk
      bulk: committed
      ann: found no scarf
      ann: committed
      """
}

test "one that saw a record before the bulk edit never sees another after it" {
  expect after_donation("""
    ann: begin
    ann: get hat
    ann: get dress
    bulk: put hat Autumn
    bulk: commit
    """)
    == """
      ann: found no hat
      ann: waits: hat is outside the wake of bulk
      bulk: waits: hat is locked by ann
      ann: aborted, to break a deadlock
      ann: line 6 refused: it isn't open
      bulk: wrote hat = Autumn
      bulk: committed
      """
}

test "new readers can't keep a waiting writer out" {
  expect transcript("""
    ann: begin
    ann: get dress
    bulk: begin
    bulk: put dress Autumn
    bo: begin
    bo: get dress
    ann: get dress
    ann: commit
    bulk: commit
    bo: commit
    """)
    == """
      ann: found no dress
      bulk: waits: dress is locked by ann
      bo: waits: dress is wanted first by bulk
      ann: found no dress
      ann: committed
      bulk: wrote dress = Autumn
      bulk: committed
      bo: read dress = Autumn
      bo: committed
      """
}

test "a writer that's stuck at a wake's edge holds up no reader" {
  expect after_donation("""
    ann: begin
    ann: get dress
    ann: put hat Felt
    bo: begin
    bo: get hat
    bo: commit
    """)
    .contains("bo: found no hat\nbo: committed\n")
}

test "a kill aborts a waiting donor and its wake, but can't take back a held commit" {
  expect after_donation("""
    ann: begin
    ann: put dress Red
    ann: commit
    bo: begin
    bo: get hat
    bulk: put hat Autumn
    cy: begin
    cy: get hat
    kill ann
    kill bulk
    kill bulk
    """)
    .contains("""
      cy: waits: hat is wanted first by bulk
      ann: line 12 refused: its commit is held
      bulk: aborted, because it was killed
      ann: aborted, because it was in the wake of bulk
      bulk: line 9 refused: it isn't open
      cy: found no hat
      bulk: line 14 refused: it isn't open
      """)
}

test "the status shows wakes that overlap" {
  expect after_donation("""
    bulk: put hat Autumn
    sale: begin
    sale: append dress (sale)
    sale: donate dress
    ann: begin
    ann: get dress
    ann: commit
    sale: get hat
    status
    """)
    .contains("""
      bulk: is open; has donated 1 of 2 records; followed by sale, ann
      sale: is waiting; has donated 1 of 1 record; in the wake of bulk; followed by ann; hat is outside the wake of bulk
      ann: is held; has donated 0 of 1 record; in the wake of bulk, sale
      """)
}

test "a second cycle is broken too, when the first victim had nothing that the waiter wants" {
  expect transcript("""
    bulk: begin
    bulk: put coat Autumn
    bulk: put dress Autumn
    ann: begin
    ann: put belt Red
    ann: get coat
    bo: begin
    bo: put scarf Red
    bo: get dress
    cy: begin
    cy: get hat
    cy: get sock
    cy: get belt
    di: begin
    di: get hat
    di: get sock
    di: get scarf
    bulk: put hat Autumn
    """)
    .contains("ann: aborted, to break a deadlock\nbo: aborted, to break a deadlock\n")
}

test "a reader at one wake's edge goes on when another donor's abort undoes the draft" {
  expect transcript("""
    one: begin
    one: get dress
    one: donate dress
    two: begin
    two: get dress
    two: donate dress
    ann: begin
    ann: put dress Red
    ann: commit
    bo: begin
    bo: get hat
    bo: get dress
    bo: commit
    two: abort
    """)
    .contains("bo: found no dress\nbo: committed\n")
}

// While x waits at the edge of d's wake to read b, z's write puts y in its way too, and y is
// already waiting for x.
test "a cycle that closes at the edge of a third one's wake is broken at once" {
  expect transcript("""
    d: begin
    x: begin
    x: delete c
    d: delete b
    d: donate b
    x: get b
    y: begin
    y: get b
    y: donate b
    y: get c
    z: begin
    z: append b w
    d: commit
    y: commit
    z: commit
    """)
    .ends_with("""
      z: wrote b = w
      x: aborted, to break a deadlock
      x: line 6 refused: it isn't open
      d: committed
      y: found no c
      y: committed
      z: committed
      """)
}

// While x is in line to read the hat, z's write puts y in its way too, and y is waiting for x.
test "so is one that closes in the line for a record" {
  expect transcript("""
    y: begin
    y: get hat
    y: donate hat
    z: begin
    z: get hat
    x: begin
    x: put coat x
    y: get coat
    w: begin
    w: put hat w
    x: get hat
    z: put hat z
    """)
    .contains("""
      x: waits: hat is wanted first by w
      z: entered the wake of y, avoiding a wait
      z: wrote hat = z
      x: aborted, to break a deadlock
      y: found no coat
      x: line 11 refused: it isn't open
      """)
}

// Bo waits for sale once cy has written, and sale is already waiting for bo.
test "a deadlock that a write closes doesn't keep a record locked for the rest of a bulk edit" {
  expect after_donation("""
    bo: begin
    bo: put hat Felt
    bo: get dress
    sale: begin
    sale: get dress
    sale: donate dress
    sale: get hat
    cy: begin
    cy: put dress Blue
    di: begin
    di: put hat Straw
    di: commit
    """)
    .contains("di: wrote hat = Straw\ndi: committed\n")
}

// Once the dress is donated, cy is at the edge of the wake until the hat is too. That leaves it
// behind bo, who waits for ann, who waits for cy.
test "a deadlock is broken when a reader that was deep in a line comes in from a wake's edge" {
  expect transcript("""
    bulk: begin
    bulk: get coat
    bulk: donate coat
    bulk: get hat
    bulk: put dress Autumn
    ann: begin
    ann: get dress
    bo: begin
    bo: put dress Red
    cy: begin
    cy: get coat
    cy: get hat
    cy: get dress
    bulk: donate dress
    ann: put coat Wool
    bulk: donate hat
    """)
    .contains("bulk: donated hat\nbo: aborted, to break a deadlock\n")
}

test "a label is kept in wakes, waits and aborts, and a kill passes over a begin that's queued" {
  expect after_donation("""
    ann: begin
    ann: get dress
    ann: commit
    ann: begin
    ann: put hat Felt
    ann: donate hat
    bo: begin
    bo: get hat
    bo: commit
    ann: get dress
    ann: commit
    ann: begin
    status
    kill ann
    ann: commit
    bulk: commit
    """)
    .ends_with("""
      bo: entered the wake of ann (2), avoiding a wait
      bo: read hat = Felt
      bo: held for ann (2)
      ann (2): waits: hat is outside the wake of bulk
      bulk: is open; has donated 1 of 1 record; followed by ann
      ann: is held; has donated 0 of 1 record; in the wake of bulk
      ann (2): is waiting; has donated 1 of 1 record; followed by bo; hat is outside the wake of bulk
      bo: is held; has donated 0 of 1 record; in the wake of ann (2)
      ann (2): aborted, because it was killed
      bo: aborted, because it was in the wake of ann (2)
      ann: line 13 refused: it isn't open
      ann: line 14 refused: it isn't open
      ann (3): committed
      bulk: committed
      ann: committed
      """)
}

// Once the hat is deleted, sale's step reaches the scarf, which ann has locked. Ann is already
// waiting for sale.
test "a cycle that closes as a waiting sweep's step grows is broken at once" {
  expect transcript("""
    stock: begin
    stock: put dress Red
    stock: put hat Felt
    stock: put scarf Silk
    stock: commit
    clear: begin
    clear: sweep * 1 delete
    sale: begin
    sale: put zip Brass
    sale: sweep * all append (sale)
    ann: begin
    ann: get scarf
    ann: get zip
    clear: sweep * 1 delete
    """)
    .contains("""
      ann: waits: zip is locked by sale
      clear: deleted hat
      clear: donated hat
      ann: aborted, to break a deadlock
      """)
}

// While x waits at the edge of d's wake to list the hats, z's addition puts y in its way too, and y
// is already waiting for x.
test "a cycle that an addition closes around a waiting listing is broken at once" {
  expect transcript("""
    d: begin
    d: put hat/1 Felt
    d: donate hat/1
    x: begin
    x: put coat Wool
    x: list hat/*
    y: begin
    y: get hat/2
    y: donate hat/2
    y: get coat
    z: begin
    z: put hat/2 Straw
    """)
    .contains("z: wrote hat/2 = Straw\nx: aborted, to break a deadlock\n")
}

// Ann has the coat, and di waits to add a hat that cy has read.
const hat_is_wanted = """
  ann: begin
  ann: put coat Wool
  cy: begin
  cy: get hat/2
  di: begin
  di: put hat/2 Straw

  """

// Once bo commits, nothing is locked against ann's listing, which is third in line for hat/1. So it
// waits for the writers ed and di. Di waits for cy, who waits for ann.
test "a deadlock is broken when a listing that's deep in a line is left waiting for writers" {
  expect transcript(
    hat_is_wanted + """
      bo: begin
      bo: put hat/1 Felt
      flo: begin
      flo: get hat/1
      ed: begin
      ed: put hat/1 Fur
      ann: list hat/*
      cy: get coat
      bo: commit
      """
  ).contains("bo: committed\ndi: aborted, to break a deadlock\n")
}

test "so is one that was hidden while a record of the listing's was locked" {
  expect transcript(
    hat_is_wanted + """
      ann: list hat/*
      bo: begin
      bo: put hat/1 Felt
      cy: get coat
      bo: commit
      """
  ).contains("bo: committed\ndi: aborted, to break a deadlock\n")
}

test "a sweep holds up the readers of a record that it waits for, until it's at a wake's edge" {
  expect transcript("""
    stock: begin
    stock: put hat Felt
    stock: commit
    ann: begin
    ann: get hat
    bo: begin
    bo: delete coat
    bulk: begin
    bulk: sweep * all delete
    cy: begin
    cy: get hat
    bo: donate coat
    """)
    .contains("""
      bulk: waits: hat is locked by ann; coat is locked by bo
      cy: waits: hat is wanted first by bulk
      bo: donated coat
      cy: read hat = Felt
      """)
}

test "a sweep that's killed midway is refused once, and its wake's additions go with it" {
  expect transcript("""
    stock: begin
    stock: put dress Red
    stock: put hat Felt
    stock: commit
    ann: begin
    ann: get hat
    bulk: begin
    bulk: sweep * 5 delete
    bo: begin
    bo: put coat Wool
    bo: commit
    kill bulk
    ann: list *
    """)
    .contains("""
      bo: held for bulk
      bulk: aborted, because it was killed
      bo: aborted, because it was in the wake of bulk
      bulk: line 8 refused: it isn't open
      ann: read dress = Red
      ann: read hat = Felt
      ann: listed *: 2 records
      """)
}

test "a sweep that a donation doesn't wake keeps just the triggers that it had" {
  expect transcript("""
    bo: begin
    bo: delete coat
    bo: delete hat
    bo: get dress
    bulk: begin
    bulk: sweep * all delete
    bo: donate dress
    kill bulk
    bo: sweep * all delete
    bo: commit
    """)
    .ends_with("bo: swept *: 0 records, finished\nbo: committed")
}

test "an undo stops at an edit whose record has been donated" {
  expect transcript("""
    bulk: begin
    bulk: put coat Autumn
    bulk: put dress Autumn
    bulk: put hat Autumn
    bulk: donate dress
    bulk: undo
    bulk: undo
    bulk: undo
    bulk: append coat (sale)
    bulk: undo
    bulk: commit
    """)
    .ends_with("""
      bulk: donated dress
      bulk: restored hat as missing
      bulk: line 7 refused: it has donated dress
      bulk: line 8 refused: it has donated dress
      bulk: wrote coat = Autumn (sale)
      bulk: restored coat = Autumn
      bulk: committed
      """)
}

test "a sweep's edits can't be taken back, and nor can a deletion that it has passed" {
  expect transcript("""
    bulk: begin
    bulk: put hat Felt
    bulk: delete dress
    bulk: put coat Wool
    bulk: sweep d* all delete
    bulk: undo
    bulk: undo
    bulk: sweep h* all append Autumn
    bulk: undo
    bulk: commit
    """)
    .ends_with("""
      bulk: swept d*: 0 records, finished
      bulk: restored coat as missing
      bulk: line 7 refused: it has donated dress
      bulk: wrote hat = Felt Autumn
      bulk: donated hat
      bulk: swept h*: 1 record, finished
      bulk: line 9 refused: it has donated hat
      bulk: committed
      """)
}

test "an undo leaves no wake, and never reaches a held commit" {
  expect after_donation("""
    ann: begin
    ann: append dress (fixed)
    ann: commit
    ann: undo
    ann: begin
    ann: delete dress
    ann: undo
    ann: undo
    ann: commit
    bulk: commit
    """)
    .contains("""
      ann: held for bulk
      ann: line 7 refused: its commit is held
      ann (2): entered the wake of bulk, avoiding a wait
      ann (2): deleted dress
      ann (2): restored dress = Autumn (fixed)
      ann (2): line 11 refused: it has nothing to undo
      ann (2): held for bulk
      """)
}

// Once the dress is gone, sale's step reaches the hat, which bo has locked.
test "an undo can close a cycle, by making a waiting sweep's step grow" {
  expect transcript("""
    ann: begin
    ann: put dress Red
    bo: begin
    bo: put hat Felt
    sale: begin
    sale: put sock Wool
    sale: sweep * all append (sale)
    bo: get sock
    ann: undo
    """)
    .contains("""
      sale: waits: dress is locked by ann
      bo: waits: sock is locked by sale
      ann: restored dress as missing
      sale: aborted, to break a deadlock
      """)
}

test "a sweep that undos have moved back is in line for its new record" {
  expect transcript("""
    stock: begin
    stock: put dress Red
    stock: put hat Felt
    stock: commit
    ann: begin
    ann: delete dress
    ann: delete hat
    bo: begin
    bo: get dress
    sale: begin
    sale: sweep * 1 append (sale)
    ann: undo
    ann: undo
    ann: commit
    cy: begin
    cy: get dress
    bo: commit
    """)
    .contains("""
      ann: committed
      bo: read dress = Red
      cy: waits: dress is wanted first by sale
      bo: committed
      sale: wrote dress = Red (sale)
      """)
}

// Once bo commits, sale's record is free, though cy is to have it first. So sale waits for di, who
// waits for ann, who waits for sale.
test "a deadlock is broken when a sweep that's deep in a line is left waiting for a writer" {
  expect transcript("""
    stock: begin
    stock: put hat Felt
    stock: commit
    sale: begin
    sale: put sock Wool
    ann: begin
    ann: get coat
    ann: get sock
    bo: begin
    bo: get hat
    cy: begin
    cy: put hat Fur
    di: begin
    di: put coat Silk
    sale: sweep * all append (sale)
    bo: commit
    """)
    .contains("bo: committed\ndi: aborted, to break a deadlock\n")
}

// Sale's step comes to the hat while it waits. Once cy has read that, ann is behind sale, who
// waits for ann's deletion.
test "so is one that closes as a reader locks the record that a waiting sweep has come to" {
  expect transcript("""
    ann: begin
    ann: delete coat
    bo: begin
    bo: delete hat
    di: begin
    di: delete hat
    cy: begin
    cy: get hat
    di: put hat Felt
    ed: begin
    ed: get hat
    sale: begin
    sale: sweep * 1 append (sale)
    ann: get hat
    di: commit
    bo: commit
    """)
    .contains("cy: read hat = Felt\nsale: aborted, to break a deadlock\n")
}
