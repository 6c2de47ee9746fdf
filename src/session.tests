import ./script as scripts

// Runs a script on an empty catalog, and returns what's reported, apart from the beginnings.
fn transcript(text: Str) -> Text {
  var session = Session.new(Catalog.new())
  for index, line in text.lines() {
    if scripts.parse_line(line) is :step(name, step) { session.submit(index + 1, name, step) }
  }

  session.close()
  (_, events) = session.take_results()
  events.filter(event => event.happening is not :began).map(event => event.line()).join("").trim()
}

test "a step waits for a lock, and its transaction's later steps queue behind it" {
  expect transcript("""
    bulk: begin
    bulk: put dress Autumn
    ann: begin
    ann: append dress (fixed)
    ann: commit
    bo: begin
    bo: get dress
    bo: commit
    bulk: commit
    """)
    == """
      bulk: wrote dress = Autumn
      ann: waits for bulk to let go of dress
      bo: waits for bulk to let go of dress
      bulk: committed
      ann: wrote dress = Autumn (fixed)
      ann: committed
      bo: read dress = Autumn (fixed)
      bo: committed
      """
}

test "a step outside a transaction is refused, and a name is free again once it has ended" {
  expect transcript("""
    ann: put dress Red
    ann: begin
    ann: begin
    ann: put dress Blue
    ann: abort
    ann: commit
    ann: begin
    ann: get dress
    ann: commit
    """)
    == """
      ann: line 1 refused: it isn't open
      ann: line 3 refused: it has already begun
      ann: wrote dress = Blue
      ann: aborted, as asked
      ann: line 6 refused: it isn't open
      ann: found no dress
      ann: committed
      """
}

test "the script's end aborts what's unfinished, and runs nothing that was queued" {
  expect transcript("""
    bulk: begin
    bulk: delete dress
    ann: begin
    ann: put dress Red
    ann: commit
    """)
    == """
      bulk: deleted dress
      ann: waits for bulk to let go of dress
      bulk: aborted, because the script ended
      ann: aborted, because the script ended
      """
}

test "a deadlock aborts the transaction that has done least, even if it's the older" {
  expect transcript("""
    ann: begin
    ann: put hat Felt
    bulk: begin
    bulk: put coat Autumn
    bulk: put dress Autumn
    ann: get dress
    ann: commit
    bulk: append hat Autumn
    bulk: commit
    """)
    == """
      ann: wrote hat = Felt
      bulk: wrote coat = Autumn
      bulk: wrote dress = Autumn
      ann: waits for bulk to let go of dress
      bulk: waits for ann to let go of hat
      ann: aborted, to break a deadlock
      ann: line 6 refused: it isn't open
      ann: line 7 refused: it isn't open
      bulk: wrote hat = Autumn
      bulk: committed
      """
}

test "one wait can close two cycles, and a tie goes against the younger" {
  expect transcript("""
    ann: begin
    bo: begin
    cy: begin
    ann: put hat Felt
    bo: get dress
    cy: get dress
    bo: get hat
    cy: get hat
    ann: put dress Red
    ann: commit
    """)
    == """
      ann: wrote hat = Felt
      bo: found no dress
      cy: found no dress
      bo: waits for ann to let go of hat
      cy: waits for ann to let go of hat
      ann: waits for bo, cy to let go of dress
      bo: aborted, to break a deadlock
      bo: line 7 refused: it isn't open
      cy: aborted, to break a deadlock
      cy: line 8 refused: it isn't open
      ann: wrote dress = Red
      ann: committed
      """
}
