// Waiting for a lock, and readers lining up behind a writer.
import server/scenarios
import ../main { report_of, with_no_shop }
import ./helpers { after_donation, transcript }

test "a step waits for a lock, and its transaction's later steps queue behind it" {
  expect transcript("""
    bulk: begin
    bulk: put dress Autumn
    ann: begin
    ann: append dress (fixed)
    ann: commit
    bo: begin
    bo: get dress
    bo: commit
    bulk: commit
    """)
    == """
      bulk: wrote dress = Autumn
      ann: waits: dress is locked by bulk
      bo: waits: dress is locked by bulk
      bulk: committed
      ann: wrote dress = Autumn (fixed)
      ann: committed
      bo: read dress = Autumn (fixed)
      bo: committed
      """
}

test "the script's end aborts what's unfinished, and runs nothing that was queued" {
  expect transcript("""
    bulk: begin
    bulk: delete dress
    ann: begin
    ann: put dress Red
    ann: commit
    """)
    == """
      bulk: deleted dress
      ann: waits: dress is locked by bulk
      bulk: aborted, because the script ended
      ann: aborted, because the script ended
      """
}

test "new readers can't keep a waiting writer out" {
  expect transcript("""
    ann: begin
    ann: get dress
    bulk: begin
    bulk: put dress Autumn
    bo: begin
    bo: get dress
    ann: get dress
    ann: commit
    bulk: commit
    bo: commit
    """)
    == """
      ann: found no dress
      bulk: waits: dress is locked by ann
      bo: waits: dress is wanted first by bulk
      ann: found no dress
      ann: committed
      bulk: wrote dress = Autumn
      bulk: committed
      bo: read dress = Autumn
      bo: committed
      """
}

test "a get and a listing line up behind a writer, but one who has read the record doesn't"
    with scenarios {
  with_no_shop(() => {
    expect report_of(exit_code: 0, script: """
      ann: begin
      ann: get hat/1
      bulk: begin
      bulk: put hat/1 Felt
      bo: begin
      bo: get hat/1
      cy: begin
      cy: list hat/*
      ann: get hat/1
      status
      ann: commit
      bulk: commit
      bo: commit
      cy: commit
      """)
      == """
        ann: began
        ann: found no hat/1
        bulk: began
        bulk: waits: hat/1 is locked by ann
        bo: began
        bo: waits: hat/1 is wanted first by bulk
        cy: began
        cy: waits: hat/1 is wanted first by bulk
        ann: found no hat/1
        ann: is open; has donated 0 of 1 record
        bulk: is waiting; has donated 0 of 0 records; hat/1 is locked by ann
        bo: is waiting; has donated 0 of 0 records; hat/1 is wanted first by bulk
        cy: is waiting; has donated 0 of 0 records; hat/1 is wanted first by bulk
        -- committed 0, aborted 0, commits held 0, steps refused 0, waits 3 (0 cut short), waits avoided 0
        ann: committed
        bulk: wrote hat/1 = Felt
        bulk: committed
        bo: read hat/1 = Felt
        cy: read hat/1 = Felt
        cy: listed hat/*: 1 record
        bo: committed
        cy: committed
        -- committed 4, aborted 0, commits held 0, steps refused 0, waits 3 (0 cut short), waits avoided 0
        """
  })
}

test "a writer that's stuck at a wake's edge holds up no reader" {
  expect after_donation("""
    ann: begin
    ann: get dress
    ann: put hat Felt
    bo: begin
    bo: get hat
    bo: commit
    """)
    .contains("bo: found no hat\nbo: committed\n")
}

test "a sweep holds up the readers of a record that it waits for, until it's at a wake's edge" {
  expect transcript("""
    stock: begin
    stock: put hat Felt
    stock: commit
    ann: begin
    ann: get hat
    bo: begin
    bo: delete coat
    bulk: begin
    bulk: sweep * all delete
    cy: begin
    cy: get hat
    bo: donate coat
    """)
    .contains("""
      bulk: waits: hat is locked by ann; coat is locked by bo
      cy: waits: hat is wanted first by bulk
      bo: donated coat
      cy: read hat = Felt
      """)
}

test "a sweep that's killed as it waits lets in the reader behind it" with scenarios {
  with_no_shop(() => {
    expect report_of(exit_code: 1, script: """
      stock: begin
      stock: put sku/1 Dress
      stock: put sku/2 Hat
      stock: commit
      ann: begin
      ann: get sku/2
      sale: begin
      sale: sweep sku/* all append (sale)
      bo: begin
      bo: put sku/0 Belt
      bo: commit
      cy: begin
      cy: get sku/2
      kill sale
      cy: list sku/*
      cy: commit
      ann: commit
      """)
      == """
        stock: began
        stock: wrote sku/1 = Dress
        stock: wrote sku/2 = Hat
        stock: committed
        ann: began
        ann: read sku/2 = Hat
        sale: began
        sale: wrote sku/1 = Dress (sale)
        sale: donated sku/1
        sale: waits: sku/2 is locked by ann
        bo: began
        bo: entered the wake of sale, avoiding a wait
        bo: wrote sku/0 = Belt
        bo: held for sale
        cy: began
        cy: waits: sku/2 is wanted first by sale
        sale: aborted, because it was killed
        bo: aborted, because it was in the wake of sale
        sale: line 8 refused: it isn't open
        cy: read sku/2 = Hat
        cy: read sku/1 = Dress
        cy: read sku/2 = Hat
        cy: listed sku/*: 2 records
        cy: committed
        ann: committed
        -- committed 3, aborted 2, commits held 1, steps refused 1, waits 2 (0 cut short), waits avoided 1
        """
  })
}
