// Listing a group and sweeping one, once nothing is in the way.
//
// A scan locks each record that it finds. It may pass over any number of missing keys, so it covers
// those with one span, and locks just the few that `missing_keys_to_lock` gives.
part of engine

// Once a transaction's scans have locked this many missing keys, each takes just one marker. Any
// small number would do, but changing it changes the keys that some waits name.
const marker_allowance = 4

// Reads every key of a group, and returns the records among them, in order.
pub fn Engine.list(edit self, id: Id, group: Span) -> List<(Text, Text)> {
  proved require @transactions.is_open(id) and @allows_scan(id, Scan { span: group })
  claim has_read_span(self, old self, id, group)
  claim has_found(result, old self, id, group)

  @read_span(id, group, @records.present_within(group) + @missing_keys_to_lock(id, group))
}

// Returns a sweep's next step. That ends at the group's first record that the transaction hasn't
// donated, or else at the group's end.
pub fn Engine.next_in_sweep(self, id: Id, group: Span) -> Scan {
  require group.start == group.prefix
  claim @is_sweep_step(id, result)

  // It has just the group's keys up to its record, apart from any that have been donated.
  claim every key: Text {
    is_due = group.has(key) and not (result.record is some(record) and record < key)
    (result.span.has(key) and not @transactions.has_donated(id, key))
      == (is_due and not @transactions.has_donated(id, key))
  }

  start = @transactions.get(id).first_undonated(group)
    else return Scan { span: group.before(group.start) }
  rest = group.starting_at(start)
  key = @first_undonated_record(id, rest) else return Scan { span: rest }
  Scan { span: rest.through(key), record: key }
}

pub fn Engine.first_undonated_record(self, id: Id, span: Span) -> Text? {
  claim if result is some(first) {
    span.has(first)
      and not @transactions.has_donated(id, first)
      and @records.latest(first) is not none
  }

  claim every key: Text {
    if span.has(key)
        and not @transactions.has_donated(id, key)
        and @records.latest(key) is not none {
      result is some(first) and first <= key
    }
  }

  sweeper = @transactions.get(id)
  var rest = span
  while @records.first_present(rest) is some(key) {
    invariant rest.until == span.until and span.start <= rest.start
    invariant every earlier: Text {
      if span.has(earlier) and earlier < rest.start {
        @transactions.has_donated(id, earlier) or @records.latest(earlier) is none
      }
    }

    if not sweeper.has_donated(key) { return key }
    rest = rest.starting_at(try sweeper.first_undonated(rest.starting_at(key)))
  }

  none
}

// Takes a sweep's step, and returns the value that its record then has.
pub fn Engine.sweep(edit self, id: Id, step: Scan, action: Action) -> Text? {
  proved require @transactions.is_open(id) and @is_sweep_step(id, step) and @allows_scan(id, step)

  // It edits its record once, finds its other keys missing, and touches nothing else.
  claim every other: Id, key: Text {
    if other != id or not step.span.has(key) or (old @transactions).has_donated(id, key) {
      @records.use(other, key) == (old @records).use(other, key)
    } else if key == step.record {
      has_acted(@records, old @records, id, key, action, result)
    } else {
      has_acted(@records, old @records, id, key, :get, none)
    }
  }

  claim every other: Id, key: Text {
    @transactions.has_donated(other, key)
      == ((old @transactions).has_donated(other, key) or (other == id and step.span.has(key)))
  }

  // Its edit is donated, so the earlier ones are out of reach.
  claim if step.record is some(key) and action is not :get {
    has_originals(self, old self, id, [Original { key, value: (old @records).latest(key) }])
  }

  claim if step.record is none { identical(@histories, old @histories) }

  var value: Text? = none
  if step.record is some(key) {
    value = @access(id, key, action)
    proof access_keeps_scan(old self, self, id, step, key, action, value)
    spec edited = self
    @donate(id, key)
    proof donation_keeps_scan(edited, self, id, step.span)
  }

  swept = step.span.from_first_key()
  prove every key: Text {
    @transactions.has_donated(id, key)
      == ((old @transactions).has_donated(id, key) or key == step.record)
  }

  proof donated_keys_add_nothing(self, id, step.span, swept)
  _ = @read_span(id, swept, @missing_keys_to_lock(id, step.span))
  @transactions.donate_span(id, swept)
  @stakes.note_span_donation(id, step.span)
  value
}

// Returns the few missing keys that a scan locks one by one, in order.
fn Engine.missing_keys_to_lock(self, id: Id, span: Span) -> List<Text> {
  claim every key: Text {
    if result.has(key) { span.has(key) }
  }

  claim @shows_donors_with_records(result, id, span)

  key_order.in_order(@entry_keys(id, span) + @markers(id, span))
}

// A wake is entered by reading a key, so this gives one for each wake that no record leads into.
fn Engine.entry_keys(self, id: Id, span: Span) -> List<Text> {
  claim every key in result { span.has(key) }
  claim @shows_donors_with_records(result, id, span)

  causes = @scan_donors(id, Scan { span })
  keys = causes.values().filter(key => not @records.is_present(key))
  prove every key in causes.values() { span.has(key) }
  prove every donor: Id {
    if causes.get(donor) is some(cause) { keys.has(cause) or @records.latest(cause) is not none }
  }

  prove every donor: Id, key: Text {
    if span.has(key) and @is_scan_cause(id, key, donor) and donor != id {
      @transactions.follows(id, donor) or causes.has(donor)
    }
  } by {
    prove @transactions.follows(id, donor)
      or depends_on(@transactions, @records, id, key, :get, donor)
  }

  keys
}

// Returns the last few of a span's missing keys that are in use. They only affect the report: a
// wait names what's outside a wake by the order of the waiter's locks, and these mark the group's
// place in that order.
//
// Locking them all would take memory for each deleted key, against rule 14 in NOTES.md. So a scan
// takes what's left of its transaction's allowance, and one even if that's used up.
fn Engine.markers(self, id: Id, span: Span) -> List<Text> {
  claim every key in result { span.has(key) }

  scanner = @transactions.get(id)
  missing_keys_locked = scanner.locks.size - scanner.records
  count = max(1, marker_allowance - missing_keys_locked)
  @records.last_in_use(
    span,
    count,
    key => not (@records.is_present(key) or scanner.has_donated(key)),
  )
}

// Reads a span that starts where its group does, and returns its records. `keys` has to have all of
// those that the transaction hasn't donated, and a way into each wake that it has to enter.
fn Engine.read_span(edit self, id: Id, span: Span, keys: [Text]) -> List<(Text, Text)> {
  proved require @transactions.is_open(id) and @allows_scan(id, Scan { span })
  proved require every key: Text {
    if keys.has(key) {
      span.has(key)
    } else {
      not span.has(key) or @transactions.has_donated(id, key) or @records.latest(key) is none
    }
  }

  proved require @shows_donors(keys, id, span)

  claim has_read_span(self, old self, id, span) and has_found(result, old self, id, span)
  claim has_only_entered(@transactions, old @transactions, id)
  claim identical(@histories, old @histories)

  found = @read_each(id, span, keys)
  spec table = @transactions
  spec work = @records
  proof rest_adds_nothing(old self, self, id, span, keys)

  // The rest of the span is read all at once.
  @transactions.cover(id, span)
  @records.cover(id, span)
  proof cover_keeps_sound(table, work, @transactions, @records, id, span)
  groups.file(edit @span_readers, span.prefix, id)
  found
}

// Reads these keys of a span one by one, apart from any that the transaction has donated, and
// returns the records among them.
fn Engine.read_each(edit self, id: Id, span: Span, keys: [Text]) -> List<(Text, Text)> {
  proved require @transactions.is_open(id) and @allows_scan(id, Scan { span })
  proved require every key in keys { span.has(key) }
  claim has_read_keys(self, old self, id, keys) and has_found_among(result, old self, id, keys)
  claim @allows_scan(id, Scan { span })
  claim has_same_catalog(@records, old @records) and identical(@histories, old @histories)

  var found = List<(Text, Text)>()
  for at, key in keys {
    invariant has_read_keys(self, old self, id, keys[..at])
    invariant has_found_among(found, old self, id, keys[..at])
    invariant @allows_scan(id, Scan { span })
    invariant has_same_catalog(@records, old @records) and identical(@histories, old @histories)

    prove every other: Text {
      keys[..at + 1].has(other) == (keys[..at].has(other) or other == key)
    }

    if @transactions.get(id).has_donated(key) { continue }
    spec before = self
    value = @access(id, key, :get, is_record: @records.is_present(key))
    proof access_keeps_scan(before, self, id, Scan { span }, key, :get, value)
    proof read_follows_drafts(old self, before, self, id, key)
    if value is some(text) { found.push((key, text)) }
  }

  found
}
