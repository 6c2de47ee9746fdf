// The terms that the engine's claims use. They never run, and are kept apart from the code that
// they judge.
part of engine

// Whether the two agree on who has used each record, and on which of those are open.
spec fn locks_agree(table: Transactions, records: Records) -> Bool {
  every id: Id, key: Text {
    records.has_used(id, key) == table.has_used(id, key)
      and records.owns_lock(id, key) == (table.is_open(id) and table.has_lock(id, key))
      and if records.has_written(id, key) { table.has_lock(id, key) }
  }
}

spec fn histories_agree(histories: Map<Id, History>, records: Records) -> Bool {
  every id: Id, key: Text {
    if histories.get(id) is some(edits) and edits.expected(key) is some(values) {
      records.written(id, key) == values
    }
  }
}

// Returns what a transaction's undos would restore, with the next one last.
pub spec fn Engine.originals(self, id: Id) -> [Original] { originals_of(@histories, id) }

spec fn originals_of(histories: Map<Id, History>, id: Id) -> [Original] {
  if histories.get(id) is some(edits) { edits.originals } else { [] }
}

// Whether those are now as given for this transaction, and as they were for the others.
spec fn has_originals(now: Engine, before: Engine, id: Id, originals: [Original]) -> Bool {
  every other: Id {
    now.originals(other) == if other == id { originals } else { before.originals(other) }
  }
}

// Whether its next undo would restore what this record was, and the rest are as they were.
spec fn has_noted_edit(now: Engine, before: Engine, id: Id, key: Str) -> Bool {
  original = Original { key, value: before.records.latest(key) }
  has_originals(now, before, id, before.originals(id) + [original])
}

spec fn follows_conflicts(table: Transactions, records: Records) -> Bool {
  every first: Id, second: Id, key: Text {
    if records.comes_before(first, second, key) { table.is_behind(second, first) }
  }
}

// Whether a transaction's work would be undone if this open one aborted.
spec fn goes_with(table: Transactions, id: Id, donor: Id) -> Bool {
  (id == donor and table.is_open(donor)) or table.follows(id, donor)
}

// Whether a record has a draft that would be undone if this open transaction aborted.
spec fn rests_on(table: Transactions, records: Records, key: Str, donor: Id) -> Bool {
  any writer: Id {
    records.has_written(writer, key) and goes_with(table, writer, donor)
  }
}

spec fn stakes_agree(kept: Stakes, table: Transactions, records: Records) -> Bool {
  every key: Text, donor: Id {
    if kept.is_started and rests_on(table, records, key, donor) { kept.has(donor, key) }
  }
}

// Whether a scan would come after this open transaction's work by reading this key.
pub spec fn Engine.is_scan_cause(self, id: Id, key: Str, donor: Id) -> Bool {
  not @transactions.has_donated(id, key) and rests_on(@transactions, @records, key, donor)
}

spec fn Engine.are_causes(self, causes: Map<Id, Text>, id: Id, span: Span) -> Bool {
  every donor: Id {
    if causes.get(donor) is some(key) { span.has(key) and @is_scan_cause(id, key, donor) }
  }
}

// Whether reading these keys would give a scan every donor that its span would.
pub spec fn Engine.shows_donors(self, keys: [Text], id: Id, span: Span) -> Bool {
  every donor: Id, key: Text {
    if span.has(key)
        and @is_scan_cause(id, key, donor)
        and donor != id
        and not @transactions.follows(id, donor) {
      any cause in keys { @is_scan_cause(id, cause, donor) }
    }
  }
}

// The same, if it reads the span's records as well.
spec fn Engine.shows_donors_with_records(self, keys: [Text], id: Id, span: Span) -> Bool {
  every donor: Id, key: Text {
    if span.has(key)
        and @is_scan_cause(id, key, donor)
        and donor != id
        and not @transactions.follows(id, donor) {
      any cause: Text {
        span.has(cause)
          and @is_scan_cause(id, cause, donor)
          and (keys.has(cause) or @records.latest(cause) is not none)
      }
    }
  }
}

// Whether an access would come after an open transaction, or after work that goes with it.
spec fn depends_on(
  table: Transactions,
  records: Records,
  id: Id,
  key: Str,
  action: Action,
  donor: Id,
) -> Bool {
  if action is not :get {
    return donor != id and table.is_open(donor) and table.has_used(donor, key)
  }

  any writer: Id {
    records.has_written(writer, key) and writer != id and goes_with(table, writer, donor)
  }
}

// Whether an access would leave a transaction inside every wake that it's in, or has to enter.
pub spec fn Engine.allows(self, id: Id, key: Str, action: Action) -> Bool {
  every donor: Id {
    if @transactions.follows(id, donor)
        or depends_on(@transactions, @records, id, key, action, donor) {
      @transactions.is_inside(id, key, donor)
    }
  }
}

spec fn scan_depends_on(
  table: Transactions,
  records: Records,
  id: Id,
  scan: Scan,
  donor: Id,
) -> Bool {
  (scan.record is some(key) and depends_on(table, records, id, key, :delete, donor))
    or any key: Text {
      scan.span.has(key)
        and not table.has_donated(id, key)
        and depends_on(table, records, id, key, :get, donor)
    }
}

// The same as `allows`, for all of a scan's keys at once.
pub spec fn Engine.allows_scan(self, id: Id, scan: Scan) -> Bool {
  every donor: Id {
    if @transactions.follows(id, donor)
        or scan_depends_on(@transactions, @records, id, scan, donor) {
      @transactions.is_span_inside(id, scan.span, donor)
    }
  }
}

// Whether a step carries on from what its transaction has donated, and has no record but its own.
pub spec fn Engine.is_sweep_step(self, id: Id, step: Scan) -> Bool {
  (if step.record is some(key) {
    step.span.has(key)
      and not @transactions.has_donated(id, key)
      and @records.latest(key) is not none
  })
    and every key: Text {
      if step.span.from_first_key().has(key) and not @transactions.has_donated(id, key) {
        step.span.has(key) and (key == step.record or @records.latest(key) is none)
      }
    }
}

// Whether a transaction has acted on a key's latest value, and left this one. If that's its first
// use of the key, the latest is what it found, and what the catalog will have when it commits.
spec fn has_acted(
  now: Records,
  before: Records,
  id: Id,
  key: Str,
  action: Action,
  value: Text?,
) -> Bool {
  now.use(id, key) is some(use)
    and is_outcome(action, before.latest(key), value)
    and use.left == value
    and use.has_written == (before.has_written(id, key) or action is not :get)
    and use.found
      == if before.use(id, key) is some(earlier) { earlier.found } else { before.latest(key) }
}

spec fn has_read(now: Records, before: Records, id: Id, key: Str) -> Bool {
  has_acted(now, before, id, key, :get, before.latest(key))
}

// Whether the only work that's been done is to read each key of a span that hadn't been donated.
spec fn has_read_span(now: Engine, before: Engine, id: Id, span: Span) -> Bool {
  every other: Id, key: Text {
    if other == id and span.has(key) and not before.transactions.has_donated(id, key) {
      has_read(now.records, before.records, id, key)
    } else {
      now.records.use(other, key) == before.records.use(other, key)
    }
  }
}

// Whether these are just the records among those keys, with their latest values.
spec fn has_found(found: [(Text, Text)], engine: Engine, id: Id, span: Span) -> Bool {
  every key: Text, value: Text {
    found.has((key, value))
      == (span.has(key)
        and not engine.transactions.has_donated(id, key)
        and engine.records.latest(key) == value)
  }
}

// Whether all that has happened is that a transaction has read these keys, unless it had donated
// them, and has entered the wakes that they lead into.
spec fn has_read_keys(now: Engine, before: Engine, id: Id, keys: [Text]) -> Bool {
  has_only_entered(now.transactions, before.transactions, id)
    and (every key: Text { now.records.latest(key) == before.records.latest(key) })
    and (every other: Id, key: Text {
      if other == id and keys.has(key) and not before.transactions.has_donated(id, key) {
        has_read(now.records, before.records, id, key)
      } else {
        now.records.use(other, key) == before.records.use(other, key)
      }
    })
    and every key: Text, donor: Id {
      if keys.has(key) and before.is_scan_cause(id, key, donor) and donor != id {
        now.transactions.follows(id, donor)
      }
    }
}

// Whether these are just the records among the keys that it read, with their latest values.
spec fn has_found_among(found: [(Text, Text)], engine: Engine, id: Id, keys: [Text]) -> Bool {
  every key: Text, value: Text {
    found.has((key, value))
      == (keys.has(key)
        and not engine.transactions.has_donated(id, key)
        and engine.records.latest(key) == value)
  }
}

// Whether a transaction wrote a draft that goes with this donor, or came after one.
spec fn is_cause(
  table: Transactions,
  records: Records,
  id: Id,
  donor: Id,
  key: Str,
  writer: Id,
) -> Bool {
  records.has_written(writer, key)
    and (writer == id or records.comes_before(writer, id, key))
    and goes_with(table, writer, donor)
}

spec fn has_cause(table: Transactions, records: Records, id: Id, donor: Id) -> Bool {
  any key: Text, writer: Id { is_cause(table, records, id, donor, key, writer) }
}

spec fn has_causes(table: Transactions, records: Records) -> Bool {
  every id: Id, donor: Id {
    if table.follows(id, donor) { has_cause(table, records, id, donor) }
  }
}

// Returns a record's value after these transactions have each left their work in the catalog.
spec fn value_after(records: Records, ids: [Id], key: Str) -> Text? {
  last = ids.last() else return records.catalog.values.get(key)
  if records.use(last, key) is some(use) {
    use.left
  } else {
    value_after(records, ids[..ids.size - 1], key)
  }
}

spec fn is_table_without(now: Transactions, before: Transactions, ids: [Id]) -> Bool {
  (every id: Id {
    if ids.has(id) { not now.has(id) } else { has_same_state(now, before, id) }
  })
    and every id: Id, donor: Id {
      now.follows(id, donor)
        == (before.follows(id, donor) and not ids.has(id) and not ids.has(donor))
    }
}

spec fn is_work_without(now: Records, before: Records, ids: [Id]) -> Bool {
  every id: Id, key: Text {
    now.use(id, key) == if ids.has(id) { none } else { before.use(id, key) }
  }
}

spec fn is_sound(table: Transactions, records: Records) -> Bool {
  locks_agree(table, records) and follows_conflicts(table, records) and has_causes(table, records)
}
