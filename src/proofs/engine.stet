// The lemmas that show that each step keeps the claims on Engine.
part of engine

// Whoever follows a transaction is already in any wake that it can enter. The follower wrote a
// draft, or came after one, on a record that this donor has used too. The donor can't have come
// after that draft, since it would then follow the transaction, so it came before.
proof fn follower_is_ahead(
  table: Transactions,
  records: Records,
  id: Id,
  key: Str,
  donor: Id,
  follower: Id,
  cause: Str,
  writer: Id,
) {
  require locks_agree(table, records), follows_conflicts(table, records)
  require table.is_open(donor),
    donor != id,
    table.is_inside(id, key, donor),
    not table.has_donated(id, key)
  require table.follows(follower, id), is_cause(table, records, follower, id, cause, writer)
  claim table.follows(follower, donor)

  // The donor has used the record, and did so before the draft was written.
  prove table.has_used(follower, cause) and table.has_donated(donor, cause)
  prove table.has_used(donor, key) and not table.follows(donor, id)
  prove records.comes_before(donor, writer, cause)
}

// The wakes that an access has to enter meet what `enter_wakes` requires.
proof fn may_enter(
  table: Transactions,
  records: Records,
  id: Id,
  key: Str,
  action: Action,
  donors: [Id],
) {
  require is_sound(table, records), table.is_open(id), not table.has_donated(id, key)
  require every donor: Id {
    donors.has(donor)
      == (not table.follows(id, donor) and depends_on(table, records, id, key, action, donor))
  }

  require every donor: Id {
    if donors.has(donor) { table.is_inside(id, key, donor) }
  }

  claim not donors.has(id)
  claim every donor: Id, other: Id {
    if donors.has(donor) and table.follows(donor, other) {
      other != id and (table.follows(id, other) or donors.has(other))
    }
  }

  claim every donor: Id, other: Id {
    if donors.has(donor) and table.follows(other, id) { table.follows(other, donor) }
  }

  claim every other: Id { not records.comes_before(id, other, key) }

  // This is why a transaction can enter a wake without telling its followers.
  prove every donor: Id, other: Id, cause: Text, writer: Id {
    if donors.has(donor)
        and table.follows(other, id)
        and is_cause(table, records, other, id, cause, writer) {
      table.follows(other, donor)
    }
  } by {
    follower_is_ahead(table, records, id, key, donor, other, cause, writer)
  }
}

// Whether the table has only changed by an access's lock and the wakes that it has to enter.
spec fn has_entered(
  now: Transactions,
  table: Transactions,
  records: Records,
  id: Id,
  key: Str,
  action: Action,
) -> Bool {
  (every other: Id {
    now.has(other) == table.has(other)
      and now.is_open(other) == table.is_open(other)
      and now.turn(other) == table.turn(other)
  })
    and every other: Id, donor: Id {
      now.follows(other, donor)
        == (table.follows(other, donor)
          or (other == id and depends_on(table, records, id, key, action, donor)))
    }
}

proof fn access_keeps_order(
  table: Transactions,
  records: Records,
  new_table: Transactions,
  new_records: Records,
  id: Id,
  key: Str,
  action: Action,
  value: Text?,
) {
  require locks_agree(table, records), follows_conflicts(table, records)
  require table.is_open(id), not table.has_donated(id, key)
  require has_entered(new_table, table, records, id, key, action)
  require is_access(new_records, records, id, key, action, value)
  claim follows_conflicts(new_table, new_records)

  prove every later: Id, earlier: Id {
    if table.is_behind(later, earlier) { new_table.is_behind(later, earlier) }
  }

  prove every other: Id {
    if other != id
        and (records.has_written(other, key)
          or (records.has_used(other, key) and action is not :get)) {
      new_table.is_behind(id, other)
    }
  } by {
    prove table.has_used(other, key) and not table.follows(other, id)
    prove every donor: Id {
      if goes_with(table, other, donor) and donor != id {
        depends_on(table, records, id, key, action, donor)
      }
    }
  }

  prove every first: Id, second: Id, any_key: Text {
    if new_records.comes_before(first, second, any_key) {
      records.comes_before(first, second, any_key)
        or (second == id
          and first != id
          and (records.has_written(first, key)
            or (records.has_used(first, key) and action is not :get)))
    }
  }
}

proof fn access_keeps_causes(
  table: Transactions,
  records: Records,
  new_table: Transactions,
  new_records: Records,
  id: Id,
  key: Str,
  action: Action,
  value: Text?,
) {
  require has_causes(table, records)
  require has_entered(new_table, table, records, id, key, action)
  require is_access(new_records, records, id, key, action, value)
  claim has_causes(new_table, new_records)

  prove every other: Id, donor: Id, cause: Text, writer: Id {
    if is_cause(table, records, other, donor, cause, writer) {
      is_cause(new_table, new_records, other, donor, cause, writer)
    }
  }

  prove every donor: Id {
    if action is not :get and new_table.follows(id, donor) {
      is_cause(new_table, new_records, id, donor, key, id)
    }
  }

  prove every donor: Id, writer: Id {
    if records.has_written(writer, key) and writer != id and goes_with(table, writer, donor) {
      is_cause(new_table, new_records, id, donor, key, writer)
    }
  }
}

// Nobody comes after a record's writer until it lets go, so writing there again enters no wake.
proof fn writer_is_last(table: Transactions, records: Records, id: Id, key: Str, action: Action) {
  require locks_agree(table, records), follows_conflicts(table, records)
  require table.is_open(id), records.has_written(id, key), not table.has_donated(id, key)
  require action is not :get
  claim every other: Id { not records.comes_before(id, other, key) }
  claim has_entered(table, table, records, id, key, action)
}

// Whether no stage, turn or donation has changed, and only this transaction has gained donors.
spec fn has_only_entered(now: Transactions, before: Transactions, id: Id) -> Bool {
  has_same_wakes(now, before)
    and (every other: Id {
      now.has(other) == before.has(other)
        and now.is_open(other) == before.is_open(other)
        and now.turn(other) == before.turn(other)
    })
    and every other: Id, donor: Id {
      now.follows(other, donor) == before.follows(other, donor)
        or (other == id and now.follows(id, donor))
    }
}

// A scan that was allowed as a whole can go on after any one of its accesses.
proof fn access_keeps_scan(
  before: Engine,
  now: Engine,
  id: Id,
  scan: Scan,
  key: Str,
  action: Action,
  value: Text?,
) {
  require before.allows_scan(id, scan),
    scan.span.has(key),
    not before.transactions.has_donated(id, key)
  require action is :get or scan.record == key
  require has_entered(now.transactions, before.transactions, before.records, id, key, action)
  require has_same_wakes(now.transactions, before.transactions)
  require is_access(now.records, before.records, id, key, action, value)
  claim now.allows_scan(id, Scan { span: scan.span })

  prove every donor: Id {
    if before.transactions.is_span_inside(id, scan.span, donor) {
      now.transactions.is_span_inside(id, scan.span, donor)
    }
  }

  prove every donor: Id, any_key: Text {
    if depends_on(now.transactions, now.records, id, any_key, :get, donor) {
      depends_on(before.transactions, before.records, id, any_key, :get, donor)
    }
  }

  prove every donor: Id {
    if depends_on(before.transactions, before.records, id, key, action, donor) {
      scan_depends_on(before.transactions, before.records, id, scan, donor)
    }
  }
}

proof fn donation_keeps_scan(before: Engine, now: Engine, id: Id, span: Span) {
  require before.allows_scan(id, Scan { span }),
    has_same_order(now.transactions, before.transactions)
  require every other: Id, any_key: Text {
    now.records.use(other, any_key) == before.records.use(other, any_key)
      and if before.transactions.has_donated(other, any_key) {
        now.transactions.has_donated(other, any_key)
      }
  }

  claim now.allows_scan(id, Scan { span })

  prove every donor: Id, any_key: Text {
    if depends_on(now.transactions, now.records, id, any_key, :get, donor) {
      depends_on(before.transactions, before.records, id, any_key, :get, donor)
    }
  }

  prove every donor: Id {
    if before.transactions.is_span_inside(id, span, donor) {
      now.transactions.is_span_inside(id, span, donor)
    }
  }
}

// A scan is allowed just the same with keys that its transaction has donated.
proof fn donated_keys_add_nothing(engine: Engine, id: Id, span: Span, wider: Span) {
  require engine.allows_scan(id, Scan { span })
  require every key: Text {
    if wider.has(key) { span.has(key) or engine.transactions.has_donated(id, key) }
  }

  claim engine.allows_scan(id, Scan { span: wider })
}

// Reading missing keys only puts a transaction after those that it's already behind.
proof fn cover_keeps_sound(
  table: Transactions,
  records: Records,
  new_table: Transactions,
  new_records: Records,
  id: Id,
  span: Span,
) {
  require is_sound(table, records), table.is_open(id)
  require has_same_order(new_table, table), is_cover(new_records, records, id, span)
  require every key: Text, donor: Id {
    if span.has(key) and not records.has_used(id, key) and rests_on(table, records, key, donor) {
      donor == id or table.follows(id, donor)
    }
  }

  claim follows_conflicts(new_table, new_records) and has_causes(new_table, new_records)

  prove every other: Id, key: Text {
    new_records.has_written(other, key) == records.has_written(other, key)
  }

  prove every first: Id, second: Id, key: Text {
    if new_records.comes_before(first, second, key) {
      records.comes_before(first, second, key)
        or (second == id
          and span.has(key)
          and not records.has_used(id, key)
          and records.has_written(first, key))
    }
  }

  prove every writer: Id, key: Text {
    if span.has(key) and not records.has_used(id, key) and records.has_written(writer, key) {
      table.is_behind(id, writer)
    }
  } by {
    prove table.has_used(writer, key) and not table.follows(writer, id)
  }

  prove every other: Id, donor: Id, key: Text, writer: Id {
    if is_cause(table, records, other, donor, key, writer) {
      is_cause(new_table, new_records, other, donor, key, writer)
    }
  }
}

// A scan that reads a key follows everyone whom its drafts rested on as the scan began.
proof fn read_follows_drafts(start: Engine, before: Engine, now: Engine, id: Id, key: Str) {
  require has_only_entered(before.transactions, start.transactions, id)
  require every writer: Id {
    if start.records.has_written(writer, key) { before.records.has_written(writer, key) }
  }

  require has_entered(now.transactions, before.transactions, before.records, id, key, :get)
  claim every donor: Id {
    if start.is_scan_cause(id, key, donor) and donor != id { now.transactions.follows(id, donor) }
  }

  prove every writer: Id, donor: Id {
    if start.records.has_written(writer, key) and goes_with(start.transactions, writer, donor) {
      donor == id or now.transactions.follows(id, donor)
    }
  }
}

// Once a scan has read keys that show all of its donors, the span's others have no more to give.
// Those that it had used are as it left them, and the rest lead into no wake that it isn't in.
proof fn rest_adds_nothing(start: Engine, now: Engine, id: Id, span: Span, keys: [Text]) {
  require start.transactions.is_open(id), start.shows_donors(keys, id, span)
  require has_read_keys(now, start, id, keys)
  claim every key: Text {
    if span.has(key) and not keys.has(key) and start.records.has_used(id, key) {
      start.transactions.has_donated(id, key) or has_read(now.records, start.records, id, key)
    }
  }

  claim every key: Text, donor: Id {
    if span.has(key)
        and not now.records.has_used(id, key)
        and rests_on(now.transactions, now.records, key, donor) {
      donor == id or now.transactions.follows(id, donor)
    }
  } by {
    prove donor == id or now.transactions.follows(id, donor) or start.is_scan_cause(id, key, donor)
  }

  kept_keys_are_latest(start, id)
  prove every writer: Id, key: Text {
    now.records.has_written(writer, key) == start.records.has_written(writer, key)
  }
}

// Nobody comes after a transaction on a key that it hasn't donated.
proof fn kept_keys_are_latest(engine: Engine, id: Id) {
  require engine.transactions.is_open(id)
  claim every key: Text {
    if engine.records.use(id, key) is some(use) and not engine.transactions.has_donated(id, key) {
      use.left == engine.records.latest(key)
    }
  } by {
    records.last_user_left_latest(engine.records, id, key)
  }
}

// Taking transactions away leaves no draft with a donor that it didn't have.
proof fn removal_keeps_stakes(
  table: Transactions,
  records: Records,
  new_table: Transactions,
  new_records: Records,
  ids: [Id],
) {
  require is_table_without(new_table, table, ids), is_work_without(new_records, records, ids)
  claim every key: Text, donor: Id {
    if rests_on(new_table, new_records, key, donor) {
      rests_on(table, records, key, donor) and not ids.has(donor)
    }
  }
}

proof fn hold_keeps_sound(
  table: Transactions,
  records: Records,
  new_table: Transactions,
  new_records: Records,
  id: Id,
) {
  require is_sound(table, records),
    is_closing(new_table, table, id),
    has_same_work(new_records, records)
  require every other: Id, key: Text {
    new_records.owns_lock(other, key) == (records.owns_lock(other, key) and other != id)
  }

  require every later: Id, earlier: Id {
    if table.is_behind(later, earlier) { new_table.is_behind(later, earlier) }
  }

  claim is_sound(new_table, new_records)

  prove every other: Id, donor: Id, key: Text, writer: Id {
    if is_cause(table, records, other, donor, key, writer) and donor != id {
      is_cause(new_table, new_records, other, donor, key, writer)
    }
  }
}

// Whoever came before a commit that's released is released too, and has an earlier turn.
proof fn commits_in_order(
  table: Transactions,
  records: Records,
  held: Transactions,
  id: Id,
  ids: [Id],
) {
  require follows_conflicts(held, records), is_closing(held, table, id)
  require every other: Id {
    if table.is_held(other) { table.has_donor(other) }
  }

  require every other: Id {
    ids.has(other)
      == (held.is_held(other)
        and not held.has_donor(other)
        and (other == id or table.follows(other, id)))
  }

  require every later in 0..ids.size {
    every earlier in 0..later { held.turn(ids[earlier]) < held.turn(ids[later]) }
  }

  claim every other: Id {
    ids.has(other) == (held.is_held(other) and not held.has_donor(other))
  }

  claim every at, each_id in ids {
    every other: Id {
      if held.is_behind(each_id, other) { ids[..at].has(other) }
    }
  }

  claim every at, each_id in ids {
    not ids[..at].has(each_id) and every other: Id, key: Text {
      if records.comes_before(other, each_id, key) { ids[..at].has(other) }
    }
  }

  prove every second: Id, first: Id {
    if held.is_behind(second, first) and ids.has(second) {
      ids.has(first) and held.turn(first) < held.turn(second)
    }
  }
}

// Transactions can go if that leaves nobody who depends on their work, or if they have no donors.
proof fn removal_keeps_sound(
  table: Transactions,
  records: Records,
  new_table: Transactions,
  new_records: Records,
  ids: [Id],
) {
  require is_sound(table, records)
  require is_table_without(new_table, table, ids), is_work_without(new_records, records, ids)
  require every id: Id, key: Text {
    new_records.owns_lock(id, key) == (records.owns_lock(id, key) and not ids.has(id))
  }

  require every writer: Id, id: Id, donor: Id, key: Text {
    if ids.has(writer)
        and records.comes_before(writer, id, key)
        and goes_with(table, writer, donor) {
      ids.has(id)
    }
  }

  claim is_sound(new_table, new_records)

  prove every first: Id, second: Id, key: Text {
    if new_records.comes_before(first, second, key) {
      records.comes_before(first, second, key) and not ids.has(first) and not ids.has(second)
    }
  }

  prove every later: Id, earlier: Id {
    if table.is_behind(later, earlier) and not ids.has(later) and not ids.has(earlier) {
      new_table.is_behind(later, earlier)
    }
  }

  prove every id: Id, donor: Id, key: Text, writer: Id {
    if is_cause(table, records, id, donor, key, writer) and new_table.follows(id, donor) {
      is_cause(new_table, new_records, id, donor, key, writer)
    }
  }
}
