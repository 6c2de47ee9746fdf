// Committing and aborting.
part of engine

// Asks to commit, and returns the transactions that commit now, in order. If this one is in a wake,
// there are none: it's held, and others in that wake may build on its drafts meanwhile.
pub fn Engine.commit(edit self, id: Id) -> List<Id> {
  spec table = old @transactions
  spec work = old @records

  // Those that commit have asked to, and have no donor that hasn't.
  claim every other: Id {
    result.has(other)
      == ((other == id or table.is_held(other)) and every donor: Id {
        if table.follows(other, donor) { donor == id }
      })
  }

  claim every other: Id {
    @transactions.has(other) == (table.has(other) and not result.has(other))
  }

  // Nobody commits ahead of a donor, or of work that it came after.
  claim every at, each_id in result {
    every other: Id {
      if table.is_behind(each_id, other) { result[..at].has(other) }
    }
  }

  claim every at, each_id in result {
    every other: Id, key: Text {
      if work.comes_before(other, each_id, key) { result[..at].has(other) }
    }
  }

  // They could have run one at a time, now and in this order.
  claim every at, each_id in result {
    every key: Text {
      if work.use(each_id, key) is some(use) { use.found == value_after(work, result[..at], key) }
    }
  }

  claim every key: Text {
    @records.catalog.values.get(key) == value_after(work, result, key)
  }

  claim is_work_without(@records, work, result) and identical(@records.saved, work.saved)

  drop_span_reader(edit @span_readers, id, @transactions.get(id))
  @histories.swap_remove(id)
  @stakes.note_finish(id)
  @records.release(id, @transactions.get(id).locks)
  committing = @transactions.hold(id)
  proof hold_keeps_sound(table, work, @transactions, @records, id)
  proof commits_in_order(table, work, @transactions, id, committing)

  confirm_all(edit @transactions, edit @records, committing)
  committing
}

fn confirm_all(edit table: Transactions, edit records: Records, ids: [Id]) {
  spec work = old records
  proved require is_sound(table, records)
  proved require every id in ids { table.is_held(id) and not table.has_donor(id) }
  proved require every at, id in ids {
    not ids[..at].has(id) and every other: Id, key: Text {
      if records.comes_before(other, id, key) { ids[..at].has(other) }
    }
  }

  claim is_sound(table, records) and identical(records.saved, work.saved)
  claim is_table_without(table, old table, ids) and is_work_without(records, work, ids)
  claim every at, id in ids {
    every key: Text {
      if work.use(id, key) is some(use) { use.found == value_after(work, ids[..at], key) }
    }
  }

  claim every key: Text {
    records.catalog.values.get(key) == value_after(work, ids, key)
  }

  for done, id in ids {
    invariant is_table_without(table, old table, ids[..done])
      and is_work_without(records, work, ids[..done])
    invariant every at in 0..done {
      every key: Text {
        if work.use(ids[at], key) is some(use) { use.found == value_after(work, ids[..at], key) }
      }
    }

    invariant every key: Text {
      records.catalog.values.get(key) == value_after(work, ids[..done], key)
    }

    prove every key: Text { records.use(id, key) == work.use(id, key) }
    confirm(edit table, edit records, id)
    prove every other: Id {
      ids[..done + 1].has(other) == (ids[..done].has(other) or other == id)
    }
  }
}

fn confirm(edit table: Transactions, edit records: Records, id: Id) {
  require table.get(id).is_held and table.get(id).donors.is_empty()
  proved require table.is_held(id) and not table.has_donor(id)
  proved require is_sound(table, records)
  proved require every other: Id, key: Text { not records.comes_before(other, id, key) }
  claim is_sound(table, records) and is_table_without(table, old table, [id])
  claim every key: Text { is_confirmed(records, old records, id, key) }
  claim identical(records.saved, (old records).saved)

  records.confirm(id, table.end(id).locks)
  prove is_work_without(records, old records, [id])
  proof removal_keeps_sound(old table, old records, table, records, [id])
}

// Undoes an open transaction and everything in its wake. Returns the stakes that other donors lose
// with those drafts, which may take them out of a waiting reader's way.
pub fn Engine.abort(edit self, id: Id) -> List<DonorStake> {
  spec table = old @transactions
  spec work = old @records
  require not @transactions.get(id).is_held
  claim every other: Id {
    @transactions.has(other) == (table.has(other) and other != id and not table.follows(other, id))
  }

  claim every other: Id, key: Text {
    @records.use(other, key) == if @transactions.has(other) { work.use(other, key) } else { none }
  }

  // Nothing is left that saw or built on what was aborted.
  claim every first: Id, second: Id, key: Text {
    if work.comes_before(first, second, key) and @transactions.has(second) {
      @transactions.has(first)
    }
  }

  ids = @transactions.with_followers(id)
  at_risk = ids.flat_map(each_id => @stakes_outlasting(each_id, id))
  for done, each_id in ids {
    invariant every other: Id, key: Text {
      if groups.is_filed(old @span_readers, key, other) and not ids.has(other) {
        groups.is_filed(@span_readers, key, other)
      }
    }

    invariant every other: Id {
      identical(
        @histories.get(other),
        if ids[..done].has(other) { none } else { (old @histories).get(other) },
      )
    }

    invariant @stakes.is_started == (old @stakes).is_started and every other: Id, key: Text {
      if (old @stakes).has(other, key) and not ids.has(other) { @stakes.has(other, key) }
    }

    drop_span_reader(edit @span_readers, each_id, @transactions.get(each_id))
    @histories.swap_remove(each_id)
    @stakes.note_finish(each_id)
  }

  abort_all(edit @transactions, edit @records, ids)
  proof removal_keeps_sound(table, work, @transactions, @records, ids)
  proof removal_keeps_stakes(table, work, @transactions, @records, ids)
  @drop_lapsed(at_risk)
}

// Returns the stakes in a follower's keys of those of its donors that this abort leaves open.
fn Engine.stakes_outlasting(self, id: Id, aborting: Id) -> List<DonorStake> {
  follower = @transactions.get(id)
  donors = follower.donors.keys().filter(donor => {
    donor != aborting and not @transactions.get(donor).donors.has(aborting)
  })

  donors.flat_map(donor => {
    follower.locks.filter_map((key, _) => {
      if @reads_follow(key, donor) { DonorStake { donor, key } } else { none }
    })
  })
}

// Forgets those of these stakes that have no draft left, and returns them.
fn Engine.drop_lapsed(edit self, at_risk: [DonorStake]) -> List<DonorStake> {
  var lapsed = List<DonorStake>()
  for stake in at_risk {
    if @reads_follow(stake.key, stake.donor) { continue }
    @stakes.remove(stake.donor, stake.key)
    lapsed.push(stake)
  }

  lapsed
}

fn abort_all(edit table: Transactions, edit records: Records, ids: [Id]) {
  spec work = old records
  proved require locks_agree(table, records)
  proved require every first: Id, second: Id, key: Text {
    if records.comes_before(first, second, key) and ids.has(first) { ids.has(second) }
  }

  claim is_table_without(table, old table, ids) and is_work_without(records, work, ids)
  claim every id: Id, key: Text {
    records.owns_lock(id, key) == (work.owns_lock(id, key) and not ids.has(id))
  }

  claim has_same_catalog(records, work)

  aborted = Set.of(ids)
  for done, id in ids {
    invariant is_table_without(table, old table, ids[..done])
    invariant every other: Id, key: Text {
      records.owns_lock(other, key) == (work.owns_lock(other, key) and not ids[..done].has(other))
    }

    invariant every other: Id, key: Text {
      if records.has_used(other, key) {
        records.use(other, key) == work.use(other, key) and not ids[..done].has(other)
      } else {
        ids.has(other) or not work.has_used(other, key)
      }
    }

    prove every other: Id {
      ids[..done + 1].has(other) == (ids[..done].has(other) or other == id)
    }

    transaction = table.end(id)

    records.release(id, transaction.locks)
    records.discard(aborted, transaction.locks)
  }
}

// Forgets the groups that a transaction has read, as it asks to commit or is aborted.
fn drop_span_reader(edit span_readers: ByGroup<Set<Id>>, id: Id, transaction: Transaction) {
  claim every other: Id, key: Text {
    if groups.is_filed(old span_readers, key, other) and other != id {
      groups.is_filed(span_readers, key, other)
    }
  }

  for _, span in transaction.spans.by_group { groups.unfile(edit span_readers, span.prefix, id) }
}

// Returns what has been committed since the last call, in order.
pub fn Engine.take_unsaved(edit self) -> List<Change> {
  claim is_handover(@records, old @records, result)

  @records.take_unsaved()
}
