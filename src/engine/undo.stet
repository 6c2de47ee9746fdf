// A script's `undo`, which takes back one edit.
part of engine

// Returns the key of a transaction's latest edit that hasn't been taken back.
pub fn Engine.last_edited(self, id: Id) -> Text? {
  claim result == @originals(id).last()?.key

  (try @histories.get(id)).last()?.key
}

// Takes that edit back, and returns the value that its record then has. Nothing can be in the way,
// since the transaction has had the record to itself ever since.
pub fn Engine.undo(edit self, id: Id) -> Text? {
  spec originals = (old self).originals(id)
  proved require @originals(id).last() is some(latest)
    and not @transactions.has_donated(id, latest.key)

  // It changes that record alone, to just what it was before the edit. That's then what the
  // transaction has left there, which is all that its commit gives the catalog.
  claim originals.last() is some(original)
    and result == original.value
    and is_access(@records, old @records, id, original.key, retyping(result), result)
    and is_latest_access(@records, old @records, original.key, retyping(result), result)
  claim has_originals(self, old self, id, originals[..originals.size - 1])

  // It frees no lock, and enters or leaves no wake.
  claim identical(@transactions, old @transactions)

  last = @histories[id].pop()
  action = retyping(@records.reversed(last.key, last.reversal))
  spec table = @transactions
  spec work = @records
  proof writer_is_last(table, work, id, last.key, action)
  value = @records.access(id, last.key, action)
  proof access_keeps_order(table, work, table, @records, id, last.key, action, value)
  proof access_keeps_causes(table, work, table, @records, id, last.key, action, value)
  value
}

fn retyping(take value: Text?) -> Action {
  if value is some(text) { :put(text) } else { :delete }
}
