// The steps on a single key: who is in their way, reading or editing it, and donating it.
part of engine

// Whether reading this record now would mean following this donor.
pub fn Engine.reads_follow(self, key: Str, donor: Id) -> Bool {
  claim result == rests_on(@transactions, @records, key, donor)

  writer = @records.last_writer(key) else return false
  transaction = @transactions.get(writer)
  (writer == donor and not transaction.is_held) or transaction.donors.has(donor)
}

// Returns the open transactions that have used a key, even if they have since donated it.
fn Engine.users(self, key: Str) -> List<Id> {
  claim every id: Id {
    result.has(id) == (@transactions.is_open(id) and @transactions.has_used(id, key))
  }

  lock_owners = @records.lock_owners(key)
  if @span_readers.is_empty() { return lock_owners }

  var users = Set.of(lock_owners)
  span_readers = groups.filed_for(@span_readers, key)
  for at, id in span_readers {
    invariant every other: Id {
      is_user = @transactions.is_open(other) and @transactions.has_used(other, key)
      users.has(other) == (lock_owners.has(other) or (span_readers[..at].has(other) and is_user))
    }

    scanner = @transactions.get(id)
    if not scanner.is_held and scanner.has_used(key) { users.add(id) }
  }

  users.keys()
}

// Whether anyone has used a key and kept it.
pub fn Engine.is_locked(self, key: Str) -> Bool {
  @users(key).any(user => not @transactions.get(user).has_donated(key))
}

// Whether a transaction has used a key and kept it, and isn't a donor of this writer's.
pub fn Engine.has_locked(self, id: Id, key: Str, against: Id) -> Bool {
  user = @transactions.get(id)
  user.has_used(key) and not user.has_donated(key) and not @transactions.get(against).donors.has(id)
}

// Returns the open transactions that this action would have to come after.
fn Engine.rivals(self, id: Id, key: Str, action: Action) -> List<Id> {
  claim every rival: Id {
    @transactions.follows(id, rival)
      or result.has(rival) == depends_on(@transactions, @records, id, key, action, rival)
  }

  if action is not :get { return @users(key).filter(user => user != id) }

  // A read depends on the latest draft, and so on all that its writer depends on.
  writer = @records.last_writer(key) else return []
  prove every earlier: Id, rival: Id {
    if @records.has_written(earlier, key) and goes_with(@transactions, earlier, rival) {
      earlier == writer or @transactions.follows(writer, rival)
    }
  } by {
    prove earlier == writer or @transactions.is_behind(writer, earlier)
  }

  if writer == id { return [] }
  prove every rival: Id {
    depends_on(@transactions, @records, id, key, action, rival)
      == goes_with(@transactions, writer, rival)
  }

  transaction = @transactions.get(writer)
  if transaction.is_held { transaction.donors.keys() } else { transaction.donors.keys() + [writer] }
}

// Returns the donors whose wakes this action would enter, if nothing is in its way.
pub fn Engine.new_donors(self, id: Id, key: Str, action: Action) -> List<Id> {
  claim every donor: Id {
    result.has(donor)
      == (not @transactions.follows(id, donor)
        and depends_on(@transactions, @records, id, key, action, donor))
  }

  donors = @transactions.get(id).donors
  @rivals(id, key, action).filter(rival => not donors.has(rival))
}

pub fn Engine.obstacles(self, id: Id, key: Str, action: Action) -> List<Obstacle> {
  claim result.is_empty() == @allows(id, key, action)

  var obstacles = List<Obstacle>()
  donors = @transactions.get(id).donors
  for donor in donors {
    invariant obstacles.is_empty() == every done: Id {
      if @transactions.follows(id, done) and not _rest.has(done) {
        @transactions.is_inside(id, key, done)
      }
    }

    outside = @transactions.outside_wake(id, key, donor) else continue
    obstacles.push(Obstacle { blocker: donor, key: outside, kind: :outside_wake })
  }

  spec was_empty = obstacles.is_empty()
  rivals = @new_donors(id, key, action)
  for at, rival in rivals {
    invariant obstacles.is_empty()
      == (was_empty and every done in rivals[..at] { @transactions.is_inside(id, key, done) })

    outside = @transactions.outside_wake(id, key, rival) else continue
    kind: ObstacleKind = if outside == key { :locked } else { :outside_wake }
    obstacles.push(Obstacle { blocker: rival, key: outside, kind })
  }

  obstacles
}

// Locks the record, acts on it, and returns the value that it then has.
pub fn Engine.access(edit self, id: Id, key: Str, action: Action, is_record: Bool = true) -> Text? {
  proved require @allows(id, key, action)
  proved require @transactions.is_open(id) and not @transactions.has_donated(id, key)
  claim is_access(@records, old @records, id, key, action, result)
  claim is_latest_access(@records, old @records, key, action, result)
  claim has_entered(@transactions, old @transactions, old @records, id, key, action)
  claim has_same_wakes(@transactions, old @transactions)

  // Every edit can be taken back, even one that changes nothing.
  claim if action is :get { identical(@histories, old @histories) }
  claim if action is not :get { has_noted_edit(self, old self, id, key) }

  donors = @new_donors(id, key, action)
  spec before = @transactions
  spec work = @records

  // allow(slow-guard): It checks the wake rule, with one lookup for each donor.
  @transactions.lock(id, key, is_record)

  proof may_enter(before, work, id, key, action, donors)

  // allow(slow-guard): It checks the wake rule, and only runs once for each wake that's entered.
  @transactions.enter_wakes(id, donors)
  value = act(edit @records, edit @histories, id, key, action)
  if action is not :get { @stakes.note_write(id, @transactions.get(id).donors, key) }
  proof access_keeps_order(before, work, @transactions, @records, id, key, action, value)
  proof access_keeps_causes(before, work, @transactions, @records, id, key, action, value)
  value
}

// Acts on a record, and if that's an edit, notes how to take it back.
fn act(
  edit records: Records,
  edit histories: Map<Id, History>,
  id: Id,
  key: Str,
  action: Action,
) -> Text? {
  proved require histories_agree(histories, records)
  proved require every other: Id { not records.comes_before(id, other, key) }
  claim histories_agree(histories, records) and has_same_catalog(records, old records)
  claim is_access(records, old records, id, key, action, result)
  claim is_latest_access(records, old records, key, action, result)
  claim every other: Id, any_key: Text {
    records.owns_lock(other, any_key)
      == ((old records).owns_lock(other, any_key) or (other == id and any_key == key))
  }

  claim if action is :get {
    identical(histories, old histories)
  } else {
    original = Original { key, value: (old records).latest(key) }
    originals_of(histories, id) == originals_of(old histories, id) + [original]
  }

  claim every other: Id {
    other == id or identical(histories.get(other), (old histories).get(other))
  }

  if action is :get { return records.access(id, key, action) }

  spec before = records.latest(key)
  spec found = if records.use(id, key) is some(use) { use.found } else { before }
  reversal = records.reversal(id, key, action)
  value = records.access(id, key, action)
  edit edits = histories.get_or_insert(id, History.new())
  edits.push(key, reversal, proof_only(before), proof_only(Values { found, left: value }))
  value
}

pub fn Engine.donate(edit self, id: Id, key: Str) {
  proved require @transactions.is_open(id) and @transactions.has_used(id, key)
  proved require not @transactions.has_donated(id, key)
  claim has_same_order(@transactions, old @transactions)
  claim every any_key: Text { @records.latest(any_key) == (old @records).latest(any_key) }
  claim every other: Id, any_key: Text {
    @transactions.has_donated(other, any_key)
      == ((old @transactions).has_donated(other, any_key) or (other == id and any_key == key))
  }

  claim has_originals(self, old self, id, after_donation((old self).originals(id), key))

  // A missing key that was only read as part of a group counts as a record, now that it's named.
  if @transactions.get(id).locks.get(key) is none | some(:passed) {
    // allow(slow-guard): It checks the wake rule, with one lookup for each donor.
    @transactions.lock(id, key, is_record: true)
    @records.lock(id, key)
  }

  @transactions.donate(id, key)
  @stakes.note_donation(id, key)
  if edit @histories.get(id) is some(edits) { edits.note_donation(key) }
}
