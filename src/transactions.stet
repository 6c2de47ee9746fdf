// The transactions that haven't ended, the records that each has locked or donated, and who is in
// whose wake.

// Ids rise, so of two transactions the younger has the larger one.
pub type Id = Int

pub type Lock = kept | donated

// A transaction is open until it asks to commit, and is then held for as long as it has donors.
pub type Transaction {
  pub readonly locks: Map<Text, Lock> = Map(),
  pub readonly donors: Set<Id> = Set(),     // The open transactions whose wakes it's in.
  pub readonly followers: Set<Id> = Set(),  // The transactions that are in its wake.
  pub readonly is_held: Bool = false,
  turn: Int = 0,  // Once it's held, its place in the order of commits.
}

pub fn Transaction.has_donated(self, key: Str) -> Bool { @locks.get(key) is some(:donated) }

type Table = Map<Id, Transaction>

pub type Transactions { by_id: Table = Map(), next_id: Id = 0, next_turn: Int = 0 }
  claim every id: Id {
    if @by_id.has(id) { id < @next_id }
  }
  // A donor is open, and knows of everyone who is in its wake.
  claim every id: Id, donor: Id {
    if follows(@by_id, id, donor) { is_open(@by_id, donor) and leads(@by_id, donor, id) }
  }
  // A transaction is entirely within each wake that it's in.
  claim every id: Id, donor: Id, key: Text {
    if follows(@by_id, id, donor) and uses_record(@by_id, id, key) {
      is_in_wake(@by_id, donor, key)
    }
  }
  // A donation is never taken back.
  claim every method {
    every donor: Id, key: Text {
      if is_in_wake(old @by_id, donor, key) and @by_id.has(donor) { is_in_wake(@by_id, donor, key) }
    }
  }
  // Nobody leaves a wake while its donor is open.
  claim every method {
    every id: Id, donor: Id {
      if follows(old @by_id, id, donor) and @by_id.has(id) and is_open(@by_id, donor) {
        follows(@by_id, id, donor)
      }
    }
  }

pub fn Transactions.new() -> Transactions { Transactions {} }

pub fn Transactions.get(self, id: Id) -> read Transaction { @by_id[id] }

pub fn Transactions.begin(edit self) -> Id {
  id = @next_id
  @next_id += 1
  @by_id[id] = Transaction {}
  id
}

// Returns a record that would put a transaction outside this donor's wake, if it locked `key`.
pub fn Transactions.outside_wake(self, id: Id, key: Str, donor: Id) -> Text? {
  if not @by_id[donor].has_donated(key) { return key }
  if @by_id[id].donors.has(donor) { return none }

  // The donor is likely to reach the latest record last, and waiting for that one saves retries.
  locks = @by_id[id].locks
  for at in reverse 0..locks.size {
    if not @by_id[donor].has_donated(locks.key_at(at)) { return locks.key_at(at) }
  }

  none
}

pub fn Transactions.lock(edit self, id: Id, key: Str) {
  require not @by_id[id].is_held and not @by_id[id].has_donated(key)
  require every donor in @by_id[id].donors { @by_id[donor].has_donated(key) }
  claim uses_record(@by_id, id, key)

  @by_id[id].locks[key] = :kept
}

pub fn Transactions.enter_wake(edit self, id: Id, donor: Id) {
  require not @by_id[donor].is_held
  require every key, _ in @by_id[id].locks { @by_id[donor].has_donated(key) }
  claim follows(@by_id, id, donor)

  @by_id[id].donors.add(donor)
  @by_id[donor].followers.add(id)
}

pub fn Transactions.donate(edit self, id: Id, key: Str) {
  require not @by_id[id].is_held and @by_id[id].locks.has(key)
  claim is_in_wake(@by_id, id, key)

  @by_id[id].locks[key] = :donated
}

// Takes these followers out of a donor's wake.
fn drop_donor(edit by_id: Table, donor: Id, followers: [Id]) {
  claim has_same_locks(by_id, old by_id) and has_same_followers(by_id, old by_id)
  claim every id: Id, other: Id {
    follows(by_id, id, other)
      == (follows(old by_id, id, other) and not (other == donor and followers.has(id)))
  }

  for at, follower in followers {
    invariant has_same_locks(by_id, old by_id) and has_same_followers(by_id, old by_id)
    invariant every id: Id, other: Id {
      follows(by_id, id, other)
        == (follows(old by_id, id, other) and not (other == donor and followers[..at].has(id)))
    }

    by_id[follower].donors.swap_remove(donor)
  }
}

// Has these donors forget a follower.
fn drop_follower(edit by_id: Table, follower: Id, donors: [Id]) {
  claim has_same_locks(by_id, old by_id) and has_same_donors(by_id, old by_id)
  claim every donor: Id, id: Id {
    id == follower or leads(by_id, donor, id) == leads(old by_id, donor, id)
  }

  for donor in donors {
    invariant has_same_locks(by_id, old by_id) and has_same_donors(by_id, old by_id)
    invariant every other: Id, id: Id {
      id == follower or leads(by_id, other, id) == leads(old by_id, other, id)
    }

    by_id[donor].followers.swap_remove(follower)
  }
}

// Moves these transactions to the back of the order of commits.
fn Transactions.give_turns(edit self, ids: [Id]) {
  claim has_same_locks(@by_id, old @by_id) and has_same_donors(@by_id, old @by_id)

  for id in ids {
    invariant has_same_locks(@by_id, old @by_id) and has_same_donors(@by_id, old @by_id)
    invariant has_same_followers(@by_id, old @by_id)

    @by_id[id].turn = @next_turn
    @next_turn += 1
  }
}

// Ends the wake of a transaction that will lock nothing more, and returns those who were in it.
//
// They don't need to remember it. They're all in its donors' wakes too, so they'll commit no sooner
// than it does, and abort if it does.
fn Transactions.close_wake(edit self, id: Id) -> List<Id> {
  claim @by_id.has(id) and not is_open(@by_id, id)

  followers = @by_id[id].followers.keys()
  drop_donor(edit @by_id, id, followers)
  @by_id[id].followers.clear()
  @by_id[id].is_held = true
  followers
}

// Holds a transaction that asks to commit. Returns the held transactions that this leaves with no
// donor, in the order to commit them.
pub fn Transactions.hold(edit self, id: Id) -> List<Id> {
  require not @by_id[id].is_held
  claim every ready in result {
    not is_open(@by_id, ready) and @by_id[ready].donors.is_empty()
  }

  // Whatever was held in its wake has to commit after it, and so moves to the back with it.
  followers = @close_wake(id)
  held = followers.filter(follower => @by_id[follower].is_held)
  in_order = [id] + held.sorted_by(follower => @by_id[follower].turn)
  @give_turns(in_order)
  in_order.filter(each_id => @by_id[each_id].donors.is_empty())
}

// Returns the transaction and everything in its wake, oldest first.
pub fn Transactions.with_followers(self, id: Id) -> List<Id> {
  claim every other: Id {
    if follows(@by_id, other, id) { result.has(other) }
  }

  [id] + @by_id[id].followers.keys().sorted()
}

// Removes a transaction that's committing or aborting.
pub fn Transactions.end(edit self, id: Id) -> Transaction {
  drop_donor(edit @by_id, id, @by_id[id].followers.keys())
  drop_follower(edit @by_id, id, @by_id[id].donors.keys())
  @by_id.swap_remove(id) else panic("a transaction ends once")
}

// The terms that the claims use.

spec fn is_open(by_id: Table, id: Id) -> Bool { by_id.has(id) and not by_id[id].is_held }

spec fn follows(by_id: Table, id: Id, donor: Id) -> Bool {
  by_id.has(id) and by_id[id].donors.has(donor)
}

spec fn leads(by_id: Table, donor: Id, id: Id) -> Bool {
  by_id.has(donor) and by_id[donor].followers.has(id)
}

spec fn uses_record(by_id: Table, id: Id, key: Str) -> Bool {
  by_id.has(id) and by_id[id].locks.has(key)
}

spec fn is_in_wake(by_id: Table, donor: Id, key: Str) -> Bool {
  by_id.has(donor) and by_id[donor].locks.get(key) is some(:donated)
}

spec fn has_same_locks(now: Table, before: Table) -> Bool {
  (every id: Id {
    now.has(id) == before.has(id) and is_open(now, id) == is_open(before, id)
  })
    and every id: Id, key: Text {
      uses_record(now, id, key) == uses_record(before, id, key)
        and is_in_wake(now, id, key) == is_in_wake(before, id, key)
    }
}

spec fn has_same_donors(now: Table, before: Table) -> Bool {
  every id: Id, donor: Id { follows(now, id, donor) == follows(before, id, donor) }
}

spec fn has_same_followers(now: Table, before: Table) -> Bool {
  every donor: Id, id: Id { leads(now, donor, id) == leads(before, donor, id) }
}
