// The transactions that haven't ended, the records that each has locked or donated, and who is in
// whose wake.

// Ids rise, so of two transactions the younger has the larger one.
pub type Id = Int

pub type Lock = kept | donated

// A transaction is open until it asks to commit, and is then held for as long as it has donors.
pub type Transaction {
  pub readonly locks: Map<Text, Lock> = Map(),
  pub readonly donors: Set<Id> = Set(),     // The open transactions whose wakes it's in.
  pub readonly followers: Set<Id> = Set(),  // The transactions that are in its wake.
  pub readonly is_held: Bool = false,
  turn: Int = 0,  // Once it's held, its place in the order of commits.
}

pub fn Transaction.has_donated(self, key: Str) -> Bool { @locks.get(key) is some(:donated) }

pub type Transactions { by_id: Map<Id, Transaction> = Map(), next_id: Id = 0, next_turn: Int = 0 }

pub fn Transactions.new() -> Transactions { Transactions {} }

pub fn Transactions.get(self, id: Id) -> read Transaction { @by_id[id] }

pub fn Transactions.begin(edit self) -> Id {
  id = @next_id
  @next_id += 1
  @by_id[id] = Transaction {}
  id
}

// Returns a record that would put a transaction outside this donor's wake, if it locked `key`.
pub fn Transactions.outside_wake(self, id: Id, key: Str, donor: Id) -> Text? {
  if not @by_id[donor].has_donated(key) { return key }
  if @by_id[id].donors.has(donor) { return none }

  // The donor is likely to reach the latest record last, and waiting for that one saves retries.
  locks = @by_id[id].locks
  for at in reverse 0..locks.size {
    if not @by_id[donor].has_donated(locks.key_at(at)) { return locks.key_at(at) }
  }

  none
}

// Locks a record, in the wakes of these donors as well as those that the transaction is already in.
pub fn Transactions.lock(edit self, id: Id, key: Str, donors: [Id]) {
  require not @by_id[id].is_held and not @by_id[id].has_donated(key)
  require @by_id[id].donors.all(donor => @outside_wake(id, key, donor) is none)
  require donors.all(donor => @outside_wake(id, key, donor) is none)

  @by_id[id].locks[key] = :kept
  for donor in donors {
    @by_id[id].donors.add(donor)
    @by_id[donor].followers.add(id)
  }
}

pub fn Transactions.donate(edit self, id: Id, key: Str) {
  require not @by_id[id].is_held and @by_id[id].locks.has(key)

  @by_id[id].locks[key] = :donated
}

fn Transactions.give_turn(edit self, id: Id) {
  @by_id[id].turn = @next_turn
  @next_turn += 1
}

// Holds a transaction that asks to commit. It will lock nothing more, so its wake ends here.
// Returns the held transactions that this leaves with no donor, in the order to commit them.
//
// Its followers don't need to remember it. They're all in its donors' wakes too, so they'll commit
// no sooner than it does, and abort if it does.
pub fn Transactions.hold(edit self, id: Id) -> List<Id> {
  require not @by_id[id].is_held

  @by_id[id].is_held = true
  followers = replace(edit @by_id[id].followers, Set()).into_list()
  for follower in followers { @by_id[follower].donors.swap_remove(id) }

  // Whatever was held in its wake has to commit after it, and so moves to the back with it.
  held = followers.filter(follower => @by_id[follower].is_held)
  in_order = [id] + held.sorted_by(follower => @by_id[follower].turn)
  for each_id in in_order { @give_turn(each_id) }
  in_order.filter(each_id => @by_id[each_id].donors.is_empty())
}

// Returns the transaction and everything in its wake, oldest first.
pub fn Transactions.with_followers(self, id: Id) -> List<Id> {
  [id] + @by_id[id].followers.keys().sorted()
}

// Removes a transaction that's committing or aborting.
pub fn Transactions.end(edit self, id: Id) -> Transaction {
  ended = @by_id.swap_remove(id) else panic("a transaction ends once")
  for donor in ended.donors { @by_id[donor].followers.swap_remove(id) }
  for follower in ended.followers { @by_id[follower].donors.swap_remove(id) }
  ended
}
