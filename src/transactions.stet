// The transactions that haven't ended, and the records that each has locked.

// Ids rise, so of two transactions the younger has the larger one.
pub type Id = Int

pub type Transaction { pub readonly locks: Set<Text> = Set() }

pub type Transactions { by_id: Map<Id, Transaction> = Map(), next_id: Id = 0 }

pub fn Transactions.new() -> Transactions { Transactions {} }

pub fn Transactions.get(self, id: Id) -> read Transaction { @by_id[id] }

pub fn Transactions.begin(edit self) -> Id {
  id = @next_id
  @next_id += 1
  @by_id[id] = Transaction {}
  id
}

pub fn Transactions.lock(edit self, id: Id, key: Str) { @by_id[id].locks.add(key) }

pub fn Transactions.end(edit self, id: Id) -> Transaction {
  @by_id.swap_remove(id) else panic("a transaction ends once")
}
