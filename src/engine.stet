// Locks records for transactions, and keeps what they write apart from the catalog until they
// commit. Nothing here waits: a caller asks what's in a step's way, and tries again later.
import ./catalog { Catalog, Change }
import ./records { Records }
import ./script { Action }
import ./transactions { Id, Transactions }

// A step can't run until `blocker` lets go of `key`, by donating it or by finishing.
pub data Obstacle { blocker: Id, key: Text, kind: ObstacleKind }

pub type ObstacleKind =
  | locked        // The blocker is using the step's record.
  | outside_wake  // The transaction would be partly in the blocker's wake, and this record isn't.
  | wanted_first  // The blocker was already waiting to write the step's record.

pub type Engine {
  pub readonly records: Records,
  pub readonly transactions: Transactions = Transactions.new(),
}

pub fn Engine.new(take catalog: Catalog) -> Engine { Engine { records: Records.new(catalog) } }

pub fn Engine.begin(edit self) -> Id { @transactions.begin() }

// Returns the open transactions that this action would have to come after.
fn Engine.rivals(self, id: Id, key: Str, action: Action) -> List<Id> {
  if action is not :get { return @records.holders(key).filter(holder => holder != id) }

  // A read depends on the latest draft, and so on all that its writer depends on.
  writer = @records.last_writer(key) else return []
  if writer == id { return [] }
  transaction = @transactions.get(writer)
  if transaction.is_held { transaction.donors.keys() } else { transaction.donors.keys() + [writer] }
}

// Returns the donors whose wakes this action would enter, if nothing is in its way.
pub fn Engine.new_donors(self, id: Id, key: Str, action: Action) -> List<Id> {
  @rivals(id, key, action).filter(rival => not @transactions.get(id).donors.has(rival))
}

pub fn Engine.obstacles(self, id: Id, key: Str, action: Action) -> List<Obstacle> {
  var obstacles = List<Obstacle>()
  for donor in @transactions.get(id).donors {
    outside = @transactions.outside_wake(id, key, donor) else continue
    obstacles.push(Obstacle { blocker: donor, key: outside, kind: :outside_wake })
  }

  for rival in @new_donors(id, key, action) {
    outside = @transactions.outside_wake(id, key, rival) else continue
    kind: ObstacleKind = if outside == key { :locked } else { :outside_wake }
    obstacles.push(Obstacle { blocker: rival, key: outside, kind })
  }

  obstacles
}

// Locks the record, acts on it, and returns the value that it then has.
pub fn Engine.access(edit self, id: Id, key: Str, action: Action) -> Text? {
  require @obstacles(id, key, action).is_empty()

  // allow(slow-guard): It checks the wake rule, with one lookup for each donor.
  @transactions.lock(id, key)

  // allow(slow-guard): It checks the wake rule, and only runs once for each wake that's entered.
  @transactions.enter_wakes(id, @new_donors(id, key, action))

  @records.access(id, key, action)
}

pub fn Engine.donate(edit self, id: Id, key: Str) { @transactions.donate(id, key) }

// Asks to commit, and returns the transactions that commit now, in order. If this one is in a wake,
// there are none: it's held, and others in that wake may build on its drafts meanwhile.
pub fn Engine.commit(edit self, id: Id) -> List<Id> {
  @records.release(id, @transactions.get(id).locks)
  committing = @transactions.hold(id)
  for each_id in committing { confirm(edit @transactions, edit @records, each_id) }
  committing
}

fn confirm(edit transactions: Transactions, edit records: Records, id: Id) {
  require transactions.get(id).is_held and transactions.get(id).donors.is_empty()

  records.confirm(id, transactions.end(id).locks)
}

// Undoes an open transaction and everything in its wake.
pub fn Engine.abort(edit self, id: Id) {
  require not @transactions.get(id).is_held

  undone = Set.of(@transactions.with_followers(id))
  for each_id in undone {
    transaction = @transactions.end(each_id)
    @records.release(each_id, transaction.locks)
    @records.undo(undone, transaction.locks)
  }
}

// Returns what has been committed since the last call, in order.
pub fn Engine.take_unsaved(edit self) -> List<Change> { @records.take_unsaved() }
