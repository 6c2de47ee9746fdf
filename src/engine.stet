// Locks records for transactions, and keeps what they write apart from the catalog until they
// commit. Nothing here waits: a caller asks what's in a step's way, and tries again later.
import ./catalog { Catalog, Change }
import ./script { Action }
import ./transactions { Id, Transactions }

// A value that isn't committed. It's none for a deletion.
data Draft { writer: Id, value: Text? }

// A record that's in use. Its holders are the open transactions that have locked it, even if they
// have since donated it. Each draft was written in the wake of the ones before it, so commits take
// drafts from the front, and aborts from the back.
type Record { holders: Set<Id> = Set(), drafts: Deque<Draft> = Deque() }

// A step can't run until `blocker` lets go of `key`, by donating it or by finishing.
pub data Obstacle { blocker: Id, key: Text, kind: ObstacleKind }

pub type ObstacleKind =
  | locked        // The blocker is using the step's record.
  | outside_wake  // The transaction would be partly in the blocker's wake, and this record isn't.
  | wanted_first  // The blocker was already waiting to write the step's record.

pub type Engine {
  pub readonly catalog: Catalog,
  pub readonly transactions: Transactions = Transactions.new(),
  records: Map<Text, Record> = Map(),
  unsaved: List<Change> = [],
}

pub fn Engine.new(take catalog: Catalog) -> Engine { Engine { catalog } }

pub fn Engine.begin(edit self) -> Id { @transactions.begin() }

// Returns the open transactions that this action would have to come after.
fn Engine.rivals(self, id: Id, key: Str, action: Action) -> List<Id> {
  record = @records.get(key) else return []
  if action is not :get { return record.holders.keys().filter(holder => holder != id) }

  // A read depends on the latest draft, and so on all that its writer depends on.
  draft = record.drafts.last() else return []
  if draft.writer == id { return [] }
  writer = @transactions.get(draft.writer)
  if writer.is_held { writer.donors.keys() } else { writer.donors.keys() + [draft.writer] }
}

// Returns the donors whose wakes this action would enter, if nothing is in its way.
pub fn Engine.new_donors(self, id: Id, key: Str, action: Action) -> List<Id> {
  @rivals(id, key, action).filter(rival => not @transactions.get(id).donors.has(rival))
}

pub fn Engine.obstacles(self, id: Id, key: Str, action: Action) -> List<Obstacle> {
  var obstacles = List<Obstacle>()
  for donor in @transactions.get(id).donors {
    outside = @transactions.outside_wake(id, key, donor) else continue
    obstacles.push(Obstacle { blocker: donor, key: outside, kind: :outside_wake })
  }

  for rival in @new_donors(id, key, action) {
    outside = @transactions.outside_wake(id, key, rival) else continue
    kind: ObstacleKind = if outside == key { :locked } else { :outside_wake }
    obstacles.push(Obstacle { blocker: rival, key: outside, kind })
  }

  obstacles
}

fn Engine.latest_value(self, key: Str) -> Text? {
  if @records.get(key) is some(record) and record.drafts.last() is some(draft) {
    return draft.value
  }

  @catalog.values.get(key)
}

// Locks the record, acts on it, and returns the value that it then has.
pub fn Engine.access(edit self, id: Id, key: Str, action: Action) -> Text? {
  require @obstacles(id, key, action).is_empty()

  // allow(slow-guard): It checks the wake rule, with one lookup for each donor.
  @transactions.lock(id, key)

  // allow(slow-guard): It checks the wake rule, and only runs once for each wake that's entered.
  for donor in @new_donors(id, key, action) { @transactions.enter_wake(id, donor) }

  value: Text? = match action {
    :get => @latest_value(key)
    :put(text) => text
    :append(words) => if @latest_value(key) is some(text) { "{text} {words}" } else { words }
    :delete => none
  }

  edit record = @records.get_or_insert_by(key, () => Record {})
  record.holders.add(id)
  if action is not :get {
    if record.drafts.last()?.writer == id { record.drafts.pop_back() }
    record.drafts.push_back(Draft { writer: id, value })
  }

  value
}

pub fn Engine.donate(edit self, id: Id, key: Str) { @transactions.donate(id, key) }

// Changes a record's entry, if it still has one, and drops the entry once nobody is using it.
fn edit_record(edit records: Map<Text, Record>, key: Str, change: fn(edit Record)) {
  edit record = records.get(key) else return
  change(edit record)
  if record.holders.is_empty() and record.drafts.is_empty() { records.swap_remove(key) }
}

// Asks to commit, and returns the transactions that commit now, in order. If this one is in a wake,
// there are none: it's held, and others in that wake may build on its drafts meanwhile.
pub fn Engine.commit(edit self, id: Id) -> List<Id> {
  for key, _ in @transactions.get(id).locks {
    edit_record(edit @records, key, (edit record) => { record.holders.swap_remove(id) })
  }

  committing = @transactions.hold(id)
  for each_id in committing { @confirm(each_id) }
  committing
}

// Moves a transaction's drafts into the catalog, which nothing else changes.
fn Engine.confirm(edit self, id: Id) {
  require @transactions.get(id).is_held and @transactions.get(id).donors.is_empty()

  for key, _ in @transactions.end(id).locks {
    edit_record(edit @records, key, (edit record) => {
      if record.drafts.first()?.writer == id and record.drafts.pop_front() is some(draft) {
        change = Change { key, value: draft.value }
        @catalog.apply(change)
        @unsaved.push(change)
      }
    })
  }
}

// Undoes an open transaction and everything in its wake.
pub fn Engine.abort(edit self, id: Id) {
  require not @transactions.get(id).is_held

  undone = Set.of(@transactions.with_followers(id))
  for each_id in undone {
    for key, _ in @transactions.end(each_id).locks {
      edit_record(edit @records, key, (edit record) => {
        record.holders.swap_remove(each_id)
        while record.drafts.last() is some(draft) and undone.has(draft.writer) {
          record.drafts.pop_back()
        }
      })
    }
  }
}

// Returns what has been committed since the last call, in order.
pub fn Engine.take_unsaved(edit self) -> List<Change> { replace(edit @unsaved, []) }
