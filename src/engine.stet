// Locks records for transactions, and keeps what they write apart from the catalog until they
// commit. Nothing here waits: a caller asks what's in a step's way, and tries again later.
import ./catalog { Catalog, Change }
import ./script { Action }
import ./transactions { Id, Transactions }

// A value that isn't committed. It's none for a deletion.
data Draft { writer: Id, value: Text? }

// A record that's in use. A holder with a draft has locked it to write, and any other to read.
type Record { holders: Set<Id> = Set(), draft: Draft? = none }

// A step can't run until `blocker` lets go of `key`.
pub data Obstacle { blocker: Id, key: Text }

pub type Engine {
  pub readonly catalog: Catalog,
  pub readonly transactions: Transactions = Transactions.new(),
  records: Map<Text, Record> = Map(),
  unsaved: List<Change> = [],
}

pub fn Engine.new(take catalog: Catalog) -> Engine { Engine { catalog } }

pub fn Engine.begin(edit self) -> Id { @transactions.begin() }

// Returns the other transactions whose use of the record conflicts with this action.
fn Engine.rivals(self, id: Id, key: Str, action: Action) -> List<Id> {
  record = @records.get(key) else return []
  if action is not :get { return record.holders.keys().filter(holder => holder != id) }

  if record.draft is some(draft) and draft.writer != id { [draft.writer] } else { [] }
}

pub fn Engine.obstacles(self, id: Id, key: Str, action: Action) -> List<Obstacle> {
  @rivals(id, key, action).map(blocker => Obstacle { blocker, key })
}

fn Engine.latest_value(self, key: Str) -> Text? {
  if @records.get(key) is some(record) and record.draft is some(draft) { return draft.value }
  @catalog.values.get(key)
}

// Locks the record, acts on it, and returns the value that it then has.
pub fn Engine.access(edit self, id: Id, key: Str, action: Action) -> Text? {
  require @obstacles(id, key, action).is_empty()

  @transactions.lock(id, key)
  value: Text? = match action {
    :get => @latest_value(key)
    :put(text) => text
    :append(words) => if @latest_value(key) is some(text) { "{text} {words}" } else { words }
    :delete => none
  }

  edit record = @records.get_or_insert_by(key, () => Record {})
  record.holders.add(id)
  if action is not :get { record.draft = Draft { writer: id, value } }
  value
}

// Gives up a lock, and returns the draft that was written under it.
fn Engine.release(edit self, id: Id, key: Str) -> Draft? {
  edit record = @records[key]
  record.holders.swap_remove(id)
  draft = record.draft.take()
  if record.holders.is_empty() { @records.swap_remove(key) }
  draft
}

pub fn Engine.commit(edit self, id: Id) {
  for key in @transactions.end(id).locks {
    draft = @release(id, key) else continue
    change = Change { key, value: draft.value }
    @catalog.apply(change)
    @unsaved.push(change)
  }
}

pub fn Engine.abort(edit self, id: Id) {
  for key in @transactions.end(id).locks { _ = @release(id, key) }
}

// Returns what has been committed since the last call, in order.
pub fn Engine.take_unsaved(edit self) -> List<Change> { replace(edit @unsaved, []) }
