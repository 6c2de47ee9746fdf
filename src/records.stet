// The catalog, and what unfinished transactions have done to its records. Who may do what, and
// when, is for the engine to decide.
import ./catalog { Catalog, Change }
import ./script { Action }
import ./transactions { Id, Lock }

// A value that isn't committed. It's none for a deletion.
data Draft { writer: Id, value: Text? }

// A record that's in use. Its holders are the open transactions that have locked it, even if they
// have since donated it. Each draft was written in the wake of the ones before it, so commits take
// drafts from the front, and aborts from the back.
type Record { holders: Set<Id> = Set(), drafts: Deque<Draft> = Deque() }

pub type Records {
  pub readonly catalog: Catalog,
  by_key: Map<Text, Record> = Map(),
  unsaved: List<Change> = [],
}

pub fn Records.new(take catalog: Catalog) -> Records { Records { catalog } }

pub fn Records.is_idle(self) -> Bool { @by_key.is_empty() }

pub fn Records.holders(self, key: Str) -> List<Id> {
  record = @by_key.get(key) else return []
  record.holders.keys()
}

// Returns the writer of a record's latest draft.
pub fn Records.last_writer(self, key: Str) -> Id? {
  record = try @by_key.get(key)
  record.drafts.last()?.writer
}

pub fn Records.latest_value(self, key: Str) -> Text? {
  if @by_key.get(key) is some(record) and record.drafts.last() is some(draft) { return draft.value }

  @catalog.values.get(key)
}

// Acts on a record's latest value, and returns the value that it then has.
pub fn Records.access(edit self, id: Id, key: Str, action: Action) -> Text? {
  value: Text? = match action {
    :get => @latest_value(key)
    :put(text) => text
    :append(words) => if @latest_value(key) is some(text) { "{text} {words}" } else { words }
    :delete => none
  }

  edit record = @by_key.get_or_insert_by(key, () => Record {})
  record.holders.add(id)
  if action is not :get {
    if record.drafts.last()?.writer == id { record.drafts.pop_back() }
    record.drafts.push_back(Draft { writer: id, value })
  }

  value
}

// Changes a record's entry, if it still has one, and drops the entry once nobody is using it.
fn edit_record(edit by_key: Map<Text, Record>, key: Str, change: fn(edit Record)) {
  edit record = by_key.get(key) else return
  change(edit record)
  if record.holders.is_empty() and record.drafts.is_empty() { by_key.swap_remove(key) }
}

// Gives up a transaction's locks, and keeps its drafts.
pub fn Records.release(edit self, id: Id, locks: Map<Text, Lock>) {
  for key, _ in locks {
    edit_record(edit @by_key, key, (edit record) => { record.holders.swap_remove(id) })
  }
}

// Moves a transaction's drafts into the catalog, which nothing else changes.
pub fn Records.confirm(edit self, id: Id, locks: Map<Text, Lock>) {
  for key, _ in locks {
    edit_record(edit @by_key, key, (edit record) => {
      if record.drafts.first()?.writer == id and record.drafts.pop_front() is some(draft) {
        change = Change { key, value: draft.value }
        @catalog.apply(change)
        @unsaved.push(change)
      }
    })
  }
}

// Drops the drafts that these transactions have on the records that one of them has locked.
pub fn Records.undo(edit self, undone: Set<Id>, locks: Map<Text, Lock>) {
  for key, _ in locks {
    edit_record(edit @by_key, key, (edit record) => {
      while record.drafts.last() is some(draft) and undone.has(draft.writer) {
        record.drafts.pop_back()
      }
    })
  }
}

// Returns what has been committed since the last call, in order.
pub fn Records.take_unsaved(edit self) -> List<Change> { replace(edit @unsaved, []) }
