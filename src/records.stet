// The catalog, and what unfinished transactions have done to its records. Who may do what, and
// when, is for the engine to decide.
import ./catalog { Catalog, Change }
import ./groups { Span }
import ./history { Reversal, Values, leads_back }
import ./key_order { KeyOrder }
import ./script { Action }
import ./transactions { Id, Lock }

// A value that isn't committed. It's none for a deletion.
data Draft { writer: Id, value: Text? }

// A record that's in use. Its lock owners are the open transactions that have locked it, even if
// they have since donated it. Each draft was written in the wake of the ones before it, so commits
// take drafts from the front, and aborts from the back.
type Record { lock_owners: Set<Id> = Set(), drafts: Deque<Draft> = Deque() }

// What a transaction has done with a record. Only proofs keep this. A record's versions are
// numbered in order, beginning with the one that the run started with, and each draft is another.
pub spec data Use {
  version: Int,  // The version that it found.
  found: Text?,  // That version's value.
  left: Text?,   // The value that its last access returned.
  has_written: Bool,
}

spec data Version { number: Int }

pub type Records {
  pub readonly catalog: Catalog,
  by_key: Map<Text, Record> = Map(),
  unsaved: List<Change> = [],
  present: KeyOrder = KeyOrder.new(),  // The keys whose latest value is a record.
  in_use: KeyOrder = KeyOrder.new(),   // The keys of `by_key`.
  uses: ProofOnly<SpecMap<(Id, Text), Use>> = proof_only(SpecMap()),
  spans: ProofOnly<SpecSet<(Id, Span)>> = proof_only(SpecSet()),  // Those that have been read.
  versions: ProofOnly<SpecMap<Text, Version>> = proof_only(SpecMap()),  // Those in the catalog.
  // The catalog as it was when `unsaved` was last taken.
  pub readonly saved: ProofOnly<Map<Text, Text>>,
}
  // The changes that are waiting to be saved add up to the catalog.
  claim every key: Text {
    @catalog.values.get(key) == replayed(@saved.get(key), @unsaved, key)
  }
  // What an unfinished transaction found is still there, as a draft or in the catalog. If it wrote,
  // its own draft is the next.
  claim every id: Id, key: Text {
    if @uses.get((id, key)) is some(use) {
      fits(use, id, version_of(@versions, key), @catalog.values.get(key), drafts_of(@by_key, key))
    }
  }
  // The other keys of the spans that it has read are still missing from the catalog.
  claim every id: Id, key: Text {
    if has_span(@spans, id, key) and not @uses.has((id, key)) { not @catalog.values.has(key) }
  }
  // Once the keys are kept in order, none is out of place.
  claim @present.is_started == @in_use.is_started
  claim every key: Text {
    if @present.is_started {
      @present.has(key) == (latest_of(@catalog, @by_key, key) is not none)
    }
  }
  claim every key: Text {
    if @in_use.is_started and @by_key.has(key) { @in_use.has(key) }
  }
  // There are no other drafts.
  claim every key: Text {
    every at, draft in drafts_of(@by_key, key) {
      @uses.get((draft.writer, key)) is some(use)
        and use.has_written
        and use.version == version_of(@versions, key) + at
    }
  }
  claim every method except [take_unsaved] { identical(@saved, old @saved) }

pub fn Records.new(take catalog: Catalog) -> Records {
  claim every id: Id, key: Text {
    not result.has_used(id, key) and not result.owns_lock(id, key)
  }

  claim identical(result.catalog, catalog) and identical(result.saved, catalog.values)

  Records { saved: proof_only(catalog.values), catalog }
}

pub fn Records.is_idle(self) -> Bool { @by_key.is_empty() }

// Keeps the keys in order from now on, which finding those in a span needs.
pub fn Records.order_keys(edit self) {
  claim has_same_work(self, old self) and has_same_lock_owners(self, old self)

  if @present.is_started { return }

  untouched = @catalog.values.keys().filter(key => not @by_key.has(key))
  @present = KeyOrder.of(untouched + @by_key.keys().filter(key => @is_present(key)))
  @in_use = KeyOrder.of(@by_key.keys())
}

pub fn Records.first_present(self, span: Span) -> Text? {
  claim if result is some(first) { span.has(first) and @latest(first) is not none }
  claim every key: Text {
    if span.has(key) and @latest(key) is not none { result is some(first) and first <= key }
  }

  @present.first_within(span)
}

// Returns the keys in this span that have a lock or a draft, in order.
pub fn Records.in_use_within(self, span: Span) -> List<Text> {
  claim every key: Text {
    if result.has(key) { span.has(key) }
  }

  claim every id: Id, key: Text {
    if span.has(key) and @has_written(id, key) { result.has(key) }
  }

  @in_use.within(span)
}

// Counts those keys, but stops at this many.
pub fn Records.count_in_use(self, span: Span, limit: Int) -> Int {
  @in_use.count_within(span, limit)
}

// Returns the last few of those keys that match, in order.
pub fn Records.last_in_use(self, span: Span, count: Int, matches: fn(Str) -> Bool) -> List<Text> {
  claim every key in result { span.has(key) }

  @in_use.last_within(span, count, key => matches(key))
}

// Returns the span's records, in order.
pub fn Records.present_within(self, span: Span) -> List<Text> {
  claim every key: Text {
    result.has(key) == (span.has(key) and @latest(key) is not none)
  }

  @present.within(span)
}

pub fn Records.lock_owners(self, key: Str) -> List<Id> {
  claim every id: Id { result.has(id) == @owns_lock(id, key) }

  record = @by_key.get(key) else return []
  record.lock_owners.keys()
}

// Returns the writer of a record's latest draft.
pub fn Records.last_writer(self, key: Str) -> Id? {
  claim if result is some(writer) { @has_written(writer, key) }
  claim every id: Id {
    if @has_written(id, key) {
      result is some(writer) and (id == writer or @comes_before(id, writer, key))
    }
  }

  record = try @by_key.get(key)
  record.drafts.last()?.writer
}

pub fn Records.latest_value(self, key: Str) -> Text? {
  claim result == @latest(key)

  if @by_key.get(key) is some(record) and record.drafts.last() is some(draft) { return draft.value }

  @catalog.values.get(key)
}

pub fn Records.is_present(self, key: Str) -> Bool {
  claim result == (@latest(key) is not none)

  is_present(@catalog, @by_key, key)
}

fn is_present(catalog: Catalog, by_key: Map<Text, Record>, key: Str) -> Bool {
  if by_key.get(key) is some(record) and record.drafts.last() is some(draft) {
    return draft.value is not none
  }

  catalog.values.has(key)
}

// Acts on a record's latest value, and returns the value that it then has.
pub fn Records.access(edit self, id: Id, key: Str, action: Action) -> Text? {
  proved require every other: Id { not @comes_before(id, other, key) }
  claim is_access(self, old self, id, key, action, result)
  claim is_latest_access(self, old self, key, action, result)
  claim every other: Id, any_key: Text {
    @owns_lock(other, any_key)
      == ((old self).owns_lock(other, any_key) or (other == id and any_key == key))
  }

  claim has_same_catalog(self, old self)

  spec latest = @latest(key)
  spec version = version_of(@versions, key) + drafts_of(@by_key, key).size
  spec use = @use(id, key) else Use { version, found: latest, left: latest, has_written: false }
  value: Text? = match action {
    :get => @latest_value(key)
    :put(text) => text
    :append(words) => if @latest_value(key) is some(text) { "{text} {words}" } else { words }
    :delete => none
  }

  if @present.is_started and action is not :get and @is_present(key) != (value is not none) {
    @present.set(key, value is not none)
  }

  edit record = lock_record(edit @by_key, edit @in_use, id, key)
  if action is not :get {
    if record.drafts.last()?.writer == id { record.drafts.pop_back() }
    record.drafts.push_back(Draft { writer: id, value })
  }

  spec has_written = use.has_written or action is not :get
  @uses = proof_only(@uses.with_entry((id, key), Use { ..use, left: value, has_written }))
  value
}

// Returns how to take back an edit that a transaction is about to make.
pub fn Records.reversal(self, id: Id, key: Str, action: Action) -> Reversal {
  proved require every other: Id { not @comes_before(id, other, key) }
  spec found = if @use(id, key) is some(use) { use.found } else { @latest(key) }
  claim every left: Text? {
    if is_outcome(action, @latest(key), left) {
      leads_back(result, Values { found, left }, @latest(key))
    }
  }

  record = @by_key.get(key) else return :as_found
  draft = record.drafts.last() else return :as_found
  if draft.writer != id { return :as_found }

  text = draft.value else return :replace(none)
  is_kept = action is :append(_) or (action is :put(longer) and longer.starts_with(text))
  if is_kept { :shorten(text.size) } else { :replace(text) }
}

// Returns what a record was before the edit that left its latest draft.
pub fn Records.reversed(self, key: Str, reversal: Reversal) -> Text? {
  claim every id: Id, original: Text? {
    if @written(id, key) is some(values)
        and leads_back(reversal, values, original)
        and every other: Id { not @comes_before(id, other, key) } {
      result == original
    }
  }

  drafts = @by_key[key].drafts
  match reversal {
    :as_found if drafts.size == 1 => @catalog.values.get(key)
    :as_found => drafts[drafts.size - 2].value
    :shorten(size) => {
      text = drafts[drafts.size - 1].value else panic("adding to a text leaves a record")
      text[..size]
    }
    :replace(value) => value
  }
}

// Locks a key that a transaction has read as part of a span.
pub fn Records.lock(edit self, id: Id, key: Str) {
  claim has_same_work(self, old self)
  claim every any_key: Text { @latest(any_key) == (old self).latest(any_key) }
  claim every other: Id, any_key: Text {
    @owns_lock(other, any_key)
      == ((old self).owns_lock(other, any_key) or (other == id and any_key == key))
  }

  _ = lock_record(edit @by_key, edit @in_use, id, key)
}

// Notes, for the proofs, that a transaction has read the rest of a span.
pub fn Records.cover(edit self, id: Id, span: Span) {
  proved require every key: Text {
    if span.has(key) { @has_used(id, key) or @latest(key) is none }
  }

  claim is_cover(self, old self, id, span)
  claim has_same_catalog(self, old self) and has_same_lock_owners(self, old self)

  // It has read the latest version of each key in use, which may be a deletion that's a draft.
  spec misses = misses_of(id, @by_key.keys(), @versions, @by_key)
  @uses = proof_only(
    misses
      .filter((place, _) => span.has(place.1) and not has_span(@spans, id, place.1))
      .union(@uses)
  )

  prove every other: Id, key: Text {
    if (old @uses).has((other, key)) {
      identical(@uses.get((other, key)), (old @uses).get((other, key)))
    } else if other == id and @by_key.has(key) and span.has(key) and not has_span(@spans, id, key) {
      identical(@uses.get((other, key)), some(miss_of(@versions, @by_key, key)))
    } else {
      not @uses.has((other, key))
    }
  }

  @spans = proof_only(@spans.with_key((id, span)))
  prove every other: Id, key: Text {
    has_span(@spans, other, key)
      == (has_span(old @spans, other, key) or (other == id and span.has(key)))
  }
}

// Whoever has had a record to itself since it used it has left it as it now is.
pub proof fn last_user_left_latest(records: Records, id: Id, key: Str) {
  require every other: Id { not records.comes_before(id, other, key) }
  claim if records.use(id, key) is some(use) { use.left == records.latest(key) }
}

fn lock_record(
  edit by_key: Map<Text, Record>,
  edit in_use: KeyOrder,
  id: Id,
  key: Str,
) -> edit Record {
  edit record = by_key.get_or_insert_by(key, () => {
    in_use.set(key, true)
    Record {}
  })

  record.lock_owners.add(id)
  record
}

// Changes a record's entry, if it still has one, and drops the entry once nobody is using it.
fn edit_record(
  edit by_key: Map<Text, Record>,
  edit in_use: KeyOrder,
  key: Str,
  change: fn(edit Record),
) {
  edit record = by_key.get(key) else return
  change(edit record)
  if record.lock_owners.is_empty() and record.drafts.is_empty() {
    by_key.swap_remove(key)
    in_use.set(key, false)
  }
}

// Gives up a transaction's locks, and keeps its drafts.
pub fn Records.release(edit self, id: Id, locks: Map<Text, Lock>) {
  claim every other: Id, key: Text {
    @owns_lock(other, key)
      == ((old self).owns_lock(other, key) and not (other == id and locks.has(key)))
  }

  claim has_same_work(self, old self)

  for key, _ in locks {
    invariant every other: Id, any_key: Text {
      @owns_lock(other, any_key)
        == ((old self).owns_lock(other, any_key)
          and not (other == id and locks.has(any_key) and not _rest.has(any_key)))
    }

    @release_record(id, key)
  }
}

fn Records.release_record(edit self, id: Id, key: Str) {
  claim every other: Id, any_key: Text {
    @owns_lock(other, any_key)
      == ((old self).owns_lock(other, any_key) and not (other == id and any_key == key))
  }

  claim has_same_work(self, old self)

  edit_record(edit @by_key, edit @in_use, key, (edit record) => {
    record.lock_owners.swap_remove(id)
  })

  prove every any_key: Text {
    drafts_of(@by_key, any_key) == drafts_of(old @by_key, any_key)
  }
}

// Moves a transaction's drafts into the catalog, which nothing else changes.
pub fn Records.confirm(edit self, id: Id, locks: Map<Text, Lock>) {
  proved require every key: Text {
    if @has_written(id, key) { locks.has(key) }
  }

  proved require every other: Id, key: Text { not @comes_before(other, id, key) }
  claim every key: Text { is_confirmed(self, old self, id, key) }
  claim has_same_lock_owners(self, old self)

  prove every key: Text {
    if @use(id, key) is some(use) {
      use.found == @catalog.values.get(key) and (use.has_written or use.left == use.found)
    }
  } by {
    spec drafts = drafts_of(@by_key, key)
    prove if drafts.size > 0 and drafts[0].writer != id {
      not @comes_before(drafts[0].writer, id, key)
    }
  }

  // What it only read needs no confirming.
  @spans = proof_only(@spans.filter(entry => entry.0 != id))
  @uses = proof_only(@uses.filter((place, use) => place.0 != id or use.has_written))
  spec writes = self
  prove every other: Id, key: Text {
    has_span(@spans, other, key) == (other != id and has_span(old @spans, other, key))
  }

  prove every other: Id, key: Text {
    @use(other, key)
      == if other == id and not (old self).has_written(id, key) {
        none
      } else {
        (old self).use(other, key)
      }
  }

  for key, _ in locks {
    invariant has_same_lock_owners(self, old self) and identical(@saved, old @saved)
    invariant identical(@spans, writes.spans)
    invariant every any_key: Text {
      if _rest.has(any_key) or not locks.has(any_key) {
        is_untouched(self, writes, any_key)
      } else {
        is_confirmed(self, writes, id, any_key)
      }
    }

    @confirm_record(id, key)
  }
}

fn Records.confirm_record(edit self, id: Id, key: Str) {
  proved require not has_span(@spans, id, key)
  proved require every other: Id { not @comes_before(other, id, key) }
  claim is_confirmed(self, old self, id, key)
  claim every any_key: Text { any_key == key or is_untouched(self, old self, any_key) }
  claim identical(@spans, old @spans)
  claim has_same_lock_owners(self, old self)

  spec version = version_of(@versions, key)
  spec has_written = @has_written(id, key)
  spec drafts = drafts_of(@by_key, key)
  prove if drafts.size > 0 and drafts[0].writer != id {
    not @comes_before(drafts[0].writer, id, key)
  }

  prove if @use(id, key) is some(use) { use.version == version }
  prove every other: Id {
    if has_written and has_span(@spans, other, key) { @uses.has((other, key)) }
  } by {
    prove not @comes_before(other, id, key)
  }

  prove has_written == (drafts.size > 0 and drafts[0].writer == id)
  edit_record(edit @by_key, edit @in_use, key, (edit record) => {
    if record.drafts.first()?.writer == id and record.drafts.pop_front() is some(draft) {
      change = Change { key, value: draft.value }
      @catalog.apply(change)
      @unsaved.push(change)
    }
  })

  prove drafts_of(@by_key, key) == if has_written { drafts[1..] } else { drafts }
  prove every any_key: Text {
    any_key == key or drafts_of(@by_key, any_key) == drafts_of(old @by_key, any_key)
  }

  @uses = proof_only(@uses.without((id, key)))
  @versions = proof_only(
    @versions.with_entry(key, Version { number: version + if has_written { 1 } else { 0 } })
  )
}

// Drops the drafts that these transactions have on the records that one of them has locked, and
// forgets all that they only read.
pub fn Records.discard(edit self, aborted: Set<Id>, locks: Map<Text, Lock>) {
  proved require @has_all_later(aborted)
  claim every id: Id, key: Text {
    is_dropped = aborted.has(id) and (locks.has(key) or not (old self).has_written(id, key))
    @use(id, key) == if is_dropped { none } else { (old self).use(id, key) }
  }

  claim has_same_lock_owners(self, old self)
  claim has_same_catalog(self, old self)

  @spans = proof_only(@spans.filter(entry => not aborted.has(entry.0)))
  @uses = proof_only(@uses.filter((place, use) => not aborted.has(place.0) or use.has_written))
  spec writes = self

  prove every id: Id, key: Text {
    @use(id, key)
      == if aborted.has(id) and not (old self).has_written(id, key) {
        none
      } else {
        (old self).use(id, key)
      }
  }

  for key, _ in locks {
    invariant every id: Id, any_key: Text {
      @use(id, any_key)
        == if aborted.has(id) and locks.has(any_key) and not _rest.has(any_key) {
          none
        } else {
          writes.use(id, any_key)
        }
    }

    @discard_record(aborted, key)
  }
}

fn Records.discard_record(edit self, aborted: Set<Id>, key: Str) {
  proved require @has_all_later(aborted)
  proved require every id: Id {
    if aborted.has(id) { not has_span(@spans, id, key) }
  }

  claim identical(@spans, old @spans)
  claim every id: Id, any_key: Text {
    @use(id, any_key)
      == if aborted.has(id) and any_key == key { none } else { (old self).use(id, any_key) }
  }

  claim has_same_lock_owners(self, old self)
  claim has_same_catalog(self, old self)

  spec before = drafts_of(@by_key, key)
  edit_record(edit @by_key, edit @in_use, key, (edit record) => {
    drop_last(edit record.drafts, aborted)
  })

  if @present.is_started { @present.set(key, is_present(@catalog, @by_key, key)) }
  spec after = drafts_of(@by_key, key)
  prove after.is_prefix_of(before)
  prove every at in after.size..before.size { aborted.has(before[at].writer) }
  prove every at in 0..after.size { not aborted.has(before[at].writer) } by {
    prove at == after.size - 1
      or (old self).comes_before(before[at].writer, before[after.size - 1].writer, key)
  }

  prove every id: Id {
    if (old self).use(id, key) is some(use)
        and use.version > version_of(@versions, key) + after.size {
      (old self).comes_before(before[after.size].writer, id, key)
    }
  }

  prove every any_key: Text {
    any_key == key or drafts_of(@by_key, any_key) == drafts_of(old @by_key, any_key)
  }

  @uses = proof_only(@uses.filter((place, _) => not (aborted.has(place.0) and place.1 == key)))
}

fn drop_last(edit drafts: Deque<Draft>, aborted: Set<Id>) {
  spec before = (old drafts).items()
  claim drafts.items().is_prefix_of(before)
  claim every at in drafts.size..before.size { aborted.has(before[at].writer) }
  claim drafts.size == 0 or not aborted.has(before[drafts.size - 1].writer)

  while drafts.last() is some(draft) and aborted.has(draft.writer) {
    invariant drafts.items().is_prefix_of(before)

    drafts.pop_back()
  }
}

// Returns what has been committed since the last call, in order.
pub fn Records.take_unsaved(edit self) -> List<Change> {
  claim is_handover(self, old self, result)
  claim has_same_uses(self, old self) and has_same_lock_owners(self, old self)

  @saved = proof_only(@catalog.values)
  replace(edit @unsaved, [])
}

// The terms that the claims use.

pub spec fn Records.use(self, id: Id, key: Str) -> Use? {
  if @uses.get((id, key)) is some(use) { return use }
  if not has_span(@spans, id, key) { return none }

  // A key that was only read as part of a span was missing, and had no drafts.
  Use { version: version_of(@versions, key), found: none, left: none, has_written: false }
}

// Returns the use that finding a key's latest version missing would be.
spec fn miss_of(versions: SpecMap<Text, Version>, by_key: Map<Text, Record>, key: Str) -> Use {
  version = version_of(versions, key) + drafts_of(by_key, key).size
  Use { version, found: none, left: none, has_written: false }
}

spec fn misses_of(
  id: Id,
  keys: [Text],
  versions: SpecMap<Text, Version>,
  by_key: Map<Text, Record>,
) -> SpecMap<(Id, Text), Use> {
  claim every other: Id, key: Text {
    if other == id and keys.has(key) {
      identical(result.get((other, key)), some(miss_of(versions, by_key, key)))
    } else {
      not result.has((other, key))
    }
  }

  last = keys.last() else return SpecMap()
  earlier = misses_of(id, keys[..keys.size - 1], versions, by_key)
  earlier.with_entry((id, last), miss_of(versions, by_key, last))
}

spec fn has_span(spans: SpecSet<(Id, Span)>, id: Id, key: Str) -> Bool {
  any span: Span { spans.has((id, span)) and span.has(key) }
}

pub spec fn Records.has_used(self, id: Id, key: Str) -> Bool { @use(id, key) is not none }

pub spec fn Records.has_written(self, id: Id, key: Str) -> Bool {
  @use(id, key) is some(use) and use.has_written
}

pub spec fn Records.written(self, id: Id, key: Str) -> Values? {
  use = try @use(id, key)
  if use.has_written { Values { found: use.found, left: use.left } } else { none }
}

pub spec fn Records.has_draft(self, id: Id, key: Str) -> Bool {
  any draft in drafts_of(@by_key, key) { draft.writer == id }
}

pub spec fn Records.owns_lock(self, id: Id, key: Str) -> Bool {
  @by_key.get(key) is some(record) and record.lock_owners.has(id)
}

// Whether two unfinished transactions have used a record in this order, and one of them wrote it.
pub spec fn Records.comes_before(self, first: Id, second: Id, key: Str) -> Bool {
  first != second
    and @use(first, key) is some(earlier)
    and @use(second, key) is some(later)
    and ((earlier.has_written and earlier.version < later.version)
      or (later.has_written and earlier.version <= later.version))
}

// Whether these transactions include everyone who comes after one of them.
pub spec fn Records.has_all_later(self, ids: Set<Id>) -> Bool {
  every first: Id, second: Id, key: Text {
    if @comes_before(first, second, key) and ids.has(first) { ids.has(second) }
  }
}

pub spec fn Records.latest(self, key: Str) -> Text? { latest_of(@catalog, @by_key, key) }

spec fn latest_of(catalog: Catalog, by_key: Map<Text, Record>, key: Str) -> Text? {
  drafts = drafts_of(by_key, key)
  if drafts.size == 0 { catalog.values.get(key) } else { drafts[drafts.size - 1].value }
}

spec fn drafts_of(by_key: Map<Text, Record>, key: Str) -> [Draft] {
  if by_key.get(key) is some(record) { record.drafts.items() } else { [] }
}

spec fn version_of(versions: SpecMap<Text, Version>, key: Str) -> Int {
  if versions.get(key) is some(version) { version.number } else { 0 }
}

// Whether a use agrees with a record's drafts, and with the version of it that's in the catalog.
spec fn fits(use: Use, id: Id, version: Int, committed: Text?, drafts: [Draft]) -> Bool {
  at = use.version - version
  0 <= at <= drafts.size
    and use.found == (if at == 0 { committed } else { drafts[at - 1].value })
    and if use.has_written {
      at < drafts.size and drafts[at].writer == id and drafts[at].value == use.left
    } else {
      use.left == use.found
    }
}

pub spec fn is_outcome(action: Action, before: Text?, after: Text?) -> Bool {
  match action {
    :get => after == before
    :put(text) => after == text
    :append(words) => after is some(joined)
      and joined == if before is some(text) { text + " " + words } else { words }
    :delete => after is none
  }
}

// Whether the only work that's been done is this access, which gave `value`. It acts on what the
// transaction last left in the record, or else on the latest value. It comes after all other uses.
pub spec fn is_access(
  now: Records,
  before: Records,
  id: Id,
  key: Str,
  action: Action,
  value: Text?,
) -> Bool {
  now.use(id, key) is some(use)
    and use.left == value
    and use.has_written == (before.has_written(id, key) or action is not :get)
    and (if before.use(id, key) is some(earlier) {
      is_outcome(action, earlier.left, value)
        and use.found == earlier.found
        and use.version == earlier.version
    } else {
      is_outcome(action, use.found, value) and use.found == before.latest(key)
    })
    and (every other: Id { not now.comes_before(id, other, key) })
    and every other: Id, any_key: Text {
      (other == id and any_key == key) or now.use(other, any_key) == before.use(other, any_key)
    }
}

// Whether an access has acted on a record's latest value, and changed no other.
pub spec fn is_latest_access(
  now: Records,
  before: Records,
  key: Str,
  action: Action,
  value: Text?,
) -> Bool {
  is_outcome(action, before.latest(key), value) and every any_key: Text {
    now.latest(any_key) == if any_key == key { value } else { before.latest(any_key) }
  }
}

// Whether the only work that's been done is to read a span's missing keys, after all their other
// uses.
pub spec fn is_cover(now: Records, before: Records, id: Id, span: Span) -> Bool {
  (every key: Text { now.latest(key) == before.latest(key) })
    and (every key: Text {
      if span.has(key) and not before.has_used(id, key) {
        now.use(id, key) is some(use)
          and use.found is none
          and use.left is none
          and not use.has_written
          and every other: Id { not now.comes_before(id, other, key) }
      }
    })
    and every other: Id, key: Text {
      (other == id and span.has(key) and not before.has_used(id, key))
        or now.use(other, key) == before.use(other, key)
    }
}

// Whether a transaction found in a record just what the catalog had, and the catalog now has what
// it left there.
pub spec fn is_confirmed(now: Records, before: Records, id: Id, key: Str) -> Bool {
  (if before.use(id, key) is some(use) {
    use.found == before.catalog.values.get(key) and now.catalog.values.get(key) == use.left
  } else {
    now.catalog.values.get(key) == before.catalog.values.get(key)
  })
    and every other: Id {
      now.use(other, key) == if other == id { none } else { before.use(other, key) }
    }
}

spec fn is_untouched(now: Records, before: Records, key: Str) -> Bool {
  now.catalog.values.get(key) == before.catalog.values.get(key)
    and every id: Id { now.use(id, key) == before.use(id, key) }
}

// Returns a record's value after these changes.
spec fn replayed(value: Text?, changes: [Change], key: Str) -> Text? {
  last = changes.last() else return value
  if last.key == key { last.value } else { replayed(value, changes[..changes.size - 1], key) }
}

// Whether saving these changes, after all the earlier ones, gives just what the catalog has.
pub spec fn is_handover(now: Records, before: Records, changes: [Change]) -> Bool {
  identical(now.catalog, before.catalog)
    and identical(now.saved, now.catalog.values)
    and every key: Text {
      now.saved.get(key) == replayed(before.saved.get(key), changes, key)
    }
}

pub spec fn has_same_catalog(now: Records, before: Records) -> Bool {
  identical(now.catalog, before.catalog)
    and now.unsaved == before.unsaved
    and identical(now.saved, before.saved)
}

pub spec fn has_same_work(now: Records, before: Records) -> Bool {
  has_same_catalog(now, before) and has_same_uses(now, before)
}

pub spec fn has_same_uses(now: Records, before: Records) -> Bool {
  identical(now.uses, before.uses)
    and identical(now.spans, before.spans)
    and identical(now.versions, before.versions)
}

pub spec fn has_same_lock_owners(now: Records, before: Records) -> Bool {
  every id: Id, key: Text { now.owns_lock(id, key) == before.owns_lock(id, key) }
}
