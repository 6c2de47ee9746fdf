// The transactions that haven't ended, the records that each has locked or donated, and who is in
// whose wake.
import sorted { SortedSet }
import ./groups { Span, Spans, key_after }

// Ids rise, so of two transactions the younger has the larger one.
pub type Id = Int

pub type Lock =
  | kept
  | donated
  // A missing key that a step covered and none has named, which doesn't count as a record.
  | passed

// A transaction is open until it asks to commit, and is then held for as long as it has donors.
pub type Transaction {
  pub readonly locks: Map<Text, Lock> = Map(),
  pub readonly records: Int = 0,  // How many of its locks count as records.
  // What it has read as part of a group. The keys there that it has no lock on were missing.
  pub readonly spans: Spans = Spans.new(),
  swept: Spans = Spans.new(),  // Those of them that it has donated as a whole.
  swept_prefixes: SortedSet<Text> = SortedSet.new(),
  pub readonly donors: Set<Id> = Set(),     // The open transactions whose wakes it's in.
  pub readonly followers: Set<Id> = Set(),  // The transactions that are in its wake.
  pub readonly is_held: Bool = false,
  turn: Int = 0,             // Once it's held, its place in the order of commits.
  records_in_wake: Int = 0,  // How many records its followers have, all told.
}
  claim @records == @locks.values().count(lock => lock is not :passed)

pub fn Transaction.has_donated(self, key: Str) -> Bool {
  claim result == @is_donated(key)

  @locks.get(key) is some(:donated) or @swept.has(key)
}

// Whether it has swept any key of this group.
pub fn Transaction.has_swept_within(self, group: Span) -> Bool {
  var later = @swept_prefixes.iter().at_least(group.prefix)
  @swept.has(group.prefix) or (later.next() is some(prefix) and group.has(prefix))
}

pub fn Transaction.has_used(self, key: Str) -> Bool {
  claim result == @is_used(key)

  @locks.has(key) or @spans.has(key)
}

pub fn Transaction.has_used_nothing(self) -> Bool { @locks.is_empty() and @spans.is_empty() }

// Counts its locks and its spans.
pub fn Transaction.extent(self) -> Int { @locks.size + @spans.by_group.size }

// Returns the first key in this span that it hasn't donated.
pub fn Transaction.first_undonated(self, span: Span) -> Text? {
  claim if result is some(first) { span.has(first) and not @is_donated(first) }
  claim every key: Text {
    if span.has(key) and not @is_donated(key) { result is some(first) and first <= key }
  }

  var key: Text = span.start
  while span.has(key) {
    invariant span.start <= key
    invariant every earlier: Text {
      if span.has(earlier) and earlier < key { @is_donated(earlier) }
    }

    if @swept.widest_with(key) is some(donated) {
      key = try donated.until
    } else if @locks.get(key) is some(:donated) {
      key = key_after(key)
    } else {
      return key
    }
  }

  none
}

// Returns a key in this span that it hasn't donated. A sweep goes forward, so waiting for a late
// one saves retries.
pub fn Transaction.late_undonated(self, span: Span) -> Text? {
  claim if result is some(key) {
    span.has(key) and not @is_donated(key)
  } else {
    every key: Text {
      if span.has(key) { @is_donated(key) }
    }
  }

  first = try @first_undonated(span)
  late = span.late_key()
  if span.has(late) and not @has_donated(late) { late } else { first }
}

fn Transaction.check_wake_has(self, span: Span) {
  if @first_undonated(span) is not none { panic("a follower stays inside its wakes") }
}

// Returns true if that's one more record.
fn Transaction.lock(edit self, key: Str, is_record: Bool) -> Bool {
  edit lock = @locks.get_or_insert(key, :passed)
  if lock is not :passed or not is_record { return false }
  lock = :kept
  @records += 1
  true
}

type Table = Map<Id, Transaction>

pub type Transactions { by_id: Table = Map(), next_id: Id = 0, last_turn: Int = 0 }
  claim every id: Id {
    if @by_id.has(id) { id < @next_id and turn_of(@by_id, id) <= @last_turn }
  }
  claim @last_turn >= 0
  // A donor is open, and knows of everyone who is in its wake.
  claim every id: Id, donor: Id {
    if follows(@by_id, id, donor) { is_open(@by_id, donor) and leads(@by_id, donor, id) }
  }
  claim every id: Id, donor: Id {
    if leads(@by_id, donor, id) { follows(@by_id, id, donor) }
  }
  // Nobody is in their own wake, and whoever follows a transaction follows its donors too.
  claim every id: Id { not follows(@by_id, id, id) }
  claim every id: Id, donor: Id, other: Id {
    if follows(@by_id, id, donor) and follows(@by_id, donor, other) { follows(@by_id, id, other) }
  }
  // A transaction is entirely within each wake that it's in.
  claim every id: Id, donor: Id, key: Text {
    if follows(@by_id, id, donor) and has_used(@by_id, id, key) { is_in_wake(@by_id, donor, key) }
  }
  // It only donates what it has used.
  claim every id: Id, key: Text {
    if is_in_wake(@by_id, id, key) { has_used(@by_id, id, key) }
  }
  // The running totals are right.
  claim every donor: Id { miscount(@by_id, donor) == 0 }
  // A donation is never taken back.
  claim every method {
    every donor: Id, key: Text {
      if is_in_wake(old @by_id, donor, key) and @by_id.has(donor) { is_in_wake(@by_id, donor, key) }
    }
  }
  // Nobody leaves a wake while its donor is open.
  claim every method {
    every id: Id, donor: Id {
      if follows(old @by_id, id, donor) and @by_id.has(id) and is_open(@by_id, donor) {
        follows(@by_id, id, donor)
      }
    }
  }

pub fn Transactions.new() -> Transactions { Transactions {} }

pub fn Transactions.get(self, id: Id) -> read Transaction { @by_id[id] }

// Returns how many records an abort would undo: the transaction's own, and each of its followers'.
pub fn Transactions.abort_cost(self, id: Id) -> Int {
  claim result == @records_lost(id)

  @by_id[id].records + @by_id[id].records_in_wake
}

pub fn Transactions.begin(edit self) -> Id {
  claim not (old self).has(result) and @is_open(result)
  claim every id: Id { id == result or is_unchanged(self, old self, id) }
  claim every donor: Id { not @follows(result, donor) }
  claim every key: Text { not @has_used(result, key) and not @has_lock(result, key) }

  id = @next_id
  @next_id += 1
  @by_id[id] = Transaction {}
  id
}

// Returns a record that would put a transaction outside this donor's wake, if it locked `key`.
pub fn Transactions.outside_wake(self, id: Id, key: Str, donor: Id) -> Text? {
  claim (result is none) == @is_inside(id, key, donor)

  if not @by_id[donor].has_donated(key) { return key }
  @used_outside_wake(id, donor)
}

// The same, if it read this span.
pub fn Transactions.span_outside_wake(self, id: Id, span: Span, donor: Id) -> Text? {
  claim (result is none) == @is_span_inside(id, span, donor)

  @by_id[donor].late_undonated(span) else @used_outside_wake(id, donor)
}

// Returns a key that a transaction has used, and this donor hasn't donated.
fn Transactions.used_outside_wake(self, id: Id, donor: Id) -> Text? {
  proved require @has(donor)
  claim (result is none) == @is_within(id, donor)

  if @by_id[id].donors.has(donor) { return none }

  // Waiting for the record that the donor reaches last saves retries. That's likely to be the
  // latest, or the first if the donor works the other way.
  locks = @by_id[id].locks
  if not locks.is_empty()
      and @by_id[donor].has_donated(locks.key_at(locks.size - 1))
      and not @by_id[donor].has_donated(locks.key_at(0)) {
    return locks.key_at(0)
  }

  for at in reverse 0..locks.size {
    invariant every later in at..locks.size { @has_donated(donor, locks.key_at(later)) }

    if not @by_id[donor].has_donated(locks.key_at(at)) { return locks.key_at(at) }
  }

  spans = @by_id[id].spans.by_group
  for at in reverse 0..spans.size {
    invariant every later in at..spans.size {
      every key: Text {
        if spans.value_at(later).has(key) { @has_donated(donor, key) }
      }
    }

    if @by_id[donor].late_undonated(spans.value_at(at)) is some(key) { return key }
  }

  none
}

pub fn Transactions.lock(edit self, id: Id, key: Str, is_record: Bool) {
  require not @by_id[id].is_held and not @by_id[id].has_donated(key)
  require every donor in @by_id[id].donors { @by_id[donor].has_donated(key) }
  proved require @is_open(id) and not @has_donated(id, key)
  proved require every donor: Id {
    if @follows(id, donor) { @has_donated(donor, key) }
  }

  claim every other: Id, any_key: Text {
    @has_used(other, any_key)
        == ((old self).has_used(other, any_key) or (other == id and any_key == key))
      and @has_lock(other, any_key)
        == ((old self).has_lock(other, any_key) or (other == id and any_key == key))
  }

  claim has_same_order(self, old self) and has_same_wakes(self, old self)

  if not @by_id[id].lock(key, is_record) { return }
  prove every donor: Id {
    wake_total(@by_id, donor)
      == wake_total(old @by_id, donor) + if follows(old @by_id, id, donor) { 1 } else { 0 }
  }

  add_to_totals(edit @by_id, @by_id[id].donors.keys(), 1)
}

// Adds a span to what a transaction has read.
pub fn Transactions.cover(edit self, id: Id, span: Span) {
  require not @by_id[id].is_held
  proved require every donor: Id, key: Text {
    if @follows(id, donor) and span.has(key) { @has_donated(donor, key) }
  }

  claim every other: Id, key: Text {
    @has_used(other, key) == ((old self).has_used(other, key) or (other == id and span.has(key)))
      and @has_lock(other, key) == (old self).has_lock(other, key)
  }

  claim has_same_order(self, old self) and has_same_wakes(self, old self)

  for donor in @by_id[id].donors { @by_id[donor].check_wake_has(span) }
  @by_id[id].spans.add(span)
}

// Adds to the count of records in each of these donors' wakes.
fn add_to_totals(edit by_id: Table, donors: [Id], records: Int) {
  proved require is_distinct(donors)
  claim has_same_links(by_id, old by_id)
  claim every id: Id { record_count(by_id, id) == record_count(old by_id, id) }
  claim every donor: Id {
    miscount(by_id, donor)
      == miscount(old by_id, donor) + if donors.has(donor) { records } else { 0 }
  }

  for at, donor in donors {
    invariant has_same_links(by_id, old by_id)
    invariant every id: Id { record_count(by_id, id) == record_count(old by_id, id) }
    invariant every other: Id {
      miscount(by_id, other)
        == miscount(old by_id, other) + if donors[..at].has(other) { records } else { 0 }
    }

    by_id[donor].records_in_wake += records
  }
}

pub fn Transactions.enter_wakes(edit self, id: Id, donors: [Id]) {
  require every donor in donors { not @by_id[donor].is_held }
  require every donor in donors {
    every key, _ in @by_id[id].locks { @by_id[donor].has_donated(key) }
  }

  proved require @is_open(id) and not donors.has(id)
  proved require every donor in donors {
    @is_open(donor) and every key: Text {
      if @has_used(id, key) { @has_donated(donor, key) }
    }
  }

  proved require every donor in donors {
    every other: Id {
      (if @follows(donor, other) { other != id and (@follows(id, other) or donors.has(other)) })
        and if @follows(other, id) { @follows(other, donor) }
    }
  }

  claim every other: Id, donor: Id {
    @follows(other, donor)
      == ((old self).follows(other, donor) or (other == id and donors.has(donor)))
  }

  claim has_same_locks(@by_id, old @by_id) and has_same_turns(@by_id, old @by_id)

  for donor in donors {
    for _, span in @by_id[id].spans.by_group { @by_id[donor].check_wake_has(span) }
  }

  add_donors(edit @by_id, id, donors)
}

fn add_donors(edit by_id: Table, id: Id, donors: [Id]) {
  claim has_same_locks(by_id, old by_id) and has_same_turns(by_id, old by_id)
  claim has_same_miscounts(by_id, old by_id)
  claim every other: Id, donor: Id {
    is_added = other == id and donors.has(donor)
    follows(by_id, other, donor) == (follows(old by_id, other, donor) or is_added)
      and leads(by_id, donor, other) == (leads(old by_id, donor, other) or is_added)
  }

  for at, donor in donors {
    invariant has_same_locks(by_id, old by_id) and has_same_turns(by_id, old by_id)
    invariant has_same_miscounts(by_id, old by_id)
    invariant every other: Id, any_donor: Id {
      is_added = other == id and donors[..at].has(any_donor)
      follows(by_id, other, any_donor) == (follows(old by_id, other, any_donor) or is_added)
        and leads(by_id, any_donor, other) == (leads(old by_id, any_donor, other) or is_added)
    }

    join_wake(edit by_id, id, donor)
    by_id[donor].followers.add(id)
  }
}

// Gives a transaction this donor, whose total then includes its records.
fn join_wake(edit by_id: Table, id: Id, donor: Id) {
  claim has_same_locks(by_id, old by_id) and has_same_followers(by_id, old by_id)
  claim has_same_turns(by_id, old by_id) and has_same_miscounts(by_id, old by_id)
  claim every other: Id, any_donor: Id {
    follows(by_id, other, any_donor)
      == (follows(old by_id, other, any_donor) or (other == id and any_donor == donor))
  }

  if not by_id[id].donors.add(donor) { return }
  records = by_id[id].records
  prove every other: Id {
    wake_total(by_id, other)
      == wake_total(old by_id, other) + if other == donor { records } else { 0 }
  }

  add_to_totals(edit by_id, [donor], records)
}

fn leave_wake(edit by_id: Table, id: Id, donor: Id) {
  claim has_same_locks(by_id, old by_id) and has_same_followers(by_id, old by_id)
  claim has_same_turns(by_id, old by_id) and has_same_miscounts(by_id, old by_id)
  claim every other: Id, any_donor: Id {
    follows(by_id, other, any_donor)
      == (follows(old by_id, other, any_donor) and not (other == id and any_donor == donor))
  }

  if not by_id[id].donors.swap_remove(donor) { return }
  records = by_id[id].records
  prove every other: Id {
    wake_total(by_id, other)
      == wake_total(old by_id, other) - if other == donor { records } else { 0 }
  }

  add_to_totals(edit by_id, [donor], -records)
}

pub fn Transactions.donate(edit self, id: Id, key: Str) {
  require not @by_id[id].is_held and @by_id[id].locks.get(key) is some(:kept | :donated)
  claim every other: Id, any_key: Text {
    @has_donated(other, any_key)
      == ((old self).has_donated(other, any_key) or (other == id and any_key == key))
  }

  claim has_same_order(self, old self) and has_same_keys(self, old self)

  @by_id[id].locks[key] = :donated
}

pub fn Transactions.donate_span(edit self, id: Id, span: Span) {
  require not @by_id[id].is_held
  proved require every key: Text {
    if span.has(key) { @has_used(id, key) }
  }

  claim every other: Id, key: Text {
    @has_donated(other, key)
      == ((old self).has_donated(other, key) or (other == id and span.has(key)))
  }

  claim has_same_order(self, old self) and has_same_keys(self, old self)

  edit donor = @by_id[id]
  if not donor.swept.by_group.has(span.prefix.bytes) { _ = donor.swept_prefixes.add(span.prefix) }
  donor.swept.add(span)
}

// Takes these followers out of a donor's wake.
fn drop_donor(edit by_id: Table, donor: Id, followers: [Id]) {
  claim has_same_locks(by_id, old by_id) and has_same_followers(by_id, old by_id)
  claim has_same_turns(by_id, old by_id) and has_same_miscounts(by_id, old by_id)
  claim every id: Id, other: Id {
    follows(by_id, id, other)
      == (follows(old by_id, id, other) and not (other == donor and followers.has(id)))
  }

  for follower in followers { leave_wake(edit by_id, follower, donor) }
}

// Has these donors forget a follower.
fn drop_follower(edit by_id: Table, follower: Id, donors: [Id]) {
  claim has_same_locks(by_id, old by_id) and has_same_donors(by_id, old by_id)
  claim has_same_turns(by_id, old by_id) and has_same_miscounts(by_id, old by_id)
  claim every donor: Id, id: Id {
    leads(by_id, donor, id)
      == (leads(old by_id, donor, id) and not (id == follower and donors.has(donor)))
  }

  for at, donor in donors {
    invariant has_same_locks(by_id, old by_id) and has_same_donors(by_id, old by_id)
    invariant has_same_turns(by_id, old by_id) and has_same_miscounts(by_id, old by_id)
    invariant every other: Id, id: Id {
      leads(by_id, other, id)
        == (leads(old by_id, other, id) and not (id == follower and donors[..at].has(other)))
    }

    by_id[donor].followers.swap_remove(follower)
  }
}

// Moves these transactions to the back of the order of commits.
fn Transactions.give_turns(edit self, ids: [Id]) {
  proved require is_distinct(ids)
  claim has_same_locks(@by_id, old @by_id) and has_same_donors(@by_id, old @by_id)
  claim every at, id in ids { turn_of(@by_id, id) == old @last_turn + 1 + at }
  claim every id: Id {
    ids.has(id) or turn_of(@by_id, id) == turn_of(old @by_id, id)
  }

  for done, id in ids {
    invariant has_same_locks(@by_id, old @by_id) and has_same_donors(@by_id, old @by_id)
    invariant has_same_followers(@by_id, old @by_id) and has_same_miscounts(@by_id, old @by_id)
    invariant @last_turn == old @last_turn + done
    invariant every at in 0..done { turn_of(@by_id, ids[at]) == old @last_turn + 1 + at }
    invariant every other: Id {
      ids[..done].has(other) or turn_of(@by_id, other) == turn_of(old @by_id, other)
    }

    invariant every other: Id { turn_of(@by_id, other) <= @last_turn }

    @last_turn += 1
    @by_id[id].turn = @last_turn
  }
}

// Ends the wake of a transaction that will lock nothing more, and returns those who were in it.
//
// They don't need to remember it. They're all in its donors' wakes too, so they'll commit no sooner
// than it does, and abort if it does.
fn Transactions.close_wake(edit self, id: Id) -> List<Id> {
  claim is_closing(self, old self, id) and has_same_turns(@by_id, old @by_id)
  claim is_distinct(result)
    and every other: Id { result.has(other) == (old self).follows(other, id) }

  followers = @by_id[id].followers.keys()
  drop_donor(edit @by_id, id, followers)
  @by_id[id].followers.clear()
  @by_id[id].is_held = true

  // Just this wake has gone, so whoever follows a transaction still follows its donors.
  prove every other: Id, donor: Id {
    follows(@by_id, other, donor) == (follows(old @by_id, other, donor) and donor != id)
  }

  followers
}

// Returns a transaction and those of its followers that are held, in the order of commits.
fn Transactions.line_up(self, id: Id, followers: [Id]) -> List<Id> {
  proved require is_distinct(followers) and not followers.has(id)
  claim is_distinct(result) and result.size > 0 and result[0] == id
  claim every other: Id {
    result.has(other) == (other == id or (followers.has(other) and @is_held(other)))
  }

  claim every later in 1..result.size {
    every earlier in 1..later {
      turn_of(@by_id, result[earlier]) <= turn_of(@by_id, result[later])
    }
  }

  held = followers.filter(follower => @by_id[follower].is_held)
  [id] + held.sorted_by(follower => @by_id[follower].turn)
}

// Holds a transaction that asks to commit. Returns the held transactions that this leaves with no
// donor, in the order to commit them.
pub fn Transactions.hold(edit self, id: Id) -> List<Id> {
  require not @by_id[id].is_held
  claim is_closing(self, old self, id)
  claim every later: Id, earlier: Id {
    if (old self).is_behind(later, earlier) { @is_behind(later, earlier) }
  }

  claim every other: Id {
    result.has(other)
      == (@is_held(other)
        and not @has_donor(other)
        and (other == id or (old self).follows(other, id)))
  }

  claim every later in 0..result.size {
    every earlier in 0..later { @turn(result[earlier]) < @turn(result[later]) }
  }

  // Whatever was held in its wake has to commit after it, and so moves to the back with it.
  followers = @close_wake(id)
  in_order = @line_up(id, followers)
  @give_turns(in_order)
  @without_donors(in_order)
}

fn Transactions.without_donors(self, ids: [Id]) -> List<Id> {
  proved require every later in 0..ids.size {
    every earlier in 0..later { @turn(ids[earlier]) < @turn(ids[later]) }
  }

  claim every id: Id { result.has(id) == (ids.has(id) and not @has_donor(id)) }
  claim every later in 0..result.size {
    every earlier in 0..later { @turn(result[earlier]) < @turn(result[later]) }
  }

  ids.filter(id => @by_id[id].donors.is_empty())
}

// Returns the transaction and everything in its wake, oldest first.
pub fn Transactions.with_followers(self, id: Id) -> List<Id> {
  claim every other: Id { result.has(other) == (other == id or @follows(other, id)) }

  [id] + @by_id[id].followers.keys().sorted()
}

// Removes a transaction that's committing or aborting.
pub fn Transactions.end(edit self, id: Id) -> Transaction {
  claim every key: Text { result.locks.has(key) == (old self).has_lock(id, key) }
  claim not @has(id)
  claim every other: Id { other == id or has_same_state(self, old self, other) }
  claim every other: Id, donor: Id {
    @follows(other, donor) == ((old self).follows(other, donor) and other != id and donor != id)
  }

  drop_donor(edit @by_id, id, @by_id[id].followers.keys())
  prove every other: Id, donor: Id {
    follows(@by_id, other, donor) == (follows(old @by_id, other, donor) and donor != id)
  }

  donors = @by_id[id].donors.keys()
  drop_follower(edit @by_id, id, donors)
  prove every donor: Id { miscount(@by_id, donor) == 0 }
  records = @by_id[id].records
  add_to_totals(edit @by_id, donors, -records)
  spec table = @by_id
  prove record_count(table, id) == records
  prove every donor: Id { donors.has(donor) == follows(table, id, donor) }
  prove every donor: Id {
    miscount(table, donor) == if donors.has(donor) { -records } else { 0 }
  }

  prove every donor: Id {
    miscount(table, donor) == if follows(table, id, donor) { -record_count(table, id) } else { 0 }
  }

  transaction = @by_id.swap_remove(id) else panic("a transaction ends once")
  prove every donor: Id {
    wake_total(@by_id, donor)
      == wake_total(table, donor)
        - if follows(table, id, donor) { record_count(table, id) } else { 0 }
  }

  proof empty_wake_has_no_records(table, id)
  prove every donor: Id { miscount(@by_id, donor) == 0 } by { cases donor == id }
  prove every other: Id {
    other == id or identical(@by_id.get(other), table.get(other))
  }

  prove every other: Id {
    is_open(@by_id, other) == (other != id and is_open(old @by_id, other))
  }

  prove every other: Id, donor: Id {
    follows(@by_id, other, donor)
      == (follows(old @by_id, other, donor) and other != id and donor != id)
  }

  prove every other: Id, donor: Id {
    leads(@by_id, donor, other) == (leads(old @by_id, donor, other) and other != id and donor != id)
  }

  transaction
}

proof fn empty_wake_has_no_records(by_id: Table, donor: Id) {
  require every id: Id { not follows(by_id, id, donor) }
  claim wake_total(by_id, donor) == 0
}

// The terms that the claims use.

pub spec fn Transaction.is_used(self, key: Str) -> Bool { @locks.has(key) or @spans.covers(key) }

pub spec fn Transaction.is_donated(self, key: Str) -> Bool {
  @locks.get(key) is some(:donated) or @swept.covers(key)
}

pub spec fn Transactions.has(self, id: Id) -> Bool { @by_id.has(id) }

pub spec fn Transactions.is_open(self, id: Id) -> Bool { is_open(@by_id, id) }

pub spec fn Transactions.is_held(self, id: Id) -> Bool { @has(id) and not @is_open(id) }

pub spec fn Transactions.follows(self, id: Id, donor: Id) -> Bool { follows(@by_id, id, donor) }

pub spec fn Transactions.has_donor(self, id: Id) -> Bool {
  any donor: Id { @follows(id, donor) }
}

pub spec fn Transactions.has_used(self, id: Id, key: Str) -> Bool { has_used(@by_id, id, key) }

pub spec fn Transactions.has_lock(self, id: Id, key: Str) -> Bool { has_lock(@by_id, id, key) }

pub spec fn Transactions.has_donated(self, id: Id, key: Str) -> Bool { is_in_wake(@by_id, id, key) }

pub spec fn Transactions.turn(self, id: Id) -> Int { turn_of(@by_id, id) }

// Counts the records of a transaction and of each one in its wake, whether that's open or held.
pub spec fn Transactions.records_lost(self, id: Id) -> Int {
  record_count(@by_id, id) + wake_total(@by_id, id)
}

// Whether a donor has donated every key that a transaction has used, present or missing.
pub spec fn Transactions.is_within(self, id: Id, donor: Id) -> Bool {
  every used: Text {
    if @has_used(id, used) { @has_donated(donor, used) }
  }
}

// Whether it has donated this key as well.
pub spec fn Transactions.is_inside(self, id: Id, key: Str, donor: Id) -> Bool {
  @has_donated(donor, key) and @is_within(id, donor)
}

pub spec fn Transactions.is_span_inside(self, id: Id, span: Span, donor: Id) -> Bool {
  @is_within(id, donor) and every key: Text {
    if span.has(key) { @has_donated(donor, key) }
  }
}

// Whether `later` is sure to commit after `earlier`, and to be undone if that is.
pub spec fn Transactions.is_behind(self, later: Id, earlier: Id) -> Bool {
  if @is_open(earlier) { return @follows(later, earlier) }

  @has(earlier)
    and (@is_open(later) or (@is_held(later) and @turn(earlier) < @turn(later)))
    and every donor: Id {
      if @follows(earlier, donor) { @follows(later, donor) }
    }
}

// Whether a transaction has the same stage, turn and locks.
pub spec fn has_same_state(now: Transactions, before: Transactions, id: Id) -> Bool {
  now.has(id) == before.has(id)
    and now.is_open(id) == before.is_open(id)
    and now.turn(id) == before.turn(id)
    and every key: Text {
      now.has_used(id, key) == before.has_used(id, key)
        and now.has_lock(id, key) == before.has_lock(id, key)
        and now.has_donated(id, key) == before.has_donated(id, key)
    }
}

spec fn is_unchanged(now: Transactions, before: Transactions, id: Id) -> Bool {
  has_same_state(now, before, id)
    and every donor: Id { now.follows(id, donor) == before.follows(id, donor) }
}

pub spec fn has_same_order(now: Transactions, before: Transactions) -> Bool {
  has_same_donors(now.by_id, before.by_id)
    and has_same_turns(now.by_id, before.by_id)
    and every id: Id {
      now.has(id) == before.has(id) and now.is_open(id) == before.is_open(id)
    }
}

pub spec fn has_same_keys(now: Transactions, before: Transactions) -> Bool {
  every id: Id, key: Text {
    now.has_used(id, key) == before.has_used(id, key)
      and now.has_lock(id, key) == before.has_lock(id, key)
  }
}

pub spec fn has_same_wakes(now: Transactions, before: Transactions) -> Bool {
  every id: Id, key: Text { now.has_donated(id, key) == before.has_donated(id, key) }
}

// Whether this transaction is now held and has no followers, and no other stage or lock has
// changed.
pub spec fn is_closing(now: Transactions, before: Transactions, id: Id) -> Bool {
  now.is_held(id)
    and (every other: Id {
      now.has(other) == before.has(other)
        and now.is_open(other) == (before.is_open(other) and other != id)
    })
    and (every other: Id, key: Text {
      now.has_used(other, key) == before.has_used(other, key)
        and now.has_lock(other, key) == before.has_lock(other, key)
        and now.has_donated(other, key) == before.has_donated(other, key)
    })
    and every other: Id, donor: Id {
      now.follows(other, donor) == (before.follows(other, donor) and donor != id)
    }
}

spec fn is_distinct(ids: [Id]) -> Bool {
  every later in 0..ids.size {
    every earlier in 0..later { ids[earlier] != ids[later] }
  }
}

spec fn record_count(by_id: Table, id: Id) -> Int {
  if by_id.has(id) { by_id[id].records } else { 0 }
}

spec fn wake_total(by_id: Table, donor: Id) -> Int {
  by_id.values().sum(other => if other.donors.has(donor) { other.records } else { 0 })
}

// Returns how far a donor's running total is above the true one.
spec fn miscount(by_id: Table, donor: Id) -> Int {
  (if by_id.has(donor) { by_id[donor].records_in_wake } else { 0 }) - wake_total(by_id, donor)
}

spec fn has_same_miscounts(now: Table, before: Table) -> Bool {
  every donor: Id { miscount(now, donor) == miscount(before, donor) }
}

spec fn turn_of(by_id: Table, id: Id) -> Int {
  if by_id.has(id) { by_id[id].turn } else { 0 }
}

spec fn has_same_turns(now: Table, before: Table) -> Bool {
  every id: Id { turn_of(now, id) == turn_of(before, id) }
}

spec fn is_open(by_id: Table, id: Id) -> Bool { by_id.has(id) and not by_id[id].is_held }

spec fn follows(by_id: Table, id: Id, donor: Id) -> Bool {
  by_id.has(id) and by_id[id].donors.has(donor)
}

spec fn leads(by_id: Table, donor: Id, id: Id) -> Bool {
  by_id.has(donor) and by_id[donor].followers.has(id)
}

spec fn has_used(by_id: Table, id: Id, key: Str) -> Bool {
  by_id.has(id) and by_id[id].is_used(key)
}

spec fn has_lock(by_id: Table, id: Id, key: Str) -> Bool {
  by_id.has(id) and by_id[id].locks.has(key)
}

spec fn is_in_wake(by_id: Table, donor: Id, key: Str) -> Bool {
  by_id.has(donor) and by_id[donor].is_donated(key)
}

spec fn has_same_locks(now: Table, before: Table) -> Bool {
  (every id: Id {
    now.has(id) == before.has(id) and is_open(now, id) == is_open(before, id)
  })
    and every id: Id, key: Text {
      has_used(now, id, key) == has_used(before, id, key)
        and has_lock(now, id, key) == has_lock(before, id, key)
        and is_in_wake(now, id, key) == is_in_wake(before, id, key)
    }
}

spec fn has_same_links(now: Table, before: Table) -> Bool {
  has_same_locks(now, before)
    and has_same_turns(now, before)
    and has_same_donors(now, before)
    and has_same_followers(now, before)
}

spec fn has_same_donors(now: Table, before: Table) -> Bool {
  every id: Id, donor: Id { follows(now, id, donor) == follows(before, id, donor) }
}

spec fn has_same_followers(now: Table, before: Table) -> Bool {
  every donor: Id, id: Id { leads(now, donor, id) == leads(before, donor, id) }
}
