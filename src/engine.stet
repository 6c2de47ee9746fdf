// Locks records for transactions, and keeps what they write apart from the catalog until they
// commit. Nothing here waits: a caller asks what's in a step's way, and tries again later.
part proofs/engine

import ./catalog { Catalog, Change }
import ./groups { ByGroup, Span, key_after }
import ./history { History, Original, Values, after_donation }
import ./key_order
import ./records {
  Records, has_same_catalog, has_same_work, is_access, is_confirmed, is_cover, is_handover,
  is_latest_access, is_outcome,
}
import ./script { Action }
import ./stakes { Part, Stakes }
import ./transactions {
  Id, Transaction, Transactions, has_same_order, has_same_state, has_same_wakes, is_closing,
}

// How many missing keys a transaction's scans may lock one by one, beyond those that they have to.
const spare_locks = 4

// A step can't run until `blocker` lets go of `key`, by donating it or by finishing.
pub data Obstacle {
  blocker: Id,
  key: Text,
  kind: ObstacleKind,
  cause: Text? = none,  // If a scan would have to enter the blocker's wake, a key that makes it.
}

pub type ObstacleKind =
  | locked        // The blocker is using the step's record.
  | outside_wake  // The transaction would be partly in the blocker's wake, and this record isn't.
  | wanted_first  // The blocker was already waiting to write the step's record.

// A step that reads all the keys of a span, apart from any that its transaction has donated.
pub data Scan {
  span: Span,
  record: Text? = none,  // The record that a sweep's step edits, which ends the span.
}

// Reading this key means following this donor, whose abort would undo its latest draft.
pub data DonorStake { donor: Id, key: Text }

pub type Engine {
  pub readonly records: Records,
  pub readonly transactions: Transactions = Transactions.new(),
  scanners: ByGroup<Set<Id>> = Map(),  // The open transactions that have read a span of each group.
  histories: Map<Id, History> = Map(),  // Those of the open transactions that have made an edit.
  stakes: Stakes = Stakes.new(is_started: false),
}
  claim locks_agree(@transactions, @records)
  // An open transaction can be found by each key that it has used, through its lock or its group.
  claim every id: Id, key: Text {
    if @transactions.is_open(id) and @transactions.uses_record(id, key) {
      @transactions.has_lock(id, key) or groups.is_filed(@scanners, key, id)
    }
  }
  claim stakes_agree(@stakes, @transactions, @records)
  // If two transactions have used a record and one wrote it, the second is behind the first.
  claim follows_conflicts(@transactions, @records)
  // Nobody follows a donor for any other reason.
  claim has_causes(@transactions, @records)
  // A commit is only held while it has an open donor.
  claim every id: Id {
    if @transactions.is_held(id) { @transactions.has_donor(id) }
  }
  // A history is an open transaction's, and leads back from just what that has written.
  claim every id: Id {
    if @histories.has(id) { @transactions.is_open(id) }
  }
  claim histories_agree(@histories, @records)
  // A donor never touches a donated record again.
  claim every method {
    every donor: Id, key: Text {
      if (old @transactions).has_donated(donor, key) and @transactions.has(donor) {
        @transactions.has_donated(donor, key)
          and @records.use(donor, key) == (old @records).use(donor, key)
      }
    }
  }
  // A follower stays behind its donor until one of them ends, even once the donor is held.
  claim every method {
    every later: Id, earlier: Id {
      if (old @transactions).is_behind(later, earlier)
          and @transactions.has(later)
          and @transactions.has(earlier) {
        @transactions.is_behind(later, earlier)
      }
    }
  }
  // A held commit stays held, with its work as it was, until it ends.
  claim every method {
    every id: Id, key: Text {
      if (old @transactions).is_held(id) and @transactions.has(id) {
        @transactions.is_held(id) and @records.use(id, key) == (old @records).use(id, key)
      }
    }
  }
  // What a transaction has seen and written only changes by its own accesses, until it ends.
  claim every method except [access, take_back, list, read_span, sweep, commit, abort] {
    every id: Id, key: Text { @records.use(id, key) == (old @records).use(id, key) }
  }
  // Nothing else changes what an open transaction has to undo.
  claim every method except [access, take_back, donate, sweep] {
    every id: Id {
      if @transactions.is_open(id) { @originals(id) == (old self).originals(id) }
    }
  }
  // Only a commit changes the catalog, or adds to what's to be saved.
  claim every method except [commit, take_unsaved] { has_same_catalog(@records, old @records) }

// Nobody sees one record after a bulk edit and another before it, even if they go on to abort.
pub proof fn nobody_sees_half(engine: Engine, reader: Id, bulk: Id, seen: Str, other: Str) {
  require engine.records.comes_before(bulk, reader, seen)
  claim not engine.records.comes_before(reader, bulk, other)

  // Nor can the bulk edit go on to change a record that the reader has used.
  claim if engine.transactions.is_open(bulk) and engine.records.has_used(reader, other) {
    engine.transactions.has_donated(bulk, other)
  }
}

// No listing shows part of a bulk edit. If a transaction sees one key after an open one has written
// it, that one has already donated every key that it has used, so it can't add or delete any.
pub proof fn nobody_lists_half(engine: Engine, reader: Id, bulk: Id, seen: Str, group: Span) {
  require engine.records.comes_before(bulk, reader, seen)
  require every key: Text {
    if group.has(key) { engine.records.has_used(reader, key) }
  }

  claim every key: Text {
    if group.has(key) {
      (if engine.records.has_written(bulk, key) { engine.records.comes_before(bulk, reader, key) })
        and if engine.transactions.is_open(bulk) { engine.transactions.has_donated(bulk, key) }
    }
  }
}

// Every draft belongs to an unfinished transaction, so an abort leaves none of those it undoes.
pub proof fn no_draft_is_left(engine: Engine, id: Id, key: Str) {
  claim if engine.records.has_draft(id, key) { engine.transactions.has(id) }
}

pub fn Engine.new(take catalog: Catalog) -> Engine { Engine { records: Records.new(catalog) } }

pub fn Engine.begin(edit self) -> Id {
  claim @originals(result).is_empty()

  @transactions.begin()
}

// This has to come before the first step on a group.
pub fn Engine.order_keys(edit self) {
  if @stakes.is_started { return }

  @records.order_keys()
  var found = Stakes.new(is_started: true)
  keys = @records.in_use_within(Span.of_group(""))
  for at, key in keys {
    invariant found.is_started and every done: Text, donor: Id {
      if keys[..at].has(done) and rests_on(@transactions, @records, done, donor) {
        found.has(donor, done)
      }
    }

    writer = @records.last_writer(key) else continue
    transaction = @transactions.get(writer)
    found.note_write(writer, transaction.donors, key)
    if transaction.has_donated(key) { found.note_donation(writer, key) }
    if transaction.is_held { found.note_finish(writer) }
  }

  @stakes = found
}

// Whether reading this record now would mean following this donor.
pub fn Engine.reads_follow(self, key: Str, donor: Id) -> Bool {
  claim result == rests_on(@transactions, @records, key, donor)

  writer = @records.last_writer(key) else return false
  transaction = @transactions.get(writer)
  (writer == donor and not transaction.is_held) or transaction.donors.has(donor)
}

// Returns the keys in a span that a transaction has written and not donated, in order.
pub fn Engine.kept_drafts_within(self, id: Id, span: Span) -> List<Text> {
  @stakes.kept_within(id, span)
}

// Whether a span has a key whose latest draft would go if this transaction aborted.
pub fn Engine.has_stake_within(self, id: Id, span: Span) -> Bool {
  Part.all.any(part => @stakes.first_within(id, part, span) is not none)
}

// Returns about how many steps it takes to find whom a scan of this span would follow.
pub fn Engine.scan_cost(self, span: Span) -> Int {
  1 + @records.count_in_use(span, limit: @stakes.count())
}

// Returns the open transactions that have used a key, even if they have since donated it.
fn Engine.users(self, key: Str) -> List<Id> {
  claim every id: Id {
    result.has(id) == (@transactions.is_open(id) and @transactions.uses_record(id, key))
  }

  holders = @records.holders(key)
  if @scanners.is_empty() { return holders }

  var users = Set.of(holders)
  scanners = groups.filed_for(@scanners, key)
  for at, id in scanners {
    invariant every other: Id {
      is_user = @transactions.is_open(other) and @transactions.uses_record(other, key)
      users.has(other) == (holders.has(other) or (scanners[..at].has(other) and is_user))
    }

    scanner = @transactions.get(id)
    if not scanner.is_held and scanner.has_used(key) { users.add(id) }
  }

  users.keys()
}

// Returns the open transactions that this action would have to come after.
fn Engine.rivals(self, id: Id, key: Str, action: Action) -> List<Id> {
  claim every rival: Id {
    @transactions.follows(id, rival)
      or result.has(rival) == depends_on(@transactions, @records, id, key, action, rival)
  }

  if action is not :get { return @users(key).filter(user => user != id) }

  // A read depends on the latest draft, and so on all that its writer depends on.
  writer = @records.last_writer(key) else return []
  prove every earlier: Id, rival: Id {
    if @records.has_written(earlier, key) and goes_with(@transactions, earlier, rival) {
      earlier == writer or @transactions.follows(writer, rival)
    }
  } by {
    prove earlier == writer or @transactions.is_behind(writer, earlier)
  }

  if writer == id { return [] }
  prove every rival: Id {
    depends_on(@transactions, @records, id, key, action, rival)
      == goes_with(@transactions, writer, rival)
  }

  transaction = @transactions.get(writer)
  if transaction.is_held { transaction.donors.keys() } else { transaction.donors.keys() + [writer] }
}

// Returns the donors whose wakes this action would enter, if nothing is in its way.
pub fn Engine.new_donors(self, id: Id, key: Str, action: Action) -> List<Id> {
  claim every donor: Id {
    result.has(donor)
      == (not @transactions.follows(id, donor)
        and depends_on(@transactions, @records, id, key, action, donor))
  }

  donors = @transactions.get(id).donors
  @rivals(id, key, action).filter(rival => not donors.has(rival))
}

pub fn Engine.obstacles(self, id: Id, key: Str, action: Action) -> List<Obstacle> {
  claim result.is_empty() == @allows(id, key, action)

  var obstacles = List<Obstacle>()
  donors = @transactions.get(id).donors
  for donor in donors {
    invariant obstacles.is_empty() == every done: Id {
      if @transactions.follows(id, done) and not _rest.has(done) {
        @transactions.is_inside(id, key, done)
      }
    }

    outside = @transactions.outside_wake(id, key, donor) else continue
    obstacles.push(Obstacle { blocker: donor, key: outside, kind: :outside_wake })
  }

  spec was_empty = obstacles.is_empty()
  rivals = @new_donors(id, key, action)
  for at, rival in rivals {
    invariant obstacles.is_empty()
      == (was_empty and every done in rivals[..at] { @transactions.is_inside(id, key, done) })

    outside = @transactions.outside_wake(id, key, rival) else continue
    kind: ObstacleKind = if outside == key { :locked } else { :outside_wake }
    obstacles.push(Obstacle { blocker: rival, key: outside, kind })
  }

  obstacles
}

// Returns the first key in a span that would make a scan follow this donor, of those that the donor
// has kept, or those that it has donated.
pub fn Engine.first_cause(self, id: Id, span: Span, donor: Id, part: Part) -> Text? {
  claim if result is some(key) { span.has(key) and @is_scan_cause(id, key, donor) }
  claim every key: Text {
    if span.has(key) and @stakes.part_has(donor, part, key) and @is_scan_cause(id, key, donor) {
      result is not none
    }
  }

  scanner = @transactions.get(id)
  var rest = span
  while @stakes.first_within(donor, part, rest) is some(key) {
    invariant every other: Text {
      if rest.has(other) {
        span.has(other)
      } else {
        not (span.has(other)
          and @stakes.part_has(donor, part, other)
          and @is_scan_cause(id, other, donor))
      }
    }

    if not scanner.has_donated(key) and @reads_follow(key, donor) { return key }
    rest = rest.starting_at(try scanner.first_undonated(rest.starting_at(key_after(key))))
  }

  none
}

// Returns enough of a span's keys, in order, to tell whom a scan would follow and what each of
// those has locked against it. That's all the keys in use, or two for each transaction if that's
// fewer.
pub fn Engine.telling_keys(self, id: Id, span: Span) -> List<Text> {
  require @stakes.is_started
  claim every key in result { span.has(key) }
  claim @tells_donors(result, id, span)

  most = 2 * @stakes.count()
  if @records.count_in_use(span, limit: most + 1) <= most { return @records.in_use_within(span) }

  var keys = List<Text>()
  donors = @stakes.ids()
  for at, donor in donors {
    invariant every key in keys { span.has(key) }
    invariant every done: Id, key: Text {
      if donors[..at].has(done) and span.has(key) and @is_scan_cause(id, key, done) {
        any cause in keys { @is_scan_cause(id, cause, done) }
      }
    }

    if @first_cause(id, span, donor, :kept) is some(key) { keys.push(key) }
    if @first_cause(id, span, donor, :donated) is some(key) { keys.push(key) }
  }

  prove @tells_donors(keys, id, span)
  key_order.in_order(keys)
}

// Returns the donors whose wakes this scan would enter, if nothing is in its way. Each comes with
// the first key that it has locked against the scan, or else the first that makes it a donor.
pub fn Engine.scan_donors(self, id: Id, scan: Scan) -> Map<Id, Text> {
  claim every donor: Id {
    result.has(donor)
      == (not @transactions.follows(id, donor)
        and scan_depends_on(@transactions, @records, id, scan, donor))
  }

  claim if scan.record is none { @are_causes(result, id, scan.span) }

  var causes = Map<Id, Text>()
  keys = @telling_keys(id, scan.span)
  for at, key in keys {
    invariant every donor: Id {
      causes.has(donor)
        == (not @transactions.follows(id, donor) and any done in keys[..at] {
          not @transactions.has_donated(id, done)
            and depends_on(@transactions, @records, id, done, :get, donor)
        })
    }

    invariant @are_causes(causes, id, scan.span)

    if not @transactions.get(id).has_donated(key) { @note_causes(edit causes, id, key, :get) }
  }

  // Every kind of edit has the same donors.
  if scan.record is some(key) { @note_causes(edit causes, id, key, :delete) }
  causes
}

fn Engine.note_causes(self, edit causes: Map<Id, Text>, id: Id, key: Str, action: Action) {
  claim every donor: Id {
    causes.has(donor)
      == ((old causes).has(donor)
        or (not @transactions.follows(id, donor)
          and depends_on(@transactions, @records, id, key, action, donor)))
  }

  claim every donor: Id {
    causes.get(donor) == (old causes).get(donor)
      or (causes.get(donor) == key and depends_on(@transactions, @records, id, key, action, donor))
  }

  donors = @new_donors(id, key, action)
  for at, donor in donors {
    invariant every other: Id {
      causes.has(other) == ((old causes).has(other) or donors[..at].has(other))
    }

    wake = @transactions.get(donor)
    if causes.get(donor) is some(cause) and (wake.has_donated(key) or not wake.has_donated(cause)) {
      continue
    }

    causes[donor] = key
  }
}

pub fn Engine.scan_obstacles(self, id: Id, scan: Scan) -> List<Obstacle> {
  claim result.is_empty() == @allows_scan(id, scan)

  var obstacles = List<Obstacle>()
  donors = @transactions.get(id).donors
  for donor in donors {
    invariant obstacles.is_empty() == every done: Id {
      if @transactions.follows(id, done) and not _rest.has(done) {
        @transactions.is_span_inside(id, scan.span, done)
      }
    }

    outside = @transactions.span_outside_wake(id, scan.span, donor) else continue
    obstacles.push(Obstacle { blocker: donor, key: outside, kind: :outside_wake })
  }

  spec was_empty = obstacles.is_empty()
  causes = @scan_donors(id, scan)
  for rival, cause in causes {
    invariant obstacles.is_empty()
      == (was_empty and every done: Id {
        if causes.has(done) and not _rest.has(done) {
          @transactions.is_span_inside(id, scan.span, done)
        }
      })

    outside = @transactions.span_outside_wake(id, scan.span, rival) else continue
    obstacles.push(
      if @transactions.get(rival).has_donated(cause) {
        Obstacle { blocker: rival, key: outside, kind: :outside_wake, cause }
      } else {
        Obstacle { blocker: rival, key: cause, kind: :locked }
      }
    )
  }

  obstacles
}

// Whether a transaction has used a key and kept it, and isn't a donor of this writer's.
pub fn Engine.has_locked(self, id: Id, key: Str, against: Id) -> Bool {
  user = @transactions.get(id)
  user.has_used(key) and not user.has_donated(key) and not @transactions.get(against).donors.has(id)
}

// Whether anyone has used a key and kept it.
pub fn Engine.is_locked(self, key: Str) -> Bool {
  @users(key).any(user => not @transactions.get(user).has_donated(key))
}

pub fn Engine.is_record_locked(self, id: Id, step: Scan) -> Bool {
  key = step.record else return false
  @users(key).any(user => user != id and @has_locked(user, key, against: id))
}

pub fn Engine.has_donated_within(self, id: Id, group: Span) -> Bool {
  donor = @transactions.get(id)
  if donor.has_swept_within(group) { return true }

  // A key that it has donated by name is among its locks, and in use. This goes by the fewer.
  if @records.count_in_use(group, limit: donor.locks.size) < donor.locks.size {
    @records.in_use_within(group).any(key => donor.has_donated(key))
  } else {
    donor.locks.any((key, lock) => lock is :donated and group.has(key))
  }
}

// Reads every key of a group, and returns the records among them, in order.
pub fn Engine.list(edit self, id: Id, group: Span) -> List<(Text, Text)> {
  proved require @transactions.is_open(id) and @allows_scan(id, Scan { span: group })
  claim has_read_span(self, old self, id, group)
  claim has_found(result, old self, id, group)

  @read_span(id, group, @records.present_within(group) + @missing_to_visit(id, group))
}

// Returns the few missing keys that a scan locks one by one, in order. It needs one to enter each
// wake by. It takes the last ones in use too, which give its group a place among its locks, since
// a wait names the latest of those that's outside a wake.
fn Engine.missing_to_visit(self, id: Id, span: Span) -> List<Text> {
  claim every key: Text {
    if result.has(key) { span.has(key) }
  }

  claim every donor: Id, key: Text {
    if span.has(key)
        and @is_scan_cause(id, key, donor)
        and donor != id
        and not @transactions.follows(id, donor) {
      any cause: Text {
        span.has(cause)
          and @is_scan_cause(id, cause, donor)
          and (result.has(cause) or @records.latest(cause) is not none)
      }
    }
  }

  scanner = @transactions.get(id)
  count = max(1, spare_locks - (scanner.locks.size - scanner.records))
  last = @records.last_in_use(
    span,
    count,
    key => not (@records.is_present(key) or scanner.has_donated(key)),
  )
  causes = @scan_donors(id, Scan { span })
  entries = causes.values().filter(key => not @records.is_present(key))
  prove every key in causes.values() { span.has(key) }
  prove every key: Text {
    if (entries + last).has(key) { span.has(key) }
  }

  keys = key_order.in_order(entries + last)
  prove every donor: Id {
    if causes.get(donor) is some(cause) { keys.has(cause) or @records.latest(cause) is not none }
  }

  prove every donor: Id, key: Text {
    if span.has(key) and @is_scan_cause(id, key, donor) and donor != id {
      @transactions.follows(id, donor) or causes.has(donor)
    }
  } by {
    prove @transactions.follows(id, donor)
      or depends_on(@transactions, @records, id, key, :get, donor)
  }

  keys
}

// Reads a span that starts where its group does. It only has to visit `keys`, since the transaction
// has already used the others, or else they're missing and would give it no other donor.
fn Engine.read_span(edit self, id: Id, span: Span, keys: [Text]) -> List<(Text, Text)> {
  proved require @transactions.is_open(id) and @allows_scan(id, Scan { span })
  proved require every key: Text {
    if keys.has(key) {
      span.has(key)
    } else {
      not span.has(key) or @transactions.has_donated(id, key) or @records.latest(key) is none
    }
  }

  proved require @tells_donors(keys, id, span)

  claim has_read_span(self, old self, id, span) and has_found(result, old self, id, span)
  claim has_only_entered(@transactions, old @transactions, id)
  claim identical(@histories, old @histories)

  var found = List<(Text, Text)>()
  for at, key in keys {
    invariant has_only_entered(@transactions, old @transactions, id)
      and @allows_scan(id, Scan { span })
    invariant has_same_catalog(@records, old @records) and identical(@histories, old @histories)
    invariant every any_key: Text { @records.latest(any_key) == (old @records).latest(any_key) }
    invariant every other: Id, any_key: Text {
      if other == id
          and keys[..at].has(any_key)
          and not (old @transactions).has_donated(id, any_key) {
        has_read(@records, old @records, id, any_key)
      } else {
        @records.use(other, any_key) == (old @records).use(other, any_key)
      }
    }

    invariant every any_key: Text, value: Text {
      found.has((any_key, value))
        == (keys[..at].has(any_key)
          and not (old @transactions).has_donated(id, any_key)
          and (old @records).latest(any_key) == value)
    }

    invariant every done: Text, donor: Id {
      if keys[..at].has(done) and (old self).is_scan_cause(id, done, donor) and donor != id {
        @transactions.follows(id, donor)
      }
    }

    prove every other: Text {
      keys[..at + 1].has(other) == (keys[..at].has(other) or other == key)
    }

    if @transactions.get(id).has_donated(key) { continue }
    spec before = self
    value = @access(id, key, :get, is_record: @records.is_present(key))
    proof access_keeps_scan(before, self, id, Scan { span }, key, :get, value)
    proof read_follows_drafts(old self, before, self, id, key)
    if value is some(text) { found.push((key, text)) }
  }

  spec table = @transactions
  spec work = @records

  proof kept_keys_are_latest(old self, id)
  prove every key: Text {
    if span.has(key) and not keys.has(key) and (old @records).has_used(id, key) {
      (old @transactions).has_donated(id, key) or has_read(work, old @records, id, key)
    }
  }

  prove every writer: Id, key: Text {
    work.has_written(writer, key) == (old @records).has_written(writer, key)
  }

  prove every key: Text, donor: Id {
    if span.has(key) and not work.has_used(id, key) and rests_on(table, work, key, donor) {
      donor == id or table.follows(id, donor)
    }
  } by {
    prove donor == id or table.follows(id, donor) or (old self).is_scan_cause(id, key, donor)
  }

  @transactions.cover(id, span)
  @records.cover(id, span)
  proof cover_keeps_sound(table, work, @transactions, @records, id, span)
  groups.file(edit @scanners, span.prefix, id)
  found
}

// Returns a sweep's next step. That ends at the group's first record that the transaction hasn't
// donated, or else at the group's end.
pub fn Engine.next_in_sweep(self, id: Id, group: Span) -> Scan {
  require group.start == group.prefix
  claim @is_sweep_step(id, result)

  // It has just the group's keys up to its record, apart from any that have been donated.
  claim every key: Text {
    is_due = group.has(key) and not (result.record is some(record) and record < key)
    (result.span.has(key) and not @transactions.has_donated(id, key))
      == (is_due and not @transactions.has_donated(id, key))
  }

  start = @transactions.get(id).first_undonated(group)
    else return Scan { span: group.before(group.start) }
  rest = group.starting_at(start)
  key = @first_undonated_record(id, rest) else return Scan { span: rest }
  Scan { span: rest.through(key), record: key }
}

pub fn Engine.first_undonated_record(self, id: Id, span: Span) -> Text? {
  claim if result is some(first) {
    span.has(first)
      and not @transactions.has_donated(id, first)
      and @records.latest(first) is not none
  }

  claim every key: Text {
    if span.has(key)
        and not @transactions.has_donated(id, key)
        and @records.latest(key) is not none {
      result is some(first) and first <= key
    }
  }

  sweeper = @transactions.get(id)
  var rest = span
  while @records.first_present(rest) is some(key) {
    invariant rest.until == span.until and span.start <= rest.start
    invariant every earlier: Text {
      if span.has(earlier) and earlier < rest.start {
        @transactions.has_donated(id, earlier) or @records.latest(earlier) is none
      }
    }

    if not sweeper.has_donated(key) { return key }
    rest = rest.starting_at(try sweeper.first_undonated(rest.starting_at(key)))
  }

  none
}

// Takes a sweep's step, and returns the value that its record then has.
pub fn Engine.sweep(edit self, id: Id, step: Scan, action: Action) -> Text? {
  proved require @transactions.is_open(id) and @is_sweep_step(id, step) and @allows_scan(id, step)

  // It edits its record once, finds its other keys missing, and touches nothing else.
  claim every other: Id, key: Text {
    if other != id or not step.span.has(key) or (old @transactions).has_donated(id, key) {
      @records.use(other, key) == (old @records).use(other, key)
    } else if key == step.record {
      has_acted(@records, old @records, id, key, action, result)
    } else {
      has_acted(@records, old @records, id, key, :get, none)
    }
  }

  claim every other: Id, key: Text {
    @transactions.has_donated(other, key)
      == ((old @transactions).has_donated(other, key) or (other == id and step.span.has(key)))
  }

  // Its edit is donated, so the earlier ones are out of reach.
  claim if step.record is some(key) and action is not :get {
    has_originals(self, old self, id, [Original { key, value: (old @records).latest(key) }])
  }

  claim if step.record is none { identical(@histories, old @histories) }

  var value: Text? = none
  if step.record is some(key) {
    value = @access(id, key, action)
    proof access_keeps_scan(old self, self, id, step, key, action, value)
    spec edited = self
    @donate(id, key)
    proof donation_keeps_scan(edited, self, id, step.span)
  }

  swept = step.span.from_first_key()
  prove every key: Text {
    @transactions.has_donated(id, key)
      == ((old @transactions).has_donated(id, key) or key == step.record)
  }

  proof donated_keys_add_nothing(self, id, step.span, swept)
  _ = @read_span(id, swept, @missing_to_visit(id, step.span))
  @transactions.donate_span(id, swept)
  @stakes.note_span_donation(id, step.span)
  value
}

// Locks the record, acts on it, and returns the value that it then has.
pub fn Engine.access(edit self, id: Id, key: Str, action: Action, is_record: Bool = true) -> Text? {
  proved require @allows(id, key, action)
  proved require @transactions.is_open(id) and not @transactions.has_donated(id, key)
  claim is_access(@records, old @records, id, key, action, result)
  claim is_latest_access(@records, old @records, key, action, result)
  claim has_entered(@transactions, old @transactions, old @records, id, key, action)
  claim has_same_wakes(@transactions, old @transactions)

  // Every edit can be taken back, even one that changes nothing.
  claim if action is :get { identical(@histories, old @histories) }
  claim if action is not :get { has_noted_edit(self, old self, id, key) }

  donors = @new_donors(id, key, action)
  spec before = @transactions
  spec work = @records

  // allow(slow-guard): It checks the wake rule, with one lookup for each donor.
  @transactions.lock(id, key, is_record)

  proof may_enter(before, work, id, key, action, donors)

  // allow(slow-guard): It checks the wake rule, and only runs once for each wake that's entered.
  @transactions.enter_wakes(id, donors)
  value = act(edit @records, edit @histories, id, key, action)
  if action is not :get { @stakes.note_write(id, @transactions.get(id).donors, key) }
  proof access_keeps_order(before, work, @transactions, @records, id, key, action, value)
  proof access_keeps_causes(before, work, @transactions, @records, id, key, action, value)
  value
}

// Acts on a record, and if that's an edit, notes how to take it back.
fn act(
  edit records: Records,
  edit histories: Map<Id, History>,
  id: Id,
  key: Str,
  action: Action,
) -> Text? {
  proved require histories_agree(histories, records)
  proved require every other: Id { not records.comes_before(id, other, key) }
  claim histories_agree(histories, records) and has_same_catalog(records, old records)
  claim is_access(records, old records, id, key, action, result)
  claim is_latest_access(records, old records, key, action, result)
  claim every other: Id, any_key: Text {
    records.is_holder(other, any_key)
      == ((old records).is_holder(other, any_key) or (other == id and any_key == key))
  }

  claim if action is :get {
    identical(histories, old histories)
  } else {
    original = Original { key, value: (old records).latest(key) }
    originals_of(histories, id) == originals_of(old histories, id) + [original]
  }

  claim every other: Id {
    other == id or identical(histories.get(other), (old histories).get(other))
  }

  if action is :get { return records.access(id, key, action) }

  spec before = records.latest(key)
  spec found = if records.use(id, key) is some(use) { use.found } else { before }
  reversal = records.reversal(id, key, action)
  value = records.access(id, key, action)
  edit edits = histories.get_or_insert(id, History.new())
  edits.push(key, reversal, proof_only(before), proof_only(Values { found, left: value }))
  value
}

// Returns the key of a transaction's latest edit that hasn't been taken back.
pub fn Engine.last_edited(self, id: Id) -> Text? {
  claim result == @originals(id).last()?.key

  (try @histories.get(id)).last()?.key
}

// Takes that edit back, and returns the value that its record then has. Nothing can be in the way,
// since the transaction has had the record to itself ever since.
pub fn Engine.take_back(edit self, id: Id) -> Text? {
  spec originals = (old self).originals(id)
  proved require @originals(id).last() is some(latest)
    and not @transactions.has_donated(id, latest.key)

  // It changes that record alone, to just what it was before the edit. That's then what the
  // transaction has left there, which is all that its commit gives the catalog.
  claim originals.last() is some(original)
    and result == original.value
    and is_access(@records, old @records, id, original.key, retyping(result), result)
    and is_latest_access(@records, old @records, original.key, retyping(result), result)
  claim has_originals(self, old self, id, originals[..originals.size - 1])

  // It frees no lock, and enters or leaves no wake.
  claim identical(@transactions, old @transactions)

  last = @histories[id].pop()
  action = retyping(@records.reversed(last.key, last.reversal))
  spec table = @transactions
  spec work = @records
  proof writer_is_last(table, work, id, last.key, action)
  value = @records.access(id, last.key, action)
  proof access_keeps_order(table, work, table, @records, id, last.key, action, value)
  proof access_keeps_causes(table, work, table, @records, id, last.key, action, value)
  value
}

fn retyping(take value: Text?) -> Action {
  if value is some(text) { :put(text) } else { :delete }
}

pub fn Engine.donate(edit self, id: Id, key: Str) {
  proved require @transactions.is_open(id) and @transactions.uses_record(id, key)
  proved require not @transactions.has_donated(id, key)
  claim has_same_order(@transactions, old @transactions)
  claim every any_key: Text { @records.latest(any_key) == (old @records).latest(any_key) }
  claim every other: Id, any_key: Text {
    @transactions.has_donated(other, any_key)
      == ((old @transactions).has_donated(other, any_key) or (other == id and any_key == key))
  }

  claim has_originals(self, old self, id, after_donation((old self).originals(id), key))

  // A missing key that was only read as part of a group counts as a record, now that it's named.
  if @transactions.get(id).locks.get(key) is none | some(:passed) {
    // allow(slow-guard): It checks the wake rule, with one lookup for each donor.
    @transactions.lock(id, key, is_record: true)
    @records.hold(id, key)
  }

  @transactions.donate(id, key)
  @stakes.note_donation(id, key)
  if edit @histories.get(id) is some(edits) { edits.note_donation(key) }
}

// Forgets the groups that a transaction has read, as it asks to commit or is undone.
fn drop_scanner(edit scanners: ByGroup<Set<Id>>, id: Id, transaction: Transaction) {
  claim every other: Id, key: Text {
    if groups.is_filed(old scanners, key, other) and other != id {
      groups.is_filed(scanners, key, other)
    }
  }

  for _, span in transaction.spans.by_group { groups.unfile(edit scanners, span.prefix, id) }
}

// Asks to commit, and returns the transactions that commit now, in order. If this one is in a wake,
// there are none: it's held, and others in that wake may build on its drafts meanwhile.
pub fn Engine.commit(edit self, id: Id) -> List<Id> {
  spec table = old @transactions
  spec work = old @records

  // Those that commit have asked to, and have no donor that hasn't.
  claim every other: Id {
    result.has(other)
      == ((other == id or table.is_held(other)) and every donor: Id {
        if table.follows(other, donor) { donor == id }
      })
  }

  claim every other: Id {
    @transactions.has(other) == (table.has(other) and not result.has(other))
  }

  // Nobody commits ahead of a donor, or of work that it came after.
  claim every at, each_id in result {
    every other: Id {
      if table.is_behind(each_id, other) { result[..at].has(other) }
    }
  }

  claim every at, each_id in result {
    every other: Id, key: Text {
      if work.comes_before(other, each_id, key) { result[..at].has(other) }
    }
  }

  // They could have run one at a time, now and in this order.
  claim every at, each_id in result {
    every key: Text {
      if work.use(each_id, key) is some(use) { use.found == value_after(work, result[..at], key) }
    }
  }

  claim every key: Text {
    @records.catalog.values.get(key) == value_after(work, result, key)
  }

  claim is_work_without(@records, work, result) and identical(@records.saved, work.saved)

  drop_scanner(edit @scanners, id, @transactions.get(id))
  @histories.swap_remove(id)
  @stakes.note_finish(id)
  @records.release(id, @transactions.get(id).locks)
  committing = @transactions.hold(id)
  proof hold_keeps_sound(table, work, @transactions, @records, id)
  proof commits_in_order(table, work, @transactions, id, committing)

  confirm_all(edit @transactions, edit @records, committing)
  committing
}

fn confirm_all(edit table: Transactions, edit records: Records, ids: [Id]) {
  spec work = old records
  proved require is_sound(table, records)
  proved require every id in ids { table.is_held(id) and not table.has_donor(id) }
  proved require every at, id in ids {
    not ids[..at].has(id) and every other: Id, key: Text {
      if records.comes_before(other, id, key) { ids[..at].has(other) }
    }
  }

  claim is_sound(table, records) and identical(records.saved, work.saved)
  claim is_table_without(table, old table, ids) and is_work_without(records, work, ids)
  claim every at, id in ids {
    every key: Text {
      if work.use(id, key) is some(use) { use.found == value_after(work, ids[..at], key) }
    }
  }

  claim every key: Text {
    records.catalog.values.get(key) == value_after(work, ids, key)
  }

  for done, id in ids {
    invariant is_table_without(table, old table, ids[..done])
      and is_work_without(records, work, ids[..done])
    invariant every at in 0..done {
      every key: Text {
        if work.use(ids[at], key) is some(use) { use.found == value_after(work, ids[..at], key) }
      }
    }

    invariant every key: Text {
      records.catalog.values.get(key) == value_after(work, ids[..done], key)
    }

    prove every key: Text { records.use(id, key) == work.use(id, key) }
    confirm(edit table, edit records, id)
    prove every other: Id {
      ids[..done + 1].has(other) == (ids[..done].has(other) or other == id)
    }
  }
}

fn confirm(edit table: Transactions, edit records: Records, id: Id) {
  require table.get(id).is_held and table.get(id).donors.is_empty()
  proved require table.is_held(id) and not table.has_donor(id)
  proved require is_sound(table, records)
  proved require every other: Id, key: Text { not records.comes_before(other, id, key) }
  claim is_sound(table, records) and is_table_without(table, old table, [id])
  claim every key: Text { is_confirmed(records, old records, id, key) }
  claim identical(records.saved, (old records).saved)

  records.confirm(id, table.end(id).locks)
  prove is_work_without(records, old records, [id])
  proof removal_keeps_sound(old table, old records, table, records, [id])
}

// Undoes an open transaction and everything in its wake. Returns the stakes that other donors lose
// with those drafts, which may take them out of a waiting reader's way.
pub fn Engine.abort(edit self, id: Id) -> List<DonorStake> {
  spec table = old @transactions
  spec work = old @records
  require not @transactions.get(id).is_held
  claim every other: Id {
    @transactions.has(other) == (table.has(other) and other != id and not table.follows(other, id))
  }

  claim every other: Id, key: Text {
    @records.use(other, key) == if @transactions.has(other) { work.use(other, key) } else { none }
  }

  // Nothing is left that saw or built on what was undone.
  claim every first: Id, second: Id, key: Text {
    if work.comes_before(first, second, key) and @transactions.has(second) {
      @transactions.has(first)
    }
  }

  ids = @transactions.with_followers(id)
  at_risk = ids.flat_map(each_id => @stakes_outlasting(each_id, id))
  for done, each_id in ids {
    invariant every other: Id, key: Text {
      if groups.is_filed(old @scanners, key, other) and not ids.has(other) {
        groups.is_filed(@scanners, key, other)
      }
    }

    invariant every other: Id {
      identical(
        @histories.get(other),
        if ids[..done].has(other) { none } else { (old @histories).get(other) },
      )
    }

    invariant @stakes.is_started == (old @stakes).is_started and every other: Id, key: Text {
      if (old @stakes).has(other, key) and not ids.has(other) { @stakes.has(other, key) }
    }

    drop_scanner(edit @scanners, each_id, @transactions.get(each_id))
    @histories.swap_remove(each_id)
    @stakes.note_finish(each_id)
  }

  undo_all(edit @transactions, edit @records, ids)
  proof removal_keeps_sound(table, work, @transactions, @records, ids)
  proof removal_keeps_stakes(table, work, @transactions, @records, ids)
  @drop_lapsed(at_risk)
}

// Returns the stakes in a follower's keys of those of its donors that this abort leaves open.
fn Engine.stakes_outlasting(self, id: Id, aborting: Id) -> List<DonorStake> {
  follower = @transactions.get(id)
  donors = follower.donors.keys().filter(donor => {
    donor != aborting and not @transactions.get(donor).donors.has(aborting)
  })

  donors.flat_map(donor => {
    follower.locks.filter_map((key, _) => {
      if @reads_follow(key, donor) { DonorStake { donor, key } } else { none }
    })
  })
}

// Forgets those of these stakes that have no draft left, and returns them.
fn Engine.drop_lapsed(edit self, at_risk: [DonorStake]) -> List<DonorStake> {
  var lapsed = List<DonorStake>()
  for stake in at_risk {
    invariant stakes_agree(@stakes, @transactions, @records)

    if @reads_follow(stake.key, stake.donor) { continue }
    @stakes.remove(stake.donor, stake.key)
    lapsed.push(stake)
  }

  lapsed
}

fn undo_all(edit table: Transactions, edit records: Records, ids: [Id]) {
  spec work = old records
  proved require locks_agree(table, records)
  proved require every first: Id, second: Id, key: Text {
    if records.comes_before(first, second, key) and ids.has(first) { ids.has(second) }
  }

  claim is_table_without(table, old table, ids) and is_work_without(records, work, ids)
  claim every id: Id, key: Text {
    records.is_holder(id, key) == (work.is_holder(id, key) and not ids.has(id))
  }

  claim has_same_catalog(records, work)

  undone = Set.of(ids)
  for done, id in ids {
    invariant is_table_without(table, old table, ids[..done])
    invariant every other: Id, key: Text {
      records.is_holder(other, key) == (work.is_holder(other, key) and not ids[..done].has(other))
    }

    invariant every other: Id, key: Text {
      if records.has_used(other, key) {
        records.use(other, key) == work.use(other, key) and not ids[..done].has(other)
      } else {
        ids.has(other) or not work.has_used(other, key)
      }
    }

    prove every other: Id {
      ids[..done + 1].has(other) == (ids[..done].has(other) or other == id)
    }

    transaction = table.end(id)

    records.release(id, transaction.locks)
    records.undo(undone, transaction.locks)
  }
}

// Returns what has been committed since the last call, in order.
pub fn Engine.take_unsaved(edit self) -> List<Change> {
  claim is_handover(@records, old @records, result)

  @records.take_unsaved()
}

// The terms that the claims use.

// Whether the two agree on who has used each record, and on which of those are open.
spec fn locks_agree(table: Transactions, records: Records) -> Bool {
  every id: Id, key: Text {
    records.has_used(id, key) == table.uses_record(id, key)
      and records.is_holder(id, key) == (table.is_open(id) and table.has_lock(id, key))
      and if records.has_written(id, key) { table.has_lock(id, key) }
  }
}

spec fn histories_agree(histories: Map<Id, History>, records: Records) -> Bool {
  every id: Id, key: Text {
    if histories.get(id) is some(edits) and edits.expected(key) is some(values) {
      records.written(id, key) == values
    }
  }
}

// Returns what a transaction's undos would restore, with the next one last.
pub spec fn Engine.originals(self, id: Id) -> [Original] { originals_of(@histories, id) }

spec fn originals_of(histories: Map<Id, History>, id: Id) -> [Original] {
  if histories.get(id) is some(edits) { edits.originals } else { [] }
}

// Whether those are now as given for this transaction, and as they were for the others.
spec fn has_originals(now: Engine, before: Engine, id: Id, originals: [Original]) -> Bool {
  every other: Id {
    now.originals(other) == if other == id { originals } else { before.originals(other) }
  }
}

// Whether its next undo would restore what this record was, and the rest are as they were.
spec fn has_noted_edit(now: Engine, before: Engine, id: Id, key: Str) -> Bool {
  original = Original { key, value: before.records.latest(key) }
  has_originals(now, before, id, before.originals(id) + [original])
}

spec fn follows_conflicts(table: Transactions, records: Records) -> Bool {
  every first: Id, second: Id, key: Text {
    if records.comes_before(first, second, key) { table.is_behind(second, first) }
  }
}

// Whether a transaction's work would be undone if this open one aborted.
spec fn goes_with(table: Transactions, id: Id, donor: Id) -> Bool {
  (id == donor and table.is_open(donor)) or table.follows(id, donor)
}

// Whether a record has a draft that would be undone if this open transaction aborted.
spec fn rests_on(table: Transactions, records: Records, key: Str, donor: Id) -> Bool {
  any writer: Id {
    records.has_written(writer, key) and goes_with(table, writer, donor)
  }
}

spec fn stakes_agree(kept: Stakes, table: Transactions, records: Records) -> Bool {
  every key: Text, donor: Id {
    if kept.is_started and rests_on(table, records, key, donor) { kept.has(donor, key) }
  }
}

// Whether a scan would come after this open transaction's work by reading this key.
pub spec fn Engine.is_scan_cause(self, id: Id, key: Str, donor: Id) -> Bool {
  not @transactions.has_donated(id, key) and rests_on(@transactions, @records, key, donor)
}

spec fn Engine.are_causes(self, causes: Map<Id, Text>, id: Id, span: Span) -> Bool {
  every donor: Id {
    if causes.get(donor) is some(key) { span.has(key) and @is_scan_cause(id, key, donor) }
  }
}

// Whether reading these keys would give a scan every donor that its span would.
pub spec fn Engine.tells_donors(self, keys: [Text], id: Id, span: Span) -> Bool {
  every donor: Id, key: Text {
    if span.has(key)
        and @is_scan_cause(id, key, donor)
        and donor != id
        and not @transactions.follows(id, donor) {
      any cause in keys { @is_scan_cause(id, cause, donor) }
    }
  }
}

// Whether an access would come after an open transaction, or after work that goes with it.
spec fn depends_on(
  table: Transactions,
  records: Records,
  id: Id,
  key: Str,
  action: Action,
  donor: Id,
) -> Bool {
  if action is not :get {
    return donor != id and table.is_open(donor) and table.uses_record(donor, key)
  }

  any writer: Id {
    records.has_written(writer, key) and writer != id and goes_with(table, writer, donor)
  }
}

// Whether an access would leave a transaction inside every wake that it's in, or has to enter.
pub spec fn Engine.allows(self, id: Id, key: Str, action: Action) -> Bool {
  every donor: Id {
    if @transactions.follows(id, donor)
        or depends_on(@transactions, @records, id, key, action, donor) {
      @transactions.is_inside(id, key, donor)
    }
  }
}

spec fn scan_depends_on(
  table: Transactions,
  records: Records,
  id: Id,
  scan: Scan,
  donor: Id,
) -> Bool {
  (scan.record is some(key) and depends_on(table, records, id, key, :delete, donor))
    or any key: Text {
      scan.span.has(key)
        and not table.has_donated(id, key)
        and depends_on(table, records, id, key, :get, donor)
    }
}

// The same as `allows`, for all of a scan's keys at once.
pub spec fn Engine.allows_scan(self, id: Id, scan: Scan) -> Bool {
  every donor: Id {
    if @transactions.follows(id, donor)
        or scan_depends_on(@transactions, @records, id, scan, donor) {
      @transactions.is_span_inside(id, scan.span, donor)
    }
  }
}

// Whether a step carries on from what its transaction has donated, and has no record but its own.
pub spec fn Engine.is_sweep_step(self, id: Id, step: Scan) -> Bool {
  (if step.record is some(key) {
    step.span.has(key)
      and not @transactions.has_donated(id, key)
      and @records.latest(key) is not none
  })
    and every key: Text {
      if step.span.from_first_key().has(key) and not @transactions.has_donated(id, key) {
        step.span.has(key) and (key == step.record or @records.latest(key) is none)
      }
    }
}

// Whether a transaction has acted on a key's latest value, and left this one. If that's its first
// use of the key, the latest is what it found, and what the catalog will have when it commits.
spec fn has_acted(
  now: Records,
  before: Records,
  id: Id,
  key: Str,
  action: Action,
  value: Text?,
) -> Bool {
  now.use(id, key) is some(use)
    and is_outcome(action, before.latest(key), value)
    and use.left == value
    and use.has_written == (before.has_written(id, key) or action is not :get)
    and use.found
      == if before.use(id, key) is some(earlier) { earlier.found } else { before.latest(key) }
}

spec fn has_read(now: Records, before: Records, id: Id, key: Str) -> Bool {
  has_acted(now, before, id, key, :get, before.latest(key))
}

// Whether the only work that's been done is to read each key of a span that hadn't been donated.
spec fn has_read_span(now: Engine, before: Engine, id: Id, span: Span) -> Bool {
  every other: Id, key: Text {
    if other == id and span.has(key) and not before.transactions.has_donated(id, key) {
      has_read(now.records, before.records, id, key)
    } else {
      now.records.use(other, key) == before.records.use(other, key)
    }
  }
}

// Whether these are just the records among those keys, with their latest values.
spec fn has_found(found: [(Text, Text)], engine: Engine, id: Id, span: Span) -> Bool {
  every key: Text, value: Text {
    found.has((key, value))
      == (span.has(key)
        and not engine.transactions.has_donated(id, key)
        and engine.records.latest(key) == value)
  }
}

// Whether a transaction wrote a draft that goes with this donor, or came after one.
spec fn is_cause(
  table: Transactions,
  records: Records,
  id: Id,
  donor: Id,
  key: Str,
  writer: Id,
) -> Bool {
  records.has_written(writer, key)
    and (writer == id or records.comes_before(writer, id, key))
    and goes_with(table, writer, donor)
}

spec fn has_cause(table: Transactions, records: Records, id: Id, donor: Id) -> Bool {
  any key: Text, writer: Id { is_cause(table, records, id, donor, key, writer) }
}

spec fn has_causes(table: Transactions, records: Records) -> Bool {
  every id: Id, donor: Id {
    if table.follows(id, donor) { has_cause(table, records, id, donor) }
  }
}

// Returns a record's value after these transactions have each left their work in the catalog.
spec fn value_after(records: Records, ids: [Id], key: Str) -> Text? {
  last = ids.last() else return records.catalog.values.get(key)
  if records.use(last, key) is some(use) {
    use.left
  } else {
    value_after(records, ids[..ids.size - 1], key)
  }
}

spec fn is_table_without(now: Transactions, before: Transactions, ids: [Id]) -> Bool {
  (every id: Id {
    if ids.has(id) { not now.has(id) } else { has_same_state(now, before, id) }
  })
    and every id: Id, donor: Id {
      now.follows(id, donor)
        == (before.follows(id, donor) and not ids.has(id) and not ids.has(donor))
    }
}

spec fn is_work_without(now: Records, before: Records, ids: [Id]) -> Bool {
  every id: Id, key: Text {
    now.use(id, key) == if ids.has(id) { none } else { before.use(id, key) }
  }
}

spec fn is_sound(table: Transactions, records: Records) -> Bool {
  locks_agree(table, records) and follows_conflicts(table, records) and has_causes(table, records)
}
