// Runs random scripts, and judges each event by the rules in NOTES.md. The auditor is slow and
// plain: it keeps every conflict that there has ever been, and uses none of the engine's code.
// It treats a group as a list of single keys, with one to stand for each run of keys that no script
// names.
import random
import ./catalog { Catalog, Change }
import ./engine { ObstacleKind }
import ./events { AbortCause, Event, Refusal, Status, WaitReason }
import ./groups { Span }
import ./script { Action, Step, Sweep }
import ./session { Session }
import ./tally { Tally }

// Transactions are numbered as they begin, since a name can be used again.
type Number = Int

const grouped_keys: List<Text> = ["coat", "d", "d/1", "d/2", "d/3", "hat"]
const prefixes: List<Text> = ["", "", "d", "d/", "d/", "d/2", "h"]

// A run of keys starts at a group's first key, just after a group, or just after a named key.
const all_keys: List<Text> = [
  "", "belt", "belt!", "coat", "coat!", "d", "d!", "d/", "d/1", "d/1!", "d/2", "d/2!", "d/3",
  "d/3!", "d0", "dress", "dress!", "e", "h", "hat", "hat!", "i", "sock", "sock!",
]

fn keys_of(prefix: Str) -> List<Text> { all_keys.filter(key => key.starts_with(prefix)) }

type Stage = open | held | committed | aborted

// What the auditor knows of one transaction.
data Account {
  name: Text,
  label: Text,
  stage: Stage = :open,
  done: List<(Text, Action, Text?)> = [],  // Each access, with the value that was reported.
  edits: List<(Text, Text?)> = [],  // Those not taken back, each with what its record was before.
  used: Set<Text> = Set(),
  records: Set<Text> = Set(),  // The keys that it has named, and the records that it has found.
  grouped: Set<(Text, Text)> = Set(),  // Each key that it has listed or swept, with the group.
  donated: Set<Text> = Set(),
  comes_after: Set<Number> = Set(),  // Those whose earlier accesses conflict with its own.
}

data Line { number: Int, step: Step, has_waited: Bool = false, swept: Int = 0 }

// What a line's next step does, all at once. A write comes last.
data Need { line: Line, accesses: List<(Text, Action)>, group: Text? = none }

// Whom a step has to wait for, with the key to name unless it's at the edge of a wake.
data Blocker { number: Number, kind: ObstacleKind, key: Text? = none }

// A kind of random script: steps on single keys, with listings and sweeps too, or with undos.
type Mix = keys | groups | undos

// What a script may happen to try, and the kind of script that has to try it often. A test counts
// these, to be sure that its scripts are hard enough.
table Sight                   | mix: Mix {
  three_wakes                 | :keys
  name_used_again             | :keys
  third_label                 | :keys
  label_after_first_ended     | :keys
  second_builds_on_first      | :keys
  second_commits_first        | :keys
  refused_while_first_is_held | :keys
  unfinished_wake             | :keys
  wait_avoided                | :keys
  wait_cut_short              | :keys
  reader_in_line              | :keys
  status_of_waiter            | :keys
  deadlock_by_wake            | :keys
  deadlock_by_records         | :keys
  deadlock_by_age             | :keys
  victim_had_more_followers   | :keys
  cycle_closed_by_write       | :keys
  listing_in_wake             | :groups
  listing_at_edge             | :groups
  listing_behind_writer       | :groups
  listing_refused             | :groups
  write_waits_for_listing     | :groups
  addition_in_wake            | :groups
  addition_swept              | :groups
  sweep_in_wake               | :groups
  sweep_waits_for_missing_key | :groups
  sweep_behind_writer         | :groups
  reader_behind_sweep         | :groups
  sweep_passes_donation       | :groups
  sweep_aborted_midway        | :groups
  line_runs_within_sweep      | :groups
  finished_sweep_commits      | :groups
  missing_key_donated_by_name | :groups
  deadlock_with_listing       | :groups
  deadlock_with_sweep         | :groups
  nothing_to_undo             | :undos
  edit_was_donated            | :undos
  undo_in_wake                | :undos
  undo_by_donor               | :undos
  undo_was_queued             | :undos
  undo_to_own_edit            | :undos
  undo_moves_waiting_sweep    | :undos
}

// The totals that the accounts don't give.
data Counts {
  held: Int = 0,
  refused: Int = 0,
  waits: Int = 0,
  cut_short: Int = 0,
  avoided: Int = 0,
}

data Auditor {
  serial: Map<Text, Text>,  // What running the commits one at a time gives.
  saved: Map<Text, Text>,   // What the changes for the store add up to.
  initial: Map<Text, Text>,
  writes: List<(Number, Text, Text?)> = [],
  accounts: List<Account> = [],
  lines_read: Int = 0,
  begun: Map<Text, Int> = Map(),          // For each name, since it last had nothing unfinished.
  to_do: Map<Text, Deque<Line>> = Map(),  // Each name's lines that haven't been answered.
  kill: (Int, Text)? = none,              // A kill's line and name, until it's answered.
  last_aborted: Number? = none,           // The last that didn't just go with its donor.
  entry: Event? = none,                   // An entry to a wake, until its access is reported.
  listing: List<Event> = [],              // A listing's records, until its close is reported.
  donation: Event? = none,                // What has to follow a sweep's edit.
  finished: Set<(Number, Text)> = Set(),  // Each finished sweep, with its prefix.
  counts: Counts = Counts {},
  tally: Tally = Tally.new(),  // The program's own totals, which are being judged.
  has_forced_abort: Bool = false,
  has_ended: Bool = false,
  sights: Set<Sight> = Set(),
}

fn Account.is_unfinished(self) -> Bool { @stage is :open | :held }

fn Auditor.those(self, matches: fn(Number) -> Bool) -> List<Number> {
  List.filled_by(@accounts.size, number => number).filter(number => matches(number))
}

// Returns the transaction that a script means by this name, unless it has ended.
fn Auditor.latest(self, name: Str) -> Number? {
  number = try @accounts.find_last_where(account => account.name == name)
  if @accounts[number].is_unfinished() { number } else { none }
}

fn Auditor.unfinished_under(self, name: Str) -> List<Number> {
  @those(number => @accounts[number].name == name and @accounts[number].is_unfinished())
}

// Returns the transaction that the report means by this label.
fn Auditor.number(self, label: Str) -> Number {
  found = @those(number => @accounts[number].label == label and @accounts[number].is_unfinished())
  expect found.size == 1  // Rule 9
  found[0]
}

fn name_in(label: Str) -> Str { label.cut(' ').0 }

// Returns the label that an answer to this name's line has to carry.
fn Auditor.label_for(self, name: Str) -> Text {
  if @latest(name) is some(number) { @accounts[number].label } else { name }
}

fn Auditor.conflicts(self, number: Number, key: Str, action: Action) -> List<Number> {
  @those(other => {
    account = @accounts[other]
    other != number and account.is_unfinished() and account.done.any(((used, earlier, _)) => {
      used == key and (action is not :get or earlier is not :get)
    })
  })
}

fn Auditor.all_conflicts(self, number: Number, accesses: [(Text, Action)]) -> List<Number> {
  accesses.flat_map(((key, action)) => @conflicts(number, key, action))
}

// Returns a key's record, going by the last write that hasn't been aborted.
fn Auditor.value(self, key: Str) -> Text? {
  (_, _, value) = @writes.last_where(((writer, written, _)) => {
    written == key and @accounts[writer].stage is not :aborted
  }) else return @initial.get(key)

  value
}

fn Auditor.is_present(self, key: Str) -> Bool { @value(key) is not none }

// Returns these transactions and all that they come after, apart from any that have committed.
fn Auditor.with_ancestors(self, numbers: [Number]) -> List<Number> {
  var found = List<Number>(), left = copy numbers
  while left.pop() is some(number) {
    if found.has(number) or @accounts[number].stage is :committed { continue }
    found.push(number)
    left.append(@accounts[number].comes_after.keys())
  }

  found.sorted()
}

fn Auditor.ancestors(self, number: Number) -> List<Number> {
  @with_ancestors(@accounts[number].comes_after.keys())
}

fn Auditor.donors(self, number: Number) -> List<Number> {
  @ancestors(number).filter(other => @accounts[other].stage is :open)
}

fn Auditor.followers(self, number: Number) -> List<Number> {
  @those(other => @accounts[other].is_unfinished() and @donors(other).has(number))
}

fn Auditor.labels(self, numbers: [Number]) -> List<Text> {
  numbers.map(number => @accounts[number].label)
}

// Returns the open transactions that these accesses would come after.
fn Auditor.donors_after(self, number: Number, accesses: [(Text, Action)]) -> List<Number> {
  earlier = @accounts[number].comes_after.keys() + @all_conflicts(number, accesses)
  @with_ancestors(earlier).filter(other => @accounts[other].stage is :open)
}

// Rule 2: each of those must have donated all that the transaction has used, and these keys too.
// Returns the ones that haven't.
fn Auditor.in_the_way(self, number: Number, accesses: [(Text, Action)]) -> List<Blocker> {
  @donors_after(number, accesses).filter_map(donor => {
    wake = @accounts[donor].donated
    kept = accesses.filter(((key, _)) => not wake.has(key))
    if kept.is_empty() and wake.has_all(@accounts[number].used) { return none }
    locked = kept.first_where(access => @donors_after(number, [access]).has(donor))
    if locked is some((key, _)) and not @donors(number).has(donor) {
      Blocker { number: donor, kind: :locked, key }
    } else {
      Blocker { number: donor, kind: :outside_wake }
    }
  })
}

// Returns what a transaction's next step does, if that uses keys and won't be refused.
fn Auditor.next_need(self, number: Number) -> Need? {
  account = @accounts[number]
  if account.stage is not :open { return none }
  line = try @to_do[account.name].first()
  if @refusal(account.name, line.step) is not none { return none }
  match line.step {
    :access(key, action) => Need { line, accesses: [(key, action)] }
    :undo => {
      (key, before) = account.edits[account.edits.size - 1]
      Need { line, accesses: [(key, if before is some(text) { :put(text) } else { :delete })] }
    }
    :list(group) => {
      accesses = keys_of(group.prefix).map(key => (key, Action.get))
      Need { line, accesses, group: "{group.prefix}*" }
    }
    :sweep(sweep) if line.swept != sweep.limit => {
      var accesses = List<(Text, Action)>()
      for key in keys_of(sweep.group.prefix) {
        if account.donated.has(key) { continue }
        accesses.push((key, if @is_present(key) { sweep.action } else { :get }))
        if @is_present(key) { break }
      }

      Need { line, accesses, group: "{sweep.group.prefix}*" }
    }
    else => none
  }
}

fn Auditor.need(self, number: Number) -> Need {
  @next_need(number) else panic("there's no access to make")
}

// Returns those who are in line to write this key from before that line, in order.
fn Auditor.writers_in_line(self, key: Str, before_line: Int) -> List<Number> {
  writers = @those(number => {
    need = @next_need(number) else return false
    write = need.accesses.last() else return false
    if write.0 != key or write.1 is :get or need.line.number >= before_line { return false }
    @in_the_way(number, [write]).any(blocker => blocker.kind is :locked)
      and @in_the_way(number, need.accesses).all(blocker => blocker.kind is :locked)
  })

  writers.sorted_by(number => @need(number).line.number)
}

// Returns whom a transaction's next step has to wait for, and why.
fn Auditor.blockers(self, number: Number) -> List<Blocker> {
  need = @next_need(number) else return []
  obstacles = @in_the_way(number, need.accesses)
  if not obstacles.is_empty() { return obstacles }

  need.accesses.flat_map(((key, action)) => {
    if action is not :get or @accounts[number].used.has(key) { return [] }

    // A sweep may be waiting for other keys as well, which only holds up readers once it's first.
    writers = @writers_in_line(key, need.line.number)
    ahead = writers.filter(writer => writer == writers[0] or @need(writer).group is none)
    ahead.map(writer => Blocker { number: writer, kind: :wanted_first, key })
  })
}

fn Auditor.waits_for(self, number: Number) -> List<Number> {
  need = @next_need(number) else return []
  if need.line.has_waited { @blockers(number).map(blocker => blocker.number) } else { [] }
}

// Whether a chain of waits leads from `start` back to it, through those that `counts` allows.
fn Auditor.is_on_cycle(self, start: Number, counts: fn(Number) -> Bool) -> Bool {
  var reached = Set<Number>(), left: List<Number> = [start]
  while left.pop() is some(waiter) {
    for blocker in @waits_for(waiter) {
      if counts(blocker) and reached.add(blocker) { left.push(blocker) }
    }
  }

  reached.has(start)
}

// Rule 8: of a cycle, the transaction for which this is least has to be the one that's aborted.
fn Auditor.worth(self, number: Number) -> (Int, Int) {
  undone = [number] + @followers(number)
  (undone.sum(other => @accounts[other].records.size), -number)
}

fn Auditor.check_victim(edit self, victim: Number) {
  worth = @worth(victim)
  expect @is_on_cycle(victim, blocker => @worth(blocker) >= worth)

  if @next_need(victim)?.line.step is some(:list(_)) { @sights.add(:deadlock_with_listing) }
  if @next_need(victim)?.line.step is some(:sweep(_)) { @sights.add(:deadlock_with_sweep) }

  // Note which part of the rule decided, if the cycle has just two.
  for other in @waits_for(victim) {
    if not @waits_for(other).has(victim) { continue }
    (records, age) = @worth(other)
    if records == worth.0 { @sights.add(:deadlock_by_age) }
    if records > worth.0 and age < worth.1 {
      is_by_wake = @accounts[other].records.size <= @accounts[victim].records.size
      @sights.add(if is_by_wake { :deadlock_by_wake } else { :deadlock_by_records })
    }

    if @followers(victim).size > @followers(other).size { @sights.add(:victim_had_more_followers) }
  }
}

fn Auditor.has_cycle(self) -> Bool {
  not @those(number => @is_on_cycle(number, _ => true)).is_empty()
}

// The report has to name each blocker, but of the writers in line for a key, just the first.
fn Auditor.check_reasons(self, number: Number, reasons: [WaitReason]) {
  var blockers = @blockers(number)
  if blockers.any(blocker => blocker.kind is :wanted_first) {
    blockers.dedup_by(blocker => blocker.key)
    blockers.sort_by(blocker => blocker.number)
  }

  expect reasons.size == blockers.size
  for at, blocker in blockers {
    expect reasons[at].blocker == @accounts[blocker.number].label
      and reasons[at].kind == blocker.kind
    if blocker.key is some(key) {
      expect reasons[at].key == key
    } else {
      expect @names_outside(number, blocker.number).has(reasons[at].key)
    }
  }
}

// Returns what may be named as outside a donor's wake. The step's own keys come first.
fn Auditor.names_outside(self, number: Number, donor: Number) -> List<Text> {
  (need, account, wake) = (@need(number), @accounts[number], @accounts[donor].donated)
  if need.accesses.first_where(((key, _)) => not wake.has(key)) is some((key, _)) {
    return [need.group else key]
  }

  account.used.difference(wake).keys().flat_map(key => {
    groups =
      account.grouped.filter_map(((covered, group)) => if covered == key { group } else { none })
    if groups.is_empty() { [key] } else { groups.map(group => copy group) }
  })
}

// Returns the names' next lines that come before this one, and needn't wait or haven't said so.
fn Auditor.lines_due(self, before_line: Int) -> List<Line> {
  @to_do.filter_map((name, lines) => {
    line = try lines.first()
    if line.number >= before_line { return none }
    is_waiting =
      line.has_waited and @latest(name) is some(number) and not @blockers(number).is_empty()
    if is_waiting { none } else { line }
  })
}

fn Auditor.refusal(self, name: Str, step: Step) -> Refusal? {
  number = @latest(name) else return if step is :begin { none } else { :not_open }
  account = @accounts[number]
  match step {
    :begin if account.stage is :held => none
    _ if account.stage is :held => :held
    :begin => :already_begun
    :access(key, _) | :donate(key) if account.donated.has(key) => :donated(key)  // Rule 3
    :donate(key) if not account.used.has(key) => :not_used(key)
    :list(group) if account.donated.any(key => key.starts_with(group.prefix)) =>
      :donated_part("{group.prefix}*")
    :undo if account.edits.is_empty() => :nothing_to_undo
    :undo if account.edits.last() is some((key, _)) and account.donated.has(key) => :donated(key)
    else => none
  }
}

fn Auditor.next_line(self, name: Str) -> Line {
  line = @to_do[name].first() else panic("{name} did more than it asked to")
  expect @lines_due(line.number).is_empty()  // The earliest step goes first.
  line
}

fn Auditor.take_line(edit self, name: Str) -> Line {
  line = @next_line(name)
  @to_do[name].pop_front()
  line
}

// Returns the step that a transaction has just been allowed to take.
fn Auditor.take_step(edit self, label: Str) -> Step {
  name = name_in(label)
  step = @take_line(name).step
  expect @refusal(name, step) is none and label == @label_for(name)
  expect @accounts[@number(label)].stage is :open  // Rule 10
  step
}

fn Auditor.begin(edit self, label: Str) {
  name = name_in(label)
  expect @take_line(name).step == :begin and @refusal(name, :begin) is none
  earlier = @labels(@unfinished_under(name))
  @begun[name] = if earlier.is_empty() { 1 } else { @begun[name] + 1 }
  expect label == if earlier.is_empty() { "{name}" } else { "{name} ({@begun[name]})" }
  expect not earlier.has(label)  // Rule 9

  if @accounts.any(account => account.name == name) { @sights.add(:name_used_again) }
  if @begun[name] == 3 { @sights.add(:third_label) }
  if not earlier.is_empty() and not earlier.has(name) { @sights.add(:label_after_first_ended) }
  @accounts.push(Account { name, label })
}

fn Auditor.note_group_wait(edit self, number: Number, reason: WaitReason) {
  blocker = @number(reason.blocker)
  is_behind_sweep = @next_need(blocker)?.line.step is some(:sweep(_))
  was_listed = not @accounts[blocker].records.has(reason.key)
  @sights.add(match (@to_do[@accounts[number].name][0].step, reason.kind) {
    (:list(_), :outside_wake) => :listing_at_edge
    (:list(_), :wanted_first) => :listing_behind_writer
    (:sweep(_), :wanted_first) => :sweep_behind_writer
    (:sweep(_), :locked) if not @is_present(reason.key) => :sweep_waits_for_missing_key
    (_, :wanted_first) if is_behind_sweep => :reader_behind_sweep
    (_, :locked) if was_listed => :write_waits_for_listing
    else => return
  })
}

fn Auditor.wait(edit self, label: Str, reasons: [WaitReason]) {
  name = name_in(label)
  expect not @next_line(name).has_waited and not reasons.is_empty()
  @check_reasons(@number(label), reasons)
  if reasons[0].kind is :wanted_first { @sights.add(:reader_in_line) }
  @note_group_wait(@number(label), reasons[0])
  @to_do[name][0].has_waited = true
  @counts.waits += 1
}

// A step has to follow a report of the wakes that it enters, if there are any.
fn Auditor.check_entry(edit self, number: Number) {
  Need { line, accesses, .. } = @need(number)
  donors = @donors_after(number, accesses)
  if donors.size >= 3 { @sights.add(:three_wakes) }

  entered = donors.filter(donor => not @donors(number).has(donor))
  if entered.is_empty() {
    expect @entry is none
    return
  }

  expect @entry.take() == Event {
    label: @accounts[number].label,
    happening: :entered(@labels(entered), line.has_waited),
  }

  expect not @all_conflicts(number, accesses).is_empty()  // Plain locking would have stopped it.
  if line.has_waited { @counts.cut_short += 1 } else { @counts.avoided += 1 }
  @sights.add(if line.has_waited { :wait_cut_short } else { :wait_avoided })
  if line.step is :list(_) { @sights.add(:listing_in_wake) }
  if line.step is :sweep(_) { @sights.add(:sweep_in_wake) }
}

// Checks that a transaction's next step may run, and returns what that does.
fn Auditor.allow(edit self, number: Number) -> Need {
  need = @need(number)
  expect @lines_due(need.line.number).is_empty() and @blockers(number).is_empty()
  @check_entry(number)
  if @to_do.any(
    (_, lines) => lines.first() is some(line) and line.number > need.line.number and line.swept > 0
  ) {
    @sights.add(:line_runs_within_sweep)
  }

  need
}

// Notes a step's accesses, with the values that were reported. The other keys were missing.
fn Auditor.record(edit self, number: Number, need: Need, values: Map<Text, Text?>) {
  had_cycle = @has_cycle()
  earlier = @all_conflicts(number, need.accesses)
  if earlier.any(other => @accounts[other].name == @accounts[number].name) {
    @sights.add(:second_builds_on_first)
  }

  @accounts[number].comes_after.extend(earlier)
  for (key, action) in need.accesses {
    value = values.get(key) else none
    edit account = @accounts[number]
    account.done.push((key, action, value))
    account.used.add(key)
    if values.has(key) { account.records.add(key) }
    if need.group is some(group) { account.grouped.add((key, group)) }
    if need.line.step is :sweep(_) { account.donated.add(key) }
    if action is :get { continue }
    if need.line.step is not :undo { @accounts[number].edits.push((key, @value(key))) }
    @writes.push((number, key, value))
    if not had_cycle and @has_cycle() { @sights.add(:cycle_closed_by_write) }
  }

  // Rule 1, even if it will abort: nobody is both before and after another.
  expect not @ancestors(number).has(number)
}

fn Auditor.access(edit self, label: Str, reported_key: Str, value: Text?, is_read: Bool) {
  number = @number(label)
  need = @allow(number)
  :access(key, action) = @take_step(label) else panic("{label} didn't ask for this access")
  expect key == reported_key and is_read == (action is :get)
  if not is_read
      and @donors_after(number, need.accesses).any(donor => not @accounts[donor].records.has(key)) {
    @sights.add(:addition_in_wake)
  }

  @record(number, need, Map.of_pairs([(key, value)]))
}

// From here on it counts as a write of the old value, so a commit checks rule 12.
fn Auditor.undo(edit self, label: Str, key: Str, value: Text?) {
  number = @number(label)
  need = @allow(number)
  expect @take_step(label) == :undo and not need.line.has_waited
  expect @accounts[number].edits.pop() == (key, value)  // Rule 12

  if not @donors(number).is_empty() { @sights.add(:undo_in_wake) }
  if not @followers(number).is_empty() { @sights.add(:undo_by_donor) }
  if need.line.number < @lines_read { @sights.add(:undo_was_queued) }
  if @accounts[number].edits.any(((edited, _)) => edited == key) { @sights.add(:undo_to_own_edit) }

  sweepers = @those(other => @next_need(other)?.line.step is some(:sweep(_)))
  steps = sweepers.map(sweeper => @need(sweeper).accesses)
  @record(number, need, Map.of_pairs([(key, value)]))
  if steps != sweepers.map(sweeper => @need(sweeper).accesses) {
    @sights.add(:undo_moves_waiting_sweep)
  }
}

fn Auditor.list(edit self, label: Str, group: Str, records: Int) {
  number = @number(label)
  need = @allow(number)
  expect @take_step(label) is :list(_) and need.group == group

  var values = Map<Text, Text?>()
  for event in replace(edit @listing, []) {
    :saw(key, some(value)) = event.happening else panic("a listing reports only records")
    expect event.label == label and values.put(key, value) is none
  }

  expect values.keys() == need.accesses.map(((key, _)) => key).filter(key => @is_present(key))
  expect records == values.size
  @record(number, need, values)
}

fn Auditor.sweep_record(edit self, label: Str, key: Str, value: Text?) {
  number = @number(label)
  need = @allow(number)
  expect need.accesses.last() is some((record, action)) and record == key and action is not :get
  if not @initial.has(key) { @sights.add(:addition_swept) }
  if @accounts[number].donated.any(donated => need.accesses[0].0 < donated < key) {
    @sights.add(:sweep_passes_donation)
  }

  @to_do[name_in(label)][0] = Line { ..need.line, has_waited: false, swept: need.line.swept + 1 }
  @record(number, need, Map.of_pairs([(key, value)]))
  @donation = Event { label, happening: :donated(key) }
}

fn Auditor.close_sweep(edit self, label: Str, group: Str, records: Int, is_finished: Bool) {
  number = @number(label)
  need: Need? = if is_finished { @allow(number) } else { none }
  expect records == @next_line(name_in(label)).swept
  :sweep(sweep) = @take_step(label) else panic("{label} didn't ask for a sweep")
  expect group == "{sweep.group.prefix}*" and is_finished == (records != sweep.limit)

  rest = need else return
  expect rest.accesses.all(((key, _)) => not @is_present(key))
  @record(number, rest, Map())
  @finished.add((number, sweep.group.prefix))
}

fn Auditor.hold(edit self, label: Str, donors: [Text]) {
  expect @take_step(label) == :commit
  expect not donors.is_empty() and donors == @labels(@donors(@number(label)))
  @accounts[@number(label)].stage = :held
  @counts.held += 1
}

fn Auditor.commit(edit self, label: Str) {
  number = @number(label)
  if @accounts[number].stage is :open { expect @take_step(label) == :commit }
  expect @ancestors(number).is_empty()  // Rule 4
  @accounts[number].stage = :committed
  if @unfinished_under(name_in(label)).any(other => other < number) {
    @sights.add(:second_commits_first)
  }

  // Rule 11: a finished sweep has been through all of its group, and rule 3 kept it to once.
  for (sweeper, prefix) in @finished {
    if sweeper != number { continue }
    expect @serial.all(
      (key, _) => not key.starts_with(prefix) or @accounts[number].records.has(key)
    )
    expect keys_of(prefix).all(key => @accounts[number].donated.has(key))
    @sights.add(:finished_sweep_commits)
  }

  // Rule 1: it saw and wrote just what it would have if it had run alone, now.
  for (key, action, reported) in @accounts[number].done {
    match action {
      :get => {}
      :put(text) => @serial[key] = text
      :append(words) => @serial[key] = if @serial.has(key) {
        "{@serial[key]} {words}"
      } else {
        words
      }
      :delete => { @serial.swap_remove(key) }
    }

    expect reported == @serial.get(key)
  }
}

fn Auditor.abort(edit self, label: Str, cause: AbortCause) {
  number = @number(label)
  match cause {
    :asked => expect @take_step(label) == :abort
    :killed => expect @kill.take() is some((_, name)) and @label_for(name) == label
    :deadlock => @check_victim(number)
    :script_ended => expect @has_ended
    :donor_aborted(donor_label) => {
      donor = @last_aborted else panic("no donor has aborted")
      expect @accounts[donor].label == donor_label and @ancestors(number).has(donor)
      if @has_ended { @sights.add(:unfinished_wake) }
    }
  }

  if cause is not :donor_aborted(_) {
    expect @accounts[number].stage is :open
    @last_aborted = number
  }

  if cause is :deadlock | :script_ended | :donor_aborted(_) { @has_forced_abort = true }
  @accounts[number].stage = :aborted
}

fn Auditor.refuse(edit self, label: Str, line_number: Int, refusal: Refusal) {
  name = name_in(label)
  expect label == @label_for(name)
  if refusal is :not_open and not @unfinished_under(name).is_empty() {
    @sights.add(:refused_while_first_is_held)
  }

  @counts.refused += 1
  if @kill == (line_number, name) {
    @kill = none
    expect @refusal(name, :abort) == refusal
  } else {
    line = @take_line(name)
    expect line.number == line_number and @refusal(name, line.step) == refusal
    if line.swept > 0 { @sights.add(:sweep_aborted_midway) }
    if refusal is :donated_part(_) { @sights.add(:listing_refused) }
    if refusal is :nothing_to_undo { @sights.add(:nothing_to_undo) }
    if line.step is :undo and refusal is :donated(_) { @sights.add(:edit_was_donated) }
  }
}

fn Auditor.check_status(edit self, label: Str, status: Status) {
  number = @number(label)
  @check_reasons(number, status.wait_reasons)
  if not status.wait_reasons.is_empty() { @sights.add(:status_of_waiter) }
  expect status == Status {
    is_held: @accounts[number].stage is :held,
    wait_reasons: status.wait_reasons,
    donors: @labels(@donors(number)),
    followers: @labels(@followers(number)),
    records: @accounts[number].records.size,
    donated: @accounts[number].records.intersection(@accounts[number].donated).size,
  }
}

// Whether this is the breaking of a deadlock, or follows from another's commit or abort.
fn Auditor.is_cleanup(self, event: Event) -> Bool {
  match event.happening {
    :aborted(cause) => cause is :deadlock | :donor_aborted(_) | :script_ended
    :committed => @accounts[@number(event.label)].stage is :held
    else => false
  }
}

fn Auditor.observe(edit self, event: Event) {
  @tally.count(event)
  if @donation.take() is some(donation) {
    expect event == donation
    return
  }

  if @entry is not none {
    expect event.happening is :saw(_, _) | :wrote(_, _) | :listed(_, _) | :swept(_, _, true)
  }

  if not @listing.is_empty() { expect event.happening is :saw(_, _) | :listed(_, _) }
  if @entry is none and @listing.is_empty() and not @is_cleanup(event) {
    expect not @has_cycle()  // Rule 7: a deadlock is broken before anything else happens.
  }

  label = event.label
  step = @to_do.get(name_in(label))?.first()?.step
  if @has_ended {
    expect event.happening is :aborted(:script_ended | :donor_aborted(_))
  }

  match event.happening {
    :began => @begin(label)
    :saw(_, _) if step is some(:list(_)) => @listing.push(event)
    :wrote(key, value) if step is some(:sweep(_)) => @sweep_record(label, key, value)
    :saw(key, value) => @access(label, key, value, is_read: true)
    :wrote(key, value) => @access(label, key, value, is_read: false)
    :donated(key) => {
      expect @take_step(label) == :donate(key)
      number = @number(label)
      if @accounts[number].records.add(key) { @sights.add(:missing_key_donated_by_name) }
      @accounts[number].donated.add(key)
    }
    :restored(key, value) => @undo(label, key, value)
    :held(donors) => @hold(label, donors)
    :committed => @commit(label)
    :aborted(cause) => @abort(label, cause)
    :refused(line_number, refusal) => @refuse(label, line_number, refusal)
    :waits(reasons) => @wait(label, reasons)
    :entered(_, _) => @entry = event
    :listed(group, records) => @list(label, group, records)
    :swept(group, records, is_finished) => @close_sweep(label, group, records, is_finished)
    :status(status) => @check_status(label, status)
  }
}

fn Auditor.check_totals(self) {
  Counts { held, refused, waits, cut_short, avoided } = @counts
  committed = @accounts.count(account => account.stage is :committed)
  aborted = @accounts.count(account => account.stage is :aborted)
  expect @tally.line()
    == "-- committed {committed}, aborted {aborted}, commits held {held}, steps refused {refused}, "
      + "waits {waits} ({cut_short} cut short), waits avoided {avoided}\n"
  expect @tally.has_setbacks == (refused > 0 or @has_forced_abort)
}

// Checks all that a line of the script has led to.
fn Auditor.review(edit self, edit session: Session) {
  (changes, happened) = session.take_results()
  for event in happened { @observe(event) }
  for change in changes {
    if change.value is some(value) {
      @saved[change.key] = value
    } else {
      @saved.swap_remove(change.key)
    }
  }

  expect @kill is none and @entry is none and @donation is none and @listing.is_empty()
  expect @saved == @serial and session.engine.records.catalog.values == @serial
  for number in @those(number => @accounts[number].is_unfinished()) {
    earlier = @ancestors(number).map(other => @accounts[other].stage)
    expect not earlier.has(:aborted)  // Rule 5
    if @accounts[number].stage is :held { expect earlier.has(:open) }
  }

  // Nobody waits without a reason, or without saying so.
  if not @has_ended { expect @lines_due(Int.max_value()).is_empty() }
  expect not @has_cycle()  // Rule 7
}

fn Auditor.review_status(edit self, edit session: Session) {
  session.report_status()
  (changes, happened) = session.take_results()
  expect changes.is_empty() and happened.all(event => event.happening is :status(_))
  expect happened.map(event => event.label)
    == @labels(@those(number => @accounts[number].is_unfinished()))
  for event in happened { @observe(event) }
  @check_totals()
}

// Returns a transaction's steps. Most donate, and a few make mistakes.
fn random_steps(edit rng: random.Rng, label: Str, keys: [Str]) -> List<Step> {
  var steps: List<Step> = [:begin]
  donation_chance = [0.0, 0.6, 1.0][rng.below(3)]
  for at, key in rng.sample(keys, 1 + rng.below(keys.size)) {
    for _ in 0..=rng.below(2) {
      word = "{label}.{at}"
      actions: List<Action> = [:get, :get, :get, :append(word), :append(word), :put(word), :delete]
      steps.push(:access(key, actions[rng.below(actions.size)]))
    }

    if rng.chance(donation_chance) { steps.push(:donate(key)) }
    other = keys[rng.below(keys.size)]
    if rng.chance(0.1) { steps.push(:donate(other)) }
    if rng.chance(0.1) { steps.push(:access(other, :get)) }
    if rng.chance(0.02) { steps.push(:begin) }
  }

  steps.push(if rng.chance(0.85) { :commit } else { :abort })
  steps
}

// Returns the steps of a transaction that lists, sweeps or just names records, or does a bit of
// each.
fn random_group_steps(edit rng: random.Rng, label: Str, keys: [Str]) -> List<Step> {
  var steps: List<Step> = [:begin]
  (list_chance, sweep_chance) =
    [(0.0, 0.0), (0.0, 0.0), (0.6, 0.0), (0.0, 0.9), (0.3, 0.4)][rng.below(5)]
  var prefix = prefixes[rng.below(prefixes.size)]
  for at in 0..=rng.below(4) {
    if rng.chance(0.3) { prefix = prefixes[rng.below(prefixes.size)] }
    key = keys[rng.below(keys.size)]
    edits: List<Action> = [:append("{label}.{at}"), :put("{label}.{at}"), :delete]
    action = edits[rng.below(edits.size)]
    if rng.chance(list_chance) {
      steps.push(:list(Span.of_group(prefix)))
    } else if rng.chance(sweep_chance) {
      limit: Int? = if rng.chance(0.3) { none } else { 1 + rng.below(2) }
      steps.push(:sweep(Sweep { group: Span.of_group(prefix), limit, action }))
      continue
    } else {
      steps.push(:access(key, if rng.chance(0.35) { :get } else { action }))
    }

    if rng.chance(0.3) { steps.push(:donate(key)) }
  }

  steps.push(if rng.chance(0.8) { :commit } else { :abort })
  steps
}

// Returns each name's steps, which make up one transaction or several.
fn random_plans(
  edit rng: random.Rng,
  names: Int,
  keys: [Str],
  has_groups: Bool,
) -> List<(Text, Deque<Step>)> {
  make = if has_groups { random_group_steps } else { random_steps }
  var plans = List<(Text, Deque<Step>)>()
  for number in 0..names {
    var steps = make(edit rng, "t{number}", keys)
    while rng.chance(0.25) { steps += make(edit rng, "t{number}.{steps.size}", keys) }

    plans.push(("t{number}", Deque.of(steps)))
  }

  plans
}

// Puts a few undos after some of these steps.
fn with_undos(edit rng: random.Rng, steps: Deque<Step>) -> Deque<Step> {
  var mixed = Deque<Step>()
  for step in steps {
    mixed.push_back(step)
    if not rng.chance(if step is :begin | :commit | :abort { 0.03 } else { 0.3 }) { continue }
    for _ in 0..=rng.below(3) { mixed.push_back(:undo) }
  }

  mixed
}

// A random write seldom closes a cycle of waits, so some scripts open with these steps, which do.
const closed_by_write: List<(Text, Step)> = [
  ("t0", :begin),
  ("t1", :begin),
  ("t1", :access("coat", :delete)),
  ("t0", :access("dress", :delete)),
  ("t0", :donate("dress")),
  ("t1", :access("dress", :get)),
  ("t2", :begin),
  ("t2", :access("dress", :get)),
  ("t2", :donate("dress")),
  ("t2", :access("coat", :get)),
  ("t3", :begin),
  ("t3", :access("dress", :append("t3"))),
]

// A name's transactions seldom overlap for long, so others open with two that are held apart.
const held_twice: List<(Text, Step)> = [
  ("t1", :begin),
  ("t1", :access("belt", :delete)),
  ("t1", :donate("belt")),
  ("t2", :begin),
  ("t2", :access("sock", :delete)),
  ("t2", :donate("sock")),
  ("t0", :begin),
  ("t0", :access("belt", :append("first"))),
  ("t0", :commit),
  ("t0", :begin),
  ("t0", :access("sock", :append("second"))),
  ("t0", :commit),
]

fn Auditor.submit(edit self, edit session: Session, name: Str, step: Step) {
  @lines_read += 1
  @to_do.get_or_insert(name, Deque()).push_back(Line { number: @lines_read, step })
  session.submit(@lines_read, name, step)
  @review(edit session)
}

fn Auditor.submit_kill(edit self, edit session: Session, name: Str) {
  @lines_read += 1
  @kill = (@lines_read, name)
  session.kill(@lines_read, name)
  @review(edit session)
}

// Audits one script, and returns what it tried.
fn audit(seed: Int, has_groups: Bool, has_undos: Bool) -> Set<Sight> {
  var rng = random.new(seed), catalog = Catalog.new()
  keys: List<Str> = if has_groups {
    rng.sample(grouped_keys, 1 + rng.below(grouped_keys.size)).map(key => key[..])
  } else {
    ["coat", "dress", "hat", "scarf"][..1 + rng.below(4)]
  }

  for key in keys {
    if rng.chance(0.5) { catalog.apply(Change { key, value: "old {key}" }) }
  }

  var auditor = Auditor { serial: catalog.values, saved: catalog.values, initial: catalog.values }
  var session = Session.new(catalog), names = 2 + rng.below(7)
  if rng.chance(0.05) {
    for (name, step) in closed_by_write { auditor.submit(edit session, name, step) }
    names = max(names, 4)
  } else if rng.chance(0.1) {
    for (name, step) in held_twice { auditor.submit(edit session, name, step) }
    names = max(names, 3)
  }

  var plans = random_plans(edit rng, names, keys, has_groups)
  if has_undos {
    for edit plan in plans { plan.1 = with_undos(edit rng, plan.1) }
  }

  is_cut_short = rng.chance(0.1)
  while not plans.is_empty() and not (is_cut_short and rng.chance(0.1)) {
    at = rng.below(plans.size)
    name = copy plans[at].0
    for _ in 0..=rng.below(5) {
      // Putting off a transaction's last step keeps its wake open for others to enter.
      if plans[at].1.first() is some(:commit | :abort) and rng.chance(0.7) { break }
      step = plans[at].1.pop_front() else break
      auditor.submit(edit session, name, step)
    }

    if plans[at].1.is_empty() { _ = plans.remove(at) }
    if rng.chance(0.2) { auditor.review_status(edit session) }
    if rng.chance(0.02) { auditor.submit_kill(edit session, name) }
  }

  // Rule 7: if every transaction has asked to end, they all have.
  if plans.is_empty() {
    expect not auditor.accounts.any(account => account.is_unfinished())
  }

  auditor.has_ended = true
  session.close()
  auditor.review(edit session)
  expect not auditor.accounts.any(account => account.is_unfinished())
  auditor.check_totals()
  auditor.sights
}

test "random scripts keep every rule" (seed: u32) {
  _ = audit(seed, has_groups: each(false, true), has_undos: each(false, true))
}

test "thousands of fixed scripts do too, and try each of the hard cases many times" {
  set_time_limit(120s)
  mix = each(Mix.all)
  tried = List.filled_by(4000, seed => match mix {
    :keys => audit(seed, has_groups: false, has_undos: false)
    :groups => audit(seed, has_groups: true, has_undos: false)
    :undos => audit(seed, has_groups: seed % 4 > 0, has_undos: true)
  })

  for sight in Sight.all {
    if sight.mix == mix { expect tried.count(sights => sights.has(sight)) >= 20 }
  }
}
