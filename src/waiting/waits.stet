// The steps that are waiting, and what has to happen before each is worth trying again.
//
// A step that's only held up by its record's users is in line for that record. When one of them
// lets go, just the first in line is tried, and the next once that one has left. If the first has
// to stay, so do the rest: either the record has a writer, or the first is a writer that waits for
// a reader. A scan is in line for just one of the keys that hold it up.
import sorted { SortedMap, SortedSet }
import ../engine { Obstacle, Scan }
import ../groups { ByGroup, Span }
import ../transactions { Id, Transaction }
import ./want { Request, Want, first_edge }

type Trigger =
  | freed(key: Text)      // One of its users donated this record, or finished.
  | opened(key: Text)     // One of its users donated this record.
  | redrafted(key: Text)  // Reading this record would now mean following other donors.
  | donated(donor: Id, key: Text)
  | finished(Id)
  | touched(Span)       // Someone used or donated a key there, or lost a draft there.
  | removed(key: Text)  // This record is now missing.

// The record that a step is in line for.
pub data Place { key: Text, is_writer: Bool }

// One that's woken keeps its place in line until it has been tried.
pub data Wait { request: Request, place: Place?, triggers: List<Trigger>, is_woken: Bool = false }

pub type Waits {
  by_id: Map<Id, Wait> = Map(),
  lines: Map<Text, SortedMap<Int, Id>> = Map(),  // In the script's order. None of these is empty.
  keys_with_lines: SortedSet<Text> = SortedSet.new(),
  // The writers that are in the lines, by key and line of the script.
  pub readonly writers: SortedMap<(Text, Int), Id> = SortedMap.new(),
  watchers: Map<Trigger, Set<Id>> = Map(),
  watched_spans: ByGroup<Set<Span>> = Map(),  // Those of the `touched` triggers that have watchers.
  awaited: SortedSet<(Id, Text)> = SortedSet.new(),  // Likewise for the `donated` triggers.
  scanning: Set<Id> = Set(),  // Those whose waiting step is a scan.
  woken: List<Id> = [],  // Those that the session has yet to hear of.
  woken_count: Int = 0,  // How many have yet to be tried.
  woken_sweeps: SortedMap<Int, Id> = SortedMap.new(),  // The sweeps among those, by line.
}

pub fn Waits.new() -> Waits { Waits {} }

pub fn Waits.has(self, id: Id) -> Bool { @by_id.has(id) }

// Whether a transaction is waiting, and isn't about to be tried again.
fn Waits.is_asleep(self, id: Id) -> Bool { @by_id.get(id) is some(wait) and not wait.is_woken }

pub fn Waits.get(self, id: Id) -> read Wait { @by_id[id] }

// Returns what a waiting transaction wanted when it was last tried.
pub fn Waits.request(self, id: Id) -> read Request { @by_id[id].request }

pub fn Waits.is_scanning(self, id: Id) -> Bool { @scanning.has(id) }

pub fn Waits.has_woken(self) -> Bool { @woken_count > 0 }

// Returns the sweeps from before this line of the script that have yet to be tried again, in order.
pub fn Waits.woken_sweeps(self, before_line: Int) -> List<Id> {
  @woken_sweeps.iter().less_than(before_line).map((_, id) => id)
}

pub fn Waits.has_scans(self) -> Bool { not @scanning.is_empty() }

// A step at the edge of a wake isn't in line for its record, and sleeps while others use that.
fn triggers_at_edge(want: Want, edge: Obstacle) -> List<Trigger> {
  var triggers = triggers_of(edge)
  if want is :get(key) { triggers.push(:redrafted(key)) }
  if edge.cause is some(key) { triggers.push(:redrafted(key)) }
  if want is :sweep(step) { triggers.push(:touched(step.span)) }
  triggers
}

fn triggers_of(obstacle: Obstacle) -> List<Trigger> {
  [:donated(obstacle.blocker, obstacle.key), :finished(obstacle.blocker)]
}

// Returns what can't be left until a step is first in line.
fn triggers_in_line(
  want: Want,
  waiter: Transaction,
  place: Place,
  obstacles: [Obstacle],
) -> List<Trigger> {
  // One that has read the record may be just whom the first is waiting for.
  upgrade: List<Trigger> = if waiter.has_used(place.key) { [:freed(place.key)] } else { [] }
  match want {
    :sweep(step) => triggers_of_sweep(step, place, obstacles[0]) + upgrade
    _ if place.is_writer or waiter.has_used_nothing() => upgrade
    // A reader with other records may meet a new donor, and so a wake's edge or a cycle of waits.
    :get(key) | :write(key) => [:opened(key), :redrafted(key)]
    // A listing may meet a cycle whenever nothing is locked against it any longer, since it then
    // waits for the writers that are in line for any of its keys.
    :list(_) if obstacles[0].kind is :locked => triggers_of(obstacles[0])
    :list(scan) => [:touched(scan.span)]
  }
}

// A sweep has to look afresh if its first record may have changed, or what holds up its other keys.
fn triggers_of_sweep(step: Scan, place: Place, obstacle: Obstacle) -> List<Trigger> {
  if place.is_writer {
    return [:touched(step.span.before(place.key)), :removed(place.key)]
  }

  triggers_of(obstacle) + [:touched(step.span)]
}

// Puts a step to sleep, at this place in a line or else at the edge of a wake.
pub fn Waits.add(
  edit self,
  id: Id,
  waiter: Transaction,
  take request: Request,
  obstacles: [Obstacle],
  take place: Place?,
) {
  require not @is_asleep(id)  // One that's asleep would leave its old triggers behind.

  triggers = if place is some(in_line) {
    triggers_in_line(request.want, waiter, in_line, obstacles)
  } else {
    triggers_at_edge(request.want, first_edge(obstacles) else panic("it would be in line"))
  }

  @take_out(id, kept_line: place?.key)
  if place is some(next) { @join_line(next, request.line_number, id) }
  if request.want.is_scan() { @scanning.add(id) }
  for trigger in triggers { @watch(trigger, id) }
  @by_id[id] = Wait { request, place, triggers }
}

// Ends a transaction's wait, if it has one. If it was asleep, it's woken for its queued steps.
pub fn Waits.remove(edit self, id: Id) {
  @wake(id)
  @take_out(id, kept_line: none)
}

// Forgets a wait that has been woken, apart from its place if that's in the line for this key.
fn Waits.take_out(edit self, id: Id, kept_line: Str?) {
  wait = @by_id.swap_remove(id) else return
  line_number = wait.request.line_number
  @woken_count -= 1
  _ = @woken_sweeps.remove(line_number)
  @scanning.swap_remove(id)
  place = wait.place else return
  if place.is_writer { _ = @writers.remove((place.key, line_number)) }
  if place.key != kept_line { @leave_line(place.key, line_number) }
}

fn Waits.join_line(edit self, place: Place, line_number: Int, id: Id) {
  key = place.key
  if place.is_writer { _ = @writers.put((key, line_number), id) }
  edit line = @lines.get_or_insert_by(key, () => SortedMap.new())
  if line.is_empty() { _ = @keys_with_lines.add(key) }
  _ = line.put(line_number, id)
}

fn Waits.leave_line(edit self, key: Str, line_number: Int) {
  edit line = @lines[key]
  was_first = line.first()?.key == line_number
  _ = line.remove(line_number)
  if line.is_empty() {
    @lines.swap_remove(key)
    _ = @keys_with_lines.remove(key)
  }

  if was_first { @wake_first(key) }
}

// Returns the keys in this span that someone is in line for, in order.
pub fn Waits.lines_within(self, span: Span) -> List<Text> {
  rest = @keys_with_lines.iter().at_least(span.start)
  keys = if span.until is some(end) { rest.less_than(end) } else { rest }
  keys.map(key => key)
}

// Returns the first thing that `find` gives for one of those keys. It starts with the one that this
// waiter is in line for, so as not to go over the same keys each time.
pub fn Waits.find_in_lines(self, id: Id, span: Span, find: fn(Str) -> Obstacle?) -> Obstacle? {
  start = @by_id[id].place?.key else span.start
  for part in [span.starting_at(start), span.before(start)] {
    for key in @keys_with_lines.iter().at_least(part.start) {
      if not part.has(key) { break }
      if find(key) is some(found) { return found }
    }
  }

  none
}

pub fn Waits.has_line(self, key: Str) -> Bool { @lines.has(key) }

pub fn Waits.first_in_line(self, key: Str) -> Id? { (try @lines.get(key)).first()?.value }

fn Waits.watch(edit self, trigger: Trigger, id: Id) {
  @watchers.get_or_insert(trigger, Set()).add(id)
  if trigger is :touched(span) { groups.file(edit @watched_spans, span.prefix, span) }
  if trigger is :donated(donor, key) { _ = @awaited.add((donor, key)) }
}

fn Waits.unwatch(edit self, trigger: Trigger, id: Id) {
  if edit @watchers.get(trigger) is some(watchers) {
    watchers.swap_remove(id)
    if not watchers.is_empty() { return }
    @watchers.swap_remove(trigger)
  }

  if trigger is :touched(span) { groups.unfile(edit @watched_spans, span.prefix, span) }
  if trigger is :donated(donor, key) { _ = @awaited.remove((donor, key)) }
}

fn Waits.wake(edit self, id: Id) {
  edit wait = @by_id.get(id) else return
  if replace(edit wait.is_woken, true) { return }
  triggers = replace(edit wait.triggers, [])
  line_number = wait.request.line_number
  if wait.request.want is :sweep(_) { _ = @woken_sweeps.put(line_number, id) }

  // A writer that was at a wake's edge may now be holding up readers.
  if wait.place is none and wait.request.want is :write(key) {
    place = Place { key, is_writer: true }
    wait.place = place
    @join_line(place, line_number, id)
  }

  for trigger in triggers { @unwatch(trigger, id) }
  @woken.push(id)
  @woken_count += 1
}

fn Waits.wake_first(edit self, key: Str) {
  if @first_in_line(key) is some(id) { @wake(id) }
}

fn Waits.fire(edit self, trigger: Trigger) {
  watchers = @watchers.swap_remove(trigger) else return
  for id in watchers { @wake(id) }
}

fn Waits.free(edit self, key: Str) {
  @wake_first(key)
  @fire(:freed(key))
}

pub fn Waits.note_donation(edit self, donor: Id, key: Str) {
  @free(key)
  @fire(:opened(key))
  @fire(:donated(donor, key))
}

pub fn Waits.note_span_donation(edit self, donor: Id, span: Span) {
  for key in @lines_within(span) { @note_donation(donor, key) }
  while @first_awaited(donor, span) is some(key) { @fire(:donated(donor, key)) }
}

fn Waits.first_awaited(self, donor: Id, span: Span) -> Text? {
  var rest = @awaited.iter().at_least((donor, span.start))
  (id, key) = try rest.next()
  if id == donor and span.has(key) { key } else { none }
}

pub fn Waits.note_redraft(edit self, key: Str) { @fire(:redrafted(key)) }

pub fn Waits.note_use(edit self, key: Str, is_present: Bool) {
  if not @has_scans() { return }
  if not is_present { @fire(:removed(key)) }
  for span in groups.filed_for(@watched_spans, key) {
    if span.has(key) { @fire(:touched(span)) }
  }
}

// Notes that a transaction has asked to commit, or is being aborted.
pub fn Waits.note_finish(edit self, id: Id, transaction: Transaction) {
  for key, _ in transaction.locks { @free(key) }
  for _, span in transaction.spans.by_group {
    for key in @lines_within(span) { @free(key) }
  }

  @fire(:finished(id))
}

// Returns those who have been woken since the last call.
pub fn Waits.take_woken(edit self) -> List<Id> { replace(edit @woken, []) }
