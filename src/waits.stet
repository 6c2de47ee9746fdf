// The steps that are waiting, and what has to happen before each is worth trying again.
//
// A step that's only held up by its record's users is in line for that record. When one of them
// lets go, just the first in line is tried, and the next once that one has left. If the first has
// to stay, so do the rest: either the record has a writer, or the first is a writer that waits for
// a reader.
import sorted { SortedMap }
import ./engine { Obstacle }
import ./script { Action }
import ./transactions { Id, Transaction }

pub data Request { line_number: Int, key: Text, action: Action }

type Trigger =
  | freed(key: Text)      // A holder donated this record, or finished.
  | opened(key: Text)     // A holder donated this record.
  | redrafted(key: Text)  // Reading this record would now mean following other donors.
  | donated(donor: Id, key: Text)
  | finished(Id)

// One that's woken keeps its place in line until it has been tried.
data Wait { request: Request, triggers: List<Trigger>, is_woken: Bool = false }

pub type Waits {
  by_id: Map<Id, Wait> = Map(),
  lines: Map<Text, SortedMap<Int, Id>> = Map(),  // In the script's order. None of these is empty.
  watchers: Map<Trigger, Set<Id>> = Map(),
  woken: List<Id> = [],
}

pub fn Waits.new() -> Waits { Waits {} }

// Returns what a transaction is waiting to do, unless it's about to be tried again.
pub fn Waits.request_of(self, id: Id) -> read Request? {
  wait = try @by_id.get(id)
  if wait.is_woken { none } else { wait.request }
}

// A step at the edge of a wake may be there for hours, so it isn't in line for its record, and
// sleeps while others use that.
fn triggers_at_edge(request: Request, edge: Obstacle) -> List<Trigger> {
  var triggers: List<Trigger> = [:donated(edge.blocker, edge.key), :finished(edge.blocker)]
  if request.action is :get { triggers.push(:redrafted(request.key)) }
  triggers
}

// Returns what can't be left until a step is first in line.
fn triggers_in_line(request: Request, waiter: Transaction) -> List<Trigger> {
  // One that has read the record may be just whom the first is waiting for.
  if waiter.locks.has(request.key) { return [:freed(request.key)] }

  // A reader with other records may meet a new donor, and so a wake's edge or a cycle of waits.
  if request.action is :get and not waiter.locks.is_empty() {
    return [:opened(request.key), :redrafted(request.key)]
  }

  []
}

pub fn Waits.add(
  edit self,
  id: Id,
  waiter: Transaction,
  take request: Request,
  obstacles: [Obstacle],
) {
  triggers = if obstacles.first_where(obstacle => obstacle.kind is :outside_wake) is some(edge) {
    @leave_line(request)
    triggers_at_edge(request, edge)
  } else {
    _ = @lines.get_or_insert_by(request.key, () => SortedMap.new()).put(request.line_number, id)
    triggers_in_line(request, waiter)
  }

  for trigger in triggers { @watchers.get_or_insert(trigger, Set()).add(id) }
  @by_id[id] = Wait { request, triggers }
}

// Ends a transaction's wait, if it has one. If it was asleep, it's woken for its queued steps.
pub fn Waits.remove(edit self, id: Id) {
  @wake(id)
  if @by_id.swap_remove(id) is some(wait) { @leave_line(wait.request) }
}

fn Waits.leave_line(edit self, request: Request) {
  edit line = @lines.get(request.key) else return
  was_first = line.first()?.key == request.line_number
  _ = line.remove(request.line_number)
  if line.is_empty() { @lines.swap_remove(request.key) }
  if was_first { @wake_first(request.key) }
}

fn Waits.first_in_line(self, key: Str) -> Id? { (try @lines.get(key)).first()?.value }

// Returns the first in line for this record, if it's a writer from an earlier line of the script.
pub fn Waits.earlier_writer(self, key: Str, line_number: Int) -> Id? {
  id = try @first_in_line(key)
  request = try @request_of(id)
  if request.action is not :get and request.line_number < line_number { id } else { none }
}

fn Waits.wake(edit self, id: Id) {
  edit wait = @by_id.get(id) else return
  if replace(edit wait.is_woken, true) { return }
  for trigger in wait.triggers {
    edit watchers = @watchers.get(trigger) else continue
    watchers.swap_remove(id)
    if watchers.is_empty() { @watchers.swap_remove(trigger) }
  }

  @woken.push(id)
}

fn Waits.wake_first(edit self, key: Str) {
  if @first_in_line(key) is some(id) { @wake(id) }
}

fn Waits.fire(edit self, trigger: Trigger) {
  watchers = @watchers.swap_remove(trigger) else return
  for id in watchers { @wake(id) }
}

fn Waits.free(edit self, key: Str) {
  @wake_first(key)
  @fire(:freed(key))
}

pub fn Waits.note_donation(edit self, donor: Id, key: Str) {
  @free(key)
  @fire(:opened(key))
  @fire(:donated(donor, key))
}

pub fn Waits.note_redraft(edit self, key: Str) { @fire(:redrafted(key)) }

// Notes that a transaction with these records has asked to commit, or is being aborted.
pub fn Waits.note_finish(edit self, id: Id, keys: [Text]) {
  @remove(id)
  for key in keys { @free(key) }
  @fire(:finished(id))
}

// Returns those who have been woken since the last call.
pub fn Waits.take_woken(edit self) -> List<Id> { replace(edit @woken, []) }
