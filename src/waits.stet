// The steps that are waiting, and what has to happen before each is worth trying again.
import ./engine { Obstacle }
import ./script { Action }
import ./transactions { Id }

pub data Request { line_number: Int, key: Text, action: Action }

type Trigger =
  | freed(key: Text)      // A holder donated this record, or finished.
  | undone(key: Text)     // A holder of this record aborted.
  | redrafted(key: Text)  // Reading this record would now mean following other donors.
  | donated(donor: Id, key: Text)
  | finished(Id)

data Wait { request: Request, triggers: List<Trigger> }

pub type Waits {
  by_id: Map<Id, Wait> = Map(),
  watchers: Map<Trigger, Set<Id>> = Map(),
  woken: List<Id> = [],
}

pub fn Waits.new() -> Waits { Waits {} }

pub fn Waits.request_of(self, id: Id) -> read Request? { (try @by_id.get(id)).request }

// A step at the edge of a wake may be there for hours, so it isn't in line for its record, and
// sleeps while others use that. An abort may still free it, by undoing the draft that it would
// read.
fn triggers_for(key: Str, obstacles: [Obstacle]) -> List<Trigger> {
  edge = obstacles.first_where(obstacle => obstacle.kind is :outside_wake) else return [:freed(key)]
  [:donated(edge.blocker, edge.key), :finished(edge.blocker), :undone(key)]
}

pub fn Waits.add(edit self, id: Id, take request: Request, obstacles: [Obstacle]) {
  var triggers = triggers_for(request.key, obstacles)
  if request.action is :get { triggers.push(:redrafted(request.key)) }
  for trigger in triggers { @watchers.get_or_insert(trigger, Set()).add(id) }
  @by_id[id] = Wait { request, triggers }
}

// Returns one that's in line to write this record, from an earlier line of the script.
pub fn Waits.earlier_writer(self, key: Str, line_number: Int) -> Id? {
  for id in try @watchers.get(:freed(key)) {
    request = @by_id[id].request
    if request.action is not :get and request.line_number < line_number { return id }
  }

  none
}

fn Waits.end_wait(edit self, id: Id) {
  wait = @by_id.swap_remove(id) else return
  for trigger in wait.triggers {
    edit watchers = @watchers.get(trigger) else continue
    watchers.swap_remove(id)
    if watchers.is_empty() { @watchers.swap_remove(trigger) }
  }

  @woken.push(id)
}

fn Waits.fire(edit self, trigger: Trigger) {
  watchers = @watchers.swap_remove(trigger) else return
  for id in watchers { @end_wait(id) }
}

pub fn Waits.note_donation(edit self, donor: Id, key: Str) {
  @fire(:freed(key))
  @fire(:donated(donor, key))
}

pub fn Waits.note_redraft(edit self, key: Str) { @fire(:redrafted(key)) }

// Notes that a transaction with these records has asked to commit.
pub fn Waits.note_finish(edit self, id: Id, keys: [Text]) {
  for key in keys { @fire(:freed(key)) }
  @fire(:finished(id))
}

// Notes an abort, which also ends the transaction's own wait and those of any in line behind it.
pub fn Waits.note_abort(edit self, id: Id, keys: [Text]) {
  if @request_of(id) is some(request) { @fire(:freed(request.key)) }
  @end_wait(id)
  @note_finish(id, keys)
  for key in keys { @fire(:undone(key)) }
}

// Returns those whose waits have ended since the last call.
pub fn Waits.take_woken(edit self) -> List<Id> { replace(edit @woken, []) }
