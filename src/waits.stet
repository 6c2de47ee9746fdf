// The steps that are waiting, and the records whose changes may let each go on.
import ./script { Action }
import ./transactions { Id }

pub data Request { line_number: Int, key: Text, action: Action, watched: List<Text> }

pub type Waits {
  requests: Map<Id, Request> = Map(),
  watchers: Map<Text, Set<Id>> = Map(),
  woken: List<Id> = [],
}

pub fn Waits.new() -> Waits { Waits {} }

pub fn Waits.request_of(self, id: Id) -> read Request? { @requests.get(id) }

pub fn Waits.add(edit self, id: Id, take request: Request) {
  for key in request.watched { @watchers.get_or_insert(key, Set()).add(id) }
  @requests[id] = request
}

// Returns one that's waiting to write this record from an earlier line, and passes the test.
pub fn Waits.earlier_writer(self, key: Str, line_number: Int, passes: fn(Id) -> Bool) -> Id? {
  for id in try @watchers.get(key) {
    request = @requests[id]
    is_writing = request.key == key and request.action is not :get
    if is_writing and request.line_number < line_number and passes(id) { return id }
  }

  none
}

fn Waits.end_wait(edit self, id: Id) {
  request = @requests.swap_remove(id) else return
  for key in request.watched {
    edit watchers = @watchers.get(key) else continue
    watchers.swap_remove(id)
    if watchers.is_empty() { @watchers.swap_remove(key) }
  }

  @woken.push(id)
}

// Ends the waits that depend on this record, so that their steps are tried again.
pub fn Waits.wake_watchers(edit self, key: Str) {
  watchers = @watchers.swap_remove(key) else return
  for id in watchers { @end_wait(id) }
}

// Ends this transaction's wait, if it has one, and the waits of any that may be in line behind it.
pub fn Waits.wake(edit self, id: Id) {
  if @requests.get(id) is some(request) { @wake_watchers(request.key) }
}

pub fn Waits.take_woken(edit self) -> List<Id> { replace(edit @woken, []) }
