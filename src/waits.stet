// The steps that are waiting, and the records whose changes may let each go on.
import ./script { Action }
import ./transactions { Id }

pub data Request { key: Text, action: Action, watched: List<Text> }

pub type Waits {
  requests: Map<Id, Request> = Map(),
  watchers: Map<Text, Set<Id>> = Map(),
  woken: List<Id> = [],
}

pub fn Waits.new() -> Waits { Waits {} }

pub fn Waits.request_of(self, id: Id) -> read Request? { @requests.get(id) }

pub fn Waits.add(edit self, id: Id, take request: Request) {
  for key in request.watched { @watchers.get_or_insert(key, Set()).add(id) }
  @requests[id] = request
}

// Ends this transaction's wait, if it has one, so that its step is tried again.
pub fn Waits.wake(edit self, id: Id) {
  request = @requests.swap_remove(id) else return
  for key in request.watched {
    edit watchers = @watchers.get(key) else continue
    watchers.swap_remove(id)
    if watchers.is_empty() { @watchers.swap_remove(key) }
  }

  @woken.push(id)
}

pub fn Waits.wake_watchers(edit self, key: Str) {
  watchers = @watchers.swap_remove(key) else return
  for id in watchers { @wake(id) }
}

pub fn Waits.take_woken(edit self) -> List<Id> { replace(edit @woken, []) }
