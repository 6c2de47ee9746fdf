// Runs a script's steps on the engine. A name's steps run in order, so while one waits, the later
// ones queue behind it. Of the steps that can run, the earliest in the script goes first.
import sorted { SortedMap }
import ./catalog { Catalog, Change }
import ./deadlock
import ./engine { Engine, Obstacle }
import ./events { AbortCause, Event, Happening }
import ./script { Action, Step }
import ./transactions { Id }
import ./waits { Request, Waits }

data Queued { line_number: Int, step: Step, has_waited: Bool = false }

pub type Session {
  pub readonly engine: Engine,
  waits: Waits = Waits.new(),
  ids: Map<Text, Id> = Map(),
  names: Map<Id, Text> = Map(),
  backlogs: Map<Text, Deque<Queued>> = Map(),     // None of these is empty.
  ready: SortedMap<Int, Text> = SortedMap.new(),  // Who isn't waiting, by their next line's number.
  events: List<Event> = [],
}

pub fn Session.new(take catalog: Catalog) -> Session { Session { engine: Engine.new(catalog) } }

// Takes the script's next step, and runs everything that then can run.
pub fn Session.submit(edit self, line_number: Int, name: Str, take step: Step) {
  edit backlog = @backlogs.get_or_insert(name, Deque())
  backlog.push_back(Queued { line_number, step })
  if backlog.size == 1 { @schedule(name) }
  @run_ready()
}

// Aborts whatever is unfinished when the script ends, without running its queued steps.
pub fn Session.close(edit self) {
  for id in @names.keys().sorted() { @abort(id, :script_ended) }
}

// Returns what has happened since the last call. Save the changes before reporting the events.
pub fn Session.take_results(edit self) -> (List<Change>, List<Event>) {
  (@engine.take_unsaved(), replace(edit @events, []))
}

fn Session.report(edit self, name: Str, take happening: Happening) {
  @events.push(Event { name, happening })
}

fn Session.schedule(edit self, name: Str) { _ = @ready.put(@backlogs[name][0].line_number, name) }

fn Session.run_ready(edit self) {
  while @ready.pop_first() is some(next) {
    @run_next_step(next.value)
    @schedule_woken()
  }
}

fn Session.schedule_woken(edit self) {
  for id in @waits.take_woken() { @schedule(@names[id]) }
}

fn Session.run_next_step(edit self, name: Str) {
  queued = @backlogs[name][0]
  if @ids.get(name) is some(id) and queued.step is :access(key, action) {
    obstacles = @engine.obstacles(id, key, action)
    if not obstacles.is_empty() { return @wait(id, key, action, obstacles) }
  }

  @run_step(name, queued)
  @backlogs[name].pop_front()
  if @backlogs[name].is_empty() { @backlogs.swap_remove(name) } else { @schedule(name) }
}

fn Session.run_step(edit self, name: Str, queued: Queued) {
  id = @ids.get(name) else {
    if queued.step is :begin { return @begin(name) }
    return @report(name, :refused(queued.line_number, :not_open))
  }

  match queued.step {
    :begin => @report(name, :refused(queued.line_number, :already_begun))
    :access(key, action) => {
      value = @engine.access(id, key, action)
      @report(name, if action is :get { :saw(key, value) } else { :wrote(key, value) })
    }
    :commit => @commit(id)
    :abort => @abort(id, :asked)
  }
}

fn Session.begin(edit self, name: Str) {
  id = @engine.begin()
  @ids[name] = id
  @names[id] = name
  @report(name, :began)
}

fn Session.wait(edit self, id: Id, key: Str, action: Action, obstacles: [Obstacle]) {
  name = @names[id]
  if not replace(edit @backlogs[name][0].has_waited, true) {
    @report(name, :waits(key, obstacles.map(obstacle => @names[obstacle.blocker])))
  }

  @waits.add(id, Request { key, action, watched: [key] })
  @break_deadlocks(id)
}

fn Session.blockers_of(self, id: Id) -> List<Id> {
  request = @waits.request_of(id) else return []
  @engine.obstacles(id, request.key, request.action).map(obstacle => obstacle.blocker)
}

// A new wait may close several cycles. Each loses the transaction that has locked the fewest
// records, or the youngest of those, so that a bulk edit outlives the short ones that it meets.
fn Session.break_deadlocks(edit self, waiter: Id) {
  while deadlock.find_cycle(waiter, id => @blockers_of(id)) is some(cycle) {
    victim = cycle.min_by(id => (@engine.transactions.get(id).locks.size, -id))
    @abort(victim else panic("a cycle isn't empty"), :deadlock)
  }
}

// Lets those who wait for this transaction's records try again.
fn Session.wake_waiters_on(edit self, id: Id) {
  for key, _ in @engine.transactions.get(id).locks { @waits.wake_watchers(key) }
  @schedule_woken()
}

// Reports how a transaction ended, and frees its name.
fn Session.retire(edit self, id: Id, take ending: Happening) {
  name = @names.swap_remove(id) else panic("a transaction ends once")
  @ids.swap_remove(name)
  @report(name, ending)
}

fn Session.commit(edit self, id: Id) {
  @wake_waiters_on(id)
  for each_id in @engine.commit(id) { @retire(each_id, :committed) }
}

fn Session.abort(edit self, id: Id, cause: AbortCause) {
  @waits.wake(id)
  @wake_waiters_on(id)
  @engine.abort(id)
  @retire(id, :aborted(cause))
}
