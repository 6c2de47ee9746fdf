// Runs a script's steps on the engine. A name's steps run in order, so while one waits, the later
// ones queue behind it. Of the steps that can run, the earliest in the script goes first.
import sorted { SortedMap }
import ./catalog { Catalog, Change }
import ./engine { Engine, Obstacle, Scan }
import ./events { AbortCause, Event, Happening, Refusal, Status, WaitReason }
import ./groups { Span }
import ./names { Names }
import ./records { is_handover }
import ./script { Action, Step }
import ./transactions { Id }
import ./waiting { Waiting }
import ./waiting/want { Want }

// A sweep's line takes several steps, each of which may wait.
data Queued { line_number: Int, step: Step, swept: Int = 0 }

// What has come of trying a line.
type Progress = waiting | swept_record | done

pub type Session {
  pub readonly engine: Engine,
  waiting: Waiting = Waiting.new(),
  names: Names = Names.new(),
  backlogs: Map<Text, Deque<Queued>> = Map(),     // None of these is empty.
  ready: SortedMap<Int, Text> = SortedMap.new(),  // Who isn't waiting, by their next line's number.
  events: List<Event> = [],
}

pub fn Session.new(take catalog: Catalog) -> Session { Session { engine: Engine.new(catalog) } }

// Takes the script's next step, and runs everything that then can run.
pub fn Session.submit(edit self, line_number: Int, name: Str, take step: Step) {
  if step is :list(_) | :sweep(_) { @engine.order_keys() }

  edit backlog = @backlogs.get_or_insert(name, Deque())
  backlog.push_back(Queued { line_number, step })
  if backlog.size == 1 { @schedule(name) }
  @run_ready()
}

// Aborts a transaction at once, even if it's waiting. Its own `abort` would queue behind that wait.
pub fn Session.kill(edit self, line_number: Int, name: Str) {
  if @refusal(name, :abort) is some(refusal) { return @refuse(name, line_number, refusal) }

  @abort(@id_of(name), :killed)
  @break_deadlocks()
  @run_ready()
}

// Reports each unfinished transaction, oldest first.
pub fn Session.report_status(edit self) {
  for id in @names.ids() {
    transaction = @engine.transactions.get(id)
    status = Status {
      is_held: transaction.is_held,
      wait_reasons: if @waiting.has(id) {
        @reasons(id, @waiting.obstacles(@engine, id))
      } else {
        []
      },
      donors: @labels_of(transaction.donors.keys()),
      followers: @labels_of(transaction.followers.keys()),
      records: transaction.records,
      donated: transaction.locks.count(
        (key, lock) => lock is not :passed and transaction.has_donated(key)
      ),
    }

    @report(id, :status(status))
  }
}

// Aborts whatever is unfinished when the script ends, without running its queued steps.
pub fn Session.close(edit self) {
  for id in @names.ids() {
    // One that's held goes with its donor, and any follower may have gone with one already.
    if @names.has(id) and not @engine.transactions.get(id).is_held { @abort(id, :script_ended) }
  }
}

// Returns what has happened since the last call. Save the changes before reporting the events.
pub fn Session.take_results(edit self) -> (List<Change>, List<Event>) {
  claim is_handover(@engine.records, old @engine.records, result.0)

  (@engine.take_unsaved(), replace(edit @events, []))
}

fn Session.report(edit self, id: Id, take happening: Happening) {
  @events.push(Event { label: @names.label(id), happening })
}

fn Session.refuse(edit self, name: Str, line_number: Int, take refusal: Refusal) {
  label: Text = if @names.latest(name) is some(id) { @names.label(id) } else { name }
  @events.push(Event { label, happening: :refused(line_number, refusal) })
}

fn Session.id_of(self, name: Str) -> Id {
  @names.latest(name) else panic("a step with no transaction is refused")
}

fn Session.schedule(edit self, take name: Text) {
  line_number = @backlogs[name][0].line_number
  _ = @ready.put(line_number, name)
}

fn Session.run_ready(edit self) {
  while @ready.pop_first() is some(next) {
    @run_next_step(next.value)
    @break_deadlocks()
  }
}

fn Session.schedule_woken(edit self) {
  for id in @waiting.take_woken() { @schedule(@names.name(id)) }
}

fn Session.refusal(self, name: Str, step: Step) -> Refusal? {
  id = @names.latest(name) else return if step is :begin { none } else { :not_open }
  transaction = @engine.transactions.get(id)
  if transaction.is_held {
    return if step is :begin { none } else { :held }
  }

  match step {
    :begin => :already_begun
    :access(key, _) | :donate(key) if transaction.has_donated(key) => :donated(key)
    :donate(key) if not transaction.has_used(key) => :not_used(key)
    // This can be slow, and a listing that's waiting has passed it already.
    :list(group) if not @waiting.has(id) and @engine.has_donated_within(id, group) =>
      :donated_part(group.group())
    :undo => {
      key = @engine.last_edited(id) else return :nothing_to_undo
      if transaction.has_donated(key) { :donated(key) } else { none }
    }
    else => none
  }
}

fn Session.run_next_step(edit self, name: Str) {
  var queued = @backlogs[name].pop_front() else panic("a name that's ready has a line")
  progress = @try_line(name, queued)
  if progress is :swept_record { queued.swept += 1 }
  edit backlog = @backlogs[name]
  if progress is not :done { backlog.push_front(queued) }

  // Even a sweep goes back among the ready after each record, so that the earlier lines that it
  // frees run first.
  if progress is :waiting { return }
  if backlog.is_empty() { @backlogs.swap_remove(name) } else { @schedule(name) }
}

fn Session.try_line(edit self, name: Str, queued: Queued) -> Progress {
  Queued { line_number, step, swept } = queued
  if @refusal(name, step) is some(refusal) {
    @refuse(name, line_number, refusal)
    return :done
  }

  if step is :begin {
    @begin(name)
    return :done
  }

  id = @id_of(name)
  if step is :sweep(sweep) and swept == sweep.limit {
    @report(id, :swept(sweep.group.group(), swept, false))
    return :done
  }

  has_waited = @waiting.has(id)
  match @waiting.try_step(@engine, id, step, line_number, is_midway: swept > 0) {
    :wait(obstacles) => {
      if not has_waited { @report(id, :waits(@reasons(id, obstacles))) }
      :waiting
    }
    :go(wanted) => @take_step(id, queued, wanted, has_waited)
  }
}

// Runs a step that has nothing in its way.
fn Session.take_step(
  edit self,
  id: Id,
  queued: Queued,
  wanted: Want?,
  has_waited: Bool,
) -> Progress {
  proved require @engine.transactions.is_open(id) and is_in_order(@engine, id, queued.step)
  proved require want.is_granted(@engine, id, queued.step, wanted)

  donors = if wanted is some(granted) { granted.new_donors(@engine, id) } else { [] }
  if not donors.is_empty() { @report(id, :entered(@labels_of(donors), has_waited)) }

  changed = @waiting.before_step(@engine, id, queued.step, wanted, donors)
  var progress = Progress.done
  match queued.step {
    :begin => never
    :access(key, action) => {
      value = @engine.access(id, key, action)
      @report(id, if action is :get { :saw(key, value) } else { :wrote(key, value) })
    }
    :donate(key) => {
      @engine.donate(id, key)
      @report(id, :donated(key))
    }
    :list(group) => @list(id, group)
    :sweep(sweep) => {
      some(:sweep(step)) = wanted else panic("a sweep has a want")
      progress = @sweep(id, step, sweep.action, queued.swept)
    }
    :undo => {
      key = @engine.last_edited(id) else panic("an undo with no edit is refused")
      value = @engine.undo(id)
      @report(id, :restored(key, value))
    }
    :commit => @commit(id)
    :abort => @abort(id, :asked)
  }

  @waiting.after_step(@engine, changed)
  progress
}

fn Session.labels_of(self, ids: [Id]) -> List<Text> { ids.sorted().map(id => @names.label(id)) }

// Returns what to call a key that's outside a wake: its group if it came with one, or is about to.
fn Session.outside_name(self, id: Id, key: Str) -> Text {
  if @waiting.want(id) is :list(scan) | :sweep(scan) and scan.span.has(key) {
    return scan.span.group()
  }

  span = @engine.transactions.get(id).spans.widest_with(key) else return key
  span.group()
}

fn Session.reasons(self, id: Id, obstacles: [Obstacle]) -> List<WaitReason> {
  obstacles.sorted_by(obstacle => obstacle.blocker).map(obstacle => {
    Obstacle { blocker, key, kind, .. } = obstacle
    name: Text = if kind is :outside_wake { @outside_name(id, key) } else { key }
    WaitReason { blocker: @names.label(blocker), key: name, kind }
  })
}

fn Session.begin(edit self, name: Str) {
  id = @engine.begin()
  @names.add(name, id)
  @report(id, :began)
}

fn Session.list(edit self, id: Id, group: Span) {
  proved require @engine.transactions.is_open(id) and @engine.allows_scan(id, Scan { span: group })

  found = @engine.list(id, group)
  count = found.size
  for (key, value) in take found { @report(id, :saw(key, value)) }
  @report(id, :listed(group.group(), count))
}

// Takes one step of a sweep that has edited this many records so far.
fn Session.sweep(edit self, id: Id, step: Scan, action: Action, swept: Int) -> Progress {
  proved require @engine.transactions.is_open(id) and @engine.is_sweep_step(id, step)
  proved require @engine.allows_scan(id, step)

  value = @engine.sweep(id, step, action)
  key = step.record else {
    @report(id, :swept(step.span.group(), swept, true))
    return :done
  }

  @report(id, :wrote(key, value))
  @report(id, :donated(key))
  :swept_record
}

// One step may close several cycles, and each loses one of its own transactions.
fn Session.break_deadlocks(edit self) {
  @schedule_woken()
  while @waiting.next_victim(@engine) is some(victim) { @abort(victim, :deadlock) }
}

// Reports how a transaction ended, and forgets its label.
fn Session.retire(edit self, id: Id, take ending: Happening) {
  @report(id, ending)
  @names.remove(id)
}

fn Session.commit(edit self, id: Id) {
  donors = @engine.transactions.get(id).donors.keys()
  if not donors.is_empty() { @report(id, :held(@labels_of(donors))) }
  for each_id in @engine.commit(id) { @retire(each_id, :committed) }
}

fn Session.abort(edit self, id: Id, cause: AbortCause) {
  label = @names.label(id)
  ids = @engine.transactions.with_followers(id)
  changed = @waiting.before_abort(@engine, ids)
  lapsed = @engine.abort(id)
  @waiting.after_abort(@engine, changed, lapsed)

  @schedule_woken()  // The aborted have to be scheduled while they still have names.
  for each_id in ids {
    @retire(each_id, :aborted(if each_id == id { cause } else { :donor_aborted(label) }))
  }
}

// Whether a step keeps off what its transaction has donated, and has something to donate or undo.
spec fn is_in_order(engine: Engine, id: Id, step: Step) -> Bool {
  table = engine.transactions
  match step {
    :access(key, _) => not table.has_donated(id, key)
    :donate(key) => table.has_used(id, key) and not table.has_donated(id, key)
    :undo => engine.originals(id).last() is some(latest) and not table.has_donated(id, latest.key)
    else => true
  }
}
