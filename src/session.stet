// Runs a script's steps on the engine. A name's steps run in order, so while one waits, the later
// ones queue behind it. Of the steps that can run, the earliest in the script goes first.
import sorted { SortedMap }
import ./catalog { Catalog, Change }
import ./waiting/deadlock
import ./waiting/detector { Detector }
import ./engine { Engine, Obstacle, Scan }
import ./events { AbortCause, Event, Happening, Refusal, Status, WaitReason }
import ./groups { Span }
import ./waiting/lookouts { Lookouts }
import ./names { Names }
import ./records { is_handover }
import ./script { Action, Step }
import ./transactions { Id }
import ./waiting/waits { Waits }
import ./waiting/want { Request, Survey, Want }
import ./waiting/writers_first

// A sweep's line takes several steps, each of which may wait.
data Queued { line_number: Int, step: Step, swept: Int = 0 }

// What has come of trying a line.
type Progress = waiting | swept_record | done

pub type Session {
  pub readonly engine: Engine,
  waits: Waits = Waits.new(),
  lookouts: Lookouts = Lookouts.new(),
  detector: Detector = Detector.new(),
  names: Names = Names.new(),
  backlogs: Map<Text, Deque<Queued>> = Map(),     // None of these is empty.
  ready: SortedMap<Int, Text> = SortedMap.new(),  // Who isn't waiting, by their next line's number.
  events: List<Event> = [],
}

pub fn Session.new(take catalog: Catalog) -> Session { Session { engine: Engine.new(catalog) } }

// Takes the script's next step, and runs everything that then can run.
pub fn Session.submit(edit self, line_number: Int, name: Str, take step: Step) {
  if step is :list(_) | :sweep(_) { @engine.order_keys() }

  edit backlog = @backlogs.get_or_insert(name, Deque())
  backlog.push_back(Queued { line_number, step })
  if backlog.size == 1 { @schedule(name) }
  @run_ready()
}

// Aborts a transaction at once, even if it's waiting. Its own `abort` would queue behind that wait.
pub fn Session.kill(edit self, line_number: Int, name: Str) {
  if @refusal(name, :abort) is some(refusal) { return @refuse(name, line_number, refusal) }

  @abort(@id_of(name), :killed)
  @break_deadlocks()
  @run_ready()
}

// Reports each unfinished transaction, oldest first.
pub fn Session.report_status(edit self) {
  for id in @names.ids() {
    transaction = @engine.transactions.get(id)
    status = Status {
      is_held: transaction.is_held,
      wait_reasons: @wait_reasons(id),
      donors: @labels_of(transaction.donors.keys()),
      followers: @labels_of(transaction.followers.keys()),
      locked: transaction.records,
      donated: transaction.locks.count(
        (key, lock) => lock is not :passed and transaction.has_donated(key)
      ),
    }

    @report(id, :status(status))
  }
}

// Aborts whatever is unfinished when the script ends, without running its queued steps.
pub fn Session.close(edit self) {
  for id in @names.ids() {
    // One that's held goes with its donor, and any follower may have gone with one already.
    if @names.has(id) and not @engine.transactions.get(id).is_held { @abort(id, :script_ended) }
  }
}

// Returns what has happened since the last call. Save the changes before reporting the events.
pub fn Session.take_results(edit self) -> (List<Change>, List<Event>) {
  claim is_handover(@engine.records, old @engine.records, result.0)

  (@engine.take_unsaved(), replace(edit @events, []))
}

fn Session.report(edit self, id: Id, take happening: Happening) {
  @events.push(Event { label: @names.label(id), happening })
}

fn Session.refuse(edit self, name: Str, line_number: Int, take refusal: Refusal) {
  label: Text = if @names.latest(name) is some(id) { @names.label(id) } else { name }
  @events.push(Event { label, happening: :refused(line_number, refusal) })
}

fn Session.id_of(self, name: Str) -> Id {
  @names.latest(name) else panic("a step with no transaction is refused")
}

fn Session.schedule(edit self, name: Str) { _ = @ready.put(@backlogs[name][0].line_number, name) }

fn Session.run_ready(edit self) {
  while @ready.pop_first() is some(next) {
    @run_next_step(next.value)
    @break_deadlocks()
  }
}

fn Session.schedule_woken(edit self) {
  for id in @waits.take_woken() { @schedule(@names.name(id)) }
}

fn Session.refusal(self, name: Str, step: Step) -> Refusal? {
  id = @names.latest(name) else return if step is :begin { none } else { :not_open }
  transaction = @engine.transactions.get(id)
  if transaction.is_held {
    return if step is :begin { none } else { :held }
  }

  match step {
    :begin => :already_begun
    :access(key, _) | :donate(key) if transaction.has_donated(key) => :donated(key)
    :donate(key) if not transaction.has_used(key) => :not_locked(key)
    // This can be slow, and a listing that's waiting has passed it already.
    :list(group) if not @waits.has(id) and @engine.has_donated_within(id, group) =>
      :donated_part(group.group())
    :undo => {
      key = @engine.last_edited(id) else return :nothing_to_undo
      if transaction.has_donated(key) { :donated(key) } else { none }
    }
    else => none
  }
}

fn Session.writers_ahead(self, id: Id, line_number: Int, want: Want) -> List<Obstacle> {
  writers_first.obstacles(@waits, @engine.transactions.get(id), line_number, want)
}

// Finds what's in a step's way, unless it's of a kind that never waits.
fn Session.survey(edit self, id: Id, line_number: Int, step: Step) -> Survey? {
  // A waiting scan's lookout is much quicker than the engine, but can only tell it to go on
  // waiting.
  if @waits.is_scanning(id) {
    var survey = @lookouts.survey(@engine, @waits, id)
    if not survey.obstacles.is_empty() { return survey }
    span = survey.want.scan().span
    if writers_first.any_obstacle(@waits, id, @engine.transactions.get(id), span) is some(writer) {
      survey.obstacles.push(writer)
      return survey
    }
  }

  var survey = Survey.of(@engine, id, try Want.of(@engine, id, step))
  if survey.obstacles.is_empty() {
    survey.obstacles = @writers_ahead(id, line_number, survey.want)
  }

  survey
}

fn Session.stop_waiting(edit self, id: Id) {
  @waits.remove(id)
  @lookouts.remove(id)
  @detector.remove(id)
}

fn Session.run_next_step(edit self, name: Str) {
  var queued = @backlogs[name].pop_front() else panic("a name that's ready has a line")
  progress = @try_line(name, queued)
  if progress is :swept_record { queued.swept += 1 }
  if progress is not :done { @backlogs[name].push_front(queued) }

  // Even a sweep goes back among the ready after each record, so that the earlier lines that it
  // frees run first.
  if progress is :waiting { return }
  if @backlogs[name].is_empty() { @backlogs.swap_remove(name) } else { @schedule(name) }
}

fn Session.try_line(edit self, name: Str, queued: Queued) -> Progress {
  Queued { line_number, step, swept } = queued
  if @refusal(name, step) is some(refusal) {
    @refuse(name, line_number, refusal)
    return :done
  }

  if step is :begin {
    @begin(name)
    return :done
  }

  id = @id_of(name)
  if step is :sweep(sweep) and swept == sweep.limit {
    @report(id, :swept(sweep.group.group(), swept, false))
    return :done
  }

  has_waited = @waits.has(id)
  survey = @survey(id, line_number, step)
  if survey is some(blocked) and not blocked.obstacles.is_empty() {
    @wait(id, queued, blocked)
    return :waiting
  }

  if has_waited { @stop_waiting(id) }
  match step {
    :begin => never
    :access(key, action) => @access(id, key, action, has_waited)
    :donate(key) => @donate(id, key)
    :list(group) => @list(id, group, has_waited)
    :sweep(sweep) => {
      scan = (survey else panic("a sweep has a want")).want.scan()
      @sweep(id, scan, sweep.action, has_waited)
      if scan.record is not none { return :swept_record }
      @report(id, :swept(sweep.group.group(), swept, true))
    }
    :undo => @undo(id)
    :commit => @commit(id)
    :abort => @abort(id, :asked)
  }

  :done
}

fn Session.labels_of(self, ids: [Id]) -> List<Text> { ids.sorted().map(id => @names.label(id)) }

// Returns what to call a key that's outside a wake: its group if it came with one, or is about to.
fn Session.outside_name(self, id: Id, want: Want, key: Str) -> Text {
  if want is :list(scan) | :sweep(scan) and scan.span.has(key) { return scan.span.group() }
  span = @engine.transactions.get(id).spans.widest_with(key) else return key
  span.group()
}

fn Session.reasons(self, id: Id, want: Want, obstacles: [Obstacle]) -> List<WaitReason> {
  obstacles.sorted_by(obstacle => obstacle.blocker).map(obstacle => {
    Obstacle { blocker, key, kind, .. } = obstacle
    name: Text = if kind is :outside_wake { @outside_name(id, want, key) } else { key }
    WaitReason { blocker: @names.label(blocker), key: name, kind }
  })
}

fn Session.wait_reasons(self, id: Id) -> List<WaitReason> {
  if not @waits.has(id) { return [] }
  Request { line_number, want } = @waits.request(id)
  obstacles = want.obstacles(@engine, id)
  if obstacles.is_empty() {
    return @reasons(id, want, @writers_ahead(id, line_number, want))
  }

  @reasons(id, want, obstacles)
}

fn Session.begin(edit self, name: Str) {
  id = @engine.begin()
  @names.add(name, id)
  @report(id, :began)
}

fn Session.report_entry(edit self, id: Id, donors: [Id], has_waited: Bool) {
  if not donors.is_empty() { @report(id, :entered(@labels_of(donors), has_waited)) }
}

// A write that puts more donors in a waiting step's way may close a cycle through one of them.
fn Session.note_write(edit self, id: Id, key: Str, new_donors: [Id]) {
  for donor in @engine.transactions.get(id).donors.keys() + new_donors {
    if @engine.reads_follow(key, donor) { continue }
    @waits.note_redraft(key)
    @detector.note_donor(donor)
  }
}

// Tells the waiting scans that a key has been written or donated, or a draft of it undone.
fn Session.note_change(edit self, key: Str) {
  if not @waits.has_scans() { return }
  @waits.note_use(key, @engine.records.is_present(key))
  @lookouts.note_key(key)
}

fn Session.note_finish(edit self, id: Id) {
  @stop_waiting(id)
  @waits.note_finish(id, @engine.transactions.get(id))
  @lookouts.note_transaction(id)
  @detector.note_finish(id)
}

fn Session.access(edit self, id: Id, key: Str, action: Action, has_waited: Bool) {
  proved require @engine.allows(id, key, action)
  proved require @engine.transactions.is_open(id) and not @engine.transactions.has_donated(id, key)

  donors = @engine.new_donors(id, key, action)
  @report_entry(id, donors, has_waited)
  if action is not :get { @note_write(id, key, donors) }
  value = @engine.access(id, key, action)
  if action is not :get {
    @note_change(key)
  } else if value is not none {
    @waits.note_use(key, is_present: true)
  }

  @report(id, if action is :get { :saw(key, value) } else { :wrote(key, value) })
}

// The transaction already has the record's latest draft, so this can't wait or enter a wake.
fn Session.undo(edit self, id: Id) {
  proved require @engine.originals(id).last() is some(latest)
    and not @engine.transactions.has_donated(id, latest.key)

  key = @engine.last_edited(id) else panic("an undo with no edit is refused")
  value = @engine.take_back(id)
  @note_change(key)
  @report(id, :restored(key, value))
}

fn Session.donate(edit self, id: Id, key: Str) {
  proved require @engine.transactions.is_open(id) and @engine.transactions.uses_record(id, key)
  proved require not @engine.transactions.has_donated(id, key)

  @engine.donate(id, key)
  @waits.note_donation(id, key)
  @note_change(key)
  @report(id, :donated(key))
}

fn Session.list(edit self, id: Id, group: Span, has_waited: Bool) {
  proved require @engine.transactions.is_open(id) and @engine.allows_scan(id, Scan { span: group })

  @report_entry(id, @engine.scan_donors(id, Scan { span: group }).keys(), has_waited)
  found = @engine.list(id, group)
  for (key, value) in found {
    @waits.note_use(key, is_present: true)
    @report(id, :saw(key, value))
  }

  @report(id, :listed(group.group(), found.size))
}

fn Session.sweep(edit self, id: Id, step: Scan, action: Action, has_waited: Bool) {
  proved require @engine.transactions.is_open(id) and @engine.is_sweep_step(id, step)
  proved require @engine.allows_scan(id, step)

  donors = @engine.scan_donors(id, step).keys()
  @report_entry(id, donors, has_waited)
  if step.record is some(key) { @note_write(id, key, donors) }
  deleted = @engine.kept_drafts_within(id, step.span)
  value = @engine.sweep(id, step, action)
  @waits.note_span_donation(id, step.span)
  for key in deleted { @note_change(key) }
  key = step.record else return

  @note_change(key)
  @report(id, :wrote(key, value))
  @report(id, :donated(key))
}

fn Session.wait(edit self, id: Id, queued: Queued, survey: Survey) {
  if not @waits.has(id) {
    @report(id, :waits(@reasons(id, survey.want, survey.obstacles)))
    @lookouts.note_transaction(id)
    request = Request { line_number: queued.line_number, want: survey.want }
    @detector.note_wait(@engine, id, request, is_midway: queued.swept > 0)
  }

  place = writers_first.place_in_line(survey)
  @waits.add(id, @engine.transactions.get(id), queued.line_number, survey, place)
}

// One step may close several cycles, and each loses one of its own transactions.
fn Session.break_deadlocks(edit self) {
  @schedule_woken()
  while @detector.next_cycle(@engine, @waits, edit @lookouts) is some(cycle) {
    @abort(deadlock.choose_victim(cycle, @engine.transactions), :deadlock)
  }
}

// Reports how a transaction ended, and forgets its label.
fn Session.retire(edit self, id: Id, take ending: Happening) {
  @report(id, ending)
  @names.remove(id)
}

fn Session.commit(edit self, id: Id) {
  @note_finish(id)
  donors = @engine.transactions.get(id).donors.keys()
  if not donors.is_empty() { @report(id, :held(@labels_of(donors))) }
  for each_id in @engine.commit(id) { @retire(each_id, :committed) }
}

fn Session.abort(edit self, id: Id, cause: AbortCause) {
  label = @names.label(id)
  undone = @engine.transactions.with_followers(id)
  for each_id in undone { @note_finish(each_id) }

  @schedule_woken()  // The undone have to be scheduled while they still have names.

  keys = if @waits.has_scans() {
    undone.flat_map(each_id => @engine.transactions.get(each_id).locks.keys())
  } else {
    []
  }

  lapsed = @engine.abort(id)
  for key in keys { @note_change(key) }
  for each_id in undone {
    @retire(each_id, :aborted(if each_id == id { cause } else { :donor_aborted(label) }))
  }

  for stake in lapsed {
    @lookouts.note_transaction(stake.donor)
    @waits.note_redraft(stake.key)
  }

  @schedule_woken()
}
