// Finds each cycle of waits as soon as it closes. Who waits for whom goes by how things stand, even
// for a waiter that has been woken and is yet to be tried. A cycle can close in four ways:
// 1. Someone begins to wait.
// 2. A write puts the writer's donors in a reader's way.
// 3. A sweep's step changes, as records come and go.
// 4. A reader is left waiting for a writer that's in line, as other obstacles go.
//
// The first two say whom to search from. The others only happen while someone is woken, so
// then each step is followed by a search from those that they might have happened to. A whole crowd
// can be woken at once, so that's kept to the waiters that someone may be waiting for.
import ./deadlock
import ./engine { Engine, Scan }
import ./lookouts { Lookouts }
import ./transactions { Id }
import ./waits { Waits }

// A waiter with more locks than this is taken to be waited for, to save going over them.
const few_locks = 16

pub type Detector {
  newcomer: Id? = none,          // Who began to wait in this step.
  donors: List<Id> = [],         // The waiters that its write has put in readers' way.
  watched: Set<Id> = Set(),      // The waiting scans that someone may be waiting for.
  restless: Set<Id> = Set(),     // Those of them that may be free of the engine's obstacles.
  contested: Set<Text> = Set(),  // The keys that such a waiter would get, and another would write.
}

pub fn Detector.new() -> Detector { Detector {} }

// Whether any of those who are waiting might come to wait for this transaction.
pub fn may_be_awaited(engine: Engine, waits: Waits, id: Id) -> Bool {
  transaction = engine.transactions.get(id)
  if transaction.extent() > few_locks or not transaction.followers.is_empty() { return true }

  transaction.spans.by_group.any((_, span) => waits.demand.may_write_within(span))
    or transaction.locks.any((key, _) => {
      waits.demand.may_write(key)
        or (engine.records.last_writer(key) == id and waits.demand.may_read(key))
    })
}

fn Detector.watch(edit self, waits: Waits, id: Id) {
  if waits.is_scanning(id) {
    if @watched.add(id) { @restless.add(id) }
  } else if waits.request(id).want is :access(key, :get) and waits.demand.is_contested(key) {
    @contested.add(key)
  }
}

// Notes that a transaction has begun to wait.
pub fn Detector.note_wait(edit self, waits: Waits, id: Id, is_awaited: Bool) {
  @newcomer = id
  if is_awaited { @watch(waits, id) }
}

// Notes that a waiter has been tried and has to stay. A sweep may have come to another record.
pub fn Detector.note_retry(edit self, waits: Waits, id: Id) {
  :sweep(Scan { record: some(key), .. }, _) = waits.request(id).want else return
  if waits.demand.has_readers_with_locks() and waits.demand.is_contested(key) {
    @contested.add(key)
  }
}

// Notes that a write has put this donor in the way of its record's readers.
pub fn Detector.note_donor(edit self, waits: Waits, id: Id) {
  if not waits.has(id) { return }
  @donors.push(id)
  @watch(waits, id)
}

pub fn Detector.note_woken(edit self, id: Id) {
  if @watched.has(id) { @restless.add(id) }
}

// Forgets a transaction, as its wait ends.
pub fn Detector.remove(edit self, id: Id) {
  if @watched.swap_remove(id) { @restless.swap_remove(id) }
}

// Returns a cycle, if there is one. The caller has to break it, and ask again.
pub fn Detector.next_cycle(
  edit self,
  engine: Engine,
  waits: Waits,
  edit lookouts: Lookouts,
) -> List<Id>? {
  if @newcomer is some(id) and @search(engine, waits, edit lookouts, id) is some(cycle) {
    return cycle
  }

  @newcomer = none
  while @donors.last() is some(donor) {
    if @search(engine, waits, edit lookouts, donor) is some(cycle) { return cycle }
    @donors.pop()
  }

  if not waits.has_woken() { return none }

  ids = Set.of(@unsettled(engine, waits, edit lookouts)).keys()
  for id in ids.sorted_by(id => waits.request(id).line_number) {
    if @search(engine, waits, edit lookouts, id) is some(cycle) { return cycle }
  }

  none
}

// Returns a member of each cycle that may have closed in the third way or the fourth.
fn Detector.unsettled(
  edit self,
  engine: Engine,
  waits: Waits,
  edit lookouts: Lookouts,
) -> List<Id> {
  var ids = List<Id>()
  for id in @restless.keys() {
    (want, obstacle) = lookouts.survey(engine, waits, id)
    if obstacle is none or (want is :sweep(_, _) and not waits.is_asleep(id)) { ids.push(id) }

    // Any other scan is woken when its obstacle goes, but one that's in line to write may not be.
    if obstacle is not none and waits.is_asleep(id) and want is not :sweep(_, true) {
      @restless.swap_remove(id)
    }
  }

  // A sweep that has used nothing can still be on a cycle, by coming to a reader's record.
  if waits.demand.has_readers_with_locks() { ids += waits.woken_sweeps(Int.max_value()) }

  @contested.retain(key => waits.demand.is_contested(key))
  for key in @contested {
    if first_writer(engine, waits, edit lookouts, key, Int.max_value()) is some(id) { ids.push(id) }
  }

  ids
}

fn Detector.search(
  edit self,
  engine: Engine,
  waits: Waits,
  edit lookouts: Lookouts,
  start: Id,
) -> List<Id>? {
  deadlock.find_cycle(start, id => {
    if not waits.has(id) { return [] }
    if id != start { @watch(waits, id) }
    blockers(engine, waits, edit lookouts, id)
  })
}

// Returns those in a waiter's way. It may leave out any who aren't waiting.
fn blockers(engine: Engine, waits: Waits, edit lookouts: Lookouts, id: Id) -> List<Id> {
  request = waits.request(id)
  keys: List<Text> = if request.want is :access(key, action) {
    obstacles = engine.obstacles(id, key, action)
    if not obstacles.is_empty() or action is not :get {
      return obstacles.map(obstacle => obstacle.blocker)
    }

    [key]
  } else {
    (want, obstacle) = lookouts.survey(engine, waits, id)
    if obstacle is not none { return lookouts.waiting_blockers(engine, waits, id) }

    records = waits.woken_sweeps(request.line_number)
      .filter_map(sweeper => { lookouts.survey(engine, waits, sweeper).0.scan().record })

    span = want.scan().span
    Set.of(waits.lines_within(span) + records.filter(key => span.has(key))).keys().sorted()
  }

  reader = engine.transactions.get(id)
  keys.filter(key => not reader.has_used(key)).filter_map(key => {
    first_writer(engine, waits, edit lookouts, key, request.line_number)
  })
}

// Returns the first writer from before this line of the script that's in line for a record, or
// would be if those who are woken had been tried.
fn first_writer(
  engine: Engine,
  waits: Waits,
  edit lookouts: Lookouts,
  key: Str,
  before_line: Int,
) -> Id? {
  sweepers = waits.woken_sweeps(before_line)
  var first = waits.earlier_writer(key, before_line)
  if first is none {
    if not (waits.demand.may_write(key) and engine.is_locked(key)) { return none }

    first =
      waits.find_writer(key, before_line, id => is_in_line(engine, waits, edit lookouts, id, key))
  }

  for sweeper in sweepers {
    if first is some(id) and waits.request(id).line_number <= waits.request(sweeper).line_number {
      break
    }

    if is_in_line(engine, waits, edit lookouts, sweeper, key) { return sweeper }
  }

  first
}

// Whether this record is locked against a waiting writer, which isn't at the edge of a wake.
fn is_in_line(engine: Engine, waits: Waits, edit lookouts: Lookouts, id: Id, key: Str) -> Bool {
  if waits.request(id).want is :access(_, action) {
    obstacles = engine.obstacles(id, key, action)
    return not obstacles.is_empty() and obstacles.all(obstacle => obstacle.kind is :locked)
  }

  (want, obstacle) = lookouts.survey(engine, waits, id)
  want is :sweep(step, true) and step.record == key and obstacle?.kind == :locked
}
