// Finds each cycle of waits as soon as it closes. Who waits for whom goes by how things stand, even
// for a waiter that has been woken and is yet to be tried.
//
// A cycle can close as someone begins to wait, or as a write puts the writer's donors in a reader's
// way, and those are searched from at once. It can also close as a sweep's step changes, or as a
// reader is left waiting for a writer that's in line. That always wakes someone, but a whole crowd
// may be woken, which is too many to search from after each step. So one member of each cycle that
// might yet close is watched, and there are seldom any.
import ./deadlock
import ../engine { Engine }
import ./lookouts { Lookouts }
import ./prospects { Prospects }
import ../transactions { Id }
import ./waits { Waits }
import ./want { Request }
import ./writers_first

// A waiter that this step may have put on a cycle, or on one that might yet close.
data Suspect {
  id: Id,
  is_awaited: Bool,
  is_recurring: Bool,  // Whether it may be a suspect after every step.
}

pub type Detector {
  prospects: Prospects = Prospects.new(),
  suspects: List<Suspect> = [],
  watched: Set<Id> = Set(),
}

pub fn Detector.new() -> Detector { Detector {} }

// Notes that a transaction has begun to wait, which a sweep may do for each of its records.
pub fn Detector.note_wait(
  edit self,
  engine: Engine,
  id: Id,
  take request: Request,
  is_midway: Bool,
) {
  is_awaited = @prospects.may_be_awaited(engine, id, request)
  @prospects.add(id, engine.transactions.get(id), request)
  @suspects.push(Suspect { id, is_awaited, is_recurring: is_midway })
}

// Notes that a write has put this donor in the way of its record's readers.
pub fn Detector.note_donor(edit self, id: Id) {
  @suspects.push(Suspect { id, is_awaited: true, is_recurring: true })
}

// Forgets a transaction's wait, if it has one.
pub fn Detector.remove(edit self, id: Id) {
  @prospects.remove(id)
  @watched.swap_remove(id)
}

pub fn Detector.note_finish(edit self, id: Id) { @prospects.note_finish(id) }

// Returns a cycle, if there is one. The caller has to break it, and ask again.
pub fn Detector.next_cycle(
  edit self,
  engine: Engine,
  waits: Waits,
  edit lookouts: Lookouts,
) -> List<Id>? {
  while @suspects.last() is some(suspect) {
    if suspect.is_awaited and waits.has(suspect.id) {
      if search(engine, waits, edit lookouts, suspect.id) is some(cycle) { return cycle }
      @watch_cycles_through(engine, waits, suspect)
    }

    @suspects.pop()
  }

  if @watched.is_empty() or not waits.has_woken() { return none }

  for id in @watched.keys().sorted_by(id => waits.request(id).line_number) {
    if search(engine, waits, edit lookouts, id) is some(cycle) { return cycle }
  }

  none
}

// Sees that each cycle which might close through this suspect has a member that's watched. The one
// that has waited longest is likely to be on later ones too.
fn Detector.watch_cycles_through(edit self, engine: Engine, waits: Waits, suspect: Suspect) {
  if suspect.is_recurring and @prospects.is_crowded(suspect.id) { @watched.add(suspect.id) }

  cycle = @unwatched_cycle(engine, suspect.id) else return
  @watched.add(cycle.min_by(id => waits.request(id).line_number) else panic("a cycle isn't empty"))
  if @unwatched_cycle(engine, suspect.id) is not none { @watched.add(suspect.id) }
}

fn Detector.unwatched_cycle(edit self, engine: Engine, start: Id) -> List<Id>? {
  deadlock.find_cycle(start, id => {
    if @watched.has(id) { [] } else { @prospects.blockers(engine, id, newcomer: start) }
  })
}

fn search(engine: Engine, waits: Waits, edit lookouts: Lookouts, start: Id) -> List<Id>? {
  deadlock.find_cycle(start, id => {
    if waits.has(id) { blockers(engine, waits, edit lookouts, id) } else { [] }
  })
}

// Returns those in a waiter's way. It may leave out any who aren't waiting.
fn blockers(engine: Engine, waits: Waits, edit lookouts: Lookouts, id: Id) -> List<Id> {
  want = waits.request(id).want
  if want.is_scan() {
    survey = lookouts.survey(engine, waits, id)
    if not survey.obstacles.is_empty() { return lookouts.waiting_blockers(engine, waits, id) }
    return writers_first.blockers(engine, waits, edit lookouts, id, survey.want)
  }

  obstacles = want.obstacles(engine, id)
  if not obstacles.is_empty() { return obstacles.map(obstacle => obstacle.blocker) }
  writers_first.blockers(engine, waits, edit lookouts, id, want)
}
