// The steps that have to wait. The engine only says what's in a step's way right now. This puts the
// step to sleep, says when to try it again, and finds the deadlocks. The session deals with nothing
// in waiting/ but this and `Want`.
//
// The life of a wait, and the file in waiting/ that sees to each part of it:
// 1. A step is tried. want.stet says what it wants, and asks the engine what's in the way. If
//    nothing is, writers_first.stet may still have it line up behind a waiting writer.
// 2. If it's held up, waits.stet keeps it, with its place in line and the triggers that wake it.
// 3. Others take steps. effects.stet says what each kind of step means for those who wait.
// 4. It's woken, and the session tries it again in its turn, from 1. It may be woken for nothing.
//    Asking the engine afresh would be slow for a listing or a sweep, so lookouts.stet remembers
//    what was in the way of each, and catches up on what has changed.
// 5. After every step, detector.stet looks for a cycle of waits. To know where it has to look, it
//    asks prospects.stet who might ever come to wait for whom. deadlock.stet has the search itself,
//    and chooses the victim.
//
// Only the engine's answer lets a step run. So a slip here can make a step wait too long or jump
// the line, or abort the wrong transaction, but it can't let a step break the engine's rules.
part waiting/effects

import ./engine { DonorStake, Engine, Obstacle, Scan }
import ./script { Step }
import ./transactions { Id }
import ./waiting/deadlock
import ./waiting/detector { Detector }
import ./waiting/lookouts { Lookouts }
import ./waiting/waits { Waits }
import ./waiting/want { Request, Survey, Want }
import ./waiting/writers_first

pub type Waiting {
  waits: Waits = Waits.new(),
  lookouts: Lookouts = Lookouts.new(),
  detector: Detector = Detector.new(),
}

// What has come of trying a step. The want is none for a kind of step that never waits.
pub type Verdict = go(Want?) | wait(List<Obstacle>)

pub fn Waiting.new() -> Waiting { Waiting {} }

// Whether a transaction's next step has had to wait, even if it has since been woken.
pub fn Waiting.has(self, id: Id) -> Bool { @waits.has(id) }

pub fn Waiting.want(self, id: Id) -> read Want { @waits.request(id).want }

// Lets a transaction's next step run, or else puts it to sleep. The first time, that gives all of
// its obstacles. A sweep is midway once it has edited a record.
pub fn Waiting.try_step(
  edit self,
  engine: Engine,
  id: Id,
  step: Step,
  line_number: Int,
  is_midway: Bool,
) -> Verdict {
  claim if result is :go(wanted) { want.is_granted(engine, id, step, wanted) }

  var survey = @survey(engine, id, step, line_number) else return :go(none)
  if survey.obstacles.is_empty() {
    @end_wait(id)
    return :go(take survey.want)
  }

  place = writers_first.place_in_line(survey)
  request = Request { line_number, want: take survey.want }
  if not @has(id) {
    @lookouts.note_transaction(id)
    @detector.note_wait(engine, id, request, is_midway)
  }

  @waits.add(id, engine.transactions.get(id), request, survey.obstacles, place)
  :wait(take survey.obstacles)
}

// Finds what's in a step's way, unless it's of a kind that never waits.
fn Waiting.survey(edit self, engine: Engine, id: Id, step: Step, line_number: Int) -> Survey? {
  claim if result is some(survey) {
    not survey.obstacles.is_empty() or want.is_granted(engine, id, step, survey.want)
  } else {
    want.is_granted(engine, id, step, none)
  }

  // A lookout is much quicker than the engine, but is only trusted to keep a scan waiting.
  if @waits.is_scanning(id) {
    known = @survey_by_lookout(engine, id)
    if not known.obstacles.is_empty() { return known }
  }

  @survey_afresh(engine, id, try Want.of(engine, id, step), line_number)
}

fn Waiting.survey_by_lookout(edit self, engine: Engine, id: Id) -> Survey {
  var survey = @lookouts.survey(engine, @waits, id)
  if not survey.obstacles.is_empty() { return survey }

  reader = engine.transactions.get(id)
  if writers_first.any_obstacle(@waits, id, reader, survey.want.scan().span) is some(writer) {
    survey.obstacles.push(writer)
  }

  survey
}

fn Waiting.survey_afresh(
  self,
  engine: Engine,
  id: Id,
  take wanted: Want,
  line_number: Int,
) -> Survey {
  claim result.want == old wanted
  claim if result.obstacles.is_empty() { result.want.is_allowed(engine, id) }

  var survey = Survey.of(engine, id, wanted)
  if survey.obstacles.is_empty() {
    reader = engine.transactions.get(id)
    survey.obstacles = writers_first.obstacles(@waits, reader, line_number, survey.want)
  }

  survey
}

// Returns all that's in the way of a transaction that's asleep.
pub fn Waiting.obstacles(self, engine: Engine, id: Id) -> List<Obstacle> {
  request = @waits.request(id)
  @survey_afresh(engine, id, request.want, request.line_number).obstacles
}

// Forgets a transaction's wait, if it has one.
fn Waiting.end_wait(edit self, id: Id) {
  if not @has(id) { return }
  @waits.remove(id)
  @lookouts.remove(id)
  @detector.remove(id)
}

// Returns those who have been woken since the last call. Each has to be tried again.
pub fn Waiting.take_woken(edit self) -> List<Id> { @waits.take_woken() }

// Returns whom to abort, if there's a deadlock. The caller has to do that, and ask again.
pub fn Waiting.next_victim(edit self, engine: Engine) -> Id? {
  cycle = try @detector.next_cycle(engine, @waits, edit @lookouts)
  deadlock.choose_victim(cycle, engine.transactions)
}
