// A new reader lines up behind a waiting writer, or overlapping readers could keep that writer out
// for good. The whole rule is here:
// - A writer is in line for its record while that's locked against it, unless it's also at the edge
//   of a wake. A sweep counts as a writer of its step's record. See `place_in_line`.
// - A step that nothing else holds up waits for the first such writer from an earlier line of the
//   script, for each key that it would read and hasn't used. See `obstacles`.
//
// When a step is tried, all the earlier ones that were woken have been tried, so the lines are up
// to date. A search for a deadlock can't wait for that, so `blockers` works out how they would be.
import ../engine { Engine, Obstacle }
import ../groups { Span }
import ../key_order
import ../transactions { Id, Transaction }
import ./lookouts { Lookouts }
import ./waits { Place, Waits }
import ./want { Survey, Want, first_edge }

// Returns where a step that's held up has to line up. One that's at the edge of a wake may be there
// for hours, so it isn't in line, and others use its record meanwhile.
pub fn place_in_line(survey: Survey) -> Place? {
  first = try survey.obstacles.first()
  if first_edge(survey.obstacles) is not none { return none }

  match survey.want {
    :write(key) => Place { key, is_writer: true }
    :sweep(step) if survey.is_record_locked => Place { key: try step.record, is_writer: true }
    :get(_) | :list(_) | :sweep(_) => Place { key: first.key, is_writer: false }
  }
}

// Returns the writers ahead of a step that's being tried, and has nothing else in its way.
pub fn obstacles(
  waits: Waits,
  reader: Transaction,
  line_number: Int,
  want: Want,
) -> List<Obstacle> {
  match want {
    :get(key) => [obstacle_at(waits, reader, line_number, key) else return []]
    :write(_) => []
    :list(scan) | :sweep(scan) =>
      waits.lines_within(scan.span).filter_map(key => obstacle_at(waits, reader, line_number, key))
  }
}

// Returns just one of those, for a scan that's being tried again.
pub fn any_obstacle(waits: Waits, id: Id, reader: Transaction, span: Span) -> Obstacle? {
  line_number = waits.request(id).line_number
  waits.find_in_lines(id, span, key => obstacle_at(waits, reader, line_number, key))
}

fn obstacle_at(waits: Waits, reader: Transaction, line_number: Int, key: Str) -> Obstacle? {
  writer = try writer_at_front(waits, key, line_number)
  if reader.has_used(key) { none } else { Obstacle { blocker: writer, key, kind: :wanted_first } }
}

// Returns the first in line for a record, if it's a writer from before this line of the script, and
// nothing has happened that could change its place.
fn writer_at_front(waits: Waits, key: Str, before_line: Int) -> Id? {
  id = try waits.first_in_line(key)
  wait = waits.get(id)
  is_ahead = wait.place?.is_writer == true and wait.request.line_number < before_line
  if is_ahead and not wait.is_woken { id } else { none }
}

// Returns the writers that would be ahead of a waiter with nothing else in its way, if everyone who
// has been woken had been tried.
pub fn blockers(
  engine: Engine,
  waits: Waits,
  edit lookouts: Lookouts,
  id: Id,
  want: Want,
) -> List<Id> {
  line_number = waits.request(id).line_number
  keys: List<Text> = match want {
    :get(key) => [key]
    :write(_) => return []
    :list(scan) | :sweep(scan) => {
      // A woken sweep may have come to a record that has no line yet.
      records = waits.woken_sweeps(line_number)
        .filter_map(sweeper => { lookouts.survey(engine, waits, sweeper).want.scan().record })

      key_order.in_order(waits.lines_within(scan.span) + records.filter(key => scan.span.has(key)))
    }
  }

  reader = engine.transactions.get(id)
  keys
    .filter(key => not reader.has_used(key))
    .filter_map(key => { first_writer(engine, waits, edit lookouts, key, line_number) })
}

// Returns the first writer from before this line of the script that would be in line for a record.
// That's one who's there now and would stay, or an earlier sweep that would join it.
fn first_writer(
  engine: Engine,
  waits: Waits,
  edit lookouts: Lookouts,
  key: Str,
  before_line: Int,
) -> Id? {
  sweepers = waits.woken_sweeps(before_line)
  var first = writer_at_front(waits, key, before_line)
  if first is none {
    if not ((waits.has_line(key) or not sweepers.is_empty()) and engine.is_locked(key)) {
      return none
    }

    for entry in waits.writers.iter().at_least((key, 0)).less_than((key, before_line)) {
      if not would_line_up(engine, waits, edit lookouts, entry.value, key) { continue }
      first = entry.value
      break
    }
  }

  for sweeper in sweepers {
    if first is some(id) and waits.request(id).line_number <= waits.request(sweeper).line_number {
      break
    }

    if would_line_up(engine, waits, edit lookouts, sweeper, key) { return sweeper }
  }

  first
}

// Whether a waiter would line up to write this record, if it were tried now.
fn would_line_up(engine: Engine, waits: Waits, edit lookouts: Lookouts, id: Id, key: Str) -> Bool {
  want = waits.request(id).want
  survey = if want.is_scan() {
    lookouts.survey(engine, waits, id)
  } else {
    Survey.of(engine, id, want)
  }

  place_in_line(survey) is some(place) and place.is_writer and place.key == key
}
