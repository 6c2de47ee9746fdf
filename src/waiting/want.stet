// What a step needs before it can run, and what keeps that from it.
import ../engine { Engine, Obstacle, Scan }
import ../groups { Span }
import ../script { Step }
import ../transactions { Id }

// Every kind of edit meets the same obstacles, so a write doesn't say which it is.
pub type Want = get(key: Text) | write(key: Text) | list(Scan) | sweep(Scan)

// A want, with the line of the script that it comes from. That decides its place in any line.
pub data Request { line_number: Int, want: Want }

// How things stand for a step.
pub data Survey {
  want: Want,  // A sweep's changes as records come and go.
  obstacles: List<Obstacle>,
  is_record_locked: Bool = false,  // Whether it's a sweep whose own record is locked against it.
}

// Returns what a transaction's next step wants now, unless it's of a kind that never waits.
pub fn Want.of(engine: Engine, id: Id, step: Step) -> Want? {
  claim if result is some(wanted) {
    if wanted.is_allowed(engine, id) { is_granted(engine, id, step, wanted) }
  } else {
    is_granted(engine, id, step, none)
  }

  match step {
    :access(key, :get) => :get(key)
    :access(key, _) => :write(key)
    :list(group) => :list(Scan { span: group })
    :sweep(sweep) => :sweep(engine.next_in_sweep(id, sweep.group))
    :begin | :donate(_) | :undo | :commit | :abort => none
  }
}

pub fn Want.is_scan(self) -> Bool { self is :list(_) | :sweep(_) }

pub fn Want.scan(self) -> read Scan {
  :list(scan) | :sweep(scan) = self else panic("only a scan has a span")
  scan
}

// Returns all the keys that it could come to need, however long it waits.
pub fn Want.reach(self) -> Span {
  match self {
    :get(key) | :write(key) => Span.of_group(key).through(key)
    :list(scan) => scan.span
    :sweep(step) => Span.of_group(step.span.prefix)
  }
}

// Returns the locks and the edges of wakes that are in its way.
pub fn Want.obstacles(self, engine: Engine, id: Id) -> List<Obstacle> {
  claim result.is_empty() == @is_allowed(engine, id)

  match self {
    :get(key) => engine.obstacles(id, key, :get)
    :write(key) => engine.obstacles(id, key, :delete)
    :list(scan) | :sweep(scan) => engine.scan_obstacles(id, scan)
  }
}

// Returns the donors whose wakes it would enter, if nothing is in its way.
pub fn Want.new_donors(self, engine: Engine, id: Id) -> List<Id> {
  match self {
    :get(key) => engine.new_donors(id, key, :get)
    :write(key) => engine.new_donors(id, key, :delete)
    :list(scan) | :sweep(scan) => engine.scan_donors(id, scan).keys()
  }
}

// Asks the engine for all that's in a step's way.
pub fn Survey.of(engine: Engine, id: Id, take want: Want) -> Survey {
  claim result.want == old want
    and result.obstacles.is_empty() == result.want.is_allowed(engine, id)

  obstacles = want.obstacles(engine, id)
  is_record_locked =
    want is :sweep(step) and not obstacles.is_empty() and engine.is_record_locked(id, step)
  Survey { want, obstacles, is_record_locked }
}

// Returns the first edge of a wake that's in the way, if any is.
pub fn first_edge(obstacles: [Obstacle]) -> read Obstacle? {
  obstacles.first_where(obstacle => obstacle.kind is :outside_wake)
}

// The terms that the claims use.

pub spec fn Want.is_allowed(self, engine: Engine, id: Id) -> Bool {
  match self {
    :get(key) => engine.allows(id, key, :get)
    :write(key) => engine.allows(id, key, :delete)
    :list(scan) | :sweep(scan) => engine.allows_scan(id, scan)
  }
}

// Whether the engine allows a step, which for a sweep is the one that `wanted` gives.
pub spec fn is_granted(engine: Engine, id: Id, step: Step, wanted: Want?) -> Bool {
  match step {
    :access(key, action) => engine.allows(id, key, action)
    :list(group) => engine.allows_scan(id, Scan { span: group })
    :sweep(_) => wanted is some(:sweep(scan))
      and engine.is_sweep_step(id, scan)
      and engine.allows_scan(id, scan)
    :begin | :donate(_) | :undo | :commit | :abort => true
  }
}
