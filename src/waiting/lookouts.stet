// What's in the way of each waiting scan. A scan may reach over the whole catalog, and be looked at
// after every step that anyone else takes, so it remembers what it found and catches up on what has
// changed since. That only tells it when to wait. It's the engine that lets a scan run.
import sorted { SortedSet }
import ../engine { Engine, Obstacle, Scan }
import ../groups { Span }
import ../key_order
import ../stakes { Part }
import ../transactions { Id }
import ./waits { Waits }
import ./want { Survey, Want }

// Something that may have changed what's in a scan's way.
type Notice =
  | key(Text)        // It was written or donated, or an abort took a draft of it.
  | transaction(Id)  // It began to wait, or finished, or some of its wake was aborted.

// For each donor, the first key that would make a scan follow it.
type Causes { by_donor: Map<Id, Text> = Map(), in_order: SortedSet<(Text, Id)> = SortedSet.new() }

fn Causes.set(edit self, donor: Id, take cause: Text?) {
  if @by_donor.get(donor) == cause { return }
  if @by_donor.swap_remove(donor) is some(last) { _ = @in_order.remove((last, donor)) }
  key = cause else return
  @by_donor[donor] = key
  _ = @in_order.add((key, donor))
}

fn Causes.offer(edit self, donor: Id, key: Str) {
  if @by_donor.get(donor) is some(first) and first <= key { return }
  @set(donor, key)
}

fn Causes.within(self, donor: Id, span: Span) -> Text? {
  key = try @by_donor.get(donor)
  if span.has(key) { key } else { none }
}

type Lookout {
  id: Id,
  whole: Span,  // Its group, from the first key that it hasn't donated.
  // The part that it has looked over. A sweep's step may shrink, but this doesn't.
  reach: Span,
  records: SortedSet<Text> = SortedSet.new(),  // Those there that a sweep has yet to edit.
  kept: Causes = Causes {},  // Among the keys there that each donor has kept,
  donated: Causes = Causes {},  // and among those that it has donated.
  waiting: Set<Id> = Set(),  // Those donors that are waiting, and some that no longer are.
  // For a donor, how many of the scanner's locks and spans aren't yet known to be in its wake.
  unchecked: Map<Id, Int> = Map(),
  notices_seen: Int = 0,
  cost: Int,  // About how many steps it would take to start afresh.
}

fn Lookout.new(engine: Engine, id: Id, want: Want) -> Lookout {
  span = want.scan().span
  whole = if want is :list(_) { copy span } else { want.reach().starting_at(span.start) }
  cost = engine.transactions.get(id).extent()
  Lookout { id, whole, reach: whole.before(whole.start), cost }
}

// Looks as far as a sweep's next record, or else to the group's end.
fn Lookout.look_ahead(edit self, engine: Engine, waits: Waits, want: Want) {
  if not @records.is_empty() or @reach == @whole { return }

  rest = @whole.starting_at(@reach.until else panic("it would have reached the group's end"))
  record = if want is :sweep(_) { engine.first_undonated_record(@id, rest) } else { none }
  @reach = if record is some(key) { @whole.through(key) } else { @whole }
  ahead = @reach.starting_at(rest.start)
  @cost += engine.scan_cost(ahead)
  for key in engine.keys_showing_donors(@id, ahead) { @review_key(engine, waits, want, key) }
  if record is some(key) { _ = @records.add(key) }
}

fn Lookout.review_key(edit self, engine: Engine, waits: Waits, want: Want, key: Str) {
  if not @reach.has(key) or engine.transactions.get(@id).has_donated(key) { return }

  if want is :sweep(_) {
    _ = if engine.records.is_present(key) { @records.add(key) } else { @records.remove(key) }
  }

  for donor in engine.new_donors(@id, key, :get) {
    edit causes = if engine.transactions.get(donor).has_donated(key) { @donated } else { @kept }
    causes.offer(donor, key)
    @review_donor(engine, waits, donor)
  }
}

fn Lookout.review_donor(edit self, engine: Engine, waits: Waits, donor: Id) {
  for part in Part.all {
    edit causes = if part is :kept { @kept } else { @donated }
    first = causes.by_donor.get(donor) else continue
    causes.set(donor, engine.first_cause(@id, @reach.starting_at(first), donor, part))
    if waits.has(donor) { @waiting.add(donor) }
  }
}

fn Lookout.scan(self) -> Scan {
  record = @records.first() else return Scan { span: @whole }
  Scan { span: @whole.through(record), record }
}

// Returns a key that would put the scanner outside this donor's wake.
fn Lookout.outside_wake(edit self, engine: Engine, span: Span, donor: Id) -> Text? {
  (scanner, wake) = (engine.transactions.get(@id), engine.transactions.get(donor))
  if wake.late_undonated(span) is some(key) { return key }
  if scanner.donors.has(donor) or scanner.has_used_nothing() { return none }

  edit unchecked = @unchecked.get_or_insert(donor, scanner.extent())
  while unchecked > 0 {
    at = unchecked - 1
    if at < scanner.locks.size {
      if not wake.has_donated(scanner.locks.key_at(at)) { return scanner.locks.key_at(at) }
    } else if wake.late_undonated(scanner.spans.by_group.value_at(at - scanner.locks.size))
        is some(key) {
      return key
    }

    unchecked = at
  }

  none
}

// Returns how a donor that the scan would follow is in its way, if it is.
fn Lookout.obstacle(edit self, engine: Engine, scan: Scan, donor: Id) -> Obstacle? {
  if @kept.within(donor, scan.span) is some(key) {
    return Obstacle { blocker: donor, key, kind: :locked }
  }

  if scan.record is some(key) and engine.has_locked(donor, key, against: @id) {
    return Obstacle { blocker: donor, key, kind: :locked }
  }

  key = try @outside_wake(engine, scan.span, donor)
  Obstacle { blocker: donor, key, kind: :outside_wake, cause: @donated.within(donor, scan.span) }
}

// Returns the scanner's own donors, and those that its record would give it.
fn Lookout.near_donors(self, engine: Engine, scan: Scan) -> (List<Id>, List<Id>) {
  rivals = if scan.record is some(key) { engine.new_donors(@id, key, :delete) } else { [] }
  (engine.transactions.get(@id).donors.keys(), rivals)
}

// Returns one thing that's in the scan's way. It's a wake's edge if there's one and the record is
// locked, since that decides whether a sweep is in line for it.
fn Lookout.find_obstacle(
  edit self,
  engine: Engine,
  scan: Scan,
  is_record_locked: Bool,
) -> Obstacle? {
  var locked: Obstacle? = none
  (donors, rivals) = @near_donors(engine, scan)
  for donor in donors + rivals {
    obstacle = @obstacle(engine, scan, donor) else continue
    if obstacle.kind is :outside_wake { return obstacle }
    locked = obstacle
  }

  var next: (Text, Id)? = @donated.in_order.first()
  while next is some((cause, donor)) and scan.span.has(cause) {
    if @obstacle(engine, scan, donor) is some(obstacle)
        and (obstacle.kind is :outside_wake or not is_record_locked) {
      return obstacle
    }

    var rest = @donated.in_order.iter().greater_than((cause, donor))
    next = rest.next()
  }

  if locked is not none { return locked }
  (key, donor) = try @kept.in_order.first()
  if scan.span.has(key) { Obstacle { blocker: donor, key, kind: :locked } } else { none }
}

// Returns those in the scan's way who are waiting too, in the order that the engine gives them.
fn Lookout.waiting_blockers(edit self, engine: Engine, waits: Waits) -> List<Id> {
  scan = @scan()
  @waiting.retain(donor => waits.has(donor))
  causes = key_order.in_order(@waiting.keys().flat_map(donor => {
    [@kept.within(donor, scan.span), @donated.within(donor, scan.span)].filter_map(cause => cause)
  }))

  (donors, rivals) = @near_donors(engine, scan)
  in_order = donors + causes.flat_map(key => engine.new_donors(@id, key, :get)) + rivals
  Set.of(in_order).keys().filter(donor => {
    waits.has(donor) and @obstacle(engine, scan, donor) is not none
  })
}

pub type Lookouts {
  by_id: Map<Id, Lookout> = Map(),
  // The latest notices. A lookout that's further behind than its cost starts afresh, so a crowd of
  // short scans doesn't go over every notice, and no more are kept than the highest cost.
  notices: Deque<Notice> = Deque(),
  notice_count: Int = 0,
  highest_cost: Int = 0,
}

pub fn Lookouts.new() -> Lookouts { Lookouts {} }

fn Lookouts.note(edit self, take notice: Notice) {
  @notices.push_back(notice)
  @notice_count += 1
  if @notices.size > @highest_cost { @notices.pop_front() }
}

pub fn Lookouts.note_key(edit self, take key: Text) {
  if not @by_id.is_empty() { @note(:key(key)) }
}

pub fn Lookouts.note_transaction(edit self, id: Id) {
  if not @by_id.is_empty() { @note(:transaction(id)) }
}

// Forgets a transaction's lookout, if it has one, as its wait ends.
pub fn Lookouts.remove(edit self, id: Id) {
  if @by_id.swap_remove(id) is not none and @by_id.is_empty() { self = Lookouts {} }
}

fn Lookouts.catch_up(edit self, engine: Engine, waits: Waits, id: Id, want: Want) -> edit Lookout {
  if edit @by_id.get(id) is some(lookout)
      and @notice_count - lookout.notices_seen <= min(lookout.cost, @notices.size) {
    for at in @notices.size - (@notice_count - lookout.notices_seen)..@notices.size {
      match @notices[at] {
        :key(key) => lookout.review_key(engine, waits, want, key)
        :transaction(donor) => lookout.review_donor(engine, waits, donor)
      }
    }
  } else {
    @by_id[id] = Lookout.new(engine, id, want)
  }

  edit lookout = @by_id[id]
  lookout.look_ahead(engine, waits, want)
  lookout.notices_seen = @notice_count
  @highest_cost = max(@highest_cost, lookout.cost)
  lookout
}

// Returns a waiting scan's step as it now stands, and one thing in the engine that's in its way.
pub fn Lookouts.survey(edit self, engine: Engine, waits: Waits, id: Id) -> Survey {
  want = waits.request(id).want
  edit lookout = @catch_up(engine, waits, id, want)
  scan = lookout.scan()
  is_record_locked = engine.is_record_locked(id, scan)
  obstacle = lookout.find_obstacle(engine, scan, is_record_locked)
  Survey {
    want: if want is :sweep(_) { :sweep(scan) } else { :list(scan) },
    obstacles: if obstacle is some(found) { [found] } else { [] },
    is_record_locked,
  }
}

pub fn Lookouts.waiting_blockers(edit self, engine: Engine, waits: Waits, id: Id) -> List<Id> {
  @catch_up(engine, waits, id, waits.request(id).want).waiting_blockers(engine, waits)
}
