// Who might come to wait for whom, among those who are waiting now. That goes only by what each has
// used and the key or group that it wants, which stay the same however its obstacles change. It may
// name someone who's never in the way, but it leaves nobody out.
import sorted { SortedMap, SortedSet }
import ../engine { Engine }
import ../groups { ByGroup, Span }
import ../transactions { Id, Transaction }
import ./want { Request }

// The most locks that it's worth going over each time that someone waits.
const few_locks = 16

// With more waiters' locks than this in its reach, it takes long to go over a waiter's blockers.
const crowd_size = 16

// What a waiter wants, and the keys that it's filed under.
data Prospect { request: Request, reach: Span, keys: List<Text> }

// How many waiters want each key or prefix. None of the counts is 0.
type Counts { by_key: SortedMap<Text, Int> = SortedMap.new() }

fn Counts.has(self, key: Str) -> Bool { @by_key.has(key) }

fn Counts.add(edit self, key: Str, change: Int) {
  edit count = @by_key.get_or_insert(key, 0)
  count += change
  if count == 0 { _ = @by_key.remove(key) }
}

fn Counts.has_within(self, span: Span) -> Bool {
  var rest = @by_key.iter().at_least(span.start)
  rest.next() is some(first) and span.has(first.key)
}

fn Counts.within(self, span: Span) -> List<Text> {
  rest = @by_key.iter().at_least(span.start)
  entries = if span.until is some(end) { rest.less_than(end) } else { rest }
  entries.map((key, _) => key)
}

// The keys and groups that a transaction has used, in order, as of when it was last asked.
type Used { keys: SortedSet<Text> = SortedSet.new(), locks_seen: Int = 0, spans_seen: Int = 0 }

// Catches up with the transaction, and returns whether it has used any key in this span.
fn Used.has_within(edit self, user: Transaction, span: Span) -> Bool {
  spans = user.spans.by_group
  for at in @locks_seen..user.locks.size { _ = @keys.add(user.locks.key_at(at)) }
  for at in @spans_seen..spans.size { _ = @keys.add(spans.value_at(at).prefix) }
  @locks_seen = user.locks.size
  @spans_seen = spans.size

  var rest = @keys.iter().at_least(span.start)
  user.has_used(span.start) or (rest.next() is some(key) and span.has(key))
}

pub type Prospects {
  by_id: Map<Id, Prospect> = Map(),
  gets: Counts = Counts {},
  writes: Counts = Counts {},
  sweeps: Counts = Counts {},  // By their groups' prefixes.
  sweepers: ByGroup<Set<Id>> = Map(),
  listers: ByGroup<Set<Id>> = Map(),
  locks: SortedSet<(Text, Id)> = SortedSet.new(),  // The locks of the waiters that have few.
  large: Set<Id> = Set(),  // The waiters that have more, or that have read a span.
  used: Map<Id, Used> = Map(),  // For those, until they finish.
  last_line: Int = 0,  // The latest line of the script that has had to wait.
}

pub fn Prospects.new() -> Prospects { Prospects {} }

fn is_large(transaction: Transaction) -> Bool {
  transaction.locks.size > few_locks or not transaction.spans.is_empty()
}

pub fn Prospects.add(edit self, id: Id, waiter: Transaction, take request: Request) {
  keys = if is_large(waiter) { [] } else { waiter.locks.keys() }
  for key in keys { _ = @locks.add((key, id)) }
  if is_large(waiter) { @large.add(id) }
  match request.want {
    :get(key) => @gets.add(key, 1)
    :write(key) => @writes.add(key, 1)
    :list(scan) => groups.file(edit @listers, scan.span.prefix, id)
    :sweep(step) => {
      groups.file(edit @sweepers, step.span.prefix, id)
      @sweeps.add(step.span.prefix, 1)
    }
  }

  @last_line = max(@last_line, request.line_number)
  reach = request.want.reach()
  @by_id[id] = Prospect { request, reach, keys }
}

// Forgets a transaction's wait, if it has one.
pub fn Prospects.remove(edit self, id: Id) {
  prospect = @by_id.swap_remove(id) else return
  for key in prospect.keys { _ = @locks.remove((key, id)) }
  @large.swap_remove(id)
  match prospect.request.want {
    :get(key) => @gets.add(key, -1)
    :write(key) => @writes.add(key, -1)
    :list(scan) => groups.unfile(edit @listers, scan.span.prefix, id)
    :sweep(step) => {
      groups.unfile(edit @sweepers, step.span.prefix, id)
      @sweeps.add(step.span.prefix, -1)
    }
  }
}

pub fn Prospects.note_finish(edit self, id: Id) { @used.swap_remove(id) }

fn Prospects.may_be_read(self, key: Str) -> Bool {
  @gets.has(key) or not groups.prefix_sizes(@listers, key).is_empty()
}

fn Prospects.may_be_written(self, key: Str) -> Bool {
  @writes.has(key) or not groups.prefix_sizes(@sweepers, key).is_empty()
}

// Whether any of the waiters might come to wait for this transaction, which isn't yet among them.
pub fn Prospects.may_be_awaited(self, engine: Engine, id: Id, request: Request) -> Bool {
  waiter = engine.transactions.get(id)
  if waiter.extent() > few_locks or not waiter.followers.is_empty() { return true }

  // A later reader may line up behind it.
  if request.line_number < @last_line and request.want is :write(_) | :sweep(_) { return true }

  waiter.spans.by_group.any((_, span) => {
    @may_be_written(span.start) or @writes.has_within(span) or @sweeps.has_within(span)
  })
    or waiter.locks.any((key, _) => {
      @may_be_written(key) or (engine.reads_follow(key, id) and @may_be_read(key))
    })
}

// Returns the keys in this span that the waiters with few locks have locked, but at most this many.
fn Prospects.locks_within(self, span: Span, limit: Int) -> List<(Text, Id)> {
  var found = List<(Text, Id)>()
  for lock in @locks.iter().at_least((span.start, 0)) {
    if found.size == limit or not span.has(lock.0) { break }
    found.push(lock)
  }

  found
}

// Whether it would take long to go over those that this waiter might come to wait for.
pub fn Prospects.is_crowded(self, id: Id) -> Bool {
  @locks_within(@by_id[id].reach, crowd_size + 1).size > crowd_size
}

// Returns the waiters that have used a key which this one wants, and might hold it up there. A
// reader is held up by a draft, or else by way of a writer that it lines up behind.
fn Prospects.users_in_reach(edit self, engine: Engine, id: Id) -> List<Id> {
  (want, reach) = (@by_id[id].request.want, @by_id[id].reach)
  is_written = want is :sweep(_) or @writes.has_within(reach)
  if want is :get(key) | :write(key) {
    rivals = engine.new_donors(id, key, if is_written { :delete } else { :get })
    return rivals.filter(rival => @by_id.has(rival))
  }

  var users = @locks_within(reach, Int.max_value()).filter_map(((key, user)) => {
    is_rival = want is :sweep(_) or engine.reads_follow(key, user) or @writes.has(key)
    if is_rival { user } else { none }
  })

  for user in @large.keys() {
    if user == id { continue }
    is_rival = if is_written {
      @used.get_or_insert_by(user, () => Used {}).has_within(engine.transactions.get(user), reach)
    } else {
      engine.has_stake_within(user, reach)
    }

    if is_rival { users.push(user) }
  }

  // Nobody waits for those in their own wake.
  users.filter(user => user != id and not engine.transactions.get(user).donors.has(id))
}

// Returns the sweeps that a reader might line up behind, unless they can't be waiting for a waiter.
fn Prospects.sweeps_ahead(self, reader: Prospect) -> List<Id> {
  start = reader.reach.start
  wider = groups.prefix_sizes(@sweepers, start).map(size => copy start[..size])
  prefixes = wider + @sweeps.within(reader.reach)
  prefixes
    .filter(
      prefix => not (@large.is_empty() and @locks_within(Span.of_group(prefix), 1).is_empty())
    )
    .flat_map(prefix => @sweepers[prefix.bytes].keys())
    .filter(sweeper => @by_id[sweeper].request.line_number < reader.request.line_number)
}

// Returns the waiters that this one might come to wait for. Those who would edit one key are passed
// over for the users that they wait for, apart from `newcomer`.
pub fn Prospects.blockers(edit self, engine: Engine, id: Id, newcomer: Id) -> List<Id> {
  var blockers = engine.transactions.get(id).donors.keys().filter(donor => @by_id.has(donor))
  blockers += @users_in_reach(engine, id)
  (waiter, latest) = (@by_id[id], @by_id[newcomer].request)
  if waiter.request.want is :get(_) | :list(_) { blockers += @sweeps_ahead(waiter) }
  if waiter.request.want is not :write(_)
      and latest.want is :write(key)
      and latest.line_number < waiter.request.line_number
      and waiter.reach.has(key) {
    blockers.push(newcomer)
  }

  blockers
}
