// Who might come to wait for whom, among those who are waiting now. That goes only by what each has
// used and the key or group that it wants, which stay the same however its obstacles change. It may
// name someone who's never in the way, but it leaves nobody out.
import sorted { SortedMap, SortedSet }
import ../engine { Engine }
import ../groups { ByGroup, Span }
import ../stakes { Part }
import ../transactions { Id, Transaction }
import ./waits { Request }

// The most locks that it's worth going over each time that someone waits.
const few_locks = 16

type Kind = get | edit_key | listing | sweep

// What a waiter wants, and the keys that it's filed under.
data Prospect { kind: Kind, reach: Span, line_number: Int, keys: List<Text> }

// The keys and groups that a transaction has used, in order, as of when it was last asked.
type Used { keys: SortedSet<Text> = SortedSet.new(), locks_seen: Int = 0, spans_seen: Int = 0 }

pub type Prospects {
  by_id: Map<Id, Prospect> = Map(),
  // How many want each key, or each group by its prefix. None of the counts is 0.
  wanted: SortedMap<(Int, Text), Int> = SortedMap.new(),
  sweepers: ByGroup<Set<Id>> = Map(),
  listers: ByGroup<Set<Id>> = Map(),
  holders: SortedSet<(Text, Id)> = SortedSet.new(),  // The locks of the waiters that have few.
  large: Set<Id> = Set(),  // The waiters that have more, or that have read a span.
  used: Map<Id, Used> = Map(),  // For those, until they finish.
  last_line: Int = 0,  // The latest line of the script that has had to wait.
}

pub fn Prospects.new() -> Prospects { Prospects {} }

fn is_large(transaction: Transaction) -> Bool {
  transaction.locks.size > few_locks or not transaction.spans.is_empty()
}

fn Prospects.count(edit self, prospect: Prospect, change: Int) {
  place = (Int(prospect.kind), copy prospect.reach.start)
  edit count = @wanted.get_or_insert(place, 0)
  count += change
  if count == 0 { _ = @wanted.remove(place) }
}

pub fn Prospects.add(edit self, id: Id, waiter: Transaction, request: Request) {
  (kind, reach): (Kind, Span) = match request.want {
    :access(key, action) =>
      (if action is :get { :get } else { :edit_key }, Span.of_group(key).through(key))
    :list(scan) => (:listing, scan.span)
    :sweep(step, _) => (:sweep, Span.of_group(step.span.prefix))
  }

  keys = if is_large(waiter) { [] } else { waiter.locks.keys() }
  for key in keys { _ = @holders.add((key, id)) }
  if is_large(waiter) { @large.add(id) }
  if kind is :sweep { groups.file(edit @sweepers, reach.prefix, id) }
  if kind is :listing { groups.file(edit @listers, reach.prefix, id) }
  prospect = Prospect { kind, reach, line_number: request.line_number, keys }
  @count(prospect, 1)
  @by_id[id] = prospect
  @last_line = max(@last_line, request.line_number)
}

// Forgets a transaction's wait, if it has one.
pub fn Prospects.remove(edit self, id: Id) {
  prospect = @by_id.swap_remove(id) else return
  for key in prospect.keys { _ = @holders.remove((key, id)) }
  @large.swap_remove(id)
  if prospect.kind is :sweep { groups.unfile(edit @sweepers, prospect.reach.prefix, id) }
  if prospect.kind is :listing { groups.unfile(edit @listers, prospect.reach.prefix, id) }
  @count(prospect, -1)
}

pub fn Prospects.note_finish(edit self, id: Id) { @used.swap_remove(id) }

// Returns the keys or prefixes in this span that a step of this kind wants, but at most this many.
fn Prospects.wanted_within(self, kind: Kind, span: Span, limit: Int) -> List<Text> {
  var keys = List<Text>()
  for entry in @wanted.iter().at_least((Int(kind), span.start)) {
    if keys.size == limit or entry.key.0 != Int(kind) or not span.has(entry.key.1) { break }
    keys.push(entry.key.1)
  }

  keys
}

fn Prospects.is_wanted(self, kind: Kind, key: Str) -> Bool {
  match kind {
    :get | :edit_key => @wanted.has((Int(kind), key))
    :listing => not groups.prefix_sizes(@listers, key).is_empty()
    :sweep => not groups.prefix_sizes(@sweepers, key).is_empty()
  }
}

fn Prospects.may_be_written(self, key: Str) -> Bool {
  @is_wanted(:edit_key, key) or @is_wanted(:sweep, key)
}

// Whether any of the waiters might come to wait for this transaction, which isn't yet among them.
pub fn Prospects.may_be_awaited(self, engine: Engine, id: Id, request: Request) -> Bool {
  waiter = engine.transactions.get(id)
  if waiter.extent() > few_locks or not waiter.followers.is_empty() { return true }

  // A later reader may line up behind it.
  if request.line_number < @last_line and request.want is not :access(_, :get) | :list(_) {
    return true
  }

  waiter.spans.by_group.any((_, span) => {
    @may_be_written(span.start)
      or [Kind.edit_key, :sweep].any(kind => not @wanted_within(kind, span, 1).is_empty())
  })
    or waiter.locks.any((key, _) => {
      @may_be_written(key)
        or (engine.reads_follow(key, id) and (@is_wanted(:get, key) or @is_wanted(:listing, key)))
    })
}

fn Prospects.has_used_within(edit self, id: Id, user: Transaction, span: Span) -> Bool {
  edit used = @used.get_or_insert_by(id, () => Used {})
  spans = user.spans.by_group
  for at in used.locks_seen..user.locks.size { _ = used.keys.add(user.locks.key_at(at)) }
  for at in used.spans_seen..spans.size { _ = used.keys.add(spans.value_at(at).prefix) }
  used.locks_seen = user.locks.size
  used.spans_seen = spans.size

  var rest = used.keys.iter().at_least(span.start)
  user.has_used(span.start) or (rest.next() is some(key) and span.has(key))
}

// Returns the keys in this span that the waiters with few locks have locked, but at most this many.
fn Prospects.holders_within(self, span: Span, limit: Int) -> List<(Text, Id)> {
  var found = List<(Text, Id)>()
  for holder in @holders.iter().at_least((span.start, 0)) {
    if found.size == limit or not span.has(holder.0) { break }
    found.push(holder)
  }

  found
}

// Whether it would take long to go over those that this waiter might come to wait for.
pub fn Prospects.is_crowded(self, id: Id) -> Bool {
  @holders_within(@by_id[id].reach, few_locks + 1).size > few_locks
}

// Returns the waiters that have used a key which this one wants, and might hold it up there. A
// reader is held up by a draft, or else by way of a writer that it lines up behind.
fn Prospects.users_in_reach(edit self, engine: Engine, id: Id) -> List<Id> {
  Prospect { kind, reach, .. } = copy @by_id[id]
  is_written = kind is :sweep or not @wanted_within(:edit_key, reach, 1).is_empty()
  if kind is :get | :edit_key {
    rivals = engine.new_donors(id, reach.start, if is_written { :delete } else { :get })
    return rivals.filter(rival => @by_id.has(rival))
  }

  var users = @holders_within(reach, Int.max_value()).filter_map(((key, user)) => {
    is_rival = kind is :sweep or engine.reads_follow(key, user) or @is_wanted(:edit_key, key)
    if is_rival { user } else { none }
  })

  for user in @large.keys() {
    if user == id { continue }
    is_rival = if is_written {
      @has_used_within(user, engine.transactions.get(user), reach)
    } else {
      Part.all.any(part => engine.stakes.first_within(user, part, reach) is not none)
    }

    if is_rival { users.push(user) }
  }

  // Nobody waits for those in their own wake.
  users.filter(user => user != id and not engine.transactions.get(user).donors.has(id))
}

// Returns the sweeps that a reader might line up behind, unless they can't be waiting for a waiter.
fn Prospects.sweeps_ahead(self, reader: Prospect) -> List<Id> {
  start = reader.reach.start
  wider = groups.prefix_sizes(@sweepers, start).map(size => copy start[..size])
  prefixes = wider + @wanted_within(:sweep, reader.reach, Int.max_value())
  prefixes
    .filter(
      prefix => not (@large.is_empty() and @holders_within(Span.of_group(prefix), 1).is_empty())
    )
    .flat_map(prefix => @sweepers[prefix.bytes].keys())
    .filter(sweeper => @by_id[sweeper].line_number < reader.line_number)
}

// Returns the waiters that this one might come to wait for. Those who would edit one key are passed
// over for the users that they wait for, apart from `newcomer`.
pub fn Prospects.blockers(edit self, engine: Engine, id: Id, newcomer: Id) -> List<Id> {
  var blockers = engine.transactions.get(id).donors.keys().filter(donor => @by_id.has(donor))
  blockers += @users_in_reach(engine, id)
  (waiter, latest) = (@by_id[id], @by_id[newcomer])
  if waiter.kind is :get | :listing { blockers += @sweeps_ahead(waiter) }
  if waiter.kind is not :edit_key
      and latest.kind is :edit_key
      and latest.line_number < waiter.line_number
      and waiter.reach.has(latest.reach.start) {
    blockers.push(newcomer)
  }

  blockers
}
