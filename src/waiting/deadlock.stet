import ../transactions { Id, Transactions }

// Returns the transactions on a chain of waits that leads from `start` back to it, if there is one.
pub fn find_cycle(start: Id, blockers_of: fn(Id) -> List<Id>) -> List<Id>? {
  var reached_from = Map<Id, Id>(), frontier = Deque.of([start])
  while frontier.pop_front() is some(waiter) {
    for blocker in blockers_of(waiter) {
      if blocker == start { return path_back(reached_from, waiter) }
      if reached_from.has(blocker) { continue }
      reached_from[blocker] = waiter
      frontier.push_back(blocker)
    }
  }

  none
}

fn path_back(reached_from: Map<Id, Id>, end: Id) -> List<Id> {
  var path: List<Id> = [end]
  while reached_from.get(path[path.size - 1]) is some(previous) { path.push(previous) }
  path
}

// Returns whom to abort: the one that undoes the fewest records, and of those the youngest.
pub fn choose_victim(cycle: [Id], transactions: Transactions) -> Id {
  claim cycle.has(result)
  claim every other in cycle {
    (least, cost) = (transactions.records_lost(result), transactions.records_lost(other))
    least < cost or (least == cost and result >= other)
  }

  cycle.min_by(id => (transactions.abort_cost(id), -id)) else panic("a cycle isn't empty")
}

test "a cycle leaves out those who are only waited for, or only wait" {
  blockers: List<List<Id>> = [[3, 1], [2], [0], [], [0]]
  expect find_cycle(0, id => blockers[id]) is some(cycle) and cycle.sorted() == [0, 1, 2]
  expect find_cycle(each(3, 4), id => blockers[id]) is none
}
