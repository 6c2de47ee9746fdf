// What the waiting steps would read and write, all told, whatever is holding them up.
import sorted { SortedMap }
import ./groups { ByGroup, Span }
import ./waits { Want }

// Each count is of waiting steps, and none is 0.
pub type Demand {
  reads: Map<Text, Int> = Map(),
  writes: SortedMap<Text, Int> = SortedMap.new(),  // A sweep's is the record that it last came to.
  listings: ByGroup<Int> = Map(),
  sweeps: ByGroup<Int> = Map(),
  readers_with_locks: Int = 0,  // The gets and listings whose transactions have used something.
}

pub fn Demand.new() -> Demand { Demand {} }

fn count_in<K: Key + Copy + Owned>(edit counts: Map<K, Int>, key: K, change: Int) {
  edit count = counts.get_or_insert(key, 0)
  count += change
  if count == 0 { counts.swap_remove(key) }
}

fn Demand.count_write(edit self, key: Str, change: Int) {
  edit count = @writes.get_or_insert(key, 0)
  count += change
  if count == 0 { _ = @writes.remove(key) }
}

// Counts a step in, with a change of 1, or out, with -1.
pub fn Demand.count(edit self, want: Want, has_locks: Bool, change: Int) {
  match want {
    :access(key, :get) => count_in(edit @reads, key, change)
    :access(key, _) => @count_write(key, change)
    :list(scan) => count_in(edit @listings, copy scan.span.prefix.bytes, change)
    :sweep(step, _) => {
      count_in(edit @sweeps, copy step.span.prefix.bytes, change)
      if step.record is some(key) { @count_write(key, change) }
    }
  }

  if has_locks and want is :access(_, :get) | :list(_) { @readers_with_locks += change }
}

pub fn Demand.has_readers_with_locks(self) -> Bool { @readers_with_locks > 0 }

pub fn Demand.is_contested(self, key: Str) -> Bool { @reads.has(key) and @writes.has(key) }

pub fn Demand.may_read(self, key: Str) -> Bool {
  @reads.has(key) or not groups.prefix_sizes(@listings, key).is_empty()
}

pub fn Demand.may_write(self, key: Str) -> Bool {
  @writes.has(key) or not groups.prefix_sizes(@sweeps, key).is_empty()
}

pub fn Demand.may_write_within(self, span: Span) -> Bool {
  var rest = @writes.iter().at_least(span.start)
  not @sweeps.is_empty() or (rest.next() is some(first) and span.has(first.key))
}
