// Some keys, in order. Nothing is kept until it's started, so that a run which uses no group
// doesn't pay for it.
import sorted { SortedMap }
import ./groups { Span }

pub type KeyOrder {
  keys: SortedMap<Text, ()> = SortedMap.new(),
  pub readonly is_started: Bool = false,
}
  claim @keys.is_valid()

// Returns these keys in order, once each.
pub fn in_order(keys: [Text]) -> List<Text> {
  claim every key: Text { result.has(key) == keys.has(key) }

  Set.of(keys).keys().sorted()
}

pub fn KeyOrder.new() -> KeyOrder { KeyOrder {} }

pub fn KeyOrder.of(take keys: List<Text>) -> KeyOrder {
  claim result.is_started
  claim every key: Text { result.has(key) == (old keys).has(key) }

  var order = KeyOrder { is_started: true }
  keys.sort()
  for at, key in keys {
    invariant order.is_started and every other: Text { order.has(other) == keys[..at].has(other) }

    order.set(key, true)
  }

  order
}

// Adds a key or removes it.
pub fn KeyOrder.set(edit self, key: Str, is_there: Bool) {
  claim @is_started == old @is_started
  claim if @is_started {
    every other: Text {
      @has(other) == if other == key { is_there } else { (old self).has(other) }
    }
  }

  if not @is_started { return }
  _ = if is_there { @keys.put(key, ()) } else { @keys.remove(key) }
}

pub fn KeyOrder.first_within(self, span: Span) -> read Text? {
  require @is_started
  claim if result is some(first) { @has(first) and span.has(first) }
  claim every key: Text {
    if @has(key) and span.has(key) { result is some(first) and first <= key }
  }

  var rest = @keys.iter().at_least(span.start)
  first = try rest.next()
  if span.has(first.key) { first.key } else { none }
}

pub fn KeyOrder.within(self, span: Span) -> List<Text> {
  require @is_started
  claim every key: Text { result.has(key) == (@has(key) and span.has(key)) }

  if @first_within(span) is none { return [] }  // This is usual in a sweep, and saves a search.
  rest = @keys.iter().at_least(span.start)
  entries = if span.until is some(end) { rest.less_than(end) } else { rest }
  spec all = @keys.entries()
  prove every entry in entries.entries() { span.has(entry.key) and @keys.has(entry.key) }
  prove every entry in all {
    if span.has(entry.key) { entries.entries().has(entry) }
  }

  keys = entries.map((key, _) => key)
  prove every at in 0..keys.size { keys[at] == entries.entries()[at].key }
  keys
}

// Counts the keys in a span, but stops at this many.
pub fn KeyOrder.count_within(self, span: Span, limit: Int) -> Int {
  var count = 0
  for entry in @keys.iter().at_least(span.start) {
    if count == limit or not span.has(entry.key) { break }
    count += 1
  }

  count
}

// Returns the last few keys in a span that match, in order.
pub fn KeyOrder.last_within(self, span: Span, count: Int, matches: fn(Str) -> Bool) -> List<Text> {
  claim every key in result { span.has(key) }

  var keys = List<Text>()
  if @first_within(span) is none { return keys }
  entries = if span.until is some(end) { @keys.iter().less_than(end) } else { @keys.iter() }
  for entry in entries.descending() {
    if keys.size >= count or not span.has(entry.key) { break }
    if matches(entry.key) { keys.insert(0, entry.key) }
  }

  keys
}

pub fn KeyOrder.has(self, key: Str) -> Bool { @keys.has(key) }
