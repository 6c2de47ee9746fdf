// A map's keys in order. Nothing is kept until it's started, so that a run which uses no group
// doesn't pay for it.
import sorted { SortedMap }
import ./groups { Span }

pub type KeyOrder {
  keys: SortedMap<Text, ()> = SortedMap.new(),
  pub readonly is_started: Bool = false,
}
  claim @keys.is_valid()

pub fn KeyOrder.new() -> KeyOrder { KeyOrder {} }

pub fn KeyOrder.of<V>(map: Map<Text, V>) -> KeyOrder {
  claim result.is_started and every key: Text {
    if map.has(key) { result.has(key) }
  }

  var keys = SortedMap<Text, ()>.new()
  for key in take map.keys().sorted() { _ = keys.put(key, ()) }
  KeyOrder { keys, is_started: true }
}

pub fn KeyOrder.add(edit self, key: Str) {
  claim @is_started == old @is_started
  claim every other: Text { @has(other) == ((old self).has(other) or other == key) }

  if @is_started { _ = @keys.put(key, ()) }
}

pub fn KeyOrder.remove(edit self, key: Str) {
  claim @is_started == old @is_started
  claim every other: Text { other == key or @has(other) == (old self).has(other) }

  if @is_started { _ = @keys.remove(key) }
}

pub fn KeyOrder.within(self, span: Span) -> List<Text> {
  require @is_started
  claim every key: Text { result.has(key) == (@has(key) and span.has(key)) }

  rest = @keys.iter().at_least(span.start)
  entries = if span.until is some(end) { rest.less_than(end) } else { rest }
  entries.map((key, _) => key)
}

pub fn KeyOrder.first_within(self, span: Span) -> Text? {
  require @is_started
  claim if result is some(first) { span.has(first) }
  claim every key: Text {
    if @has(key) and span.has(key) { result is some(first) and first <= key }
  }

  var rest = @keys.iter().at_least(span.start)
  first = try rest.next()
  if span.has(first.key) { first.key } else { none }
}

// One that hasn't been started lacks no key.
pub spec fn KeyOrder.has(self, key: Str) -> Bool { not @is_started or @keys.has(key) }
