// Groups of keys, and spans within them. These hold missing keys as well as present ones, so
// they're kept as bounds.
part proofs/groups

// The keys of a group from one key up to another, or with no bound if `until` is none.
pub type Span { pub readonly prefix: Text, pub readonly start: Text, pub readonly until: Text? }
  claim @prefix <= @start
  claim every key: Text {
    if @prefix <= key and is_before(key, @until) { key.starts_with(@prefix) }
  }

// Returns the whole group of keys that begin with this prefix.
pub fn Span.of_group(prefix: Str) -> Span {
  claim every key: Text { result.has(key) == key.starts_with(prefix) }
  claim result.prefix == prefix and result.start == prefix

  Span { prefix, start: prefix, until: key_after_group(prefix) }
}

// Returns the first key that comes after all those with this prefix, if any does.
fn key_after_group(prefix: Str) -> Text? {
  claim every key: Text {
    key.starts_with(prefix) == (prefix <= key and is_before(key, result))
  }

  var stem: Text = prefix
  loop {
    invariant stem <= prefix
    invariant every key: Text {
      key.starts_with(prefix) == (prefix <= key and key.starts_with(stem))
    }

    spec longer = stem
    last = try stem.pop()
    prove longer.bytes == stem.bytes + utf8_of(Int(last))

    // The surrogates, which come after U+D7FF, aren't characters.
    if Char.of(if u32(last) == 0xd7ff { 0xe000 } else { u32(last) + 1 }) is some(next) {
      spec shorter = stem
      stem.push_char(next)
      prove every key: Text { key.starts_with(longer) == (longer <= key and key < stem) } by {
        next_char_ends_group(shorter, Int(last), Int(next), key)
      }

      return stem
    }

    prove every key: Text {
      key.starts_with(longer) == (longer <= key and key.starts_with(stem))
    } by {
      last_char_ends_stem(stem, key)
    }
  }
}

// Returns the very next key.
pub fn key_after(key: Str) -> Text {
  claim every other: Text { (other < result) == (other <= key) }

  next = "{key}\u{0}"
  prove every other: Text { (other < next) == (other <= key) } by { nothing_between(key, other) }
  next
}

fn is_before(key: Str, until: Text?) -> Bool {
  if until is some(end) { key < end } else { true }
}

pub fn Span.has(self, key: Str) -> Bool { @start <= key and is_before(key, @until) }

// Returns the group as a script writes it.
pub fn Span.group(self) -> Text { "{@prefix}*" }

pub fn Span.starting_at(self, key: Str) -> Span {
  claim every other: Text { result.has(other) == (@has(other) and other >= key) }
  claim result.prefix == @prefix and result.until == @until

  if key <= @start { self } else { Span { prefix: @prefix, start: key, until: @until } }
}

// Returns the span with all of its group's earlier keys.
pub fn Span.from_first_key(self) -> Span { Span { prefix: @prefix, start: @prefix, until: @until } }

// Returns a key that's at or near the span's end.
pub fn Span.late_key(self) -> Text {
  if @until is some(end) and end.strip_suffix("\u{0}") is some(last) {
    last
  } else {
    @prefix + "\u{10ffff}"
  }
}

pub fn Span.before(self, key: Str) -> Span {
  claim every other: Text { result.has(other) == (@has(other) and other < key) }
  claim result.prefix == @prefix and result.start == @start

  if is_before(key, @until) { Span { prefix: @prefix, start: @start, until: key } } else { self }
}

pub fn Span.through(self, key: Str) -> Span {
  claim every other: Text { result.has(other) == (@has(other) and other <= key) }
  claim result.prefix == @prefix and result.start == @start

  @before(key_after(key))
}

// Values that are each filed under a group, by its prefix.
pub type ByGroup<V> = Map<List<u8>, V>

// Returns the sizes of the prefixes under which there's a group with this key.
pub fn prefix_sizes<V>(groups: ByGroup<V>, key: Str) -> List<Int> {
  claim every size: Int {
    result.has(size) == (0 <= size <= key.size and groups.has(key.bytes[..size]))
  }

  if groups.size <= key.size {
    groups.filter_map((prefix, _) => if key.starts_with(prefix) { prefix.size } else { none })
  } else {
    List.filled_by(key.size + 1, size => size).filter(size => groups.has(key.bytes[..size]))
  }
}

// Returns the items that are filed under any group with this key.
pub fn filed_for<T: Key + Copy + Owned>(groups: ByGroup<Set<T>>, key: Str) -> List<T> {
  claim every item: T {
    if is_filed(groups, key, item) { result.has(item) }
  }

  if groups.is_empty() { return [] }
  prefix_sizes(groups, key).flat_map(size => groups[key.bytes[..size]].keys())
}

pub fn file<T: Key + Copy + Owned>(edit groups: ByGroup<Set<T>>, prefix: Str, item: T) {
  claim every key: Text, other: T {
    if is_filed(old groups, key, other) or (other == item and key.starts_with(prefix)) {
      is_filed(groups, key, other)
    }
  }

  groups.get_or_insert_by(prefix.bytes, () => Set()).add(item)
}

pub fn unfile<T: Key + Copy + Owned>(edit groups: ByGroup<Set<T>>, prefix: Str, item: T) {
  claim every key: Text, other: T {
    if is_filed(old groups, key, other) and other != item { is_filed(groups, key, other) }
  }

  edit items = groups.get(prefix.bytes) else return
  items.swap_remove(item)
  if items.is_empty() { groups.swap_remove(prefix.bytes) }
}

// A set of keys, made of spans that each start where their group does.
pub type Spans { pub readonly by_group: ByGroup<Span> = Map() }
  claim every prefix, span in @by_group {
    span.prefix.bytes == prefix and span.start == span.prefix
  }

pub fn Spans.new() -> Spans {
  claim every key: Text { not result.covers(key) }

  Spans {}
}

pub fn Spans.is_empty(self) -> Bool { @by_group.is_empty() }

pub fn Spans.has(self, key: Str) -> Bool {
  claim result == @covers(key)

  @widest_with(key) is not none
}

// Returns the span with this key that reaches farthest.
pub fn Spans.widest_with(self, key: Str) -> read Span? {
  claim (result is not none) == @covers(key)
  claim if result is some(span) {
    span.has(key) and every other: Text {
      if span.has(other) { @covers(other) }
    }
  }

  if @is_empty() { return none }

  var widest: Int? = none
  sizes = prefix_sizes(@by_group, key)
  for at, size in sizes {
    invariant if widest is some(best) {
      sizes.has(best) and @by_group[key.bytes[..best]].has(key)
    } else {
      every done in sizes[..at] { not @by_group[key.bytes[..done]].has(key) }
    }

    span = @by_group[key.bytes[..size]]
    if not span.has(key) { continue }
    if widest is some(other) and not ends_before(@by_group[key.bytes[..other]], span) { continue }
    widest = size
  }

  prove every prefix, span in @by_group {
    if span.has(key) {
      key.bytes[..prefix.size] == prefix and sizes.has(prefix.size)
    }
  }

  @by_group[key.bytes[..try widest]]
}

fn ends_before(span: Span, other: Span) -> Bool {
  span.until is some(end) and is_before(end, other.until)
}

pub fn Spans.add(edit self, span: Span) {
  require span.start == span.prefix
  claim every key: Text { @covers(key) == ((old self).covers(key) or span.has(key)) }

  if @by_group.get(span.prefix.bytes) is some(kept) and not ends_before(kept, span) { return }
  @by_group[span.prefix.bytes] = span
}

pub spec fn is_filed<T: Key>(groups: ByGroup<Set<T>>, key: Str, item: T) -> Bool {
  any size in 0..=key.size {
    groups.get(key.bytes[..size]) is some(items) and items.has(item)
  }
}

pub spec fn Spans.covers(self, key: Str) -> Bool {
  opaque
  any _, span in @by_group { span.has(key) }
}
