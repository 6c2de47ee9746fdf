// The characters on each side of a change in how UTF-8 spells them, and the first and last of all.
const odd_chars: List<Text> = [
  "",
  "\u{0}",
  "*",
  "/",
  "0",
  "\u{7f}",
  "\u{80}",
  "\u{bf}",
  "\u{c0}",
  "\u{7ff}",
  "\u{800}",
  "\u{d7ff}",
  "\u{e000}",
  "\u{ffff}",
  "\u{10000}",
  "\u{10ffff}",
]

fn odd_keys() -> List<Text> {
  odd_chars.flat_map(first => odd_chars.map(second => first + second))
}

test "a group has just the keys that begin with its prefix" {
  keys = odd_keys()
  for prefix in keys {
    group = Span.of_group(prefix)
    expect keys.all(key => group.has(key) == key.starts_with(prefix))
    expect keys.all(key => group.has(prefix + key))
  }
}

test "a span can be cut on either side of any key" {
  keys = odd_keys()
  group = Span.of_group(each("", "/", "\u{10ffff}"))
  for cut in keys {
    (before, through, rest) = (group.before(cut), group.through(cut), group.starting_at(cut))
    for key in keys {
      expect before.has(key) == (group.has(key) and key < cut)
      expect through.has(key) == (group.has(key) and key <= cut)
      expect rest.has(key) == (group.has(key) and key >= cut)
    }
  }
}

test "a set of spans has the keys of each, whether it has few groups or many" {
  var spans = Spans.new()
  added = [
    Span.of_group("dress/").through("dress/5"),
    Span.of_group("dress/").through("dress/3"),
    Span.of_group("").through("coat"),
    Span.of_group("d").through("dress/2"),
    Span.of_group("hat"),
    Span.of_group("dress/"),
  ]
  for at, span in added {
    spans.add(span)
    for key in ["a", "coat", "coats", "d", "dress/1", "dress/4", "dress/6", "ha", "hat", "hats"] {
      expect spans.has(key) == added[..=at].any(other => other.has(key))
    }
  }

  expect spans.widest_with("dress/1") is some(widest) and widest.group() == "dress/*"
}
