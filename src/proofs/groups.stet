// The lemmas that show that a group is an unbroken run of keys, and where that run ends.
part of groups

proof fn nothing_between(key: [u8], other: [u8]) {
  claim other.less(key + [0]) == (not key.less(other))

  if key.size > 0 and other.size > 0 { nothing_between(key[1..], other[1..]) }
}

// What follows a stem only matters to the keys that begin with it.
proof fn past_stem(stem: [u8], tail: [u8], key: [u8]) {
  claim if key.starts_with(stem) {
    key.less(stem + tail) == key[stem.size..].less(tail)
      and key.starts_with(stem + tail) == key[stem.size..].starts_with(tail)
  } else {
    key.less(stem + tail) == key.less(stem) and not key.starts_with(stem + tail)
  }

  if stem.size > 0 and key.size > 0 { past_stem(stem[1..], tail, key[1..]) }
}

spec fn is_char(point: Int) -> Bool { 0 <= point < 0x11_0000 and not (0xd800 <= point <= 0xdfff) }

// UTF-8 puts characters in the order of their code points.
proof fn by_first_char(text: [u8], point: Int) {
  require text.size > 0, utf8_whole(text, 0), is_char(point)
  claim is_char(utf8_point(text, 0))
  claim text.less(utf8_of(point)) == (utf8_point(text, 0) < point)
  claim text.starts_with(utf8_of(point)) == (utf8_point(text, 0) == point)
}

proof fn rest_is_text(stem: Str, key: Str) {
  require key.starts_with(stem), key.size > stem.size
  claim utf8_whole(key.bytes[stem.size..], 0)

  utf8_match(key, stem, 0)
  utf8_chars_cut(key, stem.size)
  utf8_rest(key.bytes[stem.size..])
}

proof fn next_char_ends_group(stem: Str, last: Int, next: Int, key: Str) {
  require is_char(last), is_char(next), next == if last == 0xd7ff { 0xe000 } else { last + 1 }
  claim key.bytes.starts_with(stem.bytes + utf8_of(last))
    == (not key.bytes.less(stem.bytes + utf8_of(last))
      and key.bytes.less(stem.bytes + utf8_of(next)))

  past_stem(stem, utf8_of(last), key)
  past_stem(stem, utf8_of(next), key)  // Both ends are decided by what follows the stem.
  if key.starts_with(stem) and key.size > stem.size {
    rest_is_text(stem, key)
    by_first_char(key.bytes[stem.size..], last)
    by_first_char(key.bytes[stem.size..], next)
  }
}

proof fn last_char_ends_stem(stem: Str, key: Str) {
  claim key.bytes.starts_with(stem.bytes + utf8_of(0x10_ffff))
    == (not key.bytes.less(stem.bytes + utf8_of(0x10_ffff)) and key.starts_with(stem))

  past_stem(stem, utf8_of(0x10_ffff), key)
  if key.starts_with(stem) and key.size > stem.size {
    rest_is_text(stem, key)
    by_first_char(key.bytes[stem.size..], 0x10_ffff)  // No character comes after this one.
  }
}
