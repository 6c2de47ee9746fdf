// The language of scripts. A line is a step of a named transaction, as in `ann: get dress`, or an
// operator's command.
import ./groups { Span }

// What a step does with one record.
pub type Action = get | put(value: Text) | append(words: Text) | delete

// The limit is none for a sweep that goes on until it runs out of records.
pub data Sweep { group: Span, limit: Int?, action: Action }

pub type Step =
  | begin
  | access(key: Text, action: Action)
  | donate(key: Text)
  | list(group: Span)
  | sweep(Sweep)
  | undo
  | commit
  | abort

pub type Line = blank | step(name: Text, step: Step) | kill(name: Text) | status

pub table SyntaxError | message: Str {
  not_utf8            | "the line isn't UTF-8"
  no_name             | "expected `NAME: STEP`, `kill NAME` or `status`"
  unknown_step        | "expected begin, get, put, append, delete, donate, list, sweep, undo, commit or abort"
  needs_key           | "this step takes one key"
  needs_key_and_text  | "this step takes a key and some text"
  needs_group         | "this step takes one group, which is a word that ends in *"
  needs_count         | "a sweep's count is a positive whole number, or `all`"
  needs_action        | "a sweep ends with `append TEXT`, `put TEXT` or `delete`"
  needs_nothing       | "nothing can follow this step"
}

const blanks = ascii_set_where(byte => byte.is_space())  // The same that `trim` removes.
const byte_order_mark = "\u{feff}"                       // Some editors begin a file with this.

// Returns the first word, and what follows the blanks after it.
fn first_word(text: Str) -> (Str, Str) {
  end = text.find_in(blanks) else text.size
  (text[..end], text[end..].trim_start())
}

fn only_key(operands: Str) -> Text {
  (key, rest) = first_word(operands)
  if key.is_empty() or not rest.is_empty() { fail SyntaxError.needs_key }
  key
}

fn parse_group(word: Str) -> Span {
  Span.of_group(word.strip_suffix("*") else fail SyntaxError.needs_group)
}

fn parse_limit(count: Str) -> Int? {
  if count == "all" { return none }
  is_number = count.bytes.all(byte => byte.is_digit())
  if not is_number or count.bytes.all(byte => byte == '0') { fail SyntaxError.needs_count }

  count.to_int()  // No catalog has more records than an Int can count, so a larger count means all.
}

fn parse_sweep(operands: Str) -> Sweep {
  (word, after_group) = first_word(operands)
  group = parse_group(word)
  (count, after_count) = first_word(after_group)
  limit = parse_limit(count)
  (verb, text) = first_word(after_count)
  action: Action = match verb {
    "append" if not text.is_empty() => :append(text)
    "put" if not text.is_empty() => :put(text)
    "delete" if text.is_empty() => :delete
    else => fail SyntaxError.needs_action
  }

  Sweep { group, limit, action }
}

fn parse_step(text: Str) -> Step {
  (verb, operands) = first_word(text)
  (key, rest) = first_word(operands)
  match verb {
    "begin" | "undo" | "commit" | "abort" if not operands.is_empty() =>
      fail SyntaxError.needs_nothing
    "put" | "append" if rest.is_empty() => fail SyntaxError.needs_key_and_text
    "list" if not rest.is_empty() => fail SyntaxError.needs_group
    "begin" => :begin
    "get" => :access(only_key(operands), :get)
    "put" => :access(key, :put(rest))
    "append" => :access(key, :append(rest))
    "delete" => :access(only_key(operands), :delete)
    "donate" => :donate(only_key(operands))
    "list" => :list(parse_group(key))
    "sweep" => :sweep(parse_sweep(operands))
    "undo" => :undo
    "commit" => :commit
    "abort" => :abort
    else => fail SyntaxError.unknown_step
  }
}

pub fn parse_line(bytes: [u8]) -> Line {
  line = bytes.utf8() else fail SyntaxError.not_utf8
  text = line.trim_prefix(byte_order_mark).trim()
  if text.is_empty() or text.starts_with("#") { return :blank }

  (label, rest) = first_word(text)
  if label == "status" and rest.is_empty() { return :status }
  if label == "kill" and first_word(rest) is (victim, "") and not victim.is_empty() {
    return :kill(victim)
  }

  name = label.strip_suffix(":") else fail SyntaxError.no_name
  if name.is_empty() { fail SyntaxError.no_name }
  :step(name, parse_step(rest))
}
