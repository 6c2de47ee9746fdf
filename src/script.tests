test "each step is read" {
  expect parse_line("ann: begin") == :step("ann", :begin)
  expect parse_line("ann: get dress") == :step("ann", :access("dress", :get))
  expect parse_line("ann: put dress Red") == :step("ann", :access("dress", :put("Red")))
  expect parse_line("ann: append dress (sale)") == :step("ann", :access("dress", :append("(sale)")))
  expect parse_line("ann: delete dress") == :step("ann", :access("dress", :delete))
  expect parse_line("ann: donate dress") == :step("ann", :donate("dress"))
  expect parse_line("ann: undo") == :step("ann", :undo)
  expect parse_line("ann: commit") == :step("ann", :commit)
  expect parse_line("ann: abort") == :step("ann", :abort)
}

test "an operator's commands are read, and aren't reserved as names" {
  expect parse_line("kill ann") == :kill("ann") and parse_line("status") == :status
  expect parse_line("kill: begin") == :step("kill", :begin)
  expect parse_line(each("kill", "kill ann bo", "status ann")) fails :no_name
}

test "a value is the rest of its line, without the blanks around it" {
  expect parse_line("  zoé:\tput  robe:1 \t Robe  d'été #2 \r")
    == :step("zoé", :access("robe:1", :put("Robe  d'été #2")))
}

test "a byte-order mark isn't part of a name" {
  expect parse_line("\u{feff}ann: begin") == :step("ann", :begin)
}

test "comments and empty lines are blank" {
  expect parse_line(each("", " \t", "# ann: begin", "  #")) == :blank
}

test "a mistake is named" {
  expect parse_line([0xff]) fails :not_utf8
  expect parse_line(each("ann begin", ": begin", "ann:begin")) fails :no_name
  expect parse_line(each("ann:", "ann: fetch dress")) fails :unknown_step
  expect parse_line(each("ann: get", "ann: delete a b")) fails :needs_key
  expect parse_line(each("ann: put", "ann: append a ")) fails :needs_key_and_text
  expect parse_line(each("ann: commit now", "ann: undo hat", "ann: undo 2")) fails :needs_nothing
}

test "no bytes make the parser panic" (bytes: List<u8>) {
  _ = parse_line("ann: put ".bytes + bytes) catch _ { :blank }
  _ = parse_line(bytes) catch _ { :blank }
}

test "a key that was pasted from a list with CR LF endings is the same key in every step" {
  expect parse_line("bulk: get dress\r") == :step("bulk", :access("dress", :get))
  expect parse_line("bulk: put dress\r Autumn") == :step("bulk", :access("dress", :put("Autumn")))
}

test "any key that can be written can be read, deleted and donated, and any name can be killed" {
  odd = Char(u8(each(0..128)))
  word = each("{odd}a", "a{odd}b", "a{odd}")
  if (parse_line("ann: put {word} Red") catch _ { :blank }) is :step(_, :access(key, _)) {
    expect parse_line("ann: get {key}") == :step("ann", :access(key, :get))
    expect parse_line("ann: delete {key}") == :step("ann", :access(key, :delete))
    expect parse_line("ann: donate {key}") == :step("ann", :donate(key))
  }

  if (parse_line("{word}: begin") catch _ { :blank }) is :step(name, _) {
    expect parse_line("kill {name}") == :kill(name)
  }
}

test "a group is a word that ends in a star, and any other star is an ordinary character" {
  prefix = each("", "dress/", "*", "a*b")
  expect parse_line("ann: list {prefix}*") == :step("ann", :list(Span.of_group(prefix)))
  expect parse_line("ann: get {prefix}*") == :step("ann", :access("{prefix}*", :get))
  expect parse_line("ann: list {each("", "dress", "*dress", "dress* hat*")}") fails :needs_group
}

test "a sweep takes a group, a count and an action" {
  (count, limit) = each<(Text, Int?)>(("1", 1), ("010", 10), ("all", none), ("9".repeat(30), none))
  (words, action) = each(
    ("append  (Autumn  27)", Action.append("(Autumn  27)")),
    ("put delete", Action.put("delete")),
    ("delete", Action.delete),
  )

  expect parse_line("ann: sweep dress/*\t{count} {words}")
    == :step("ann", :sweep(Sweep { group: Span.of_group("dress/"), limit, action }))
}

test "a sweep's mistake is named" {
  for operands in ["", "dress 1 delete"] {
    expect parse_line("ann: sweep {operands}") fails :needs_group
  }

  for count in ["", "0", "00", "-1", "+1", "1.5", "1_0", "All", "ten"] {
    expect parse_line("ann: sweep * {count} delete") fails :needs_count
  }

  for action in ["", "get", "put", "append ", "delete dress", "donate"] {
    expect parse_line("ann: sweep * 1 {action}") fails :needs_action
  }
}
