// Which transaction a name in a script means, and what the report calls each one. A name can have
// several that are unfinished, since it's free again once a commit is held.
import ./transactions { Id }

// A transaction is its name's first, second and so on, since that last had nothing unfinished.
data Label { name: Text, number: Int }

// A name that has something unfinished. Its latest transaction may have ended.
data Series { latest: Id, begun: Int = 0, unfinished: Int = 0 }

pub type Names { labels: Map<Id, Label> = Map(), by_name: Map<Text, Series> = Map() }
  // No two unfinished transactions have the same label.
  claim every id: Id, other: Id {
    if @labels.has(id) and @labels.has(other) and id != other { @labels[id] != @labels[other] }
  }
  claim every id: Id {
    if @labels.get(id) is some(label) {
      @by_name.get(label.name) is some(series) and label.number <= series.begun
    }
  }
  // A name's count goes on for just as long as something under it is unfinished.
  claim every name: Text {
    unfinished = @labels.values().count(label => label.name == name)
    if @by_name.get(name) is some(series) {
      series.unfinished == unfinished and unfinished > 0
    } else {
      unfinished == 0
    }
  }
  // A transaction keeps its label until it ends.
  claim every method {
    every id: Id {
      if (old @labels).has(id) and @labels.has(id) { @labels[id] == (old @labels)[id] }
    }
  }

pub fn Names.new() -> Names { Names {} }

pub fn Names.has(self, id: Id) -> Bool { @labels.has(id) }

// Returns the unfinished transactions, oldest first.
pub fn Names.ids(self) -> List<Id> { @labels.keys().sorted() }

// Returns the latest transaction that was begun under this name, unless it has ended.
pub fn Names.latest(self, name: Str) -> Id? {
  series = try @by_name.get(name)
  if @has(series.latest) { series.latest } else { none }
}

pub fn Names.name(self, id: Id) -> Text { @labels[id].name }

// A name is one word, so it can't be mistaken for a label that has a number.
pub fn Names.label(self, id: Id) -> Text {
  label = @labels[id]
  if label.number == 1 { label.name } else { "{label.name} ({label.number})" }
}

pub fn Names.add(edit self, name: Str, id: Id) {
  require not @has(id)

  edit series = @by_name.get_or_insert(name, Series { latest: id })
  series.latest = id
  series.begun += 1
  series.unfinished += 1
  @labels[id] = Label { name, number: series.begun }
}

pub fn Names.remove(edit self, id: Id) {
  label = @labels.swap_remove(id) else panic("a transaction ends once")
  @by_name[label.name].unfinished -= 1
  if @by_name[label.name].unfinished == 0 { @by_name.swap_remove(label.name) }
}

test "a name's count goes on until nothing under it is unfinished, whichever ends first" {
  var names = Names.new()
  for id, name in ["ann", "ann", "bo"] { names.add(name, id) }
  expect names.ids().map(id => names.label(id)) == ["ann", "ann (2)", "bo"]

  (ended, left) = each((0, 1), (1, 0))
  names.remove(ended)
  expect names.latest("ann") == if ended == 1 { none } else { 1 }
  names.add("ann", 3)
  expect names.label(3) == "ann (3)" and names.latest("ann") == 3

  for id in [3, left] { names.remove(id) }
  names.add("ann", 4)
  expect names.label(4) == "ann"
}
