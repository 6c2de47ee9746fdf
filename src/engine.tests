import ./history { Reversal }

fn with_dress() -> Engine {
  var catalog = Catalog.new()
  catalog.apply(Change { key: "dress", value: "Red" })
  Engine.new(catalog)
}

fn Engine.blockers(self, id: Id, key: Str, action: Action) -> List<Id> {
  @obstacles(id, key, action).map(obstacle => obstacle.blocker)
}

test "a transaction sees its own writes, and the catalog gets them when it commits" {
  var engine = with_dress()
  ann = engine.begin()
  expect engine.access(ann, "dress", :append("(sale)")) == "Red (sale)"
  expect engine.access(ann, "hat", :append("Felt")) == "Felt"
  expect engine.access(ann, "dress", :delete) is none
  expect engine.access(ann, "dress", :get) is none
  expect engine.records.catalog.values.get("dress") == "Red" and engine.take_unsaved().is_empty()

  expect engine.commit(ann) == [ann]
  expect engine.records.catalog.values == Map.of_pairs([("hat", "Felt")])
  expect engine.take_unsaved()
    == [Change { key: "dress", value: none }, Change { key: "hat", value: "Felt" }]
  expect engine.records.is_idle()
}

test "an abort leaves nothing behind" {
  var engine = with_dress()
  ann = engine.begin()
  _ = engine.access(ann, "dress", :put("Blue"))
  _ = engine.abort(ann)
  expect engine.records.is_idle() and engine.take_unsaved().is_empty()

  bo = engine.begin()
  expect engine.access(bo, "dress", :get) == "Red"
}

test "readers share a record, even a missing one, and a writer has it alone" {
  key = each("dress", "missing")
  var engine = with_dress()
  ann = engine.begin()
  bo = engine.begin()
  _ = engine.access(ann, key, :get)
  _ = engine.access(bo, key, :get)
  expect engine.blockers(ann, key, :delete) == [bo]

  expect engine.commit(bo) == [bo]
  _ = engine.access(ann, key, :delete)
  cy = engine.begin()
  expect engine.blockers(cy, key, each(Action.get, Action.delete)) == [ann]
}

// Begins a transaction that appends a word to each of these records, and donates them.
fn Engine.relabel(edit self, word: Str, keys: [Str]) -> Id {
  id = @begin()
  for key in keys {
    _ = @access(id, key, :append(word))
    @donate(id, key)
  }

  id
}

test "work in a wake is held, and commits or aborts with its donor" {
  var engine = with_dress()
  bulk = engine.relabel("Autumn", ["dress"])
  ann = engine.begin()
  expect engine.access(ann, "dress", :append("ann")) == "Red Autumn ann"
  expect engine.commit(ann).is_empty()
  bo = engine.begin()
  expect engine.access(bo, "dress", :append("bo")) == "Red Autumn ann bo"
  expect engine.commit(bo).is_empty() and engine.take_unsaved().is_empty()

  if each(true, false) {
    expect engine.commit(bulk) == [bulk, ann, bo]
    expect engine.records.catalog.values["dress"] == "Red Autumn ann bo"
  } else {
    _ = engine.abort(bulk)
    expect engine.records.latest_value("dress") == "Red" and engine.take_unsaved().is_empty()
  }

  expect engine.records.is_idle()
}

test "a transaction can't leave a wake, or enter one while it has a record outside" {
  var engine = with_dress()
  bulk = engine.relabel("Autumn", ["dress"])
  (inside, outside) = (engine.begin(), engine.begin())
  _ = engine.access(inside, "dress", :get)
  _ = engine.access(outside, "hat", :get)
  hat_is_outside = Obstacle { blocker: bulk, key: "hat", kind: :outside_wake }
  expect engine.obstacles(inside, "hat", :get) == [hat_is_outside]
  expect engine.obstacles(outside, "dress", :get) == [hat_is_outside]
}

test "in two wakes, a transaction keeps to the records that are in both, and waits for both" {
  var engine = with_dress()
  bulk = engine.relabel("Autumn", ["dress", "hat"])
  sale = engine.relabel("(sale)", ["dress"])
  ann = engine.begin()
  expect engine.access(ann, "dress", :append("ann")) == "Red Autumn (sale) ann"
  expect engine.blockers(ann, "hat", :get) == [sale]
  expect engine.commit(ann).is_empty() and engine.commit(sale).is_empty()
  expect engine.commit(bulk) == [bulk, sale, ann]
  expect engine.records.catalog.values["dress"] == "Red Autumn (sale) ann"
}

test "reading what a donor only read doesn't enter its wake" {
  var engine = with_dress()
  (bulk, ann) = (engine.begin(), engine.begin())
  _ = engine.access(bulk, "dress", :get)
  engine.donate(bulk, "dress")
  _ = engine.access(ann, "dress", :get)
  _ = engine.access(ann, "hat", :put("Felt"))
  expect engine.commit(ann) == [ann]
}

test "an abort says which donors a reader no longer has to follow" {
  var engine = with_dress()
  engine.order_keys()
  export = engine.begin()
  _ = engine.access(export, "dress", :get)
  engine.donate(export, "dress")
  (ann, bo) = (engine.relabel("ann", ["dress"]), engine.relabel("bo", ["dress"]))

  expect engine.abort(bo).is_empty() and engine.has_stake_within(export, Span.of_group(""))
  expect engine.abort(ann) == [DonorStake { donor: export, key: "dress" }]
  expect not engine.has_stake_within(export, Span.of_group(""))
}

test "an abort costs a transaction's records and those in its wake, as that grows and shrinks" {
  var engine = with_dress()
  bulk = engine.relabel("Autumn", ["coat", "dress", "hat"])
  sale = engine.relabel("(sale)", ["dress", "hat"])
  ann = engine.begin()
  for key in ["dress", "hat", "dress"] { _ = engine.access(ann, key, :append("ann")) }
  expect [bulk, sale, ann].map(id => engine.transactions.abort_cost(id)) == [7, 4, 2]

  expect engine.commit(ann).is_empty()
  expect [bulk, sale].map(id => engine.transactions.abort_cost(id)) == [7, 4]

  if each(true, false) {
    expect engine.commit(sale).is_empty() and engine.transactions.abort_cost(bulk) == 7
  } else {
    _ = engine.abort(sale)
    expect engine.transactions.abort_cost(bulk) == 3
  }
}

test "one that enters a wake brings the records that it already has" {
  var engine = with_dress()
  (bulk, ann) = (engine.begin(), engine.begin())
  for key in ["dress", "hat"] {
    for id in [bulk, ann] { _ = engine.access(id, key, :get) }
    engine.donate(bulk, key)
  }

  expect engine.transactions.abort_cost(bulk) == 2
  _ = engine.access(ann, "hat", :delete)
  expect engine.transactions.abort_cost(bulk) == 4
}

test "the keys in a span are found as drafts come and go, whenever they were first put in order" {
  var engine = with_dress()
  is_ordered_early = each(true, false)
  if is_ordered_early { engine.order_keys() }
  ann = engine.begin()
  for key in ["hat", "dress/2", "coat", "dress/1"] { _ = engine.access(ann, key, :put("New")) }
  _ = engine.access(ann, "dress", :delete)
  engine.order_keys()

  dresses = Span.of_group("dress")
  expect engine.records.present_within(dresses) == ["dress/1", "dress/2"]
  expect engine.records.in_use_within(dresses) == ["dress", "dress/1", "dress/2"]
  expect engine.records.in_use_within(dresses.starting_at("dress/2")) == ["dress/2"]
  if each(true, false) {
    expect engine.commit(ann) == [ann]
    expect engine.records.present_within(dresses) == ["dress/1", "dress/2"]
  } else {
    _ = engine.abort(ann)
    expect engine.records.present_within(dresses) == ["dress"]
  }

  expect engine.records.in_use_within(Span.of_group("")).is_empty()
}

fn Engine.listing_obstacles(self, id: Id, prefix: Str) -> List<(Id, ObstacleKind)> {
  obstacles = @scan_obstacles(id, Scan { span: Span.of_group(prefix) })
  obstacles.map(obstacle => (obstacle.blocker, obstacle.kind))
}

test "a listing keeps writers out of its whole group, until it ends or donates their key" {
  var engine = with_dress()
  engine.order_keys()
  (ann, bo) = (engine.begin(), engine.begin())
  expect engine.list(ann, Span.of_group("d")) == [("dress", "Red")]
  for key in ["d", "denim", "dress"] { expect engine.blockers(bo, key, :put("New")) == [ann] }
  expect engine.blockers(bo, each("coat", "e"), :put("New")).is_empty()
  expect engine.listing_obstacles(bo, "").is_empty()

  engine.donate(ann, "denim")
  expect engine.blockers(bo, "denim", :put("New")).is_empty()
  expect engine.new_donors(bo, "denim", :put("New")) == [ann]
  expect engine.has_donated_within(ann, Span.of_group("de"))
  expect not engine.has_donated_within(ann, Span.of_group("dr"))

  if each(true, false) { expect engine.commit(ann) == [ann] } else { _ = engine.abort(ann) }
  expect engine.blockers(bo, "d", :put("New")).is_empty()
  expect engine.records.is_idle() and engine.span_readers.is_empty()
}

test "a listing waits for an addition or a deletion, even once that's donated" {
  var engine = with_dress()
  engine.order_keys()
  (bulk, ann) = (engine.begin(), engine.begin())
  (key, action) = each(("denim", Action.put("New")), ("dress", Action.delete))
  _ = engine.access(bulk, key, action)
  expect engine.listing_obstacles(ann, "d") == [(bulk, :locked)]
  engine.donate(bulk, key)
  expect engine.listing_obstacles(ann, "d") == [(bulk, :outside_wake)]
  expect engine.listing_obstacles(ann, "hat").is_empty()
}

test "a listing counts the records that it finds, and a missing key only once that's named" {
  var engine = with_dress()
  engine.order_keys()
  (ann, bo) = (engine.begin(), engine.begin())
  _ = engine.access(bo, "denim", :get)
  for prefix in ["d", ""] { _ = engine.list(ann, Span.of_group(prefix)) }
  expect engine.transactions.abort_cost(ann) == 1

  key = each("denim", "hat")
  if each(true, false) { _ = engine.access(ann, key, :get) } else { engine.donate(ann, key) }
  expect engine.transactions.abort_cost(ann) == 2
}

// Takes a sweep's next step, and returns the record that it edited.
fn Engine.sweep_on(edit self, id: Id, prefix: Str) -> Text? {
  step = @next_in_sweep(id, Span.of_group(prefix))
  expect @scan_obstacles(id, step).is_empty()
  _ = @sweep(id, step, :append("swept"))
  step.record
}

fn with_records(keys: [Str]) -> Engine {
  var catalog = Catalog.new()
  for key in keys { catalog.apply(Change { key, value: "Old" }) }
  var engine = Engine.new(catalog)
  engine.order_keys()
  engine
}

test "a sweep donates the missing keys behind it, and locks nothing ahead" {
  var engine = with_records(["c", "d/2", "d/6", "e"])
  (bulk, ann) = (engine.begin(), engine.begin())
  expect engine.sweep_on(bulk, "d/") == "d/2"
  for key in ["d/", "d/1", "d/2"] {
    expect engine.blockers(ann, key, :delete).is_empty()
    expect engine.new_donors(ann, key, :delete) == [bulk]
  }

  for key in ["c", "d/2\u{0}", "d/6"] { expect engine.new_donors(ann, key, :delete).is_empty() }
  _ = engine.access(ann, "d/4", :put("New"))
  expect engine.commit(ann) == [ann]

  for record in [some("d/4"), "d/6", none, none] { expect engine.sweep_on(bulk, "d/") == record }
  expect engine.transactions.get(bulk).has_donated("d/9")
  expect engine.transactions.abort_cost(bulk) == 3
  expect engine.commit(bulk) == [bulk] and engine.records.is_idle()
  expect engine.records.catalog.values["d/4"] == "New swept"
  expect engine.records.catalog.values["e"] == "Old"
}

test "a sweep passes over what it has donated, and what its wake has added there" {
  var engine = with_records(["c", "d/2", "e", "f"])
  bulk = engine.relabel("Autumn", ["e"])
  for record in [some("d/2"), none] { expect engine.sweep_on(bulk, "d/") == record }
  ann = engine.begin()
  _ = engine.access(ann, "d/5", :put("New"))
  for record in [some("c"), "f", none] { expect engine.sweep_on(bulk, "") == record }
}

test "a wake can hold a span in pieces, from several groups and from keys that were named" {
  var engine = with_records(["d", "d/2", "d/4"])
  bulk = engine.relabel("Autumn", ["d"])
  ann = engine.begin()
  expect engine.sweep_on(ann, "d") == "d"  // This step has no key but its record.

  _ = engine.abort(ann)
  for record in ["d/2", "d/4"] { expect engine.sweep_on(bulk, "d/") == record }
  donor = engine.transactions.get(bulk)
  expect donor.first_undonated(Span.of_group("d")) == "d\u{0}"
  expect donor.first_undonated(Span.of_group("d/")) == "d/4\u{0}"
  for prefix in ["", "d/", "d/3", "d/4"] {
    expect engine.has_donated_within(bulk, Span.of_group(prefix))
  }

  expect not engine.has_donated_within(bulk, Span.of_group(each("c", "d.", "d/40", "d/5")))
}

type Move = act(is_hat: Bool, action: Action) | undo

test "each undo restores what its record was, over the catalog or a donor's draft" (
  moves: List<Move>,
  is_in_wake: Bool,
) {
  var engine = with_dress()
  bulk = engine.relabel("Été", if is_in_wake { ["dress", "hat"] } else { [] })
  ann = engine.begin()
  keys = ["dress", "hat"]
  var past = List<(Text, List<Text?>)>()
  for move in moves {
    if move is :act(is_hat, action) {
      key = if is_hat { "hat" } else { "dress" }
      if action is not :get {
        past.push((key, keys.map(k => engine.records.latest_value(k))))
      }

      _ = engine.access(ann, key, action)
    } else if past.pop() is some((key, values)) {
      expect engine.last_edited(ann) == key
      restored = engine.undo(ann)
      expect restored == engine.records.latest_value(key)
      expect keys.map(k => engine.records.latest_value(k)) == values
    } else {
      expect engine.last_edited(ann) is none
    }
  }

  left = keys.map(key => engine.records.latest_value(key))
  for id in [ann, bulk] { _ = engine.commit(id) }
  for at, key in keys { expect engine.records.catalog.values.get(key) == left[at] }
  expect engine.histories.is_empty()
}

test "a history keeps a text only if an edit overwrites the transaction's own draft" {
  var engine = with_dress()
  ann = engine.begin()
  for action in [Action.put("Blue"), :put("Blue"), :append("silk"), :delete, :append("Green")] {
    _ = engine.access(ann, "dress", action)
  }

  for reversal in [
    Reversal.replace(none),
    :replace("Blue silk"),
    :shorten(4),
    :shorten(4),
    :as_found,
  ] {
    expect engine.histories[ann].last()?.reversal == reversal
    _ = engine.undo(ann)
  }
}

test "a donation forgets the edits that are out of reach, and an abort forgets its wake's too" {
  var engine = with_dress()
  bulk = engine.relabel("Autumn", ["dress", "hat"])
  var edits = copy engine.histories[bulk]
  expect edits.pop().key == "hat" and edits.last() is none

  _ = engine.relabel("(sale)", ["dress"])
  _ = engine.abort(bulk)
  expect engine.histories.is_empty()
}

// How a key comes to be missing and in use, in a bulk edit's wake.
type Absence = deleted_by_bulk | deleted_by_fix | read_by_fix

test "a scan keeps a lock for each record that it finds, and hardly any for the keys that it passes" (
  absences: [Absence; 3],
  gap: u8,
  is_listing: Bool,
) {
  // Three records are left, and each has `gap` missing keys before it.
  keys = List.filled_by(3 * (Int(gap) + 1), at => "d/{at.zero_pad(3)}")
  var engine = with_records(keys.map(key => key[..]))
  (bulk, reader) = (engine.begin(), engine.begin())
  for at, key in keys {
    absence: Absence? = if at % (Int(gap) + 1) == gap { none } else { absences[at % 3] }
    action: Action = if absence is none | some(:deleted_by_fix) { :put("New") } else { :delete }
    _ = engine.sweep(bulk, engine.next_in_sweep(bulk, Span.of_group("d/")), action)
    if absence is some(:read_by_fix) { _ = engine.access(reader, key, :get) }
    if absence is some(:deleted_by_fix) {
      fix = engine.begin()
      _ = engine.access(fix, key, :delete)
      expect engine.commit(fix).is_empty()
    }
  }

  expect engine.sweep_on(bulk, "d/") is none
  ann = engine.begin()
  if is_listing {
    expect engine.list(ann, Span.of_group("d/")).size == 3
  } else {
    while engine.sweep_on(ann, "d/") is not none {}
  }

  expect engine.commit(ann).is_empty()
  held = engine.transactions.get(ann)
  expect held.records == 3 and held.locks.size <= 12
}
