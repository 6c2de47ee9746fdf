fn with_dress() -> Engine {
  var catalog = Catalog.new()
  catalog.apply(Change { key: "dress", value: "Red" })
  Engine.new(catalog)
}

fn Engine.blockers(self, id: Id, key: Str, action: Action) -> List<Id> {
  @obstacles(id, key, action).map(obstacle => obstacle.blocker)
}

test "a transaction sees its own writes, and the catalog gets them when it commits" {
  var engine = with_dress()
  ann = engine.begin()
  expect engine.access(ann, "dress", :append("(sale)")) == "Red (sale)"
  expect engine.access(ann, "hat", :append("Felt")) == "Felt"
  expect engine.access(ann, "dress", :delete) is none
  expect engine.access(ann, "dress", :get) is none
  expect engine.catalog.values.get("dress") == "Red" and engine.take_unsaved().is_empty()

  engine.commit(ann)
  expect engine.catalog.values == Map.of_pairs([("hat", "Felt")])
  expect engine.take_unsaved()
    == [Change { key: "dress", value: none }, Change { key: "hat", value: "Felt" }]
  expect engine.records.is_empty()
}

test "an abort leaves nothing behind" {
  var engine = with_dress()
  ann = engine.begin()
  _ = engine.access(ann, "dress", :put("Blue"))
  engine.abort(ann)
  expect engine.records.is_empty() and engine.take_unsaved().is_empty()

  bo = engine.begin()
  expect engine.access(bo, "dress", :get) == "Red"
}

test "readers share a record, even a missing one, and a writer has it alone" {
  key = each("dress", "missing")
  var engine = with_dress()
  ann = engine.begin()
  bo = engine.begin()
  _ = engine.access(ann, key, :get)
  _ = engine.access(bo, key, :get)
  expect engine.blockers(ann, key, :delete) == [bo]

  engine.commit(bo)
  _ = engine.access(ann, key, :delete)
  cy = engine.begin()
  expect engine.blockers(cy, key, each(Action.get, Action.delete)) == [ann]
}
