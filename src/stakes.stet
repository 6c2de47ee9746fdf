// For each open transaction, the keys whose latest drafts would go if it aborted: those that it has
// written, and those written in its wake. With these a scan can tell whom it would follow, without
// going over every draft in its span. As with a KeyOrder, nothing is kept until it's started.
import ./groups { Span }
import ./key_order { KeyOrder }
import ./transactions { Id }

// Whether a transaction still has a key to itself.
pub type Part = kept | donated

type Stake { kept: KeyOrder = KeyOrder.of([]), donated: KeyOrder = KeyOrder.of([]) }
  claim @kept.is_started and @donated.is_started

pub type Stakes { by_id: Map<Id, Stake> = Map(), pub readonly is_started: Bool }

pub fn Stakes.new(is_started: Bool) -> Stakes { Stakes { is_started } }

pub fn Stakes.count(self) -> Size { @by_id.size }

pub fn Stakes.ids(self) -> List<Id> {
  claim every id: Id, key: Text {
    if @has(id, key) { result.has(id) }
  }

  @by_id.keys()
}

pub fn Stakes.first_within(self, id: Id, part: Part, span: Span) -> Text? {
  claim if result is some(first) { span.has(first) }
  claim every key: Text {
    if @part_has(id, part, key) and span.has(key) { result is some(first) and first <= key }
  }

  stake = try @by_id.get(id)
  if part is :kept { stake.kept.first_within(span) } else { stake.donated.first_within(span) }
}

pub fn Stakes.kept_within(self, id: Id, span: Span) -> List<Text> {
  if @by_id.get(id) is some(stake) { stake.kept.within(span) } else { [] }
}

pub fn Stakes.add(edit self, id: Id, part: Part, key: Str) {
  claim has_all(self, old self) and if @is_started { @has(id, key) }

  if not @is_started { return }
  edit stake = @by_id.get_or_insert_by(id, () => Stake {})
  if part is :kept { stake.kept.set(key, true) } else { stake.donated.set(key, true) }
}

// Notes a write by this transaction, which has these donors.
pub fn Stakes.note_write(edit self, id: Id, donors: Set<Id>, key: Str) {
  claim has_all(self, old self)
  claim every other: Id {
    if @is_started and (other == id or donors.has(other)) { @has(other, key) }
  }

  if not @is_started { return }
  @add(id, :kept, key)
  for donor in donors {
    invariant has_all(self, old self) and @has(id, key)
    invariant every done: Id {
      if donors.has(done) and not _rest.has(done) { @has(done, key) }
    }

    @add(donor, :donated, key)
  }
}

pub fn Stakes.note_donation(edit self, id: Id, key: Str) {
  claim has_all(self, old self)

  edit stake = @by_id.get(id) else return
  if not stake.kept.has(key) { return }
  stake.kept.set(key, false)
  stake.donated.set(key, true)
}

pub fn Stakes.note_span_donation(edit self, id: Id, span: Span) {
  claim has_all(self, old self)

  for key in @kept_within(id, span) { @note_donation(id, key) }
}

// Forgets a donated key, once the drafts in this donor's wake have been aborted.
pub fn Stakes.remove(edit self, id: Id, key: Str) {
  claim @is_started == old @is_started
  claim every other: Id, any_key: Text {
    if (old self).has(other, any_key) and (other != id or any_key != key) { @has(other, any_key) }
  }

  if edit @by_id.get(id) is some(stake) { stake.donated.set(key, false) }
}

pub fn Stakes.note_finish(edit self, id: Id) {
  claim @is_started == old @is_started
  claim every other: Id, key: Text {
    if (old self).has(other, key) and other != id { @has(other, key) }
  }

  @by_id.swap_remove(id)
}

// The terms that the claims use.

pub spec fn Stakes.part_has(self, id: Id, part: Part, key: Str) -> Bool {
  @by_id.get(id) is some(stake)
    and if part is :kept { stake.kept.has(key) } else { stake.donated.has(key) }
}

pub spec fn Stakes.has(self, id: Id, key: Str) -> Bool {
  @part_has(id, :kept, key) or @part_has(id, :donated, key)
}

pub spec fn has_all(now: Stakes, before: Stakes) -> Bool {
  now.is_started == before.is_started and every id: Id, key: Text {
    if before.has(id, key) { now.has(id, key) }
  }
}
