// What each kind of step means for those who wait. Every step that runs comes between `before_step`
// and `after_step`, and every abort between `before_abort` and `after_abort`.
part of waiting

// Notes what a step is about to do, while the engine still shows how things were. Returns the keys
// whose drafts or donors it will change, for `after_step`.
pub fn Waiting.before_step(
  edit self,
  engine: Engine,
  id: Id,
  step: Step,
  wanted: Want?,
  new_donors: [Id],
) -> List<Text> {
  match step {
    :access(key, :get) => {
      if @waits.has_scans() and engine.records.is_present(key) { @note_found([key]) }
      []
    }
    :access(key, _) => {
      @note_write(engine, id, key, new_donors)
      @for_scans(() => [key])
    }
    :donate(key) => {
      @waits.note_donation(id, key)
      @for_scans(() => [key])
    }
    :list(group) => {
      @note_found(@for_scans(() => engine.records.present_within(group)))
      []
    }
    :sweep(_) => {
      Scan { span, record } = (wanted else panic("a sweep has a want")).scan()
      if record is some(key) { @note_write(engine, id, key, new_donors) }
      @waits.note_span_donation(id, span)
      @for_scans(() => {
        deleted = engine.kept_drafts_within(id, span)
        if record is some(key) { deleted + [key] } else { deleted }
      })
    }
    :undo => @for_scans(() => [engine.last_edited(id) else panic("an undo needs an edit")])
    :commit => {
      @note_finish(engine, id)
      []
    }
    :begin | :abort => []  // An abort has calls of its own, since it isn't always a step.
  }
}

// Tells the waiting scans that these keys have been written or donated, or have lost drafts.
pub fn Waiting.after_step(edit self, engine: Engine, take changed: List<Text>) {
  for key in take changed {
    @waits.note_use(key, engine.records.is_present(key))
    @lookouts.note_key(key)
  }
}

// Notes that these transactions are about to be aborted, and returns the keys for `after_abort`.
pub fn Waiting.before_abort(edit self, engine: Engine, ids: [Id]) -> List<Text> {
  for id in ids { @note_finish(engine, id) }
  @for_scans(() => ids.flat_map(id => engine.transactions.get(id).locks.keys()))
}

pub fn Waiting.after_abort(
  edit self,
  engine: Engine,
  take changed: List<Text>,
  lapsed: [DonorStake],
) {
  @after_step(engine, changed)
  for stake in lapsed {
    @lookouts.note_transaction(stake.donor)
    @waits.note_redraft(stake.key)
  }
}

// Only a waiting scan needs to hear of single keys, so most steps needn't gather them.
fn Waiting.for_scans(self, keys: fn() -> List<Text>) -> List<Text> {
  if @waits.has_scans() { keys() } else { [] }
}

// A reader's lock on a record may put it in the way of a sweep that's waiting there.
fn Waiting.note_found(edit self, records: [Text]) {
  for key in records { @waits.note_use(key, is_present: true) }
}

// A write that puts more donors in a waiting step's way may close a cycle through one of them.
fn Waiting.note_write(edit self, engine: Engine, id: Id, key: Str, new_donors: [Id]) {
  for donor in engine.transactions.get(id).donors.keys() + new_donors {
    if engine.reads_follow(key, donor) { continue }
    @waits.note_redraft(key)
    @detector.note_donor(donor)
  }
}

// A transaction that asks to commit, or is aborted, stops waiting and lets go of everything.
fn Waiting.note_finish(edit self, engine: Engine, id: Id) {
  @end_wait(id)
  @waits.note_finish(id, engine.transactions.get(id))
  @lookouts.note_transaction(id)
  @detector.note_finish(id)
}
