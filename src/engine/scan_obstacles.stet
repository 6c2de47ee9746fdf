// Whom a listing or a sweep's step would follow, and who is in its way. Its span may hold the whole
// catalog, so none of this goes over every key there.
//
// A key is a *cause* for a donor if reading it would make the scan follow that donor. That's when
// its latest draft is the donor's, or was written in the donor's wake.
part of engine

// This has to come before the first step on a group.
pub fn Engine.order_keys(edit self) {
  if @stakes.is_started { return }

  @records.order_keys()
  var found = Stakes.new(is_started: true)
  keys = @records.in_use_within(Span.of_group(""))
  for at, key in keys {
    invariant found.is_started and every done: Text, donor: Id {
      if keys[..at].has(done) and rests_on(@transactions, @records, done, donor) {
        found.has(donor, done)
      }
    }

    writer = @records.last_writer(key) else continue
    transaction = @transactions.get(writer)
    found.note_write(writer, transaction.donors, key)
    if transaction.has_donated(key) { found.note_donation(writer, key) }
    if transaction.is_held { found.note_finish(writer) }
  }

  @stakes = found
}

// Returns the keys in a span that a transaction has written and not donated, in order.
pub fn Engine.kept_drafts_within(self, id: Id, span: Span) -> List<Text> {
  @stakes.kept_within(id, span)
}

// Whether a span has a key whose latest draft would go if this transaction aborted.
pub fn Engine.has_stake_within(self, id: Id, span: Span) -> Bool {
  Part.all.any(part => @stakes.first_within(id, part, span) is not none)
}

// Returns the first key in a span that would make a scan follow this donor, of those that the donor
// has kept, or those that it has donated.
pub fn Engine.first_cause(self, id: Id, span: Span, donor: Id, part: Part) -> Text? {
  claim if result is some(key) { span.has(key) and @is_scan_cause(id, key, donor) }
  claim every key: Text {
    if span.has(key) and @stakes.part_has(donor, part, key) and @is_scan_cause(id, key, donor) {
      result is not none
    }
  }

  scanner = @transactions.get(id)
  var rest = span
  while @stakes.first_within(donor, part, rest) is some(key) {
    invariant every other: Text {
      if rest.has(other) {
        span.has(other)
      } else {
        not (span.has(other)
          and @stakes.part_has(donor, part, other)
          and @is_scan_cause(id, other, donor))
      }
    }

    if not scanner.has_donated(key) and @reads_follow(key, donor) { return key }
    rest = rest.starting_at(try scanner.first_undonated(rest.starting_at(key_after(key))))
  }

  none
}

// Returns a sample of a span's keys, in order, which shows everyone whom a scan would follow and
// what each has locked against it. Either of two samples will do, so this takes the smaller: all
// the keys that are in use, or the first causes.
pub fn Engine.keys_showing_donors(self, id: Id, span: Span) -> List<Text> {
  require @stakes.is_started
  claim every key in result { span.has(key) }
  claim @shows_donors(result, id, span)

  most_causes = Part.all.size * @stakes.count()
  if @records.count_in_use(span, limit: most_causes + 1) <= most_causes {
    @records.in_use_within(span)
  } else {
    key_order.in_order(@first_causes(id, span))
  }
}

// Returns two keys for each open transaction that a scan would follow: the first cause that it has
// kept, which is locked against the scan, and the first that it has donated.
fn Engine.first_causes(self, id: Id, span: Span) -> List<Text> {
  proved require @stakes.is_started
  claim every key in result { span.has(key) }
  claim @shows_donors(result, id, span)

  var keys = List<Text>()
  donors = @stakes.ids()
  for at, donor in donors {
    invariant every done: Id, key: Text {
      if donors[..at].has(done) and span.has(key) and @is_scan_cause(id, key, done) {
        any cause in keys { @is_scan_cause(id, cause, done) }
      }
    }

    if @first_cause(id, span, donor, :kept) is some(key) { keys.push(key) }
    if @first_cause(id, span, donor, :donated) is some(key) { keys.push(key) }
  }

  keys
}

// Returns about how many steps it takes to find whom a scan of this span would follow.
pub fn Engine.scan_cost(self, span: Span) -> Int {
  1 + @records.count_in_use(span, limit: @stakes.count())
}

// Returns the donors whose wakes this scan would enter, if nothing is in its way. Each comes with
// the first key that it has locked against the scan, or else the first that makes it a donor.
pub fn Engine.scan_donors(self, id: Id, scan: Scan) -> Map<Id, Text> {
  claim every donor: Id {
    result.has(donor)
      == (not @transactions.follows(id, donor)
        and scan_depends_on(@transactions, @records, id, scan, donor))
  }

  claim if scan.record is none { @are_causes(result, id, scan.span) }

  var causes = Map<Id, Text>()
  keys = @keys_showing_donors(id, scan.span)
  for at, key in keys {
    invariant every donor: Id {
      causes.has(donor)
        == (not @transactions.follows(id, donor) and any done in keys[..at] {
          not @transactions.has_donated(id, done)
            and depends_on(@transactions, @records, id, done, :get, donor)
        })
    }

    invariant @are_causes(causes, id, scan.span)

    if not @transactions.get(id).has_donated(key) { @note_causes(edit causes, id, key, :get) }
  }

  // Every kind of edit has the same donors.
  if scan.record is some(key) { @note_causes(edit causes, id, key, :delete) }
  causes
}

fn Engine.note_causes(self, edit causes: Map<Id, Text>, id: Id, key: Str, action: Action) {
  claim every donor: Id {
    causes.has(donor)
      == ((old causes).has(donor)
        or (not @transactions.follows(id, donor)
          and depends_on(@transactions, @records, id, key, action, donor)))
  }

  claim every donor: Id {
    causes.get(donor) == (old causes).get(donor)
      or (causes.get(donor) == key and depends_on(@transactions, @records, id, key, action, donor))
  }

  donors = @new_donors(id, key, action)
  for at, donor in donors {
    invariant every other: Id {
      causes.has(other) == ((old causes).has(other) or donors[..at].has(other))
    }

    wake = @transactions.get(donor)
    if causes.get(donor) is some(cause) and (wake.has_donated(key) or not wake.has_donated(cause)) {
      continue
    }

    causes[donor] = key
  }
}

pub fn Engine.scan_obstacles(self, id: Id, scan: Scan) -> List<Obstacle> {
  claim result.is_empty() == @allows_scan(id, scan)

  var obstacles = List<Obstacle>()
  donors = @transactions.get(id).donors
  for donor in donors {
    invariant obstacles.is_empty() == every done: Id {
      if @transactions.follows(id, done) and not _rest.has(done) {
        @transactions.is_span_inside(id, scan.span, done)
      }
    }

    outside = @transactions.span_outside_wake(id, scan.span, donor) else continue
    obstacles.push(Obstacle { blocker: donor, key: outside, kind: :outside_wake })
  }

  spec was_empty = obstacles.is_empty()
  causes = @scan_donors(id, scan)
  for rival, cause in causes {
    invariant obstacles.is_empty()
      == (was_empty and every done: Id {
        if causes.has(done) and not _rest.has(done) {
          @transactions.is_span_inside(id, scan.span, done)
        }
      })

    outside = @transactions.span_outside_wake(id, scan.span, rival) else continue
    obstacles.push(
      if @transactions.get(rival).has_donated(cause) {
        Obstacle { blocker: rival, key: outside, kind: :outside_wake, cause }
      } else {
        Obstacle { blocker: rival, key: cause, kind: :locked }
      }
    )
  }

  obstacles
}

pub fn Engine.is_record_locked(self, id: Id, step: Scan) -> Bool {
  key = step.record else return false
  @users(key).any(user => user != id and @has_locked(user, key, against: id))
}

pub fn Engine.has_donated_within(self, id: Id, group: Span) -> Bool {
  donor = @transactions.get(id)
  if donor.has_swept_within(group) { return true }

  // A key that it has donated by name is among its locks, and in use. This goes by the fewer.
  if @records.count_in_use(group, limit: donor.locks.size) < donor.locks.size {
    @records.in_use_within(group).any(key => donor.has_donated(key))
  } else {
    donor.locks.any((key, lock) => lock is :donated and group.has(key))
  }
}
