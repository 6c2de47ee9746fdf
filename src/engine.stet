// Locks records for transactions, and keeps what they write apart from the catalog until they
// commit. Nothing here waits: a caller asks what's in a step's way, and tries again later.
//
// This file has the engine's state and the rules that every step keeps. Its parts have the steps:
// - engine/keys.stet: reading, editing and donating a single key
// - engine/scan_obstacles.stet: what's in the way of a scan, which is a listing or a sweep's step
// - engine/scans.stet: running a scan
// - engine/undo.stet: taking back an edit
// - engine/endings.stet: commits and aborts
//
// engine/terms.stet defines the claims' words, and proofs/engine.stet has their lemmas.
part engine/keys, engine/scan_obstacles, engine/scans, engine/undo, engine/endings, engine/terms
part proofs/engine

import ./catalog { Catalog, Change }
import ./groups { ByGroup, Span, key_after }
import ./history { History, Original, Values, after_donation }
import ./key_order
import ./records {
  Records, has_same_catalog, has_same_work, is_access, is_confirmed, is_cover, is_handover,
  is_latest_access, is_outcome,
}
import ./script { Action }
import ./stakes { Part, Stakes }
import ./transactions {
  Id, Transaction, Transactions, has_same_order, has_same_state, has_same_wakes, is_closing,
}

// A step can't run until `blocker` lets go of `key`, by donating it or by finishing.
pub data Obstacle {
  blocker: Id,
  key: Text,
  kind: ObstacleKind,
  cause: Text? = none,  // If a scan would have to enter the blocker's wake, a key that makes it.
}

pub type ObstacleKind =
  | locked        // The blocker is using the step's record.
  | outside_wake  // The transaction would be partly in the blocker's wake, and this record isn't.
  | wanted_first  // The blocker was already waiting to write the step's record.

// A step that reads all the keys of a span, apart from any that its transaction has donated.
pub data Scan {
  span: Span,
  record: Text? = none,  // The record that a sweep's step edits, which ends the span.
}

// Reading this key means following this donor, whose abort would undo its latest draft.
pub data DonorStake { donor: Id, key: Text }

pub type Engine {
  pub readonly records: Records,
  pub readonly transactions: Transactions = Transactions.new(),
  // The open transactions that have read a span of each group.
  span_readers: ByGroup<Set<Id>> = Map(),
  histories: Map<Id, History> = Map(),  // Those of the open transactions that have made an edit.
  stakes: Stakes = Stakes.new(is_started: false),
}
  claim locks_agree(@transactions, @records)
  // An open transaction can be found by each key that it has used, through its lock or its group.
  claim every id: Id, key: Text {
    if @transactions.is_open(id) and @transactions.has_used(id, key) {
      @transactions.has_lock(id, key) or groups.is_filed(@span_readers, key, id)
    }
  }
  claim stakes_agree(@stakes, @transactions, @records)
  // If two transactions have used a record and one wrote it, the second is behind the first.
  claim follows_conflicts(@transactions, @records)
  // Nobody follows a donor for any other reason.
  claim has_causes(@transactions, @records)
  // A commit is only held while it has an open donor.
  claim every id: Id {
    if @transactions.is_held(id) { @transactions.has_donor(id) }
  }
  // A history is an open transaction's, and leads back from just what that has written.
  claim every id: Id {
    if @histories.has(id) { @transactions.is_open(id) }
  }
  claim histories_agree(@histories, @records)
  // A donor never touches a donated record again.
  claim every method {
    every donor: Id, key: Text {
      if (old @transactions).has_donated(donor, key) and @transactions.has(donor) {
        @transactions.has_donated(donor, key)
          and @records.use(donor, key) == (old @records).use(donor, key)
      }
    }
  }
  // A follower stays behind its donor until one of them ends, even once the donor is held.
  claim every method {
    every later: Id, earlier: Id {
      if (old @transactions).is_behind(later, earlier)
          and @transactions.has(later)
          and @transactions.has(earlier) {
        @transactions.is_behind(later, earlier)
      }
    }
  }
  // A held commit stays held, with its work as it was, until it ends.
  claim every method {
    every id: Id, key: Text {
      if (old @transactions).is_held(id) and @transactions.has(id) {
        @transactions.is_held(id) and @records.use(id, key) == (old @records).use(id, key)
      }
    }
  }
  // What a transaction has seen and written only changes by its own accesses, until it ends.
  claim every method except [access, undo, list, read_span, read_each, sweep, commit, abort] {
    every id: Id, key: Text { @records.use(id, key) == (old @records).use(id, key) }
  }
  // Nothing else changes what an open transaction has to undo.
  claim every method except [access, undo, donate, sweep] {
    every id: Id {
      if @transactions.is_open(id) { @originals(id) == (old self).originals(id) }
    }
  }
  // Only a commit changes the catalog, or adds to what's to be saved.
  claim every method except [commit, take_unsaved] { has_same_catalog(@records, old @records) }

// Nobody sees one record after a bulk edit and another before it, even if they go on to abort.
pub proof fn nobody_sees_half(engine: Engine, reader: Id, bulk: Id, seen: Str, other: Str) {
  require engine.records.comes_before(bulk, reader, seen)
  claim not engine.records.comes_before(reader, bulk, other)

  // Nor can the bulk edit go on to change a record that the reader has used.
  claim if engine.transactions.is_open(bulk) and engine.records.has_used(reader, other) {
    engine.transactions.has_donated(bulk, other)
  }
}

// No listing shows part of a bulk edit. If a transaction sees one key after an open one has written
// it, that one has already donated every key that it has used, so it can't add or delete any.
pub proof fn nobody_lists_half(engine: Engine, reader: Id, bulk: Id, seen: Str, group: Span) {
  require engine.records.comes_before(bulk, reader, seen)
  require every key: Text {
    if group.has(key) { engine.records.has_used(reader, key) }
  }

  claim every key: Text {
    if group.has(key) {
      (if engine.records.has_written(bulk, key) { engine.records.comes_before(bulk, reader, key) })
        and if engine.transactions.is_open(bulk) { engine.transactions.has_donated(bulk, key) }
    }
  }
}

// Every draft belongs to an unfinished transaction, so an abort leaves none of those it undoes.
pub proof fn no_draft_is_left(engine: Engine, id: Id, key: Str) {
  claim if engine.records.has_draft(id, key) { engine.transactions.has(id) }
}

pub fn Engine.new(take catalog: Catalog) -> Engine { Engine { records: Records.new(catalog) } }

pub fn Engine.begin(edit self) -> Id {
  claim @originals(result).is_empty()

  @transactions.begin()
}
