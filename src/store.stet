// Keeps the catalog in a folder, as a write-ahead log that begins with a checkpoint. Only committed
// changes are written, so recovery has nothing to undo.
import bytes { Bytes }
import error
import io
import server/wal
import ./catalog { Catalog, Change }

const log_name = "catalog"
const checkpoint_batch_size = 4096

// One record of the log, which a crash keeps or loses as a whole.
data Batch {
  changes: List<Change>,
  saves: Int = 0,  // How many saves the store has had, up to this one.
}

Batch is Bytes { is_saved = true }

// What a log adds up to.
data Contents { catalog: Catalog = Catalog.new(), saves: Int = 0 }

pub unique type Store { folder: Path, log: wal.BlockingLog, saves: Int }

fn Contents.replay(edit self, record: [u8]) -> Bool {
  batch = bytes.try_decode<Batch>(record) else return false
  for change in batch.changes { @catalog.apply(change) }
  @saves = max(@saves, batch.saves)
  true
}

// A log that has lost its end looks like a shorter one, so this file says how many saves it had.
fn count_path(folder: Path) -> Path { "{folder}/catalog.saves" }

// Returns how many saves the log must have. The count isn't synced, so a power cut may leave it
// behind the log, or unreadable, but never ahead.
fn read_count(folder: Path) -> Int {
  count = io.read(count_path(folder)) catch e {
    if e.reason is :missing { return 0 }
    fail error.other("{e}")
  }

  count.strip_suffix("\n")?.to_int() else 0
}

fn Contents.check_count(self, count: Int) {
  if @saves < count {
    remedy: LogLine = "Restore a backup, or remove catalog.saves to carry on with what's left"
    fail error.other("the log is damaged, and has only {@saves} of its {count} saves. {remedy}")
  }
}

// Opens the store, or creates it, and keeps other writers out until the program ends.
pub fn open(folder: Path) -> (Store, Catalog) {
  var contents = Contents {}
  log = wal.open_blocking(folder, log_name, record => contents.replay(record)) catch e {
    fail if e.cause is :busy { error.other("another run is using it") } else { e }
  }

  if not log.is_ok() {
    fail error.other("the disk has no room to recover the catalog")
  }

  contents.check_count(read_count(folder))
  (Store { folder, log, saves: contents.saves }, contents.catalog)
}

// Reads the catalog without changing the store, which a run may have open.
pub fn read_catalog(folder: Path) -> Catalog {
  count = read_count(folder)  // This comes first, or a run could take it past the log that we read.
  loop {
    var contents = Contents {}
    wal.read(folder, log_name, record => contents.replay(record)) catch e {
      if e.cause is :busy { continue }  // The run made a checkpoint meanwhile.
      if e.cause is not :missing { fail e }
      if count == 0 { fail error.other("that folder has no catalog") }
      fail error.other("the log is damaged, since catalog.0 or catalog.1 is missing")
    }

    contents.check_count(count)
    return contents.catalog
  }
}

// Returns once all of the changes are on disk.
pub fn Store.save(edit self, take changes: List<Change>) {
  claim if succeeds {
    any wal.BlockingLog.append(_, record) returned _ {
      record == bytes.encode(Batch { changes, saves: @saves })
    }
  }

  // The count is never ahead of the log.
  claim before io.save(_, _, _) { wal.BlockingLog.append returned _ }

  @saves += 1
  @log.append(bytes.encode(Batch { changes, saves: @saves }))
  io.save(count_path(@folder), "{@saves}\n", durable: false) catch e {
    Log.line("wake: the commits were saved, but not their count: {e}")
  }
}

// Replaces the log with a copy of the catalog, if it has grown enough. The catalog can't have any
// changes that aren't saved.
pub fn Store.compact_if_due(edit self, catalog: Catalog) {
  @log.checkpoint_if_due(put => {
    var batch = Batch { changes: [], saves: @saves }
    for key, value in catalog.values {
      batch.changes.push(Change { key, value })
      if batch.changes.size == checkpoint_batch_size {
        put(bytes.encode(batch))
        batch.changes.clear()
      }
    }

    put(bytes.encode(batch))
  })
}
