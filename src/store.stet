// Keeps the catalog in a folder, as a write-ahead log that begins with a checkpoint. Only committed
// changes are written, so recovery has nothing to undo.
import bytes { Bytes }
import error
import server/wal
import ./catalog { Catalog, Change }

const log_name = "catalog"
const checkpoint_batch_size = 4096

// One record of the log, which a crash keeps or loses as a whole.
data Batch { changes: List<Change> }

Batch is Bytes { is_saved = true }

pub unique type Store { log: wal.BlockingLog }

fn replay(edit catalog: Catalog, record: [u8]) -> Bool {
  batch = bytes.try_decode<Batch>(record) else return false
  for change in batch.changes { catalog.apply(change) }
  true
}

// Opens the store, or creates it, and keeps other writers out until the program ends.
pub fn open(folder: Path) -> (Store, Catalog) {
  var catalog = Catalog.new()
  log = wal.open_blocking(folder, log_name, record => replay(edit catalog, record)) catch e {
    fail if e.cause is :busy { error.other("another run is using it") } else { e }
  }

  if not log.is_ok() {
    fail error.other("the disk has no room to recover the catalog")
  }

  (Store { log }, catalog)
}

// Reads the catalog without changing the store, which a run may have open.
pub fn read_catalog(folder: Path) -> Catalog {
  loop {
    var catalog = Catalog.new()
    wal.read(folder, log_name, record => replay(edit catalog, record)) catch e {
      if e.cause is :busy { continue }  // The run made a checkpoint meanwhile.
      fail if e.cause is :missing { error.other("that folder has no catalog") } else { e }
    }

    return catalog
  }
}

// Returns once all of the changes are on disk.
pub fn Store.save(edit self, take changes: List<Change>) {
  claim if succeeds {
    any wal.BlockingLog.append(_, record) returned _ { record == bytes.encode(Batch { changes }) }
  }

  @log.append(bytes.encode(Batch { changes }))
}

// Replaces the log with a copy of the catalog, if it has grown enough. The catalog can't have any
// changes that aren't saved.
pub fn Store.compact_if_due(edit self, catalog: Catalog) {
  @log.checkpoint_if_due(put => {
    var batch = Batch { changes: [] }
    for key, value in catalog.values {
      batch.changes.push(Change { key, value })
      if batch.changes.size == checkpoint_batch_size {
        put(bytes.encode(batch))
        batch.changes.clear()
      }
    }

    put(bytes.encode(batch))
  })
}
