// Keeps the bench's changes in a write-ahead log. The log is never compacted, since nearly all of
// it is pieces and results, which are kept for good.
import bytes
import server/config
import server/wal
import ./bench { Bench, Change }
import ./refusal { Unsaved }

// Opens the log in `folder`, and replays it onto `bench`.
pub fn open(folder: Path, edit bench: Bench) -> wal.Writer {
  var log = wal.open(folder, "bench", record => replay(record, edit bench))
  log.disable_checkpoints()
  log
}

// Returns false for a record that can't be read or couldn't have been saved, which stops the
// server.
fn replay(record: [u8], edit bench: Bench) -> Bool {
  // What `save` wrote for a change is read back as that change.
  claim every change: Change {
    if record == bytes.encode(change) {
      result == (old bench).ledger().allows(change)
        and (not result or bench.ledger() == (old bench).ledger().after(change))
    }
  }

  change = bytes.try_decode<Change>(record) else return false
  bench.replay(change) catch _ { return false }
  true
}

// Syncs the log in the background until it's canceled, and then closes it.
pub fn run_writer() {
  // Only a checkpoint would call these two functions.
  wal.run_writer(_ => false, _ => false)
}

// Adds a change to the log. It's safe from a power failure only after `wait_until_durable`.
pub fn save(change: Change) fails Unsaved {
  claim before wal.write(record) { record == bytes.encode(change) }
  claim wal.write.calls.size <= 1
  claim succeeds == (wal.write returned _)

  // Putting a piece back takes no memory, so only the disk can refuse it.
  claim wal.write called
    or (change is not :put_back(_) and config.has_memory_for_growth returned false)

  if change is not :put_back(_) and not config.has_memory_for_growth() { fail Unsaved.full }
  _ = wal.write(bytes.encode(change)) catch reason {
    // A move is tried again until it's saved, and a line for each try would flood the log.
    if change is not :put_back(_) { Log.line("can't save a change: {reason}") }
    fail Unsaved.disk
  }
}

// Waits until every change so far is on the disk. If it returns false, they may or may not last.
pub fn wait_until_durable() -> Bool {
  claim result == any wal.last_seq() returned newest { wal.wait_synced(newest) returned true }

  wal.wait_synced(wal.last_seq())
}
