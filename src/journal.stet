// Keeps the bench's changes in a write-ahead log. The log is never compacted, since nearly all of
// it is pieces and results, which are kept for good.
import bytes
import error
import serving
import tasks
import server/config
import server/wal
import ./bench { Bench, Change }
import ./confirmed_note { ConfirmedNote, NoteFile, WrongSize }
import ./refusal { Unsaved }

const log_name = "bench"

// Changes are refused at 70% of the memory limit, and the last one may add a few more. Connections
// can take another 8%, and past 93% the runtime stops them all.
const max_data_percent = 85

// ## Opening

// Opens the log in `folder`, and replays it onto `bench`.
pub fn open(folder: Path, edit bench: Bench) -> (wal.Writer, NoteFile) {
  has_note = check_for_losses(folder)
  (log, in_log) = open_and_replay(folder, edit bench)
  if not has_note and in_log > 0 {
    Log.line("{folder} has no note of what was confirmed, so its log is taken to be whole")
  }

  (log, NoteFile.new(folder, in_log))
}

// Fails if the log lacks a record that was confirmed. Returns false if there's no note to tell by.
fn check_for_losses(folder: Path) -> Bool {
  note = confirmed_note.read(folder) catch WrongSize { path } {
    fail loss_error("{path} is damaged")
  }

  in_note = note else return false
  in_log = count_records(folder)
  if in_log < in_note {
    fail loss_error(
      "the log in {folder} has lost confirmed changes (records {in_log + 1} to {in_note})"
    )
  }

  true
}

// This only reads. Opening a damaged log would trim it and move it to the other file, and then
// putting the whole one back might not work.
fn count_records(folder: Path) -> Int {
  var in_log = 0
  wal.read(folder, log_name, _ => {
    in_log += 1
    true
  }) catch error.Error { cause: :missing, .. } {}

  in_log
}

// Refuses the data, and says what can be done. At a clean stop, the log's library notes where the
// log ends in a file of its own, so that has to go too.
fn loss_error(problem: LogLine) -> error.Error {
  files: LogLine = "the files {confirmed_note.file_name} and {log_name}.end"
  config.exit_error(
    4,
    "{problem}. Put back a whole copy, or to go on without what's lost, remove {files}",
  )
}

// Returns the log, and how many records it has.
fn open_and_replay(folder: Path, edit bench: Bench) -> (wal.Writer, Int) {
  var in_log = 0
  var log = wal.open(folder, log_name, record => {
    if not replay(record, edit bench) { return false }
    in_log += 1
    quit_if_short_of_memory(folder)
    true
  })

  log.disable_checkpoints()
  (log, in_log)
}

// Returns false for a record that can't be read or couldn't have been saved, which stops the
// server.
fn replay(record: [u8], edit bench: Bench) -> Bool {
  // What `save` wrote for a change is read back as that change.
  claim every change: Change {
    if record == bytes.encode(change) {
      result == (old bench).ledger().allows(change)
        and (not result or bench.ledger() == (old bench).ledger().after(change))
    }
  }

  change = bytes.try_decode<Change>(record) else return false
  bench.replay(change) catch _ { return false }
  true
}

// Memory is checked as the bench grows, or a container's limit could kill it without a word. This
// quits because a replay can't fail, except by calling its record damaged.
fn quit_if_short_of_memory(folder: Path) {
  if not serving.lasts_past(max_data_percent, 0) { return }
  Log.line(
    "error: there's too little memory for the data in {folder}, which is unharmed. Raise STET_MEMORY"
  )

  tasks.quit(1)
}

// All that the log had at the start counts as confirmed. The bench can answer questions even if the
// disk refuses to note that.
pub fn confirm_replayed() {
  if wal.wait_synced(wal.last_seq()) { _ = confirmed_note.raise_to(ConfirmedNote.in_log()) }
}

// ## Saving

// Syncs the log in the background until it's canceled, and then closes it.
pub fn run_writer() {
  // Only a checkpoint would call these two functions.
  wal.run_writer(_ => false, _ => false)
}

// Adds a change to the log. It's safe from a power failure only after `wait_until_durable`.
pub fn save(change: Change) fails Unsaved {
  claim before wal.write(record) { record == bytes.encode(change) }
  claim wal.write.calls.size <= 1
  claim succeeds == (wal.write returned _)

  // The note counts each record that's written, and holds the log to every one but a move.
  claim ConfirmedNote.add_record.calls.size == if succeeds { 1 } else { 0 }
  claim before ConfirmedNote.add_record(is_to_be_confirmed) {
    is_to_be_confirmed == (change is not :put_back(_))
  }

  // Putting a piece back takes no memory, so only the disk can refuse it.
  claim wal.write called
    or (change is not :put_back(_) and config.has_memory_for_growth returned false)

  if change.is_move() { save_move(change) } else { save_requested(change) }
}

// A client asked for this change, and is waiting to hear what became of it.
fn save_requested(change: Change) fails Unsaved {
  if not config.has_memory_for_growth() { fail Unsaved.full }
  _ = wal.write(bytes.encode(change)) catch reason {
    Log.line("can't save a change: {reason}")
    fail Unsaved.disk
  }

  ConfirmedNote.add_record(is_to_be_confirmed: true)
}

// A move takes no memory, and nobody is told that it's saved. It's tried again until the disk takes
// it, so a line for each failure would flood standard error.
fn save_move(change: Change) fails Unsaved {
  _ = wal.write(bytes.encode(change)) catch _ { fail Unsaved.disk }
  ConfirmedNote.add_record(is_to_be_confirmed: false)
}

// Waits until every change so far is on the disk, and in the note, so that it may be confirmed. If
// it returns false, they may or may not last.
pub fn wait_until_durable() -> Bool {
  claim result
    == (any wal.last_seq() returned newest { wal.wait_synced(newest) returned true }
      and not confirmed_note.raise_to returned false)

  // The note has every change that may now be confirmed, and is never ahead of the disk.
  claim if result {
    any ConfirmedNote.to_confirm() returned needed {
      confirmed_note.raise_to(needed) returned true
        or any ConfirmedNote.in_note() returned in_note { needed <= in_note }
    }
  }

  claim before confirmed_note.raise_to(count) {
    ConfirmedNote.to_confirm() returned count
      and after ConfirmedNote.to_confirm() returned _ {
        any wal.last_seq() returned newest { wal.wait_synced(newest) returned true }
      }
  }

  to_confirm = ConfirmedNote.to_confirm()
  wal.wait_synced(wal.last_seq())
    and (to_confirm <= ConfirmedNote.in_note() or confirmed_note.raise_to(to_confirm))
}
