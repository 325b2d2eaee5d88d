// The note of what was confirmed is a small file beside the log, which says how many of the log's
// records the bench has confirmed. A log that has lost its end can't tell that by itself.
//
// It counts only records that are on the disk, so no crash leaves it ahead of the log. It's written
// before each confirmation, which is enough to outlast a kill. It's synced only once a second,
// since another sync for each change would double its cost.
import crc
import io
import tasks

// Benches in use have a file of this name, so it can't change. It sorts before the log's, so a copy
// that goes by name never has the log without it.
pub const file_name = "answered"

pub shared port ConfirmedNote = NoteFile {
  add_record,
  in_log,
  to_confirm,
  in_note,
  path,
  is_open,
  attach,
  overwrite,
}

// Each count is a number of records, from the start of the log.
pub type NoteFile {
  folder: Path,
  in_log: Int,          // All that the log has.
  to_confirm: Int = 0,  // Up to this run's latest change that gets a confirmation.
  in_note: Int = 0,     // The most that this run has written in the file.
  file: io.File? = none,
}

pub fn NoteFile.new(folder: Path, in_log: Int) -> NoteFile { NoteFile { folder, in_log } }

// ## The file

// The count, and then its checksum.
const file_size = 12

// No crash changes the file's size, so something else has damaged it.
pub data WrongSize { path: Path }

fn path_in(folder: Path) -> Path { "{folder}/{file_name}" }

fn encode(count: Int) -> List<u8> {
  count_bytes = u64(count).be_bytes()
  concat([count_bytes, crc.crc32(0, count_bytes).be_bytes()])
}

fn decode(contents: [u8]) -> Int? {
  count = try Int.of(try contents.be64(0))
  if contents == encode(count) { count } else { none }
}

// Returns the note's count. That's none if there's no note, as in an earlier build's data, or if
// it's garbled, as a power failure may leave it.
pub fn read(folder: Path) -> Int? {
  contents = io.read(path_in(folder)) catch e {
    if e.reason is :missing { return none }
    fail e.error()
  }

  if contents.size != file_size { fail WrongSize { path: path_in(folder) } }
  decode(contents)
}

// ## Counting

pub fn NoteFile.add_record(edit self, is_to_be_confirmed: Bool) {
  @in_log += 1
  if is_to_be_confirmed { @to_confirm = @in_log }
}

pub fn NoteFile.in_log(self) -> Int { @in_log }

pub fn NoteFile.to_confirm(self) -> Int { @to_confirm }

pub fn NoteFile.in_note(self) -> Int { @in_note }

// ## Writing
// Other modules write the note only by `raise_to`. It opens the file itself, since that may wait,
// which the port's methods can't.

// Has the note count at least this many records, which have to be on the disk already. Returns
// false if the disk refuses.
pub fn raise_to(count: Int) -> Bool {
  {
    if not ConfirmedNote.is_open() { ConfirmedNote.attach(open_or_create(ConfirmedNote.path())) }
    ConfirmedNote.overwrite(count)
  } catch e {
    Log.line("can't note what's confirmed: {e}")
    return false
  }

  true
}

fn open_or_create(path: Path) -> io.File {
  io.save_new(path, encode(0)) catch io.Error { reason: :exists, .. } {}
  io.open_to_write(path, create: false)
}

fn NoteFile.path(self) -> Path { path_in(@folder) }

fn NoteFile.is_open(self) -> Bool { @file is not none }

fn NoteFile.attach(edit self, take file: io.File) { @file = file }

fn NoteFile.overwrite(edit self, count: Int) fails io.Error {
  // Connections get here in any order, so the count mustn't go down.
  most = max(@in_note, count)
  (@file else panic("it's attached first")).write_at(0, encode(most))
  @in_note = most
}

// Runs until it's canceled.
pub fn keep_syncing() {
  var synced = 0
  while tasks.sleep(1s) is :woke {
    in_note = ConfirmedNote.in_note()
    if in_note == synced { continue }
    io.sync(ConfirmedNote.path()) catch _ { continue }
    synced = in_note
  }
}
