// The tally is a small file beside the log, which says how many of the log's records the bench has
// answered for. A log that has lost its end can't tell that by itself.
//
// It counts only records that are on the disk, so no crash leaves it ahead of the log. It's written
// before each confirmation, which is enough to outlast a kill. It's synced only once a second,
// since another sync for each change would double its cost.
import crc
import io
import tasks
import server/config

// The name sorts before the log's, so a copy that goes by name never has the log without it.
const file_name = "answered"

pub shared port Tally = TallyFile { add_record, records, due, noted, path, is_open, attach, write }

pub type TallyFile {
  folder: Path,
  records: Int,    // How many the log has.
  due: Int = 0,    // How many it had after this run's latest change that gets a confirmation.
  noted: Int = 0,  // How many this run has written in the file.
  file: io.File? = none,
}

pub fn TallyFile.new(folder: Path, records: Int) -> TallyFile { TallyFile { folder, records } }

// ## The file

// The count, and then its checksum.
const file_size = 12

fn path_in(folder: Path) -> Path { "{folder}/{file_name}" }

fn encode(records: Int) -> List<u8> {
  count = u64(records).be_bytes()
  concat([count, crc.crc32(0, count).be_bytes()])
}

fn decode(contents: [u8]) -> Int? {
  records = try Int.of(try contents.be64(0))
  if contents == encode(records) { records } else { none }
}

// Returns none if there's no tally, as in an earlier build's data, or if it's garbled, as a power
// failure may leave it. No crash changes its size, so one of another size is refused.
pub fn read(folder: Path) -> Int? {
  contents = io.read(path_in(folder)) catch e {
    if e.reason is :missing { return none }
    fail e.error()
  }

  if contents.size != file_size {
    fail config.exit_error(4, "{path_in(folder)} is damaged. {advice()}")
  }

  decode(contents)
}

// What to do about data that's refused.
pub fn advice() -> LogLine {
  "Put back a whole copy, or to go on without what's lost, remove the files answered and bench.end"
}

// ## Keeping it

pub fn TallyFile.add_record(edit self, is_to_be_confirmed: Bool) {
  @records += 1
  if is_to_be_confirmed { @due = @records }
}

pub fn TallyFile.records(self) -> Int { @records }

pub fn TallyFile.due(self) -> Int { @due }

pub fn TallyFile.noted(self) -> Int { @noted }

fn TallyFile.path(self) -> Path { path_in(@folder) }

fn TallyFile.is_open(self) -> Bool { @file is not none }

fn TallyFile.attach(edit self, take file: io.File) { @file = file }

fn TallyFile.write(edit self, records: Int) fails io.Error {
  // Connections get here in any order, so the count mustn't go down.
  most = max(@noted, records)
  (@file else panic("it's attached first")).write_at(0, encode(most))
  @noted = most
}

// Notes that the log has this many records on the disk. Returns false if the disk refuses.
pub fn note(records: Int) -> Bool {
  {
    if not Tally.is_open() { Tally.attach(open_or_create(Tally.path())) }
    Tally.write(records)
  } catch e {
    Log.line("can't note what's confirmed: {e}")
    return false
  }

  true
}

fn open_or_create(path: Path) -> io.File {
  io.save_new(path, encode(0)) catch io.Error { reason: :exists, .. } {}
  io.open_to_write(path, create: false)
}

// Runs until it's canceled.
pub fn keep_syncing() {
  var synced = 0
  while tasks.sleep(1s) is :woke {
    noted = Tally.noted()
    if noted == synced { continue }
    io.sync(Tally.path()) catch _ { continue }
    synced = noted
  }
}
