import system { FakeDisk }
import ./piece { Filing, Interval, Piece }

with Fs, Disk, FileInfo, FileControl = FakeDisk.new()

fn write_log(records: [List<u8>]) {
  var log = wal.open_blocking("data", "bench", _ => true)
  for record in records { log.append(record) }
  wal.ended(log)
}

fn registration() -> List<u8> {
  piece = Piece { interval: Interval { start: 0, end: 450 }, trend: 0, plunge: 90, structures: [] }
  bytes.encode(Change.registered(piece))
}

fn filing_by(logger: piece.LoggerName) -> List<u8> {
  bytes.encode(Change.filed(1, Filing { logger, orientations: [] }))
}

// Returns the code that the server would exit with, or none if the log opens.
fn exit_code_of_opening(edit bench: Bench) -> u8? {
  _ = open("data", edit bench) catch e { return e.exit_code() }
  none
}

test "a log's records are replayed in order" {
  write_log([registration(), filing_by("ann")])
  var bench = Bench.new()
  expect exit_code_of_opening(edit bench) is none
  expect bench.progress(1) == :filed(Filing { logger: "ann", orientations: [] })
}

test "a record that can't be read, or that breaks a rule, isn't skipped" {
  bad_record = each(copy "not a change".bytes, registration(), filing_by("bo"))
  write_log([registration(), filing_by("ann"), bad_record])
  var bench = Bench.new()
  expect exit_code_of_opening(edit bench) == 4
}
