import codec
import system { FakeDisk }
import ./bench { Holder, SessionId }
import ./piece { Filing, Interval, Piece }
import ./protocol

with Fs, Disk, FileInfo, FileControl = FakeDisk.new()

fn write_log(records: [List<u8>]) {
  var log = wal.open_blocking("data", "bench", _ => true)
  for record in records { log.append(record) }
  wal.ended(log)
}

fn registration() -> List<u8> {
  piece = Piece { interval: Interval { start: 0, end: 450 }, trend: 0, plunge: 90, structures: [] }
  bytes.encode(Change.registered(piece))
}

fn filing_by(logger: piece.LoggerName) -> List<u8> {
  bytes.encode(Change.filed(1, Filing { logger, orientations: [] }))
}

// Returns the code that the server would exit with, or none if the log opens.
fn exit_code_of_opening(edit bench: Bench) -> u8? {
  _ = open("data", edit bench) catch e { return e.exit_code() }
  none
}

test "a log's records are replayed in order" {
  write_log([registration(), filing_by("ann")])
  var bench = Bench.new()
  expect exit_code_of_opening(edit bench) is none
  expect bench.progress(1) == :filed(Filing { logger: "ann", orientations: [] })
}

test "a record that can't be read, or that breaks a rule, isn't skipped" {
  bad_record = each(copy "not a change".bytes, registration(), filing_by("bo"))
  write_log([registration(), filing_by("ann"), bad_record])
  var bench = Bench.new()
  expect exit_code_of_opening(edit bench) == 4
}

// The bench wrote these before it had corrections. They register three pieces, file the first and
// put back the third.
const old_records: List<Text> = [
  "c1888984a54b088d409ae5a382241ff46119aa0519e803197017192823a1022030464b19282300",
  "c1888984a54b088d409ae5a382241ff46119384a19aa0519701719282360",
  "c1888984a54b088d409ae5a382241ff46119b04f19204e39a117199f8c60",
  "c282070182ef82d1ab43616e6ea102d85ffb8a19b80b195046",
  "c10c8303",
]

fn open_old_log(records: [Text]) -> Bench {
  write_log(records.map(hex => codec.from_hex(hex) else panic("that's hex")))
  var bench = Bench.new()
  expect exit_code_of_opening(edit bench) is none
  bench
}

test "a log from before there were corrections opens as it was" {
  var bench = open_old_log(old_records)
  expect protocol.format_counts(bench.counts()) == "STATUS queued 2 held 0 filed 1"
  expect protocol.format_progress(1, bench.progress(1)) == "FILED 1 ann 180.00/30.00"
  expect [1, 3].map(id => protocol.format_piece(id, bench.piece(id) else panic("it's missing")))
    == ["PIECE 1 1000 1450 90.00 60.00 90.00/0.00", "PIECE 3 20000 20400 359.99 -60.50"]
  expect [1, 2].map(session => bench.hand_out(Holder { session: SessionId(session), logger: "bo" }))
    == [3, 2]
}

// It wrote these before it could reinstate a piece. They withdraw the first of those pieces,
// replace the second and withdraw the third.
const old_corrections: List<Text> = [
  "c2966101426379",
  "c31da00242637984a54b088d409ae5a382241ff461196c0719aa0519701719282360",
  "c2966103426469",
]

test "a log from before there were reinstatements opens as it was, and its pieces can come back" {
  var bench = open_old_log(old_records + old_corrections)
  expect [1, 2, 3, 4].map(id => protocol.format_progress(id, bench.progress(id)))
    == ["WITHDRAWN 1 cy FILED ann 180.00/30.00", "REPLACED 2 cy 4", "WITHDRAWN 3 di", "QUEUED 4"]
  expect protocol.format_counts(bench.counts()) == "STATUS queued 1 held 0 filed 0 withdrawn 3"

  for id in [1, 3] {
    bench.reinstate(id, _ => {})
  }

  expect bench.reinstate(2, _ => {}) fails :replaced(4)
  expect protocol.format_progress(1, bench.progress(1)) == "FILED 1 ann 180.00/30.00"
  expect [1, 2].map(session => bench.hand_out(Holder { session: SessionId(session), logger: "bo" }))
    == [4, 3]
}
