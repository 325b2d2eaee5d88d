import ./piece { Interval }

fn piece_at(start: Size, end: Size) -> Piece {
  Piece { interval: Interval { start, end }, trend: 0, plunge: 90, structures: [] }
}

test "pieces may touch, leave gaps and fill them, but not overlap" {
  var bench = Bench.new()
  expect bench.register(piece_at(100, 200)) == 1
  expect bench.register(piece_at(300, 400)) == 2

  (start, end) = each((100, 200), (0, 101), (199, 300), (150, 160), (0, 500))
  expect bench.register(piece_at(start, end)) fails :overlap(1)
  expect bench.register(piece_at(200, 301)) fails :overlap(2)
  expect bench.register(piece_at(200, 300)) == 3
}

fn bench_with(count: Size) -> Bench {
  var bench = Bench.new()
  for i in 0..count { _ = bench.register(piece_at(i, i + 1)) }
  bench
}

fn logger(session: Int) -> Holder { Holder { session: SessionId(session), logger: "ann" } }

test "each session gets one piece, in the order of registration" {
  var bench = bench_with(2)
  expect bench.hand_out(logger(1)) == 1
  expect bench.hand_out(logger(1)) is none
  expect bench.hand_out(logger(2)) == 2
  expect bench.hand_out(logger(3)) is none
}

test "the piece that was dropped last is at the very front" {
  var bench = bench_with(3)
  for session in [1, 2] { _ = bench.hand_out(logger(session)) }
  for session in [1, 2, 1] { bench.disconnect(SessionId(session)) }
  expect [3, 4, 5].map(session => bench.hand_out(logger(session))) == [2, 1, 3]
}
