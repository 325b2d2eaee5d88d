fn piece_at(start: Size, end: Size) -> Piece {
  Piece { interval: Interval { start, end }, trend: 0, plunge: 90, structures: [] }
}

fn forget(_change: Change) fails Unsaved {}

test "pieces may touch, leave gaps and fill them, but not overlap" {
  var bench = Bench.new()
  expect bench.register(piece_at(100, 200), forget) == 1
  expect bench.register(piece_at(300, 400), forget) == 2

  (start, end) = each((100, 200), (0, 101), (199, 300), (150, 160), (0, 500))
  expect bench.register(piece_at(start, end), forget) fails :overlap(1)
  expect bench.register(piece_at(200, 301), forget) fails :overlap(2)
  expect bench.register(piece_at(200, 300), forget) == 3
}

fn bench_with(count: Size) -> Bench {
  var bench = Bench.new()
  for i in 0..count { _ = bench.register(piece_at(i, i + 1), forget) }
  bench
}

fn logger(session: Int) -> Holder { Holder { session: SessionId(session), logger: "ann" } }

test "each session gets one piece, in the order of registration" {
  var bench = bench_with(2)
  expect bench.hand_out(logger(1)) == 1
  expect bench.hand_out(logger(1)) is none
  expect bench.hand_out(logger(2)) == 2
  expect bench.hand_out(logger(3)) is none
}

test "the piece that was dropped last is at the very front" {
  var bench = bench_with(3)
  for session in [1, 2] { _ = bench.hand_out(logger(session)) }
  for session in [1, 2, 1] { _ = bench.disconnect(SessionId(session)) }
  expect [3, 4, 5].map(session => bench.hand_out(logger(session))) == [2, 1, 3]
}

test "a saved change that couldn't have been made isn't replayed" {
  var bench = bench_with(1)
  filing = Filing { logger: "ann", orientations: [] }
  bench.replay(:filed(1, filing))
  expect bench.replay(:registered(piece_at(0, 1))) fails :overlap(1)
  expect bench.replay(:filed(1, filing)) fails :filed
  expect bench.replay(:put_back(1)) fails :filed
  expect bench.replay(:put_back(2)) fails :missing
}

test "a saved change to a withdrawn piece isn't replayed" {
  var bench = bench_with(1)
  bench.replay(:withdrawn(1, "cy"))
  filing = Filing { logger: "ann", orientations: [] }
  change: Change =
    each(:filed(1, filing), :put_back(1), :withdrawn(1, "cy"), :replaced(1, "cy", piece_at(0, 1)))
  expect bench.replay(change) fails :withdrawn
  expect bench.replay(:withdrawn(2, "cy")) fails :missing
}

test "a saved reinstatement that couldn't have been made isn't replayed" {
  var bench = bench_with(3)
  bench.replay(:withdrawn(1, "cy"))
  bench.replay(:replaced(2, "cy", piece_at(0, 2)))
  expect bench.replay(:reinstated(1)) fails :overlap(4)
  expect bench.replay(:reinstated(2)) fails :replaced(4)
  expect bench.replay(:reinstated(3)) fails :not_withdrawn
  expect bench.replay(:reinstated(5)) fails :missing
}

test "a replacement may overlap the piece that it replaces, and no other" {
  var bench = bench_with(3)
  expect bench.replay(:replaced(2, "cy", piece_at(0, 3))) fails :overlap(1)
  expect bench.replay(:replaced(2, "cy", piece_at(1, 3))) fails :overlap(3)
  expect bench.replay(:replaced(3, "cy", piece_at(0, 1))) fails :overlap(1)
  bench.replay(:replaced(3, "cy", piece_at(2, 9)))
  expect bench.piece(4) == piece_at(2, 9)
}
