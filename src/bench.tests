import ./piece { Interval }

fn piece_at(start: Size, end: Size) -> Piece {
  Piece { interval: Interval { start, end }, trend: 0, plunge: 90, structures: [] }
}

test "pieces may touch, leave gaps and fill them, but not overlap" {
  var bench = Bench.new()
  expect bench.register(piece_at(100, 200)) == 1
  expect bench.register(piece_at(300, 400)) == 2

  (start, end) = each((100, 200), (0, 101), (199, 300), (150, 160), (0, 500))
  expect bench.register(piece_at(start, end)) fails :overlap(1)
  expect bench.register(piece_at(200, 301)) fails :overlap(2)
  expect bench.register(piece_at(200, 300)) == 3
}
