// An index of the depths that are taken, which finds an overlap without visiting every piece.
import sorted { SortedMap }
import ./piece { Interval, Piece, PieceId, Withdrawal, overlaps }

pub const max_listed = 100

pub data Span { interval: Interval, piece: PieceId }

pub data Listing { spans: List<Span>, has_more: Bool }

pub type Depths { by_end: SortedMap<Int, Span> }
  claim @by_end.is_valid()

pub fn Depths.new() -> Depths { Depths { by_end: SortedMap.new() } }

// The index has each of these pieces, numbered from 1, unless it's withdrawn. It has nothing else.
pub spec fn Depths.indexes(self, pieces: [Piece], withdrawals: Map<PieceId, Withdrawal>) -> Bool {
  every at, piece in pieces {
    withdrawals.has(at + 1)
      or (@by_end.get(piece.interval.end) is some(span)
        and span.interval == piece.interval
        and span.piece == at + 1)
  }
    and every entry in @by_end.entries() {
      entry.value.piece <= pieces.size
        and not withdrawals.has(entry.value.piece)
        and pieces[entry.value.piece - 1].interval == entry.value.interval
        and entry.key == entry.value.interval.end
    }
}

// Returns the shallowest piece that overlaps `interval`, other than `ignored`, if any does.
pub fn Depths.overlapping(self, interval: Interval, ignored: PieceId? = none) -> PieceId? {
  // The spans don't overlap each other, so the first to end past this start also starts first.
  var deeper = @by_end.iter().greater_than(interval.start)
  var nearest = (try deeper.next()).value
  if nearest.piece == ignored { nearest = (try deeper.next()).value }
  if nearest.interval.start < interval.end { nearest.piece } else { none }
}

// Lists the pieces that overlap `interval`, shallowest first.
pub fn Depths.list(self, interval: Interval) -> Listing {
  var spans = List<Span>()
  for entry in @by_end.iter().greater_than(interval.start) {
    if entry.value.interval.start >= interval.end { break }
    if spans.size == max_listed { return Listing { spans, has_more: true } }
    spans.push(entry.value)
  }

  Listing { spans, has_more: false }
}

// The interval mustn't overlap one that's already here.
pub fn Depths.add(edit self, interval: Interval, piece: PieceId) {
  _ = @by_end.put(interval.end, Span { interval, piece })
}

// The interval has to be one that's here.
pub fn Depths.remove(edit self, interval: Interval) { _ = @by_end.remove(interval.end) }
