// An index of the depths that are taken, which finds an overlap without visiting every piece.
import sorted { SortedMap }
import ./piece { Interval, Piece, PieceId, Withdrawal, overlaps }

pub const max_listed = 100

pub data Span { interval: Interval, piece: PieceId }

pub data Listing { spans: List<Span>, has_more: Bool }

pub type Depths { by_end: SortedMap<Int, Span> }
  claim @by_end.is_valid()
  claim every entry in @by_end.entries() { entry.key == entry.value.interval.end }

  // The spans don't overlap, so one that ends sooner also starts sooner.
  claim every entry in @by_end.entries() {
    every other in @by_end.entries() {
      if entry.key < other.key { entry.key <= other.value.interval.start }
    }
  }

pub fn Depths.new() -> Depths { Depths { by_end: SortedMap.new() } }

pub spec fn Depths.has(self, span: Span) -> Bool { @by_end.get(span.interval.end) == span }

// The span is here, and has some of these depths.
pub spec fn Depths.has_within(self, span: Span, interval: Interval) -> Bool {
  @has(span) and overlaps(span.interval, interval)
}

// The index has each of these pieces, numbered from 1, unless it's withdrawn. It has nothing else.
pub spec fn Depths.indexes(self, pieces: [Piece], withdrawals: Map<PieceId, Withdrawal>) -> Bool {
  every at, piece in pieces {
    withdrawals.has(at + 1) or @has(Span { interval: piece.interval, piece: at + 1 })
  }
    and every span: Span {
      if @has(span) {
        span.piece <= pieces.size
          and not withdrawals.has(span.piece)
          and pieces[span.piece - 1].interval == span.interval
      }
    }
}

// Returns the shallowest span that overlaps `interval`, other than that of the `ignored` piece.
pub fn Depths.overlapping(self, interval: Interval, ignored: PieceId?) -> Span? {
  claim if result is some(found) { @has_within(found, interval) and found.piece != ignored }
  claim every span: Span {
    if @has_within(span, interval) and span.piece != ignored {
      result is some(found) and found.interval.start <= span.interval.start
    }
  }

  deeper = @by_end.iter().greater_than(interval.start)
  for entry in deeper {
    invariant every at in 0..deeper.entries().size - _rest.entries().size {
      deeper.entries()[at].value.piece == ignored
    }

    if entry.value.interval.start >= interval.end { break }
    if entry.value.piece != ignored { return entry.value }
  }

  none
}

// Lists the spans that overlap `interval`, shallowest first.
pub fn Depths.list(self, interval: Interval) -> Listing {
  claim every span in result.spans { @has_within(span, interval) }
  claim result.is_in_order()
  claim every span: Span {
    if @has_within(span, interval) { result.spans.has(span) or result.stops_before(span.interval) }
  }

  claim result.spans.size <= max_listed
  claim if result.has_more {
    any span: Span {
      @has_within(span, interval) and result.stops_before(span.interval)
    }
  }

  var spans = List<Span>()
  for entry in @by_end.iter().greater_than(interval.start) {
    if entry.value.interval.start >= interval.end { break }
    if spans.size == max_listed { return Listing { spans, has_more: true } }
    spans.push(entry.value)
  }

  Listing { spans, has_more: false }
}

pub spec fn Listing.is_in_order(self) -> Bool {
  every at in 1..@spans.size { @spans[at - 1].interval.end <= @spans[at].interval.start }
}

// The listing was full, and says so, before it came to these depths.
pub spec fn Listing.stops_before(self, interval: Interval) -> Bool {
  @has_more and @spans.size == 100 and @spans[99].interval.end <= interval.start
}

pub fn Depths.add(edit self, span: Span) {
  proved require every other: Span { not @has_within(other, span.interval) }
  claim every other: Span { @has(other) == (other == span or (old self).has(other)) }

  _ = @by_end.put(span.interval.end, span)
}

pub fn Depths.remove(edit self, span: Span) {
  proved require @has(span)
  claim every other: Span { @has(other) == (other != span and (old self).has(other)) }

  _ = @by_end.remove(span.interval.end)
}
