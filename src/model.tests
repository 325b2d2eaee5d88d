// A slow, plain bench, written from the spec's words. It calls nothing of the server's, and the
// tests compare the two.

pub type Logger = ann | bo | cy

// The numbers are small, so that steps often name the same depths and pieces.
pub type Small = Int where 0 <= it <= 6

pub type Step =
  | register(start: Small, end: Small)
  | take_next(Logger)
  | acknowledge(Logger, piece: Small)
  | disconnect(Logger)
  | results(piece: Small)

pub data Model {
  intervals: List<(Int, Int)> = [],
  queue: List<Int> = [],
  held: Map<Text, Int> = Map(),
  filed_by: Map<Int, Text> = Map(),
}

// Takes the step, and returns the reply that the server should give.
pub fn Model.reply_to(edit self, step: Step) -> Text {
  match step {
    :register(start, end) => @register(start, end)
    :take_next(logger) => @take_next(logger.name)
    :acknowledge(logger, id) => @acknowledge(logger.name, id)
    :disconnect(logger) => {
      if @held.swap_remove(logger.name) is some(id) { @queue.insert(0, id) }
      ""
    }
    :results(id) => @results(id)
  }
}

fn Model.register(edit self, start: Int, end: Int) -> Text {
  if end <= start { return "ERR interval" }
  for millimetre in start..end {
    if @intervals.find_where(((top, base)) => top <= millimetre < base) is some(at) {
      return "ERR overlap {at + 1}"
    }
  }

  @intervals.push((start, end))
  @queue.push(@intervals.size)
  "OK {@intervals.size}"
}

fn Model.take_next(edit self, logger: Str) -> Text {
  if @held.get(logger) is some(id) { return "ERR holding {id}" }
  if @queue.is_empty() { return "NONE" }

  id = @queue.remove(0)
  @held[logger] = id
  (start, end) = @intervals[id - 1]
  "PIECE {id} {start} {end} 90.00 60.00"
}

fn Model.acknowledge(edit self, logger: Str, id: Int) -> Text {
  if id == 0 { return "ERR range" }
  if id > @intervals.size { return "ERR missing" }
  if @filed_by.has(id) { return "ERR filed" }
  if @held.get(logger) != id { return "ERR not_held" }

  @held.swap_remove(logger)
  @filed_by[id] = logger
  "OK {id}"
}

fn Model.results(self, id: Int) -> Text {
  if id == 0 { return "ERR range" }
  if @filed_by.get(id) is some(logger) { return "FILED {id} {logger}" }
  for logger, held in @held {
    if held == id { return "HELD {id} {logger}" }
  }

  if @queue.has(id) { "QUEUED {id}" } else { "ERR missing" }
}
