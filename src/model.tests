// A slow, plain bench, written from the spec's words. It calls nothing of the server's, and the
// tests compare the two.

pub type Logger = ann | bo | cy | di

pub type Stop = sigterm | kill | power_loss

// Angles are in whole degrees. A logger's strike may be any number of turns out of range.
pub type Tilt = Int where 0 <= it <= 90
pub type Turn = Int where 0 <= it < 360
pub type Bearing = Int where -800 <= it <= 800
pub type Structures = List<(Tilt, Turn)> where it.size <= 2
pub type Results = List<(Bearing, Tilt)> where it.size <= 2

pub type UpTo<most> = Int where 0 <= it <= most

// No depth or piece number is over `most`, so a test can generate steps that often share them.
pub type StepUpTo<most> =
  | register(start: UpTo<most>, end: UpTo<most>, Structures)
  | take_next(Logger)
  | wait_in_line(Logger)
  | acknowledge(Logger, piece: UpTo<most>, Results)
  | withdraw(Logger, piece: UpTo<most>)
  | reinstate(Logger, piece: UpTo<most>)
  | correct(Logger, piece: UpTo<most>, start: UpTo<most>, end: UpTo<most>, Structures)
  | relog(Logger, piece: UpTo<most>)
  | disconnect(Logger)
  | press_enter(Logger)
  | mistype(Logger)
  | show(piece: UpTo<most>)
  | results(piece: UpTo<most>)
  | list(from: UpTo<most>, to: UpTo<most>)
  | status
  | fill_disk
  | free_disk
  | restart(Stop)  // A full disk is freed while the server is down.

// No test comes near this limit.
pub type Step = StepUpTo<1_000_000>

pub data Core { start: Int, end: Int, structures: Structures }

pub data Model {
  cores: List<Core> = [],
  queue: List<Int> = [],
  arrivals: List<Int> = [],  // The order in which pieces joined the queue.
  dropped: List<Int> = [],   // The latest is first.
  is_disk_full: Bool = false,
  dropped_on_full_disk: Size = 0,
  held: Map<Text, Int> = Map(),
  filed: Map<Int, Text> = Map(),
  withdrawn: Map<Int, Text> = Map(),  // How RESULTS begins for each.
  replacements: Map<Int, Int> = Map(),
  line: List<Text> = [],
  established: List<Text> = [],
  unread_slips: List<Text> = [],  // A waiting logger is here once for each line that it mistyped.
}

// Takes the step, and returns the reply that the server should give.
pub fn Model.reply_to<most>(edit self, step: StepUpTo<most>) -> Text {
  match step {
    :register(start, end, structures) => @register(Core { start, end, structures })
    :take_next(logger) => @tell(logger.name, @take_next(logger.name))
    :wait_in_line(logger) => @wait_in_line(logger.name)
    :acknowledge(logger, id, results) => @tell(logger.name, @acknowledge(logger.name, id, results))
    :withdraw(logger, id) => @tell(logger.name, @withdraw(logger.name, id))
    :reinstate(logger, id) => @tell(logger.name, @reinstate(id))
    :correct(logger, id, start, end, structures) =>
      @tell(logger.name, @correct(logger.name, id, Core { start, end, structures }))
    :relog(logger, id) => @tell(logger.name, @relog(logger.name, id))
    :press_enter(_) => ""
    :mistype(logger) => @mistype(logger.name)
    :disconnect(logger) => {
      @disconnect(logger.name)
      ""
    }
    :show(id) => @show(id)
    :results(id) => @results(id)
    :list(from, to) => @list(from, to)
    :status => @status()
    :fill_disk => {
      @is_disk_full = true
      ""
    }
    :free_disk => {
      @free_disk()
      ""
    }
    :restart(_) => {
      @restart()
      ""
    }
  }
}

// Gives free pieces to the loggers that are waiting, and returns what each of those is sent.
pub fn Model.serve_line(edit self) -> Map<Text, Text> {
  var sent = Map<Text, Text>()
  while not @line.is_empty() and not @queue.is_empty() {
    logger = @line.remove(0)
    piece = @tell(logger, @take_next(logger))
    sent[logger] = piece + "\nERR unknown".repeat(@unread_slips.count(name => name == logger))
    @unread_slips.retain(name => name != logger)
  }

  sent
}

// Notes whether the reply establishes the logger's connection, and returns it.
fn Model.tell(edit self, logger: Str, reply: Str) -> Text {
  if not reply.starts_with("ERR") { @established.push_unique(logger) }
  reply
}

fn Model.mistype(edit self, logger: Str) -> Text {
  if @line.has(logger) {
    @unread_slips.push(logger)
    return ""
  }

  if @established.has(logger) { "ERR unknown" } else { "ERR unknown, and closed" }
}

// The pieces that have any of these millimetres, shallowest first.
fn Model.pieces_between(self, from: Int, to: Int) -> List<Int> {
  var ids = List<Int>()
  for millimetre in from..to {
    for at, core in @cores {
      if core.start <= millimetre < core.end and not @withdrawn.has(at + 1) {
        ids.push_unique(at + 1)
      }
    }
  }

  ids
}

fn Model.list(self, from: Int, to: Int) -> Text {
  if to <= from { return "ERR interval" }
  words = @pieces_between(from, to).map(id => " {id}:{@cores[id - 1].start}-{@cores[id - 1].end}")
  "LISTED{words.first_items(100).join("")}{if words.size > 100 { " MORE" } else { "" }}"
}

fn Model.register(edit self, core: Core) -> Text {
  if core.end <= core.start { return "ERR interval" }
  if @pieces_between(core.start, core.end).first() is some(id) { return "ERR overlap {id}" }
  if @is_disk_full { return "ERR disk" }
  @cores.push(core)
  @queue.push(@cores.size)
  @arrivals.push(@cores.size)
  "OK {@cores.size}"
}

// Why this logger may not withdraw or replace the piece, if it may not.
fn Model.objection(self, logger: Str, id: Int, needs_results: Bool = false) -> Text? {
  if id == 0 { return "ERR range" }
  if id > @cores.size { return "ERR missing" }
  if @withdrawn.has(id) { return "ERR withdrawn" }
  if needs_results and not @filed.has(id) { return "ERR not_filed" }
  for other, held in @held {
    if held == id and other != logger { return "ERR held {other}" }
  }

  none
}

fn Model.withdraw(edit self, logger: Str, id: Int) -> Text {
  if @objection(logger, id) is some(refusal) { return refusal }
  if @is_disk_full { return "ERR disk" }

  @withdrawn[id] = "WITHDRAWN {id} for-{logger}"
  @queue.retain(queued => queued != id)
  @held.retain((_, held) => held != id)
  "OK {id}"
}

fn Model.reinstate(edit self, id: Int) -> Text {
  if id == 0 { return "ERR range" }
  core = @cores.get(id - 1) else return "ERR missing"
  if not @withdrawn.has(id) { return "ERR not_withdrawn" }
  if @replacements.get(id) is some(replacement) { return "ERR replaced {replacement}" }
  if @pieces_between(core.start, core.end).first() is some(other) { return "ERR overlap {other}" }
  if @is_disk_full { return "ERR disk" }

  @withdrawn.swap_remove(id)
  if not @filed.has(id) {
    // It arrives afresh, wherever it was before.
    @dropped.retain(dropped => dropped != id)
    @arrivals.retain(arrived => arrived != id)
    @arrivals.push(id)
    @queue.push(id)
  }

  "OK {id}"
}

fn Model.correct(edit self, logger: Str, id: Int, core: Core) -> Text {
  if id != 0 and core.end <= core.start { return "ERR interval" }
  if @objection(logger, id) is some(refusal) { return refusal }
  for other in @pieces_between(core.start, core.end) {
    if other != id { return "ERR overlap {other}" }
  }

  if @is_disk_full { return "ERR disk" }

  @cores.push(core)
  replacement = @cores.size
  @withdrawn[id] = "REPLACED {id} for-{logger} {replacement}"
  @replacements[id] = replacement
  if @filed.has(id) {
    @queue.push(replacement)
    @arrivals.push(replacement)
  } else {
    renumber(edit @queue, id, replacement)
    renumber(edit @arrivals, id, replacement)
    renumber(edit @dropped, id, replacement)
    if @held.get(logger) == id { @held[logger] = replacement }
  }

  "OK {replacement}"
}

fn renumber(edit ids: List<Int>, from: Int, to: Int) {
  for edit id in ids {
    if id == from { id = to }
  }
}

fn Model.relog(edit self, logger: Str, id: Int) -> Text {
  @objection(logger, id, needs_results: true) else @correct(logger, id, @cores[id - 1])
}

fn Model.take_next(edit self, logger: Str) -> Text {
  if @held.get(logger) is some(id) { return "ERR holding {id}" }
  if @queue.is_empty() { return "NONE" }

  id = @queue.remove(0)
  @held[logger] = id
  @show(id)
}

fn Model.wait_in_line(edit self, logger: Str) -> Text {
  reply = @take_next(logger)
  if reply != "NONE" { return @tell(logger, reply) }
  @line.push(logger)
  ""
}

fn Model.acknowledge(edit self, logger: Str, id: Int, results: Results) -> Text {
  if id == 0 { return "ERR range" }
  if id > @cores.size { return "ERR missing" }
  if @withdrawn.has(id) { return "ERR withdrawn" }
  if @filed.has(id) { return "ERR filed" }
  if @held.get(logger) != id { return "ERR not_held" }
  if results.size != @cores[id - 1].structures.size { return "ERR count" }
  if @is_disk_full { return "ERR disk" }

  @held.swap_remove(logger)
  angles = results.map(((strike, dip)) => " {(strike + 3 * 360) % 360}.00/{dip}.00")
  @filed[id] = "{logger}{angles.join("")}"
  "OK {id}"
}

fn Model.disconnect(edit self, logger: Str) {
  @line.retain(waiting => waiting != logger)
  @established.retain(name => name != logger)
  @unread_slips.retain(name => name != logger)
  id = @held.swap_remove(logger) else return
  @queue.insert(0, id)
  @dropped.insert(0, id)
  if @is_disk_full { @dropped_on_full_disk += 1 }
}

fn Model.free_disk(edit self) {
  @is_disk_full = false
  @dropped_on_full_disk = 0
}

// Pieces that were ever dropped come first, and then the rest in the order of their arrival.
// A drop is forgotten only if the disk has been full ever since.
fn Model.restart(edit self) {
  @dropped.remove_range(0, @dropped_on_full_disk)
  @free_disk()
  @held.clear()
  @line.clear()
  @established.clear()
  @unread_slips.clear()
  @queue.clear()
  for id in @dropped + @arrivals {
    if not @filed.has(id) and not @withdrawn.has(id) { @queue.push_unique(id) }
  }
}

fn Model.show(self, id: Int) -> Text {
  if id == 0 { return "ERR range" }
  core = @cores.get(id - 1) else return "ERR missing"
  angles = core.structures.map(((alpha, beta)) => " {alpha}.00/{beta}.00")
  "PIECE {id} {core.start} {core.end} 90.00 60.00{angles.join("")}"
}

fn Model.results(self, id: Int) -> Text {
  if id == 0 { return "ERR range" }
  if @withdrawn.get(id) is some(record) {
    return if @filed.get(id) is some(filing) { "{record} FILED {filing}" } else { record }
  }

  if @filed.get(id) is some(filing) { return "FILED {id} {filing}" }
  for logger, held in @held {
    if held == id { return "HELD {id} {logger}" }
  }

  if @queue.has(id) { "QUEUED {id}" } else { "ERR missing" }
}

fn Model.status(self) -> Text {
  filed = @filed.count((id, _) => not @withdrawn.has(id))
  withdrawn = if @withdrawn.is_empty() { "" } else { " withdrawn {@withdrawn.size}" }
  "STATUS queued {@queue.size} held {@held.size} filed {filed}{withdrawn}"
}
