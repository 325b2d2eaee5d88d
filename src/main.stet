// bench --listen HOST:PORT [--data DIR]
//
// A bench server for oriented drill core. README.md describes its protocol.
import cli
import net
import system
import tasks
import server/listener
import server/wal
import ./bench { Bench }
import ./confirmed_note { ConfirmedNote }
import ./desk { Desk, SharedBench }
import ./journal
import ./talk

// The log is written only by the methods that are proved to save just what they change.
claim never uses wal.write except [journal.save]

claim never uses journal.save except [
  SharedBench.register,
  SharedBench.acknowledge,
  SharedBench.withdraw,
  SharedBench.reinstate,
  SharedBench.correct,
  SharedBench.save_move,
]

// Nothing is replayed once the log is open.
claim never uses Bench.replay except [journal.open]

data Options is cli.Cli {
  listen: net.Address,  // where drillers and loggers connect
  data: cli.File?,      // the folder that holds the pieces and results (data by default)
}

fn serve(address: net.Address, limits: listener.Options) {
  journal.confirm_replayed()
  has_listened = listener.serve(
    address.host,
    address.port,
    limits,
    port => Console.line("listening on {address.line_with_port(port)}"),
    connection => talk.handle_connection(edit connection),
    talk.send_goodbye,
    background: () => _ = tasks.all(desk.keep_saving_moves, confirmed_note.keep_syncing),
  )
  if not has_listened { tasks.quit(1) }
  desk.save_moves()  // The log is about to close.
}

fn run(limits: listener.Options) {
  system.private_file_modes()  // so that this machine's other users can't read what it saves
  options = cli.read<Options>("bench")
  folder: Path = options.data?.path() else "data"

  var bench = Bench.new()
  (log, note) = journal.open(folder, edit bench)
  with wal.Wal = take log, ConfirmedNote = take note {
    with Desk = SharedBench.new(bench) {
      tasks.cancel_when(() => serve(options.listen, limits), journal.run_writer)
    }
  }
}

// The exit code is 2 for a bad option, 3 if the data is in use, 4 if it's damaged, and 1 for any
// other failure.
fn main() { run(talk.options) }
