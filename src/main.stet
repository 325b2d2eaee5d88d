// bench --listen HOST:PORT
//
// A bench server for oriented drill core. README.md describes its protocol.
import cli
import net
import tasks
import server/listener
import ./bench { Bench }
import ./desk { Desk, SharedBench }
import ./talk

data Options is cli.Cli {
  listen: net.Address,  // where drillers and loggers connect
}

fn serve(address: net.Address) {
  has_listened = listener.serve(
    address.host,
    address.port,
    talk.options,
    port => Console.line("listening on {address.line_with_port(port)}"),
    connection => talk.handle_connection(edit connection),
    talk.send_goodbye,
  )
  if not has_listened { tasks.quit(1) }
}

// The exit code is 2 for a bad option, and 1 for any other failure.
fn main() {
  options = cli.read<Options>("bench")
  with Desk = SharedBench.new(Bench.new()) { serve(options.listen) }
}
