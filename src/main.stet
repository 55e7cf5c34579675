// registry --listen HOST:PORT
//
// A schema registry with its own line protocol. README.md lists the commands.
import cli
import net
import tasks
import server/listener
import ./state { Shared, State }
import ./talk

data Options is cli.Cli {
  listen: net.Address,  // where clients connect
}

fn serve(address: net.Address) -> Bool {
  listener.serve(
    address.host,
    address.port,
    talk.options,
    port => Console.line("listening on {address.line_with_port(port)}"),
    connection => talk.handle_connection(edit connection),
    talk.send_goodbye,
  )
}

// The exit code is 2 for a bad option, and 1 for any other failure.
fn main() {
  options = cli.read<Options>("registry")
  with Shared = State.new() {
    if not serve(options.listen) { tasks.quit(1) }
  }
}
