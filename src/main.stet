// registry --init [--data DIR]
// registry --listen HOST:PORT [--data DIR]
//
// A schema registry with its own line protocol. README.md lists the commands.
must only panic explicitly

import cli
import net
import system
import tasks
import server/listener
import server/wal
import ./data_folder
import ./memory
import ./registry
import ./state { Shared, State }
import ./talk

// **Rule 5.** Nothing goes around the claims on `submit` and `replay`, to change the registry
// without the journal or the journal without the registry.
claim never uses State.apply except [State.submit, State.replay]
claim never uses registry.Registry.apply except [State.submit, State.replay]
claim never uses wal.write except [State.submit]

// **Rule 9.** There's no other way to open or begin a journal.
claim never uses wal.open except [data_folder.open_journal, data_folder.create_registry]
claim never uses wal.open_existing except [data_folder.open_journal]
claim never uses wal.open_blocking except [data_folder.create_registry]

data Options is cli.Cli {
  init: Bool,            // create an empty registry, and exit
  listen: net.Address?,  // where clients connect
  data: cli.File?,       // the folder that holds the journal (data by default)
}

fn serve(address: net.Address) -> Bool {
  listener.serve(
    address.host,
    address.port,
    talk.options,
    port => Console.line("listening on {address.line_with_port(port)}"),
    connection => talk.handle_connection(edit connection),
    talk.send_goodbye,
  )
}

fn run_server(address: net.Address, folder: Path) {
  claim data_folder.create_registry never called

  memory.check_limit()
  var replayed = State.new(), watch = memory.ReplayWatch.new()
  var journal = data_folder.open_journal(folder, record => {
    // Every record is replayed, and the journal is told if one is refused.
    claim last State.replay(_, given) returned is_next and given == record and result == is_next
    claim State.replay.calls.size <= 1

    was_next = replayed.replay(record)
    watch.make_room_or_quit(() => replayed.trim())
    was_next
  })

  journal.disable_checkpoints()  // The journal is the registry's history, so all of it is kept.

  with wal.Wal = edit journal {
    with Shared = take replayed {
      has_listened =
        tasks.cancel_when(() => serve(address), () => wal.run_writer(_ => false, _ => false))
      if not has_listened { tasks.quit(1) }
    }
  }
}

// The exit code is 2 for a bad option, 3 if the journal is in use, 4 if it's damaged, 5 if a start
// finds no registry or `--init` refuses the folder, and 1 for any other failure.
fn main() {
  // **Rule 9.** Only `--init` creates a registry, and it never serves one.
  claim before data_folder.create_registry(_) {
    last cli.read<Options> returned given and given.init and given.listen is none
  }

  claim before run_server(_, _) { last cli.read<Options> returned given and not given.init }

  system.private_file_modes()  // so that this machine's other users can't read the journal
  options = cli.read<Options>("registry")
  folder: Path = options.data?.path() else "data"

  match (options.init, options.listen) {
    (true, none) => {
      data_folder.create_registry(folder)
      Console.line("created an empty registry in {folder}")
    }
    (false, some(address)) => run_server(address, folder)
    else => fail cli.invalid("registry", "give either --init or --listen, and not both")
  }
}
