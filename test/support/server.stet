// Starts and calls the built server. A script runs in an empty folder, with the program's path in
// PROGRAM and a free port in PORT.
import exec
import net
import settings
import server/listener

fn port() -> net.Port { settings.port("PORT") else panic("PORT isn't set") }

fn with_arguments(arguments: [Text]) -> exec.Command {
  program = Env.get("PROGRAM") else panic("PROGRAM isn't set")
  exec.any_program(program, arguments)
}

pub fn command() -> exec.Command {
  with_arguments(["--listen", "127.0.0.1:{port()}", "--data", "data"])
}

pub fn init() {
  :started(child) =
    exec.start(with_arguments(["--init"]), exec.Start {}) else panic("--init didn't start")
  if exec.wait_for_end(child) is not :exited(0) { panic("--init failed") }
}

// Returns once the server has replayed its journal and is listening.
pub fn start() -> exec.Child {
  :started(child) =
    exec.start(command(), exec.Start { output: :pipe }) else panic("the server didn't start")
  if Exec.stream(child, :output)?.next() is none { panic("the server didn't start") }
  child
}

pub fn connect() -> net.Conn { net.connect("127.0.0.1", port()) }

pub fn expect_reply(socket: net.Conn, request: Str, expected: Str) {
  var connection = listener.wrap_outgoing(socket.id(), 60s)
  connection.send("{request}\n")
  reply = connection.read_line(1 << 20).utf8_lossy()
  if reply != expected {
    panic("{request.first_bytes(80)} gave {reply.first_bytes(80)}")
  }
}
