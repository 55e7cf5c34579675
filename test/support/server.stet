// Starts and calls the built server. A script runs in an empty folder, with the program's path in
// PROGRAM and a free port in PORT.
import exec
import io
import net
import settings
import server/listener

// `init` removes this, so it isn't the name that a real registry has by default.
pub const folder: Path = "scratch-registry"

fn port() -> net.Port { settings.port("PORT") else panic("PORT isn't set") }

fn with_arguments(arguments: [Text]) -> exec.Command {
  program = Env.get("PROGRAM") else panic("PROGRAM isn't set")
  exec.any_program(program, arguments)
}

pub fn command() -> exec.Command {
  with_arguments(["--listen", "127.0.0.1:{port()}", "--data", "{folder}"])
}

// Replaces any registry that the script made earlier.
pub fn init() {
  io.remove_tree(folder)
  :started(child) = exec.start(with_arguments(["--init", "--data", "{folder}"]), exec.Start {})
    else panic("--init didn't start")
  if exec.wait_for_end(child) is not :exited(0) { panic("--init failed") }
}

// Returns once the server has replayed its journal and is listening.
pub fn start() -> exec.Child {
  :started(child) =
    exec.start(command(), exec.Start { output: :pipe }) else panic("the server didn't start")
  if Exec.stream(child, :output)?.next() is none { panic("the server didn't start") }
  child
}

// The same with a memory limit, such as "64M". The only other way for it to go is that the start is
// refused for lack of memory, and says so.
pub fn try_start_with(limit: Str) -> exec.Child? {
  options = exec.Start {
    output: :pipe,
    error: :file("log", :truncate),
    settings: [exec.any_env("STET_MEMORY", limit)],
  }

  :started(child) = exec.start(command(), options) else panic("the server didn't start")
  if Exec.stream(child, :output)?.next() is not none { return child }

  if exec.wait_for_end(child) is not :exited(1) { panic("wrong exit code under {limit}") }
  if not io.read_text("log").contains("raise STET_MEMORY") { panic("it didn't say what to do") }
  none
}

pub fn try_start_under(limit: Int) -> exec.Child? { try_start_with("{limit}M") }

pub fn start_under(limit: Int) -> exec.Child {
  try_start_under(limit) else panic("the start under {limit}M was refused")
}

pub fn connect() -> net.Conn { net.connect("127.0.0.1", port()) }

pub fn ask(socket: net.Conn, request: Str) -> Text {
  var connection = listener.wrap_outgoing(socket.id(), 60s)
  connection.send("{request}\n")
  connection.read_line(1 << 20).utf8_lossy()
}

pub fn expect_reply(socket: net.Conn, request: Str, expected: Str) {
  reply = ask(socket, request) catch e { panic("{request.first_bytes(80)} got no reply: {e}") }
  if reply != expected {
    panic("{request.first_bytes(80)} gave {reply.first_bytes(80)}")
  }
}

// Stops the server, which can never have had more memory resident than this many MiB.
pub fn stop_within_limit(child: exec.Child, limit: Int) {
  status = io.read_text("/proc/{Exec.pid(child)}/status")
  line = status.lines().first_where(line => line.starts_with("VmHWM:")) else panic("no peak")
  kib = line.words().get(1)?.to_int() else panic("no peak")
  if kib > limit << 10 { panic("it reached {kib >> 10} MiB under {limit}M") }
  _ = exec.stop(child, :term, 10s)
}
