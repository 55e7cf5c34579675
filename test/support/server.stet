// Starts and calls the built server. A script runs in an empty folder, with the program's path in
// PROGRAM and a free port in PORT.
import exec
import io
import net
import settings
import tasks
import server/listener

// `init` removes this, so it isn't the name that a real registry has by default.
pub const folder: Path = "scratch-registry"

fn port() -> net.Port { settings.port("PORT") else panic("PORT isn't set") }

pub fn address() -> Text { "127.0.0.1:{port()}" }

// The arguments that start a server on the script's registry.
pub fn serving() -> List<Text> { ["--listen", address(), "--data", "{folder}"] }

// ## Running the program

// `memory` is a value for STET_MEMORY, such as "64M".
fn launch(arguments: [Text], memory: Str?, log: Path) -> exec.Child {
  program = Env.get("PROGRAM") else panic("PROGRAM isn't set")
  options = exec.Start {
    output: :pipe,
    error: :file(log, :truncate),
    settings: if memory is some(limit) { [exec.any_env("STET_MEMORY", limit)] } else { [] },
  }

  :started(child) =
    exec.start(exec.any_program(program, arguments), options) else panic("the program can't be run")
  child
}

// Runs a command that has to end by itself, with this exit code.
pub fn expect_exit_code(code: Int, arguments: [Text], memory: Str? = none) {
  child = launch(arguments, memory, "command.log")
  ending = tasks.limit_waits(30s, () => exec.wait_for_end(child))
  if ending != :exited(code) {
    panic("{arguments} should exit with {code}, but gave {ending}")
  }
}

// Replaces any registry that the script made earlier.
pub fn init() {
  io.remove_tree(folder)
  expect_exit_code(0, ["--init", "--data", "{folder}"])
}

// Returns once the server has replayed its journal and is listening.
pub fn start(memory: Str? = none, time_limit: Duration = 60s) -> exec.Child {
  try_start(memory, time_limit) else panic("the start was refused under {memory else "no limit"}")
}

// The same, but returns none if the start is refused for lack of memory, and says so.
pub fn try_start(memory: Str?, time_limit: Duration = 60s) -> exec.Child? {
  child = launch(serving(), memory, "server.log")
  :whole(output) = tasks.within(time_limit, () => Exec.stream(child, :output)?.next())
    else panic("the start took over {time_limit}")
  if output is not none { return child }

  if exec.wait_for_end(child) is not :exited(1) or not log().contains("raise STET_MEMORY") {
    panic("the start failed, and not for lack of memory: {log()}")
  }

  none
}

// What the latest server has logged so far.
pub fn log() -> Text { io.read_text("server.log") }

// Stops the server, which can never have had more memory resident than this many MiB.
pub fn stop_within_limit(child: exec.Child, limit: Int) {
  status = io.read_text("/proc/{Exec.pid(child)}/status")
  line = status.lines().first_where(line => line.starts_with("VmHWM:")) else panic("no peak")
  kib = line.words().get(1)?.to_int() else panic("no peak")
  if kib > limit << 10 { panic("it reached {kib >> 10} MiB under {limit}M") }
  _ = exec.stop(child, :term, 10s)
}

// ## Calling the server

pub fn connect() -> net.Conn { net.connect("127.0.0.1", port()) }

pub fn ask(socket: net.Conn, request: Str) -> Text {
  var connection = listener.wrap_outgoing(socket.id(), 30s)
  connection.send("{request}\n")
  connection.read_line(1 << 20).utf8_lossy()
}

pub fn expect_reply(socket: net.Conn, request: Str, expected: Str) {
  reply = ask(socket, request) catch e { panic("{request.first_bytes(80)} got no reply: {e}") }
  if reply != expected {
    panic("{request.first_bytes(80)} gave {reply.first_bytes(80)}")
  }
}

pub fn expect_replies(socket: net.Conn, turns: [(Text, Text)]) {
  for (request, reply) in turns { expect_reply(socket, request, reply) }
}

// Other clients wait while a request runs, so each reply has to come within the time limit.
pub fn expect_prompt_replies(socket: net.Conn, time_limit: Duration, turns: [(Text, Text)]) {
  for (request, reply) in turns {
    began = Clock.monotonic()
    expect_reply(socket, request, reply)
    elapsed = Clock.monotonic() - began
    Log.line("{request.first_bytes(14)} took {elapsed}")
    if elapsed > time_limit { panic("other clients were held up for over {time_limit}") }
  }
}
