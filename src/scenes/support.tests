// What the scenes in this folder share. A scene is a test that runs the real main on a simulated
// network, disk and clock.
import server/scenarios {
  CommandResult, kill, main_host, power_loss, run_command, send_sigterm, start, write_bytes,
  write_bytes_until,
}
import ../main

// ## Starting and stopping the server

// The machine has these files, and nothing runs until the scenario starts it.
pub fn with_files(files: [(Str, [u8])], scenario: fn()) {
  settings: List<Str> = ["--listen", "127.0.0.1:8090", "--data", "reg"]
  scenarios.run(main.main, autostart: false, settings: settings, files: files, scenario)
}

pub fn init() -> CommandResult { run_command("--init --data reg") }

// The server is listening, on a new registry in the folder `reg`.
pub fn with_server(scenario: fn()) {
  with_files([], () => {
    expect init().exit_code == 0
    start([])
    scenario()
  })
}

pub type Ending = shutdown | kill | power_loss

pub fn stop_by(ending: Ending) {
  match ending {
    :shutdown => send_sigterm()
    :kill => kill()
    :power_loss => power_loss()
  }
}

pub fn restart_after(ending: Ending) {
  stop_by(ending)
  start([])
}

pub const listen = "--listen 127.0.0.1:8090"

fn all_files() -> Map<Text, List<u8>> { main_host().edit_disk(disk => copy disk.files) }

// Runs a command that has to exit with `code` and change no file. Returns its standard error.
pub fn expect_refusal(command: Str, code: Int) -> Text {
  files = all_files()
  ran = run_command(command)
  expect (ran.exit_code, ran.stdout[..]) == (code, "")
  expect all_files() == files
  expect not ran.stderr.is_empty()
  ran.stderr
}

// ## Talking to it

// Sends a request on the named connection, which stays open. Returns the reply, which is empty if
// there wasn't one.
pub fn send(connection: Str, request: Str) -> Text {
  write_bytes(connection, "{request}\n", 40s).bytes().utf8_lossy().trim_end()
}

// Sends each request in turn, and expects the reply that's beside it.
pub fn converse(connection: Str, turns: [(Str, Str)]) {
  for (request, reply) in turns {
    expect (request, send(connection, request)[..]) == (request, reply)
  }
}

// Sends all the requests in one write, and returns their replies.
pub fn pipeline(connection: Str, requests: [Text]) -> List<Text> {
  reply = write_bytes_until(
    connection,
    "{requests.join("\n")}\n",
    40s,
    so_far => so_far.bytes().count(byte => byte == '\n') >= requests.size,
  )
  reply.bytes().utf8_lossy().lines().map(line => copy line)
}
