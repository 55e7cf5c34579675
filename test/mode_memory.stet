// A change of mode stays within the memory limit.
import net
import ./support/server

fn new_fields(version: Int) -> Text {
  List.filled_by(1_000, at => "f{version - 1}_{at}:int?").join(" ")
}

// Registers versions of `big` until memory is full or there are `most`, and returns how many fit.
fn fill(socket: net.Conn, most: Int, schema: fn(Int) -> Text) -> Int {
  server.expect_reply(socket, "MODE big none", "OK none")
  for n in 1..=most {
    reply = server.ask(socket, "REGISTER big {schema(n)}")
    if reply == "ERR not_saved" { return n - 1 }
    if not reply.ends_with(" {n} added") { panic("version {n} gave {reply}") }
  }

  most
}

// Whether or not there's room for the check, the mode is as the reply says.
fn tighten_and_loosen(socket: net.Conn) {
  match server.ask(socket, "MODE big full") {
    "OK full" => server.expect_reply(socket, "MODE big", "OK full")
    "ERR not_saved" => server.expect_reply(socket, "MODE big", "OK none")
    other => panic("MODE big full gave {other}")
  }

  server.expect_reply(socket, "MODE big none", "OK none")
}

fn try_with_memory_full() {
  server.init()
  child = server.start_under(64)
  socket = server.connect()
  if fill(socket, 1_000, new_fields) == 1_000 { panic("memory should be full") }
  tighten_and_loosen(socket)
  server.stop_within_limit(child, 64)
}

fn try_with_room() {
  server.init()
  child = server.start_under(256)
  socket = server.connect()
  if fill(socket, 1_000, new_fields) < 1_000 { panic("they should all fit") }
  began = Clock.monotonic()
  server.expect_reply(socket, "MODE big full", "OK full")
  if Clock.monotonic() - began > 2s { panic("that's too slow") }
  server.stop_within_limit(child, 256)
}

fn main() {
  try_with_memory_full()
  try_with_room()
}
