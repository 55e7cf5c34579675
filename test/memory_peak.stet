// **Rule 16.** No request takes the server past its memory limit. A change of mode needs the most.
import net
import ./support/load
import ./support/server

fn new_fields(version: Int) -> Text {
  List.filled_by(1_000, at => "f{version - 1}_{at}:int?").join(" ")
}

// Registers versions of `big` until memory is full or there are `most`, and returns how many fit.
fn add_versions(socket: net.Conn, most: Int, schema: fn(Int) -> Text) -> Int {
  server.expect_reply(socket, "MODE big none", "OK none")
  for n in 1..=most {
    reply = server.ask(socket, "REGISTER big {schema(n)}")
    if reply == "ERR not_saved" { return n - 1 }
    if not reply.ends_with(" {n} added") { panic("version {n} gave {reply}") }
  }

  most
}

// Whether or not there's room for the check, the mode is as the reply says.
fn tighten_and_loosen(socket: net.Conn) {
  match server.ask(socket, "MODE big full") {
    "OK full" => server.expect_reply(socket, "MODE big", "OK full")
    "ERR not_saved" => server.expect_reply(socket, "MODE big", "OK none")
    other => panic("MODE big full gave {other}")
  }

  server.expect_reply(socket, "MODE big none", "OK none")
}

fn try_with_memory_full() {
  server.init()
  child = server.start("64M")
  socket = server.connect()
  count = add_versions(socket, 1_000, new_fields)
  if count == 1_000 { panic("memory should be full") }
  server.expect_replies(socket, [
    ("MODE big full", "ERR not_saved"),
    ("MODE big", "OK none"),
    ("MODE big none", "OK none"),
  ])
  server.stop_within_limit(child, 64)

  refusal = `warn: mode change refused subject="big" version=`
    + "{count}"
    + ` to="full" reply="ERR not_saved"`
  if not server.log().lines().has(refusal) { panic("the log lacks {refusal}") }
}

fn try_with_room() {
  server.init()
  child = server.start("256M")
  socket = server.connect()
  if add_versions(socket, 1_000, new_fields) < 1_000 { panic("they should all fit") }
  server.expect_prompt_replies(socket, 2s, [("MODE big full", "OK full")])
  server.stop_within_limit(child, 256)
}

fn new_references(version: Int) -> Text {
  List.filled_by(500, at => "f{version}_{at}:part@1?").join(" ")
}

// These take next to no memory themselves, but a check has to look inside each one.
fn shared_references(version: Int) -> Text { "f{version}:int? inner:wide@1" }

// Tries each kind of request as a subject grows, and so with every amount of room, down to none.
// Some large schemas may take up part of the memory first.
fn try_as_it_grows(schema: fn(Int) -> Text, large_count: Int) {
  server.init()
  child = server.start("64M")
  _ = load.add_subjects(load.large, last: large_count)
  socket = server.connect()
  for request in [
    "REGISTER part x:int",
    "REGISTER wide {List.filled_by(499, at => "f{at}:part@1").join(" ")}",
    "MODE big none",
  ] {
    if not server.ask(socket, request).starts_with("OK") { panic("it couldn't be set up") }
  }

  for n in 1..=1_000 {
    is_full = server.ask(socket, "REGISTER big {schema(n)}") == "ERR not_saved"
    if n % 33 == 0 or is_full {
      tighten_and_loosen(socket)
      for request in ["GET big latest", "REFS {large_count + 3}", "DELETE big 1", "RESTORE big 1"] {
        if not server.ask(socket, request).starts_with("OK") { panic("{request} was refused") }
      }
    }

    if is_full { break }
  }

  if not server.ask(socket, "DELETE big all").starts_with("OK") { panic("it wasn't retired") }
  server.stop_within_limit(child, 64)
}

// With memory full, a mode is only refused if it has to be checked, and that takes much room.
fn try_what_needs_little_room() {
  server.init()
  child = server.start("64M")
  socket = server.connect()
  _ = add_versions(socket, 300, new_fields)
  server.expect_reply(socket, "MODE big full", "OK full")
  server.expect_reply(socket, "MODE alike none", "OK none")
  for n in 1..=200 {
    request = "REGISTER alike own{n}:int? {load.schema(999, 4)}"
    server.expect_reply(socket, request, "OK {300 + n} {n} added")
  }

  last = load.add_subjects(load.large, first: 501)
  server.expect_replies(socket, [
    ("MODE alike full", "OK full"),
    ("MODE big backward", "OK backward"),
    ("MODE big forward", "ERR not_saved"),
    ("MODE big", "OK backward"),
    ("MODE big none", "OK none"),
  ])

  load.expect_to_fetch(load.large, 501, last)
  server.stop_within_limit(child, 64)
}

fn main() {
  try_as_it_grows(new_references, 0)
  try_as_it_grows(new_references, 100)
  try_as_it_grows(new_fields, 0)
  try_as_it_grows(new_fields, 100)
  try_as_it_grows(shared_references, 220)
  try_what_needs_little_room()
  try_with_memory_full()
  try_with_room()
}
