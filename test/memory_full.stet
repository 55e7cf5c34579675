// Once memory is full, the server refuses new versions and subjects, and goes on with the rest.
// NOTES.md has this under "Room".
import exec
import net
import ./support/load
import ./support/server

// The room that was too little for a large schema may still hold some subjects with no versions.
fn add_modes_until_refused(socket: net.Conn) {
  for n in 1..=3_000 {
    reply = server.ask(socket, "MODE another-{n} full")
    if reply == "ERR not_saved" { return }
    if reply != "OK full" { panic("new subject {n} gave {reply}") }
  }

  panic("no new subject was refused")
}

fn main() {
  server.init()
  child = server.start("64M", time_limit: 10s)
  socket = server.connect()
  server.expect_replies(socket, [
    ("REGISTER small{" a".repeat(131_000)}", "ERR too_many_fields"),
    ("REGISTER small id:int", "OK 1 1 added"),
  ])

  if load.add_subjects(load.large, first: 2, last: 1_001) == 1_001 {
    panic("memory should be full")
  }

  add_modes_until_refused(socket)
  server.expect_replies(socket, [
    ("MODE small full", "OK full"),
    ("DELETE small 1", "OK 1 1 deleted"),
    ("REGISTER small id:int", "OK 1 1 restored"),
    ("DELETE small all", "OK deleted 1"),
    ("RESTORE small 1", "OK 1 1 restored"),
    ("ID 1", "OK 1 1 live small id:int"),
  ])
  _ = exec.stop(child, :term, 10s)
}
