// Runs each command on the largest subject that the limits allow: 1,000 versions of 1,000 fields,
// with names of 128 bytes. In one subject the versions differ in a field or two, so that no check
// of compatibility ends early. In another they have no field in common, which takes the most
// memory.
import exec
import ./support/server

const time_limit = 5s
const subject = "s".repeat(128)

fn field(number: Int) -> Text { "{"{number}".pad_start(128, 'f')}:string?" }

const shared_fields = List.filled_by(999, field).join(" ")

pub fn schema(version: Int) -> Text { "{shared_fields} {field(1_000 + version)}" }

// Version 1,000 has all of this one's fields but the last, so the search for it is at its worst.
// Yet the subject is quick to fill, since each version lacks one of the first 32 fields, which
// tells it from most of the others early on.
fn near_miss(version: Int) -> Text {
  "{schema(1_000).replace("{field(version % 32)} ", "")} {field(1_000 + version)}"
}

fn main() { run(near_miss) }

// `filler` gives the first 999 versions.
pub fn run(filler: fn(Int) -> Text) {
  server.init()
  first = server.start()
  writer = server.connect()
  server.expect_reply(writer, "MODE {subject} none", "OK none")
  for n in 1..1_000 {
    server.expect_reply(writer, "REGISTER {subject} {filler(n)}", "OK {n} {n} added")
  }

  server.expect_prompt_replies(writer, time_limit, [
    ("MODE {subject} full", "OK full"),
    ("REGISTER {subject} {schema(1_000)}", "OK 1000 1000 added"),
    ("REGISTER {subject} {schema(1_000)}", "OK 1000 1000 unchanged"),
    ("REGISTER {subject} {schema(1_001)}", "ERR too_many_versions"),
    ("DELETE {subject} 500", "OK 500 500 deleted"),
    ("RESTORE {subject} 500", "OK 500 500 restored"),
    ("DELETE {subject} 999", "OK 999 999 deleted"),
  ])

  server.expect_reply(writer, "MODE varied none", "OK none")
  for n in 1..=1_000 {
    fields = List.filled_by(1_000, i => field(1_000 * n + i)).join(" ")
    server.expect_reply(writer, "REGISTER varied {fields}", "OK {1_000 + n} {n} added")
  }

  server.expect_prompt_replies(writer, time_limit, [
    ("MODE varied full", "OK full"),
    ("DELETE varied 1000", "OK 2000 1000 deleted"),
  ])

  _ = exec.stop(first, :kill, 10s)
  second = server.start()
  up_to_998 = List.filled_by(998, at => "{at + 1}").join(" ")
  server.expect_prompt_replies(server.connect(), time_limit, [
    ("MODE {subject}", "OK full"),
    ("ID 500", "OK 500 500 live {subject} {filler(500)}"),
    ("GET {subject} latest", "OK 1000 1000 live {subject} {schema(1_000)}"),
    ("ID 999", "OK 999 999 deleted {subject} {filler(999)}"),
    ("GET varied 1000", "ERR deleted"),
    ("REGISTER another id:int", "OK 2001 1 added"),
    ("DELETE {subject} all", "OK deleted {up_to_998} 1000"),
    ("DELETE varied all", "OK deleted {up_to_998} 999"),
  ])
  _ = exec.stop(second, :term, 10s)
}
