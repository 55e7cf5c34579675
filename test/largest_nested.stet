// Runs each command on subjects of 1,000 versions that are as full of references as the limits
// allow, with names of 128 bytes. In one, each version has 100 chains that are 10 deep, and no two
// neighbors name the same chain in a field. In the other, each has 500 references, in fields that
// it shares with just one other version. Last, it retires a subject whose versions are named half
// a million times.
import exec
import net
import ./support/server

const time_limit = 2s
const chain_count = 101

fn long_name(prefix: Str, number: Int) -> Text { "{prefix}{number}".pad_start(128, '_') }

fn link(chain: Int, level: Int) -> Text { long_name("link-", 10 * chain + level) }

// Only the last field makes a version differ from the others, so no comparison ends early.
fn deep_schema(version: Int) -> Text {
  List
    .filled_by(100, at => {
      name = long_name("f", if at < 99 { at } else { 100 + version })
      "{name}:[{link((version + at) % chain_count, 9)}@1]?"
    })
    .join(" ")
}

fn broad_schema(version: Int) -> Text {
  List
    .filled_by(500, at => {
      "{long_name("f", 500 * (version / 2) + at)}:{link((version + at) % chain_count, 1)}@1?"
    })
    .join(" ")
}

// A chain's IDs are 9 * chain + 1 to 9 * chain + 9, from the inside out.
fn register_chains(socket: net.Conn) {
  for chain in 0..chain_count {
    for level in 1..=9 {
      holds = if level == 1 { "int" } else { "{link(chain, level - 1)}@1" }
      server.expect_reply(
        socket,
        "REGISTER {link(chain, level)} {long_name("inner", 0)}:{holds}",
        "OK {9 * chain + level} 1 added",
      )
    }
  }
}

// `before` is the number of IDs that have been given out.
fn time_a_full_subject(socket: net.Conn, subject: Str, before: Int, schema: fn(Int) -> Text) {
  server.expect_reply(socket, "MODE {subject} none", "OK none")
  for n in 1..1_000 {
    server.expect_reply(socket, "REGISTER {subject} {schema(n)}", "OK {before + n} {n} added")
  }

  server.expect_prompt_replies(socket, time_limit, [
    ("MODE {subject} full", "OK full"),
    ("REGISTER {subject} {schema(1_000)} more:int?", "ERR too_many_fields"),
    ("REGISTER {subject} {schema(1_000)}", "OK {before + 1_000} 1000 added"),
    ("REGISTER {subject} {schema(1_000)}", "OK {before + 1_000} 1000 unchanged"),
    ("DELETE {subject} 500", "OK {before + 500} 500 deleted"),
    ("RESTORE {subject} 500", "OK {before + 500} 500 restored"),
  ])
}

// Once the users are deleted, retiring the parts has to pass over every one of their references.
fn retire_parts_and_users(socket: net.Conn, before: Int) {
  (parts, users) = (long_name("parts", 0), long_name("users", 0))
  for n in 1..=1_000 {
    server.expect_reply(socket, "REGISTER {parts} f{n}:int?", "OK {before + n} {n} added")
  }

  server.expect_reply(socket, "MODE {users} none", "OK none")
  for n in 1..=1_000 {
    fields = List.filled_by(500, at => "f{at}:{parts}@{1 + (n + at) % 1_000}").join(" ")
    server.expect_reply(socket, "REGISTER {users} {fields}", "OK {before + 1_000 + n} {n} added")
  }

  all_deleted = "OK deleted {List.filled_by(1_000, at => "{at + 1}").join(" ")}"
  server.expect_prompt_replies(socket, time_limit, [
    ("DELETE {parts} all", "ERR in_use {users} 1"),
    ("DELETE {users} all", all_deleted),
    ("DELETE {parts} all", all_deleted),
  ])
}

fn main() {
  server.init()
  first = server.start()
  writer = server.connect()
  register_chains(writer)
  time_a_full_subject(writer, "deep", 909, deep_schema)
  time_a_full_subject(writer, "broad", 1_909, broad_schema)

  _ = exec.stop(first, :kill, 10s)
  second = server.start()

  // The first deep version names every chain but the first.
  parts = List.filled_by(900, at => "{10 + at}={link(1 + at / 9, 1 + at % 9)}@1").join(" ")
  server.expect_prompt_replies(server.connect(), time_limit, [
    ("REFS 910", "OK {parts}"),
    ("MODE deep backward", "OK backward"),
    ("DELETE {link(0, 9)} 1", "ERR in_use deep 2"),
    ("GET broad latest", "OK 2909 1000 live broad {broad_schema(1_000)}"),
    (
      "REGISTER huge {List.filled_by(1_000, at => "f{at}:broad@1").join(" ")}",
      "ERR too_many_fields",
    ),
  ])
  retire_parts_and_users(server.connect(), 2_909)
  _ = exec.stop(second, :term, 10s)
}
