// What the server logs.
import sim
import tasks
import server/scenarios { checkpoint, kill, set_disk_fault, start, wait, write_bytes }
import ./random_steps { Steps, crowded }
import ./support { converse, pipeline, restart_after, send, with_server }

with scenarios

fn activity_in(log: [Text]) -> List<Text> {
  log.filter(line => line.starts_with("info: ") or line.starts_with("warn: "))
}

// ## Changes and refusals

test "each registration, refusal and mode change is logged with its subject and version" {
  with_server(() => {
    since = checkpoint()
    for request in [
      "REGISTER orders id:int",
      "REGISTER orders id:int",
      "REGISTER orders id:bool",
      "GET orders 1",
      "REFS 1",
      "MODE orders none",
      "REGISTER orders id:bool",
      "MODE orders full",
      "DELETE orders 1",
      "RESTORE orders 1",
      "RESTORE orders 9",
      "REGISTER orders id:what",
      "AUTH hunter2",
    ] {
      _ = send("ann", request)
    }

    expect activity_in(since.log_lines()) == [
      `info: registration subject="orders" version=1 id=1 outcome="added"`,
      `info: registration subject="orders" version=1 id=1 outcome="unchanged"`,
      `warn: registration refused subject="orders" version=2 reply="ERR incompatible 1 2 id"`,
      `info: mode change subject="orders" version=1 from="backward" to="none"`,
      `info: registration subject="orders" version=2 id=2 outcome="added"`,
      `warn: mode change refused subject="orders" version=2 to="full" reply="ERR incompatible 1 2 id"`,
      `info: deletion subject="orders" version=1 id=1 outcome="deleted"`,
      `info: restore subject="orders" version=1 id=1 outcome="restored"`,
      `warn: restore refused subject="orders" version=9 reply="ERR missing"`,
      `warn: line refused reason="bad_field" line="REGISTER orders id:what"`,
      `warn: line refused reason="unknown_command"`,
    ]
  })
}

test "a deleted schema that's refused is logged with the number that it already has" {
  with_server(() => {
    // Version 3 breaks the mode with both 1 and 2. A change of mode names the nearer one, and a
    // registration names the older one.
    converse("ann", [
      ("MODE s none", "OK none"),
      ("REGISTER s a:int", "OK 1 1 added"),
      ("REGISTER s a:int b:int?", "OK 2 2 added"),
      ("REGISTER s a:string", "OK 3 3 added"),
      ("MODE s backward", "ERR incompatible 2 3 a"),
      ("DELETE s 3", "OK 3 3 deleted"),
      ("MODE s backward", "OK backward"),
    ])

    since = checkpoint()
    expect send("ann", "REGISTER s a:string") == "ERR incompatible 1 3 a"
    expect activity_in(since.log_lines())
      == [`warn: registration refused subject="s" version=3 reply="ERR incompatible 1 3 a"`]
  })
}

test "a refusal for a reference or a limit is logged with its subject and version" {
  with_server(() => {
    converse("ann", [
      ("REGISTER d1 x:int", "OK 1 1 added"),
      ("REGISTER d2 x:d1@1", "OK 2 1 added"),
      ("REGISTER d3 x:d2@1", "OK 3 1 added"),
      ("REGISTER d4 x:d3@1", "OK 4 1 added"),
      ("DELETE d4 1", "OK 4 1 deleted"),
      ("DELETE d3 1", "OK 3 1 deleted"),
      ("REGISTER wide {List.filled_by(1_000, at => "f{at}:int").join(" ")}", "OK 5 1 added"),
    ])

    since = checkpoint()
    for request in ["REGISTER d1 x:d1@2", "RESTORE d4 1", "DELETE d1 1", "REGISTER d1 x:wide@1"] {
      _ = send("ann", request)
    }

    expect activity_in(since.log_lines()) == [
      `warn: registration refused subject="d1" version=2 reply="ERR missing_reference d1 2"`,
      `warn: restore refused subject="d4" version=1 reply="ERR deleted_reference d3 1"`,
      `warn: deletion refused subject="d1" version=1 reply="ERR in_use d2 1"`,
      `warn: registration refused subject="d1" version=2 reply="ERR too_many_fields"`,
    ]
  })
}

test "the log doesn't call a change done if the disk let it down" {
  with_server(() => {
    since = checkpoint()
    expect send("ann", "MODE orders full") == "OK full"
    set_disk_fault(:full)
    expect send("ann", "REGISTER orders id:int") == "ERR not_saved"
    set_disk_fault(:ok)
    wait(5s)
    set_disk_fault(:error)
    expect send("ann", "REGISTER orders id:int") == "ERR unconfirmed"

    expect activity_in(since.log_lines()) == [
      `info: mode change subject="orders" version=0 from="backward" to="full"`,
      `warn: registration refused subject="orders" version=1 reply="ERR not_saved"`,
      `warn: registration unconfirmed subject="orders" version=1 reply="ERR unconfirmed"`,
    ]
  })
}

// ## Lines that are badly written

test "a registration that's refused as too long is logged with its subject" {
  with_server(() => {
    since = checkpoint()
    request = "REGISTER orders {List.filled_by(20_000, n => "field-{n}:string?").join(" ")}"
    expect send("ann", request) == "ERR line_too_long"
    expect activity_in(since.log_lines())
      == [`warn: line refused reason="line_too_long" line="` + request.first_bytes(200) + `"`]
  })
}

// Something that can go on the end of a line.
type Flaw = nothing | stray_word | not_ascii | not_text | too_long

fn with_flaw(line: Str, flaw: Flaw) -> List<u8> {
  match flaw {
    :nothing => concat([line, "\n"])
    :stray_word => concat([line, " 1 2\n"])
    :not_ascii => concat([line, " café\n"])
    :not_text => concat([line, " caf", [0xe9], "\n"])
    :too_long => concat([line.pad_end(257 << 10), "\n"])
  }
}

test "however a change is written and answered, its outcome is logged once, with its subject" (
  steps: Steps,
) {
  with_server(() => {
    for at, step in crowded(steps) {
      if step is :get(_, _) | :latest(_) | :get_mode(_) | :by_id(_) | :refs(_) { continue }
      since = checkpoint()
      line = step.line()
      reply = write_bytes("client-{at}", with_flaw(line, sim.one_of(Flaw.all)), 1s)
      var logged = activity_in(since.log_lines())
      if reply.bytes().starts_with("OK deleted") {
        expect logged.remove(0).starts_with("info: deletion pending")
      }

      expect logged.size == 1
      expect logged[0].starts_with(if reply.bytes().starts_with("OK") { "info" } else { "warn" })
      expect logged[0].contains(line.words().list()[1])
    }
  })
}

test "a line that isn't a command is logged without its words" {
  with_server(() => {
    since = checkpoint()
    _ = write_bytes("stranger", with_flaw("AUTH hunter2", each(Flaw.all)), 1s)
    expect activity_in(since.log_lines()).size == 1
    expect not since.log_lines().any(line => line.contains("hunter2"))
  })
}

// ## Retirements

// On a new registry, gives the subject `o` three versions and deletes the second.
fn leave_versions_1_and_3_live() {
  converse("ann", [
    ("REGISTER o id:int", "OK 1 1 added"),
    ("REGISTER o id:long", "OK 2 2 added"),
    ("REGISTER o id:long n:int?", "OK 3 3 added"),
    ("DELETE o 2", "OK 2 2 deleted"),
  ])
}

test "a retirement is logged with the versions that it deleted, and so is a refusal" {
  with_server(() => {
    leave_versions_1_and_3_live()
    expect send("ann", "REGISTER carts last:o@3") == "OK 4 1 added"

    since = checkpoint()
    for subject in ["nobody", "o", "carts", "o", "o"] { _ = send("ann", "DELETE {subject} all") }

    expect activity_in(since.log_lines()) == [
      `warn: deletion refused subject="nobody" version=all reply="ERR missing"`,
      `warn: deletion refused subject="o" version=all reply="ERR in_use carts 1"`,
      `info: deletion pending subject="carts" version=all versions=1`,
      `info: deletion subject="carts" version=all versions=1 outcome="deleted"`,
      `info: deletion pending subject="o" version=all versions=1,3`,
      `info: deletion subject="o" version=all versions=1,3 outcome="deleted"`,
      `info: deletion subject="o" version=all outcome="unchanged"`,
    ]
  })
}

test "the log names all 1,000 versions of the largest subject" {
  with_server(() => {
    expect send("ann", "MODE big none") == "OK none"
    _ = pipeline("ann", List.filled_by(1_000, at => "REGISTER big f{at + 1}:int"))

    since = checkpoint()
    numbers = List.filled_by(1_000, at => "{at + 1}")
    expect send("ann", "DELETE big all") == "OK deleted {numbers.join(" ")}"
    listed = numbers.join(",")
    expect activity_in(since.log_lines()) == [
      `info: deletion pending subject="big" version=all versions=` + listed,
      `info: deletion subject="big" version=all versions=` + listed + ` outcome="deleted"`,
    ]
  })
}

test "a retirement's outcome has its versions if it's unconfirmed, but not if it isn't saved" {
  with_server(() => {
    expect send("ann", "REGISTER orders id:int") == "OK 1 1 added"
    expect send("ann", "REGISTER orders id:long") == "OK 2 2 added"
    since = checkpoint()
    set_disk_fault(:full)
    expect send("ann", "DELETE orders all") == "ERR not_saved"
    set_disk_fault(:ok)
    wait(5s)
    set_disk_fault(:error)
    expect send("ann", "DELETE orders all") == "ERR unconfirmed"
    set_disk_fault(:ok)
    wait(1m)
    expect send("ann", "DELETE orders all") == "OK unchanged"

    expect activity_in(since.log_lines()) == [
      `info: deletion pending subject="orders" version=all versions=1,2`,
      `warn: deletion refused subject="orders" version=all reply="ERR not_saved"`,
      `info: deletion pending subject="orders" version=all versions=1,2`,
      `warn: deletion unconfirmed subject="orders" version=all versions=1,2 reply="ERR unconfirmed"`,
      `info: deletion subject="orders" version=all outcome="unchanged"`,
    ]
  })
}

fn lines_that_list(versions: Str, log: [Text]) -> List<Text> {
  log.filter(line => line.contains(`subject="o"`) and line.words().has("versions={versions}"))
}

test "the log has the versions of a retirement that's killed before its reply" {
  with_server(() => {
    leave_versions_1_and_3_live()
    since = checkpoint()
    set_disk_fault(:slow(1s))
    expect write_bytes("ann", "DELETE o all\n", 100ms).bytes().is_empty()
    kill()

    set_disk_fault(:ok)
    start([])
    expect send("bo", "DELETE o all") == "OK unchanged"
    expect not lines_that_list("1,3", since.log_lines()).is_empty()
  })
}

// This runs many times, with a crash, a power loss, a full disk or a failed sync at each write and
// sync in turn.
test "whatever fails, the log lists what a retirement deleted, and doesn't call one done that wasn't" {
  with_server(() => {
    leave_versions_1_and_3_live()
    since = checkpoint()
    _ = simulate(() => tasks.uncanceled(1m, () => send("bo", "DELETE o all")))
    wait(1m)
    if each(false, true) { restart_after(:power_loss) }

    // A service may bring a version back before the retirement is sent again.
    listed = lines_that_list("1,3", since.log_lines())
    if send("cy", "REGISTER o id:int") == "OK 1 1 restored" {
      expect not listed.is_empty()
      expect send("cy", "DELETE o all") == "OK deleted 1"
    } else {
      expect not listed.any(line => line.contains("deleted"))
      expect send("cy", "DELETE o all") == "OK deleted 1 3"
    }
  })
}
