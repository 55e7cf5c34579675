// How lines are read and answered, and when a connection is closed.
import tasks
import server/scenarios { checkpoint, close, send_sigterm, set_disk_fault, wait, write_bytes }
import ./support { converse, pipeline, restart_after, send, with_server }

with scenarios

// ## Reading a line

test "a subject or a field may be named like a word of the protocol" {
  with_server(() => converse("ann", [
    ("REGISTER all x:int", "OK 1 1 added"),
    ("REGISTER latest int:all@1", "OK 2 1 added"),
    ("GET latest latest", "OK 2 1 live latest int:all@1"),
    ("DELETE all all", "ERR in_use latest 1"),
    ("DELETE latest all", "OK deleted 1"),
    ("DELETE all all", "OK deleted 1"),
    ("MODE full", "OK backward"),
    ("MODE full none", "OK none"),
    ("MODE full", "OK none"),
  ]))
}

test "a line may have tabs and extra spaces, and a number may have leading zeros but no sign" {
  with_server(() => converse("ann", [
    ("  REGISTER\to\tid:int  ", "OK 1 1 added"),
    ("GET o 01", "OK 1 1 live o id:int"),
    ("ID 001", "OK 1 1 live o id:int"),
    ("DELETE o 01", "OK 1 1 deleted"),
    ("ID +1", "ERR bad_number"),
  ]))
}

test "a command with bad arguments is told why, and the connection stays open" {
  with_server(() => converse("ann", [
    ("REGISTER", "ERR bad_arguments"),
    ("GET orders", "ERR bad_arguments"),
    ("ID 1 2", "ERR bad_arguments"),
    ("GET orders 0", "ERR bad_number"),
    ("ID -1", "ERR bad_number"),
    ("ID 9223372036854775808", "ERR bad_number"),
    ("REFS", "ERR bad_arguments"),
    ("REFS 1 2", "ERR bad_arguments"),
    ("REFS 0", "ERR bad_number"),
    ("MODE", "ERR bad_arguments"),
    ("MODE orders strict", "ERR bad_mode"),
    ("DELETE orders", "ERR bad_arguments"),
    ("RESTORE orders latest", "ERR bad_number"),
    ("REGISTER a/b id:long", "ERR bad_subject"),
    ("REGISTER orders", "ERR no_fields"),
    ("REGISTER orders id:number", "ERR bad_field"),
    ("REGISTER orders id:long id:long", "ERR repeated_field"),
    ("REGISTER orders id:long\r", "OK 1 1 added"),
  ]))
}

test "a line that isn't a command closes the connection, and the lines after it aren't run" {
  with_server(() => {
    reply = write_bytes("stranger", "HELLO\nREGISTER orders id:long\n", 1s)
    expect reply.bytes() == "ERR unknown_command\n"
    expect reply.is_closed()
    expect send("ann", "REGISTER users id:long") == "OK 1 1 added"
  })
}

test "a line that's too long closes the connection" {
  with_server(() => {
    reply = write_bytes("ann", "REGISTER orders id:long{" ".repeat(256 << 10)}\n", 1s)
    expect reply.bytes() == "ERR line_too_long\n"
    expect reply.is_closed()
  })
}

test "a line can have 256 KiB, and no more" {
  with_server(() => {
    expect send("ann", "REGISTER orders id:long".pad_end(256 << 10)) == "OK 1 1 added"
    expect send("ann", "REGISTER users id:long".pad_end((256 << 10) + 1)) == "ERR line_too_long"
    expect send("bo", "ID 2") == "ERR missing"
  })
}

test "a line that arrives a byte at a time is run once, when it's whole" {
  with_server(() => {
    for byte in "REGISTER orders id:long note:int?\r".bytes {
      expect write_bytes("ann", [byte], 200ms).bytes().is_empty()
    }

    expect write_bytes("ann", "\n", 1s).bytes() == "OK 1 1 added\n"
    expect send("ann", "ID 1") == "OK 1 1 live orders id:long note:int?"
  })
}

type Cut = hang_up | silence | shutdown

test "a line that's cut off before its newline isn't run" {
  with_server(() => {
    // The second line is valid as far as it goes, and would register a shorter schema for good.
    sent = "REGISTER users id:long\nREGISTER orders id:long{each("", "\r")}"
    expect write_bytes("ann", sent, 1s).bytes() == "OK 1 1 added\n"
    match each(Cut.all) {
      :hang_up => close("ann")
      :silence => {}
      :shutdown => restart_after(:shutdown)
    }

    wait(6m)
    expect send("bo", "REGISTER orders id:long note:string?") == "OK 2 1 added"
  })
}

// ## Pipelines

test "pipelined requests are run and answered in order, however slow the disk is" {
  with_server(() => {
    set_disk_fault(:slow(each(0s, 1s)))
    turns: List<(Text, Text)> = [
      ("ID 1", "ERR missing"),
      ("REGISTER orders id:int", "OK 1 1 added"),
      ("ID 1", "OK 1 1 live orders id:int"),
      ("REGISTER orders id:what", "ERR bad_field"),
      ("REGISTER orders id:bool", "ERR incompatible 1 2 id"),
      ("DELETE orders 1", "OK 1 1 deleted"),
      ("GET orders 0", "ERR bad_number"),
      ("REGISTER orders id:bool", "OK 2 2 added"),
      ("MODE orders", "OK backward"),
      ("MODE orders none", "OK none"),
      ("RESTORE orders 1", "OK 1 1 restored"),
      ("GET orders latest", "OK 2 2 live orders id:bool"),
    ]
    expect pipeline("ann", turns.map(turn => turn.0)) == turns.map(turn => turn.1)
  })
}

test "a pipeline's replies come before the error that closes its connection" {
  with_server(() => {
    (last, error) = each(("HELLO", "unknown_command"), (" ".repeat(257 << 10)[..], "line_too_long"))
    reply = write_bytes("ann", "REGISTER orders id:int\nID 1\n{last}\n", 1s)
    expect reply.bytes() == "OK 1 1 added\nOK 1 1 live orders id:int\nERR {error}\n"
    expect reply.is_closed()
  })
}

test "a reply isn't held back while a later change in its pipeline waits for the disk" {
  with_server(() => {
    set_disk_fault(:slow(5s))
    expect write_bytes("ann", "ID 1\nREGISTER orders id:int\n", 1s).bytes() == "ERR missing\n"
  })
}

test "a reply isn't held back while later fetches wait for another client's changes" {
  with_server(() => {
    set_disk_fault(:slow(1s))
    (_, first) = tasks.all(
      () => pipeline("bo", List.filled_by(20, n => "MODE subject-{n} none")),
      () => write_bytes("ann", "REGISTER orders id:int\n{"ID 1\n".repeat(20)}", 5s),
    )
    expect first.bytes().starts_with("OK 1 1 added\n")
  })
}

// ## Closing a connection

// This only listens, but it opens the connection if there isn't one.
fn is_closed(connection: Str) -> Bool { write_bytes(connection, "", 100ms).is_closed() }

test "a connection is closed once it has been idle for 5 minutes, and no sooner" {
  with_server(() => {
    // Each request starts the time again.
    for _ in 0..each(0, 2) {
      expect send("ann", "ID 1") == "ERR missing"
      wait(4m)
    }

    expect send("ann", "ID 1") == "ERR missing"
    expect not is_closed("silent")
    wait(5m - 2s)
    expect not is_closed("ann") and not is_closed("silent")
    wait(4s)
    expect is_closed("ann") and is_closed("silent")
  })
}

test "a client has 30 seconds to send a line, even if it keeps sending" {
  with_server(() => {
    expect not is_closed("ann")
    wait(1m)  // The time runs from the line's first byte.
    for piece in ["REGISTER ", "orders ", "id:", "long"] {
      expect write_bytes("ann", piece, 7s).end is :gave_up
    }

    expect not is_closed("ann")
    wait(4s)
    expect is_closed("ann")
    expect send("bo", "ID 1") == "ERR missing"
  })
}

test "a shutdown doesn't wait for an idle client" {
  with_server(() => {
    expect send("ann", "REGISTER orders id:long") == "OK 1 1 added"
    since = checkpoint()
    send_sigterm()
    expect since.exit_codes() == [0]
    expect checkpoint().at - since.at < 1000
  })
}
