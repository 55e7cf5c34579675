// What the journal keeps across a restart, and what clients are told when the disk fails.
import tasks
import server/scenarios {
  read_file_bytes, write_file, kill, send_sigterm, set_disk_fault, start, wait, write_bytes,
}
import ../main
import ./support { Ending, converse, pipeline, restart_after, send, with_server }

with scenarios

// ## Restarts

test "a restart brings back every ID, number, mode and deletion" {
  with_server(() => {
    converse("before", [
      ("MODE users none", "OK none"),
      ("REGISTER users name:string", "OK 1 1 added"),
      ("REGISTER orders note:string? id:int", "OK 2 1 added"),
      ("REGISTER orders id:bool", "ERR incompatible 1 2 id"),
      ("REGISTER users name:int", "OK 3 2 added"),
      ("DELETE orders 1", "OK 2 1 deleted"),
      ("RESTORE orders 1", "OK 2 1 restored"),
      ("DELETE users 2", "OK 3 2 deleted"),
      ("MODE users full", "OK full"),
    ])

    restart_after(each(Ending.all))
    converse("after", [
      ("ID 1", "OK 1 1 live users name:string"),
      ("ID 2", "OK 2 1 live orders note:string? id:int"),
      ("ID 3", "OK 3 2 deleted users name:int"),
      ("MODE users", "OK full"),
      ("REGISTER orders id:int note:string?", "OK 2 1 unchanged"),
      ("REGISTER users name:string age:int?", "OK 4 3 added"),
    ])
  })
}

// A data folder that an earlier build of the server wrote, less its padding. Don't make it again
// to get this test to pass: every journal that's in use would then be read wrongly too.
const old_journal: [u8] = embed "../golden/journal.0"
const old_spare: [u8] = embed "../golden/journal.1"
const old_end: [u8] = embed "../golden/journal.end"

test "a journal that an earlier build wrote still gives the same IDs" {
  files: List<(Str, [u8])> = [
    ("backup/journal.0", old_journal),
    ("backup/journal.1", old_spare),
    ("backup/journal.end", old_end),
  ]
  settings: List<Str> = ["--listen", "127.0.0.1:8090", "--data", "backup"]
  scenarios.run(main.main, settings: settings, files: files, () => converse("ann", [
    ("ID 1", "OK 1 1 live orders note:string? id:int"),
    ("ID 2", "OK 2 1 live users a:bool b:int? c:long d:float? e:double f:string g:bytes?"),
    ("ID 3", "OK 3 2 live orders id:long"),
    ("ID 4", "OK 4 2 deleted users a:int"),
    ("MODE orders", "OK backward"),
    ("MODE users", "OK full"),
    ("MODE refunds", "OK forward"),
    ("MODE invoices", "OK backward"),
    ("REGISTER orders id:long total:long?", "OK 5 3 added"),
  ]))
}

test "a server that's started on a backup gives the later IDs to other schemas" {
  with_server(() => {
    expect send("ann", "REGISTER a x:int") == "OK 1 1 added"
    send_sigterm()
    for name in ["journal.0", "journal.1", "journal.end"] {
      write_file("backup/{name}", read_file_bytes("reg/{name}") else panic("there's no {name}"))
    }

    start([])
    expect send("bo", "REGISTER b x:int") == "OK 2 1 added"
    send_sigterm()

    start(["--listen", "127.0.0.1:8090", "--data", "backup"])
    converse("cy", [
      ("ID 1", "OK 1 1 live a x:int"),
      ("ID 2", "ERR missing"),
      ("REGISTER c x:int", "OK 2 1 added"),
    ])
  })
}

test "a shutdown waits for a change that has begun" {
  with_server(() => {
    expect send("ann", "REGISTER orders id:int") == "OK 1 1 added"
    set_disk_fault(:slow(1s))
    (reply, _) = tasks.all(
      () => send("ann", "REGISTER orders id:long"),
      () => {
        wait(100ms)
        send_sigterm()
      },
    )
    expect reply == "OK 2 2 added"
  })
}

// ## A disk that's full or failing

test "a change that the disk has no room for isn't made, and fetches go on" {
  with_server(() => {
    expect send("ann", "REGISTER orders id:int") == "OK 1 1 added"
    set_disk_fault(:full)
    converse("ann", [
      ("REGISTER orders id:long", "ERR not_saved"),
      ("DELETE orders 1", "ERR not_saved"),
      ("GET orders latest", "OK 1 1 live orders id:int"),
    ])

    set_disk_fault(:ok)
    wait(5s)
    expect send("ann", "REGISTER users id:int") == "OK 2 1 added"
  })
}

test "a start after a crash shows no ID until the disk has room, and then recovers by itself" {
  with_server(() => {
    expect pipeline("ann", List.filled_by(199, at => "REGISTER s{at + 1} id:int"))
      == List.filled_by(199, at => "OK {at + 1} 1 added")

    // A journal that has come to rest needs no copy, so the kill has to come during a change.
    set_disk_fault(:slow(1s))
    expect write_bytes("ann", "REGISTER s200 id:int\n", 100ms).bytes().is_empty()
    kill()
    set_disk_fault(:full)
    start([])
    converse("bo", [("ID 1", "ERR unconfirmed"), ("REGISTER early id:int", "ERR not_saved")])

    wait(each(0s, 4m))
    set_disk_fault(:ok)
    wait(35s)
    converse("cy", [("ID 1", "OK 1 1 live s1 id:int"), ("REGISTER next id:int", "OK 201 1 added")])
  })
}

test "nobody is shown an ID that isn't on disk yet" {
  with_server(() => {
    expect send("ann", "REGISTER orders id:int") == "OK 1 1 added"
    set_disk_fault(:error)
    expect send("ann", "REGISTER orders id:long") == "ERR unconfirmed"
    expect send("bo", "ID 2") == "ERR unconfirmed"
    expect send("bo", "REFS 2") == "ERR unconfirmed"
    expect send("bo", "REGISTER orders id:long") == "ERR unconfirmed"

    set_disk_fault(:ok)
    wait(1m)
    expect send("ann", "REGISTER orders id:long") == "OK 2 2 unchanged"
    restart_after(:power_loss)
    expect send("cy", "ID 2") == "OK 2 2 live orders id:long"
  })
}
