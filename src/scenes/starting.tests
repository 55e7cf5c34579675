// When `--init` creates a registry, when the server starts, and when each is refused.
import runtime
import tasks
import server/scenarios {
  check_concurrent, checkpoint, kill, main_host, power_loss, read_file, read_file_bytes,
  remove_file, run_command, send_sigterm, set_disk_fault, start, start_command, wait, write_file,
}
import ./support {
  Ending, converse, expect_refusal, init, listen, restart_after, send, stop_by, with_files,
  with_server,
}

with scenarios

fn has_folder(path: Str) -> Bool { main_host().edit_disk(disk => disk.is_folder(path)) }

test "it takes just one of --init and --listen" {
  with_files([], () => {
    _ = expect_refusal(each("--init {listen} --data reg", "--init {listen}", "--data reg", ""), 2)
    expect not has_folder("reg")
  })
}

// ## Creating a registry

test "--init creates an empty registry and its folder, which outlast a power failure" {
  with_files([], () => {
    folder = each("reg", "var/lib/reg")
    ran = run_command("--init --data {folder}")
    expect (ran.exit_code, ran.stdout) == (0, "created an empty registry in {folder}\n")

    power_loss()
    _ = expect_refusal("--init --data {folder}", 5)
    start(["--listen", "127.0.0.1:8090", "--data", folder])
    converse("ann", [("ID 1", "ERR missing"), ("REGISTER orders id:long", "OK 1 1 added")])
  })
}

test "--init leaves the folder's other files alone" {
  with_files([("reg/notes.txt", "keep me")], () => {
    expect init().exit_code == 0
    expect read_file("reg/notes.txt") == "keep me"
    expect expect_refusal("--init --data reg", 5).contains("already has a journal")
  })
}

test "--init refuses a journal that's in use, or that a server has left" {
  with_server(() => {
    expect send("ann", "REGISTER orders id:long") == "OK 1 1 added"
    _ = expect_refusal("--init --data reg", 5)
    expect send("ann", "ID 1") == "OK 1 1 live orders id:long"

    stop_by(each(Ending.all))
    _ = expect_refusal("--init --data reg", 5)
    start([])
    expect send("bo", "ID 1") == "OK 1 1 live orders id:long"
  })
}

test "--init exits with 1 if it can't write the folder, and works once it can" {
  with_files([("file", "not a folder")], () => {
    _ = expect_refusal(each("--init --data file", "--init --data file/reg"), 1)
    set_disk_fault(each(:full, :error))
    ran = init()
    expect (ran.exit_code, ran.stdout[..]) == (1, "")

    set_disk_fault(:ok)
    expect init().exit_code == 0
  })
}

test "of two --inits at once, just one creates the registry" {
  with_files([], () => {
    check_concurrent("--init --data reg", "--init --data reg", busy: ["another process"])
  })
}

test "a start that races --init serves the new registry, or is refused" {
  with_files([], () => {
    set_disk_fault(:slow(100ms))
    (created, server) = tasks.all(init, () => {
      wait(50ms + 100ms * each(0..12))
      start_command("{listen} --data reg")
    })

    expect created.exit_code == 0
    if server.wait_for_exit(10s) is some(code) {
      expect code is 3 | 5
      set_disk_fault(:ok)  // `start` doesn't wait out a slow disk.
      start([])
    }

    expect send("ann", "REGISTER orders id:long") == "OK 1 1 added"
  })
}

// The note of its length that a lost journal may leave.
const old_end: [u8] = embed "../golden/journal.end"

// This runs many times, with a crash, a power loss, a full disk or a failed sync at each of
// --init's writes and syncs in turn.
test "whatever cuts --init off, running it again or starting the server works" {
  emptied: List<(Str, [u8])> = [
    ("reg/journal.0", ""),
    ("reg/journal.1", ""),
    ("reg/journal.end", old_end),
  ]
  with_files(emptied[..each(0, 3)], () => {
    var code = simulate(init).exit_code
    if code != 0 and each(false, true) {
      code = init().exit_code
      expect code is 0 | 5
    }

    // Only 0 says that the registry is on disk. The simulation may cut the power after a 5.
    if code == 0 { power_loss() }
    since = checkpoint()
    start([])
    if code != 0 and since.exit_codes() == [5] {
      expect init().exit_code == 0
      start([])
    }

    expect send("ann", "REGISTER orders id:long") == "OK 1 1 added"
    restart_after(:power_loss)
    expect send("bo", "ID 1") == "OK 1 1 live orders id:long"
  })
}

// ## Starting the server

fn expect_no_registry(folder: Str) {
  message = expect_refusal("{listen} --data {folder}", 5)
  expect message.contains("in {folder}. Check the path") and message.contains("--init")
}

test "a start on a folder that's missing, or has no journal, creates nothing" {
  with_files([("other/notes.txt", "keep me")], () => {
    expect_no_registry(each("reg", "reg/below", "other"))
    expect not has_folder("reg")
  })
}

test "a registry with no changes yet starts again, and a mistyped folder doesn't" {
  with_server(() => {
    ending = each(Ending.all)
    expect send("ann", "ID 1") == "ERR missing"
    restart_after(ending)
    expect send("bo", "REGISTER orders id:long") == "OK 1 1 added"

    stop_by(ending)
    expect_no_registry("regx")
    expect not has_folder("regx")
    start([])
    converse("cy", [
      ("REGISTER users name:string", "OK 2 1 added"),
      ("DELETE orders 1", "OK 1 1 deleted"),
      ("REGISTER orders id:string", "OK 3 2 added"),
      ("REGISTER orders id:long", "ERR incompatible 1 2 id"),
      ("ID 1", "OK 1 1 deleted orders id:long"),
    ])
  })
}

test "a start that lacks memory is refused, and changes no file" {
  with_server(() => {
    expect send("ann", "REGISTER orders id:int") == "OK 1 1 added"
    stop_by(each(Ending.all))
    runtime.simulate_memory_shortage(true)
    expect expect_refusal("{listen} --data reg", 1).contains("raise STET_MEMORY")

    runtime.simulate_memory_shortage(false)
    start([])
    expect send("bo", "ID 1") == "OK 1 1 live orders id:int"
  })
}

test "whatever cuts a start off, the registry is still there" {
  with_server(() => {
    has_change = each(false, true)
    if has_change { expect send("ann", "MODE orders full") == "OK full" }
    kill()
    simulate(() => start([]))

    restart_after(:power_loss)
    expect send("bo", "MODE orders") == if has_change { "OK full" } else { "OK backward" }
  })
}

// ## A journal that's emptied or damaged

fn cut_journal(size: Int) {
  for path in ["reg/journal.0", "reg/journal.1"] {
    file = read_file_bytes(path) else panic("the journal has two files")
    write_file(path, file[..size])
  }
}

test "a journal that has been emptied only starts after --init" {
  with_server(() => {
    expect send("ann", "REGISTER orders id:long") == "OK 1 1 added"
    stop_by(each(Ending.all))
    cut_journal(each(0, 1))
    expect_no_registry("reg")

    expect init().exit_code == 0
    start([])
    expect send("bo", "ID 1") == "ERR missing"
  })
}

test "a journal that's emptied under a running server is still in use" {
  with_server(() => {
    cut_journal(0)
    _ = expect_refusal("--listen 127.0.0.1:8091 --data reg", 3)
    _ = expect_refusal("--init --data reg", 5)
    kill()
  })
}

test "neither a start nor --init touches a damaged journal" {
  with_server(() => {
    expect send("ann", "REGISTER orders id:long") == "OK 1 1 added"
    send_sigterm()
    var file = read_file_bytes("reg/journal.0") else panic("there's no journal")
    match each(0..3) {
      0 => file[file.find_bytes("orders") else panic("there's no record")] ^= 1
      1 => file[1] ^= 1
      else => file.clear()  // Only the spare file shows that there was a journal.
    }

    write_file("reg/journal.0", file)
    _ = expect_refusal("{listen} --data reg", 4)
    _ = expect_refusal("--init --data reg", 5)
  })
}

test "a journal that has lost its spare file is still a registry" {
  with_server(() => {
    expect send("ann", "REGISTER orders id:long") == "OK 1 1 added"
    stop_by(each(Ending.all))
    remove_file("reg/journal.1")
    _ = expect_refusal("--init --data reg", 5)
    start([])
    expect send("bo", "ID 1") == "OK 1 1 live orders id:long"
  })
}
