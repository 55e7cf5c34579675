// Handles one connection: it reads each line, runs its command, and sends the reply.
import net
import tasks
import server/listener
import server/wal
import ./activity
import ./answers { Answer }
import ./protocol { Command, max_line_size }
import ./state { Shared }

pub const options: listener.Options = listener.Options {
  idle_timeout: 5m,
  request_read_timeout: 30s,
  shutdown_timeout: 4s,
  files_per_connection: 0,
  memory_per_connection: max_line_size,
  limits: tasks.Limits { cpu: :per_slice(10s), memory: (1 << 20) + 32 * max_line_size },
}

pub fn handle_connection(edit connection: listener.Connection) {
  // **Rule 8.** Only a whole line is run, just as it was parsed.
  claim never uses Shared except [run]
  claim before run(command) {
    last listener.Connection.read_line returned line
      and last protocol.parse(parsed) returned wanted
      and parsed == line
      and identical(wanted, command)
  }

  // Each line is run at most once and gets one reply, before the next one is read.
  claim before run(_) { run.calls.size < listener.Connection.read_line.calls.size }
  claim before listener.Connection.read_line(_, _) {
    listener.Connection.send.calls.size == listener.Connection.read_line.calls.size
  }

  // A command's reply is made from its own answer.
  claim before listener.Connection.send(_, reply) {
    if last protocol.parse returned _ {
      last run returned answer
        and last protocol.format_answer(given) returned text
        and identical(given, answer)
        and reply == "{text}\n"
    }
  }

  // Each line is parsed and run afresh, even if it's the same as the one before.
  claim before listener.Connection.send(_, _) {
    after listener.Connection.read_line(_, _) returned _ { protocol.parse called }
  }

  claim before listener.Connection.send(_, _) {
    after protocol.parse(_) returned _ { run called }
  }

  // No reply is still held back when a later request waits for the disk.
  claim before wal.wait_synced(_) {
    after listener.Connection.send(_, _) returned _ { listener.Connection.flush returned _ }
  }

  loop {
    connection.mark_idle()  // A shutdown doesn't wait for a connection that is between requests.
    line = connection.read_line(max_line_size) catch :too_long {
      activity.log_bad_line(connection.buffered(), :line_too_long)
      fail listener.EndReason.too_long  // `send_goodbye` tells the client.
    }

    command = protocol.parse(line) catch reason {
      activity.log_bad_line(line, reason)
      connection.send("ERR {protocol.format_bad_line(reason)}\n")

      // The client may be speaking another protocol, so its later lines mustn't run as commands.
      if reason is :unknown_command { return }
      continue
    }

    connection.flush()  // Any command may wait for the disk, even a fetch.

    // **Rule 14.** This is a step of its own, so the answer is freed before its text is copied.
    formatted = protocol.format_answer(run(command))
    connection.send("{formatted}\n")
  }
}

fn run(command: Command) -> Answer {
  // **Rule 5.** No answer says anything about the registry until the journal is on disk.
  claim result is :not_saved | :unconfirmed or wal.wait_synced returned true

  // That wait is for all that the journal had taken by the time the registry answered.
  claim before wal.wait_synced(awaited) {
    has_asked() and last wal.last_seq returned newest and awaited == newest
  }

  claim before wal.last_seq() { has_asked() }
  claim Shared.submit.calls.size
      + Shared.find.calls.size
      + Shared.parts_of.calls.size
      + Shared.mode.calls.size
    <= 1

  // The client gets the registry's own answer to this very command, unless the wait fails.
  claim (result is :unconfirmed and wal.wait_synced returned false) or match command {
    :submit(subject, request) => any Shared.submit(name, asked) returned answer {
      name == subject and identical(asked, request) and identical(answer, result)
    }
    :find(query) => any Shared.find(asked) returned answer {
      asked == query and identical(answer, result)
    }
    :list_parts(id) => any Shared.parts_of(asked) returned answer {
      asked == id and identical(answer, result)
    }
    :get_mode(subject) => any Shared.mode(name) returned answer {
      name == subject and identical(answer, result)
    }
  }

  match command {
    :submit(subject, request) => {
      submitted = Shared.submit(subject, request)
      scope = Shared.scope_of(subject, request, submitted)
      answer = once_on_disk(submitted)
      activity.log_request(subject, scope, request, answer)
      answer
    }
    :find(query) => once_on_disk(Shared.find(query))
    :list_parts(id) => once_on_disk(Shared.parts_of(id))
    :get_mode(subject) => once_on_disk(Shared.mode(subject))
  }
}

spec fn has_asked() -> Bool {
  Shared.submit returned _
    or Shared.find returned _
    or Shared.parts_of returned _
    or Shared.mode returned _
}

// Even a fetch or a refusal waits, since it may rest on another client's change that isn't on disk
// yet. If that were lost, an ID that this client has seen could go to another schema.
fn once_on_disk(take answer: Answer) -> Answer {
  if answer is :not_saved or wal.wait_synced(wal.last_seq()) { answer } else { :unconfirmed }
}

pub fn send_goodbye(socket: net.Conn, reason: listener.EndReason) {
  match reason {
    :full => _ = Net.write(socket, "ERR busy\n")
    :too_long => _ = Net.write(socket, "ERR line_too_long\n")
    :draining | :idle | :stopped(_) | :closed | :aborted => {}
  }
}
