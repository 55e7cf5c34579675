// Handles one connection: it reads each line, runs its command, and sends the reply.
import net
import tasks
import server/listener
import server/wal
import ./activity
import ./protocol { Command, max_line_size }
import ./state { Answer, Shared }

pub const options: listener.Options = listener.Options {
  idle_timeout: 5m,
  request_read_timeout: 30s,
  shutdown_timeout: 4s,
  files_per_connection: 0,
  memory_per_connection: max_line_size,
  limits: tasks.Limits { cpu: :per_slice(10s), memory: (1 << 20) + 32 * max_line_size },
}

pub fn handle_connection(edit connection: listener.Connection) {
  loop {
    connection.mark_idle()  // A shutdown doesn't wait for a connection that is between requests.
    line = connection.read_line(max_line_size)
    command = protocol.parse(line) catch reason {
      activity.log_bad_line(line, reason)
      connection.send("ERR {protocol.format_bad_line(reason)}\n")

      // The client may be speaking another protocol, so its later lines mustn't run as commands.
      if reason is :unknown_command { return }
      continue
    }

    // Earlier replies in a pipeline shouldn't be held back while this one waits for the disk.
    if command is :submit(_, _) { connection.flush() }
    connection.send("{protocol.format_answer(run(command))}\n")
  }
}

fn run(command: Command) -> Answer {
  // **Rule 5.** No answer says anything about the registry until the journal is on disk.
  claim result is :not_saved | :unconfirmed or wal.wait_synced returned true

  match command {
    :submit(subject, request) => {
      submitted = Shared.submit(subject, request)
      version = match submitted {
        :accepted(:version(_, number, _)) => number
        else => Shared.version_concerned(subject, request)
      }

      answer = once_on_disk(submitted)
      activity.log_request(subject, version, request, answer)
      answer
    }
    :find(query) => once_on_disk(Shared.find(query))
    :get_mode(subject) => once_on_disk(Shared.mode(subject))
  }
}

// Even a fetch or a refusal waits, since it may rest on another client's change that isn't on disk
// yet. If that were lost, an ID that this client has seen could go to another schema.
fn once_on_disk(take answer: Answer) -> Answer {
  if answer is :not_saved or wal.wait_synced(wal.last_seq()) { answer } else { :unconfirmed }
}

pub fn send_goodbye(socket: net.Conn, reason: listener.EndReason) {
  match reason {
    :full => _ = Net.write(socket, "ERR busy\n")
    :too_long => _ = Net.write(socket, "ERR line_too_long\n")
    :draining | :idle | :stopped(_) | :closed | :aborted => {}
  }
}
