// **Rules 5 and 6.** Many clients register at once on real sockets, and the server is killed while
// they do. After a restart, every ID and number that a client was told has to fetch that client's
// schema. A start on that journal is then refused while it's in use, and once it's damaged.
import conns { Conns }
import exec
import io
import ./support/server

const client_count = 200
const replies_before_kill = 3_000

data Client { input: List<u8> = [], sent: Int = 0 }
data Confirmed { id: Int, number: Int, registration: Text }

// Clients share subjects, and each schema is new.
fn registration(client: Int, turn: Int) -> Text {
  "subject-{client % 20} id:long field-{client}-{turn}:int?"
}

// Each client sends its next registration when it gets a reply.
fn register_until_enough() -> List<Confirmed> {
  var sockets = Conns<Int>.new(conns.Limits {
    max_unsent_bytes: 1 << 10,
    max_connections: client_count,
    idle_timeout: 60s,
    write_timeout: 60s,
  })

  var clients = List.filled(client_count, Client {}), confirmed = List<Confirmed>()
  for key in 0..client_count {
    if not sockets.add(key, server.connect()) { panic("no room for a client") }
    send(edit sockets, key, 0)
  }

  while confirmed.size < replies_before_kill {
    sockets.wait()
    while sockets.next() is some(event) {
      :data(key, bytes) = event else panic("a connection ended")
      edit client = clients[key]
      client.input.extend(bytes)
      if not client.input.ends_with("\n") { continue }

      confirmed.push(parse_reply(client.input.utf8_lossy(), registration(key, client.sent)))
      client = Client { sent: client.sent + 1 }
      send(edit sockets, key, client.sent)
    }
  }

  confirmed
}

fn send(edit sockets: Conns<Int>, key: Int, turn: Int) {
  if sockets.send(key, "REGISTER {registration(key, turn)}\n") is not :queued {
    panic("can't send")
  }
}

fn parse_reply(reply: Str, take sent: Text) -> Confirmed {
  ["OK", id, number, "added"] = reply.words().list() else panic("{sent} gave {reply}")
  Confirmed {
    id: id.to_int() else panic("no ID"),
    number: number.to_int() else panic("no number"),
    registration: sent,
  }
}

fn main() {
  server.init()
  first = server.start()
  confirmed = register_until_enough()
  _ = exec.stop(first, :kill, 10s)

  second = server.start()
  socket = server.connect()
  for each in confirmed {
    server.expect_reply(
      socket,
      "ID {each.id}",
      "OK {each.id} {each.number} live {each.registration}",
    )
    server.expect_reply(
      socket,
      "REGISTER {each.registration}",
      "OK {each.id} {each.number} unchanged",
    )
  }

  server.expect_exit_code(3, server.serving())  // The second server has the journal.
  if exec.stop(second, :term, 10s) is not :exited(0) { panic("the server didn't stop cleanly") }

  // The journal is in one of two files.
  for half in 0..2 {
    path: Path = "{server.folder}/journal.{half}"
    var contents = io.read(path)
    if contents.size > 10_000 {
      contents[5_000] ^= 1
      io.save(path, contents)
    }
  }

  server.expect_exit_code(4, server.serving())
}
