// Opens connections until the server has no room for another. That one has to be told so, and the
// others have to go on working.
import exec
import net
import tasks
import ./support/server

fn expect_closed(socket: net.Conn) {
  var input = List<u8>()
  ending = tasks.limit_waits(30s, () => Net.read(socket, edit input, 1))
  if ending is not :closed | :malformed { panic("the refused connection wasn't closed") }
}

// Returns the connections that were served before one was refused. The nth registers the ID n.
fn connect_until_busy() -> List<net.Conn> {
  var served = List<net.Conn>()

  // Under 64M, there's room for no more than 256 of the longest lines.
  for n in 1..=257 {
    socket = server.connect()
    reply = server.ask(socket, "REGISTER subject-{n} id:int")
    if reply == "ERR busy" {
      expect_closed(socket)
      return served
    }

    if reply != "OK {n} 1 added" { panic("connection {n} got {reply}") }
    served.push(socket)
  }

  panic("no connection was refused")
}

// A client that leaves makes room, once the server has noticed.
fn expect_room_for_another(next_id: Int) {
  for _ in 0..100 {
    reply = server.ask(server.connect(), "REGISTER subject-{next_id} id:int")
    if reply == "OK {next_id} 1 added" { return }
    if reply != "ERR busy" { panic("after a client left, a new one got {reply}") }
    _ = tasks.sleep(100ms)
  }

  panic("a client that left made no room")
}

fn main() {
  server.init()
  child = server.start("64M", time_limit: 30s)
  var served = connect_until_busy()
  if served.size < 64 { panic("only {served.size} connections were served") }

  // Nobody was evicted, and the refused client's request wasn't run.
  next_id = served.size + 1
  for socket in served { server.expect_reply(socket, "ID {next_id}", "ERR missing") }

  _ = served.pop()
  expect_room_for_another(next_id)
  _ = exec.stop(child, :term, 10s)
}
