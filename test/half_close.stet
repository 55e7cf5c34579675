// **Rule 8.** A client that closes only its sending side still gets every reply, in order. A scene
// can't close half of a connection.
import exec
import net
import tasks
import ./support/server

fn read_to_end(socket: net.Conn) -> Text {
  var input = List<u8>()
  loop {
    match tasks.limit_waits(30s, () => Net.read(socket, edit input, 4_096)) {
      :ok(_) => {}
      :closed => return input.utf8_lossy()
      else => panic("the connection wasn't closed cleanly")
    }
  }
}

fn main() {
  server.init()
  child = server.start()
  socket = server.connect()
  requests = List.filled_by(200, at => "REGISTER s{at + 1} id:int\n").join("")
  if Net.write(socket, requests) is not :sent { panic("can't send") }
  Net.shutdown(socket)

  replies = read_to_end(socket)
  if replies != List.filled_by(200, at => "OK {at + 1} 1 added\n").join("") {
    panic("the replies were {replies}")
  }

  _ = exec.stop(child, :term, 10s)
}
