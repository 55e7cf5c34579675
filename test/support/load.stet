// Fills the server's memory, and keeps the server busy. Each schema has a subject of its own, which
// is named for its ID.
import tasks
import ./server

pub const smallest_limit = 64  // MiB

pub fn schema(field_count: Size, name_size: Size, holds: Str = "int") -> Text {
  List.filled_by(field_count, at => "{"{at}".pad_start(name_size, 'f')}:{holds}").join(" ")
}

pub const large = schema(1_000, 128)

// Registers the schema from the ID `first` on, until memory is full or it has reached `last`.
// Returns the highest ID.
pub fn add_subjects(fields: Str, first: Int = 1, last: Int = 1_000_000) -> Int {
  socket = server.connect()
  for id in first..=last {
    reply = server.ask(socket, "REGISTER s{id} {fields}")
    if reply == "ERR not_saved" { return id - 1 }
    if reply != "OK {id} 1 added" { panic("registration {id} gave {reply}") }
  }

  last
}

pub fn expect_to_fetch(fields: Str, first: Int, last: Int) {
  if last < first { panic("nothing was registered") }
  socket = server.connect()
  for id in first..=last {
    server.expect_reply(socket, "ID {id}", "OK {id} 1 live s{id} {fields}")
  }
}

// Each client keeps sending requests about the IDs up to `last`, and connects again when it's reset
// or turned away. Returns five seconds after they've left.
pub fn busy_spell(client_count: Size, length: Duration, last: Int, request: fn(Int) -> Text) {
  end = Clock.monotonic() + length
  tasks.each_index(client_count, _ => {
    while Clock.monotonic() < end {
      socket = server.connect()
      while Clock.monotonic() < end {
        reply = server.ask(socket, request(1 + Random.below(last))) catch _ { break }
        if reply == "ERR busy" { break }
      }
    }
  })

  _ = tasks.sleep(5s)
}

// More clients than the server has room for, with the longest lines and replies. It changes
// nothing.
pub fn worst_spell(last: Int) {
  busy_spell(200, 3s, last, id => match Random.below(3) {
    0 => "ID {id}"
    1 => "REGISTER s{id} {large} one_too_many:int"
    else => "REGISTER s{id}{" a".repeat(131_000)}"
  })
}
