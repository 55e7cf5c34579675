import ./history { Id, Version }

test "a request is read with the subject and the number that it has" (
  subject: Name,
  number: Number,
) {
  expect parse("GET {subject} {number}") == :find(:by_number(subject, number))
  expect parse("GET {subject} latest") == :find(:latest(subject))
  expect parse("ID {number}") == :find(:by_id(number))
  expect parse("REFS {number}") == :list_parts(number)
  expect parse("DELETE {subject} {number}") == :submit(subject, :delete(number))
  expect parse("DELETE {subject} all") == :submit(subject, :retire)
  expect parse("RESTORE {subject} {number}") == :submit(subject, :restore(number))
  expect parse("MODE {subject}") == :get_mode(subject)
  expect parse("MODE {subject} none") == :submit(subject, :set_mode(:unchecked))
}

test "a reply has the ID and the numbers of its answer" (id: Id, number: Number, name: Name) {
  expect format_answer(:accepted(:version(id, number, :added))) == "OK {id} {number} added"

  version = Version { id, schema: schemas.parse(["{name}:int?"]), is_live: false }
  expect format_answer(:found(Found { subject: name, number, version }))
    == "OK {id} {number} deleted {name} {name}:int?"

  conflict = Conflict { older: id, newer: number, path: [name] }
  expect format_answer(:refused(:incompatible(conflict))) == "ERR incompatible {id} {number} {name}"
}

test "a name has only ASCII letters, digits, `_`, `-` and `.`" {
  allowed = "abcdefghijklmnopqrstuvwxyzABCDEFGHIJKLMNOPQRSTUVWXYZ0123456789_-."
  byte = u8(each(0..=255))
  expect (parse(concat(["GET a", [byte], "z 1"])) succeeds) == allowed.bytes.has(byte)
  expect (parse(concat(["REGISTER s a", [byte], "z:int"])) succeeds) == allowed.bytes.has(byte)
}

test "a subject's name has at most 128 bytes" {
  name = "n".repeat(128)
  expect parse("MODE {name}") succeeds
  expect parse("MODE {name}n") fails :bad_subject
}

test "a line that's empty, in lower case or not text isn't a command" {
  expect parse(each("", " ", "id 1")) fails :unknown_command
  expect parse(concat(["ID 1", [0xff]])) fails :unknown_command
}
