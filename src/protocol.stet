// The wire protocol, which README.md describes. A request is one line, and so is its reply.
import ./answers { Answer }
import ./compatibility { Mode }
import ./history { Conflict, Id }
import ./registry { Found, Query }
import ./schemas { Name, Number }
import ./subjects { Refusal, Request }

pub const max_line_size = 256 << 10  // This has room for the largest schema.

pub type Command =
  | submit(subject: Name, request: Request)
  | find(Query)
  | list_parts(Id)
  | get_mode(subject: Name)

pub type BadLine =
  | line_too_long
  | unknown_command
  | bad_arguments
  | bad_subject
  | bad_number
  | bad_mode
  | bad_schema(schemas.Invalid)

pub fn parse(line: [u8]) -> Command {
  words = (line.utf8() else fail BadLine.unknown_command).words().list()
  match words {
    ["REGISTER", subject, ..] =>
      :submit(parse_subject(subject), :register(parse_schema(words[2..])))
    ["GET", subject, "latest"] => :find(:latest(parse_subject(subject)))
    ["GET", subject, number] => :find(:by_number(parse_subject(subject), parse_number(number)))
    ["ID", id] => :find(:by_id(parse_number(id)))
    ["REFS", id] => :list_parts(parse_number(id))
    ["MODE", subject] => :get_mode(parse_subject(subject))
    ["MODE", subject, mode] => :submit(parse_subject(subject), :set_mode(parse_mode(mode)))
    ["DELETE", subject, "all"] => :submit(parse_subject(subject), :retire)
    ["DELETE", subject, number] => :submit(parse_subject(subject), :delete(parse_number(number)))
    ["RESTORE", subject, number] => :submit(parse_subject(subject), :restore(parse_number(number)))
    _ if begins_with_command(line) => fail BadLine.bad_arguments
    else => fail BadLine.unknown_command
  }
}

pub fn begins_with_command(line: [u8]) -> Bool {
  line.words().first() is some("REGISTER" | "GET" | "ID" | "REFS" | "MODE" | "DELETE" | "RESTORE")
}

fn parse_subject(word: Str) -> Name { Name.of(word) else fail BadLine.bad_subject }

fn parse_number(word: Str) -> Number { schemas.parse_number(word) else fail BadLine.bad_number }

fn parse_mode(word: Str) -> Mode {
  Mode.all.first_where(mode => mode.word == word) else fail BadLine.bad_mode
}

fn parse_schema(words: [Str]) -> schemas.Schema {
  schemas.parse(words) catch reason { fail BadLine.bad_schema(reason) }
}

pub fn format_answer(answer: Answer) -> Text {
  match answer {
    :accepted(:version(id, number, outcome)) => "OK {id} {number} {outcome.name}"
    :accepted(:mode(mode, _)) | :mode(mode) => "OK {mode.word}"
    :accepted(:retired([])) => "OK unchanged"
    :accepted(:retired(numbers)) => "OK deleted" + numbers.map(number => " {number}").join("")
    :found(Found { subject, number, version }) => {
      status = if version.is_live { "live" } else { "deleted" }
      var reply = "OK {version.id} {number} {status} {subject} "
      schemas.write_fields(edit reply, version.schema)
      reply
    }
    :parts(parts) =>
      "OK" + parts.map(each => " {each.id}={schemas.format_reference(each.reference)}").join("")
    :refused(refusal) => "ERR {format_refusal(refusal)}"
    :not_saved => "ERR not_saved"
    :unconfirmed => "ERR unconfirmed"
  }
}

fn format_refusal(refusal: Refusal) -> Text {
  match refusal {
    :missing => "missing"
    :deleted => "deleted"
    :incompatible(Conflict { older, newer, path }) =>
      "incompatible {older} {newer} {path.join("/")}"
    :too_many_versions => "too_many_versions"
    :too_large(excess) => excess.name
    :missing_reference(named) => "missing_reference {named.subject} {named.number}"
    :in_use(user) => "in_use {user.subject} {user.number}"
    :deleted_reference(named) => "deleted_reference {named.subject} {named.number}"
  }
}

pub fn format_bad_line(reason: BadLine) -> Text {
  match reason {
    :line_too_long => "line_too_long"
    :unknown_command => "unknown_command"
    :bad_arguments => "bad_arguments"
    :bad_subject => "bad_subject"
    :bad_number => "bad_number"
    :bad_mode => "bad_mode"
    :bad_schema(invalid) => invalid.name
  }
}
