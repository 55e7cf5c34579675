// The log of what clients asked to change, and what came of it.
import logging
import ./answers { Answer }
import ./protocol { BadLine }
import ./schemas { Name, Number }
import ./subjects { Outcome, Receipt, Request, Scope }

type Fields = List<(LogLine, LogLine)>

// The scope says which versions the request was about, and the answer says what came of it. So an
// unconfirmed retirement is still logged with its versions, which its reply leaves out, as does the
// reply to sending it again.
pub fn log_request(subject: Name, scope: Scope, request: Request, answer: Answer) {
  var fields = scope_fields(subject, scope)
  if answer is :accepted(receipt) {
    fields.append(outcome_fields(receipt))
    logging.info(describe(request), fields)
    return
  }

  if request is :set_mode(mode) { fields.push(("to", "{mode.word}")) }
  fields.push(("reply", "{protocol.format_answer(answer)}"))
  ending: LogLine = if answer is :unconfirmed { "unconfirmed" } else { "refused" }
  logging.warn("{describe(request)} {ending}", fields)
}

// This only says what's about to be tried. `log_request` says what came of it, unless the server is
// killed first.
pub fn log_pending_retirement(subject: Name, numbers: [Number]) {
  logging.info("deletion pending", scope_fields(subject, :all(numbers)))
}

fn scope_fields(subject: Name, scope: Scope) -> Fields {
  var fields: Fields = [("subject", "{subject}")]
  match scope {
    :one(number) => fields.push(("version", "{number}"))
    :all([]) => fields.push(("version", "all"))
    :all(deleted) => fields.extend([("version", "all"), ("versions", list_in_full(deleted))])
  }

  fields
}

fn outcome_fields(receipt: Receipt) -> Fields {
  match receipt {
    :version(id, _, outcome) => [("id", "{id}"), ("outcome", "{outcome.name}")]
    :mode(now, was) => [("from", "{was.word}"), ("to", "{now.word}")]
    :retired([]) => [("outcome", "{Outcome.unchanged.name}")]
    :retired(_) => [("outcome", "{Outcome.deleted.name}")]
  }
}

// A text that's put in a log line is cut off at 1,000 bytes, so each number is added by itself.
fn list_in_full(numbers: [Number]) -> LogLine {
  var listed: LogLine = ""
  for at, number in numbers {
    if at > 0 { listed.add(",") }
    listed.add("{number}")
  }

  listed
}

table describe(request: Request) -> LogLine {
  :register(_)          => "registration"
  :set_mode(_)          => "mode change"
  :delete(_) or :retire => "deletion"
  :restore(_)           => "restore"
}

// The start of the line shows its command and subject. A line that has no command is left out,
// since it may be another protocol's password.
pub fn log_bad_line(line: [u8], reason: BadLine) {
  var fields: Fields = [("reason", "{protocol.format_bad_line(reason)}")]
  if protocol.begins_with_command(line) {
    fields.push(("line", "{line.first_items(200).utf8_lossy()}"))
  }

  logging.warn("line refused", fields)
}
