// The log of what clients asked to change, and what came of it.
import logging
import ./answers { Answer }
import ./protocol { BadLine }
import ./schemas { Name, Number }
import ./subjects { Request }

// `retired` has the versions that a retirement deleted. They're logged even if it's unconfirmed,
// since that reply leaves them out, and so does the reply to sending it again.
pub fn log_request(
  subject: Name,
  version: Int?,
  retired: [Number],
  request: Request,
  answer: Answer,
) {
  concerned: LogLine = if version is some(number) { "{number}" } else { "all" }
  var fields: List<(LogLine, LogLine)> = [("subject", "{subject}"), ("version", concerned)]
  if not retired.is_empty() { fields.push(("versions", list_in_full(retired))) }
  match answer {
    :accepted(:version(id, _, outcome)) => {
      fields.extend([("id", "{id}"), ("outcome", "{outcome.name}")])
      logging.info(describe(request), fields)
    }
    :accepted(:mode(now, was)) => {
      fields.extend([("from", "{was.word}"), ("to", "{now.word}")])
      logging.info(describe(request), fields)
    }
    :accepted(:retired(numbers)) => {
      outcome = if numbers.is_empty() { "unchanged" } else { "deleted" }
      fields.push(("outcome", "{outcome}"))
      logging.info(describe(request), fields)
    }
    else => {
      if request is :set_mode(mode) { fields.push(("to", "{mode.word}")) }
      fields.push(("reply", "{protocol.format_answer(answer)}"))
      ending: LogLine = if answer is :unconfirmed { "unconfirmed" } else { "refused" }
      logging.warn("{describe(request)} {ending}", fields)
    }
  }
}

// This only says what's about to be tried. `log_request` says what came of it, unless the server is
// killed first.
pub fn log_pending_retirement(subject: Name, numbers: [Number]) {
  logging.info("deletion pending", [
    ("subject", "{subject}"),
    ("version", "all"),
    ("versions", list_in_full(numbers)),
  ])
}

// A text that's put in a log line is cut off at 1,000 bytes, so each number is added by itself.
fn list_in_full(numbers: [Number]) -> LogLine {
  var listed: LogLine = ""
  for at, number in numbers {
    if at > 0 { listed.add(",") }
    listed.add("{number}")
  }

  listed
}

table describe(request: Request) -> LogLine {
  :register(_)          => "registration"
  :set_mode(_)          => "mode change"
  :delete(_) or :retire => "deletion"
  :restore(_)           => "restore"
}

// The start of the line shows its command and subject. A line that has no command is left out,
// since it may be another protocol's password.
pub fn log_bad_line(line: [u8], reason: BadLine) {
  var fields: List<(LogLine, LogLine)> = [("reason", "{protocol.format_bad_line(reason)}")]
  if protocol.begins_with_command(line) {
    fields.push(("line", "{line.first_items(200).utf8_lossy()}"))
  }

  logging.warn("line refused", fields)
}
