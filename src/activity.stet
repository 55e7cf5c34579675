// The log of what clients asked to change, and what came of it.
import logging
import ./protocol { BadLine }
import ./schemas { Name }
import ./state { Answer }
import ./subjects { Request }

pub fn log_request(subject: Name, version: Int?, request: Request, answer: Answer) {
  concerned: LogLine = if version is some(number) { "{number}" } else { "all" }
  var fields: List<(LogLine, LogLine)> = [("subject", "{subject}"), ("version", concerned)]
  match answer {
    :accepted(:version(id, _, outcome)) => {
      fields.extend([("id", "{id}"), ("outcome", "{outcome.name}")])
      logging.info(describe(request), fields)
    }
    :accepted(:mode(now, was)) => {
      fields.extend([("from", "{was.word}"), ("to", "{now.word}")])
      logging.info(describe(request), fields)
    }
    :accepted(:retired(numbers)) => {
      outcome = if numbers.is_empty() { "unchanged" } else { "deleted" }
      fields.push(("outcome", "{outcome}"))
      logging.info(describe(request), fields)
    }
    else => {
      if request is :set_mode(mode) { fields.push(("to", "{mode.word}")) }
      fields.push(("reply", "{protocol.format_answer(answer)}"))
      ending: LogLine = if answer is :unconfirmed { "unconfirmed" } else { "refused" }
      logging.warn("{describe(request)} {ending}", fields)
    }
  }
}

table describe(request: Request) -> LogLine {
  :register(_)          => "registration"
  :set_mode(_)          => "mode change"
  :delete(_) or :retire => "deletion"
  :restore(_)           => "restore"
}

// The start of the line shows its command and subject. A line that has no command is left out,
// since it may be another protocol's password.
pub fn log_bad_line(line: [u8], reason: BadLine) {
  var fields: List<(LogLine, LogLine)> = [("reason", "{protocol.format_bad_line(reason)}")]
  if protocol.begins_with_command(line) {
    fields.push(("line", "{line.first_items(200).utf8_lossy()}"))
  }

  logging.warn("line refused", fields)
}
