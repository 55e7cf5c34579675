// The registry that all connections share. No other task runs during one of its methods, so each
// request is judged and applied in one step.
import ./compatibility { Mode }
import ./registry { Found, Query, Registry }
import ./schemas { Name }
import ./subjects { Receipt, Refusal, Request }

pub shared port Shared = State { submit, find, mode }

pub type State { registry: Registry }

pub fn State.new() -> State { State { registry: Registry.new() } }

pub type Answer = accepted(Receipt) | found(Found) | mode(Mode) | refused(Refusal)

pub fn State.submit(edit self, subject: Name, request: Request) -> Answer {
  decision = @registry.decide(subject, request) catch refusal { return :refused(refusal) }
  if decision.change is some(change) { @registry.apply(subject, change) }
  :accepted(decision.receipt)
}

pub fn State.find(self, query: Query) -> Answer {
  :found(@registry.find(query) catch refusal { return :refused(refusal) })
}

pub fn State.mode(self, subject: Name) -> Answer { :mode(@registry.mode(subject)) }
