// What the registry answers to a command, before it's put into words for the client or the log.
import ./compatibility { Mode }
import ./references { Part }
import ./registry { Found }
import ./subjects { Receipt, Refusal }

pub type Answer =
  | accepted(Receipt)
  | found(Found)
  | parts(List<Part>)
  | mode(Mode)
  | refused(Refusal)
  | not_saved    // There's no memory for the change, or the journal refused it. Nothing was done.
  | unconfirmed  // The journal couldn't be synced. A change may or may not survive.
