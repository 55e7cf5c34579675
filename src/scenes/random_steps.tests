// Draws steps for the scenes that use the model.
import sim
import server/scenarios
import ../model { Shape, Step, Topic }

// The longer a history is meant to grow, the less often it's retired.
pub fn random_deletion(topic: Topic, number: model.Ordinal, highest: Int) -> Step {
  if Sim.below(highest) == 0 { :retire(topic) } else { :delete(topic, number) }
}

// Most steps are changes to one subject, so that its history grows long enough to matter.
pub fn random_step(highest: Int = 4) -> Step {
  topic: Topic = if Sim.below(4) == 0 { :users } else { :orders }
  number = model.Ordinal(1 + Sim.below(highest))
  match Sim.below(14) {
    0..=4 => :register(topic, Shape {
      a: sim.one_of(model.Slot.all),
      b: sim.one_of([model.Slot.absent, :maybe_int, :maybe_string]),
    })
    5 | 6 => :set_mode(topic, sim.one_of(model.Level.all))
    7 | 8 => random_deletion(topic, number, highest)
    9 => :restore(topic, number)
    10 => :get(topic, number)
    11 => :latest(topic)
    12 => :get_mode(topic)
    else => :by_id(number)
  }
}

pub type Steps = List<Step> where it.size <= 10

pub fn crowded(steps: [Step]) -> List<Step> { steps.map(step => step.among_first_four()) }
