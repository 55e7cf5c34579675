// One client at a time has to get the replies that the plain model gives.
import sim
import server/scenarios
import ../model { Link, Model, Shape, Step, Topic, without_conflict }
import ./random_steps { Steps, crowded, random_deletion, random_step }
import ./support { Ending, pipeline, restart_after, send, with_server }

with scenarios

test "the server agrees with the model, across restarts" (opening: Steps, ending: Ending) {
  with_server(() => {
    var expected = Model {}
    for round in 0..3 {
      steps = if round == 0 { crowded(opening) } else { List.filled_by(25, _ => random_step()) }
      for step in steps {
        line = step.line()
        expect (line, without_conflict(send("client-{round}", line))) == (line, expected.run(step))
      }

      restart_after(ending)
    }
  })
}

fn expect_agreement(connection: Str, edit expected: Model, steps: [Step]) {
  replies = pipeline(connection, steps.map(step => step.line()))
  expect replies.size == steps.size
  for at, step in steps {
    expect (step.line(), without_conflict(replies[at])) == (step.line(), expected.run(step))
  }
}

// One subject starts with all 36 schemas and no mode. The other has those that its mode admits.
fn long_opening(level: model.Level) -> List<Step> {
  var steps: List<Step> = [:set_mode(:orders, :off), :set_mode(:users, level)]
  for a in model.Slot.all {
    for b in model.Slot.all {
      steps.extend([:register(:orders, Shape { a, b }), :register(:users, Shape { a, b })])
    }
  }

  steps
}

test "a long history agrees with the model in full, before and after each restart" (
  level: model.Level,
  ending: Ending,
) {
  with_server(() => {
    var expected = Model {}
    expect_agreement("opener", edit expected, long_opening(level))
    for round in 0..2 {
      expect_agreement("writer-{round}", edit expected, List.filled_by(80, _ => random_step(38)))
      expect_agreement("writer-{round}", edit expected, expected.audit())
      restart_after(ending)
      expect_agreement("auditor-{round}", edit expected, expected.audit())
    }
  })
}

// Most schemas name a version, and few break a mode in their own fields, so that it comes down to
// what's inside.
fn random_nested_step(highest: Int) -> Step {
  topic = sim.one_of(Topic.all)
  number = model.Ordinal(1 + Sim.below(highest))
  match Sim.below(12) {
    0..=5 => {
      link = Link {
        topic: sim.one_of(Topic.all),
        number,
        is_list: Sim.below(8) == 0,
        is_optional: Sim.below(8) > 0,
      }

      a = sim.one_of([model.Slot.absent, :absent, :maybe_int, :maybe_long])
      :register(topic, Shape { a, b: :absent, c: if Sim.below(4) > 0 { link } else { none } })
    }
    6 => :set_mode(topic, sim.one_of(model.Level.all))
    7..=9 => random_deletion(topic, number, highest)
    10 => :restore(topic, number)
    else => :refs(number)
  }
}

test "records inside records agree with the model in full, before and after each restart" (
  levels: (model.Level, model.Level),
  ending: Ending,
) {
  with_server(() => {
    var expected = Model {}
    expect_agreement("opener", edit expected, [
      :set_mode(:orders, levels.0),
      :set_mode(:users, levels.1),
    ])
    for round in 0..2 {
      steps = List.filled_by(60, at => random_nested_step(2 + (60 * round + at) / 12))
      expect_agreement("writer-{round}", edit expected, steps)
      restart_after(ending)
      expect_agreement("auditor-{round}", edit expected, expected.audit())
    }
  })
}
