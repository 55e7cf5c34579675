// Clients that act at once have to get the replies that the model gives for some order of their
// requests.
import concurrency_check { Call, Timing }
import tasks
import server/scenarios { wait }
import ../model { Link, Model, Shape, Step, without_conflict }
import ./random_steps { Steps, crowded, random_step }
import ./support { converse, restart_after, send, with_server }

with scenarios

// ## Recording and checking the turns

type Turn = Call<Step, Text>

// Takes each step on a new connection, since a fault may have ended the last one. A turn has no
// result if the client can't tell whether it happened.
fn take_turns(client: Str, steps: [Step]) -> List<Turn> {
  var turns = List<Turn>()
  for at, next in steps {
    turns.push(concurrency_check.call_or_unknown(next, Timing { gaps: [0s, 0s, 1ms] }, step => {
      // A simulation may cancel this closure, and a scene gives up if one of its waits is canceled.
      reply = without_conflict(tasks.uncanceled(1m, () => send("{client}-{at}", step.line())))
      if reply == "" or reply == "ERR unconfirmed" { none } else { reply }
    }))
  }

  turns
}

fn take_turns_at_once(plans: [List<Step>]) -> List<List<Turn>> {
  tasks.map_index(plans.size, i => take_turns("client-{i}", plans[i]))
}

// Cuts the power, and then reads back what the server replays. Some order of all the turns has to
// explain both what the clients were told and what was read back.
fn expect_one_order_after_replay(take history: List<List<Turn>>) {
  restart_after(:power_loss)
  var audit: List<Step> = [:get_mode(:orders), :get_mode(:users), :latest(:orders), :latest(:users)]
  for id in 1..=4 { audit.push(:by_id(id)) }
  read_back = take_turns("auditor", audit)
  expect read_back.all(turn => turn.result is not none)
  history.push(read_back)

  violation = concurrency_check.find_violation(
    Model {},
    concurrency_check.merge(history),
    (expected, turn) => turn.result == "ERR not_saved" or turn.result == expected.run(turn.request),
  )
  expect violation is none
}

fn expect_all_answered(history: [List<Turn>]) {
  for turns in history {
    expect turns.all(turn => turn.result is some(reply) and reply != "ERR not_saved")
  }
}

// ## Registrations and modes

const narrow = Shape { a: :int, b: :absent }
const wide = Shape { a: :long, b: :absent }
const wordy = Shape { a: :maybe_string, b: :absent }

test "registrations that race match some order of the same calls, and so does their replay" {
  with_server(() => {
    history = simulate(only: [], () => take_turns_at_once([
      [:register(:orders, narrow), :register(:users, wide)],
      [:register(:orders, narrow), :register(:orders, wide)],
      [:register(:orders, wordy), :register(:users, narrow)],
      [:set_mode(:orders, :full), :by_id(2)],
    ]))
    expect_all_answered(history)
    expect_one_order_after_replay(history)
  })
}

test "any commands that race match some order of the same calls" (opening: Steps) {
  with_server(() => {
    opened = take_turns("opener", crowded(opening))
    plans = List.filled_by(3, _ => List.filled_by(4, _ => random_step()))
    history = [opened] + take_turns_at_once(plans)
    expect_all_answered(history)
    expect_one_order_after_replay(history)
  })
}

// This runs many times, with a crash, a power loss, a full disk or a failed sync at each write and
// sync in turn.
test "whatever fails, a replay keeps all that racing clients were told" {
  with_server(() => {
    opened = take_turns("opener", [:register(:users, narrow)])
    raced = simulate(() => take_turns_at_once([
      [:register(:orders, narrow), :delete(:users, 1)],
      [:register(:users, wide), :set_mode(:orders, :full)],
      [:by_id(2), :by_id(3)],
    ]))

    // A failed sync can leave bytes that only look saved, so this writes after them.
    wait(1m)
    closed = take_turns("closer", [:register(:orders, narrow), :set_mode(:users, :off)])
    expect_all_answered([opened, closed])
    expect_one_order_after_replay([opened, closed] + raced)
  })
}

// ## References

test "if a part is named and deleted at the same moment, just one of the two goes through" {
  with_server(() => {
    expect send("ann", "REGISTER part x:int") == "OK 1 1 added"
    (named, deleted) = simulate(
      only: [],
      () => tasks.all(
        () => send("bo", "REGISTER whole p:part@1"),
        () => send("cy", "DELETE part 1"),
      ),
    )
    expect (named[..], deleted[..]) is ("OK 2 1 added", "ERR in_use whole 1")
      | ("ERR deleted_reference part 1", "OK 1 1 deleted")
  })
}

const whole = Shape { a: :absent, b: :absent, c: Link { topic: :users, number: 1 } }

test "clients that name, delete and restore the same parts match some order of the same calls" {
  with_server(() => {
    opened = take_turns("opener", [
      :register(:users, narrow),
      :register(:orders, whole),
      :delete(:orders, 1),
    ])
    history = [opened] + simulate(only: [], () => take_turns_at_once([
      [:restore(:orders, 1), :delete(:orders, 1)],
      [:delete(:users, 1), :restore(:users, 1)],
      [:register(:orders, Shape { ..whole, a: :maybe_int }), :refs(3)],
      [:register(:orders, whole), :delete(:users, 1)],
    ]))
    expect_all_answered(history)
    expect_one_order_after_replay(history)
  })
}

test "whatever fails while a part is named and deleted, no live version names a deleted one" {
  with_server(() => {
    opened = take_turns("opener", [:register(:users, narrow)])
    raced = simulate(() => take_turns_at_once([
      [:register(:orders, whole), :delete(:orders, 1)],
      [:delete(:users, 1), :delete(:users, 1)],
    ]))

    wait(1m)
    closed =
      take_turns("closer", [:set_mode(:users, :off), :restore(:orders, 1), :delete(:users, 1)])
    expect_all_answered([opened, closed])
    expect_one_order_after_replay([opened, closed] + raced)
    expect not send("ann", "GET orders 1").starts_with("OK")
      or send("ann", "GET users 1").starts_with("OK")
  })
}

// ## Retirements

test "a version that's registered as its subject is retired is either deleted and listed, or live" {
  with_server(() => {
    converse("ann", [
      ("REGISTER orders id:int", "OK 1 1 added"),
      ("DELETE orders all", "OK deleted 1"),
      ("REGISTER orders id:string", "OK 2 2 added"),
    ])

    (added, retired) = simulate(
      only: [],
      () => tasks.all(
        () => send("cy", "REGISTER orders id:bytes"),
        () => send("di", "DELETE orders all"),
      ),
    )
    expect added == "OK 3 3 added"
    expect (retired[..], send("ann", "GET orders latest")[..]) is ("OK deleted 2 3", "ERR missing")
      | ("OK deleted 2", "OK 3 3 live orders id:bytes")
    expect send("ann", "GET orders 2") == "ERR deleted"
  })
}

const three_orders: List<Step> = [
  :register(:orders, narrow),
  :register(:orders, wide),
  :register(:orders, Shape { ..wide, b: :maybe_int }),
]

test "clients that retire, name and restore a subject match some order of the same calls" {
  with_server(() => {
    opened = take_turns("opener", three_orders)
    user = Shape { ..whole, c: Link { topic: :orders, number: 2 } }
    history = [opened] + simulate(only: [], () => take_turns_at_once([
      [:retire(:orders), :retire(:orders)],
      [:register(:users, user), :retire(:users)],
      [:restore(:orders, 2), :retire(:orders)],
      [:get(:orders, 1), :get(:orders, 3), :latest(:orders)],
    ]))
    expect_all_answered(history)
    expect_one_order_after_replay(history)
  })
}

// This runs many times, with a crash, a power loss, a full disk or a failed sync at each write and
// sync in turn.
test "whatever fails, a subject is retired whole or not at all" {
  with_server(() => {
    opened = take_turns("opener", three_orders + [:register(:users, narrow)])
    raced = simulate(() => take_turns_at_once([
      [:retire(:orders)],
      [:get(:orders, 1), :get(:orders, 3), :latest(:orders)],
    ]))

    wait(1m)
    closed = take_turns("closer", [:set_mode(:users, :off)])
    expect_all_answered([opened, closed])
    expect_one_order_after_replay([opened, closed] + raced)
    expect send("ann", "DELETE orders all") is "OK deleted 1 2 3" | "OK unchanged"
  })
}
