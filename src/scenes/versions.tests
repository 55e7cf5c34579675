// Registering, fetching, deleting and restoring versions of flat schemas, under each mode.
import server/scenarios
import ./support { converse, send, with_server }

with scenarios

// ## Registering and fetching

test "IDs count across subjects, and version numbers within one" {
  with_server(() => {
    expect send("ann", "REGISTER orders id:long") == "OK 1 1 added"
    expect send("bo", "REGISTER users id:long") == "OK 2 1 added"
    expect send("bo", "REGISTER orders id:long note:string?") == "OK 3 2 added"
  })
}

test "an identical schema gets the ID that it already has" {
  with_server(() => converse("ann", [
    ("REGISTER orders id:long note:string?", "OK 1 1 added"),
    ("REGISTER orders id:long", "OK 2 2 added"),
    ("REGISTER orders note:string?  id:long", "OK 1 1 unchanged"),
    ("REGISTER users id:long", "OK 3 1 added"),
  ]))
}

test "a version is fetched by its ID, or by its subject and number" {
  with_server(() => converse("ann", [
    ("REGISTER users name:string", "OK 1 1 added"),
    ("REGISTER orders id:long", "OK 2 1 added"),
    ("REGISTER orders note:string? id:long", "OK 3 2 added"),
    ("ID 2", "OK 2 1 live orders id:long"),
    ("GET orders 1", "OK 2 1 live orders id:long"),
    ("GET orders latest", "OK 3 2 live orders note:string? id:long"),
    ("ID 4", "ERR missing"),
    ("ID 9223372036854775807", "ERR missing"),
    ("GET orders 3", "ERR missing"),
    ("GET Orders 1", "ERR missing"),
    ("GET refunds latest", "ERR missing"),
  ]))
}

// ## Modes

test "a version that can't read older records is refused, and uses up no ID or number" {
  with_server(() => converse("ann", [
    ("REGISTER orders id:int", "OK 1 1 added"),
    ("REGISTER orders id:int total:long", "ERR incompatible 1 2 total"),
    ("REGISTER orders id:long total:long?", "OK 2 2 added"),
    ("REGISTER orders id:int", "OK 1 1 unchanged"),
  ]))
}

test "a new version is checked against every earlier one, and not just the latest" {
  with_server(() => converse("ann", [
    ("REGISTER orders id:long note:int?", "OK 1 1 added"),
    ("REGISTER orders id:long", "OK 2 2 added"),
    ("REGISTER orders id:long note:string?", "ERR incompatible 1 3 note"),
  ]))
}

test "each subject has its own mode, which can be set before its first version" {
  with_server(() => converse("ann", [
    ("MODE orders", "OK backward"),
    ("MODE orders forward", "OK forward"),
    ("MODE orders", "OK forward"),
    ("MODE users", "OK backward"),
    ("GET orders latest", "ERR missing"),
    ("REGISTER orders id:long", "OK 1 1 added"),
    ("REGISTER orders id:long total:long", "OK 2 2 added"),
    ("REGISTER orders id:long note:string", "ERR incompatible 2 3 total"),
    ("MODE orders none", "OK none"),
    ("REGISTER orders id:bool", "OK 3 3 added"),
  ]))
}

test "a mode is only tightened if the history satisfies it" {
  with_server(() => converse("ann", [
    ("MODE orders none", "OK none"),
    ("REGISTER orders id:int", "OK 1 1 added"),
    ("REGISTER orders id:long", "OK 2 2 added"),
    ("MODE orders full", "ERR incompatible 1 2 id"),
    ("MODE orders", "OK none"),
    ("MODE orders backward", "OK backward"),
    ("MODE orders forward", "ERR incompatible 1 2 id"),
    ("MODE orders backward", "OK backward"),
  ]))
}

test "tightening looks at every pair of versions, and not just neighbors" {
  with_server(() => converse("ann", [
    ("MODE orders none", "OK none"),
    ("REGISTER orders id:long note:int?", "OK 1 1 added"),
    ("REGISTER orders id:long", "OK 2 2 added"),
    ("REGISTER orders id:long note:string?", "OK 3 3 added"),
    ("MODE orders backward", "ERR incompatible 1 3 note"),
    ("MODE orders forward", "ERR incompatible 1 3 note"),
    ("MODE orders full", "ERR incompatible 1 3 note"),
  ]))
}

// ## Deleting and restoring

test "a deleted version keeps its ID and number, and can be restored" {
  with_server(() => converse("ann", [
    ("REGISTER orders id:int", "OK 1 1 added"),
    ("REGISTER orders id:long", "OK 2 2 added"),
    ("DELETE orders 2", "OK 2 2 deleted"),
    ("DELETE orders 2", "OK 2 2 unchanged"),
    ("GET orders 2", "ERR deleted"),
    ("ID 2", "OK 2 2 deleted orders id:long"),
    ("GET orders latest", "OK 1 1 live orders id:int"),
    ("DELETE orders 1", "OK 1 1 deleted"),
    ("GET orders latest", "ERR missing"),
    ("REGISTER orders id:long?", "OK 3 3 added"),
    ("RESTORE orders 2", "OK 2 2 restored"),
    ("RESTORE orders 2", "OK 2 2 unchanged"),
    ("GET orders 2", "OK 2 2 live orders id:long"),
    ("DELETE orders 4", "ERR missing"),
    ("RESTORE users 1", "ERR missing"),
  ]))
}

test "deleting a version and restoring it doesn't get around the mode" {
  with_server(() => converse("ann", [
    ("REGISTER orders id:int", "OK 1 1 added"),
    ("DELETE orders 1", "OK 1 1 deleted"),
    ("REGISTER orders id:string", "OK 2 2 added"),
    ("RESTORE orders 1", "ERR incompatible 1 2 id"),
    ("REGISTER orders id:int", "ERR incompatible 1 2 id"),
    ("DELETE orders 2", "OK 2 2 deleted"),
    ("REGISTER orders id:int", "OK 1 1 restored"),
    ("RESTORE orders 2", "ERR incompatible 1 2 id"),
  ]))
}

test "a deleted version doesn't block a tighter mode, which then keeps it out" {
  with_server(() => converse("ann", [
    ("REGISTER orders id:int", "OK 1 1 added"),
    ("REGISTER orders id:long", "OK 2 2 added"),
    ("DELETE orders 1", "OK 1 1 deleted"),
    ("MODE orders full", "OK full"),
    ("RESTORE orders 1", "ERR incompatible 1 2 id"),
    ("MODE orders backward", "OK backward"),
    ("RESTORE orders 1", "OK 1 1 restored"),
  ]))
}
