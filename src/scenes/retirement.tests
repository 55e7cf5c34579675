// `DELETE subject all`. Its log is tested in log.tests, and its races in races.tests.
import server/scenarios { set_disk_fault, wait }
import ./support { Ending, converse, pipeline, restart_after, send, with_server }

with scenarios

test "a subject is retired in one request, and its versions come back one at a time" {
  with_server(() => {
    converse("ann", [
      ("REGISTER orders id:int", "OK 1 1 added"),
      ("REGISTER orders id:long", "OK 2 2 added"),
      ("REGISTER users name:string", "OK 3 1 added"),
      ("REGISTER orders id:long note:string?", "OK 4 3 added"),
      ("DELETE orders 2", "OK 2 2 deleted"),
      ("DELETE orders all", "OK deleted 1 3"),
      ("DELETE orders all", "OK unchanged"),
    ])

    restart_after(each(Ending.all))
    converse("bo", [
      ("GET orders latest", "ERR missing"),
      ("GET orders 1", "ERR deleted"),
      ("ID 4", "OK 4 3 deleted orders id:long note:string?"),
      ("GET users latest", "OK 3 1 live users name:string"),
      ("RESTORE orders 3", "OK 4 3 restored"),
      ("GET orders 1", "ERR deleted"),
      ("REGISTER orders id:int", "OK 1 1 restored"),
      ("DELETE orders all", "OK deleted 1 3"),
      ("REGISTER orders id:string", "OK 5 4 added"),
      ("RESTORE orders 1", "ERR incompatible 1 4 id"),
    ])
  })
}

test "a retired subject keeps its mode, and one with no versions is missing" {
  with_server(() => converse("ann", [
    ("REGISTER users name:string", "OK 1 1 added"),
    ("MODE users full", "OK full"),
    ("DELETE users all", "OK deleted 1"),
    ("MODE users", "OK full"),
    ("MODE empty none", "OK none"),
    ("DELETE empty all", "ERR missing"),
    ("DELETE nobody all", "ERR missing"),
  ]))
}

test "only `DELETE subject all`, written just so, retires anything" {
  with_server(() => converse("ann", [
    ("REGISTER orders id:string", "OK 1 1 added"),
    ("DELETE orders", "ERR bad_arguments"),
    ("DELETE all", "ERR bad_arguments"),
    ("DELETE orders all 4", "ERR bad_arguments"),
    ("DELETE orders ALL", "ERR bad_number"),
    ("RESTORE orders all", "ERR bad_number"),
    ("GET orders all", "ERR bad_number"),
    ("GET orders latest", "OK 1 1 live orders id:string"),
  ]))
}

test "a subject of 1,000 versions is retired at once, and is still full" {
  with_server(() => {
    expect send("ann", "REGISTER orders id:string") == "OK 1 1 added"
    expect send("ann", "MODE big none") == "OK none"
    expect pipeline("ann", List.filled_by(1_000, at => "REGISTER big f{at + 1}:int"))
      == List.filled_by(1_000, at => "OK {at + 2} {at + 1} added")

    converse("ann", [
      ("DELETE big all", "OK deleted {List.filled_by(1_000, at => "{at + 1}").join(" ")}"),
      ("REGISTER big g:int", "ERR too_many_versions"),
      ("REGISTER orders id:bytes", "OK 1002 2 added"),
    ])
  })
}

test "a retirement that the disk has no room for deletes nothing" {
  with_server(() => {
    expect send("ann", "REGISTER orders id:int") == "OK 1 1 added"
    expect send("ann", "REGISTER orders id:long") == "OK 2 2 added"
    set_disk_fault(:full)
    expect send("ann", "DELETE orders all") == "ERR not_saved"

    set_disk_fault(:ok)
    wait(5s)
    if each(false, true) { restart_after(:kill) }
    expect send("bo", "DELETE orders all") == "OK deleted 1 2"
  })
}

// ## Subjects that are in use

test "a subject can't be retired while another's live version names it, and nothing is deleted" {
  with_server(() => {
    converse("ann", [
      ("REGISTER item sku:string", "OK 1 1 added"),
      ("REGISTER item sku:string was:item@1?", "OK 2 2 added"),
      ("REGISTER item sku:bytes", "OK 3 3 added"),
      ("REGISTER orders items:[item@2]", "OK 4 1 added"),
      ("REGISTER carts first:item@1", "OK 5 1 added"),
      ("REGISTER wishes last:item@3", "OK 6 1 added"),
      ("DELETE item all", "ERR in_use orders 1"),
      ("DELETE orders all", "OK deleted 1"),
    ])

    restart_after(each(Ending.all))
    converse("bo", [
      ("DELETE item all", "ERR in_use carts 1"),
      ("DELETE carts 1", "OK 5 1 deleted"),
      ("DELETE item all", "ERR in_use wishes 1"),
      ("DELETE wishes all", "OK deleted 1"),
      ("DELETE item all", "OK deleted 1 2 3"),
      ("RESTORE orders 1", "ERR deleted_reference item 2"),
      ("REFS 4", "OK 1=item@1 2=item@2"),
    ])
  })
}

test "of two subjects that name each other, neither can be retired until one lets go" {
  with_server(() => converse("ann", [
    ("REGISTER a x:int", "OK 1 1 added"),
    ("REGISTER b y:a@1", "OK 2 1 added"),
    ("REGISTER a x:int z:b@1?", "OK 3 2 added"),
    ("DELETE a all", "ERR in_use b 1"),
    ("DELETE b all", "ERR in_use a 2"),
    ("DELETE a 2", "OK 3 2 deleted"),
    ("DELETE b all", "OK deleted 1"),
    ("DELETE a all", "OK deleted 1"),
  ]))
}

test "a subject's own references don't stop it from being retired" {
  with_server(() => converse("ann", [
    ("REGISTER node id:int", "OK 1 1 added"),
    ("REGISTER node id:int next:node@1?", "OK 2 2 added"),
    ("DELETE node 1", "ERR in_use node 2"),
    ("DELETE node all", "OK deleted 1 2"),
    ("RESTORE node 2", "ERR deleted_reference node 1"),
    ("RESTORE node 1", "OK 1 1 restored"),
    ("RESTORE node 2", "OK 2 2 restored"),
  ]))
}
