// Schemas with lists, and with references to other versions.
import server/scenarios
import ./support { Ending, converse, restart_after, send, with_server }

with scenarios

// ## Registering and fetching

test "an order with its parts is registered, and fetched unexpanded after a restart" {
  with_server(() => {
    converse("ann", [
      ("REGISTER address city:string zip:int", "OK 1 1 added"),
      ("REGISTER item sku:string qty:int", "OK 2 1 added"),
      ("REGISTER orders id:long ship:address@1 items:[item@1] tags:[string]?", "OK 3 1 added"),
      ("REGISTER orders tags:[string]? items:[item@01] ship:address@1 id:long", "OK 3 1 unchanged"),
      ("GET orders 1", "OK 3 1 live orders id:long ship:address@1 items:[item@1] tags:[string]?"),
      ("REFS 3", "OK 1=address@1 2=item@1"),
      ("REFS 1", "OK"),
      ("REFS 4", "ERR missing"),
    ])

    restart_after(each(Ending.all))
    expect send("bo", "ID 3")
      == "OK 3 1 live orders id:long ship:address@1 items:[item@1] tags:[string]?"
  })
}

test "references to different versions make different schemas, even if their fields are the same" {
  with_server(() => converse("ann", [
    ("REGISTER item qty:int", "OK 1 1 added"),
    ("REGISTER twin qty:int", "OK 2 1 added"),
    ("MODE orders full", "OK full"),
    ("REGISTER orders one:item@1", "OK 3 1 added"),
    ("REGISTER orders one:twin@1", "OK 4 2 added"),
  ]))
}

test "a part may have parts of its own, which REFS lists and the mode protects" {
  with_server(() => converse("ann", [
    ("REGISTER address city:string zip:int", "OK 1 1 added"),
    ("REGISTER item sku:string qty:int", "OK 2 1 added"),
    ("REGISTER orders id:long ship:address@1 items:[item@1] tags:[string]?", "OK 3 1 added"),
    ("REGISTER item sku:string qty:long", "OK 4 2 added"),
    ("REGISTER orders id:long items:[item@2] tags:[bytes]? bill:address@1?", "OK 5 2 added"),
    ("REGISTER batch next:batch@1?", "ERR missing_reference batch 1"),
    ("REGISTER batch all:[orders@latest]", "ERR bad_field"),
    ("REGISTER batch all:[orders@0]", "ERR bad_field"),
    ("REGISTER batch all:[orders@2] from:address@1", "OK 6 1 added"),
    ("REFS 6", "OK 1=address@1 4=item@2 5=orders@2"),
    ("REGISTER batch all:[orders@1]", "ERR incompatible 1 2 all/ship"),
  ]))
}

// ## Modes

test "a list's items may widen but not narrow, and an optional record may be added" {
  with_server(() => converse("ann", [
    ("REGISTER address city:string zip:int", "OK 1 1 added"),
    ("REGISTER item sku:string qty:int", "OK 2 1 added"),
    ("REGISTER orders id:long ship:address@1 items:[item@1] tags:[string]?", "OK 3 1 added"),
    ("REGISTER item sku:string qty:long", "OK 4 2 added"),
    ("REGISTER orders id:long items:[item@2] tags:[bytes]? bill:address@1?", "OK 5 2 added"),
    ("REGISTER orders id:long items:[item@1]", "ERR incompatible 2 3 items/qty"),
    ("REGISTER orders id:long tags:[string]?", "ERR incompatible 2 3 tags"),
  ]))
}

test "a reference is judged by its fields, whatever its subject and that subject's mode are" {
  with_server(() => converse("ann", [
    ("REGISTER address city:string zip:int", "OK 1 1 added"),
    ("MODE address none", "OK none"),
    ("REGISTER address city:string zip:string", "OK 2 2 added"),
    ("REGISTER users home:address@1?", "OK 3 1 added"),
    ("REGISTER users home:address@2?", "ERR incompatible 1 2 home/zip"),
    ("REGISTER users home:[address@1]?", "ERR incompatible 1 2 home"),
    ("REGISTER users home:bytes?", "ERR incompatible 1 2 home"),
    ("REGISTER town city:string", "OK 4 1 added"),
    ("REGISTER users home:town@1?", "OK 5 2 added"),
  ]))
}

test "an inner field that comes back with another type blocks a tighter mode, and a restore" {
  with_server(() => converse("ann", [
    ("REGISTER address city:string zip:int", "OK 1 1 added"),
    ("REGISTER users home:address@1?", "OK 2 1 added"),
    ("REGISTER town city:string", "OK 3 1 added"),
    ("REGISTER users home:town@1?", "OK 4 2 added"),
    ("REGISTER town city:string zip:string?", "OK 5 2 added"),
    ("MODE users none", "OK none"),
    ("REGISTER users home:town@2?", "OK 6 3 added"),
    ("MODE users backward", "ERR incompatible 1 3 home/zip"),
    ("DELETE users 1", "OK 2 1 deleted"),
    ("MODE users backward", "OK backward"),
    ("RESTORE users 1", "ERR incompatible 1 3 home/zip"),
  ]))
}

test "a record that's dropped and comes back is checked against the last one that was there" {
  with_server(() => converse("ann", [
    ("REGISTER narrow qty:int", "OK 1 1 added"),
    ("REGISTER wide qty:long", "OK 2 1 added"),
    ("REGISTER small items:[narrow@1]", "OK 3 1 added"),
    ("REGISTER large items:[wide@1]", "OK 4 1 added"),
    ("MODE orders none", "OK none"),
    ("REGISTER orders id:int box:small@1?", "OK 5 1 added"),
    ("REGISTER orders id:int", "OK 6 2 added"),
    ("REGISTER orders id:int box:large@1?", "OK 7 3 added"),
    ("MODE orders forward", "ERR incompatible 1 3 box/items/qty"),
    ("MODE orders full", "ERR incompatible 1 3 box/items/qty"),
    ("MODE orders backward", "OK backward"),
    ("DELETE orders 3", "OK 7 3 deleted"),
    ("MODE orders forward", "OK forward"),
    ("RESTORE orders 3", "ERR incompatible 1 3 box/items/qty"),
  ]))
}

// ## Deleting and restoring

test "an order's parts are deleted after it, and restored before it" {
  with_server(() => {
    converse("ann", [
      ("REGISTER address city:string zip:int", "OK 1 1 added"),
      ("REGISTER item sku:string qty:int", "OK 2 1 added"),
      ("REGISTER orders id:long ship:address@1 items:[item@1] tags:[string]?", "OK 3 1 added"),
      ("REGISTER item sku:string qty:long", "OK 4 2 added"),
      ("REGISTER orders id:long items:[item@2] tags:[bytes]? bill:address@1?", "OK 5 2 added"),
      ("DELETE address 1", "ERR in_use orders 1"),
      ("DELETE orders 1", "OK 3 1 deleted"),
      ("DELETE address 1", "ERR in_use orders 2"),
      ("DELETE item 1", "OK 2 1 deleted"),
    ])

    restart_after(each(Ending.all))
    converse("bo", [
      ("DELETE item 2", "ERR in_use orders 2"),
      ("RESTORE orders 1", "ERR deleted_reference item 1"),
      (
        "REGISTER orders id:long ship:address@1 items:[item@1] tags:[string]?",
        "ERR deleted_reference item 1",
      ),
      ("REGISTER carts items:[item@1]", "ERR deleted_reference item 1"),
      ("REFS 3", "OK 1=address@1 2=item@1"),
      ("ID 2", "OK 2 1 deleted item sku:string qty:int"),
      ("RESTORE item 1", "OK 2 1 restored"),
      ("RESTORE orders 1", "OK 3 1 restored"),
    ])
  })
}

test "a schema can only be registered or restored while all that it names is live" {
  with_server(() => converse("ann", [
    ("REGISTER node next:node@1?", "ERR missing_reference node 1"),
    ("REGISTER node id:int", "OK 1 1 added"),
    ("REGISTER node id:int next:node@1?", "OK 2 2 added"),
    ("REGISTER node id:bool next:[node@3]", "ERR missing_reference node 3"),
    ("DELETE node 2", "OK 2 2 deleted"),
    ("DELETE node 1", "OK 1 1 deleted"),
    ("REGISTER node id:bool", "OK 3 3 added"),

    // These three are incompatible too.
    ("RESTORE node 2", "ERR deleted_reference node 1"),
    ("REGISTER node id:int next:node@1?", "ERR deleted_reference node 1"),
    ("REGISTER node id:int last:node@3 next:[node@1]", "ERR deleted_reference node 1"),
    ("GET node 1", "ERR deleted"),
    ("DELETE node 3", "OK 3 3 deleted"),
    ("RESTORE node 1", "OK 1 1 restored"),
    ("REGISTER node id:int next:node@1?", "OK 2 2 restored"),
  ]))
}

test "a version can't be deleted while a live one names it, and is told of the lowest ID" {
  with_server(() => {
    converse("ann", [
      ("MODE early none", "OK none"),
      ("REGISTER early id:int", "OK 1 1 added"),
      ("REGISTER item sku:string", "OK 2 1 added"),
      ("REGISTER late one:item@1 all:[item@1]", "OK 3 1 added"),
      ("REGISTER early inner:late@1", "OK 4 2 added"),
      ("REGISTER early all:[item@1]?", "OK 5 3 added"),
      ("REGISTER item sku:string was:item@1?", "OK 6 2 added"),
      ("DELETE item 1", "ERR in_use late 1"),
      ("DELETE late 1", "ERR in_use early 2"),
      ("DELETE early 2", "OK 4 2 deleted"),
      ("DELETE late 1", "OK 3 1 deleted"),
    ])

    restart_after(each(Ending.all))
    converse("bo", [
      ("DELETE item 1", "ERR in_use early 3"),
      ("RESTORE late 1", "OK 3 1 restored"),
      ("DELETE item 1", "ERR in_use late 1"),
      ("DELETE late 1", "OK 3 1 deleted"),
      ("DELETE early 3", "OK 5 3 deleted"),
      ("DELETE item 1", "ERR in_use item 2"),
      ("DELETE item 2", "OK 6 2 deleted"),
      ("DELETE item 1", "OK 2 1 deleted"),
      ("DELETE item 1", "OK 2 1 unchanged"),
    ])
  })
}

// ## The limits

test "a schema has at most 1,000 fields and 10 levels, counting those in its references" {
  with_server(() => {
    fields = List.filled_by(499, at => "f{at + 1}:int").join(" ")
    converse("ann", [
      ("REGISTER wide {fields}", "OK 1 1 added"),
      ("REGISTER two a:wide@1 b:[wide@1] c:int", "ERR too_many_fields"),
      ("REGISTER two a:wide@1 b:[wide@1]", "OK 2 1 added"),
      ("REGISTER d1 x:int", "OK 3 1 added"),
    ])

    for depth in 2..=10 {
      expect send("ann", "REGISTER d{depth} x:d{depth - 1}@1") == "OK {2 + depth} 1 added"
    }

    expect send("ann", "REGISTER d11 x:[d10@1]") == "ERR too_deep"
    restart_after(:kill)

    // The refused ones are incompatible too.
    converse("bo", [
      ("REGISTER d1 x:two@1?", "ERR too_many_fields"),
      ("REGISTER d1 x:d1@1 y:d10@1? z:int", "ERR too_deep"),
      ("REGISTER lists x:[d9@1] y:[d9@1] z:[int]", "OK 13 1 added"),
    ])
  })
}
