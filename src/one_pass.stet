// Checks every pair in a series of schemas, oldest first, without comparing each pair. A full
// subject has half a million pairs.
import ./compatibility { Mode, breaking_field, field_keeps, satisfies_at_top }
import ./nesting { FieldPath, breaks_at, satisfies }
import ./references { Catalog, follow }
import ./schemas { Name, Schema }

// The positions of two schemas that break a mode, and a field in which they do.
pub data Clash { older: Size, newer: Size, path: FieldPath }

// The check's tables would take more memory than it was given.
pub data NoRoom {}

// The bytes that are charged for an item of those tables. A table takes the least for each item
// when it's full, and the most when it has just doubled. The ranges here were measured.
type Cost = Int where it >= 1

// A name in `last_seen` takes 40 to 80 bytes. It only nears the top while memory is plentiful,
// since the runtime doubles nothing once over half is in use.
const last_seen_cost: Cost = 64

// A name in `by_name`, with a list of one position, takes 88 to 144 bytes. That's 128 for the name,
// and 16 for the position, which has 8 bytes in a list that may be half empty.
const holder_list_cost: Cost = 128
const holder_cost: Cost = 16

// Takes the cost of some new items out of the room that's left.
fn charge(edit room: Size, count: Size, cost: Cost) {
  if count > room / cost { fail NoRoom {} }
  room -= count * cost
}

// The records that the schemas hold in one field are a series too, which is checked in the same
// way. So each field at each depth is visited a few times for each schema that has it. `room` is
// the number of bytes that it may use.
pub fn find_clash(catalog: Catalog, series: [read Schema], mode: Mode, room: Size) -> Clash? {
  claim if succeeds and result is none { keeps(catalog, series, mode) }
  claim if succeeds and result is some(clash) { is_clash(catalog, series, mode, clash) }

  if mode is :unchecked or series.size < 2 { return none }
  if clash_at_top(series, mode, room) is some(clash) { return clash }

  // `clash_at_top` has freed its table, but `by_name` is kept while the records are checked.
  var left = room
  by_name = record_holders(series, edit left)
  for name, holders in by_name {
    if clash_inside(catalog, series, mode, name, holders, left) is some(clash) { return clash }
  }

  proof every_field_is_enough(catalog, series, mode)
  none
}

fn clash_inside(
  catalog: Catalog,
  series: [read Schema],
  mode: Mode,
  name: Name,
  holders: [Size],
  room: Size,
) -> Clash? {
  proved require mode is not :unchecked and top_keeps_below(series, mode, series.size)
  proved require are_holders(series, name, holders)

  claim if succeeds and result is none { keeps_inside(catalog, series, mode, name) }
  claim if succeeds and result is some(clash) { is_clash(catalog, series, mode, clash) }

  held = holders.map(at => record_in(catalog, series[at], name))

  // allow(may-not-terminate): a schema only names earlier versions, and is at most 10 deep.
  Clash { older, newer, path } = try find_clash(catalog, held, mode, room)
  Clash { older: holders[older], newer: holders[newer], path: [name] + path }
}

// For the name of each field, the positions of the schemas that hold a record in it.
fn record_holders(series: [read Schema], edit room: Size) -> Map<read Name, List<Size>> {
  claim if succeeds {
    every name, holders in result { are_holders(series, name, holders) }
  }

  claim if succeeds {
    every schema in series {
      every name, field in schema {
        if field.holds is :record(_) { result.has(name) }
      }
    }
  }

  var by_name = Map<read Name, List<Size>>()
  for at, schema in series {
    invariant every name: Name { are_holders(series[..at], name, listed(by_name, name)) }

    known = by_name.size
    note_records(edit by_name, schema, at)
    charge(edit room, by_name.size - known, holder_list_cost)
    charge(edit room, schema.count((_, field) => field.holds is :record(_)), holder_cost)
  }

  by_name
}

fn note_records(edit by_name: Map<read Name, List<Size>>, schema: Schema, at: Size) {
  from schema

  claim every name: Name {
    listed(by_name, name)
      == if schemas.has_record(schema, name) {
        listed(old by_name, name) + [at]
      } else {
        listed(old by_name, name)
      }
  }

  for name, field in schema {
    if field.holds is :record(_) { by_name.get_or_insert(name, []).push(at) }
  }
}

fn record_in(catalog: Catalog, schema: Schema, name: Name) -> read Schema {
  from catalog

  claim nesting.held_in(catalog, schema, name) is some(held) and identical(held, result)

  some(:record(named)) = schema.get(name)?.holds else panic("only its holders are asked")
  follow(catalog, named).schema
}

// If a field keeps the mode from one schema to a second, and from that to a third, then it does
// from the first to the third. The exception is a field that the second lacks, so each field is
// also compared with the last schema that had it.
fn clash_at_top(series: [read Schema], mode: Mode, room: Size) -> Clash? {
  claim if succeeds and result is none { top_keeps_below(series, mode, series.size) }
  claim if succeeds and result is some(clash) { is_clash_at_top(series, mode, clash) }

  var last_seen = Map<Str, Size>(), left = room
  for at, schema in series {
    // The schemas so far keep the mode among themselves.
    invariant top_keeps_below(series, mode, at)

    // `last_seen` has the last one with each field.
    invariant is_last_seen(series, at, last_seen)

    if at > 0 and breaking_field(mode, series[at - 1], schema) is some(field) {
      return Clash { older: at - 1, newer: at, path: [field] }
    }

    if clash_with_last_seen(series, mode, at, last_seen) is some(clash) { return clash }
    prove every older in 0..at { satisfies_at_top(mode, series[older], schema) } by {
      older_ones_follow(series, mode, at, last_seen, older)
    }

    known = last_seen.size
    note_fields(edit last_seen, schema, at)
    charge(edit left, last_seen.size - known, last_seen_cost)
  }

  none
}

fn clash_with_last_seen(
  series: [read Schema],
  mode: Mode,
  at: Size,
  last_seen: Map<Str, Size>,
) -> Clash? {
  proved require at < series.size and is_last_seen(series, at, last_seen)

  claim if result is none { keeps_last_seen(series, mode, at, last_seen) }
  claim if result is some(clash) { is_clash_at_top(series, mode, clash) }

  for name, field in series[at] {
    seen = last_seen.get(name) else continue
    if not field_keeps(mode, series[seen].get(name), field) {
      return Clash { older: seen, newer: at, path: [name] }
    }
  }

  none
}

fn note_fields(edit last_seen: Map<Str, Size>, schema: Schema, at: Size) {
  from schema

  claim every name: Str {
    last_seen.get(name) == if schema.has(name) { at } else { (old last_seen).get(name) }
  }

  for name, _ in schema { last_seen[name] = at }
}

// ## The terms of the claims

pub spec fn keeps(catalog: Catalog, series: [read Schema], mode: Mode) -> Bool {
  every newer in 0..series.size {
    every older in 0..newer { satisfies(catalog, mode, series[older], series[newer]) }
  }
}

// The two schemas that the clash names do break the mode in that field.
pub spec fn is_clash(catalog: Catalog, series: [read Schema], mode: Mode, clash: Clash) -> Bool {
  Clash { older, newer, path } = clash
  older < newer < series.size and breaks_at(catalog, mode, series[older], series[newer], path)
}

spec fn keeps_inside(catalog: Catalog, series: [read Schema], mode: Mode, name: Name) -> Bool {
  opaque
  every newer in 0..series.size {
    every older in 0..newer {
      nesting.satisfies_in(catalog, mode, series[older], series[newer], name)
    }
  }
}

spec fn listed(by_name: Map<read Name, List<Size>>, name: Name) -> [Size] {
  if by_name.get(name) is some(holders) { holders } else { [] }
}

// These are just the positions of the schemas that hold a record in this field, in order.
spec fn are_holders(series: [read Schema], name: Name, holders: [Size]) -> Bool {
  (every at in holders { at < series.size and schemas.has_record(series[at], name) })
    and (every at, schema in series {
      if schemas.has_record(schema, name) { holders.has(at) }
    })
    and every later in 0..holders.size {
      every earlier in 0..later { holders[earlier] < holders[later] }
    }
}

spec fn top_keeps_below(series: [read Schema], mode: Mode, end: Int) -> Bool {
  every newer in 0..min(end, series.size) {
    every older in 0..newer { satisfies_at_top(mode, series[older], series[newer]) }
  }
}

spec fn is_clash_at_top(series: [read Schema], mode: Mode, clash: Clash) -> Bool {
  Clash { older, newer, path } = clash
  older < newer < series.size
    and path is [field]
    and not field_keeps(mode, series[older].get(field), series[newer].get(field))
}

// ## Why one pass is enough

spec fn is_last_seen(series: [read Schema], end: Int, last_seen: Map<Str, Size>) -> Bool {
  (every name, seen in last_seen { seen < end and seen < series.size and series[seen].has(name) })
    and every at, schema in series {
      if at < end {
        every name, _ in schema { last_seen.get(name) is some(seen) and at <= seen }
      }
    }
}

spec fn keeps_last_seen(
  series: [read Schema],
  mode: Mode,
  at: Size,
  last_seen: Map<Str, Size>,
) -> Bool {
  at < series.size and every name, field in series[at] {
    if last_seen.get(name) is some(seen) {
      seen < series.size and field_keeps(mode, series[seen].get(name), field)
    }
  }
}

proof fn older_ones_follow(
  series: [read Schema],
  mode: Mode,
  at: Size,
  last_seen: Map<Str, Size>,
  older: Int,
) {
  require 0 <= older < at < series.size and top_keeps_below(series, mode, at)
  require is_last_seen(series, at, last_seen) and keeps_last_seen(series, mode, at, last_seen)
  require satisfies_at_top(mode, series[at - 1], series[at])

  claim satisfies_at_top(mode, series[older], series[at])

  if older < at - 1 {
    compatibility.schemas_chain(mode, series[older], series[at - 1], series[at])
  }
}

proof fn every_field_is_enough(catalog: Catalog, series: [read Schema], mode: Mode) {
  require top_keeps_below(series, mode, series.size)
  require every schema in series {
    every name, field in schema {
      if field.holds is :record(_) { keeps_inside(catalog, series, mode, name) }
    }
  }

  claim keeps(catalog, series, mode)

  prove every newer in 0..series.size {
    every older in 0..newer { satisfies(catalog, mode, series[older], series[newer]) }
  } by {
    nesting.from_the_inside_out(catalog, mode, series[older], series[newer])
  }
}
