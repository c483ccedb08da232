// How a query maps onto one index: which keys it can jump over, and where its hierarchy's levels
// lie in a key.
part proofs/plan

import ./index { Index }
import ./keys
import ./nodes { Span }
import ./spread { Address, Name, Probe }
import ./titles { Field, Order, Title }
import ./tree { KeyRange }

// A title matches if its length is in `minutes` and, for each field that `values` mentions, it has
// one of the values given for that field.
pub data Filter { values: List<(Field, Text)> = [], minutes: Span = Span {} }

pub data Query { filter: Filter = Filter {}, count: Size, variety: Order }

// Returns the key parts that the field may have, in order. The list is empty if any will do.
fn Filter.choices(self, field: Field) -> List<List<u8>> {
  claim @has_choices(field, result)

  parts = @values.filter(pair => pair.0 == field).map(pair => keys.part(pair.1))
  Set.of(parts).keys().sorted()
}

// A field that the filter pins to one value has a single branch, so it doesn't matter where the
// index has it. Any other level is a column.
type Level = pinned(Text) | column(Size)

pub type Plan {
  pub readonly layout: Index,
  choices: List<List<List<u8>>>,  // The filter's, for each column.
  levels: List<Level>,
  pub readonly query: ProofOnly<Query>,
}
  claim @choices.size == @layout.columns.size
  claim every at, field in @layout.columns { @query.filter.has_choices(field, @choices[at]) }

// Returns none unless the index keeps the matches of each branch together.
pub fn Plan.of(query: Query, layout: Index) -> Plan? {
  claim if result is some(plan) { plan.query == query and plan.layout == layout }

  choices = layout.columns.map(field => query.filter.choices(field))
  var levels = List<Level>(), column = 0
  for field in query.variety.fields {
    if query.filter.choices(field) is [only] {
      levels.push(:pinned(keys.text_of(only)))
      continue
    }

    while (try choices.get(column)).size == 1 { column += 1 }
    if layout.columns[column] != field { return none }

    levels.push(:column(column))
    column += 1
  }

  Plan { layout, choices, levels, query: proof_only(query) }
}

// Prefers the index that has the filtered fields earliest, since its jumps are the longest.
pub fn Plan.best(query: Query, indexes: [Index]) -> Plan? {
  claim if result is some(plan) { plan.query == query and indexes.has(plan.layout) }

  plans = indexes.filter_map(layout => Plan.of(query, layout))
  plans.min_by(plan => plan.choices.map(parts => parts.is_empty()))
}

// Returns none if the key's fields match. Otherwise it returns a later bound, and no key between
// the two matches.
pub fn Plan.jump_from(self, key: [u8]) -> List<u8>? {
  claim every title: Title {
    if key == @layout.key_for(title) {
      (result is none) == @query.filter.allows(title)
        and if result is some(bound) { @can_jump(key, bound) }
    }
  }

  var start = 0
  for column, choices in @choices {
    invariant every title: Title {
      if key == @layout.key_for(title) {
        start == keys.joined(@layout.texts_for(title)[..column]).size
          and every earlier in 0..column { @allows_at(earlier, title) }
      }
    }

    end = keys.part_end(key, start)
    proof judges_column(self, key, column, start, end)
    if not choices.is_empty() {
      at = choices.partition_point(choice => choice < key[start..end])
      next = choices.get(at) else return keys.past(key[..start])
      if next != key[start..end] { return key[..start] + next }
    }

    start = end
  }

  prove every title: Title {
    if key == @layout.key_for(title) { @query.filter.allows(title) }
  } by {
    checks_every_field(self, title)
  }

  none
}

// Cuts a key into a name for each level, and the rest. A column's name takes in any pinned columns
// just before it, and a pinned level's name is empty, so joining the names gives the key back.
pub fn Plan.address_of(self, key: [u8]) -> Address {
  var address = List<Name>(), end = 0, columns_passed = 0
  for level in @levels {
    start = end
    while level is :column(column) and columns_passed <= column {
      end = keys.part_end(key, end)
      columns_passed += 1
    }

    address.push(key[start..end])
  }

  address.push(key[end..])
  address
}

// Returns the field's value that a branch with this name stands for.
pub fn Plan.label(self, level: Int, name: Name) -> Text {
  match @levels[level] {
    :pinned(value) => value
    :column(_) => keys.texts_of(name).last() else panic("a column's name has that column")
  }
}

pub fn keys_covered(probe: Probe) -> KeyRange {
  prefix = probe.within.flat_map(name => name)
  start = if probe.after is some(name) { keys.past(prefix + name) } else { prefix }
  KeyRange { start, end: keys.past(prefix) }
}

// Whether the title has one of the given values, for each field that the filter mentions.
pub spec fn Filter.allows(self, title: Title) -> Bool {
  opaque

  every pair in @values {
    any given in @values { given.0 == pair.0 and given.1 == title.value_of(pair.0) }
  }
}

// Whether going on from `key` to `bound` moves forward, and passes no title that the filter allows.
pub spec fn Plan.can_jump(self, key: [u8], bound: [u8]) -> Bool {
  key < bound and every title: Title {
    if key <= @layout.key_for(title) < bound { not @query.filter.allows(title) }
  }
}
