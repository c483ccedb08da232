// How a query maps onto one index: which keys it can jump over, and where its hierarchy's levels
// lie in a key.
part proofs/plans

import ./index { Index }
import ./keys
import ./nodes { Entry, Span }
import ./spread { Address, Name, Probe }
import ./titles { Field, Order, Title }
import ./tree { KeyRange }

// A title matches if its length is in `minutes` and, for each field that `values` mentions, it has
// one of the values given for that field.
pub data Filter { values: List<(Field, Text)> = [], minutes: Span = Span {} }

// It asks for a page: the `count` titles that get their places after the first `skip`.
pub data Query {
  filter: Filter = Filter {},
  skip: Size = 0,
  count: Size,
  variety: Order,
  is_best_first: Bool = false,
  featured_id: Text? = none,
}

// The rank of the featured title and its branches, which is below that of any score.
pub const featured_rank = -1_000_000_001

// Returns the key parts that the field may have, in order. The list is empty if any will do.
fn Filter.choices(self, field: Field) -> List<List<u8>> {
  claim @has_choices(field, result)

  parts = @values.filter(pair => pair.0 == field).map(pair => keys.part(pair.1))
  Set.of(parts).keys().sorted()
}

// A field that the filter pins to one value has a single branch, so it doesn't matter where the
// index has it. Any other level is a column.
type Level = pinned(Text) | column(Size)

// Only proofs can see its query, so it keeps the filter as `minutes` and `choices`.
pub type Plan {
  pub readonly layout: Index,
  pub readonly minutes: Span,
  choices: List<List<List<u8>>>,  // For each column.
  levels: List<Level>,
  pub readonly query: ProofOnly<Query>,
  cuts: ProofOnly<List<Size>>,  // How many of a key's parts come before each name, and then all.
}
  claim @minutes == @query.filter.minutes
  claim @choices.size == @layout.columns.size
  claim every at, field in @layout.columns { @query.filter.has_choices(field, @choices[at]) }
  claim @levels.size == @query.variety.fields.size and @cuts.size == @levels.size + 2
  claim @cuts[0] == 0 and @cuts[@levels.size + 1] == @layout.columns.size + 1 and is_rising(@cuts)
  claim every at, level in @levels {
    level.spans(@cuts[at], @cuts[at + 1], @query.variety.fields[at], @query.filter, @layout)
  }

// Returns none unless the index keeps the matches of each branch together.
pub fn Plan.of(query: Query, layout: Index) -> Plan? {
  claim if result is some(plan) { plan.query == query and plan.layout == layout }

  choices = layout.columns.map(field => query.filter.choices(field))
  var levels = List<Level>(), column = 0
  spec var cuts: List<Size> = [0]
  for done, field in query.variety.fields {
    invariant levels.size == done and cuts.size == done + 1 and is_rising(cuts)
    invariant cuts[0] == 0 and cuts[done] == column and column <= layout.columns.size

    if query.filter.choices(field) is [only] {
      levels.push(:pinned(keys.text_of(only)))
      spec cuts = cuts + [column]
      continue
    }

    while (try choices.get(column)).size == 1 {
      invariant cuts[done] <= column <= layout.columns.size
      invariant every pinned in cuts[done]..column { query.filter.pins(layout.columns[pinned]) }

      column += 1
    }

    if layout.columns[column] != field { return none }

    levels.push(:column(column))
    column += 1
    spec cuts = cuts + [column]
  }

  spec cuts = cuts + [layout.columns.size + 1]
  minutes = query.filter.minutes
  Plan { layout, minutes, choices, levels, query: proof_only(query), cuts: proof_only(cuts) }
}

// Prefers the index that has the filtered fields earliest, since its jumps are the longest.
pub fn Plan.best(query: Query, indexes: [Index]) -> Plan? {
  claim if result is some(plan) { plan.query == query and indexes.has(plan.layout) }

  plans = indexes.filter_map(layout => Plan.of(query, layout))
  plans.min_by(plan => plan.choices.map(parts => parts.is_empty()))
}

pub fn Plan.matches(self, entry: Entry) -> Bool {
  @minutes.has(entry.measure) and @jump_from(entry.key) is none
}

// Returns none if the key's fields match. Otherwise it returns a later bound, and no key between
// the two matches.
pub fn Plan.jump_from(self, key: [u8]) -> List<u8>? {
  claim every title: Title {
    if key == @layout.key_for(title) {
      (result is none) == @query.filter.allows(title)
        and if result is some(bound) { @can_jump(key, bound) }
    }
  }

  var start = 0
  for column, choices in @choices {
    invariant every title: Title {
      if key == @layout.key_for(title) {
        start == keys.joined(@layout.texts_for(title)[..column]).size
          and every earlier in 0..column { @allows_at(earlier, title) }
      }
    }

    end = keys.part_end(key, start)
    proof judges_column(self, key, column, start, end)
    if not choices.is_empty() {
      at = choices.partition_point(choice => choice < key[start..end])
      next = choices.get(at) else return keys.past(key[..start])
      if next != key[start..end] { return key[..start] + next }
    }

    start = end
  }

  prove every title: Title {
    if key == @layout.key_for(title) { @query.filter.allows(title) }
  } by {
    checks_every_field(self, title)
  }

  none
}

// Cuts a key into a name for each level, and the rest. A column's name takes in any pinned columns
// just before it, and a pinned level's name is empty, so joining the names gives the key back.
// Every rank is 0.
pub fn Plan.address_of(self, key: [u8]) -> Address {
  claim every title: Title {
    if key == @layout.key_for(title) { result == @address_for(title) }
  }

  var address = List<Name>(), end = 0, columns_cut = 0
  for at, level in @levels {
    invariant columns_cut == @cuts[at] and address.size == at
    invariant every title: Title {
      if key == @layout.key_for(title) {
        end == keys.joined(@layout.texts_for(title)[..columns_cut]).size
          and address == @address_for(title)[..at]
      }
    }

    start = end
    while level is :column(column) and columns_cut <= column {
      invariant @cuts[at] <= columns_cut <= @cuts[at + 1]
      invariant every title: Title {
        if key == @layout.key_for(title) {
          end == keys.joined(@layout.texts_for(title)[..columns_cut]).size
        }
      }

      prove every title: Title {
        keys.ends_part(
          @layout.key_for(title),
          keys.joined(@layout.texts_for(title)[..columns_cut]).size,
          keys.joined(@layout.texts_for(title)[..columns_cut + 1]).size,
        )
      } by {
        keys.has_part_at(@layout.texts_for(title), columns_cut)
      }

      end = keys.part_end(key, end)
      columns_cut += 1
    }

    address.push(Name { rank: 0, piece: key[start..end] })
  }

  proof cuts_name(self, key, @levels.size, end, key.size)
  address.push(Name { rank: 0, piece: key[end..] })
  address
}

// Returns the start of a key that it shares with the rest of its branch at this depth.
pub fn Plan.prefix_of(self, key: [u8], depth: Int) -> List<u8> {
  claim every title: Title {
    if key == @layout.key_for(title) { result == @prefix_for(title, depth) }
  }

  @address_of(key)[..depth].flat_map(name => name.piece)
}

// Returns the field's value that a branch with this name stands for.
pub fn Plan.label(self, level: Int, name: Name) -> Text {
  claim @is_label(result, level, name)

  match @levels[level] {
    :pinned(value) => {
      prove every title: Title {
        if @query.filter.allows(title) { title.value_of(@query.variety.fields[level]) == value }
      }

      value
    }
    :column(_) => {
      texts = keys.texts_of(name.piece)
      prove every title: Title {
        if name.piece == @address_for(title)[level].piece { texts == @texts_at(level, title) }
      } by {
        keys.is_read_one_way(texts, @texts_at(level, title))
      }

      texts.last() else panic("a column's name has that column")
    }
  }
}

// Returns the keys of the branch that these names lead to.
pub fn keys_within(names: [Name]) -> KeyRange {
  claim result.start == joined_pieces(names) and result.end == result.start + [0xFF]

  start = names.flat_map(name => name.piece)
  KeyRange { end: keys.past(start), start }
}

// Returns the keys that a probe covers, if its branch's children go in the order of their keys.
pub fn keys_covered(probe: Probe) -> KeyRange {
  claim has_keys_of(result, probe)

  var covered = keys_within(probe.within)
  if probe.after is some(name) { covered.start = keys.past(covered.start + name.piece) }
  covered
}

// Whether the title has one of the given values, for each field that the filter mentions.
pub spec fn Filter.allows(self, title: Title) -> Bool {
  opaque

  every pair in @values {
    any given in @values { given.0 == pair.0 and given.1 == title.value_of(pair.0) }
  }
}

// Whether going on from `key` to `bound` moves forward, and passes no title that the filter allows.
pub spec fn Plan.can_jump(self, key: [u8], bound: [u8]) -> Bool {
  key < bound and every title: Title {
    if key <= @layout.key_for(title) < bound { not @query.filter.allows(title) }
  }
}

pub spec fn Plan.address_for(self, title: Title) -> Address {
  opaque

  claim result.size == @levels.size + 1 and result.size == @query.variety.fields.size + 1
  claim every level in 0..result.size {
    result[level].piece == keys.joined(@texts_at(level, title))
  }

  claim every name in result {
    name.rank == 0 and name.piece.size <= @layout.key_for(title).size
  }

  prove every level in 0..=@levels.size {
    keys.joined(@texts_at(level, title)).size <= @layout.key_for(title).size
  } by {
    keys.joins_at(@layout.texts_for(title), @cuts[level], @cuts[level + 1])
  }

  range_list(0, @levels.size + 1)
    .map(level => Name { rank: 0, piece: keys.joined(@texts_at(level, title)) })
}

pub spec fn Plan.prefix_for(self, title: Title, depth: Int) -> [u8] {
  if not (0 <= depth <= @levels.size + 1) { return [] }
  @address_for(title)[..depth].flat_map(name => name.piece)
}

// Whether every match whose address has this name at this level has this value for that level.
pub spec fn Plan.is_label(self, value: Str, level: Int, name: Name) -> Bool {
  0 <= level < @query.variety.fields.size and every title: Title {
    if @query.filter.allows(title) and name.piece == @address_for(title)[level].piece {
      value == title.value_of(@query.variety.fields[level])
    }
  }
}

pub spec fn joined_pieces(names: [Name]) -> [u8] { names.flat_map(name => name.piece) }

pub spec fn has_keys_of(range: KeyRange, probe: Probe) -> Bool {
  prefix = joined_pieces(probe.within)
  range.end == prefix + [0xFF]
    and range.start == if probe.after is some(name) { prefix + name.piece + [0xFF] } else { prefix }
}

// Whether two titles have the same values for the first `depth` levels of variety.
pub spec fn Query.is_same_branch(self, a: Title, b: Title, depth: Int) -> Bool {
  0 <= depth <= @variety.fields.size and every level in 0..depth {
    a.value_of(@variety.fields[level]) == b.value_of(@variety.fields[level])
  }
}

// The keys that a probe is turned into are those of just the addresses that it covers.
pub proof fn covers_its_keys(
  plan: Plan,
  probe: Probe,
  range: KeyRange,
  known: Title,
  title: Title,
) {
  require has_keys_of(range, probe) and probe.goes_on_from(plan.address_for(known))
  claim probe.asks_for(plan.address_for(title))
    == (range.start <= plan.layout.key_for(title) < range.end)

  level = probe.within.size
  (texts, known_texts) = (plan.layout.texts_for(title), plan.layout.texts_for(known))
  (start, end) = (plan.cuts[level], plan.cuts[level + 1])
  prove probe.within == plan.address_for(known)[..level]
  names_join(plan, known, level)
  names_agree(plan, title, known, level)
  keys.lies_beside(texts, known_texts[..start])
  keys.lies_beside(texts, known_texts[..end])
  keys.joins_at(known_texts, start, end)
}

// Addresses are in the same order as their keys.
pub proof fn sorts_as_its_key(plan: Plan, a: Title, b: Title, level: Int) {
  require spread.agree(plan.address_for(a), plan.address_for(b), 0, level) and level >= 0
  require spread.comes_before(plan.address_for(a), plan.address_for(b), level)
  decreases plan.levels.size + 1 - level
  claim plan.layout.key_for(a) < plan.layout.key_for(b)

  (name_a, name_b) = (plan.address_for(a)[level], plan.address_for(b)[level])
  if name_a == name_b {
    sorts_as_its_key(plan, a, b, level + 1)
  } else {
    (texts_a, texts_b) = (plan.layout.texts_for(a), plan.layout.texts_for(b))
    (start, end) = (plan.cuts[level], plan.cuts[level + 1])
    names_agree(plan, a, b, level)
    keys.joins_at(texts_a, start, end)
    keys.joins_at(texts_b, start, end)
    keys.parts_decide(
      texts_a[..end],
      texts_b[..end],
      keys.joined(texts_a[end..]),
      keys.joined(texts_b[end..]),
    )
  }
}

// Among matches in one branch, an earlier name for the child means an earlier key.
pub proof fn names_sort_as_keys(plan: Plan, a: Title, b: Title, level: Int) {
  require plan.query.filter.allows(a) and plan.query.filter.allows(b)
  require plan.query.is_same_branch(a, b, level)
  claim if plan.address_for(a)[level].piece < plan.address_for(b)[level].piece {
    plan.layout.key_for(a) < plan.layout.key_for(b)
  } by {
    has_branches_by_value(plan, a, b, level)
    sorts_as_its_key(plan, a, b, level)
  }
}

// A branch's keys are those with its prefix, which are just those from there up to `past` it.
pub proof fn has_keys_by_prefix(plan: Plan, member: Title, title: Title, depth: Int) {
  require 0 <= depth <= plan.query.variety.fields.size + 1

  spec prefix = plan.prefix_for(member, depth)
  spec is_inside = spread.agree(plan.address_for(title), plan.address_for(member), 0, depth)
  claim is_inside == (plan.prefix_for(title, depth) == prefix)
  claim is_inside == (prefix <= plan.layout.key_for(title) < prefix + [0xFF])

  (texts, own) = (plan.layout.texts_for(title), plan.layout.texts_for(member)[..plan.cuts[depth]])
  names_join(plan, member, depth)
  names_agree(plan, title, member, depth)
  keys.lies_beside(texts, own)
}

// Matches share a branch of the selection just when they have the same values down to there.
pub proof fn has_branches_by_value(plan: Plan, a: Title, b: Title, depth: Int) {
  require plan.query.filter.allows(a) and plan.query.filter.allows(b)
  require 0 <= depth <= plan.query.variety.fields.size
  decreases depth
  claim spread.agree(plan.address_for(a), plan.address_for(b), 0, depth)
    == plan.query.is_same_branch(a, b, depth)

  if depth > 0 {
    has_branches_by_value(plan, a, b, depth - 1)
    names_one_value(plan, a, b, depth - 1)
  }
}

// Two titles have one address only if they have one id.
pub proof fn has_own_address(plan: Plan, a: Title, b: Title) {
  require plan.address_for(a) == plan.address_for(b)
  claim a.id == b.id and plan.layout.key_for(a) == plan.layout.key_for(b)

  names_agree(plan, a, b, plan.levels.size + 1)
}

pub spec fn Filter.matches(self, title: Title) -> Bool {
  title.status is :available and @minutes.low <= title.minutes <= @minutes.high and @allows(title)
}
