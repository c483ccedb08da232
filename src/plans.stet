// How a query maps onto one index: which keys it can jump over, and where its hierarchy's levels
// lie in a key.
part proofs/plans

import ./index { Index }
import ./keys
import ./nodes { Entry, Span }
import ./spread { Name, Probe }
import ./titles { Field, Order, Title }
import ./tree { KeyRange }

// A title matches if its length is in `minutes` and, for each field that `values` mentions, it has
// one of the values given for that field.
pub data Filter { values: List<(Field, Text)> = [], minutes: Span = Span {} }

// It asks for a page: the `count` titles that get their places after the first `skip`.
pub data Query {
  filter: Filter = Filter {},
  skip: Size = 0,
  count: Size,
  variety: Order,
  is_best_first: Bool = false,
  featured_id: Text? = none,
}

// Returns the key parts that the field may have, in order. The list is empty if any will do.
fn Filter.choices(self, field: Field) -> List<List<u8>> {
  claim @has_choices(field, result)

  parts = @values.filter(pair => pair.0 == field).map(pair => keys.part(pair.1))
  Set.of(parts).keys().sorted()
}

// A field that the filter pins to one value has a single branch, so it doesn't matter where the
// index has it. Any other level is a column.
type Level = pinned(Text) | column(Size)

// Only proofs can see its query, so it keeps the filter as `minutes` and `choices`.
pub type Plan {
  pub readonly layout: Index,
  pub readonly minutes: Span,
  choices: List<List<List<u8>>>,  // For each column.
  levels: List<Level>,
  pub readonly query: ProofOnly<Query>,
  cuts: ProofOnly<List<Size>>,  // How many of a key's parts come before each piece, and then all.
}
  claim @minutes == @query.filter.minutes
  claim @choices.size == @layout.columns.size
  claim every at, field in @layout.columns { @query.filter.has_choices(field, @choices[at]) }
  claim @levels.size == @query.variety.fields.size and @cuts.size == @levels.size + 2
  claim @cuts[0] == 0 and @cuts[@levels.size + 1] == @layout.columns.size + 1 and is_rising(@cuts)
  claim every at, level in @levels {
    level.spans(@cuts[at], @cuts[at + 1], @query.variety.fields[at], @query.filter, @layout)
  }

// Returns none unless the index keeps the matches of each branch together.
pub fn Plan.of(query: Query, layout: Index) -> Plan? {
  claim if result is some(plan) { plan.query == query and plan.layout == layout }

  choices = layout.columns.map(field => query.filter.choices(field))
  var levels = List<Level>(), column = 0
  spec var cuts: List<Size> = [0]
  for done, field in query.variety.fields {
    invariant levels.size == done and cuts.size == done + 1 and is_rising(cuts)
    invariant cuts[0] == 0 and cuts[done] == column and column <= layout.columns.size

    if query.filter.choices(field) is [only] {
      levels.push(:pinned(keys.text_of(only)))
      spec cuts = cuts + [column]
      continue
    }

    while (try choices.get(column)).size == 1 {
      invariant cuts[done] <= column <= layout.columns.size
      invariant every pinned in cuts[done]..column { query.filter.pins(layout.columns[pinned]) }

      column += 1
    }

    if layout.columns[column] != field { return none }

    levels.push(:column(column))
    column += 1
    spec cuts = cuts + [column]
  }

  spec cuts = cuts + [layout.columns.size + 1]
  minutes = query.filter.minutes
  Plan { layout, minutes, choices, levels, query: proof_only(query), cuts: proof_only(cuts) }
}

// Prefers the index that has the filtered fields earliest, since its jumps are the longest.
pub fn Plan.best(query: Query, indexes: [Index]) -> Plan? {
  claim if result is some(plan) { plan.query == query and indexes.has(plan.layout) }

  plans = indexes.filter_map(layout => Plan.of(query, layout))
  plans.min_by(plan => plan.choices.map(parts => parts.is_empty()))
}

// Returns none if the key's fields match. Otherwise it returns a later bound, and no key between
// the two matches.
pub fn Plan.jump_from(self, key: [u8]) -> List<u8>? {
  claim every title: Title {
    if key == @layout.key_for(title) {
      (result is none) == @query.filter.allows(title)
        and if result is some(bound) { @can_jump(key, bound) }
    }
  }

  var start = 0
  for column, choices in @choices {
    invariant every title: Title {
      if key == @layout.key_for(title) {
        start == keys.joined(@layout.texts_for(title)[..column]).size
          and every earlier in 0..column { @allows_at(earlier, title) }
      }
    }

    end = keys.part_end(key, start)
    proof judges_column(self, key, column, start, end)
    if not choices.is_empty() {
      at = choices.partition_point(choice => choice < key[start..end])
      next = choices.get(at) else return keys.past(key[..start])
      if next != key[start..end] { return key[..start] + next }
    }

    start = end
  }

  prove every title: Title {
    if key == @layout.key_for(title) { @query.filter.allows(title) }
  } by {
    checks_every_field(self, title)
  }

  none
}

// Cuts a key into a piece for each level, and the rest. A column's piece takes in any pinned
// columns just before it, and a pinned level's piece is empty, so joining the pieces gives the key
// back.
pub fn Plan.pieces_of(self, key: [u8]) -> List<List<u8>> {
  claim every title: Title {
    if key == @layout.key_for(title) { result == @pieces_for(title) }
  }

  var pieces = List<List<u8>>(), end = 0, columns_cut = 0
  pieces.reserve(@levels.size + 1)
  for at, level in @levels {
    invariant columns_cut == @cuts[at] and pieces.size == at
    invariant every title: Title {
      if key == @layout.key_for(title) {
        end == keys.joined(@layout.texts_for(title)[..columns_cut]).size
          and pieces == @pieces_for(title)[..at]
      }
    }

    start = end
    while level is :column(column) and columns_cut <= column {
      invariant @cuts[at] <= columns_cut <= @cuts[at + 1]
      invariant every title: Title {
        if key == @layout.key_for(title) {
          end == keys.joined(@layout.texts_for(title)[..columns_cut]).size
        }
      }

      prove every title: Title {
        keys.ends_part(
          @layout.key_for(title),
          keys.joined(@layout.texts_for(title)[..columns_cut]).size,
          keys.joined(@layout.texts_for(title)[..columns_cut + 1]).size,
        )
      } by {
        keys.has_part_at(@layout.texts_for(title), columns_cut)
      }

      end = keys.part_end(key, end)
      columns_cut += 1
    }

    pieces.push(key[start..end])
  }

  proof cuts_piece(self, key, @levels.size, end, key.size)
  pieces.push(key[end..])
  pieces
}

// Returns the start of a key that it shares with the rest of its branch at this depth.
pub fn Plan.prefix_of(self, key: [u8], depth: Int) -> List<u8> {
  claim every title: Title {
    if key == @layout.key_for(title) { result == @prefix_for(title, depth) }
  }

  @pieces_of(key)[..depth].flat_map(piece => piece)
}

// Returns the field's value that a branch with this piece stands for.
pub fn Plan.label(self, level: Int, piece: [u8]) -> Text {
  claim @is_label(result, level, piece)

  match @levels[level] {
    :pinned(value) => {
      prove every title: Title {
        if @query.filter.allows(title) { title.value_of(@query.variety.fields[level]) == value }
      }

      value
    }
    :column(_) => {
      texts = keys.texts_of(piece)
      prove every title: Title {
        if piece == @pieces_for(title)[level] { texts == @texts_at(level, title) }
      } by {
        keys.is_read_one_way(texts, @texts_at(level, title))
      }

      texts.last() else panic("a column's name has that column")
    }
  }
}

// Returns the keys of the branch that these names lead to.
pub fn keys_within(names: [Name]) -> KeyRange {
  claim result.start == joined_pieces(names) and result.end == result.start + [0xFF]

  start = names.flat_map(name => name.piece)
  KeyRange { end: keys.past(start), start }
}

// Returns the keys that a probe covers, if its branch's children go in the order of their keys.
pub fn keys_covered(probe: Probe) -> KeyRange {
  claim has_keys_of(result, probe)

  var covered = keys_within(probe.within)
  if probe.after is some(name) { covered.start = keys.past(covered.start + name.piece) }
  covered
}

// Whether the title has one of the given values, for each field that the filter mentions.
pub spec fn Filter.allows(self, title: Title) -> Bool {
  opaque

  every pair in @values {
    any given in @values { given.0 == pair.0 and given.1 == title.value_of(pair.0) }
  }
}

// Whether going on from `key` to `bound` moves forward, and passes no title that the filter allows.
pub spec fn Plan.can_jump(self, key: [u8], bound: [u8]) -> Bool {
  key < bound and every title: Title {
    if key <= @layout.key_for(title) < bound { not @query.filter.allows(title) }
  }
}

pub spec fn Plan.pieces_for(self, title: Title) -> List<List<u8>> {
  opaque

  claim result.size == @levels.size + 1 and result.size == @query.variety.fields.size + 1
  claim every level in 0..result.size { result[level] == keys.joined(@texts_at(level, title)) }
  claim every piece in result { piece.size <= @layout.key_for(title).size }

  prove every level in 0..=@levels.size {
    keys.joined(@texts_at(level, title)).size <= @layout.key_for(title).size
  } by {
    keys.joins_at(@layout.texts_for(title), @cuts[level], @cuts[level + 1])
  }

  range_list(0, @levels.size + 1).map(level => keys.joined(@texts_at(level, title)))
}

pub spec fn Plan.pieces_agree(self, a: Title, b: Title, depth: Int) -> Bool {
  depth <= @query.variety.fields.size + 1
    and every level in 0..depth { @pieces_for(a)[level] == @pieces_for(b)[level] }
}

pub spec fn Plan.prefix_for(self, title: Title, depth: Int) -> [u8] {
  if not (0 <= depth <= @levels.size + 1) { return [] }
  @pieces_for(title)[..depth].flat_map(piece => piece)
}

// Whether every match whose key has this piece at this level has this value for that level.
pub spec fn Plan.is_label(self, value: Str, level: Int, piece: [u8]) -> Bool {
  0 <= level < @query.variety.fields.size and every title: Title {
    if @query.filter.allows(title) and piece == @pieces_for(title)[level] {
      value == title.value_of(@query.variety.fields[level])
    }
  }
}

pub spec fn joined_pieces(names: [Name]) -> [u8] { names.flat_map(name => name.piece) }

pub spec fn has_keys_of(range: KeyRange, probe: Probe) -> Bool {
  prefix = joined_pieces(probe.within)
  range.end == prefix + [0xFF]
    and range.start == if probe.after is some(name) { prefix + name.piece + [0xFF] } else { prefix }
}

// Whether two titles have the same values for the first `depth` levels of variety.
pub spec fn Query.is_same_branch(self, a: Title, b: Title, depth: Int) -> Bool {
  0 <= depth <= @variety.fields.size and every level in 0..depth {
    a.value_of(@variety.fields[level]) == b.value_of(@variety.fields[level])
  }
}

// A child's later siblings have just the keys from past its own to the end of their parent's.
pub proof fn has_later_siblings_by_key(plan: Plan, child: Title, title: Title, level: Int) {
  require 0 <= level <= plan.query.variety.fields.size

  spec is_later = plan.pieces_agree(title, child, level)
    and plan.pieces_for(child)[level] < plan.pieces_for(title)[level]
  spec prefix = plan.prefix_for(child, level)
  claim is_later
    == (prefix + plan.pieces_for(child)[level] + [0xFF]
      <= plan.layout.key_for(title)
      < prefix + [0xFF])

  (texts, child_texts) = (plan.layout.texts_for(title), plan.layout.texts_for(child))
  (start, end) = (plan.cuts[level], plan.cuts[level + 1])
  pieces_join(plan, child, level)
  pieces_agree_by_text(plan, title, child, level)
  keys.lies_beside(texts, child_texts[..start])
  keys.lies_beside(texts, child_texts[..end])
  keys.joins_at(child_texts, start, end)
}

// Names that have a title's pieces join into its prefix, whatever their ranks.
pub proof fn join_into_prefix(plan: Plan, names: [Name], title: Title) {
  require names.size <= plan.query.variety.fields.size
  require every level, name in names { name.piece == plan.pieces_for(title)[level] }
  decreases names.size
  claim joined_pieces(names) == plan.prefix_for(title, names.size)

  if names.size > 0 { join_into_prefix(plan, names[..names.size - 1], title) }
}

// Among matches in one branch, an earlier piece for the child means an earlier key.
pub proof fn pieces_sort_as_keys(plan: Plan, a: Title, b: Title, level: Int) {
  require plan.query.filter.allows(a) and plan.query.filter.allows(b)
  require plan.query.is_same_branch(a, b, level)
  claim if plan.pieces_for(a)[level] < plan.pieces_for(b)[level] {
    plan.layout.key_for(a) < plan.layout.key_for(b)
  } by {
    (texts_a, texts_b) = (plan.layout.texts_for(a), plan.layout.texts_for(b))
    (start, end) = (plan.cuts[level], plan.cuts[level + 1])
    pieces_agree_by_value(plan, a, b, level)
    pieces_agree_by_text(plan, a, b, level)
    keys.joins_at(texts_a, start, end)
    keys.joins_at(texts_b, start, end)
    keys.parts_decide(
      texts_a[..end],
      texts_b[..end],
      keys.joined(texts_a[end..]),
      keys.joined(texts_b[end..]),
    )
  }
}

// A branch's keys are those with its prefix, which are just those from there up to `past` it.
pub proof fn has_keys_by_prefix(plan: Plan, member: Title, title: Title, depth: Int) {
  require 0 <= depth <= plan.query.variety.fields.size + 1

  spec prefix = plan.prefix_for(member, depth)
  spec is_inside = plan.pieces_agree(title, member, depth)
  claim is_inside == (plan.prefix_for(title, depth) == prefix)
  claim is_inside == (prefix <= plan.layout.key_for(title) < prefix + [0xFF])

  (texts, own) = (plan.layout.texts_for(title), plan.layout.texts_for(member)[..plan.cuts[depth]])
  pieces_join(plan, member, depth)
  pieces_agree_by_text(plan, title, member, depth)
  keys.lies_beside(texts, own)
}

// Matches have the same pieces down to a depth just when they have the same values down to there.
pub proof fn pieces_agree_by_value(plan: Plan, a: Title, b: Title, depth: Int) {
  require plan.query.filter.allows(a) and plan.query.filter.allows(b)
  require 0 <= depth <= plan.query.variety.fields.size
  decreases depth
  claim plan.pieces_agree(a, b, depth) == plan.query.is_same_branch(a, b, depth)

  if depth > 0 {
    pieces_agree_by_value(plan, a, b, depth - 1)
    piece_stands_for_value(plan, a, b, depth - 1)
  }
}

// Two titles have all the same pieces only if they have one id.
pub proof fn has_own_pieces(plan: Plan, a: Title, b: Title) {
  require plan.pieces_for(a) == plan.pieces_for(b)
  claim a.id == b.id and plan.layout.key_for(a) == plan.layout.key_for(b)

  pieces_agree_by_text(plan, a, b, plan.levels.size + 1)
}

pub spec fn Filter.matches(self, title: Title) -> Bool {
  title.status is :available and @minutes.low <= title.minutes <= @minutes.high and @allows(title)
}
