// The terms and lemmas behind plan's claims.
part of plans

spec fn Filter.has_choices(self, field: Field, choices: [List<u8>]) -> Bool {
  (every pair in @values {
    if pair.0 == field {
      any choice in choices { choice == keys.part_for(pair.1) }
    }
  })
    and (every choice in choices {
      any pair in @values { pair.0 == field and choice == keys.part_for(pair.1) }
    })
    and every j in 0..choices.size {
      every i in 0..j { choices[i] <= choices[j] }
    }
}

spec fn Plan.allows_at(self, column: Int, title: Title) -> Bool {
  require 0 <= column < @choices.size

  own = keys.part_for(title.value_of(@layout.columns[column]))
  @choices[column].is_empty() or any choice in @choices[column] { choice == own }
}

proof fn checks_every_field(plan: Plan, title: Title) {
  claim plan.query.filter.allows(title)
    == every column in 0..plan.choices.size { plan.allows_at(column, title) }
}

// Whether a key's part is below `limit`, with none of the choices from that part up to the limit.
spec fn is_gap(choices: [List<u8>], own: [u8], limit: [u8]) -> Bool {
  not choices.is_empty() and own < limit and every choice in choices { not (own <= choice < limit) }
}

proof fn jumps_gap(plan: Plan, title: Title, column: Int, limit: [u8]) {
  require 0 <= column < plan.choices.size
  require is_gap(plan.choices[column], keys.part_for(plan.layout.texts_for(title)[column]), limit)
  claim every other: Title {
    if plan.layout.key_for(title)
        <= plan.layout.key_for(other)
        < keys.joined(plan.layout.texts_for(title)[..column]) + limit {
      not plan.query.filter.allows(other)
    }
  } by {
    keys.lies_within_jump(plan.layout.texts_for(title), column, limit, plan.layout.texts_for(other))
    checks_every_field(plan, other)
  }
}

// Says what each outcome of comparing a key's part with its column's choices means.
spec fn Plan.is_judged(self, title: Title, column: Int, prefix: [u8], own: [u8]) -> Bool {
  require 0 <= column < @choices.size

  (key, choices) = (@layout.key_for(title), @choices[column])
  @allows_at(column, title) == (choices.is_empty() or any choice in choices { choice == own })
    and (if @query.filter.allows(title) { @allows_at(column, title) })
    and (if not choices.is_empty() and every choice in choices { choice < own } {
      @can_jump(key, prefix + [0xFF])
    })
    and every next in choices {
      if is_gap(choices, own, next) { @can_jump(key, prefix + next) }
    }
}

proof fn judges_title(plan: Plan, title: Title, column: Int) {
  require 0 <= column < plan.choices.size

  spec texts = plan.layout.texts_for(title)
  claim plan.is_judged(title, column, keys.joined(texts[..column]), keys.part_for(texts[column]))

  (prefix, own) = (keys.joined(texts[..column]), keys.part_for(texts[column]))
  choices = plan.choices[column]
  checks_every_field(plan, title)
  keys.has_part_at(texts, column)
  if not choices.is_empty() and every choice in choices { choice < own } {
    jumps_gap(plan, title, column, [0xFF])
  }

  prove every next in choices {
    if is_gap(choices, own, next) { plan.can_jump(plan.layout.key_for(title), prefix + next) }
  } by {
    jumps_gap(plan, title, column, next)
    rest = keys.joined(texts[column + 1..])
    keys.shares_prefix(prefix, own + rest, next)
    prove every pair in plan.query.filter.values {
      if next == keys.part_for(pair.1) { own + rest < next }
    } by {
      keys.part_decides(texts[column], pair.1, rest, [])
    }
  }
}

proof fn judges_column(plan: Plan, key: [u8], column: Int, start: Int, end: Int) {
  require 0 <= column < plan.choices.size and keys.ends_part(key, start, end)
  claim every title: Title {
    if key == plan.layout.key_for(title)
        and start == keys.joined(plan.layout.texts_for(title)[..column]).size {
      end == keys.joined(plan.layout.texts_for(title)[..column + 1]).size
        and plan.is_judged(title, column, key[..start], key[start..end])
    }
  } by {
    judges_title(plan, title, column)
  }
}

spec fn is_rising(cuts: [Size]) -> Bool {
  every j in 0..cuts.size {
    every i in 0..j { cuts[i] <= cuts[j] }
  }
}

// Whether the filter allows the field just one value, whose key part is `only`.
spec fn Filter.pins_to(self, field: Field, only: [u8]) -> Bool {
  (any pair in @values { pair.0 == field }) and every pair in @values {
    if pair.0 == field { keys.part_for(pair.1) == only }
  }
}

spec fn Filter.pins(self, field: Field) -> Bool {
  any pair in @values { @pins_to(field, keys.part_for(pair.1)) }
}

// Whether a level's piece is made of the columns from `start` up to `end`, and stands for `field`.
spec fn Level.spans(
  self,
  start: Int,
  end: Int,
  field: Field,
  filter: Filter,
  layout: Index,
) -> Bool {
  match self {
    :pinned(value) => start == end and filter.pins_to(field, keys.part_for(value))
    :column(column) => 0 <= start <= column < layout.columns.size
      and end == column + 1
      and layout.columns[column] == field
      and every pinned in start..column { filter.pins(layout.columns[pinned]) }
  }
}

spec fn Plan.texts_at(self, level: Int, title: Title) -> [Text] {
  if not (0 <= level <= @levels.size) { return [] }
  @layout.texts_for(title)[@cuts[level]..@cuts[level + 1]]
}

proof fn cuts_piece(plan: Plan, key: [u8], level: Int, start: Int, end: Int) {
  require 0 <= level <= plan.levels.size and 0 <= start <= end <= key.size
  claim every title: Title {
    if key == plan.layout.key_for(title)
        and start == keys.joined(plan.layout.texts_for(title)[..plan.cuts[level]]).size
        and end == keys.joined(plan.layout.texts_for(title)[..plan.cuts[level + 1]]).size {
      key[start..end] == plan.pieces_for(title)[level]
    }
  } by {
    keys.joins_at(plan.layout.texts_for(title), plan.cuts[level], plan.cuts[level + 1])
  }
}

proof fn has_pinned_value(filter: Filter, field: Field, value: Str, title: Title) {
  require filter.pins_to(field, keys.part_for(value)) and filter.allows(title)
  claim title.value_of(field) == value
}

proof fn pieces_join(plan: Plan, title: Title, level: Int) {
  require 0 <= level <= plan.levels.size + 1
  decreases level
  claim plan.pieces_for(title)[..level].flat_map(piece => piece)
    == keys.joined(plan.layout.texts_for(title)[..plan.cuts[level]])

  if level > 0 { pieces_join(plan, title, level - 1) }
}

proof fn pieces_agree_by_text(plan: Plan, a: Title, b: Title, level: Int) {
  require 0 <= level <= plan.levels.size + 1
  decreases level
  claim plan.pieces_agree(a, b, level)
    == (plan.layout.texts_for(a)[..plan.cuts[level]]
      == plan.layout.texts_for(b)[..plan.cuts[level]])

  if level > 0 {
    (texts_a, texts_b) = (plan.layout.texts_for(a), plan.layout.texts_for(b))
    (start, end) = (plan.cuts[level - 1], plan.cuts[level])
    pieces_agree_by_text(plan, a, b, level - 1)
    if plan.pieces_for(a)[level - 1] == plan.pieces_for(b)[level - 1] {
      keys.is_read_one_way(texts_a[start..end], texts_b[start..end])
    }
  }
}

pub proof fn piece_stands_for_value(plan: Plan, a: Title, b: Title, level: Int) {
  require plan.query.filter.allows(a)
    and plan.query.filter.allows(b)
    and 0 <= level < plan.levels.size

  spec field = plan.query.variety.fields[level]
  claim (plan.pieces_for(a)[level] == plan.pieces_for(b)[level])
    == (a.value_of(field) == b.value_of(field))

  match plan.levels[level] {
    :pinned(value) => {
      has_pinned_value(plan.query.filter, field, value, a)
      has_pinned_value(plan.query.filter, field, value, b)
    }
    :column(column) => {
      prove every pinned in plan.cuts[level]..column {
        plan.layout.texts_for(a)[pinned] == plan.layout.texts_for(b)[pinned]
      } by {
        share_pinned_value(plan.query.filter, plan.layout.columns[pinned], a, b)
      }

      if plan.pieces_for(a)[level] == plan.pieces_for(b)[level] {
        keys.is_read_one_way(plan.texts_at(level, a), plan.texts_at(level, b))
        prove plan.texts_at(level, a)[column - plan.cuts[level]]
          == plan.texts_at(level, b)[column - plan.cuts[level]]
      }
    }
  }
}

proof fn share_pinned_value(filter: Filter, field: Field, a: Title, b: Title) {
  require filter.pins(field) and filter.allows(a) and filter.allows(b)
  claim a.value_of(field) == b.value_of(field)
}
