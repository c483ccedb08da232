// The lemmas behind pages' rules.
part of pages

proof fn adds_up(listed: [Title], query: Query, member: Title, depth: Int, at: Int) {
  require 0 <= at <= listed.size
  claim places(listed, query, member, depth)
    == places(listed[..at], query, member, depth) + places(listed[at..], query, member, depth)
}

proof fn has_same_count(listed: [Title], query: Query, a: Title, b: Title, depth: Int) {
  require query.is_same_branch(a, b, depth)
  decreases listed.size
  claim places(listed, query, a, depth) == places(listed, query, b, depth)

  if listed.size > 0 {
    has_same_count(listed[..listed.size - 1], query, a, b, depth)
  }
}

proof fn one_goes_first(
  a: Title,
  b: Title,
  depth: Int,
  query: Query,
  layout: Index,
  titles: [Title],
) {
  require query.is_same_branch(a, b, depth) and not query.is_same_branch(a, b, depth + 1)
  require a.id != b.id or depth < query.variety.fields.size
  claim has_earlier_turn(a, b, depth, query, layout, titles)
    or has_earlier_turn(b, a, depth, query, layout, titles)

  if layout.key_for(a) == layout.key_for(b) {
    keys.is_read_one_way(layout.texts_for(a), layout.texts_for(b))
  }
}

// As a title is listed, its branch isn't ahead of a sibling with an unused match, and is behind it
// if that sibling has the earlier turn.
proof fn waits_its_turn(
  listed: [Title],
  query: Query,
  layout: Index,
  titles: [Title],
  at: Int,
  unused: Title,
  depth: Int,
) {
  require is_listing(listed, query, layout, titles) and 0 <= at < listed.size
  require titles.has(unused) and query.filter.matches(unused)
  require not listed[..at].has(unused) and unused != listed[at]
  require query.is_same_branch(unused, listed[at], depth)
    and not query.is_same_branch(unused, listed[at], depth + 1)

  spec lead = places(listed[..at], query, listed[at], depth + 1)
    - places(listed[..at], query, unused, depth + 1)
  claim if depth < query.variety.fields.size { lead <= 0 }
  claim if has_earlier_turn(unused, listed[at], depth, query, layout, titles) {
    depth < query.variety.fields.size and lead < 0
  }

  start = listed[..at + 1]
  prove start.has(listed[at]) and not start.has(unused)
  counts_next(listed, query, unused, depth + 1, at)
  counts_next(listed, query, listed[at], depth + 1, at)
}

proof fn counts_next(listed: [Title], query: Query, member: Title, depth: Int, at: Int) {
  require 0 <= at < listed.size
  claim places(listed[..at + 1], query, member, depth)
    == places(listed[..at], query, member, depth)
      + Int(query.is_same_branch(listed[at], member, depth))
}

spec fn fork_depth(a: Title, b: Title, query: Query, depth: Int) -> Int {
  opaque

  require query.is_same_branch(a, b, depth)
  decreases query.variety.fields.size - depth
  claim query.is_same_branch(a, b, result) and not query.is_same_branch(a, b, result + 1)

  if query.is_same_branch(a, b, depth + 1) { fork_depth(a, b, query, depth + 1) } else { depth }
}

// Where its branch forks from any other title's, the featured one has the earlier turn.
proof fn starts_with_featured(listed: [Title], query: Query, layout: Index, titles: [Title]) {
  require is_listing(listed, query, layout, titles) and not listed.is_empty()
  claim if featured_of(query, titles) is some(featured) { listed[0] == featured }

  if featured_of(query, titles) is some(featured) and listed[0] != featured {
    depth = fork_depth(featured, listed[0], query, 0)
    prove has_earlier_turn(featured, listed[0], depth, query, layout, titles)
  }
}

// The rules leave no choice of the next title, since one of any two would be out of turn.
proof fn start_alike(
  listed: [Title],
  query: Query,
  later: [Title],
  next: Query,
  layout: Index,
  titles: [Title],
  size: Int,
) {
  require is_listing(listed, query, layout, titles) and is_listing(later, next, layout, titles)
  require is_same_search(query, next, titles)
    and has_unique_ids(titles)
    and 0 <= size <= min(listed.size, later.size)
  decreases size
  claim listed[..size] == later[..size]

  if size > 0 {
    at = size - 1
    start_alike(listed, query, later, next, layout, titles, at)
    (a, b) = (listed[at], later[at])
    if a != b {
      depth = fork_depth(a, b, query, 0)
      one_goes_first(a, b, depth, query, layout, titles)
      waits_its_turn(listed, query, layout, titles, at, b, depth)
      waits_its_turn(later, next, layout, titles, at, a, depth)
    }
  }
}

// The rules of a listing, about any match `other`, whether it has been chosen or not.
proof fn is_not_far_behind(
  listed: [Title],
  query: Query,
  layout: Index,
  titles: [Title],
  size: Int,
  unused: Title,
  other: Title,
  depth: Int,
) {
  require is_listing(listed, query, layout, titles) and 0 <= size <= listed.size
  require titles.has(unused) and query.filter.matches(unused) and not listed[..size].has(unused)
  require titles.has(other) and query.filter.matches(other)
  require depth < query.variety.fields.size and query.is_same_branch(unused, other, depth)

  spec lead = places(listed[..size], query, other, depth + 1)
    - places(listed[..size], query, unused, depth + 1)
  claim lead <= 1
  claim if has_earlier_turn(unused, other, depth, query, layout, titles) { lead <= 0 }

  start = listed[..size]
  prove is_even(start, query, titles) and is_in_turn(start, query, layout, titles)
  if start.first_where(title => query.is_same_branch(title, other, depth + 1)) is some(chosen) {
    has_same_count(start, query, chosen, other, depth + 1)
    prove query.is_same_branch(unused, chosen, depth)
  }
}
