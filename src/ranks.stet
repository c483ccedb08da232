// The ranks in an address, and so the right answer to a probe.
//
// A plan only cuts a key into pieces. An address gives each piece a rank, and among siblings the
// lower rank has the earlier turn.
import ./index { Index }
import ./nodes { Entry }
import ./plans { Plan, Query }
import ./spread { Address, Name, Probe }
import ./titles { Title, has_unique_ids, max_score }
import ./tree { KeyRange }

// Without `--best` siblings tie, so their pieces decide.
pub const tied_rank = 0

// With it, a branch has the rank of its best match's score.
pub fn score_rank(score: Size) -> Int { -score }

// The featured title and its branches go before any score.
pub const featured_rank = score_rank(max_score) - 1

pub data Answer { entry: Entry, address: Address }

// The branches that the entry was found `within` keep their ranks, and those below get `new_rank`.
pub fn Answer.new(take entry: Entry, plan: Plan, within: [Name], new_rank: Int) -> Answer {
  claim result.entry == old entry and result.is_made_from(plan, within, new_rank)

  var pieces = plan.pieces_of(entry.key), address = List<Name>()
  address.reserve(pieces.size)
  for level, piece in take pieces {
    address.push(Name { rank: within.get(level)?.rank else new_rank, piece })
  }

  Answer { entry, address }
}

pub spec fn Answer.is_made_from(self, plan: Plan, within: [Name], new_rank: Int) -> Bool {
  every title: Title {
    if @entry.key == plan.layout.key_for(title) {
      has_names(@address, plan.pieces_for(title), within, new_rank)
    }
  }
}

pub spec fn has_names(address: Address, pieces: [List<u8>], within: [Name], new_rank: Int) -> Bool {
  address.size == pieces.size and every level, name in address {
    name.piece == pieces[level]
      and name.rank == if level < within.size { within[level].rank } else { new_rank }
  }
}

// Whether it's the first match that the probe asks for, or is none if it asks for none.
pub spec fn is_answer(answer: Answer?, probe: Probe, plan: Plan, titles: [Title]) -> Bool {
  (if answer is some(found) {
    any title in titles {
      plan.query.filter.matches(title)
        and plan.layout.is_entry_for(found.entry, title)
        and found.address == address_for(plan, titles, title)
    }
  })
    and every title in titles {
      if plan.query.filter.matches(title) and probe.asks_for(address_for(plan, titles, title)) {
        answer is some(found)
          and not spread.comes_before(address_for(plan, titles, title), found.address, 0)
      }
    }
}

// Whether it's a selection's first probe, or takes its names from a match.
pub spec fn can_be_asked(probe: Probe, plan: Plan, titles: [Title]) -> Bool {
  (probe.within.is_empty() and probe.after is none) or any known in titles {
    plan.query.filter.matches(known) and probe.goes_on_from(address_for(plan, titles, known))
  }
}

// The highest score of the matches in the branch at this depth that `member` belongs in.
pub spec fn top_score(query: Query, titles: [Title], member: Title, depth: Int) -> Int {
  opaque

  claim 0 <= result <= max_score
  claim every title in titles {
    if query.filter.matches(title) and query.is_same_branch(title, member, depth) {
      title.score <= result
    }
  }

  claim result == 0 or any title in titles {
    query.filter.matches(title)
      and query.is_same_branch(title, member, depth)
      and title.score == result
  }

  last = titles.last() else return 0
  others = top_score(query, titles[..titles.size - 1], member, depth)
  if query.filter.matches(last) and query.is_same_branch(last, member, depth) {
    max(others, last.score)
  } else {
    others
  }
}

// The match that has the query's featured id.
pub spec fn featured_of(query: Query, titles: [Title]) -> Title? {
  opaque

  claim if result is some(title) {
    titles.has(title) and query.featured_id == title.id and query.filter.matches(title)
  } else {
    every title in titles {
      not (query.featured_id == title.id and query.filter.matches(title))
    }
  }

  titles.first_where(title => query.featured_id == title.id and query.filter.matches(title))
}

// Whether a title's name at this level stands for the featured title, or for one of its branches.
pub spec fn is_featured_at(query: Query, titles: [Title], title: Title, level: Int) -> Bool {
  featured = featured_of(query, titles) else return false
  if level < query.variety.fields.size {
    query.is_same_branch(title, featured, level + 1)
  } else {
    title == featured
  }
}

// The rank in a title's name at this level. The last name is the title's own, and not a branch's.
pub spec fn rank(query: Query, titles: [Title], title: Title, level: Int) -> Int {
  if is_featured_at(query, titles, title, level) { return featured_rank }
  if not query.is_best_first { return tied_rank }
  if level < query.variety.fields.size {
    -top_score(query, titles, title, level + 1)
  } else {
    -title.score
  }
}

// A proof's lists have no limit on their size, but a Name's piece does. Every match has an entry,
// which shows that its key is small enough.
pub spec fn has_address(plan: Plan, title: Title) -> Bool {
  plan.query.filter.allows(title) and plan.layout.key_for(title).size <= Size.max_items()
}

// Whether each match has an address, and an id that makes it its own.
pub spec fn have_addresses(plan: Plan, titles: [Title]) -> Bool {
  has_unique_ids(titles) and every title in titles {
    if plan.query.filter.matches(title) { has_address(plan, title) }
  }
}

pub spec fn address_for(plan: Plan, titles: [Title], title: Title) -> Address {
  opaque

  claim result.size == plan.query.variety.fields.size + 1
  claim every level in 0..result.size {
    result[level].rank == rank(plan.query, titles, title, level)
      and if has_address(plan, title) { result[level].piece == plan.pieces_for(title)[level] }
  }

  range_list(0, plan.query.variety.fields.size + 1).map(level => Name {
    rank: rank(plan.query, titles, title, level),
    piece: if has_address(plan, title) { plan.pieces_for(title)[level] } else { [] },
  })
}

pub proof fn has_one_rank(query: Query, titles: [Title], a: Title, b: Title, level: Int) {
  require level >= 0 and query.is_same_branch(a, b, level + 1)
  claim rank(query, titles, a, level) == rank(query, titles, b, level)
}

// Ranks don't change which matches share a branch.
pub proof fn addresses_agree_by_value(plan: Plan, titles: [Title], a: Title, b: Title, depth: Int) {
  require has_address(plan, a) and has_address(plan, b)
  require 0 <= depth <= plan.query.variety.fields.size
  claim spread.agree(address_for(plan, titles, a), address_for(plan, titles, b), 0, depth)
    == plan.query.is_same_branch(a, b, depth)

  // Their pieces agree just when their values do, and then their ranks agree too.
  plans.pieces_agree_by_value(plan, a, b, depth)
  if plan.query.is_same_branch(a, b, depth) {
    prove every level in 0..depth {
      rank(plan.query, titles, a, level) == rank(plan.query, titles, b, level)
    } by {
      has_one_rank(plan.query, titles, a, b, level)
    }
  }
}

pub proof fn has_same_name(plan: Plan, titles: [Title], a: Title, b: Title, level: Int) {
  require has_unique_ids(titles) and titles.has(a) and titles.has(b)
  require has_address(plan, a) and has_address(plan, b)
  require level >= 0 and plan.pieces_agree(a, b, level + 1)
  claim address_for(plan, titles, a)[level] == address_for(plan, titles, b)[level]

  if level < plan.query.variety.fields.size {
    plans.pieces_agree_by_value(plan, a, b, level + 1)
    has_one_rank(plan.query, titles, a, b, level)
  } else {
    plans.has_own_pieces(plan, a, b)
  }
}

pub proof fn has_own_address(plan: Plan, titles: [Title], a: Title, b: Title) {
  require has_address(plan, a) and has_address(plan, b)
  require address_for(plan, titles, a) == address_for(plan, titles, b)
  claim a.id == b.id

  plans.has_own_pieces(plan, a, b)
}

// Whether the probe doesn't ask for the featured title.
pub spec fn avoids_featured(probe: Probe, plan: Plan, titles: [Title]) -> Bool {
  have_addresses(plan, titles)
    and if featured_of(plan.query, titles) is some(featured) {
      not probe.asks_for(address_for(plan, titles, featured))
    }
}

// Such a probe asks for nothing else in the featured title's child either.
pub proof fn avoids_featured_child(probe: Probe, plan: Plan, titles: [Title], title: Title) {
  require avoids_featured(probe, plan, titles)
  require titles.has(title) and plan.query.filter.matches(title)
  claim if is_featured_at(plan.query, titles, title, probe.within.size) {
    not probe.asks_for(address_for(plan, titles, title))
  }

  level = probe.within.size
  if featured_of(plan.query, titles) is some(featured) and level < plan.query.variety.fields.size {
    addresses_agree_by_value(plan, titles, title, featured, level + 1)
  }
}

// Whether it's the prefix of the featured title's branch at the level of the probe's children, or
// is none if no match is featured.
pub spec fn is_featured_child(child: List<u8>?, probe: Probe, plan: Plan, titles: [Title]) -> Bool {
  featured = featured_of(plan.query, titles) else return child is none
  child is some(prefix) and prefix == plan.prefix_for(featured, probe.within.size + 1)
}

// The featured child has just the keys with its prefix.
pub proof fn featured_child_has_its_keys(
  child: List<u8>?,
  probe: Probe,
  plan: Plan,
  titles: [Title],
  title: Title,
) {
  require is_featured_child(child, probe, plan, titles) and has_unique_ids(titles)
  require probe.within.size <= plan.query.variety.fields.size
  require titles.has(title) and plan.query.filter.matches(title)

  spec level = probe.within.size
  spec is_inside = is_featured_at(plan.query, titles, title, level)
  claim is_inside == (child is some(prefix) and prefix == plan.prefix_for(title, level + 1))
  claim is_inside == is_under(plan.layout.key_for(title), child)

  if featured_of(plan.query, titles) is some(featured) {
    plans.has_keys_by_prefix(plan, featured, title, level + 1)
    if level < plan.query.variety.fields.size {
      plans.pieces_agree_by_value(plan, title, featured, level + 1)
    } else if plan.pieces_agree(title, featured, level + 1) {
      plans.has_own_pieces(plan, title, featured)  // The lowest child is the title itself.
    }
  }
}

spec fn is_under(key: [u8], child: List<u8>?) -> Bool {
  child is some(prefix) and prefix <= key < prefix + [0xFF]
}

// The probe that covers the same keys if every child goes in the order of its keys.
spec fn in_key_order(probe: Probe) -> Probe {
  if probe.after?.rank == featured_rank { Probe { ..probe, after: none } } else { probe }
}

// Without scores, a probe asks for a range of keys, less those of the featured child.
pub proof fn asks_by_key(probe: Probe, keys: KeyRange, child: List<u8>?, plan: Plan) {
  require not plan.query.is_best_first
  claim every titles: List<Title> {
    every title in titles {
      if plans.has_keys_of(keys, in_key_order(probe))
          and can_be_asked(probe, plan, titles)
          and avoids_featured(probe, plan, titles)
          and is_featured_child(child, probe, plan, titles)
          and plan.query.filter.matches(title) {
        key = plan.layout.key_for(title)
        probe.asks_for(address_for(plan, titles, title))
          == (keys.has(key) and not is_under(key, child))
      }
    }
  } by {
    known = titles.first_where(other => {
      plan.query.filter.matches(other) and probe.goes_on_from(address_for(plan, titles, other))
    }) else title

    prove probe.goes_on_from(address_for(plan, titles, known))
    plans.join_into_prefix(plan, probe.within, known)
    plans.has_keys_by_prefix(plan, known, title, probe.within.size)
    plans.has_later_siblings_by_key(plan, known, title, probe.within.size)
    plans.pieces_agree_by_value(plan, title, known, probe.within.size)
    addresses_agree_by_value(plan, titles, title, known, probe.within.size)
    avoids_featured_child(probe, plan, titles, title)
    featured_child_has_its_keys(child, probe, plan, titles, title)
  }
}

pub spec fn is_as_good(plan: Plan, a: Title, b: Title) -> Bool {
  a.score > b.score or (a.score == b.score and plan.layout.key_for(a) <= plan.layout.key_for(b))
}

// Whether `best` is as good as every match in the branch at this depth that `member` belongs in.
pub spec fn beats_branch(
  plan: Plan,
  titles: [Title],
  best: Title,
  member: Title,
  depth: Int,
) -> Bool {
  titles.has(member)
    and plan.query.filter.matches(member)
    and is_as_good(plan, best, member)
    and every title in titles {
      if plan.query.filter.matches(title) and plan.query.is_same_branch(title, member, depth) {
        is_as_good(plan, best, title)
      }
    }
}

// A branch's best match gives its rank to each branch on the way down to it.
pub proof fn best_gives_rank(plan: Plan, titles: [Title], best: Title, level: Int) {
  require plan.query.is_best_first
    and level >= 0
    and beats_branch(plan, titles, best, best, level + 1)
  require not is_featured_at(plan.query, titles, best, level)
  claim every lower in level..=plan.query.variety.fields.size {
    rank(plan.query, titles, best, lower) == -best.score
  }
}

pub proof fn best_comes_first(plan: Plan, titles: [Title], best: Title, other: Title, level: Int) {
  require plan.query.is_best_first and 0 <= level <= plan.query.variety.fields.size
  require beats_branch(plan, titles, best, best, level + 1)
  require beats_branch(plan, titles, best, other, level + 1)
  require have_addresses(plan, titles) and plan.query.is_same_branch(other, best, level)
  require not is_featured_at(plan.query, titles, best, level)
  require not is_featured_at(plan.query, titles, other, level)
  decreases plan.query.variety.fields.size - level
  claim not spread.comes_before(
    address_for(plan, titles, other),
    address_for(plan, titles, best),
    level,
  )

  best_has_first_name(plan, titles, best, other, level)
  if level < plan.query.variety.fields.size
      and address_for(plan, titles, other)[level] == address_for(plan, titles, best)[level] {
    plans.piece_stands_for_value(plan, other, best, level)
    best_comes_first(plan, titles, best, other, level + 1)
  }
}

proof fn best_has_first_name(plan: Plan, titles: [Title], best: Title, other: Title, level: Int) {
  require plan.query.is_best_first and 0 <= level <= plan.query.variety.fields.size
  require beats_branch(plan, titles, best, best, level + 1)
  require beats_branch(plan, titles, best, other, level + 1)
  require have_addresses(plan, titles) and plan.query.is_same_branch(other, best, level)
  require not is_featured_at(plan.query, titles, best, level)
  require not is_featured_at(plan.query, titles, other, level)
  claim address_for(plan, titles, best)[level] <= address_for(plan, titles, other)[level]

  query = plan.query
  best_gives_rank(plan, titles, best, level)
  leader = titles.first_where(title => {
    query.filter.matches(title)
      and query.is_same_branch(title, other, level + 1)
      and title.score == top_score(query, titles, other, level + 1)
  }) else other

  if level < query.variety.fields.size { plans.piece_stands_for_value(plan, leader, other, level) }
  plans.pieces_sort_as_keys(plan, leader, best, level)
}

// Whether they're in different children of one branch at this depth, and `a`'s has the earlier
// turn. The children of a lowest branch are its titles.
pub spec fn has_earlier_turn(
  a: Title,
  b: Title,
  depth: Int,
  query: Query,
  layout: Index,
  titles: [Title],
) -> Bool {
  (rank_a, rank_b) = (rank(query, titles, a, depth), rank(query, titles, b, depth))
  query.is_same_branch(a, b, depth)
    and not query.is_same_branch(a, b, depth + 1)
    and (rank_a < rank_b or (rank_a == rank_b and layout.key_for(a) < layout.key_for(b)))
}

pub proof fn has_earlier_name(plan: Plan, titles: [Title], a: Title, b: Title, depth: Int) {
  require has_address(plan, a) and has_address(plan, b)
  require has_earlier_turn(a, b, depth, plan.query, plan.layout, titles)
  claim address_for(plan, titles, a)[depth] < address_for(plan, titles, b)[depth]

  plans.pieces_sort_as_keys(plan, b, a, depth)
  if depth < plan.query.variety.fields.size {
    plans.piece_stands_for_value(plan, a, b, depth)
  } else if plan.pieces_for(a)[depth] == plan.pieces_for(b)[depth] {
    plans.pieces_agree_by_value(plan, a, b, depth)

    // They'd have one key, so neither would have the earlier turn.
    plans.has_own_pieces(plan, a, b)
  }
}
