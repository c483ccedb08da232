// The rules of a search, in terms of plain lists of titles. `search.run` is proved to keep them,
// and pages.stet has what follows from them.
import ./index { Index }
import ./nodes { Span }
import ./outcomes { Allocation, Outcome }
import ./plans { Query }
import ./ranks { has_earlier_turn }
import ./spread { page_of }
import ./titles { Title }
import ./tree { Tree }

// `listed` has the titles that were skipped and then the page, and `layout` is the index's.
pub spec fn keeps_rules(
  outcome: Outcome,
  listed: [Title],
  layout: Index,
  query: Query,
  titles: [Title],
  trees: Map<Text, Tree>,
) -> Bool {
  outcome.titles == page_of(listed, query.skip)
    and (if outcome.index is some(columns) {
      layout.columns == columns
    } else {
      layout == Index.starting_with(query.variety)
    })
    and is_listing(listed, query, layout, titles)
    and is_tree_of(outcome.allocations, listed, query, titles)
    and outcome.probes <= listed.size * (query.variety.fields.size + 1) + 1
    and (query.is_best_first or reads_little(outcome, listed, query, trees))
}

pub spec fn is_listing(chosen: [Title], query: Query, layout: Index, titles: [Title]) -> Bool {
  is_full(chosen, query, titles)
    and is_even_throughout(chosen, query, titles)
    and is_in_turn_throughout(chosen, query, layout, titles)
}

// It has only matches, none twice, and either enough to fill the page or else all of them.
pub spec fn is_full(chosen: [Title], query: Query, titles: [Title]) -> Bool {
  (every title in chosen { titles.has(title) and query.filter.matches(title) })
    and (every j in 0..chosen.size {
      every i in 0..j { chosen[i].id != chosen[j].id }
    })
    and chosen.size <= query.skip + query.count
    and (chosen.size == query.skip + query.count or every title in titles {
      if query.filter.matches(title) { chosen.has(title) }
    })
}

// With no filter on a field, it lands only on the titles that it lists. With one limit at most on
// their length, each seek reads no more than two paths down its index.
pub spec fn reads_little(
  outcome: Outcome,
  listed: [Title],
  query: Query,
  trees: Map<Text, Tree>,
) -> Bool {
  lands_only_on(listed.size, outcome.entries_read, query)
    and if outcome.index is not none and is_open_ended(query.filter.minutes) {
      any layout: Index {
        outcome.index == layout.columns
          and trees.get(layout.text()) is some(stored)
          and outcome.nodes_read
            <= 2 * stored.levels() * most_seeks(outcome.entries_read, outcome.probes, query)
      }
    }
}

// A featured title is listed without landing on it.
pub spec fn lands_only_on(listed: Int, landings: Int, query: Query) -> Bool {
  if query.filter.values.is_empty() {
    if query.featured_id is none { landings == listed } else { landings <= listed }
  }
}

// A probe may look on each side of the featured title's branch.
pub spec fn most_seeks(landings: Int, probes: Int, query: Query) -> Int {
  if query.featured_id is none { landings + probes } else { landings + 2 * probes }
}

pub spec fn is_open_ended(minutes: Span) -> Bool {
  minutes.low <= 0 or minutes.high == Int.max_value()
}

// The places of the branch at this depth that `title` belongs in.
pub spec fn places(chosen: [Title], query: Query, title: Title, depth: Int) -> Int {
  chosen.count(other => query.is_same_branch(other, title, depth))
}

// No branch has two more places than a sibling that still has an unused match.
pub spec fn is_even(chosen: [Title], query: Query, titles: [Title]) -> Bool {
  every unused in titles {
    every other in chosen {
      every depth in 0..query.variety.fields.size {
        if query.filter.matches(unused)
            and not chosen.has(unused)
            and query.is_same_branch(unused, other, depth) {
          places(chosen, query, other, depth + 1) < places(chosen, query, unused, depth + 1) + 2
        }
      }
    }
  }
}

// The whole list is even, and so is any start of it.
pub spec fn is_even_throughout(chosen: [Title], query: Query, titles: [Title]) -> Bool {
  every size in 0..=chosen.size { is_even(chosen[..size], query, titles) }
}

// No branch is ahead of a sibling that has an earlier turn and an unused match, and no title is
// chosen while one with an earlier turn in its lowest branch isn't.
pub spec fn is_in_turn(chosen: [Title], query: Query, layout: Index, titles: [Title]) -> Bool {
  every unused in titles {
    every other in titles {
      every depth in 0..=query.variety.fields.size {
        if query.filter.matches(unused)
            and query.filter.matches(other)
            and not chosen.has(unused)
            and has_earlier_turn(unused, other, depth, query, layout, titles) {
          not is_ahead(other, unused, depth, chosen, query)
        }
      }
    }
  }
}

pub spec fn is_ahead(
  title: Title,
  unused: Title,
  depth: Int,
  chosen: [Title],
  query: Query,
) -> Bool {
  if depth == query.variety.fields.size { return chosen.has(title) }
  places(chosen, query, title, depth + 1) > places(chosen, query, unused, depth + 1)
}

pub spec fn is_in_turn_throughout(
  chosen: [Title],
  query: Query,
  layout: Index,
  titles: [Title],
) -> Bool {
  every size in 0..=chosen.size { is_in_turn(chosen[..size], query, layout, titles) }
}

// Whether the tree of allocations has just the branches of the page's titles, with their places.
pub spec fn is_tree_of(
  allocations: [Allocation],
  chosen: [Title],
  query: Query,
  titles: [Title],
) -> Bool {
  (if chosen.is_empty() { allocations.is_empty() })
    and every member in chosen { are_below(allocations, member, 0, chosen, query, titles) }
}

// Whether these are the allocations below the branch at this depth that `member` is in.
pub spec fn are_below(
  allocations: [Allocation],
  member: Title,
  depth: Int,
  chosen: [Title],
  query: Query,
  titles: [Title],
) -> Bool {
  decreases query.variety.fields.size - depth

  field = query.variety.fields.get(depth) else return allocations.is_empty()
  page = page_of(chosen, query.skip)
  (every title in page {
    if query.is_same_branch(title, member, depth) {
      any branch in allocations { branch.value == title.value_of(field) }
    }
  })
    and (every j in 0..allocations.size {
      every i in 0..j { allocations[i].value != allocations[j].value }
    })
    and every branch in allocations {
      branch.field == field and branch.places != 0 and any title in chosen {
        query.is_same_branch(title, member, depth)
          and branch.value == title.value_of(field)
          and branch.places == places(page, query, title, depth + 1)
          and (if branch.ran_out { has_whole_branch(chosen, query, titles, title, depth + 1) })
          and are_below(branch.branches, title, depth + 1, chosen, query, titles)
      }
    }
}

pub spec fn has_whole_branch(
  chosen: [Title],
  query: Query,
  titles: [Title],
  member: Title,
  depth: Int,
) -> Bool {
  every title in titles {
    if query.filter.matches(title) and query.is_same_branch(title, member, depth) {
      chosen.has(title)
    }
  }
}
