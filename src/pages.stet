// What follows for featured titles, best-first searches and pages from `is_listing`, which
// `search.run` claims.
part proofs/pages

import ./index { Index }
import ./keys
import ./plans { Query }
import ./ranks { featured_of, has_earlier_turn }
import ./rules { is_even, is_in_turn, is_listing, places }
import ./spread { page_of }
import ./titles { Title, has_unique_ids }

// A featured match has the first place of the first page, and appears nowhere else.
pub proof fn featured_goes_first(
  listed: [Title],
  query: Query,
  layout: Index,
  titles: [Title],
  featured: Title,
) {
  require is_listing(listed, query, layout, titles) and has_unique_ids(titles)
  require titles.has(featured)
    and query.featured_id == featured.id
    and query.filter.matches(featured)

  spec page = page_of(listed, query.skip)
  claim if query.skip == 0 and query.count > 0 { page.first() == featured }
  claim every at, title in page {
    if title.id == featured.id { query.skip == 0 and at == 0 }
  }

  if not listed.is_empty() { starts_with_featured(listed, query, layout, titles) }
}

// Featuring an id that no match has gives the titles of a search that features nothing.
pub proof fn only_a_match_is_featured(
  listed: [Title],
  query: Query,
  usual: [Title],
  layout: Index,
  titles: [Title],
) {
  spec plain = Query { ..query, featured_id: none }

  require is_listing(listed, query, layout, titles) and is_listing(usual, plain, layout, titles)
  require has_unique_ids(titles) and every title in titles {
    if query.featured_id == title.id { not query.filter.matches(title) }
  }

  claim listed == usual

  size = min(listed.size, usual.size)
  start_alike(listed, query, usual, plain, layout, titles, size)
}

// No branch gets its first place before a sibling that has a higher-scoring match, unless that
// place is the featured title's.
pub proof fn better_branch_goes_first(
  listed: [Title],
  query: Query,
  layout: Index,
  titles: [Title],
  at: Int,
  better: Title,
  depth: Int,
) {
  require is_listing(listed, query, layout, titles)
    and query.is_best_first
    and 0 <= at < listed.size
    and query.featured_id != listed[at].id
  require titles.has(better) and query.filter.matches(better)
  require depth < query.variety.fields.size and query.is_same_branch(better, listed[at], depth)
  require every title in titles {
    if query.filter.matches(title) and query.is_same_branch(title, listed[at], depth + 1) {
      title.score < better.score
    }
  }

  claim any earlier in listed[..at] { query.is_same_branch(earlier, better, depth + 1) }

  prove listed[at].score < better.score

  starts_with_featured(listed, query, layout, titles)

  if not listed[..at].has(better) {
    waits_its_turn(listed, query, layout, titles, at, better, depth)
  }
}

// No title but the featured one comes before a higher-scoring match in its own lowest branch.
pub proof fn better_title_goes_first(
  listed: [Title],
  query: Query,
  layout: Index,
  titles: [Title],
  at: Int,
  better: Title,
) {
  require is_listing(listed, query, layout, titles)
    and query.is_best_first
    and 0 <= at < listed.size
    and query.featured_id != listed[at].id
  require titles.has(better) and query.filter.matches(better) and better.score > listed[at].score
  require query.is_same_branch(better, listed[at], query.variety.fields.size)
  claim listed[..at].has(better)
}

// On the page alone, no branch has two more places than a sibling with a match for a later page.
pub proof fn page_is_even(
  listed: [Title],
  query: Query,
  layout: Index,
  titles: [Title],
  unused: Title,
  at: Int,
  depth: Int,
) {
  require is_listing(listed, query, layout, titles) and query.skip <= at < listed.size
  require titles.has(unused) and query.filter.matches(unused) and not listed.has(unused)
  require depth < query.variety.fields.size and query.is_same_branch(unused, listed[at], depth)

  spec page = page_of(listed, query.skip)
  claim places(page, query, listed[at], depth + 1) < places(page, query, unused, depth + 1) + 2

  (other, skipped) = (listed[at], listed[..query.skip])
  if not query.is_same_branch(unused, other, depth + 1) {
    adds_up(listed, query, other, depth + 1, query.skip)
    adds_up(listed, query, unused, depth + 1, query.skip)

    // The one with the earlier turn leads by 0 or 1, both where the page starts and where it ends.
    one_goes_first(unused, other, depth, query, layout, titles)
    is_not_far_behind(listed, query, layout, titles, query.skip, other, unused, depth)
    is_not_far_behind(listed, query, layout, titles, listed.size, unused, other, depth)
  }
}

// A search that skips to the end of a page lists just what that page's search did, and then its own
// page. A listing is full and has no title twice, so consecutive pages give each match once.
pub proof fn next_page_goes_on(
  listed: [Title],
  query: Query,
  later: [Title],
  next: Query,
  layout: Index,
  titles: [Title],
) {
  require is_listing(listed, query, layout, titles) and is_listing(later, next, layout, titles)
  require is_same_search(query, next, titles) and next.skip == query.skip + query.count
  require has_unique_ids(titles)
  claim later == listed + page_of(later, next.skip)

  size = min(listed.size, later.size)
  start_alike(listed, query, later, next, layout, titles, size)

  // A listing that stops short has every match, so the other has none to go on with.
  if size < later.size { prove not listed.has(later[size]) }
}

pub spec fn is_same_search(a: Query, b: Query, titles: [Title]) -> Bool {
  a.filter == b.filter
    and a.variety == b.variety
    and a.is_best_first == b.is_best_first
    and featured_of(a, titles) == featured_of(b, titles)
}
