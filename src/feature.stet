// The featured title, which is found by its id and not through the index.
//
// Every name in its address has the lowest rank. So it answers the first probe, and its branches
// have the first turn in every round. The index still has it in its usual place, so a later probe
// has to pass over the child that it's in.
import ./catalog
import ./nodes { Contents }
import ./plan { Plan, Query, featured_rank }
import ./ranks { Answer, address_for, featured_of }
import ./spread { Probe }
import ./store { Store }
import ./titles { Title, has_unique_ids }

// Returns none unless the query names a title, and that title is a match.
pub fn find(edit db: Store, query: Query, used: Plan) -> Answer? {
  proved require used.query == query
  claim db.file.follows(old db.file) and identical(db.trees, old db.trees)
  claim every contents: Contents {
    every titles: List<Title> {
      if succeeds and db.file.holds(contents) and catalog.has_titles(db.trees, contents, titles) {
        is_found(result, used, titles)
      }
    }
  }

  title = try catalog.find(edit db, try query.featured_id)
  entry = try used.layout.entry_for(title)
  if not (query.filter.minutes.has(entry.measure) and used.jump_from(entry.key) is none) {
    return none
  }

  Answer { address: used.address_of(entry.key).map(name => (featured_rank, name.1)), entry }
}

// Returns the prefix of the featured title's branch, at the level of the probe's children.
pub fn child_to_pass(featured: Answer?, probe: Probe, used: Plan) -> List<u8>? {
  claim (result is none) == (featured is none)
  claim every titles: List<Title> {
    if is_found(featured, used, titles)
        and not (featured is some(first) and probe.asks_for(first.address)) {
      ranks.can_pass(result, probe, used, titles)
    }
  }

  used.prefix_of((try featured).entry.key, probe.within.size + 1)
}

// Whether it's the featured title's entry and address, or is none if no match is featured.
pub spec fn is_found(featured: Answer?, used: Plan, titles: [Title]) -> Bool {
  has_unique_ids(titles)
    and if featured_of(used.query, titles) is some(title) {
      featured is some(found)
        and used.layout.is_entry_for(found.entry, title)
        and found.address == address_for(used, titles, title)
    } else {
      featured is none
    }
}

// The featured title is the right answer to any probe that asks for it.
pub proof fn is_first_answer(featured: Answer, probe: Probe, used: Plan) {
  claim every titles: List<Title> {
    if is_found(featured, used, titles) { ranks.is_answer(featured, probe, used, titles) }
  } by {
    if featured_of(used.query, titles) is some(first) {
      prove every title in titles {
        if used.query.filter.matches(title) {
          not spread.comes_before(address_for(used, titles, title), featured.address, 0)
        }
      } by {
        comes_first(used, titles, first, title, 0)
      }
    }
  }
}

proof fn comes_first(used: Plan, titles: [Title], featured: Title, other: Title, level: Int) {
  require featured_of(used.query, titles) == featured and used.query.filter.matches(other)
  require 0 <= level <= used.query.variety.fields.size
  decreases used.query.variety.fields.size - level
  claim not spread.comes_before(
    address_for(used, titles, other),
    address_for(used, titles, featured),
    level,
  )

  if level < used.query.variety.fields.size {
    ranks.has_branches_by_value(used, titles, other, featured, level + 1)
    comes_first(used, titles, featured, other, level + 1)
  }
}
