// The featured title, which is found by its id and not through the index.
//
// Every name in its address has the lowest rank. So it answers the first probe, and its branches
// have the first turn in every round. The index still has it in its usual place, so a later probe
// has to leave out the child that it's in.
import ./catalog
import ./keys
import ./nodes { Contents }
import ./plans { Plan, Query, keys_covered, keys_within }
import ./ranks { Answer, address_for, featured_of, featured_rank, have_addresses }
import ./spread { Probe }
import ./store { Store }
import ./titles { Title }
import ./tree { KeyRange }

// Returns none unless the query names a title, and that title is a match.
pub fn find(edit db: Store, query: Query, plan: Plan) -> Answer? {
  proved require plan.query == query
  claim db.file.follows(old db.file) and identical(db.trees, old db.trees)
  claim every contents: Contents {
    every titles: List<Title> {
      if succeeds and db.file.holds(contents) and catalog.has_titles(db.trees, contents, titles) {
        if have_addresses(plan, titles) { is_found(result, plan, titles) }
      }
    }
  }

  title = try catalog.find(edit db, try query.featured_id)
  entry = try plan.layout.entry_for(title)
  if not (plan.minutes.has(entry.measure) and plan.jump_from(entry.key) is none) { return none }

  Answer.new(entry, plan, within: [], new_rank: featured_rank)
}

// Returns the prefix of the featured title's branch, at the level of the probe's children.
pub fn child_prefix(featured: Answer, probe: Probe, plan: Plan) -> List<u8> {
  claim every titles: List<Title> {
    if is_found(featured, plan, titles) { ranks.is_featured_child(result, probe, plan, titles) }
  }

  plan.prefix_of(featured.entry.key, probe.within.size + 1)
}

pub data Sides { before: KeyRange, after: KeyRange }

// Returns the keys that a probe asks for on each side of the featured child, without `--best`.
pub fn keys_beside(featured: Answer, probe: Probe, plan: Plan) -> Sides {
  proved require not plan.query.is_best_first and not probe.asks_for(featured.address)
  claim result.before.end <= result.after.start
  claim every titles: List<Title> {
    if is_found(featured, plan, titles) and ranks.can_be_asked(probe, plan, titles) {
      every title in titles {
        key = plan.layout.key_for(title)
        if plan.query.filter.matches(title) {
          probe.asks_for(address_for(plan, titles, title))
            == (result.before.has(key) or result.after.has(key))
        }
      }
    }
  }

  // The featured child goes first wherever its keys are, so all its siblings come after it.
  is_after_featured = probe.after == featured.address[probe.within.size]
  covered = if is_after_featured { keys_within(probe.within) } else { keys_covered(probe) }
  child = child_prefix(featured, probe, plan)
  proof ranks.asks_by_key(probe, covered, child, plan)
  before = KeyRange { ..covered, end: min(covered.end, child) }
  after = KeyRange { ..covered, start: max(covered.start, keys.past(child)) }
  Sides { before, after }
}

pub spec fn is_asked_for(featured: Answer?, probe: Probe) -> Bool {
  featured is some(found) and probe.asks_for(found.address)
}

// Whether it's the featured title's entry and address, or is none if no match is featured.
pub spec fn is_found(featured: Answer?, plan: Plan, titles: [Title]) -> Bool {
  have_addresses(plan, titles)
    and if featured_of(plan.query, titles) is some(title) {
      featured is some(found)
        and plan.layout.is_entry_for(found.entry, title)
        and found.address == address_for(plan, titles, title)
    } else {
      featured is none
    }
}

// The featured title is the right answer to any probe that asks for it.
pub proof fn is_first_answer(featured: Answer, probe: Probe, plan: Plan) {
  claim every titles: List<Title> {
    if is_found(featured, plan, titles) { ranks.is_answer(featured, probe, plan, titles) }
  } by {
    if featured_of(plan.query, titles) is some(first) {
      prove every title in titles {
        if plan.query.filter.matches(title) {
          not spread.comes_before(address_for(plan, titles, title), featured.address, 0)
        }
      } by {
        comes_first(plan, titles, first, title, 0)
      }
    }
  }
}

proof fn comes_first(plan: Plan, titles: [Title], featured: Title, other: Title, level: Int) {
  require featured_of(plan.query, titles) == featured and plan.query.filter.matches(other)
  require have_addresses(plan, titles) and titles.has(other)
  require 0 <= level <= plan.query.variety.fields.size
  decreases plan.query.variety.fields.size - level
  claim not spread.comes_before(
    address_for(plan, titles, other),
    address_for(plan, titles, featured),
    level,
  )

  if level < plan.query.variety.fields.size {
    ranks.addresses_agree_by_value(plan, titles, other, featured, level + 1)
    comes_first(plan, titles, featured, other, level + 1)
  }
}
