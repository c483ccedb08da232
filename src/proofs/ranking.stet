// The terms and lemmas behind ranking's claims.
part of ranking

spec fn Ranking.allows(self, title: Title, used: Plan) -> Bool {
  used.query.filter.allows(title) and not @known.has(used.prefix_for(title, @level + 1))
}

// Whether it's a match in a child that hasn't been found yet.
spec fn Ranking.wants(self, title: Title, used: Plan) -> Bool {
  is_match_in(@branch, title, used) and @allows(title, used)
}

spec fn is_match_in(branch: KeyRange, title: Title, used: Plan) -> Bool {
  used.query.filter.matches(title) and branch.start <= used.layout.key_for(title) < branch.end
}

spec fn leads_to(lead: Lead, title: Title, used: Plan, contents: Contents) -> Bool {
  any entry in lead.entries(contents) {
    used.layout.is_entry_for(entry, title) and lead.leads_to(entry, contents)
  }
}

spec fn is_sound_lead(
  lead: Lead,
  branch: KeyRange,
  used: Plan,
  titles: [Title],
  contents: Contents,
) -> Bool {
  lead.is_sound(branch, used.query.filter.minutes, contents)
    and used.layout.has_only(lead.entries(contents), titles)
}

pub spec fn are_first_leads(
  first: [Lead],
  branch: KeyRange,
  used: Plan,
  titles: [Title],
  contents: Contents,
) -> Bool {
  (every lead in first { is_sound_lead(lead, branch, used, titles, contents) })
    and every title in titles {
      if is_match_in(branch, title, used) {
        any lead in first { leads_to(lead, title, used, contents) }
      }
    }
}

pub proof fn lead_to_titles(
  first: [Lead],
  entries: [Entry],
  branch: KeyRange,
  used: Plan,
  titles: [Title],
  contents: Contents,
) {
  require leads.are_for(first, entries, branch, used.query.filter.minutes, contents)
  require used.layout.has_only(entries, titles) and every title in titles {
    if used.query.filter.matches(title) { used.layout.lists(entries, title) }
  }

  claim are_first_leads(first, branch, used, titles, contents)
}

// Whether its queue leads only to titles, and to all that it wants.
pub spec fn Ranking.is_sound(self, used: Plan, titles: [Title], contents: Contents) -> Bool {
  @minutes == used.query.filter.minutes
    and @level <= used.query.variety.fields.size
    and (every lead in @queue.items() { is_sound_lead(lead, @branch, used, titles, contents) })
    and every title in titles {
      if @wants(title, used) {
        any lead in @queue.items() { leads_to(lead, title, used, contents) }
      }
    }
}

spec fn Ranking.has_same_aim(self, earlier: Ranking) -> Bool {
  @level == earlier.level
    and @branch == earlier.branch
    and @minutes == earlier.minutes
    and identical(@known, earlier.known)
}

spec fn Ranking.has_popped(self, lead: Lead, earlier: Ranking) -> Bool {
  @has_same_aim(earlier)
    and earlier.queue.items().has(lead)
    and (every other in @queue.items() { earlier.queue.items().has(other) })
    and every other in earlier.queue.items() {
      not goes_before(other, lead) and (other == lead or @queue.items().has(other))
    }
}

spec fn Ranking.has_added(self, found: [Lead], earlier: Ranking, used: Plan) -> Bool {
  @has_same_aim(earlier)
    and (every lead in @queue.items() { earlier.queue.items().has(lead) or found.has(lead) })
    and (every lead in earlier.queue.items() { @queue.items().has(lead) })
    and every lead in found { @queue.items().has(lead) or earlier.is_useless(lead, used) }
}

spec fn Ranking.can_jump(self, key: [u8], bound: [u8], used: Plan) -> Bool {
  every title: Title {
    if key <= used.layout.key_for(title) < bound { not @allows(title, used) }
  }
}

spec fn Ranking.is_useless(self, lead: Lead, used: Plan) -> Bool {
  every first: Title {
    if lead.first_key() == used.layout.key_for(first) and @level <= used.query.variety.fields.size {
      match lead {
        :entry(_) => not @allows(first, used)
        :subtree(subtree) => @can_jump(lead.first_key(), subtree.end, used)
      }
    }
  }
}

spec fn Ranking.is_new(self, entry: Entry, used: Plan) -> Bool {
  every title: Title {
    if entry.key == used.layout.key_for(title) { @allows(title, used) }
  }
}

// Whether `best` is the best title that `earlier` wanted, and its child is now known too.
spec fn Ranking.has_taken(
  self,
  best: Title,
  earlier: Ranking,
  used: Plan,
  titles: [Title],
) -> Bool {
  earlier.wants(best, used) and every title in titles {
    (if earlier.wants(title, used) { ranks.is_as_good(used, best, title) })
      and @wants(title, used)
        == (earlier.wants(title, used)
          and used.prefix_for(title, @level + 1) != used.prefix_for(best, @level + 1))
  }
}

spec fn Ranking.has_found(
  self,
  found: Entry?,
  earlier: Ranking,
  used: Plan,
  titles: [Title],
) -> Bool {
  if found is some(entry) {
    any best in titles {
      used.layout.is_entry_for(entry, best) and @has_taken(best, earlier, used, titles)
    }
  } else {
    every title in titles { not earlier.wants(title, used) }
  }
}

proof fn jumps_past_child(used: Plan, depth: Int) {
  claim every member: Title {
    every title: Title {
      if 0 <= depth <= used.query.variety.fields.size + 1
          and used.layout.key_for(member)
            <= used.layout.key_for(title)
            < used.prefix_for(member, depth) + [0xFF] {
        used.prefix_for(title, depth) == used.prefix_for(member, depth)
      }
    }
  } by {
    plan.has_keys_by_prefix(used, member, member, depth)
    plan.has_keys_by_prefix(used, member, title, depth)
  }
}

proof fn loses_nothing(ranking: Ranking, lead: Lead, used: Plan) {
  require ranking.is_useless(lead, used)
  claim every contents: Contents {
    every titles: List<Title> {
      every title in titles {
        if ranking.level <= used.query.variety.fields.size
            and is_sound_lead(lead, ranking.branch, used, titles, contents)
            and leads_to(lead, title, used, contents) {
          not ranking.allows(title, used)
        }
      }
    }
  } by {
    if lead is :subtree(subtree) { nodes.summary_is_right(subtree.link, contents) }
  }
}

proof fn finds_best(before: Ranking, popped: Ranking, after: Ranking, entry: Entry, used: Plan) {
  require popped.has_popped(:entry(entry), before) and popped.is_new(entry, used)
  require identical(after, Ranking { ..popped, known: after.known })
  require every best: Title {
    every title: Title {
      if entry.key == used.layout.key_for(best) {
        after.allows(title, used)
          == (before.allows(title, used)
            and used.prefix_for(title, after.level + 1) != used.prefix_for(best, after.level + 1))
      }
    }
  }

  claim every contents: Contents {
    every titles: List<Title> {
      if before.is_sound(used, titles, contents) {
        after.is_sound(used, titles, contents) and after.has_found(entry, before, used, titles)
      }
    }
  } by {
    prove is_sound_lead(:entry(entry), before.branch, used, titles, contents)
    if titles.first_where(title => used.layout.is_entry_for(entry, title)) is some(best) {
      prove every title in titles {
        if before.wants(title, used) { ranks.is_as_good(used, best, title) }
      }

      prove after.has_taken(best, before, used, titles)
      prove after.is_sound(used, titles, contents)
    }
  }
}

proof fn opens_subtree(
  before: Ranking,
  popped: Ranking,
  after: Ranking,
  lead: Lead,
  found: [Lead],
  used: Plan,
) {
  require popped.has_popped(lead, before) and after.has_added(found, popped, used)
  claim every contents: Contents {
    every titles: List<Title> {
      if before.is_sound(used, titles, contents)
          and lead is :subtree(subtree)
          and leads.are_for(
            found,
            lead.entries(contents),
            KeyRange { ..before.branch, end: subtree.end },
            before.minutes,
            contents,
          ) {
        after.is_sound(used, titles, contents)
      }
    }
  } by {
    prove every title in titles {
      if before.wants(title, used) and leads_to(lead, title, used, contents) {
        any new in found { leads_to(new, title, used, contents) }
      }
    }

    keeps_useful_leads(popped, after, found, used, titles, contents)
  }
}

proof fn keeps_useful_leads(
  before: Ranking,
  after: Ranking,
  found: [Lead],
  used: Plan,
  titles: [Title],
  contents: Contents,
) {
  require after.has_added(found, before, used) and before.level <= used.query.variety.fields.size
  require every lead in found { is_sound_lead(lead, before.branch, used, titles, contents) }
  claim every lead in found {
    every title in titles {
      if after.wants(title, used) and leads_to(lead, title, used, contents) {
        after.queue.items().has(lead)
      }
    }
  } by {
    if not after.queue.items().has(lead) { loses_nothing(before, lead, used) }
  }
}

// Whether its keys are those of the probe's branch, and it has found no child that the probe wants.
// It takes the featured child as found.
pub spec fn Ranking.is_ready_for(
  self,
  probe: Probe,
  used: Plan,
  titles: [Title],
  contents: Contents,
) -> Bool {
  opaque

  @is_sound(used, titles, contents) and @is_aimed_at(probe, used, titles)
}

spec fn Ranking.is_aimed_at(self, probe: Probe, used: Plan, titles: [Title]) -> Bool {
  used.query.is_best_first
    and has_unique_ids(titles)
    and @level == probe.within.size
    and @level <= used.query.variety.fields.size
    and every title in titles {
      if used.query.filter.matches(title) {
        address = ranks.address_for(used, titles, title)
        is_match_in(@branch, title, used) == spread.agree(address, probe.within, 0, @level)
          and (if probe.asks_for(address) { @wants(title, used) })
          and if ranks.is_featured_at(used.query, titles, title, @level) { not @wants(title, used) }
      }
    }
}

spec fn rank_given(probe: Probe, entry: Entry, level: Int) -> Int {
  if 0 <= level < probe.within.size { probe.within[level].0 } else { -entry.score }
}

spec fn is_made_from(answer: Answer, probe: Probe, unranked: Address) -> Bool {
  answer.address.size == unranked.size and every level in 0..unranked.size {
    answer.address[level].0 == rank_given(probe, answer.entry, level)
      and answer.address[level].1 == unranked[level].1
  }
}

pub proof fn starts_ready(
  ranking: Ranking,
  probe: Probe,
  passed: List<u8>?,
  used: Plan,
  titles: [Title],
  contents: Contents,
) {
  require ranking.is_sound(used, titles, contents) and ranks.can_pass(passed, probe, used, titles)
  require every child: List<u8> { ranking.known.has(child) == (passed == child) }
  require used.query.is_best_first
    and has_unique_ids(titles)
    and ranks.can_be_asked(probe, used, titles)
  require ranking.level == probe.within.size
  require plan.has_keys_of(ranking.branch, Probe { ..probe, after: none })
  claim ranking.is_ready_for(probe, used, titles, contents)

  level = ranking.level
  prove every title in titles {
    if used.query.filter.matches(title) {
      is_match_in(ranking.branch, title, used)
        == spread.agree(ranks.address_for(used, titles, title), probe.within, 0, level)
    }
  } by {
    known = titles.first_where(other => {
      used.query.filter.matches(other)
        and probe.goes_on_from(ranks.address_for(used, titles, other))
    }) else title

    prove spread.agree(ranks.address_for(used, titles, known), probe.within, 0, level)
    joins_same_keys(probe.within, used.address_for(known)[..level])
    plan.has_keys_by_prefix(used, known, title, level)
    plan.has_branches_by_value(used, title, known, level)
    ranks.has_branches_by_value(used, titles, title, known, level)
  }

  prove every title in titles {
    if used.query.filter.matches(title) {
      is_passed = ranks.is_featured_at(used.query, titles, title, level)
      ranking.allows(title, used) != is_passed
        and if is_passed { not probe.asks_for(ranks.address_for(used, titles, title)) }
    }
  } by {
    ranks.passes_featured(passed, probe, used, titles, title)
  }
}

pub proof fn joins_same_keys(a: Address, b: Address) {
  require a.size == b.size and every i in 0..a.size { a[i].1 == b[i].1 }
  decreases a.size
  claim a.flat_map(name => name.1) == b.flat_map(name => name.1)

  if a.size > 0 { joins_same_keys(a[..a.size - 1], b[..a.size - 1]) }
}

// A child is wanted whole or not at all, so the best of what's wanted beats all of such a child.
proof fn beats_wanted_child(
  before: Ranking,
  after: Ranking,
  best: Title,
  member: Title,
  probe: Probe,
  used: Plan,
  titles: [Title],
) {
  require before.is_aimed_at(probe, used, titles) and after.has_taken(best, before, used, titles)
  require titles.has(member) and before.wants(member, used)
  claim ranks.beats_branch(used, titles, best, member, before.level + 1)

  prove every title in titles {
    if used.query.filter.matches(title)
        and used.query.is_same_branch(title, member, before.level + 1) {
      before.wants(title, used)
    }
  } by {
    ranks.has_branches_by_value(used, titles, title, member, before.level)
    plan.has_branches_by_value(used, title, member, before.level + 1)
    plan.has_keys_by_prefix(used, member, title, before.level + 1)
  }
}

proof fn takes_first(
  before: Ranking,
  after: Ranking,
  best: Title,
  title: Title,
  probe: Probe,
  used: Plan,
  titles: [Title],
) {
  require before.is_aimed_at(probe, used, titles) and after.has_taken(best, before, used, titles)
  require after.level == before.level
    and titles.has(best)
    and titles.has(title)
    and before.wants(title, used)

  spec (address, first) =
    (ranks.address_for(used, titles, title), ranks.address_for(used, titles, best))
  claim not spread.comes_before(address, first, 0)
  claim after.wants(title, used) or address[before.level] == first[before.level]

  level = before.level
  beats_wanted_child(before, after, best, best, probe, used, titles)
  beats_wanted_child(before, after, best, title, probe, used, titles)
  ranks.has_branches_by_value(used, titles, title, best, level)
  ranks.best_comes_first(used, titles, best, title, level)
  spread.compares_below(address, first, level)
  if not after.wants(title, used) {
    plan.has_keys_by_prefix(used, best, title, level + 1)
    ranks.has_same_name(used, titles, title, best, level)
  }
}

proof fn answers_in_order(
  before: Ranking,
  after: Ranking,
  probe: Probe,
  answer: Answer,
  used: Plan,
) {
  require after.level == before.level and after.branch == before.branch
  require every title: Title {
    if answer.entry.key == used.layout.key_for(title) {
      is_made_from(answer, probe, used.address_for(title))
    }
  }

  claim every contents: Contents {
    every titles: List<Title> {
      if before.is_ready_for(probe, used, titles, contents)
          and after.is_sound(used, titles, contents)
          and after.has_found(answer.entry, before, used, titles) {
        if probe.asks_for(answer.address) {
          ranks.is_answer(answer, probe, used, titles)
            and after.is_ready_for(
              Probe { ..probe, after: answer.address[probe.within.size] },
              used,
              titles,
              contents,
            )
        } else {
          after.is_ready_for(probe, used, titles, contents)
        }
      }
    }
  } by {
    if titles.first_where(title => {
      used.layout.is_entry_for(answer.entry, title) and after.has_taken(title, before, used, titles)
    }) is some(best) {
      answers_with_best(before, after, probe, answer, best, used, titles)
    }
  }
}

proof fn answers_with_best(
  before: Ranking,
  after: Ranking,
  probe: Probe,
  answer: Answer,
  best: Title,
  used: Plan,
  titles: [Title],
) {
  require after.level == before.level and after.branch == before.branch
  require before.is_aimed_at(probe, used, titles) and after.has_taken(best, before, used, titles)
  require titles.has(best) and used.layout.is_entry_for(answer.entry, best)
  require is_made_from(answer, probe, used.address_for(best))
  claim if probe.asks_for(answer.address) {
    ranks.is_answer(answer, probe, used, titles)
      and after.is_aimed_at(
        Probe { ..probe, after: answer.address[probe.within.size] },
        used,
        titles,
      )
  } else {
    after.is_aimed_at(probe, used, titles)
  }

  beats_wanted_child(before, after, best, best, probe, used, titles)
  ranks.best_gives_rank(used, titles, best, before.level)
  prove answer.address == ranks.address_for(used, titles, best)
  prove every title in titles {
    if before.wants(title, used) {
      address = ranks.address_for(used, titles, title)
      not spread.comes_before(address, answer.address, 0)
        and (after.wants(title, used) or address[before.level] == answer.address[before.level])
    }
  } by {
    takes_first(before, after, best, title, probe, used, titles)
  }
}
