// The terms and lemmas behind best_first's claims.
part of best_first

spec fn Frontier.allows(self, title: Title, plan: Plan) -> Bool {
  plan.query.filter.allows(title) and not @known.has(plan.prefix_for(title, @level + 1))
}

// Whether it's a match in a child that hasn't been found yet.
spec fn Frontier.wants(self, title: Title, plan: Plan) -> Bool {
  is_match_in(@branch, title, plan) and @allows(title, plan)
}

spec fn is_match_in(branch: KeyRange, title: Title, plan: Plan) -> Bool {
  plan.query.filter.matches(title) and branch.start <= plan.layout.key_for(title) < branch.end
}

spec fn leads_to(lead: Lead, title: Title, plan: Plan, contents: Contents) -> Bool {
  any entry in lead.entries(contents) {
    plan.layout.is_entry_for(entry, title) and lead.leads_to(entry, contents)
  }
}

spec fn is_sound_lead(
  lead: Lead,
  branch: KeyRange,
  plan: Plan,
  titles: [Title],
  contents: Contents,
) -> Bool {
  lead.is_sound(branch, plan.query.filter.minutes, contents)
    and plan.layout.has_only(lead.entries(contents), titles)
}

pub spec fn are_first_leads(
  first: [Lead],
  branch: KeyRange,
  plan: Plan,
  titles: [Title],
  contents: Contents,
) -> Bool {
  (every lead in first { is_sound_lead(lead, branch, plan, titles, contents) })
    and every title in titles {
      if is_match_in(branch, title, plan) {
        any lead in first { leads_to(lead, title, plan, contents) }
      }
    }
}

pub proof fn lead_to_titles(
  first: [Lead],
  entries: [Entry],
  branch: KeyRange,
  plan: Plan,
  titles: [Title],
  contents: Contents,
) {
  require leads.are_for(first, entries, branch, plan.query.filter.minutes, contents)
  require plan.layout.has_only(entries, titles) and every title in titles {
    if plan.query.filter.matches(title) { plan.layout.lists(entries, title) }
  }

  claim are_first_leads(first, branch, plan, titles, contents)
}

// Whether its queue leads only to titles, and to all that it wants.
pub spec fn Frontier.is_sound(self, plan: Plan, titles: [Title], contents: Contents) -> Bool {
  @level <= plan.query.variety.fields.size
    and (every lead in @queue.items() { is_sound_lead(lead, @branch, plan, titles, contents) })
    and every title in titles {
      if @wants(title, plan) {
        any lead in @queue.items() { leads_to(lead, title, plan, contents) }
      }
    }
}

spec fn Frontier.has_same_aim(self, earlier: Frontier) -> Bool {
  @level == earlier.level and @branch == earlier.branch and identical(@known, earlier.known)
}

spec fn Frontier.has_popped(self, lead: Lead, earlier: Frontier) -> Bool {
  @has_same_aim(earlier)
    and earlier.queue.items().has(lead)
    and (every other in @queue.items() { earlier.queue.items().has(other) })
    and every other in earlier.queue.items() {
      not goes_before(other, lead) and (other == lead or @queue.items().has(other))
    }
}

spec fn Frontier.has_added(self, found: [Lead], earlier: Frontier, plan: Plan) -> Bool {
  @has_same_aim(earlier)
    and (every lead in @queue.items() { earlier.queue.items().has(lead) or found.has(lead) })
    and (every lead in earlier.queue.items() { @queue.items().has(lead) })
    and every lead in found { @queue.items().has(lead) or earlier.is_useless(lead, plan) }
}

spec fn Frontier.can_jump(self, key: [u8], bound: [u8], plan: Plan) -> Bool {
  every title: Title {
    if key <= plan.layout.key_for(title) < bound { not @allows(title, plan) }
  }
}

spec fn Frontier.is_useless(self, lead: Lead, plan: Plan) -> Bool {
  every first: Title {
    if lead.first_key() == plan.layout.key_for(first) and @level <= plan.query.variety.fields.size {
      match lead {
        :entry(_) => not @allows(first, plan)
        :subtree(subtree) => @can_jump(lead.first_key(), subtree.end, plan)
      }
    }
  }
}

spec fn Frontier.is_new(self, entry: Entry, plan: Plan) -> Bool {
  every title: Title {
    if entry.key == plan.layout.key_for(title) { @allows(title, plan) }
  }
}

// Whether `best` is the best title that `earlier` wanted, and its child is now known too.
spec fn Frontier.has_taken(
  self,
  best: Title,
  earlier: Frontier,
  plan: Plan,
  titles: [Title],
) -> Bool {
  earlier.wants(best, plan) and every title in titles {
    (if earlier.wants(title, plan) { ranks.is_as_good(plan, best, title) })
      and @wants(title, plan)
        == (earlier.wants(title, plan)
          and plan.prefix_for(title, @level + 1) != plan.prefix_for(best, @level + 1))
  }
}

spec fn Frontier.has_found(
  self,
  found: Entry?,
  earlier: Frontier,
  plan: Plan,
  titles: [Title],
) -> Bool {
  if found is some(entry) {
    any best in titles {
      plan.layout.is_entry_for(entry, best) and @has_taken(best, earlier, plan, titles)
    }
  } else {
    every title in titles { not earlier.wants(title, plan) }
  }
}

proof fn jumps_past_child(plan: Plan, depth: Int) {
  claim every member: Title {
    every title: Title {
      if 0 <= depth <= plan.query.variety.fields.size + 1
          and plan.layout.key_for(member)
            <= plan.layout.key_for(title)
            < plan.prefix_for(member, depth) + [0xFF] {
        plan.prefix_for(title, depth) == plan.prefix_for(member, depth)
      }
    }
  } by {
    plans.has_keys_by_prefix(plan, member, member, depth)
    plans.has_keys_by_prefix(plan, member, title, depth)
  }
}

proof fn loses_nothing(frontier: Frontier, lead: Lead, plan: Plan) {
  require frontier.is_useless(lead, plan)
  claim every contents: Contents {
    every titles: List<Title> {
      every title in titles {
        if frontier.level <= plan.query.variety.fields.size
            and is_sound_lead(lead, frontier.branch, plan, titles, contents)
            and leads_to(lead, title, plan, contents) {
          not frontier.allows(title, plan)
        }
      }
    }
  } by {
    if lead is :subtree(subtree) { nodes.summary_is_right(subtree.link, contents) }
  }
}

proof fn finds_best(before: Frontier, popped: Frontier, after: Frontier, entry: Entry, plan: Plan) {
  require popped.has_popped(:entry(entry), before) and popped.is_new(entry, plan)
  require identical(after, Frontier { ..popped, known: after.known })
  require every best: Title {
    every title: Title {
      if entry.key == plan.layout.key_for(best) {
        after.allows(title, plan)
          == (before.allows(title, plan)
            and plan.prefix_for(title, after.level + 1) != plan.prefix_for(best, after.level + 1))
      }
    }
  }

  claim every contents: Contents {
    every titles: List<Title> {
      if before.is_sound(plan, titles, contents) {
        after.is_sound(plan, titles, contents) and after.has_found(entry, before, plan, titles)
      }
    }
  } by {
    prove is_sound_lead(:entry(entry), before.branch, plan, titles, contents)
    if titles.first_where(title => plan.layout.is_entry_for(entry, title)) is some(best) {
      prove every title in titles {
        if before.wants(title, plan) { ranks.is_as_good(plan, best, title) }
      }

      prove after.has_taken(best, before, plan, titles)
      prove after.is_sound(plan, titles, contents)
    }
  }
}

proof fn opens_subtree(
  before: Frontier,
  popped: Frontier,
  after: Frontier,
  lead: Lead,
  found: [Lead],
  plan: Plan,
) {
  require popped.has_popped(lead, before) and after.has_added(found, popped, plan)
  claim every contents: Contents {
    every titles: List<Title> {
      if before.is_sound(plan, titles, contents)
          and lead is :subtree(subtree)
          and leads.are_for(
            found,
            lead.entries(contents),
            KeyRange { ..before.branch, end: subtree.end },
            plan.minutes,
            contents,
          ) {
        after.is_sound(plan, titles, contents)
      }
    }
  } by {
    prove every title in titles {
      if before.wants(title, plan) and leads_to(lead, title, plan, contents) {
        any new in found { leads_to(new, title, plan, contents) }
      }
    }

    keeps_useful_leads(popped, after, found, plan, titles, contents)
  }
}

proof fn keeps_useful_leads(
  before: Frontier,
  after: Frontier,
  found: [Lead],
  plan: Plan,
  titles: [Title],
  contents: Contents,
) {
  require after.has_added(found, before, plan) and before.level <= plan.query.variety.fields.size
  require every lead in found { is_sound_lead(lead, before.branch, plan, titles, contents) }
  claim every lead in found {
    every title in titles {
      if after.wants(title, plan) and leads_to(lead, title, plan, contents) {
        after.queue.items().has(lead)
      }
    }
  } by {
    if not after.queue.items().has(lead) { loses_nothing(before, lead, plan) }
  }
}

// Whether its keys are those of the probe's branch, and it has found no child that the probe wants.
// It takes the featured child as found.
pub spec fn Frontier.is_ready_for(
  self,
  probe: Probe,
  plan: Plan,
  titles: [Title],
  contents: Contents,
) -> Bool {
  opaque

  @is_sound(plan, titles, contents) and @is_aimed_at(probe, plan, titles)
}

spec fn Frontier.is_aimed_at(self, probe: Probe, plan: Plan, titles: [Title]) -> Bool {
  plan.query.is_best_first
    and have_addresses(plan, titles)
    and @level == probe.within.size
    and @level <= plan.query.variety.fields.size
    and every title in titles {
      if plan.query.filter.matches(title) {
        address = ranks.address_for(plan, titles, title)
        is_match_in(@branch, title, plan) == spread.agree(address, probe.within, 0, @level)
          and (if probe.asks_for(address) { @wants(title, plan) })
          and if ranks.is_featured_at(plan.query, titles, title, @level) { not @wants(title, plan) }
      }
    }
}

pub proof fn starts_ready(
  frontier: Frontier,
  probe: Probe,
  left_out: List<u8>?,
  plan: Plan,
  titles: [Title],
  contents: Contents,
) {
  require frontier.is_sound(plan, titles, contents) and ranks.avoids_featured(probe, plan, titles)
  require ranks.is_featured_child(left_out, probe, plan, titles)
  require every child: List<u8> { frontier.known.has(child) == (left_out == child) }
  require plan.query.is_best_first and ranks.can_be_asked(probe, plan, titles)
  require frontier.level == probe.within.size
  require plans.has_keys_of(frontier.branch, Probe { ..probe, after: none })
  claim frontier.is_ready_for(probe, plan, titles, contents)

  level = frontier.level
  prove every title in titles {
    if plan.query.filter.matches(title) {
      is_match_in(frontier.branch, title, plan)
        == spread.agree(ranks.address_for(plan, titles, title), probe.within, 0, level)
    }
  } by {
    known = titles.first_where(other => {
      plan.query.filter.matches(other)
        and probe.goes_on_from(ranks.address_for(plan, titles, other))
    }) else title

    prove spread.agree(ranks.address_for(plan, titles, known), probe.within, 0, level)
    plans.join_into_prefix(plan, probe.within, known)
    plans.has_keys_by_prefix(plan, known, title, level)
    plans.pieces_agree_by_value(plan, title, known, level)
    ranks.addresses_agree_by_value(plan, titles, title, known, level)
  }

  prove every title in titles {
    if plan.query.filter.matches(title) {
      is_featured = ranks.is_featured_at(plan.query, titles, title, level)
      frontier.allows(title, plan) != is_featured
        and if is_featured { not probe.asks_for(ranks.address_for(plan, titles, title)) }
    }
  } by {
    ranks.avoids_featured_child(probe, plan, titles, title)
    ranks.featured_child_has_its_keys(left_out, probe, plan, titles, title)
  }
}

// A child is wanted whole or not at all, so the best of what's wanted beats all of such a child.
proof fn beats_wanted_child(
  before: Frontier,
  after: Frontier,
  best: Title,
  member: Title,
  probe: Probe,
  plan: Plan,
  titles: [Title],
) {
  require before.is_aimed_at(probe, plan, titles) and after.has_taken(best, before, plan, titles)
  require titles.has(member) and before.wants(member, plan)
  claim ranks.beats_branch(plan, titles, best, member, before.level + 1)

  prove every title in titles {
    if plan.query.filter.matches(title)
        and plan.query.is_same_branch(title, member, before.level + 1) {
      before.wants(title, plan)
    }
  } by {
    ranks.addresses_agree_by_value(plan, titles, title, member, before.level)
    plans.pieces_agree_by_value(plan, title, member, before.level + 1)
    plans.has_keys_by_prefix(plan, member, title, before.level + 1)
  }
}

proof fn takes_first(
  before: Frontier,
  after: Frontier,
  best: Title,
  title: Title,
  probe: Probe,
  plan: Plan,
  titles: [Title],
) {
  require before.is_aimed_at(probe, plan, titles) and after.has_taken(best, before, plan, titles)
  require after.level == before.level
    and titles.has(best)
    and titles.has(title)
    and before.wants(title, plan)

  spec (address, first) =
    (ranks.address_for(plan, titles, title), ranks.address_for(plan, titles, best))
  claim not spread.comes_before(address, first, 0)
  claim after.wants(title, plan) or address[before.level] == first[before.level]

  level = before.level
  beats_wanted_child(before, after, best, best, probe, plan, titles)
  beats_wanted_child(before, after, best, title, probe, plan, titles)
  ranks.addresses_agree_by_value(plan, titles, title, best, level)
  ranks.best_comes_first(plan, titles, best, title, level)
  spread.compares_below(address, first, level)

  // A title that's no longer wanted is in the child that was just taken.
  if not after.wants(title, plan) {
    plans.has_keys_by_prefix(plan, best, title, level + 1)
    ranks.has_same_name(plan, titles, title, best, level)
  }
}

proof fn answers_in_order(
  before: Frontier,
  after: Frontier,
  probe: Probe,
  answer: Answer,
  plan: Plan,
) {
  require after.level == before.level and after.branch == before.branch
  require answer.is_made_from(plan, probe.within, -answer.entry.score)
  claim every contents: Contents {
    every titles: List<Title> {
      if before.is_ready_for(probe, plan, titles, contents)
          and after.is_sound(plan, titles, contents)
          and after.has_found(answer.entry, before, plan, titles) {
        if probe.asks_for(answer.address) {
          ranks.is_answer(answer, probe, plan, titles)
            and after.is_ready_for(
              Probe { ..probe, after: answer.address[probe.within.size] },
              plan,
              titles,
              contents,
            )
        } else {
          after.is_ready_for(probe, plan, titles, contents)
        }
      }
    }
  } by {
    if titles.first_where(title => {
      plan.layout.is_entry_for(answer.entry, title) and after.has_taken(title, before, plan, titles)
    }) is some(best) {
      answers_with_best(before, after, probe, answer, best, plan, titles)
    }
  }
}

proof fn answers_with_best(
  before: Frontier,
  after: Frontier,
  probe: Probe,
  answer: Answer,
  best: Title,
  plan: Plan,
  titles: [Title],
) {
  require after.level == before.level and after.branch == before.branch
  require before.is_aimed_at(probe, plan, titles) and after.has_taken(best, before, plan, titles)
  require titles.has(best) and plan.layout.is_entry_for(answer.entry, best)
  require answer.is_made_from(plan, probe.within, -answer.entry.score)
  claim if probe.asks_for(answer.address) {
    ranks.is_answer(answer, probe, plan, titles)
      and after.is_aimed_at(
        Probe { ..probe, after: answer.address[probe.within.size] },
        plan,
        titles,
      )
  } else {
    after.is_aimed_at(probe, plan, titles)
  }

  beats_wanted_child(before, after, best, best, probe, plan, titles)
  ranks.best_gives_rank(plan, titles, best, before.level)
  prove answer.address == ranks.address_for(plan, titles, best)
  prove every title in titles {
    if before.wants(title, plan) {
      address = ranks.address_for(plan, titles, title)
      not spread.comes_before(address, answer.address, 0)
        and (after.wants(title, plan) or address[before.level] == answer.address[before.level])
    }
  } by {
    takes_first(before, after, best, title, probe, plan, titles)
  }
}
