// The terms and lemmas behind a Prober's claims.
part of probers

spec fn Source.entries(self, contents: Contents) -> [Entry] {
  match self {
    :stored(index_tree) => index_tree.entries(contents)
    :temporary(entries) => entries
  }
}

spec fn Source.is_sound(self, contents: Contents) -> Bool {
  match self {
    :stored(index_tree) => index_tree.is_sound(contents)
    :temporary(entries) => nodes.keys_never_fall(entries)
  }
}

// Whether its source has an entry for every match, and none that isn't an available title's.
pub spec fn Prober.can_find(self, titles: [Title], contents: Contents) -> Bool {
  @source.is_sound(contents)
    and @plan.layout.has_only(@source.entries(contents), titles)
    and every title in titles {
      if @plan.query.filter.matches(title) { @plan.layout.lists(@source.entries(contents), title) }
    }
}

pub spec fn Prober.has_ready_frontiers(self, titles: [Title], contents: Contents) -> Bool {
  @plan.query.is_best_first and has_unique_ids(titles) and every probe, frontier in @frontiers {
    frontier.is_ready_for(probe, @plan, titles, contents)
  }
}

// Whether this many seeks account for the nodes that were read.
pub spec fn Prober.has_paid_for(self, nodes_read: Int, seeks: Int) -> Bool {
  if @source is :stored(index_tree) and is_open_ended(@plan.minutes) {
    nodes_read <= 2 * index_tree.levels() * seeks
  }
}

spec fn is_among(key: [u8], keys: KeyRange, passed: List<u8>?) -> Bool {
  keys.start <= key < keys.end and not (passed is some(prefix) and prefix <= key < prefix + [0xFF])
}

// Whether `found` is the entry of the first match among these keys, or is none if there's no match.
spec fn is_first_match(
  found: Entry?,
  plan: Plan,
  titles: [Title],
  keys: KeyRange,
  passed: List<u8>?,
) -> Bool {
  (if found is some(entry) {
    is_among(entry.key, keys, passed) and any title in titles {
      plan.query.filter.matches(title) and plan.layout.is_entry_for(entry, title)
    }
  })
    and every title in titles {
      if plan.query.filter.matches(title) and is_among(plan.layout.key_for(title), keys, passed) {
        found is some(entry) and entry.key <= plan.layout.key_for(title)
      }
    }
}

// Whether the address is `unranked`, but for the ranks that it takes from `above`.
spec fn has_ranks_of(address: Address, above: [spread.Name], unranked: Address) -> Bool {
  address.size == unranked.size and every level, name in address {
    name.piece == unranked[level].piece
      and name.rank == if level < above.size { above[level].rank } else { unranked[level].rank }
  }
}

// Without scores, the first match among a probe's keys is the answer that a Selection needs.
proof fn answers_by_name(
  answer: Answer?,
  found: Entry?,
  probe: Probe,
  keys: KeyRange,
  passed: List<u8>?,
  plan: Plan,
) {
  require plans.has_keys_of(keys, probe)
  require if answer is some(given) {
    found == given.entry and every title: Title {
      if given.entry.key == plan.layout.key_for(title) {
        has_ranks_of(given.address, probe.within, plan.address_for(title))
      }
    }
  } else {
    found is none
  }

  claim every titles: List<Title> {
    if not plan.query.is_best_first
        and ranks.can_be_asked(probe, plan, titles)
        and ranks.can_pass(passed, probe, plan, titles)
        and is_first_match(found, plan, titles, keys, passed) {
      ranks.is_answer(answer, probe, plan, titles)
    }
  } by {
    prove every title in titles {
      if plan.query.filter.matches(title) {
        address = address_for(plan, titles, title)
        probe.asks_for(address) == is_among(plan.layout.key_for(title), keys, passed)
          and if probe.asks_for(address) {
            has_ranks_of(address, probe.within, plan.address_for(title))
          }
      }
    } by {
      asks_for_its_keys(probe, keys, passed, plan, titles, title)
    }

    prove every a in titles {
      every b in titles {
        if plan.query.filter.matches(a)
            and plan.query.filter.matches(b)
            and probe.asks_for(address_for(plan, titles, a))
            and probe.asks_for(address_for(plan, titles, b))
            and spread.comes_before(address_for(plan, titles, a), address_for(plan, titles, b), 0) {
          plan.layout.key_for(a) < plan.layout.key_for(b)
        }
      }
    } by {
      sorts_as_its_key(probe, plan, titles, a, b)
    }
  }
}

proof fn asks_for_its_keys(
  probe: Probe,
  keys: KeyRange,
  passed: List<u8>?,
  plan: Plan,
  titles: [Title],
  title: Title,
) {
  require not plan.query.is_best_first and plans.has_keys_of(keys, probe)
  require ranks.can_be_asked(probe, plan, titles) and ranks.can_pass(passed, probe, plan, titles)
  require titles.has(title) and plan.query.filter.matches(title)

  spec address = address_for(plan, titles, title)
  claim probe.asks_for(address) == is_among(plan.layout.key_for(title), keys, passed)
  claim if probe.asks_for(address) { has_ranks_of(address, probe.within, plan.address_for(title)) }

  known = titles.first_where(other => {
    plan.query.filter.matches(other) and probe.goes_on_from(address_for(plan, titles, other))
  }) else title

  prove probe.goes_on_from(address_for(plan, titles, known))
  unranked = without_ranks(probe)
  best_first.joins_same_keys(unranked.within, probe.within)
  plans.covers_its_keys(plan, unranked, keys, known, title)
  plans.has_branches_by_value(plan, title, known, probe.within.size)
  ranks.has_branches_by_value(plan, titles, title, known, probe.within.size)
  ranks.passes_featured(passed, probe, plan, titles, title)
}

// The probe that has the same keys where no title is featured.
spec fn without_ranks(probe: Probe) -> Probe {
  Probe {
    within: probe.within.map(name => spread.Name { ..name, rank: 0 }),
    after: if probe.after is some(name) and name.rank != featured_rank {
      spread.Name { ..name, rank: 0 }
    } else {
      none
    },
  }
}

proof fn sorts_as_its_key(probe: Probe, plan: Plan, titles: [Title], a: Title, b: Title) {
  spec (first, second) = (address_for(plan, titles, a), address_for(plan, titles, b))

  require probe.asks_for(first) and has_ranks_of(first, probe.within, plan.address_for(a))
  require probe.asks_for(second) and has_ranks_of(second, probe.within, plan.address_for(b))
  require spread.comes_before(first, second, 0)

  claim plan.layout.key_for(a) < plan.layout.key_for(b)

  level = probe.within.size
  spread.compares_below(first, second, level)
  plans.sorts_as_its_key(plan, a, b, level)
}
