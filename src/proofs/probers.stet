// The terms and lemmas behind a Prober's claims.
part of probers

spec fn Source.entries(self, contents: Contents) -> [Entry] {
  match self {
    :stored(index_tree) => index_tree.entries(contents)
    :temporary(entries) => entries
  }
}

spec fn Source.is_sound(self, contents: Contents) -> Bool {
  match self {
    :stored(index_tree) => index_tree.is_sound(contents)
    :temporary(entries) => nodes.keys_never_fall(entries)
  }
}

pub spec fn Prober.has_source_in(self, trees: Map<Text, Tree>) -> Bool {
  match @source {
    :stored(index_tree) =>
      @plan.layout.text() returns _ and trees.get(@plan.layout.text()) == index_tree
    :temporary(_) => @plan.layout == Index.starting_with(@plan.query.variety)
  }
}

// Whether its source has an entry for every match, and none that isn't an available title's.
spec fn Prober.can_find(self, titles: [Title], contents: Contents) -> Bool {
  @source.is_sound(contents)
    and @plan.layout.has_only(@source.entries(contents), titles)
    and every title in titles {
      if @plan.query.filter.matches(title) { @plan.layout.lists(@source.entries(contents), title) }
    }
}

spec fn Prober.has_ready_frontiers(self, titles: [Title], contents: Contents) -> Bool {
  every probe, frontier in @frontiers { frontier.is_ready_for(probe, @plan, titles, contents) }
}

pub spec fn Prober.is_ready(self, titles: [Title], contents: Contents) -> Bool {
  @can_find(titles, contents)
    and feature.is_found(@featured, @plan, titles)
    and if @is_best_first { @has_ready_frontiers(titles, contents) }
}

spec fn Prober.can_answer(self, probe: Probe, titles: [Title], contents: Contents) -> Bool {
  @is_ready(titles, contents) and ranks.can_be_asked(probe, @plan, titles)
}

spec fn Prober.has_same_search(self, earlier: Prober) -> Bool {
  identical(@plan, earlier.plan)
    and identical(@source, earlier.source)
    and identical(@featured, earlier.featured)
    and @uncounted_reads == earlier.uncounted_reads
}

// Whether this many seeks account for the nodes that were read.
spec fn Prober.has_paid_for(self, nodes_read: Int, seeks: Int) -> Bool {
  if @source is :stored(index_tree) and is_open_ended(@plan.minutes) {
    nodes_read <= 2 * index_tree.levels() * seeks
  }
}

// Whether this much reading is allowed for this many probes, of which `answers` found a title.
spec fn Prober.may_read(self, landings: Int, nodes_read: Int, answers: Int, probes: Int) -> Bool {
  @is_best_first
    or (lands_only_on(answers, landings, @plan.query)
      and @has_paid_for(nodes_read, most_seeks(landings, probes, @plan.query)))
}

// The same of the one probe since `earlier`.
spec fn Prober.was_cheap(self, is_answered: Bool, earlier: Prober, nodes_read: Int) -> Bool {
  @may_read(@entries_read - earlier.entries_read, nodes_read, Int(is_answered), 1)
}

// The same of all its probes so far.
pub spec fn Prober.has_read_little(self, file: NodeFile, answers: Int, probes: Int) -> Bool {
  @may_read(@entries_read, file.reads - @uncounted_reads, answers, probes)
}

// Whether `found` is the entry of the first match among these keys, or is none if there's no match.
spec fn is_first_match(found: Entry?, plan: Plan, titles: [Title], keys: KeyRange) -> Bool {
  (if found is some(entry) {
    keys.has(entry.key) and any title in titles {
      plan.query.filter.matches(title) and plan.layout.is_entry_for(entry, title)
    }
  })
    and every title in titles {
      if plan.query.filter.matches(title) and keys.has(plan.layout.key_for(title)) {
        found is some(entry) and entry.key <= plan.layout.key_for(title)
      }
    }
}

// The same, among the matches that a probe asks for.
spec fn is_first_asked_for(found: Entry?, probe: Probe, plan: Plan, titles: [Title]) -> Bool {
  (if found is some(entry) {
    any title in titles {
      plan.query.filter.matches(title)
        and plan.layout.is_entry_for(entry, title)
        and probe.asks_for(address_for(plan, titles, title))
    }
  })
    and every title in titles {
      if plan.query.filter.matches(title) and probe.asks_for(address_for(plan, titles, title)) {
        found is some(entry) and entry.key <= plan.layout.key_for(title)
      }
    }
}

// Without scores, the first match among a probe's keys is the answer that a Selection needs.
proof fn answers_by_name(answer: Answer, probe: Probe, plan: Plan) {
  require not plan.query.is_best_first
  require answer.is_made_from(plan, probe.within, tied_rank)
  claim every titles: List<Title> {
    if ranks.avoids_featured(probe, plan, titles)
        and is_first_asked_for(answer.entry, probe, plan, titles) {
      ranks.is_answer(answer, probe, plan, titles)
    }
  } by {
    prove every title in titles {
      address = address_for(plan, titles, title)
      if plan.query.filter.matches(title) and probe.asks_for(address) {
        has_names(address, plan.pieces_for(title), probe.within, tied_rank)
      }
    } by {
      ranks.avoids_featured_child(probe, plan, titles, title)
    }

    prove every a in titles {
      every b in titles {
        if plan.query.filter.matches(a)
            and plan.query.filter.matches(b)
            and probe.asks_for(address_for(plan, titles, a))
            and probe.asks_for(address_for(plan, titles, b))
            and spread.comes_before(address_for(plan, titles, a), address_for(plan, titles, b), 0) {
          plan.layout.key_for(a) < plan.layout.key_for(b)
        }
      }
    } by {
      level = probe.within.size
      spread.compares_below(address_for(plan, titles, a), address_for(plan, titles, b), level)
      ties_sort_as_keys(plan, titles, a, b, level)
    }
  }
}

// Within a branch, addresses whose ranks tie are in the same order as their keys.
proof fn ties_sort_as_keys(plan: Plan, titles: [Title], a: Title, b: Title, level: Int) {
  spec (first, second) = (address_for(plan, titles, a), address_for(plan, titles, b))

  require ranks.has_address(plan, a) and ranks.has_address(plan, b)
  require spread.agree(first, second, 0, level) and spread.comes_before(first, second, level)
  require every lower in level..first.size { first[lower].rank == second[lower].rank }
  decreases first.size - level

  claim plan.layout.key_for(a) < plan.layout.key_for(b)

  if first[level] == second[level] {
    ties_sort_as_keys(plan, titles, a, b, level + 1)
  } else {
    ranks.addresses_agree_by_value(plan, titles, a, b, level)
    plans.pieces_sort_as_keys(plan, a, b, level)
  }
}
