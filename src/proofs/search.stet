// The terms and lemmas that carry spread's rules over from addresses to titles.
part of search

spec fn Source.entries(self, contents: Contents) -> [Entry] {
  match self {
    :stored(index_tree) => index_tree.entries(contents)
    :temporary(entries) => entries
  }
}

spec fn Source.is_sound(self, contents: Contents) -> Bool {
  match self {
    :stored(index_tree) => index_tree.is_sound(contents)
    :temporary(entries) => tree.is_sorted(entries)
  }
}

// Whether its source has an entry for every match, and none that isn't an available title's.
spec fn Prober.can_find(self, titles: [Title], contents: Contents) -> Bool {
  @source.is_sound(contents)
    and @plan.layout.has_only(@source.entries(contents), titles)
    and every title in titles {
      if @plan.query.filter.matches(title) { @plan.layout.lists(@source.entries(contents), title) }
    }
}

spec fn Prober.can_rank(self, titles: [Title], contents: Contents) -> Bool {
  @plan.query.is_best_first
    and has_unique_ids(titles)
    and every probe, children in @rankings { children.is_ready_for(probe, @plan, titles, contents) }
}

// Whether this many seeks account for the nodes that were read.
spec fn Prober.has_paid_for(self, nodes_read: Int, seeks: Int) -> Bool {
  if @source is :stored(index_tree) and is_open_ended(@minutes) {
    nodes_read <= 2 * index_tree.levels() * seeks
  }
}

// Whether `found` is the entry of the first match among these keys, or is none if there's no match.
spec fn is_first_match(found: Entry?, used: Plan, titles: [Title], keys: KeyRange) -> Bool {
  (if found is some(entry) {
    keys.start <= entry.key < keys.end and any title in titles {
      used.query.filter.matches(title) and used.layout.is_entry_for(entry, title)
    }
  })
    and every title in titles {
      if used.query.filter.matches(title) and keys.start <= used.layout.key_for(title) < keys.end {
        found is some(entry) and entry.key <= used.layout.key_for(title)
      }
    }
}

spec fn addresses_of_matches(used: Plan, titles: [Title]) -> [Address] {
  opaque

  claim every title in titles {
    if used.query.filter.matches(title) { result.has(used.address_for(title)) }
  }

  claim every address in result {
    any title in titles {
      used.query.filter.matches(title) and address == used.address_for(title)
    }
  }

  titles.filter(title => used.query.filter.matches(title)).map(title => used.address_for(title))
}

// Whether every probe so far was answered rightly, and `chosen` has the titles of the answers.
spec fn is_on_course(selection: Selection, chosen: [Title], used: Plan, titles: [Title]) -> Bool {
  // The lemmas of spread are only about addresses that fit in memory.
  (every title in titles {
    if used.query.filter.matches(title) { used.layout.key_for(title).size <= Size.max_items() }
  })
    and (every a in titles {
      every b in titles { a.id != b.id or a == b }
    })
    and selection.root.height == used.query.variety.fields.size + 1
    and selection.was_answered_from(addresses_of_matches(used, titles))
    and chosen.size == selection.chosen.size
    and every at, title in chosen {
      titles.has(title)
        and used.query.filter.matches(title)
        and selection.chosen[at] == used.address_for(title)
    }
}

// With no ranks, the first match among a probe's keys is the answer that a Selection needs.
proof fn answers_by_name(answer: Answer?, found: Entry?, probe: Probe, keys: KeyRange, used: Plan) {
  require plan.has_keys_of(keys, probe)
  require if answer is some(given) {
    found == given.entry and every title: Title {
      if given.entry.key == used.layout.key_for(title) { given.address == used.address_for(title) }
    }
  } else {
    found is none
  }

  claim every titles: List<Title> {
    if not used.query.is_best_first
        and ranks.can_be_asked(probe, used, titles)
        and is_first_match(found, used, titles, keys) {
      ranks.is_answer(answer, probe, used, titles)
    }
  } by {
    prove every title in titles {
      ranks.address_for(used, titles, title) == used.address_for(title)
    } by {
      ranks.has_no_ranks(used, titles, title)
    }

    prove every title in titles {
      if probe.asks_for(used.address_for(title)) {
        keys.start <= used.layout.key_for(title) < keys.end
      }
    } by {
      known = titles.first_where(other => probe.goes_on_from(used.address_for(other))) else title
      plan.covers_its_keys(used, probe, keys, known, title)
    }

    prove every a in titles {
      every b in titles {
        if spread.comes_before(used.address_for(a), used.address_for(b), 0) {
          used.layout.key_for(a) < used.layout.key_for(b)
        }
      }
    } by {
      plan.sorts_as_its_key(used, a, b, 0)
    }
  }
}

// A match has been chosen just when its address has.
proof fn is_chosen_by_address(
  selection: Selection,
  chosen: [Title],
  used: Plan,
  titles: [Title],
  title: Title,
) {
  require is_on_course(selection, chosen, used, titles) and titles.has(title)
  claim chosen.has(title) == selection.chosen.has(used.address_for(title))

  if selection.chosen.find(used.address_for(title)) is some(at) {
    plan.has_own_address(used, chosen[at], title)
  }
}

proof fn ends_full(selection: Selection, chosen: [Title], used: Plan, titles: [Title]) {
  require is_on_course(selection, chosen, used, titles)
  require selection.is_finished() and selection.wanted == used.query.count
  claim is_full(chosen, used.query, titles)

  matches = addresses_of_matches(used, titles)
  spread.is_full(selection, matches)
  prove every j in 0..chosen.size {
    every i in 0..j { chosen[i].id != chosen[j].id }
  } by {
    spread.has_distinct_matches(selection, matches, selection.chosen[j])
    prove selection.chosen[i] != selection.chosen[j]
  }

  prove every title in titles {
    chosen.has(title) == selection.chosen.has(used.address_for(title))
  } by {
    is_chosen_by_address(selection, chosen, used, titles, title)
  }
}

proof fn has_same_places(
  addresses: [Address],
  chosen: [Title],
  used: Plan,
  title: Title,
  depth: Int,
) {
  require addresses.size == chosen.size and used.query.filter.allows(title)
  require every at, other in chosen {
    used.query.filter.allows(other) and addresses[at] == used.address_for(other)
  }

  require 0 <= depth <= used.query.variety.fields.size
  claim spread.places(addresses, used.address_for(title), depth)
    == places(chosen, used.query, title, depth)

  if chosen.size > 0 {
    last = chosen.size - 1
    has_same_places(addresses[..last], chosen[..last], used, title, depth)
    plan.has_branches_by_value(used, chosen[last], title, depth)
  }
}

proof fn stays_even(selection: Selection, chosen: [Title], used: Plan, titles: [Title]) {
  require is_on_course(selection, chosen, used, titles)
  claim is_even(chosen, used.query, titles)

  query = used.query
  prove every unused in titles {
    every other in chosen {
      every depth in 0..query.variety.fields.size {
        if query.filter.matches(unused)
            and not chosen.has(unused)
            and query.is_same_branch(unused, other, depth) {
          places(chosen, query, other, depth + 1) < places(chosen, query, unused, depth + 1) + 2
        }
      }
    }
  } by {
    pair_is_even(selection, chosen, used, titles, unused, other, depth)
  }
}

proof fn stays_even_throughout(
  selection: Selection,
  chosen: [Title],
  earlier: [Title],
  used: Plan,
) {
  require earlier.is_prefix_of(chosen) and chosen.size <= earlier.size + 1
  claim every titles: List<Title> {
    if is_on_course(selection, chosen, used, titles)
        and is_even_throughout(earlier, used.query, titles) {
      is_even_throughout(chosen, used.query, titles)
    }
  } by {
    stays_even(selection, chosen, used, titles)
  }
}

proof fn pair_is_even(
  selection: Selection,
  chosen: [Title],
  used: Plan,
  titles: [Title],
  unused: Title,
  other: Title,
  depth: Int,
) {
  require is_on_course(selection, chosen, used, titles) and chosen.has(other)
  require titles.has(unused) and used.query.filter.matches(unused) and not chosen.has(unused)
  require depth < used.query.variety.fields.size and used.query.is_same_branch(unused, other, depth)
  claim places(chosen, used.query, other, depth + 1)
    < places(chosen, used.query, unused, depth + 1) + 2

  is_chosen_by_address(selection, chosen, used, titles, unused)
  plan.has_branches_by_value(used, unused, other, depth)
  matches = addresses_of_matches(used, titles)
  spread.is_even(selection, matches, used.address_for(unused), used.address_for(other), depth)
  has_same_places(selection.chosen, chosen, used, unused, depth + 1)
  has_same_places(selection.chosen, chosen, used, other, depth + 1)
}

// Whether the allocations copy a branch's children, with each name turned into its field's value.
spec fn are_copies(allocations: [Allocation], parent: Branch, used: Plan) -> Bool {
  decreases parent.height

  field = used.query.variety.fields.get(parent.level) else return allocations.is_empty()
  allocations.size == parent.children.size and every at, child in parent.children {
    allocations[at].field == field
      and allocations[at].places == child.places
      and allocations[at].ran_out == child.is_exhausted()
      and used.is_label(allocations[at].value, parent.level, child.name)
      and are_copies(allocations[at].branches, child, used)
  }
}

// Returns a chosen title that's below one of a branch's children.
spec fn title_below(
  selection: Selection,
  chosen: [Title],
  used: Plan,
  titles: [Title],
  parent: Branch,
  member: Title,
  at: Int,
) -> Title {
  opaque

  require is_on_course(selection, chosen, used, titles) and chosen.has(member)
  require selection.has_branch(parent, used.address_for(member)) and 0 <= at < parent.children.size
  require parent.level < used.query.variety.fields.size
  claim chosen.has(result) and used.query.is_same_branch(result, member, parent.level)
  claim used.address_for(result)[parent.level] == parent.children[at].name
  claim selection.has_branch(parent.children[at], used.address_for(result))

  proof spread.has_chosen_below(selection, parent, used.address_for(member), at)

  position = selection.chosen.find_where(address => {
    spread.agree(address, used.address_for(member), 0, parent.level)
      and address.get(parent.level) == parent.children[at].name
      and selection.has_branch(parent.children[at], address)
  }) else return member

  proof plan.has_branches_by_value(used, chosen[position], member, parent.level)
  chosen[position]
}

proof fn branch_is_described(
  branch: Branch,
  member: Title,
  selection: Selection,
  chosen: [Title],
  used: Plan,
  titles: [Title],
) {
  require is_on_course(selection, chosen, used, titles) and chosen.has(member)
  require selection.has_branch(branch, used.address_for(member))
  require branch.level <= used.query.variety.fields.size
  claim branch.places == places(chosen, used.query, member, branch.level)
  claim if branch.is_exhausted() {
    has_whole_branch(chosen, used.query, titles, member, branch.level)
  }

  spread.has_child_for(selection, branch, used.address_for(member))
  has_same_places(selection.chosen, chosen, used, member, branch.level)
  if branch.is_exhausted() {
    prove every title in titles {
      if used.query.filter.matches(title)
          and used.query.is_same_branch(title, member, branch.level) {
        chosen.has(title)
      }
    } by {
      plan.has_branches_by_value(used, title, member, branch.level)
      is_chosen_by_address(selection, chosen, used, titles, title)
      matches = addresses_of_matches(used, titles)
      spread.has_every_match_below(
        selection,
        matches,
        branch,
        used.address_for(member),
        used.address_for(title),
      )
    }
  }
}

proof fn children_are_described(
  allocations: [Allocation],
  parent: Branch,
  member: Title,
  selection: Selection,
  chosen: [Title],
  used: Plan,
  titles: [Title],
) {
  require is_on_course(selection, chosen, used, titles) and chosen.has(member)
  require selection.has_branch(parent, used.address_for(member))
    and are_copies(allocations, parent, used)
  decreases parent.height
  claim are_below(allocations, member, parent.level, chosen, used.query, titles)

  (query, depth) = (used.query, parent.level)
  if query.variety.fields.get(depth) is some(field) {
    prove every title in chosen {
      if query.is_same_branch(title, member, depth) {
        any branch in allocations { branch.value == title.value_of(field) }
      }
    } by {
      plan.has_branches_by_value(used, title, member, depth)
      spread.has_child_for(selection, parent, used.address_for(title))
    }

    prove every j in 0..allocations.size {
      every i in 0..j { allocations[i].value != allocations[j].value }
    } by {
      a = title_below(selection, chosen, used, titles, parent, member, i)
      b = title_below(selection, chosen, used, titles, parent, member, j)
      plan.names_one_value(used, a, b, depth)
    }

    prove every at, branch in allocations {
      any title in chosen {
        query.is_same_branch(title, member, depth)
          and branch.value == title.value_of(field)
          and branch.places == places(chosen, query, title, depth + 1)
          and (if branch.ran_out { has_whole_branch(chosen, query, titles, title, depth + 1) })
          and are_below(branch.branches, title, depth + 1, chosen, query, titles)
      }
    } by {
      below = title_below(selection, chosen, used, titles, parent, member, at)
      branch_is_described(parent.children[at], below, selection, chosen, used, titles)
      children_are_described(
        branch.branches,
        parent.children[at],
        below,
        selection,
        chosen,
        used,
        titles,
      )
    }
  }
}

proof fn root_is_described(
  allocations: [Allocation],
  selection: Selection,
  chosen: [Title],
  used: Plan,
) {
  require are_copies(allocations, selection.root, used)
  claim every titles: List<Title> {
    if is_on_course(selection, chosen, used, titles) {
      is_tree_of(allocations, chosen, used.query, titles)
    }
  } by {
    prove every member in chosen {
      are_below(allocations, member, 0, chosen, used.query, titles)
    } by {
      children_are_described(allocations, selection.root, member, selection, chosen, used, titles)
    }
  }
}
