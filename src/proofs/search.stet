// The terms and lemmas that carry spread's rules over from addresses to titles.
part of search

spec fn addresses_of_matches(plan: Plan, titles: [Title]) -> [Address] {
  opaque

  claim every title in titles {
    if plan.query.filter.matches(title) { result.has(address_for(plan, titles, title)) }
  }

  claim every address in result {
    any title in titles {
      plan.query.filter.matches(title) and address == address_for(plan, titles, title)
    }
  }

  titles
    .filter(title => plan.query.filter.matches(title))
    .map(title => address_for(plan, titles, title))
}

// Whether every probe so far was answered rightly, and `chosen` has the titles of the answers.
spec fn is_on_course(selection: Selection, chosen: [Title], plan: Plan, titles: [Title]) -> Bool {
  ranks.have_addresses(plan, titles)
    and selection.skip == plan.query.skip
    and selection.root.height == plan.query.variety.fields.size + 1
    and selection.was_answered_from(addresses_of_matches(plan, titles))
    and chosen.size == selection.chosen.size
    and every at, title in chosen {
      titles.has(title)
        and plan.query.filter.matches(title)
        and selection.chosen[at] == address_for(plan, titles, title)
    }
}

proof fn asks_of_a_match(selection: Selection, chosen: [Title], plan: Plan, probe: Probe) {
  require (probe.within.is_empty() and probe.after is none)
    or any address in selection.chosen { probe.goes_on_from(address) }
  claim every titles: List<Title> {
    if is_on_course(selection, chosen, plan, titles) { ranks.can_be_asked(probe, plan, titles) }
  }
}

// A match has been chosen just when its address has.
proof fn is_chosen_by_address(
  selection: Selection,
  chosen: [Title],
  plan: Plan,
  titles: [Title],
  title: Title,
) {
  require is_on_course(selection, chosen, plan, titles)
  require titles.has(title) and plan.query.filter.matches(title)
  claim chosen.has(title) == selection.chosen.has(address_for(plan, titles, title))

  if selection.chosen.find(address_for(plan, titles, title)) is some(at) {
    ranks.has_own_address(plan, titles, chosen[at], title)
  }
}

proof fn ends_full(selection: Selection, chosen: [Title], plan: Plan, titles: [Title]) {
  require is_on_course(selection, chosen, plan, titles)
  require selection.is_finished() and selection.wanted == plan.query.skip + plan.query.count
  claim is_full(chosen, plan.query, titles)

  matches = addresses_of_matches(plan, titles)
  spread.is_full(selection, matches)
  prove every j in 0..chosen.size {
    every i in 0..j { chosen[i].id != chosen[j].id }
  } by {
    spread.has_distinct_matches(selection, matches, selection.chosen[j])
    prove selection.chosen[i] != selection.chosen[j]
  }

  prove every title in titles {
    if plan.query.filter.matches(title) {
      chosen.has(title) == selection.chosen.has(address_for(plan, titles, title))
    }
  } by {
    is_chosen_by_address(selection, chosen, plan, titles, title)
  }
}

proof fn has_same_places(
  addresses: [Address],
  chosen: [Title],
  plan: Plan,
  titles: [Title],
  title: Title,
  depth: Int,
) {
  require addresses.size == chosen.size and ranks.has_address(plan, title)
  require every at, other in chosen {
    ranks.has_address(plan, other) and addresses[at] == address_for(plan, titles, other)
  }

  require 0 <= depth <= plan.query.variety.fields.size
  claim spread.places(addresses, address_for(plan, titles, title), depth)
    == places(chosen, plan.query, title, depth)

  if chosen.size > 0 {
    last = chosen.size - 1
    has_same_places(addresses[..last], chosen[..last], plan, titles, title, depth)
    ranks.addresses_agree_by_value(plan, titles, chosen[last], title, depth)
  }
}

proof fn stays_even(selection: Selection, chosen: [Title], plan: Plan, titles: [Title]) {
  require is_on_course(selection, chosen, plan, titles)
  claim is_even(chosen, plan.query, titles)

  query = plan.query
  prove every unused in titles {
    every other in chosen {
      every depth in 0..query.variety.fields.size {
        if query.filter.matches(unused)
            and not chosen.has(unused)
            and query.is_same_branch(unused, other, depth) {
          places(chosen, query, other, depth + 1) < places(chosen, query, unused, depth + 1) + 2
        }
      }
    }
  } by {
    pair_is_even(selection, chosen, plan, titles, unused, other, depth)
  }
}

proof fn stays_even_throughout(
  selection: Selection,
  chosen: [Title],
  earlier: [Title],
  plan: Plan,
) {
  require earlier.is_prefix_of(chosen) and chosen.size <= earlier.size + 1
  claim every titles: List<Title> {
    if is_on_course(selection, chosen, plan, titles)
        and is_even_throughout(earlier, plan.query, titles) {
      is_even_throughout(chosen, plan.query, titles)
    }
  } by {
    stays_even(selection, chosen, plan, titles)
  }
}

proof fn pair_is_in_turn(
  selection: Selection,
  chosen: [Title],
  plan: Plan,
  titles: [Title],
  unused: Title,
  other: Title,
  depth: Int,
) {
  require is_on_course(selection, chosen, plan, titles)
  require titles.has(other) and plan.query.filter.matches(other)
  require titles.has(unused) and plan.query.filter.matches(unused) and not chosen.has(unused)
  require has_earlier_turn(unused, other, depth, plan.query, plan.layout, titles)
  claim not is_ahead(other, unused, depth, chosen, plan.query)

  (early, late) = (address_for(plan, titles, unused), address_for(plan, titles, other))
  is_chosen_by_address(selection, chosen, plan, titles, unused)
  ranks.addresses_agree_by_value(plan, titles, unused, other, depth)
  ranks.has_earlier_name(plan, titles, unused, other, depth)
  spread.goes_in_turn(selection, early, late, depth)
  if depth < plan.query.variety.fields.size {
    has_same_places(selection.chosen, chosen, plan, titles, unused, depth + 1)
    has_same_places(selection.chosen, chosen, plan, titles, other, depth + 1)
  }
}

proof fn stays_in_turn(selection: Selection, chosen: [Title], plan: Plan, titles: [Title]) {
  require is_on_course(selection, chosen, plan, titles)
  claim is_in_turn(chosen, plan.query, plan.layout, titles)

  query = plan.query
  prove every unused in titles {
    every other in titles {
      every depth in 0..=query.variety.fields.size {
        if query.filter.matches(unused)
            and query.filter.matches(other)
            and not chosen.has(unused)
            and has_earlier_turn(unused, other, depth, query, plan.layout, titles) {
          not is_ahead(other, unused, depth, chosen, query)
        }
      }
    }
  } by {
    pair_is_in_turn(selection, chosen, plan, titles, unused, other, depth)
  }
}

proof fn stays_in_turn_throughout(
  selection: Selection,
  chosen: [Title],
  earlier: [Title],
  plan: Plan,
) {
  require earlier.is_prefix_of(chosen) and chosen.size <= earlier.size + 1
  claim every titles: List<Title> {
    if is_on_course(selection, chosen, plan, titles)
        and is_in_turn_throughout(earlier, plan.query, plan.layout, titles) {
      is_in_turn_throughout(chosen, plan.query, plan.layout, titles)
    }
  } by {
    stays_in_turn(selection, chosen, plan, titles)
  }
}

proof fn pair_is_even(
  selection: Selection,
  chosen: [Title],
  plan: Plan,
  titles: [Title],
  unused: Title,
  other: Title,
  depth: Int,
) {
  require is_on_course(selection, chosen, plan, titles) and chosen.has(other)
  require titles.has(unused) and plan.query.filter.matches(unused) and not chosen.has(unused)
  require depth < plan.query.variety.fields.size and plan.query.is_same_branch(unused, other, depth)
  claim places(chosen, plan.query, other, depth + 1)
    < places(chosen, plan.query, unused, depth + 1) + 2

  (behind, ahead) = (address_for(plan, titles, unused), address_for(plan, titles, other))
  prove not selection.chosen.has(behind) and spread.agree(behind, ahead, 0, depth) by {
    is_chosen_by_address(selection, chosen, plan, titles, unused)
    ranks.addresses_agree_by_value(plan, titles, unused, other, depth)
  }

  spread.is_even(selection, behind, ahead, depth)
  has_same_places(selection.chosen, chosen, plan, titles, unused, depth + 1)
  has_same_places(selection.chosen, chosen, plan, titles, other, depth + 1)
}

// Returns a chosen title that's below one of a branch's children.
spec fn title_below(
  selection: Selection,
  chosen: [Title],
  plan: Plan,
  titles: [Title],
  parent: Branch,
  member: Title,
  at: Int,
) -> Title {
  opaque

  require is_on_course(selection, chosen, plan, titles) and chosen.has(member)
  require selection.has_branch(parent, address_for(plan, titles, member))
    and 0 <= at < parent.children.size
  require parent.level < plan.query.variety.fields.size
  claim chosen.has(result) and plan.query.is_same_branch(result, member, parent.level)
  claim address_for(plan, titles, result)[parent.level] == parent.children[at].name
  claim selection.has_branch(parent.children[at], address_for(plan, titles, result))

  proof spread.has_chosen_below(selection, parent, address_for(plan, titles, member), at)

  position = selection.chosen.find_where(address => {
    spread.agree(address, address_for(plan, titles, member), 0, parent.level)
      and address.get(parent.level) == parent.children[at].name
      and selection.has_branch(parent.children[at], address)
  }) else return member

  proof ranks.addresses_agree_by_value(plan, titles, chosen[position], member, parent.level)
  chosen[position]
}

proof fn branch_is_described(
  branch: Branch,
  member: Title,
  selection: Selection,
  chosen: [Title],
  plan: Plan,
  titles: [Title],
) {
  require is_on_course(selection, chosen, plan, titles) and chosen.has(member)
  require selection.has_branch(branch, address_for(plan, titles, member))
  require branch.level <= plan.query.variety.fields.size
  claim branch.shown == places(page_of(chosen, plan.query.skip), plan.query, member, branch.level)
  claim if branch.is_exhausted() {
    has_whole_branch(chosen, plan.query, titles, member, branch.level)
  }

  spread.has_child_for(selection, branch, address_for(plan, titles, member))
  spread.counts_shown(selection, branch, address_for(plan, titles, member))
  has_same_places(
    page_of(selection.chosen, selection.skip),
    page_of(chosen, selection.skip),
    plan,
    titles,
    member,
    branch.level,
  )
  if branch.is_exhausted() {
    prove every title in titles {
      if plan.query.filter.matches(title)
          and plan.query.is_same_branch(title, member, branch.level) {
        chosen.has(title)
      }
    } by {
      ranks.addresses_agree_by_value(plan, titles, title, member, branch.level)
      is_chosen_by_address(selection, chosen, plan, titles, title)
      spread.has_every_match_below(
        selection,
        branch,
        address_for(plan, titles, member),
        address_for(plan, titles, title),
      )
    }
  }
}

proof fn has_shown_child(
  parent: Branch,
  member: Title,
  title: Title,
  selection: Selection,
  chosen: [Title],
  plan: Plan,
  titles: [Title],
) {
  require is_on_course(selection, chosen, plan, titles) and chosen.has(member)
  require selection.has_branch(parent, address_for(plan, titles, member))
  require page_of(chosen, plan.query.skip).has(title)
    and plan.query.is_same_branch(title, member, parent.level)
  require parent.level < plan.query.variety.fields.size
  claim plan.query.filter.allows(title) and any child in parent.children {
    child.shown != 0 and child.name.piece == plan.pieces_for(title)[parent.level]
  }

  address = address_for(plan, titles, title)
  prove chosen.has(title) and selection.chosen.has(address)
  ranks.addresses_agree_by_value(plan, titles, title, member, parent.level)
  spread.has_same_branch(selection, parent, address_for(plan, titles, member), address)
  spread.has_child_for(selection, parent, address)
  if parent.children.first_where(
    child => child.name == address[parent.level] and selection.has_branch(child, address)
  ) is some(own) {
    branch_is_described(own, title, selection, chosen, plan, titles)
    prove plan.query.is_same_branch(title, title, own.level)
    prove own.shown > 0
  }
}

proof fn children_are_described(
  allocations: [Allocation],
  parent: Branch,
  member: Title,
  selection: Selection,
  chosen: [Title],
  plan: Plan,
  titles: [Title],
) {
  require is_on_course(selection, chosen, plan, titles) and chosen.has(member)
  require selection.has_branch(parent, address_for(plan, titles, member))
    and are_copies(allocations, parent, plan)
  decreases parent.height
  claim are_below(allocations, member, parent.level, chosen, plan.query, titles)

  (query, depth) = (plan.query, parent.level)
  if query.variety.fields.get(depth) is some(field) {
    (page, positions) = (page_of(chosen, query.skip), shown_positions(parent.children))
    prove every title in page {
      if query.is_same_branch(title, member, depth) {
        any branch in allocations { branch.value == title.value_of(field) }
      }
    } by {
      has_shown_child(parent, member, title, selection, chosen, plan, titles)
    }

    prove every j in 0..allocations.size {
      every i in 0..j { allocations[i].value != allocations[j].value }
    } by {
      a = title_below(selection, chosen, plan, titles, parent, member, positions[i])
      b = title_below(selection, chosen, plan, titles, parent, member, positions[j])
      ranks.addresses_agree_by_value(plan, titles, a, b, depth + 1)
    }

    prove every at, branch in allocations {
      any title in chosen {
        query.is_same_branch(title, member, depth)
          and branch.value == title.value_of(field)
          and branch.places == places(page, query, title, depth + 1)
          and (if branch.ran_out { has_whole_branch(chosen, query, titles, title, depth + 1) })
          and are_below(branch.branches, title, depth + 1, chosen, query, titles)
      }
    } by {
      below = title_below(selection, chosen, plan, titles, parent, member, positions[at])
      branch_is_described(parent.children[positions[at]], below, selection, chosen, plan, titles)
      children_are_described(
        branch.branches,
        parent.children[positions[at]],
        below,
        selection,
        chosen,
        plan,
        titles,
      )
    }
  }
}

proof fn root_is_described(
  allocations: [Allocation],
  selection: Selection,
  chosen: [Title],
  plan: Plan,
) {
  require are_copies(allocations, selection.root, plan)
  claim every titles: List<Title> {
    if is_on_course(selection, chosen, plan, titles) {
      is_tree_of(allocations, chosen, plan.query, titles)
    }
  } by {
    prove every member in chosen {
      are_below(allocations, member, 0, chosen, plan.query, titles)
    } by {
      children_are_described(allocations, selection.root, member, selection, chosen, plan, titles)
    }
  }
}
