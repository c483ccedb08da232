// The terms and lemmas behind spread's rules. Each follows one address down the tree.
part of spread

// The queue has each child that isn't exhausted, once, with those that have fewer places first. No
// child is two places ahead of one in the queue.
spec fn is_fair_queue(waiting: [Size], children: [Branch]) -> Bool {
  (every turn in waiting { turn < children.size and not children[turn].is_exhausted() })
    and (every at, child in children {
      child.is_exhausted() or any turn in waiting { turn == at }
    })
    and (every j in 0..waiting.size {
      every i in 0..j {
        waiting[i] != waiting[j] and children[waiting[i]].places <= children[waiting[j]].places
      }
    })
    and (every turn in waiting {
      every child in children { child.places <= children[turn].places + 1 }
    })
}

// Each round goes in the order of the children, so none is ahead of an earlier one in the queue.
spec fn keeps_order(waiting: [Size], children: [Branch]) -> Bool {
  (every turn in waiting {
    turn < children.size
      and every later in turn..children.size { children[later].places <= children[turn].places }
  })
    and every j in 0..waiting.size {
      every i in 0..j {
        waiting[i] < waiting[j] or children[waiting[i]].places < children[waiting[j]].places
      }
    }
}

spec fn Branch.fits(self, address: Address) -> Bool { address.size == @level + @height }

spec fn position_of(children: [Branch], name: Name) -> Int? {
  opaque

  claim if result is some(at) { 0 <= at < children.size and children[at].name == name }
  claim if result is none {
    every child in children { child.name != name }
  }

  children.find_where(child => child.name == name)
}

// The places of the branch at this level on the way to `address`.
spec fn Branch.places_at(self, address: Address, level: Int) -> Int {
  if level <= @level or @level >= address.size { return @places }

  at = position_of(@children, address[@level]) else return 0
  @children[at].places_at(address, level)
}

spec fn Branch.shown_at(self, address: Address, level: Int) -> Int {
  if level <= @level or @level >= address.size { return @shown }

  at = position_of(@children, address[@level]) else return 0
  @children[at].shown_at(address, level)
}

// Whether the address wasn't chosen, and no later probe will cover it.
spec fn Branch.has_passed(self, address: Address) -> Bool {
  if @height == 0 or not @fits(address) { return false }
  if position_of(@children, address[@level]) is some(at) {
    return @children[at].has_passed(address)
  }

  @has_all_children or not @is_beyond_children(address[@level])
}

spec fn Branch.is_beyond_children(self, name: Name) -> Bool {
  @children.is_empty() or @children[@children.size - 1].name < name
}

// Whether its next probe covers the address.
spec fn Branch.is_asking_for(self, address: Address) -> Bool {
  if @height == 0 or not @fits(address) or @is_exhausted() { return false }
  if not @has_all_children { return @is_beyond_children(address[@level]) }

  child = @children[@waiting.items()[0]]
  child.name == address[@level] and child.is_asking_for(address)
}

spec fn Branch.can_record(self, answer: Address?) -> Bool {
  not @is_exhausted() and if answer is some(address) { @is_asking_for(address) }
}

// A probe that finds nothing shows that one branch has all its children.
spec fn Branch.empty_probes(self) -> Int {
  Int(@height > 0 and @has_all_children) + @children.sum(child => child.empty_probes())
}

// Describes a branch that has just been discovered through `first`.
spec fn Branch.has_only(self, first: Address) -> Bool {
  @fits(first)
    and @places == 1
    and @empty_probes() == 0
    and (every address: Address {
      every level in @level..=address.size {
        if @fits(address) {
          @places_at(address, level) == Int(agree(first, address, @level, level))
        }
      }
    })
    and (every address: Address {
      if @has_passed(address) { comes_before(address, first, @level) }
    })
}

spec fn counts_answer(
  before: Branch,
  after: Branch,
  answer: Address?,
  address: Address,
  level: Int,
) -> Bool {
  gain = Int(answer is some(found) and agree(found, address, before.level, level))
  after.places_at(address, level) == before.places_at(address, level) + gain
}

spec fn passes_with_cause(
  before: Branch,
  after: Branch,
  answer: Address?,
  address: Address,
) -> Bool {
  if after.has_passed(address) and not before.has_passed(address) {
    before.is_asking_for(address)
      and if answer is some(found) { comes_before(address, found, before.level) }
  }
}

// Describes how the answer to a probe changes a branch.
spec fn has_recorded(before: Branch, after: Branch, answer: Address?) -> Bool {
  after.name == before.name
    and after.level == before.level
    and after.height == before.height
    and after.places == before.places + Int(answer is not none)
    and after.empty_probes() == before.empty_probes() + Int(answer is none)
    and (answer is none or not after.is_exhausted())
    and (every address: Address {
      every level in before.level..=address.size {
        if before.fits(address) { counts_answer(before, after, answer, address, level) }
      }
    })
    and (every address: Address { passes_with_cause(before, after, answer, address) })
}

spec fn Branch.shows_only(self, first: Address, is_shown: Bool) -> Bool {
  every address: Address {
    every level in @level..=address.size {
      if @fits(address) {
        @shown_at(address, level) == Int(is_shown and agree(first, address, @level, level))
      }
    }
  }
}

spec fn has_shown(before: Branch, after: Branch, answer: Address?, is_shown: Bool) -> Bool {
  every address: Address {
    every level in before.level..=address.size {
      if before.fits(address) {
        shows_answer(before, after, answer, is_shown, address, level)
      }
    }
  }
}

spec fn shows_answer(
  before: Branch,
  after: Branch,
  answer: Address?,
  is_shown: Bool,
  address: Address,
  level: Int,
) -> Bool {
  gain = Int(is_shown and answer is some(found) and agree(found, address, before.level, level))
  after.shown_at(address, level) == before.shown_at(address, level) + gain
}

proof fn has_one_place_at_most(branch: Branch, address: Address) {
  require branch.fits(address)
  claim branch.places_at(address, address.size) <= 1

  if branch.height > 0 and position_of(branch.children, address[branch.level]) is some(at) {
    has_one_place_at_most(branch.children[at], address)
  }
}

proof fn exhausted_has_all(branch: Branch, address: Address) {
  require branch.fits(address) and branch.is_exhausted() and not branch.has_passed(address)
  claim branch.places_at(address, address.size) == 1

  if branch.height > 0 and position_of(branch.children, address[branch.level]) is some(at) {
    exhausted_has_all(branch.children[at], address)
  }
}

proof fn branch_is_even(branch: Branch, unused: Address, other: Address, level: Int) {
  require branch.fits(unused) and branch.fits(other) and branch.level <= level < unused.size
  require not branch.has_passed(unused) and branch.places_at(unused, unused.size) == 0
  require agree(unused, other, branch.level, level)
  claim branch.places_at(other, level + 1) <= branch.places_at(unused, level + 1) + 1

  if position_of(branch.children, unused[branch.level]) is some(at) {
    child = branch.children[at]
    if child.is_exhausted() { exhausted_has_all(child, unused) }
    if branch.level < level { branch_is_even(child, unused, other, level) }
  }
}

proof fn branch_goes_in_turn(branch: Branch, unused: Address, other: Address, level: Int) {
  require branch.fits(unused) and branch.fits(other) and branch.level <= level < unused.size
  require not branch.has_passed(unused) and branch.places_at(unused, unused.size) == 0
  require agree(unused, other, branch.level, level) and unused[level] < other[level]
  claim branch.places_at(other, level + 1) <= branch.places_at(unused, level + 1)

  if position_of(branch.children, unused[branch.level]) is some(at) {
    child = branch.children[at]
    if child.is_exhausted() { exhausted_has_all(child, unused) }
    if branch.level < level { branch_goes_in_turn(child, unused, other, level) }
  }
}

proof fn counts_itself(selection: Selection, address: Address) {
  require selection.root.fits(address)
  claim selection.root.places_at(address, address.size)
    == selection.chosen.count(other => other == address)

  count_same(
    selection.chosen,
    other => agree(other, address, 0, address.size),
    other => other == address,
  )
}

proof fn empty_probes_are_few(branch: Branch) {
  require branch.height > 0
  claim branch.empty_probes() <= branch.places * (branch.height - 1) + 1

  prove every child in branch.children {
    child.empty_probes() <= child.places * (branch.height - 1)
  } by {
    if child.height > 0 { empty_probes_are_few(child) }
  }

  sum_empty_probes(branch.children, branch.height - 1)
}

proof fn sum_empty_probes(children: [Branch], per_place: Int) {
  require every child in children { child.empty_probes() <= child.places * per_place }
  claim children.sum(child => child.empty_probes())
    <= children.sum(child => child.places) * per_place

  if children.size > 0 { sum_empty_probes(children[..children.size - 1], per_place) }
}

pub proof fn has_root(selection: Selection, member: Address) {
  require selection.chosen.has(member)
  claim selection.has_branch(selection.root, member)
}

pub proof fn has_same_branch(
  selection: Selection,
  branch: Branch,
  member: Address,
  other: Address,
) {
  require selection.has_branch(branch, member) and selection.chosen.has(other)
  require agree(other, member, 0, branch.level)
  claim selection.has_branch(branch, other)
}

proof fn counts_member(selection: Selection, branch: Branch, member: Address, level: Int) {
  require selection.has_branch(branch, member) and branch.level <= level <= member.size
  claim branch.places_at(member, level) == places(selection.chosen, member, level)
}

pub proof fn counts_shown(selection: Selection, branch: Branch, member: Address) {
  require selection.has_branch(branch, member) and selection.chosen.has(member)
  claim branch.shown == places(page_of(selection.chosen, selection.skip), member, branch.level)

  prove branch.shown_at(member, branch.level) == selection.root.shown_at(member, branch.level) by {
    unfold selection.has_branch(branch, member)
  }
}

// A chosen match below a branch shows that the branch has a child for it.
pub proof fn has_child_for(selection: Selection, parent: Branch, member: Address) {
  require selection.has_branch(parent, member) and selection.chosen.has(member)
  claim parent.level + parent.height == member.size
  claim parent.places == places(selection.chosen, member, parent.level)
  claim if parent.height > 0 {
    any child in parent.children {
      child.name == member[parent.level] and selection.has_branch(child, member)
    }
  }

  counts_member(selection, parent, member, parent.level)
  if parent.height > 0 {
    counts_member(selection, parent, member, parent.level + 1)
    if position_of(parent.children, member[parent.level]) is some(at) {
      goes_down(selection, parent, member, at, member)
    }
  }
}

proof fn goes_down(selection: Selection, parent: Branch, member: Address, at: Int, below: Address) {
  require selection.has_branch(parent, member) and 0 <= at < parent.children.size
  require below.size == member.size and agree(below, member, 0, parent.level)
  require parent.level < below.size and below[parent.level] == parent.children[at].name
  claim selection.has_branch(parent.children[at], below)

  child = parent.children[at]
  prove every address: Address {
    if selection.root.fits(address) and agree(address, below, 0, child.level) {
      child.has_passed(address) == selection.root.has_passed(address)
        and every level in child.level..=address.size {
          child.places_at(address, level) == places(selection.chosen, address, level)
            and child.shown_at(address, level) == selection.root.shown_at(address, level)
        }
    }
  } by {
    prove every level in child.level..=address.size {
      parent.places_at(address, level) == child.places_at(address, level)
        and parent.shown_at(address, level) == child.shown_at(address, level)
    }
  }
}

// Each child of a branch has a chosen match below it.
pub proof fn has_chosen_below(selection: Selection, parent: Branch, member: Address, at: Int) {
  require selection.has_branch(parent, member) and selection.chosen.has(member)
  require 0 <= at < parent.children.size
  claim parent.level < member.size and any address in selection.chosen {
    address.size == member.size
      and agree(address, member, 0, parent.level)
      and address[parent.level] == parent.children[at].name
      and selection.has_branch(parent.children[at], address)
  }

  child = parent.children[at]

  // The tree gives this made-up address's branch a place, so some chosen match is in that branch.
  moved = member.with_item_at(parent.level, child.name)
  goes_down(selection, parent, member, at, moved)
  prove child.places_at(moved, child.level) == places(selection.chosen, moved, child.level)
}

proof fn has_chosen_children(parent: Branch) {
  claim every selection: Selection {
    every member in selection.chosen {
      every at, child in parent.children {
        if selection.has_branch(parent, member) {
          any address in selection.chosen {
            parent.level < address.size
              and agree(address, member, 0, parent.level)
              and address[parent.level] == child.name
              and selection.has_branch(child, address)
          }
        }
      }
    }
  } by {
    has_chosen_below(selection, parent, member, at)
  }
}

// A branch is only taken to be exhausted once every match below it has been chosen.
pub proof fn has_every_match_below(
  selection: Selection,
  branch: Branch,
  member: Address,
  address: Address,
) {
  require selection.may_match(address)
  require selection.has_branch(branch, member) and branch.is_exhausted()
  require agree(address, member, 0, branch.level)
  claim selection.chosen.has(address)

  counts_itself(selection, address)
  prove not selection.root.has_passed(address)  // No answer ruled it out, since it matches.
  exhausted_has_all(branch, address)
}

pub proof fn compares_below(a: Address, b: Address, level: Int) {
  require level >= 0 and agree(a, b, 0, level)
  decreases level
  claim comes_before(a, b, 0) == comes_before(a, b, level)

  if level > 0 { compares_below(a, b, level - 1) }
}
