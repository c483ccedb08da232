// Spreads a limited number of places evenly over a hierarchy that it discovers as it goes.
//
// A Selection reads nothing itself. It asks for one probe at a time, and its caller answers from an
// index. Each branch first gives one place to every child that it can discover, and then lets its
// children take turns. A child that runs out leaves the queue, so its turns go to its siblings.
//
// The rules that a Selection keeps are the five `pub proof fn`s at the end of this file.
part proofs/spread

// Siblings take their turns in the order of their names: by rank, and then by their piece of a key.
pub data Name { rank: Int, piece: List<u8> }

Name is Ordered

// The names of the branches above a match, from the top down, and then the match's own name.
pub type Address = List<Name>

// Asks for the first match below the branch `within`, jumping past its children up to `after`.
pub data Probe { within: List<Name>, after: Name? }

pub fn Probe.covers(self, address: Address) -> Bool {
  claim result == @asks_for(address)

  level = @within.size
  level < address.size
    and (every i in 0..level { address[i] == @within[i] })
    and (if @after is some(name) { name < address[level] } else { true })
}

// A node in the tree of allocations. A chosen match is a branch of height 0, with one place.
pub type Branch {
  pub readonly name: Name,
  pub readonly level: Size,  // The position of its children's names in an address.
  pub readonly height: Size,
  pub readonly places: Int = 0,
  pub readonly shown: Int = 0,  // How many of its places weren't skipped.
  pub readonly children: List<Branch> = [],
  has_all_children: Bool = false,
  waiting: Deque<Size> = Deque(),  // The children that may have more matches, in order of turn.
}
  claim if @height == 0 { @places == 1 and @has_all_children }
  claim if @height > 0 { @places == @children.sum(child => child.places) }
  claim every child in @children {
    child.level == @level + 1 and child.height == @height - 1 and child.places >= 1
  }
  claim every j in 0..@children.size {
    every i in 0..j { @children[i].name < @children[j].name }
  }

  // No child gets a second place while there may be another to discover.
  claim @has_all_children or every child in @children { child.places == 1 }
  claim is_fair_queue(@waiting.items(), @children)
  claim keeps_order(@waiting.items(), @children)

// Whether the probes so far have shown that it has no unused match.
pub fn Branch.is_exhausted(self) -> Bool { @has_all_children and @waiting.is_empty() }

// Returns a newly discovered branch, whose one place goes to the match that revealed it.
fn Branch.discovered(first_match: Address, level: Size, is_shown: Bool) -> Branch {
  require 1 <= level <= first_match.size
  claim result.name == first_match[level - 1] and result.level == level
  claim result.has_only(first_match) and result.shows_only(first_match, is_shown)

  name = first_match[level - 1]
  height = first_match.size - level
  if height == 0 {
    return Branch { name, level, height, places: 1, shown: Int(is_shown), has_all_children: true }
  }

  var branch = Branch { name, level, height }
  branch.adopt(first_match, is_shown)
  branch
}

fn Branch.adopt(edit self, address: Address, is_shown: Bool) {
  proved require not @has_all_children and @is_asking_for(address)
  claim has_recorded(old self, self, address)
  claim has_shown(old self, self, address, is_shown)

  child = Branch.discovered(address, @level + 1, is_shown)
  if not child.is_exhausted() { @waiting.push_back(@children.size) }
  @children.push(child)
  @places += 1
  @shown += Int(is_shown)
}

fn Branch.next_probe(self, take within: List<Name>) -> Probe {
  proved require not @is_exhausted() and within.size == @level
  claim every address: Address {
    if @fits(address) {
      result.asks_for(address)
        == (agree(address, old within, 0, @level) and @is_asking_for(address))
    }
  }

  claim every selection: Selection {
    every member in selection.chosen {
      if selection.has_branch(self, member) and agree(old within, member, 0, @level) {
        any address in selection.chosen { result.goes_on_from(address) }
      }
    }
  }

  proof has_chosen_children(self)

  if not @has_all_children { return Probe { within, after: @children.last()?.name } }

  child = @children[@waiting[0]]
  within.push(child.name)
  child.next_probe(within)
}

fn Branch.record(edit self, answer: Address?, is_shown: Bool) {
  proved require @can_record(answer)
  claim has_recorded(old self, self, answer)
  claim has_shown(old self, self, answer, is_shown)

  if @has_all_children {
    @record_turn(answer, is_shown)
  } else if answer is some(address) {
    @adopt(address, is_shown)
  } else {
    @has_all_children = true
  }
}

// A child keeps its turn until it has either taken a place or run out.
fn Branch.record_turn(edit self, answer: Address?, is_shown: Bool) {
  proved require @has_all_children and @can_record(answer)
  claim has_recorded(old self, self, answer)
  claim has_shown(old self, self, answer, is_shown)

  turn = @waiting[0]
  @children[turn].record(answer, is_shown)
  if answer is not none {
    @places += 1
    @shown += Int(is_shown)
    @waiting.pop_front()
    @waiting.push_back(turn)
  } else if @children[turn].is_exhausted() {
    @waiting.pop_front()
  }
}

pub type Selection {
  pub readonly skip: Size,
  pub readonly wanted: Int,  // This includes the places that are skipped, and so does `chosen`.
  pub readonly root: Branch,
  pub readonly chosen: List<Address> = [],  // In the order that they got their places.
  pub readonly probes: Int = 0,
  history: ProofOnly<List<(Probe, Address?)>> = proof_only([]),
}
  claim @root.level == 0 and @root.height >= 1
  claim @chosen.size == @root.places and @chosen.size <= @wanted
  claim @probes == @chosen.size + @root.empty_probes()
  claim every address in @chosen {
    @root.fits(address) and any step in @history { step.1 == address }
  }

  // The tree counts the chosen matches.
  claim every address: Address {
    every level in 0..=address.size {
      if @root.fits(address) {
        @root.places_at(address, level) == places(@chosen, address, level)
      }
    }
  }

  claim every address: Address {
    every level in 0..=address.size {
      if @root.fits(address) {
        @root.shown_at(address, level) == places(page_of(@chosen, @skip), address, level)
      }
    }
  }

  // It gives up on an address only if the answer to some probe ruled that address out.
  claim every address: Address {
    if @root.has_passed(address) {
      any step in @history { rules_out(step.0, step.1, address) }
    }
  }

// `levels` counts the levels of variety, so each address has one more name than that.
pub fn Selection.new(levels: Size, count: Size, skip: Size = 0) -> Selection {
  claim result.skip == skip and result.wanted == skip + count and result.root.height == levels + 1
  claim result.history.is_empty() and result.chosen.is_empty()

  Selection {
    skip,
    wanted: skip + count,
    root: Branch { name: Name { rank: 0, piece: [] }, level: 0, height: levels + 1 },
  }
}

pub fn Selection.is_finished(self) -> Bool { @chosen.size == @wanted or @root.is_exhausted() }

pub fn Selection.next_probe(self) -> Probe {
  require not @is_finished()
  claim (result.within.is_empty() and result.after is none)
    or any address in @chosen { result.goes_on_from(address) }

  proof if @chosen.size > 0 { has_root(self, @chosen[0]) }
  @root.next_probe([])
}

// Takes the answer to `next_probe`: the first match that it covers, or none if it covers none.
pub fn Selection.record(edit self, take answer: Address?) {
  require not @is_finished()
  claim @skip == old @skip and @wanted == old @wanted
  claim @root.height == old @root.height and @probes == old @probes + 1
  claim if (old self).next_probe() returns asked {
    @history == old @history + [(asked, old answer)]
  }

  claim @chosen == if old answer is some(address) { old @chosen + [address] } else { old @chosen }

  probe = @next_probe()
  if answer is some(address) and not (address.size == @root.height and probe.covers(address)) {
    panic("a probe's answer has to be an address that it covers")
  }

  @history = proof_only(@history + [(probe, answer)])
  @root.record(answer, is_shown: @chosen.size >= @skip)
  @probes += 1
  if answer is some(address) { @chosen.push(address) }
}

// Whether two addresses have the same names from level `start` up to `end`.
pub spec fn agree(a: Address, b: Address, start: Int, end: Int) -> Bool {
  0 <= start and end <= a.size and end <= b.size and every i in start..end { a[i] == b[i] }
}

// Whether `a` sorts before `b`, going by their names from this level on.
pub spec fn comes_before(a: Address, b: Address, level: Int) -> Bool {
  decreases a.size - level

  if not (0 <= level < min(a.size, b.size)) { return false }
  a[level] < b[level] or (a[level] == b[level] and comes_before(a, b, level + 1))
}

// The same as `covers`, for a proof's addresses, which have no limit on their size.
pub spec fn Probe.asks_for(self, address: Address) -> Bool {
  @within.size < address.size
    and agree(address, @within, 0, @within.size)
    and if @after is some(name) { name < address[@within.size] }
}

// Whether every name in the probe comes from this address.
pub spec fn Probe.goes_on_from(self, address: Address) -> Bool {
  @within.size < address.size
    and agree(@within, address, 0, @within.size)
    and if @after is some(name) { name == address[@within.size] }
}

// An answer says that the probe covers no earlier match, or if it's none, no match at all.
pub spec fn rules_out(probe: Probe, answer: Address?, address: Address) -> Bool {
  probe.asks_for(address)
    and if answer is some(first) { comes_before(address, first, 0) } else { true }
}

// What the rules below assume of the index: each answer was a match, and ruled out no match.
pub spec fn Selection.was_answered_from(self, matches: [Address]) -> Bool {
  (every address in matches { address.size == @root.height }) and every step in @history {
    (if step.1 is some(answer) { matches.has(answer) })
      and every address in matches { not rules_out(step.0, step.1, address) }
  }
}

// Whether no answer has ruled the address out, which is so of every match.
pub spec fn Selection.may_match(self, address: Address) -> Bool {
  address.size == @root.height and every step in @history { not rules_out(step.0, step.1, address) }
}

// Whether this is the branch of the selection's tree that's on the way to `member`.
pub spec fn Selection.has_branch(self, branch: Branch, member: Address) -> Bool {
  opaque

  @root.fits(member) and branch.fits(member) and every address: Address {
    if @root.fits(address) and agree(address, member, 0, branch.level) {
      branch.has_passed(address) == @root.has_passed(address)
        and every level in branch.level..=address.size {
          branch.places_at(address, level) == places(@chosen, address, level)
            and branch.shown_at(address, level) == @root.shown_at(address, level)
        }
    }
  }
}

pub spec fn page_of<T: Exact>(chosen: [T], skip: Size) -> [T] { chosen[min(skip, chosen.size)..] }

// The places of the branch that the first `level` names of `address` lead to.
pub spec fn places(chosen: [Address], address: Address, level: Int) -> Int {
  chosen.count(other => agree(other, address, 0, level))
}

// No branch gets two more places than a sibling that still has an unused match.
pub proof fn is_even(selection: Selection, unused: Address, other: Address, level: Int) {
  require selection.may_match(unused) and not selection.chosen.has(unused)
  require other.size == unused.size and 0 <= level < unused.size and agree(unused, other, 0, level)
  claim places(selection.chosen, other, level + 1) < places(selection.chosen, unused, level + 1) + 2

  counts_itself(selection, unused)
  prove not selection.root.has_passed(unused)  // No answer ruled it out, since it matches.
  branch_is_even(selection.root, unused, other, level)
}

// No branch gets ahead of a sibling with an earlier name that still has an unused match.
pub proof fn goes_in_turn(selection: Selection, unused: Address, other: Address, level: Int) {
  require selection.may_match(unused) and not selection.chosen.has(unused)
  require other.size == unused.size and 0 <= level < unused.size and agree(unused, other, 0, level)
  require unused[level] < other[level]
  claim places(selection.chosen, other, level + 1) <= places(selection.chosen, unused, level + 1)
  claim if level + 1 == unused.size { not selection.chosen.has(other) }

  counts_itself(selection, unused)
  counts_itself(selection, other)
  prove not selection.root.has_passed(unused)  // No answer ruled it out, since it matches.
  branch_goes_in_turn(selection.root, unused, other, level)
}

// It chooses only matches, and none twice.
pub proof fn has_distinct_matches(selection: Selection, matches: [Address], address: Address) {
  require selection.was_answered_from(matches) and selection.chosen.has(address)
  claim matches.has(address) and selection.chosen.count(other => other == address) == 1

  has_one_place_at_most(selection.root, address)
}

// It ends with as many as were wanted, or else with every match.
pub proof fn is_full(selection: Selection, matches: [Address]) {
  require selection.was_answered_from(matches) and selection.is_finished()
  claim selection.chosen.size <= selection.wanted
  claim selection.chosen.size == selection.wanted
    or every address in matches { selection.chosen.has(address) }

  if selection.root.is_exhausted() {
    prove every address in matches { selection.chosen.has(address) } by {
      counts_itself(selection, address)             // So it's enough to find its place in the tree.
      prove not selection.root.has_passed(address)  // No answer ruled it out, since it matches.
      exhausted_has_all(selection.root, address)
    }
  }
}

// However many titles match, each place costs at most one probe, and one more for each level.
pub proof fn has_few_probes(selection: Selection) {
  claim selection.probes <= selection.chosen.size * selection.root.height + 1

  empty_probes_are_few(selection.root)
}
