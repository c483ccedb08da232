// Spreads a limited number of places evenly over a hierarchy that it discovers as it goes.
//
// A Selection reads nothing itself. It asks for one probe at a time, and its caller answers from an
// index. Each branch first gives one place to every child that it can discover, and then lets its
// children take turns. A child that runs out leaves the queue, so its turns go to its siblings.

pub type Name = List<u8>

// The names of the branches above a match, from the top down, and then the match's own name.
pub type Address = List<Name>

// Asks for the first match below the branch `within`, jumping past its children up to `after`.
pub data Probe { within: List<Name>, after: Name? }

pub fn Probe.covers(self, address: [Name]) -> Bool {
  level = @within.size
  level < address.size
    and (every i in 0..level { address[i] == @within[i] })
    and (if @after is some(name) { name < address[level] } else { true })
}

// A node in the tree of allocations. A chosen match is a branch of height 0, with one place.
pub type Branch {
  pub readonly name: Name,
  pub readonly level: Size,  // The position of its children's names in an address.
  pub readonly height: Size,
  pub readonly places: Int = 0,
  pub readonly children: List<Branch> = [],
  has_all_children: Bool = false,
  waiting: Deque<Size> = Deque(),  // The children that may have more matches, in order of turn.
}

// Whether the probes so far have shown that it has no unused match.
pub fn Branch.is_exhausted(self) -> Bool { @has_all_children and @waiting.is_empty() }

// Returns a newly discovered branch, whose one place goes to the match that revealed it.
fn Branch.discovered(first_match: [Name], level: Size) -> Branch {
  require 1 <= level <= first_match.size

  name = first_match[level - 1]
  height = first_match.size - level
  if height == 0 {
    return Branch { name, level, height, places: 1, has_all_children: true }
  }

  var branch = Branch { name, level, height }
  branch.adopt(Branch.discovered(first_match, level + 1))
  branch
}

fn Branch.adopt(edit self, take child: Branch) {
  if not child.is_exhausted() { @waiting.push_back(@children.size) }
  @children.push(child)
  @places += 1
}

fn Branch.next_probe(self, take within: List<Name>) -> Probe {
  require not @is_exhausted()

  if not @has_all_children { return Probe { within, after: @children.last()?.name } }

  child = @children[@waiting[0]]
  within.push(child.name)
  child.next_probe(within)
}

fn Branch.record(edit self, answer: Address?) {
  require not @is_exhausted()

  if @has_all_children {
    @record_turn(answer)
  } else if answer is some(address) {
    @adopt(Branch.discovered(address, @level + 1))
  } else {
    @has_all_children = true
  }
}

// A child keeps its turn until it has either taken a place or run out.
fn Branch.record_turn(edit self, answer: Address?) {
  turn = @waiting[0]
  @children[turn].record(answer)
  if answer is not none {
    @places += 1
    @waiting.pop_front()
    @waiting.push_back(turn)
  } else if @children[turn].is_exhausted() {
    @waiting.pop_front()
  }
}

pub type Selection {
  pub readonly wanted: Size,
  pub readonly root: Branch,
  pub readonly chosen: List<Address> = [],  // In the order that they got their places.
  pub readonly probes: Int = 0,
}

// `levels` counts the levels of variety, so each address has one more name than that.
pub fn Selection.new(levels: Size, wanted: Size) -> Selection {
  Selection { wanted, root: Branch { name: [], level: 0, height: levels + 1 } }
}

pub fn Selection.is_finished(self) -> Bool { @chosen.size == @wanted or @root.is_exhausted() }

pub fn Selection.next_probe(self) -> Probe {
  require not @is_finished()

  @root.next_probe([])
}

// Takes the answer to `next_probe`: the first match that it covers, or none if it covers none.
pub fn Selection.record(edit self, take answer: Address?) {
  require not @is_finished()
  require if answer is some(address) {
    address.size == @root.height and @next_probe().covers(address)
  }

  @root.record(answer)
  @probes += 1
  if answer is some(address) { @chosen.push(address) }
}
