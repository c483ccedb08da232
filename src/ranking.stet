// Finds a branch's children in the order of their best matches.
//
// It always follows the lead that may have the highest score. So the first entry that it reaches in
// a child is that child's best, and from then on it drops the leads inside that child unread.
import ./keys
import ./leads { Lead, goes_before }
import ./nodes { Entry, NodeFile, Span }
import ./plan { Plan }
import ./tree { KeyRange }

pub type Ranking {
  level: Size,      // The position of the children's names in an address.
  start: List<u8>,  // Where the branch's keys start.
  minutes: Span,
  queue: Heap<Lead> = Heap(),
  known: Set<List<u8>> = Set(),  // The prefix of each child that has been found.
}

// `first` has to lead to every match of the branch.
pub fn Ranking.new(
  plan: Plan,
  level: Size,
  start: [u8],
  minutes: Span,
  take first: List<Lead>,
) -> Ranking {
  var ranking = Ranking { level, start, minutes }
  ranking.add(plan, first)
  ranking
}

// Returns the best match of the best child that it hasn't returned yet.
pub fn Ranking.next(edit self, edit file: NodeFile, plan: Plan, edit entries_read: Int) -> Entry? {
  loop {
    lead = try @queue.pop(goes_before)
    entries_read += Int(lead is :entry(_))
    if @can_drop(plan, lead) { continue }

    match take lead {
      :entry(entry) => {
        @known.add(plan.prefix_of(entry.key, @level + 1))
        return entry
      }
      :subtree(subtree) => {
        inside = KeyRange { start: copy @start, end: subtree.end }
        @add(plan, leads.below(subtree.link, edit file, inside, @minutes))
      }
    }
  }
}

fn Ranking.add(edit self, plan: Plan, take found: List<Lead>) {
  for lead in take found {
    if not @can_drop(plan, lead) { @queue.push(lead, goes_before) }
  }
}

fn Ranking.can_drop(self, plan: Plan, lead: Lead) -> Bool {
  bound = @jump_from(plan, lead.first_key()) else return false
  match lead {
    :entry(_) => true
    :subtree(subtree) => subtree.end <= bound
  }
}

// Like `Plan.jump_from`, but it also jumps past a child that's known.
fn Ranking.jump_from(self, plan: Plan, key: [u8]) -> List<u8>? {
  child = plan.prefix_of(key, @level + 1)
  if @known.has(child) { keys.past(child) } else { plan.jump_from(key) }
}
