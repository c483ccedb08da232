// Finds a branch's children in the order of their best matches.
//
// It always follows the lead that may have the highest score. So the first entry that it reaches in
// a child is that child's best, and from then on it drops the leads inside that child unread.
part proofs/best_first

import ./keys
import ./leads { Lead, goes_before }
import ./nodes { Contents, Entry, NodeFile }
import ./plans { Plan }
import ./ranks { Answer, have_addresses, score_rank }
import ./spread { Probe }
import ./titles { Title }
import ./tree { KeyRange }

// How far the search of one branch has got.
pub type Frontier {
  level: Size,  // The position of the children's names in an address.
  branch: KeyRange,
  queue: Heap<Lead> = Heap(),
  known: Set<List<u8>> = Set(),  // The prefix of each child that has been found.
}
  claim is_heap(@queue.items(), goes_before)

// `first` has to lead to every match of the branch. The frontier leaves out the child with the
// prefix `left_out`.
pub fn Frontier.new(
  plan: Plan,
  level: Size,
  take branch: KeyRange,
  take first: List<Lead>,
  left_out: List<u8>?,
) -> Frontier {
  claim result.level == level and result.branch == old branch
  claim every child: List<u8> { result.known.has(child) == (left_out == child) }
  claim every contents: Contents {
    every titles: List<Title> {
      if level <= plan.query.variety.fields.size
          and are_first_leads(old first, old branch, plan, titles, contents) {
        result.is_sound(plan, titles, contents)
      }
    }
  }

  var frontier = Frontier { level, branch }
  if left_out is some(child) { frontier.known.add(child) }
  spec empty = frontier
  frontier.add(plan, first)
  prove every contents: Contents {
    every titles: List<Title> {
      if level <= plan.query.variety.fields.size
          and are_first_leads(old first, old branch, plan, titles, contents) {
        frontier.is_sound(plan, titles, contents)
      }
    }
  } by {
    keeps_useful_leads(empty, frontier, old first, plan, titles, contents)
  }

  frontier
}

// Answers a probe of its branch.
pub fn Frontier.answer(
  edit self,
  edit file: NodeFile,
  plan: Plan,
  probe: Probe,
  edit entries_read: Int,
) -> Answer? {
  claim file.follows(old file)
  claim if succeeds and result is some(found) { probe.asks_for(found.address) }
  claim every contents: Contents {
    every titles: List<Title> {
      if succeeds
          and file.holds(contents)
          and (old self).is_ready_for(probe, plan, titles, contents) {
        ranks.is_answer(result, probe, plan, titles)
          and if result is some(found) {
            @is_ready_for(
              Probe { ..probe, after: found.address[probe.within.size] },
              plan,
              titles,
              contents,
            )
          }
      }
    }
  }

  loop {
    invariant file.follows(old file)
    invariant every contents: Contents {
      every titles: List<Title> {
        if file.holds(contents) and (old self).is_ready_for(probe, plan, titles, contents) {
          @is_ready_for(probe, plan, titles, contents)
        }
      }
    }

    spec before = self
    entry = try @next(edit file, plan, edit entries_read)
    new_rank = score_rank(entry.score)
    answer = Answer.new(entry, plan, probe.within, new_rank)
    proof answers_in_order(before, self, probe, answer, plan)

    // A new frontier starts with the child that its branch was discovered through.
    if probe.covers(answer.address) { return answer }
  }
}

// Returns the best match of the best child that it hasn't returned yet.
fn Frontier.next(edit self, edit file: NodeFile, plan: Plan, edit entries_read: Int) -> Entry? {
  claim file.follows(old file) and @level == old @level and @branch == old @branch
  claim every contents: Contents {
    every titles: List<Title> {
      if succeeds and file.holds(contents) and (old self).is_sound(plan, titles, contents) {
        @is_sound(plan, titles, contents) and @has_found(result, old self, plan, titles)
      }
    }
  }

  loop {
    invariant file.follows(old file) and @has_same_aim(old self)
    invariant every contents: Contents {
      every titles: List<Title> {
        if file.holds(contents) and (old self).is_sound(plan, titles, contents) {
          @is_sound(plan, titles, contents)
        }
      }
    }

    spec before = self
    lead = try @pop()
    spec (popped, followed) = (self, lead)
    entries_read += Int(lead is :entry(_))
    if @can_drop(plan, lead) {
      proof loses_nothing(self, lead, plan)
      continue
    }

    match take lead {
      :entry(entry) => {
        @known.add(plan.prefix_of(entry.key, @level + 1))
        proof finds_best(before, popped, self, entry, plan)
        return entry
      }
      :subtree(subtree) => {
        inside = KeyRange { start: copy @branch.start, end: subtree.end }
        found = leads.below(subtree.link, edit file, inside, plan.minutes)
        spec below = found
        @add(plan, found)
        proof opens_subtree(before, popped, self, followed, below, plan)
      }
    }
  }
}

fn Frontier.pop(edit self) -> Lead? {
  claim if result is some(lead) {
    @has_popped(lead, old self)
  } else {
    (old @queue.items()).is_empty() and identical(self, old self)
  }

  @queue.pop(goes_before)
}

fn Frontier.add(edit self, plan: Plan, take found: List<Lead>) {
  claim @has_added(old found, old self, plan)

  for at, lead in take found {
    invariant @has_added((old found)[..at], old self, plan)

    if not @can_drop(plan, lead) { @queue.push(lead, goes_before) }
  }
}

fn Frontier.can_drop(self, plan: Plan, lead: Lead) -> Bool {
  claim if result { @is_useless(lead, plan) }
  claim if not result and lead is :entry(entry) { @is_new(entry, plan) }

  bound = @jump_from(plan, lead.first_key()) else return false
  match lead {
    :entry(_) => true
    :subtree(subtree) => subtree.end <= bound
  }
}

// Like `Plan.jump_from`, but it also jumps past a child that's known.
fn Frontier.jump_from(self, plan: Plan, key: [u8]) -> List<u8>? {
  claim every title: Title {
    if key == plan.layout.key_for(title) {
      (result is none) == @allows(title, plan)
        and if result is some(bound) and @level <= plan.query.variety.fields.size {
          @can_jump(key, bound, plan)
        }
    }
  }

  child = plan.prefix_of(key, @level + 1)
  proof jumps_past_child(plan, @level + 1)
  if @known.has(child) { keys.past(child) } else { plan.jump_from(key) }
}
