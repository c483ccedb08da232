// Answers a Selection's probes from an index.
part proofs/probers

import ./best_first { Frontier }
import ./catalog
import ./index { Index }
import ./keys { past }
import ./leads { Lead }
import ./nodes { Contents, Entry, NodeFile }
import ./plans { Plan, Query, featured_rank, keys_covered }
import ./ranks { Answer, address_for }
import ./rules { is_open_ended }
import ./spread { Address, Probe }
import ./store { Store }
import ./titles { Title, has_unique_ids }
import ./tree { KeyRange, Tree }

// An index in the store, or one that was made in memory for this query because none there fitted.
pub type Source = stored(Tree) | temporary(List<Entry>)

pub type Prober {
  pub readonly plan: Plan,
  pub readonly source: Source,
  pub readonly entries_read: Int = 0,
  frontiers: Map<Probe, Frontier> = Map(),  // Each is kept under the next probe of its branch.
}

pub fn Prober.new(edit db: Store, query: Query) -> Prober {
  claim db.file.follows(old db.file) and identical(db.trees, old db.trees)
  claim if succeeds {
    result.plan.query == query and result.entries_read == 0 and result.frontiers.is_empty()
  }

  claim if succeeds and result.source is :temporary(_) {
    result.plan.layout == Index.starting_with(query.variety)
  }

  claim if succeeds and result.source is :stored(index_tree) {
    db.file.reads == old db.file.reads and db.trees.get(result.plan.layout.text()) == index_tree
  }

  claim every contents: Contents {
    every titles: List<Title> {
      if succeeds and db.file.holds(contents) and catalog.has_titles(db.trees, contents, titles) {
        result.can_find(titles, contents)
      }
    }
  }

  if Plan.best(query, catalog.indexes(db)) is some(plan) {
    return Prober { plan, source: :stored(catalog.index_tree(db, plan.layout)) }
  }

  plan = Plan.of(query, Index.starting_with(query.variety))
    else panic("an index fits the order that it starts with")
  var entries = catalog.entries_for(edit db, plan.layout, entry => plan.matches(entry))
  entries.sort_by(entry => entry.key[..])
  Prober { plan, source: :temporary(entries) }
}

pub fn Prober.answer_by_name(
  edit self,
  edit file: NodeFile,
  probe: Probe,
  passed: List<u8>?,
) -> Answer? {
  claim file.follows(old file) and identical(@plan, old @plan) and identical(@source, old @source)
  claim every contents: Contents {
    every titles: List<Title> {
      if succeeds
          and file.holds(contents)
          and @can_find(titles, contents)
          and not @plan.query.is_best_first
          and ranks.can_be_asked(probe, @plan, titles)
          and ranks.can_pass(passed, probe, @plan, titles) {
        ranks.is_answer(result, probe, @plan, titles)
          and (if @plan.query.filter.values.is_empty() {
            @entries_read == old @entries_read + Int(result is not none)
          })
          and @has_paid_for(
            file.reads - old file.reads,
            @entries_read - old @entries_read + 1 + Int(passed is not none),
          )
      }
    }
  }

  covered = keys_covered(probe)
  first = @first_match_outside(edit file, covered, passed)
  spec found = first
  answer: Answer? = if take first is some(entry) {
    var address = @plan.address_of(entry.key)
    for level, name in probe.within { address[level].rank = name.rank }

    Answer { address, entry }
  } else {
    none
  }

  proof answers_by_name(answer, found, probe, covered, passed, @plan)
  answer
}

pub fn Prober.answer_by_score(
  edit self,
  edit file: NodeFile,
  probe: Probe,
  passed: List<u8>?,
) -> Answer? {
  claim file.follows(old file) and identical(@plan, old @plan) and identical(@source, old @source)
  claim every contents: Contents {
    every titles: List<Title> {
      if succeeds
          and file.holds(contents)
          and @can_find(titles, contents)
          and (old self).has_ready_frontiers(titles, contents)
          and ranks.can_be_asked(probe, @plan, titles)
          and ranks.can_pass(passed, probe, @plan, titles) {
        ranks.is_answer(result, probe, @plan, titles) and @has_ready_frontiers(titles, contents)
      }
    }
  }

  var frontier = @frontiers.swap_remove(probe) else @new_frontier(probe, passed)
  answer = try frontier.answer(edit file, @plan, probe, edit @entries_read)
  @frontiers[Probe { ..probe, after: answer.address[probe.within.size] }] = frontier
  answer
}

fn Prober.new_frontier(self, probe: Probe, passed: List<u8>?) -> Frontier {
  claim every contents: Contents {
    every titles: List<Title> {
      if @can_find(titles, contents)
          and @plan.query.is_best_first
          and has_unique_ids(titles)
          and ranks.can_be_asked(probe, @plan, titles)
          and ranks.can_pass(passed, probe, @plan, titles) {
        result.is_ready_for(probe, @plan, titles, contents)
      }
    }
  } by {
    best_first.starts_ready(result, probe, passed, @plan, titles, contents)
  }

  branch = keys_covered(Probe { ..probe, after: none })
  first = @leads_in(branch)
  Frontier.new(@plan, probe.within.size, branch, first, passed)
}

fn Prober.leads_in(self, keys: KeyRange) -> List<Lead> {
  claim every contents: Contents {
    every titles: List<Title> {
      if @can_find(titles, contents) {
        best_first.are_first_leads(result, keys, @plan, titles, contents)
      }
    }
  } by {
    best_first.lead_to_titles(result, @source.entries(contents), keys, @plan, titles, contents)
  }

  match @source {
    :stored(index_tree) => leads.to_tree(index_tree, keys, @plan.minutes)
    :temporary(entries) => leads.to_entries(entries, keys, @plan.minutes)
  }
}

// Looks on each side of the child with the prefix `passed`.
fn Prober.first_match_outside(
  edit self,
  edit file: NodeFile,
  covered: KeyRange,
  passed: List<u8>?,
) -> Entry? {
  claim file.follows(old file) and identical(@plan, old @plan) and identical(@source, old @source)
  claim every contents: Contents {
    every titles: List<Title> {
      if succeeds and file.holds(contents) and @can_find(titles, contents) {
        is_first_match(result, @plan, titles, covered, passed)
          and (if @plan.query.filter.values.is_empty() {
            @entries_read == old @entries_read + Int(result is not none)
          })
          and @has_paid_for(
            file.reads - old file.reads,
            @entries_read - old @entries_read + 1 + Int(passed is not none),
          )
      }
    }
  }

  child = passed else return @first_match(edit file, covered)
  before = KeyRange { ..covered, end: min(covered.end, child) }
  after = KeyRange { ..covered, start: max(covered.start, past(child)) }
  @first_match(edit file, before) else @first_match(edit file, after)
}

fn Prober.first_match(edit self, edit file: NodeFile, covered: KeyRange) -> Entry? {
  claim file.follows(old file) and identical(@plan, old @plan) and identical(@source, old @source)
  claim every contents: Contents {
    every titles: List<Title> {
      if succeeds and file.holds(contents) and @can_find(titles, contents) {
        is_first_match(result, @plan, titles, covered, none)
          and (if @plan.query.filter.values.is_empty() {
            @entries_read == old @entries_read + Int(result is not none)
          })
          and @has_paid_for(file.reads - old file.reads, @entries_read - old @entries_read + 1)
      }
    }
  }

  var remaining = covered
  while remaining.start < remaining.end {
    invariant file.follows(old file)
      and identical(@plan, old @plan)
      and identical(@source, old @source)
    invariant remaining.end == covered.end
    invariant every contents: Contents {
      every titles: List<Title> {
        if file.holds(contents) and @can_find(titles, contents) {
          (if @plan.query.filter.values.is_empty() { @entries_read == old @entries_read })
            and @has_paid_for(file.reads - old file.reads, @entries_read - old @entries_read)
            and covered.start <= remaining.start
            and every title in titles {
              if @plan.query.filter.matches(title) {
                not (covered.start <= @plan.layout.key_for(title) < remaining.start)
              }
            }
        }
      }
    }

    entry = try @seek(edit file, remaining)
    @entries_read += 1
    remaining.start = @plan.jump_from(entry.key) else return entry
  }

  none
}

fn Prober.seek(self, edit file: NodeFile, keys: KeyRange) -> Entry? {
  match @source {
    :stored(index_tree) => index_tree.seek(edit file, keys, @plan.minutes)
    :temporary(entries) => tree.seek_in(entries, keys, @plan.minutes)
  }
}
