// The executor, which answers a Selection's probes from an index.
part proofs/search

import ./catalog
import ./feature
import ./index { Index }
import ./keys { past }
import ./leads { Lead }
import ./nodes { Contents, Entry, NodeFile, Span }
import ./outcomes { Allocation, Outcome, allocations_below, are_copies, shown_positions }
import ./plans { Plan, Query, featured_rank, keys_covered }
import ./best_first as frontier { Frontier }
import ./ranks { Answer, address_for, has_earlier_turn }
import ./rules {
  are_below, has_whole_branch, is_ahead, is_even, is_even_throughout, is_full, is_in_turn,
  is_in_turn_throughout, is_open_ended, is_tree_of, keeps_rules, lands_only_on, most_seeks, places,
}
import ./spread { Address, Branch, Probe, Selection, page_of }
import ./store { Store }
import ./titles { Title, has_unique_ids }
import ./tree { KeyRange, Tree }

pub fn run(edit db: Store, query: Query) -> Outcome {
  // The rules of SPEC.md, for a sound catalog of any titles in a file that keeps its nodes.
  claim every contents: Contents {
    every titles: List<Title> {
      if succeeds and db.file.holds(contents) and catalog.has_titles(db.trees, contents, titles) {
        any listed: List<Title> {
          any layout: Index { keeps_rules(result, listed, layout, query, titles, db.trees) }
        }
      }
    }
  }

  claim if succeeds {
    result.probes <= (query.skip + result.titles.size) * (query.variety.fields.size + 1) + 1
  }

  reads_at_start = db.file.reads
  var prober = Prober.new(edit db, query), chosen = List<Title>()
  nodes_scanned = db.file.reads - reads_at_start
  featured = feature.find(edit db, query, prober.plan)  // Its nodes aren't the index's.
  reads_before = db.file.reads
  var selection = Selection.new(query.variety.fields.size, query.count, query.skip)
  while not selection.is_finished() {
    invariant prober.plan.query == query and chosen.size == selection.chosen.size
    invariant every contents: Contents {
      every titles: List<Title> {
        if db.file.holds(contents) and catalog.has_titles(db.trees, contents, titles) {
          prober.can_find(titles, contents)
            and feature.is_found(featured, prober.plan, titles)
            and is_on_course(selection, chosen, prober.plan, titles)
            and is_even_throughout(chosen, query, titles)
            and is_in_turn_throughout(chosen, query, prober.plan.layout, titles)
            and if query.is_best_first {
              prober.has_ready_frontiers(titles, contents)
            } else {
              lands_only_on(chosen.size, prober.entries_read, query)
                and prober.has_paid_for(
                  db.file.reads - reads_before,
                  most_seeks(prober.entries_read, selection.probes, query),
                )
            }
        }
      }
    }

    probe = selection.next_probe()
    spec (before, chosen_before) = (selection, chosen)
    proof asks_of_a_match(selection, chosen, prober.plan, probe)
    passed = feature.child_to_pass(featured, probe, prober.plan)
    answer = if featured is some(first) and probe.covers(first.address) {
      proof feature.is_first_answer(first, probe, prober.plan)
      featured
    } else if query.is_best_first {
      prober.answer_by_score(edit db.file, probe, passed)
    } else {
      prober.answer_by_name(edit db.file, probe, passed)
    }

    spec given = answer
    if take answer is some(Answer { entry, address }) {
      chosen.push(prober.plan.layout.title_of(entry))
      selection.record(address)
    } else {
      selection.record(none)
    }

    prove every titles: List<Title> {
      if is_on_course(before, chosen_before, prober.plan, titles)
          and ranks.is_answer(given, probe, prober.plan, titles) {
        is_on_course(selection, chosen, prober.plan, titles)
      }
    }

    proof stays_even_throughout(selection, chosen, chosen_before, prober.plan)
    proof stays_in_turn_throughout(selection, chosen, chosen_before, prober.plan)
  }

  proof spread.has_few_probes(selection)
  prove every titles: List<Title> {
    if is_on_course(selection, chosen, prober.plan, titles) { is_full(chosen, query, titles) }
  } by {
    ends_full(selection, chosen, prober.plan, titles)
  }

  allocations = allocations_below(selection.root, query, prober.plan)
  proof root_is_described(allocations, selection, chosen, prober.plan)

  spec (all_chosen, used_layout) = (chosen, prober.plan.layout)
  chosen.remove_range(0, min(query.skip, chosen.size))
  outcome = Outcome {
    titles: chosen,
    allocations,
    probes: selection.probes,
    entries_read: prober.entries_read,
    nodes_read: nodes_scanned + db.file.reads - reads_before,
    index: if prober.source is :stored(_) { prober.plan.layout.columns } else { none },
  }

  prove every contents: Contents {
    every titles: List<Title> {
      if db.file.holds(contents) and catalog.has_titles(db.trees, contents, titles) {
        keeps_rules(outcome, all_chosen, used_layout, query, titles, db.trees)
      }
    }
  }

  outcome
}

// An index in the store, or one that was made in memory for this query because none there fitted.
type Source = stored(Tree) | temporary(List<Entry>)

type Prober {
  plan: Plan,
  source: Source,
  entries_read: Int = 0,
  frontiers: Map<Probe, Frontier> = Map(),  // Each is kept under the next probe of its branch.
}

fn Prober.new(edit db: Store, query: Query) -> Prober {
  claim db.file.follows(old db.file) and identical(db.trees, old db.trees)
  claim if succeeds {
    result.plan.query == query and result.entries_read == 0 and result.frontiers.is_empty()
  }

  claim if succeeds and result.source is :temporary(_) {
    result.plan.layout == Index.starting_with(query.variety)
  }

  claim if succeeds and result.source is :stored(index_tree) {
    db.file.reads == old db.file.reads and db.trees.get(result.plan.layout.text()) == index_tree
  }

  claim every contents: Contents {
    every titles: List<Title> {
      if succeeds and db.file.holds(contents) and catalog.has_titles(db.trees, contents, titles) {
        result.can_find(titles, contents)
      }
    }
  }

  if Plan.best(query, catalog.indexes(db)) is some(plan) {
    return Prober { plan, source: :stored(catalog.index_tree(db, plan.layout)) }
  }

  plan = Plan.of(query, Index.starting_with(query.variety))
    else panic("an index fits the order that it starts with")
  var entries = catalog.entries_for(edit db, plan.layout, entry => plan.matches(entry))
  entries.sort_by(entry => entry.key[..])
  Prober { plan, source: :temporary(entries) }
}

fn Prober.answer_by_name(
  edit self,
  edit file: NodeFile,
  probe: Probe,
  passed: List<u8>?,
) -> Answer? {
  claim file.follows(old file) and identical(@plan, old @plan) and identical(@source, old @source)
  claim every contents: Contents {
    every titles: List<Title> {
      if succeeds
          and file.holds(contents)
          and @can_find(titles, contents)
          and not @plan.query.is_best_first
          and ranks.can_be_asked(probe, @plan, titles)
          and ranks.can_pass(passed, probe, @plan, titles) {
        ranks.is_answer(result, probe, @plan, titles)
          and (if @plan.query.filter.values.is_empty() {
            @entries_read == old @entries_read + Int(result is not none)
          })
          and @has_paid_for(
            file.reads - old file.reads,
            @entries_read - old @entries_read + 1 + Int(passed is not none),
          )
      }
    }
  }

  covered = keys_covered(probe)
  first = @first_match_outside(edit file, covered, passed)
  spec found = first
  answer: Answer? = if take first is some(entry) {
    var address = @plan.address_of(entry.key)
    for level, name in probe.within { address[level].rank = name.rank }

    Answer { address, entry }
  } else {
    none
  }

  proof answers_by_name(answer, found, probe, covered, passed, @plan)
  answer
}

fn Prober.answer_by_score(
  edit self,
  edit file: NodeFile,
  probe: Probe,
  passed: List<u8>?,
) -> Answer? {
  claim file.follows(old file) and identical(@plan, old @plan) and identical(@source, old @source)
  claim every contents: Contents {
    every titles: List<Title> {
      if succeeds
          and file.holds(contents)
          and @can_find(titles, contents)
          and (old self).has_ready_frontiers(titles, contents)
          and ranks.can_be_asked(probe, @plan, titles)
          and ranks.can_pass(passed, probe, @plan, titles) {
        ranks.is_answer(result, probe, @plan, titles) and @has_ready_frontiers(titles, contents)
      }
    }
  }

  var frontier = @frontiers.swap_remove(probe) else @new_frontier(probe, passed)
  answer = try frontier.answer(edit file, @plan, probe, edit @entries_read)
  @frontiers[Probe { ..probe, after: answer.address[probe.within.size] }] = frontier
  answer
}

fn Prober.new_frontier(self, probe: Probe, passed: List<u8>?) -> Frontier {
  claim every contents: Contents {
    every titles: List<Title> {
      if @can_find(titles, contents)
          and @plan.query.is_best_first
          and has_unique_ids(titles)
          and ranks.can_be_asked(probe, @plan, titles)
          and ranks.can_pass(passed, probe, @plan, titles) {
        result.is_ready_for(probe, @plan, titles, contents)
      }
    }
  } by {
    frontier.starts_ready(result, probe, passed, @plan, titles, contents)
  }

  branch = keys_covered(Probe { ..probe, after: none })
  first = @leads_in(branch)
  Frontier.new(@plan, probe.within.size, branch, first, passed)
}

fn Prober.leads_in(self, keys: KeyRange) -> List<Lead> {
  claim every contents: Contents {
    every titles: List<Title> {
      if @can_find(titles, contents) {
        frontier.are_first_leads(result, keys, @plan, titles, contents)
      }
    }
  } by {
    frontier.lead_to_titles(result, @source.entries(contents), keys, @plan, titles, contents)
  }

  match @source {
    :stored(index_tree) => leads.to_tree(index_tree, keys, @plan.minutes)
    :temporary(entries) => leads.to_entries(entries, keys, @plan.minutes)
  }
}

// Looks on each side of the child with the prefix `passed`.
fn Prober.first_match_outside(
  edit self,
  edit file: NodeFile,
  covered: KeyRange,
  passed: List<u8>?,
) -> Entry? {
  claim file.follows(old file) and identical(@plan, old @plan) and identical(@source, old @source)
  claim every contents: Contents {
    every titles: List<Title> {
      if succeeds and file.holds(contents) and @can_find(titles, contents) {
        is_first_match(result, @plan, titles, covered, passed)
          and (if @plan.query.filter.values.is_empty() {
            @entries_read == old @entries_read + Int(result is not none)
          })
          and @has_paid_for(
            file.reads - old file.reads,
            @entries_read - old @entries_read + 1 + Int(passed is not none),
          )
      }
    }
  }

  child = passed else return @first_match(edit file, covered)
  before = KeyRange { ..covered, end: min(covered.end, child) }
  after = KeyRange { ..covered, start: max(covered.start, past(child)) }
  @first_match(edit file, before) else @first_match(edit file, after)
}

fn Prober.first_match(edit self, edit file: NodeFile, covered: KeyRange) -> Entry? {
  claim file.follows(old file) and identical(@plan, old @plan) and identical(@source, old @source)
  claim every contents: Contents {
    every titles: List<Title> {
      if succeeds and file.holds(contents) and @can_find(titles, contents) {
        is_first_match(result, @plan, titles, covered, none)
          and (if @plan.query.filter.values.is_empty() {
            @entries_read == old @entries_read + Int(result is not none)
          })
          and @has_paid_for(file.reads - old file.reads, @entries_read - old @entries_read + 1)
      }
    }
  }

  var remaining = covered
  while remaining.start < remaining.end {
    invariant file.follows(old file)
      and identical(@plan, old @plan)
      and identical(@source, old @source)
    invariant remaining.end == covered.end
    invariant every contents: Contents {
      every titles: List<Title> {
        if file.holds(contents) and @can_find(titles, contents) {
          (if @plan.query.filter.values.is_empty() { @entries_read == old @entries_read })
            and @has_paid_for(file.reads - old file.reads, @entries_read - old @entries_read)
            and covered.start <= remaining.start
            and every title in titles {
              if @plan.query.filter.matches(title) {
                not (covered.start <= @plan.layout.key_for(title) < remaining.start)
              }
            }
        }
      }
    }

    entry = try @seek(edit file, remaining)
    @entries_read += 1
    remaining.start = @plan.jump_from(entry.key) else return entry
  }

  none
}

fn Prober.seek(self, edit file: NodeFile, keys: KeyRange) -> Entry? {
  match @source {
    :stored(index_tree) => index_tree.seek(edit file, keys, @plan.minutes)
    :temporary(entries) => tree.seek_in(entries, keys, @plan.minutes)
  }
}
