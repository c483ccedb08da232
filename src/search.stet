// The executor, which answers a Selection's probes from an index.
part proofs/search

import json { Json }
import ./catalog
import ./index { Index }
import ./leads { Lead }
import ./nodes { Contents, Entry, NodeFile, Span }
import ./plan { Plan, Query, keys_covered }
import ./ranking { Ranking }
import ./ranks { Answer }
import ./spread { Address, Branch, Probe, Selection }
import ./store { Store }
import ./titles { Field, Title, has_unique_ids }
import ./tree { KeyRange, Tree }

// A branch and its places on the page. One that ran out had no match for a further place that it
// was offered.
pub data Allocation {
  field: Field,
  value: Text,
  places: Int,
  ran_out: Bool,
  branches: List<Allocation>,
}

pub data Outcome {
  titles: List<Title>,  // The page, in the order that they got their places.
  allocations: List<Allocation>,
  probes: Int,
  entries_read: Int,  // The entries that probes landed on, including those that the filter refused.
  nodes_read: Int,
  index: List<Field>?,  // It's none if no index fitted, so that every title had to be read.
}

pub Outcome is Json { writes_null = true }

pub fn run(edit db: Store, query: Query) -> Outcome {
  // The rules of SPEC.md, for a sound catalog of any titles in a file that keeps its nodes.
  claim every contents: Contents {
    every titles: List<Title> {
      if succeeds and db.file.holds(contents) and catalog.has_titles(db.trees, contents, titles) {
        is_full(result.titles, query, titles)
          and is_even_throughout(result.titles, query, titles)
          and is_tree_of(result.allocations, result.titles, query, titles)
          and reads_little(result, query, db.trees)
      }
    }
  }

  claim if succeeds {
    result.probes <= result.titles.size * (query.variety.fields.size + 1) + 1
  }

  reads_before = db.file.reads
  var prober = Prober.new(edit db, query), chosen = List<Title>()
  var selection = Selection.new(query.variety.fields.size, query.count, query.skip)
  while not selection.is_finished() {
    invariant prober.plan.query == query and chosen.size == selection.chosen.size
    invariant every contents: Contents {
      every titles: List<Title> {
        if db.file.holds(contents) and catalog.has_titles(db.trees, contents, titles) {
          prober.can_find(titles, contents)
            and is_on_course(selection, chosen, prober.plan, titles)
            and is_even_throughout(chosen, query, titles)
            and (if query.filter.values.is_empty() { prober.entries_read == chosen.size })
            and prober.has_paid_for(
              db.file.reads - reads_before,
              prober.entries_read + selection.probes,
            )
        }
      }
    }

    probe = selection.next_probe()
    spec chosen_before = chosen
    answer = if query.is_best_first {
      prober.answer_by_score(edit db.file, probe)
    } else {
      prober.answer_by_name(edit db.file, probe)
    }

    if answer is some(found) { chosen.push(prober.plan.layout.title_of(found.entry)) }
    selection.record(answer?.address)
    proof stays_even_throughout(selection, chosen, chosen_before, prober.plan)
  }

  proof spread.has_few_probes(selection)
  prove every titles: List<Title> {
    if is_on_course(selection, chosen, prober.plan, titles) { is_full(chosen, query, titles) }
  } by {
    ends_full(selection, chosen, prober.plan, titles)
  }

  allocations = allocations_below(selection.root, query, prober.plan)
  proof root_is_described(allocations, selection, chosen, prober.plan)

  chosen.remove_range(0, min(query.skip, chosen.size))
  Outcome {
    titles: chosen,
    allocations,
    probes: selection.probes,
    entries_read: prober.entries_read,
    nodes_read: db.file.reads - reads_before,
    index: if prober.source is :stored(_) { prober.plan.layout.columns } else { none },
  }
}

fn allocations_below(parent: Branch, query: Query, used_plan: Plan) -> List<Allocation> {
  proved require used_plan.query == query
  claim are_copies(result, parent, used_plan)

  field = query.variety.fields.get(parent.level) else return []
  var allocations = List<Allocation>()
  for branch in parent.children {
    if branch.shown == 0 { continue }

    allocations.push(Allocation {
      field,
      value: used_plan.label(parent.level, branch.name),
      places: branch.shown,
      ran_out: branch.is_exhausted(),
      branches: allocations_below(branch, query, used_plan),
    })
  }

  allocations
}

// An index in the store, or one that was made in memory for this query because none there fitted.
type Source = stored(Tree) | temporary(List<Entry>)

type Prober {
  plan: Plan,
  source: Source,
  minutes: Span,
  entries_read: Int = 0,
  rankings: Map<Probe, Ranking> = Map(),  // Each is kept under the next probe of its branch.
}
  claim @minutes == @plan.query.filter.minutes

fn Prober.new(edit db: Store, query: Query) -> Prober {
  claim db.file.follows(old db.file) and identical(db.trees, old db.trees)
  claim if succeeds { result.plan.query == query and result.entries_read == 0 }
  claim if succeeds and result.source is :stored(index_tree) {
    db.file.reads == old db.file.reads and db.trees.get(result.plan.layout.text()) == index_tree
  }

  claim every contents: Contents {
    every titles: List<Title> {
      if succeeds and db.file.holds(contents) and catalog.has_titles(db.trees, contents, titles) {
        result.can_find(titles, contents)
      }
    }
  }

  minutes = query.filter.minutes
  if Plan.best(query, catalog.indexes(db)) is some(best) {
    return Prober { plan: best, source: :stored(catalog.index_tree(db, best.layout)), minutes }
  }

  fitted = Plan.of(query, Index.starting_with(query.variety))
    else panic("an index fits the order that it starts with")
  var entries = catalog.entries_for(edit db, fitted.layout, entry => {
    minutes.has(entry.measure) and fitted.jump_from(entry.key) is none
  })

  entries.sort_by(entry => entry.key[..])
  Prober { plan: fitted, source: :temporary(entries), minutes }
}

fn Prober.answer_by_name(edit self, edit file: NodeFile, probe: Probe) -> Answer? {
  claim file.follows(old file) and identical(@plan, old @plan) and identical(@source, old @source)
  claim every contents: Contents {
    every titles: List<Title> {
      if succeeds
          and file.holds(contents)
          and @can_find(titles, contents)
          and not @plan.query.is_best_first
          and ranks.can_be_asked(probe, @plan, titles) {
        ranks.is_answer(result, probe, @plan, titles)
          and (if @plan.query.filter.values.is_empty() {
            @entries_read == old @entries_read + Int(result is not none)
          })
          and @has_paid_for(file.reads - old file.reads, @entries_read - old @entries_read + 1)
      }
    }
  }

  covered = keys_covered(probe)
  first = @first_match(edit file, covered)
  spec found = first
  answer: Answer? = if take first is some(entry) {
    Answer { address: @plan.address_of(entry.key), entry }
  } else {
    none
  }

  proof answers_by_name(answer, found, probe, covered, @plan)
  answer
}

fn Prober.answer_by_score(edit self, edit file: NodeFile, probe: Probe) -> Answer? {
  claim file.follows(old file) and identical(@plan, old @plan) and identical(@source, old @source)
  claim every contents: Contents {
    every titles: List<Title> {
      if succeeds
          and file.holds(contents)
          and @can_find(titles, contents)
          and (old self).can_rank(titles, contents)
          and ranks.can_be_asked(probe, @plan, titles) {
        ranks.is_answer(result, probe, @plan, titles) and @can_rank(titles, contents)
      }
    }
  }

  var children = @rankings.swap_remove(probe) else @new_ranking(probe)
  answer = try children.answer(edit file, @plan, probe, edit @entries_read)
  @rankings[Probe { ..probe, after: answer.address[probe.within.size] }] = children
  answer
}

fn Prober.new_ranking(self, probe: Probe) -> Ranking {
  claim every contents: Contents {
    every titles: List<Title> {
      if @can_find(titles, contents)
          and @plan.query.is_best_first
          and has_unique_ids(titles)
          and ranks.can_be_asked(probe, @plan, titles) {
        result.is_ready_for(probe, @plan, titles, contents)
      }
    }
  } by {
    ranking.starts_ready(result, probe, @plan, titles, contents)
  }

  branch = keys_covered(Probe { ..probe, after: none })
  first = @leads_in(branch)
  Ranking.new(@plan, probe.within.size, branch, @minutes, first)
}

fn Prober.leads_in(self, keys: KeyRange) -> List<Lead> {
  claim every contents: Contents {
    every titles: List<Title> {
      if @can_find(titles, contents) {
        ranking.are_first_leads(result, keys, @plan, titles, contents)
      }
    }
  } by {
    ranking.lead_to_titles(result, @source.entries(contents), keys, @plan, titles, contents)
  }

  match @source {
    :stored(index_tree) => leads.to_subtrees([index_tree.root else return []], keys, @minutes)
    :temporary(entries) => leads.to_entries(entries, keys, @minutes)
  }
}

fn Prober.first_match(edit self, edit file: NodeFile, covered: KeyRange) -> Entry? {
  claim file.follows(old file) and identical(@plan, old @plan) and identical(@source, old @source)
  claim every contents: Contents {
    every titles: List<Title> {
      if succeeds and file.holds(contents) and @can_find(titles, contents) {
        is_first_match(result, @plan, titles, covered)
          and (if @plan.query.filter.values.is_empty() {
            @entries_read == old @entries_read + Int(result is not none)
          })
          and @has_paid_for(file.reads - old file.reads, @entries_read - old @entries_read + 1)
      }
    }
  }

  var remaining = covered
  while remaining.start < remaining.end {
    invariant file.follows(old file)
      and identical(@plan, old @plan)
      and identical(@source, old @source)
    invariant remaining.end == covered.end
    invariant every contents: Contents {
      every titles: List<Title> {
        if file.holds(contents) and @can_find(titles, contents) {
          (if @plan.query.filter.values.is_empty() { @entries_read == old @entries_read })
            and @has_paid_for(file.reads - old file.reads, @entries_read - old @entries_read)
            and covered.start <= remaining.start
            and every title in titles {
              if @plan.query.filter.matches(title) {
                not (covered.start <= @plan.layout.key_for(title) < remaining.start)
              }
            }
        }
      }
    }

    entry = try @seek(edit file, remaining)
    @entries_read += 1
    remaining.start = @plan.jump_from(entry.key) else return entry
  }

  none
}

fn Prober.seek(self, edit file: NodeFile, keys: KeyRange) -> Entry? {
  match @source {
    :stored(index_tree) => index_tree.seek(edit file, keys, @minutes)
    :temporary(entries) => tree.seek_in(entries, keys, @minutes)
  }
}

// It has only matches, none twice, and either as many as were asked for or else all of them.
pub spec fn is_full(chosen: [Title], query: Query, titles: [Title]) -> Bool {
  (every title in chosen { titles.has(title) and query.filter.matches(title) })
    and (every j in 0..chosen.size {
      every i in 0..j { chosen[i].id != chosen[j].id }
    })
    and chosen.size <= query.count
    and (chosen.size == query.count or every title in titles {
      if query.filter.matches(title) { chosen.has(title) }
    })
}

// With no filter on a field, it lands only on the titles that it returns. With one limit at most on
// their length, each landing and each probe reads no more than two paths down its index.
pub spec fn reads_little(outcome: Outcome, query: Query, trees: Map<Text, Tree>) -> Bool {
  (if query.filter.values.is_empty() { outcome.entries_read == outcome.titles.size })
    and if outcome.index is not none and is_open_ended(query.filter.minutes) {
      any layout: Index {
        outcome.index == layout.columns
          and trees.get(layout.text()) is some(stored)
          and outcome.nodes_read <= 2 * stored.levels() * (outcome.entries_read + outcome.probes)
      }
    }
}

spec fn is_open_ended(minutes: Span) -> Bool { minutes.low <= 0 or minutes.high == Int.max_value() }

// The places of the branch at this depth that `title` belongs in.
pub spec fn places(chosen: [Title], query: Query, title: Title, depth: Int) -> Int {
  chosen.count(other => query.is_same_branch(other, title, depth))
}

// No branch has two more places than a sibling that still has an unused match.
pub spec fn is_even(chosen: [Title], query: Query, titles: [Title]) -> Bool {
  every unused in titles {
    every other in chosen {
      every depth in 0..query.variety.fields.size {
        if query.filter.matches(unused)
            and not chosen.has(unused)
            and query.is_same_branch(unused, other, depth) {
          places(chosen, query, other, depth + 1) < places(chosen, query, unused, depth + 1) + 2
        }
      }
    }
  }
}

// The whole list is even, and so is any start of it.
pub spec fn is_even_throughout(chosen: [Title], query: Query, titles: [Title]) -> Bool {
  every size in 0..=chosen.size { is_even(chosen[..size], query, titles) }
}

// Whether the tree of allocations has just the branches of the chosen titles, with their places.
pub spec fn is_tree_of(
  allocations: [Allocation],
  chosen: [Title],
  query: Query,
  titles: [Title],
) -> Bool {
  (if chosen.is_empty() { allocations.is_empty() })
    and every member in chosen { are_below(allocations, member, 0, chosen, query, titles) }
}

// Whether these are the allocations below the branch at this depth that `member` is in.
spec fn are_below(
  allocations: [Allocation],
  member: Title,
  depth: Int,
  chosen: [Title],
  query: Query,
  titles: [Title],
) -> Bool {
  decreases query.variety.fields.size - depth

  field = query.variety.fields.get(depth) else return allocations.is_empty()
  (every title in chosen {
    if query.is_same_branch(title, member, depth) {
      any branch in allocations { branch.value == title.value_of(field) }
    }
  })
    and (every j in 0..allocations.size {
      every i in 0..j { allocations[i].value != allocations[j].value }
    })
    and every branch in allocations {
      branch.field == field and any title in chosen {
        query.is_same_branch(title, member, depth)
          and branch.value == title.value_of(field)
          and branch.places == places(chosen, query, title, depth + 1)
          and (if branch.ran_out { has_whole_branch(chosen, query, titles, title, depth + 1) })
          and are_below(branch.branches, title, depth + 1, chosen, query, titles)
      }
    }
}

spec fn has_whole_branch(
  chosen: [Title],
  query: Query,
  titles: [Title],
  member: Title,
  depth: Int,
) -> Bool {
  every title in titles {
    if query.filter.matches(title) and query.is_same_branch(title, member, depth) {
      chosen.has(title)
    }
  }
}
