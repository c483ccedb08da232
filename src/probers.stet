// Answers a Selection's probes from an index.
part proofs/probers

import ./best_first { Frontier }
import ./catalog
import ./feature { Sides }
import ./index { Index }
import ./leads { Lead }
import ./nodes { Contents, Entry, NodeFile }
import ./plans { Plan, Query, keys_covered, keys_within }
import ./ranks { Answer, address_for, has_names, tied_rank }
import ./rules { is_open_ended, lands_only_on, most_seeks }
import ./spread { Probe }
import ./store { Store }
import ./titles { Title }
import ./tree { KeyRange, Tree }

// An index in the store, or one that was made in memory for this query because none there fitted.
pub type Source = stored(Tree) | temporary(List<Entry>)

pub type Prober {
  pub readonly plan: Plan,
  pub readonly source: Source,
  is_best_first: Bool,  // Only proofs can see the plan's query.
  featured: Answer?,
  pub readonly entries_read: Int = 0,
  uncounted_reads: Int,  // The file's reads from before the search, and for the featured title.
  frontiers: Map<Probe, Frontier> = Map(),  // Each is kept under the next probe of its branch.
}
  claim @is_best_first == @plan.query.is_best_first

pub fn Prober.new(edit db: Store, query: Query) -> Prober {
  claim db.file.follows(old db.file) and identical(db.trees, old db.trees)
  claim if succeeds { result.plan.query == query and result.entries_read == 0 }
  claim if succeeds {
    result.has_source_in(db.trees) and result.has_read_little(db.file, 0, 0)
  }

  claim every contents: Contents {
    every titles: List<Title> {
      if succeeds and db.file.holds(contents) and catalog.has_titles(db.trees, contents, titles) {
        result.is_ready(titles, contents)
      }
    }
  }

  reads_at_start = db.file.reads
  (plan, source) = choose_source(edit db, query)
  nodes_scanned = db.file.reads - reads_at_start
  featured = feature.find(edit db, query, plan)
  Prober {
    plan,
    source,
    is_best_first: query.is_best_first,
    featured,
    uncounted_reads: db.file.reads - nodes_scanned,
  }
}

fn choose_source(edit db: Store, query: Query) -> (Plan, Source) {
  if Plan.best(query, catalog.indexes(db)) is some(plan) {
    index_tree = catalog.index_tree(db, plan.layout)
    return (plan, :stored(index_tree))
  }

  plan = Plan.of(query, Index.starting_with(query.variety))
    else panic("an index fits the order that it starts with")
  var entries = catalog.entries_for(edit db, plan.layout, entry => {
    plan.minutes.has(entry.measure) and plan.jump_from(entry.key) is none
  })

  entries.sort_by(entry => entry.key[..])
  (plan, :temporary(entries))
}

// Counts the nodes of its index, or those of the titles if it had to make one.
pub fn Prober.nodes_read(self, file: NodeFile) -> Int { file.reads - @uncounted_reads }

// Returns the first match that the probe asks for.
pub fn Prober.answer(edit self, edit file: NodeFile, probe: Probe) -> Answer? {
  claim file.follows(old file) and @has_same_search(old self)
  claim every contents: Contents {
    every titles: List<Title> {
      if succeeds and file.holds(contents) and (old self).can_answer(probe, titles, contents) {
        ranks.is_answer(result, probe, @plan, titles)
          and @is_ready(titles, contents)
          and @was_cheap(result is not none, old self, file.reads - old file.reads)
      }
    }
  }

  if @featured is some(featured) and probe.covers(featured.address) {
    proof feature.is_first_answer(featured, probe, @plan)
    featured
  } else if @is_best_first {
    @answer_by_score(edit file, probe)
  } else {
    @answer_by_name(edit file, probe)
  }
}

fn Prober.answer_by_name(edit self, edit file: NodeFile, probe: Probe) -> Answer? {
  proved require not @is_best_first and not feature.is_asked_for(@featured, probe)
  claim file.follows(old file) and @has_same_search(old self)
  claim every contents: Contents {
    every titles: List<Title> {
      if succeeds and file.holds(contents) and (old self).can_answer(probe, titles, contents) {
        ranks.is_answer(result, probe, @plan, titles)
          and @was_cheap(result is not none, old self, file.reads - old file.reads)
      }
    }
  }

  entry = try @first_asked_for(edit file, probe)
  answer = Answer.new(entry, @plan, probe.within, tied_rank)
  proof answers_by_name(answer, probe, @plan)
  answer
}

fn Prober.first_asked_for(edit self, edit file: NodeFile, probe: Probe) -> Entry? {
  proved require not @is_best_first and not feature.is_asked_for(@featured, probe)
  claim file.follows(old file) and @has_same_search(old self)
  claim every contents: Contents {
    every titles: List<Title> {
      if succeeds and file.holds(contents) and (old self).can_answer(probe, titles, contents) {
        is_first_asked_for(result, probe, @plan, titles)
          and @was_cheap(result is not none, old self, file.reads - old file.reads)
      }
    }
  }

  if @featured is some(featured) {
    Sides { before, after } = feature.keys_beside(featured, probe, @plan)
    return @first_match(edit file, before) else @first_match(edit file, after)
  }

  covered = keys_covered(probe)
  proof ranks.asks_by_key(probe, covered, none, @plan)
  @first_match(edit file, covered)
}

fn Prober.first_match(edit self, edit file: NodeFile, take covered: KeyRange) -> Entry? {
  claim file.follows(old file) and @has_same_search(old self)
  claim every contents: Contents {
    every titles: List<Title> {
      if succeeds and file.holds(contents) and @can_find(titles, contents) {
        is_first_match(result, @plan, titles, old covered)
          and (if @plan.query.filter.values.is_empty() {
            @entries_read == old @entries_read + Int(result is not none)
          })
          and @has_paid_for(file.reads - old file.reads, @entries_read - old @entries_read + 1)
      }
    }
  }

  var remaining = covered
  while remaining.start < remaining.end {
    invariant file.follows(old file) and @has_same_search(old self)
    invariant remaining.end == old covered.end
    invariant every contents: Contents {
      every titles: List<Title> {
        if file.holds(contents) and @can_find(titles, contents) {
          (if @plan.query.filter.values.is_empty() { @entries_read == old @entries_read })
            and @has_paid_for(file.reads - old file.reads, @entries_read - old @entries_read)
            and old covered.start <= remaining.start
            and every title in titles {
              if @plan.query.filter.matches(title) {
                not (old covered.start <= @plan.layout.key_for(title) < remaining.start)
              }
            }
        }
      }
    }

    entry = try @seek(edit file, remaining)
    @entries_read += 1
    remaining.start = @plan.jump_from(entry.key) else return entry
  }

  none
}

fn Prober.seek(self, edit file: NodeFile, keys: KeyRange) -> Entry? {
  match @source {
    :stored(index_tree) => index_tree.seek(edit file, keys, @plan.minutes)
    :temporary(entries) => tree.seek_in(entries, keys, @plan.minutes)
  }
}

fn Prober.answer_by_score(edit self, edit file: NodeFile, probe: Probe) -> Answer? {
  proved require @is_best_first and not feature.is_asked_for(@featured, probe)
  claim file.follows(old file) and @has_same_search(old self)
  claim every contents: Contents {
    every titles: List<Title> {
      if succeeds and file.holds(contents) and (old self).can_answer(probe, titles, contents) {
        ranks.is_answer(result, probe, @plan, titles) and @has_ready_frontiers(titles, contents)
      }
    }
  }

  var frontier = @frontiers.swap_remove(probe) else @new_frontier(probe)
  answer = try frontier.answer(edit file, @plan, probe, edit @entries_read)
  @frontiers[Probe { ..probe, after: answer.address[probe.within.size] }] = frontier
  answer
}

fn Prober.new_frontier(self, probe: Probe) -> Frontier {
  proved require @is_best_first and not feature.is_asked_for(@featured, probe)
  claim every contents: Contents {
    every titles: List<Title> {
      if @can_answer(probe, titles, contents) {
        result.is_ready_for(probe, @plan, titles, contents)
      }
    }
  }

  branch = keys_within(probe.within)
  first = @leads_in(branch)
  featured_child = @featured.map(featured => feature.child_prefix(featured, probe, @plan))
  frontier = Frontier.new(@plan, probe.within.size, branch, first, left_out: featured_child)
  prove every contents: Contents {
    every titles: List<Title> {
      if @can_answer(probe, titles, contents) {
        frontier.is_ready_for(probe, @plan, titles, contents)
      }
    }
  } by {
    best_first.starts_ready(frontier, probe, featured_child, @plan, titles, contents)
  }

  frontier
}

fn Prober.leads_in(self, keys: KeyRange) -> List<Lead> {
  claim every contents: Contents {
    every titles: List<Title> {
      if @can_find(titles, contents) {
        best_first.are_first_leads(result, keys, @plan, titles, contents)
      }
    }
  } by {
    best_first.lead_to_titles(result, @source.entries(contents), keys, @plan, titles, contents)
  }

  match @source {
    :stored(index_tree) => leads.to_tree(index_tree, keys, @plan.minutes)
    :temporary(entries) => leads.to_entries(entries, keys, @plan.minutes)
  }
}
