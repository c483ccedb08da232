// The executor, which answers a Selection's probes from an index.
import json { Json }
import ./catalog
import ./index { Index }
import ./nodes { Entry, NodeFile, Span }
import ./plan { Plan, Query, keys_covered }
import ./spread { Branch, Probe, Selection }
import ./store { Store }
import ./titles { Field, Title }
import ./tree { KeyRange, Tree }

// A branch and its places. One that ran out had no match for a further place that it was offered.
pub data Allocation {
  field: Field,
  value: Text,
  places: Int,
  ran_out: Bool,
  branches: List<Allocation>,
}

pub data Outcome {
  titles: List<Title>,  // In the order that they got their places.
  allocations: List<Allocation>,
  probes: Int,
  entries_read: Int,  // The entries that probes landed on, including those that the filter refused.
  nodes_read: Int,
  index: List<Field>?,  // It's none if no index fitted, so that every title had to be read.
}

pub Outcome is Json { writes_null = true }

pub fn run(edit db: Store, query: Query) -> Outcome {
  reads_before = db.file.reads
  var prober = Prober.new(edit db, query), chosen = List<Title>()
  var selection = Selection.new(query.variety.fields.size, query.count)
  while not selection.is_finished() {
    answer = prober.first_match(edit db.file, selection.next_probe())
    selection.record(answer.map(entry => prober.plan.address_of(entry.key)))
    if answer is some(entry) { chosen.push(prober.plan.layout.title_of(entry)) }
  }

  Outcome {
    titles: chosen,
    allocations: allocations_below(selection.root, query, prober.plan),
    probes: selection.probes,
    entries_read: prober.entries_read,
    nodes_read: db.file.reads - reads_before,
    index: if prober.source is :stored(_) { prober.plan.layout.columns } else { none },
  }
}

fn allocations_below(parent: Branch, query: Query, used_plan: Plan) -> List<Allocation> {
  field = query.variety.fields.get(parent.level) else return []
  parent.children.map(branch => Allocation {
    field,
    value: used_plan.label(parent.level, branch.name),
    places: branch.places,
    ran_out: branch.is_exhausted(),
    branches: allocations_below(branch, query, used_plan),
  })
}

// An index in the store, or one that was made in memory for this query because none there fitted.
type Source = stored(Tree) | temporary(List<Entry>)

type Prober { plan: Plan, source: Source, minutes: Span, entries_read: Int = 0 }

fn Prober.new(edit db: Store, query: Query) -> Prober {
  minutes = query.filter.minutes
  if Plan.best(query, catalog.indexes(db)) is some(best) {
    return Prober { plan: best, source: :stored(catalog.index_tree(db, best.layout)), minutes }
  }

  fitted = Plan.of(query, Index.starting_with(query.variety))
    else panic("an index fits the order that it starts with")
  var entries = catalog.entries_for(edit db, fitted.layout, entry => {
    minutes.has(entry.measure) and fitted.jump_from(entry.key) is none
  })

  entries.sort_by(entry => entry.key[..])
  Prober { plan: fitted, source: :temporary(entries), minutes }
}

fn Prober.first_match(edit self, edit file: NodeFile, probe: Probe) -> Entry? {
  var remaining = keys_covered(probe)
  while remaining.start < remaining.end {
    entry = try @seek(edit file, remaining)
    @entries_read += 1
    remaining.start = @plan.jump_from(entry.key) else return entry
  }

  none
}

fn Prober.seek(self, edit file: NodeFile, keys: KeyRange) -> Entry? {
  match @source {
    :stored(index_tree) => index_tree.seek(edit file, keys, @minutes)
    :temporary(entries) => tree.seek_in(entries, keys, @minutes)
  }
}
