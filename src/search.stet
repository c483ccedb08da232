// The search loop: a Selection asks for probes, and a Prober answers them from an index. The rules
// that it keeps are in rules.stet.
part proofs/search

import ./catalog
import ./index { Index }
import ./nodes { Contents }
import ./outcomes { Allocation, Outcome, allocations_below, are_copies, shown_positions }
import ./plans { Plan, Query }
import ./probers { Prober }
import ./ranks { Answer, address_for, has_earlier_turn }
import ./rules {
  are_below, has_whole_branch, is_ahead, is_even, is_even_throughout, is_full, is_in_turn,
  is_in_turn_throughout, is_tree_of, keeps_rules, places,
}
import ./spread { Address, Branch, Probe, Selection, page_of }
import ./store { Store }
import ./titles { Title }

pub fn run(edit db: Store, query: Query) -> Outcome {
  // The rules of SPEC.md, for a sound catalog of any titles in a file that keeps its nodes.
  claim every contents: Contents {
    every titles: List<Title> {
      if succeeds and db.file.holds(contents) and catalog.has_titles(db.trees, contents, titles) {
        any listed: List<Title> {
          any layout: Index { keeps_rules(result, listed, layout, query, titles, db.trees) }
        }
      }
    }
  }

  claim if succeeds {
    result.probes <= (query.skip + result.titles.size) * (query.variety.fields.size + 1) + 1
  }

  var prober = Prober.new(edit db, query), chosen = List<Title>()
  var selection = Selection.new(query.variety.fields.size, query.count, query.skip)
  while not selection.is_finished() {
    invariant prober.plan.query == query and chosen.size == selection.chosen.size
    invariant every contents: Contents {
      every titles: List<Title> {
        if db.file.holds(contents) and catalog.has_titles(db.trees, contents, titles) {
          prober.is_ready(titles, contents)
            and prober.has_read_little(db.file, chosen.size, selection.probes)
            and is_on_course(selection, chosen, prober.plan, titles)
            and is_even_throughout(chosen, query, titles)
            and is_in_turn_throughout(chosen, query, prober.plan.layout, titles)
        }
      }
    }

    probe = selection.next_probe()
    spec (before, chosen_before) = (selection, chosen)
    proof asks_of_a_match(selection, chosen, prober.plan, probe)
    answer = prober.answer(edit db.file, probe)
    spec given = answer
    if take answer is some(Answer { entry, address }) {
      chosen.push(prober.plan.layout.title_of(entry))
      selection.record(address)
    } else {
      selection.record(none)
    }

    prove every titles: List<Title> {
      if is_on_course(before, chosen_before, prober.plan, titles)
          and ranks.is_answer(given, probe, prober.plan, titles) {
        is_on_course(selection, chosen, prober.plan, titles)
      }
    }

    proof stays_even_throughout(selection, chosen, chosen_before, prober.plan)
    proof stays_in_turn_throughout(selection, chosen, chosen_before, prober.plan)
  }

  proof spread.has_few_probes(selection)
  prove every titles: List<Title> {
    if is_on_course(selection, chosen, prober.plan, titles) { is_full(chosen, query, titles) }
  } by {
    ends_full(selection, chosen, prober.plan, titles)
  }

  allocations = allocations_below(selection.root, query, prober.plan)
  proof root_is_described(allocations, selection, chosen, prober.plan)

  spec (all_chosen, used_layout) = (chosen, prober.plan.layout)
  chosen.remove_range(0, min(query.skip, chosen.size))
  outcome = Outcome {
    titles: chosen,
    allocations,
    probes: selection.probes,
    entries_read: prober.entries_read,
    nodes_read: prober.nodes_read(db.file),
    index: if prober.source is :stored(_) { prober.plan.layout.columns } else { none },
  }

  prove every contents: Contents {
    every titles: List<Title> {
      if db.file.holds(contents) and catalog.has_titles(db.trees, contents, titles) {
        keeps_rules(outcome, all_chosen, used_layout, query, titles, db.trees)
      }
    }
  }

  outcome
}
