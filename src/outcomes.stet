// What a search returns: a page of titles, its tree of allocations and what it cost.
import json { Json }
import ./plans { Plan, Query }
import ./spread { Branch }
import ./titles { Field, Title }

// A branch and its places on the page. One that ran out had no match for a further place that it
// was offered.
pub data Allocation {
  field: Field,
  value: Text,
  places: Int,
  ran_out: Bool,
  branches: List<Allocation>,
}

pub data Outcome {
  titles: List<Title>,  // The page, in the order that they got their places.
  allocations: List<Allocation>,
  probes: Int,
  entries_read: Int,  // The entries that probes landed on, including those that the filter refused.
  nodes_read: Int,
  index: List<Field>?,  // It's none if no index fitted, so that every title had to be read.
}

pub Outcome is Json { writes_null = true }

pub fn allocations_below(parent: Branch, query: Query, plan: Plan) -> List<Allocation> {
  proved require plan.query == query
  claim are_copies(result, parent, plan)

  field = query.variety.fields.get(parent.level) else return []
  var allocations = List<Allocation>()
  for done, branch in parent.children {
    invariant allocations.size == shown_positions(parent.children[..done]).size
    invariant every at, position in shown_positions(parent.children[..done]) {
      is_copy(allocations[at], parent.children[position], field, plan)
        and are_copies(allocations[at].branches, parent.children[position], plan)
    }

    if branch.shown == 0 { continue }

    allocations.push(Allocation {
      field,
      value: plan.label(parent.level, branch.name.piece),
      places: branch.shown,
      ran_out: branch.is_exhausted(),
      branches: allocations_below(branch, query, plan),
    })
  }

  allocations
}

// The positions of the children that have a place on the page.
pub spec fn shown_positions(children: [Branch]) -> [Int] {
  claim every at in result { 0 <= at < children.size and children[at].shown != 0 }
  claim every at, child in children { child.shown == 0 or result.has(at) }
  claim every j in 0..result.size {
    every i in 0..j { result[i] < result[j] }
  }

  last = children.last() else return []
  others = shown_positions(children[..children.size - 1])
  if last.shown == 0 { others } else { others + [children.size - 1] }
}

// Whether the allocations copy those children, with each name turned into its field's value.
pub spec fn are_copies(allocations: [Allocation], parent: Branch, plan: Plan) -> Bool {
  decreases parent.height

  field = plan.query.variety.fields.get(parent.level) else return allocations.is_empty()
  positions = shown_positions(parent.children)
  allocations.size == positions.size and every at, position in positions {
    is_copy(allocations[at], parent.children[position], field, plan)
      and are_copies(allocations[at].branches, parent.children[position], plan)
  }
}

spec fn is_copy(allocation: Allocation, child: Branch, field: Field, plan: Plan) -> Bool {
  allocation.field == field
    and allocation.places == child.shown
    and allocation.ran_out == child.is_exhausted()
    and plan.is_label(allocation.value, child.level - 1, child.name.piece)
}
