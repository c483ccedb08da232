// The featured title, which is found by its id and not through the index.
//
// Every name in its address has the lowest rank. So it answers the first probe, and its branches
// have the first turn in every round. The index still has it in its usual place, so a later probe
// has to pass over the child that it's in.
import ./catalog
import ./plan { Plan, Query, featured_rank }
import ./ranks { Answer }
import ./spread { Probe }
import ./store { Store }

// Returns none unless the query names a title, and that title is a match.
pub fn find(edit db: Store, query: Query, used: Plan) -> Answer? {
  title = try catalog.find(edit db, try query.featured_id)
  entry = try used.layout.entry_for(title)
  if not (query.filter.minutes.has(entry.measure) and used.jump_from(entry.key) is none) {
    return none
  }

  Answer { address: used.address_of(entry.key).map(name => (featured_rank, name.1)), entry }
}

// Returns the prefix of the featured title's branch, at the level of the probe's children.
pub fn child_to_pass(featured: Answer?, probe: Probe, used: Plan) -> List<u8>? {
  used.prefix_of((try featured).entry.key, probe.within.size + 1)
}
