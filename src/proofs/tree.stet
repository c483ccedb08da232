// The lemmas behind tree's claims.
part of tree

proof fn has_measures_in_summary(link: Link) {
  claim every contents: Contents {
    if link.is_sound(contents) {
      every entry in link.entries(contents) { link.summary.measures.has(entry.measure) }
    }
  } by {
    if link.is_sound(contents) { nodes.summary_is_right(link, contents) }
  }
}

// Whether the node's items share out the link's entries, in order.
spec fn shares_out(link: Link, node: nodes.Node, contents: Contents) -> Bool {
  match node {
    :leaf(entries) => link.entries(contents) == entries
    :inner(children) => nodes.are_in_order(children, contents)
      and (every entry in link.entries(contents) {
        any child in children { child.entries(contents).has(entry) }
      })
      and every child in children {
        every entry in child.entries(contents) { link.entries(contents).has(entry) }
      }
  }
}

proof fn opens_in_order(link: Link, node: nodes.Node) {
  claim every contents: Contents {
    if is_searchable(link, contents) and contents.get(link.offset) == node {
      shares_out(link, node, contents)
    }
  } by {
    nodes.opens_to(link, contents, node)
    if node is :inner(children) {
      nodes.children_are_in_order(children, contents)
      nodes.has_entries_of_each(children, contents)
    }
  }
}
