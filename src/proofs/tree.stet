// The lemmas behind tree's claims.
part of tree

proof fn has_measures_in_summary(link: Link) {
  claim every contents: Contents {
    if link.is_sound(contents) {
      every entry in link.entries(contents) { link.summary.measures.has(entry.measure) }
    }
  } by {
    if link.is_sound(contents) { nodes.summary_is_right(link, contents) }
  }
}

// Whether the node's items share out the link's entries, in order.
spec fn shares_out(link: Link, node: nodes.Node, contents: Contents) -> Bool {
  match node {
    :leaf(entries) => link.entries(contents) == entries
    :inner(children) => nodes.are_in_order(children, contents)
      and (every entry in link.entries(contents) {
        any child in children { child.entries(contents).has(entry) }
      })
      and every child in children {
        every entry in child.entries(contents) { link.entries(contents).has(entry) }
      }
  }
}

proof fn opens_in_order(link: Link, node: nodes.Node) {
  claim every contents: Contents {
    if is_searchable(link, contents) and contents.get(link.offset) == node {
      shares_out(link, node, contents)
    }
  } by {
    nodes.opens_to(link, contents, node)
    if node is :inner(children) {
      nodes.children_are_in_order(children, contents)
      nodes.has_entries_of_each(children, contents)
    }
  }
}

proof fn has_one_key(key: [u8]) {
  claim every entry: Entry { (key <= entry.key < key + [0]) == (entry.key == key) } by {
    if key.is_prefix_of(entry.key) {
      less_past(entry.key, key + [0], key.size)
      less_past(
        entry.key[key.size..],
        [0],
        min(1, entry.key.size - key.size) * Int(entry.key.get(key.size) == 0),
      )
      less_past(entry.key, key, key.size)
    } else {
      shorter = min(key.size, entry.key.size)
      if entry.key[..shorter] == key[..shorter] {
        less_past(entry.key, key, shorter)
      } else {
        less_before(entry.key, key, shorter)
        less_before(entry.key, key + [0], shorter)
      }
    }
  }
}

proof fn unstacks(stack: [Link], top: Link, node: nodes.Node) {
  claim every contents: Contents {
    if top.is_sound(contents) and contents.get(top.offset) == node {
      whole = nodes.entries_below((stack + [top]).reversed(), contents)
      match node {
        :leaf(entries) => whole == entries + nodes.entries_below(stack.reversed(), contents)
        :inner(children) => whole
            == nodes.entries_below((stack + children.reversed()).reversed(), contents)
          and every child in children { child.is_sound(contents) }
      }
    }
  } by {
    nodes.opens_to(top, contents, node)
    prove (stack + [top]).reversed() == [top] + stack.reversed()
    if node is :inner(children) {
      prove (stack + children.reversed()).reversed() == children + stack.reversed()
    }
  }
}
