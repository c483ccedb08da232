// What a sound link says of its subtree.
part of nodes

// A subtree's entries are those of its node's items.
pub proof fn opens_to(link: Link, contents: Contents, node: Node) {
  require link.is_sound(contents) and contents.get(link.offset) == node
  claim if node is :leaf(entries) { link.entries(contents) == entries }
  claim if node is :inner(children) {
    children.size > 0
      and link.summary.first_key == children[0].summary.first_key
      and link.entries(contents) == entries_below(children, contents)
      and every child in children {
        child.is_sound(contents) and child.summary.height == link.summary.height - 1
      }
  }

  if node is :inner(children) { are_all_lower(link.summary.height, children, contents) }
}

proof fn are_all_lower(height: Size, links: [Link], contents: Contents) {
  require every link in links { link.summary.height < height }
  claim entries_lower_than(height, links, contents) == entries_below(links, contents)

  if links.size > 0 { are_all_lower(height, links[..links.size - 1], contents) }
}

pub proof fn splits_at(links: [Link], contents: Contents, at: Int) {
  require 0 <= at < links.size
  claim entries_below(links[..at + 1], contents)
    == entries_below(links[..at], contents) + links[at].entries(contents)
  claim entries_below(links, contents)
    == entries_below(links[..at + 1], contents) + entries_below(links[at + 1..], contents)
}

pub proof fn has_entries_of_each(links: [Link], contents: Contents) {
  claim every entry in entries_below(links, contents) {
    any link in links { link.entries(contents).has(entry) }
  }

  claim every link in links {
    every entry in link.entries(contents) { entries_below(links, contents).has(entry) }
  }
}

pub proof fn summary_is_right(link: Link, contents: Contents) {
  require link.is_sound(contents)
  decreases link.summary.height
  claim link.entries(contents).size > 0 and link.entries(contents)[0].key == link.summary.first_key
  claim every entry in link.entries(contents) { link.summary.measures.has(entry.measure) }

  if contents.get(link.offset) is some(node) {
    opens_to(link, contents, node)
    if node is :inner(children) {
      summary_is_right(children[0], contents)
      splits_at(children, contents, 0)
      prove every child in children {
        every entry in child.entries(contents) { link.summary.measures.has(entry.measure) }
      } by {
        summary_is_right(child, contents)
      }
    }
  }
}

pub proof fn peaks_cover_scores(link: Link, contents: Contents) {
  require link.is_sound(contents)
  decreases link.summary.height
  claim every entry in link.entries(contents) {
    peaks.covers(link.summary.peaks, entry.measure, entry.score)
  }

  if contents.get(link.offset) is some(node) {
    if node is :inner(children) {
      prove every child in children {
        every entry in child.entries(contents) {
          peaks.covers(link.summary.peaks, entry.measure, entry.score)
        }
      } by {
        peaks_cover_scores(child, contents)
      }
    }
  }
}

pub proof fn summary_is_tight(link: Link, contents: Contents) {
  require link.is_sound(contents)
  decreases link.summary.height
  claim any entry in link.entries(contents) { entry.measure == link.summary.measures.low }
  claim any entry in link.entries(contents) { entry.measure == link.summary.measures.high }

  if contents.get(link.offset) is some(node) {
    opens_to(link, contents, node)
    if node is :inner(children) {
      has_entries_of_each(children, contents)
      if children.first_where(child => child.summary.measures.low == link.summary.measures.low)
          is some(lowest) {
        summary_is_tight(lowest, contents)
      }

      if children.first_where(child => child.summary.measures.high == link.summary.measures.high)
          is some(highest) {
        summary_is_tight(highest, contents)
      }
    }
  }
}

// Like `keys_rise`, but for a row of sound subtrees. Each one's keys rise from its own first key,
// and stay below those of the subtrees after it.
pub spec fn subtrees_rise(links: [Link], contents: Contents) -> Bool {
  (every link in links {
    link.is_sound(contents) and keys_rise(link.entries(contents))
  })
    and (every link in links {
      every entry in link.entries(contents) { link.summary.first_key <= entry.key }
    })
    and every j in 0..links.size {
      every i in 0..j {
        links[i].summary.first_key < links[j].summary.first_key
          and every entry in links[i].entries(contents) { entry.key < links[j].summary.first_key }
      }
    }
}

pub proof fn children_rise(links: [Link], contents: Contents) {
  require keys_rise(entries_below(links, contents))
  require every link in links { link.is_sound(contents) }
  claim subtrees_rise(links, contents)

  if links.size > 0 {
    last = links.size - 1
    children_rise(links[..last], contents)
    summary_is_right(links[last], contents)
    prove every i in 0..last {
      links[i].summary.first_key < links[last].summary.first_key
        and every entry in links[i].entries(contents) { entry.key < links[last].summary.first_key }
    } by {
      summary_is_right(links[i], contents)
    }
  }
}
