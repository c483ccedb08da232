// The pieces of a tree that a search for high scores has yet to look at.
import ./nodes { Contents, Entry, Link, NodeFile, Span }
import ./peaks
import ./tree { KeyRange, Tree }

// A lead is only about the entries that are sought, which have their keys in one range and their
// measures in one span.
pub type Lead = entry(Entry) | subtree(Subtree)

// Its sought entries have keys below `end`, and none scores over `score_limit`.
pub data Subtree { link: Link, end: List<u8>, score_limit: Size }

pub fn Lead.score(self) -> Size {
  match self {
    :entry(entry) => entry.score
    :subtree(subtree) => subtree.score_limit
  }
}

pub fn Lead.first_key(self) -> [u8] {
  match self {
    :entry(entry) => entry.key
    :subtree(subtree) => subtree.link.summary.first_key
  }
}

// A tie goes to the first key, so equal scores lead straight down to one leaf.
pub fn goes_before(a: Lead, b: Lead) -> Bool {
  a.score() > b.score() or (a.score() == b.score() and a.first_key() < b.first_key())
}

// The entries have to be sorted by key.
pub fn to_entries(entries: [Entry], keys: KeyRange, measures: Span) -> List<Lead> {
  claim if nodes.keys_never_fall(entries) { are_just(result, entries, keys, measures) }

  var found = List<Lead>()
  first = entries.partition_point(entry => entry.key < keys.start)
  for at in first..entries.size {
    entry = entries[at]
    if entry.key >= keys.end { break }
    if measures.has(entry.measure) { found.push(:entry(entry)) }
  }

  found
}

pub fn to_tree(whole: Tree, keys: KeyRange, measures: Span) -> List<Lead> {
  claim every contents: Contents {
    if whole.is_sound(contents) {
      are_for(result, whole.entries(contents), keys, measures, contents)
    }
  }

  links: List<Link> = [whole.root else return []]
  prove every contents: Contents {
    if whole.is_sound(contents) { nodes.subtrees_rise(links, contents) }
  } by {
    nodes.summary_is_right(links[0], contents)
  }

  to_subtrees(links, keys, measures)
}

fn to_subtrees(links: [Link], keys: KeyRange, measures: Span) -> List<Lead> {
  claim every contents: Contents {
    if nodes.subtrees_rise(links, contents) {
      are_for_links(result, links, keys, measures, contents)
    }
  }

  var found = List<Lead>()
  for at, link in links {
    invariant every contents: Contents {
      if nodes.subtrees_rise(links, contents) {
        are_for_links(found, links[..at], keys, measures, contents)
      }
    }

    proof is_summed_up(link)
    end = if links.get(at + 1) is some(next) and next.summary.first_key < keys.end {
      next.summary.first_key[..]
    } else {
      keys.end[..]
    }

    if keys.start < end
        and link.summary.first_key < end
        and link.summary.measures.overlaps(measures) {
      score_limit = peaks.score_limit(link.summary.peaks, measures.high)
      found.push(:subtree(Subtree { link, end, score_limit }))
    }
  }

  found
}

// Reads one node, and returns the leads in it.
pub fn below(link: Link, edit file: NodeFile, keys: KeyRange, measures: Span) -> List<Lead> {
  claim file.follows(old file)
  claim every contents: Contents {
    if succeeds and file.holds(contents) and tree.is_searchable(link, contents) {
      are_for(result, link.entries(contents), keys, measures, contents)
    }
  }

  node = file.load(link)
  proof tree.opens_in_order(link, node.value)
  match node {
    :leaf(entries) => to_entries(entries, keys, measures)
    :inner(children) => to_subtrees(children, keys, measures)
  }
}

pub spec fn Lead.entries(self, contents: Contents) -> [Entry] {
  match self {
    :entry(entry) => [entry]
    :subtree(subtree) => subtree.link.entries(contents)
  }
}

pub spec fn Lead.is_sound(self, keys: KeyRange, measures: Span, contents: Contents) -> Bool {
  match self {
    :entry(entry) => tree.is_sought(entry, keys, measures)
    :subtree(subtree) => tree.is_searchable(subtree.link, contents) and subtree.end <= keys.end
  }
}

// Whether it has the entry, within the limits that it gives for keys and scores.
pub spec fn Lead.leads_to(self, entry: Entry, contents: Contents) -> Bool {
  match self {
    :entry(own) => own == entry
    :subtree(subtree) => subtree.link.entries(contents).has(entry)
      and subtree.link.summary.first_key <= entry.key < subtree.end
      and entry.score <= subtree.score_limit
  }
}

// Whether the leads have only these entries, and lead to all that are sought.
pub spec fn are_for(
  found: [Lead],
  entries: [Entry],
  keys: KeyRange,
  measures: Span,
  contents: Contents,
) -> Bool {
  (every lead in found {
    lead.is_sound(keys, measures, contents)
      and every entry in lead.entries(contents) { entries.has(entry) }
  })
    and every entry in entries {
      if tree.is_sought(entry, keys, measures) {
        any lead in found { lead.leads_to(entry, contents) }
      }
    }
}

pub spec fn are_just(found: [Lead], entries: [Entry], keys: KeyRange, measures: Span) -> Bool {
  (every lead in found {
    lead is :entry(entry) and entries.has(entry) and tree.is_sought(entry, keys, measures)
  })
    and every entry in entries {
      if tree.is_sought(entry, keys, measures) { found.has(:entry(entry)) }
    }
}

spec fn are_for_links(
  found: [Lead],
  links: [Link],
  keys: KeyRange,
  measures: Span,
  contents: Contents,
) -> Bool {
  (every lead in found {
    lead is :subtree(subtree) and links.has(subtree.link) and subtree.end <= keys.end
  })
    and every link in links {
      every entry in link.entries(contents) {
        if tree.is_sought(entry, keys, measures) {
          any lead in found { lead.leads_to(entry, contents) }
        }
      }
    }
}

proof fn is_summed_up(link: Link) {
  claim every contents: Contents {
    if link.is_sound(contents) {
      every entry in link.entries(contents) {
        link.summary.measures.has(entry.measure)
          and peaks.covers(link.summary.peaks, entry.measure, entry.score)
      }
    }
  } by {
    nodes.summary_is_right(link, contents)
    nodes.peaks_cover_scores(link, contents)
  }
}
