// The pieces of a tree that a search for high scores has yet to look at.
import ./nodes { Entry, Link, NodeFile, Span }
import ./peaks
import ./tree { KeyRange }

// A lead is only about the entries that are sought, which have their keys in one range and their
// measures in one span.
pub type Lead = entry(Entry) | subtree(Subtree)

// Its sought entries have keys below `end`, and none scores over `score_limit`.
pub data Subtree { link: Link, end: List<u8>, score_limit: Size }

pub fn Lead.score(self) -> Size {
  match self {
    :entry(entry) => entry.score
    :subtree(subtree) => subtree.score_limit
  }
}

pub fn Lead.first_key(self) -> [u8] {
  match self {
    :entry(entry) => entry.key
    :subtree(subtree) => subtree.link.summary.first_key
  }
}

// A tie goes to the first key, so equal scores lead straight down to one leaf.
pub fn goes_before(a: Lead, b: Lead) -> Bool {
  a.score() > b.score() or (a.score() == b.score() and a.first_key() < b.first_key())
}

// The entries have to be sorted by key.
pub fn to_entries(entries: [Entry], keys: KeyRange, measures: Span) -> List<Lead> {
  var found = List<Lead>()
  first = entries.partition_point(entry => entry.key < keys.start)
  for entry in entries[first..] {
    if entry.key >= keys.end { break }
    if measures.has(entry.measure) { found.push(:entry(entry)) }
  }

  found
}

pub fn to_subtrees(links: [Link], keys: KeyRange, measures: Span) -> List<Lead> {
  var found = List<Lead>()
  for at, link in links {
    end = if links.get(at + 1) is some(next) and next.summary.first_key < keys.end {
      next.summary.first_key[..]
    } else {
      keys.end[..]
    }

    if keys.start < end
        and link.summary.first_key < end
        and link.summary.measures.overlaps(measures) {
      score_limit = peaks.score_limit(link.summary.peaks, measures.high)
      found.push(:subtree(Subtree { link, end, score_limit }))
    }
  }

  found
}

// Reads one node, and returns the leads in it.
pub fn below(link: Link, edit file: NodeFile, keys: KeyRange, measures: Span) -> List<Lead> {
  node = file.load(link)
  match node {
    :leaf(entries) => to_entries(entries, keys, measures)
    :inner(children) => to_subtrees(children, keys, measures)
  }
}
