// The lemmas behind tree's claims.
part of tree

proof fn has_measures_in_summary(link: Link) {
  claim every contents: Contents {
    if link.is_sound(contents) {
      (any entry in link.entries(contents) { entry.measure == link.summary.measures.low })
        and (any entry in link.entries(contents) { entry.measure == link.summary.measures.high })
        and link.entries(contents)[0].key == link.summary.first_key
        and every entry in link.entries(contents) { link.summary.measures.has(entry.measure) }
    }
  } by {
    nodes.summary_is_right(link, contents)
    nodes.summary_is_tight(link, contents)
  }
}

// A seek reads at most two paths: one to where its keys start, if that's inside the subtree;
spec fn start_path(link: Link, keys: KeyRange) -> Int {
  if link.summary.first_key < keys.start { link.summary.height + 1 } else { 0 }
}

// and one to where it stops, which is at the entry that it finds or at the end of its keys.
spec fn end_path(link: Link, keys: KeyRange, found: Entry?, contents: Contents) -> Int {
  stops = found is not none or any entry in link.entries(contents) { keys.end <= entry.key }
  if stops { link.summary.height + 1 } else { 0 }
}

// Whether the node's items share out the link's entries, in order.
pub spec fn shares_out(link: Link, node: nodes.Node, contents: Contents) -> Bool {
  match node {
    :leaf(entries) => link.entries(contents) == entries
    :inner(children) => nodes.subtrees_rise(children, contents)
      and children.size > 0
      and link.summary.first_key == children[0].summary.first_key
      and (every child in children { child.summary.height == link.summary.height - 1 })
      and (every entry in link.entries(contents) {
        any child in children { child.entries(contents).has(entry) }
      })
      and every child in children {
        every entry in child.entries(contents) { link.entries(contents).has(entry) }
      }
  }
}

pub proof fn opens_in_order(link: Link, node: nodes.Node) {
  claim every contents: Contents {
    if is_searchable(link, contents) and contents.get(link.offset) == node {
      shares_out(link, node, contents)
    }
  } by {
    nodes.opens_to(link, contents, node)
    if node is :inner(children) { nodes.children_rise(children, contents) }
  }
}

// With one limit, a subtree that's opened has an entry within it, which only its key can rule out.
proof fn has_a_path(link: Link, keys: KeyRange, measures: Span) {
  require link.summary.measures.overlaps(measures)
  claim every contents: Contents {
    entries = link.entries(contents)
    if is_searchable(link, contents)
        and has_one_limit(measures, entries)
        and is_first(none, entries, keys, measures) {
      start_path(link, keys) + end_path(link, keys, none, contents) > 0
    }
  }

  has_measures_in_summary(link)
}

// Whether the children before `at` have nothing that's sought, and `reads` fits the paths so far.
spec fn has_searched(
  children: [Link],
  first: Int,
  at: Int,
  reads: Int,
  keys: KeyRange,
  measures: Span,
  contents: Contents,
  is_bounded: Bool,
) -> Bool {
  0 <= first <= at <= children.size
    and (every i in 0..at {
      is_first(none, children[i].entries(contents), keys, measures)
    })
    and if is_bounded {
      reads
        <= if at > first {
          start_path(children[first], keys) + end_path(children[at - 1], keys, none, contents)
        } else {
          0
        }
    }
}

proof fn skips_earlier(
  link: Link,
  children: List<Link>,
  first: Int,
  keys: KeyRange,
  measures: Span,
) {
  claim every contents: Contents {
    if shares_out(link, :inner(children), contents)
        and 0 <= first < children.size
        and (first == 0 or children[first].summary.first_key <= keys.start) {
      every i in 0..first {
        is_first(none, children[i].entries(contents), keys, measures)
      }
    }
  }
}

proof fn can_stop(
  link: Link,
  children: List<Link>,
  first: Int,
  at: Int,
  now: Int,
  earlier: Int,
  keys: KeyRange,
  measures: Span,
) {
  require link.summary.measures.overlaps(measures)
  claim every contents: Contents {
    is_bounded = has_one_limit(measures, link.entries(contents))
    if is_searchable(link, contents)
        and shares_out(link, :inner(children), contents)
        and has_searched(children, first, at, now - earlier, keys, measures, contents, is_bounded)
        and (at == children.size or children[at].summary.first_key >= keys.end) {
      is_first(none, link.entries(contents), keys, measures)
        and if is_bounded {
          now - earlier < start_path(link, keys) + end_path(link, keys, none, contents)
        }
    }
  } by {
    has_a_path(link, keys, measures)
  }
}

proof fn has_one_key(key: [u8]) {
  claim every entry: Entry { (key <= entry.key < key + [0]) == (entry.key == key) } by {
    if key.is_prefix_of(entry.key) {
      less_past(entry.key, key + [0], key.size)
    } else {
      shorter = min(key.size, entry.key.size)
      if entry.key[..shorter] != key[..shorter] {
        less_before(entry.key, key, shorter)
        less_before(entry.key, key + [0], shorter)
      }
    }
  }
}

proof fn unstacks(stack: [Link], top: Link, node: nodes.Node) {
  claim every contents: Contents {
    if top.is_sound(contents) and contents.get(top.offset) == node {
      whole = nodes.entries_below((stack + [top]).reversed(), contents)
      match node {
        :leaf(entries) => whole == entries + nodes.entries_below(stack.reversed(), contents)
        :inner(children) => whole
            == nodes.entries_below((stack + children.reversed()).reversed(), contents)
          and every child in children { child.is_sound(contents) }
      }
    }
  } by {
    nodes.opens_to(top, contents, node)
    if node is :inner(children) {
      prove (stack + children.reversed()).reversed() == children + stack.reversed()
    }
  }
}

spec fn are_sound(children: [Link], contents: Contents) -> Bool {
  children.size > 0 and every child in children { child.is_sound(contents) }
}

spec fn are_rising(changes: [Change]) -> Bool {
  every j in 0..changes.size {
    every i in 0..j { changes[i].key() < changes[j].key() }
  }
}

// A merge that's under way: the entries that have been written, and what's still to be merged.
spec data Merge { done: List<Entry>, entries: List<Entry>, changes: List<Change> }

spec fn merge_of(
  builder: Builder,
  entries: [Entry],
  changes: [Change],
  contents: Contents,
) -> Merge {
  Merge { done: builder.added(contents), entries, changes }
}

spec fn Merge.is_valid(self) -> Bool {
  keys_rise(@done) and keys_rise(@entries) and are_rising(@changes) and every written in @done {
    (every entry in @entries { written.key < entry.key })
      and every change in @changes { written.key < change.key() }
  }
}

// Whether the entry will have been written by the end.
spec fn Merge.yields(self, entry: Entry) -> Bool {
  @done.has(entry)
    or @changes.has(:put(entry))
    or (@entries.has(entry) and every change in @changes { change.key() != entry.key })
}

spec fn Merge.goes_on(self, earlier: Merge) -> Bool {
  @is_valid() and every entry: Entry { @yields(entry) == earlier.yields(entry) }
}

spec fn can_merge(
  builder: Builder,
  entries: [Entry],
  changes: [Change],
  contents: Contents,
) -> Bool {
  builder.is_sound(contents) and merge_of(builder, entries, changes, contents).is_valid()
}

spec fn has_merged(
  builder: Builder,
  earlier: Builder,
  entries: [Entry],
  changes: [Change],
  contents: Contents,
) -> Bool {
  if can_merge(earlier, entries, changes, contents) {
    builder.is_sound(contents)
      and merge_of(builder, [], [], contents).goes_on(merge_of(earlier, entries, changes, contents))
  }
}

spec fn is_merging(
  builder: Builder,
  earlier: Builder,
  entries: [Entry],
  next: Int,
  changes: [Change],
  at: Int,
  contents: Contents,
) -> Bool {
  0 <= next <= entries.size
    and 0 <= at <= changes.size
    and if can_merge(earlier, entries, changes, contents) {
      builder.is_sound(contents)
        and merge_of(builder, entries[next..], changes[at..], contents)
          .goes_on(merge_of(earlier, entries, changes, contents))
    }
}

// A merge goes on rightly if it writes its next entry, or drops one that the next change is about.
spec fn takes_entry(merge: Merge) -> Bool {
  if merge.is_valid()
      and merge.entries.size > 0
      and merge.changes.size > 0
      and merge.entries[0].key <= merge.changes[0].key() {
    done = if merge.entries[0].key == merge.changes[0].key() {
      merge.done
    } else {
      merge.done + [merge.entries[0]]
    }

    Merge { done, entries: merge.entries[1..], changes: merge.changes }.goes_on(merge)
  }
}

proof fn can_take_entry(builder: Builder, entries: [Entry], changes: [Change]) {
  claim every contents: Contents { takes_entry(merge_of(builder, entries, changes, contents)) }
}

// So it does if it makes its next change, once no entry comes before that.
spec fn takes_change(merge: Merge) -> Bool {
  if merge.is_valid()
      and merge.changes.size > 0
      and (merge.entries.is_empty() or merge.changes[0].key() < merge.entries[0].key) {
    done = if merge.changes[0] is :put(entry) { merge.done + [entry] } else { merge.done }
    Merge { done, entries: merge.entries, changes: merge.changes[1..] }.goes_on(merge)
  }
}

proof fn can_take_change(builder: Builder, entries: [Entry], changes: [Change]) {
  claim every contents: Contents { takes_change(merge_of(builder, entries, changes, contents)) }
}

// And so it does if it writes all its entries, once no change is left.
spec fn takes_rest(merge: Merge) -> Bool {
  if merge.is_valid() and merge.changes.is_empty() {
    Merge { done: merge.done + merge.entries, entries: [], changes: [] }.goes_on(merge)
  }
}

proof fn can_take_rest(builder: Builder, entries: [Entry], changes: [Change]) {
  claim every contents: Contents { takes_rest(merge_of(builder, entries, changes, contents)) }
}

// A merge can be made in two parts, if every key in the first is below `bound` and none in the
// second.
proof fn merges_in_two(first: Merge, second: Merge, bound: [u8]) {
  spec whole = Merge {
    done: first.done,
    entries: first.entries + second.entries,
    changes: first.changes + second.changes,
  }

  require whole.is_valid()
  require (every entry in first.entries { entry.key < bound })
    and every change in first.changes { change.key() < bound }
  require (every entry in second.entries { bound <= entry.key })
    and every change in second.changes { bound <= change.key() }

  claim first.is_valid()
  claim if Merge { done: second.done, entries: [], changes: [] }.goes_on(first) {
    second.goes_on(whole)
  }
}

proof fn merges_first_child(
  builder: Builder,
  earlier: Builder,
  children: [Link],
  changes: [Change],
  end: Int,
  contents: Contents,
) {
  require are_sound(children, contents) and 0 <= end <= changes.size
  require can_merge(earlier, entries_below(children, contents), changes, contents)
  require if children.size == 1 {
    end == changes.size
  } else {
    every at, change in changes { (at < end) == (change.key() < children[1].summary.first_key) }
  }

  require has_merged(builder, earlier, children[0].entries(contents), changes[..end], contents)
  claim builder.is_sound(contents)
  claim merge_of(builder, entries_below(children[1..], contents), changes[end..], contents)
    .goes_on(merge_of(earlier, entries_below(children, contents), changes, contents))

  nodes.splits_at(children, contents, 0)
  (left, right) = (children[0].entries(contents), entries_below(children[1..], contents))
  prove entries_below(children, contents) == left + right
    and changes == changes[..end] + changes[end..]
  if children.size > 1 {
    nodes.splits_at(children[1..], contents, 0)
    nodes.summary_is_right(children[1], contents)
    merges_in_two(
      merge_of(earlier, left, changes[..end], contents),
      merge_of(builder, right, changes[end..], contents),
      children[1].summary.first_key,
    )
  }
}

proof fn merges_child(
  builder: Builder,
  earlier: Builder,
  children: [Link],
  at: Int,
  changes: [Change],
  start: Int,
  end: Int,
) {
  require 0 <= at < children.size and 0 <= start <= end <= changes.size
  require if children.get(at + 1) is some(next) {
    not are_rising(changes)
      or every i, change in changes { (i < end) == (change.key() < next.summary.first_key) }
  } else {
    end == changes.size
  }

  claim every contents: Contents {
    (entries, rest) =
      (entries_below(children[at..], contents), entries_below(children[at + 1..], contents))
    if are_sound(children, contents)
        and are_rising(changes)
        and can_merge(earlier, entries, changes[start..], contents)
        and has_merged(
          builder,
          earlier,
          children[at].entries(contents),
          changes[start..end],
          contents,
        ) {
      builder.is_sound(contents)
        and merge_of(builder, rest, changes[end..], contents)
          .goes_on(merge_of(earlier, entries, changes[start..], contents))
    }
  } by {
    if are_sound(children, contents)
        and are_rising(changes)
        and can_merge(earlier, entries_below(children[at..], contents), changes[start..], contents)
        and has_merged(
          builder,
          earlier,
          children[at].entries(contents),
          changes[start..end],
          contents,
        ) {
      merges_first_child(builder, earlier, children[at..], changes[start..], end - start, contents)
    }
  }
}

proof fn has_same_effect(kept: [Change], changes: [Change]) {
  require every change in changes {
    any other in kept { other.key() == change.key() }
  }

  require every other in kept {
    changes.last_where(change => change.key() == other.key()) == other
  }

  claim every entry: Entry {
    last = changes.last_where(change => change.key() == entry.key)
    (last == Change.put(entry)) == kept.has(:put(entry))
      and (last is none) == every other in kept { other.key() != entry.key }
  }
}
