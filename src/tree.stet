// A copy-on-write B+ tree. A change writes new nodes and returns a new Tree, and the old Tree can
// still be read.
part proofs/tree

import ./batches
import ./nodes { Contents, Entry, Link, NodeFile, Span, entries_below, keys_never_fall, keys_rise }
import ./tree_builder { Builder, default_node_bytes }

pub data Tree { root: Link? = none }

pub fn Tree.entry_count(self) -> Size { @root?.summary.entries else 0 }

pub fn Tree.byte_count(self) -> Int { @root?.subtree_bytes() else 0 }

// The keys from `start` up to, but not including, `end`.
pub data KeyRange { start: List<u8>, end: List<u8> }

// Returns the first entry in `keys` whose measure is in `measures`. It doesn't read a subtree whose
// measures are all too low or all too high.
pub fn Tree.seek(self, edit file: NodeFile, keys: KeyRange, measures: Span = Span {}) -> Entry? {
  claim file.follows(old file)
  claim every contents: Contents {
    if succeeds and file.holds(contents) and @is_sound(contents) {
      is_first(result, @entries(contents), keys, measures)
        and if has_one_limit(measures, @entries(contents)) {
          file.reads - old file.reads <= 2 * @levels()
        }
    }
  }

  seek_below(try @root, edit file, keys, measures)
}

fn seek_below(link: Link, edit file: NodeFile, keys: KeyRange, measures: Span) -> Entry? {
  claim file.follows(old file)
  claim every contents: Contents {
    if succeeds and file.holds(contents) and is_searchable(link, contents) {
      is_first(result, link.entries(contents), keys, measures)
        and if has_one_limit(measures, link.entries(contents)) {
          file.reads - old file.reads
            <= start_path(link, keys) + end_path(link, keys, result, contents)
        }
    }
  }

  proof has_measures_in_summary(link)
  if not link.summary.measures.overlaps(measures) { return none }

  node = file.load(link)
  proof opens_in_order(link, node.value)
  spec loaded = file
  match node {
    :leaf(entries) => return seek_in(entries, keys, measures)
    :inner(children) => {
      // The range may begin inside the last child that starts at or before it.
      started = children.partition_point(child => child.summary.first_key <= keys.start)
      first = max(started - 1, 0)
      proof skips_earlier(link, children, first, keys, measures)
      for at in first..children.size {
        invariant file.follows(loaded)
        invariant every contents: Contents {
          if file.holds(contents) and is_searchable(link, contents) {
            has_searched(
              children,
              first,
              at,
              file.reads - loaded.reads,
              keys,
              measures,
              contents,
              has_one_limit(measures, link.entries(contents)),
            )
          }
        }

        child = children[at]
        proof can_stop(link, children, first, at, file.reads, loaded.reads, keys, measures)
        if child.summary.first_key >= keys.end { return none }

        prove every contents: Contents {
          if file.holds(contents)
              and is_searchable(link, contents)
              and has_one_limit(measures, link.entries(contents)) {
            has_one_limit(measures, child.entries(contents))
              and is_searchable(child, contents)
              and child.summary.height + 1 == link.summary.height
              and file.reads - loaded.reads + start_path(child, keys) <= start_path(link, keys)
          }
        }

        if seek_below(child, edit file, keys, measures) is some(entry) { return entry }
      }
    }
  }

  none
}

// Does the same as `Tree.seek`, in a list that's sorted by key.
pub fn seek_in(entries: [Entry], keys: KeyRange, measures: Span) -> Entry? {
  claim if keys_never_fall(entries) { is_first(result, entries, keys, measures) }

  first = entries.partition_point(entry => entry.key < keys.start)
  for entry in entries[first..] {
    if entry.key >= keys.end { break }
    if measures.has(entry.measure) { return entry }
  }

  none
}

pub fn Tree.get(self, edit file: NodeFile, key: [u8]) -> Entry? {
  claim file.follows(old file)
  claim every contents: Contents {
    if succeeds and file.holds(contents) and @is_sound(contents) {
      (if result is some(found) { found.key == key and @entries(contents).has(found) })
        and every entry in @entries(contents) {
          if entry.key == key { result == entry }
        }
    }
  }

  proof has_one_key(key)
  @seek(edit file, KeyRange { start: key, end: key + [0] })
}

// Reads a whole tree in the order of its keys. Both lists are stacks, whose last item is next.
pub type Scan { subtrees: List<Link> = [], entries: List<Entry> = [] }

pub fn Tree.scan(self) -> Scan {
  claim every contents: Contents {
    if @is_sound(contents) { result.has_left(@entries(contents), contents) }
  }

  if @root is some(root) { Scan { subtrees: [root] } } else { Scan {} }
}

pub fn Scan.next(edit self, edit file: NodeFile) -> Entry? {
  claim file.follows(old file)
  claim every contents: Contents {
    if succeeds and file.holds(contents) and (old self).is_sound(contents) {
      left = (old self).remaining(contents)
      result == left.first() and @has_left(left[min(1, left.size)..], contents)
    }
  }

  while @entries.is_empty() {
    invariant every contents: Contents {
      if file.holds(contents) and (old self).is_sound(contents) {
        @has_left((old self).remaining(contents), contents)
      }
    }

    link = try @subtrees.pop()
    node = file.load(link)
    proof unstacks(@subtrees, link, node.value)
    match node {
      :leaf(entries) => @entries = entries.reversed()
      :inner(children) => @subtrees.append(children.reversed())
    }
  }

  @entries.pop()
}

pub type Change = put(Entry) | remove(List<u8>)

fn Change.key(self) -> [u8] {
  match self {
    :put(entry) => entry.key
    :remove(key) => key
  }
}

// Rewrites only the nodes that the changes reach. If several changes have one key, the last wins.
pub fn Tree.changed(
  self,
  edit file: NodeFile,
  take changes: List<Change>,
  node_bytes: Size = default_node_bytes,
) -> Tree {
  claim file.follows(old file)
  claim every contents: Contents {
    if succeeds and file.holds(contents) and @is_sound(contents) {
      result.is_sound(contents)
        and is_changed(result.entries(contents), @entries(contents), old changes)
    }
  }

  batches.keep_last_of_each(edit changes, change => change.key())
  proof has_same_effect(changes, old changes)

  var builder = Builder.new(node_bytes)
  if @root is some(root) {
    merge_subtree(root, changes, edit builder, edit file)
  } else {
    merge_entries([], changes, edit builder, edit file)
  }

  Tree { root: builder.finish(edit file) }
}

fn merge_subtree(link: Link, changes: [Change], edit builder: Builder, edit file: NodeFile) {
  claim file.follows(old file)
  claim every contents: Contents {
    if succeeds and file.holds(contents) and link.is_sound(contents) {
      has_merged(builder, old builder, link.entries(contents), changes, contents)
    }
  }

  if changes.is_empty() { return builder.add_subtree(edit file, link) }

  node = file.load(link)
  prove every contents: Contents {
    if link.is_sound(contents) and contents.get(link.offset) == node.value {
      node.is_sound(contents)
        and link.entries(contents) == node.entries(contents)
        and if node is :inner(children) { children.size > 0 }
    }
  } by {
    nodes.opens_to(link, contents, node.value)
  }

  match node {
    :leaf(entries) => merge_entries(entries, changes, edit builder, edit file)
    :inner(children) => merge_children(children, changes, edit builder, edit file)
  }
}

fn merge_children(children: [Link], changes: [Change], edit builder: Builder, edit file: NodeFile) {
  claim file.follows(old file)
  claim every contents: Contents {
    if succeeds and file.holds(contents) and are_sound(children, contents) {
      has_merged(builder, old builder, entries_below(children, contents), changes, contents)
    }
  }

  var start = 0
  for at, child in children {
    invariant if 0 < at and at == children.size { start == changes.size }
    invariant every contents: Contents {
      if file.holds(contents)
          and are_sound(children, contents)
          and can_merge(old builder, entries_below(children, contents), changes, contents) {
        builder.is_sound(contents)
          and merge_of(builder, entries_below(children[at..], contents), changes[start..], contents)
            .goes_on(merge_of(old builder, entries_below(children, contents), changes, contents))
      }
    }

    end = if children.get(at + 1) is some(next) {
      changes.partition_point(change => change.key() < next.summary.first_key)
    } else {
      changes.size
    }

    spec before = builder
    merge_subtree(child, changes[start..end], edit builder, edit file)
    proof merges_child(builder, before, children, at, changes, start, end)
    start = end
  }
}

fn merge_entries(entries: [Entry], changes: [Change], edit builder: Builder, edit file: NodeFile) {
  claim file.follows(old file)
  claim every contents: Contents {
    if succeeds and file.holds(contents) {
      has_merged(builder, old builder, entries, changes, contents)
    }
  }

  var next = 0
  for at, change in changes {
    invariant file.follows(old file) and 0 <= next <= entries.size
    invariant every contents: Contents {
      if file.holds(contents) {
        is_merging(builder, old builder, entries, next, changes, at, contents)
      }
    }

    while entries.get(next) is some(entry) and entry.key <= change.key() {
      invariant file.follows(old file) and 0 <= next <= entries.size
      invariant every contents: Contents {
        if file.holds(contents) {
          is_merging(builder, old builder, entries, next, changes, at, contents)
        }
      }

      proof can_take_entry(builder, entries[next..], changes[at..])
      prove entries[next..][1..] == entries[next + 1..]
      if entry.key != change.key() { builder.add_entry(edit file, entry) }
      next += 1
    }

    proof can_take_change(builder, entries[next..], changes[at..])
    prove changes[at..][1..] == changes[at + 1..]
    if change is :put(entry) { builder.add_entry(edit file, entry) }
  }

  spec (merged, merged_file) = (builder, file)
  for at, entry in entries[next..] {
    invariant file.follows(merged_file)
    invariant every contents: Contents {
      if file.holds(contents) { builder.adds_to(merged, entries[next..][..at], contents) }
    }

    builder.add_entry(edit file, entry)
  }

  proof can_take_rest(merged, entries[next..], [])
}

// Builds a tree with the same entries in another file, with none of its nodes left underfull.
pub fn Tree.copied(self, edit source: NodeFile, edit target: NodeFile) -> Tree {
  claim source.follows(old source) and target.follows(old target)
  claim every from: Contents {
    every to: Contents {
      if succeeds and source.holds(from) and target.holds(to) { result.is_copy_of(self, from, to) }
    }
  }

  var builder = Builder.new(default_node_bytes), scan = @scan()
  while scan.next(edit source) is some(entry) {
    invariant every from: Contents {
      every to: Contents {
        if source.holds(from) and target.holds(to) and @is_sound(from) {
          scan.is_sound(from)
            and builder.is_sound(to)
            and builder.added(to) + scan.remaining(from) == @entries(from)
        }
      }
    }

    builder.add_entry(edit target, entry)
  }

  Tree { root: builder.finish(edit target) }
}

pub spec fn Tree.entries(self, contents: Contents) -> [Entry] {
  if @root is some(root) { root.entries(contents) } else { [] }
}

// Whether its links are right, and its keys in order.
pub spec fn Tree.is_sound(self, contents: Contents) -> Bool {
  if @root is some(root) { is_searchable(root, contents) }
}

// Whether, in the file `to`, it has the entries that a sound original has in the file `from`.
pub spec fn Tree.is_copy_of(self, original: Tree, from: Contents, to: Contents) -> Bool {
  if original.is_sound(from) { @is_sound(to) and @entries(to) == original.entries(from) }
}

// The number of nodes on a path from the root to a leaf.
pub spec fn Tree.levels(self) -> Int {
  if @root is some(root) { root.summary.height + 1 } else { 0 }
}

// Whether the span rules out entries on one side at most. With two limits, a subtree whose measures
// are on both sides has to be read, even if none is between them.
pub spec fn has_one_limit(measures: Span, entries: [Entry]) -> Bool {
  (every entry in entries { measures.low <= entry.measure })
    or every entry in entries { entry.measure <= measures.high }
}

pub spec fn is_searchable(link: Link, contents: Contents) -> Bool {
  link.is_sound(contents) and keys_rise(link.entries(contents))
}

pub spec fn KeyRange.has(self, key: [u8]) -> Bool { @start <= key < @end }

pub spec fn is_sought(entry: Entry, keys: KeyRange, measures: Span) -> Bool {
  keys.start <= entry.key < keys.end and measures.low <= entry.measure <= measures.high
}

// Whether `found` has the least key of the entries that are sought, or is none if none is.
pub spec fn is_first(found: Entry?, entries: [Entry], keys: KeyRange, measures: Span) -> Bool {
  (if found is some(first) { entries.has(first) and is_sought(first, keys, measures) })
    and every entry in entries {
      if is_sought(entry, keys, measures) { found is some(first) and first.key <= entry.key }
    }
}

pub spec fn Scan.remaining(self, contents: Contents) -> [Entry] {
  @entries.reversed() + nodes.entries_below(@subtrees.reversed(), contents)
}

pub spec fn Scan.is_sound(self, contents: Contents) -> Bool {
  every link in @subtrees { link.is_sound(contents) }
}

pub spec fn Scan.has_left(self, entries: [Entry], contents: Contents) -> Bool {
  @is_sound(contents) and @remaining(contents) == entries
}

// Whether the entry is there after the changes: it's put last, or was there and isn't touched.
pub spec fn is_left(entry: Entry, entries: [Entry], changes: [Change]) -> Bool {
  last = changes.last_where(change => change.key() == entry.key) else return entries.has(entry)
  last == :put(entry)
}

pub spec fn is_changed(now: [Entry], earlier: [Entry], changes: [Change]) -> Bool {
  every entry: Entry { now.has(entry) == is_left(entry, earlier, changes) }
}

pub spec fn removes_first(changes: [Change]) -> Bool {
  every j in 0..changes.size {
    every i in 0..j { changes[i] is :remove(_) or changes[j] is :put(_) }
  }
}

// What a batch does if all its removals come before its puts.
pub proof fn removes_and_puts(now: [Entry], earlier: [Entry], changes: [Change]) {
  require is_changed(now, earlier, changes) and removes_first(changes)
  claim every entry in now {
    changes.has(:put(entry))
      or (earlier.has(entry) and every change in changes { change.key() != entry.key })
  }

  claim every entry in earlier {
    now.has(entry) or any change in changes { change.key() == entry.key }
  }

  claim every change in changes {
    if change is :put(entry) {
      any kept in now { kept.key == entry.key and changes.has(:put(kept)) }
    }
  }
}
