// Writes a B+ tree from left to right, out of entries and whole subtrees that come in key order.
part proofs/tree_builder

import ./nodes { Contents, Entry, Link, NodeFile }

pub const default_node_bytes = 4096

// The items at one height that aren't in a node yet, and their sizes.
type Row<T> { items: List<T> = [], sizes: List<Int> = [], total_size: Int = 0 }

// Adds an item, and returns the first half of the row if it now fills two nodes. Holding back the
// other half means that adding one key to a full node splits it evenly. Each half has two items or
// more, so that even huge keys make a tree that narrows toward its root.
fn Row.push(edit self, take item: T, size: Int, node_bytes: Size) -> List<T>? {
  claim if result is some(half) {
    half.size > 0 and identical(half + @items, old @items + [old item])
  }

  claim if result is none { identical(@items, old @items + [old item]) }

  @items.push(item)
  @sizes.push(size)
  @total_size += size
  if @total_size < 2 * node_bytes or @items.size < 4 { return none }

  half = @items.size / 2
  @sizes.remove_range(0, half)
  @total_size = @sizes.sum()
  second_half = @items.split_off(half)
  replace(edit @items, second_half)
}

fn Row.take_all(edit self) -> List<T>? {
  if @items.is_empty() { return none }

  @sizes.clear()
  @total_size = 0
  replace(edit @items, [])
}

pub type Builder {
  node_bytes: Size,
  entries: Row<Entry> = Row {},
  links: List<Row<Link>> = [],  // By the height of the linked nodes. Higher rows have lower keys.
}
  claim every height, row in @links {
    every link in row.items { link.summary.height == height }
  }

pub fn Builder.new(node_bytes: Size) -> Builder {
  claim every contents: Contents {
    result.is_sound(contents) and result.added(contents).is_empty()
  }

  Builder { node_bytes }
}

pub fn Builder.add_entry(edit self, edit file: NodeFile, take entry: Entry) {
  claim file.follows(old file)
  claim every contents: Contents {
    if succeeds and file.holds(contents) { @adds_to(old self, [old entry], contents) }
  }

  size = entry.typical_bytes()
  if take @entries.push(entry, size, @node_bytes) is some(entries) {
    leaf = file.add(:leaf(entries))
    @add_link(edit file, leaf)
  }
}

// Reuses a subtree that's already in the file.
pub fn Builder.add_subtree(edit self, edit file: NodeFile, take link: Link) {
  claim file.follows(old file)
  claim every contents: Contents {
    if succeeds and file.holds(contents) and (old link).is_sound(contents) {
      @adds_to(old self, (old link).entries(contents), contents)
    }
  }

  spec top = link.summary.height
  @close_entries(edit file)
  for height in 0..link.summary.height {
    invariant every contents: Contents {
      if file.holds(contents) { @has_moved_up(old self, height, contents) }
    }

    @close_links(edit file, height)
  }

  @add_link(edit file, link)
  proof skips_empty_rows(@links, top)
}

// Returns the root, or none if nothing was added.
pub fn Builder.finish(edit self, edit file: NodeFile) -> Link? {
  claim file.follows(old file)
  claim every contents: Contents {
    if succeeds and file.holds(contents) and (old self).is_sound(contents) {
      if result is some(root) {
        root.is_sound(contents) and root.entries(contents) == (old self).added(contents)
      } else {
        (old self).added(contents).is_empty()
      }
    }
  }

  @close_entries(edit file)
  var height = 0
  while height < @links.size {
    invariant file.follows(old file) and height >= 0
    invariant every contents: Contents {
      if file.holds(contents) { @has_moved_up(old self, height, contents) }
    }

    if height == @links.size - 1 and @links[height].items is [root] { return root }

    @close_links(edit file, height)
    height += 1
  }

  none
}

fn Builder.add_link(edit self, edit file: NodeFile, take link: Link) {
  claim file.follows(old file)
  claim if succeeds { @is_same_below(old self, old link.summary.height) }
  claim every contents: Contents {
    if succeeds
        and file.holds(contents)
        and (old self).is_sound(contents)
        and (old link).is_sound(contents) {
      height = old link.summary.height
      @is_sound(contents)
        and linked(@links, height, contents)
          == linked(old @links, height, contents) + (old link).entries(contents)
    }
  }

  height = link.summary.height
  size = link.typical_bytes()
  @links.grow_to(height + 1, Row {})
  full = @links[height].push(link, size, @node_bytes)
  proof has_same_rows(@links, old @links, height + 1)
  if take full is some(links) {
    prove every contents: Contents {
      nodes.entries_below(links, contents) + nodes.entries_below(row_at(@links, height), contents)
        == nodes.entries_below(row_at(old @links, height), contents) + (old link).entries(contents)
    } by {
      prove links + row_at(@links, height) == row_at(old @links, height) + [old link]
      flat_map_join(links, row_at(@links, height), child => child.entries(contents))
    }

    spec (pushed, moved) = (self, links)
    parent = file.add(:inner(links))
    prove parent.summary.height == height + 1
    @add_link(edit file, parent)
    prove row_at(@links, height) == row_at(pushed.links, height)
    prove every contents: Contents {
      if file.holds(contents) and (old self).is_sound(contents) and (old link).is_sound(contents) {
        linked(@links, height + 1, contents)
          == linked(old @links, height + 1, contents) + nodes.entries_below(moved, contents)
      }
    }
  }
}

fn Builder.close_entries(edit self, edit file: NodeFile) {
  claim file.follows(old file) and if succeeds { @entries.items.is_empty() }
  claim every contents: Contents {
    if succeeds and file.holds(contents) { @has_moved_up(old self, 0, contents) }
  }

  entries = @entries.take_all() else return
  leaf = file.add(:leaf(entries))
  @add_link(edit file, leaf)
}

fn Builder.close_links(edit self, edit file: NodeFile, height: Int) {
  require height >= 0
  claim file.follows(old file)
  claim if succeeds {
    @is_same_below(old self, height) and row_at(@links, height).is_empty()
  }

  claim every contents: Contents {
    if succeeds and file.holds(contents) and (old self).is_sound(contents) {
      @is_sound(contents)
        and linked(@links, height + 1, contents) == linked(old @links, height, contents)
    }
  }

  edit row = @links.get(height) else return
  links = row.take_all() else return
  parent = file.add(:inner(links))
  @add_link(edit file, parent)
}

// Every entry that has been added so far, in order, whether it's in a node yet or not.
pub spec fn Builder.added(self, contents: Contents) -> [Entry] {
  linked(@links, 0, contents) + @entries.items
}

pub spec fn Builder.is_sound(self, contents: Contents) -> Bool {
  every row in @links {
    every link in row.items { link.is_sound(contents) }
  }
}

pub spec fn Builder.adds_to(self, earlier: Builder, entries: [Entry], contents: Contents) -> Bool {
  if earlier.is_sound(contents) {
    @is_sound(contents) and @added(contents) == earlier.added(contents) + entries
  }
}
