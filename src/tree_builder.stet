// Writes a B+ tree from left to right, out of entries and whole subtrees that come in key order.
import ./nodes { Entry, Link, NodeFile }

pub const default_node_bytes = 4096

// Roughly what an item takes in a node, apart from its key and value.
const entry_overhead = 6
const link_overhead = 48

// The items at one height that aren't in a node yet, and their sizes.
type Row<T> { items: List<T> = [], sizes: List<Int> = [], total_size: Int = 0 }

// Adds an item, and returns the first half of the row if it now fills two nodes. Holding back the
// other half means that adding one key to a full node splits it evenly. Each half has two items or
// more, so that even huge keys make a tree that narrows toward its root.
fn Row.push(edit self, take item: T, size: Int, node_bytes: Size) -> List<T>? {
  @items.push(item)
  @sizes.push(size)
  @total_size += size
  if @total_size < 2 * node_bytes or @items.size < 4 { return none }

  half = @items.size / 2
  @sizes.remove_range(0, half)
  @total_size = @sizes.sum()
  second_half = @items.split_off(half)
  replace(edit @items, second_half)
}

fn Row.take_all(edit self) -> List<T>? {
  if @items.is_empty() { return none }

  @sizes.clear()
  @total_size = 0
  replace(edit @items, [])
}

pub type Builder {
  node_bytes: Size,
  entries: Row<Entry> = Row {},
  links: List<Row<Link>> = [],  // By the height of the linked nodes. Higher rows have lower keys.
}

pub fn Builder.new(node_bytes: Size) -> Builder { Builder { node_bytes } }

pub fn Builder.add_entry(edit self, edit file: NodeFile, take entry: Entry) {
  size = entry.key.size + entry.value.size + entry_overhead
  if take @entries.push(entry, size, @node_bytes) is some(entries) {
    leaf = file.add(:leaf(entries))
    @add_link(edit file, leaf)
  }
}

// Reuses a subtree that's already in the file.
pub fn Builder.add_subtree(edit self, edit file: NodeFile, take link: Link) {
  @close_entries(edit file)
  for height in 0..link.summary.height { @close_links(edit file, height) }
  @add_link(edit file, link)
}

// Returns the root, or none if nothing was added.
pub fn Builder.finish(edit self, edit file: NodeFile) -> Link? {
  @close_entries(edit file)
  var height = 0
  while height < @links.size {
    if height == @links.size - 1 and @links[height].items is [root] { return root }

    @close_links(edit file, height)
    height += 1
  }

  none
}

fn Builder.add_link(edit self, edit file: NodeFile, take link: Link) {
  height = link.summary.height
  size = link.summary.first_key.size + link_overhead
  @links.grow_to(height + 1, Row {})
  if take @links[height].push(link, size, @node_bytes) is some(links) {
    parent = file.add(:inner(links))
    @add_link(edit file, parent)
  }
}

fn Builder.close_entries(edit self, edit file: NodeFile) {
  entries = @entries.take_all() else return
  leaf = file.add(:leaf(entries))
  @add_link(edit file, leaf)
}

fn Builder.close_links(edit self, edit file: NodeFile, height: Int) {
  edit row = @links.get(height) else return
  links = row.take_all() else return
  parent = file.add(:inner(links))
  @add_link(edit file, parent)
}
