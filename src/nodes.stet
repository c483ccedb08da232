// The file that holds the nodes of every tree. Nodes are only ever added at its end, so a link
// keeps its meaning for as long as the file exists.
part proofs/nodes

import bytes { Bytes }
import crc
import io
import lru { Lru }
import ./peaks { Peak }

const write_buffer_bytes = 1 << 20
const default_cache_bytes = 8 << 20

// Two estimates of what an item takes in a file, apart from its key and value. They leave out
// scores and peaks, so that those never change which nodes a search without `--best` reads.
//
// A node is split by its items' typical sizes, so that it comes out near the size that's wanted. A
// link's is larger, since it has a place, a checksum and a summary.
const typical_entry_overhead = 6
const typical_link_overhead = 48

// The cache goes by the least that any item takes, so that a node never counts for more than its
// size in the file.
const least_item_overhead = 3

// `measure` is a number by which a search can pass over whole subtrees, such as a title's length.
pub data Entry { key: List<u8>, value: List<u8>, measure: Int, score: Size = 0 }

fn Entry.payload_bytes(self) -> Int { @key.size + @value.size }

pub fn Entry.typical_bytes(self) -> Int { @payload_bytes() + typical_entry_overhead }

// A range of measures, with both of its ends.
pub data Span { low: Int = Int.min_value(), high: Int = Int.max_value() }

pub fn Span.has(self, measure: Int) -> Bool { @low <= measure <= @high }

pub fn Span.overlaps(self, other: Span) -> Bool { max(@low, other.low) <= min(@high, other.high) }

// Where a node is, with a summary of its subtree. The checksum is kept here and not in the node, so
// that it also catches a whole node that's in the wrong place.
pub data Link { offset: Size, size: Size, checksum: u32, summary: Summary }

pub data Summary {
  first_key: List<u8>,
  height: Size,  // A leaf's is 0.
  entries: Size,
  measures: Span,
  bytes_below: Size,
  peaks: List<Peak> = [],  // There are none if every score is 0, as in a file from before scores.
}

fn Link.payload_bytes(self) -> Int { @summary.first_key.size }

pub fn Link.typical_bytes(self) -> Int { @payload_bytes() + typical_link_overhead }

pub fn Link.subtree_bytes(self) -> Int { @size + @summary.bytes_below }

// A node is never empty, and its items are in the order of their keys.
pub type Node = leaf(List<Entry>) | inner(List<Link>)

Node is Bytes { is_saved = true }

// What a node counts for in the cache. Scores and peaks are left out, or they'd crowd out the nodes
// of a search that has no use for them. No link has more peaks than it has entries below it.
fn Node.weight(self) -> Int {
  match self {
    :leaf(entries) => entries.sum(entry => entry.payload_bytes() + least_item_overhead)
    :inner(links) => links.sum(link => link.payload_bytes() + least_item_overhead)
  }
}

fn Node.summary(self) -> Summary {
  claim result.describes(self)

  match self {
    :leaf(entries) => Summary {
      first_key: entries[0].key,
      height: 0,
      entries: entries.size,
      measures: enclosing(entries.map(entry => Span { low: entry.measure, high: entry.measure })),
      bytes_below: 0,
      peaks: peaks.above(entries.map(entry => Peak { measure: entry.measure, score: entry.score })),
    }
    :inner(links) => Summary {
      first_key: links[0].summary.first_key,
      height: links[0].summary.height + 1,
      entries: links.sum(link => link.summary.entries),
      measures: enclosing(links.map(link => link.summary.measures)),
      bytes_below: links.sum(link => link.subtree_bytes()),
      peaks: peaks.above(links.flat_map(link => link.summary.peaks)),
    }
  }
}

fn enclosing(spans: [Span]) -> Span {
  require spans.size > 0
  claim every span in spans { result.low <= span.low and span.high <= result.high }
  claim (any span in spans { span.low == result.low })
    and any span in spans { span.high == result.high }

  var whole = spans[0]
  for span in spans {
    whole = Span { low: min(whole.low, span.low), high: max(whole.high, span.high) }
  }

  whole
}

pub data Damaged { file: Text, offset: Int }

pub Damaged is Shown {
  fn text(self) -> LogLine {
    "{@file} is damaged, in the part that starts at byte {@offset}"
  }
}

pub type NodeFile {
  file: io.File,
  written: Size,
  buffer: List<u8> = [],  // What follows the first `written` bytes.
  cache: Lru<Int, Frozen<Node>>,
  pub readonly reads: Int = 0,  // How many nodes have come from the file, and not from the cache.
  history: ProofOnly<List<(Size, Node)>> = proof_only([]),  // Each node that was read or added.
}
  // The cache has only nodes that came from the file, each under its own offset.
  claim lru.is_well_formed(@cache)
  claim every offset: Int {
    if lru.value_of(@cache, offset) is some(node) {
      any step in @history { step.0 == offset and step.1 == node.value }
    }
  }

// Only the file's first `size` bytes hold nodes. Any more were left by an unfinished change.
pub fn NodeFile.new(
  take file: io.File,
  size: Size,
  cache_bytes: Size = default_cache_bytes,
) -> NodeFile {
  actual_size = file.size()
  if actual_size < size { fail Damaged { file: file.name, offset: actual_size } }

  NodeFile {
    file,
    written: size,
    cache: Lru.new(max_entries: cache_bytes, max_weight: cache_bytes),
  }
}

// Call this before adding nodes. Writing over an unfinished change isn't enough: if its sync
// failed, that part of the file may never reach the disk, even when a later sync succeeds.
pub fn NodeFile.cut_unsaved_tail(self) { @file.resize(@written) }

pub fn NodeFile.size(self) -> Size { @written + @buffer.size }

pub fn NodeFile.load(edit self, link: Link) -> Frozen<Node> {
  claim @follows(old self) and @reads <= old @reads + 1
  claim every contents: Contents {
    if succeeds and @holds(contents) { contents.get(link.offset) == result.value }
  }

  if @cache.get(link.offset) is some(node) { return node }
  if link.offset >= @written { @flush() }

  damaged = Damaged { file: @file.name, offset: link.offset }
  encoded = @file.read_exact(link.offset, link.size) else fail damaged
  if crc.crc32c(0, encoded) != link.checksum { fail damaged }

  node = Frozen.of(bytes.try_decode<Node>(encoded) else fail damaged)
  @reads += 1
  @history = proof_only(@history + [(link.offset, node.value)])

  // No node counts for more than a sixteenth, so the cache can hold a whole path of even huge ones.
  _ = @cache.put(link.offset, node, weight: min(node.weight(), @cache.max_weight / 16))
  node
}

pub fn NodeFile.add(edit self, node: Node) -> Link {
  claim @follows(old self)
  claim if succeeds { result.summary.describes(node) }
  claim every contents: Contents {
    if succeeds and @holds(contents) and node.is_sound(contents) {
      result.is_sound(contents) and result.entries(contents) == node.entries(contents)
    }
  }

  encoded = bytes.encode(node)
  offset = @size()
  @history = proof_only(@history + [(offset, node)])
  @buffer.extend(encoded)
  if @buffer.size >= write_buffer_bytes { @flush() }

  link = Link {
    offset,
    size: encoded.size,
    checksum: crc.crc32c(0, encoded),
    summary: node.summary(),
  }

  prove every contents: Contents {
    if contents.get(offset) == node and node.is_sound(contents) {
      link.is_sound(contents) and link.entries(contents) == node.entries(contents)
    }
  } by {
    opens_to(link, contents, node)
  }

  link
}

// Makes an empty file a copy of another, so that the same links lead to the same nodes.
pub fn NodeFile.copy_bytes_of(edit self, source: NodeFile) {
  require @size() == 0 and source.buffer.is_empty()

  source.file.read_with(max_bytes: source.written, chunk => {
    @buffer.extend(chunk)
    @flush()
  })
}

fn NodeFile.flush(edit self) {
  @file.write_at(@written, @buffer)
  @written = @size()
  @buffer.clear()
}

// Makes every node that has been added durable.
pub fn NodeFile.sync(edit self) {
  claim if succeeds { io.File.sync returned _ }

  @flush()
  @file.sync()
}

// For proofs, a file is the node at each offset, including those that are yet to be added.
pub type Contents = SpecMap<Int, Node>

// What the proofs assume of a file: an offset always gives the node that was put there.
pub spec fn NodeFile.holds(self, contents: Contents) -> Bool {
  opaque

  every step in @history { contents.get(step.0) == step.1 }
}

// Whether it's the same file, after more loading and adding.
pub spec fn NodeFile.follows(self, earlier: NodeFile) -> Bool {
  every contents: Contents {
    if @holds(contents) { earlier.holds(contents) }
  }
}

// The entries of a subtree, from left to right.
pub spec fn Link.entries(self, contents: Contents) -> [Entry] {
  opaque

  decreases (@summary.height + 1, 0)

  node = contents.get(@offset) else return []
  match node {
    :leaf(entries) => entries
    :inner(children) => entries_lower_than(@summary.height, children, contents)
  }
}

// The limit on the height only ends the recursion, in a file whose links go round in a circle.
spec fn entries_lower_than(height: Size, links: [Link], contents: Contents) -> [Entry] {
  decreases (height, links.size + 1)

  last = links.last() else return []
  if last.summary.height >= height { return [] }
  entries_lower_than(height, links[..links.size - 1], contents) + last.entries(contents)
}

pub spec fn entries_below(links: [Link], contents: Contents) -> [Entry] {
  links.flat_map(link => link.entries(contents))
}

// Whether every link in a subtree leads to a node, and sums it up rightly.
pub spec fn Link.is_sound(self, contents: Contents) -> Bool {
  opaque

  decreases @summary.height

  node = contents.get(@offset) else return false
  @summary.describes(node)
    and if node is :inner(children) {
      every child in children {
        child.summary.height == @summary.height - 1 and child.is_sound(contents)
      }
    }
}

pub spec fn Node.entries(self, contents: Contents) -> [Entry] {
  match self {
    :leaf(entries) => entries
    :inner(children) => entries_below(children, contents)
  }
}

// Whether its children are sound, and all of one height.
pub spec fn Node.is_sound(self, contents: Contents) -> Bool {
  if self is :inner(children) {
    every child in children {
      child.is_sound(contents) and child.summary.height == children[0].summary.height
    }
  }
}

pub spec fn Summary.describes(self, node: Node) -> Bool {
  match node {
    :leaf(entries) => entries.size > 0
      and @first_key == entries[0].key
      and @height == 0
      and (any entry in entries { entry.measure == @measures.low })
      and (any entry in entries { entry.measure == @measures.high })
      and @covers_scores(node)
      and every entry in entries { @measures.has(entry.measure) }
    :inner(links) => links.size > 0
      and @first_key == links[0].summary.first_key
      and @height == links[0].summary.height + 1
      and (any link in links { link.summary.measures.low == @measures.low })
      and (any link in links { link.summary.measures.high == @measures.high })
      and @covers_scores(node)
      and every link in links {
        @measures.low <= link.summary.measures.low and link.summary.measures.high <= @measures.high
      }
  }
}

pub spec fn Summary.covers_scores(self, node: Node) -> Bool {
  opaque

  match node {
    :leaf(entries) => every entry in entries { peaks.covers(@peaks, entry.measure, entry.score) }
    :inner(links) => every link in links {
      every peak in link.summary.peaks { peaks.covers(@peaks, peak.measure, peak.score) }
    }
  }
}

// Whether the keys rise, with none repeated.
pub spec fn keys_rise(entries: [Entry]) -> Bool {
  every j in 0..entries.size {
    every i in 0..j { entries[i].key < entries[j].key }
  }
}

// Like `keys_rise`, but a key may be repeated. It's all that a sort promises, or a seek needs.
pub spec fn keys_never_fall(entries: [Entry]) -> Bool {
  every j in 0..entries.size {
    every i in 0..j { entries[i].key <= entries[j].key }
  }
}
