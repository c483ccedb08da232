import io
import random
import system { FakeDisk }

with Fs, Disk, FileInfo, FileControl = FakeDisk.new()

// Nodes this small hold two or three items, so that a few dozen entries make a tall tree.
const tiny_nodes = 1

fn new_file(name: Str = "nodes") -> NodeFile { NodeFile.new(io.open_to_write("./{name}"), 0) }

fn key_of(number: Int) -> List<u8> { number.zero_pad(5).into_bytes() }

fn entry_of(number: Int, measure: Int) -> Entry {
  Entry { key: key_of(number), value: "value {measure}".bytes, measure }
}

fn Tree.scanned(self, edit file: NodeFile) -> List<Entry> {
  var entries = List<Entry>(), scan = @scan()
  while scan.next(edit file) is some(entry) { entries.push(entry) }
  entries
}

test "a tree agrees with a sorted list, and so does each of its earlier versions" (seed: u16) {
  var rng = random.new(seed), file = new_file(), tree = Tree {}, model = List<Entry>()
  var versions = List<(Tree, List<Entry>)>()
  for _ in 0..8 {
    removal_chance = rng.float()
    var changes = List<Change>()
    for _ in 0..rng.below(if rng.chance(0.5) { 4 } else { 80 }) {
      entry = entry_of(rng.below(60), rng.below(10))
      model.retain(kept => kept.key != entry.key)
      if rng.chance(removal_chance) {
        changes.push(:remove(entry.key))
      } else {
        changes.push(:put(entry))
        model.push(entry)
      }
    }

    model.sort_by(entry => entry.key[..])
    tree = tree.changed(edit file, changes, tiny_nodes)
    versions.push((tree, model))
    for _ in 0..10 {
      keys = KeyRange { start: key_of(rng.below(60)), end: key_of(rng.below(90)) }
      (low, high) = (rng.below(8), rng.below(12))
      expect tree.seek(edit file, keys, Span { low, high }) == model.first_where(entry => {
        keys.start <= entry.key < keys.end and low <= entry.measure <= high
      })

      expect tree.get(edit file, keys.start) == model.first_where(entry => entry.key == keys.start)
    }
  }

  for (version, entries) in versions {
    expect version.scanned(edit file) == entries and version.entry_count() == entries.size
  }

  var target = new_file("copy")
  copied = tree.copied(edit file, edit target)
  expect copied.scanned(edit target) == model and copied.byte_count() == target.size()
}

fn large_tree(edit file: NodeFile) -> Tree {
  Tree {}.changed(edit file, List.filled_by(5000, n => Change.put(entry_of(n, n))), 256)
}

test "a seek reads one node at each height, even when its measure rules out most entries" {
  var file = new_file()
  tree = large_tree(edit file)
  everything = KeyRange { start: [], end: [0xFF] }
  expect tree.seek(edit file, everything, Span { low: 4321 }) == entry_of(4321, 4321)
  expect file.reads == (try tree.root).summary.height + 1
}

test "a seek with one limit on its measure reads at most two nodes at each height" (seed: u16) {
  var rng = random.new(seed), file = new_file()
  puts = List.filled_by(200, n => Change.put(entry_of(n, rng.below(100))))
  tree = Tree {}.changed(edit file, puts, tiny_nodes)
  file.sync()
  for _ in 0..20 {
    keys = KeyRange { start: key_of(rng.below(200)), end: key_of(rng.below(300)) }
    limit = rng.below(10)
    measures = [Span {}, Span { high: limit }, Span { low: 100 - limit }][rng.below(3)]
    var uncached = NodeFile.new(io.open("nodes"), file.size())
    _ = tree.seek(edit uncached, keys, measures)
    expect uncached.reads <= 2 * (try tree.root).summary.height + 1
  }
}

test "a small change writes a small part of the tree" {
  var file = new_file()
  tree = large_tree(edit file)
  _ = tree.changed(edit file, [:put(entry_of(2500, 0))], 256)
  expect file.size() - tree.byte_count() < tree.byte_count() / 50
}

test "removing every entry leaves an empty tree" {
  var file = new_file()
  removals = List.filled_by(5000, n => Change.remove(key_of(n)))
  tree = large_tree(edit file)
  expect tree.changed(edit file, removals) == Tree {}
}

test "a tree stays shallow when keys come one at a time, in either order" {
  step = each(1, -1)
  var file = new_file(), tree = Tree {}
  for n in 0..256 {
    tree = tree.changed(edit file, [:put(entry_of(500 + step * n, 0))], tiny_nodes)
  }

  expect tree.entry_count() == 256 and (try tree.root).summary.height <= 7
}

fn node_count(link: Link, edit file: NodeFile) -> Int {
  node = file.load(link)
  :inner(children) = node.value else return 1
  1 + children.sum(child => node_count(child, edit file))
}

test "looking up keys in order reads each node just once, however large an entry is" {
  padding = List.filled(each(1 << 10, 3 << 20, 9 << 20), u8(1))
  var entries = List.filled_by(12, n => entry_of(n, 0))
  edit large = entries[each(0, 5, 11)]
  if each(true, false) { large.key.extend(padding) } else { large.value = padding }

  var file = new_file()
  tree = Tree {}.changed(edit file, entries.map(entry => Change.put(entry)), tiny_nodes)
  for entry in entries { expect tree.get(edit file, entry.key) is not none }

  reads = file.reads
  expect reads == node_count(try tree.root, edit file)
}

test "scores make no difference to how many nodes seeks read, however small the cache" (seed: u16) {
  var rng = random.new(seed)
  unscored = List.filled_by(1000, n => entry_of(n, rng.below(5000)))
  (slope, noise) = (rng.below(3) * rng.below(1000), 1 + rng.below(1 << rng.below(29)))
  scored = unscored.map(entry => Entry { ..entry, score: slope * entry.measure + rng.below(noise) })
  keys = List.filled_by(300, _ => key_of(rng.below(1000)))
  cache_bytes = 1000 + rng.below(30_000)

  reads = [unscored, scored].map(entries => {
    var file = NodeFile.new(io.open_to_write("nodes"), 0, cache_bytes)
    tree = Tree {}.changed(edit file, entries.map(entry => Change.put(entry)), 256)
    for key in keys { expect tree.get(edit file, key) is not none }
    file.reads
  })

  expect reads[0] == reads[1]
}
