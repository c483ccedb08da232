import io
import random
import system { FakeDisk }
import ./tree { Change, Tree }

with Fs, Disk, FileInfo, FileControl = FakeDisk.new()

test "following the best lead each time gives the sought entries by score, then key" (seed: u16) {
  var rng = random.new(seed), file = NodeFile.new(io.open_to_write("nodes"), 0)
  entries = List.filled_by(100, n => {
    Entry { key: [u8(n)], value: [], measure: rng.below(10), score: rng.below(8) }
  })

  tall = Tree {}.changed(edit file, entries.map(entry => Change.put(entry)), node_bytes: 1)
  keys = KeyRange { start: [u8(rng.below(60))], end: [u8(rng.below(150))] }
  (low, high) = (rng.below(4), rng.below(12))

  var queue = Heap.of(to_tree(tall, keys, Span { low, high }), goes_before)
  var found = List<Entry>()
  while queue.pop(goes_before) is some(lead) {
    match lead {
      :entry(entry) => found.push(entry)
      :subtree(subtree) => {
        inside = KeyRange { ..keys, end: subtree.end }
        for next in below(subtree.link, edit file, inside, Span { low, high }) {
          queue.push(next, goes_before)
        }
      }
    }
  }

  sought =
    entries.filter(entry => keys.start <= entry.key < keys.end and low <= entry.measure <= high)
  expect found == sought.sorted_by(entry => -entry.score)
}
