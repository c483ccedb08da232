import system { FakeDisk }

with Fs, Disk, FileInfo, FileControl = FakeDisk.new()

fn leaf(key: Str, measure: Int) -> Node { :leaf([Entry { key: key.bytes, value: [7], measure }]) }

fn save_leaf() -> Link {
  var file = NodeFile.new(io.open_to_write("nodes"), 0)
  link = file.add(leaf("a", 5))
  file.sync()
  link
}

test "a node can be read as soon as it's added, and after a power loss once it's synced" {
  var file = NodeFile.new(io.open_to_write("nodes"), 0)
  link = file.add(leaf("a", 5))
  expect file.load(link).value == leaf("a", 5)
  file.sync()
  _ = take file

  Disk.restart(each(0..10))
  var reopened = NodeFile.new(io.open("nodes"), link.size)
  for _ in 0..2 { expect reopened.load(link).value == leaf("a", 5) }
  expect reopened.reads == 1
}

test "a link sums up its subtree" {
  var file = NodeFile.new(io.open_to_write("nodes"), 0)
  left = file.add(leaf("a", 90))
  right = file.add(leaf("b", 30))
  parent = file.add(:inner([left, right]))
  expect parent.summary == Summary {
    first_key: "a".bytes,
    height: 1,
    entries: 2,
    measures: Span { low: 30, high: 90 },
    bytes_below: parent.offset,
  }
}

test "a link has the peaks of its subtree's scores" {
  var file = NodeFile.new(io.open_to_write("nodes"), 0)
  left = file.add(:leaf([
    Entry { key: [1], value: [], measure: 90, score: 8 },
    Entry { key: [2], value: [], measure: 60, score: 2 },
  ]))

  right = file.add(:leaf([Entry { key: [3], value: [], measure: 30, score: 5 }]))
  expect file.add(:inner([left, right])).summary.peaks
    == [Peak { measure: 30, score: 5 }, Peak { measure: 90, score: 8 }]
}

test "any changed byte is noticed" {
  link = save_leaf()
  sound = io.read("nodes")
  for at in 0..sound.size {
    var changed = copy sound
    changed[at] ^= 1
    io.save("nodes", changed)
    var file = NodeFile.new(io.open("nodes"), link.size)
    expect file.load(link) fails Damaged { offset: 0, .. }
  }
}

test "a file that was cut short is noticed" {
  link = save_leaf()
  io.open_to_write("nodes").resize(3)
  expect NodeFile.new(io.open("nodes"), link.size) fails Damaged { offset: 3, .. }
}
