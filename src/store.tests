import file_details
import random
import system { FakeDisk, FakeLog }
import ./nodes { Entry }
import ./test_folders { link_folder }

with Fs, Disk, FileInfo, FileControl = FakeDisk.new(), Log = FakeLog.new()

fn create_store() { create("db", Map.of_pairs([("main", Tree {})])) }

fn Store.set_value(edit self, value: Int) {
  @change_tree("main", [:put(Entry { key: [1], value: [], measure: value })])
}

fn Store.value(edit self) -> Int? { @trees["main"].get(edit @file, [1])?.measure }

fn save_value(value: Int) { change("db", (edit store) => store.set_value(value)) }

fn saved_value() -> Int? {
  var store = open_to_read("db")
  store.value()
}

test "a store has to be created, and only once" {
  expect saved_value() fails FolderError.no_catalog
  expect save_value(1) fails FolderError.no_catalog
  create_store()
  expect saved_value() is none
  expect create_store() fails FolderError.already_a_catalog
}

test "create leaves alone the nodes of a store that has lost its manifest" {
  create_store()
  save_value(1)
  io.remove("db/manifest")
  nodes = io.read("db/nodes.0")
  expect create_store() fails FolderError.lost_manifest
  expect io.list_names("db") == ["nodes.0"] and io.read("db/nodes.0") == nodes
}

test "a lost manifest is noticed even if every tree was empty" {
  create_store()
  save_value(1)
  change("db", (edit store) => store.change_tree("main", [:remove([1])]))
  io.remove("db/manifest")
  expect io.read("db/nodes.1").is_empty()
  expect saved_value() fails FolderError.lost_manifest
}

test "what an interrupted create leaves isn't damage" {
  io.make_folders("db")
  io.save("db/nodes.0", [])
  expect saved_value() fails FolderError.no_catalog
  expect create_store() succeeds
}

data Refused {}

test "a change that fails saves nothing" {
  create_store()
  save_value(1)
  expect change("db", (edit store) => {
    store.set_value(2)
    fail Refused {}
  }) fails Refused {}

  expect saved_value() == 1
}

test "old files are removed, and a reader keeps its view of one" {
  create_store()
  save_value(1)
  var reader = open_to_read("db")
  for value in 2..=9 { save_value(value) }
  expect io.list_names("db") == ["manifest", "nodes.4"]
  expect reader.value() == 1 and saved_value() == 9
}

test "a compaction clears away what an earlier one left unfinished" {
  create_store()
  for value in 1..=2 { save_value(value) }
  expect change("db", (edit store) => {
    io.save("db/nodes.1", "left over".repeat(100))
    store.set_value(3)
  }) succeeds

  expect io.list_names("db") == ["manifest", "nodes.1"] and saved_value() == 3
  expect io.read("db/nodes.1").size == open_to_read("db").file.size()
}

test "a power loss during a change that compacts leaves the old value or the new one" {
  create_store()
  for value in 1..=2 { save_value(value) }
  Disk.power_loss_after = each(0..30)
  var is_saved = true
  save_value(3) catch _ { is_saved = false }
  Disk.restart(each(0..10))
  expect saved_value() == 3 or (saved_value() == 2 and not is_saved)
}

test "any changed or missing byte of the manifest is noticed" {
  create_store()
  save_value(1)
  sound = io.read("db/manifest")
  for at in 0..sound.size {
    for damaged in [copy sound[..at], sound[..at] + [sound[at] ^ 1] + sound[at + 1..]] {
      io.save("db/manifest", damaged)
      expect saved_value() fails Damaged { .. }
    }
  }
}

// After this, the next change that saves a large value starts a compaction.
fn create_half_unused_store() {
  create_store()
  for value in 1..=2 { save_large_value(value) }
}

const large_bytes = 5000

fn save_large_value(value: Int) {
  entry = Entry { key: [1], value: List.filled(large_bytes, 7), measure: value }
  change("db", (edit store) => store.change_tree("main", [:put(entry)]))
}

test "a compaction that fills the disk doesn't stop the next change" {
  create_half_unused_store()
  Fs.free_bytes = large_bytes * 3 / 2
  save_large_value(3)
  expect save_value(4) succeeds
}

fn node_files() -> List<Text> {
  io.list_names("db").filter(name => name.starts_with("nodes."))
}

test "however little room there is, a change leaves just one file of nodes" {
  create_half_unused_store()
  Fs.free_bytes = 10 * each(0..large_bytes / 4)
  var is_saved = true
  save_large_value(3) catch io.Error { reason: :full, .. } { is_saved = false }
  expect node_files().size == 1 and saved_value() == if is_saved { 3 } else { 2 }
}

// Returns the disk as a kill, or else a failure, leaves it at this step of a change that compacts.
fn interrupt_compacting_change(step: Int, is_killed: Bool) -> FakeDisk {
  create_half_unused_store()
  if is_killed { Fs.snapshot_at = step } else { Fs.failing_changes = [step] }
  save_large_value(3) catch _ {}
  Fs.failing_changes = []
  Fs.at_snapshot()
}

test "wherever a change stops, the next frees what it left before asking for any room" {
  disk = interrupt_compacting_change(each(0..30), is_killed: each(true, false))
  with Fs, Disk, FileInfo, FileControl = take disk {
    change("db", (edit store) => {
      expect node_files().map(name => io.read("db/{name}").size) == [store.file.size()]
    })
  }
}

test "wherever a change stops, a power loss during the next loses nothing that was saved" {
  set_time_limit(120s)
  disk = interrupt_compacting_change(each(0..30), is_killed: each(true, false))
  with Fs, Disk, FileInfo, FileControl = take disk {
    Disk.power_loss_after = each(0..12)
    var is_saved = true
    save_value(4) catch _ { is_saved = false }
    Disk.restart(each(0..12))
    expect saved_value() == 4 or (saved_value() is some(2 | 3) and not is_saved)
  }
}

fn permissions(name: Str) -> (Int, Int, Int) {
  details = file_details.metadata("db/{name}", follow: true) else panic("the file is there")
  (details.mode, details.user, details.group)
}

test "a private store stays private when it's compacted" {
  create_half_unused_store()
  file_details.chmod("db/nodes.0", 0o600)
  save_large_value(3)
  expect permissions("nodes.1").0 == 0o600
}

test "no change alters who may use a store's files" (others: u8, user: u16, group: u16) {
  // Linux has this file, which std reads to learn whether 65534 is a real id.
  Fs.write_file("/proc/self/uid_map", "         0          0 4294967295\n")
  mode = 0o600 + Int(others) % 0o100
  create_store()
  for name in io.list_names("db") {
    file_details.chmod("db/{name}", mode)
    file_details.chown("db/{name}", Int(user), Int(group))
  }

  for value in 1..=6 {
    save_value(value)
    for name in io.list_names("db") { expect permissions(name) == (mode, Int(user), Int(group)) }
  }

  expect node_files() == ["nodes.2"]
}

test "a store can be read in a folder that can't be listed" {
  create_store()
  save_value(1)
  file_details.chmod("db", 0o100)
  expect io.list_names("db") fails io.Error { reason: :denied, .. }
  expect saved_value() == 1
}

test "in a folder that can't be listed, the manifest may be a link that goes by way of its parent" {
  create_store()
  save_value(1)
  io.rename("db/manifest", "db/kept")
  file_details.make_symlink("../db/kept", "db/manifest")
  file_details.chmod("db", 0o100)
  expect saved_value() == 1
}

test "a folder that can't be listed has its manifest's damage or loss reported by name" {
  create_store()
  is_lost = each(false, true)
  if is_lost { io.remove("db/manifest") } else { io.save("db/manifest", "damaged") }
  file_details.chmod("db", 0o100)
  if is_lost {
    expect saved_value() fails io.Error { path: "db/manifest", reason: :missing, .. }
  } else {
    expect saved_value() fails Damaged { file: "db/manifest", offset: 0 }
  }
}

test "a store's files may be links to others in its folder" {
  create_store()
  save_value(1)
  io.make_folders("db/kept")
  for name in ["manifest", "nodes.0"] {
    io.rename("db/{name}", "db/kept/{name}")
    file_details.make_symlink_below(io.Folder.open_to_edit("db"), name, to: "kept/{name}")
  }

  for value in 2..=4 {
    expect saved_value() == value - 1
    save_value(value)
  }

  expect saved_value() == 4 and node_files() == ["nodes.1"]
  expect file_details.link_target("db/manifest") == "kept/manifest".bytes
}

type Step = save | refuse | link | delete

test "hard-linked copies act as separate stores, whatever is done to them" (seed: u16) {
  var rng = random.new(seed), values = Map<Text, Int>()
  create_store()
  save_value(0)
  values["db"] = 0
  for number in 1..=12 {
    name = try rng.choice(values.keys())
    match Step.all[rng.below(4)] {
      :save => {
        change("./{name}", (edit store) => store.set_value(number))
        values[name] = number
      }
      :refuse => expect change("./{name}", (edit store) => {
        store.set_value(number)
        _ = store.value()  // This writes the new node to the file.
        fail Refused {}
      }) fails Refused {}
      :link => {
        link_folder("./{name}", "./copy{number}")
        values["copy{number}"] = values[name]
      }
      :delete => if values.size > 1 {
        io.remove_tree("./{name}")
        _ = values.swap_remove(name)
      }
    }

    for folder, value in values {
      var store = open_to_read("./{folder}")
      expect store.value() == value
    }
  }
}

test "a hard-linked copy costs one change the room of a compaction, and keeps its permissions" {
  create_half_unused_store()
  file_details.chmod("db/nodes.0", 0o600)
  link_folder("db", "snap")
  Fs.free_bytes = large_bytes * 5 / 2  // That's for what's in use, and for the change itself.
  change("db", (edit store) => store.change_tree("main", [
    :put(Entry { key: [2], value: [], measure: 0 }),
  ]))
  expect node_files() == ["nodes.1"] and permissions("nodes.1").0 == 0o600

  // Each has a file to itself now, so neither needs another.
  for folder in ["db", "snap"] {
    change("./{folder}", (edit _) => {})
  }

  expect node_files() == ["nodes.1"] and io.list_names("snap") == ["manifest", "nodes.0"]
}

test "a hard-linked store with no room for its own file refuses a change, and leaves nothing" {
  create_half_unused_store()
  link_folder("db", "snap")
  Fs.free_bytes = large_bytes / 2
  expect save_value(3) fails io.Error { reason: :full, .. }
  expect node_files() == ["nodes.0"] and saved_value() == 2
}

type Backup = file | empty_folder | full_folder

// Returns the path that has to remain.
fn Backup.make(self, number: Int) -> Path {
  path: Path = "db/nodes.{number}"
  if self is not :file { io.make_folders(path) }
  kept: Path = if self is :full_folder { "{path}/nodes.0" } else { path }
  if self is not :empty_folder { io.save(kept, "backup") }
  kept
}

test "a number over one above that in use is left alone, and doesn't stop room being freed" {
  number = each(2, 3, 10, 20270108)
  create_half_unused_store()
  kept = each(Backup.all).make(number)
  expect change("db", (edit _) => { fail Refused {} }) fails Refused {}
  save_large_value(3)
  expect io.exists(kept) and Log.lines.is_empty()
  expect node_files().sorted() == ["nodes.1", "nodes.{number}"]
}

test "wherever a change fails, it leaves alone a number over one above that in use" {
  create_half_unused_store()
  if each(false, true) { link_folder("db", "snap") }
  kept = each(Backup.all).make(each(2, 20270108))
  Fs.failing_changes = [each(0..30)]
  save_large_value(3) catch _ {}
  expect io.exists(kept)
}

test "an earlier number that can't be removed doesn't stop room being freed" {
  create_store()
  for value in 1..=3 { save_value(value) }
  kept = Backup.full_folder.make(0)
  for value in 4..=9 { save_value(value) }
  expect io.exists(kept) and node_files() == ["nodes.0", "nodes.4"]
}

test "a full folder with the next number blocks compaction, and any change to a shared file" {
  create_half_unused_store()
  kept = Backup.full_folder.make(1)
  save_large_value(3)
  warning = `unused space couldn't be reclaimed: "db/nodes.1": the folder isn't empty`
  expect Log.lines.map(line => "{line}") == [warning, "the change is saved, but {warning}"]

  io.make_folders("snap")
  file_details.make_hard_link("db/nodes.0", "snap/nodes.0")
  expect save_value(4) fails io.Error { reason: :not_empty, .. }
  expect io.exists(kept) and saved_value() == 3
}
