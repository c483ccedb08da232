// A folder of named trees that change together or not at all.
//
// `nodes.N` holds the trees' nodes, and `manifest` says which N is current and where each root is.
// A change adds nodes, syncs them and then replaces the manifest, which is the moment that it takes
// effect. So there's nothing to recover after a crash, and readers need no lock.
import bytes { Bytes }
import crc
import io
import ./nodes { Contents, Damaged, NodeFile }
import ./tree { Change, Tree }

const nodes_prefix = "nodes."

data Manifest { generation: Size, node_bytes: Size, trees: Map<Text, Tree> }

Manifest is Bytes { is_saved = true }

pub table FolderError | message: LogLine {
  no_catalog          | "there's no catalog in that folder; make one with `create`"
  already_a_catalog   | "there's already a catalog in that folder"
  lost_manifest       | "the catalog is damaged: its nodes remain, but its manifest is missing"
}

pub FolderError is Shown {
  fn text(self) -> LogLine { @message }
}

// The trees as they were when it was opened, whatever other commands have done since.
pub type Store { pub file: NodeFile, pub trees: Map<Text, Tree>, generation: Size }

pub fn create(folder: Path, take trees: Map<Text, Tree>) {
  io.make_folders(folder)
  _lock = io.lock("{folder}/")
  if manifest_bytes(folder) is not none { fail FolderError.already_a_catalog }

  file = new_node_file(nodes_path(folder, 0), replacing: none)
  var store = Store { file, trees, generation: 0 }
  store.commit(folder)
}

pub fn open_to_read(folder: Path) -> Store {
  loop {
    manifest = read_manifest(folder)
    file = io.open(nodes_path(folder, manifest.generation)) catch e {
      was_compacted =
        e.reason is :missing and read_manifest(folder).generation != manifest.generation
      if was_compacted { continue }
      fail e
    }

    return Store.of(manifest, file)
  }
}

// Waits for any other writer, and saves what `work` does to the trees unless it fails.
pub fn change<E>(folder: Path, work: fn(edit Store) fails E) {
  _lock = io.lock("{folder}/") catch io.Error { reason: :missing, .. } {
    fail FolderError.no_catalog
  }

  manifest = read_manifest(folder)
  file = io.open_to_write(nodes_path(folder, manifest.generation), create: false)
  var store = Store.of(manifest, file)
  store.file.discard_unfinished()
  store.discard_leftovers(folder) catch e { Log.line("unused space couldn't be reclaimed: {e}") }
  work(edit store)
  store.commit(folder)

  // The change is saved, so a failure from here on mustn't be reported as the change's.
  store.reclaim_space(folder) catch e {
    Log.line("the change is saved, but unused space couldn't be reclaimed: {e}")
  }
}

pub fn Store.change_tree(edit self, name: Str, take changes: List<Change>) {
  require @trees.has(name)
  claim @has_changed_only(old self, name)
  claim every contents: Contents {
    if succeeds and @file.holds(contents) and (old @trees[name]).is_sound(contents) {
      @trees[name].is_sound(contents)
        and tree.is_changed(
          @trees[name].entries(contents),
          (old @trees[name]).entries(contents),
          old changes,
        )
    }
  }

  @trees[name] = @trees[name].changed(edit @file, changes)
}

fn Store.of(manifest: Manifest, take file: io.File) -> Store {
  Store {
    file: NodeFile.new(file, manifest.node_bytes),
    trees: manifest.trees,
    generation: manifest.generation,
  }
}

fn Store.commit(edit self, folder: Path) {
  claim before io.save(_, _) { NodeFile.sync returned _ }
  claim if succeeds { io.save returned _ }

  @file.sync()
  manifest = Manifest { generation: @generation, node_bytes: @file.size(), trees: @trees }
  encoded = bytes.encode(manifest)
  io.save("{folder}/manifest", concat([crc.crc32c(0, encoded).be_bytes(), encoded]))
}

fn read_manifest(folder: Path) -> Manifest {
  contents = manifest_bytes(folder) else fail FolderError.no_catalog
  damaged = Damaged { file: "{folder}/manifest", offset: 0 }
  checksum = contents.be32(0) else fail damaged
  if crc.crc32c(0, contents[4..]) != checksum { fail damaged }

  bytes.try_decode<Manifest>(contents[4..]) else fail damaged
}

// Returns none if the folder has no store, and fails if it has one that has lost its manifest.
fn manifest_bytes(folder: Path) -> List<u8>? {
  path: Path = "{folder}/manifest"
  io.read(path) catch io.Error { reason: :missing, .. } {
    if not has_used_nodes(folder) { return none }

    // A reader has no lock, so the store may have been made and filled since it first looked.
    io.read(path) catch io.Error { reason: :missing, .. } { fail FolderError.lost_manifest }
  }
}

// An interrupted `create` leaves only an empty first file, so any other shows there was a manifest.
fn has_used_nodes(folder: Path) -> Bool {
  entries = io.list(folder) catch io.Error { reason: :missing, .. } { return false }
  entries.any(entry => {
    generation_of(entry.name) is some(generation) and (generation > 0 or entry.stat.size > 0)
  })
}

// Moves to a new file once over half of this one is replaced nodes. A reader that has the old file
// open can go on reading it after it's removed.
fn Store.reclaim_space(edit self, folder: Path) {
  live_bytes = @trees.values().sum(each_tree => each_tree.byte_count())
  if @file.size() <= 2 * live_bytes { return }

  self = @compacted(folder) catch e {
    // A save that failed may still have replaced the manifest, and then both files have to stay.
    current = read_manifest(folder).generation
    remove_node_files(folder, generation => generation > current)
    fail e
  }

  remove_node_files(folder, generation => generation != @generation)
}

// Removes the files that an interrupted compaction left, since this change may need their room.
fn Store.discard_leftovers(edit self, folder: Path) {
  remove_node_files(folder, generation => generation > @generation)
  if generations_in(folder).any(generation => generation < @generation) {
    @commit(folder)  // Until then, a power loss could bring back the manifest of an earlier file.
    remove_node_files(folder, generation => generation < @generation)
  }
}

fn remove_node_files(folder: Path, is_unused: fn(Int) -> Bool) {
  for generation in generations_in(folder) {
    if is_unused(generation) { io.remove(nodes_path(folder, generation)) }
  }
}

fn Store.compacted(edit self, folder: Path) -> Store {
  claim every from: Contents {
    every to: Contents {
      if succeeds and @file.holds(from) and result.file.holds(to) {
        are_copies(result.trees, @trees, from, to)
      }
    }
  }

  generation = @generation + 1
  file = new_node_file(nodes_path(folder, generation), replacing: nodes_path(folder, @generation))
  var next = Store { file, trees: Map(), generation }
  for name, original in @trees {
    invariant every done: Text {
      next.trees.has(done) == (@trees.has(done) and not _rest.has(done))
    }

    invariant every from: Contents {
      every to: Contents {
        if @file.holds(from) and next.file.holds(to) {
          every done, copied in next.trees { copied.is_copy_of(@trees[done], from, to) }
        }
      }
    }

    next.trees[name] = original.copied(edit @file, edit next.file)
  }

  next.commit(folder)
  next
}

// The file gets the owner and permissions of the one that it's `replacing`.
fn new_node_file(path: Path, replacing: Path?) -> NodeFile {
  io.remove(path, durable: false)
  file = io.create_new(path, replacing)
  io.sync_parent(path)
  NodeFile.new(file, 0)
}

fn nodes_path(folder: Path, generation: Int) -> Path { "{folder}/{nodes_prefix}{generation}" }

fn generations_in(folder: Path) -> List<Int> {
  io.list_names(folder).filter_map(name => generation_of(name))
}

fn generation_of(file_name: Str) -> Int? { (try file_name.strip_prefix(nodes_prefix)).to_int() }

pub spec fn Store.has_changed_only(self, earlier: Store, name: Str) -> Bool {
  @file.follows(earlier.file) and every other: Text {
    @trees.has(other) == earlier.trees.has(other)
      and (other == name or @trees.get(other) == earlier.trees.get(other))
  }
}

pub spec fn are_copies(
  copies: Map<Text, Tree>,
  originals: Map<Text, Tree>,
  from: Contents,
  to: Contents,
) -> Bool {
  (every name, _ in originals { copies.has(name) }) and every name, copied in copies {
    originals.get(name) is some(original) and copied.is_copy_of(original, from, to)
  }
}
