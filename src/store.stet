// A folder of named trees that change together or not at all.
//
// `nodes.N` holds the trees' nodes, and `manifest` says which N is current and where each root is.
// A change adds nodes, syncs them and then replaces the manifest, which is the moment that it takes
// effect. So there's nothing to recover after a crash, and readers need no lock.
//
// A copy by hard links shares the file of nodes, so a change first moves to a file of its own.
import bytes { Bytes }
import crc
import io
import ./home { Home }
import ./nodes { Contents, Damaged, NodeFile }
import ./tree { Change, Tree }

const manifest_name = "manifest"
const nodes_prefix = "nodes."

data Manifest { generation: Size, node_bytes: Size, trees: Map<Text, Tree> }

Manifest is Bytes { is_saved = true }

pub table FolderError | message: LogLine {
  no_catalog          | "there's no catalog in that folder; make one with `create`"
  already_a_catalog   | "there's already a catalog in that folder"
  lost_manifest       | "the catalog is damaged: its nodes remain, but its manifest is missing"
}

pub FolderError is Shown {
  fn text(self) -> LogLine { @message }
}

// The trees as they were when it was opened, whatever other commands have done since.
pub type Store { pub file: NodeFile, pub trees: Map<Text, Tree>, generation: Size }

pub fn create(folder: Path, take trees: Map<Text, Tree>) {
  io.make_folders(folder)
  home = Home.to_change(folder)
  if manifest_bytes(home) is not none { fail FolderError.already_a_catalog }

  var store = Store { file: new_node_file(home, 0, replacing: none), trees, generation: 0 }
  store.commit(home)
}

pub fn open_to_read(folder: Path) -> Store {
  home = Home.to_read(folder) catch e {
    if e.reason is :missing { fail FolderError.no_catalog }
    if e.reason is not :denied { fail e }

    // A user who may not list a folder can't hold it open, but may still read its files by name.
    return open_latest(
      () => decode_manifest(io.read("{folder}/manifest"), "{folder}/manifest"),
      name => io.open("{folder}/{name}"),
    )
  }

  open_latest(() => read_manifest(home), name => home.folder.open(home.resolve(name)))
}

fn open_latest<E>(
  latest: fn() -> Manifest fails E,
  open: fn(Str) -> io.File fails io.Error,
) -> Store {
  loop {
    manifest = latest()
    file = open(nodes_name(manifest.generation)) catch e {
      was_compacted = e.reason is :missing and latest().generation != manifest.generation
      if was_compacted { continue }
      fail e
    }

    return Store.of(manifest, file)
  }
}

// Waits for any other writer, and saves what `work` does to the trees unless it fails.
pub fn change<E>(folder: Path, work: fn(edit Store) fails E) {
  home = Home.to_change(folder) catch io.Error { reason: :missing, .. } {
    fail FolderError.no_catalog
  }

  manifest = read_manifest(home)
  name = home.resolve(nodes_name(manifest.generation))
  file = home.folder.open_to_write(name, create: false)
  is_shared = not home.reserve(file, name)
  var store = Store.of(manifest, file)
  if not is_shared { store.file.discard_unfinished() }
  store.discard_leftovers(home) catch e { Log.line("unused space couldn't be reclaimed: {e}") }
  if is_shared { store.unshare(home) }

  work(edit store)
  store.commit(home)

  // The change is saved, so a failure from here on mustn't be reported as the change's.
  store.reclaim_space(home) catch e {
    Log.line("the change is saved, but unused space couldn't be reclaimed: {e}")
  }
}

pub fn Store.change_tree(edit self, name: Str, take changes: List<Change>) {
  require @trees.has(name)
  claim @has_changed_only(old self, name)
  claim every contents: Contents {
    if succeeds and @file.holds(contents) and (old @trees[name]).is_sound(contents) {
      @trees[name].is_sound(contents)
        and tree.is_changed(
          @trees[name].entries(contents),
          (old @trees[name]).entries(contents),
          old changes,
        )
    }
  }

  @trees[name] = @trees[name].changed(edit @file, changes)
}

fn Store.of(manifest: Manifest, take file: io.File) -> Store {
  Store {
    file: NodeFile.new(file, manifest.node_bytes),
    trees: manifest.trees,
    generation: manifest.generation,
  }
}

fn Store.commit(edit self, home: Home) {
  claim before io.Folder.save(_, _, _) { NodeFile.sync returned _ }
  claim if succeeds { io.Folder.save returned _ }

  @file.sync()
  manifest = Manifest { generation: @generation, node_bytes: @file.size(), trees: @trees }
  encoded = bytes.encode(manifest)
  contents = concat([crc.crc32c(0, encoded).be_bytes(), encoded])
  home.folder.save(home.resolve(manifest_name), contents)
}

fn read_manifest(home: Home) -> Manifest {
  contents = manifest_bytes(home) else fail FolderError.no_catalog
  decode_manifest(contents, home.folder.name_of(manifest_name))
}

fn decode_manifest(contents: [u8], file: Str) -> Manifest {
  damaged = Damaged { file, offset: 0 }
  checksum = contents.be32(0) else fail damaged
  if crc.crc32c(0, contents[4..]) != checksum { fail damaged }

  bytes.try_decode<Manifest>(contents[4..]) else fail damaged
}

// Returns none if the folder has no store, and fails if it has one that has lost its manifest.
fn manifest_bytes(home: Home) -> List<u8>? {
  home.folder.read(home.resolve(manifest_name)) catch io.Error { reason: :missing, .. } {
    if not has_used_nodes(home) { return none }

    // A reader has no lock, so the store may have been made and filled since it first looked.
    home.folder.read(home.resolve(manifest_name)) catch io.Error { reason: :missing, .. } {
      fail FolderError.lost_manifest
    }
  }
}

// An interrupted `create` leaves only an empty first file, so any other shows there was a manifest.
fn has_used_nodes(home: Home) -> Bool {
  entries = home.folder.list() catch io.Error { reason: :missing, .. } { return false }
  entries.any(entry => {
    generation_of(entry.name) is some(generation) and (generation > 0 or entry.stat.size > 0)
  })
}

// Moves to a new file once over half of this one is replaced nodes. A reader that has the old file
// open can go on reading it after it's removed.
fn Store.reclaim_space(edit self, home: Home) {
  live_bytes = @trees.values().sum(each_tree => each_tree.byte_count())
  if @file.size() <= 2 * live_bytes { return }

  self = @compacted(home) catch e {
    @discard_failed_move(home)
    fail e
  }

  @remove_earlier_files(home)
}

// Moves to a file of its own, and leaves this one as it is for the stores that share it.
fn Store.unshare(edit self, home: Home) {
  // Damage stops a compaction, but it mustn't stop the change that repairs it.
  self = (@compacted(home) catch Damaged(_) { @duplicated(home) }) catch e {
    @discard_failed_move(home)
    fail e
  }

  @remove_earlier_files(home) catch e { Log.line("unused space couldn't be reclaimed: {e}") }
}

// A save that failed may still have replaced the manifest, and then both files have to stay.
fn Store.discard_failed_move(self, home: Home) {
  if read_manifest(home).generation == @generation { @remove_next_file(home) }
}

// Removes the files that an interrupted compaction left, since this change may need their room.
fn Store.discard_leftovers(edit self, home: Home) {
  @remove_next_file(home)
  if generations_in(home).any(generation => generation < @generation) {
    @commit(home)  // Until then, a power loss could bring back the manifest of an earlier file.
    @remove_earlier_files(home)
  }
}

// No compaction gets further than the next number, so any higher one is the user's.
fn Store.remove_next_file(self, home: Home) {
  name = nodes_name(@generation + 1)
  if home.folder.exists(name) { home.folder.remove(name) }
}

// The latest goes first, so that they don't pile up behind one that can't be removed.
fn Store.remove_earlier_files(self, home: Home) {
  for generation in reverse generations_in(home).sorted() {
    if generation < @generation { home.folder.remove(nodes_name(generation)) }
  }
}

fn Store.compacted(edit self, home: Home) -> Store {
  claim every from: Contents {
    every to: Contents {
      if succeeds and @file.holds(from) and result.file.holds(to) {
        are_copies(result.trees, @trees, from, to)
      }
    }
  }

  var next = Store { file: @next_file(home), trees: Map(), generation: @generation + 1 }
  for name, original in @trees {
    invariant every done: Text {
      next.trees.has(done) == (@trees.has(done) and not _rest.has(done))
    }

    invariant every from: Contents {
      every to: Contents {
        if @file.holds(from) and next.file.holds(to) {
          every done, copied in next.trees { copied.is_copy_of(@trees[done], from, to) }
        }
      }
    }

    next.trees[name] = original.copied(edit @file, edit next.file)
  }

  next.commit(home)
  next
}

fn Store.duplicated(self, home: Home) -> Store {
  var next = Store { file: @next_file(home), trees: @trees, generation: @generation + 1 }
  next.file.copy_bytes_of(@file)
  next.commit(home)
  next
}

fn Store.next_file(self, home: Home) -> NodeFile {
  new_node_file(home, @generation + 1, replacing: home.resolve(nodes_name(@generation)))
}

// The file gets the owner and permissions of the one that it's `replacing`.
fn new_node_file(home: Home, generation: Int, replacing: Str?) -> NodeFile {
  name = nodes_name(generation)
  home.folder.remove(name, durable: false)
  file = home.folder.create_new(name, replacing)
  file.lock()  // Other writers then leave it alone. See `Home.reserve`.
  home.folder.sync()
  NodeFile.new(file, 0)
}

fn nodes_name(generation: Int) -> Text { "{nodes_prefix}{generation}" }

fn generations_in(home: Home) -> List<Int> {
  home.folder.list_names().filter_map(name => generation_of(name))
}

fn generation_of(file_name: Str) -> Int? { (try file_name.strip_prefix(nodes_prefix)).to_int() }

pub spec fn Store.has_changed_only(self, earlier: Store, name: Str) -> Bool {
  @file.follows(earlier.file) and every other: Text {
    @trees.has(other) == earlier.trees.has(other)
      and (other == name or @trees.get(other) == earlier.trees.get(other))
  }
}

pub spec fn are_copies(
  copies: Map<Text, Tree>,
  originals: Map<Text, Tree>,
  from: Contents,
  to: Contents,
) -> Bool {
  (every name, _ in originals { copies.has(name) }) and every name, copied in copies {
    originals.get(name) is some(original) and copied.is_copy_of(original, from, to)
  }
}
