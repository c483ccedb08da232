// A folder of named trees that change together or not at all.
//
// `nodes.N` holds the trees' nodes, and `manifest` says which N is current and where each root is.
// A change adds nodes, syncs them and then replaces the manifest, which is the moment that it takes
// effect. So there's nothing to recover after a crash, and readers need no lock.
//
// A copy by hard links shares the file of nodes, so a change first moves to a file of its own.
part store/compaction, store/generations, store/manifest

import bytes { Bytes }
import crc
import io
import ./home { Home, manifest_name }
import ./nodes { Contents, Damaged, NodeFile }
import ./tree { Change, Tree }

pub table FolderError | message: LogLine {
  no_catalog          | "there's no catalog in that folder; make one with `create`"
  already_a_catalog   | "there's already a catalog in that folder"
  lost_manifest       | "the catalog is damaged: its nodes remain, but its manifest is missing"
}

pub FolderError is Shown {
  fn text(self) -> LogLine { @message }
}

// The trees as they were when it was opened, whatever other commands have done since.
pub type Store { pub file: NodeFile, pub trees: Map<Text, Tree>, generation: Size }

pub fn create(folder: Path, take trees: Map<Text, Tree>) {
  io.make_folders(folder)
  home = Home.to_change(folder)
  if manifest_bytes(home) is not none { fail FolderError.already_a_catalog }

  var store = Store { file: new_node_file(home, 0, replacing: none), trees, generation: 0 }
  store.commit(home)
}

pub fn open_to_read(folder: Path) -> Store {
  home = Home.to_read(folder) catch io.Error { reason: :missing, .. } {
    fail FolderError.no_catalog
  }

  loop {
    manifest = read_manifest(home)
    file = home.open(nodes_name(manifest.generation)) catch e {
      was_compacted = e.reason is :missing and read_manifest(home).generation != manifest.generation
      if was_compacted { continue }
      fail e
    }

    return Store.of(manifest, file)
  }
}

// Waits for any other writer, and saves what `work` does to the trees unless it fails.
pub fn change<E>(folder: Path, work: fn(edit Store) fails E) {
  home = Home.to_change(folder) catch io.Error { reason: :missing, .. } {
    fail FolderError.no_catalog
  }

  var store = open_to_change(home)
  work(edit store)
  store.commit(home)

  // The change is saved, so a failure from here on mustn't be reported as the change's.
  if store.is_mostly_unused() {
    store.move_to_next_file(home, :reclaim_space) catch e {
      warn_of_unused_space("{e}", is_change_saved: true)
    }
  }
}

// Returns a store that has a file to itself, with nothing left of any interrupted change.
fn open_to_change(home: Home) -> Store {
  manifest = read_manifest(home)
  name = home.resolve(nodes_name(manifest.generation))
  file = home.folder().open_to_write(name, create: false)
  is_shared = not home.reserve(file, name)
  var store = Store.of(manifest, file)

  // On a full disk, each of these steps may need the room that those before it free. Removing stray
  // files may save a manifest, and unsharing copies the nodes. But a shared file keeps its tail,
  // which may be nodes that another store has saved.
  if not is_shared { store.file.cut_unsaved_tail() }
  store.remove_stray_files(home) catch e { warn_of_unused_space("{e}", is_change_saved: false) }
  if is_shared { store.move_to_next_file(home, :unshare) }
  store
}

pub fn Store.change_tree(edit self, name: Str, take changes: List<Change>) {
  require @trees.has(name)
  claim @has_changed_only(old self, name)
  claim every contents: Contents {
    if succeeds and @file.holds(contents) and (old @trees[name]).is_sound(contents) {
      @trees[name].is_sound(contents)
        and tree.is_changed(
          @trees[name].entries(contents),
          (old @trees[name]).entries(contents),
          old changes,
        )
    }
  }

  @trees[name] = @trees[name].changed(edit @file, changes)
}

fn Store.of(manifest: Manifest, take file: io.File) -> Store {
  Store {
    file: NodeFile.new(file, manifest.node_bytes),
    trees: manifest.trees,
    generation: manifest.generation,
  }
}

pub spec fn Store.has_changed_only(self, earlier: Store, name: Str) -> Bool {
  @file.follows(earlier.file) and every other: Text {
    @trees.has(other) == earlier.trees.has(other)
      and (other == name or @trees.get(other) == earlier.trees.get(other))
  }
}
