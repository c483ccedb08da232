// Moving a store to its next file of nodes, to free unused space or to stop sharing a file.
part of store

// Moves to a new file once over half of this one is replaced nodes. A reader that has the old file
// open can go on reading it after it's removed.
fn Store.reclaim_space(edit self, home: Home) {
  live_bytes = @trees.values().sum(each_tree => each_tree.byte_count())
  if @file.size() <= 2 * live_bytes { return }

  self = @compacted(home) catch e {
    @discard_failed_move(home)
    fail e
  }

  @remove_earlier_files(home)
}

// Moves to a file of its own, and leaves this one as it is for the stores that share it.
fn Store.unshare(edit self, home: Home) {
  // Damage stops a compaction, but it mustn't stop the change that repairs it.
  self = (@compacted(home) catch Damaged(_) { @duplicated(home) }) catch e {
    @discard_failed_move(home)
    fail e
  }

  @remove_earlier_files(home) catch e { Log.line("unused space couldn't be reclaimed: {e}") }
}

// A save that failed may still have replaced the manifest, and then both files have to stay.
fn Store.discard_failed_move(self, home: Home) {
  if read_manifest(home).generation == @generation { @remove_next_file(home) }
}

// Removes the files that an interrupted compaction left, since this change may need their room.
fn Store.discard_leftovers(edit self, home: Home) {
  @remove_next_file(home)
  if generations_in(home).any(generation => generation < @generation) {
    @commit(home)  // Until then, a power loss could bring back the manifest of an earlier file.
    @remove_earlier_files(home)
  }
}

fn Store.compacted(edit self, home: Home) -> Store {
  claim every from: Contents {
    every to: Contents {
      if succeeds and @file.holds(from) and result.file.holds(to) {
        are_copies(result.trees, @trees, from, to)
      }
    }
  }

  var next = Store { file: @next_file(home), trees: Map(), generation: @generation + 1 }
  for name, original in @trees {
    invariant every done: Text {
      next.trees.has(done) == (@trees.has(done) and not _rest.has(done))
    }

    invariant every from: Contents {
      every to: Contents {
        if @file.holds(from) and next.file.holds(to) {
          every done, copied in next.trees { copied.is_copy_of(@trees[done], from, to) }
        }
      }
    }

    next.trees[name] = original.copied(edit @file, edit next.file)
  }

  next.commit(home)
  next
}

fn Store.duplicated(self, home: Home) -> Store {
  var next = Store { file: @next_file(home), trees: @trees, generation: @generation + 1 }
  next.file.copy_bytes_of(@file)
  next.commit(home)
  next
}

pub spec fn are_copies(
  copies: Map<Text, Tree>,
  originals: Map<Text, Tree>,
  from: Contents,
  to: Contents,
) -> Bool {
  (every name, _ in originals { copies.has(name) }) and every name, copied in copies {
    originals.get(name) is some(original) and copied.is_copy_of(original, from, to)
  }
}
