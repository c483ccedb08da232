// Moving a store to its next file of nodes, to free unused space or to stop sharing a file.
part of store

// Why a store moves. It unshares before a change, and reclaims space once the change is saved.
type Move = unshare | reclaim_space

fn Store.is_mostly_unused(self) -> Bool {
  @file.size() > 2 * @trees.values().sum(each_tree => each_tree.byte_count())
}

// The old file is never written to. So it's still good for any stores that share it, and a reader
// that has it open can go on reading it after it's removed.
fn Store.move_to_next_file(edit self, home: Home, move: Move) {
  self = @copied_to_next_file(home, move) catch e {
    // A save that failed may still have replaced the manifest, and then both files have to stay.
    if read_manifest(home).generation == @generation { @remove_next_file(home) }
    fail e
  }

  @remove_earlier_files(home) catch e {
    warn_of_unused_space("{e}", is_change_saved: move is :reclaim_space)
  }
}

// Removes the files on each side of the current one, which an interrupted move may have left.
fn Store.remove_stray_files(edit self, home: Home) {
  @remove_next_file(home)
  if generations_in(home).any(generation => generation < @generation) {
    @commit(home)  // Until then, a power loss could bring back the manifest of an earlier file.
    @remove_earlier_files(home)
  }
}

fn warn_of_unused_space(cause: LogLine, is_change_saved: Bool) {
  warning: LogLine = "unused space couldn't be reclaimed: {cause}"
  Log.line(if is_change_saved { "the change is saved, but {warning}" } else { warning })
}

fn Store.copied_to_next_file(edit self, home: Home, move: Move) -> Store {
  match move {
    :reclaim_space => @compacted(home)
    // Damage stops a compaction, but it mustn't stop the change that repairs it.
    :unshare => @compacted(home) catch Damaged(_) { @duplicated(home) }
  }
}

fn Store.compacted(edit self, home: Home) -> Store {
  claim every from: Contents {
    every to: Contents {
      if succeeds and @file.holds(from) and result.file.holds(to) {
        are_copies(result.trees, @trees, from, to)
      }
    }
  }

  var next = Store { file: @next_file(home), trees: Map(), generation: @generation + 1 }
  for name, original in @trees {
    invariant every done: Text {
      next.trees.has(done) == (@trees.has(done) and not _rest.has(done))
    }

    invariant every from: Contents {
      every to: Contents {
        if @file.holds(from) and next.file.holds(to) {
          every done, copied in next.trees { copied.is_copy_of(@trees[done], from, to) }
        }
      }
    }

    next.trees[name] = original.copied(edit @file, edit next.file)
  }

  next.commit(home)
  next
}

fn Store.duplicated(self, home: Home) -> Store {
  var next = Store { file: @next_file(home), trees: @trees, generation: @generation + 1 }
  next.file.copy_bytes_of(@file)
  next.commit(home)
  next
}

pub spec fn are_copies(
  copies: Map<Text, Tree>,
  originals: Map<Text, Tree>,
  from: Contents,
  to: Contents,
) -> Bool {
  (every name, _ in originals { copies.has(name) }) and every name, copied in copies {
    originals.get(name) is some(original) and copied.is_copy_of(original, from, to)
  }
}
