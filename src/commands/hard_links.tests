// That a copy which is made by hard links is a separate catalog.
import io
import server/scenarios { CommandResult, check_all_or_nothing, run_command }
import ../test_folders { copy_folder, link_folder }
import ./helpers { flip_bit_of_nodes, output_of, refusal, score_line, with_sample }
import ./writers { Writer, node_files, readers_of, run_with_interference, state_after, state_of }

test "a change to a hard-linked copy, even a refused one, leaves its original alone"
    with scenarios {
  with_sample(() => {
    scored = output_of("db get m01").replace("}", `,"score":5}`)
    link_folder("db", "snap")
    expect output_of("db score", score_line("m01", "5")) == ""
    expect run_command("snap remove nosuch") == refusal("no title has the id nosuch")
    expect output_of("db get m01") == scored
    expect output_of("snap remove m01") == ""
    expect output_of("db get m01") == scored
  })
}

// The twin shares no file, so it shows what "snap" should hold.
fn change_snap_and_its_twin() {
  copy_folder("snap", "twin")
  for folder in ["snap", "twin"] { expect output_of(Writer.add_index.on(folder)) == "" }
}

test "whenever a hard-linked copy is made, a change to it and one to its original stay apart"
    with scenarios {
  set_time_limit(120s)
  writer = each(Writer.put, Writer.remove)
  is_linked_already = each(false, true)
  with_sample(() => {
    (before, after) = (state_of("db"), state_after(writer, "db"))
    if is_linked_already { link_folder("db", "earlier") }

    outcome = run_with_interference(writer.on("db"), 160, () => {
      link_folder("db", "snap")
      change_snap_and_its_twin()
    })

    expect outcome == CommandResult {}
    expect state_of("db") == after and state_of("snap") == state_of("twin")
    if is_linked_already { expect state_of("earlier") == before }
  })
}

test "a change can't harm a hard-linked copy, even if its own folder is deleted meanwhile"
    with scenarios {
  set_time_limit(120s)
  is_linked_already = each(false, true)
  with_sample(() => {
    if is_linked_already { link_folder("db", "earlier") }

    _ = run_with_interference("db put new", 160, () => {
      link_folder("db", "snap")
      io.remove_tree("db")
      change_snap_and_its_twin()
    })

    expect state_of("snap") == state_of("twin")
  })
}

test "whatever fails, a change to a hard-linked copy is saved whole or not at all" with scenarios {
  set_time_limit(120s)
  with_sample(() => {
    link_folder("db", "snap")
    reads = readers_of("db") + ["snap verify", "snap search"]
    check_all_or_nothing("db put new", reads: reads, ignored_files: node_files)
  })
}

test "a damaged index can be repaired in each of two hard-linked copies" with scenarios {
  with_sample(() => {
    sound = state_of("db")
    flip_bit_of_nodes(-1)
    link_folder("db", "snap")
    expect output_of("db add-index genre") == ""
    expect state_of("db") == sound and run_command("snap search").exit_code == 1
    expect output_of("snap add-index genre") == ""
    expect state_of("db") == sound and state_of("snap") == sound
  })
}
