// These tests run the real main on a simulated machine.
import file_details
import io
import sim
import server/scenarios {
  CommandResult, check_all_or_nothing, check_concurrent, read_file_bytes, run_command, write_file,
}
import ./test_folders { copy_folder, link_folder }
import ./commands/helpers {
  catalog_commands, create_catalog, flip_bit_of_nodes, new_scores, new_title, output_of, refusal,
  sample, score_line, with_sample,
}

// Runs a scene on a machine that has the batches "new" and "scores", and no catalog.
pub fn with_machine(scene: fn()) {
  scenarios.run(main, autostart: false, files: [("new", new_title), ("scores", new_scores)], scene)
}

test "a title can be put, marked and removed" with scenarios {
  with_sample(() => {
    expect output_of("db put new") == ""
    expect output_of("db get n1") == "{new_title}\n"
    expect output_of("db mark hidden n1") == ""
    expect output_of("db get n1") == "{new_title.replace("available", "hidden")}\n"
    expect output_of("db remove n1") == ""
    expect run_command("db get n1") == refusal("no title has the id n1")
  })
}

test "one unknown id stops a whole change" with scenarios {
  with_sample(() => {
    before = output_of("db get m01")
    expect run_command("db mark hidden m01 x") == refusal("no title has the id x")
    expect run_command("db remove m01 x") == refusal("no title has the id x")
    expect output_of("db get m01") == before
  })
}

test "a wrong folder or command line is refused" with scenarios {
  with_sample(() => {
    expect run_command("db create") == refusal("there's already a catalog in that folder")
    expect run_command("other put new")
      == refusal("there's no catalog in that folder; make one with `create`")
    expect run_command("db mark lost m01").exit_code == 2
  })
}

test "indexes come and go, and hold just the available titles" with scenarios {
  with_sample(() => {
    expect output_of("db add-index narrator,author") == ""
    expect output_of("db mark withdrawn m01 m01") == ""
    expect output_of("db info") == """
      16 titles
      index genre,author,series,narrator,language: 13 available
      index narrator,author,genre,series,language: 13 available

      """
    expect output_of("db verify") == "the catalog is sound\n"
    expect output_of("db drop-index narrator,author") == ""
    expect run_command("db drop-index narrator,author")
      == refusal(`there's no index on "narrator,author,genre,series,language"`)
  })
}

// An earlier build made these from the sample's titles. Don't make them again to pass this test.
const saved_manifest: [u8] = embed "../sample/catalog/manifest"
const saved_nodes: [u8] = embed "../sample/catalog/nodes.0"

test "a catalog that an earlier build saved behaves as a new one does" with scenarios {
  with_sample(() => {
    write_file("old/manifest", saved_manifest)
    write_file("old/nodes.0", saved_nodes)
    for command in catalog_commands {
      expect output_of("old verify") == "the catalog is sound\n"
      expect output_of("old {command}") == output_of("db {command}")
    }
  })
}

test "damage is reported, and never changes an answer" (at: u16) with scenarios {
  readers = ["db search", "db search --vary narrator", "db search --feature m09", "db get m01"]
  with_sample(() => {
    answers = readers.map(reader => output_of(reader))
    flip_bit_of_nodes(at)
    complaint = run_command("db verify")
    expect complaint.exit_code == 1 and complaint.stderr.contains("is damaged")
    for number, reader in readers {
      outcome = run_command(reader)
      expect outcome == complaint or outcome == CommandResult { stdout: answers[number] }
    }
  })
}

test "adding a damaged index again repairs it" with scenarios {
  with_sample(() => {
    answer = output_of("db search")
    flip_bit_of_nodes(-1)  // The index is written last.
    expect run_command("db search").exit_code == 1
    expect output_of("db add-index genre,author,series") == ""
    expect output_of("db search") == answer
    expect output_of("db verify") == "the catalog is sound\n"
  })
}

test "every command reports a lost manifest as damage, and leaves the nodes alone" with scenarios {
  with_sample(() => {
    answer = output_of("db search")
    manifest = read_file_bytes("db/manifest") else panic("the catalog has a manifest")
    scenarios.remove_file("db/manifest")
    for command in catalog_commands + ["create"] {
      expect run_command("db {command}")
        == refusal("the catalog is damaged: its nodes remain, but its manifest is missing")
    }

    write_file("db/manifest", manifest)
    expect output_of("db search") == answer
    expect output_of("db verify") == "the catalog is sound\n"
  })
}

test "every command reports a lost file of nodes" with scenarios {
  with_sample(() => {
    scenarios.remove_file("db/nodes.0")
    for command in catalog_commands {
      expect run_command("db {command}") == refusal(`"db/nodes.0": no such file or folder`)
    }

    expect run_command("db create") == refusal("there's already a catalog in that folder")
  })
}

test "a reader doesn't take a catalog that's being made for a damaged one" with scenarios {
  with_machine(() => simulate(only: [:slow], () => {
    sim.set_max_delay(4s)
    reader = scenarios.start_command("db get n1")
    expect output_of("db create") == "" and output_of("db put new") == ""
    _ = reader.wait_for_exit(1m)
    expect not reader.stderr().contains("damaged")
  }))
}

test "a second create doesn't undo a catalog that has just been made and filled" with scenarios {
  with_machine(() => simulate(only: [:slow], () => {
    sim.set_max_delay(4s)
    rival = scenarios.start_command("db create")
    exit_code = run_command("db create").exit_code
    expect output_of("db put new") == ""
    expect rival.wait_for_exit(10m) == 1 - exit_code  // Just one of them made it.
    expect output_of("db get n1") == "{new_title}\n"
  }))
}

// The commands by which a user sees all that a Writer can change.
fn readers_of(folder: Str) -> List<Text> {
  readers = ["verify", "info", "get m01", "search --json", "search --ids --best"]
  readers.map(reader => "{folder} {reader}")
}

fn state_of(folder: Str) -> List<CommandResult> {
  readers_of(folder).map(reader => run_command(reader))
}

// A compaction that fails is left for the next change, so the same titles may be in either file.
const node_files: List<Text> = ["db/nodes.0", "db/nodes.1"]

table Writer | command: Str {
  put        | "put new"
  score      | "score scores"
  mark       | "mark hidden m01 m11"
  add_index  | "add-index author"
  remove     | "remove m01 m02 m03 m04 m11"  // This frees enough to start a compaction.
}

fn Writer.on(self, folder: Str) -> Text { "{folder} {@command}" }

test "whatever fails, a change is saved whole or not at all" with scenarios {
  set_time_limit(120s)
  writer = each(Writer.all)
  with_sample(() => {
    check_all_or_nothing(writer.on("db"), reads: readers_of("db"), ignored_files: node_files)
  })
}

test "a change that follows a failed sync survives a power loss" with scenarios {
  faults = "error(Disk.sync_yielding, 1, failed(other)), late_power_loss(after_failed_sync, 1)"
  with_sample(() => check_all_or_nothing("db put new", reads: readers_of("db"), replay: faults))
}

test "whatever fails, a catalog is created whole or not at all" with scenarios {
  with_machine(() => check_all_or_nothing("db create", reads: ["db get m01"]))
}

test "two writers at once act as if one ran after the other" (first: Writer, second: Writer)
    with scenarios {
  with_sample(() => check_concurrent(first.on("db"), second.on("db"), reads: readers_of("db")))
}

test "a reader sees the catalog from before a change or after it" (writer: Writer) with scenarios {
  reader = each("db get m01", "db search")
  with_sample(() => check_concurrent(reader, writer.on("db"), reads: readers_of("db")))
}

// Runs a command, and calls `interfere` just before one of its file operations, each in turn.
fn run_with_interference(
  arguments: Str,
  operations: Int,
  interfere: concurrent fn(),
) -> CommandResult {
  operation = each(1..=operations)
  (outcome, pause) =
    sim.pause_at_file_operation(operation, 1m, () => run_command(arguments), _ => interfere())
  if operation == operations { expect pause is none }  // So no operation was left out.
  if pause is none { interfere() }
  outcome
}

// Two ways to give the name "live" to the catalog in "next". The one that had it is then in "db".
type Switch = move_folder | move_link

fn Switch.prepare(self) {
  create_catalog("next", sample.replace("Ada Quill", "Zoe Inkwell"))
  match self {
    :move_folder => io.rename("db", "live")
    :move_link => file_details.make_symlink("db", "live")
  }
}

fn Switch.make(self) {
  match self {
    :move_folder => {
      io.rename("live", "db")
      io.rename("next", "live")
    }
    :move_link => {
      io.remove("live")
      file_details.make_symlink("next", "live")
    }
  }
}

// What a writer would make of the catalog in a folder, if nothing else happened.
fn state_after(writer: Writer, folder: Str) -> List<CommandResult> {
  copy_folder("./{folder}", "model")
  expect output_of(writer.on("model")) == ""
  state = state_of("model")
  io.remove_tree("model")
  state
}

test "whenever a catalog is switched in, a change is saved whole in just one of the two"
    with scenarios {
  set_time_limit(120s)
  (writer, switch) = (each(Writer.all), each(Switch.all))
  with_sample(() => {
    (old_before, old_after) = (state_of("db"), state_after(writer, "db"))
    switch.prepare()
    (new_before, new_after) = (state_of("next"), state_after(writer, "next"))

    outcome = run_with_interference(writer.on("live"), 100, () => switch.make())
    expect outcome == CommandResult {}
    states = (state_of("db"), state_of("live"))
    expect states == (old_after, new_before) or states == (old_before, new_after)
  })
}

test "whenever a catalog is switched in, a reader sees one of the two" with scenarios {
  switch = each(Switch.all)
  with_sample(() => {
    switch.prepare()
    answers = [run_command("live search"), run_command("next search")]
    expect answers.has(run_with_interference("live search", 20, () => switch.make()))
  })
}

test "whenever a catalog is switched in, create leaves it alone" with scenarios {
  switch = each(Switch.all)
  with_sample(() => {
    for name in io.list_names("db") { io.remove("db/{name}") }
    switch.prepare()
    before = state_of("next")
    outcome = run_with_interference("live create", 60, () => switch.make())
    expect state_of("live") == before
    expect outcome.exit_code == run_command("db verify").exit_code
  })
}

test "a change that's waiting its turn goes to the catalog that then has the name" with scenarios {
  switch = each(Switch.all)
  with_sample(() => {
    switch.prepare()
    (old_before, new_after) = (state_of("live"), state_after(:mark, "next"))
    old_lock = io.lock("live/")
    new_lock = io.lock("next/")
    writer = scenarios.start_command(Writer.mark.on("live"))
    scenarios.wait(1s)
    switch.make()
    _ = take old_lock
    scenarios.wait(1s)
    expect state_of("live") != new_after  // It's not yet its turn in that one.
    _ = take new_lock
    expect writer.wait_for_exit(1m) == 0
    expect state_of("db") == old_before and state_of("live") == new_after
  })
}

test "a change to a hard-linked copy, even a refused one, leaves its original alone"
    with scenarios {
  with_sample(() => {
    scored = output_of("db get m01").replace("}", `,"score":5}`)
    link_folder("db", "snap")
    expect output_of("db score", score_line("m01", "5")) == ""
    expect run_command("snap remove nosuch") == refusal("no title has the id nosuch")
    expect output_of("db get m01") == scored
    expect output_of("snap remove m01") == ""
    expect output_of("db get m01") == scored
  })
}

// The twin shares no file, so it shows what "snap" should hold.
fn change_snap_and_its_twin() {
  copy_folder("snap", "twin")
  for folder in ["snap", "twin"] { expect output_of(Writer.add_index.on(folder)) == "" }
}

test "whenever a hard-linked copy is made, a change to it and one to its original stay apart"
    with scenarios {
  set_time_limit(120s)
  writer = each(Writer.put, Writer.remove)
  is_linked_already = each(false, true)
  with_sample(() => {
    (before, after) = (state_of("db"), state_after(writer, "db"))
    if is_linked_already { link_folder("db", "earlier") }

    outcome = run_with_interference(writer.on("db"), 160, () => {
      link_folder("db", "snap")
      change_snap_and_its_twin()
    })

    expect outcome == CommandResult {}
    expect state_of("db") == after and state_of("snap") == state_of("twin")
    if is_linked_already { expect state_of("earlier") == before }
  })
}

test "a change can't harm a hard-linked copy, even if its own folder is deleted meanwhile"
    with scenarios {
  set_time_limit(120s)
  is_linked_already = each(false, true)
  with_sample(() => {
    if is_linked_already { link_folder("db", "earlier") }

    _ = run_with_interference("db put new", 160, () => {
      link_folder("db", "snap")
      io.remove_tree("db")
      change_snap_and_its_twin()
    })

    expect state_of("snap") == state_of("twin")
  })
}

test "whatever fails, a change to a hard-linked copy is saved whole or not at all" with scenarios {
  set_time_limit(120s)
  with_sample(() => {
    link_folder("db", "snap")
    reads = readers_of("db") + readers_of("snap")
    check_all_or_nothing("db put new", reads: reads, ignored_files: node_files)
  })
}

test "a damaged index can be repaired in each of two hard-linked copies" with scenarios {
  with_sample(() => {
    sound = state_of("db")
    flip_bit_of_nodes(-1)
    link_folder("db", "snap")
    expect output_of("db add-index genre") == ""
    expect state_of("db") == sound and run_command("snap search").exit_code == 1
    expect output_of("snap add-index genre") == ""
    expect state_of("db") == sound and state_of("snap") == sound
  })
}

test "a dated backup of the nodes outlasts changes, and can be read afterward" with scenarios {
  with_sample(() => {
    write_file("db/nodes.20270108", new_title)
    expect run_command("db remove nosuch") == refusal("no title has the id nosuch")
    expect output_of(Writer.remove.on("db")) == ""
    expect output_of("db put db/nodes.20270108") == ""
    expect output_of("db get n1") == "{new_title}\n"
  })
}
