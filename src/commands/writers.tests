// Commands that change a catalog, and ways to disturb them and to see what they did.
import io
import sim
import server/scenarios { CommandResult, run_command }
import ../test_folders { copy_folder }
import ./helpers { output_of }

pub table Writer | command: Str {
  put            | "put new"
  score          | "score scores"
  mark           | "mark hidden m01 m11"
  add_index      | "add-index author"
  remove         | "remove m01 m02 m03 m04 m11"  // This frees enough to start a compaction.
}

pub fn Writer.on(self, folder: Str) -> Text { "{folder} {@command}" }

// The commands by which a user sees all that a Writer can change. Keep them few, since a simulation
// tries fewer faults if each run takes more work.
pub fn readers_of(folder: Str) -> List<Text> {
  ["get m01", "info", "verify", "search --json"].map(reader => "{folder} {reader}")
}

// What those readers print, and a search that relies on the summaries of scores.
pub fn state_of(folder: Str) -> List<CommandResult> {
  readers = readers_of(folder) + ["{folder} search --ids --best"]
  readers.map(reader => run_command(reader))
}

// What a writer would make of the catalog in a folder, if nothing else happened.
pub fn state_after(writer: Writer, folder: Str) -> List<CommandResult> {
  copy_folder("./{folder}", "model")
  expect output_of(writer.on("model")) == ""
  state = state_of("model")
  io.remove_tree("model")
  state
}

// A compaction that fails is left for the next change, so the same titles may be in either file.
pub const node_files: List<Text> = ["db/nodes.0", "db/nodes.1"]

// Runs a command, and calls `interfere` just before one of its file operations, each in turn.
pub fn run_with_interference(
  arguments: Str,
  operations: Int,
  interfere: concurrent fn(),
) -> CommandResult {
  operation = each(1..=operations)
  (outcome, pause) =
    sim.pause_at_file_operation(operation, 1m, () => run_command(arguments), _ => interfere())
  if operation == operations { expect pause is none }  // So no operation was left out.
  if pause is none { interfere() }
  outcome
}
