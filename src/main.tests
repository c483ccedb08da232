// These tests run the real main on a simulated machine.
import server/scenarios { CommandResult, check_all_or_nothing, check_concurrent, run_command }

const sample: [u8] = embed "../sample/titles.jsonl"

const new_title =
  `{"id":"n1","name":"New","genre":"poetry","author":"Gil","minutes":5,"status":"available"}`

// Runs a command that has to succeed, and returns what it prints.
fn output_of(arguments: Str, input: Str = "") -> Text {
  outcome = run_command(arguments, input: input)
  expect outcome.exit_code == 0 and outcome.stderr == ""
  outcome.stdout
}

fn refusal(message: Str) -> CommandResult {
  CommandResult { exit_code: 1, stderr: "varied: {message}\n" }
}

// Runs a scene on a machine whose folder "db" has the sample's titles.
fn with_catalog(scene: fn()) {
  scenarios.run(main, autostart: false, files: [("new", new_title)], () => {
    expect run_command("db create") == CommandResult {}
    expect run_command("db put", input: sample) == CommandResult {}
    scene()
  })
}

test "a title can be put, marked and removed" with scenarios {
  with_catalog(() => {
    expect output_of("db put new") == ""
    expect output_of("db get n1") == "{new_title}\n"
    expect output_of("db mark hidden n1") == ""
    expect output_of("db get n1") == "{new_title.replace("available", "hidden")}\n"
    expect output_of("db remove n1") == ""
    expect run_command("db get n1") == refusal("no title has the id n1")
  })
}

test "the last line with an id wins, and blank lines are skipped" with scenarios {
  with_catalog(() => {
    renamed = new_title.replace("New", "Newer")
    expect output_of("db put", "{new_title}\n\n{renamed}\n") == ""
    expect output_of("db get n1") == "{renamed}\n"
  })
}

test "one bad line stops a whole batch" with scenarios {
  (sound, broken) = each(
    (`"n1"`, `""`),
    (":5", ":-5"),
    (`,"status":"available"`, ""),
    (`"name"`, `"seires":"x","name"`),
    ("}", ""),
  )
  with_catalog(() => {
    outcome = run_command("db put", input: "{new_title}\n{new_title.replace(sound, broken)}")
    expect outcome.exit_code == 1 and outcome.stderr.starts_with("varied: line 2: ")
    expect run_command("db get n1") == refusal("no title has the id n1")
  })
}

test "one unknown id stops a whole change" with scenarios {
  with_catalog(() => {
    before = output_of("db get m01")
    expect run_command("db mark hidden m01 x") == refusal("no title has the id x")
    expect run_command("db remove m01 x") == refusal("no title has the id x")
    expect output_of("db get m01") == before
  })
}

test "a wrong folder or command line is refused" with scenarios {
  with_catalog(() => {
    expect run_command("db create") == refusal("there's already a catalog in that folder")
    expect run_command("other put new")
      == refusal("there's no catalog in that folder; make one with `create`")
    expect run_command("db mark lost m01").exit_code == 2
  })
}

test "indexes come and go, and hold just the available titles" with scenarios {
  with_catalog(() => {
    expect output_of("db add-index narrator,author") == ""
    expect output_of("db mark withdrawn m01 m01") == ""
    expect output_of("db info") == """
      16 titles
      index genre,author,series,narrator,language: 13 available
      index narrator,author,genre,series,language: 13 available

      """
    expect output_of("db verify") == "the catalog is sound\n"
    expect output_of("db drop-index narrator,author") == ""
    expect run_command("db drop-index narrator,author")
      == refusal(`there's no index on "narrator,author,genre,series,language"`)
  })
}

// Commands that print all that the writers below can change.
const state_readers: List<Text> = ["db get m01", "db info", "db verify"]

// A compaction that fails is left for the next change, so the same titles may be in either file.
const node_files: List<Text> = ["db/nodes.0", "db/nodes.1"]

table Writer | arguments: Str {
  put        | "db put new"
  mark       | "db mark hidden m01 m11"
  add_index  | "db add-index author"
  remove     | "db remove m01 m02 m03 m04 m11"  // This frees enough to start a compaction.
}

test "whatever fails, a change is saved whole or not at all" with scenarios {
  writer = each(Writer.all)
  with_catalog(() => {
    check_all_or_nothing(writer.arguments, reads: state_readers, ignored_files: node_files)
  })
}

test "a change that follows a failed sync survives a power loss" with scenarios {
  faults = "error(Disk.sync_yielding, 1, failed(other)), late_power_loss(after_failed_sync, 1)"
  with_catalog(() => check_all_or_nothing("db put new", reads: state_readers, replay: faults))
}

test "whatever fails, a catalog is created whole or not at all" with scenarios {
  with_catalog(() => check_all_or_nothing("other create", reads: ["other get m01"]))
}

test "two writers at once act as if one ran after the other" (first: Writer, second: Writer)
    with scenarios {
  with_catalog(() => check_concurrent(first.arguments, second.arguments, reads: state_readers))
}

test "a reader sees the catalog from before a change or after it" (writer: Writer) with scenarios {
  with_catalog(() => check_concurrent("db get m01", writer.arguments, reads: state_readers))
}
