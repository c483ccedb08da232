// These tests run the real main on a simulated machine.
import file_details
import io
import sim
import server/scenarios {
  CommandResult, check_all_or_nothing, check_concurrent, read_file_bytes, run_command, write_file,
}
import ./test_folders { copy_folder, link_folder }
import ./commands/helpers {
  TestTitle, catalog_commands, create_catalog, flip_bit_of_nodes, ids_found, lines_of, new_scores,
  new_title, output_of, refusal, sample, score_line, with_and_without_index, with_catalog,
  with_sample,
}

// Runs a scene on a machine that has the batches "new" and "scores", and no catalog.
pub fn with_machine(scene: fn()) {
  scenarios.run(main, autostart: false, files: [("new", new_title), ("scores", new_scores)], scene)
}

test "a title can be put, marked and removed" with scenarios {
  with_sample(() => {
    expect output_of("db put new") == ""
    expect output_of("db get n1") == "{new_title}\n"
    expect output_of("db mark hidden n1") == ""
    expect output_of("db get n1") == "{new_title.replace("available", "hidden")}\n"
    expect output_of("db remove n1") == ""
    expect run_command("db get n1") == refusal("no title has the id n1")
  })
}

test "one unknown id stops a whole change" with scenarios {
  with_sample(() => {
    before = output_of("db get m01")
    expect run_command("db mark hidden m01 x") == refusal("no title has the id x")
    expect run_command("db remove m01 x") == refusal("no title has the id x")
    expect output_of("db get m01") == before
  })
}

test "a wrong folder or command line is refused" with scenarios {
  with_sample(() => {
    expect run_command("db create") == refusal("there's already a catalog in that folder")
    expect run_command("other put new")
      == refusal("there's no catalog in that folder; make one with `create`")
    expect run_command("db mark lost m01").exit_code == 2
  })
}

test "indexes come and go, and hold just the available titles" with scenarios {
  with_sample(() => {
    expect output_of("db add-index narrator,author") == ""
    expect output_of("db mark withdrawn m01 m01") == ""
    expect output_of("db info") == """
      16 titles
      index genre,author,series,narrator,language: 13 available
      index narrator,author,genre,series,language: 13 available

      """
    expect output_of("db verify") == "the catalog is sound\n"
    expect output_of("db drop-index narrator,author") == ""
    expect run_command("db drop-index narrator,author")
      == refusal(`there's no index on "narrator,author,genre,series,language"`)
  })
}

test "short mysteries come from every author, and spare places are reallocated" with scenarios {
  with_sample(() => {
    expect output_of("db search --genre mystery --max-minutes 180 -n 7") == """
      m01  The Locked Orangery  Ada Quill   150 min
      m10  Last Ferry Out       Ben Okoro   120 min
      m11  La clé du phare      Célia Roux  130 min
      m06  Crumbs of Evidence   Ada Quill    95 min
      m08  Fog on Pier Six      Ben Okoro   170 min
      m02  Death at Low Tide    Ada Quill   165 min
      m07  Steeped in Lies      Ada Quill   110 min

      genre mystery: 7
        author Ada Quill: 4
          series Inspector Moss: 2
          series Tea Room: 2
        author Ben Okoro: 2, ran out
          series (none): 1, ran out
          series Harbor Nights: 1, ran out
        author Célia Roux: 1, ran out
          series (none): 1, ran out

      7 titles from 15 probes
      landed on 9 entries in 1 node of the index genre,author,series,narrator,language

      """
  })
}

test "a page's tree and count cover only the page, and its probes the skipped titles too"
    with scenarios {
  with_sample(() => {
    expect output_of("db search --genre mystery --max-minutes 180 --skip 4 -n 3") == """
      m08  Fog on Pier Six    Ben Okoro  170 min
      m02  Death at Low Tide  Ada Quill  165 min
      m07  Steeped in Lies    Ada Quill  110 min

      genre mystery: 3
        author Ada Quill: 2
          series Inspector Moss: 1
          series Tea Room: 1
        author Ben Okoro: 1, ran out
          series Harbor Nights: 1, ran out

      3 titles from 15 probes
      landed on 9 entries in 1 node of the index genre,author,series,narrator,language

      """
  })
}

test "a page past the end is short or empty, and a bad count to skip is refused" with scenarios {
  with_sample(() => {
    expect output_of("db search --ids --skip 12").lines()
      == output_of("db search --ids").lines()[12..14]
    for options in ["--skip 14", "--skip 3 -n 0", "--skip {1 << 56} -n {1 << 56}"] {
      expect output_of("db search {options}").starts_with("0 titles from ")
      expect output_of("db search {options} --json").starts_with(`{"titles":[],"allocations":[],`)
    }

    for count in ["-1", "1.5", "x", "''", ""] {
      expect run_command("db search --skip {count}").exit_code == 2
    }
  })
}

const scored_titles: List<TestTitle> = [
  TestTitle { id: "a1", author: "Ada", series: "Moss", minutes: 100, score: 10 },
  TestTitle { id: "a2", author: "Ada", series: "Moss", minutes: 110, score: 60 },
  TestTitle { id: "a3", author: "Ada", series: "Tea", minutes: 120, score: 70 },
  TestTitle { id: "a4", author: "Ada", series: "Tea", minutes: 90, score: 65 },
  TestTitle { id: "b1", author: "Ben", minutes: 100, score: 70 },
  TestTitle { id: "b2", author: "Ben", minutes: 130 },
  TestTitle { id: "b3", author: "Ben", minutes: 100, score: 1_000_000_000, status: :hidden },
  TestTitle { id: "c1", author: "Cy", minutes: 400, score: 95 },
  TestTitle { id: "c2", author: "Cy", minutes: 150, score: 5 },
  TestTitle { id: "z1", author: "Zoe", series: "Pier", minutes: 100, score: 1 },
  TestTitle { id: "z2", author: "Zoe", series: "Pier", minutes: 180, score: 90 },
  TestTitle { id: "h1", genre: "history", author: "Noor", minutes: 100, score: 20 },
  TestTitle { id: "r1", genre: "romance", author: "Lee", minutes: 100, score: 50 },
]

test "the best titles come first, a page at a time, and follow a change of scores" with scenarios {
  short = "--genre mystery --max-minutes 180"
  with_and_without_index(scored_titles, () => {
    expect ids_found("--best {short} -n 6") == "z2 a3 b1 c2 z1 a2"
    expect ids_found("--best {short} --skip 6 -n 6") == "b2 a4 a1"
    expect ids_found("{short} --skip 2 -n 4") == "c2 z1 a3 b2"

    changes = [("h1", "3"), ("b3", "999"), ("a1", "96"), ("z2", "0"), ("h1", "100")]
    expect output_of("db score", changes.map(((id, score)) => score_line(id, score)).join("")) == ""
    expect run_command("db score", input: score_line("r1", "500") + score_line("nosuch", "1"))
      == refusal("no title has the id nosuch")
    expect ids_found("--best") == "h1 a1 r1 c1 b1 z1 a3 c2 b2 z2 a2 a4"
  })
}

const titles_to_feature: List<TestTitle> = [
  TestTitle { id: "a1", author: "Ada", series: "Moss", minutes: 100, score: 10 },
  TestTitle { id: "a2", author: "Ada", series: "Moss", minutes: 110, score: 60 },
  TestTitle { id: "a3", author: "Ada", series: "Tea", minutes: 120, score: 70 },
  TestTitle { id: "b1", author: "Ben", minutes: 100, score: 80 },
  TestTitle { id: "b2", author: "Ben", minutes: 130 },
  TestTitle { id: "c1", author: "Cy", minutes: 400, score: 5 },
  TestTitle { id: "z1", author: "Zoe", series: "Pier", minutes: 100, score: 90 },
  TestTitle { id: "z2", author: "Zoe", series: "Pier", minutes: 180, score: 1 },
  TestTitle { id: "h1", genre: "history", author: "Noor", minutes: 100, score: 1_000_000_000 },
  TestTitle { id: "r1", genre: "romance", author: "Lee", minutes: 100 },
]

test "a featured title has the first place of the first page, whatever its score" with scenarios {
  with_and_without_index(titles_to_feature, () => {
    expect ids_found("--genre mystery --feature c1 -n 2") == "c1 a1"
    expect ids_found("--genre mystery --feature c1 --skip 2") == "b1 z1 a3 b2 z2 a2"
    expect ids_found("--genre mystery --feature z2 -n 4") == "z2 a1 b1 c1"
    expect ids_found("--best --feature r1 -n 5") == "r1 h1 z1 b1 a3"
    expect ids_found("--vary series --feature a3 -n 4") == "a3 h1 a1 z1"
    expect ids_found("--feature c1 -n 0") == ""
  })
}

test "a featured title uses its branches' turns, and they go first in every round" with scenarios {
  with_and_without_index(titles_to_feature, () => {
    expect ids_found("--genre mystery --feature z2") == "z2 a1 b1 c1 z1 a3 b2 a2"
    expect ids_found("--genre mystery --feature a2") == "a2 b1 c1 z1 a3 b2 z2 a1"
    expect ids_found("--genre mystery --feature a1 --best") == "a1 z1 b1 c1 a3 z2 b2 a2"
  })
}

test "featuring a title that's missing or isn't a match changes nothing" with scenarios {
  filters = [
    "--genre history", "--author Ada", "--series Pier", "--narrator x", "--language x",
    "--max-minutes 399", "--min-minutes 401",
  ]
  with_and_without_index(titles_to_feature, () => {
    expect ids_found("--genre mystery --max-minutes 180 --feature c1 -n 4") == "a1 b1 z1 a3"
    expect ids_found("--feature nosuch -n 3") == "h1 a1 r1"
    expect output_of("db search --feature ''") == output_of("db search")
    for filter in filters {
      expect output_of("db search {filter} --feature c1") == output_of("db search {filter}")
    }

    for status in ["hidden", "withdrawn"] {
      expect output_of("db mark {status} z2") == ""
      expect output_of("db search --feature z2") == output_of("db search")
      expect output_of("db search --best --feature z2") == output_of("db search --best")
    }
  })
}

test "the last --feature counts, and it needs a value" with scenarios {
  with_sample(() => {
    expect ids_found("--feature m11 --feature s02 -n 3") == "s02 h01 m01"
    expect ids_found("--feature m11 --feature nosuch -n 3") == "h01 m01 s01"
    for options in ["--feature", "--feature --ids"] {
      expect run_command("db search {options}").exit_code == 2
    }
  })
}

test "a featured title is printed and counted like any other, and changes no file" with scenarios {
  with_sample(() => {
    files_before = (read_file_bytes("db/manifest"), read_file_bytes("db/nodes.0"))
    expect output_of("db search --genre mystery --feature m09 -n 4") == """
      m09  The Long Stakeout    Ben Okoro   610 min
      m01  The Locked Orangery  Ada Quill   150 min
      m11  La clé du phare      Célia Roux  130 min
      m10  Last Ferry Out       Ben Okoro   120 min

      genre mystery: 4
        author Ben Okoro: 2
          series Harbor Nights: 1
          series (none): 1
        author Ada Quill: 1
          series Inspector Moss: 1
        author Célia Roux: 1
          series (none): 1

      4 titles from 6 probes
      landed on 5 entries in 1 node of the index genre,author,series,narrator,language

      """
    expect (read_file_bytes("db/manifest"), read_file_bytes("db/nodes.0")) == files_before
  })
}

// An earlier build made these from the sample's titles. Don't make them again to pass this test.
const saved_manifest: [u8] = embed "../sample/catalog/manifest"
const saved_nodes: [u8] = embed "../sample/catalog/nodes.0"

test "a catalog that an earlier build saved behaves as a new one does" with scenarios {
  with_sample(() => {
    write_file("old/manifest", saved_manifest)
    write_file("old/nodes.0", saved_nodes)
    for command in catalog_commands {
      expect output_of("old verify") == "the catalog is sound\n"
      expect output_of("old {command}") == output_of("db {command}")
    }
  })
}

test "each option of a search has its effect" with scenarios {
  with_sample(() => {
    expect ids_found("-n 3") == "h01 m01 s01"
    expect ids_found("-n 0") == ""
    expect ids_found("-n 3 --vary narrator") == "m11 m01 h01"
    expect ids_found("--genre 'science fiction' --genre history") == "h01 s01 s02"
    expect ids_found("--genre Mystery") == ""
    expect ids_found("--author 'Ben Okoro' --narrator 'Tom Ash'") == "m08 m09"
    expect ids_found("--series ''") == "h01 m10 m11"
    expect ids_found("--language fr") == "m11"
    expect ids_found("--min-minutes 165 --max-minutes 170") == "m02 m08"
    expect ids_found("--min-minutes 170 --max-minutes 165") == ""
    for options in ["-n -1", "--max-minutes -1", "--vary genre,genre", "--vary title"] {
      expect run_command("db search {options}").exit_code == 2
    }
  })
}

test "a hidden or withdrawn title's place goes to another, until it's back" with scenarios {
  with_sample(() => {
    expect ids_found("--genre mystery -n 3") == "m01 m10 m11"
    expect output_of("db mark {each("hidden", "withdrawn")} m11") == ""
    expect ids_found("--genre mystery -n 3") == "m01 m10 m06"
    expect output_of("db mark available m11") == ""
    expect ids_found("--genre mystery -n 3") == "m01 m10 m11"
  })
}

test "a search with no limits finds a title of any length" with scenarios {
  with_sample(() => {
    expect output_of("db put", new_title.replace(":5", ":{each(0, Int.max_value())}")) == ""
    expect ids_found("--genre poetry") == "n1"
  })
}

test "a search says when no index fitted, in text and in JSON" with scenarios {
  with_sample(() => {
    expect output_of("db search --vary author --genre poetry --genre drama")
      == "0 titles from 1 probe\nread every title, as no index fits this order; see add-index\n"
    expect output_of("db put new") == ""
    expect output_of("db search --vary author --max-minutes 5 --json")
      == `{"titles":[`
        + new_title
        + `],"allocations":[`
        + `{"field":"author","value":"Gil","places":1,"ran_out":true,"branches":[]}],`
        + `"probes":3,"entries_read":1,"nodes_read":1,"index":null}`
        + "\n"
  })
}

test "a title can't send control characters to the terminal" with scenarios {
  with_sample(() => {
    expect output_of("db put", new_title.replace("Gil", `G\u001bl`)) == ""
    printed = output_of("db search --genre poetry")
    expect printed.count("G\u{FFFD}l") == 2 and not printed.contains("\u{1B}")
  })
}

test "--ids prints only the ids, and can't be used with --json" with scenarios {
  with_sample(() => {
    expect output_of("db search --ids -n 3") == "h01\nm01\ns01\n"
    expect output_of("db search --ids -n 3 --vary narrator") == "m11\nm01\nh01\n"
    expect output_of("db search --ids --genre poetry") == ""
    outcome = run_command("db search --ids --json")
    expect outcome.exit_code == 2 and outcome.stdout == ""
  })
}

test "--ids replaces an id's control characters as the text does, but keeps its marks"
    with scenarios {
  with_sample(() => {
    expect output_of("db put", new_title.replace("n1", `n\n\u001b\u200eé 1`)) == ""
    expect output_of("db search --genre poetry --ids") == "n\u{FFFD}\u{FFFD}\u{200E}é 1\n"
    expect output_of("db search --genre poetry").starts_with("n\u{FFFD}\u{FFFD}\u{FFFD}é 1  New")
  })
}

test "one very long name doesn't widen every line of a search" with scenarios {
  with_sample(() => {
    expect output_of("db put", new_title.replace("New", "x".repeat(5000))) == ""
    expect output_of("db search").lines().count(line => line.size > 5000) == 1
  })
}

test "a search ends quietly if its reader goes away" with scenarios {
  with_sample(() => {
    process = scenarios.start_command("db search")
    process.close_output()
    expect process.wait_for_exit(1m) == 141
  })
}

test "damage is reported, and never changes an answer" (at: u16) with scenarios {
  readers = ["db search", "db search --vary narrator", "db search --feature m09", "db get m01"]
  with_sample(() => {
    answers = readers.map(reader => output_of(reader))
    flip_bit_of_nodes(at)
    complaint = run_command("db verify")
    expect complaint.exit_code == 1 and complaint.stderr.contains("is damaged")
    for number, reader in readers {
      outcome = run_command(reader)
      expect outcome == complaint or outcome == CommandResult { stdout: answers[number] }
    }
  })
}

test "adding a damaged index again repairs it" with scenarios {
  with_sample(() => {
    answer = output_of("db search")
    flip_bit_of_nodes(-1)  // The index is written last.
    expect run_command("db search").exit_code == 1
    expect output_of("db add-index genre,author,series") == ""
    expect output_of("db search") == answer
    expect output_of("db verify") == "the catalog is sound\n"
  })
}

test "every command reports a lost manifest as damage, and leaves the nodes alone" with scenarios {
  with_sample(() => {
    answer = output_of("db search")
    manifest = read_file_bytes("db/manifest") else panic("the catalog has a manifest")
    scenarios.remove_file("db/manifest")
    for command in catalog_commands + ["create"] {
      expect run_command("db {command}")
        == refusal("the catalog is damaged: its nodes remain, but its manifest is missing")
    }

    write_file("db/manifest", manifest)
    expect output_of("db search") == answer
    expect output_of("db verify") == "the catalog is sound\n"
  })
}

test "every command reports a lost file of nodes" with scenarios {
  with_sample(() => {
    scenarios.remove_file("db/nodes.0")
    for command in catalog_commands {
      expect run_command("db {command}") == refusal(`"db/nodes.0": no such file or folder`)
    }

    expect run_command("db create") == refusal("there's already a catalog in that folder")
  })
}

test "a reader doesn't take a catalog that's being made for a damaged one" with scenarios {
  with_machine(() => simulate(only: [:slow], () => {
    sim.set_max_delay(4s)
    reader = scenarios.start_command("db get n1")
    expect output_of("db create") == "" and output_of("db put new") == ""
    _ = reader.wait_for_exit(1m)
    expect not reader.stderr().contains("damaged")
  }))
}

test "a second create doesn't undo a catalog that has just been made and filled" with scenarios {
  with_machine(() => simulate(only: [:slow], () => {
    sim.set_max_delay(4s)
    rival = scenarios.start_command("db create")
    exit_code = run_command("db create").exit_code
    expect output_of("db put new") == ""
    expect rival.wait_for_exit(10m) == 1 - exit_code  // Just one of them made it.
    expect output_of("db get n1") == "{new_title}\n"
  }))
}

// The commands by which a user sees all that a Writer can change.
fn readers_of(folder: Str) -> List<Text> {
  readers = ["verify", "info", "get m01", "search --json", "search --ids --best"]
  readers.map(reader => "{folder} {reader}")
}

fn state_of(folder: Str) -> List<CommandResult> {
  readers_of(folder).map(reader => run_command(reader))
}

// A compaction that fails is left for the next change, so the same titles may be in either file.
const node_files: List<Text> = ["db/nodes.0", "db/nodes.1"]

table Writer | command: Str {
  put        | "put new"
  score      | "score scores"
  mark       | "mark hidden m01 m11"
  add_index  | "add-index author"
  remove     | "remove m01 m02 m03 m04 m11"  // This frees enough to start a compaction.
}

fn Writer.on(self, folder: Str) -> Text { "{folder} {@command}" }

test "whatever fails, a change is saved whole or not at all" with scenarios {
  set_time_limit(120s)
  writer = each(Writer.all)
  with_sample(() => {
    check_all_or_nothing(writer.on("db"), reads: readers_of("db"), ignored_files: node_files)
  })
}

test "a change that follows a failed sync survives a power loss" with scenarios {
  faults = "error(Disk.sync_yielding, 1, failed(other)), late_power_loss(after_failed_sync, 1)"
  with_sample(() => check_all_or_nothing("db put new", reads: readers_of("db"), replay: faults))
}

test "whatever fails, a catalog is created whole or not at all" with scenarios {
  with_machine(() => check_all_or_nothing("db create", reads: ["db get m01"]))
}

test "two writers at once act as if one ran after the other" (first: Writer, second: Writer)
    with scenarios {
  with_sample(() => check_concurrent(first.on("db"), second.on("db"), reads: readers_of("db")))
}

test "a reader sees the catalog from before a change or after it" (writer: Writer) with scenarios {
  reader = each("db get m01", "db search")
  with_sample(() => check_concurrent(reader, writer.on("db"), reads: readers_of("db")))
}

// Runs a command, and calls `interfere` just before one of its file operations, each in turn.
fn run_with_interference(
  arguments: Str,
  operations: Int,
  interfere: concurrent fn(),
) -> CommandResult {
  operation = each(1..=operations)
  (outcome, pause) =
    sim.pause_at_file_operation(operation, 1m, () => run_command(arguments), _ => interfere())
  if operation == operations { expect pause is none }  // So no operation was left out.
  if pause is none { interfere() }
  outcome
}

// Two ways to give the name "live" to the catalog in "next". The one that had it is then in "db".
type Switch = move_folder | move_link

fn Switch.prepare(self) {
  create_catalog("next", sample.replace("Ada Quill", "Zoe Inkwell"))
  match self {
    :move_folder => io.rename("db", "live")
    :move_link => file_details.make_symlink("db", "live")
  }
}

fn Switch.make(self) {
  match self {
    :move_folder => {
      io.rename("live", "db")
      io.rename("next", "live")
    }
    :move_link => {
      io.remove("live")
      file_details.make_symlink("next", "live")
    }
  }
}

// What a writer would make of the catalog in a folder, if nothing else happened.
fn state_after(writer: Writer, folder: Str) -> List<CommandResult> {
  copy_folder("./{folder}", "model")
  expect output_of(writer.on("model")) == ""
  state = state_of("model")
  io.remove_tree("model")
  state
}

test "whenever a catalog is switched in, a change is saved whole in just one of the two"
    with scenarios {
  set_time_limit(120s)
  (writer, switch) = (each(Writer.all), each(Switch.all))
  with_sample(() => {
    (old_before, old_after) = (state_of("db"), state_after(writer, "db"))
    switch.prepare()
    (new_before, new_after) = (state_of("next"), state_after(writer, "next"))

    outcome = run_with_interference(writer.on("live"), 100, () => switch.make())
    expect outcome == CommandResult {}
    states = (state_of("db"), state_of("live"))
    expect states == (old_after, new_before) or states == (old_before, new_after)
  })
}

test "whenever a catalog is switched in, a reader sees one of the two" with scenarios {
  switch = each(Switch.all)
  with_sample(() => {
    switch.prepare()
    answers = [run_command("live search"), run_command("next search")]
    expect answers.has(run_with_interference("live search", 20, () => switch.make()))
  })
}

test "whenever a catalog is switched in, create leaves it alone" with scenarios {
  switch = each(Switch.all)
  with_sample(() => {
    for name in io.list_names("db") { io.remove("db/{name}") }
    switch.prepare()
    before = state_of("next")
    outcome = run_with_interference("live create", 60, () => switch.make())
    expect state_of("live") == before
    expect outcome.exit_code == run_command("db verify").exit_code
  })
}

test "a change that's waiting its turn goes to the catalog that then has the name" with scenarios {
  switch = each(Switch.all)
  with_sample(() => {
    switch.prepare()
    (old_before, new_after) = (state_of("live"), state_after(:mark, "next"))
    old_lock = io.lock("live/")
    new_lock = io.lock("next/")
    writer = scenarios.start_command(Writer.mark.on("live"))
    scenarios.wait(1s)
    switch.make()
    _ = take old_lock
    scenarios.wait(1s)
    expect state_of("live") != new_after  // It's not yet its turn in that one.
    _ = take new_lock
    expect writer.wait_for_exit(1m) == 0
    expect state_of("db") == old_before and state_of("live") == new_after
  })
}

test "a change to a hard-linked copy, even a refused one, leaves its original alone"
    with scenarios {
  with_sample(() => {
    scored = output_of("db get m01").replace("}", `,"score":5}`)
    link_folder("db", "snap")
    expect output_of("db score", score_line("m01", "5")) == ""
    expect run_command("snap remove nosuch") == refusal("no title has the id nosuch")
    expect output_of("db get m01") == scored
    expect output_of("snap remove m01") == ""
    expect output_of("db get m01") == scored
  })
}

// The twin shares no file, so it shows what "snap" should hold.
fn change_snap_and_its_twin() {
  copy_folder("snap", "twin")
  for folder in ["snap", "twin"] { expect output_of(Writer.add_index.on(folder)) == "" }
}

test "whenever a hard-linked copy is made, a change to it and one to its original stay apart"
    with scenarios {
  set_time_limit(120s)
  writer = each(Writer.put, Writer.remove)
  is_linked_already = each(false, true)
  with_sample(() => {
    (before, after) = (state_of("db"), state_after(writer, "db"))
    if is_linked_already { link_folder("db", "earlier") }

    outcome = run_with_interference(writer.on("db"), 160, () => {
      link_folder("db", "snap")
      change_snap_and_its_twin()
    })

    expect outcome == CommandResult {}
    expect state_of("db") == after and state_of("snap") == state_of("twin")
    if is_linked_already { expect state_of("earlier") == before }
  })
}

test "a change can't harm a hard-linked copy, even if its own folder is deleted meanwhile"
    with scenarios {
  set_time_limit(120s)
  is_linked_already = each(false, true)
  with_sample(() => {
    if is_linked_already { link_folder("db", "earlier") }

    _ = run_with_interference("db put new", 160, () => {
      link_folder("db", "snap")
      io.remove_tree("db")
      change_snap_and_its_twin()
    })

    expect state_of("snap") == state_of("twin")
  })
}

test "whatever fails, a change to a hard-linked copy is saved whole or not at all" with scenarios {
  set_time_limit(120s)
  with_sample(() => {
    link_folder("db", "snap")
    reads = readers_of("db") + readers_of("snap")
    check_all_or_nothing("db put new", reads: reads, ignored_files: node_files)
  })
}

test "a damaged index can be repaired in each of two hard-linked copies" with scenarios {
  with_sample(() => {
    sound = state_of("db")
    flip_bit_of_nodes(-1)
    link_folder("db", "snap")
    expect output_of("db add-index genre") == ""
    expect state_of("db") == sound and run_command("snap search").exit_code == 1
    expect output_of("snap add-index genre") == ""
    expect state_of("db") == sound and state_of("snap") == sound
  })
}

test "--ids tells an id with a direction mark from the one without it" with scenarios {
  batch = [
    TestTitle { id: "m01", author: "Ada", minutes: 1, status: :withdrawn },
    TestTitle { id: "m01\u{200E}", author: "Ada", minutes: 1 },
    TestTitle { id: "\u{200F}", author: "Cy", minutes: 2 },
    TestTitle { id: "d\u{61C}1", author: "Dov", minutes: 3 },
  ]

  with_catalog(lines_of(batch), () => {
    expect output_of("db search --ids") == "m01\u{200E}\n\u{200F}\nd\u{61C}1\n"
    expect output_of("db search").starts_with("m01\u{FFFD}  Title m01  Ada  1 min\n")
    expect output_of("db remove m01\u{200E}") == ""
    expect output_of("db get m01") == lines_of(batch[..1])
  })
}

test "a dated backup of the nodes outlasts changes, and can be read afterward" with scenarios {
  with_sample(() => {
    write_file("db/nodes.20270108", new_title)
    expect run_command("db remove nosuch") == refusal("no title has the id nosuch")
    expect output_of(Writer.remove.on("db")) == ""
    expect output_of("db put db/nodes.20270108") == ""
    expect output_of("db get n1") == "{new_title}\n"
  })
}
