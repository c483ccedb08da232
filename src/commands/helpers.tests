// The titles, catalogs and ways to run a command that the tests in this folder share.
import json
import server/scenarios { CommandResult, read_file_bytes, run_command, write_file }
import ../main { with_machine }
import ../titles { Id, Minutes, Score, Status, Title }

pub const sample: [u8] = embed "../../sample/titles.jsonl"

pub const new_title =
  `{"id":"n1","name":"New","genre":"poetry","author":"Gil","minutes":5,"status":"available"}`

pub fn score_line(id: Str, score: Str) -> Text { "\{\"id\":\"{id}\",\"score\":{score}}\n" }

pub const new_scores = score_line("m01", "870") + score_line("m11", "900")

// A title with defaults for the fields that a test seldom cares about.
pub data TestTitle {
  id: Id,
  genre: Text = "mystery",
  author: Text,
  series: Text = "",
  minutes: Minutes,
  score: Score = 0,
  status: Status = :available,
}

pub fn lines_of(batch: [TestTitle]) -> Text {
  lines = batch.map(title => {
    TestTitle { id, genre, author, series, minutes, score, status } = title
    json.encode(Title { id, name: "Title {id}", genre, author, series, minutes, status, score })
  })

  lines.join("\n") + "\n"
}

// Runs a scene on a machine whose folder "db" has the titles in these JSON Lines.
pub fn with_catalog(lines: [u8], scene: fn()) {
  with_machine(() => {
    create_catalog("db", lines)
    scene()
  })
}

pub fn with_sample(scene: fn()) { with_catalog(sample, scene) }

// Runs a scene with these titles in the folder "db", once with an index and once with none.
pub fn with_and_without_index(batch: [TestTitle], scene: fn()) {
  with_catalog(lines_of(batch), () => {
    if each(false, true) { expect output_of("db drop-index genre") == "" }
    scene()
  })
}

pub fn create_catalog(folder: Str, lines: [u8]) {
  expect run_command("{folder} create") == CommandResult {}
  expect run_command("{folder} put", input: lines) == CommandResult {}
}

// Runs a command that has to succeed, and returns what it prints.
pub fn output_of(arguments: Str, input: Str = "") -> Text {
  outcome = run_command(arguments, input: input)
  expect outcome.exit_code == 0 and outcome.stderr == ""
  outcome.stdout
}

pub fn refusal(message: Str) -> CommandResult {
  CommandResult { exit_code: 1, stderr: "varied: {message}\n" }
}

// Returns the ids that a search of "db" finds, which --ids and --json have to agree on.
pub fn ids_found(options: Str) -> Text {
  ids = output_of("db search --ids {options}").lines().join(" ")
  expect ids_in_json(output_of("db search --json {options}")) == ids
  ids
}

fn ids_in_json(printed: Str) -> Text {
  outcome = json.parse(printed) catch e { panic("{e}") }
  outcome.at("titles").items().map(title => title.at("id").text()).join(" ") catch e {
    panic("{e}")
  }
}

// Every command that needs a catalog. Each succeeds on the sample, if they're run in this order.
pub const catalog_commands: List<Text> = [
  "search",
  "search --best",
  "put new",
  "score scores",
  "search --best --skip 1",
  "search --feature m09",
  "get m01",
  "mark hidden m01",
  "remove m01",
  "add-index author",
  "drop-index genre",
  "info",
  "verify",
]

pub fn flip_bit_of_nodes(at: Int) {
  var contents = read_file_bytes("db/nodes.0") else panic("the catalog has its first file")
  position = at.floor_mod(contents.size)
  contents[position] ^= 1
  write_file("db/nodes.0", contents)
}
