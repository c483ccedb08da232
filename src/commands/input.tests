// What `put` and `score` accept, and what they refuse.
import server/scenarios { run_command }
import ../titles { Status }
import ./helpers { new_scores, new_title, output_of, refusal, score_line, with_sample }

test "the last line with an id wins, and blank lines are skipped" with scenarios {
  with_sample(() => {
    renamed = new_title.replace("New", "Newer")
    expect output_of("db put", "{new_title}\n\n{renamed}\n") == ""
    expect output_of("db get n1") == "{renamed}\n"
  })
}

test "one bad line stops a whole batch" with scenarios {
  (sound, broken) = each(
    (`"n1"`, `""`),
    (":5", ":-5"),
    (`,"status":"available"`, ""),
    (`"name"`, `"seires":"x","name"`),
    ("}", ""),
  )
  with_sample(() => {
    outcome = run_command("db put", input: "{new_title}\n{new_title.replace(sound, broken)}")
    expect outcome.exit_code == 1 and outcome.stderr.starts_with("varied: line 2: ")
    expect run_command("db get n1") == refusal("no title has the id n1")
  })
}

test "a misspelled field is reported at its own line" with scenarios {
  with_sample(() => {
    misspelled = new_title.replace(`"name"`, `"seires":"x","name"`)
    expect run_command("db put", input: "{new_title}\n\n{misspelled}")
      == refusal("line 3: seires isn't allowed here. Did you mean series?")
  })
}

fn new_title_scoring(score: Str) -> Text { new_title.replace("}", `,"score":` + score + "}") }

test "a score is printed last unless it's 0, and a put that leaves it out resets it"
    with scenarios {
  scored = new_title_scoring(each("1", "1000000000"))
  with_sample(() => {
    expect output_of("db put", scored) == ""
    expect output_of("db get n1") == "{scored}\n"
    expect output_of("db search --genre poetry --json").contains("[{scored}]")
    expect output_of("db put", each(new_title, new_title_scoring("0"))) == ""
    expect output_of("db get n1") == "{new_title}\n"
    expect output_of("db search --genre poetry --json").contains("[{new_title}]")
  })
}

const bad_scores: List<Text> = ["-1", "1000000001", "1.5", `"5"`, "null", "true", "9".repeat(30)]

test "any other score makes a bad line" with scenarios {
  with_sample(() => {
    for score in bad_scores {
      outcome = run_command("db put", input: "{new_title}\n{new_title_scoring(score)}")
      expect outcome.exit_code == 1 and outcome.stderr.starts_with(`varied: line 2: "score": `)
    }

    expect run_command("db get n1") == refusal("no title has the id n1")
  })
}

test "score changes only scores, whatever the status, and the last line wins" with scenarios {
  status = each(Status.all).name
  with_sample(() => {
    other = output_of("db get m01")
    expect output_of("db put", new_title_scoring("3").replace("available", status)) == ""
    expect output_of("db score", score_line("n1", "9") + "\n" + score_line("n1", "7")) == ""
    expect output_of("db score") == ""
    expect output_of("db get n1") == new_title_scoring("7").replace("available", status) + "\n"
    expect output_of("db get m01") == other
    expect output_of("db verify") == "the catalog is sound\n"
    expect output_of("db score scores") == ""
    expect output_of("db get m01") == other.replace("}", `,"score":870}`)
  })
}

test "one bad line or unknown id stops a whole batch of scores" with scenarios {
  bad_lines: List<Text> = [`{"id":"m02"}`, `{"score":1}`, `{"id":"m02","score":1,"name":"x"}`, `{`]
  with_sample(() => {
    before = output_of("db get m01")
    for line in bad_lines + bad_scores.map(score => score_line("m02", score)) {
      outcome = run_command("db score", input: new_scores + line)
      expect outcome.exit_code == 1 and outcome.stderr.starts_with("varied: line 3: ")
    }

    expect run_command("db score", input: new_scores + score_line("x", "1"))
      == refusal("no title has the id x")
    expect output_of("db get m01") == before
  })
}
