// How a search is printed, as text and by --ids.
import server/scenarios { run_command }
import ./helpers { TestTitle, lines_of, new_title, output_of, with_catalog, with_sample }

test "a title can't send control characters to the terminal" with scenarios {
  with_sample(() => {
    expect output_of("db put", new_title.replace("Gil", `G\u001bl`)) == ""
    printed = output_of("db search --genre poetry")
    expect printed.count("G\u{FFFD}l") == 2 and not printed.contains("\u{1B}")
  })
}

test "one very long name doesn't widen every line of a search" with scenarios {
  with_sample(() => {
    expect output_of("db put", new_title.replace("New", "x".repeat(5000))) == ""
    expect output_of("db search").lines().count(line => line.size > 5000) == 1
  })
}

test "--ids prints only the ids, and can't be used with --json" with scenarios {
  with_sample(() => {
    expect output_of("db search --ids -n 3") == "h01\nm01\ns01\n"
    expect output_of("db search --ids -n 3 --vary narrator") == "m11\nm01\nh01\n"
    expect output_of("db search --ids --genre poetry") == ""
    outcome = run_command("db search --ids --json")
    expect outcome.exit_code == 2 and outcome.stdout == ""
  })
}

test "--ids replaces an id's control characters as the text does, but keeps its marks"
    with scenarios {
  with_sample(() => {
    expect output_of("db put", new_title.replace("n1", `n\n\u001b\u200eé 1`)) == ""
    expect output_of("db search --genre poetry --ids") == "n\u{FFFD}\u{FFFD}\u{200E}é 1\n"
    expect output_of("db search --genre poetry").starts_with("n\u{FFFD}\u{FFFD}\u{FFFD}é 1  New")
  })
}

test "--ids tells an id with a direction mark from the one without it" with scenarios {
  batch = [
    TestTitle { id: "m01", author: "Ada", minutes: 1, status: :withdrawn },
    TestTitle { id: "m01\u{200E}", author: "Ada", minutes: 1 },
    TestTitle { id: "\u{200F}", author: "Cy", minutes: 2 },
    TestTitle { id: "d\u{61C}1", author: "Dov", minutes: 3 },
  ]

  with_catalog(lines_of(batch), () => {
    expect output_of("db search --ids") == "m01\u{200E}\n\u{200F}\nd\u{61C}1\n"
    expect output_of("db search").starts_with("m01\u{FFFD}  Title m01  Ada  1 min\n")
    expect output_of("db remove m01\u{200E}") == ""
    expect output_of("db get m01") == lines_of(batch[..1])
  })
}

test "a search ends quietly if its reader goes away" with scenarios {
  with_sample(() => {
    process = scenarios.start_command("db search")
    process.close_output()
    expect process.wait_for_exit(1m) == 141
  })
}
