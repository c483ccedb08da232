// Which titles a search finds, by its filter, its page and their scores.
import server/scenarios { run_command }
import ./helpers {
  TestTitle, ids_found, new_title, output_of, refusal, score_line, with_and_without_index,
  with_sample,
}

test "short mysteries come from every author, and spare places are reallocated" with scenarios {
  with_sample(() => {
    expect output_of("db search --genre mystery --max-minutes 180 -n 7") == """
      m01  The Locked Orangery  Ada Quill   150 min
      m10  Last Ferry Out       Ben Okoro   120 min
      m11  La clé du phare      Célia Roux  130 min
      m06  Crumbs of Evidence   Ada Quill    95 min
      m08  Fog on Pier Six      Ben Okoro   170 min
      m02  Death at Low Tide    Ada Quill   165 min
      m07  Steeped in Lies      Ada Quill   110 min

      genre mystery: 7
        author Ada Quill: 4
          series Inspector Moss: 2
          series Tea Room: 2
        author Ben Okoro: 2, ran out
          series (none): 1, ran out
          series Harbor Nights: 1, ran out
        author Célia Roux: 1, ran out
          series (none): 1, ran out

      7 titles from 15 probes
      landed on 9 entries in 1 node of the index genre,author,series,narrator,language

      """
  })
}

test "each option of a search has its effect" with scenarios {
  with_sample(() => {
    expect ids_found("-n 3") == "h01 m01 s01"
    expect ids_found("-n 0") == ""
    expect ids_found("-n 3 --vary narrator") == "m11 m01 h01"
    expect ids_found("--genre 'science fiction' --genre history") == "h01 s01 s02"
    expect ids_found("--genre Mystery") == ""
    expect ids_found("--author 'Ben Okoro' --narrator 'Tom Ash'") == "m08 m09"
    expect ids_found("--series ''") == "h01 m10 m11"
    expect ids_found("--language fr") == "m11"
    expect ids_found("--min-minutes 165 --max-minutes 170") == "m02 m08"
    expect ids_found("--min-minutes 170 --max-minutes 165") == ""
    for options in ["-n -1", "--max-minutes -1", "--vary genre,genre", "--vary title"] {
      expect run_command("db search {options}").exit_code == 2
    }
  })
}

test "a hidden or withdrawn title's place goes to another, until it's back" with scenarios {
  with_sample(() => {
    expect ids_found("--genre mystery -n 3") == "m01 m10 m11"
    expect output_of("db mark {each("hidden", "withdrawn")} m11") == ""
    expect ids_found("--genre mystery -n 3") == "m01 m10 m06"
    expect output_of("db mark available m11") == ""
    expect ids_found("--genre mystery -n 3") == "m01 m10 m11"
  })
}

test "a search with no limits finds a title of any length" with scenarios {
  with_sample(() => {
    expect output_of("db put", new_title.replace(":5", ":{each(0, Int.max_value())}")) == ""
    expect ids_found("--genre poetry") == "n1"
  })
}

test "a search says when no index fitted, in text and in JSON" with scenarios {
  with_sample(() => {
    expect output_of("db search --vary author --genre poetry --genre drama")
      == "0 titles from 1 probe\nread every title, as no index fits this order; see add-index\n"
    expect output_of("db put new") == ""
    expect output_of("db search --vary author --max-minutes 5 --json")
      == `{"titles":[`
        + new_title
        + `],"allocations":[`
        + `{"field":"author","value":"Gil","places":1,"ran_out":true,"branches":[]}],`
        + `"probes":3,"entries_read":1,"nodes_read":1,"index":null}`
        + "\n"
  })
}

test "a page's tree and count cover only the page, and its probes the skipped titles too"
    with scenarios {
  with_sample(() => {
    expect output_of("db search --genre mystery --max-minutes 180 --skip 4 -n 3") == """
      m08  Fog on Pier Six    Ben Okoro  170 min
      m02  Death at Low Tide  Ada Quill  165 min
      m07  Steeped in Lies    Ada Quill  110 min

      genre mystery: 3
        author Ada Quill: 2
          series Inspector Moss: 1
          series Tea Room: 1
        author Ben Okoro: 1, ran out
          series Harbor Nights: 1, ran out

      3 titles from 15 probes
      landed on 9 entries in 1 node of the index genre,author,series,narrator,language

      """
  })
}

test "a page past the end is short or empty, and a bad count to skip is refused" with scenarios {
  with_sample(() => {
    expect output_of("db search --ids --skip 12").lines()
      == output_of("db search --ids").lines()[12..14]
    for options in ["--skip 14", "--skip 3 -n 0", "--skip {1 << 56} -n {1 << 56}"] {
      expect output_of("db search {options}").starts_with("0 titles from ")
      expect output_of("db search {options} --json").starts_with(`{"titles":[],"allocations":[],`)
    }

    for count in ["-1", "1.5", "x", "''", ""] {
      expect run_command("db search --skip {count}").exit_code == 2
    }
  })
}

const scored_titles: List<TestTitle> = [
  TestTitle { id: "a1", author: "Ada", series: "Moss", minutes: 100, score: 10 },
  TestTitle { id: "a2", author: "Ada", series: "Moss", minutes: 110, score: 60 },
  TestTitle { id: "a3", author: "Ada", series: "Tea", minutes: 120, score: 70 },
  TestTitle { id: "a4", author: "Ada", series: "Tea", minutes: 90, score: 65 },
  TestTitle { id: "b1", author: "Ben", minutes: 100, score: 70 },
  TestTitle { id: "b2", author: "Ben", minutes: 130 },
  TestTitle { id: "b3", author: "Ben", minutes: 100, score: 1_000_000_000, status: :hidden },
  TestTitle { id: "c1", author: "Cy", minutes: 400, score: 95 },
  TestTitle { id: "c2", author: "Cy", minutes: 150, score: 5 },
  TestTitle { id: "z1", author: "Zoe", series: "Pier", minutes: 100, score: 1 },
  TestTitle { id: "z2", author: "Zoe", series: "Pier", minutes: 180, score: 90 },
  TestTitle { id: "h1", genre: "history", author: "Noor", minutes: 100, score: 20 },
  TestTitle { id: "r1", genre: "romance", author: "Lee", minutes: 100, score: 50 },
]

test "the best titles come first, a page at a time, and follow a change of scores" with scenarios {
  short = "--genre mystery --max-minutes 180"
  with_and_without_index(scored_titles, () => {
    expect ids_found("--best {short} -n 6") == "z2 a3 b1 c2 z1 a2"
    expect ids_found("--best {short} --skip 6 -n 6") == "b2 a4 a1"
    expect ids_found("{short} --skip 2 -n 4") == "c2 z1 a3 b2"

    changes = [("h1", "3"), ("b3", "999"), ("a1", "96"), ("z2", "0"), ("h1", "100")]
    expect output_of("db score", changes.map(((id, score)) => score_line(id, score)).join("")) == ""
    expect run_command("db score", input: score_line("r1", "500") + score_line("nosuch", "1"))
      == refusal("no title has the id nosuch")
    expect ids_found("--best") == "h1 a1 r1 c1 b1 z1 a3 c2 b2 z2 a2 a4"
  })
}
