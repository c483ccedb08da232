// These tests run the real main on a simulated machine. So do those in commands/, which has a file
// for each subject.
import server/scenarios { run_command, write_file }
import ./commands/helpers {
  catalog_commands, new_scores, new_title, output_of, refusal, with_catalog, with_sample,
}
import ./commands/writers { Writer }

// Runs a scene on a machine that has the batches "new" and "scores", and no catalog.
pub fn with_machine(scene: fn()) {
  scenarios.run(main, autostart: false, files: [("new", new_title), ("scores", new_scores)], scene)
}

test "a title can be put, marked and removed" with scenarios {
  with_sample(() => {
    expect output_of("db put new") == ""
    expect output_of("db get n1") == "{new_title}\n"
    expect output_of("db mark hidden n1") == ""
    expect output_of("db get n1") == "{new_title.replace("available", "hidden")}\n"
    expect output_of("db remove n1") == ""
    expect run_command("db get n1") == refusal("no title has the id n1")
  })
}

test "one unknown id stops a whole change" with scenarios {
  with_sample(() => {
    before = output_of("db get m01")
    expect run_command("db mark hidden m01 x") == refusal("no title has the id x")
    expect run_command("db remove m01 x") == refusal("no title has the id x")
    expect output_of("db get m01") == before
  })
}

test "a wrong folder or command line is refused" with scenarios {
  with_sample(() => {
    expect run_command("db create") == refusal("there's already a catalog in that folder")
    expect run_command("other put new")
      == refusal("there's no catalog in that folder; make one with `create`")
    expect run_command("db mark lost m01").exit_code == 2
  })
}

test "indexes come and go, and hold just the available titles" with scenarios {
  with_sample(() => {
    expect output_of("db add-index narrator,author") == ""
    expect output_of("db mark withdrawn m01 m01") == ""
    expect output_of("db info") == """
      16 titles
      index genre,author,series,narrator,language: 13 available
      index narrator,author,genre,series,language: 13 available

      """
    expect output_of("db verify") == "the catalog is sound\n"
    expect output_of("db drop-index narrator,author") == ""
    expect run_command("db drop-index narrator,author")
      == refusal(`there's no index on "narrator,author,genre,series,language"`)
  })
}

const narrated: [u8] = embed "../sample/narrated.jsonl"

test "a search can use a new index, a filter, scores and a featured title at once" with scenarios {
  with_catalog(narrated, () => {
    expect output_of("db mark hidden b2") == ""
    expect output_of("db search --genre mystery -n 5") == """
      a1  Moss One  Ada  100 min
      b1  Ferry     Ben  130 min
      c1  Phare     Cy   110 min
      a3  Tea One   Ada   90 min
      a2  Moss Two  Ada  120 min

      genre mystery: 5
        author Ada: 3
          series Moss: 2
          series Tea: 1
        author Ben: 1, ran out
          series (none): 1, ran out
        author Cy: 1, ran out
          series (none): 1, ran out

      5 titles from 12 probes
      landed on 6 entries in 1 node of the index genre,author,series,narrator,language

      """

    expect output_of("db add-index narrator") == ""
    filter = "--language en --language fr --min-minutes 100"
    page = ["c1", "b1", "a2", "a1"].map(id => output_of("db get {id}").replace("\n", ""))
    expect output_of("db search --json --best --feature c1 --vary narrator {filter} -n 4")
      == `{"titles":[`
        + page.join(",")
        + `],"allocations":[`
        + `{"field":"narrator","value":"Ines","places":1,"ran_out":true,"branches":[]},`
        + `{"field":"narrator","value":"Ruth","places":2,"ran_out":false,"branches":[]},`
        + `{"field":"narrator","value":"Tom","places":1,"ran_out":false,"branches":[]}],`
        + `"probes":6,"entries_read":5,"nodes_read":1,`
        + `"index":["narrator","genre","author","series","language"]}`
        + "\n"

    expect run_command("db drop-index author")
      == refusal(`there's no index on "author,genre,series,narrator,language"`)
    expect output_of("db info") == """
      7 titles
      index genre,author,series,narrator,language: 6 available
      index narrator,genre,author,series,language: 6 available

      """
  })
}

// An earlier build made these from the sample's titles. Don't make them again to pass this test.
const saved_manifest: [u8] = embed "../sample/catalog/manifest"
const saved_nodes: [u8] = embed "../sample/catalog/nodes.0"

test "a catalog that an earlier build saved behaves as a new one does" with scenarios {
  with_sample(() => {
    write_file("old/manifest", saved_manifest)
    write_file("old/nodes.0", saved_nodes)
    for command in catalog_commands {
      expect output_of("old verify") == "the catalog is sound\n"
      expect output_of("old {command}") == output_of("db {command}")
    }
  })
}

test "a dated backup of the nodes outlasts changes, and can be read afterward" with scenarios {
  with_sample(() => {
    write_file("db/nodes.20270108", new_title)
    expect run_command("db remove nosuch") == refusal("no title has the id nosuch")
    expect output_of(Writer.remove.on("db")) == ""
    expect output_of("db put db/nodes.20270108") == ""
    expect output_of("db get n1") == "{new_title}\n"
  })
}
